// Splits the body of a paragraph into sentences.
import ./english
import ./paragraphs { Paragraph }
import ./tokens { Span, Token }

// Each entry of a list that's set out in paragraphs counts as a sentence.
pub data Sentence { span: Span, paragraph: Span }

// Returns the position of the last mark or word before `end`, apart from closing quotation marks
// and brackets.
pub fn last_before(tokens: [Token], start: Int, end: Int) -> Int {
  var last = end - 1
  while last > start and (tokens[last].kind == :close_quote or tokens[last].key is ")" | "]") {
    last -= 1
  }

  last
}

pub fn Sentence.last_key(self, tokens: [Token]) -> Str {
  from tokens

  tokens[last_before(tokens, @span.start, @span.end)].key
}

// Whether the sentence at `start` goes on about the one before, as "It excludes tax" does.
pub fn refers_back(tokens: [Token], start: Int) -> Bool {
  tokens[start].key is "it" | "they" | "this" | "these" and tokens.get(start + 1)?.shape == :lower
}

fn is_abbreviation(word: Token) -> Bool {
  word.shape != :number and (english.abbreviations.has(word.key) or word.key.get(1) == '.')
}

// Whether a stop that isn't an abbreviation's comes before `at`, and after `start`.
pub fn has_stop_before(tokens: [Token], start: Int, at: Int) -> Bool {
  stop = last_before(tokens, start, at)
  if stop == start or tokens[stop].key is not "." | "?" | "!" { return false }
  not is_abbreviation(tokens[stop - 1])
    or tokens[at].kind == :open_quote
    or english.common_words.has(tokens[at].key)
}

// Whether a definition at `at` ends the words from `start`, though they have no stop. One after
// "where" or in a parenthesis only interrupts them.
pub fn is_ended_by_definition(tokens: [Token], start: Int, at: Int) -> Bool {
  tokens[at].starts_definition
    and tokens[at - 1].key != "where"
    and tokens[start..at].last_where(token => token.key is "(" | ")")?.key != "("
}

// Whether a new sentence begins at `at`, given that the latest one began at `start`.
fn begins_sentence(tokens: [Token], start: Int, at: Int) -> Bool {
  first = tokens[at]
  if first.gap == :nothing and first.kind != :word { return false }
  if not first.is_capitalized() and first.kind != :open_quote { return false }
  has_stop_before(tokens, start, at) or is_ended_by_definition(tokens, start, at)
}

pub fn split(tokens: [Token], paragraph: Paragraph) -> List<Sentence> {
  body = paragraph.body
  var sentences = List<Sentence>(), start = body.start
  for end in body.start + 1..=body.end {
    if end == body.end or begins_sentence(tokens, start, end) {
      sentences.push(Sentence { span: Span { start, end }, paragraph: body })
      start = end
    }
  }

  sentences
}
