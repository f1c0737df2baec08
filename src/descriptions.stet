// Tells a use that only describes its term from one that relies on it. In the term's own meaning,
// "this Agreement", "the Fee excludes tax" and "Fee =" are descriptions, and make no circle. Nor
// does the name of a formula's result or a table's column.
import ./english
import ./rows
import ./tables
import ./tokens { Span, Token, key_at }

// The words that a subject may follow: conjunctions, and the ends of stock phrases such as "for the
// avoidance of doubt". After any other word, as in "an update to the Software", it's no subject.
const clause_openers = english.word_set("""
  and or but yet so nor that which what whatever where when whenever wherever whereby if unless
  until while whilst whereas although though albeit because provided providing save except however
  then also thus hence therefore otherwise nevertheless nonetheless moreover furthermore further
  accordingly additionally specifically generally doubt clarity certainty case event purpose
  purposes particular addition example foregoing above herein
  """)

// Whether the words at `start` begin a clause, but for a determiner and one word after that.
fn is_subject(sentence: [Token], start: Int) -> Bool {
  var at = start
  if english.determiners.has(key_at(sentence, at - 1)) {
    at -= 1
  } else if english.determiners.has(key_at(sentence, at - 2))
      and sentence[at - 1].kind == :word
      and not english.minor_words.has(sentence[at - 1].key) {
    at -= 2
  }

  at == 0 or sentence[at - 1].kind == :mark or clause_openers.has(sentence[at - 1].key)
}

fn is_covering_verb(sentence: [Token], start: Int) -> Bool {
  first = key_at(sentence, start)
  if first is "does" | "do" | "shall" | "will" and key_at(sentence, start + 1) == "not" {
    return key_at(sentence, start + 2) == "include"
  }

  verb = if first is "shall" | "will" { key_at(sentence, start + 1) } else { first }
  verb is "includes" | "include" | "excludes" | "exclude"
}

// Returns the word straight before `at`, apart from a percent sign.
fn symbol_before(words: [Token], at: Int) -> read Token? {
  symbol = try words[..at].find_last_where(word => word.key is not "(" | "%" | ")")
  is_straight_before = rows.after_percent_sign(words, symbol + 1) == at
  if is_straight_before and words[symbol].kind == :word { words[symbol] } else { none }
}

// Returns the positions at which a meaning's key names its result, as after "A is the".
fn result_names(tokens: [Token], meaning: Span) -> List<Span> {
  words = tokens[meaning.start..meaning.end]
  formula = words.find_where(word => word.key == "=") else return []
  outcome = symbol_before(words, formula) else return []
  var names = List<Span>()
  for at, verb in words {
    if at == formula or verb.key is not "=" | "is" { continue }
    symbol = symbol_before(words, at) else continue

    // A and a are different symbols.
    if symbol.key != outcome.key
        or (symbol.key.char_count() == 1 and symbol.shape != outcome.shape) {
      continue
    }

    var start = meaning.start + at + 1
    if key_at(tokens, start) == "the" { start += 1 }
    if tokens.get(start)?.kind == :open_quote { start += 1 }
    names.push(Span { start, end: start + 1 })
  }

  names
}

// Returns where a meaning only names its formula's result or its tables' columns.
pub fn captions(tokens: [Token], meaning: Span) -> List<Span> {
  result_names(tokens, meaning) + tables.headers(tokens, meaning)
}

pub fn is_description(tokens: [Token], sentence: Span, use: Span) -> Bool {
  words = tokens[sentence.start..sentence.end]
  var start = use.start - sentence.start, end = use.end - sentence.start
  if start > 0 and words[start - 1].is_quotation_mark() { start -= 1 }
  if end < words.size and words[end].is_quotation_mark() { end += 1 }

  key_at(words, start - 1) is "this" | "these"
    or key_at(words, rows.after_percent_sign(words, end)) == "="
    or (is_covering_verb(words, end) and is_subject(words, start))
}
