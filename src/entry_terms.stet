// Reads the terms that begin a glossary's entry, where no quotation marks need show their ends.
import ./english
import ./introductions { read_quoted }
import ./labels
import ./references
import ./tokens { Span, Token }

const max_term_words = 8

// `end` is the position after the terms, and after any marks that close them.
pub data Head { terms: List<Span>, end: Int }

fn is_link(token: Token) -> Bool {
  token.gap != :hyphen
    and (token.key == "&" or (token.is_lower_word() and english.minor_words.has(token.key)))
}

fn fits_term(token: Token) -> Bool {
  token.is_capitalized() or token.shape == :number or token.gap == :hyphen or is_link(token)
}

fn is_term(term: [Token]) -> Bool {
  words = term.filter(token => token.kind == :word)
  1 <= words.count(word => word.gap != :hyphen) <= max_term_words
    and words[0].is_capitalized()
    and words.all(fits_term)
    and not is_link(term[term.size - 1])
}

// Returns the words of one name, and the position after it.
fn read_name(tokens: [Token], start: Int) -> (Span, Int)? {
  if read_quoted(tokens, start) is some(quoted) { return quoted }
  if not (try tokens.get(start)).is_capitalized() { return none }

  var end = start + 1
  while tokens.get(end) is some(next) and fits_term(next) { end += 1 }
  (Span { start, end }, end)
}

// As in "In this Agreement" and "For the Purposes of Schedule 2".
fn is_lead_in(words: [Token]) -> Bool {
  words[0].key is "in" | "for" | "within" | "throughout" | "under" and any at in 1..words.size {
    words[at].key is "this" | "these" or references.read(words, at) is not none
  }
}

// Whether words only name a part, as "Schedule 1" and "Clauses 2 and 3" do.
fn is_label(words: [Token]) -> Bool {
  label = labels.read_label(words, 0) else return false
  label.end == words.size or references.read(words, 0)?.span.end == words.size
}

// `tokens` ends where the terms have to.
pub fn read(tokens: [Token], start: Int) -> Head? {
  (term, end) = try read_name(tokens, start)
  if not is_term(tokens[term.start..term.end])
      or is_lead_in(tokens[start..end])
      or is_label(tokens[start..end]) {
    return none
  }

  Head { terms: [term], end }
}
