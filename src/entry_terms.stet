// Reads the terms that begin a glossary's entry, where no quotation marks need show their ends.
import ./english
import ./introductions { read_quoted }
import ./labels
import ./references
import ./remarks
import ./tokens { Span, Token, key_at }

const max_term_words = 8

// `end` is the position after the terms, and after any marks that close them.
pub data Head { terms: List<Span>, end: Int }

fn is_link(token: Token) -> Bool {
  token.gap != :hyphen
    and (token.key == "&" or (token.is_lower_word() and english.minor_words.has(token.key)))
}

fn fits_term(token: Token) -> Bool {
  token.is_capitalized() or token.shape == :number or token.gap == :hyphen or is_link(token)
}

fn is_term(term: [Token]) -> Bool {
  words = term.filter(token => token.kind == :word)
  1 <= words.count(word => word.gap != :hyphen) <= max_term_words
    and words[0].is_capitalized()
    and words.all(fits_term)
    and not is_link(term[term.size - 1])
}

// Returns the words of one name, and the position after it.
fn read_name(tokens: [Token], start: Int) -> (Span, Int)? {
  if read_quoted(tokens, start) is some(quoted) { return quoted }
  if not (try tokens.get(start)).is_capitalized() { return none }

  var end = start + 1
  while tokens.get(end) is some(next)
      and fits_term(next)
      and (next.key != "or" or next.gap == :hyphen) {
    end += 1
  }

  if tokens[end - 1].key == "and" and tokens.get(end)?.kind == :open_quote { end -= 1 }
  (Span { start, end }, end)
}

// As in "In this Agreement" and "For the Purposes of Schedule 2". A noun such as Part isn't enough,
// since a term may have one.
fn sets_scope(words: [Token]) -> Bool {
  words[0].key is "in" | "for" | "within" | "throughout" | "under" and any at in 1..words.size {
    words[at].key is "this" | "these" or references.read(words, at) is not none
  }
}

// Whether words only name a part, as "Schedule 1" and "Clauses 2 and 3" do.
fn is_label(words: [Token]) -> Bool {
  label = labels.read_label(words, 0) else return false
  label.end == words.size or references.read(words, 0)?.span.end == words.size
}

// Returns where another name begins, if links such as ", and" or "(the" lead to one.
fn next_name(tokens: [Token], start: Int) -> Int? {
  var at = start
  while key_at(tokens, at) is "," | "(" | ")" | "and" | "or" { at += 1 }
  is_parted = tokens[start..at].any(link => link.key != ")")
  if key_at(tokens, at) is "the" | "a" | "an" and tokens[at].is_lower_word() { at += 1 }

  next = try tokens.get(at)
  is_name = if is_parted {
    next.kind == :open_quote or next.is_capitalized()
  } else {
    next.kind == :open_quote and tokens[at - 1].kind == :close_quote
  }

  if is_name { at } else { none }
}

// Steps over a parenthesis that gives other forms of a term.
fn after_aside(tokens: [Token], at: Int) -> Int {
  if key_at(tokens, at) != "(" { return at }
  end = at + 1 + (tokens[at..].find_where(token => token.key == ")") else return at)
  if remarks.in_parenthesis(tokens, Span { start: at, end }).is_empty() { at } else { end }
}

// Returns the "and" that ends a series, as in "Controller, Processor and Personal Data".
fn series_link(words: [Token]) -> Int? {
  comma = try words.find_last_where(word => word.key == ",")
  link = try words.find_last_where(word => word.key == "and")
  if link > comma and words[comma + 1].key != "and" { link } else { none }
}

// Parts the name that has a series' last "and" inside it, unless that's quoted.
fn parted(tokens: [Token], names: [Span], head: Span) -> List<Span> {
  link = head.start + (series_link(tokens[head.start..head.end]) else return names)
  names.flat_map(name => if name.has(link) and tokens[name.start - 1].kind != :open_quote {
    [Span { ..name, end: link }, Span { ..name, start: link + 1 }]
  } else {
    [name]
  })
}

// `tokens` ends where the terms have to.
pub fn read(tokens: [Token], start: Int) -> Head? {
  (first, first_end) = try read_name(tokens, start)
  var names: List<Span> = [first], end = first_end
  while next_name(tokens, after_aside(tokens, end)) is some(next) {
    (name, name_end) = try read_name(tokens, next)
    names.push(name)
    end = name_end
  }

  if key_at(tokens, end) == ")" { end += 1 }
  words = tokens[start..end]
  terms = parted(tokens, names, Span { start, end })
  is_head = terms.all(term => is_term(tokens[term.start..term.end]))
    and words.count(word => word.key == "(") == words.count(word => word.key == ")")
    and not sets_scope(words)
    and not is_label(tokens[start..first_end])
  if is_head { Head { terms, end: after_aside(tokens, end) } } else { none }
}
