// Cuts a sentence into runs of capitalized words, each made of the longest phrases that are known.
import ./english
import ./glossary { Glossary, Match }
import ./labels
import ./names { Names }
import ./references
import ./tokens { Span, Token, key_at }

pub type Reading = term(Match) | name | unknown
pub data Piece { span: Span, reading: Reading }

// `is_initial` says that the first word would have a capital anyway.
pub data Run { pieces: List<Piece>, is_initial: Bool }

pub fn span_of(pieces: [Piece]) -> Span {
  Span { start: pieces[0].span.start, end: pieces[pieces.size - 1].span.end }
}

// This many words in full capitals are a passage written for emphasis, and not acronyms.
const min_shouted_words = 4

// Returns the positions that are in such a passage, as in THE SUPPLIER IS NOT LIABLE. Capitals say
// nothing there.
fn shouted(text: [Token], start: Int) -> Set<Int> {
  var found = Set<Int>(), first = start
  for end in start..=text.size {
    is_loud = text.get(end) is some(token)
      and (token.kind != :word or token.shape is :upper | :number or token.key.size == 1)
    if is_loud { continue }

    stretch = text[first..end]
    count = stretch.count(token => token.shape == :upper)
    has_common = stretch.any(token => token.shape == :upper and english.common_words.has(token.key))
    if count >= min_shouted_words or (count > 1 and has_common) {
      for at in first..end { found.add(at) }
    }

    first = end + 1
  }

  found
}

// Whether a word begins a sentence, a quotation or a table's cell, or follows a colon.
fn is_initial(text: [Token], start: Int, word: Int) -> Bool {
  var at = word
  if at - 3 >= start and labels.read_item(text, at - 3)?.end == at { at -= 3 }
  while at > start and text[at - 1].key is "(" | "[" { at -= 1 }
  at == start or text[at - 1].key is ":" | "|" | "." | "?" | "!" or text[at - 1].kind == :open_quote
}

fn has_capital(text: [Token], span: Span) -> Bool {
  text[span.start..span.end].any(token => token.is_capitalized())
}

// A term in lower case, such as "control", is an ordinary word outside its scope.
fn term_at(text: [Token], terms: Glossary, at: Int) -> Match? {
  found = try terms.look_up(text, at)
  is_term = found.entry is not none or found.candidates.any(entry => terms.is_capitalized(entry))
  if is_term { found } else { none }
}

fn piece_at(text: [Token], terms: Glossary, known: Names, at: Int) -> Piece? {
  if text[at].kind != :word { return none }

  name_size = known.size_at(text[at..])
  if term_at(text, terms, at) is some(found) and found.span.size() >= name_size {
    return Piece { span: found.span, reading: :term(found) }
  }

  if name_size > 0 {
    return Piece { span: Span { start: at, end: at + name_size }, reading: :name }
  }

  if not text[at].is_capitalized() { return none }
  if labels.noun_of(text[at].key) is some(noun)
      and labels.read_id(text, at + 1, noun) is some(label) {
    return Piece { span: Span { start: at, end: label.end }, reading: :name }
  }

  // Sub-processor is one word.
  var end = at + 1
  while text.get(end) is some(next) and next.gap == :hyphen and next.is_lower_word() { end += 1 }
  Piece { span: Span { start: at, end }, reading: :unknown }
}

// Whether two pieces are in one phrase. An unknown word takes an "of", as in Change of Control.
fn are_joined(text: [Token], left: Piece, right: Piece) -> Bool {
  last = text[left.span.end - 1]
  if last.is_possessive or not has_capital(text, left.span) or not has_capital(text, right.span) {
    return false
  }

  // A variant such as "Controlled by" is no part of the name after it.
  if left.reading is :term(found)
      and found.entry?.variant is not none
      and english.minor_words.has(last.key) {
    return false
  }

  if right.span.start == left.span.end { return true }
  right.span.start == left.span.end + 1
    and text[left.span.end].key == "of"
    and left.reading is :unknown
    and names.can_stand_alone(last)
}

// `text` ends where the sentence does.
pub fn find(text: [Token], start: Int, terms: Glossary, known: Names) -> List<Run> {
  loud = shouted(text, start)
  var runs = List<Run>(), at = start, cites_clause = false
  while at < text.size {
    if terms.defining.get(at) is some(term) {
      at = term.end
      continue
    }

    // The title in "clause 5 (Service Credits)" is a heading, and not a use.
    cites_clause = cites_clause or labels.noun_of(text[at].key) is not none
    if cites_clause
        and references.follows_number(text, at)
        and references.after_title(text, at) > at {
      at = references.after_title(text, at)
      continue
    }

    piece = piece_at(text, terms, known, at) else {
      at += 1
      continue
    }

    at = piece.span.end
    first = text[piece.span.start]
    if loud.has(piece.span.start) {
      if piece.reading is :term(found) and found.entry is not none {
        runs.push(Run { pieces: [piece], is_initial: false })
      }
    } else if edit runs.last() is some(run)
        and are_joined(text, run.pieces[run.pieces.size - 1], piece) {
      run.pieces.push(piece)
    } else {
      is_first = is_initial(text, start, piece.span.start)
      is_common = piece.reading is :unknown
        and piece.span.size() == 1
        and (english.articles.has(first.key)
          or (is_first and first.shape == :capital and english.common_words.has(first.key)))
      if not is_common { runs.push(Run { pieces: [piece], is_initial: is_first }) }
    }
  }

  runs
}
