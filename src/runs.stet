// Cuts a sentence into runs of capitalized words, each made of the longest phrases that are known.
import ./english
import ./labels
import ./names { Names }
import ./references
import ./rows
import ./term_index { Match, TermIndex }
import ./tokens { Span, Token }

// A `renumbered` phrase is a defined term with another number, which nothing defines.
pub type Reading = term(Match) | renumbered | name | unknown
pub data Piece { span: Span, reading: Reading }

// `is_initial` says that the first word would have a capital anyway.
pub data Run { pieces: List<Piece>, is_initial: Bool }

// No use is ever counted in what's `skipped`: words that are being defined, remarks and titles.
pub data Scan { runs: List<Run>, skipped: List<Span> }

// Whether a piece came from a lookup at its own place. A term is the longest phrase there and is
// settled, and anything else has no term that applies and is as long as itself.
pub spec fn is_looked_up(text: [Token], terms: TermIndex, piece: Piece) -> Bool {
  opaque
  span = piece.span
  0 <= span.start < span.end <= text.size and match piece.reading {
    :term(found) =>
      found.span == span and terms.is_longest(text, span) and terms.is_settled(text, found)
    else => every end: Int {
      end < span.end or not terms.is_defined(text, span.start, end)
    }
  }
}

pub spec fn are_looked_up(text: [Token], terms: TermIndex, pieces: [Piece]) -> Bool {
  every at, piece in pieces {
    is_looked_up(text, terms, piece)
      and every earlier in 0..at { pieces[earlier].span.end < piece.span.end }
  }
}

pub fn span_of(pieces: [Piece]) -> Span {
  Span { start: pieces[0].span.start, end: pieces[pieces.size - 1].span.end }
}

// This many words in full capitals are a passage written for emphasis, and not acronyms.
const min_shouted_words = 4

// Returns the positions that are in such a passage, as in THE SUPPLIER IS NOT LIABLE. Capitals say
// nothing there.
pub fn shouted(text: [Token], start: Int) -> Set<Int> {
  var found = Set<Int>(), first = start
  for end in start..=text.size {
    is_loud = text.get(end) is some(token)
      and (token.kind != :word or token.shape is :upper | :number or token.key.size == 1)
    if is_loud { continue }

    stretch = text[first..end]
    count = stretch.count(token => token.shape == :upper)
    has_common = stretch.any(token => token.shape == :upper and english.common_words.has(token.key))
    is_list = every at in 1..stretch.size {
      stretch[at - 1].shape != :upper or stretch[at].shape != :upper
    }

    if (count >= min_shouted_words and not is_list) or (count > 1 and has_common) {
      for at in first..end { found.add(at) }
    }

    first = end + 1
  }

  found
}

// Whether a word begins a sentence, a quotation, a row or a cell, or follows a colon.
fn is_initial(text: [Token], start: Int, word: Int) -> Bool {
  var at = word
  if at - 3 >= start and labels.read_item(text, at - 3)?.end == at { at -= 3 }
  while at > start and text[at - 1].key is "(" | "[" { at -= 1 }
  at == start
    or rows.starts_cell(text, at)
    or rows.starts_cell(text, word)
    or text[at - 1].key is ":" | "|" | "." | "?" | "!"
    or text[at - 1].kind == :open_quote
}

fn has_capital(text: [Token], span: Span) -> Bool {
  text[span.start..span.end].any(token => token.is_capitalized())
}

// Returns the size of a reference such as Schedule 2 at `at`, or 0.
fn reference_size(text: [Token], at: Int) -> Int {
  noun = labels.noun_of(text[at].key) else return 0
  label = labels.read_id(text, at + 1, noun) else return 0
  if text[at].is_capitalized() { label.end - at } else { 0 }
}

// Defining Section 75 or the Companies Act 2006 doesn't make terms of other sections or laws.
fn renumbered_piece(text: [Token], span: Span) -> Piece {
  is_law = text[span.end - 1].shape == :number
    and names.has_form_of_name(text, Span { ..span, end: span.end - 1 })
  is_name = is_law or reference_size(text, span.start) == span.size()
  Piece { span, reading: if is_name { :name } else { :renumbered } }
}

fn piece_at(text: [Token], terms: TermIndex, known: Names, at: Int) -> Piece? {
  claim if result is some(piece) {
    piece.span.start == at and at < piece.span.end and is_looked_up(text, terms, piece)
  }

  if text[at].kind != :word { return none }

  name_size = known.size_at(text[at..])
  if terms.term_at(text, at) is some(found) {
    if found.candidates.is_empty() {
      if found.span.size() > name_size { return renumbered_piece(text, found.span) }
    } else if found.span.size() >= name_size {
      return Piece { span: found.span, reading: :term(found) }
    }
  }

  size = if name_size > 0 { name_size } else { reference_size(text, at) }
  if size > 0 {
    return Piece { span: Span { start: at, end: at + size }, reading: :name }
  }

  if not text[at].is_capitalized() { return none }

  // Sub-processor is one word.
  var end = at + 1
  while text.get(end) is some(next) and next.gap == :hyphen and next.is_lower_word() { end += 1 }
  Piece { span: Span { start: at, end }, reading: :unknown }
}

// Whether a piece is another form of a term, even one that has no meaning there.
fn is_variant(piece: Piece) -> Bool {
  :term(found) = piece.reading else return false
  headword = found.headword else return found.candidates.any(each => each.variant is not none)
  headword.variant is not none
}

// Whether two pieces are in one phrase. An unknown word takes an "of", as in Change of Control.
fn are_joined(text: [Token], left: Piece, right: Piece) -> Bool {
  last = text[left.span.end - 1]
  if last.is_possessive or not has_capital(text, left.span) or not has_capital(text, right.span) {
    return false
  }

  // A form such as "Controlled by" is no part of the name before it, or of the one after it.
  if (is_variant(left) and english.minor_words.has(last.key))
      or (is_variant(right)
        and (text[right.span.start].is_lower_word()
          or english.minor_words.has(text[right.span.end - 1].key))) {
    return false
  }

  if rows.starts_cell(text, left.span.end) or rows.starts_cell(text, right.span.start) {
    return false
  }

  if right.span.start == left.span.end { return not rows.starts_equation(text, right.span.start) }
  right.span.start == left.span.end + 1
    and text[left.span.end].key == "of"
    and left.reading is :unknown
    and names.can_stand_alone(last)
}

// `text` ends where the sentence does.
pub fn find(text: [Token], start: Int, terms: TermIndex, known: Names) -> Scan {
  claim every run in result.runs { are_looked_up(text, terms, run.pieces) }

  loud = shouted(text, start)
  var runs = List<Run>(), skipped = List<Span>(), at = start, cites_clause = false
  while at < text.size {
    if terms.defining.get(at) is some(term) {
      skipped.push(term)
      at = term.end
      continue
    }

    // The title in "clause 5 (Service Credits)" is a heading, and not a use.
    cites_clause = (cites_clause and references.may_be_in_reference(text[at]))
      or labels.noun_of(text[at].key) is not none
    if cites_clause
        and references.follows_number(text, at)
        and references.after_title(text, at) > at {
      title = Span { start: at, end: references.after_title(text, at) }
      skipped.push(title)
      at = title.end
      continue
    }

    piece = piece_at(text, terms, known, at) else {
      at += 1
      continue
    }

    at = piece.span.end
    first = text[piece.span.start]
    if loud.has(piece.span.start) {
      if piece.reading is :term(found) and found.headword is not none {
        runs.push(Run { pieces: [piece], is_initial: false })
      }
    } else if edit runs.last() is some(run)
        and are_joined(text, run.pieces[run.pieces.size - 1], piece) {
      run.pieces.push(piece)
    } else {
      is_first = is_initial(text, start, piece.span.start)
      is_common = piece.reading is :unknown
        and piece.span.size() == 1
        and (english.articles.has(first.key)
          or (is_first and first.shape == :capital and english.common_words.has(first.key)))
      if not is_common { runs.push(Run { pieces: [piece], is_initial: is_first }) }
    }
  }

  Scan { runs, skipped }
}
