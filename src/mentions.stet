// Decides what each run of capitalized words is: uses of terms, an undefined term, or neither.
import ./contract { Contract }
import ./labels
import ./names { Names }
import ./phrases { Phrase, PhraseBook }
import ./runs { Piece, Run, are_looked_up, span_of }
import ./sentences { Sentence }
import ./term_index { DefinitionId, TermIndex }
import ./tokens { Span, Token }

pub data Use { span: Span, definition: DefinitionId }

// `term` numbers the undefined terms from 0, and is the same for a singular and its plural.
pub data Unlinked { span: Span, term: Int }

pub type Mentions { pub readonly uses: List<Use>, pub readonly undefined: List<Unlinked> }
  // Both lists are in the order of the text.
  claim every i in 0..@uses.size {
    every j in 0..i { @uses[j].span.start <= @uses[i].span.start }
  }
  claim every i in 0..@undefined.size {
    every j in 0..i { @undefined[j].span.start <= @undefined[i].span.start }
  }

// Returns the text as far as a sentence's end, which no phrase reaches past.
spec fn through(contract: Contract, sentence: Sentence) -> [Token] {
  if 0 <= sentence.span.end <= contract.tokens.size {
    contract.tokens[..sentence.span.end]
  } else {
    []
  }
}

// Whether a use is the longest term at its place, and is linked to the definition that governs it.
pub spec fn is_rightly_linked(contract: Contract, terms: TermIndex, use: Use) -> Bool {
  opaque
  any sentence in contract.sentences {
    terms.is_longest(through(contract, sentence), use.span)
      and terms.governs(use.definition, through(contract, sentence), use.span)
  }
}

// Whether no definition of these words applies where they are.
pub spec fn is_undefined(contract: Contract, terms: TermIndex, span: Span) -> Bool {
  opaque
  any sentence in contract.sentences {
    0 <= span.start < span.end <= through(contract, sentence).size
      and not terms.is_defined(through(contract, sentence), span.start, span.end)
  }
}

spec fn are_from_sentence(contract: Contract, terms: TermIndex, pieces: [Piece]) -> Bool {
  any sentence in contract.sentences { are_looked_up(through(contract, sentence), terms, pieces) }
}

// Whether a linked term is among the uses, or else is in its own meaning or a remark about itself.
spec fn is_counted(terms: TermIndex, uses: [Use], piece: Piece) -> Bool {
  opaque
  :term(found) = piece.reading else return true
  id = found.headword?.definition else return true
  at = found.span.start
  uses.has(Use { span: found.span, definition: id })
    or (terms.definitions.get(id) is some(own) and own.meaning.start <= at < own.meaning.end)
    or any headword in found.candidates {
      terms.definitions.get(headword.definition) is some(each)
        and any remark in each.remarks { remark.start <= at < remark.end }
    }
}

type Collector {
  contract: read Contract,
  terms: read TermIndex,
  uses: List<Use> = [],
  undefined: List<Unlinked> = [],
  seen: PhraseBook = PhraseBook(),  // The undefined terms so far.
}
  claim every use in @uses { is_rightly_linked(@contract, @terms, use) }
  claim every each in @undefined { is_undefined(@contract, @terms, each.span) }

fn Collector.seen_as(self, span: Span) -> Size? {
  @seen.longest(@contract.tokens[span.start..span.end])
    .first_where(id => @seen.phrases[id].size() == span.size())
}

fn Collector.add_undefined(edit self, span: Span) {
  proved require is_undefined(@contract, @terms, span)

  term = @seen_as(span) else @seen.phrases.size
  if term == @seen.phrases.size {
    var words = copy @contract.tokens[span.start..span.end]
    words[words.size - 1].is_possessive = false
    @seen.add(Phrase.of(words))
  }

  @undefined.push(Unlinked { span, term })
}

fn are_all_terms(pieces: [Piece]) -> Bool { pieces.all(piece => piece.reading is :term(_)) }

fn are_all_known(pieces: [Piece]) -> Bool {
  pieces.all(piece => piece.reading is :term(_) | :renumbered)
}

// Adds pieces whose capitals were chosen. If Service is defined and Service Level isn't, that's one
// undefined term, and not a use of Service.
fn Collector.add(edit self, pieces: [Piece]) {
  proved require are_from_sentence(@contract, @terms, pieces)

  // A term that has a meaning is a use, before its definition or after, unless it's part of that.
  claim if every piece in pieces { piece.reading is :term(_) } {
    every piece in pieces { is_counted(@terms, @uses, piece) }
  }

  if not are_all_terms(pieces) {
    span = span_of(pieces)
    if span.size() > 1 or names.can_stand_alone(@contract.tokens[span.start]) {
      @add_undefined(span)
    }

    return
  }

  for piece in pieces {
    :term(found) = piece.reading else panic("they're all terms")
    if @terms.is_remarked_on(found) { continue }
    headword = found.headword else {
      @add_undefined(found.span)
      continue
    }

    // In "control" means the power to control, the second is the ordinary word.
    definition = @terms.definitions[headword.definition]
    if @terms.is_capitalized(headword) or not definition.meaning.has(found.span.start) {
      @uses.push(Use { span: found.span, definition: headword.definition })
    }
  }
}

// Adds pieces whose first capital may merely start a sentence. The rest of the contract decides.
fn Collector.add_doubtful(edit self, pieces: [Piece]) {
  proved require are_from_sentence(@contract, @terms, pieces)

  rest = pieces[1..]
  if @seen_as(span_of(pieces)) is not none { return @add(pieces) }
  if rest.is_empty() { return }

  gap = @contract.tokens[rest[0].span.start].gap
  is_after_of = rest[0].span.start > pieces[0].span.end
  stands_apart = gap != :hyphen
    and (is_after_of
      or are_all_known(rest)
      or @seen_as(span_of(rest)) is not none
      or (rest.size == 1 and not names.can_stand_alone(@contract.tokens[rest[0].span.start])))
  @add(if stands_apart { rest } else { pieces })
}

// Whether a whole run is a name. `named` is the term of each parenthesis that defines one, by where
// it opens.
fn is_one_name(text: [Token], run: Run, named: Map<Int, Span>) -> Bool {
  span = span_of(run.pieces)
  is_named = span.end < text.size
    and named.get(span.end) is some(term)
    and names.is_full_name(text, span, term)
  not are_all_known(run.pieces) and (is_named or names.has_form_of_name(text, span, run.is_initial))
}

spec fn is_in_name(pieces: [Piece], at: Int) -> Bool {
  any name, piece in pieces {
    piece.reading is :name
      and (name == at or (name > at >= 0 and piece.span.start > pieces[name - 1].span.end))
  }
}

// Returns what's left of a run without the names in it.
fn without_names(text: [Token], run: Run, named: Map<Int, Span>) -> List<Run> {
  claim every rest in result {
    any first in 0..run.pieces.size {
      any end in first..=run.pieces.size { identical(rest.pieces, run.pieces[first..end]) }
    }
  }

  // No piece is lost unless it's a name, or comes before an "of" and a name.
  claim if is_one_name(text, run, named) returns false {
    every at, piece in run.pieces {
      is_in_name(run.pieces, at) or any rest in result { rest.pieces.has(piece) }
    }
  }

  if is_one_name(text, run, named) { return [] }

  var left = List<Run>(), first = 0
  for end in 0..run.pieces.size + 1 {
    invariant every at, piece in run.pieces {
      at >= first or is_in_name(run.pieces, at) or any rest in left { rest.pieces.has(piece) }
    }

    next = run.pieces.get(end)
    if next is some(piece) and piece.reading is not :name { continue }

    // The State of New York is a name as a whole.
    is_of_name = next is some(name)
      and end > first
      and name.span.start > run.pieces[end - 1].span.end
      and labels.noun_of(text[name.span.start].key) is none
    if end > first and not is_of_name {
      left.push(Run { pieces: run.pieces[first..end], is_initial: run.is_initial and first == 0 })
    }

    first = end + 1
  }

  left
}

pub fn find(contract: Contract, terms: TermIndex, known: Names) -> Mentions {
  claim every use in result.uses { is_rightly_linked(contract, terms, use) }
  claim every each in result.undefined { is_undefined(contract, terms, each.span) }

  text = contract.tokens
  named = Map.of(
    terms.definitions.filter(definition => definition.form.is_passing),
    definition => (definition.head.start, definition.term),
  )

  var collector = Collector { contract, terms }, doubtful = List<Run>()
  for sentence in contract.sentences {
    invariant every each in doubtful { are_from_sentence(contract, terms, each.pieces) }

    words = text[..sentence.span.end]
    for whole in runs.find(words, sentence.span.start, terms, known).runs {
      for run in without_names(words, whole, named) {
        first = run.pieces[0]
        if run.is_initial
            and first.reading is :unknown
            and text[first.span.start].shape == :capital {
          doubtful.push(run)
        } else {
          collector.add(run.pieces)
        }
      }
    }
  }

  for run in doubtful { collector.add_doubtful(run.pieces) }

  Mentions {
    uses: collector.uses.sorted_by(use => use.span.start),
    undefined: collector.undefined.sorted_by(unlinked => unlinked.span.start),
  }
}
