// Finds the terms that have lost their capitals, as "business days" has. It looks each phrase up as
// if it were in full capitals, and then compares its real ones with the term's.
import ./contract { Contract }
import ./definitions { Definition }
import ./english
import ./names { Names }
import ./punctuation
import ./references
import ./runs { Scan }
import ./sentences { Sentence }
import ./term_index { DefinitionId, Headword, Match, TermIndex }
import ./tokens { Span, Token, key_at }

pub data Slip { span: Span, definition: DefinitionId }

// Whether a slip is in its definition's scope, is as long as the term, which has several words, and
// begins one in lower case where the term has a capital.
pub spec fn is_real(text: [Token], terms: TermIndex, slip: Slip) -> Bool {
  opaque
  term = term_index.written(text, terms.definitions, Headword { definition: slip.definition })
  start = slip.span.start
  0 <= slip.definition < terms.definitions.size
    and term_index.is_in_scope(terms.definitions[slip.definition], start)
    and 0 <= start < slip.span.end <= text.size
    and slip.span.end - start == term.size
    and (any i in 1..term.size { term[i].kind == :word and term[i].gap != :hyphen })
    and any i in 0..term.size {
      term[i].shape is :capital | :upper and text[start + i].shape == :lower
    }
}

pub fn in_full_capitals(text: [Token]) -> List<Token> {
  text.map(token => Token {
    ..token,
    shape: if token.kind == :word and token.shape != :number { :upper } else { token.shape },
  })
}

fn has_several_words(term: [Token]) -> Bool {
  any i in 1..term.size { term[i].kind == :word and term[i].gap != :hyphen }
}

fn has_lost_capital(term: [Token], words: [Token]) -> Bool {
  any i in 0..term.size {
    is_link = 0 < i < term.size - 1 and english.minor_words.has(term[i].key)
    starts_word = term[i].gap != :hyphen and words[i].gap != :hyphen
    starts_word and not is_link and term[i].is_capitalized() and words[i].is_lower_word()
  }
}

// Whether a position is in the words that say what a term means. For a parenthesis, those take in
// the subject of: The initial term shall be a year (the "Initial Term").
fn is_explained_at(definition: Definition, at: Int) -> Bool {
  if definition.form.is_passing { return definition.passage.has(at) }
  definition.head.has(at) or definition.meaning.has(at)
}

// Whether these words are a whole title, which was only read as text because it lacks capitals.
fn is_whole_title(text: [Token], sentence: Sentence, words: Span) -> Bool {
  if words.start > sentence.span.start {
    return text[words.start - 1].key == "("
      and key_at(text, words.end) == ")"
      and references.awaits_title(text[sentence.span.start..words.start - 1])
  }

  first = text[words.start]
  if words.start > sentence.paragraph.start or not first.is_capitalized() { return false }

  has_label = not first.starts_line()
  match text[words.end..sentence.paragraph.end] {
    [] => not has_label and not punctuation.leads_into_list(text, words.start)
    [stop, next, ..] => has_label and stop.key is "." | ":" and next.is_capitalized()
    else => false
  }
}

// What the ordinary reading of a sentence rules out.
type Obstacles {
  skipped: Set<Int> = Set(),   // The positions where no use is ever counted.
  inner: Set<Int> = Set(),     // Those in a term or a name, after its first word.
  settled: Set<Span> = Set(),  // The names, and the terms that have a meaning as they're written.
}

fn Obstacles.new(scan: Scan) -> Obstacles {
  var found = Obstacles {}
  for span in scan.skipped {
    for at in span.start..span.end { found.skipped.add(at) }
  }

  for run in scan.runs {
    for piece in run.pieces {
      if piece.reading is :unknown { continue }
      for at in piece.span.start + 1..piece.span.end { found.inner.add(at) }
      if piece.reading is :name or (piece.reading is :term(term) and term.headword is not none) {
        found.settled.add(piece.span)
      }
    }
  }

  found
}

// Whether a slip that began or ended here would cut a term, a name or a hyphenated word in two.
fn Obstacles.is_cut_at(self, text: [Token], at: Int) -> Bool {
  @inner.has(at) or text.get(at)?.gap == :hyphen
}

// `capitalized` is the same text in full capitals.
type Finder { text: [Token], capitalized: [Token], terms: read TermIndex, known: read Names }
  claim @terms.text == @text

fn Finder.term(self, id: DefinitionId) -> [Token] {
  span = @terms.definitions[id].term
  @text[span.start..span.end]
}

// Whether a phrase is as long as each of the terms and forms that it may be.
spec fn Finder.fits(self, found: Match) -> Bool {
  every headword in found.candidates {
    term_index.written(@text, @terms.definitions, headword).size
      == found.span.end - found.span.start
  }
}

// Returns the longest phrase that these words begin with, whatever their capitals.
fn Finder.phrase_in(self, words: Span, obstacles: Obstacles) -> Match? {
  claim if result is some(found) { @fits(found) }

  if obstacles.skipped.has(words.start) or obstacles.is_cut_at(@text, words.start) { return none }

  var limit = words.end
  loop {
    found = try @terms.term_at(@capitalized[..limit], words.start)
    end = found.span.end
    if not obstacles.skipped.has(end - 1) and not obstacles.is_cut_at(@text, end) { return found }
    limit = end - 1
  }
}

// Returns the definition that a phrase is a slip of, if it's one.
fn Finder.slipped(self, found: Match) -> DefinitionId? {
  proved require @fits(found)
  claim if result is some(definition) {
    is_real(@text, @terms, Slip { span: found.span, definition })
  }

  span = found.span
  words = @text[span.start..span.end]
  lost = found.candidates.filter(headword => {
    term = @term(headword.definition)
    headword.variant is none and has_several_words(term) and has_lost_capital(term, words)
  })

  model = @term((try lost.first()).definition)
  if @terms.is_remarked_on(found)
      or found.candidates.any(
        headword => is_explained_at(@terms.definitions[headword.definition], span.start)
      ) {
    return none
  }

  mended = List.filled_by(words.size, i => Token { ..words[i], shape: model[i].shape })
  term_index.governing(@terms.definitions, lost, span.start, mended)?.definition
}

fn Finder.slips_in(self, sentence: Sentence) -> List<Slip> {
  claim every slip in result { is_real(@text, @terms, slip) }

  words = sentence.span
  obstacles = Obstacles(runs.find(@text[..words.end], words.start, @terms, @known))
  var found = List<Slip>(), reached = words.start  // No phrase so far goes past this.
  for start in words.start..words.end {
    if found.last() is some(last) and last.span.has(start) { continue }
    phrase = @phrase_in(Span { ..words, start }, obstacles) else continue
    span = phrase.span
    if span.end <= reached { continue }

    reached = span.end
    if obstacles.settled.has(span) or is_whole_title(@text, sentence, span) { continue }
    if @slipped(phrase) is some(definition) { found.push(Slip { span, definition }) }
  }

  found
}

// Returns the slips in the order of the text.
pub fn find(contract: Contract, terms: TermIndex, known: Names) -> List<Slip> {
  proved require terms.text == contract.tokens
  claim every slip in result { is_real(contract.tokens, terms, slip) }

  capitalized = in_full_capitals(contract.tokens)
  finder = Finder { text: contract.tokens, capitalized, terms, known }
  contract.sentences.flat_map(sentence => finder.slips_in(sentence))
}
