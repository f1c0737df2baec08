// Links a phrase in the text to the definition that governs it there.
import ./contract { Contract }
import ./definitions { Definition }
import ./phrases { Phrase, PhraseBook }
import ./scopes
import ./tokens { Span, Token }

// A position in `Glossary.definitions`.
pub type DefinitionId = Int

pub type Glossary {
  pub readonly definitions: List<Definition>,
  // The words that are being defined, and so aren't uses, by where they start.
  pub readonly defining: Map<Int, Span>,
  book: PhraseBook,
  by_phrase: List<List<DefinitionId>>,  // The definitions of each phrase in the book.
}

// The longest phrase that's defined anywhere. If no definition of it applies where it's used, it
// has no meaning there, and still isn't taken for a shorter one.
pub data Match { span: Span, definition: DefinitionId?, candidates: List<DefinitionId> }

fn index(text: [Token], take all: List<Definition>, take defining: Map<Int, Span>) -> Glossary {
  var ids_by_phrase = Map<Phrase, List<DefinitionId>>(), book = PhraseBook()
  for id, definition in all {
    ids_by_phrase.get_or_insert(Phrase.of(text[definition.term.start..definition.term.end]), [])
      .push(id)
  }

  for phrase, _ in ids_by_phrase { book.add(phrase) }
  Glossary { definitions: all, defining, book, by_phrase: ids_by_phrase.values() }
}

// Returns the longest phrase at `at`, and all its definitions.
fn Glossary.longest(self, text: [Token], at: Int) -> (Span, List<DefinitionId>)? {
  found = @book.longest(text[at..])
  size = @book.phrases[try found.first()].size()
  (Span { start: at, end: at + size }, found.flat_map(phrase => @by_phrase[phrase]))
}

// Returns every definition of exactly these words, in the singular or the plural.
pub fn Glossary.definitions_of(self, text: [Token], words: Span) -> List<DefinitionId> {
  (span, ids) = @longest(text[..words.end], words.start) else return []
  if span == words { ids.sorted() } else { [] }
}

// Returns the other definitions of the same term as this one.
pub fn Glossary.namesakes(self, text: [Token], id: DefinitionId) -> List<DefinitionId> {
  @definitions_of(text, @definitions[id].term).filter(other => other != id)
}

// Whether a definition adds nothing to another of the same term, and so is no definition at all.
fn is_redundant(definition: Definition, other: Definition) -> Bool {
  is_earlier = other.term.start < definition.term.start

  // as in: a "Party", together the "Parties"
  if definition.head == other.head { return is_earlier }
  if definition.form.is_sure or not (other.form.is_sure or is_earlier) { return false }
  if definition.form == :bare { return other.applies_at(definition.term.start) }
  other.scope == definition.scope and not other.form.is_partial()
}

pub fn Glossary.new(contract: Contract) -> Glossary {
  var all = definitions.find(contract)
  scopes.assign(contract, edit all)

  // The "Parties" after "Party" is neither a definition nor a use.
  var defining = Map<Int, Span>()
  for definition in all {
    if definition.form.is_sure { defining[definition.term.start] = definition.term }
  }

  draft = index(contract.tokens, all, Map())
  var kept = List<Definition>()
  for id, definition in draft.definitions {
    if not draft.namesakes(contract.tokens, id)
        .any(other => is_redundant(definition, draft.definitions[other])) {
      kept.push(definition)
    }
  }

  for definition in kept { defining[definition.term.start] = definition.term }
  index(contract.tokens, kept, defining)
}

// Of two definitions that both apply, the one with the lower rank governs.
// - A schedule that says "Services" means the Services and training refers to the outer Services.
// - The narrower scope wins.
// - If Service and Services are both defined, each is taken as it's spelled.
// - A full definition comes before one that only adds to it or points to it, and then the first.
fn rank(definition: Definition, at: Int, is_exact: Bool) -> (Bool, Int, Bool, Bool, Int) {
  (
    definition.meaning.has(at),
    definition.reach(at),
    not is_exact,
    definition.form.is_partial(),
    definition.term.start,
  )
}

spec fn is_in_scope(definition: Definition, at: Int) -> Bool {
  any place in definition.scope { place.span.start <= at < place.span.end }
}

// Returns the candidate that gives a phrase its meaning at `at`.
fn governing(
  all: [Definition],
  candidates: [DefinitionId],
  at: Int,
  use: [Token],
) -> DefinitionId? {
  // A definition never applies outside its own schedule or clause.
  claim if result is some(id) { candidates.has(id) and is_in_scope(all[id], at) }

  // A term is never called undefined where one of its definitions applies.
  claim if result is none {
    every id in candidates { not is_in_scope(all[id], at) }
  }

  // A wider definition never beats a narrower one, except inside the narrower one's own meaning.
  claim if result is some(id) {
    every other in candidates {
      if is_in_scope(all[other], at) and not all[other].meaning.has(at) {
        all[id].reach(at) <= all[other].reach(at)
      }
    }
  }

  candidates
    .filter(id => all[id].applies_at(at))
    .min_by(id => rank(all[id], at, all[id].is_spelled_as(use)))
}

// Looks up the words at `at`. `text` is the contract's tokens, as far as the phrase may reach.
pub fn Glossary.look_up(self, text: [Token], at: Int) -> Match? {
  claim if result is some(found) and found.definition is some(id) {
    is_in_scope(@definitions[id], at)
  }

  // The words that are linked are never fewer than those of a defined phrase that fits.
  claim every phrase in @book.phrases {
    if phrase.begins(text[at..]) {
      result is some(found) and found.span.start == at and found.span.end >= at + phrase.size()
    }
  }

  (span, candidates) = try @longest(text, at)
  definition = governing(@definitions, candidates, at, text[at..span.end])
  Match { span, definition, candidates }
}
