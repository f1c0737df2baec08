// How the definitions of one term lead to each other.
import ./contract { Contract }
import ./definitions { SpelledWord }
import ./outline
import ./phrases { Phrase }
import ./references { Place, Reference }
import ./term_index { DefinitionId, TermIndex }
import ./tokens { Span }
import ./walks

// `reference` is the "clause 5" of: "Fees" has the meaning given in clause 5.
pub data DeadEnd { definition: DefinitionId, reference: Span, is_place_found: Bool }

// The lists have an item for each definition.
pub data Referrals {
  // The definition that governs among those with the same spelling and scope.
  principal: List<DefinitionId>,
  // The definitions that it points to, or the wider one that it adds to.
  targets: List<List<DefinitionId>>,
  // The definition itself, and all that it leads to by those two, however indirectly.
  sources: List<List<DefinitionId>> = [],
  dead_ends: List<DeadEnd>,
}

// Returns what a use of each definition also counts for.
pub fn Referrals.leads(self) -> List<List<DefinitionId>> {
  List.filled_by(@targets.size, id => @targets[id] + [@principal[id]])
}

// An extension gives way to any other definition, and a pointer to a full one.
fn principals(terms: TermIndex) -> List<DefinitionId> {
  keys =
    terms.definitions.map(each => (copy each.spelling, each.scope.map(place => copy place.extent)))
  var best = Map<(List<SpelledWord>, List<List<Span>>), DefinitionId>()
  for id, definition in terms.definitions {
    edit leader = best.get_or_insert(keys[id], id)
    form = terms.definitions[leader].form
    if form.is_partial() and definition.form != form and definition.form != :extension {
      leader = id
    }
  }

  keys.map(key => best[key])
}

// Returns the part of this contract that a pointer names. It's none for "the meaning given in the
// Companies Act", and for "the meaning given to "Charges" in clause 5", which is a use of Charges.
fn pointer_reference(contract: Contract, meaning: Span) -> Reference? {
  for at in meaning.start - 1..meaning.end {
    if contract.tokens[at].kind == :open_quote { break }
    if contract.key(at) is "in" | "at" | "under" {
      reference = try references.read(contract.tokens[..meaning.end], at + 1)
      is_unknown = reference.is_to_other_document() or reference.is_vague(contract)
      return if is_unknown { none } else { reference }
    }
  }

  none
}

// A schedule's "clause 5" may be its own, or the agreement's.
fn readings(contract: Contract, reference: Reference, passage: Span) -> List<List<Place>> {
  [reference.resolve(contract, passage), reference.places_from(contract, outline.whole_contract)]
}

// Returns every part that a pointer may mean, other than the whole agreement.
pub fn parts_named(contract: Contract, meaning: Span, passage: Span) -> List<Span> {
  reference = pointer_reference(contract, meaning) else return []
  readings(contract, reference, passage)
    .flat_map(places => places.flat_map(place => copy place.extent))
    .filter(span => span != contract.part(outline.whole_contract).span)
}

fn defined_in(
  contract: Contract,
  terms: TermIndex,
  namesakes: [DefinitionId],
  place: Place,
) -> List<DefinitionId> {
  is_agreement = place.span == contract.part(outline.whole_contract).span
  namesakes.filter(id => {
    definition = terms.definitions[id]
    if is_agreement { definition.scope.has(place) } else { place.has(definition.term.start) }
  })
}

// For each pointer, returns where the parentheses open that have only its term and are no titles.
fn lone_terms(contract: Contract, terms: TermIndex) -> Map<DefinitionId, List<Int>> {
  var found = Map<DefinitionId, List<Int>>()
  for sentence in contract.sentences {
    text = contract.tokens[..sentence.span.end]
    for open in sentence.span.start..sentence.span.end {
      words = Span { start: open + 1, end: references.after_title(text, open) - 1 }
      if words.is_empty() { continue }

      for headword in terms.headwords_for(text, words) {
        pointer = terms.definitions[headword.definition]
        term = contract.tokens[pointer.term.start..pointer.term.end]
        if pointer.form == :pointer
            and headword.variant is none
            and Phrase.of(text[words.start..words.end]).begins(term)
            and not references.awaits_title(text[sentence.span.start..open]) {
          found.get_or_insert(headword.definition, []).push(open)
        }
      }
    }
  }

  found
}

// Returns where each parenthesis such as (Fee) opens that's in a clause or a schedule which a
// pointer for its term names.
pub fn parentheses_pointed_at(contract: Contract, terms: TermIndex) -> Set<Int> {
  whole = references.place_of(contract, outline.whole_contract)
  var found = Set<Int>()
  for id, opens in lone_terms(contract, terms) {
    pointer = terms.definitions[id]
    reference = pointer_reference(contract, pointer.meaning) else continue
    namesakes = terms.namesakes(contract.tokens, id)
    for places in readings(contract, reference, pointer.passage) {
      inside = opens.filter(open => places.any(place => place.has(open) and place != whole))
      found.extend(inside)
      is_defined = places.any(place => not defined_in(contract, terms, namesakes, place).is_empty())
      if is_defined or not inside.is_empty() { break }
    }
  }

  found
}

// Returns the narrowest definition around an extension, as for a schedule's: "Fees" includes tax.
fn extended(contract: Contract, terms: TermIndex, id: DefinitionId) -> DefinitionId? {
  definition = terms.definitions[id]
  at = (try definition.scope.first()).span.start
  if not definition.applies_at(at) { return none }
  terms.namesakes(contract.tokens, id)
    .filter(
      other => terms.definitions[other].applies_at(at)
        and terms.definitions[other].reach(at) > definition.reach(at)
    )
    .min_by(
      other => (terms.definitions[other].reach(at), terms.definitions[other].form.is_partial())
    )
}

pub fn find(contract: Contract, terms: TermIndex) -> Referrals {
  var found = Referrals {
    principal: principals(terms),
    targets: List.filled(terms.definitions.size, []),
    dead_ends: [],
  }

  for id, definition in terms.definitions {
    if definition.form == :extension
        and found.principal[id] == id
        and extended(contract, terms, id) is some(outer) {
      found.targets[id].push(outer)
    }

    if definition.form != :pointer { continue }
    reference = pointer_reference(contract, definition.meaning) else continue
    namesakes = terms.namesakes(contract.tokens, id)
    choices = readings(contract, reference, definition.passage)
    targets =
      choices.map(places => places.flat_map(place => defined_in(contract, terms, namesakes, place)))
    if targets.first_where(ids => not ids.is_empty()) is some(ids) {
      found.targets[id] = ids
    } else {
      found.dead_ends.push(DeadEnd {
        definition: id,
        reference: reference.span,
        is_place_found: choices.any(places => not places.is_empty()),
      })
    }
  }

  leads = found.leads()
  found.sources = List.filled_by(leads.size, id => walks.search(leads, [id], _ => true))
  found
}
