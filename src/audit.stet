// What's wrong with a contract's terms, and what its definitions rely on.
import graph { Graph }
import ./contract { Contract }
import ./definitions { Definition }
import ./descriptions
import ./glossary { DefinitionId, Glossary }
import ./mentions { Mentions, Unlinked, Use }
import ./names { Names }
import ./referrals { Referrals }
import ./tokens { Span }

pub type Audit {
  pub readonly contract: Contract,
  pub readonly terms: Glossary,
  pub readonly mentions: Mentions,
  pub readonly referrals: Referrals,
  // For each definition, the others that have the same spelling and scope and give way to it.
  companions: List<List<DefinitionId>>,
}
  claim @terms.text == @contract.tokens

  // Each use is the longest term at its place, and is linked to the narrowest definition there.
  claim every use in @mentions.uses { mentions.is_rightly_linked(@contract, @terms, use) }

  // A term is never called undefined where one of its definitions applies.
  claim every each in @mentions.undefined { mentions.is_undefined(@contract, @terms, each.span) }

// The words by which one definition depends on another.
pub data Link { source: DefinitionId, target: DefinitionId, words: Span }

// The layout is read before any term is known, so "The Service" at the foot of a page may be taken
// for a heading though "Credit" comes next. If so, this reads the contract again.
fn with_whole_phrases(take draft: Contract) -> (Contract, Glossary) {
  claim result.1.text == result.0.tokens

  draft_terms = Glossary(draft)
  cuts = draft_terms.cuts_in(draft)
  if cuts.is_empty() { return (draft, draft_terms) }

  joined = draft.joined_at(cuts)
  terms = Glossary(joined)
  (joined, terms)
}

// `listed_names` has phrases that aren't terms, one on each line.
pub fn Audit.new(take draft: Contract, listed_names: Str) -> Audit {
  (contract, terms) = with_whole_phrases(draft)
  found = mentions.find(contract, terms, Names(contract, listed_names))
  leads = referrals.find(contract, terms)

  var companions = List.filled(terms.definitions.size, List<DefinitionId>())
  for id, principal in leads.principal {
    if principal != id { companions[principal].push(id) }
  }

  Audit { contract, terms, mentions: found, referrals: leads, companions }
}

pub fn Audit.definition(self, id: DefinitionId) -> read Definition { @terms.definitions[id] }

pub fn Audit.uses_in(self, span: Span) -> [Use] {
  all = @mentions.uses
  all[
    all.partition_point(use => use.span.start < span.start)..all.partition_point(
      use => use.span.start < span.end
    )
  ]
}

pub fn Audit.undefined_in(self, span: Span) -> [Unlinked] {
  all = @mentions.undefined
  all[
    all.partition_point(each => each.span.start < span.start)..all.partition_point(
      each => each.span.start < span.end
    )
  ]
}

// Whether a use in a definition's meaning only describes that definition's own term. It may be
// linked to another definition of the term, such as a pointer to this one.
fn Audit.describes(self, id: DefinitionId, use: Use) -> Bool {
  text = @contract.tokens
  if not descriptions.is_description(text, @contract.sentence_at(use.span.start), use.span) {
    return false
  }

  entries = @terms.entries_for(text, use.span)
  own = entries.filter(entry => @definition(entry.definition).head == @definition(id).head)

  // If Service and Services are defined separately, each is a term of its own.
  words = text[use.span.start..use.span.end]
  is_other_term = not own.any(entry => @terms.is_spelled_as(entry, words))
    and not @definition(use.definition).form.is_partial()
    and @definition(use.definition).spelling != @definition(id).spelling
    and entries.any(
      entry => entry.definition == use.definition and @terms.is_spelled_as(entry, words)
    )
  not own.is_empty() and not is_other_term
}

// Returns the uses, without those that lead back to the definition that they're in. One that's
// linked to a definition with the same scope counts, unless it's only a description.
fn Audit.outside_uses(self) -> List<Use> {
  var inside = Set<Int>()
  for id, definition in @terms.definitions {
    for use in @uses_in(definition.meaning) {
      is_same_term = @referrals.principal[use.definition] == @referrals.principal[id]
      if @referrals.targets[use.definition].has(id) or (is_same_term and @describes(id, use)) {
        inside.add(use.span.start)
      }
    }
  }

  @mentions.uses.filter(use => not inside.has(use.span.start))
}

// Returns whether each definition is used anywhere but in its own meaning.
fn used_directly(all: [Definition], uses: [Use]) -> List<Bool> {
  claim result.size == all.size
  claim every id in 0..all.size {
    result[id] == uses.any(
      use => use.definition == id
        and not all[id].meaning.start <= use.span.start < all[id].meaning.end
    )
  }

  var is_used = List.filled(all.size, false)
  for use in uses {
    if not all[use.definition].meaning.has(use.span.start) { is_used[use.definition] = true }
  }

  is_used
}

// A pointer and its target are one meaning, so a use of either counts for both.
pub fn Audit.unused(self) -> List<DefinitionId> {
  targets = @referrals.targets
  principal = @referrals.principal
  leads = Graph.filled_by(targets.size, (edges, id) => {
    edges.add_all(targets[id])
    edges.add(principal[id])
  })

  is_used = leads.descendants(used_directly(@terms.definitions, @outside_uses()))
  List.filled_by(targets.size, id => id).filter(id => {
    is_signpost = @definition(id).form == :pointer and targets[id].any(target => is_used[target])
    principal[id] == id and not is_used[id] and not is_signpost
  })
}

// Returns each set of full definitions that have the same spelling and scope. The first governs.
pub fn Audit.duplicates(self) -> List<List<DefinitionId>> {
  var sets = List<List<DefinitionId>>()
  for id, others in @companions {
    rivals = others.filter(other => not @definition(other).form.is_partial())
    if not rivals.is_empty() { sets.push([id] + rivals) }
  }

  sets
}

// A form that an extension gives is a form of the definition that it adds to.
fn Audit.whole_of(self, id: DefinitionId) -> DefinitionId {
  if @definition(id).form == :extension { @referrals.principal[id] } else { id }
}

// Returns what a definition can't be understood without.
fn Audit.links_from(self, source: DefinitionId) -> List<Link> {
  definition = @definition(source)
  var links = List<Link>()
  for use in @uses_in(definition.meaning) {
    // Neither This Agreement (the "Agreement") nor "Fees" excludes late Fees is a circle.
    is_renamed = definition.form.is_passing and @definition(use.definition).head == definition.head
    is_extended = definition.form == :extension
      and @referrals.principal[use.definition] == @referrals.principal[source]
    if not is_renamed and not is_extended and not @describes(source, use) {
      links.push(Link { source, target: @whole_of(use.definition), words: use.span })
    }
  }

  for target in @referrals.targets[source] {
    links.push(Link { source, target, words: definition.passage })
  }

  for target in @companions[source] {
    if @definition(target).form == :extension {
      links.push(Link { source, target, words: @definition(target).head })
    }
  }

  links
}

// Returns each group of definitions that depend on each other, as the links between them.
pub fn Audit.circles(self) -> List<List<Link>> {
  links = List.filled_by(@terms.definitions.size, id => @links_from(id))
  group_of = Graph.of_lists(links.map(each => each.map(link => link.target))).cycles()

  var groups = Map<Int, List<Link>>(), seen = Set<(DefinitionId, DefinitionId)>()
  for id, own_links in links {
    group = group_of[id] else continue
    for link in own_links {
      if group_of[link.target] == group and seen.add((id, link.target)) {
        groups.get_or_insert(group, []).push(link)
      }
    }
  }

  groups.values()
}

// Returns every definition that a reader of these words needs, with those that they use first.
pub fn Audit.relied_on(self, span: Span) -> List<DefinitionId> {
  needs = Graph.filled_by(@terms.definitions.size, (edges, id) => {
    edges.add_all(@uses_in(@definition(id).passage).map(use => use.definition))
    edges.add_all(@referrals.targets[id])
    edges.add_all(@companions[id])
    edges.add(@referrals.principal[id])
  })

  var starts = @uses_in(span).map(use => use.definition)
  for id, definition in @terms.definitions {
    if span.has(definition.term.start) { starts.extend(@referrals.targets[id]) }
  }

  // allow(slow-guard): the check runs once for each command, and costs less than the search.
  needs.reachable(starts).map(id => Int(id))
}
