// What's wrong with a contract's terms, and what its definitions rely on.
part audit_rules

import ./circles { Link }
import ./contract { Contract }
import ./definitions { Definition }
import ./descriptions
import ./entry_hints { Hints }
import ./mentions { Mentions, Unlinked, Use }
import ./names { Names }
import ./passes { Reading }
import ./referrals { Referrals }
import ./slips { Slip }
import ./term_index { DefinitionId, Headword, TermIndex }
import ./tokens { Span }
import ./walks

pub type Audit {
  pub readonly contract: Contract,
  pub readonly terms: TermIndex,
  pub readonly mentions: Mentions,
  pub readonly referrals: Referrals,
  pub readonly hints: Hints,
  known: Names,
  // For each definition, the others that have the same spelling and scope and give way to it.
  companions: List<List<DefinitionId>>,
}
  claim @terms.text == @contract.tokens

  // Each use is the longest term at its place, and is linked to the narrowest definition there.
  claim every use in @mentions.uses { mentions.is_rightly_linked(@contract, @terms, use) }

  // A term is never called undefined where one of its definitions applies.
  claim every each in @mentions.undefined { mentions.is_undefined(@contract, @terms, each.span) }

  claim are_companions(@companions, @referrals.principal)

fn companions_of(principal: [DefinitionId]) -> List<List<DefinitionId>> {
  claim are_companions(result, principal)

  var companions = List.filled(principal.size, List<DefinitionId>())
  for at, leader in principal {
    invariant every id, others in companions {
      every other: Int {
        others.has(other) == (0 <= other < at and other != id and principal[other] == id)
      }
    }

    if leader != at { companions[leader].push(at) }
  }

  companions
}

fn linked(take reading: Reading, take known: Names, take hints: Hints) -> Audit {
  (contract, terms) = reading.into_parts()
  found = mentions.find(contract, terms, known)
  leads = referrals.find(contract, terms)
  companions = companions_of(leads.principal)
  Audit { contract, terms, mentions: found, referrals: leads, hints, known, companions }
}

// `listed_names` has phrases that aren't terms, one on each line. `glossaries` are places in the
// draft that count as glossaries, whatever its words say.
pub fn Audit.new(take draft: Contract, listed_names: Str, glossaries: [Span] = []) -> Audit {
  (reading, hints) = passes.read(draft, glossaries)
  known = Names(reading.contract, listed_names)
  linked(reading, known, hints)
}

// Returns the audit to take the slips from. No other finding may come from it.
pub fn Audit.with_whole_slips(take self) -> Audit {
  reading = passes.join_slips(@contract, @terms) else return self
  linked(reading, @known, @hints)
}

pub fn Audit.definition(self, id: DefinitionId) -> read Definition { @terms.definitions[id] }

pub fn Audit.uses_in(self, span: Span) -> [Use] {
  claim every use: Use {
    result.has(use) == (@mentions.uses.has(use) and span.start <= use.span.start < span.end)
  }

  all = @mentions.uses
  all[
    all.partition_point(use => use.span.start < span.start)..all.partition_point(
      use => use.span.start < span.end
    )
  ]
}

pub fn Audit.undefined_in(self, span: Span) -> [Unlinked] {
  claim every each: Unlinked {
    result.has(each) == (@mentions.undefined.has(each) and span.start <= each.span.start < span.end)
  }

  all = @mentions.undefined
  all[
    all.partition_point(each => each.span.start < span.start)..all.partition_point(
      each => each.span.start < span.end
    )
  ]
}

// Whether a use in a definition's meaning only describes that definition's own term. It may be
// linked to another definition of the term, such as a pointer to this one.
fn Audit.describes(self, id: DefinitionId, use: Use) -> Bool {
  claim if result { @is_own_term(id, use) }

  text = @contract.tokens
  if not @definition(id).captions.any(caption => caption.has(use.span.start))
      and not descriptions.is_description(text, @contract.sentence_at(use.span.start), use.span) {
    return false
  }

  headwords = @terms.headwords_for(text, use.span)
  own = headwords.filter(headword => @definition(headword.definition).head == @definition(id).head)

  // If Service and Services are defined separately, each is a term of its own.
  words = text[use.span.start..use.span.end]
  is_other_term = not own.any(headword => @terms.is_spelled_as(headword, words))
    and not @definition(use.definition).form.is_partial()
    and @definition(use.definition).spelling != @definition(id).spelling
    and headwords.any(
      headword => headword.definition == use.definition and @terms.is_spelled_as(headword, words)
    )
  not own.is_empty() and not is_other_term
}

// Whether a use in a definition's meaning is of that same meaning. In an extension, that takes in
// all that it adds to. In a duplicate, a use of the other counts unless it's only a description.
fn Audit.leads_back(self, id: DefinitionId, use: Use) -> Bool {
  claim if @extends(id, use.definition) { result }
  claim if result { @shares_meaning(id, use.definition) }

  sources = @referrals.sources
  is_extended = @definition(id).form == :extension
    and sources[id].any(source => sources[use.definition].has(source))
  is_same_term = @referrals.principal[use.definition] == @referrals.principal[id]
  is_extended
    or @referrals.targets[use.definition].has(id)
    or (is_same_term and @describes(id, use))
}

// Returns the uses, without those that lead back to the definition that they're in.
fn Audit.outside_uses(self) -> List<Use> {
  claim every use in result { @mentions.uses.has(use) and not @is_in_own_extension(use) }
  claim every use in @mentions.uses { result.has(use) or @is_in_own_meaning(use) }

  var inside = Set<Use>()
  for id, definition in @terms.definitions {
    invariant every use in inside { @is_in_own_meaning(use) }
    invariant every use in @mentions.uses {
      inside.has(use) or every done in 0..id { not @extends_around(done, use) }
    }

    inside.extend(@uses_in(definition.meaning).filter(use => @leads_back(id, use)))
  }

  @mentions.uses.filter(use => not inside.has(use))
}

// Returns whether each definition is used anywhere but in its own meaning.
fn used_directly(all: [Definition], uses: [Use]) -> List<Bool> {
  claim result.size == all.size and every use in uses { 0 <= use.definition < all.size }
  claim every id in 0..all.size {
    result[id] == uses.any(
      use => use.definition == id
        and not all[id].meaning.start <= use.span.start < all[id].meaning.end
    )
  }

  var is_used = List.filled(all.size, false)
  for use in uses {
    if not all[use.definition].meaning.has(use.span.start) { is_used[use.definition] = true }
  }

  is_used
}

fn Audit.with_own_uses(self) -> List<DefinitionId> {
  claim every id in result { @has_use(id) }
  claim every use in @mentions.uses { result.has(use.definition) or @is_in_own_meaning(use) }

  uses = @outside_uses()
  is_used = used_directly(@terms.definitions, uses)

  prove every use in uses { is_used[use.definition] or @is_in_own_meaning(use) }
  ids = List.filled_by(is_used.size, id => id)
  prove every id in 0..is_used.size { ids[id] == id and ids.has(id) }
  ids.filter(id => is_used[id])
}

// Returns the definitions that are used, and those that their uses count for.
fn Audit.used(self) -> Set<DefinitionId> {
  claim every use in @mentions.uses { result.has(use.definition) or @is_in_own_meaning(use) }
  claim every id in result {
    every other: Int {
      if @counts_for(id, other) { result.has(other) }
    }
  }

  claim every id in result {
    @has_use(id) or any other: Int { other != id and @counts_for(other, id) }
  }

  leads = @referrals.leads()
  prove every id, others in leads {
    every other: Int { others.has(other) == @counts_for(id, other) }
  }

  Set.of(walks.search(leads, @with_own_uses(), _ => true))
}

// A pointer and its target are one meaning, so a use of either counts for both.
pub fn Audit.unused(self) -> List<DefinitionId> {
  // A term that's used outside its own meaning is never called unused.
  claim every use in @mentions.uses {
    if not @is_in_own_meaning(use) {
      every id in result { id != use.definition and not @counts_for(use.definition, id) }
    }
  }

  // One that isn't always is.
  claim every id in 0..@terms.definitions.size {
    if @stands_alone(id) and not @has_use(id) { result.has(id) }
  }

  used = @used()
  List.filled_by(@terms.definitions.size, id => id).filter(id => {
    is_signpost =
      @definition(id).form == :pointer and @referrals.targets[id].any(target => used.has(target))
    @referrals.principal[id] == id and not used.has(id) and not is_signpost
  })
}

// Returns each set of full definitions that have the same spelling and scope. The first governs.
pub fn Audit.duplicates(self) -> List<List<DefinitionId>> {
  var sets = List<List<DefinitionId>>()
  for id, others in @companions {
    rivals = others.filter(other => not @definition(other).form.is_partial())
    if not rivals.is_empty() { sets.push([id] + rivals) }
  }

  sets
}

// Returns the places where a term has lost its capitals, in the order of the text.
pub fn Audit.slips(self) -> List<Slip> {
  // Words that have all their capitals are never a slip, and nor are those outside the term's
  // scope.
  claim every slip in result { slips.is_real(@contract.tokens, @terms, slip) }

  slips.find(@contract, @terms, @known)
}

// Returns the definition of the same term that a pointer or an extension leads to in the end. Any
// other is its own origin.
pub fn Audit.origin(self, id: DefinitionId) -> DefinitionId {
  headwords = @terms.headwords_for(@contract.tokens, @definition(id).term)
  @referrals.sources[id].min_by(
    source => (
      not headwords.has(Headword { definition: source }),
      @referrals.principal[source] != source,
      not @referrals.targets[source].is_empty(),
      source,
    )
  ) else panic("a definition is among its own sources")
}

// A form that an extension gives is a form of the definition that it adds to.
fn Audit.whole_of(self, id: DefinitionId) -> DefinitionId {
  if @definition(id).form == :extension { @referrals.principal[id] } else { id }
}

// Whether a use in a definition's meaning speaks of that definition, and doesn't rely on another.
// Neither This Agreement (the "Agreement") nor "Fees" excludes late Fees is a circle.
fn Audit.is_about_itself(self, source: DefinitionId, use: Use) -> Bool {
  claim if result { not @is_of_other_term(source, use) }

  definition = @definition(source)
  is_renamed = definition.form.is_passing and @definition(use.definition).head == definition.head
  is_extended = definition.form == :extension
    and @referrals.principal[use.definition] == @referrals.principal[source]
  is_renamed or is_extended or @describes(source, use)
}

fn Audit.links_by_uses(self, source: DefinitionId) -> List<Link> {
  claim every link in result {
    link.source == source and any use in @mentions.uses { @is_link_by(link, use) }
  }

  // Only a use of the definition's own term can fail to make a link.
  claim every use in @mentions.uses {
    if @definition(source).meaning.has(use.span.start) and @is_of_other_term(source, use) {
      any link in result { @is_link_by(link, use) }
    }
  }

  uses = @uses_in(@definition(source).meaning)
  var links = List<Link>()
  for at, use in uses {
    invariant every done in uses[..at] {
      if @is_of_other_term(source, done) {
        any link in links { @is_link_by(link, done) }
      }
    }

    if not @is_about_itself(source, use) {
      links.push(Link { source, target: @whole_of(use.definition), words: use.span })
    }
  }

  links
}

fn Audit.links_to_namesakes(self, source: DefinitionId) -> List<Link> {
  claim every link in result { link.source == source }
  claim every other: Int {
    (any link in result { link.target == other })
      == (@refers_to(source, other) or @is_extended_by(source, other))
  }

  passage = @definition(source).passage
  extensions = @companions[source].filter(other => @definition(other).form == :extension)
  @referrals.targets[source].map(target => Link { source, target, words: passage })
    + extensions.map(target => Link { source, target, words: @definition(target).head })
}

// Returns what each definition can't be understood without.
fn Audit.links(self) -> List<List<Link>> {
  claim result.size == @terms.definitions.size
  claim every id, own in result { own == @links_by_uses(id) + @links_to_namesakes(id) }

  List.filled_by(@terms.definitions.size, id => @links_by_uses(id) + @links_to_namesakes(id))
}

// Returns each group of definitions that depend on each other, as the links between them.
pub fn Audit.circles(self) -> List<List<Link>> {
  claim if @links() returns links { circles.are_circles(links, result) }

  circles.find(@links())
}

fn Audit.needed_by(self, id: DefinitionId) -> List<DefinitionId> {
  claim every other: Int { result.has(other) == @needs(id, other) }

  @uses_in(@definition(id).passage).map(use => use.definition)
    + @referrals.targets[id]
    + @companions[id]
    + [@referrals.principal[id]]
}

fn Audit.needed_in(self, span: Span) -> List<DefinitionId> {
  claim every other: Int { result.has(other) == @is_needed_in(span, other) }

  var needed = @uses_in(span).map(use => use.definition)
  for id, definition in @terms.definitions {
    invariant every other: Int {
      needed.has(other)
        == (@is_used_in(span, other) or any done in 0..id {
          span.start <= @terms.definitions[done].term.start < span.end and @builds_on(done, other)
        })
    }

    if not span.has(definition.term.start) { continue }
    needed.extend(@referrals.targets[id])
    if @whole_of(id) != id { needed.push(@whole_of(id)) }
  }

  needed
}

// Returns every definition that a reader of these words needs, with those that they use first.
pub fn Audit.relied_on(self, span: Span) -> List<DefinitionId> {
  // No definition is missing, however indirectly it's needed.
  claim every id: Int {
    if @is_needed_in(span, id) { result.has(id) }
  }

  claim every id in result {
    every other: Int {
      if @needs(id, other) { result.has(other) }
    }
  }

  // So a term is never shown without its definition, in the clause or in another definition.
  claim every use in @mentions.uses {
    is_shown = span.has(use.span.start) or any id in result {
      @terms.definitions.get(id) is some(definition) and definition.passage.has(use.span.start)
    }

    if is_shown { result.has(use.definition) }
  }

  // Each is there once, and only because the words or an earlier one need it.
  claim every at, id in result {
    not result[..at].has(id)
      and (@is_needed_in(span, id) or any earlier in 0..at { @needs(result[earlier], id) })
  }

  needs = List.filled_by(@terms.definitions.size, id => @needed_by(id))
  walks.search(needs, @needed_in(span), _ => true)
}
