// The report of what's wrong with a contract's terms.
import ./audit { Audit }
import ./circles { Link }
import ./citations { cite }
import ./mentions { Unlinked }
import ./referrals { DeadEnd }
import ./slips { Slip }
import ./term_index { DefinitionId }

pub data Report { text: Text, finding_count: Int }

pub fn term_name(audit: Audit, id: DefinitionId) -> Text {
  "\"{citations.words(audit.contract, audit.definition(id).term)}\""
}

// Returns a finding for each term among these mentions.
pub fn undefined_findings(audit: Audit, mentions: [Unlinked]) -> List<Text> {
  contract = audit.contract
  var by_term = Map<Int, List<Unlinked>>()
  for mention in mentions { by_term.get_or_insert(mention.term, []).push(mention) }

  by_term.values().map(group => {
    plain =
      group.first_where(each => not contract.tokens[each.span.end - 1].is_possessive) else group[0]
    span = plain.span
    elsewhere = audit.terms.definitions_of(contract.tokens, span)
    var text = "\"{citations.words(contract, span)}\" is not defined{if elsewhere.is_empty() { "" } else { " where it's used" }}\n"
    for mention in group { text += cite(contract, mention.span) }
    for id in elsewhere {
      definition = audit.definition(id)
      text += "  The definition at {citations.location(contract, definition.term)} applies only {citations.scope(contract, definition)}.\n"
    }

    words = contract.tokens[span.start..span.end]
    if elsewhere.is_empty()
        and audit.hints.first_for(words, group.map(each => contract.quote(each.span)))
          is some(term) {
      text += "  {citations.location_of(term)} would define it in a glossary. See --glossary.\n"
    }

    text
  })
}

pub fn dead_end_finding(audit: Audit, dead_end: DeadEnd) -> Text {
  place = citations.words(audit.contract, dead_end.reference)
  problem = if dead_end.is_place_found { "doesn't define it" } else { "isn't in these files" }
  "{term_name(audit, dead_end.definition)} points to {place}, which {problem}\n"
    + cite(audit.contract, audit.definition(dead_end.definition).term)
}

fn unused_finding(audit: Audit, id: DefinitionId) -> Text {
  definition = audit.definition(id)
  "{term_name(audit, id)} applies {citations.scope(audit.contract, definition)}, and is never used\n"
    + cite(audit.contract, definition.term)
}

pub fn circle_finding(audit: Audit, links: [Link]) -> Text {
  var members = links.map(link => link.source)
  members.dedup()
  names = members.map(id => term_name(audit, id))
  var text = if names.size == 1 {
    "{names[0]} depends on itself\n"
  } else {
    "{names[..names.size - 1].join(", ")} and {names[names.size - 1]} depend on each other\n"
  }

  for link in links {
    text += "  {term_name(audit, link.source)} relies on {term_name(audit, link.target)}\n  "
      + cite(audit.contract, link.words)
  }

  text
}

fn duplicate_finding(audit: Audit, ids: [DefinitionId]) -> Text {
  scope = citations.scope(audit.contract, audit.definition(ids[0]))
  "{term_name(audit, ids[0])} has {ids.size} definitions that apply {scope}\n"
    + ids.map(id => cite(audit.contract, audit.definition(id).term)).join("")
}

// Returns a finding for each term that has lost its capitals, in the order of their first slips.
fn slip_findings(audit: Audit) -> List<Text> {
  var by_term = Map<DefinitionId, List<Slip>>()
  for slip in audit.slips() {
    by_term.get_or_insert(audit.origin(slip.definition), []).push(slip)
  }

  by_term.values().map(group => {
    id = group[0].definition
    place = citations.location(audit.contract, audit.definition(id).term)
    "{term_name(audit, id)}, defined at {place}, is written without its capitals\n"
      + group.map(slip => cite(audit.contract, slip.span)).join("")
  })
}

// Returns nothing if there are no entries.
pub fn section(title: Str, entries: [Text]) -> Text {
  if entries.is_empty() { "" } else { "{title}\n\n{entries.join("\n")}\n" }
}

pub fn findings(audit: Audit, lists_slips: Bool = false) -> Report {
  undefined = undefined_findings(audit, audit.mentions.undefined)
    + audit.referrals.dead_ends.map(dead_end => dead_end_finding(audit, dead_end))
  unused = audit.unused().map(id => unused_finding(audit, id))
  circular = audit.circles().map(links => circle_finding(audit, links))
  duplicates = audit.duplicates().map(ids => duplicate_finding(audit, ids))
  uncapitalized = if lists_slips { slip_findings(audit.with_whole_slips()) } else { [] }

  totals = "{audit.terms.definitions.size.with_noun("definition", "definitions")} and {audit.mentions.uses.size.with_noun("use", "uses")}"
  var counts = "{undefined.size} undefined, {unused.size} unused, {circular.size} circular, {duplicates.size} duplicated"
  if lists_slips { counts += ", {uncapitalized.size} uncapitalized" }
  Report {
    text: section("UNDEFINED", undefined)
      + section("UNUSED", unused)
      + section("CIRCULAR", circular)
      + section("DUPLICATED", duplicates)
      + section("UNCAPITALIZED", uncapitalized)
      + "{totals}: {counts}.\n",
    finding_count: undefined.size
      + unused.size
      + circular.size
      + duplicates.size
      + uncapitalized.size,
  }
}
