// What the tests of several modules share: making an audit, and writing out what it found.
import ./audit { Audit }
import ./citations
import ./contract { Contract }
import ./definitions { Definition }
import ./listing
import ./report
import ./source { Source }
import ./tokens { Span }

// The files are named a, b, c and so on.
pub fn file_name(index: Int) -> Text { "{Char(u8('a' + index))}" }

pub fn contract_of(texts: [Text]) -> Contract {
  Contract(List.filled_by(texts.size, i => Source(file_name(i), texts[i])))
}

pub fn audit_of(texts: [Text], listed_names: Str = "") -> Audit {
  Audit(contract_of(texts), listed_names)
}

// Returns the term of each definition, as it's written.
pub fn terms_of(found: Audit) -> List<Text> {
  found.terms.definitions.map(each => citations.words(found.contract, each.term))
}

// As in Fee/Service Credit.
pub fn terms_in(text: Str) -> Text { terms_of(audit_of([text])).join("/") }

// Returns all that `report` and `list` print.
pub fn findings_of(found: Audit) -> Text {
  report.findings(found).text + listing.definitions_with_uses(found)
}

pub fn findings_in(texts: [Text]) -> Text { findings_of(audit_of(texts)) }

// As in a:3 Late Fee.
pub fn words_at(found: Audit, span: Span) -> Text {
  "{citations.location(found.contract, span)} {citations.words(found.contract, span)}"
}

// Returns the definitions, links and findings, to compare two wordings of one contract. `extent`
// writes out how far a definition goes, in a way that both wordings share.
pub fn summary_of(found: Audit, extent: fn(Definition) -> Text) -> List<Text> {
  found.terms.definitions.map(
    each => "{each.form} {words_at(found, each.term)} = {extent(each)}, "
      + citations.scope(found.contract, each)
  )
    + found.mentions.uses.map(use => "use {words_at(found, use.span)} of {use.definition}")
    + found.mentions.undefined.map(each => "undefined {words_at(found, each.span)} as {each.term}")
    + found.referrals.dead_ends.map(each => "dead end {each.definition}")
    + found.circles().map(links => "circle {links.map(link => (link.source, link.target))}")
    + ["unused {found.unused()}", "duplicates {found.duplicates()}"]
    + ["targets {found.referrals.targets}"]
}
