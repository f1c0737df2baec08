// Shows one clause with every definition that it relies on.
import printf
import unicode
import ./audit { Audit }
import ./citations
import ./contract { Contract }
import ./listing
import ./outline { PartId }
import ./references { Place }
import ./report
import ./tokens { Span }

// `places` has the location of each clause that fits, if there are several.
pub data NoSingleClause { wanted: Text, places: List<Text> }

pub fn NoSingleClause.message(self) -> Text {
  if @places.is_empty() { return "there's no clause \"{@wanted}\" in these files" }
  "\"{@wanted}\" could be any of these, so give one in its place: {@places.join(", ")}"
}

// Returns the clause that begins with the paragraph at FILE:LINE, or else just that paragraph.
fn place_at_line(contract: Contract, wanted: Str) -> Place? {
  (name, digits) = wanted.cut_last(':')
  line = try (try digits).to_int()
  file = try contract.files.first_where(each => each.source.name == name)
  paragraph = try file.paragraphs.first_where(
    each => file.source.line_at(contract.tokens[each.body.end - 1].start) >= line
  )
  if file.source.line_at(contract.tokens[paragraph.start].start) > line { return none }

  if paragraph.label is not none {
    return references.place_of(contract, contract.part_at(paragraph.start))
  }

  Place("a paragraph", Span { start: paragraph.start, end: paragraph.body.end })
}

// Reads a name such as 4.2(a), "Schedule 1" or "Schedule 1, clause 2", as it's meant in the part
// `here`.
fn places_named(contract: Contract, wanted: Str, here: PartId) -> List<Place> {
  is_number = wanted.get(0) is some(first) and first.is_digit()
  words = tokens.scan(
    (if is_number { "clause {wanted}" } else { "{wanted}" }).trim_suffix(".").upper_ascii()
  )
  reference = references.read(words, 0) else return []
  if reference.span.end < words.size { return [] }

  // A range may run backwards, or from one file into another.
  reference.places_from(contract, here).filter(
    place => not place.span.is_empty()
      and place.span.end <= contract.file_at(place.span.start).span.end
  )
}

fn plain_name(name: Str) -> Text {
  unicode.words(unicode.lower(tokens.with_plain_spaces(name)))
    .filter(word => word != "the")
    .join(" ")
}

// Reads a name that has an addendum's heading in it, as "Security Addendum, clause 2" does.
fn places_in_addenda(contract: Contract, wanted: Str) -> List<Place> {
  name = plain_name(wanted)
  var places = List<Place>()
  for id, part in contract.outline.parts {
    heading = plain_name(part.label?.heading else continue)
    if name == heading { places.push(references.place_of(contract, id)) }
    if (name.strip_prefix("{heading}, ") else name.strip_suffix(" of {heading}")) is some(inner) {
      places.append(places_named(contract, "{inner} of this addendum", id))
    }
  }

  places
}

pub fn find(contract: Contract, wanted: Str) -> Place {
  if place_at_line(contract, wanted) is some(place) { return place }

  places =
    places_named(contract, wanted, outline.whole_contract) + places_in_addenda(contract, wanted)
  if places.size == 1 { return places[0] }
  fail NoSingleClause {
    wanted,
    places: places.map(place => citations.location(contract, place.span)),
  }
}

// Returns the words as they're laid out in the file, with the number of each line.
fn numbered_lines(contract: Contract, span: Span) -> Text {
  quote = contract.quote(span)
  var text = ""
  for offset, line in quote.words.lines() {
    unpaged = line.trim_start_chars("\u{c}").replace("\u{c}", " ")
    shown = printf.replace_control_chars(unpaged.replace("\t", "    "))
    text += "{"{quote.line + offset}".pad_start(5)} | {shown}".trim_end() + "\n"
  }

  text
}

pub fn show(audit: Audit, place: Place) -> Text {
  contract = audit.contract
  relied_on = audit.relied_on(place.span)
  is_relied_on = Set.of(relied_on)
  entries = relied_on.map(
    id => listing.heading(audit, id) + numbered_lines(contract, audit.definition(id).passage)
  )

  // A passage may be inside the clause, or inside another passage.
  spans = [place.span] + relied_on.map(id => audit.definition(id).passage)
  var unlinked =
    spans.flat_map(span => copy audit.undefined_in(span)).sorted_by(each => each.span.start)
  unlinked.dedup()

  dead_ends =
    audit.referrals.dead_ends.filter(each => spans.any(span => span.has(each.reference.start)))
  undefined = report.undefined_findings(audit, unlinked)
    + dead_ends.map(each => report.dead_end_finding(audit, each))
  circular = audit.circles()
    .filter(links => is_relied_on.has(links[0].source))
    .map(links => report.circle_finding(audit, links))

  "{citations.one_line(place.name)}, at {citations.location(contract, place.span)}\n"
    + numbered_lines(contract, place.span)
    + "\n"
    + report.section("DEFINITIONS", entries)
    + report.section("UNDEFINED", undefined)
    + report.section("CIRCULAR", circular)
    + "It relies on {relied_on.size.with_noun("definition", "definitions")}.\n"
}
