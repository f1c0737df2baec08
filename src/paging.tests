// Lays a generated contract out on pages, which mustn't change what's found in it.
import ./drafting { Lowering, Step, Steps, write }
import ./helpers { audit_of, findings_in }
import ./report

table PageBreak | text: Str {
  bare          | "\u{c}"
  tight         | "\n\u{c}"
  spaced        | "\n\n\u{c}\n"
  number        | "\n3\u{c}"
  dashes        | "\r\n\r\n   - 14 -  \r\n\r\n\u{c}"
  page          | "\n\nPage 2\n\u{c}\n\n"
  blank_page    | "\n\nPage 3 of 12\n\n\u{c}\n\nPage 4 of 12\n\u{c}"
}

fn without_line_numbers(printed: Str) -> Text {
  printed.split(':').map(piece => "{piece.trim_start_chars(ascii_set("0123456789"))}").join(":")
}

// Returns all that `report` and `list` print, but for the line numbers.
fn unnumbered_findings(texts: [Text]) -> Text { without_line_numbers(findings_in(texts)) }

// Returns the report's section of slips, but for the line numbers.
fn slips_in(texts: [Text]) -> Text {
  printed = report.findings(audit_of(texts), lists_slips: true).text
  rows = (printed.cut_text("UNCAPITALIZED").1 else return "").lines()
  without_line_numbers(rows[..rows.size - 1].join("\n"))
}

// A line that begins with a quotation is a remark, and the stop before that stays.
fn without_last_stops(text: Str) -> Text {
  text.split_text(".\n\"").map(piece => piece.replace(".\n", "\n\n")).join(".\n\"")
}

// Nothing could tell the end of "Tier / 2 Service" from a heading if clause 2.1 comes next.
fn is_like_heading(top: Str) -> Bool {
  (line, some(below)) = top.cut_text("\n\n") else return false
  line.words().list() is ["2", _] and below.starts_with("2.1")
}

// The breaks are used in turn, one for each gap between two words.
fn on_pages(whole: Str, breaks: [PageBreak?]) -> Text {
  var paged = "", count = 0, rest = whole
  while rest.find_in(ascii_set(" \n")) is some(gap) {
    next = rest.skip(gap, ascii_set(" \n"))

    // A heading stays on one page, and a number that's alone on a page would be its page number.
    is_number_at_top = rest[..gap].to_int() is not none and not paged.ends_with(" ")
    is_kept = rest.starts_with("Schedule ") or is_number_at_top or is_like_heading(rest[next..])

    page_break = if is_kept { none } else { breaks[count % breaks.size] }
    paged += rest[..gap] + (page_break?.text else rest[gap..next])
    rest = rest[next..]
    count += 1
  }

  paged + rest
}

// A shorter first line could be a heading, even where no page ends.
const min_first_line_words = 4

// Wraps each line at some of its spaces. The choices are used in turn, one for each word.
fn wrapped(whole: Str, wraps: [Bool]) -> Text {
  var rows = List<Text>(), count = 0
  for row in whole.lines() {
    for at, word in row.split(' ').list() {
      if at == 0 or (at >= min_first_line_words and wraps[count % wraps.size]) {
        rows.push(word)
      } else {
        rows[rows.size - 1] += " {word}"
      }

      count += 1
    }
  }

  rows.join("\n")
}

// A clause may have no full stop.
test "it makes no difference where the pages end" (
  steps: Steps,
  breaks: [PageBreak?; 5],
  has_stops: Bool,
) {
  whole = write(steps).texts().map(text => if has_stops { text } else { without_last_stops(text) })
  expect unnumbered_findings(whole.map(text => on_pages(text, breaks)))
    == unnumbered_findings(whole)
}

test "it makes no difference where the lines end too" (
  steps: Steps,
  breaks: [PageBreak?; 5],
  wraps: [Bool; 7],
  has_stops: Bool,
) {
  whole = write(steps).texts().map(text => if has_stops { text } else { without_last_stops(text) })
  expect unnumbered_findings(whole.map(text => on_pages(wrapped(text, wraps), breaks)))
    == unnumbered_findings(whole)
}

test "it makes no difference to the slips where the lines and the pages end" (
  steps: Steps,
  lowerings: [Lowering; 5],
  breaks: [PageBreak?; 5],
  wraps: [Bool; 7],
) {
  // Unless some tier is defined, nothing shows that "tier / 2 Service will" doesn't start clause 2.
  tier: List<Step> = [:define(:tier_22, :means, :unsaid, [], :inline, none)]
  whole = write(tier + steps, lowerings).texts()
  paged = whole.map(text => on_pages(wrapped(text, wraps), breaks))

  // A word that's left alone in a glossary may become an entry, and then it's in no use or slip.
  if audit_of(paged).terms.definitions.size > audit_of(whole).terms.definitions.size { return }
  expect slips_in(paged) == slips_in(whole)
}

test "a slip stays whole though the foot of its page looks like a heading" {
  clause = each(
    "Pay in one business_Day of the bill.",
    "One business_Day's notice is due.",
    "The help Desk_Hours are short.",
    "We fix each priority_2 Incident\n\nIt is so.",
    "A priority_2 Incident is bad, and a priority_2 Incident is rare.",
  )
  text =
    `1.1 "Business Day", "Help Desk Hours" and "Priority 2 Incident" mean x.` + "\n1.2 {clause}"
  expected = slips_in([text.replace("_", " ")])
  expect not expected.is_empty()
  expect slips_in([text.replace("_", each(PageBreak.all).text)]) == expected
}

// In these, each _ is a gap beside a word of a term whose number could be the next clause's.
test "a numbered term stays whole, however its lines and pages end" {
  clause = each(
    `We shall fix a fault (the_"Priority_2_Incident").`,
    `We shall fix a fault (the_"Priority_2_Incident")_at once.`,
    `We shall fix a fault (the_"Priority_2")_at once.`,
    `It is agreed that a_"Priority_2_Incident"_means a fault.`,
    `"Priority 2 Incident" means x. We shall fix each_Priority_2_Incident_at once.`,
    `"Priority 2 Incident" means x. It is agreed that_Priority_2_Incidents_are logged.`,
    `"Priority 1 Incident" means x. We shall fix each_Priority_2_Incident.`,
    `"Priority 1 Incident" means x. It is agreed that_Priority_2_Incidents_are logged.`,
    `"Priority 2" means x. We shall fix a fault of_Priority_2_at once.`,
  )
  before = each("1.1 It is agreed.\n1.2", "1 Faults\n1.1 It is agreed.\n1.2", "1.")
  text = "{before} {clause}\n\nEach Priority 2 Incident is fixed."
  pieces = text.split('_').list()
  var layouts: List<Text> = [pieces[0]]
  for piece in pieces[1..] {
    layouts = layouts.flat_map(start => {
      // A number that's alone on a page's last line is its page number.
      is_page_number = start.ends_with("\n2") or start.ends_with("\u{c}2")
      gaps = [" ", "\n", "\n\u{c}", "\n\nPage 2\n\u{c}\n\n"]
      gaps.first_items(if is_page_number { 2 } else { 4 }).map(gap => "{start}{gap}{piece}")
    })
  }

  expected = unnumbered_findings([layouts[0]])
  expect layouts.first_where(layout => unnumbered_findings([layout]) != expected) == none
}

test "Markdown's quotation marks and escapes make no difference" (steps: Steps, wraps: [Bool; 7]) {
  whole = write(steps).texts().map(text => wrapped(text, wraps))
  marked =
    whole.map(text => "> " + text.replace("\n", "\\\n> ").replace("(", "\\(").replace(")", "\\)"))
  (plain, found) = (audit_of(whole), audit_of(marked))
  expect found.mentions.uses == plain.mentions.uses
  expect found.mentions.undefined == plain.mentions.undefined
}

test "it makes no difference if a line or a page ends at a hyphen" {
  term = each("Sub-processor", "Non-Service Credit", "Go-Live Date", "sub-contract")
  text = "1.1 \"Service Credit\" means x. \"{term}\" means y.\n1.2 We see a {term} and a Mark-up."
  cut = text.replace("-", "-{each("\n", "\r\n   ", PageBreak.tight.text, PageBreak.page.text)}")
  expect unnumbered_findings([cut]).replace("- ", "-") == unnumbered_findings([text])
}

test "it makes no difference which spaces are written as &nbsp;" (
  steps: Steps,
  breaks: [PageBreak?; 5],
  choices: [Bool; 7],
) {
  whole = write(steps).texts().map(text => on_pages(text, breaks))
  marked = whole.map(text => {
    words = text.split(' ').list()
    List
      .filled_by(words.size, at => "{words[at]}{if choices[at % 7] { " " } else { "&nbsp;" }}")
      .join("")
  })

  expect unnumbered_findings(marked).replace("&nbsp;", " ") == unnumbered_findings(whole)
}

test "a line that's only &nbsp; is one of a page break's blank lines" {
  found = unnumbered_findings(["We pay a Late&nbsp;Service\n&nbsp;\n3\n\u{c}&nbsp;\nCredit now."])
  expect found.contains(`"Late&nbsp;Service Credit" is not defined`)
}

test "it makes no difference where pages end among a meaning's sentences" {
  text = each(
    `"Fee" means money._It includes the Levy.`,
    `"Fees" means money._They are net._This is so._These include the Levy. We pay the Toll.`,
    "\"Fee\" means money._It includes:\n(a) rent._It is net.\n(b) the Levy.",
    "Here:\n(a) \"Fee\" means money._It includes:\n(i) the Levy.\n(b) We pay the Toll.",
    "Definitions\n\nFee: money._It includes the Levy.",
    `"Fee" means money._This definition applies only in clause 1.`,
    `"Fee" means money._It includes the Levy._"Paid" has a correlative meaning.`,
  )
  whole = "1.1 {text}\n2.1 \"Levy\" means a Fee that's Paid. \"Toll\" means tax."
  (plain, paged) = (whole.replace("_", " "), whole.replace("_", each(PageBreak.all).text))
  expect unnumbered_findings([paged]) == unnumbered_findings([plain])
  expect audit_of([paged]).terms.definitions == audit_of([plain]).terms.definitions
}
