import ./clause
import ./drafting { Step, write }
import ./helpers { contract_of, findings_in }

table Heading | written: Str                    | shown: Str {
  title       | "Data Processing Addendum"      | "Data Processing Addendum"
  upper       | "DATA PROCESSING ADDENDUM"      | "DATA PROCESSING ADDENDUM"
  sentence    | "Data processing addendum"      | "Data processing addendum"
  lower       | "data processing addendum"      | "data processing addendum"
  markdown    | "## **Sub-Processor Addendum**" | "Sub-Processor Addendum"
  dashed      | "Acme - GDPR (UK) Addendum"     | "Acme - GDPR (UK) Addendum"
  alone       | "Addendum"                      | "Addendum"
  coded       | "Schedule A1"                   | "Schedule A1"
  coded_title | "EXHIBIT B12 - Data"            | "Exhibit B12"
}

type Steps = List<Step> where it.size <= 6

test "a schedule keeps its definitions to itself, however it's headed" (
  drawn: [Steps; 4],
  heading: Heading,
  is_spaced: Bool,
) {
  first: List<Step> = [:say([], :inline)]
  last: List<Step> = [:close_list]
  texts = drawn.map(steps => {
    // No clause is left empty, since a number that's skipped could be the earlier numbering's next.
    inside = steps
      .filter(step => step is not :next_schedule(_, _))
      .flat_map(step => if step == :next_clause { [step] + first } else { [step] })
    write(first + inside + last).texts().join("")
  })

  (main, before, own, after) = (texts[0], texts[1], texts[2], texts[3])
  gap = if is_spaced { "\n\n" } else { "\n" }
  rest = "{gap}Exhibit Y{gap}{own}{gap}Exhibit Z{gap}{after}"
  schedule = "Schedule 1\n{before}"
  layouts: List<List<Text>> = [
    [main + rest],
    ["{main}\n{schedule}{rest}"],
    [main, schedule + rest],
    [main, before + rest],
  ]
  for labeled in layouts {
    headed = labeled.map(
      text => text.replace("Exhibit Y", heading.written).replace("Exhibit Z", "Last Addendum")
    )
    expect findings_in(headed.map(text => text[..]))
      == findings_in(labeled.map(text => text[..]))
        .replace("Exhibit Y", heading.shown)
        .replace("Exhibit Z", "Last Addendum")
  }
}

test "a schedule and its parts are found by the names that they're shown with" {
  heading = each(Heading.all)
  read = contract_of(["1. It is.\n\n{heading.written}\n\n1. It is:\n(a) so.\n\nAnnex A\n1. It is."])
  wanted =
    "{heading.shown}{each("", ", clause 1", ", clause 1(a)", ", Annex A", ", Annex A, clause 1")}"
  expect clause.find(read, wanted).name == wanted
  expect clause.find(read, wanted.lower_ascii()).name == wanted
  expect clause.find(read, "clause 1 of {heading.shown}").name == "{heading.shown}, clause 1"
}

fn parts_in(texts: [Text]) -> Text {
  contract_of(texts).outline.parts.map(part => "{part.name}").join("; ")
}

test "an addendum has the outline that it would have with a label" {
  before = each(
    "1.1 It is.\n2.1 It is.",
    "1 Fees\nIt is.\n2 Law\nIt is.",
    "2.1 It is:\n1. so; and\n2. so.\n\nSigned for Acme by:\n\nName: Jo",
    "1. It is.\n\nSchedule 1\n\nIt is.\n\nAnnex A - Not Used",
  )
  below = each(
    "It is.",
    "1 Fees\nIt is.\n2 Tax\nIt is.\n3 Law\nIt is.",
    "In this Addendum:\n1. It is.\n2. It is.\n3. It is.",
    "1. It is.\n2. It is:\n1. so;\n2. so; and\n3. so.\n3. It is.",
    "Annex 1\nIt is.",
  )
  expect parts_in(["{before}\n\nData Addendum\n\n{below}"])
    == parts_in(["{before}\n\nExhibit Y\n\n{below}"]).replace("Exhibit Y", "Data Addendum")
}

test "a short clause is no heading for the schedule below it" {
  text = "1. \"Fee\" means x.\n2. {each("Pay the Fee.", "Buyers pay Fees")}\n\n_\n\n1. It is."
  expect findings_in([text.replace("_", each("Data Addendum", "THE SCHEDULE", "## Exhibit Y"))])
    == findings_in([text.replace("_", "Exhibit Y")])
}

test "an addendum's first heading doesn't make it a schedule of definitions" {
  expect findings_in(["1. It is.\n\nData Addendum\n\nDefinitions\n\n\"Fee\" means x."])
    .contains("applies in Data Addendum")
}

test "the word Addendum starts no schedule anywhere else" {
  text = each(
    "It is.\n\nData _\n\n1. It is.",
    "1.1 It is.\n\nData _\n\nIt is.\n\n1.2 It is.",
    "4.1 It is.\n\nData _\n\n1. We plan.\n2. We build.\n\n4.2 It is.",
    "Contents\n\n1. Fees\n2. Law\nData _\n\n1. Fees\nIt is.",
    "1. It is.\n\nExhibit B\n\nData _\n\n1. It is.",
    "1. It is.\n\nExhibit B\nData Processing\n_\n\n1. It is.",
    "1. It is.\n\nExhibit B - Data Processing\n_\n\n1. It is.",
    "1. It is.\n\nExhibit B\n\nData _\n\n1. It is.\n\n\u{c}Data _\n\nIt is.",
    "1. It is.\n\n2.\nData _\n\nIt is.",
    "1. It is.\n\n2. Data _\n\nIt is.",
    "1. It is in the\nData _\n\nIt is.",
    "1. It is.\n\nThe Data _\nsets it out.",
    "1. It is.\n\nBuyers accept the Data _\n\nIt is.",
    "1. It is.\n\nScope of this _\n\nIt is.",
    "1. These are attached:\nData _\n\nIt is.",
    "1. These are attached:\n\n- Data _\n\nIt is.",
    "1. These are attached:\n\nData _\n\nSecurity _\n\nSchedule 1\n\nIt is.",
    "1. Definitions\n\nFee: money.\n\nData _\n\nthe paper.",
    "1. Definitions\n\nFee: money.\n\nDPA: Data _\n\nTax: a levy.",
    "1. Definitions\n\nFee - money.\n\nDPA - Data _\n\nTax - a levy.",
    "1. Definitions\n\nFee\tmoney.\n\nDPA\tData _\n\nTax\ta levy.",
  )
  (addendum, paper) = (text.replace("_", "Addendum"), text.replace("_", "Paper"))
  expect parts_in([addendum]) == parts_in([paper])
  expect parts_in(["1. It is.", addendum]) == parts_in(["1. It is.", paper])
}

test "straight under a bare Schedule, an addendum's heading is its title" {
  expect not parts_in(["1. It is.\n\nTHE SCHEDULE\nData Addendum\n1. It is."]).contains("Addendum")
}
