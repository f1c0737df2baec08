import ./citations
import ./helpers { audit_of, findings_of, terms_in }

// Returns the report, the list and each meaning, without their full stops.
fn reading_of(text: Str) -> Text {
  found = audit_of([text])
  meanings = found.terms.definitions.map(each => citations.words(found.contract, each.meaning))
  (findings_of(found) + meanings.join("\n")).replace(".", "").replace(" …", "")
}

table Opening | text: Str {
  plain       | "1.1 "
  limited     | "1.1 In this clause, "
  announced   | "1.1 In this clause:\n"
  headed      | "Schedule 1\n"
}

table Head | text: Str {
  fee      | "Fee means"
  credit   | "Service Credit shall mean"
  event    | "An Event of Default means"
  tier     | "Tier 2 Service means"
}

table Meaning | text: Str {
  words       | " the price"
  number      | " 5"
  link        | " what we pay for"
  term        | " part of the Fees"
  undefined   | " the Late Sum"
  wrapped     | " the cost of all\nService Credits"
  aside       | ` work (the "Work")`
  list        | ":\n(a) tax; and\n(b) late Fees"
  sentences   | " rent. It excludes tax"
}

type Entries = List<(Head, Meaning)> where it.size <= 6

test "definitions on lines of their own are read the same without their stops" (
  opening: Opening,
  entries: Entries,
) {
  rows = entries.map(((head, meaning)) => "{head.text}{meaning.text}")
  closing = "\n\n2.1 We pay the Fee and a Service Credit."
  expect reading_of(opening.text + rows.join("\n") + closing)
    == reading_of(opening.text + rows.join(".\n") + closing)
}

test "a wrapped term stays whole" {
  term = each("Service\nCredit", "Change of\nControl", "Tier 2\nService", "Late\nService\nCredit")
  whole = term.replace("\n", " ")
  for before in ["x. ", "x; ", "x,\n", "x, and ", "x:\n(a) "] {
    expect terms_in("Fee means {before}{term} means y. Pay the {whole}.") == "Fee/{whole}"
  }

  expect terms_in("Fee means x\n{term} means y\n\n2. Pay the {whole}.") == "Fee/{whole}"
  expect terms_in("\"{whole}\" means y.\nFee means x, though a {term} means less.") == "{whole}/Fee"
  expect terms_in("Tax means z\n{whole} means y\nFee means x, though a {term} means less.")
    == "Tax/{whole}/Fee"
}

test "other lines start no definition" {
  line = each("Default means that y", "Electronic means of y", "Electronic means.", "This means y")
  expect terms_in("Fee means money sent by\n{line}") == "Fee"
  expect terms_in("Fee means x.\n\nWe agree that any\nDelay means trouble.") == "Fee"
}

test "a line inside a list's entry or a parenthesis doesn't cut the outer meaning short" {
  meaning = each(
    ":\n(a) rent, where\nRate means y; and\n(b) Fees.",
    " rent (where\nRate means y) and Fees.",
  )
  expect terms_in("1.1 Fee means{meaning}") == "Fee/Rate"
  expect reading_of("1.1 Fee means{meaning}").contains(`"Fee" depends on itself`)
  expect terms_in("1.1 Here:\n(a) Fee means x\nRate means y\n(b) Tax means z") == "Fee/Rate/Tax"
}

test "a definition may begin a line after any kind of statement" {
  first =
    each(`"Fee" includes tax`, `"Fee" is ten`, `"Fee" - tax`, "Fee has the meaning in clause 2")
  expect terms_in("1.1 {first}\nTerm means a year") == "Fee/Term"
  expect terms_in("Service Credit means part of the Service\nCredit Note means y")
    == "Service Credit/Credit Note"
}

test "the last line of a meaning is no part of the next term, even if that happens twice" {
  expect terms_in("Fee means all\nCosts\nTax means all\nCosts\nTax means x") == "Fee/Tax/Tax"
}
