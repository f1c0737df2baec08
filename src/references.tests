import ./helpers { contract_of }
import ./tokens { scan }

const agreement = """
  It opens with p.
  1. Fees
  1.1 It is:
  (a) q;
  1.2 It is.
  2. It is.
  3. It is.
  Section 4.1 It is r.
  Schedule 1
  1. It is.
  1.1 It is s.
  Annex A
  1. It is t.
  """

// Says where a reference leads, if it's made beside the word `marker`.
fn leads_to(reference: Str, marker: Str) -> Text {
  text = contract_of([agreement])
  at = text.tokens.find_where(token => token.key == marker) else panic("the marker is there")
  found = read(scan(reference), 0) else return "not a reference"
  found.resolve(text, Span { start: at, end: at + 1 }).map(place => "{place.name}").join("; ")
}

test "this clause is the whole numbered clause, and this paragraph is the narrowest" {
  expect leads_to("this clause", "q") == "clause 1"
  expect leads_to(each("this paragraph", "this sub-clause"), "q") == "clause 1.1(a)"
  expect leads_to("this Section", "r") == "Section 4.1"
  expect leads_to("this paragraph", "s") == "Schedule 1, clause 1"
  expect leads_to("this clause", "p") == "its own paragraph"
  expect leads_to("this definition", "q") == "its own paragraph"
}

test "this Schedule, this Annex and this Agreement" {
  expect leads_to("this Schedule", "t") == "Schedule 1"
  expect leads_to("this Annex", "t") == "Schedule 1, Annex A"
  expect leads_to("this agreement", "t") == "the agreement"
}

test "a number is looked up nearby first" {
  expect leads_to("clause 1.1(a)", "p") == "clause 1.1(a)"
  expect leads_to("paragraph 1.1", "s") == "Schedule 1, clause 1.1"
  expect leads_to("clause 1.2", "s") == "clause 1.2"
  expect leads_to("clause 1.1 (Fees) of the Agreement", "s") == "clause 1.1"
  expect leads_to(each("paragraph 1.1 of Schedule 1", "Schedule 1, clause 1.1"), "p")
    == "Schedule 1, clause 1.1"
}

test "lists and ranges" {
  expect leads_to("clauses 1.1, 1.2 and 2 to 4", "p")
    == "clause 1.1; clause 1.2; clause 2 to clause 4"
  expect leads_to("clause 2 or clause 3", "p") == "clause 2; clause 3"
  expect leads_to("clause 2, 3 days", "p") == "clause 2"
}

test "some references lead nowhere" {
  expect leads_to(each("clause 9", "Schedule 2", "section 1 of the Companies Act"), "p") == ""
  expect leads_to(each("the schedule", "part of it", "this Order", ""), "p") == "not a reference"
}
