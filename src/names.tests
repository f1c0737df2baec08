import ./helpers { contract_of }
import ./tokens { scan }

test "well-known names, the auditor's own, and the title" {
  names =
    Names(contract_of(["HOSTING SERVICES AGREEMENT\n\nIt is."]), "Jo Bloggs\r\n\nBank of Mars\n")
  expect names.size_at(scan("New York law")) == 2 and names.size_at(scan("Mondays")) == 1
  expect names.size_at(scan("Bank of Mars")) == 3 and names.size_at(scan("Jo Bloggs's")) == 2
  expect names.size_at(scan("Hosting Services Agreement")) == 3
  expect names.size_at(scan(each("New Service", "may", "Jo"))) == 0
}

// The run is the two words after the first.
fn is_name(text: Str) -> Bool { has_form_of_name(scan(text), Span { start: 1, end: 3 }) }

test "companies, addresses, laws and people" {
  expect is_name(
    each(
      "x Acme Ltd",
      "x Acme Foods plc",
      "x Acme Tools, Inc.",
      "x High Street",
      "x Bribery Act",
      "x Waste Regulations 2011",
      "Mr John Smith",
    )
  )
  expect not is_name(
    each("x Service Level", "x Security Rules", "x Change Order 12", "x Usage Rights, limited to")
  )
}

test "words that can't be a term alone" {
  expect not can_stand_alone(scan(each("Schedules", "IV", "B", "EC1A", "You", "U.S", "No"))[0])
  expect can_stand_alone(scan(each("Deliverable", "SLA"))[0])
}

test "the full name before a parenthesis" {
  term = Span { start: 3, end: 4 }
  run = Span { start: 1, end: 3 }
  expect is_full_name(
    scan(each("and Jo Bloggs Bloggs", "the Service Level SLA", "and Acme Trading Buyer")),
    run,
    term,
  )
  expect not is_full_name(
    scan(each("the Late Sum Interest", "on Late Sums Interest", "the Service Credit Service")),
    run,
    term,
  )
}
