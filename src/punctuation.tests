// Tries each kind of dash in each place that takes only some of them.
import ./helpers { audit_of, terms_in }

table Dash     | text: Str  | ends_term: Bool | makes_range: Bool {
  keyboard     | "-"        | true            | true
  en           | "–"        | true            | true
  em           | "—"        | true            | false
  hyphen       | "\u{2010}" | false           | false
  non_breaking | "\u{2011}" | false           | false
}

test "any dash or hyphen sets off a price or an entry's meaning" {
  dash = each(Dash.all).text
  expect terms_in("1. Definitions\n\nFee {dash} money.") == "Fee"
  expect audit_of(["\"Fee\" means x.\n\nFee {dash} £5"]).mentions.uses.size == 1
}

test "only a dash stands for a quoted term's verb" {
  dash = each(Dash.all)
  expect terms_in("We agree. \"Fee\" {dash.text} money.") == if dash.ends_term { "Fee" } else { "" }
}

test "only a short dash makes a range" {
  dash = each(Dash.all)
  found = audit_of(["1. In clauses 1 {dash.text} 2, \"Fee\" means x.\n2. We pay the Fee."])
  expect found.mentions.undefined.is_empty() == dash.makes_range
}
