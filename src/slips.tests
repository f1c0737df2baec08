import ./citations
import ./helpers { audit_of }
import ./report

// Returns each slip with the line of its definition, as in "business days:1".
fn slips_in(text: Str, listed_names: Str = "") -> Text {
  found = audit_of([text], listed_names).with_whole_slips()
  found.slips()
    .map(slip => {
      line = found.contract.quote(found.definition(slip.definition).term).line
      "{citations.words(found.contract, slip.span)}:{line}"
    })
    .join("; ")
}

// Defines each term on a line of its own, and then says the words.
fn slips_of(terms: [Str], words: Str) -> Text {
  slips_in(terms.map(term => "\"{term}\" means x.\n").join("") + "We see the {words} here.")
}

test "a slip is a term with a word that has lost its capital" {
  (term, words) = each(
    ("Business Day", "business days"),
    ("Business Day", "Business day"),
    ("Business Day", "business Day's"),
    ("Business Day", "business days’"),
    ("Business Day", "BUSINESS day"),
    ("Business Day", "business-day"),
    ("BUSINESS DAYS", "business day"),
    ("Event of Default", "Events of default"),
    ("Buyer's Agent", "buyers' Agents"),
    ("IT Services", "IT services"),
    ("SLA Report", "sla Report"),
    ("Tier 1", "tier 1"),
    ("Terms & Conditions", "terms & conditions"),
    ("On Call Hours", "on Call Hours"),
    ("Third-Party Software", "third-Party Software"),
    ("Third-Party Software", "Third-party software"),
    ("Late fee", "late Fee"),
    ("Café Équipe", "Café équipe"),
  )
  expect slips_of([term], words) == "{words}:1"
}

test "words that have their capitals, or aren't a term of several words, are no slip" {
  (term, words) = each(
    ("Business Day", "Business Days"),
    ("Business Day", "BUSINESS DAY"),
    ("BUSINESS DAY", "Business Day"),
    ("SLA Report", "Sla Report"),
    ("Event Of Default", "Event of Default"),
    ("Late fee", "Late fee"),
    ("business day", "business day"),
    ("Third-Party Software", "Third-party Software"),
    ("Supplier", "supplier"),
    ("Sub-Processor", "sub-processor"),
    ("Sub-Processor", "sub processor"),
    ("Business Day", "non-business day"),
    ("Business Day", "business day-to-day"),
    ("Business Day", "business, day"),
    ("Customer Data", "customer's data"),
    ("Tier 1 Service", "tier 2 service"),
  )
  expect slips_of([term], words) == ""
}

test "the longest phrase wins, and then the first" {
  terms = ["Service", "Service Credit", "Service Credit Cap", "Credit Cap", "Credit Note"]
  expect slips_of(terms, "service credit cap") == "service credit cap:3"
  expect slips_of(terms, "Service Credit cap") == "Service Credit cap:3"
  expect slips_of(terms, "Service credit") == "Service credit:2"
  expect slips_of(terms, "service credit note") == "service credit:2"
  expect slips_of(terms, "service credit credit note") == "service credit:2; credit note:5"
}

test "a use is no slip, and is never cut in two" {
  expect slips_of(["Business Day", "business day"], "business days") == ""
  expect slips_of(["Payment Fee", "Late payment fee"], "Late payment fee") == ""

  terms = ["Customer Data", "Data Protection Law"]
  expect slips_of(terms, each("customer Data Protection Laws", "Customer Data protection law"))
    == ""
  expect slips_of(["Help Desk", "Help Desk Staff", "Staff List"], "help desk Staff List")
    == "help desk:1"
}

test "a listed name is no slip, but a slip may take one in" {
  text = `"Help Desk" means x. "English Law" means y. Ask the Acme help desk about English law.`
  expect slips_in(text) == "help desk:1; English law:1"
  expect slips_in(text, each("Acme help desk", "help desk")) == "English law:1"
}

test "a slip is of the definition that governs there, and there's none outside its scope" {
  text = """
    1.1 "Business Day" means x.
    1.2 We give a business day, a service credit and a business day rate.
    Schedule 1
    1. "Business Day" means y.
    2. "Service Credit" means z. "Business Day Rate" means z.
    3. We give business days and service credits.
    Schedule 2
    1. We give a Business day and a Service credit.
    """

  expect slips_in(text) == "business day:1; business days:4; service credits:5; Business day:1"
}

test "a singular and a plural that are defined separately are each taken as they're spelled" {
  expect slips_of(
    ["Event of Default", "Events of Default"],
    "events of default or event of default",
  ) == "events of default:2; event of default:1"
}

test "a term's own meaning has no slip of it" {
  own = each(
    `"Initial Term" means the initial term. It is an initial term of a year.`,
    "\"Initial Term\" means:\n(a) an initial term; or\n(b) two initial terms.",
    `"Initial Term" means x. "Initial Terms" include any longer initial term.`,
    `"Initial Term" means x. In clause 9, "Initial Term" means a short initial term.`,
    `"First Period" or "Initial Term" means the first period or initial term.`,
    `A year is the initial term (the "Initial Term").`,
    "One initial\n\u{c}Term (the \"Initial Term\") is a year.",
    `The initial term shall be a year (the "Initial Term").`,
    "Definitions\n\nInitial Term: the initial term.",
  )
  expect slips_in("1. {own}") == ""
  expect slips_in("1. {own}\n2. We pay in the Initial term.").cut(':').0 == "Initial term"
}

test "another term's meaning may have a slip, and so may the words after a term's own" {
  text = each(
    `"Initial Term" means x. "Fee" means the price for the initial term.`,
    `"Initial Term" means x. We pay in the initial term.`,
    `We fix a year (the "Initial Term"), and pay in the initial term.`,
  )
  expect slips_in(text) == "initial term:1"
}

test "there's no slip where no use is counted" {
  text = each(
    "## Paying service credits\n\nWe pay.",
    "2. Paying service credits\n\n2.1 We pay.",
    "Schedule 1 - Service credits\n\nWe pay.",
    "See clause 5 (Paying service credits) and Annex B (Service credits).",
    "2.1 Rebate means a sum for bad service\n\u{c}Credit means a loan",
    `In clause 9, "Extra service credit" means y.`,
    `"Rebate" means y, and "service credit" shall be construed accordingly.`,
    `"Service Credit" includes y. Service credits shall be construed accordingly.`,
  )
  expect slips_in("1.1 \"Service Credit\" means x.\n\n{text}") == ""
}

test "a term that's a whole title is no slip, just as it would be no use with its capitals" {
  (layout, count) = each(
    ("See clause 5 (_) now.", 0),
    ("See clauses 4 (Work) and 5 (_).", 0),
    ("2.1 _. We pay.", 0),
    ("2.1 _: We pay.", 0),
    ("(a) _. We pay.", 0),
    ("_\n\nWe pay.", 0),
    ("Schedule 1\n_\n1. We pay.", 0),
    ("We pay rebates (_).", 1),
    ("See clause 5 (on paying _).", 1),
    ("2.1 _ are due.", 1),
    ("2.1 What is due? _. We pay.", 1),
    ("We pay:\n\n_", 1),
    ("We pay:\n(a) _\n(b) tax", 1),
    ("We pay:\n(a) _.", 1),
  )
  text = "1.1 \"Service Credit\" means x.\n\n{layout}"
  expect slips_in(text.replace("_", "Service credits")) == "Service credits:1".repeat(count)
  expect audit_of([text.replace("_", "Service Credits")]).mentions.uses.size == count
  if layout.contains("_)") {
    expect slips_in(text.replace("_", "service credits")) == "service credits:1".repeat(count)
  }
}

test "a term's other forms have no slips" {
  text = `"Control" (including the term "Controlled by") means x. It is. We are controlled by it.`
  expect slips_in(text.replace(`"Control"`, each(`"Control"`, `"Full Voting Control"`))) == ""
}

test "a pointer or an extension shares its finding, and a schedule's own definition doesn't" {
  (outer, inner, lines) = each(
    ("has the meaning in Schedule 1", "means y", "1"),
    ("means x", "includes y", "1"),
    ("means x", "has the meaning in the Agreement", "1"),
    ("has the meaning in Schedule 1", "has the meaning in the Agreement", "1"),
    ("means x", "means y", "1 4"),
  )
  text = """
    1.1 "Late Fee" {outer}.
    1.2 We pay a late fee.
    Schedule 1
    1. "Late Fee" {inner}.
    2. We pay more late fees.
    """

  printed = report.findings(audit_of([text]), lists_slips: true).text
  named = printed.lines()
    .filter_map(row => "{(try row.strip_prefix(`"Late Fee", defined at a:`)).cut(',').0}")
  expect named.join(" ") == lines
  expect printed.contains(`a:2: "late fee" in`) and printed.contains(`a:5: "late fees" in`)
}
