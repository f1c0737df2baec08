// Numbers a contract's lettered lists, which mustn't change what's found in it.
import ./audit { Audit }
import ./drafting { Step, Steps, write }
import ./helpers { audit_of, findings_of }
import ./tokens { Span }

// Rewrites each label such as (b), with its number in place of the _.
fn numbered(text: Str, first: u8, label: Str = "_.") -> Text {
  var result = "{text}"
  for at in 0..26 {
    // With no (h) before it, (i) is a numeral.
    if at == 8 and not text.lower_ascii().contains("(h)") { break }
    result = result.replace("({Char(u8(first + at))})", label.replace("_", "{at + 1}"))
  }

  result
}

fn lines_of(found: Audit, span: Span) -> Text {
  if span.is_empty() { return "none" }
  quote = found.contract.quote(span)
  "{quote.line}+{quote.words.count("\n")}"
}

// Returns the findings and the links, and the lines of each part, meaning and passage.
fn reading_of(texts: [Text]) -> Text {
  found = audit_of(texts)
  extents = found.contract.outline.parts[1..].map(
    part => "{part.name} {lines_of(found, part.span)}"
  )
    + found.terms.definitions.map(
      each => "{lines_of(found, each.meaning)} {lines_of(found, each.passage)}"
    )
  var printed = findings_of(found) + extents.join("\n")

  // A finding may quote an item's label.
  for number in 1..=5 { printed = printed.replace(" {number}. ", " ({number}) ") }
  numbered(numbered(printed, 'a', "(_)"), 'A', "(_)")
}

fn expect_same_numbered(text: Str) {
  expect reading_of([numbered(text, 'a')]) == reading_of([text])
}

// A sub-clause follows each list, so that no item could be the next clause.
fn drafted(steps: [Step]) -> List<Text> {
  closing: List<Step> = [:close_list, :say([], :inline)]
  closed = steps.flat_map(step => if step is :next_clause | :next_schedule(_, _) {
    closing + [step]
  } else {
    [step]
  })

  write(closed + closing).texts()
}

test "it makes no difference whether a list is numbered or lettered" (steps: Steps) {
  lettered = drafted(steps)
  expected = reading_of(lettered)
  outer = lettered.map(text => numbered(text, 'a'))
  expect reading_of(outer) == expected
  expect reading_of(lettered.map(text => numbered(text, 'A'))) == expected
  expect reading_of(outer.map(text => numbered(text, 'A'))) == expected
}

// How clause _ opens, as far as its text.
const openings: List<Text> = [
  "_. ",
  "_.1 ",
  "_. Tax\n_.1 ",
  "_ Tax\n",
  "## _. Tax\n\n",
  "Section _. ",
  "Article _\n\n",
]

test "a numbered list is read as a lettered one, however its clauses are numbered" {
  entries = each(
    "(a) the rent;|(b) the tax; and|(c) 10% of the Charges.",
    "(a) Rent.|(b) The Charges.|(c) A lost order.|(d) Late Fees.|(e) Tax.",
    "(a) Hosting|(b) Support Services|(c) Charges|(d) Training|(e) Tax",
    "(a) the rent|(b) the tax|(c) the Charges",
    "(a) Late Orders. We pay.|(b) Lost Orders: We pay the Charges.",
    "(a) these:|(i) rent; and|(ii) tax; and|(b) these:|(1) tips; and|(2) the Charges.",
    "(a)|the rent; and|(b)|\"Levy\" means the Charges.",
  ).replace("|", each("\n", "\n\n    "))
  for opening in openings {
    for host in 1..=3 {
      clauses = List.filled_by(
        4,
        at => opening.replace("_", "{at + 1}")
          + if at + 1 == host {
            "In this clause, \"Fees\" means:\n{entries}"
          } else {
            "In this clause, \"Charges\" means the Fees."
          },
      )

      expect_same_numbered(clauses.join("\n\n"))
    }
  }
}

test "a list that's plainly unfinished goes on, though its number could be the next clause's" {
  list = each(
    "1.1 _:\n(a) The rent.\n(b) Half of the Charges.",
    "1.1 _:\n(a) The rent; and\n(b) Late Charges",
    "2.1 _:\n(a) The rent;\n(b) The tax;\n(c) Half of the Charges.",
    "2.1 _:\n(a) the rent\n(b) the tax\n(c) the Charges",
  ).replace("_", each(`"Fees" means`, "Definitions\n\nFees", "We agree as follows"))
  next = each("", "\n\n{if list.starts_with("1") { 2 } else { 3 }}.1 \"Charges\" means the Fees.")
  expect_same_numbered(list + next)
}

test "the next clause is no item, though it has the next item's number" {
  list =
    each("(a) A late order.\n(b) A lost order.", "(a) rent; and\n(b) tax.", "(a) rent\n(b) tax")
  next = each(
    "3. The Rate is due.",
    "3. Pay\n3.1 The Rate is due.",
    "3. Pay:\n(a) the Rate.",
    "3. Late Fees.\n3.1 The Rate is due.",
  )
  expect_same_numbered("{each("2.", "2.1")} In this clause, \"Rate\" means:\n{list}\n\n{next}")
}

test "a heading is no item, even after an unfinished list" {
  list = each("1.1 _:\n(a) rent.\n\n2.", "2.1 _:\n(a) rent; and\n(b) tax;\n\n3.")
  heading = each("Payment\n", "Late payment\n\n", "Payment. ")
  expect_same_numbered(
    "{list.replace("_", `In this clause, "Rate" means`)} {heading}The Rate is due."
  )
}

test "the clauses after a preamble are read as they are without its colon" {
  (before, preamble) = each(
    ("", "We agree as follows"),
    ("1. Acme makes tools.\n2. We want them.\n", "We agree as follows"),
    ("1. Acme makes tools.\n\n", "IT IS AGREED"),
    ("Contents\n1. Terms\n2. Pay\n2.1 Dates\n\n", "The parties agree to the following terms"),
    ("1.1 It is so.\n\nSchedule 1\n\n", "These rules apply"),
    ("Part A\n1. It is so.\n\nPart B\n", "These rules apply"),
  )
  clauses = each(
    "1. Terms\n1.1 In this clause, \"Fee\" means x.\n2. Pay\n2.1 Pay the Fee.",
    "1. Terms\nIn this clause, \"Fee\" means x.\n2. Pay\n2.1 Pay the Fee.",
    "1. In this clause, \"Fee\" means x.\n2. Pay the Fee.\n3. It is so.",
  )
  expect reading_of(["{before}{preamble}:\n\n{clauses}"])
    == reading_of(["{before}{preamble}.\n\n{clauses}"])
}

test "a reference that's wrapped before its number starts no item" {
  expect_same_numbered("5.1 We pay:\n(a) the sum in {each("clause", "Schedule")}\n2. It is due.")
}

test "a list may skip or repeat a number that's no later clause's" {
  list = each("(a) Rent.\n(b) Tax.\n(d) Tips.", "(a) Rent.\n(a) Tax.\n(a) Tips.")
  expect_same_numbered("5.1 In this clause, \"Rate\" means:\n{list}\n5.2 The Rate is due.")
}
