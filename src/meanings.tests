// Sets a meaning out in many ways, and tries a term at each place in it and around it.
import ./clause
import ./helpers { audit_of }

// In a text that defines Fees, each IN is in its meaning, and each OUT is outside its passage. A
// term at the first has to count for circles and for `show`, and one at the second mustn't.
fn expect_meaning_as_marked(marked: Str) {
  for (mark, is_inside) in [("IN", true), ("OUT", false)] {
    pieces = marked.split_text(mark).list()
    for at in 1..pieces.size {
      words = "{pieces[..at].join(mark)}Charges{pieces[at..].join(mark)}"
        .replace("IN", "Rent")
        .replace("OUT", "Rent")
      text = "1.1 \"Charges\" means the Fees.\n1.2 Pay the Fees.\n\n{words}"
      found = audit_of([text])
      fees = found.mentions.uses[0].definition
      is_circular =
        found.circles().any(links => links.any(link => link.source == fees and link.target == 0))
      is_shown = found.relied_on(clause.find(found.contract, "1.2").span).has(0)
      expect "{words} {is_circular} {is_shown}" == "{words} {is_inside} {is_inside}"
    }
  }
}

// Returns a list of clause 5.2, without its last stop.
fn list() -> Text {
  [one, two, three] =
    each(["(a)", "(b)", "(c)"], ["1.", "2.", "3."], ["-", "-", "-"], ["5.2.1", "5.2.2", "5.2.3"])
  gap = each(" ", "\n", "\n\n", "\n\n3\n\u{c}")
  entry = each("the IN", "the IN that we may bill", `half of the IN (the "Levy")`)
  "{gap}{one} the IN;{gap}{two} {entry}; and{gap}{three} the IN (the \"Toll\") and the IN"
}

test "a parenthesis before a colon takes in the rest of its sentence, as a statement does" {
  opening = each(`"Fees" means`, `You pay these IN (the "Fees")`, `You pay sums called the "Fees"`)
  expect_meaning_as_marked("5.1 Pay the OUT.\n5.2 {opening}:{list()}.\n\n5.3 Pay the OUT.")
}

test "a parenthesis that sums up a list takes in all of it" {
  closing =
    each(` (together, the "Fees").`, ",\n\n(collectively, \"Fees\").", `, together the "Fees".`)
  expect_meaning_as_marked(
    "5.1 Pay the OUT.\n5.2 Pay the OUT. You shall pay IN as follows:{list()}{closing} Pay the OUT."
  )
}

test "a parenthesis takes in no more than that" {
  expect_meaning_as_marked(
    each(
      `5.1 Pay the IN (the "Fees") with the OUT.`,
      "5.1 Pay the IN (the \"Fees\") as follows:\n(a) the OUT.",
      `5.1 Pay these (the "Fees"): the IN. It has the OUT.`,
      "5.1 Pay these (the \"Fees\"):\n(a) the IN;\n(b) \"Levy\" means the OUT.",
      "5.1 Pay:\n(a) the OUT;\n(b) these (the \"Fees\"):\n(i) the IN; and\n(c) the OUT.",
      `5.1 Pay the OUT (the "Levy") and the IN (the "Fees").`,
      `5.1 Pay the OUT (the "Levy"). Pay the IN and the IN (together, the "Fees").`,
      `5.1 We shall pay the IN (the "Levy"); we will pay the IN (together, the "Fees").`,
      `5.1 Pay the OUT (the "Levy") and the IN (the "Fees", and together the "Dues").`,
      `5.1 Pay the IN (the "Levy") and the IN (the "Toll", and together the "Fees").`,
      `5.1 Pay the IN (the "Levy") and the IN (a "Fee", and together the "Fees").`,
      `5.1 "Toll" means the OUT; pay the IN (the "Levy") and the IN (together, the "Fees").`,
      "5.1 Pay the OUT\n5.2 Pay the IN and the IN (together, the \"Fees\")",
      "5. It is so:\n5.1 Pay the OUT.\n5.2 The IN and the IN (together, the \"Fees\") are due.",
      "5.1 Pay these:\n5.1.1 All the IN.\n5.1.2 All the IN (together, the \"Fees\").",
      "5.1 Pay the OUT.\n(a) the IN; and\n(b) the IN (together, the \"Fees\").",
      "5.1 Pay:\n- the OUT\n\nThe IN and the IN (together, the \"Fees\") are due.",
      "5.1 Pay:\n(a) the OUT; and\n(b) these:\n(i) the IN;\n(ii) the IN (together, the \"Fees\").",
      "5.1 Pay:\n(a) the IN; and\n(b) these:\n(i) the IN.\n\n(together, the \"Fees\")",
      "5.1 Pay the OUT.\n\nPay:\n\nAll the IN; and\n\nAll the IN (together, the \"Fees\").",
    )
  )
}

test "a parenthesis that repeats its own term makes no circle, and no use of it" {
  text = each(
    "1.1 Pay these (the \"Fees\"):\n(a) rent; and\n(b) late Fees.",
    `1.1 Pay late Fees (the "Levy") and rent (together, the "Fees"). Pay the Levy.`,
  )
  found = audit_of([text])
  expect found.circles().is_empty() and found.unused().size == 1
}

const displays: List<Text> = [
  "10% of the IN.",
  "The IN",
  "the IN. Tax on the IN is added.",
  "Fees = IN × IN",
  "The sum of:\n(i) the IN; and\n(ii) the IN,\n\nless the IN.",
  "The result of:\n\nIN + IN",
]

const tables: List<Text> = [
  "| band | rate |\n|---|---|\n| IN | IN |\n| low | IN |",
  "band | rate\n---|---\nIN | IN\n\n3\n\u{c}IN | IN",
  "IN\tIN\nIN\tIN",
  "IN\tIN\n\nIN\tIN\n\nIN\t5%",
  "IN: £5\nIN: £6\n\nIN: £7",
]

const keys: List<Text> = [
  "",
  "\n\nwhere the IN is net.",
  "\n\nWhere the IN is net. So is the IN.\n\nWHERE the IN is late.",
  "\n\nwhere:\n\n(i) A is the IN; and\n\n(ii) B is the IN.",
  "\n\nWhere:\n- A is the IN\n- B is the IN",
  "\n\nWhere:\nA = IN\nB = IN",
  "\n\nWhere\n\nA = IN\n\nB = IN",
  "\n\nwhere:\n\nA is the IN.\n\nB is the IN;\n\nTax is on the IN.",
]

test "a meaning that stops at a colon takes in what's set out below it, and no more" {
  opening = each(
    `5.1 "Fees" means:`,
    `5.1 You pay this sum (the "Fees"):`,
    "5.1 It is so:\n(a) \"Fees\" shall mean:-",
  )
  after = each(
    "Pay the OUT.\n\nWhere the OUT is late.",
    "5.2 Where the OUT is late.",
    "## Tax\n\nWhere the OUT is late.",
    "\"Levy\" means the OUT.\n\nWhere the OUT is late.",
  )
  for display in displays + tables {
    for key in keys {
      expect_meaning_as_marked("{opening}\n\n{display}{key}\n\n{after}")
    }
  }
}

test "a meaning takes in the table below its colon in a glossary too" {
  opening = each(
    `5.1 "Fees" means:`,
    "5.1\t\"Fees\" means the IN\nbelow:-",
    `5.1 You pay this sum (the "Fees"):`,
    "Fees: the IN below:",
    "Fees\n\nthe IN below:",
    "Fees means the IN. It is as follows:",
    "5.1 \"Fees\" means:\n(a) the IN; and\n(b) the IN below:",
    "\"Fees\" means:\n\nA = IN\n\nWhere:",
    "\"Fees\" means:\n\n| IN | IN |\n\nwhere the IN is as follows:",
  )
  after = each("Levy: the OUT.", `"Levy" means the OUT.`, "5.2 Pay the OUT.")
  for display in tables {
    expect_meaning_as_marked("5. Definitions\n\n{opening}\n\n{display}\n\n{after}")
  }
}

test "a stop in a meaning's table doesn't end the meaning" {
  row = each("IN\tthe IN.", "Ref.\tIN. Add the IN", "IN: 5% of the IN.", "IN | the IN.")
  heading = each("Definitions", "Words")
  gap = each("\n", "\n\n")
  expect_meaning_as_marked(
    "5. {heading}\n5.1 \"Fees\" means:{gap}{row}\n{row}\n{row}\n\nPay the OUT."
  )
}

test "what's below a colon is never a heading, a clause, another definition or another item" {
  expect_meaning_as_marked(
    each(
      "5.1 \"Fees\" means:\n\n## Tax\n\nPay the OUT.",
      "5.1 \"Fees\" means:\n\nOUT\n\nPay the OUT.",
      "5.1 \"Fees\" means:\n\nOUT\n\n6.1 Pay the OUT.",
      "5.1 \"Fees\" means:\n\nIN\n\n5.2 Pay the OUT.",
      "5.1 \"Fees\" means:\n\nIN\n\n\"Levy\" means the OUT.",
      "5.1 \"Fees\" means:\n\nSum = A × Days\n\nwhere:\n\nA is 2.\n\nDays is the IN.\n\nSum is an OUT.",
      "5.1 \"Fees\" means:\n\nHalf of the IN\n\n6.1 Pay the OUT.",
      "5.1 \"Fees\" means:\n\n5.2 Pay the OUT.",
      "5.1 \"Fees\" means:\n\nSchedule 1\n\nPay the OUT.",
      "5.1 \"Fees\" means:\n\n\"Levy\" means the OUT.",
      "5.1 \"Fees\" means:\n\nThe IN\nand tax\nLevy means the OUT.",
      "5. Definitions\n\nFees:\n\n10% of the IN.\n\nWhere:\nA = the IN.\n\nLevy: the OUT.",
      "5. \"Fees\" means:\n\nIN + IN\n\n5.1 Pay the OUT.",
      "5. \"Fees\" means:\n\nIN + IN\n\nwhere:\n5.1 A is the IN.\n6. Pay the OUT.",
      "5.1 \"Fees\" means the IN. We pay as follows:\n\nThe OUT is due.",
      "5.1 \"Fees\" means:\nthe IN.\nNote: the OUT is due.",
      "5.1 It is so:\n(a) \"Fees\" means:\n\nIN + IN\n\nwhere:\n(i) A is the IN; and\n(b) pay the OUT.",
      "5.1 \"Fees\" means:\n(a) the result of:\n\nIN + IN; and\n\n(b) the IN.\n\nPay the OUT.",
      "5.1 \"Fees\" means:\n(a) the IN.\n\nWhere the OUT is late.",
      "5.1 \"Fees\" means the IN.\n\nWhere the OUT is late.",
      "5.1 \"Fees\" means:\nIN + IN.\n\nWhere the IN is net.",
      "5.1 \"Fees\" means:\nIN | IN\n---|---\nIN | IN\n\nPay the OUT.",
      "5.1 \"Fees\" means:\n\n| x | IN |\n\n| y | OUT |",
    )
  )
}

test "a term makes no circle straight before the = of its own formula, and does after it" {
  (formula, count) = each(("Fees = rent + tax", 0), ("**Fees**=rent", 0), ("Fees = 2 × Fees", 1))
  found = audit_of(["1.1 \"Fees\" means:\n\n{formula}"])
  expect found.circles().size == count and found.unused().size == 1
}

test "a meaning stays in its own file" {
  (one, other) = each(
    ("Pay the Fees:", `(together, the "Fees")`),
    (`Pay the Fees. "Fees" means:`, "where it is."),
  )
  found = audit_of([one, other])
  passage = found.definition(0).passage
  expect passage.end <= found.contract.file_at(passage.start).span.end
}
