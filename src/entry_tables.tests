// Tests which rows of a glossary are entries, and which are in a meaning's own table.
import ./clause
import ./helpers { audit_of, findings_of, terms_in }

fn under(heading: Str, text: Str) -> Text {
  "1. {heading}\n\n{text}\n\n2. Duties\n\n2.1 We pay the Fees in Gold."
}

fn outputs_under(heading: Str, text: Str) -> Text {
  found = audit_of([under(heading, text)])
  findings_of(found) + clause.show(found, clause.find(found.contract, "2.1"))
}

fn glossary_terms(text: Str) -> Text { terms_in(under("Definitions", text)) }

table Setting | row: Str        | rule: Str     | gap: Str {
  bars        | "| < | > |"     | ""            | "\n"
  ruled       | "| < | > |"     | "\n|---|---|" | "\n"
  paged       | "| < | > |"     | "\n|---|---|" | "\n\n3\n\u{c}"
  open_ended  | "< | >"         | "\n---|---"   | "\n"
  tabs        | "<\t>"          | ""            | "\n"
  spaced      | "<\t>"          | ""            | "\n\n"
  wrapped     | "<\t>\nat most" | ""            | "\n"
  prices      | "<: £5 for >"   | ""            | "\n\n"
}

table Cell  | text: Str {
  lower     | "low"
  number    | "10%"
  own       | "Fees"
  defined   | "Levy"
  undefined | "Gold"
  phrase    | "One Late Toll"
  header    | "Meaning"
}

type Cells = List<(Cell, Cell)> where 1 <= it.size <= 4

fn Setting.text(self, cells: Cells) -> Text {
  var lines = cells.map(((left, right)) => @row.replace("<", left.text).replace(">", right.text))
  lines[0] += @rule
  lines.join(@gap)
}

test "a meaning's table is read in a glossary just as it is outside one" (
  setting: Setting,
  cells: Cells,
) {
  for gap in ["\n\n", "\n\n3\n\u{c}"] {
    text = "\"Fees\" means the sums below:{gap}{setting.text(cells)}\n\n\"Levy\" means the Fees."
    expect outputs_under("Definitions", text) == outputs_under("Words", text)
  }
}

test "the entries after a meaning's table are still entries" {
  own = each(Setting.all).text([(:undefined, :number), (:phrase, :number)])
  for entry in ["Levy: a tax.", "- Levy - a tax", "Levy\n\na tax.", "| Levy | a tax |"] {
    expect glossary_terms("Fees: the sums below:\n\n{own}\n\n{entry}\nDuty\ta tax")
      == "Fees/Levy/Duty"
  }
}

test "a table ends at a row of another kind, or at an entry that's no row" {
  rest = each(
    "| Gold | 5% |\n\nLevy: £5 a day.",
    "| Gold | 5% |\nLevy\ta tax",
    "Gold\t5%\n\nLevy: £5 a day.",
    "Gold\tall of it.\nLevy: a tax.",
    "Gold: £5\n\nLevy: £5 or these:\n\n| Tin | 5% |",
  )
  expect glossary_terms("Fees: the sums below:{each("\n", "\n\n")}{rest}") == "Fees/Levy"
}

test "rows are entries unless they're straight below the colon of a meaning that's in no row" {
  above = each(
    "Fees: money.\n\nIn this Agreement:",
    "Fees: money\nIn this Agreement:",
    "Fees: money; and in this clause:",
    "Fees: money. These words have the following meanings:",
    "Fees: money.\nThese definitions also apply:",
    "Fees: the following definitions apply:",
    `In this agreement (the "Fees"):`,
    "Fees: money.\n\nWe also use these:",
    "Fees: money.\n\nPrices:",
    "Fees: money;\nOther Prices:",
    `"Fees":`,
    "Fees: the sums below.",
    "Fees\tthe sums below:",
    "Fees\tthe sums that are\nset out below:",
    "1.1\t\"Fees\"\tmeans the sums below:",
    "| Fees | the sums below: |",
    "| Fees | the sums below:",
  )
  for below in ["| Gold | 5% |\n| Tin | 2% |", "Gold\t5%\nTin\t2%"] {
    for gap in ["\n", "\n\n"] {
      expect glossary_terms("{above}{gap}{below}") == "Fees/Gold/Tin"
    }
  }
}

test "a parenthesis in a row doesn't make a meaning of the lead-in" {
  expect glossary_terms("We use these:\nFees: £5 (the \"Price\").") == "Fees/Price"
}

test "a definition straight below a meaning's table leaves all the rows to that meaning" {
  own = each(Setting.all).text([(:undefined, :lower), (:defined, :number)])
  heading = each("Definitions", "Words")
  for next in [`"Levy" means`, "Levy means", `The "Levy" shall mean`] {
    for gap in ["\n", "\n\n"] {
      found =
        audit_of([under(heading, "\"Fees\" means the sums below:{gap}{own}\n{next} the Fees.")])
      expect found.terms.definitions.size == 2 and found.circles().map(links => links.size) == [2]
    }
  }
}
