import ./citations
import ./helpers { audit_of }

// Returns the uses, and then the undefined terms.
fn mentions_in(text: Str) -> Text {
  found = audit_of(["1 Terms\n\"Setup Fee\" means x.\n\n{text}"], listed_names: "CHF")
  [found.mentions.uses.map(use => use.span), found.mentions.undefined.map(each => each.span)]
    .map(spans => spans.map(span => citations.words(found.contract, span)).join(", "))
    .join(" / ")
}

const amounts: List<Text> = [
  "£100", "$ 1,000.50", "US$5", "₹9", "100 €", "1,000 GBP", "EUR 20", "CHF 20", "20 CHF", "USD100",
  "100USD", "5%", "99.9 %", "5-10%", "from £5", "(£5)", "**£5**",
]

test "each term in a price list is used or undefined, however the list is set out" {
  (opening, label) =
    each(("", ""), ("Prices\n", ""), ("We charge:\n", ""), ("", "- "), ("", "(a) "))
  separator = each(": ", ":", "\t", ":\t", " - ", " – ", "—", "\t2\t")
  for amount in amounts {
    for gap in ["\n", "\n\n", "\n\u{c}"] {
      rows = ["Setup Fee", "Exit Fee", "Setup Fees"].map(term => "{label}{term}{separator}{amount}")
      text = opening + rows.join(gap)
      expect "{text}: {mentions_in(text)}" == "{text}: Setup Fee, Setup Fees / Exit Fee"
    }
  }
}

test "the line below a price is read as it is below a stop" {
  below = each(
    "2 Late Payment\nWe pay.",
    "7. Late Payment\nWe pay.",
    "Other Prices\n\nWe pay.",
    "Levy means tax. We pay the Levy.",
  )
  expect mentions_in("Setup Fee: £100\n{below}") == mentions_in("Setup Fee: £100.\n\n{below}")
}

test "a term may be wrapped after a price" {
  expect mentions_in("Exit Fee: 5% of the Setup\nFee.") == "Setup Fee / Exit Fee"
}

test "headings and tables of contents still hold no uses" {
  line = each(
    "Setup Fee\t3",
    "Setup Fee: 100",
    "Setup Fee - Year 1",
    "Setup Fee - SLA 2",
    "Setup Fee - USD\t3",
    "Setup Fee - 5%\t3",
    "Setup Fee - 5% ..... 3",
    "Setup Fee of £100",
    "2. Setup Fee: £100",
    "Schedule 1 - Setup Fee: £100",
    "## Setup Fee: £100",
  )
  expect mentions_in("{line}\n\nWe pay.") == " / "
}

test "each row and each cell begins as a sentence does" {
  opening = each("We charge:\n", "We charge these\n", "We charge.\n\n", "1.1\tWe charge:\n\n")
  table = each(
    "_: £5 each\n_: £6 each\n_: £7 each",
    "_ - 5% a day,\n_ - 6% a day; and\n_ - 7% a day.",
    "_: £5 for each\nmonth\n_: £6 a day\n_: free",
    "_: £5 a day\n\n3\n\u{c}_: £6 a day",
    "_\t_\tdue\n_\tn/a\n_\tdue\t_\n_\tdue",
    "_\tnumber of\t_\n1\tdue\n_\t(_ too)\tdue",
    "_\tdue\n\t_ due\n_ due\t\n_ due. So\tdue",
    "_ | _ | due\n_ | due | _\n_ | due",
  )
  for words in ["Each Setup Fee", "Late Setup Fees", "Training", "Two visits", "Exit Fee", "VAT"] {
    text = opening + table.replace("_", words)
    sentences = "{words} is due. ".repeat(table.count("_"))
    expect "{mentions_in(text)}: {text}" == "{mentions_in(sentences)}: {text}"
  }
}

test "an undefined term doesn't go on into the next cell or row by an of" {
  expect mentions_in("We charge:\nitem\tCost of{each("\t", "\n")}Setup Fee\tdue") == "Setup Fee / "
}

test "a defined phrase is one use though it's wrapped between two rows" {
  text = each("rent: 5% of one Setup\nFee - 10% at most", "rent\tone Setup\nFee\tat most")
  expect mentions_in(text) == "Setup Fee / "
}

test "a wrapped line of prose starts no row, and nor does an indent" {
  text = each(
    "We charge a monthly\nLevy: £10 in all.",
    "1.1\tWe charge a monthly\nLevy: £10 in all.\n1.2\tWe pay.",
    "1.1\tWe charge a monthly\n\tLevy in May.",
    "1.1 We add tax: 5%.\n1.2 We charge a monthly\nLevy: £10 in all.",
    "We split it: 10% for the\nLevy - 90% for us.",
    "We charge the\tLevy in May.",
  )
  expect "{mentions_in(text)}: {text}" == " / Levy: {text}"
}

test "a tab after a clause's number makes a row only where a table is expected" {
  line = tokens.scan(each("1.1\tWe pay", "(a)\tthe rent", "-\tthe rent"))
  expect kind_of(line) == :tabs and not is_sure_row(line)
}

test "a tab at the margin makes no row, but parts words that are read as one line" {
  words = tokens.scan(each("Late\n\u{c}\tFee", "Late\t\n\u{c}Fee", "Sub-\n\tProcessor"))
  expect not is_row(words)
  expect first_tab(words, Span { start: 0, end: 2 }) == 1
  expect first_tab(words, Span { start: each(1, 2), end: 2 }) is none
}
