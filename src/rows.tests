import ./audit { Audit }
import ./citations
import ./helpers { contract_of }

// Returns the uses, and then the undefined terms.
fn mentions_in(text: Str) -> Text {
  found = Audit(contract_of(["1 Terms\n\"Setup Fee\" means x.\n\n{text}"]), listed_names: "CHF")
  [found.mentions.uses.map(use => use.span), found.mentions.undefined.map(each => each.span)]
    .map(spans => spans.map(span => citations.words(found.contract, span)).join(", "))
    .join(" / ")
}

const amounts: List<Text> = [
  "£100", "$ 1,000.50", "US$5", "₹9", "100 €", "1,000 GBP", "EUR 20", "CHF 20", "20 CHF", "USD100",
  "100USD", "5%", "99.9 %", "5-10%", "from £5", "(£5)", "**£5**",
]

test "each term in a price list is used or undefined, however the list is set out" {
  (opening, label) =
    each(("", ""), ("Prices\n", ""), ("We charge:\n", ""), ("", "- "), ("", "(a) "))
  separator = each(": ", ":", "\t", ":\t", " - ", " – ", "—", "\t2\t")
  for amount in amounts {
    for gap in ["\n", "\n\n", "\n\u{c}"] {
      rows = ["Setup Fee", "Exit Fee", "Setup Fees"].map(term => "{label}{term}{separator}{amount}")
      text = opening + rows.join(gap)
      expect "{text}: {mentions_in(text)}" == "{text}: Setup Fee, Setup Fees / Exit Fee"
    }
  }
}

test "the line below a price is read as it is below a stop" {
  below = each(
    "2 Late Payment\nWe pay.",
    "7. Late Payment\nWe pay.",
    "Other Prices\n\nWe pay.",
    "Levy means tax. We pay the Levy.",
  )
  expect mentions_in("Setup Fee: £100\n{below}") == mentions_in("Setup Fee: £100.\n\n{below}")
}

test "a term may be wrapped after a price" {
  expect mentions_in("Exit Fee: 5% of the Setup\nFee.") == "Setup Fee / Exit Fee"
}

test "headings and tables of contents still hold no uses" {
  line = each(
    "Setup Fee\t3",
    "Setup Fee: 100",
    "Setup Fee - Year 1",
    "Setup Fee - SLA 2",
    "Setup Fee - USD\t3",
    "Setup Fee - 5%\t3",
    "Setup Fee - 5% ..... 3",
    "Setup Fee of £100",
    "2. Setup Fee: £100",
    "Schedule 1 - Setup Fee: £100",
    "## Setup Fee: £100",
  )
  expect mentions_in("{line}\n\nWe pay.") == " / "
}
