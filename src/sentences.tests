import ./helpers { contract_of }

fn split_up(text: Str) -> Text {
  read = contract_of([text])
  read.sentences.map(sentence => "{read.quote(sentence.span).words}").join(" | ")
}

test "a sentence ends at a full stop, even inside brackets or quotation marks" {
  expect split_up(`1.1 Fees. Pay now. Is it "due?" Yes (it is.) "Tax" means tax`)
    == `Pay now. | Is it "due?" | Yes (it is.) | "Tax" means tax`
}

test "an abbreviation ends a sentence only before a common word" {
  expect split_up(
    "Pay Acme Inc. (Acme) in U.S. Dollars, e.g. Fees. Ask Acme Ltd. The rest is free."
  ) == "Pay Acme Inc. (Acme) in U.S. Dollars, e.g. Fees. | Ask Acme Ltd. | The rest is free."
  expect split_up("See clause 7.2. Payment is due.") == "See clause 7.2. | Payment is due."
}

test "each entry of a list is a sentence, and a heading is none" {
  expect split_up("1. Fees\nPay for:\n(a) one; and\n(b) two.") == "Pay for: | one; and | two."
}
