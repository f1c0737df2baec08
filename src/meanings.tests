// Sets a meaning out in many ways, and tries a term at each place in it and around it.
import ./audit { Audit }
import ./clause
import ./helpers { contract_of }

// In a text that defines Fees, each IN is in its meaning, and each OUT is outside its passage. A
// term at the first has to count for circles and for `show`, and one at the second mustn't.
fn expect_meaning_as_marked(marked: Str) {
  for (mark, is_inside) in [("IN", true), ("OUT", false)] {
    pieces = marked.split_text(mark).list()
    for at in 1..pieces.size {
      words = "{pieces[..at].join(mark)}Charges{pieces[at..].join(mark)}"
        .replace("IN", "Rent")
        .replace("OUT", "Rent")
      text = "1.1 \"Charges\" means the Fees.\n1.2 Pay the Fees.\n\n{words}"
      found = Audit(contract_of([text]), "")
      fees = found.mentions.uses[0].definition
      is_circular =
        found.circles().any(links => links.any(link => link.source == fees and link.target == 0))
      is_shown = found.relied_on(clause.find(found.contract, "1.2").span).has(0)
      expect (words, is_circular, is_shown) == (words, is_inside, is_inside)
    }
  }
}

// Returns a list of clause 5.2, without its last stop.
fn list() -> Text {
  [one, two, three] =
    each(["(a)", "(b)", "(c)"], ["1.", "2.", "3."], ["-", "-", "-"], ["5.2.1", "5.2.2", "5.2.3"])
  gap = each(" ", "\n", "\n\n", "\n\n3\n\u{c}")
  entry = each("the IN", "the IN that we may bill", `half of the IN (the "Levy")`)
  "{gap}{one} the IN;{gap}{two} {entry}; and{gap}{three} the IN (the \"Toll\") and the IN"
}

test "a parenthesis before a colon takes in the rest of its sentence, as a statement does" {
  opening = each(`"Fees" means`, `You pay these IN (the "Fees")`, `You pay sums called the "Fees"`)
  expect_meaning_as_marked("5.1 Pay the OUT.\n5.2 {opening}:{list()}.\n\n5.3 Pay the OUT.")
}

test "a parenthesis that sums up a list takes in all of it" {
  closing =
    each(` (together, the "Fees").`, ",\n\n(collectively, \"Fees\").", `, together the "Fees".`)
  expect_meaning_as_marked(
    "5.1 Pay the OUT.\n5.2 Pay the OUT. You shall pay IN as follows:{list()}{closing} Pay the OUT."
  )
}

test "a parenthesis takes in no more than that" {
  expect_meaning_as_marked(
    each(
      `5.1 Pay the IN (the "Fees") with the OUT.`,
      "5.1 Pay the IN (the \"Fees\") as follows:\n(a) the OUT.",
      `5.1 Pay these (the "Fees"): the IN. It has the OUT.`,
      "5.1 Pay these (the \"Fees\"):\n(a) the IN;\n(b) \"Levy\" means the OUT.",
      "5.1 Pay:\n(a) the OUT;\n(b) these (the \"Fees\"):\n(i) the IN; and\n(c) the OUT.",
      `5.1 Pay the OUT (the "Levy") and the IN (the "Fees").`,
      `5.1 Pay the OUT (the "Levy"). Pay the IN and the IN (together, the "Fees").`,
      `5.1 We shall pay the IN (the "Levy"); we will pay the IN (together, the "Fees").`,
      `5.1 Pay the OUT (the "Levy") and the IN (the "Fees", and together the "Dues").`,
      `5.1 Pay the IN (the "Levy") and the IN (the "Toll", and together the "Fees").`,
      `5.1 Pay the IN (the "Levy") and the IN (a "Fee", and together the "Fees").`,
      `5.1 "Toll" means the OUT; pay the IN (the "Levy") and the IN (together, the "Fees").`,
      "5.1 Pay the OUT\n5.2 Pay the IN and the IN (together, the \"Fees\")",
      "5. It is so:\n5.1 Pay the OUT.\n5.2 The IN and the IN (together, the \"Fees\") are due.",
      "5.1 Pay these:\n5.1.1 All the IN.\n5.1.2 All the IN (together, the \"Fees\").",
      "5.1 Pay the OUT.\n(a) the IN; and\n(b) the IN (together, the \"Fees\").",
      "5.1 Pay:\n- the OUT\n\nThe IN and the IN (together, the \"Fees\") are due.",
      "5.1 Pay:\n(a) the OUT; and\n(b) these:\n(i) the IN;\n(ii) the IN (together, the \"Fees\").",
      "5.1 Pay:\n(a) the IN; and\n(b) these:\n(i) the IN.\n\n(together, the \"Fees\")",
      "5.1 Pay the OUT.\n\nPay:\n\nAll the IN; and\n\nAll the IN (together, the \"Fees\").",
    )
  )
}

test "a parenthesis that repeats its own term makes no circle, and no use of it" {
  text = each(
    "1.1 Pay these (the \"Fees\"):\n(a) rent; and\n(b) late Fees.",
    `1.1 Pay late Fees (the "Levy") and rent (together, the "Fees"). Pay the Levy.`,
  )
  found = Audit(contract_of([text]), "")
  expect found.circles().is_empty() and found.unused().size == 1
}
