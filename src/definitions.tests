import ./helpers { contract_of }

fn extents(text: Str, pick: fn(Definition) -> Span) -> List<Text> {
  read = contract_of([text])
  find(read).map(definition => "{read.quote(pick(definition)).words.words().list().join(" ")}")
}

fn meanings(text: Str) -> List<Text> { extents(text, definition => definition.meaning) }
fn passages(text: Str) -> List<Text> { extents(text, definition => definition.passage) }

test "a meaning is its sentence, and the passage is the rest of the paragraph too" {
  text = "1.1 Read on. \"A\" means x. It excludes y. The Buyer pays A.\n1.2 Next."
  expect meanings(text) == ["x. It excludes y."]
  expect passages(text) == [`"A" means x. It excludes y. The Buyer pays A.`]
}

test "a definition stops at the next one" {
  text = `Here, "A" means x; and "B" means y. "C" or "D" means z.`
  expect passages(text)
    == [`Here, "A" means x; and`, `"B" means y.`, `"C" or "D" means z.`, `"C" or "D" means z.`]
}

test "a meaning takes in its list, but not its neighbors in a list" {
  expect meanings("1.1 \"A\" means:\n(a) x. So; or\n(b) y,\n\nin each case z.\n\nPay now.")
    == [": (a) x. So; or (b) y, in each case z."]
  expect meanings("1.1 \"A\" means:\n1.1.1 x; or\n1.1.2 y.\n1.2 Pay.") == [": 1.1.1 x; or 1.1.2 y."]
  expect meanings("1.1 Here:\n(a) \"A\" means x;\n(b) y is z.") == ["x;"]
  expect meanings("1. \"A\" means x.\n1.1 Pay now.") == ["x."]
}

test "a parenthesis stands for the words before it" {
  text = `The Buyer shall pay the sums (the "Fees") and the tax on the Fees ("Tax") now.`
  expect meanings(text) == ["pay the sums", "the tax on the Fees"]
  expect passages(text)[0] == `The Buyer shall pay the sums (the "Fees")`
}

test "a parenthesis may sum up a list" {
  expect meanings("1.1 It shall do:\n(a) x; and\n(b) y (together, the \"Work\").")
    == ["do: (a) x; and (b) y"]
  expect meanings("1.1 It shall do:\n(a) x; and\n(b) y (the \"Work\").") == ["y"]
}
