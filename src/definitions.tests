import ./helpers { contract_of }
import ./term_index { TermIndex }

fn extents(text: Str, pick: fn(Definition) -> Span) -> List<Text> {
  read = contract_of([text])
  find(read).map(definition => "{read.quote(pick(definition)).words.words().list().join(" ")}")
}

fn meanings(text: Str) -> List<Text> { extents(text, definition => definition.meaning) }
fn passages(text: Str) -> List<Text> { extents(text, definition => definition.passage) }

test "a meaning is its sentence, and the passage is the rest of the paragraph too" {
  text = "1.1 Read on. \"A\" means x. It excludes y. The Buyer pays A.\n1.2 Next."
  expect meanings(text) == ["x. It excludes y."]
  expect passages(text) == [`"A" means x. It excludes y. The Buyer pays A.`]
}

test "a definition stops at the next one" {
  text = `Here, "A" means x; and "B" means y. "C" or "D" means z.`
  expect passages(text)
    == [`Here, "A" means x; and`, `"B" means y.`, `"C" or "D" means z.`, `"C" or "D" means z.`]
}

test "a meaning takes in its list, but not its neighbors in a list" {
  expect meanings("1.1 \"A\" means:\n(a) x. So; or\n(b) y,\n\nin each case z.\n\nPay now.")
    == [": (a) x. So; or (b) y, in each case z."]
  expect meanings("1.1 \"A\" means:\n1.1.1 x; or\n1.1.2 y.\n1.2 Pay.") == [": 1.1.1 x; or 1.1.2 y."]
  expect meanings("1.1 Here:\n(a) \"A\" means x;\n(b) y is z.") == ["x;"]
  expect meanings("1. \"A\" means x.\n1.1 Pay now.") == ["x."]
}

test "a parenthesis stands for the words before it" {
  text = `The Buyer shall pay the sums (the "Fees") and the tax on the Fees ("Tax") now.`
  expect meanings(text) == ["pay the sums", "the tax on the Fees"]
  expect passages(text)[0] == `The Buyer shall pay the sums (the "Fees")`
}

test "a parenthesis may sum up a list" {
  expect meanings("1.1 It shall do:\n(a) x; and\n(b) y (together, the \"Work\").")
    == ["do: (a) x; and (b) y"]
  expect meanings("1.1 It shall do:\n(a) x; and\n(b) y (the \"Work\").") == ["y"]
}

test "a definition inside another takes none of its words" {
  meaning = each(
    ":\n(a) one_; and\n(b) two.",
    ":\n(a) one; or\n(b) two_.",
    ":\n(a) one:\n(i) two_;\n(ii) three; and\n(b) four.",
    ":\n1.1.1 one_;\n1.1.2 two.",
    ":\n- one_\n- two.",
  )
  inner = each(
    `, where "B" means y`,
    `, where, in this definition, the term "B" means y`,
    ` ("B" means y) at once`,
    ` (and for this purpose, Late Fee means y) at once`,
  )
  whole = meaning.replace("_", inner)
  found = meanings("1.1 \"A\" means{whole}\n1.2 \"C\" means z.")
  expect found.size == 3 and found[0] == whole.replace("\n", " ") and found[2] == "z."
  expect found[1] is "y" | "y." | "y;" | "y; and"
}

test "a definition in a parenthesis keeps its meaning and its limit there" {
  text = `1. "A" means x ("B" means y, for purposes of this clause only) and z.`
  expect meanings(text) == [
    `x ("B" means y, for purposes of this clause only) and z.`,
    "y, for purposes of this clause only",
  ]
  expect TermIndex(contract_of([text])).definitions.map(each => "{each.scope[0].name}")
    == ["the agreement", "clause 1"]
}

test "a definition after a list isn't inside it" {
  next = each("\nLate Fee means", "\n\"B\" means", " \"B\" means")
  found = meanings("\"A\" means:\n(a) x;\n(b) y;{next}:\n(a) z.")
  expect found.size == 2 and found[0] == ": (a) x; (b) y;"
  if next.starts_with("\n") { expect found[1] == ": (a) z." }
}

test "a term may bear a meaning wherever it may have one" {
  (has, bears) = each(("has", "bears"), ("have", "bear"), ("shall have", "shall bear"))
  subject = each(`"Fee"`, "Fee", `We pay, and "Fee" and "Tax"`)
  object = each(
    "meaning in clause 2",
    "meanings in clause 2.",
    "same meaning as in law.",
    "following meaning: x.",
  )
  readings =
    [has, bears].map(verb => find(contract_of(["1. {subject} {verb} the {object}\n2. It is."])))
  expect readings[1].map(each => (each.form, each.head, copy each.points_at))
    == readings[0].map(each => (each.form, each.head, copy each.points_at))
}
