import ./tokens { scan }

fn introduced(text: Str) -> Text {
  words = scan(text)
  find(words, Span { start: 0, end: words.size }, starts_paragraph: true)
    .map(found => {
      names = found.terms.map(term => "{text[words[term.start].start..words[term.end - 1].end]}")
      "{found.form.name} {names.join("/")}"
    })
    .join("; ")
}

test "a term in quotation marks, with its verb" {
  expect introduced(
    each(
      `"Fee" means x`,
      `“Fee” shall mean x`,
      `'Fee': x`,
      `| "Fee" | x |`,
      `The term "Fee" refers to x`,
      `"Fee," for a year, means x`,
      `In this clause "Fee" means x`,
      `"Fee" of a party means x`,
    )
  ) == "stated Fee"
  expect introduced(`"Fee" shall have the meaning given in clause 2`) == "pointer Fee"
  expect introduced(each(`"Fee" includes tax`, `"Fee" shall not include tax`)) == "extension Fee"
  expect introduced(each(`The "Fee" is ten`, `"Fee" the sum paid by any means`)) == "loose Fee"
  expect introduced(`"A" means x; and "control" means y`) == "stated A; stated control"
}

test "several names for one meaning" {
  expect introduced(`"Fees" or "Charges" means x`) == "stated Fees/Charges"
  expect introduced(`We are each a "Party" and collectively the "Parties"`)
    == "passing Party/Parties"
  expect introduced(`"You" (or "Your") means x`) == "stated You/Your"
  expect introduced(`us (each a "Party," and together, the "Parties")`) == "passing Party/Parties"
}

test "a term in a passing parenthesis" {
  expect introduced(`Acme Inc. ("Acme") and Bo (the "Buyer") is here`)
    == "passing Acme; passing Buyer"
  expect introduced(
    each(
      `x (hereinafter referred to as the "Site")`,
      `x (such place, the "Site")`,
      `x, referred to below as the "Site", is`,
      `x (in this clause, a "Site")`,
      `x (the "Site", as defined in law)`,
    )
  ) == "passing Site"
  expect introduced(each("x (the Change of Control)", "x (each a Change of Control)"))
    == "unquoted Change of Control"
  expect introduced("a service level agreement (SLA) applies") == "bare SLA"
}

test "a quotation keeps its own reading before a parenthesis" {
  expect introduced(`Acme Ltd, trading as "Acme Cloud" (the "Supplier")`) == "passing Supplier"
  expect introduced(`It is marked "a" (the "Papers") or "b"`) == "passing Papers"
  expect introduced(`Those marked "a" ("Red"), "b" ("Blue") are kept`)
    == "passing Red; passing Blue"
  expect introduced(`It is marked "a" (see "b")`) == ""
  expect introduced(`"Statement of Work" ("SOW") means x`) == "stated Statement of Work/SOW"
  expect introduced(`Acme, known as "Acme Cloud" (the "Firm")`) == "passing Acme Cloud/Firm"
}

test "another name may come after a parenthesis" {
  expect introduced(`Acme (the "Firm") or the "Vendor" (as it fits)`) == "passing Firm/Vendor"
  expect introduced(`We pay "Acme" (the "Firm") ("Vendor")`) == "passing Firm/Vendor"
  expect introduced(`We pay "Acme" (a "Party"), together the "Parties"`) == "passing Party/Parties"
}

test "a statement without quotation marks" {
  expect introduced(
    each("Business Day means x", "A Business Day shall mean x", "Here, Business Day means x")
  ) == "stated Business Day"
}

test "quotations and parentheses that define nothing" {
  expect introduced(
    each(
      `It is marked "Confidential" or "Secret"`,
      `x (see the "Fees" table)`,
      `x (such as "Gold")`,
      `x (e.g., "Gold")`,
      `x (marked "Secret")`,
      `see clause 5 (Payment)`,
      `see Annex A (Prices)`,
      `x (Schedule A)`,
      `Acme (UK) Limited`,
      `x (A) y`,
      `x (the Fees are due)`,
      `This means x`,
      `Default means that x`,
      `Notice refers to x`,
      `"" means x`,
      `"Fee means x`,
      `x ()`,
    )
  ) == ""
}

// What a parenthesis may come after. None of these is being defined.
table Thing | text: Str {
  plain     | "the papers"
  marked    | `papers marked "secret"`
  quotation | `“Acme Cloud”`
  choice    | `the "red" or "blue,"`
  aside     | `Acme (trading as "Acme Cloud")`
}

table Parenthesis | text: Str                                     | form: Form | term_count: Int {
  alone           | `("Fee")`                                     | :passing   | 1
  article         | `(the "Fee")`                                 | :passing   | 1
  collective      | `(collectively, "Fees")`                      | :passing   | 1
  choice          | `(the "Fee" or the "Charge")`                 | :passing   | 2
  together        | `(a "Fee", together the "Fees")`              | :passing   | 2
  local           | `(in this clause, a "Fee")`                   | :passing   | 1
  wordy           | `(hereinafter referred to as the "Late Fee")` | :passing   | 1
  unquoted        | "(the Fee)"                                   | :unquoted  | 1
}

table Link | text: Str {
  comma    | ", "
  both     | " and "
  either   | ", or "
  words    | " as well as "
}

test "each parenthesis names its own terms and no others, whatever it comes after" (
  items: List<(Thing, Parenthesis, Link)>,
) {
  var text = "We keep ", expected = List<(Text, Form, Int)>()
  for (thing, parenthesis, link) in items {
    text += "{thing.text} {parenthesis.text}{link.text}"
    expected.push((parenthesis.text, parenthesis.form, parenthesis.term_count))
  }

  text += "the rest."
  words = scan(text)
  found = find(words, Span { start: 0, end: words.size }, starts_paragraph: true)
  expect found.all(each => each.terms.all(term => each.head.has(term.start)))
  expect expected == found.map(
    each => (
      "{text[words[each.head.start].start..words[each.head.end - 1].end]}",
      each.form,
      each.terms.size,
    )
  )
}

test "a statement takes no names from the words before it" {
  expect introduced(`We keep papers marked "secret" (the "Papers"), and "Fee" means x`)
    == "passing Papers; stated Fee"
  expect introduced(`"Secret" means marked "private", and "Fee" means x`)
    == "stated Secret; stated Fee"
}

test "two halves of a sentence introduce just what they would alone" {
  first = each(
    `We host a site (the "Site")`,
    `We keep papers marked "secret" ("Papers")`,
    `We are here (each a "Party", and together the "Parties")`,
    `"Secret" means marked "private"`,
    `"Secret" means labelled "a", "b", and "c"`,
    `"Secret" means stamped as "a" or "b"`,
  )
  second = each(
    `"Fee" means x`,
    `the "Fee" shall mean x`,
    `"Fee" has the meaning in clause 2`,
    `"Fee" or "Charge" means x`,
    `"Fee", "Price", and "Charge" mean x`,
    `"Statement of Work" ("SOW") means x`,
  )
  link = each(", and ", " and ", "; ", "\n")
  expect introduced("{first}{link}{second}") == "{introduced(first)}; {introduced(second)}"
}

test "a statement needs no comma after its limit" {
  expect introduced(`In this clause "Loss" includes costs`) == "extension Loss"
}

test "a numbered term needs no quotation marks" {
  expect introduced("Priority 1 Incident means a fault") == "stated Priority 1 Incident"
}

test "every wording of a statement defines every kind of term, wherever its clause begins" {
  opening = each(
    "",
    "In this Schedule ",
    "For the purposes of clause 5 the term ",
    "It is agreed that: (a) ",
    "We pay; and (b) ",
    "We pay, and ",
    "We pay, but in this clause ",
  )
  (wording, form) = each(
    (`"_" means`, "stated"),
    (`"_", for a year, means`, "stated"),
    (`"_" has the following meaning:`, "stated"),
    (`"_" includes`, "extension"),
    (`"_" is`, "loose"),
    ("_ means", "stated"),
    ("_ has the meaning in", "pointer"),
  )

  // remarks.tests has the reason: `, and "Held" shall be construed accordingly` defines nothing.
  is_remark = form == "loose" and opening.ends_with("and ")
  for term in ["Fee", "Change of Control", "Sub-processor", "Priority 1 Incident", "Tier 2"] {
    expect introduced("{opening}{wording.replace("_", term)} x")
      == if is_remark { "" } else { "{form} {term}" }
  }
}

test "a reference isn't the subject of a statement" {
  expect introduced(each("Schedule 2 means x", `We see clause 5(a) "Fees" is x`)) == ""
}

test "a parenthesis in a disclaimer defines nothing" {
  expect introduced("WE ARE NOT LIABLE IN TORT (INCLUDING NEGLIGENCE), OR AT ALL") == ""
}

test "a sentence in full capitals defines what it would in lower case" {
  aside = each(
    "(including negligence)",
    "(if any)",
    "(the lesser of them)",
    `(the "Cap")`,
    "(each of us)",
  )
  text = each("We are not liable for loss _.", "No loss _, or cost is paid.").replace("_", aside)
  expect introduced(text.upper_ascii()).lower_ascii() == introduced(text).lower_ascii()
}

test "a name in full capitals may still be given a term" {
  expect introduced("ACME CLOUD SERVICES LIMITED (Supplier), and x") == "bare Supplier"
}

test "an acronym may be introduced in full capitals" {
  expect introduced("WE SIGN A STATEMENT OF WORK (SOW), AND PAY") == "bare SOW"
}

test "a rule about an ordinary word defines nothing" {
  expect introduced(`Here: (a) "or" is not exclusive`) == ""
}

test "an extension needs no comma before its and" {
  expect introduced(`"Claim" means a demand and "Loss" includes any cost`)
    == "stated Claim; extension Loss"
}

test "an extension is read the same after a plain and as it is alone" {
  first = each(
    "We pay",
    `We host a site (the "Site")`,
    `"Claim" means a demand`,
    `"Claim" includes a demand`,
    `"Claim" means a "demand"`,
    `"Secret" means marked "a" or "b"`,
  )
  subject = each(`"Loss"`, `the term "Loss"`, `"Loss" or "Harm"`, `"Loss" and "Harm"`)
  for verb in ["includes", "include", "shall include", "excludes", "does not include"] {
    second = "{subject} {verb} x"
    expect introduced("{first} and {second}")
      == "{introduced(first)}; {introduced(second)}".trim_prefix("; ")
  }
}

test "the second of two labels isn't the subject of an extension" {
  expect introduced(
    each(
      `Papers marked "Secret" and "Private" include the plans`,
      `Papers marked "Secret" and "Private" shall include a date`,
      `A file marked "Secret" and "Private" includes the plans`,
      `References to "Loss" and "Harm" include costs`,
    )
  ) == ""
}
