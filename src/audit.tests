import ./helpers { audit_of }

// Returns a definition's term and line, as in Fee:2.
fn Audit.tag(self, id: DefinitionId) -> Text {
  quote = @contract.quote(@definition(id).term)
  "{quote.words}:{quote.line}"
}

fn unused_in(text: Str) -> Text {
  found = audit_of([text])
  found.unused().map(id => found.tag(id)).join(" ")
}

fn circles_in(text: Str) -> Text {
  found = audit_of([text])
  found.circles()
    .map(links => links.map(link => "{found.tag(link.source)}>{found.tag(link.target)}").join(" "))
    .join("; ")
}

test "a term is unused unless something outside its own meaning uses it" {
  expect unused_in(`"Fee" means x. "Tax" means tax on Fees and Tax. "Site" means x. Visit Sites.`)
    == "Tax:1"
  expect unused_in("1. Fees\n\"Fees\" means x. See clause 1 (Fees).") == "Fees:2"
  expect unused_in(`"Service" means x. "Service Credit" means y. Pay Service Credits.`)
    == "Service:1"
}

test "a use counts only for the definition that governs it" {
  expect unused_in("\"Fee\" means x.\nSchedule 1\n\"Fee\" means y. Pay Fees.") == "Fee:1"
  expect unused_in("\"Fee\" means x. Pay Fees.\nSchedule 1\n\"Fee\" means y.") == "Fee:3"
}

test "a use counts for a pointer and for its target" {
  pointer = "\"Fee\" has the meaning in Schedule 1.\n"
  expect unused_in(pointer + "Pay Fees.\nSchedule 1\n\"Fee\" means y.") == ""
  expect unused_in(pointer + "Schedule 1\n\"Fee\" means y. Pay Fees.") == ""
  expect unused_in(pointer + "Schedule 1\n\"Fee\" means y.") == "Fee:1 Fee:3"
}

test "an extension adds to its singular or its plural, whichever comes first" {
  (full, extension) = each(
    (`"Fee" means x.`, `"Fees" include tax.`),
    (`"Fees" means x.`, `"Fee" includes tax.`),
    (`"Fee" or "Fees" means x.`, `"Fees" do not include tips.`),
    (`"Fee" has the meaning in the Tax Act 2020.`, `"Fees" include tax.`),
    (`"Fee" means x. The "Fees" are due.`, `"Fees" include late Fees.`),
  )
  both = each("{full}\n{extension}", "{extension}\n{full}")
  found = audit_of(["{both}\nPay the {each("Fee", "Fees")}."])
  expect found.unused().is_empty() and found.circles().is_empty() and found.duplicates().is_empty()

  use = found.mentions.uses[found.mentions.uses.size - 1]
  full_one = found.terms.definitions.find_where(each => not each.form.is_partial())
  expect use.definition == (full_one else 0)
  expect found.relied_on(use.span).size == found.terms.definitions.size
}

test "an extension stays with a full definition that's spelled as it is" {
  text = "\"Fee\" means x.\n\"Fees\" means y.\n\"Fees\" include tax.\n"
  expect audit_of([text]).referrals.principal == [0, 1, 1]
  expect unused_in(text + "Pay the Fees.") == "Fee:1"

  local = "\"Fees\" means x.\nSchedule 1\n\"Fee\" means y.\n\"Fees\" include tax."
  expect audit_of([local]).referrals.principal == [0, 1, 1]
  expect audit_of([`"fee" means x. "Fees" include tax.`]).referrals.principal == [0, 1]
}

test "only full definitions with one scope are duplicates" {
  found = audit_of([
    "\"Fee\" means x. \"Fee\" includes y. \"Fees\" means z.\nPay it (the \"Fee\").\nSchedule 1\n\"Fee\" means y.",
  ])
  expect found.duplicates().map(ids => ids.map(id => found.tag(id)).join(" ")) == ["Fee:1 Fee:2"]
}

test "circles of one, two and three" {
  expect circles_in(`"Fee" means the Fees due.`) == "Fee:1>Fee:1"
  expect circles_in(
    `"Fee" means a Tax or Tax. "Tax" means a Fee at a Site. "Site" means x. "Bill" means a Fee.`
  ) == "Fee:1>Tax:1 Tax:1>Fee:1"
  expect circles_in(
    "\"Fee\" means:\n(a) a Tax.\n\nPay a sum on Sites (the \"Tax\").\n\"Site\" means x. It has a Fee."
  ) == "Fee:1>Tax:4 Tax:4>Site:5 Site:5>Fee:1"
}

test "a circle may go through a pointer, an extension or a schedule" {
  expect circles_in(
    "\"Fee\" has the meaning in Schedule 1.\nSchedule 1\n\"Fee\" has the meaning in the Agreement."
  ) == "Fee:1>Fee:3 Fee:3>Fee:1"
  expect circles_in("\"Fee\" means x.\n\"Fee\" includes Tax.\n\"Tax\" means a Fee.")
    == "Fee:1>Fee:2 Fee:2>Tax:3 Tax:3>Fee:1"
}

test "an extension hides no circle in the definition that it adds to" {
  circular = `"Software" means any update to the Software.`
  extension = each(`"Software" includes manuals.`, `"Software" does not include manuals.`)
  expect circles_in("1.1 {circular}\n1.2 {extension}") == "Software:1>Software:1"
  expect circles_in("1.1 {extension}\n1.2 {circular}") == "Software:2>Software:2"
  expect unused_in("1.1 {circular}\n1.2 {extension}") == "Software:1"
}

test "an extension's scope may be the same under another name" {
  text = `1.1 In this clause, "Fee" means half the Fee. In this sub-clause, "Fee" includes tax.`
  expect circles_in(text) == "Fee:1>Fee:1"
}

test "a schedule builds on the agreement's definition, and not on what leads back to its own" {
  text = """
    "Services" means hosting.
    Schedule 1
    1. "Services" means the Services and training.
    2. "Services" {each("includes support", "has the meaning in paragraph 1")}.
    3. We give the Services.
    """

  expect circles_in(text) == "" and unused_in(text) == ""
}

test "a definition may build on a pointer that leads somewhere else" {
  text = """
    "Data" means any record.
    Schedule 1
    1. "Data" has the meaning in the Data Act 2018.
    2. "Data" means the Data that we hold.
    3. We guard the Data.
    """

  expect circles_in(text) == "" and unused_in(text) == "Data:1"
}

test "a pointer doesn't make a use in its target's own meaning count" {
  pointer = "\"Fee\" has the meaning in Schedule 1.\nSchedule 1\n"
  expect unused_in(pointer + `"Fee" means half the Fee.`) == "Fee:1 Fee:3"
  expect circles_in(pointer + `"Fee" means half the Fee.`) == "Fee:3>Fee:3"
  expect unused_in(pointer + `In Schedule 2, "Fee" means half the Fee.`) == "Fee:1 Fee:3"
}

test "a circle may go through a form that an extension gives" {
  text = """
    "Fee" means a Tax.
    "Fee" includes x, and "Paid" shall be construed accordingly.
    "Tax" means what is Paid.
    """

  expect circles_in(text) == "Fee:1>Tax:3 Tax:3>Fee:1"
}

test "what only looks like a circle" {
  expect circles_in(
    each(
      `"Fee" means x. The Fee is due.`,
      `This Agreement (the "Agreement") binds us.`,
      `"Fee" means x. "Fee" excludes late Fees.`,
      `"Service" means work for a Service Credit. "Service Credit" means a rebate.`,
      "\"Fee\" means a Tax. \"Tax\" means x.\nSchedule 1\n\"Tax\" means a Fee.",
      "\"Fee\" means x.\nSchedule 1\n\"Fee\" means the Fee less tax.",
    )
  ) == ""
}

test "a parenthesis after a quoted use stands for the words before it" {
  plan = each(`The "Gold Plan"`, `"Gold Plans"`)
  named = each(`(the "Plan")`, `("Plan")`)
  text = "1.1 \"Gold Plan\" means x.\n1.2 {plan} {named} is sold with the Plan's guide."
  expect circles_in(text) == "" and unused_in(text) == ""
  expect circles_in(text.replace("means x", "means a Plan"))
    == "Gold Plan:1>Plan:2 Plan:2>Gold Plan:1"
}

test "a meaning may describe its own term, however that term is linked" {
  text = each(
    `"Fee" means x, but "Fee" shall exclude y.`,
    `"Fees" means these Fees and tax.`,
    `"Fee" means x, and the term Fee will not include y.`,
    "1.1 \"Fee\" means:\n1.1.1 x; but\n1.1.2 Fees include y.",
    `"Fee" means x. "Fee" means this Fee. "Fee" includes y.`,
    `"Fee" means x, but Fees exclude y. "Fee" includes z.`,
    "1. \"Fees\" has the meaning in clause 2.\n2. \"Fee\" means x, but Fees do not include y.",
    `"Fee" or "Charge" means x, but Fees exclude y and Charges exclude z.`,
    `"Fee" means x, but Paid excludes y, and "Paid" shall be construed accordingly.`,
  )
  expect circles_in(text) == ""
  expect unused_in(text).starts_with("Fee")
}

test "a description hides no real circle" {
  meaning = each(
    "any update to the Fee",
    "this Fee and the other Fee",
    "x, where tax on the Fee includes y",
    "x, and sums that exceed the Fee include y",
    "x, and each of Fee includes y",
    "the Fee, including y",
    "the Fee and includes y",
  )
  expect circles_in("\"Fee\" means {meaning}.") == "Fee:1>Fee:1"
  expect circles_in(`"Fee" means this Tax. "Tax" means x, but Fees exclude y.`)
    == "Fee:1>Tax:1 Tax:1>Fee:1"
  expect circles_in(`"Work" means one of these Works. "Works" means each Work.`)
    == "Work:1>Works:1 Works:1>Work:1"
}

test "a definition inside another hides no circle" {
  text = """
    1.1 "Charges" means:
    (a) the Rent, where "Rent" means money; and
    (b) the Tax.
    1.2 "Tax" means part of the Charges.
    """

  expect circles_in(text) == "Charges:1>Tax:4 Tax:4>Charges:1"
}

test "a date in May hides no circle" {
  expect circles_in(`The Fees due on 1 May 2027 (the "Debt") grow. "Fees" means the Debt.`)
    == "Debt:1>Fees:1 Fees:1>Debt:1"
}

test "it makes no difference which month a date is in" {
  text = each(
    `The Fees due by _ (the "Debt") grow. "Fees" means the Debt.`,
    "\"Fee\" means x.\n\nSchedule 1 - Prices from _\n\n\"Fee\" means y. We pay the Fee.",
    "\"Fee\" means x.\n\n2. Fees from _\n\n2.1 We pay.",
  ).replace("_", each("1 _ 2027", "_ 1, 2027", "_ 2027", "the 1st _", "_"))
  (may, june) = (text.replace("_", "May"), text.replace("_", "June"))
  expect (circles_in(may), unused_in(may)) == (circles_in(june), unused_in(june))
}

test "a short clause needs no full stop" {
  expect unused_in("1.1 \"Fee\" means x.\n\n2.1 Buyers pay all Fees monthly\n\n2.2 It is so.") == ""
}

test "unquoted definitions on consecutive lines need no stops" {
  expect unused_in(
    "1.1 Charges means the price\nCredit means a part of the Charges\nTerm means a year"
  ) == "Credit:2 Term:3"
}

test "an unquoted remark makes no circle" {
  expect circles_in(`"Control" means power, and Controls shall be construed accordingly.`) == ""
}

test "a term is used by any use outside its meaning, whatever its case and wherever that is" {
  term = each("business day", "control", "Business Day", "SLA")
  definition = each(`"_" means each _.`, `"_" includes each _.`, `We fix a _ (the "_").`)
  frames = [
    "1.1 USE\n2.1 DEFINE",
    "1.1 DEFINE\n2.1 USE",
    "1.1 USE DEFINE",
    "1.1 DEFINE USE",
    "1.1 DEFINE\nSchedule 1\n1. USE",
    "1.1 It is.\nSchedule 1\n1. USE\n2. DEFINE",
  ]
  for frame in frames {
    text = frame.replace("DEFINE", definition.replace("_", term))
    expect unused_in(text.replace("USE", "We see the {term}s.")) == ""
    expect unused_in(text.replace("USE", "We see it.")).cut(':').0 == term
  }
}

test "a page break hides no circle" {
  text = "1.1 \"Fee\" means money.\n\n3\n\u{c}\nIt includes the Levy.\n1.2 \"Levy\" means a Fee."
  expect circles_in(text) == "Fee:1>Levy:6 Levy:6>Fee:1"

  listed = "1.1 \"Fee\" means:\n(a) The Levy.\n\n\u{c}It is net.\n1.2 \"Levy\" means a Fee."
  expect circles_in(listed) == "Fee:1>Levy:5 Levy:5>Fee:1"
}

test "it makes no difference whether a term has & or and, wherever it's written" {
  pieces = """
    1.1 "Support" means help. "Support _ Repair Work" means x.
    1.2 "Support _ Repair Work" includes y. "Support _ Repair Work" means z.
    1.3 Term _ Condition means a rule for Support _ Repair Works.
    2.1 The Terms _ Conditions cover support _ repair work.
    """.split('_')
    .list()
  var text = "{pieces[0]}"
  for piece in pieces[1..] { text += "{each("and", "&")}{piece}" }

  (found, plain) = (audit_of([text]), audit_of([pieces.join("and")]))
  expect found.mentions == plain.mentions and found.referrals == plain.referrals
  expect found.slips() == plain.slips()
}
