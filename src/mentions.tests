import ./helpers { contract_of }

const preamble =
  `"Service" means x. "Service Credit" means x. "Fees" means x. "control" means to control. `

// Returns the words of each use, and then of each undefined term with its number.
fn mentioned(text: Str) -> Text {
  read = contract_of([preamble + text])
  found = find(read, TermIndex(read), Names(read, "Jo Bloggs"))
  uses = found.uses.map(use => "{read.quote(use.span).words}")
  undefined = found.undefined.map(each => "{read.quote(each.span).words}?{each.term}")
  (uses + undefined).join(", ")
}

test "uses, in the plural and the possessive" {
  expect mentioned("Services earn a Fee, and the Service Credits' value controls it.")
    == "Services, Fee, Service Credits', controls"
  expect mentioned(`We (a "Party", together the "Parties") agree.`) == ""
}

test "a capital that merely starts a sentence is no term" {
  expect mentioned(
    "Payment is due. Third-party tools are free. Each day counts. Late Schedules fail."
  ) == ""
  expect mentioned("Unpaid Fees grow. Payment of Fees is due. The Service runs.")
    == "Fees, Fees, Service"
}

test "a word that's capitalized elsewhere is a term at the start of a sentence too" {
  expect mentioned("Deliverables are due. Check the Deliverable's size. Late Deliverables fail.")
    == "Deliverables?0, Deliverable's?0, Deliverables?0"
  expect mentioned("Unpaid Fees grow. Pay the Unpaid Fees.") == "Unpaid Fees?0, Unpaid Fees?0"
  expect mentioned("Statements of Work bind. Sign a Statement of Work.")
    == "Statements of Work?0, Statement of Work?0"
}

test "several capitals at the start of a sentence are a term" {
  expect mentioned("Business Days count. VAT is due. Non-Service work is free.")
    == "Business Days?1, VAT?0, Non-Service?2"
}

test "a longer undefined phrase isn't a use of the term inside it" {
  expect mentioned("Meet the Service Level and the Service Credit Cap.")
    == "Service Level?0, Service Credit Cap?1"
}

test "names aren't terms" {
  expect mentioned(
    `Ask Acme Services Limited, Jo Bloggs or Bo Peep ("Bo") in the State of New York on Monday.`
  ) == ""
  expect mentioned("See this Schedule, Annex B and the Bribery Act 2010.") == ""
  expect mentioned("Pay the Fees Monday, at the Rate of Schedule 2.") == "Fees, Rate?0"
}

test "a local term is undefined outside its scope, unless it's an ordinary word" {
  expect mentioned(
    "Uptime is high. Load the site.\nSchedule 1\n\"Uptime\" means x. \"load\" means x."
  ) == "Uptime?0"
}

test "ordinary words hide no term, though they're a longer term somewhere else" {
  local = "\nSchedule 1\n\"service level\" means x. \"fee 1\" means x. We meet the Service level."
  expect mentioned("We meet the Service level and pay Fee 2." + local)
    == "Service, Fee, Service level"
}

test "a parenthesis in the next paragraph names nothing in this one" {
  expect mentioned("Pay the Tax\n\n(the \"Cap\")") == "Tax?0"
}

test "a defined term with another whole number is one undefined term" {
  defined = `"Level 1 Service" means x. "Fee Band 1" means x. `
  expect mentioned(
    defined + "Level 2 Services stop. Late Level 2 Service's end is Level 30 Service."
  ) == "Level 2 Services?0, Level 2 Service's?0, Level 30 Service?1"
  expect mentioned(defined + "Pay Fee Band 2s, Fee Band 2 and Fee Band 1.")
    == "Fee Band 1, Fee Band 2s?0, Fee Band 2?0"
  expect mentioned(defined + `We buy Level 2 Service (the "Low Service").`) == "Level 2 Service?0"
  expect mentioned(defined + "NO LEVEL 2 SERVICE IS DUE.") == ""
}

test "other numbers make no phrase" {
  defined = `"Level 1 Service" means x. "30 Day Service" means x. "Zone 1.5 Fee" means x. `
  expect mentioned(
    defined + "We buy Level 2.5 Service, 60 Day Service, Level 2 Fees and Zone 2 Fees."
  ) == "Service, Fees, Fees, Level?0, Day Service?1, Level?0, Zone?2"
}

test "a numbered term in lower case has others only in its scope" {
  expect mentioned("We pay tier 2.\nSchedule 1\n\"tier 1\" means x. We pay tier 3.") == "tier 3?0"
}

test "a reference or a law with another number is still a name" {
  expect mentioned(
    `"Section 75" means x. "Bribery Act 2010" means x. See Section 3 and the Bribery Act 1906.`
  ) == ""
}

test "a term may be quoted with its article" {
  expect mentioned(`It is a firm ("the Buyer"). Each Buyer pays.`) == "Buyer"
}

test "it makes no difference which side of the quotation mark an article is on" {
  wording = each(`_ means x.`, `It is a firm (_).`, `It is known as _.`, `_ (or "Firm") is a firm.`)
  article = each("the", "The", "this", "a", "an")
  term = each("Agent", "Event of Default")
  uses = " We see each {term}, the {term} and that {term}'s end."
  inside = mentioned(wording.replace("_", "\"{article} {term}\"") + uses)
  expect inside == "{term}, {term}, {term}'s"
}

test "a letter that begins a term is no article" {
  expect mentioned(`"A Shares" means x. We sell the A Shares, and no Shares.`)
    == "A Shares, Shares?0"
}

test "a list of acronyms isn't a passage in full capitals" {
  expect mentioned("We meet each SLA, KPI, RTO, RPO and more.") == "SLA?0, KPI?1, RTO?2, RPO?3"
}

test "each acronym in a list is reported, however long the list" {
  acronyms = List.filled_by(each(1..8), at => "QA{Char(u8('A' + at))}")
  expect mentioned("We meet {acronyms.join(each(", ", "/", "; "))} now.")
    == List.filled_by(acronyms.size, at => "{acronyms[at]}?{at}").join(", ")
}

test "a term may be wrapped in a block quotation" {
  expect mentioned("\n\n> We pay a Service\n> Credit now.") == "Service\n> Credit"
}

test "a term may be wrapped at its hyphen" {
  expect mentioned("\"Non-Service Credit\" means x. We pay a Non-\nService Credit.")
    == "Non-\nService Credit"
}

test "a clause that heads nothing has the same mentions with a full stop or without" {
  clause = each(
    "2.1 Invoices include all Fees and the Tax",
    "2. Pay the Fees monthly",
    "2.1 We shall give:\n2.1.1 Services\n2.1.2 Service Credits",
  )
  next = each("", "\n3. It is so.", "\n\n3.2 It is so.", "\n\nSchedule 1\nIt is so.")
  expect mentioned("\n{clause}{next}") == mentioned("\n{clause}.{next}")
}

test "a table of contents holds no uses, though it has no title" {
  expect mentioned("\n1. Fees payable\n2. Other Fees due 4\n\n1. Fees payable\nIt is so.") == ""
}

test "a term that's incorporated in something is no company" {
  expect mentioned("We own the Service Materials incorporated in it.") == "Service Materials?0"
}

test "a parenthesis after a quantity is no title" {
  expect mentioned("Under clause 5 we pay 100 (Fees only).") == "Fees"
}

test "a form is used after an undefined term" {
  expect mentioned(`"Hold" (including the term "Held by") means x. We pay an Entity Held by us.`)
    == "Held by, Entity?0"
}

test "a mention is noticed whatever ordinary words are around it" {
  frame = each(
    "We own the _ incorporated in the work.",
    "We accept the _, incorporated by reference.",
    "We own the _ incorporated into it.",
    "We accept the _, limited to ten.",
    "As part of it we pay 5 (_).",
    "Under clauses 5 (Tax) and 6(a) (Rent) we pay 5 (_ only).",
  )
  (words, reading) = each(("Service Credits", ""), ("Service Materials", "?0"), ("Tools", "?0"))
  expect mentioned(frame.replace("_", words)) == "{words}{reading}"
}

test "a form that ends in a link is used whatever comes before it" {
  before = each("an entity", "an Entity", "a Service Entity", "a Service", "Acme Ltd", "London")
  text = "\"Hold\" (including the term \"Held by\") means x. We pay {before}"
  expect mentioned("{text} Held by us.").split_text(", ").has("Held by")
}

test "a company may still be incorporated somewhere" {
  expect mentioned("We pay Acme Foods, incorporated {each("in England", "under the law")}.") == ""
}

test "a heading may head a part, or be numbered 2.0" {
  expect mentioned("\n{each("2. Fees payable\n\nPART A", "2.0 Fees payable")}\n\n2.1 It is.") == ""
}

test "any Prohibited Act is a term, and no law" {
  expect mentioned("Any Prohibited Act ends it.") == "Prohibited Act?0"
}

test "after a, an, any, each or no, an Act with no year is read as any other term" {
  frame = each(
    "We ban a _.",
    "We ban an _'s use.",
    "We ban any\n_ by us.",
    "Each _ ends it.",
    "No _ is done.",
    "A _ ends it.",
    "We pay; Any _ ends it.",
    `We ban a "_".`,
  )
  words = each("Illegal ", "Wilful Illegal ", "Service ")
  expect mentioned(frame.replace("_", words + "Act"))
    == mentioned(frame.replace("_", words + "Deed")).replace("Deed", "Act")
  for year in [" 2010", " of 1977", ", 1961", " (2010)"] {
    expect mentioned(frame.replace("_", "{words}Act{year}")) == ""
  }
}

test "any other Act is a law" {
  before = each(
    "We obey the ",
    "We obey any part of that ",
    "",
    "\n(a) ",
    "\n\nPart A\n",
    "\n\nOption A\n\n",
  )
  expect mentioned("{before}Bribery Act rules.") == ""
}

// A phrase, and what `mentioned` adds to it. A name isn't listed.
table Words | text: Str        | mark: Str? {
  month     | "January"        | none
  place     | "New York"       | none
  listed    | "Jo Bloggs"      | none
  reference | "Schedule 2"     | none
  term      | "Fees"           | ""
  longer    | "Service Credit" | ""
  undefined | "Late Levy"      | "?0"
}

test "every mention is noticed, whatever names are beside it" (phrases: List<Words>) {
  var text = "We pay the"
  for at, phrase in phrases {
    is_after_mention = at > 0 and phrases[at - 1].mark is not none
    text += if is_after_mention and phrase.mark is not none {
      " and {phrase.text}"
    } else {
      " {phrase.text}"
    }
  }

  expected = phrases.filter(each => each.mark == "") + phrases.filter(each => each == :undefined)
  expect mentioned("{text} now.")
    == expected.map(each => "{each.text}{each.mark else ""}").join(", ")
}
