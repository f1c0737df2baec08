import ./helpers { contract_of }

// Returns where each definition applies.
fn scopes_in(texts: [Text]) -> Text {
  read = contract_of(texts)
  var all = definitions.find(read)
  assign(read, edit all)
  all.map(definition => definition.scope.map(place => "{place.name}").join(" + ")).join("; ")
}

test "a definition applies in the document that it's in" {
  expect scopes_in([
    "1. \"A\" means x.\nSchedule 1\n\"B\" means x.\nAnnex A\nIt is y (\"C\").",
    `"D" means x.`,
  ]) == "the agreement; Schedule 1; Schedule 1, Annex A; b"
}

test "a definition may limit itself" {
  definition = each(
    `In this clause, "A" means x.`,
    `For the purposes of this clause 2 "A" means x.`,
    `As used in this Section, the term "A" means x.`,
    `"A" in this clause means x.`,
    `"A" means, in this clause, x.`,
    `"A" means x, for the purposes of this clause.`,
    `"A" means x for the purposes of clause 2 only.`,
    `"A" means x. This definition applies only in clause 2.`,
    `It is x (in this clause, the "A").`,
    `For purposes of this clause, it is x (the "A").`,
    `In this clause, "A" has the meaning in clause 1.`,
  )

  expect scopes_in(["1. It is.\n2.1 {definition}"]) == "clause 2"
}

test "a mention of a clause isn't a limit" {
  definition = each(
    `"A" means the sums set out in clause 2.`,
    `"A" has the meaning in clause 2, as amended.`,
    `In clause 1 it lists the sites (the "A").`,
    `"A" means one chosen for the purposes of this clause.`,
    `The sums that apply in this clause (the "A") are due.`,
    `For the purposes of section 2 of the Companies Act, "A" means x.`,
    "The definitions in this clause apply in this Agreement.\n\n\"A\" means x.",
    "Terms used in clause 1 have their usual sense.\n\n\"A\" means x.",
  )

  expect scopes_in(["1. It is.\n2.1 {definition}"]) == "the agreement"
}

test "a lead-in lasts through its clause" {
  expect scopes_in([
    "1.1 In this clause:\n(a) \"A\" means x;\n(b) \"B\" means y.\n1.2 \"C\" means z.",
  ]) == "clause 1; clause 1; the agreement"
  expect scopes_in([
    "1.1 It is.\n(a) The following apply in this clause.\n\n\"A\" means x.\n\n\"B\" means y.",
  ]) == "clause 1; clause 1"
  expect scopes_in(["1. It is.\nIn clause 1:\n\n\"A\" means x.\n\nSchedule 1\n\"B\" means y."])
    == "clause 1; Schedule 1"
}

test "a lead-in that's part of a definition lasts through its paragraph" {
  expect scopes_in(["1.1 In this clause, \"A\" means x. \"B\" means y.\n\n\"C\" means z."])
    == "clause 1; clause 1; the agreement"
}

test "a definition may name other places, even wider ones" {
  expect scopes_in([
    "1. For the purposes of clause 2 and clause 3, \"A\" means x.\n2. It is.\n3. It is.",
  ]) == "clause 2 + clause 3"
  expect scopes_in([
    "1. In Schedule 1, \"A\" means x.",
    "Schedule 1\nIn this Agreement, \"B\" means y.",
  ]) == "Schedule 1; the agreement"
  expect scopes_in([`1. In clause 9, "A" means x.`]) == ""
}

test "a definition for this clause and another applies in both" {
  expect scopes_in(["1. In this clause and clause 2, \"A\" means x.\n2. It is."])
    == "clause 1 + clause 2"
}

test "an exception isn't a limit" {
  expect scopes_in(["1. Except for the purposes of clause 2, \"A\" means x.\n2. It is."])
    == "the agreement"
}

// How clause 1 may name a place, and the name that the place has.
table Named | words: Str                 | place: Str {
  this      | "this clause"              | "clause 1"
  titled    | "Section 2 (Fees)"         | "clause 2"
  range     | "clauses 3-4"              | "clause 3 to clause 4"
  schedule  | "Schedule 1"               | "Schedule 1"
  inner     | "paragraph 1 of Exhibit A" | "Exhibit A, clause 1"
}

// Returns the scopes of a clause 1 that has these words.
fn scopes_of_clause(words: Str) -> Text {
  scopes_in([
    "1. {words}\n2. It is.\n3. It is.\n4. It is.",
    "Schedule 1\nIt is.",
    "Exhibit A\n1. It is.",
  ])
}

test "a limit has every place that it names" {
  (one, other) = (each(Named.all), each(Named.all))
  if one == other { return }
  link = each("and", "or", "and in")
  expect scopes_of_clause("In {one.words} {link} {other.words}, \"A\" means x.")
    == "{one.place} + {other.place}"

  // "Schedule 1, Section 2" would be one place.
  comma = if one == :schedule { ", in" } else { "," }
  for last in Named.all.filter(named => named != one and named != other) {
    series = "{one.words}{comma} {other.words}, {link} {last.words}"
    expect scopes_of_clause("In {series}:\n\"A\" means x.")
      == "{one.place} + {other.place} + {last.place}"
  }
}

test "a definition is never limited to a place that it leaves out" {
  place = each(Named.all).words
  words = each(
    "Save for purposes of {place}, \"A\" means x.",
    "In this Agreement (other than for the purposes of {place}), \"A\" means x.",
    "Except as used in {place}, \"A\" means x.",
    "\"A\" means x (except for purposes of {place}).",
    "The following definitions do not apply to {place}:\n\"A\" means x.",
    "In {place} and in the Agreement, \"A\" means x.",
  )
  expect scopes_of_clause(words) == "the agreement"
}

test "a limit in the middle of a sentence is for the definition after it" {
  expect scopes_in([`1. "A" means x, and in this clause, "B" means y.`])
    == "the agreement; clause 1"
  expect scopes_in([`1. "A" means x, where, for purposes of this definition, "B" means y.`])
    == "the agreement; its own paragraph"
}

test "each half of a sentence has the scopes that it would have alone" {
  first = each(
    `We pay the sums in clause 2 (the "A")`,
    `"A" means the sums in clause 2 and in clause 3`,
    `"A" means x, for the purposes of clause 4 only`,
    `"A" has the meaning in Schedule 1`,
  )
  second = each(
    `"B" means y`,
    `in this clause "B" means y`,
    `for the purposes of clause 2 and Schedule 1, the term "B" means y`,
    `as used in this Section only, Late Fee means y`,
    "in this clause:\n(a) \"B\" means y",
    "for purposes of this clause:\n(a) \"B\" means y",
  )
  link = each(", and", " and", ";", ", but", ", where", ", where,")
  expect scopes_of_clause("{first}{link} {second}.")
    == "{scopes_of_clause("{first}.")}; {scopes_of_clause("{second}.")}"
}

test "a lead-in for one definition ends with its list" {
  text = """
    1.1 "A" means x. For the purposes of this definition:
    (a) "B" means y.

    "C" means z.
    """

  expect scopes_in([text]) == "the agreement; its own paragraph; the agreement"
}

// Checks that each "Local" applies at just the words "inside", and each "Wide" at "outside" too.
fn expect_scopes_as_marked(text: Str) {
  read = contract_of([text])
  var all = definitions.find(read)
  assign(read, edit all)
  expect all.size == text.count(" means")
  for definition in all {
    is_wide = read.key(definition.term.start) == "wide"
    for at, token in read.tokens {
      if token.key is "inside" | "outside" {
        expect definition.applies_at(at) == (is_wide or token.key == "inside")
      }
    }
  }
}

// Ways to go on from a limit.
fn after_limit() -> Str {
  each(
    `, "Local" means inside.`,
    ", \"Local\" means inside; and\n\"Local\" means inside.",
    ":\n(a) \"Local\" means inside; and\n(b) \"Local\" means inside.",
    "\n\n(a) \"Local\" means inside.",
    ":\n\n\"Local\" means inside;\n\n\"Local\" means inside.",
  )
}

test "this definition is the whole of one definition, and no other" {
  host = each(
    `"Wide" means inside. For`,
    `"Wide" means inside, where for`,
    "\"Wide\" means inside.\n\nFor",
    "\"Wide\" means:\n(1) inside; or\n(2) inside. For",
  )
  expect_scopes_as_marked(
    "1.1 \"Wide\" means outside.\n\n{host} purposes of this definition{after_limit()}\n\n"
      + `"Wide" means outside.`
  )
}

test "this section is the same words, whether or not it has a number" {
  (one, two, three) =
    each(("1. Law", "2. Fees", "3. Tax"), ("## Law", "## Fees", "# Tax"), ("LAW", "FEES", "TAX"))
  expect_scopes_as_marked(
    "{one}\n\nIt is outside.\n\n{two}\n\nIt is inside.\n\nIn this section{after_limit()}\n\n"
      + "### Late Fees\n\nIt is inside.\n\n{three}\n\n\"Wide\" means outside."
  )
}

test "a limit in one of a row of definitions doesn't reach the next" {
  entry = each(
    "x. For the purposes of clause 2, \"B\" means y;\n",
    `x (in this clause, "B" means y); `,
    `x, and in clause 2 (the "B"); `,
    "the sums in clause 2, and in Schedule 1\n\n",
    "the sums in clause 2, and in Schedule 1:\n(a) rent.\n\n",
    "the sums:\n(a) in clause 2; and\n(b) in Schedule 1\n\n",
  )
  expect scopes_of_clause("\"A\" means {entry}\"C\" means z.").ends_with("; the agreement")
}

test "a lead-in that's all of its clause's line needs no colon" {
  lead_in = each("In this clause", "For the purposes of clause 1", "In this Section")
  next = each("\n", "\n\n", "\n(a) ")
  expect scopes_in(["1.1 {lead_in}{each(":", "")}{next}\"A\" means x.\n2.1 It is."]) == "clause 1"
}

test "a limit may name the Schedule, if there is one" {
  (words, place) = each(
    ("the Schedule", "the Schedule"),
    ("the Schedule to this Agreement", "the Schedule"),
    ("paragraph 1 of the Schedule", "the Schedule, clause 1"),
    ("the Schedule, paragraph 1", "the Schedule, clause 1"),
    ("the schedule", "the agreement"),
    ("the Schedule of Rates", "the agreement"),
    ("the Schedule to the Lease", "the agreement"),
    ("the Schedule Period", "the agreement"),
  )
  text = "1. In {words}, \"A\" means x.\n\n"
  expect scopes_in([text + "THE SCHEDULE\n\n1. It is."]) == place
  expect scopes_in([text + "SCHEDULE 1\n\n1. It is."]) == "the agreement"
}

test "a lead-in with no definitions of its own limits those in the rest of its clause" {
  lead_in = each(
    "The following definitions apply in this clause.",
    "In this clause, these words have the meanings given below. They are binding.",
    "The definitions in this clause apply only in this clause.",
    "The following shall apply in this Section.",
    "The following terms apply in this paragraph.",
    "For the purposes of clause 2:",
    "In this clause, unless the context requires otherwise:",
    "In this clause",
  )
  labels = each(
    "2.1 |2.2 |2.3 ",
    "Section 2.1 |Section 2.2 |Section 2.3 ",
    "(a) |(b) |(c) ",
    "2.1.1 |2.2 |2.2.1 ",
  )
    .split('|')
    .list()
  expect_scopes_as_marked("""
    1.1 "Wide" means outside.
    2. It is inside.
    {labels[0]}{lead_in}

    {labels[1]}"Local" means inside.
    {labels[2]}It is inside. "Local" means inside.
    3.1 "Wide" means outside.
    """)
}

test "other words set no limit for the next sub-clause" {
  words = each(
    `The following definitions apply in this clause. "Local" means inside.`,
    "The following definitions apply in this clause.\n2.2.1 \"Local\" means inside.",
    "For the purposes of this clause, the following are breaches:\n(a) delay.",
    "For the purposes of clause 3 below, notice is written.",
    "The following rates apply in this clause.",
    "The definitions in the law apply in this clause.",
  )
  expect_scopes_as_marked(
    "2.1 \"Wide\" means inside.\n2.2 {words}\n2.3 \"Wide\" means inside.\n3.1 It is outside."
  )
}

// In these, _ stands for the title.
const title_layouts: List<Text> = [
  " - _",
  ": _",
  " — **_**",
  ". _.",
  "\n_",
  "\n\n_",
  " -\n_:",
  "\n\n(_)",
  "\n\n## _",
  "\n===\n\n_\n---",
  "\n\nPage 3\n\u{c}_",
]

test "a schedule of definitions applies throughout, however its title is set out" {
  label = each("Schedule 1", "# EXHIBIT \"A\"", "Annex B", "Appendix 2", "Attachment 1")
  name = each(
    "Definitions",
    "Defined Terms",
    "Glossary",
    "Glossary of Terms",
    "Glossary of Defined Terms",
  ) + each("", " and Interpretation")
  for title in [name, name.upper_ascii(), name.lower_ascii()] {
    for layout in title_layouts {
      schedule = "{label}{layout.replace("_", title)}\n\"A\" means x.\n\n1. It is y (the \"B\")."
      expect scopes_in(["1. It is.\n\n{schedule}"]) == "the agreement; the agreement"
      expect scopes_in(["1. It is.", schedule]) == "the agreement; the agreement"
    }
  }
}

test "a schedule of definitions may have any label, and its title may be wrapped" {
  heading = each(
    "SCHEDULE 1 DEFINITIONS",
    "Schedule 1 (Defined terms)",
    "THE SCHEDULE\n\nGlossary",
    "THE FIRST SCHEDULE\nDefinitions\nand Interpretation",
    "SCHEDULE 1 - DEFINITIONS AND\nINTERPRETATION",
    "Addendum 1\nGlossary of\nTerms",
  )
  expect scopes_in(["1. It is.\n\n{heading}\n\n\"A\" means x."]) == "the agreement"
}

test "any other title leaves a schedule's definitions local" {
  title = each(
    "Service Level Definitions",
    "Definitions and Prices",
    "Definitions (Support)",
    "Glossary of Technical Terms",
    "Interpretation",
    "Terms",
  )
  for layout in title_layouts {
    expect scopes_in(["1. It is.\n\nSchedule 1{layout.replace("_", title)}\n\n\"A\" means x."])
      == "Schedule 1"
  }
}

test "a heading that isn't the schedule's whole title leaves its definitions local" {
  rest = each(
    " - Support\nDefinitions",
    "\nSupport\n\nDefinitions",
    "\nIt is.\n\nDefinitions",
    "\n\n1. Definitions",
    "\n\n1.\nDefinitions",
    "\n\nPart A - Definitions",
    "\n\n(a) Definitions",
    "\n\n- Definitions",
    "\n\nDefinitions\nof Service Levels",
    "\n\nDEFINITIONS\nOF SERVICE LEVELS",
    "\n\nDefinitions\nare below.",
    "\n\nDefinitions: see below.",
    " - Support\nIt is.\n\u{c}Schedule 1\nDefinitions",
  )
  expect scopes_in(["1. It is.\n\nSchedule 1{rest}\n\n\"A\" means x."]) == "Schedule 1"
}

test "an annex of definitions applies in all of the schedule that it's part of" {
  (heading, scope) = each(
    ("Annex A - Glossary", "Schedule 2"),
    ("Annex A to Schedule 1 - Glossary", "Schedule 1"),
    ("Annex A (Glossary) to Schedule 1 (Support)", "Schedule 1"),
    ("Annex A to Schedule 1 (Support)\n\nGlossary", "Schedule 1"),
    ("Annex A to Schedule 1 (Glossary)", "Schedule 1"),
    ("ANNEX A\nTO SCHEDULE 1\n\nGLOSSARY", "Schedule 1"),
    ("Appendix to Schedule 1\nGlossary", "Schedule 1"),
    ("Annex A (Prices) to Schedule 1\n\nGlossary", "Schedule 1, Annex A"),
    ("Annex A - Prices", "Schedule 2, Annex A"),
    ("Annex A to Schedule 2 (Definitions)", "Schedule 2, Annex A"),
    ("Annex A to Schedule 9 - Glossary", "Schedule 2, Annex A"),
  )
  text = "1. It is.\n\nSchedule 1 - Support\n\nIt is.\n\nSchedule 2 - Definitions\n\nIt is."
  expect scopes_in(["{text}\n\n{heading}\n\n\"A\" means x."]) == scope
}

test "wording still sets the scope in a schedule of definitions" {
  (words, scope) = each(
    ("In this Schedule, ", "Schedule 1"),
    ("In this Schedule:\n\n1. ", "Schedule 1"),
    ("1.1 The following definitions apply in this Schedule.\n1.2 ", "Schedule 1"),
    ("1. The following definitions apply in this Schedule.\n2. ", "Schedule 1"),
    ("Part A\n1. These definitions apply only in this Schedule.\nPart B\n2. ", "Schedule 1"),
    ("1. In this paragraph, ", "Schedule 1, clause 1"),
    ("In this Agreement:\n\n", "the agreement"),
    ("1. The following rates apply in this Schedule.\n2. ", "the agreement"),
    ("The definitions in this Schedule apply to the whole deal.\n\n", "the agreement"),
    ("Words have the meanings set out in this Schedule:\n\n", "the agreement"),
  )
  expect scopes_in(["1. It is.\n\nSchedule 1 - Definitions\n\n{words}\"A\" means x."]) == scope
}

test "in a schedule of definitions, a lead-in for one clause doesn't limit the next" {
  schedule = "Schedule 1 - Definitions\n\n2.1 The following definitions apply in this clause."
  expect scopes_in(["1.1 It is.\n\n{schedule}\n\n3.1 \"Party\" means one of us."])
    == "the agreement"
}

test "a lead-in for its own part limits no definition outside that part" {
  heading = each("", "Schedule 1 - Definitions\n", "Annex A\nGlossary\n")
  (own, place, next) = each(
    ("2.1", "this clause", "3.1"),
    ("2.", "this clause", "3."),
    ("2.", "this paragraph", "3."),
    ("2.1.1", "paragraph 2", "3. Words\n(a)"),
    ("Section 2.1", "this Section", "Section 3.1"),
    ("Part A\n1.", "this Part", "Part B\n2."),
  )
  lead_in = each("The following definitions apply in {place}.", "For the purposes of {place}:")
  expect_scopes_as_marked(
    "1.1 It is outside.\n\n{heading}{own} {lead_in}\n\n{next} \"Wide\" means outside."
  )
}

test "in a schedule of definitions, a lead-in for a wider place limits the later paragraphs" {
  (place, scope) = each(("this Part", "Schedule 1, Part A"), ("clause 5", "clause 5"))
  schedule = "Schedule 1 - Definitions\nPart A\n1. The following definitions apply in {place}."
  expect scopes_in(["5. It is.\n\n{schedule}\n2. \"A\" means x."]) == scope
}
