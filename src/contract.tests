import ./helpers { contract_of }

// Returns the name of the part that each x is in.
fn places(texts: [Text]) -> Text {
  read = contract_of(texts)
  var names = List<Text>()
  for at, token in read.tokens {
    if token.key == "x" { names.push(read.part(read.part_at(at)).name) }
  }

  names.join("; ")
}

test "clauses and items nest" {
  expect places([
    "It is x.\n1. Fees\nIt is x.\n1.1 It is x:\n(a) x:\n(i) x;\n(ii) x;\n(b) x.\n\nSo x.\n2. It is x.",
  ])
    == "the agreement; clause 1; clause 1.1; clause 1.1(a); clause 1.1(a)(i); clause 1.1(a)(ii); "
      + "clause 1.1(b); clause 1.1; clause 2"
  expect places(["1. It is:\n(h) x;\n(i) x;\n- x"]) == "clause 1(h); clause 1(i); clause 1(i)"
  expect places(["(A) It is x.\n\nARTICLE II\nIt is x.\nSection 2.1 It is x."])
    == "paragraph (A); Article II; Section 2.1"
}

test "a schedule runs to the next one, and holds its parts and annexes" {
  expect places([
    "1. It is x.\nSchedule 1\nIt is x.\nPart A\n1. It is x.\nAnnex 1\nIt is x.\nSchedule 2\nIt is x.",
  ]) == "clause 1; Schedule 1; Schedule 1, Part A, clause 1; Schedule 1, Annex 1; Schedule 2"
}

test "each later file is a schedule, named by its heading or else by the file" {
  expect places(["1. It is x.", "Acme\n\nAnnex B\n1. It is x.", "", "It is x.\n1. It is x."])
    == "clause 1; Annex B, clause 1; d; d, clause 1"
}

test "a reference finds a clause only in the document that it names" {
  tree = contract_of(["1.1 It is.", "Schedule 1\n1.1 It is.\n1.2 It is."]).outline
  [schedule] = tree.find("schedule 1", outline.whole_contract) else panic("one schedule")
  expect tree.find("1", outline.whole_contract).map(id => "{tree.parts[id].name}") == ["clause 1"]
  expect tree.find("1.1", schedule).map(id => "{tree.parts[id].name}") == ["Schedule 1, clause 1.1"]
  expect tree.find("1.2", outline.whole_contract).is_empty()
}

test "a quote comes from the file that has the words" {
  quote = contract_of(["one two", "", "three\nfour  five"]).quote(Span { start: 3, end: 5 })
  expect quote.file == "c" and quote.line == 2 and quote.words == "four  five"
}

test "a table of contents opens no clause or schedule" {
  text = """
    Contents

    1. Fees ..... 2
    2. Law ..... 3
    Schedule 1 - Prices ..... 4

    It is x.

    1. Fees
    It is x.

    Schedule 1 - Prices
    It is x.
    """
  expect places([text]) == "the agreement; clause 1; Schedule 1"
}

test "a list of the schedules opens none of them" {
  expect places(["1. These are attached.\n\nSchedule 1\nSchedule 2\n\n2. It is x."]) == "clause 2"
  expect places(["1. See below.\n\nSchedule 1\n\n2. It is x.", "Schedule 1\nIt is x."])
    == "clause 2; Schedule 1"
}

test "a heading that's repeated on each page is one schedule" {
  expect places(["1. It is.\n\nSchedule 1\n1. It is x.\n\nSchedule 1 (continued)\n\nIt is x."])
    == "Schedule 1, clause 1; Schedule 1, clause 1"
}

test "an exhibit's letter may be in quotation marks" {
  expect places(["1. It is.\n\nEXHIBIT \"A\"\n\nIt is x."]) == "Exhibit A"
}

test "a schedule's title may have a heading straight below it" {
  expect places(["1. It is.\n\nSCHEDULE 1 - FEES\nDEFINITIONS\n\n1. It is x."])
    == "Schedule 1, clause 1"
}

test "a schedule starts at its heading, whatever its title and the line below" {
  label =
    each("SCHEDULE 2", `Schedule "2"`, "SCHEDULE “2”", "Schedule No. 2", "THE SECOND SCHEDULE")
  title = each("", " - FEES", ": Service Levels, Service Credits and Performance Monitoring")
  below = each("", "DEFINITIONS", `"Fee" means y.`, "Invoices are due.", "1. It is.")
  expect places(["1. It is x.\n\n{label}{title}\n{below}\n\nIt is x."]).trim_suffix(", clause 1")
    == "clause 1; Schedule 2"
}

test "a sentence about a schedule starts none" {
  opening = each(`Exhibit "A"`, "Schedule No. 2", "The Second Schedule")
  expect places(["1. It is.\n\n{opening} sets out x."]) == "clause 1"
  expect places(["1. It is.\n\nSecond schedule Review Meetings\n\nIt is x."]) == "clause 1"
}

test "a list of the schedules may have blank lines in it" {
  expect places([
    "1. These are attached:\n\nSchedule 1 - Fees\n\nSchedule 2 - Sites\n\n2. It is x.",
  ]) == "clause 2"
}

test "the numbers around them tell a list of schedules from the schedules, however it's spaced" {
  opening = each("1. These are attached:", "1.1 See below.", "1. Schedules\nThese are attached:")
  gap = each("\n", "\n\n")
  entries = "{each("Schedule 1 - Not Used", "Exhibit A")}{gap}Schedule 2 - Sites"
  expect places(["{opening}\n\n{entries}{gap}{each("2.", "2.1")} It is x."]).starts_with("clause 2")
  expect places(["{opening}\n\n{entries}{gap}1. It is x."]) == "Schedule 2, clause 1"
}

test "a rate at the start of a line is no clause" {
  expect places(["1.1 It is a rate of\n2.1 per cent of x."]) == "clause 1.1"
}

test "item (h) may have a list of its own" {
  expect places(["1. It is:\n(h) these:\n(i) x;\n(ii) x."]) == "clause 1(h)(i); clause 1(h)(ii)"
}

test "a line may end before any quantity or reference" {
  words = each(
    "1.2 per cent",
    "2.1 times",
    "1.2 million",
    "1.2 days",
    "2.1 %",
    "paragraph (b) below",
    "sub-clause (c)",
    "paragraphs (b) and (c)",
  )
  text = "1.1 It is:\n(a) up to {words} of x;\n(b) x."
  for at in "1.1 It is:\n(a) up".size..text.size - "(b) x.".size {
    if text[at - 1] != ' ' { continue }
    expect places(["{text[..at - 1]}\n{text[at..]}"]) == "clause 1.1(a); clause 1.1(b)"
  }
}

test "a roman list is inside its item, whichever letter that has" {
  numerals = "i ii iii iv v vi vii viii ix x".words().list().first_items(each(0, 2, 4, 5, 10))
  var text = "1. It is:", expected = List<Text>()
  for letter in "abcdefghijklmnopqrstuvwxyz".chars {
    text += "\n({letter}) so{if numerals.is_empty() { ";" } else { ":" }}"
    expected.push("clause 1({letter})")
    for numeral in numerals {
      text += "\n({numeral}) so;"
      expected.push("clause 1({letter})({numeral})")
    }
  }

  expect contract_of([text]).outline.parts[2..].map(part => "{part.name}") == expected
}

test "a schedule with no number has the outline that it would have with one" {
  before =
    each("1.1 It is.\n2.1 It is x.", "1 Fees\nIt is.\n2 Law\nIt is x.", "ARTICLE II\nIt is x.")
  gap = each("\n", "\n\n## ", "\n\nSigned by Jo\n\u{c}")
  below = each(
    "\nIt is x.",
    "These apply:\n1. It is.\n2. It is.\n3. It is x.",
    "FEES\n1.1 It is x.\n2.1 It is.\n3.1 It is x.",
    "1 Fees\nIt is.\n2 Tax\nIt is.\n3 Law\nIt is x.",
    "Part A\n1. It is x.\nAnnex 1\nIt is x.\nExhibit B\n3. It is x.",
  )
  numbered = places(["{before}{gap}SCHEDULE 1\n{below}"]).replace("Schedule 1", "the Schedule")
  for heading in ["Schedule", "The Schedule", "SCHEDULE", "THE SCHEDULE"] {
    expect places(["{before}{gap}{heading}\n{below}"]) == numbered
    expect places([before, "{heading}\n{below}"]) == numbered
  }
}

test "the word Schedule starts none anywhere else" {
  text = each(
    "It is.\n\n_\n\n1. It is x.",
    "1.1 It is.\n\n_\n\nIt is x.\n\n1.2 It is x.",
    "1. It is.\n\n_\n\n(a) It is x.\n\n3. It is x.",
    "1 Fees\nIt is.\n\n_\n\nIt is x.\n\n2 Law\nIt is x.",
    "ARTICLE IV\nIt is.\n\n_\n\nIt is x.\n\nARTICLE V\nIt is x.",
    "4.1 It is.\n\n_\n\n1. We plan.\n2. We build.\n\n4.2 It is x.",
    "2.1 It is.\n\n_\n\n1. We plan.\n2. We build.\n\n3.1 It is x.",
    "1. It is.\n\n2.\n_\n\nIt is x.",
    "1. It is.\n\nSchedule 1\n\n1. It is.\n\n_\n\n1. It is x.",
    "Contents\n\n1. Fees\n2. Law\n_\n\n1. Fees\nIt is x.",
    "1. Fees\n2. Law\n_\n\n1. Fees\nIt is x.",
    "1. It is in\n_\n\nIt is x.",
    "1. These are attached:\n_\n\nIt is x.",
    "1. It is.\n_\nsets out x.",
    "1. It is.\n\n_ of Rates\n\nIt is x.",
  )
  for heading in ["Schedule", "THE SCHEDULE"] {
    expect places([text.replace("_", heading)]) == places([text.replace("_", "Timetable")])
  }
}
