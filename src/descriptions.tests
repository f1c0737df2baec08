// Tries a term at each place in its own formula or table.
import ./helpers { audit_of }

// In a text that defines Late Fee, that term has to be a use at each NAME and each LOOP. It makes a
// circle at a LOOP, and none at a NAME.
fn expect_circles_as_marked(marked: Str) {
  for (mark, circles) in [("NAME", 0), ("LOOP", 1)] {
    pieces = marked.split_text(mark).list()
    for at in 1..pieces.size {
      text = "{pieces[..at].join(mark)}Late Fee{pieces[at..].join(mark)}"
        .replace("NAME", "rent")
        .replace("LOOP", "rent")
      found = audit_of([text])
      expect "{found.mentions.uses.size} {found.circles().size} {text}" == "1 {circles} {text}"
    }
  }
}

test "only the naming of a formula's result makes no circle, however its key is set out" {
  result = each("A", "LF", "A (%)")
  layout = each(
    " #1, where #2, #3 and #4.",
    ":\n\n#1\n\nwhere:\n#2\n#3\n#4",
    ":\n#1\n\nwhere #3\n#2\n#4",
    ":\n\n#1\n\nWhere:\n\n#3.\n\n#2.\n\n#4.",
    ":\n\n#1\n\nwhere:\n\n(a)\t#3;\n(b)\t#4; and\n(c)\t#2.",
    ":\n\n#1\n\nwhere:\n- #4\n- #2\n- #3",
  )
  for verb in ["=", "is", "= the", "is the"] {
    meaning = layout
      .replace("#1", "{result} = LOOP x B less LOOP")
      .replace("#2", "{result} {verb} NAME")
      .replace("#3", "B {verb} LOOP")
      .replace("#4", "{result} {verb} rest of the LOOP")
    expect_circles_as_marked("1.1 \"Late Fee\" means{meaning}")
  }
}

test "the result is the word before the first =, which may be the term as a percentage" {
  formula = each(
    "NAME % = LOOP % of rent",
    "NAME% = LOOP (%) of rent",
    "**NAME (%)** = the LOOP",
    "A = the LOOP x 2, where A = the NAME for the month",
    "A, where A is the NAME and A = LOOP",
    "A = a + 1, where a = LOOP",
    "Sum = 2 x B, where the sum is the NAME",
    "A x B, where A is the LOOP",
  )
  expect_circles_as_marked("1.1 So B = 2.\n1.2 \"Late Fee\" means:\n\n{formula}\n\n1.3 So A = 2.")
}

test "only a table's header makes no circle, however the table is set out" {
  opening = each(
    `1.1 "Late Fee" means the LOOP below:`,
    "1.1\t\"Late Fee\"\tmeans the LOOP below:",
    "1.1 \"Late Fee\" means:\n(a)\tthe LOOP; or\n(b)\tthe LOOP below:",
  )
  (row, rule, gap) = each(
    ("| < | > |", "\n|---|---|", "\n"),
    ("| < | > |", "", "\n"),
    ("| < | > |", "", "\n\n3\n\u{c}"),
    ("< | >", "\n---|---", "\n"),
    ("<\t>", "", "\n"),
    ("<\t>", "", "\n\n"),
    ("<:\t>:", "", "\n"),
    ("<\t> for the\nmonth", "", "\n"),
  )
  body = row.replace("<", "LOOP").replace(">", "half the LOOP")
  for (left, right) in [("NAME", "band"), ("band", "the NAME due"), ("band Q1", "LOOP")] {
    header = row.replace("<", left).replace(">", right)
    for below in ["\n", "\n\n"] {
      expect_circles_as_marked("{opening}{below}{header}{rule}{gap}{body}{gap}{body}")
    }
  }
}

test "a line is no header unless it's the first of several rows inside the meaning" {
  expect_circles_as_marked(
    each(
      "\"Late Fee\" means:\n\n| band | LOOP |\n|---|---|",
      "\"Late Fee\" means:\n\n| band | LOOP |\n\n| another | table |",
      "1.1\t\"Late Fee\" means:\n\nband\tLOOP\n\n1.2\tWe pay.",
      "\"Late Fee\" means:\n\nLOOP: £5\nrent: £6",
      "\"Late Fee\" means:\n\tthe LOOP and\n\tthe rent.",
      "\"Late Fee\" means:\n\n1\t£5\nlater\tLOOP\nlast\t£7",
      "1. Definitions\n\n| Late Fee | the LOOP |\n| | and tax |\n| Levy | tax |",
      "1. Definitions\n\nLate Fee\tthe LOOP\nLevy\ttax",
    )
  )
}

test "another term in a key or a header still makes a circle" {
  display = each("Levy (%) = 2", "A = 2\n\nwhere A is the Levy.", "band\tLevy\nlow\t5%")
  text = "1.1 \"Levy\" means the Fee.\n1.2 \"Fee\" means:\n\n{display}"
  expect audit_of([text]).circles().map(links => links.size) == [2]
}

test "a tab between two sentences makes no table of them, so the second is outside the meaning" {
  expect_circles_as_marked("\"Late Fee\" means rent\nand the LOOP.\tThe NAME is due.")
}
