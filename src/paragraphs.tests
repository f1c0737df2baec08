import ./tokens { scan }

// Writes each paragraph as its label, its heading in brackets, and the first word of its body.
fn layout(text: Str) -> Text {
  words = scan(text)
  read(words, 0)
    .map(paragraph => {
      var line = if paragraph.label is some(label) { "{label.id}:" } else { "" }
      heading = paragraph.heading
      if not heading.is_empty() {
        line += "[{text[words[heading.start].start..words[heading.end - 1].end]}]"
      }

      if not paragraph.body.is_empty() { line += words[paragraph.body.start].key }
      line
    })
    .join(" ")
}

test "headings stand alone, or run into their text" {
  expect layout(
    "SERVICES AGREEMENT\n\n1. Fees and Taxes\n1.1 The Fees are due.\n2. Limits on liability\nNone."
  ) == "[SERVICES AGREEMENT] 1:[Fees and Taxes] 1.1:the 2:[Limits on liability] none"
  expect layout("7.2 Late Payment. Interest accrues.") == "7.2:[Late Payment.]interest"
  expect layout("2. Fees ..... 14") == "2:[Fees ..... 14]"
  expect layout("Section 7.2 Audit: It is free.") == "7.2:[Audit:]it"
  expect layout("## 3. What you pay\nFees.\n\nTitle\n-----\nText.")
    == "3:[What you pay] fees [Title] text"
}

test "statements and the entries of a list aren't headings" {
  expect layout("1.1 THE SUPPLIER IS NOT LIABLE") == "1.1:the"
  expect layout("1.1 The Supplier provides Services") == "1.1:the"
  expect layout("1.1 The Supplier Personnel\nattend.") == "1.1:the"
  expect layout("1.1 It gives:\n1.1.1 Reports; and\n1.1.2 Service Credits.")
    == "1.1:it 1.1.1:reports 1.1.2:service"
  expect layout("It gives:\n(a) Reports\n(b) Service Credits") == "it a:reports b:service"
  expect layout("1.1 The Supplier:\n(a) pays") == "1.1:the a:pays"
  expect layout("1.1 The Supplier: (a) pays") == "1.1:the"
  expect layout("1.1 The Supplier and the Customer Representatives and the Service\nManager meet.")
    == "1.1:the"
  expect layout("1. Fees.\n1.1 Pay the Fees.\n1.2 Pay the Tax.") == "1:[Fees.] 1.1:pay 1.2:pay"
  expect layout("| Service Credit | Fee |") == "|"
  expect layout("IN NO EVENT DOES THE\nSUPPLIER PAY.") == "in"
}

test "a wrapped line isn't taken for a label" {
  expect layout("1.1 See clause\n1.2 Always.") == "1.1:see"
  expect layout("1.1 It is set out in\nSchedule 2.") == "1.1:it"
  expect layout("1.1 These are attached:\nSchedule 1;\nSchedule 2") == "1.1:these"
  expect layout("1.1 It ends in May\n2027. Then it stops.") == "1.1:it"
  expect layout("(a) within thirty\n(30) days") == "a:within"
  expect layout("It is so.\nSchedule 2 sets out the Fees.\nSection 3 applies.") == "it"
  expect layout("Write to us.\n\n12 High Street is ours.") == "write 12"
}

test "a label may be alone on its line, and a page may break a sentence" {
  expect layout("SCHEDULE 1\nFEES\n\n1.\nThe Fees are\n\ndue.") == "1: [FEES] 1:the"
}

test "a definition on a line of its own is a paragraph" {
  expect layout("In this Schedule:\n\"A\" means x;\n\"B\" means the\n\"C\".") == "in \" \""
}

test "the fields of a signature block are headings" {
  expect layout("ACME, INC.\nBy: ____\nName: Jo Bloggs\nTitle: Chief Executive")
    == "acme [By:] [Name: Jo Bloggs] [Title: Chief Executive]"
}
