import ./tokens { scan }

fn winners(terms: [Str], text: Str) -> Text {
  var book = PhraseBook()
  for term in terms { book.add(Phrase.of(scan(term))) }
  book.longest(scan(text)).map(id => "{terms[id]}").join("; ")
}

fn fits(term: Str, text: Str) -> Bool { Phrase.of(scan(term)).begins(scan(text)) }

test "Service Credit is never counted as Service" {
  terms = ["Service", "Service Credit Cap", "Service Credit"]
  expect winners(
    terms,
    each("Service Credit", "Service\nCredits' sum", "SERVICE CREDITS", "Service-Credit"),
  ) == "Service Credit"
  expect winners(terms, "Service Credit Caps") == "Service Credit Cap"
  expect winners(terms, each("Services", "Service, Credit", "Service's Credit")) == "Service"
  expect winners(terms, each("service credit", "Credit", "")) == ""
}

test "a singular and its plural tie" {
  expect winners(["Party", "Parties"], "Parties") == "Party; Parties"
}

test "the plural is on the phrase's noun" {
  expect fits("Statement of Work", each("Statements of Work", "Statement Of Work's"))
  expect fits("Fees", "Fee") and fits("Buyer's Agent", "Buyers' Agents")
  expect not fits("Service Agreement", "Services Agreement")
  expect not fits("Customer Data", "Customer's Data") and not fits("Buyer's Agent", "Buyer Agent")
}

test "a use has at least the capitals of its term" {
  expect fits("control", "Control") and fits("SUPPLIER", "Supplier") and fits("SLA", "SLAs")
  expect fits("Sub-contractor", "Sub-Contractors") and fits("USER DATA", "User Data")
  expect not fits("Business Day", "Business day") and not fits("IT", each("It", "Its"))
}
