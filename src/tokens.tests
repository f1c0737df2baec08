// Writes quotation marks as < and >, and a possessive with a + after it.
fn keys(text: Str) -> Text {
  scan(text)
    .map(token => match token.kind {
      :open_quote => "<"
      :close_quote => ">"
      :word | :mark => if token.is_possessive { "{token.key}+" } else { "{token.key}" }
    })
    .join(" ")
}

test "possessives and optional plurals belong to their word" {
  expect keys("Supplier's Parties’ BUYER’S Site(s) Party(ies)")
    == "supplier+ parties+ buyer+ site party"
  expect scan("the Parties’ rights")[1].end == 14
}

test "quotation marks of every style are paired" {
  expect keys(`("Fee") “Fee” ‘Fees’ 'Fees' " Fee " **"Fee"**`)
    == "( < fee > ) < fee > < fees > < fees > < fee > < fee >"
  expect keys(`a 12" disk, the "Disk"`) == "a 12 > disk , the < disk >"
  expect keys("'tis\n\nthe Parties' rights") == "< tis the parties+ rights"
}

test "some marks are inside a word" {
  expect keys("O’Brien R&D 7.2(s) U.S. a@b.com Fees.The")
    == "o'brien r&d 7.2 ( s ) u.s . a@b.com fees . the"
}

test "a word has one key however it's encoded" {
  expect keys("\u{feff}Café Cafe\u{301} Ca\u{ad}fé") == "café café café"
}

test "shapes and gaps" {
  expect scan("fee Fee FEE SLAs A 30 SaaS").map(token => token.shape.name).join(" ")
    == "lower capital upper upper capital number capital"
  expect scan("a-b\u{a0}c,\r\n d\r\n \r\ne").map(token => token.gap.name).join(" ")
    == "blank_line hyphen space nothing line blank_line"
}

test "tokens are in order, and each is a piece of the text" (text: Text) {
  var end = 0
  for token in scan(text) {
    expect end <= token.start < token.end and text.slice(token.start, token.end) is not none
    end = token.end
  }
}

test "a plural possessive doesn't close single quotation marks" {
  expect keys("‘Suppliers’ Staff’ means") == "< suppliers+ staff > means"
}

test "a term is read the same in every style of quotation mark" {
  term = each("Fees", "Buyer's Data", "Data Subjects' Access Rights", "Parties’\nAgents")
  text = each("<_> means the Buyers' sums", "(the <_>) and <Tax>", "<_> <Tax>").replace("_", term)
  (open, close) = each(("‘", "’"), ("'", "'"))
  expect keys(text.replace("<", open).replace(">", close))
    == keys(text.replace("<", "“").replace(">", "”"))
}
