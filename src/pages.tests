// Writes each break as a slash.
fn marked(text: Str) -> Text {
  var shown = "", at = 0
  for each in breaks_in(text.replace("^", "\u{c}")) {
    shown += "{text[at..each.start]}/"
    at = each.end
  }

  shown + text[at..]
}

test "a break takes in blank lines, a page number and empty pages" {
  number = each("", "3", "- 3 -", "Page 3", " Page\u{a0}3  of 12 ")
  expect marked("a \r\n\n{number}\r\n \n^\n\n b") == "a/b"
  expect marked("a\n{number}^{number}\n^^b") == "a/b"
  expect marked("{number}^a\n{number}^") == "/a/"
}

test "other text stays" {
  line = each("Tier 3", "3.", "3.1", "- 3", "Page three", "Page 3 of it", "3 4")
  expect marked("a\n{line}\n^b") == "a\n{line}/b"
  expect marked("a\n2\n3\n^4\nb\n5\n") == "a\n2/4\nb\n5\n"
}
