// Puts the contract's words into a report, with the file and the line that they're from.
import printf
import ./contract { Contract }
import ./definitions { Definition }
import ./outline
import ./pages
import ./source { Quote }
import ./tokens { Span }

// How many words and marks are shown on each side of a finding.
const context_size = 7

// Puts text on one line, and makes it safe for a terminal.
pub fn one_line(text: Str) -> Text { printf.replace_control_chars(text.words().list().join(" ")) }

pub fn words(contract: Contract, span: Span) -> Text {
  breaks = contract.file_at(span.start).page_breaks
  one_line(pages.closed_up(contract.quote(span).words, contract.tokens[span.start].start, breaks))
}

// As in agreement.txt:14.
pub fn location_of(quote: Quote) -> Text {
  "{printf.replace_control_chars(quote.file)}:{quote.line}"
}

pub fn location(contract: Contract, span: Span) -> Text { location_of(contract.quote(span)) }

// Returns the words with their neighbors in the sentence, and marks where that's cut short.
fn context(contract: Contract, span: Span) -> Text {
  first = contract.sentence_at(span.start).start
  last = contract.sentence_at(span.end - 1).end

  var start = span.start, end = span.end
  for _ in 0..context_size {
    while start > first and contract.tokens[start - 1].is_supplied() { start -= 1 }
    while end < last and contract.tokens[end].is_supplied() { end += 1 }
    start = max(first, start - 1)
    end = min(last, end + 1)
  }

  // Marks and hyphenated words stay whole, unless they go on for as long again.
  for _ in 0..context_size {
    if start > first and contract.tokens[start].gap is :nothing | :hyphen { start -= 1 }
    if end < last and contract.tokens[end].gap is :nothing | :hyphen { end += 1 }
  }

  before = if start > first { "… " } else { "" }
  after = if end < last { " …" } else { "" }
  "{before}{words(contract, Span { start, end })}{after}"
}

// Returns the line of a report that quotes these words.
pub fn cite(contract: Contract, span: Span) -> Text {
  quoted = words(contract, span)
  around = context(contract, span)
  if around == quoted {
    "  {location(contract, span)}: {quoted}\n"
  } else {
    "  {location(contract, span)}: \"{quoted}\" in: {around}\n"
  }
}

// As in "throughout" or "in Schedule 1".
pub fn scope(contract: Contract, definition: Definition) -> Text {
  if definition.scope.is_empty() { return "in a part that isn't in these files" }
  if definition.scope.any(place => place.name == contract.part(outline.whole_contract).name) {
    return "throughout"
  }

  "in {definition.scope.map(place => one_line(place.name)).join(" and ")}"
}
