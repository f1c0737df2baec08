// A file's lines, which may have been wrapped at a margin.
import ./english
import ./labels
import ./page_tops { follows_blank_line }
import ./tokens { Span, Token }

pub fn lines_of(tokens: [Token], start: Int) -> List<Span> {
  var lines = List<Span>()
  for at in start..tokens.size {
    if at == start or tokens[at].starts_line() { lines.push(Span { start: at, end: at }) }
    lines[lines.size - 1].end = at + 1
  }

  lines
}

// Returns the line that a token is on.
pub fn line_at(text: [Token], at: Int) -> [Token] {
  var start = at, end = at + 1
  while start > 0 and not text[start].starts_line() { start -= 1 }
  while end < text.size and not text[end].starts_line() { end += 1 }
  text[start..end]
}

// Returns where a line's own words begin, after the #s of a Markdown heading.
pub fn after_hashes(tokens: [Token], line: Span) -> Int {
  line.start + (tokens[line.start..line.end].find_where(token => token.key != "#") else line.size())
}

// As in a table's |---|---|, or the ===== under a heading.
pub fn is_rule(line: [Token]) -> Bool {
  line.size > 2 and line.all(token => token.key is "-" | "=" | "|" | ":")
}

// A line of this many bytes has probably been wrapped at the margin.
const full_line_bytes = 60

// Whether the line's last words are carried on by the next line. If it `is_set_as_heading`, only
// the words can show that, and not its length or its capitals.
pub fn runs_on(tokens: [Token], line: Span, is_set_as_heading: Bool = false) -> Bool {
  next = tokens.get(line.end) else return false
  if follows_blank_line(tokens, line.end) or next.kind == :mark or next.starts_entry() {
    return false
  }

  last = tokens[line.end - 1]
  if next.shape == :number {
    return last.is_lower_word() and labels.noun_of(last.key) is not none
  }

  if next.is_lower_word() { return labels.read_label(tokens, line.end) is none }
  if last.is_lower_word() and english.minor_words.has(last.key) { return true }
  if is_set_as_heading { return false }

  // A cover page or a schedule's title may be all that's on its page.
  first = tokens[line.start]
  if next.starts_page and first.shape != :number and not english.common_words.has(first.key) {
    return false
  }

  if last.end - first.start >= full_line_bytes
      and not english.common_words.has(next.key)
      and labels.noun_of(next.key) is none {
    return true
  }

  last.shape == :upper
    and next.shape == :upper
    and labels.noun_of(next.key) is none
    and tokens.get(line.end + 1)?.shape is not some(:lower | :capital)
}
