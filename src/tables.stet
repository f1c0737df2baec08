// Where a table begins and ends. rows.stet says what a row is.
//
// Plain text doesn't mark a table's end, so how far one is taken to go depends on what's at stake.
// - `row_starts` is for capitals, which start the rows of any table. So it needs no colon, but it
//   takes only sure rows and their neighbors. It goes on over wrapped lines.
// - `Tracker` keeps a meaning's rows from being read as headings. It runs before any meaning is
//   known, so it follows each table below a colon, as far as a paragraph that isn't only a row.
// - `is_next_row`, `is_cut_short` and `goes_on_past_stop` keep a table in its meaning, where a
//   paragraph or a sentence ends. Only a new table with bars is left out.
// - `headers` parts the tables that are in one meaning. It's as `is_next_row`, but a colon starts
//   another too.
// - `of_one_kind` is for a glossary, where the next entry may itself look like a row. So it's the
//   only one that stops at a row of another kind.
// - `is_ruled` lets an entry's row do without the bars at its ends. That's Markdown's own rule, so
//   it needs Markdown's line of dashes, and ends at any blank line.
import ./english
import ./entry_layouts
import ./lines { is_rule, line_at, lines_of }
import ./page_tops
import ./paragraphs { Paragraph }
import ./punctuation { follows_colon }
import ./rows { is_row }
import ./tokens { Span, Token }

// Whether the line that starts here could be the rest of the one above.
fn is_wrapped(text: [Token], start: Int) -> Bool {
  text[start].gap == :line and not punctuation.is_finished(text, start)
}

// Whether these lines come to a row after nothing but wrapped ones.
fn leads_to_row(text: [Token], lines: [Span]) -> Bool {
  for line in lines {
    if rows.is_sure_row(text[line.start..line.end]) {
      return not page_tops.follows_blank_line(text, line.start)
    }

    if not is_wrapped(text, line.start) { break }
  }

  false
}

// Returns where the rows of a file's tables and price lists start. A line that has a price and no
// other row near it is wrapped prose.
pub fn row_starts(source: Str, text: [Token]) -> List<Int> {
  lines = lines_of(text, 0)
  var starts = List<Int>()
  var latest: [Token] = []  // The latest sure row, if only partial ones have come since.
  var follows_row = false   // Whether only wrapped lines have come since a sure row.
  for at, line in lines {
    words = text[line.start..line.end]
    is_sure = rows.is_sure_row(words)
    follows_link = text.get(line.start - 1) is some(last)
      and last.is_lower_word()
      and english.minor_words.has(last.key)
    is_new_row = if is_sure {
      follows_row
        or (not follows_link and (rows.has_cells(words) or leads_to_row(text, lines[at + 1..])))
    } else {
      not follows_link and rows.is_partial_row(source, latest, words)
    }

    if is_new_row { starts.push(line.start) }
    if is_sure { latest = words } else if not is_new_row { latest = [] }
    follows_row = is_sure or (follows_row and is_wrapped(text, line.start))
  }

  starts
}

// Follows a table that's below a colon, as a file's lines are grouped into paragraphs.
pub type Tracker { pub readonly is_open: Bool }

pub fn Tracker.new() -> Tracker { Tracker { is_open: false } }

// Notes a line that's more of the paragraph above. It may be a wrapped row, and so ends no table.
pub fn Tracker.add_line(edit self, text: [Token], line: Span) {
  if follows_colon(text, line.start) and is_row(text[line.start..line.end]) { @is_open = true }
}

// Notes a paragraph that has only its first line so far. A heading's colon opens no table.
pub fn Tracker.add_paragraph(edit self, text: [Token], new: Paragraph, follows_text: Bool) {
  @is_open = (@is_open or (follows_text and follows_colon(text, new.start)))
    and new.body.start == new.start
    and is_row(text[new.start..new.body.end])
}

// A page may end anywhere in a table, so the blank lines at a page break don't count.
fn is_set_apart(first: Token) -> Bool { first.gap == :blank_line and not first.starts_page }

// Rows with tabs or prices may have blank lines between them, but Markdown's rows may not.
fn is_after_table(line: [Token]) -> Bool {
  is_set_apart(line[0]) and (line[0].key == "|" or not is_row(line))
}

// Whether two paragraphs are rows of one table.
pub fn is_next_row(above: [Token], next: [Token]) -> Bool {
  is_row(above) and is_row(next) and not is_after_table(next)
}

// Whether a paragraph's last line is a row that a rule or a blank line has parted from the next.
pub fn is_cut_short(text: [Token], last: Span) -> Bool {
  is_row(text[last.start..last.end])
    and last.end < text.size
    and is_row(line_at(text, last.end))
    and (follows_colon(text, last.start) or text[last.start].gap == :blank_line)
}

// Whether these words have a table below a colon, and end with a stop that's inside a row or
// between two.
pub fn goes_on_past_stop(text: [Token], words: Span) -> Bool {
  (any at in words.start..words.end { text[at].starts_row and follows_colon(text, at) })
    and [words.end - 1, words.end].all(
      at => text[words.start..=at].last_where(token => token.starts_line())?.starts_row == true
    )
}

// Returns the first row of each table in these words, if it could be a header and others follow.
pub fn headers(text: [Token], words: Span) -> List<Span> {
  var found = List<Span>(), table = List<Span>()
  for line in lines_of(text[..words.end], words.start) {
    row = text[line.start..line.end]
    if is_rule(row) { continue }
    if is_after_table(row) or rows.leads_into_table(row) { table.clear() }
    if rows.leads_into_table(row) or not is_row(row) { continue }

    if table is [first] and rows.may_be_header(text[first.start..first.end]) { found.push(first) }
    table.push(line)
  }

  found
}

// Whether a line could be in a table. Without bars, it may be the rest of a wrapped row.
fn fits(kind: rows.Kind, line: [Token], is_entry: Bool) -> Bool {
  if is_rule(line) { return true }
  if rows.leads_into_table(line) or entry_layouts.is_bullet(line, 0) { return false }

  is_straight_below = line[0].gap == :line or line[0].starts_page
  rows.kind_of(line) == kind
    or (kind != :bars and is_straight_below and (is_row(line) or not is_entry))
}

// Returns the table that these lines begin with.
pub fn of_one_kind(text: [Token], lines: [Span], entry_starts: Set<Int>) -> Span? {
  first = try lines.first()
  kind = try rows.kind_of(text[first.start..first.end])
  count = lines.find_where(
    line => not fits(kind, text[line.start..line.end], entry_starts.has(line.start))
  ) else lines.size
  Span { ..first, end: (try lines[..count].last()).end }
}

// Whether the first of these lines is in a table that has a rule such as ---|---, given whether the
// line above `was_ruled`.
pub fn is_ruled(text: [Token], lines: [Span], was_ruled: Bool) -> Bool {
  if was_ruled and not is_set_apart(text[lines[0].start]) { return true }

  next = lines.get(1) else return false
  below = text[next.start..next.end]
  is_rule(below) and rows.kind_of(below) == :bars
}
