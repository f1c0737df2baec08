// The ways in which a line may be laid out as a glossary's entry, such as `Fee: money`.
import ./contract { Contract }
import ./english
import ./entry_terms
import ./labels
import ./punctuation
import ./rows
import ./tokens { Span, Token }

pub type Layout =
  | separated  // by a colon or a dash
  | tabbed
  | row     // in a Markdown table
  | apart   // The term is alone in its paragraph.
  | header  // This is a row that only names the columns, and has no terms.

// `span` is the whole line, with any rows that go on from it, or the first line of a meaning that's
// apart.
pub data EntryLine {
  layout: Layout,
  span: Span,
  terms: List<Span>,
  meaning: Int,         // where the meaning begins
  has_separator: Bool,  // whether a mark comes straight before that
}

fn header(line: Span) -> EntryLine {
  EntryLine { layout: :header, span: line, terms: [], meaning: line.end, has_separator: false }
}

fn names_column(cell: [Token]) -> Bool { cell is [only] and only.key is "meaning" | "definition" }

// Whether a token is a colon, or a dash with a space on each side.
fn is_separator(tokens: [Token], at: Int) -> Bool {
  mark = tokens.get(at) else return false
  next = tokens.get(at + 1)
  is_spaced = next?.gap != :nothing
  match mark.key {
    ":" => is_spaced or tokens[at - 1].shape != :number or next?.shape != :number  // unlike 9:30
    else => punctuation.is_dash_or_hyphen(mark.key) and is_spaced and mark.gap != :nothing
  }
}

pub fn is_bullet(tokens: [Token], at: Int) -> Bool {
  tokens[at].kind == :mark and labels.read_label(tokens, at)?.id == ""
}

// Returns what the file has between a token and the one before it.
fn space_before(contract: Contract, at: Int) -> Str {
  contract.file_at(at).source.text[contract.tokens[at - 1].end..contract.tokens[at].start]
}

// Returns the cells of a table's row, if it has two. The bars at its ends may be left out.
fn cells_of(contract: Contract, line: Span) -> (Span, Span)? {
  start = if contract.key(line.start) == "|" { line.start + 1 } else { line.start }
  end = if contract.key(line.end - 1) == "|" { line.end - 1 } else { line.end }
  var bars = List<Int>()
  for at in start..end {
    if contract.key(at) == "|" and not space_before(contract, at).ends_with("\\") { bars.push(at) }
  }

  [bar] = bars else return none
  (Span { start, end: bar }, Span { start: bar + 1, end })
}

fn goes_on_from_row(contract: Contract, line: Span) -> Bool {
  first = contract.tokens[line.start]
  (first.gap == :line or first.starts_page)
    and cells_of(contract, line) is some((term, _))
    and term.is_empty()
}

fn read_row(contract: Contract, lines: [Span]) -> EntryLine? {
  (term, meaning) = try cells_of(contract, lines[0])
  if names_column(contract.tokens[meaning.start..meaning.end]) { return header(lines[0]) }

  head = try entry_terms.read(contract.tokens[..term.end], term.start)
  count =
    1 + (lines[1..].find_where(line => not goes_on_from_row(contract, line)) else (lines.size - 1))
  if head.end < term.end or (meaning.is_empty() and count == 1) { return none }

  span = Span { ..lines[0], end: lines[count - 1].end }
  EntryLine { layout: :row, span, terms: head.terms, meaning: meaning.start, has_separator: true }
}

// Whether a line begins the meaning of a term that's alone above it. Over a page break, that term
// could as well be some of a sentence's words.
fn begins_meaning(contract: Contract, term: Span, line: Span) -> Bool {
  first = contract.tokens[line.start]
  is_apart = if first.starts_page {
    not contract.tokens[term.start..term.end].any(token => token.starts_page)
      and not english.verbs.has(first.key)
      and first.key is not "of" | "and" | "or"
  } else {
    first.gap == :blank_line
  }

  is_apart
    and first.is_lower_word()
    and labels.read_label(contract.tokens[..line.end], line.start) is none
}

fn read_line(contract: Contract, lines: [Span]) -> EntryLine? {
  line = lines[0]
  tokens = contract.tokens[..line.end]
  start = if is_bullet(tokens, line.start) { line.start + 1 } else { line.start }
  tab = rows.first_tab(tokens, Span { ..line, start })
  if tab is some(cell) and names_column(tokens[cell..]) { return header(line) }

  head = try entry_terms.read(tokens[..tab else line.end], start)
  has_separator = is_separator(tokens, head.end)
  meaning = if has_separator { head.end + 1 } else { head.end }
  is_tabbed = tab == head.end or tab == meaning
  if is_tabbed or has_separator {
    layout: Layout = if is_tabbed { :tabbed } else { :separated }
    return EntryLine { layout, span: line, terms: head.terms, meaning, has_separator }
  }

  next = try lines.get(1)
  if head.end < line.end or not begins_meaning(contract, line, next) { return none }
  span = Span { ..line, end: next.end }
  EntryLine { layout: :apart, span, terms: head.terms, meaning, has_separator }
}

// Reads the first of these lines by its layout alone, whatever comes before it. Unless it
// `is_in_ruled_table`, a row has to begin with a bar.
pub fn read(contract: Contract, lines: [Span], is_in_ruled_table: Bool = false) -> EntryLine? {
  is_row = is_in_ruled_table or contract.key(lines[0].start) == "|"
  if is_row and read_row(contract, lines) is some(row) { row } else { read_line(contract, lines) }
}
