// Finds a schedule that has no number. Its heading is only "Schedule", which could as well head a
// timetable in one of the agreement's clauses.
import ./headings
import ./labels { Label }
import ./lines { after_hashes, lines_of }
import ./numbering
import ./paragraphs { Paragraph }
import ./tokens { Span, Token }

// Returns the label that a line is, if it's such a heading.
fn read_heading(tokens: [Token], all: [Paragraph], line: Span) -> Label? {
  start = after_hashes(tokens, line)
  label = try labels.read_sole_schedule(tokens[..line.end], start)
  is_heading = tokens[start].is_capitalized()
    and label.end == line.end
    and headings.is_set_off(tokens, line, paragraphs.starting_at(all, line.start) is not none)
  if is_heading { label } else { none }
}

// Returns where the schedule starts in the agreement's file, which was read as if it had none, and
// its label.
pub fn in_agreement(tokens: [Token], all: [Paragraph]) -> (Int, Label)? {
  lines = lines_of(tokens, 0)
  for at, line in lines {
    label = read_heading(tokens, all, line) else continue
    before = paragraphs.starting_before(all, line.start)
    if before.any(each => each.is_attachment()) { break }
    if numbering.ends_clauses(tokens, all, lines[at..]) { return (line.start, label) }
  }

  none
}

// Returns the same, if the heading is the title of a later file.
pub fn in_own_file(tokens: [Token], all: [Paragraph]) -> (Int, Label)? {
  first = try all.first_where(each => each.label is not none or not each.body.is_empty())
  if first.label?.unit == :schedule { return none }
  for line in lines_of(tokens[..first.body.end], all[0].start) {
    if line.start > first.start { break }
    if read_heading(tokens, all, line) is some(label) { return (line.start, label) }
  }

  none
}
