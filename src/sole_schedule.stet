// Finds a schedule that has no number. Its heading is only "Schedule", which could as well head a
// timetable in one of the agreement's clauses.
import ./headings
import ./labels { Label }
import ./lines { after_hashes, lines_of }
import ./paragraphs { Paragraph }
import ./tokens { Span, Token }

// Returns the label that a line is, if it's such a heading.
fn read_heading(tokens: [Token], all: [Paragraph], line: Span) -> Label? {
  start = after_hashes(tokens, line)
  label = try labels.read_sole_schedule(tokens[..line.end], start)
  is_heading = tokens[start].is_capitalized()
    and label.end == line.end
    and headings.is_set_off(tokens, line, paragraphs.starting_at(all, line.start) is not none)
  if is_heading { label } else { none }
}

pub fn numbers_of(label: Label?) -> List<u16>? {
  found = try label
  if found.unit is not :article | :clause { return none }
  labels.numbers_of(found.id) else [try labels.roman_value(found.id)]
}

// Whether the agreement's numbers go on from `last`, before any other schedule. A list that starts
// again from 1 may come to the same numbers, and doesn't count.
fn do_numbers_go_on(tokens: [Token], all: [Paragraph], lines: [Span], last: [u16]) -> Bool {
  var own = List<u16>(), has_clause = false
  for line in lines {
    label = paragraphs.starting_at(all, line.start)?.label
    if label is some(next) and next.unit.is_attachment() { break }
    if label is some(item) and item.unit == :item and (has_clause or item.list_depth != 1) {
      continue
    }

    // In the agreement, a 1 with no stop was no label, and a 1. after a colon was an item.
    clause = numbers_of(label)
    numbers =
      (clause else numbers_of(labels.read_label(tokens[..line.end], line.start))) else continue
    goes_on = if own.is_empty() {
      numbers[..] > last and not labels.is_next(own, numbers)
    } else {
      is_deeper = numbers.size > own.size and numbers[0] != own[0]
      labels.is_next(last, numbers) and (is_deeper or not labels.is_next(own, numbers))
    }

    if clause is not none and goes_on { return true }
    if clause is not none { has_clause = true }
    if clause is not none or labels.is_next(own, numbers) { own = numbers }
  }

  false
}

// Whether the first of these lines follows numbered clauses, and their numbers don't go on after
// it.
pub fn ends_clauses(tokens: [Token], all: [Paragraph], lines: [Span]) -> Bool {
  before = paragraphs.starting_before(all, lines[0].start)
  first = before.find_where(each => numbers_of(each.label) is not none) else return false
  last = before.last_where(each => numbers_of(each.label) is not none)?.label

  // A table of contents has no text, and a number that's alone on its line awaits its title.
  before[first..].any(each => not each.body.is_empty())
    and last?.end != lines[0].start
    and numbers_of(last) is some(numbers)
    and not do_numbers_go_on(tokens, all, lines[1..], numbers)
}

// Returns where the schedule starts in the agreement's file, which was read as if it had none, and
// its label.
pub fn in_agreement(tokens: [Token], all: [Paragraph]) -> (Int, Label)? {
  lines = lines_of(tokens, 0)
  for at, line in lines {
    label = read_heading(tokens, all, line) else continue
    before = paragraphs.starting_before(all, line.start)
    if before.any(each => each.is_attachment()) { break }
    if ends_clauses(tokens, all, lines[at..]) { return (line.start, label) }
  }

  none
}

// Returns the same, if the heading is the title of a later file.
pub fn in_own_file(tokens: [Token], all: [Paragraph]) -> (Int, Label)? {
  first = try all.first_where(each => each.label is not none or not each.body.is_empty())
  if first.label?.unit == :schedule { return none }
  for line in lines_of(tokens[..first.body.end], all[0].start) {
    if line.start > first.start { break }
    if read_heading(tokens, all, line) is some(label) { return (line.start, label) }
  }

  none
}
