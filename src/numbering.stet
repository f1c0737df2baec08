// Whether the agreement's clauses are numbered on past what looks like a schedule's heading. If
// they are, it starts no schedule.
//
// Headings with labels are in doubt only where they may be a list of the schedules, so `after_list`
// looks at just the next paragraph. One with no number may head a timetable that has numbers of its
// own, so `ends_clauses` looks as far as the next schedule.
import ./labels { Label }
import ./paragraphs { Paragraph }
import ./tokens { Span, Token }

pub type Sequence = goes_on | starts_again | unclear

fn clause_numbers(paragraph: Paragraph) -> List<u16>? {
  label = try paragraph.label
  if label.unit == :clause { labels.numbers_of(label.id) } else { none }
}

// Says how the clauses are numbered after the row of schedule headings at `at`. It's unclear if the
// clause before them has no text, as in a table of contents.
pub fn after_list(all: [Paragraph], at: Int) -> Sequence {
  before = all[..at].find_last_where(each => clause_numbers(each) is not none) else return :unclear
  if all[before..at].all(each => each.body.is_empty()) { return :unclear }

  below = all[at..].first_where(each => not each.is_attachment()) else return :unclear
  next = clause_numbers(below) else return :unclear
  if next.all(number => number == 1) { return :starts_again }

  is_next = clause_numbers(all[before]) is some(last) and labels.is_next(last, next)
  if is_next { :goes_on } else { :unclear }
}

// Returns the numbers of a clause or an article.
fn numbers_of(label: Label?) -> List<u16>? {
  found = try label
  if found.unit is not :article | :clause { return none }
  labels.numbers_of(found.id) else [try labels.roman_value(found.id)]
}

pub fn has_numbers(paragraph: Paragraph) -> Bool { numbers_of(paragraph.label) is not none }

// Whether the agreement's numbers go on from `last`, before any other schedule. A list that starts
// again from 1 may come to the same numbers, and doesn't count.
fn is_resumed(tokens: [Token], all: [Paragraph], lines: [Span], last: [u16]) -> Bool {
  var own = List<u16>(), has_clause = false
  for line in lines {
    label = paragraphs.starting_at(all, line.start)?.label
    if label is some(next) and next.unit.is_attachment() { break }
    if label is some(item) and item.unit == :item and (has_clause or item.list_depth != 1) {
      continue
    }

    // In the agreement, a 1 with no stop was no label, and a 1. after a colon was an item.
    clause = numbers_of(label)
    numbers =
      (clause else numbers_of(labels.read_label(tokens[..line.end], line.start))) else continue
    goes_on = if own.is_empty() {
      numbers[..] > last and not labels.is_next(own, numbers)
    } else {
      is_deeper = numbers.size > own.size and numbers[0] != own[0]
      labels.is_next(last, numbers) and (is_deeper or not labels.is_next(own, numbers))
    }

    if clause is not none and goes_on { return true }
    if clause is not none { has_clause = true }
    if clause is not none or labels.is_next(own, numbers) { own = numbers }
  }

  false
}

// Whether the first of these lines follows numbered clauses, and their numbers don't go on after
// it.
pub fn ends_clauses(tokens: [Token], all: [Paragraph], lines: [Span]) -> Bool {
  before = paragraphs.starting_before(all, lines[0].start)
  first = before.find_where(has_numbers) else return false
  last = before.last_where(has_numbers)?.label

  // A table of contents has no text, and a number that's alone on its line awaits its title.
  before[first..].any(each => not each.body.is_empty())
    and last?.end != lines[0].start
    and numbers_of(last) is some(numbers)
    and not is_resumed(tokens, all, lines[1..], numbers)
}
