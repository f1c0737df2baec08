// Finds a schedule that has no number. Its heading is only "Schedule", which could as well head a
// timetable in one of the agreement's clauses.
import ./labels { Label }
import ./paragraphs { Paragraph, lines_of }
import ./tokens { Span, Token }

fn is_heading(tokens: [Token], all: [Paragraph], line: Span) -> Bool {
  if tokens[line.end - 1].key != "schedule" { return false }
  start = line.start + tokens[line.start..line.end].count(token => token.key == "#")
  tokens[start].is_capitalized()
    and labels.read_sole_schedule(tokens, start)?.end == line.end
    and paragraphs.is_set_off(tokens, line, paragraph_at(all, line.start) is not none)
}

fn paragraphs_before(all: [Paragraph], at: Int) -> [Paragraph] {
  all[..all.partition_point(each => each.start < at)]
}

fn paragraph_at(all: [Paragraph], at: Int) -> read Paragraph? {
  next = try all.get(paragraphs_before(all, at).size)
  if next.start == at { next } else { none }
}

fn numbers_of(label: Label?) -> List<u16>? {
  found = try label
  if found.unit is not :article | :clause { return none }
  labels.numbers_of(found.id) else [try labels.roman_value(found.id)]
}

// Whether the agreement's numbers go on from `last`, before any other schedule. A list that starts
// again from 1 may come to the same numbers, and doesn't count.
fn do_numbers_go_on(tokens: [Token], all: [Paragraph], lines: [Span], last: [u16]) -> Bool {
  var own = List<u16>(), has_clause = false
  for line in lines {
    label = paragraph_at(all, line.start)?.label
    if label?.unit is some(:schedule | :annex) { break }
    if label is some(item) and item.unit == :item and (has_clause or item.list_depth != 1) {
      continue
    }

    // In the agreement, a 1 with no stop was no label, and a 1. after a colon was an item.
    clause = numbers_of(label)
    numbers =
      (clause else numbers_of(labels.read_label(tokens[..line.end], line.start))) else continue
    goes_on = if own.is_empty() {
      numbers[..] > last and not labels.is_next(own, numbers)
    } else {
      is_deeper = numbers.size > own.size and numbers[0] != own[0]
      labels.is_next(last, numbers) and (is_deeper or not labels.is_next(own, numbers))
    }

    if clause is not none and goes_on { return true }
    if clause is not none { has_clause = true }
    if clause is not none or labels.is_next(own, numbers) { own = numbers }
  }

  false
}

// Returns where the schedule starts in the agreement's file, which was read as if it had none.
pub fn in_agreement(tokens: [Token], all: [Paragraph]) -> Int? {
  first_clause = try all.find_where(each => numbers_of(each.label) is not none)
  lines = lines_of(tokens, all[first_clause].start)
  for at, line in lines {
    if not is_heading(tokens, all, line) { continue }
    before = paragraphs_before(all, line.start)
    if before.any(each => each.label?.unit is some(:schedule | :annex)) { break }

    // A table of contents has no text, and a number that's alone on its line awaits its title.
    has_text = before[first_clause..].any(each => not each.body.is_empty())
    clause = try before.last_where(each => numbers_of(each.label) is not none)
    if has_text
        and clause.label?.end != line.start
        and not do_numbers_go_on(tokens, all, lines[at + 1..], try numbers_of(clause.label)) {
      return line.start
    }
  }

  none
}

// Returns where the heading is, if it's the title of a later file.
pub fn in_own_file(tokens: [Token], all: [Paragraph]) -> Int? {
  first = try all.first_where(each => each.label is not none or not each.body.is_empty())
  if first.label?.unit == :schedule { return none }
  lines_of(tokens[..first.body.end], all[0].start)
    .first_where(line => line.start <= first.start and is_heading(tokens, all, line))?.start
}
