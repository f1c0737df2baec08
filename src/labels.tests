import ./tokens { scan }

fn label(line: Str) -> Text {
  found = read_label(scan(line), 0) else return "none"
  "{found.unit.name} {found.id}"
}

test "labels of each kind" {
  expect label("7. Fees") == "clause 7" and label("7.2.1 pay") == "clause 7.2.1"
  expect label("Section 4.01. Fees") == "clause 4.01" and label("ARTICLE IV") == "article iv"
  expect label("Schedule 2: Fees") == "schedule 2" and label("Exhibit A-1") == "schedule a-1"
  expect label("Schedule Two") == "schedule 2" and label("Part one of it") == "none"
  expect label("Annex B") == "annex b" and label("Part 1 – Fees") == "part 1"
  expect label("(iv) x") == "item iv" and label("b) x") == "item b" and label("c. x") == "item c"
  expect label("(aa) x") == "item aa" and label("(12) x") == "item 12" and label("• x") == "item "
}

test "quantities and words aren't labels" {
  expect label(each("99.5% of", "30-day", "1st May", "(UK) x", "Schedule of Fees", "A fee", ""))
    == "none"
}

test "which clause may come next" {
  expect is_next([7, 2], [7, 2, 1]) and is_next([7, 2], [7, 3]) and is_next([7, 2], [8])
  expect is_next([], [1]) and is_next([7, 2], [8, 1])
  expect not is_next([7, 2], [7, 2]) and not is_next([7, 2], [7]) and not is_next([7, 2], [9])
  expect not is_next([7, 2], [8, 2])
}
