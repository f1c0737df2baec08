// Moves an annex away from its schedule, which mustn't change what's found.
import ./audit { Audit }
import ./citations
import ./clause
import ./drafting { Step, write }
import ./helpers { audit_of, contract_of }
import ./tokens { Span }

// A position that doesn't depend on where its schedule or annex is placed.
fn position(found: Audit, span: Span) -> Text {
  part = found.contract.part(found.contract.part_at(span.start))
  "{part.name} + {span.start - part.span.start}"
}

// Of duplicates, the first in the files governs, so a use is known only by its definition's scope.
fn links_in(texts: [Text]) -> List<Text> {
  found = audit_of(texts)
  scopes = found.terms.definitions.map(each => citations.scope(found.contract, each))
  var links = found.mentions.uses.map(use => "{position(found, use.span)} {scopes[use.definition]}")
    + found.mentions.undefined.map(each => "{position(found, each.span)} is undefined")
  for id, definition in found.terms.definitions {
    links.push("{position(found, definition.term)} applies {scopes[id]}")
    if definition.form != :pointer { continue }
    for target in found.referrals.targets[id] {
      links.push(
        "{position(found, definition.term)} > {position(found, found.definition(target).term)}"
      )
    }
  }

  links.sorted()
}

// `one` is the annex's schedule, and `two` is another.
fn expect_same_anywhere(main: Str, one: Str, annex: Str, two: Str) {
  inside = links_in(["{main}\n\n{one}\n\n{annex}\n\n{two}"])
  expect links_in(["{main}\n\n{one}\n\n{two}\n\n{annex}"]) == inside
  expect links_in(["{main}\n\n{one}\n\n{two}", annex]) == inside
  expect links_in(["{main}\n\n{annex}", one, two]) == inside
  expect links_in([main, "{two}\n\n{annex}", one]) == inside
  expect links_in([main, "{annex}\n\n{one}", two]) == inside
}

type Steps = List<Step> where it.size <= 8

test "an annex has the same scopes and links wherever it's placed" (
  drawn: [Steps; 5],
  is_glossary: Bool,
) {
  title = if is_glossary { " - Glossary" } else { "" }
  texts = drawn.map(
    steps => write(steps.filter(step => step is not :next_schedule(_, _))).texts().join("")
  )
  expect_same_anywhere(
    texts[0],
    "Schedule 1\n{texts[1]}",
    "Annex A to Schedule 1{title}\n{texts[2]}",
    "Schedule 2\n{texts[3]}\n\nAnnex A to Schedule 2\n{texts[4]}",
  )
}

test "a reference to a schedule takes in its annexes, and no other's" {
  place = each(
    "Schedule 1",
    "Schedule 3",
    "Schedules 1 to 2",
    "Schedules 2 to 3",
    "Annex B to Schedule 1",
    "Annex B to Schedule 3",
    "Annexes A to B of Schedule 1",
    "paragraph 1 of Annex B",
  )
  main = "1. In {place}, \"Fee\" means x.\n2. \"Tax\" has the meaning in {place}."
  (one, two) =
    ("Schedule 1\nPay Fees.\nAnnex A\nPay Fees.", "Schedule 2\nPay Fees.\nSchedule 3\nPay Fees.")
  annex = "Annex B to Schedule 1\n1. \"Tax\" means:\n(a) the Fees."
  later = "Annex C\nPay Fees."
  inside = links_in([[main[..], one, annex, two, later].join("\n\n")])
  expect links_in([[main[..], one, two, annex, later].join("\n\n")]) == inside
  expect links_in([main, one, "{two}\n\n{later}", annex]) == inside
}

test "an annex's heading may name its schedule in many ways" {
  (schedule, heading, name) = each(
    ("Schedule 1", "ANNEX A TO SCHEDULE 1\nPRICES", "Schedule 1, Annex A"),
    ("Schedule 1", "ANNEX A\nTO SCHEDULE 1", "Schedule 1, Annex A"),
    ("Schedule 1", "## Appendix 2 to Schedule 1: Prices", "Schedule 1, Appendix 2"),
    ("Schedule 1", "Annex A to Schedule 1 - Prices payable", "Schedule 1, Annex A"),
    ("Schedule 1", "Annex A (Prices) to Schedule 1 (Fees)", "Schedule 1, Annex A"),
    ("Schedule 1", "Annex A (to Schedule 1)", "Schedule 1, Annex A"),
    ("Schedule 1", "Annex A to Part 2 of Schedule No. 1", "Schedule 1, Annex A"),
    ("Schedule 1", "Annex A to the First Schedule", "Schedule 1, Annex A"),
    ("Schedule 1", "Annex A to Schedule 1 to this Agreement", "Schedule 1, Annex A"),
    ("Schedule 1", "Appendix to Schedule 1", "Schedule 1, the Appendix"),
    ("Exhibit B", `Attachment 1 to Exhibit "B"`, "Exhibit B, Attachment 1"),
    ("THE SCHEDULE", "Annex A to the Schedule", "the Schedule, Annex A"),
  )
  text = "1. It is.\n\n{schedule}\n\nIt is.\n\nSchedule 2\n\nIt is."
  annex = "{heading}\n\nIt is."
  for read in [contract_of([text, annex]), contract_of(["{text}\n{annex}"])] {
    expect read.part(read.part_at(read.tokens.size - 1)).name == name
    expect citations.words(read, clause.find(read, "Schedule 2").span) == "Schedule 2 It is."
  }
}

fn last_part(texts: [Text]) -> Text {
  read = contract_of(texts)
  read.part(read.part_at(read.files[0].span.end - 1)).name
}

test "a sentence about an annex, or an entry in a list, starts none" {
  words = each(
    "Annex A to Schedule 1 sets out the Fees.",
    "Annex A to Schedule 1\nsets out the Fees.",
    "They are in\nAnnex A to Schedule 1.",
    "These are attached:\nAnnex A to Schedule 1",
    "Annex A to Schedule 1",
    "Annex A",
  )
  text = "1. It is.\n\n{words}\n\n2. It is."
  expect last_part([text, "Schedule 1\nIt is.", "Annex A to Schedule 1\nIt is."]) == "clause 2"
}

test "the text around an annex to another schedule stays where it is" {
  two = "1. It is.\nSchedule 1\nIt is.\nSchedule 2\nIt is.\n\nANNEX A TO SCHEDULE"
  expect last_part(["{two} 1\nIt is.\n\nSchedule 2 (Continued)\n\nIt is."]) == "Schedule 2"
  expect last_part(["{two} 1\nIt is.\n\nAnnex A (Continued)\n\nIt is."]) == "Schedule 1, Annex A"
  expect last_part(["{two} 9\nIt is."]) == "Schedule 2, Annex A"
  expect last_part([
    "1. It is.\n\nAnnex A\n\nIt is.",
    "Schedule 1\nIt is.",
    "Annex A to Schedule 1\nIt is.",
  ]) == "Annex A"
}
