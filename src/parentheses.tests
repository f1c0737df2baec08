// Compares `(Term)` with `(the Term)` where a pointer leads, and checks that it's left alone
// elsewhere.
import ./drafting { Term }
import ./helpers { audit_of, summary_of, words_at }

fn summary_in(text: Str) -> List<Text> {
  found = audit_of([text])
  summary_of(found, each => words_at(found, each.meaning))
}

// The words on each side of a parenthesis.
table Setting | before: Str                         | after: Str {
  words       | "It lasts three years"              | "."
  date        | "It starts on 1 May 2026"           | " at noon."
  sum         | "We pay, subject to clause 9, £500" | "."
  name        | "We shall hire Acme"                | " Monday to Friday."
  term        | "We shall pay each Party a Service" | ", and more."
}

// The places that a pointer may name, and the label that each has in the contract.
table Slot | name: Str                | label: Str {
  first    | "clause 2.1"             | "2.1"
  second   | "clause 2.2"             | "2.2"
  item     | "clause 3"               | "3.1 It is agreed that:\n(a)"
  schedule | "Schedule 1"             | "Schedule 1\n1."
  annex    | "paragraph 1 of Annex A" | "Schedule 2\nIt is.\n\nAnnex A\n1."
}

// Each slot has one parenthesis.
data Naming { term: Term, is_plural: Bool, setting: Setting, is_pointed_at: Bool }

// `article` goes in each parenthesis that a pointer leads to.
fn contract_with(namings: [Naming], article: Str) -> Text {
  var pointers = "1. It is agreed.\n", clauses = ""
  for at, naming in namings {
    slot = Slot.all[at]
    var words = "{if naming.is_plural { naming.term.plural } else { naming.term.singular }}"
    if naming.is_pointed_at {
      pointers += "\"{naming.term.singular}\" has the meaning given in {slot.name}.\n"
      words = article + words
    }

    clauses += "\n{slot.label} {naming.setting.before} ({words}){naming.setting.after}\n"
  }

  pointers + clauses
}

test "where a pointer leads, a parenthesis is read as it would be with an article" (
  namings: [Naming; 5],
) {
  expect summary_in(contract_with(namings, "")) == summary_in(contract_with(namings, "the "))
}

test "a pointer finds its parenthesis, whatever others there are" {
  term = each(Term.service, :credit, :event)
  (setting, slot) = (each(Setting.all), each(Slot.all))
  namings =
    Slot.all.map(it => Naming { term, is_plural: false, setting, is_pointed_at: it == slot })
  found = audit_of([contract_with(namings, "")])
  expect found.referrals.targets[0].map(id => found.definition(id).form) == [:unquoted]
}

fn terms_with_lines(text: Str) -> List<Text> {
  found = audit_of([text])
  found.terms.definitions.map(each => words_at(found, each.term))
}

const pointer = "1. \"Late Fee\" has the meaning given in clause 2.\n"

test "a pointer finds a term in bold or in a passage in full capitals" {
  sentence = each("We pay a sum (**Late Levy**).", "WE SHALL PAY NO MORE THAN THIS (LATE LEVY).")
  expect audit_of(["{pointer.replace("Fee", "Levy")}2. {sentence}"]).referrals.targets == [[1], []]
}

test "a reference's title defines nothing, even where a pointer leads" {
  reference = each(
    "clause 5",
    "clause 5.1(a)(ii)",
    "sub-clause 5.1",
    "paragraph (b)",
    "clauses 4 and 5",
    "clauses 3 (Work), 4 (Tax, Duty) and 5",
    "Schedule No. 1",
    "Schedule One",
    "Part B of Exhibit A-1",
    "Article IV",
    `Exhibit "A"`,
    "§ 5",
    "clause 5 above",
    "Section 5 of this Agreement",
    "the Schedule",
    "the First Schedule",
  )
  found = audit_of(["{pointer}2. We pay under {reference} (Late Fee)."])
  expect found.terms.definitions.size == 1 and found.referrals.dead_ends.size == 1
}

test "a sum after a reference is no clause's number, so its parenthesis is no title" {
  found = audit_of([`"Fee" means x. We pay, subject to clause 9, £500 (Fee).`])
  expect found.mentions.uses.size == 1
}

test "a parenthesis is no definition for a pointer to another place or term" {
  rest = each(
    "2. It is.\n3. We pay a sum (Late Fee).",
    "2. It is.\n\nSchedule 1\n2. We pay a sum (Late Fee).",
    "2. We pay 500 (Fee) and 600 (Late Fee Cap).",
    "2. We pay the interest (Late Fee's).",
  )
  expect terms_with_lines(pointer + rest) == ["a:1 Late Fee"]

  place = each("this Agreement", "clause 2 of the Lease")
  expect terms_with_lines("1. \"Fee\" has the meaning in {place}.\n2. We pay a sum (Fee).")
    == ["a:1 Fee"]
}

test "where a pointer leads, a parenthesis is still a use if the term has a full definition" {
  expect terms_with_lines("{pointer}2. We pay a sum (Late Fee).\n\"Late Fee\" means x.")
    == ["a:1 Late Fee", "a:3 Late Fee"]
  expect terms_with_lines("{pointer}2. We pay a sum (Late Fee).\nYou keep it (Late Fee).")
    == ["a:1 Late Fee", "a:2 Late Fee"]
}

test "a schedule's pointer names the agreement's clause only if its own has no such definition" {
  text = "1. We pay 500 (Fee).\n\nSchedule 1\n1. _\n2. \"Fee\" has the meaning in clause 1."
  expect terms_with_lines(text.replace("_", "It is.")) == ["a:1 Fee", "a:5 Fee"]
  expect terms_with_lines(text.replace("_", each(`"Fee" means x.`, "We pay 600 (Fee).")))
    == ["a:4 Fee", "a:5 Fee"]
}
