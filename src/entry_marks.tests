// Compares a generated glossary with the same definitions written as `"Term": …` in a clause that's
// no glossary, which is read with no help from the modules for entries.
import ./audit { Audit }
import ./citations
import ./helpers { audit_of, summary_of }

table Head | plain: Str           | quoted: Str {
  fee      | "Fee"                | `"Fee"`
  fees     | `"Fees"`             | `"Fees"`
  service  | "Service"            | `"Service"`
  credit   | "Service Credit"     | `"Service Credit"`
  event    | "Event of Default"   | `"Event of Default"`
  tier     | "Tier 2 Service"     | `"Tier 2 Service"`
  order    | "Order Form (OF)"    | `"Order Form" ("OF")`
  series   | "Levy, Toll and Fee" | `"Levy", "Toll" and "Fee"`
  choice   | "Party or Parties"   | `"Party" or "Parties"`
}

// Each begins in lower case and fits on a line, so it can have any layout.
table Meaning | text: Str {
  words       | "money"
  terms       | "the Fees, less any Service Credits"
  service     | "an Event of Default in a Tier 2 Service"
  undefined   | "a Late Sum under an Order Form"
  verb        | "means a Party's Toll"
  later_verb  | "the Levy as defined in clause 2"
  pointer     | "has the meaning in Schedule 1"
  dead_end    | "as defined in clause 9"
  local       | "in this clause, a Service"
  forms       | `work, and "Serviced" shall be construed accordingly`
  aside       | `a paper (the "Note") on the Fee`
  sentences   | "rent. It excludes the Levy. Nobody pays a Toll"
}

// A statement is another definition, mixed in with the entries.
type Setting = colon | dash | bold | bullet | tab | row | apart | statement

table LeadIn | text: Str {
  nothing    | "It is agreed."
  clause     | "In this clause:"
  agreement  | "In this Agreement:"
}

// How a meaning ends if a bullet comes next. Otherwise it has a stop.
table Ending   | text: Str {
  stop         | "."
  nothing      | ""
  comma        | ","
  semicolon_or | "; or"
  link         | " and"
  name         | " from Acme Limited"
  number       | " up to 100"
  bracket      | " (if any)"
}

data Row {
  head: Head,
  meaning: Meaning,
  ending: Ending,
  setting: Setting,
  has_list: Bool,
  ends_page: Bool,
}

type Rows = List<Row> where it.size <= 6

data Section { lead_in: LeadIn, rows: Rows }

// Both ways to write a row take the same lines. A form feed keeps a blank one from ending a
// paragraph.
fn Row.text(self, is_quoted: Bool, precedes_bullet: Bool) -> Text {
  list = if @has_list and @setting != :row { ":\n(a) tax; and\n(b) Fees" } else { "" }
  ending: Ending = if precedes_bullet { @ending } else { :stop }
  meaning = "{@meaning.text}{list}{ending.text}"
  (plain, quoted) = (@head.plain, @head.quoted)
  (entry, reference) = match @setting {
    :colon => ("{plain}: {meaning}", "{quoted}: {meaning}")
    :dash => ("{plain} – {meaning}", "{quoted}: {meaning}")
    :bold => ("**{plain}:** {meaning}", "{quoted}: {meaning}")
    :bullet => ("- {plain}: {meaning}", "- {quoted}: {meaning}")
    :tab => ("{plain}\t{meaning}", "{quoted}: {meaning}")
    :row => ("| {plain} | {meaning} |\n", "| {quoted}: {meaning} |\n")
    :apart => ("\n{plain}\n\n{meaning}", "\n{quoted}:\n\u{c}\n{meaning}")
    :statement => ("{quoted} means {meaning}", "{quoted} means {meaning}")
  }

  (if is_quoted { reference } else { entry }) + if @ends_page { "\n\n7\n\u{c}" } else { "\n" }
}

fn audit_of_sections(sections: [Section], title: Str, is_quoted: Bool) -> Audit {
  texts = sections.map(section => {
    var rows = ""
    for at, row in section.rows {
      // Only in a glossary does a meaning end with its row. Elsewhere a bullet would be its list.
      if row.setting == :bullet and section.rows.get(at - 1)?.setting == :row {
        rows += "It goes on.\n"
      }

      rows += row.text(is_quoted, precedes_bullet: section.rows.get(at + 1)?.setting == :bullet)
    }

    "1. {title}\n1.1 {section.lead_in.text}\n{rows}\n2. Duties\n"
      + "2.1 Each Party pays Fees and a Service Credit on an OF, once Serviced."
  })

  audit_of([texts[0], "Schedule 1\n{texts[1]}"])
}

// The two ways to write a passage have the same words, but not the same marks.
fn summary_without_marks(found: Audit) -> List<Text> {
  summary_of(found, each => {
    passage = found.contract.tokens[each.passage.start..each.passage.end]
    words = passage.filter(token => token.kind == :word).map(word => "{word.key}").join(" ")
    "{citations.location(found.contract, each.passage)} {words}, {each.meaning.size()} long"
  })
}

test "an entry is read as it would be with its term in quotation marks" (sections: [Section; 2]) {
  expect summary_without_marks(audit_of_sections(sections, "Definitions", is_quoted: false))
    == summary_without_marks(audit_of_sections(sections, "Words", is_quoted: true))
}

test "no layout defines an unquoted term outside a glossary" (sections: [Section; 2]) {
  found = audit_of_sections(sections, "Words", is_quoted: false)
  expect not found.contract.tokens.any(token => token.is_supplied() or token.starts_entry())
  for definition in found.terms.definitions {
    head = found.contract.tokens[definition.head.start..definition.head.end]
    expect head.any(token => token.is_quotation_mark() or token.key is "(" | "means" | "meaning")
  }
}

test "the marks that entries are given leave every word of the file as it was" (
  sections: [Section; 2],
) {
  marked = audit_of_sections(sections, "Definitions", is_quoted: false).contract
  for file in marked.files {
    written = marked.tokens[file.span.start..file.span.end].filter(token => not token.is_supplied())
    expect written.map(token => (token.start, token.end))
      == tokens.scan(file.source.text).map(token => (token.start, token.end))
  }
}
