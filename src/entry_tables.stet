// Tells a meaning's own table from a table of entries. Their rows look alike, so each table below a
// colon is first read as text, to see whether a meaning takes it in.
import ./contract { Contract }
import ./definitions { Definition }
import ./entry_layouts { EntryLine }
import ./entry_places
import ./limits
import ./lines { line_at, lines_of }
import ./punctuation
import ./rows
import ./tables { of_one_kind }
import ./tokens { Span }

// Whether a line is a lead-in, or has nothing but a term and a colon. Either could also be the end
// of a wrapped sentence.
fn heads_entries(draft: Contract, line: Span) -> Bool {
  first = draft.tokens[line.start]
  if first.is_capitalized() and limits.at_end_of(draft.tokens, line) is not none { return true }
  first.key != "where"
    and (first.gap == :blank_line or punctuation.is_finished(draft.tokens, line.start))
    and entry_layouts.read(draft, [line])?.meaning == line.end
}

// Returns the tables that are straight below a colon.
pub fn find(draft: Contract, entries: [EntryLine]) -> List<Span> {
  entry_starts = Set.of(entries.map(entry => entry.span.start))
  var tables = List<Span>()
  for file in draft.files {
    lines = lines_of(draft.tokens[..file.span.end], file.span.start)
    for at, line in lines {
      if rows.leads_into_table(draft.tokens[line.start..line.end])
          and not heads_entries(draft, line)
          and of_one_kind(draft.tokens, lines[at + 1..], entry_starts) is some(table) {
        tables.push(table)
      }
    }
  }

  tables
}

// Returns the lines that are in none of the tables, which are in the order of the text.
pub fn outside(tables: [Span], lines: [EntryLine]) -> List<EntryLine> {
  lines.filter(line => {
    next = tables.get(tables.partition_point(table => table.end <= line.span.start))
    not (next is some(table) and table.has(line.span.start))
  })
}

// Whether the words before a table lead into more entries, though they're read as part of a
// meaning, as in: In this agreement (the "Agreement"):.
fn announces_entries(contract: Contract, definition: Definition, table: Int) -> Bool {
  sentence = contract.sentence_at(table - 1)
  head = definition.head
  end = if definition.form.is_passing { head.start } else { table }
  if limits.at_end_of(contract.tokens, Span { ..sentence, end }) is not none { return true }
  if not sentence.has(head.start) {
    return any at in sentence.start..table { contract.key(at) is "definitions" | "meanings" }
  }

  has_verb = not definition.form.is_passing and contract.key(head.end - 1) != ":"
  not has_verb and any at in sentence.start..table { entry_places.is_announced_at(contract, at) }
}

// Whether a definition takes in the table that starts here, and isn't itself in a row. In
// `"Prices":`, the colon is no part of the meaning.
fn owns(contract: Contract, definition: Definition, table: Int) -> Bool {
  definition.meaning.has(table - 1)
    and definition.meaning.has(table)
    and definition.head.end < table
    and not rows.has_cells(line_at(contract.tokens, definition.head.start))
    and not announces_entries(contract, definition, table)
}

// Returns as much of each of the draft's tables as belongs to a definition. `trial` is the draft
// with all its other entries marked, and `all` has the definitions in that.
pub fn in_meanings(tables: [Span], trial: Contract, all: [Definition]) -> List<Span> {
  var moved = List<Int>()  // Where each of the draft's tokens is now.
  for at, token in trial.tokens {
    if not token.is_supplied() { moved.push(at) }
  }

  tables.filter_map(table => {
    owner = try all.first_where(definition => owns(trial, definition, moved[table.start]))
    Span { ..table, end: min(table.end, moved.partition_point(at => at < owner.passage.end)) }
  })
}
