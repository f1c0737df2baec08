// The passes in which a contract is read. The draft is laid out before any term is known, and yet
// some of its layout depends on the terms. So each pass looks for one kind of mistake, and reads
// the contract again only if it finds one.
//
// 1. `mark_entries` gives each glossary's entries their quotation marks. Only the draft's headings
//    can say what's a glossary. It's first because it moves the tokens, and the others need its
//    terms.
// 2. `split_meanings` ends each meaning that has run on into the next definition for want of a
//    stop.
// 3. `join_pages` takes out each page break that parts a defined phrase, a meaning, or a definition
//    and its remark. It needs every definition, and so comes after those two.
// 4. `read` does all three again if it held back a table's rows, and no meaning took them in. Only
//    the finished meanings can show that those rows are entries.
// 5. `join_slips` takes out each page break inside a term that has lost its capitals. It's only for
//    `--capitals`, and works on a copy, so that no other finding changes.
//
// Two smaller steps repeat inside a pass. Laying a file out goes back to its first schedule that
// has no number, and `TermIndex.new` may find the definitions again with `Hindsight`.
import ./contract { Contract }
import ./cuts
import ./entry_hints { Hints }
import ./entry_layouts { EntryLine }
import ./entry_lines
import ./entry_places
import ./entry_tables
import ./slips
import ./term_index { TermIndex }
import ./tokens { Span }
import ./unstopped

// One layout of the contract, and the terms that are defined in it.
pub type Reading { pub readonly contract: Contract, pub readonly terms: TermIndex }
  claim @terms.text == @contract.tokens

fn Reading.new(take contract: Contract) -> Reading {
  terms = TermIndex(contract)
  Reading { contract, terms }
}

pub fn Reading.into_parts(take self) -> (Contract, TermIndex) {
  claim result.1.text == result.0.tokens

  (@contract, @terms)
}

fn mark_entries(take draft: Contract, entries: [EntryLine]) -> Reading {
  if entries.is_empty() { return Reading(draft) }
  if not entries.any(entry => cuts.is_entry_carried_over(draft, entry)) {
    return Reading(draft.with_entries(entries))
  }

  // Service Credit stays whole wherever a page ends, even if a colon comes after it.
  terms = TermIndex(draft.with_entries(entries))
  kept = entries.filter(entry => not cuts.is_entry_in_phrase(draft, terms, entry))
  Reading(draft.with_entries(kept))
}

fn Reading.split_meanings(take self) -> Reading {
  found = unstopped.find(@contract, @terms)
  if found.is_empty() { return self }

  // Service Credit stays whole wherever a line ends, even if "means" comes after it.
  split = Reading(@contract.split_at(found.map(each => each.head.start)))
  kept = found.filter(each => not cuts.is_statement_in_phrase(split.contract, split.terms, each))
  if kept.size == found.size { return split }
  Reading(split.contract.split_at(kept.map(each => each.head.start)))
}

// "The Service" at the foot of a page may have been taken for a heading, though "Credit" comes
// next.
fn Reading.join_pages(take self) -> Reading {
  tops = cuts.in_phrases(@contract, @terms, @contract.tokens)
    + cuts.before_remarks(@contract, @terms)
    + cuts.in_meanings(@contract, @terms)
  if tops.is_empty() { return self }

  // This frees the old index before the new one is built.
  (cut, _) = @into_parts()
  Reading(cut.joined_at(tops))
}

fn read_with(take draft: Contract, entries: [EntryLine]) -> Reading {
  mark_entries(draft, entries).split_meanings().join_pages()
}

// `glossaries` are places in the draft that count as glossaries, whatever its words say.
pub fn read(take draft: Contract, glossaries: [Span]) -> (Reading, Hints) {
  all_lines = entry_lines.find(draft)
  places = entry_places.find(draft, all_lines) + glossaries
  tables = entry_tables.find(draft, all_lines)
  var lines = entry_tables.outside(tables, all_lines)
  var entries = entry_places.within(places, lines)

  // A trial needs a copy of the draft, so there's none unless some rows were held back.
  if lines.size < all_lines.size {
    trial = read_with(draft, entries)
    own_tables = entry_tables.in_meanings(tables, trial.contract, trial.terms.definitions)
    lines = entry_tables.outside(own_tables, all_lines)
    tried = replace(edit entries, entry_places.within(places, lines))
    if entries == tried { return (trial, Hints(draft, lines, entries)) }
  }

  hints = Hints(draft, lines, entries)
  (read_with(draft, entries), hints)
}

// "One business" at the foot of a page may have been taken for a heading, though "Day" comes next.
// Returns none if no page break is like that.
pub fn join_slips(contract: Contract, terms: TermIndex) -> Reading? {
  capitalized = slips.in_full_capitals(contract.tokens)
  var tops = cuts.in_slips(contract, terms, capitalized)
  if tops.is_empty() { return none }

  // Once one "tier / 2 Service" no longer starts clause 2, the next one may.
  var joined = contract
  while not tops.is_empty() {
    joined = joined.joined_at(tops)
    tops = cuts.in_slips(joined, terms, capitalized)
  }

  Reading(joined)
}
