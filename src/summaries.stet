// Reads a parenthesis such as (together, the "Fees"), which sums up what its sentence has listed.
import ./contract { Contract }
import ./english
import ./introductions { Introduction }
import ./labels
import ./phrases { Phrase }
import ./punctuation
import ./tokens { Span }

// What may stand between "together" and a term that's in no brackets.
const naming_links = english.word_set(", the referred to herein hereinafter below known as called")

// Whether one of an introduction's terms sums up. In (the "Rent", and together the "Fees"), only
// the second does.
pub fn sums_up(contract: Contract, introduction: Introduction, term: Span) -> Bool {
  text = contract.tokens
  var start = introduction.head.start
  if text[start].key != "(" {
    start = text[..start].find_last_where(word => not naming_links.has(word.key)) else start
  }

  word = start
    + (text[start..introduction.head.end].find_where(
      each => each.key is "together" | "collectively"
    ) else return false)
  whole = introduction.terms.first_where(each => each.start > word) else return true
  term.start > word
    or text[start..word].any(each => each.key is "each" | "individually")
    or Phrase.of(text[term.start..term.end]).begins(text[whole.start..whole.end])
}

fn has_stop(contract: Contract, sentence: Int) -> Bool {
  contract.sentences[sentence].last_key(contract.tokens) == "."
}

// Whether a paragraph that has no label is more of the sentence before it.
fn goes_on(contract: Contract, sentence: Int) -> Bool {
  start = contract.sentences[sentence].paragraph.start
  first = contract.tokens[start]
  contract.sentences.get(sentence - 1)?.span.end == start
    and start > contract.file_at(start).span.start
    and (first.key == "("
      or punctuation.leads_into_list(contract.tokens, start)
      or (first.is_lower_word() and not has_stop(contract, sentence - 1)))
}

// Returns the sentence that leads into an entry's list. Failing that, it's the first entry that
// runs on to this one. Sub-clauses with stops are one list only if the summary `ends_sentence`.
fn lead_in_of(contract: Contract, entry: Int, ends_sentence: Bool) -> Int {
  own = contract.sentences[entry]
  part = contract.part(contract.part_at(own.span.start))
  parent = part.parent else return entry
  is_first =
    not (contract.sentences.get(entry - 1) is some(last) and part.span.has(last.span.start))
  if not is_first or part.unit() is not :item | :clause { return entry }

  may_have_stops =
    part.unit() == :item or (ends_sentence and contract.part(parent).unit() == :clause)
  var first = entry
  for at, earlier in reverse contract.sentences[..entry] {
    if not contract.part(parent).span.has(earlier.span.start) { break }
    if contract.part_at(earlier.span.start) == parent {
      leads_in = punctuation.leads_into_list(contract.tokens, earlier.span.end)
        or (not has_stop(contract, at) and (part.unit() == :item or first == at + 1))
      return if leads_in { at } else { first }
    }

    if has_stop(contract, at) and not may_have_stops { break }
    if first == at + 1 and contract.key(earlier.span.end - 1) is ";" | "," | "and" | "or" {
      first = at
    }
  }

  first
}

// Returns the sentence that opens the list which a summary ends, or else its own.
pub fn first_sentence(contract: Contract, own: Int, head: Span) -> Int {
  var first = own
  while goes_on(contract, first) {
    first -= 1
    if punctuation.follows_colon(contract.tokens, contract.sentences[first].span.end) {
      return first
    }
  }

  rest = contract.tokens[head.end..contract.sentences[own].span.end]
  ends_sentence = rest.all(token => token.kind != :word)

  // A summary that's below its list is in none of the items, and sums up the outermost.
  home = contract.part_at(head.start)
  loop {
    lead_in = lead_in_of(contract, first, ends_sentence)
    part = contract.part_at(contract.sentences[lead_in].span.start)
    if lead_in == first or part <= home { return lead_in }
    first = lead_in
  }
}

// Returns where a list begins inside these words, or else their end.
pub fn inline_list_start(contract: Contract, words: Span) -> Int {
  for at in words.start..words.end {
    is_item = contract.key(at) == "("
      and contract.tokens[at].gap != :nothing
      and labels.read_item(contract.tokens, at)?.id is some("a" | "i")
    if is_item or contract.key(at) == ":" { return at }
  }

  words.end
}
