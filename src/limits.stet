// Reads the words that say where a definition applies, such as "in this clause and Schedule 2".
import ./contract { Contract }
import ./english
import ./outline
import ./references { Place, Reference }
import ./tokens { Span, Token, key_at }

// `span` goes from the first reference to the last.
pub type Limit { named: List<Reference>, pub readonly span: Span }

// What may come before the "in" or the "of" of a limit.
pub const lead_words = english.word_set("solely only as when used for the purpose purposes")

// Whether the word at `at` is in an exception, such as "other than for the purposes of".
fn is_excepted(tokens: [Token], at: Int) -> Bool {
  var before = at - 1
  while lead_words.has(key_at(tokens, before)) or key_at(tokens, before) == "apply" { before -= 1 }
  key_at(tokens, before) is "except" | "save" | "than" | "not"
}

// Adds the rest of a series to its first reference. A series ends with an "and" or an "or".
fn read_series(tokens: [Token], first: Reference) -> Limit {
  var named: List<Reference> = [first], count = 1
  loop {
    var at = named[named.size - 1].span.end
    has_comma = key_at(tokens, at) == ","
    if has_comma { at += 1 }
    has_link = key_at(tokens, at) is "and" | "or"
    if has_link { at += 1 }
    if key_at(tokens, at) is "in" | "of" { at += 1 }

    // With no series before it, ", and" begins another thought.
    is_apart = if has_link { has_comma and count == named.size } else { not has_comma }
    if is_apart { break }
    named.push(references.read(tokens, at) else break)
    if has_link { count = named.size }
  }

  Limit { named: named[..count], span: Span { ..first.span, end: named[count - 1].span.end } }
}

// Reads the limit after the "purposes of" or the "in" at this position.
pub fn read_after(tokens: [Token], at: Int) -> Limit? {
  word = key_at(tokens, at)
  is_purpose = word == "of" and key_at(tokens, at - 1) is "purpose" | "purposes"
  is_applied = word == "to" and key_at(tokens, at - 1) is "apply" | "applies" | "only"
  if not is_purpose and not is_applied and word is not "in" | "within" | "throughout" {
    return none
  }

  first = try references.read(tokens, at + 1)
  if first.is_to_other_document() or is_excepted(tokens, at) { return none }
  read_series(tokens, first)
}

pub fn Limit.is_vague(self, contract: Contract) -> Bool { @named[0].is_vague(contract) }

// Where a limit is set: its paragraph, and that with the rest of the definition that it's in.
pub data Context { paragraph: Span, definition: Span }

fn Context.around(self, reference: Reference) -> Span {
  if reference.is_to_this_definition() { @definition } else { @paragraph }
}

// Returns where a limit's own place ends, if that's no numbered part.
pub fn Limit.unnumbered_end(self, contract: Contract, context: Context) -> Int? {
  @named[0].unnumbered_place(contract, context.around(@named[0]))?.span.end
}

// Returns the places that a limit names.
pub fn Limit.resolve(self, contract: Contract, context: Context) -> List<Place> {
  places = @named.flat_map(reference => reference.resolve(contract, context.around(reference)))
  whole = references.place_of(contract, outline.whole_contract)
  if places.has(whole) { [whole] } else { places }
}

// Whether the word at `at` begins a sentence or one of its clauses.
pub fn opens_clause(tokens: [Token], sentence_start: Int, at: Int) -> Bool {
  link = if key_at(tokens, at - 1) == "," { at - 2 } else { at - 1 }
  if link < sentence_start { return true }

  // In "the sums in clause 1 and in clause 2", the "and" only joins two references.
  is_reference = key_at(tokens, at) == "in" and key_at(tokens, at + 1) != "this"
  match tokens[link].key {
    ";" | ":" | "(" | "but" | "where" => true
    "and" => not is_reference or key_at(tokens, link - 1) is "," | ";"
    else => false
  }
}

// No limit is this long, so a search for one needn't go through a whole sentence.
const max_limit_tokens = 60

// Returns the limit that opens a clause and ends these words, and the position of its first word.
pub fn at_end_of(tokens: [Token], words: Span) -> (Limit, Int)? {
  for at in max(words.start, words.end - max_limit_tokens)..words.end {
    limit = read_after(tokens[..words.end], at) else continue
    var start = at
    while start > words.start and lead_words.has(tokens[start - 1].key) { start -= 1 }
    if opens_clause(tokens, words.start, start)
        and tokens[limit.span.end..words.end].all(token => token.key is "," | ":" | "only") {
      return (limit, start)
    }
  }

  none
}
