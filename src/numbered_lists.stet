// Tells the items of a list that's numbered 1., 2. and so on from the clauses around it.
import ./english
import ./headings
import ./labels { Label }
import ./lines { after_hashes }
import ./page_tops
import ./paragraphs { Paragraph }
import ./punctuation
import ./tokens { Span, Token, key_at }

// Returns the number of a label that could as well be an item's, unlike 3, 3.1 and Section 3.
fn item_number(tokens: [Token], label: Label) -> u16? {
  if label.unit != :clause or label.noun is not none or tokens[label.end - 1].key != "." {
    return none
  }

  [number] = (try labels.numbers_of(label.id)) else return none
  if tokens[label.end - 2].starts_line() { number } else { none }
}

// Whether a number at `at` goes with the noun before it, as in "clause 2".
fn is_cited(tokens: [Token], at: Int) -> Bool {
  labels.noun_of(key_at(tokens, at - 1)) is not none
    and not english.determiners.has(key_at(tokens, at - 2))
}

// A line whose label can't be the next item's. A schedule or the like has no `numbers`.
// `previous` has those of the last numbered line.
data Landmark { start: Int, numbers: List<u16>, previous: List<u16> }

fn Landmark.jumps(self) -> Bool { not labels.is_next(@previous, @numbers) }

// Whether it shows that an earlier line was no clause 3, as 2.2 and another 3 do, and 3.1 after 4.
fn Landmark.rules_out(self, number: u16) -> Bool {
  [top, ..] = @numbers else return false
  top < number or (top == number and (@numbers.size == 1 or @numbers < @previous))
}

pub type Lists {
  landmarks: List<Landmark> = [],
  sure_landmarks: List<Landmark> = [],  // Those that can't be in an outer list either.
  clause: List<u16>? = none,            // The numbers of the clause or article that's open.
  counts: List<Int> = [],               // The latest item of each open list, from the outermost in.
}

pub fn Lists.new(tokens: [Token], lines: [Span]) -> Lists {
  var lists = Lists {}, previous = List<u16>()
  for line in lines {
    label = labels.read_label(tokens[..line.end], after_hashes(tokens, line)) else continue
    is_at_break =
      tokens[line.start].gap == :blank_line or punctuation.is_finished(tokens, line.start)
    has_stop = label.id.has('.') or tokens[label.end - 1].key == "."
    if label.unit == :item
        or not (is_at_break
          or (label.noun is none and has_stop and not is_cited(tokens, line.start))) {
      continue
    }

    numbers = if label.unit == :clause { labels.numbers_of(label.id) else [] } else { List<u16>() }
    landmark = Landmark { start: line.start, numbers, previous }
    if item_number(tokens, label) is some(number) {
      is_first = number == 1 and punctuation.follows_colon(tokens, line.start)
      if landmark.jumps() and not is_first { lists.landmarks.push(landmark) }
    } else {
      lists.landmarks.push(landmark)
      lists.sure_landmarks.push(landmark)
    }

    previous = numbers
  }

  lists
}

// Notes a label that the reader has accepted.
pub fn Lists.follow(edit self, label: Label) {
  numbers = labels.numbers_of(label.id) else []
  if label.list_depth > 0 {
    @counts.truncate(label.list_depth - 1)
    @counts.push(numbers[0])
  } else if label.unit != :item {
    @counts.clear()
    @clause = match label.unit {
      :clause => numbers
      :article => List<u16>()
      else => none
    }
  }
}

fn Lists.next_landmarks(self, line: Span) -> List<Landmark> {
  [@landmarks[..], @sure_landmarks[..]].filter_map(
    all => copy all.get(all.partition_point(each => each.start <= line.start))
  )
}

const preamble_endings =
  english.word_set(": - as follows that to the following terms and conditions")

// Whether words end as "We agree as follows:" and "AGREED TERMS:" do.
fn ends_as_preamble(words: [Token]) -> Bool {
  words.last_where(word => not preamble_endings.has(word.key))?.key
    is some("agree" | "agrees" | "agreed")
}

// A line that begins with a label, and the paragraph before it. `heading` is what its heading would
// be if it were a clause.
pub data Candidate { line: Span, label: read Label, heading: Span, above: read Paragraph }

// Whether a 1. after a colon starts the clauses again, as it does after numbered recitals or a
// table of contents.
fn Lists.is_first_clause(self, tokens: [Token], clause: [u16], found: Candidate) -> Bool {
  line = found.line
  if @next_landmarks(line).any(next => next.jumps() and labels.is_next(clause, next.numbers)) {
    return false
  }

  below = labels.read_label(tokens, line.end)
  if below?.id == "1.1" or found.above.label?.unit == :article { return true }

  heads_text = found.heading.end == line.end and below is none and line.end < tokens.size
  (found.above.label is none or clause.size == 1)
    and ((heads_text and not found.heading.is_empty())
      or ends_as_preamble(tokens[found.above.start..line.start]))
}

// Whether the words show that the list above goes on to this line.
fn is_led_into(tokens: [Token], found: Candidate) -> Bool {
  start = found.line.start
  punctuation.leads_into_list(tokens, start)
    or page_tops.leads_on(tokens[start - 1])
    or (tokens.get(found.label.end) is some(first) and first.is_lower_word())
}

// A heading that runs into its text shows nothing if the item above has one too.
fn is_heading(tokens: [Token], found: Candidate) -> Bool {
  line = found.line
  if found.heading.is_empty() or tokens[line.start - 1].key is "and" | "or" { return false }
  if found.heading.end < line.end { return found.above.heading.is_empty() }
  tokens[line.end - 1].key != "." and headings.has_text_below(tokens, found.label, line)
}

// Whether a line that has the next item's number is a later clause all the same.
fn Lists.is_later_clause(
  self,
  tokens: [Token],
  clause: [u16],
  number: u16,
  found: Candidate,
) -> Bool {
  if clause.is_empty() or number <= clause[0] { return false }
  if @next_landmarks(found.line).any(next => clause < next.numbers[..] and next.rules_out(number)) {
    return false
  }

  follows_only_item = number == 2 and found.above.label?.unit == :item
  is_heading(tokens, found) or not (follows_only_item or is_led_into(tokens, found))
}

// Returns how many numbered lists a line is in, if it's an item of one.
pub fn Lists.depth_of(self, tokens: [Token], found: Candidate) -> Int? {
  clause = try @clause
  number = try item_number(tokens, found.label)
  if number == 1 and punctuation.follows_colon(tokens, found.line.start) {
    if @is_first_clause(tokens, clause, found) { return none }
    return (found.above.label?.list_depth else 0) + 1
  }

  is_wrapped = is_cited(tokens, found.line.start)
    and not page_tops.follows_blank_line(tokens, found.line.start)
  if @counts.is_empty() or is_wrapped or @is_later_clause(tokens, clause, number, found) {
    return none
  }

  list = if is_led_into(tokens, found) {
    @counts.find_last_where(count => count + 1 == number)
  } else {
    @counts.find_where(count => count + 1 == number)
  }

  if list is some(index) { return index + 1 }

  // A list may skip a number, and in Markdown every item may be written as 1.
  above = try found.above.label
  is_out_of_turn = if number == 1 {
    above.id == "1"
  } else {
    clause.first() is some(top) and number <= top
  }

  if above.unit == :item and is_out_of_turn and not is_heading(tokens, found) {
    @counts.size
  } else {
    none
  }
}
