// The labels that name the parts of a contract, such as Schedule 2, 7.3 and (b).
import ./outline
import ./punctuation
import ./references
import ./tokens { Token, key_at }

// From the widest to the narrowest.
pub type Unit = schedule | annex | part | article | clause | item

pub fn Unit.is_attachment(self) -> Bool { self is :schedule | :annex }

// The words that may stand before a part's number.
pub table Noun | title: Str   | plural: Str     | unit: Unit {
  schedule     | "Schedule"   | "schedules"     | :schedule
  exhibit      | "Exhibit"    | "exhibits"      | :schedule
  addendum     | "Addendum"   | "addenda"       | :schedule
  annex        | "Annex"      | "annexes"       | :annex
  appendix     | "Appendix"   | "appendices"    | :annex
  attachment   | "Attachment" | "attachments"   | :annex
  part         | "Part"       | "parts"         | :part
  article      | "Article"    | "articles"      | :article
  clause       | "clause"     | "clauses"       | :clause
  section      | "Section"    | "sections"      | :clause
  paragraph    | "paragraph"  | "paragraphs"    | :clause
  subclause    | "clause"     | "subclauses"    | :clause
  subsection   | "Section"    | "subsections"   | :clause
  subparagraph | "paragraph"  | "subparagraphs" | :clause
}

const nouns: Map<Text, Noun> =
  Map.of_pairs(Noun.all.flat_map(noun => [("{noun.name}", noun), ("{noun.plural}", noun)]))

// Returns the noun that's spelled so, in the singular or the plural.
pub fn noun_of(key: Str) -> Noun? { nouns.get(key) }

fn names_attachment(noun: Noun?) -> Bool { noun is some(named) and named.unit.is_attachment() }

// `id` is in lower case, and is empty for a bullet or a part with no number. `end` is the position
// after the label.
pub data Label {
  unit: Unit,
  noun: Noun? = none,
  id: Text,
  is_upper: Bool = false,
  owner: Text? = none,    // The key of the schedule that an annex is headed "to".
  heading: Text? = none,  // What an addendum with no number is called. Its id has the same words.
  list_depth: Int = 0,    // For an item such as 1., how many such lists it's in, with its own.
  end: Int,
}

// As in "Annex B", "clause 7.2" or "the Schedule".
pub fn Label.name(self) -> Text {
  if @heading is some(words) { return words }
  title = (@noun else Noun.clause).title
  if @id.is_empty() { "the {title}" } else { "{title} {@id.upper_ascii()}" }
}

pub fn is_roman(id: Str) -> Bool {
  id.size > 0 and id.bytes.all(byte => byte is 'i' | 'v' | 'x')
}

pub fn roman_value(id: Str) -> u16? {
  rest = id.trim_start_chars("x")
  ones = try ["", "i", "ii", "iii", "iv", "v", "vi", "vii", "viii", "ix"].find(rest)
  u16.of(10 * (id.size - rest.size) + ones)
}

const number_words: List<Text> =
  "one two three four five six seven eight nine ten eleven twelve".words().map(word => "{word}")

// As in "Schedule A1".
fn is_code(id: Str) -> Bool { id.is_ascii() and numbers_of(id[1..]) is not none }

// Reads the 7.2 of "clause 7.2", the IV of "Article IV" or the A-1 of "Exhibit A-1".
fn read_plain_id(tokens: [Token], at: Int, noun: Noun?) -> Label? {
  token = try tokens.get(at)
  if noun is some(named)
      and token.is_capitalized()
      and number_words.find(token.key) is some(index) {
    return Label { unit: named.unit, noun, id: "{index + 1}", end: at + 1 }
  }

  is_letters = token.is_capitalized()
    and (token.key.size == 1
      or is_roman(token.key)
      or (names_attachment(noun) and is_code(token.key)))
  if token.shape != :number and not (is_letters and noun is not none) { return none }

  var label = Label { unit: noun?.unit else :clause, noun, id: token.key, end: at + 1 }
  if label.unit.is_attachment()
      and tokens.get(at + 1) is some(next)
      and next.gap == :hyphen
      and next.shape == :number {
    label.id += "-{next.key}"
    label.end += 1
  }

  label
}

// As `read_plain_id`, but a schedule may also be written as Exhibit "A" or Schedule No. 1.
pub fn read_id(tokens: [Token], at: Int, noun: Noun?) -> Label? {
  if not names_attachment(noun) { return read_plain_id(tokens, at, noun) }
  if key_at(tokens, at) == "no" {
    return read_plain_id(tokens, if key_at(tokens, at + 1) == "." { at + 2 } else { at + 1 }, noun)
  }

  if tokens.get(at)?.kind != :open_quote { return read_plain_id(tokens, at, noun) }
  label = try read_plain_id(tokens, at + 1, noun)
  if tokens.get(label.end)?.kind == :close_quote {
    Label { ..label, end: label.end + 1 }
  } else {
    none
  }
}

const ordinals: List<Text> =
  "first second third fourth fifth sixth seventh eighth ninth tenth".words().map(word => "{word}")

// Reads a label such as THE SECOND SCHEDULE.
fn read_ordinal(tokens: [Token], start: Int) -> Label? {
  at = if tokens[start].key == "the" { start + 1 } else { start }
  index = try ordinals.find(key_at(tokens, at))
  if key_at(tokens, at + 1) != "schedule"
      or not tokens[at..at + 2].all(word => word.is_capitalized()) {
    return none
  }

  Label { unit: :schedule, noun: :schedule, id: "{index + 1}", end: at + 2 }
}

// Reads "Schedule" or "the Schedule", as the label of one that has no number.
pub fn read_sole_schedule(tokens: [Token], start: Int) -> Label? {
  at = if key_at(tokens, start) == "the" { start + 1 } else { start }
  word = try tokens.get(at)
  if word.key != "schedule" or not word.is_capitalized() or word.is_possessive { return none }
  Label { unit: :schedule, noun: :schedule, id: "", end: at + 1 }
}

// Reads a label such as (b), (iv), (2) or b).
pub fn read_item(tokens: [Token], at: Int) -> Label? {
  inside = if key_at(tokens, at) == "(" { at + 1 } else { at }
  token = try tokens.get(inside)
  if token.kind != :word or key_at(tokens, inside + 1) != ")" { return none }

  id = token.key
  is_counter = if token.shape == :number {
    id.size <= 2
  } else {
    id.size == 1 or is_roman(id) or id.count(id.first_chars(1)) == id.size
  }

  if not is_counter { return none }
  Label { unit: :item, id, is_upper: token.is_capitalized(), end: inside + 2 }
}

// Reads the part that's named after the "to" in an annex's heading.
fn read_named(tokens: [Token], at: Int) -> Label? {
  if noun_of((try tokens.get(at)).key) is some(noun)
      and read_id(tokens, at + 1, noun) is some(label) {
    return label
  }

  read_ordinal(tokens, at) else read_sole_schedule(tokens, at)
}

// Adds the "to Schedule 1" or the "(Prices) to Part 2 of Schedule 1" that follows an annex's label.
pub fn with_owner(tokens: [Token], annex: Label) -> Label? {
  var end = references.after_title(tokens, annex.end), owner: Text? = none
  mark = key_at(tokens, annex.end)
  if (mark == "(" or punctuation.is_colon_or_dash(mark)) and key_at(tokens, annex.end + 1) == "to" {
    end = annex.end + 1
  }

  if annex.unit != :annex or key_at(tokens, end) != "to" { return none }
  while key_at(tokens, end) is "to" | "of" | "," and read_named(tokens, end + 1) is some(named) {
    if named.unit == :schedule and owner is none { owner = outline.key_of(named) }
    end = references.after_title(tokens, named.end)
  }

  if key_at(tokens, end) is "to" | "of" and tokens.last()?.key is some("agreement" | "contract") {
    end = tokens.size
  }

  Label { ..annex, owner: try owner, end: if key_at(tokens, end) == ")" { end + 1 } else { end } }
}

// Reads what looks like a label at the start of a line. `tokens` ends where the line does.
pub fn read_label(tokens: [Token], at: Int) -> Label? {
  first = try tokens.get(at)
  if first.key is "*" | "•" | "·" | "▪" or punctuation.is_short_dash(first.key) {
    return Label { unit: :item, id: "", end: at + 1 }
  }

  if read_item(tokens, at) is some(item) { return item }
  if first.kind == :word
      and first.key.size == 1
      and first.shape == :lower
      and key_at(tokens, at + 1) == "." {
    return Label { unit: :item, id: first.key, end: at + 2 }
  }

  if first.is_lower_word() { return none }
  noun = noun_of(first.key)
  numbered =
    read_ordinal(tokens, at) else read_id(tokens, if noun is none { at } else { at + 1 }, noun)

  // An annex to a schedule needs no number.
  head = numbered else Label { unit: (try noun).unit, noun, id: "", end: at + 1 }
  var label = with_owner(tokens, head) else (try numbered)
  if noun is none and numbers_of(label.id) is none { return none }

  mark = key_at(tokens, label.end)
  if mark == "." or punctuation.is_colon_or_dash(mark) {
    label.end += 1
  } else if tokens.get(label.end)?.gap is some(:nothing | :hyphen) {
    return none  // This is a quantity, such as 99.5% or 30-day.
  }

  label
}

// Returns the numbers in an id such as 7.2.1.
pub fn numbers_of(id: Str) -> List<u16>? {
  var numbers = List<u16>()
  for digits in id.split('.') { numbers.push(try u16.of(try digits.parse_digits(10))) }
  numbers
}

// Whether `next` could be the very next clause, as 7.2.1, 7.3 and 8 could after 7.2.
pub fn is_next(previous: [u16], next: [u16]) -> Bool {
  for depth, number in next {
    before = previous.get(depth) else 0
    if number != before {
      return Int(number) == Int(before) + 1 and next[depth + 1..].all(deeper => deeper == 1)
    }
  }

  false
}
