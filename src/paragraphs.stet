// Groups a file's lines into paragraphs, and finds each one's label and heading. The text may be
// wrapped at a margin, so a line that starts with "7.2" or "Schedule 1" may just go on a sentence.
import ./english
import ./headings
import ./labels { Label }
import ./lines { after_hashes, is_rule, lines_of, runs_on }
import ./numbered_lists { Candidate, Lists }
import ./page_tops { follows_blank_line, is_carried_over }
import ./punctuation { is_finished, leads_into_list }
import ./remarks
import ./rows
import ./sentences
import ./tables
import ./tokens { Span, Token, key_at }

// A paragraph is its label, then its heading, and then its body. Any of them may be missing.
pub data Paragraph { start: Int, label: Label?, heading: Span, body: Span }

// Whether it's the heading of a schedule, an annex or the like.
pub fn Paragraph.is_attachment(self) -> Bool {
  @label is some(label) and label.unit.is_attachment()
}

// Returns those of a file's paragraphs that start before a token.
pub fn starting_before(all: [Paragraph], at: Int) -> [Paragraph] {
  all[..all.partition_point(each => each.start < at)]
}

pub fn starting_at(all: [Paragraph], at: Int) -> read Paragraph? {
  next = try all.get(starting_before(all, at).size)
  if next.start == at { next } else { none }
}

// After one of these, a number such as 1.2 was a quantity.
const units = english.word_set(
  "% per percent times million billion seconds minutes hours days weeks months years"
)

// As in "The Buyer pays" and "Service Credits are", but not "Service Credits for each day".
fn starts_statement(words: [Token]) -> Bool {
  first = words[0]
  first.kind != :word
    or english.common_words.has(first.key)
    or (words.first_where(token => not token.is_capitalized()) is some(next)
      and english.verbs.has(next.key))
}

// Whether the next line could be the very first in this clause, unlike (b), a parenthesis, or an
// (i) that may follow (h).
fn has_opening_below(tokens: [Token], clause: Label, line: Span) -> Bool {
  if labels.read_label(tokens, line.end) is some(next) {
    is_first_item = next.unit == :item and next.id is "" | "a" | "1"
    return is_first_item or next.id.starts_with("{clause.id}.")
  }

  // In "2 Incidents, Service / Credits and", the capital is in a series of terms.
  tokens.get(line.end) is some(first)
    and (first.is_capitalized() or first.kind == :open_quote)
    and not tokens[line.start..line.end].any(token => token.key == ",")
}

// Whether the item at `at` is in a reference, such as "paragraph (b)" or "paragraphs (a) and (b)".
fn is_cited(tokens: [Token], at: Int) -> Bool {
  if labels.noun_of(key_at(tokens, at - 1))?.unit == :clause {
    return not english.determiners.has(key_at(tokens, at - 2))
  }

  key_at(tokens, at - 1) is "and" | "or" | "to"
    and labels.read_item(tokens, at - 4)?.end == at - 1
    and labels.noun_of(key_at(tokens, at - 5)) is not none
}

// Which lines the latest paragraph can still take.
type Room =
  | nothing
  | prices  // So far it has only whole rows of a price list.
  | anything

type Reader {
  tokens: [Token],
  schedules: read Map<Int, Label>,
  lists: Lists,
  paragraphs: List<Paragraph> = [],
  clause_numbers: List<u16> = [],  // The number of the latest clause.
  has_bare_numbers: Bool = false,  // Whether any clause has had a number such as 7, with no stop.
  room: Room = :nothing,
  table: tables.Tracker = tables.Tracker.new(),
}

fn Reader.follows_text(self) -> Bool {
  @paragraphs.last() is some(last) and not last.body.is_empty()
}

fn Reader.is_in_list(self, line: Span) -> Bool {
  @follows_text() and leads_into_list(@tokens, line.start)
}

// Whether the line before this one is complete.
fn Reader.is_at_break(self, line: Span) -> Bool {
  @room != :anything or follows_blank_line(@tokens, line.start) or is_finished(@tokens, line.start)
}

fn Reader.is_bare(self, label: Label) -> Bool {
  label.unit == :clause
    and label.noun is none
    and not label.id.has('.')
    and @tokens[label.end - 1].kind == :word
}

// Returns a line, or if it has only a number that's carried over, that with the next line.
fn Reader.with_first_words(self, label: Label, line: Span) -> Span {
  is_alone = label.end == line.end and @is_bare(label)
  if not is_alone or not is_carried_over(@tokens, line.start) { return line }
  if line.end == @tokens.size or labels.read_label(@tokens, line.end) is not none { return line }

  size = @tokens[line.end + 1..].find_where(token => token.starts_line())
  Span { ..line, end: size.map(words => line.end + 1 + words) else @tokens.size }
}

// Whether a label begins its part at the top of a page, though the sentence before is unfinished.
fn Reader.opens_page(self, label: Label, line: Span) -> Bool {
  if not is_carried_over(@tokens, line.start) { return false }

  // A number with no stop may be a quantity, as in "3 Service Credits" and "2.5 Service Credits".
  rest = @tokens[label.end..line.end]
  is_like_quantity = label.unit == :clause
    and label.noun is none
    and @tokens[label.end - 1].kind == :word
    and not (@is_bare(label) and @has_bare_numbers)
  is_heading =
    headings.is_title(rest) and rest[rest.size - 1].key != "." and not runs_on(@tokens, line)

  // In clause 1.1, "Priority / 2 Incidents are" has a numbered term for its subject.
  is_in_term = @is_bare(label)
    and not @clause_numbers.is_empty()
    and @tokens[line.start - 1].is_capitalized()
    and rest.first() is some(next)
    and next.is_capitalized()
    and not english.common_words.has(next.key)
  is_quantity = is_like_quantity
    and if is_in_term {
      not (is_heading and has_opening_below(@tokens, label, line))
    } else {
      not rest.is_empty() and not is_heading and not starts_statement(@tokens[label.end..])
    }

  not is_quantity and page_tops.allows_label(@tokens, label, line)
}

// Whether what looks like a label at the start of this line really is one.
fn Reader.accepts(self, label: Label, line: Span) -> Bool {
  rest = @tokens[label.end..line.end]
  opens_page = @opens_page(label, line)
  is_at_break = @is_at_break(line) or opens_page
  follows_word = not is_at_break
    and (@tokens[line.start - 1].is_lower_word() or @tokens[line.start - 1].key == ",")
  starts_afresh = rest.first() is none or rest[0].is_capitalized() or rest[0].kind == :open_quote
  match label.unit {
    :schedule | :annex | :part | :article => {
      is_listed =
        @is_in_list(line) and not follows_blank_line(@tokens, line.start) and not opens_page
      has_separator = @tokens[label.end - 1].kind == :mark
      is_named = headings.is_title(rest)
        or headings.is_caption(rest)
        or (has_separator and headings.is_phrase(rest, headings.max_title_words))
      is_set_as_heading = has_separator and is_at_break
      is_subject = label.owner is not none and runs_on(@tokens, line, is_set_as_heading: true)
      not follows_word
        and not is_listed
        and not is_subject
        and (rest.is_empty() or (is_named and not runs_on(@tokens, line, is_set_as_heading)))
    }
    :clause => {
      numbers = labels.numbers_of(label.id) else return is_at_break and starts_afresh
      is_next = labels.is_next(@clause_numbers, numbers)
      if label.noun is not none { return not follows_word and starts_afresh }
      if @is_bare(label) { return is_at_break and is_next and starts_afresh }
      if is_at_break { return is_next or starts_afresh }
      is_next
        and labels.noun_of(key_at(@tokens, line.start - 1)) is none
        and not (units.has(key_at(@tokens, label.end)) and not @tokens[label.end].is_capitalized())
    }
    :item => {
      follows_item = @paragraphs.last() is some(last)
        and (last.label?.unit == :item or @tokens[last.start].starts_definition)
        and not is_cited(@tokens, line.start)
      is_at_break or label.id.is_empty() or (follows_item and labels.numbers_of(label.id) is none)
    }
  }
}

// Whether a line has a price, or is in a formula or a table, and so is text whatever its capitals.
fn Reader.is_set_out(self, words: [Token]) -> Bool {
  is_where = key_at(words, 0) == "where" and words[1..].all(token => token.kind == :mark)
  is_next_row = @table.is_open and rows.is_row(words) and words.last()?.shape != :number
  is_where or is_next_row or rows.is_equation(words) or rows.has_price(words)
}

fn Reader.is_schedule_title(self, line: Span) -> Bool {
  @paragraphs.last() is some(above) and headings.is_title_under(@tokens, above, line)
}

// A clause such as 7 is in no list, even after "We agree as follows:".
fn Reader.is_list_entry(self, line: Span, label: Label?) -> Bool {
  is_top_clause = label is some(found) and found.unit == :clause and not found.id.has('.')
  @is_in_list(line) and not is_top_clause
}

// Returns where the heading ends, which is `rest.start` if the line has none.
fn Reader.heading_end(self, line: Span, label: Label?, rest: Span) -> Int {
  words = @tokens[rest.start..rest.end]
  if headings.is_marked(@tokens, line, label) { return rest.end }
  if label?.unit != :clause and @is_set_out(words) { return rest.start }
  if label is none and @is_schedule_title(line) { return rest.end }

  // A list's entry is never only a heading, though the first may open with one.
  is_entry = @is_list_entry(line, label)
  may_run_in = label is not none and (not is_entry or key_at(@tokens, line.start - 1) == ":")
  if may_run_in and headings.run_in_size(words) is some(size) { return rest.start + size }
  if not is_entry and headings.fills_line(@tokens, line, label, words) {
    rest.end
  } else {
    rest.start
  }
}

// Returns the label that a line really has.
fn Reader.label_of(self, line: Span) -> Label? {
  if @schedules.get(line.start) is some(known) { return known }

  start = after_hashes(@tokens, line)
  label = try labels.read_label(@tokens[..line.end], start)
  if start > line.start { return label }
  if label.unit == :clause and @paragraphs.last() is some(above) {
    rest = Span { ..line, start: label.end }
    heading = Span { ..rest, end: @heading_end(line, label, rest) }
    if @lists.depth_of(@tokens, Candidate { line, label, heading, above }) is some(list_depth) {
      return Label { ..label, unit: :item, list_depth }
    }
  }

  if @accepts(label, @with_first_words(label, line)) { label } else { none }
}

// Whether a line goes on giving a term's other forms, and so isn't the next definition in a list.
fn Reader.is_about_forms(self, line: Span) -> Bool {
  may_be_remark = key_at(@tokens, line.start - 1) is "," | ";" | "and" | "or" | "term" | "terms"
    or is_carried_over(@tokens, line.start)
    or (not follows_blank_line(@tokens, line.start)
      and sentences.has_stop_before(@tokens, 0, line.start))
  (may_be_remark and remarks.goes_on_at(@tokens, line.start))
    or remarks.is_parenthesis_open(@tokens, @paragraphs[@paragraphs.size - 1].body)
}

// Whether the paragraph above ends a sentence, or an entry of a list. The stop after an item's
// number doesn't.
fn is_ended(tokens: [Token], above: Paragraph, line: Span) -> Bool {
  is_only_number = above.body.is_empty() and (above.label?.list_depth else 0) > 0
  (is_finished(tokens, line.start) and not is_only_number)
    or sentences.is_ended_by_definition(tokens, above.body.start, line.start)
}

// Each field of a form, such as "Name: Jo Bloggs", is on a line of its own.
fn starts_field(tokens: [Token], above: Paragraph, line: Span, is_after_end: Bool) -> Bool {
  key_at(tokens, line.start + 1) == ":"
    and tokens[line.start].is_capitalized()
    and (is_after_end or key_at(tokens, above.start + 1) == ":")
}

// After a list, a definition needs no quotation marks to be outside the last item.
fn defines_after_list(tokens: [Token], above: Paragraph, line: Span) -> Bool {
  above.label?.unit == :item
    and not english.common_words.has(tokens[line.start].key)
    and page_tops.has_statement_at(tokens, line.start)
}

// A table's last row needs no stop before a definition.
fn Reader.defines_after_table(self, line: Span) -> Bool {
  @table.is_open
    and not page_tops.leads_on(@tokens[line.start - 1])
    and page_tops.has_statement_at(@tokens[..line.end], line.start)
}

fn Reader.starts_definition(self, above: Paragraph, line: Span, is_after_end: Bool) -> Bool {
  is_quoted = @tokens[line.start].kind == :open_quote
  (is_after_end and (is_quoted or defines_after_list(@tokens, above, line)))
    or (is_carried_over(@tokens, line.start)
      and page_tops.begins_definition(@tokens, above.body, is_after_end))
    or @defines_after_table(line)
}

// Whether a line looks like the start of a paragraph, though the latest one could take it.
fn Reader.looks_new(self, line: Span) -> Bool {
  above = @paragraphs[@paragraphs.size - 1]
  is_after_end = is_ended(@tokens, above, line)

  // A page break that has no form feed may leave a blank line in the middle of a sentence.
  is_set_apart = follows_blank_line(@tokens, line.start)
    and (is_after_end or not @tokens[line.start].is_lower_word())
  is_set_apart
    or starts_field(@tokens, above, line, is_after_end)
    or @starts_definition(above, line, is_after_end)
}

// Whether a line that has no label begins a paragraph.
fn Reader.begins_paragraph(self, line: Span) -> Bool {
  first = @tokens[line.start]
  if @room == :nothing or first.key is "#" | "|" or first.starts_entry() { return true }
  if @room == :prices and not rows.has_price(@tokens[line.start..line.end]) { return true }
  @looks_new(line) and not @is_about_forms(line)
}

fn Reader.extend_paragraph(edit self, line: Span) {
  @paragraphs[@paragraphs.size - 1].body.end = line.end
  @table.add_line(@tokens, line)
  if @room == :prices and not rows.is_whole_price(@tokens, line) { @room = :anything }
}

// Returns the paragraph that a line begins.
fn Reader.paragraph_from(self, line: Span, take label: Label?) -> Paragraph {
  // An annex's heading may name its schedule on the next line.
  if edit label is some(found) and found.end == line.end and found.owner is none {
    found.owner = labels.with_owner(@tokens, found)?.owner
  }

  rest = Span { start: label?.end else after_hashes(@tokens, line), end: line.end }
  heading = Span { ..rest, end: @heading_end(line, label, rest) }
  Paragraph { start: line.start, label, heading, body: Span { ..rest, start: heading.end } }
}

// Says what may be added to a paragraph that has only its first line so far.
fn room_after(tokens: [Token], new: Paragraph) -> Room {
  line = Span { start: new.start, end: new.body.end }
  awaits_text = new.heading.is_empty() and new.label?.unit is some(:clause | :item)
  if tokens[line.end - 1].entry_edge == :row_end or (new.body.is_empty() and not awaits_text) {
    return :nothing
  }

  if new.label is none and rows.is_whole_price(tokens, line) { :prices } else { :anything }
}

fn Reader.follow_numbering(edit self, label: Label) {
  @lists.follow(label)
  if label.unit == :clause {
    @clause_numbers = labels.numbers_of(label.id) else []
    if @is_bare(label) { @has_bare_numbers = true }
  } else if label.unit.is_attachment() {
    @clause_numbers = []
  }
}

fn Reader.add_paragraph(edit self, take new: Paragraph) {
  if new.label is some(label) { @follow_numbering(label) }
  @table.add_paragraph(@tokens, new, @follows_text())
  @room = room_after(@tokens, new)
  @paragraphs.push(new)
}

// A glossary's header has no text, and isn't a heading either, which would end a lead-in.
fn Reader.add_header(edit self, line: Span) {
  empty = Span { start: line.end, end: line.end }
  @paragraphs.push(Paragraph { start: line.start, label: none, heading: empty, body: empty })
  @room = :nothing
}

fn Reader.add_line(edit self, line: Span) {
  if is_rule(@tokens[line.start..line.end]) {
    @room = :nothing
  } else if @tokens[line.start].entry_edge == :header_start {
    @add_header(line)
  } else if @label_of(line) is some(label) {
    @add_paragraph(@paragraph_from(line, label))
  } else if @begins_paragraph(line) {
    @add_paragraph(@paragraph_from(line, none))
  } else {
    @extend_paragraph(line)
  }
}

// Reads the file whose tokens go from `start` to the end of the list. `schedules` has the labels of
// those that have no number, by where they're known to start.
pub fn read(tokens: [Token], start: Int, schedules: Map<Int, Label> = Map()) -> List<Paragraph> {
  lines = lines_of(tokens, start)
  var reader = Reader { tokens, schedules, lists: Lists(tokens, lines) }
  for line in lines { reader.add_line(line) }
  reader.paragraphs
}
