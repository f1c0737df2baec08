// Tells a table of contents, or a list of the schedules, from the headings that it repeats. If
// "Schedule 1" were believed there, the whole agreement would become part of that schedule.
import ./labels { Label }
import ./numbering
import ./outline
import ./paragraphs { Paragraph }
import ./tokens { Token }

// Two schedules may each have an Annex A.
fn full_key(label: Label) -> Text {
  outline.key_of(label) + (label.owner.map(owner => " to {owner}") else "")
}

// Returns the key of a paragraph that's only a label and a heading.
fn heading_key(paragraph: Paragraph) -> Text? {
  label = try paragraph.label
  if paragraph.body.is_empty() { full_key(label) } else { none }
}

fn is_contents_title(tokens: [Token], paragraph: Paragraph) -> Bool {
  paragraph.label is none
    and not paragraph.heading.is_empty()
    and tokens[paragraph.heading.end - 1].key == "contents"
}

// Returns the headings after the one that says "Contents", up to the first that's repeated.
fn table_entries(tokens: [Token], paragraphs: [Paragraph]) -> List<Int> {
  title = paragraphs.find_where(paragraph => is_contents_title(tokens, paragraph)) else return []
  var entries = List<Int>(), seen = Set<Text>()
  for at in title + 1..paragraphs.size {
    if not paragraphs[at].body.is_empty() { break }
    key = heading_key(paragraphs[at]) else continue
    if not seen.add(key) { break }
    entries.push(at)
  }

  // One heading alone is the first clause, after a table that has no numbers.
  if entries.size > 1 { entries } else { [] }
}

// Returns the schedule headings that only list the schedules, before the first real one.
fn listed_schedules(tokens: [Token], paragraphs: [Paragraph], later: [Label]) -> List<Int> {
  later_titles = Set.of(later.map(full_key))
  short_titles = Set.of(later.map(outline.key_of))
  var last_seen = Map<Text, Int>(), entries = List<Int>()
  for at, paragraph in paragraphs {
    if heading_key(paragraph) is some(key) { last_seen[key] = at }
  }

  for at, paragraph in paragraphs {
    if not paragraph.is_attachment() { continue }
    key = heading_key(paragraph) else panic("a schedule's heading fills its line")
    is_repeated = last_seen[key] > at or later_titles.has(key)
    is_introduced =
      at > 0 and (paragraphs[at - 1].body.is_empty() or tokens[paragraph.start - 1].key == ":")
    precedes_entry = paragraphs.get(at + 1)?.label?.noun == paragraph.label?.noun
    first = tokens[paragraph.start]
    is_in_row =
      entries.last() == at - 1 or (paragraphs.get(at + 1) is some(next) and next.is_attachment())
    is_in_list = match numbering.after_list(paragraphs, at) {
      :goes_on => is_introduced or is_in_row or short_titles.has(key)
      :starts_again => false
      :unclear if short_titles.has(key) => is_introduced or is_in_row
      :unclear => entries.last() == at - 1 and first.gap == :line and not first.starts_page
    }

    if not (later_titles.has(key)
        or (is_repeated and is_introduced)
        or precedes_entry
        or is_in_list) {
      break
    }

    entries.push(at)
  }

  entries
}

// Takes the labels off the agreement's entries, which leaves them as plain headings.
// `later_titles` has the labels of the schedules that are in other files.
pub fn unlabel_entries(tokens: [Token], edit paragraphs: List<Paragraph>, later_titles: [Label]) {
  for at in table_entries(tokens, paragraphs) { paragraphs[at].label = none }
  for at in listed_schedules(tokens, paragraphs, later_titles) { paragraphs[at].label = none }
}
