// Tells the lines that could be headings from those that say something.
import ./english
import ./entry_places
import ./labels { Label }
import ./lines { runs_on }
import ./page_tops
import ./paragraphs { Paragraph }
import ./punctuation { is_finished, leads_into_list }
import ./titles
import ./tokens { Span, Token, key_at }

// A longer line isn't taken for a heading, so that no wording escapes the audit.
pub const max_title_words = 12
const max_caption_words = 8

// Whether these words could name something, and don't state anything.
pub fn is_phrase(words: [Token], max_words: Int) -> Bool {
  1 <= words.count(token => token.kind == :word) <= max_words
    and words[words.size - 1].key is not "," | ";" | "and" | "or"
    and words.all(token => token.kind is :word | :mark and token.key != "|")
    and not english.has_verb(words)
}

// As in "In this Schedule". This is looser than `entry_terms.sets_scope`, since a limit that passed
// for a heading would never be read.
fn looks_like_limit(words: [Token]) -> Bool {
  words[0].key is "in" | "for"
    and words.any(token => labels.noun_of(token.key) is not none or token.key == "agreement")
}

// As in "Limits on Liability".
pub fn is_title(words: [Token]) -> Bool {
  is_phrase(words, max_title_words)
    and not words[0].is_lower_word()
    and not looks_like_limit(words)
    and words.all(token => not token.is_lower_word() or english.minor_words.has(token.key))
}

// As in "Limits on liability", but not "It ends in May".
pub fn is_caption(words: [Token]) -> Bool {
  is_phrase(words, max_caption_words)
    and words[0].is_capitalized()
    and not looks_like_limit(words)
    and not english.determiners.has(words[0].key)
    and not (words[0].shape == :capital
      and words[0].key is "it" | "we" | "you" | "they"
      and key_at(words, 1) != "and")
    and words[words.size - 1].key is not "." | ":"
}

// Whether a line that's only "The Schedule" is apart from the sentences around it, and in no list.
pub fn is_set_off(tokens: [Token], line: Span, starts_paragraph: Bool) -> Bool {
  first = tokens[line.start]
  if runs_on(tokens, line, is_set_as_heading: true) { return false }
  if starts_paragraph { return true }
  if is_finished(tokens, line.start) {
    return first.starts_page or not leads_into_list(tokens, line.start)
  }

  // A signature has no full stop.
  before = tokens[line.start - 1]
  not page_tops.leads_on(before)
    and (first.starts_page or (first.shape == :upper and before.shape != :upper))
}

// Whether a line is a title under a schedule's heading, though it has a colon or lacks capitals.
pub fn is_title_under(tokens: [Token], above: Paragraph, line: Span) -> Bool {
  if not above.is_attachment() or runs_on(tokens, line, is_set_as_heading: true) { return false }

  whole = tokens[line.start..line.end]
  words = if whole.last()?.key == ":" { whole[..whole.size - 1] } else { whole }
  if not above.heading.is_empty() { return titles.names_definitions(words) }
  entry_places.is_glossary_title(words)
    or (is_caption(whole)
      and whole.all(word => word.kind == :word and not word.follows_tab)
      and line.end < tokens.size
      and page_tops.has_statement_at(tokens, line.end))
}

// Whether the next line is in this clause. If it isn't, "7. Pay the Fees." is all the clause says.
pub fn has_text_below(tokens: [Token], clause: Label, line: Span) -> Bool {
  next = labels.read_label(tokens, line.end) else return line.end < tokens.size
  next.unit is :item | :part or next.id.starts_with("{clause.id.trim_suffix(".0")}.")
}

// Whether a line's # or its label makes it a heading, whatever its words.
pub fn is_marked(tokens: [Token], line: Span, label: Label?) -> Bool {
  tokens[line.start].key == "#" or label?.unit is some(:schedule | :annex | :part | :article)
}

// Returns the size of a heading that runs into its text, as in "Late Payment. Interest accrues."
pub fn run_in_size(words: [Token]) -> Int? {
  stop = try words.find_where(token => token.key is "." | ":")
  next = try words.get(stop + 1)
  starts_text = next.is_capitalized()
    or next.kind == :open_quote
    or (next.key == "(" and words[stop].key == ".")
  if starts_text and is_title(words[..stop]) { stop + 1 } else { none }
}

// Whether the `words` after a line's label are all a heading. Those before a colon may be the
// subject of a list, as in "7.2 The Supplier:".
pub fn fills_line(tokens: [Token], line: Span, label: Label?, words: [Token]) -> Bool {
  if label?.unit == :item or runs_on(tokens, line) { return false }

  last = tokens[line.end - 1].key
  if label is some(clause) {
    return match last {
      ":" => false
      "." => is_title(words) and has_text_below(tokens, clause, line)
      else => is_title(words) or is_caption(words)
    }
  }

  is_subject =
    last == ":" and words.any(token => token.is_lower_word() or english.determiners.has(token.key))
  last != "." and not is_subject and is_title(words)
}

// Whether a sub-clause is the next entry of a list that has no stops.
fn is_next_entry(tokens: [Token], previous: Paragraph, clause: Label) -> Bool {
  (parent, some(_)) = clause.id.cut_last('.') else return false
  previous.label is some(sibling)
    and sibling.id.cut_last('.').0 == parent
    and previous.heading.is_empty()
    and not is_finished(tokens, previous.body.end)
}

// A short clause with no stop looks like a heading. If it heads nothing, and isn't repeated as the
// entries of a table of contents are, this makes it the clause's text.
pub fn restore_short_clauses(tokens: [Token], edit all: List<Paragraph>) {
  headings = all.map(
    each => (
      "{each.label?.id else ""}",
      tokens[each.heading.start..each.heading.end].map(word => "{word.key}"),
    )
  )
  var counts = Map<(Text, List<Text>), Int>()
  for heading in headings { counts.increment(heading) }

  for at in 0..all.size {
    clause = all[at].label else continue
    heading = all[at].heading
    words = tokens[heading.start..heading.end]
    if clause.unit != :clause or words.is_empty() or not all[at].body.is_empty() { continue }

    precedes_schedule = all.get(at + 1) is some(next) and next.is_attachment()
    is_sentence = words[words.size - 1].key == "." and tokens[all[at].start].key != "#"
    is_in_contents =
      not is_sentence and (counts[headings[at]] > 1 or words[words.size - 1].shape == :number)
    is_text =
      not is_title(words) or is_sentence or (at > 0 and is_next_entry(tokens, all[at - 1], clause))
    if is_text
        and not is_in_contents
        and (precedes_schedule or not has_text_below(tokens, clause, heading)) {
      all[at].body = heading
      all[at].heading.end = heading.start
    }
  }
}
