// Finds the schedules that have only a heading such as "Data Processing Addendum".
import ./english
import ./headings
import ./labels { Label }
import ./lines { after_hashes, lines_of }
import ./numbering
import ./page_tops
import ./paragraphs { Paragraph }
import ./punctuation
import ./tokens { Span, Token }

fn words_of(tokens: [Token], line: Span) -> [Token] { tokens[after_hashes(tokens, line)..line.end] }

// Whether words only name an addendum, unlike "Scope of this Addendum" and "DPA: Data Addendum".
fn is_name(words: [Token]) -> Bool {
  words.last()?.key == "addendum"
    and headings.is_phrase(words, headings.max_title_words)
    and labels.read_label(words, 0) is none
    and words[0].key != "this"
    and not words[1..].any(
      word => word.follows_tab
        or word.key is ":" | "the" | "this"
        or (word.is_lower_word() and english.determiners.has(word.key))
    )
}

fn has_dash(words: [Token]) -> Bool { words[1..].any(word => punctuation.is_dash(word.key)) }

// Whether the next line could be under this one. It isn't in a list of the schedules, or in a
// glossary, where it's a meaning or the next entry.
fn could_head(words: [Token], below: [Token]) -> Bool {
  first = below.first() else return false
  if labels.read_label(below, 0) is some(label) { return label.unit != :schedule }
  not is_name(below)
    and not first.is_lower_word()
    and not (has_dash(words) and first.kind == :word and has_dash(below))
}

// Whether the words at `start` are the title of a bare label above them, or the rest of a title.
fn is_title(tokens: [Token], before: [Paragraph], start: Int) -> Bool {
  above = before.last() else return false
  if not above.body.is_empty() { return false }

  is_wrapped = tokens[start].gap == :line
    and (tokens[start].key == "addendum" or page_tops.leads_on(tokens[start - 1]))
  if above.label is not none { return above.heading.is_empty() or is_wrapped }
  is_wrapped and is_title(tokens, before[..before.size - 1], above.start)
}

// The word Addendum by itself may have a title below it. Any other heading is its own title.
fn label_of(text: Str, words: [Token], line: Span) -> Label {
  Label {
    unit: :schedule,
    noun: :addendum,
    id: words.map(word => word.key[..]).join(" "),
    heading: text[words[0].start..words[words.size - 1].end],
    end: if words.size == 1 { line.end } else { line.end - words.size },
  }
}

// Returns the addenda's labels by where they start, in a file that was read as if it had none.
pub fn find(text: Str, tokens: [Token], all: [Paragraph], is_agreement: Bool) -> Map<Int, Label> {
  var found = Map<Int, Label>(), title: Label? = none
  lines = lines_of(tokens, all.first()?.start else tokens.size)
  for at in 1..lines.size {
    line = lines[at - 1]
    words = words_of(tokens, line)
    if not is_name(words)
        or not could_head(words, words_of(tokens, lines[at]))
        or not headings.is_set_off(
          tokens,
          line,
          paragraphs.starting_at(all, line.start) is not none,
        ) {
      continue
    }

    label = label_of(text, words, line)
    before = paragraphs.starting_before(all, line.start)
    is_first = not before.any(numbering.has_numbers)
    if is_title(tokens, before, line.start) or (is_first and not is_agreement) {
      title = label
      continue
    }

    // A schedule's title may be repeated on each of its pages.
    is_repeated = title is some(own)
      and own.id == label.id
      and not before[paragraphs.starting_before(all, own.end).size..].any(
        each => each.is_attachment()
      )
    if not is_repeated and numbering.ends_clauses(tokens, all, lines[at - 1..]) {
      found[line.start] = label
    }
  }

  found
}
