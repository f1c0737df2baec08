// Finds what's set out below a meaning's colon: a paragraph or a table, and its "where" lines.
import ./contract { Contract }
import ./english
import ./headings
import ./outline { Counter }
import ./paragraphs { Paragraph }
import ./punctuation
import ./rows
import ./sentences { Sentence }
import ./tables
import ./tokens { Span, Token, key_at }

// What's been taken in so far.
type Display {
  above: [Token],  // The latest paragraph.
  has_where: Bool = false,
  symbols: Set<Text> = Set(),  // The capitalized words on the right of the formula.
  has_key: Bool = false,       // Whether a "where:" says that those are explained below.
}

fn Display.add(edit self, words: [Token]) {
  from words

  @above = words
  for at, word in words {
    if word.key == "where" and word.starts_line() {
      @has_where = true
      @has_key = key_at(words, at + 1) is ":" | ""
    }

    if @has_where { continue }
    if word.key == "=" { @symbols.clear() }
    if word.is_capitalized() and not english.common_words.has(word.key) { @symbols.add(word.key) }
  }
}

// As in "Rate = 5%" and "B is the tax".
fn Display.explains_symbol(self, words: [Token]) -> Bool {
  first = words[0]
  is_short = rows.is_symbol(first)
  verb = if is_short {
    rows.after_percent_sign(words, 1)
  } else {
    words.find_where(word => not @symbols.has(word.key)) else 0
  }

  // An em dash isn't read here, which README.md gives as a limit.
  link = key_at(words, verb)
  is_explained = link is "is" | "are" | "equals" | "means" | ":" or punctuation.is_short_dash(link)
  rows.is_equation(words) or ((is_short or @has_key) and is_explained)
}

// Whether a paragraph with no label is more of the display.
fn Display.takes(self, words: [Token]) -> Bool {
  first = words[0]
  has_stop = @above[sentences.last_before(@above, 0, @above.size)].key == "."
  hangs_from_where = @above.last()?.key == "where"
    or punctuation.leads_into_list(@above, @above.size)
    or @explains_symbol(words)
  punctuation.follows_colon(@above, @above.size)
    or first.gap == :line
    or tables.is_next_row(@above, words)
    or (first.is_lower_word() and not has_stop)
    or first.key == "where"
    or (@has_where and hangs_from_where)
}

// Whether a paragraph is a heading that was read as text only because a colon comes before it. A
// definition that starts by `limit` isn't under it.
fn is_heading(text: [Token], own: Paragraph, next: Paragraph, limit: Int) -> Bool {
  words = text[own.body.start..own.body.end]
  heads_next = if next.label is some(label) {
    label.unit == :clause and (label.id.ends_with(".1") or not label.id.has('.'))
  } else {
    next.start < limit and text[next.start].key != "where"
  }

  heads_next
    and headings.is_title(words)
    and not words.any(word => english.determiners.has(word.key))
    and words[0].is_capitalized()
    and words[1..].all(
      word => word.kind == :word and not word.follows_tab and not word.starts_line()
    )
}

// Whether a paragraph that has a label is in a list that hangs from the `opening` one. The items
// that are counted as the definition's `own` are its neighbors.
fn hangs_from(contract: Contract, opening: Paragraph, entry: Paragraph, own: [Counter]) -> Bool {
  end = opening.body.end
  part = contract.part(contract.part_at(entry.start))
  is_led_into =
    punctuation.follows_colon(contract.tokens, end) or contract.key(end - 1) is "where" | "of"
  if part.counter is some(counter) {
    is_first_list = contract.part(contract.part_at(end)).counter == counter
    return contract.key(end - 1) != "."
      and (not own.has(counter) or (is_led_into and is_first_list))
  }

  clause = contract.part(contract.part_at(opening.start))
  is_led_into and clause.unit() == :clause and clause.span.has(entry.start)
}

// Whether a sentence stops at a colon, or has only the start of a display below its colon. That's a
// formula with a "where" next, or a table that a rule or its blank lines may have cut short.
fn leads_into_display(text: [Token], sentence: Sentence) -> Bool {
  end = sentence.span.end
  if end < sentence.paragraph.end { return false }
  if punctuation.follows_colon(text, end) { return true }

  words = text[sentence.span.start..end]
  last = words.find_last_where(word => word.starts_line()) else return false
  is_cut_table = tables.is_cut_short(text, Span { start: sentence.span.start + last, end })
  (is_cut_table or key_at(text, end) == "where")
    and any at, word in words { punctuation.follows_colon(words, at) and word.starts_line() }
}

// Returns where the display below a sentence ends. It has no paragraph whose words begin at `limit`
// or later.
pub fn end_below(contract: Contract, sentence: Sentence, limit: Int) -> Int? {
  if not leads_into_display(contract.tokens, sentence) { return none }

  start = sentence.span.end
  after = contract.paragraphs_after(start - 1)
  if after is [first, second, ..] and is_heading(contract.tokens, first, second, limit) {
    return none
  }

  own = contract.outline.enclosing(contract.part_at(start - 1))
    .filter_map(id => contract.part(id).counter)
  var display = Display { above: contract.tokens[sentence.span.start..start] }
  var end: Int? = none, opening: Int? = none
  for at, next in after {
    if next.body.start >= limit { break }

    words = contract.tokens[next.body.start..next.body.end]
    if next.label is none {
      if words.is_empty()
          or not (display.takes(words) or contract.is_resumed_after_page(next.body)) {
        break
      }

      opening = at
    } else if not (opening is some(index) and hangs_from(contract, after[index], next, own)) {
      break
    }

    if words.is_empty() { continue }
    display.add(words)
    end = next.body.end
  }

  end
}
