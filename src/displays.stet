// Finds what's set out below a meaning's colon: a paragraph or a table, and its "where" lines.
import ./contract { Contract }
import ./outline { Counter }
import ./page_tops
import ./paragraphs { Paragraph }
import ./rows
import ./sentences { Sentence }
import ./stretches
import ./tokens { Token, key_at }

const max_symbol_bytes = 3

// As in "Rate = 5%" and "B is the tax".
fn explains_symbol(words: [Token]) -> Bool {
  first = words[0]
  is_symbol = first.key.size == 1 or (first.shape == :upper and first.key.size <= max_symbol_bytes)
  rows.is_equation(words)
    or (is_symbol and key_at(words, 1) is "is" | "are" | "equals" | "means" | ":" | "-" | "–")
}

// Whether a paragraph with no label is more of what's `above` it.
fn goes_on(above: [Token], words: [Token], follows_where: Bool) -> Bool {
  first = words[0]
  has_stop = above[sentences.last_before(above, 0, above.size)].key == "."
  is_next_row =
    rows.is_row(above) and rows.is_row(words) and (first.key != "|" or first.starts_page)
  hangs_from_where = above[above.size - 1].key == "where"
    or paragraphs.leads_into_list(above, above.size)
    or explains_symbol(words)
  paragraphs.follows_colon(above, above.size)
    or first.gap == :line
    or is_next_row
    or (first.is_lower_word() and not has_stop)
    or first.key == "where"
    or (follows_where and hangs_from_where)
}

// Whether a paragraph that has a label is in a list that hangs from the `opening` one. The items
// that are counted as the definition's `own` are its neighbors.
fn hangs_from(contract: Contract, opening: Paragraph, entry: Paragraph, own: [Counter]) -> Bool {
  end = opening.body.end
  part = contract.part(contract.part_at(entry.start))
  is_led_into =
    paragraphs.follows_colon(contract.tokens, end) or contract.key(end - 1) is "where" | "of"
  if part.counter is some(counter) {
    is_first_list = contract.part(contract.part_at(end)).counter == counter
    return contract.key(end - 1) != "."
      and (not own.has(counter) or (is_led_into and is_first_list))
  }

  clause = contract.part(contract.part_at(opening.start))
  is_led_into and clause.unit() == :clause and clause.span.has(entry.start)
}

// Whether a sentence stops at a colon, or has a formula below its colon and a "where" below that.
fn leads_into_display(text: [Token], sentence: Sentence) -> Bool {
  end = sentence.span.end
  if end < sentence.paragraph.end { return false }
  paragraphs.follows_colon(text, end)
    or (key_at(text, end) == "where" and any at in sentence.span.start + 1..end {
      paragraphs.follows_colon(text, at) and text[at].starts_line()
    })
}

// Returns where the display below a sentence ends. It has no paragraph whose words begin at `limit`
// or later.
pub fn end_below(contract: Contract, sentence: Sentence, limit: Int) -> Int? {
  if not leads_into_display(contract.tokens, sentence) { return none }

  start = sentence.span.end
  (before, after) = stretches.split_at(contract, start - 1)
  own = contract.outline.enclosing(contract.part_at(start - 1))
    .filter_map(id => contract.part(id).counter)
  var last = before[before.size - 1].body, opening: Int? = none, follows_where = false
  for at, next in after {
    if next.body.start >= limit { break }

    above = contract.tokens[last.start..last.end]
    words = contract.tokens[next.body.start..next.body.end]
    if above.any(word => word.key == "where" and word.starts_line()) { follows_where = true }
    if next.label is none {
      if words.is_empty() { break }
      if not (goes_on(above, words, follows_where) or contract.is_resumed_after_page(next.body)) {
        break
      }

      opening = at
    } else if not (opening is some(index) and hangs_from(contract, after[index], next, own)) {
      break
    }

    if not words.is_empty() { last = next.body }
  }

  if last.end > start { last.end } else { none }
}
