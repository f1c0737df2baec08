// Stretches of the text that have no number, and so aren't in the outline.
import ./contract { Contract }
import ./page_tops
import ./paragraphs { Paragraph }
import ./punctuation
import ./references { Place }
import ./sentences
import ./tokens { Span }

// Returns where a paragraph's last sentence ends, if it goes on through others that have no label.
// Only a list goes on after a blank line or a semicolon, which may end one of a row of definitions.
pub fn sentence_end(contract: Contract, paragraph: Span) -> Int {
  is_list = punctuation.is_colon_or_dash(contract.key(paragraph.end - 1))
  var end = paragraph.end
  for next in contract.paragraphs_after(paragraph.end - 1) {
    is_wrapped = contract.key(end - 1) is "," | "and"
      and not page_tops.follows_blank_line(contract.tokens, next.start)
    if not (is_list or is_wrapped)
        or next.label is not none
        or not next.heading.is_empty()
        or sentences.has_stop_before(contract.tokens, 0, next.start) {
      break
    }

    end = next.body.end
  }

  end
}

// Returns a paragraph with any list that it leads into.
pub fn with_list(contract: Contract, paragraph: Span) -> Span {
  own = contract.part_at(paragraph.end - 1)
  var end = paragraph.end
  for next in contract.paragraphs_after(end - 1) {
    if next.label?.unit != :item or not contract.part(own).span.has(next.start) { break }
    end = next.body.end
  }

  if end == paragraph.end { end = sentence_end(contract, paragraph) }
  Span { ..paragraph, end }
}

fn is_divider(paragraph: Paragraph) -> Bool {
  if paragraph.label is some(label) {
    label.unit != :item
  } else {
    not paragraph.heading.is_empty()
  }
}

// Returns the text under the heading before this position, if that has no number. It takes in any
// Markdown headings that are deeper.
pub fn section_at(contract: Contract, at: Int) -> Place? {
  first = try contract.paragraphs_through(at).last_where(is_divider)
  if first.label is not none { return none }

  depth = first.heading.start - first.start
  next = contract.paragraphs_after(at).first_where(
    each => is_divider(each)
      and (each.label is not none or each.heading.start - each.start <= depth)
  )
  Place("the section headed \"{contract.quote(first.heading).words}\"", Span {
    start: first.start,
    end: next?.start else contract.file_at(at).span.end,
  })
}
