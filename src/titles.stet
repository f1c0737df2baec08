// Tells a schedule of definitions from any other, by its title alone.
import ./contract { Contract }
import ./labels
import ./outline { PartId }
import ./tokens { Token }

const definition_titles: List<Text> = [
  "definitions",
  "defined terms",
  "glossary",
  "glossary of terms",
  "glossary of defined terms",
]

// Those are all shorter than this, so there's no need to read to the end of a long line.
const max_title_tokens = 16

pub fn names_definitions(title: [Token]) -> Bool {
  last = title.find_last_where(token => token.kind == :word or token.key == "|") else return false
  words = title[..=last].map(token => token.key[..]).join(" ")
  definition_titles.has(words.trim_suffix(" and interpretation"))
}

// Whether the token at `at` goes on with the title before it, which may be wrapped.
fn goes_on(text: [Token], at: Int) -> Bool {
  if text[at].gap != :line { return text[at].gap != :blank_line }
  text[at - 1..=at].any(word => word.key is "of" | "and")
    or (text[at].is_lower_word() and labels.read_label(text, at) is none)
}

// Returns the rest of a label's line, or else the next line of text if that has no label.
fn title_after(contract: Contract, label_end: Int) -> [Token] {
  rest = contract.tokens[label_end..contract.file_at(label_end - 1).span.end]
  first = rest.find_where(token => token.kind == :word) else return []
  if contract.paragraph_at(label_end + first) is some(paragraph)
      and paragraph.start >= label_end
      and paragraph.label is not none {
    return []
  }

  words = rest[first..].first_items(max_title_tokens)
  var size = 1
  while size < words.size and goes_on(words, size) { size += 1 }
  words[..size]
}

// Returns what's in the parenthesis that these words end with, if they do.
fn closing_parenthesis(words: [Token]) -> [Token]? {
  if words.last()?.key != ")" { return none }
  open = try words.find_last_where(token => token.key == "(")
  words[open + 1..words.size - 1]
}

// Whether a part is a schedule, an annex or the like whose whole title is one of those above.
pub fn is_of_definitions(contract: Contract, id: PartId) -> Bool {
  part = contract.part(id)
  label = part.label else return false
  if not label.unit.is_attachment() { return false }
  if label.owner is none { return names_definitions(title_after(contract, label.end)) }

  // An annex to a schedule that isn't in these files has no other part to give its definitions to.
  owner = part.outer() else panic("an annex is in the contract")
  if label.owner != contract.part(owner).key { return false }

  // The "to Schedule 1" may be on the line after the label's.
  text = contract.tokens[..contract.file_at(label.end - 1).span.end]
  end = labels.with_owner(text, label)?.end else label.end
  first = contract.paragraph_at(label.end - 1) else panic("a label is in a paragraph")
  heading = text[first.start..end]
  link = heading.find_where(word => word.key == "to") else panic("the annex is headed \"to\"")
  if closing_parenthesis(heading[..link]) is some(own) { return names_definitions(own) }

  // In "Annex A to Schedule 1 (Glossary)", the title is the annex's unless it's the schedule's.
  names_definitions(title_after(contract, end))
    or (closing_parenthesis(heading) is some(last)
      and names_definitions(last)
      and not is_of_definitions(contract, owner))
}
