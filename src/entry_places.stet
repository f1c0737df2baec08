// Finds the glossaries, which are the places where an entry needs no quotation marks.
import ./contract { Contract }
import ./english
import ./entry_layouts { EntryLine }
import ./paragraphs { Paragraph }
import ./tokens { Span, Token, key_at }

const glossary_words = english.word_set("definitions interpretation glossary")

fn speaks_of_glossary(words: [Token]) -> Bool {
  any at, word in words {
    glossary_words.has(word.key) or (word.key == "defined" and key_at(words, at + 1) == "terms")
  }
}

// As in "Defined terms", whose lower case keeps it from being read as a heading.
pub fn is_glossary_title(words: [Token]) -> Bool {
  speaks_of_glossary(words)
    and not english.common_words.has(words[0].key)
    and not english.has_verb(words)
    and words.all(
      word => word.is_capitalized()
        or glossary_words.has(word.key)
        or english.minor_words.has(word.key)
        or word.key is "defined" | "terms" | "&" | "," | "/"
    )
}

// Whether a paragraph's text opens with a glossary's title, as in `1.1 Definitions:`.
fn opens_with_title(contract: Contract, paragraph: Paragraph) -> Bool {
  body = contract.tokens[paragraph.body.start..paragraph.body.end]
  if body.is_empty() { return false }

  size = 1
    + (body[1..].find_where(token => token.starts_line() or token.key == ":") else (body.size - 1))
  is_glossary_title(body[..size]) and match body[size..] {
    [] => true
    [colon, next, ..] if colon.key == ":" => paragraph.label is not none or next.starts_line()
    [next, ..] => not next.is_lower_word() or next.gap == :blank_line
  }
}

fn heads_glossary(contract: Contract, paragraph: Paragraph) -> Bool {
  heading = paragraph.heading
  if heading.is_empty() { return opens_with_title(contract, paragraph) }
  speaks_of_glossary(contract.tokens[heading.start..heading.end])
}

// Returns the glossaries that the contract's own words mark out.
pub fn find(contract: Contract) -> List<Span> {
  var glossaries = List<Span>()
  for file in contract.files {
    for paragraph in file.paragraphs {
      if paragraph.label is some(label)
          and label.unit != :item
          and heads_glossary(contract, paragraph) {
        glossaries.append(contract.outline.extent(contract.part_at(paragraph.start)))
      }
    }
  }

  glossaries
}

// Returns the lines that really are entries.
pub fn within(glossaries: [Span], lines: [EntryLine]) -> List<EntryLine> {
  // A layout defines nothing outside a glossary, and is never passed over inside one.
  claim every line: EntryLine {
    result.has(line)
      == (lines.has(line)
        and any place in glossaries { place.start <= line.span.start < place.end })
  }

  lines.filter(line => glossaries.any(place => place.has(line.span.start)))
}
