// Finds the glossaries, which are the places where an entry needs no quotation marks.
import ./contract { Contract }
import ./english
import ./entry_layouts { EntryLine }
import ./headings
import ./outline { PartId }
import ./paragraphs { Paragraph }
import ./rows
import ./tokens { Span, Token, key_at }

const glossary_words = english.word_set("definitions interpretation glossary")

fn speaks_of_glossary(words: [Token]) -> Bool {
  any at, word in words {
    glossary_words.has(word.key) or (word.key == "defined" and key_at(words, at + 1) == "terms")
  }
}

// As in "Defined terms", whose lower case keeps it from being read as a heading.
pub fn is_glossary_title(words: [Token]) -> Bool {
  speaks_of_glossary(words)
    and not english.common_words.has(words[0].key)
    and not english.has_verb(words)
    and words.all(
      word => word.shape != :lower
        or glossary_words.has(word.key)
        or english.minor_words.has(word.key)
        or word.key is "defined" | "terms" | "&" | "," | "/"
    )
}

fn is_numbered(paragraph: Paragraph) -> Bool { paragraph.label?.unit is not none | some(:item) }

fn is_bulleted(paragraph: Paragraph) -> Bool {
  paragraph.label is some(label) and label.unit == :item and label.id.is_empty()
}

// As in "(b) Payment. We pay monthly."
fn is_headed_item(paragraph: Paragraph) -> Bool {
  paragraph.label?.unit == :item and not is_bulleted(paragraph) and not paragraph.heading.is_empty()
}

// Whether a paragraph's text opens with a glossary's title, as in `1.1 Definitions:`.
fn opens_with_title(contract: Contract, paragraph: Paragraph) -> Bool {
  body = contract.tokens[paragraph.body.start..paragraph.body.end]
  if body.is_empty() { return false }

  size = 1
    + (body[1..].find_where(token => token.starts_line() or token.key == ":") else (body.size - 1))
  if not is_glossary_title(body[..size]) { return false }

  has_colon = key_at(body, size) == ":"
  next = body.get(if has_colon { size + 1 } else { size }) else return true
  (has_colon and is_numbered(paragraph))
    or next.gap == :blank_line
    or (next.starts_line() and not next.is_lower_word())
}

// Returns how many #s a Markdown heading has. Any other paragraph has none.
fn depth_of(contract: Contract, paragraph: Paragraph) -> Int {
  contract.tokens[paragraph.start..paragraph.heading.start].count(token => token.key == "#")
}

fn heads_glossary(contract: Contract, paragraph: Paragraph) -> Bool {
  heading = paragraph.heading
  if is_bulleted(paragraph) { return false }
  if heading.is_empty() { return opens_with_title(contract, paragraph) }

  // A line in a table of contents has had its label taken off.
  is_listed =
    paragraph.label is none and heading.start > paragraph.start + depth_of(contract, paragraph)
  not is_listed and speaks_of_glossary(contract.tokens[heading.start..heading.end])
}

pub fn is_announced_at(contract: Contract, at: Int) -> Bool {
  contract.key(at) == "following" and contract.key(at + 1) is "definitions" | "meanings"
}

// The paragraphs of one file.
type Finder { contract: read Contract, all: [Paragraph], entry_starts: read Set<Int> }

// Whether a paragraph with no label is a heading that stands apart, even in sentence case.
fn Finder.is_plain_heading(self, paragraph: Paragraph) -> Bool {
  first = @contract.tokens[paragraph.start]
  is_apart = first.gap == :blank_line or first.starts_page or first.key == "#"
  if paragraph.label is not none or not is_apart or @entry_starts.has(paragraph.start) {
    return false
  }

  words = @contract.tokens[paragraph.body.start..paragraph.body.end]
  not paragraph.heading.is_empty()
    or (headings.is_caption(words)
      and words[1..].all(word => word.kind == :word and not word.starts_line())
      and rows.first_tab(@contract.tokens, paragraph.body) is none)
}

// Returns the part that the paragraph at `index` gives a title, if its label has none of its own.
fn Finder.titled_by(self, index: Int) -> PartId? {
  above = try @all.get(index - 1)
  is_title = is_numbered(above) and above.heading.is_empty() and above.body.is_empty()
  if is_title and @all[index].label is none { @contract.part_at(above.start) } else { none }
}

// Returns where the text that follows a paragraph ends, at a heading or a numbered part. The parts
// that `is_under` it don't end it, and nor does a deeper heading if it's a Markdown heading itself.
fn Finder.section_end(self, index: Int, is_under: fn(Paragraph) -> Bool) -> Int {
  depth = depth_of(@contract, @all[index])
  next = @all[index + 1..].first_where(each => {
    divides = (is_numbered(each) and not is_under(each))
      or @is_plain_heading(each)
      or (is_headed_item(each) and is_headed_item(@all[index]))
    divides and not 0 < depth < depth_of(@contract, each)
  })

  next?.start else @contract.file_at(@all[index].start).span.end
}

// Returns all that's under a heading which has no number.
fn Finder.under_plain_heading(self, index: Int) -> List<Span> {
  heading = @all[index]
  if @titled_by(index) is some(part) {
    if @contract.tokens[heading.start].gap == :line { return @contract.outline.extent(part) }

    // After a blank line, it may be only the first of the part's headings.
    own = @contract.part(part).span
    end = min(own.end, @section_end(index, each => own.has(each.start)))
    return [Span { start: heading.start + 1, end }]
  }

  // Clauses that come straight after it are under it, until another has a heading of its own.
  clause = @all.get(index + 1)?.label
  top = clause?.id.cut('.').0 else ""
  end = @section_end(
    index,
    each => clause?.unit == :clause
      and each.label is some(label)
      and label.unit == :clause
      and (each.heading.is_empty() or label.id.cut('.').0 == top),
  )
  [Span { start: heading.start + 1, end }]
}

fn Finder.under_heading(self, index: Int) -> List<Span> {
  heading = @all[index]
  if not is_numbered(heading) { return @under_plain_heading(index) }

  // In the outline, a part goes on past a Markdown heading that has no number.
  part = @contract.part_at(heading.start)
  own = @contract.part(part).span
  depth = depth_of(@contract, heading)
  for next in @all[index + 1..] {
    if not own.has(next.start) { break }
    if next.label is none and 0 < depth_of(@contract, next) <= depth {
      return [Span { ..own, end: next.start }]
    }
  }

  @contract.outline.extent(part)
}

// Returns the rest of the clause or schedule, if a paragraph says that definitions follow. `latest`
// is the last glossary so far.
fn Finder.announced_by(self, index: Int, latest: Span?) -> List<Span> {
  paragraph = @all[index]
  for at in paragraph.heading.start..paragraph.body.end {
    if not is_announced_at(@contract, at) { continue }

    outline = @contract.outline
    part = outline.enclosing(@contract.part_at(at))
        .first_where(id => @contract.part(id).unit() != :item) else {
      if latest is some(glossary) and glossary.has(at) { return [] }
      return [Span { start: at, end: @section_end(index, _ => false) }]
    }

    extent = outline.extent(part)
    own = extent.find_where(span => span.has(at)) else panic("a part has its own words")
    return [Span { ..extent[own], start: at }] + extent[own + 1..]
  }

  []
}

// Returns the glossaries that the contract's own words mark out. A first reading may have taken
// some of the `lines` for headings, but those end no glossary.
pub fn find(contract: Contract, lines: [EntryLine]) -> List<Span> {
  entry_starts = Set.of(lines.map(line => line.span.start))
  var glossaries = List<Span>()
  for file in contract.files {
    finder = Finder { contract, all: file.paragraphs, entry_starts }
    for index, paragraph in file.paragraphs {
      if heads_glossary(contract, paragraph) { glossaries.append(finder.under_heading(index)) }
      glossaries.append(finder.announced_by(index, glossaries.last()))
    }
  }

  glossaries
}

// Returns the lines that really are entries.
pub fn within(glossaries: [Span], lines: [EntryLine]) -> List<EntryLine> {
  // A layout defines nothing outside a glossary, and is never passed over inside one.
  claim every line: EntryLine {
    result.has(line)
      == (lines.has(line)
        and any place in glossaries { place.start <= line.span.start < place.end })
  }

  lines.filter(line => glossaries.any(place => place.has(line.span.start)))
}
