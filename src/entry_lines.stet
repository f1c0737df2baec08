// Finds the lines that are entries if they're in a glossary.
import ./contract { Contract }
import ./cuts
import ./english
import ./entry_layouts { EntryLine }
import ./entry_places
import ./headings
import ./limits
import ./lines { lines_of }
import ./page_tops
import ./paragraphs { Paragraph }
import ./punctuation
import ./sentences
import ./tables
import ./tokens { Span }

type Finder {
  contract: read Contract,
  // Where the latest entry's meaning begins, if no blank line or clause has come since. The first
  // reading may have taken its lines for headings.
  meaning: Int? = none,
  latest: Int? = none,  // Where the latest entry starts.
  is_in_ruled_table: Bool = false,
}

// Returns the paragraph that begins with this line, if it has a label.
fn Finder.labeled(self, line: Span) -> read Paragraph? {
  paragraph = try @contract.paragraph_at(line.start)
  if paragraph.start == line.start and paragraph.label is not none { paragraph } else { none }
}

fn Finder.follows_heading(self, line: Span) -> Bool {
  if @meaning is not none { return false }
  above = @contract.paragraph_at(line.start - 1) else return true
  if not above.body.has(line.start - 1) { return true }

  // Without quotation marks, this line may have looked like the rest of a heading.
  words = @contract.tokens[above.body.start..line.start]
  above.label?.unit != :item
    and not words[1..].any(word => word.starts_line())
    and (entry_places.is_glossary_title(words)
      or (headings.is_title(words) and not words[words.size - 1].is_lower_word()))
}

fn Finder.follows_stop(self, line: Span) -> Bool {
  last = sentences.last_before(@contract.tokens, 0, line.start)
  @contract.key(last) is "." | "?" | "!" | ":" | ";"
    or (@contract.key(last) == "and" and @contract.key(last - 1) == ";")
}

// Whether a quoted definition would start at the top of this page.
fn Finder.opens_page(self, top: Int) -> Bool {
  text = @contract.tokens
  if not page_tops.is_carried_over(text, top)
      or punctuation.is_finished(text, top)
      or text[top].kind == :mark {  // This is a bullet.
    return true
  }

  above = @contract.paragraph_at(top - 1) else return true
  first = if above.body.has(top - 1) { above.body.start } else { above.start }
  words = Span { start: max(first, @meaning else first), end: top }
  page_tops.may_end_before_definition(text, words) or limits.at_end_of(text, words) is not none
}

fn Finder.starts_paragraph(self, line: Span) -> Bool {
  first = @contract.tokens[line.start]
  is_apart = if first.starts_page { @opens_page(line.start) } else { first.gap == :blank_line }
  is_apart or @follows_heading(line)
}

// Whether a line that ends with its separator has a meaning below, and doesn't just head others.
fn Finder.has_meaning_below(self, line: Span, below: [Span]) -> Bool {
  next = below.first() else return false
  words = @contract.tokens[line.start..line.end - 1]
  if words.all(word => english.common_words.has(word.key)) { return false }  // as in "Where:"

  if @contract.paragraph_at(line.start - 1) is some(above)
      and headings.is_title_under(@contract.tokens, above, line) {
    return false
  }

  is_title = entry_places.is_glossary_title(words)
  if @labeled(next)?.label is some(label) {
    own = @contract.part(@contract.part_at(line.start))
    return (label.unit == :item and not (label.id.is_empty() and is_title))
      or (label.unit == :clause and own.unit() == :clause and own.span.has(next.start))
  }

  first = @contract.tokens[next.start]
  first.is_lower_word()
    or (first.key != "#" and entry_layouts.read(@contract, below) is none and not is_title)
}

// Whether a bulleted term that's alone could as well be in a list that's part of a sentence, with
// the rest of that sentence below it.
fn Finder.is_in_plain_list(self, entry: EntryLine) -> Bool {
  above = @contract.paragraph_at(entry.span.start - 1) else return false
  if entry_layouts.is_bullet(@contract.tokens, above.start) { return above.start != @latest }
  @contract.tokens[entry.meaning].starts_page
}

// Reads the first of these lines.
fn Finder.read(self, lines: [Span]) -> EntryLine? {
  line = lines[0]
  entry = try entry_layouts.read(@contract, lines, @is_in_ruled_table)
  if @labeled(line)?.label is some(label) and (label.unit != :item or not label.id.is_empty()) {
    return none
  }

  has_meaning = entry.meaning < entry.span.end or @has_meaning_below(line, lines[1..])
  is_bulleted = entry_layouts.is_bullet(@contract.tokens, line.start)
  is_entry = match entry.layout {
    :separated => has_meaning and (is_bulleted or @starts_paragraph(line) or @follows_stop(line))
    :apart => @starts_paragraph(line) or (is_bulleted and not @is_in_plain_list(entry))
    :tabbed => has_meaning
    :row | :header => true
  }

  if is_entry { entry } else { none }
}

// Reads an entry whose terms go on over the page break after the first of these lines.
fn Finder.read_over_page(self, lines: [Span]) -> EntryLine? {
  next = try lines.get(1)
  top = next.start
  if not @contract.tokens[top].starts_page { return none }

  entry = try @read([Span { ..lines[0], end: next.end }] + lines[2..].first_items(2))
  term = try entry.terms.first_where(each => each.end > top)
  if term.start >= top or cuts.is_one_term_over_page(@contract.tokens, term, top) {
    entry
  } else {
    none
  }
}

// Notes what begins or ends with the first of these lines.
fn Finder.move_to(edit self, lines: [Span]) {
  first = @contract.tokens[lines[0].start]
  if @meaning is not none
      and (page_tops.follows_blank_line(@contract.tokens, lines[0].start)
        or first.key == "#"
        or (@labeled(lines[0])?.label is some(label) and label.unit != :item)) {
    @meaning = none
  }

  @is_in_ruled_table = tables.is_ruled(@contract.tokens, lines, @is_in_ruled_table)
}

// Returns them in the order of the text.
pub fn find(contract: Contract) -> List<EntryLine> {
  var found = List<EntryLine>(), finder = Finder { contract }
  for file in contract.files {
    lines = lines_of(contract.tokens[..file.span.end], file.span.start)
    for at, line in lines {
      if found.last() is some(last) and last.span.has(line.start) { continue }
      finder.move_to(lines[at..])
      entry = finder.read_over_page(lines[at..]) else (finder.read(lines[at..]) else continue)
      finder.meaning = if entry.layout is :row | :header { none } else { entry.meaning }
      finder.latest = entry.span.start
      found.push(entry)
    }
  }

  found
}
