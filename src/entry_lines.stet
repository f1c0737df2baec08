// Finds the lines that are entries if they're in a glossary.
import ./contract { Contract }
import ./entry_layouts { EntryLine }
import ./entry_places
import ./paragraphs { Paragraph }
import ./sentences
import ./stretches
import ./tokens { Span }

type Finder {
  contract: read Contract,
  // Where the latest entry's meaning begins, if no blank line or clause has come since. The first
  // reading may have taken its lines for headings.
  meaning: Int? = none,
  is_in_table: Bool = false,
}

// Returns the paragraph that a token is in, or that comes before it if it's in a rule.
fn Finder.paragraph_at(self, at: Int) -> read Paragraph? {
  stretches.split_at(@contract, at).0.last()
}

// Returns the paragraph that begins with this line, if it has a label.
fn Finder.labeled(self, line: Span) -> read Paragraph? {
  paragraph = try @paragraph_at(line.start)
  if paragraph.start == line.start and paragraph.label is not none { paragraph } else { none }
}

fn Finder.follows_heading(self, line: Span) -> Bool {
  if @meaning is not none { return false }
  above = @paragraph_at(line.start - 1) else return true
  if not above.body.has(line.start - 1) { return true }

  // Without quotation marks, this line may have looked like the rest of a heading.
  words = @contract.tokens[above.body.start..line.start]
  above.label?.unit != :item
    and not words[1..].any(word => word.starts_line())
    and (entry_places.is_glossary_title(words)
      or (paragraphs.is_title(words) and not words[words.size - 1].is_lower_word()))
}

fn Finder.follows_stop(self, line: Span) -> Bool {
  last = sentences.last_before(@contract.tokens, 0, line.start)
  @contract.key(last) is "." | "?" | "!" | ":" | ";"
    or (@contract.key(last) == "and" and @contract.key(last - 1) == ";")
}

fn Finder.starts_paragraph(self, line: Span) -> Bool {
  @contract.tokens[line.start].gap == :blank_line or @follows_heading(line)
}

// Whether a line that ends with its separator has a meaning below, and doesn't just head others.
fn Finder.has_meaning_below(self, line: Span, below: [Span]) -> Bool {
  next = below.first() else return false
  if @labeled(next)?.label is some(label) {
    own = @contract.part(@contract.part_at(line.start))
    return label.unit == :item
      or (label.unit == :clause and own.unit() == :clause and own.span.has(next.start))
  }

  first = @contract.tokens[next.start]
  first.is_lower_word()
    or (first.key != "#"
      and entry_layouts.read(@contract, below) is none
      and not entry_places.is_glossary_title(@contract.tokens[line.start..line.end - 1]))
}

// Reads the first of these lines.
fn Finder.read(self, lines: [Span]) -> EntryLine? {
  line = lines[0]
  entry = try entry_layouts.read(@contract, lines, @is_in_table)
  if @labeled(line)?.label is some(label) and (label.unit != :item or not label.id.is_empty()) {
    return none
  }

  has_meaning = entry.meaning < entry.span.end or @has_meaning_below(line, lines[1..])
  is_entry = match entry.layout {
    :separated => has_meaning and (@starts_paragraph(line) or @follows_stop(line))
    :apart => @starts_paragraph(line)
    :tabbed => has_meaning
    :row | :header => true
  }

  if is_entry { entry } else { none }
}

// Whether a line is the rule under a Markdown table's first row.
fn Finder.is_table_rule(self, line: Span) -> Bool {
  words = @contract.tokens[line.start..line.end]
  paragraphs.is_rule(words) and words.any(token => token.key == "|")
}

// Notes what begins or ends with the first of these lines.
fn Finder.move_to(edit self, lines: [Span]) {
  first = @contract.tokens[lines[0].start]
  if @meaning is not none
      and (first.gap == :blank_line
        or first.key == "#"
        or (@labeled(lines[0])?.label is some(label) and label.unit != :item)) {
    @meaning = none
  }

  if first.gap == :blank_line and not first.starts_page { @is_in_table = false }
  if lines.get(1) is some(next) and @is_table_rule(next) { @is_in_table = true }
}

// Returns them in the order of the text.
pub fn find(contract: Contract) -> List<EntryLine> {
  var found = List<EntryLine>(), finder = Finder { contract }
  for file in contract.files {
    lines = paragraphs.lines_of(contract.tokens[..file.span.end], file.span.start)
    for at, line in lines {
      if found.last() is some(last) and last.span.has(line.start) { continue }
      finder.move_to(lines[at..])
      entry = finder.read(lines[at..]) else continue
      finder.meaning = if entry.layout is :row | :header { none } else { entry.meaning }
      found.push(entry)
    }
  }

  found
}
