// Finds the lines that are entries if they're in a glossary.
import ./contract { Contract }
import ./entry_layouts { EntryLine }
import ./entry_places
import ./paragraphs { Paragraph }
import ./sentences
import ./stretches
import ./tokens { Span }

type Finder {
  contract: read Contract,
  // Where the latest entry's meaning begins, if no blank line or clause has come since. The first
  // reading may have taken its lines for headings.
  meaning: Int? = none,
}

// Returns the paragraph that a token is in, or that comes before it if it's in a rule.
fn Finder.paragraph_at(self, at: Int) -> read Paragraph? {
  stretches.split_at(@contract, at).0.last()
}

// Returns the paragraph that begins with this line, if it has a label.
fn Finder.labeled(self, line: Span) -> read Paragraph? {
  paragraph = try @paragraph_at(line.start)
  if paragraph.start == line.start and paragraph.label is not none { paragraph } else { none }
}

fn Finder.follows_heading(self, line: Span) -> Bool {
  if @meaning is not none { return false }
  above = @paragraph_at(line.start - 1) else return true
  if not above.body.has(line.start - 1) { return true }

  // Without quotation marks, this line may have looked like the rest of a heading.
  words = @contract.tokens[above.body.start..line.start]
  above.label?.unit != :item
    and not words[1..].any(word => word.starts_line())
    and (entry_places.is_glossary_title(words)
      or (paragraphs.is_title(words) and not words[words.size - 1].is_lower_word()))
}

fn Finder.follows_stop(self, line: Span) -> Bool {
  last = sentences.last_before(@contract.tokens, 0, line.start)
  @contract.key(last) is "." | "?" | "!" | ":" | ";"
    or (@contract.key(last) == "and" and @contract.key(last - 1) == ";")
}

// Whether a line can't be the rest of a sentence that's wrapped.
fn Finder.starts_afresh(self, line: Span) -> Bool {
  @contract.tokens[line.start].gap == :blank_line or @follows_stop(line) or @follows_heading(line)
}

// Whether a line that ends with its separator has a meaning below, and doesn't just head others.
fn Finder.has_meaning_below(self, line: Span, next: Span) -> Bool {
  if @labeled(next)?.label is some(label) {
    own = @contract.part(@contract.part_at(line.start))
    return label.unit == :item
      or (label.unit == :clause and own.unit() == :clause and own.span.has(next.start))
  }

  first = @contract.tokens[next.start]
  first.is_lower_word()
    or (first.key != "#"
      and entry_layouts.read(@contract, next) is none
      and not entry_places.is_glossary_title(@contract.tokens[line.start..line.end - 1]))
}

// Reads the first of these lines.
fn Finder.read(self, lines: [Span]) -> EntryLine? {
  line = lines[0]
  entry = try entry_layouts.read(@contract, line)
  is_numbered = @labeled(line)?.label is some(label) and label.unit != :item
  has_meaning = entry.separator + 1 < line.end or @has_meaning_below(line, try lines.get(1))
  if not is_numbered and has_meaning and @starts_afresh(line) { entry } else { none }
}

fn Finder.ends_meaning(self, line: Span) -> Bool {
  first = @contract.tokens[line.start]
  first.gap == :blank_line
    or first.key == "#"
    or (@labeled(line)?.label is some(label) and label.unit != :item)
}

// Returns them in the order of the text.
pub fn find(contract: Contract) -> List<EntryLine> {
  var found = List<EntryLine>(), finder = Finder { contract }
  for file in contract.files {
    lines = paragraphs.lines_of(contract.tokens[..file.span.end], file.span.start)
    for at, line in lines {
      if finder.meaning is not none and finder.ends_meaning(line) { finder.meaning = none }
      entry = finder.read(lines[at..]) else continue
      finder.meaning = entry.separator + 1
      found.push(entry)
    }
  }

  found
}
