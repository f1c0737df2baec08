// An agreement and its schedules, as one list of tokens with an outline over it.
import ./addenda
import ./contents
import ./entry_layouts { EntryLine }
import ./entry_marks
import ./headings
import ./labels { Label }
import ./outline { Outline, Part, PartId }
import ./pages { PageBreak }
import ./paragraphs { Paragraph }
import ./sentences { Sentence }
import ./sole_schedule
import ./source { Quote, Source }
import ./tables
import ./tokens { Span, Token }

pub data File {
  source: Source,
  page_breaks: List<PageBreak>,
  span: Span,
  paragraphs: List<Paragraph> = [],
}

pub type Contract {
  pub readonly files: List<File>,
  pub readonly tokens: List<Token>,
  pub readonly outline: Outline,
  pub readonly sentences: List<Sentence>,  // All the text that isn't a label or a heading.
}

// Returns the heading that names a schedule which is in a file of its own.
fn File.title(self) -> read Paragraph? {
  first = try @paragraphs.first_where(each => each.label is not none or not each.body.is_empty())
  if first.is_attachment() { first } else { none }
}

fn outline_of(files: [File]) -> Outline {
  var tree = Outline()
  for index, file in files {
    if index > 0 {
      if file.title()?.label is some(label) {
        tree.open(label, file.span.start)
      } else {
        tree.open_unlabeled_schedule(file.source.name, file.span.start)
      }
    }

    for at, paragraph in file.paragraphs {
      if paragraph.label is some(label) {
        tree.open(label, paragraph.start, file.paragraphs[at + 1..])
      } else {
        tree.close_items(paragraph.start)
      }
    }

    tree.close_file(file.span.end)
  }

  tree.attach_annexes()
  tree
}

// Reads a file again from its first schedule that has no number. `headings` has their labels.
fn with_schedules(
  text: [Token],
  take plain: List<Paragraph>,
  headings: Map<Int, Label>,
) -> List<Paragraph> {
  end = headings.keys().min() else return plain

  // The heading may have been read as more of the paragraph before it.
  plain.retain(each => each.start < end)
  if edit plain.last() is some(last) { last.body.end = min(last.body.end, end) }
  plain + paragraphs.read(text, end, headings)
}

fn read_schedule(file: File, all_tokens: [Token]) -> List<Paragraph> {
  text = all_tokens[..file.span.end]
  var all = paragraphs.read(text, file.span.start)
  if sole_schedule.in_own_file(text, all) is some(heading) {
    all = with_schedules(text, all, Map.of_pairs([heading]))
  }

  with_schedules(text, all, addenda.find(file.source.text, text, all, is_agreement: false))
}

// `later_titles` has the labels of the schedules that are in other files.
fn read_agreement(file: File, all_tokens: [Token], later_titles: [Label]) -> List<Paragraph> {
  text = all_tokens[..file.span.end]
  var all = paragraphs.read(text, 0)
  contents.unlabel_entries(text, edit all, later_titles)
  if sole_schedule.in_agreement(text, all) is some(heading) {
    all = with_schedules(text, all, Map.of_pairs([heading]))
  }

  with_schedules(text, all, addenda.find(file.source.text, text, all, is_agreement: true))
}

fn lay_out(take files: List<File>, take all_tokens: List<Token>) -> Contract {
  for edit file in files[1..] { file.paragraphs = read_schedule(file, all_tokens) }

  titles = files[1..].filter_map(file => copy file.title()?.label)
  files[0].paragraphs = read_agreement(files[0], all_tokens, titles)
  for edit file in files {
    headings.restore_short_clauses(all_tokens[..file.span.end], edit file.paragraphs)
  }

  tree = outline_of(files)
  prose =
    files.flat_map(file => file.paragraphs.flat_map(each => sentences.split(all_tokens, each)))
  Contract { files, tokens: all_tokens, outline: tree, sentences: prose }
}

// The first source is the agreement, and each of the others is a schedule.
pub fn Contract.new(take sources: List<Source>) -> Contract {
  require sources.size > 0

  var files = List<File>(), all_tokens = List<Token>()
  for text in take sources {
    start = all_tokens.size
    all_tokens.append(tokens.scan(text.text))
    for at in tables.row_starts(text.text, all_tokens[start..]) {
      all_tokens[start + at].starts_row = true
    }

    page_breaks = pages.breaks_in(tokens.with_plain_spaces(text.text))
    files.push(File { source: text, page_breaks, span: Span { start, end: all_tokens.size } })
  }

  lay_out(files, all_tokens)
}

// Reads the contract again, as if each of these entries were written as `"Term": …`. The tokens
// move, so no position in the old reading holds in the new one.
pub fn Contract.with_entries(take self, entries: [EntryLine]) -> Contract {
  var files = take @files, all_tokens = List<Token>()
  for edit file in files {
    start = all_tokens.size
    all_tokens.append(entry_marks.added(@tokens, file.span, entries))
    file.span = Span { start, end: all_tokens.size }
  }

  lay_out(files, all_tokens)
}

// Reads the contract again, as if the page break before each of these tokens were a space. After a
// stop it ends the line, so that the words before it don't become a heading.
pub fn Contract.joined_at(take self, page_tops: [Int]) -> Contract {
  var all_tokens = take @tokens
  for at in page_tops {
    all_tokens[at].gap = if all_tokens[at - 1].key == "." { :line } else { :space }
    all_tokens[at].starts_page = false
  }

  lay_out(take @files, all_tokens)
}

// Reads the contract again, as if there were a stop before the definitions that start at these
// tokens.
pub fn Contract.split_at(take self, starts: [Int]) -> Contract {
  var all_tokens = take @tokens
  for edit token in all_tokens { token.starts_definition = false }
  for at in starts { all_tokens[at].starts_definition = true }
  lay_out(take @files, all_tokens)
}

pub fn Contract.key(self, at: Int) -> Str { tokens.key_at(@tokens, at) }

pub fn Contract.file_at(self, at: Int) -> read File {
  @files[@files.partition_point(file => file.span.end <= at)]
}

// Returns the paragraphs of a token's file, up to and with its own.
pub fn Contract.paragraphs_through(self, at: Int) -> [Paragraph] {
  paragraphs.starting_before(@file_at(at).paragraphs, at + 1)
}

// Returns the rest of that file's paragraphs.
pub fn Contract.paragraphs_after(self, at: Int) -> [Paragraph] {
  all = @file_at(at).paragraphs
  all[paragraphs.starting_before(all, at + 1).size..]
}

// Returns the paragraph that a token is in, or that comes before it if it's in a rule.
pub fn Contract.paragraph_at(self, at: Int) -> read Paragraph? { @paragraphs_through(at).last() }

// Returns the sentence that a token is in, or else the next one.
pub fn Contract.sentence_at(self, at: Int) -> Span {
  @sentences[@sentences.partition_point(each => each.span.end <= at)].span
}

// Whether a sentence begins a paragraph with nothing but a page break after the sentence before.
pub fn Contract.is_cut_off_by_page(self, sentence: Span) -> Bool {
  index = @sentences.partition_point(each => each.span.start < sentence.start)
  @tokens[sentence.start].starts_page and @sentences.get(index - 1)?.paragraph.end == sentence.start
}

// Whether such a sentence goes on about the one before, which isn't a table's row.
pub fn Contract.is_resumed_after_page(self, sentence: Span) -> Bool {
  sentences.refers_back(@tokens, sentence.start)
    and @is_cut_off_by_page(sentence)
    and @key(sentence.start - 1) != "|"
}

// Returns the narrowest part that a token is in.
pub fn Contract.part_at(self, at: Int) -> PartId { @outline.part_at(at) }

pub fn Contract.part(self, id: PartId) -> read Part { @outline.parts[id] }

pub fn Contract.quote(self, span: Span) -> Quote {
  require not span.is_empty()

  @file_at(span.start).source.quote(@tokens[span.start].start, @tokens[span.end - 1].end)
}
