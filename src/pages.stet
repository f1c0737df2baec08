// Finds the page breaks in text that was taken from a PDF.
import unicode

// One or more form feeds, with the blank space around them and the page number before each.
// `start` and `end` count bytes.
pub data PageBreak { start: Size, end: Size, has_blank_line: Bool }

const form_feed = '\u{c}'

fn is_page_number(line: Str) -> Bool {
  match unicode.words(line) {
    [page] | ["-", page, "-"] | ["Page", page] => is_whole_number(page)
    ["Page", page, "of", total] => is_whole_number(page) and is_whole_number(total)
    else => false
  }
}

fn is_whole_number(word: Str) -> Bool {
  not word.is_empty() and word.bytes.all(byte => byte.is_digit())
}

fn trim_end(text: Str) -> Str { unicode.split_suffix_where(text, c => c.is_space()).0 }

// Returns the size of a page without its number and the blank space at its end.
fn size_of_text(page: Str) -> Size {
  text = trim_end(page)
  last_line = text.bytes.find_last('\n').map(at => at + 1) else 0
  if is_page_number(text[last_line..]) { trim_end(text[..last_line]).size } else { text.size }
}

fn page_break(text: Str, start: Size, end: Size) -> PageBreak {
  lines = text[start..end].split('\n').list()
  has_blank_line = any at in 1..lines.size - 1 { trim_end(lines[at]).is_empty() }
  PageBreak { start, end, has_blank_line }
}

// Returns the breaks in order. A page that has no text is part of the break around it.
pub fn breaks_in(text: Str) -> List<PageBreak> {
  var spans = List<(Size, Size)>(), top: Size = 0
  while text[top..].find(form_feed) is some(size) {
    start = top + size_of_text(text[top..top + size])
    is_blank_page = start == top and not spans.is_empty()
    top += size + unicode.split_prefix_where(text[top + size..], c => c.is_space()).0.size
    if is_blank_page { spans[spans.size - 1].1 = top } else { spans.push((start, top)) }
  }

  spans.map(((start, end)) => page_break(text, start, end))
}

// Returns words that begin at byte `start` of their file, with a space for each break in them.
pub fn closed_up(words: Str, start: Size, breaks: [PageBreak]) -> Text {
  var closed = "", at = 0
  for each in breaks[breaks.partition_point(each => each.start < start)..] {
    if each.end - start > words.size { break }
    closed += "{words[at..each.start - start]} "
    at = each.end - start
  }

  closed + words[at..]
}
