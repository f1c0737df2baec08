// Gives each entry the tokens of `"Term": …`, so that no other module has to know its layout. A
// mark that's supplied covers no bytes, so a quotation still has just the file's own words.
import ./entry_layouts { EntryLine }
import ./introductions
import ./tokens { Kind, Span, Token }

fn supplied(kind: Kind, key: Str, offset: Size) -> Token {
  Token { kind, key, gap: :nothing, start: offset, end: offset }
}

fn marked(text: [Token], entry: EntryLine) -> List<Token> {
  unquoted = entry.terms.filter(
    term => term.start == entry.span.start or text[term.start - 1].kind != :open_quote
  )

  // After a quoted term and a tab, "includes" has always added to another definition.
  needs_colon = not entry.has_separator
    and introductions.read_verb(text[..entry.span.end], entry.meaning)?.0 != :extension

  var words = List<Token>()
  for at in entry.span.start..entry.span.end {
    var token = text[at]
    if at > entry.span.start and token.starts_line() {
      token.gap = :space
      token.starts_page = false
    }

    if at + 1 == entry.meaning and entry.has_separator { token.key = ":" }
    if at == entry.meaning and needs_colon { words.push(supplied(:mark, ":", text[at - 1].end)) }
    if unquoted.any(term => term.start == at) {
      words.push(Token { ..supplied(:open_quote, "\"", token.start), gap: token.gap })
      token.gap = :nothing
      token.starts_page = false
    }

    words.push(token)
    if unquoted.any(term => term.end == at + 1) {
      words.push(supplied(:close_quote, "\"", text[at].end))
    }
  }

  words[0].starts_page = text[entry.span.start].starts_page
  words[0].entry_edge = if entry.layout == :header { :header_start } else { :entry_start }
  if entry.layout == :row { words[words.size - 1].entry_edge = :row_end }
  words
}

// Returns a file's tokens, with the marks of those entries that are in it.
pub fn added(text: [Token], file: Span, entries: [EntryLine]) -> List<Token> {
  var words = List<Token>(), at = file.start
  for entry in entries {
    if not file.has(entry.span.start) { continue }
    words.extend(text[at..entry.span.start])
    words.append(marked(text, entry))
    at = entry.span.end
  }

  words.extend(text[at..file.end])
  words
}
