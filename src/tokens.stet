// Splits text into words, quotation marks and other marks.
import unicode
import ./labels
import ./pages { PageBreak }

pub type Kind = word | open_quote | close_quote | mark

// What lies between a token and the one before it. A hyphen that joins two words isn't a token.
pub type Gap = nothing | hyphen | space | line | blank_line

// How a word is written: `fee`, `Fee`, `FEE` or `FEEs`, and `30`. A mark counts as `lower`.
pub type Shape = lower | capital | upper | number

// In a glossary, what a token is the first or the last of.
pub type EntryEdge = neither | entry_start | header_start | row_end

pub data Token {
  kind: Kind,
  key: Text,  // A word in lower case without its possessive ending, or else the mark itself.
  shape: Shape = :lower,
  is_possessive: Bool = false,
  gap: Gap,
  // If so, the gap is a page break, and counts as a line or a blank one.
  starts_page: Bool = false,
  follows_tab: Bool = false,         // That's on the same line as the token before.
  follows_margin_tab: Bool = false,  // That's beside a line break or a page break.
  starts_row: Bool = false,          // That's in a table or a price list.
  starts_definition: Bool = false,   // This is set only where no stop shows it.
  entry_edge: EntryEdge = :neither,
  start: Size,  // These two count bytes in the token's file.
  end: Size,
}

// A run of tokens, by their positions.
pub data Span { start: Int, end: Int }

pub fn Span.has(self, at: Int) -> Bool { @start <= at < @end }
pub fn Span.size(self) -> Int { @end - @start }
pub fn Span.is_empty(self) -> Bool { @start >= @end }

pub fn Token.is_capitalized(self) -> Bool { @shape is :capital | :upper }
pub fn Token.is_lower_word(self) -> Bool { @kind == :word and @shape == :lower }
pub fn Token.is_quotation_mark(self) -> Bool { @kind is :open_quote | :close_quote }
pub fn Token.starts_line(self) -> Bool { @gap is :line | :blank_line }
pub fn Token.starts_entry(self) -> Bool { @entry_edge is :entry_start | :header_start }

// Whether it's a mark that was added to a glossary's entry, and isn't in the file.
pub fn Token.is_supplied(self) -> Bool { @start == @end }

// Returns the key of a token, or "" if there's none at that position.
pub fn key_at(tokens: [Token], at: Int) -> Str {
  if 0 <= at < tokens.size { tokens[at].key } else { "" }
}

fn is_word_char(c: Char) -> Bool { unicode.is_letter(c) or unicode.is_digit(c) }

// An accent that's written apart from its letter, or an invisible character such as a soft hyphen.
fn is_attached(c: Char) -> Bool {
  c is '\u{300}'..='\u{36f}' or unicode.is_default_ignorable(c)
}

fn is_hyphen(c: Char) -> Bool { c is '-' | '‐' | '‑' }
fn is_apostrophe(c: Char) -> Bool { c is '\'' | '’' }

type Scanner {
  text: Str,
  at: Size = 0,
  gap: Gap = :blank_line,
  is_at_page_top: Bool = false,
  tokens: List<Token> = [],
  is_in_double_quotes: Bool = false,
  is_in_single_quotes: Bool = false,
}

// Past the end of the text, this gives a line break.
fn Scanner.char_at(self, at: Size) -> Char { @text.bytes.decode_char(at)?.0 else '\n' }

fn Scanner.char_after(self, at: Size) -> Char { @char_at(at + @char_at(at).utf8_size()) }

fn Scanner.touches_word(self) -> Bool { @gap == :nothing and @tokens.last()?.kind == :word }

// Whether the mark at `at` is inside a word, as in O'Brien, R&D, 7.2, U.S and example.com.
fn Scanner.joins_word(self, at: Size, letters_before: Int) -> Bool {
  mark = @char_at(at)
  next = @char_after(at)
  if not is_word_char(next) { return false }
  if mark == '.' { return letters_before <= 1 or not unicode.is_upper(next) }
  is_apostrophe(mark) or mark is '&' | '@'
}

fn Scanner.word_end(self) -> Size {
  var end = @at, letters = 0
  loop {
    c = @char_at(end)
    if is_word_char(c) or is_attached(c) {
      letters += 1
    } else if @joins_word(end, letters) {
      letters = 0
    } else {
      return end
    }

    end += c.utf8_size()
  }
}

fn shape_of(word: Str) -> Shape {
  chars = word.trim_suffix("s").char_list()
  first = chars.first() else return :lower
  capitals = chars.count(c => unicode.is_upper(c))
  if unicode.is_digit(first) { return :number }
  if not unicode.is_upper(first) { return :lower }
  if capitals > 1 and not chars.any(c => unicode.is_lower(c)) { :upper } else { :capital }
}

fn key_of(word: Str) -> Text {
  if word.is_ascii() { return word.lower_ascii() }
  var key = ""
  for c in unicode.nfc(unicode.lower(word)).chars {
    if not unicode.is_default_ignorable(c) {
      key.push_char(if c == '’' { '\'' } else { c })
    }
  }

  key
}

const possessive_endings: List<Text> = ["'s", "’s", "'S", "’S"]
const optional_plurals: List<Text> = ["(s)", "(es)", "(ies)"]

// Whether only capitalized words lie between the apostrophe at `at` and a closing quotation mark.
fn Scanner.has_more_of_term(self, at: Size) -> Bool {
  start = at + @char_at(at).utf8_size()
  (words, _) = unicode.split_prefix_where(@text[start..], c => is_word_char(c) or c.is_space())
  end = start + words.size
  not words.is_blank()
    and words.words().all(word => shape_of(word) != :lower)
    and is_apostrophe(@char_at(end))
    and not is_word_char(@char_after(end))
}

fn Scanner.read_word(edit self) {
  var end = @word_end()
  written = @text[@at..end]
  var word = written
  if possessive_endings.first_where(ending => written.ends_with(ending)) is some(ending) {
    word = written.trim_suffix(ending)
  }

  shape = shape_of(word)
  var is_possessive = word.size < written.size
  if is_apostrophe(@char_at(end))
      and (not @is_in_single_quotes or @has_more_of_term(end))
      and word.bytes.last() is some('s' | 'S') {
    is_possessive = true
    end += @char_at(end).utf8_size()
  } else if shape != :number
      and optional_plurals.first_where(ending => @text[end..].starts_with(ending)) is some(ending) {
    end += ending.size
  }

  @push(Token { kind: :word, key: key_of(word), shape, is_possessive, gap: @gap, start: @at, end })
}

// Straight quotation marks look the same at both ends, so their neighbors decide.
fn Scanner.kind_of_mark(edit self, mark: Char) -> Kind {
  precedes_word = is_word_char(@char_after(@at))
  match mark {
    '“' | '„' | '«' | '”' | '»' | '"' => {
      opens_again = @gap != :nothing and precedes_word
      @is_in_double_quotes = match mark {
        '"' => if @is_in_double_quotes { opens_again } else { not @touches_word() }
        else => mark is not '”' | '»'
      }

      if @is_in_double_quotes { :open_quote } else { :close_quote }
    }
    '‘' | '\'' if precedes_word and not @touches_word() => {
      @is_in_single_quotes = true
      :open_quote
    }
    '’' | '\'' if @is_in_single_quotes => {
      @is_in_single_quotes = false
      :close_quote
    }
    else => :mark
  }
}

fn Scanner.read_mark(edit self, mark: Char) {
  kind = @kind_of_mark(mark)
  @push(Token { kind, key: "{mark}", gap: @gap, start: @at, end: @at + mark.utf8_size() })
}

// Whether a word goes on from a hyphen that ended the line before. In "In this Schedule-" and
// before an item such as "ii)", that's a dash.
fn Scanner.follows_wrapped_hyphen(self, word: Token) -> Bool {
  if word.gap != :line and not @is_at_page_top { return false }
  [before, mark] = @tokens.last_items(2) else return false
  if not is_hyphen(@char_at(mark.start)) or mark.gap != :nothing { return false }

  is_in_name = before.is_capitalized()
    and labels.noun_of(before.key) is none
    and before.key is not "agreement" | "contract"
  before.kind == :word
    and word.key.size > 1
    and not labels.is_roman(word.key)
    and (word.is_lower_word() or (word.is_capitalized() and is_in_name))
}

fn Scanner.push(edit self, take token: Token) {
  if @follows_wrapped_hyphen(token) {
    _ = @tokens.pop()
    token.gap = :hyphen
  } else {
    token.starts_page = @is_at_page_top
  }

  if @tokens.last() is some(last) and @text[last.end..token.start].has('\t') {
    if token.gap == :space { token.follows_tab = true } else { token.follows_margin_tab = true }
  }

  @at = token.end
  @gap = :nothing
  @is_at_page_top = false
  @tokens.push(token)
}

// Returns the gap once `c` is added to it, or none if `c` begins a token.
fn Scanner.gap_with(self, c: Char) -> Gap? {
  is_at_margin = @gap is :line | :blank_line
  next = @char_after(@at)
  match c {
    '\n' => if is_at_margin { :blank_line } else { :line }
    _ if is_hyphen(c) and @touches_word() and is_word_char(next) => :hyphen
    '*' if is_at_margin and next == ' ' => none  // This is a bullet.
    '*' | '_' => @gap                            // These are Markdown's emphasis.
    '>' if is_at_margin => @gap                  // This is its block quotation,
    '\\' if not is_word_char(next) => @gap       // and this is its escape.
    _ if c.is_space() => if is_at_margin { @gap } else { :space }
    _ if unicode.is_default_ignorable(c) => @gap
    else => none
  }
}

// A quotation that was never closed doesn't spoil the next paragraph.
fn Scanner.end_quotations(edit self) {
  @is_in_double_quotes = false
  @is_in_single_quotes = false
}

fn Scanner.turn_page(edit self, page_break: PageBreak) {
  @at = page_break.end
  last = @tokens.last() else return
  @gap = if page_break.has_blank_line { :blank_line } else { :line }
  @is_at_page_top = true
  if page_break.has_blank_line and last.key == "." { @end_quotations() }
}

// Turns each &nbsp; into as many bytes of blank space, so that positions in the file still hold.
pub fn with_plain_spaces(written: Str) -> Text { written.replace("&nbsp;", "      ") }

pub fn scan(written: Str) -> List<Token> {
  text = with_plain_spaces(written)
  breaks = pages.breaks_in(text)
  var scanner = Scanner { text }, next_break = 0
  while scanner.at < text.size {
    c = scanner.char_at(scanner.at)
    if breaks.get(next_break) is some(page_break) and page_break.start == scanner.at {
      scanner.turn_page(page_break)
      next_break += 1
    } else if scanner.gap_with(c) is some(gap) {
      scanner.gap = gap
      scanner.at += c.utf8_size()
      if gap == :blank_line and not scanner.is_at_page_top { scanner.end_quotations() }
    } else if is_word_char(c) {
      scanner.read_word()
    } else {
      scanner.read_mark(c)
    }
  }

  scanner.tokens
}
