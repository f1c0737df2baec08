// Tells the lines of price lists, tables and formulas, such as "Setup Fee: £100", from other text.
// tables.stet says which rows go together.
import unicode
import ./english
import ./headings
import ./labels
import ./lines { line_at, runs_on }
import ./punctuation
import ./tokens { Span, Token, key_at }

// ALL and TOP are left out, since they're likelier to be words.
const currency_codes = english.word_set("""
  aed afn amd ang aoa ars aud awg azn bam bbd bdt bgn bhd bif bmd bnd bob brl bsd btn bwp byn bzd
  cad cdf chf clp cny cop crc cup cve czk djf dkk dop dzd egp ern etb eur fjd fkp gbp gel ghs gip
  gmd gnf gtq gyd hkd hnl htg huf idr ils inr iqd irr isk jmd jod jpy kes kgs khr kmf kpw krw kwd
  kyd kzt lak lbp lkr lrd lsl lyd mad mdl mga mkd mmk mnt mop mru mur mvr mwk mxn myr mzn nad ngn
  nio nok npr nzd omr pab pen pgk php pkr pln pyg qar rmb ron rsd rub rwf sar sbd scr sdg sek sgd
  shp sle sos srd ssp stn syp szl thb tjs tmt tnd try ttd twd tzs uah ugx usd uyu uzs ves vnd vuv
  wst xaf xcd xcg xof xpf yer zar zmw zwg
  """)

const digits = ascii_set("0123456789.")

fn is_sign(token: Token) -> Bool {
  token.kind == :mark
    and token.key.bytes.decode_char(0)?.0 is some('$' | '¢'..='¥' | '฿' | '₠'..='₿')
}

// The code may touch its number, as in USD100.
fn has_code(token: Token) -> Bool {
  token.shape is :upper | :number and currency_codes.has(token.key.trim_chars(digits))
}

fn has_number(token: Token) -> Bool {
  token.shape == :number or (has_code(token) and token.key.size > 3)
}

// Whether words begin with a percentage or a sum of money, such as "from US$1,000" or "5-10%".
fn begins_with_amount(words: [Token]) -> Bool {
  var is_counted = false, has_unit = false
  for at, token in words {
    // In a table of contents, "Fees - USD" has its page after a tab.
    if at > 0 and token.follows_tab and not words[0].follows_tab { break }

    is_unit = is_sign(token) or has_code(token) or token.key is "%" | "percent" | "cent"
    is_filler = token.kind == :mark
      or english.minor_words.has(token.key)
      or (key_at(words, at + 1) == "$" and words[at + 1].gap == :nothing)
    if not (is_unit or has_number(token) or is_filler) { break }
    if is_unit { has_unit = true }
    if has_number(token) { is_counted = true }
  }

  is_counted and has_unit
}

// Whether a line ends with a page number, after a row of dots or its only tab.
fn is_in_contents(line: [Token]) -> Bool {
  last = line.size - 1
  line.last()?.shape == :number
    and not has_code(line[last])
    and (line.find_where(token => token.follows_tab) == last
      or key_at(line, last - 1) == "…"
      or (key_at(line, last - 1) == "." and key_at(line, last - 2) == "."))
}

// An amount is shorter than this, so there's no need to read to the end of a long line.
const max_amount_tokens = 16

pub fn has_price(line: [Token]) -> Bool {
  not is_in_contents(line) and any at in 1..line.size {
    is_set_off = line[at].follows_tab
      or line[at].gap == :hyphen
      or line[at - 1].key == ":"
      or punctuation.is_dash_or_hyphen(line[at - 1].key)
    is_set_off and begins_with_amount(line[at..].first_items(max_amount_tokens))
  }
}

// Whether a line has only a name and its price, and so needs no stop.
pub fn is_whole_price(tokens: [Token], line: Span) -> Bool {
  words = tokens[line.start..line.end]
  may_end_in_term =
    tokens[line.end - 1].shape == :capital and tokens.get(line.end)?.shape == :capital
  headings.is_title(words)
    and has_price(words)
    and not may_end_in_term
    and not runs_on(tokens, line)
}

// What sets off a row's cells. If it has several of these, the first counts.
pub type Kind = bars | tabs | prices

pub fn kind_of(line: [Token]) -> Kind? {
  if line.any(token => token.key == "|") { return :bars }
  if line.any(token => token.follows_tab) { return :tabs }
  if has_price(line) { :prices } else { none }
}

// Whether a line is a row, where a colon or a meaning gives reason to expect a table.
pub fn is_row(line: [Token]) -> Bool { kind_of(line) is not none }

// Whether a line has bars or tabs. A tab that only sets off its number or its bullet doesn't count.
pub fn has_cells(line: [Token]) -> Bool {
  start = if labels.read_label(line, 0) is some(label) and label.unit is :clause | :item {
    label.end
  } else {
    0
  }

  any at, token in line { token.key == "|" or (token.follows_tab and at > start) }
}

// Whether a line is a row wherever it is. Any clause may have a tab after its number, so this asks
// more than `is_row`.
pub fn is_sure_row(line: [Token]) -> Bool { has_cells(line) or has_price(line) }

// Returns the position after the first tab that's between two of these words. They're read as one
// line, even over a page break or a wrapped hyphen, so a tab at that margin counts too.
pub fn first_tab(text: [Token], words: Span) -> Int? {
  for at in words.start + 1..words.end {
    if text[at].follows_tab or text[at].follows_margin_tab { return at }
  }

  none
}

// Whether a line stops at a colon, and isn't itself a row with cells.
pub fn leads_into_table(line: [Token]) -> Bool {
  punctuation.follows_colon(line, line.size) and not has_cells(line)
}

pub fn may_be_header(row: [Token]) -> Bool {
  row[0].starts_line()
    and has_cells(row)
    and not row.any(token => token.key.chars.any(c => unicode.is_digit(c)))
}

pub fn is_equation(line: [Token]) -> Bool { line.any(token => token.key == "=") }

const max_symbol_bytes = 3

// As in x, A and SC.
pub fn is_symbol(word: Token) -> Bool {
  word.key.size == 1 or (word.shape == :upper and word.key.size <= max_symbol_bytes)
}

// Steps over a "%" or a "(%)", which may follow a formula's symbol.
pub fn after_percent_sign(words: [Token], at: Int) -> Int {
  match (key_at(words, at), key_at(words, at + 1), key_at(words, at + 2)) {
    ("%", _, _) => at + 1
    ("(", "%", ")") => at + 3
    else => at
  }
}

// Whether a line is an equation, or opens as "where A is" does.
fn is_in_formula(line: [Token]) -> Bool {
  at = if line[0].key == "where" { 1 } else { 0 }
  verb = after_percent_sign(line, at + 1)
  is_equation(line) or (key_at(line, verb) == "is" and is_symbol(line[at]))
}

// Whether there's a tab before a line's first word or after its last, as beside an empty cell.
fn has_outer_tab(source: Str, line: [Token]) -> Bool {
  indent = source[..line[0].start].cut_last('\n').1 else ""
  (rest, _) = source[line[line.size - 1].end..].cut('\n')
  indent.has('\t') or rest.has('\t')
}

// Whether a line is a row like one above it, but for an empty cell or a price such as "free".
pub fn is_partial_row(source: Str, above: [Token], line: [Token]) -> Bool {
  if has_cells(above) { return has_outer_tab(source, line) }
  line[..line.size - 1].any(token => token.key == ":") and has_price(above)
}

// Whether a token begins a row, or a cell after a tab. Neither ever ends with "the".
pub fn starts_cell(text: [Token], at: Int) -> Bool {
  (text[at].starts_row or text[at].follows_tab) and key_at(text, at - 1) != "the"
}

// Whether a token begins the next line of a formula or its key.
pub fn starts_equation(text: [Token], at: Int) -> Bool {
  text[at].starts_line()
    and is_in_formula(line_at(text, at - 1))
    and (text[at].key == "where" or is_in_formula(line_at(text, at)))
}
