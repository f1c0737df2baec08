// Decides whether the top of a page goes on with an unfinished sentence. The blank lines at a page
// break say nothing about that, so the words on each side have to.
import ./english
import ./introductions
import ./labels { Label }
import ./sentences
import ./tokens { Span, Token }

// Words that can't end a sentence. "By" is left out, since a place to sign may end with it.
const linking_words = english.minor_words
  .union(english.verbs)
  .union(english.determiners)
  .union(english.word_set("but nor that which if unless where when than within see including"))
  .difference(english.word_set("by"))

const number_words = english.word_set("""
  one two three four five six seven eight nine ten eleven twelve thirteen fourteen fifteen sixteen
  seventeen eighteen nineteen twenty thirty forty fifty sixty seventy eighty ninety
  """)

// Whether a token is the first on its page, after a sentence that's unfinished.
pub fn is_carried_over(tokens: [Token], at: Int) -> Bool {
  tokens[at].starts_page
    and tokens[at - 1].key != "|"
    and (tokens[at].is_lower_word() or not sentences.has_stop_before(tokens, 0, at))
}

// Whether a blank line sets a token apart from the one before it.
pub fn follows_blank_line(tokens: [Token], at: Int) -> Bool {
  tokens[at].gap == :blank_line and not is_carried_over(tokens, at)
}

pub fn leads_on(token: Token) -> Bool {
  token.key is "," | "("
    or token.kind == :open_quote
    or (token.is_lower_word() and linking_words.has(token.key))
}

// A quotation that's longer than this isn't a term, and may never have been closed.
pub const max_term_tokens = 12

fn is_in_quoted_term(tokens: [Token], at: Int) -> Bool {
  before = tokens[..at].last_items(max_term_tokens).last_where(token => token.is_quotation_mark())
  after = tokens[at..].first_items(max_term_tokens).first_where(token => token.is_quotation_mark())
  before?.kind == :open_quote and after?.kind == :close_quote
}

// Whether a label that's carried over may begin a part, unlike the reference in "set out in
// Schedule 1", the (30) in "thirty (30) days" and the year in "June 2027."
pub fn allows_label(tokens: [Token], label: Label, line: Span) -> Bool {
  if is_in_quoted_term(tokens, line.start) { return false }

  before = tokens[line.start - 1]
  numbers = labels.numbers_of(label.id)
  if label.unit == :item { return numbers is none or not number_words.has(before.key) }
  if label.noun is none {
    is_year = numbers is some([first, ..]) and first >= 1000
    return not leads_on(before) and labels.noun_of(before.key) is none and not is_year
  }

  is_in_capitals = tokens[line.start].shape == :upper and before.shape != :upper
  ends_sentence =
    tokens[line.end - 1].key == "." and (label.end == line.end or label.unit != :clause)
  is_in_capitals or not (leads_on(before) or ends_sentence)
}

// Whether the words before `end` only lead into a definition, as "In this clause, the term" does.
fn is_start_of_definition(tokens: [Token], start: Int, end: Int) -> Bool {
  var first = end
  while first > start
      and tokens[first - 1].key is not ";" | ":"
      and not sentences.has_stop_before(tokens, start, first) {
    if english.is_verb(tokens, first - 1) { return false }
    first -= 1
  }

  english.common_words.has(tokens[first].key) or tokens[end - 1].key == ","
}

// Whether a statement that defines a term begins at the top of a page, or at the start of a line.
pub fn has_statement_at(tokens: [Token], top: Int) -> Bool {
  first = tokens[top]
  if not first.is_capitalized() and first.kind != :open_quote { return false }

  size = tokens[top + 1..].find_where(token => token.starts_page or token.key is "." | ";")
  words = Span { start: top, end: top + 1 + (size else (tokens.size - top - 1)) }
  found = introductions.find(tokens, words, starts_paragraph: false)
  statement = found.first() else return false

  // In `papers marked "Secret" are ...`, the quotation isn't the subject.
  before = tokens[top - 1].key
  is_label = before.ends_with("ed") or before is "term" | "word" | "words" | "expression" | "phrase"
  not statement.form.is_passing
    and (statement.head.start == top or english.common_words.has(first.key))
    and (statement.form.is_sure or not is_label)
}

// Whether a definition that's carried over begins a paragraph. `body` is the one before it.
pub fn begins_definition(tokens: [Token], body: Span, follows_entry: Bool) -> Bool {
  not body.is_empty()
    and has_statement_at(tokens, body.end)
    and (follows_entry or may_end_before_definition(tokens, body))
}

// Whether unfinished words at the foot of a page are apart from a definition that comes next.
pub fn may_end_before_definition(tokens: [Token], body: Span) -> Bool {
  top = body.end

  // As in: "Fees" and "Charges" mean.
  is_separator = tokens[top - 1].key is "," | "and" and tokens.get(top - 2)?.kind != :close_quote
  (is_separator or not leads_on(tokens[top - 1]))
    and not is_start_of_definition(tokens, body.start, top)
}
