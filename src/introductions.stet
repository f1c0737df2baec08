// Finds the wording by which a sentence introduces a term.
import ./english
import ./labels
import ./limits
import ./punctuation
import ./references
import ./remarks { Remark }
import ./runs
import ./tokens { Span, Token, key_at }

// `is_passing` says that the meaning comes before the term. Wording that isn't `is_sure` may be
// just a use of a term that's defined elsewhere.
pub table Form | is_passing: Bool | is_sure: Bool {
  stated       | false            | true   // "Fees" means
  pointer      | false            | true   // "Fees" has the meaning given in
  extension    | false            | true   // "Fees" includes
  loose        | false            | false  // The "Fees" are
  passing      | true             | true   // (the "Fees")
  unquoted     | true             | false  // (the Fees)
  bare         | true             | false  // (Fees)
}

// Whether a definition of this form leaves the meaning, or most of it, to another.
pub fn Form.is_partial(self) -> Bool { self is :pointer | :extension }

// `head` is the terms with their verb, or the parenthesis that they're in. `asides` are the
// parentheses before the verb that give other forms.
pub data Introduction {
  terms: List<Span>,
  form: Form,
  head: Span,
  asides: List<Span> = [],
  within: Span? = none,  // The parenthesis that a whole statement is in.
}

// What only an earlier reading of the whole contract can show about doubtful wording.
pub data Hindsight {
  uses: Set<Int> = Set(),        // The first word of each quotation that's a mere use.
  pointed_at: Set<Int> = Set(),  // Where each (Fees) opens that a pointer for its term leads to.
}

const verb_phrases: List<(Text, Form)> = [
  ("means", :stated),
  ("mean", :stated),
  ("is defined as", :stated),
  ("are defined as", :stated),
  ("be defined as", :stated),
  ("refers to", :stated),
  ("refer to", :stated),
  ("has the following meaning", :stated),
  ("have the following meaning", :stated),
  ("has the meaning", :pointer),
  ("have the meaning", :pointer),
  ("has the meanings", :pointer),
  ("have the meanings", :pointer),
  ("has the same meaning", :pointer),
  ("have the same meaning", :pointer),
  ("is defined in", :pointer),
  ("are defined in", :pointer),
  ("as defined in", :pointer),
  ("is as defined in", :pointer),
  ("includes", :extension),
  ("include", :extension),
  ("also includes", :extension),
  ("excludes", :extension),
  ("does not include", :extension),
  ("do not include", :extension),
  ("not include", :extension),
  ("is", :loose),
  ("are", :loose),
  ("be", :loose),
]

const alias_links = english.word_set(", / ( ) or and the a an together collectively")

const naming_words =
  english.word_set("called hereinafter hereafter each together collectively individually jointly")

const marking_words = english.word_set("marked labelled labeled stamped designated entitled headed")

// Returns the form that the verb at `start` gives a definition, and where the verb ends.
pub fn read_verb(tokens: [Token], start: Int) -> (Form, Int)? {
  var at = start
  while key_at(tokens, at) is "shall" | "will" | "each" { at += 1 }
  first = english.plain_verb(tokens, at)
  for (phrase, form) in verb_phrases {
    if not phrase.starts_with(first) { continue }
    words = phrase.words().list()
    if words[0] == first and every i in 1..words.size { key_at(tokens, at + i) == words[i] } {
      return (form, at + words.size)
    }
  }

  none
}

// As `read_verb`, for a verb that can only define. It may come after a comma or a colon.
fn read_defining_verb(tokens: [Token], start: Int) -> (Form, Int)? {
  (form, end) =
    try read_verb(tokens, if key_at(tokens, start) is "," | ":" | "|" { start + 1 } else { start })
  if form is :stated | :pointer and key_at(tokens, end) != "of" { (form, end) } else { none }
}

// Returns the words in the quotation that opens at `at`, and the position after it.
pub fn read_quoted(tokens: [Token], at: Int) -> (Span, Int)? {
  if tokens.get(at)?.kind != :open_quote or tokens.get(at + 1)?.kind != :word { return none }
  close =
    at + 1 + try tokens[at + 1..].find_where(token => token.kind is :open_quote | :close_quote)
  if tokens[close].kind != :close_quote { return none }

  var end = close
  while tokens[end - 1].key is "," | "." | ":" | ";" { end -= 1 }
  (Span { start: at + 1, end }, close + 1)
}

// Returns where a run of capitalized words ends. It may have links inside, as in Change of Control.
fn capitals_end(tokens: [Token], start: Int, takes_numbers: Bool = false) -> Int {
  var end = start
  for at in start..tokens.size {
    is_number = takes_numbers and at == end and tokens[at].shape == :number
    if tokens[at].is_capitalized() or is_number or (at > start and tokens[at].gap == :hyphen) {
      end = at + 1
    } else if at != end
        or at == start
        or tokens[at].key is not "of" | "and" | "for" | "in" | "to" | "&" {
      break
    }
  }

  end
}

// Steps back from a term over words such as "the term", but no further than `start`.
pub fn subject_start(tokens: [Token], start: Int, term: Int) -> Int {
  var at = term
  if at > start
      and tokens[at - 1].key is "term" | "terms" | "word" | "words" | "expression" | "phrase" {
    at -= 1
  }

  if at > start and english.articles.has(tokens[at - 1].key) { at - 1 } else { at }
}

// Reads a line that begins with an unquoted term, and then "means" or "shall mean".
pub fn read_line_opening(tokens: [Token], start: Int) -> Introduction? {
  if not tokens[start].starts_line() or not tokens[start].is_capitalized() { return none }
  first = if english.articles.has(tokens[start].key) { start + 1 } else { start }
  if not (try tokens.get(first)).is_capitalized() or english.common_words.has(tokens[first].key) {
    return none
  }

  term = Span { start: first, end: capitals_end(tokens, first, takes_numbers: true) }
  end = match (key_at(tokens, term.end), key_at(tokens, term.end + 1)) {
    ("means", _) => term.end + 1
    ("shall", "mean") => term.end + 2
    else => return none
  }

  if key_at(tokens, end) is "that" | "of" | "." | ";" { return none }
  Introduction { terms: [term], form: :stated, head: Span { start, end } }
}

// `tokens` ends where the sentence does.
type Reader {
  tokens: [Token],
  start: Int,
  starts_paragraph: Bool,
  parentheses: Map<Int, Span>,
  shouted: Set<Int>,
  pointed_at: read Set<Int>,
  remark_ends: Map<Int, Int>,  // Where each remark ends, by its first quotation mark.
  next_subject: Int? = none,   // A statement's first quotation, which no earlier one is linked to.
}

// Returns the parenthesis that opens at this position, if it gives other forms of a term.
fn Reader.aside_at(self, at: Int) -> Span? {
  brackets = try @parentheses.get(at)
  if remarks.in_parenthesis(@tokens, brackets).is_empty() { none } else { brackets }
}

// Steps over such parentheses, and the commas around them.
fn Reader.after_asides(self, start: Int) -> Int {
  var end = start
  while @aside_at(if key_at(@tokens, end) == "," { end + 1 } else { end }) is some(aside) {
    end = aside.end
  }

  if end > start and key_at(@tokens, end) == "," { end + 1 } else { end }
}

// Returns a statement, with the asides that come after its first term.
fn Reader.statement(self, terms: List<Span>, form: Form, head: Span) -> Introduction {
  var asides = List<Span>(), at = terms[0].end
  while at < head.end {
    aside = @aside_at(at)
    if aside is some(brackets) { asides.push(brackets) }
    at = aside?.end else (at + 1)
  }

  Introduction { terms, form, head, asides }
}

// Reads one quoted term, or several names for one thing, as in "Fees" or "Charges". `are_apart` is
// given the links between two quotations, and says whether the names stop there.
fn Reader.read_quoted_terms(self, start: Int, are_apart: fn(Span) -> Bool) -> (List<Span>, Int) {
  (first, first_end) = read_quoted(@tokens, start) else panic("a quotation starts here")
  var terms: List<Span> = [first], end = first_end
  loop {
    var next = end
    while alias_links.has(key_at(@tokens, next)) { next = @aside_at(next)?.end else (next + 1) }
    if @remark_ends.has(next) or @next_subject == next { return (terms, end) }
    (alias, alias_end) = read_quoted(@tokens, next) else return (terms, end)
    if are_apart(Span { start: end, end: next }) { return (terms, end) }
    terms.push(alias)
    end = alias_end
  }
}

// Returns where quotations that define nothing end. A parenthesis after them is read by itself.
fn Reader.plain_quotations_end(self, start: Int) -> Int {
  @read_quoted_terms(start, links => @tokens[links.start..links.end].any(link => link.key == "(")).1
}

// Whether a term at this position would be the subject of a statement.
fn Reader.is_subject(self, term: Int) -> Bool {
  var at = subject_start(@tokens, @start, term)
  if @tokens[at..=term].any(token => token.starts_definition) { return true }
  if limits.at_end_of(@tokens, Span { start: @start, end: at }) is not none { return true }

  if at - 3 >= @start and labels.read_item(@tokens, at - 3)?.end == at { at -= 3 }
  if at > @start and @tokens[at - 1].key == "and" { at -= 1 }
  at == @start or @tokens[at - 1].key is "," | ":" | ";" | "|"
}

// Whether quotations after a plain "and" are the subject of "includes" or the like.
fn Reader.is_added_extension(self, quoted: Span) -> Bool {
  link = subject_start(@tokens, @start, quoted.start) - 1
  if link < @start or @tokens[link].key != "and" { return false }

  // In `papers marked "a" and "b" include`, the sentence has had no verb yet.
  read_verb(@tokens, quoted.end)?.0 == :extension
    and (@tokens.get(link - 1)?.kind != :close_quote
      or any at in @start..link { read_verb(@tokens, at) is some((form, _)) and form.is_sure })
}

// Reads a statement whose verb may be further on, as in "Group", for any company, means.
fn Reader.read_statement(self, quoted: Span) -> (Form, Int)? {
  if not @is_subject(quoted.start) and not @is_added_extension(quoted) { return none }
  verb = read_verb(@tokens, quoted.end)
  mark = key_at(@tokens, quoted.end)
  has_separator = mark == "|" or punctuation.is_colon_or_dash(mark)
  var remark_end = quoted.end
  for at in quoted.end..@tokens.size {
    if at >= remark_end {
      remark_end = @aside_at(at)?.end else (@remark_ends.get(at) else at)
    }

    if at < remark_end { continue }
    if @tokens[at].kind == :open_quote or @tokens[at].key is ";" | ":" { break }
    if (verb is not none or has_separator) and read_line_opening(@tokens, at) is not none { break }
    is_noun = @tokens[at - 1].key is "by" | "other" | "electronic" | "which" | "that"
      or english.determiners.has(@tokens[at - 1].key)
    if not is_noun and read_defining_verb(@tokens, at) is some(later) { return later }
  }

  // Doubtful wording may be a remark about a word, as in: and "or" is not exclusive.
  before = @tokens[@start..subject_start(@tokens, @start, quoted.start)]
  is_remark = before.last()?.key == "and"
    or (before.last()?.key == ")" and @tokens[quoted.start + 1].is_lower_word())
  if is_remark and not (verb is some((form, _)) and form.is_sure) { return none }
  if verb is not none { return verb }

  // A list or a table of definitions may have no verbs.
  is_entry = quoted.start == @start or @tokens[quoted.start - 1].key != ","
  if is_entry and has_separator { return (:stated, quoted.end + 1) }

  if @starts_paragraph and quoted.start == @start and quoted.end < @tokens.size {
    (:loose, quoted.end)
  } else {
    none
  }
}

// Returns the position before a term's article and comma.
fn Reader.before_article(self, term: Int) -> Int {
  var at = term - 1
  if english.articles.has(key_at(@tokens, at)) { at -= 1 }
  if key_at(@tokens, at) == "," { at - 1 } else { at }
}

// As in: together the "Parties", or referred to below as the "Buyer".
fn Reader.is_named_at(self, term: Int) -> Bool {
  before = @before_article(term)
  if before < @start { return false }
  if @tokens[before].key != "as" { return naming_words.has(@tokens[before].key) }
  @tokens[@start..before].last_items(8).any(token => token.key is "referred" | "known")
}

// Whether a parenthesis names something, as (the "Fees") does and (see the "Fees" table) doesn't.
fn Reader.is_naming(self, open: Int, term: Int) -> Bool {
  is_example = key_at(@tokens, open + 1) is "see" | "e.g" | "including" | "except" | "excluding"
    or key_at(@tokens, open + 2) is "example" | "than"
    or (key_at(@tokens, open + 1) == "such" and key_at(@tokens, open + 2) == "as")
  before = @before_article(term)
  is_led_in = before == open
    or @is_subject(term)
    or @is_named_at(term)
    or @tokens[before].key is "and" | "or" | "being"
  not is_example and is_led_in
}

// Whether a quotation names what comes before it. `open` is the parenthesis that it's in, if any.
fn Reader.is_passing(self, term: Int, open: Span?) -> Bool {
  if open is some(brackets) { return @is_naming(brackets.start, term) }
  (words, _) = read_quoted(@tokens, term) else panic("a quotation starts here")
  @is_named_at(term) and @tokens[without_article(@tokens, words).start].is_capitalized()
}

// Returns where the verb would be, if these quotations were its subject.
fn Reader.verb_start(self, quoted: Span) -> Int {
  @after_asides(if key_at(@tokens, quoted.end) == ")" { quoted.end + 1 } else { quoted.end })
}

// Reads quotations as the subject of a statement.
fn Reader.read_stated(self, terms: List<Span>, quoted: Span, open: Span?) -> Introduction? {
  after = @verb_start(quoted)
  if read_defining_verb(@tokens, after) is some((form, end)) and (open is none or form == :stated) {
    return @statement(terms, form, Span { start: quoted.start, end })
  }

  if open is not none or @is_passing(quoted.start, open) { return none }
  (form, end) = try @read_statement(Span { start: quoted.start, end: after })
  @statement(terms, form, Span { start: quoted.start, end })
}

// Returns where a statement's names begin, if the linked quotations before them end another
// thought, as in: marked "secret" (the "Papers"), and "Fee" means. `open` is the parenthesis around
// the first.
fn Reader.later_subject(self, terms: [Span], quoted: Span, open: Span?) -> Int? {
  (form, _) = try read_verb(@tokens, @verb_start(quoted))
  is_first = open is none
    and (@is_subject(quoted.start)
      or @is_added_extension(Span { ..quoted, end: @verb_start(quoted) }))
  if not form.is_sure or is_first { return none }

  is_object = open is not none
    or form == :extension
    or @tokens[@start..quoted.start].last_items(2).any(word => marking_words.has(word.key))
  var subject: Int? = none, is_in_series = false
  for index in 1..terms.size {
    links = @tokens[terms[index - 1].end..terms[index].start].map(token => token.key[..])
    has_comma = links.has(",")
    has_and = links.has("and")
    is_alias = links.any(link => link is "or" | "/" | "(")
    ends_series = is_in_series and has_and
    is_in_series = has_comma and not has_and and not is_alias
    is_inside = open is some(brackets) and brackets.has(terms[index].start)
    if is_alias or is_in_series or ends_series or is_inside { continue }

    // A plain "and" may join two names, so it parts them only if nothing else does.
    if has_comma or not has_and { return terms[index].start - 1 }
    if is_object and subject is none { subject = terms[index].start - 1 }
  }

  subject
}

// Whether the quotation after these links is about something other than the parenthesis before
// them, as "b" is in: marked "a" (the "Papers") or "b", and in: Acme (the "Firm") and "b" ("Bo").
fn Reader.leaves_parenthesis(self, brackets: Span, links: Span) -> Bool {
  last_bracket = @tokens[links.start..links.end].last_where(link => link.key is "(" | ")")
  if links.end < brackets.end or last_bracket?.key != ")" or @is_named_at(links.end) {
    return false
  }

  if @tokens.get(brackets.start - 1)?.kind == :close_quote { return true }
  next = @parentheses.get(@plain_quotations_end(links.end)) else return false
  @tokens[next.start..next.end].any(token => token.kind == :open_quote)
    or @read_unquoted_parenthesis(next) is not none
}

// Reads quotations that aren't the subject of a statement, and returns where they end.
fn Reader.read_passing(self, start: Int, open: Span?) -> (Introduction?, Int) {
  if not @is_passing(start, open) { return (none, @plain_quotations_end(start)) }
  (terms, end) = @read_quoted_terms(
    start,
    links => open is some(brackets) and @leaves_parenthesis(brackets, links),
  )
  (Introduction { terms, form: :passing, head: open else Span { start, end } }, end)
}

// Reads a statement such as: Business Day means.
fn Reader.read_unquoted_statement(self, at: Int) -> Introduction? {
  if not @tokens[at].is_capitalized()
      or english.common_words.has(@tokens[at].key)
      or not @is_subject(at) {
    return none
  }

  term = Span { start: at, end: capitals_end(@tokens, at, takes_numbers: true) }
  if references.read(@tokens, at)?.span == term { return none }

  (form, end) = try read_defining_verb(@tokens, @after_asides(term.end))

  // "Capitalized Terms have the following meaning" only announces definitions.
  is_plain = @tokens[end - 1].key is "means" | "mean" | "meaning"
    and @tokens[end - 2].key != "following"
    and key_at(@tokens, end) != "that"
  if is_plain { @statement([term], form, Span { start: at, end }) } else { none }
}

// Reads a parenthesis such as (the Supplier) or (SLA), but not the title in "clause 5 (Payment)".
fn Reader.read_unquoted_parenthesis(self, brackets: Span) -> Introduction? {
  var at = brackets.start + 1
  while naming_words.has(@tokens[at].key)
      or english.articles.has(@tokens[at].key)
      or @tokens[at].key is "," | "referred" | "to" | "as" {
    at += 1
  }

  term = Span { start: at, end: capitals_end(@tokens, at) }
  is_label = labels.read_item(@tokens, brackets.start) is not none
    or labels.noun_of(@tokens[at].key) is not none
      and labels.read_id(@tokens, at + 1, labels.noun_of(@tokens[at].key)) is not none
  if term.is_empty() or term.end != brackets.end - 1 or is_label or brackets.start == @start {
    return none
  }

  is_alone = at == brackets.start + 1
  if @tokens[at - 1].is_lower_word() or (is_alone and @pointed_at.has(brackets.start)) {
    return Introduction { terms: [term], form: :unquoted, head: brackets }
  }

  is_title = references.follows_number(@tokens, brackets.start)
  is_inside_name = @tokens.get(brackets.end) is some(next) and next.is_capitalized()
  is_shouted = term.size() > 1 and @shouted.has(at)
  if is_title or is_inside_name or is_shouted or not is_alone {
    none
  } else {
    Introduction { terms: [term], form: :bare, head: brackets }
  }
}

// In ("the Buyer") the term is Buyer. But the capital A of "A Shares" is a letter.
pub fn without_article(tokens: [Token], quoted: Span) -> Span {
  first = tokens[quoted.start]
  has_article = english.articles.has(first.key)
    and (first.key != "a" or first.is_lower_word())
    and quoted.size() > 1
    and tokens[quoted.start + 1].is_capitalized()
  if has_article { Span { ..quoted, start: quoted.start + 1 } } else { quoted }
}

// Returns the parentheses that are closed, by where they open.
fn parentheses(tokens: [Token], start: Int) -> Map<Int, Span> {
  var found = Map<Int, Span>(), open = List<Int>()
  for at in start..tokens.size {
    if tokens[at].key == "(" { open.push(at) }
    if tokens[at].key == ")" and open.pop() is some(first) {
      found[first] = Span { start: first, end: at + 1 }
    }
  }

  found
}

// The `remarks` in the sentence introduce nothing. A quotation that's `known` to be a use isn't the
// subject of a statement.
pub fn find(
  tokens: [Token],
  sentence: Span,
  starts_paragraph: Bool,
  remarks: [Remark] = [],
  known: Hindsight = Hindsight {},
) -> List<Introduction> {
  var reader = Reader {
    tokens: tokens[..sentence.end],
    start: sentence.start,
    starts_paragraph,
    parentheses: parentheses(tokens[..sentence.end], sentence.start),
    shouted: runs.shouted(tokens[..sentence.end], sentence.start),
    pointed_at: known.pointed_at,
    remark_ends: Map.of(remarks, remark => (remark.first_quote(), remark.span.end)),
  }

  var found = List<Introduction>(), open = List<Span>(), at = sentence.start
  var tried_to = at  // Linked quotations are tried as a subject just once, from the first of them.
  while at < sentence.end {
    while open.last() is some(last) and last.end <= at { _ = open.pop() }

    var introduction: Introduction? = none, next = at + 1
    if reader.parentheses.get(at) is some(brackets) {
      open.push(brackets)
      introduction = reader.read_unquoted_parenthesis(brackets)
    } else if reader.remark_ends.get(at) is some(end) {
      next = end
    } else if read_quoted(reader.tokens, at) is not none {
      if at >= tried_to {
        (terms, end) = reader.read_quoted_terms(at, _ => false)
        quoted = Span { start: at, end }
        reader.next_subject = reader.later_subject(terms, quoted, open.last())
        tried_to = reader.next_subject else end
        if reader.next_subject is none and not known.uses.has(terms[0].start) {
          introduction = reader.read_stated(terms, quoted, open.last())
        }
      }

      if introduction is none { (introduction, next) = reader.read_passing(at, open.last()) }
    } else {
      introduction = reader.read_unquoted_statement(at)
    }

    at = next
    var new = introduction else continue
    new.terms = new.terms.map(term => without_article(tokens, term))
    if not new.form.is_passing and open.last() is some(brackets) and brackets.has(new.head.end) {
      new.within = brackets
    }

    if edit found.last() is some(last) and last.head == new.head {
      last.terms.extend(new.terms)
    } else {
      found.push(new)
    }

    if new.form != :passing { at = max(at, new.head.end) }
  }

  found
}
