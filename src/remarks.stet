// Finds remarks such as: and "Controls" and "Controlled" shall be construed accordingly, or have
// correlative meanings. The quoted words are other forms of a term, which the code calls its
// variants.
import ./english
import ./introductions { read_quoted, read_verb }
import ./page_tops
import ./phrases { Phrase }
import ./tokens { Span, Token, key_at }

// If the remark names its term, as "correlative to Control" does, `object` begins with that. One
// that's unquoted has no variants.
pub data Remark { span: Span, variants: List<Span>, object: Span? = none }

pub fn Remark.names(self, tokens: [Token], term: Span) -> Bool {
  object = @object else return false
  words = tokens[object.start..object.end]
  Phrase.of(tokens[term.start..term.end]).begins(words)
    and not (words.get(term.size()) is some(next) and next.is_capitalized())
}

pub fn Remark.may_be_about(self, tokens: [Token], term: Span) -> Bool {
  term.start < @span.start and (@object is none or @names(tokens, term))
}

// Returns the position of the remark's first quotation mark.
pub fn Remark.first_quote(self) -> Int { @variants[0].start - 1 }

// Whether the remark opens its sentence, but for a phrase such as "As used here,".
pub fn Remark.opens(self, tokens: [Token], sentence: Span) -> Bool {
  before = tokens[sentence.start..@span.start]
  last = before.last() else return true
  (last.key == "," and not english.has_verb(before)) or (before.size == 1 and last.key == "(")
}

// What may stand before a variant, as in: any reference to the related term "Controlled".
const lead_words = english.determiners.union(english.word_set("""
  term terms word words expression expressions phrase phrases form forms variant variants verb noun
  variation variations derivative derivatives cognate cognates related similar corresponding other
  grammatical its their both as including reference references to in agreement
  """))

const auxiliaries = english.word_set("shall will must should is are be being")

const verb_fillers =
  english.word_set("to each all both also likewise read and or construed interpreted")

// What may stand between "correlative to" and a term, or in its place.
const object_leads =
  english.word_set("it the that those of term word meaning meanings definition foregoing")

// The words in a quotation, and the position after its closing mark.
data Quotation { words: Span, end: Int }

// Reads quotations that have only links and lead words between them.
fn read_list(tokens: [Token], start: Int) -> List<Quotation> {
  var list = List<Quotation>(), at = start
  while read_quoted(tokens, at) is some((words, end)) {
    list.push(Quotation { words, end })
    at = end
    while key_at(tokens, at) is "," | "/" | "and" | "or" or lead_words.has(key_at(tokens, at)) {
      at += 1
    }
  }

  list
}

// Steps over words that widen the subject, such as "and related expressions".
fn after_aside(tokens: [Token], start: Int) -> Int {
  first = if key_at(tokens, start) is "," | "(" { start + 1 } else { start }
  if key_at(tokens, first) is not "and" | "or" | "in" | "when" | "where" { return start }

  for at in first + 1..tokens.size {
    key = tokens[at].key
    is_allowed_mark =
      (key == "," and key_at(tokens, at + 1) != "and") or (key == ")" and tokens[start].key == "(")
    if tokens[at].kind != :word and not is_allowed_mark { break }
    if auxiliaries.has(key)
        or read_verb(tokens, at) is not none
        or read_correlative(tokens, at) is not none {
      return at
    }
  }

  start
}

// Where the verb of a remark ends, with the words that go with it. See `Remark` for `object`.
data Predicate { end: Int, object: Span? = none }

// Reads what comes after "correlative to".
fn read_object(tokens: [Token], start: Int) -> Predicate {
  var at = start
  while object_leads.has(key_at(tokens, at)) { at += 1 }
  if read_quoted(tokens, at) is some((words, end)) { return Predicate { end, object: words } }

  is_named = tokens.get(at) is some(word) and word.is_capitalized()
  Predicate { end: at, object: if is_named { Span { start: at, end: tokens.size } } else { none } }
}

// Reads "have correlative meanings" or "have meanings correlative", or their singulars.
fn read_correlative(tokens: [Token], start: Int) -> Predicate? {
  if key_at(tokens, start) is not "have" | "has" | "having" { return none }
  at = if english.articles.has(key_at(tokens, start + 1)) { start + 2 } else { start + 1 }
  match (key_at(tokens, at), key_at(tokens, at + 1)) {
    ("correlative", "meaning" | "meanings") | ("meaning" | "meanings", "correlative") => {}
    else => return none
  }

  if key_at(tokens, at + 2) == "to" {
    read_object(tokens, at + 3)
  } else {
    Predicate { end: at + 2 }
  }
}

// Reads "shall be construed accordingly", "shall have correlative meanings" or the like.
fn read_predicate(tokens: [Token], start: Int) -> Predicate? {
  var at = if key_at(tokens, start) == "," { start + 1 } else { start }
  while auxiliaries.has(key_at(tokens, at)) or verb_fillers.has(key_at(tokens, at)) {
    at += 1

    // As in: shall, where the context permits, be construed accordingly.
    if key_at(tokens, at) == "," and auxiliaries.has(tokens[at - 1].key) {
      at += 2 + try tokens[at + 1..].find_where(token => token.kind != :word)
      if tokens[at - 1].key != "," { return none }
    }
  }

  is_whole =
    key_at(tokens, at - 1) is "construed" | "interpreted" and key_at(tokens, at) == "accordingly"
  if is_whole { Predicate { end: at + 1 } } else { read_correlative(tokens, at) }
}

// Returns where the lead words before a quotation begin.
fn lead_start(tokens: [Token], sentence_start: Int, quotation: Quotation) -> Int {
  var at = quotation.words.start - 1
  while at > sentence_start and lead_words.has(tokens[at - 1].key) { at -= 1 }
  at
}

// How clearly the words before a quotation open a new clause. A list may begin in the meaning, as
// in: papers marked "Private", and "Secrets" shall be construed accordingly.
type Opening = clear | possible | unlikely

fn opening_of(tokens: [Token], sentence_start: Int, list: [Quotation], index: Int) -> Opening {
  lead = lead_start(tokens, sentence_start, list[index])
  if lead == sentence_start {
    return if key_at(tokens, lead - 1) == "." { :clear } else { :possible }
  }

  link = tokens[lead - 1].key
  before_link = if tokens.get(lead - 2)?.kind == :close_quote { lead - 3 } else { lead - 2 }
  ends_series = index > 1
    and not tokens[list[index - 2].end..list[index - 1].words.start].any(
      token => token.key is "and" | "or"
    )
  if link is "and" | "with" and key_at(tokens, before_link) is "," | ";" | "(" and not ends_series {
    return :clear
  }

  // An article marks a term that's being used or named, as in (the "Fee" and "Fees" shall ...).
  has_article = english.articles.has(key_at(tokens, list[index].words.start - 2))
  opens_page = tokens[lead].starts_page
    and not page_tops.leads_on(tokens[lead - 1])
    and not link.ends_with("ed")
  is_linked = link == "and" or (index == 0 and (link is "," | ";" | "(" or opens_page))
  if is_linked and not has_article { :possible } else { :unlikely }
}

// Returns the remark that a list of quotations is, or ends with.
fn read_remark(tokens: [Token], sentence_start: Int, list: [Quotation]) -> Remark? {
  list_end = (try list.last()).end
  verb = after_aside(tokens, list_end)
  predicate = try read_predicate(tokens, verb)

  openings = List.filled_by(list.size, index => opening_of(tokens, sentence_start, list, index))
  first = openings.find(:clear) else (openings.find(:possible) else (list.size - 1))

  // In `marked "Private", and related words shall be ...`, the subject has no quotation.
  is_sure = openings[first] == :clear or (first == 0 and openings[first] == :possible)
  if verb > list_end and not is_sure { return none }

  Remark {
    span: Span { start: lead_start(tokens, sentence_start, list[first]), end: predicate.end },
    variants: list[first..].map(quotation => quotation.words),
    object: predicate.object,
  }
}

pub fn find(tokens: [Token], sentence: Span) -> List<Remark> {
  words = tokens[..sentence.end]
  var found = List<Remark>(), at = sentence.start
  while at < sentence.end {
    list = read_list(words, at)
    at = list.last()?.end else (at + 1)
    if read_remark(words, sentence.start, list) is some(remark) { found.push(remark) }
  }

  found
}

fn is_link(token: Token) -> Bool { token.key is "," | ";" | "/" | "(" | ")" | "and" | "or" }

// How well the words between two links would do in a remark's subject. "Controls" and "related
// terms" clearly do, but "the Control" and "tax" could be the end of the meaning.
type Fit = clear | possible | unlikely

fn fit_of(words: [Token]) -> Fit {
  var ordinary = 0, has_article = false
  for at, word in words {
    follows_article = english.articles.has(key_at(words, at - 1))
    if word.kind == :mark
        or word.key is "which" | "that"
        or read_verb(words, at) is not none
        or (follows_article and word.kind == :open_quote) {
      return :unlikely
    }

    if follows_article and word.is_capitalized() { has_article = true }
    if word.is_lower_word()
        and word.gap != :hyphen
        and not lead_words.has(word.key)
        and not english.minor_words.has(word.key) {
      ordinary += 1
    }
  }

  match (ordinary, has_article) {
    (0, false) => :clear
    (0, true) | (1, false) => :possible
    else => :unlikely
  }
}

// Some words that may be in a remark's subject, and the links before them.
data Member { links: Span, fit: Fit }

// Returns the members that lead up to a verb, from the last back.
fn members_before(tokens: [Token], sentence_start: Int, verb: Int) -> List<Member> {
  var members = List<Member>(), end = verb
  while end > sentence_start {
    var first = end
    while first > sentence_start and not is_link(tokens[first - 1]) { first -= 1 }
    fit = fit_of(tokens[first..end])
    if fit == :unlikely { break }

    end = first
    while end > sentence_start and is_link(tokens[end - 1]) { end -= 1 }
    members.push(Member { links: Span { start: end, end: first }, fit })
  }

  members
}

// Returns where a verb's subject begins, with no quotation marks to go by. That's where a clause
// clearly opens, or else as far back as the words clearly fit.
fn subject_before(tokens: [Token], sentence_start: Int, verb: Int) -> Int? {
  members = members_before(tokens, sentence_start, verb)
  first = try members.last()
  if first.links.start == sentence_start and key_at(tokens, sentence_start - 1) == "." {
    return sentence_start
  }

  links = members.map(each => tokens[each.links.start..each.links.end].map(link => link.key[..]))
  var start: Int? = none, depth = 0, is_clear = tokens[verb - 1].kind != :close_quote
  for at, member in members {
    depth += links[at].count(link => link == ")") - links[at].count(link => link == "(")
    ends_series = links.get(at + 1) is some([","])
      and links[at + 1..].any(each => each.has("and") or each.is_empty())
    if depth < 0
        or member.links.start == sentence_start
        or links[at].has(";")
        or (links[at].has(",") and links[at].has("and") and not ends_series) {
      return member.links.end
    }

    if at > 0 and member.fit != :clear { is_clear = false }
    if is_clear and (links[at].has("and") or links[at].has(",")) { start = member.links.end }
  }

  start
}

// Returns where a verb's subject ends, before any words such as ", where the context permits,". It
// has none in "and shall be construed accordingly".
fn subject_end(tokens: [Token], sentence_start: Int, verb: Int) -> Int? {
  link = tokens[verb - 1].key
  if link is ";" | "(" | "and" | "or" { return none }
  if link != "," { return verb }
  if not english.is_verb(tokens, verb) { return none }

  comma = sentence_start
    + (tokens[sentence_start..verb - 1].find_last_where(token => token.key == ",")
      else return verb - 1)
  is_aside = tokens[comma + 1].key is "in" | "when" | "where"
    or tokens[comma + 1..verb - 1].all(word => is_link(word) or lead_words.has(word.key))
  if is_aside { comma } else { verb - 1 }
}

// Finds remarks such as: and Controls shall be construed accordingly.
pub fn find_unquoted(tokens: [Token], sentence: Span) -> List<Remark> {
  words = tokens[..sentence.end]
  var found = List<Remark>(), free = sentence.start + 1
  for verb in free..sentence.end {
    key = words[verb].key
    if verb < free or not (auxiliaries.has(key) or key is "to" | "has" | "have" | "having") {
      continue
    }

    predicate = read_predicate(words, verb) else continue
    free = max(predicate.end, predicate.object.map(object => object.start + 1) else verb)
    if subject_end(words, sentence.start, verb) is some(end)
        and subject_before(words, sentence.start, end) is some(start) {
      found.push(Remark { span: Span { start, end: free }, variants: [] })
    }
  }

  found
}

// Whether the text at this position is a remark, or the rest of one.
pub fn goes_on_at(tokens: [Token], start: Int) -> Bool {
  var at = start
  if key_at(tokens, at) == "(" {
    at += 1
    while key_at(tokens, at) == "and" or lead_words.has(key_at(tokens, at)) { at += 1 }
  }

  read_remark(tokens, start, read_list(tokens, at)) is not none
}

// Reads a parenthesis such as (including the terms "Controls" and "Controlled"), which gives forms
// only between a term and its verb. Each quotation in it is a remark by itself.
pub fn in_parenthesis(tokens: [Token], brackets: Span) -> List<Remark> {
  inside = tokens[..brackets.end]
  var found = List<Remark>(), is_about_forms = false, at = brackets.start
  while at < brackets.end {
    if read_quoted(inside, at) is some((words, end)) {
      found.push(Remark { span: words, variants: [words] })
      at = end
      continue
    }

    is_including = inside[at].key == "including"
      and key_at(inside, at + 1) == "the"
      and key_at(inside, at + 2) is "term" | "terms"
    if is_including or inside[at].key == "correlative" { is_about_forms = true }
    at += 1
  }

  if is_about_forms { found } else { [] }
}

// Whether such a parenthesis opens in these words, and goes on after them.
pub fn is_parenthesis_open(tokens: [Token], words: Span) -> Bool {
  before = tokens[words.start..words.end].find_last_where(token => token.key is "(" | ")")
  start = words.start + (before else return false)
  if tokens[start].key != "(" { return false }

  after = tokens[words.end..].find_where(token => token.key is "(" | ")" | ".")
  close = words.end + (after else return false)
  tokens[close].key == ")" and not in_parenthesis(tokens, Span { start, end: close + 1 }).is_empty()
}
