// The contract's definitions, and the words that each one covers.
import ./contract { Contract }
import ./descriptions
import ./displays
import ./english
import ./introductions { Form, Hindsight, Introduction }
import ./limits
import ./references { Place }
import ./referrals
import ./remarks { Remark }
import ./sentences { Sentence }
import ./summaries
import ./tables
import ./tokens { Span, Token }

pub data SpelledWord { key: Text, is_capitalized: Bool }

// Another form of a term, such as Controlled for Control, and the remark that gives it.
pub data Variant { words: Span, spelling: List<SpelledWord>, remark: Span }

pub data Definition {
  term: Span,
  // The term's own, except that `"Fees" include` takes that of the Fee which it adds to.
  spelling: List<SpelledWord>,
  form: Form,
  head: Span,     // The term with its verb, or its parenthesis.
  meaning: Span,  // The words that the term stands for. A circle goes through these.
  // All that a reader needs, which is the head, the meaning and any remarks after it.
  passage: Span,
  asides: List<Span>,     // The parentheses before the verb that give its variants.
  points_at: List<Span>,  // The clauses or schedules that it names, if it's a pointer.
  captions: List<Span>,   // Where its meaning only names a formula's result or a table's columns.
  variants: List<Variant> = [],
  remarks: List<Span> = [],  // All the remarks about it, whether or not they give variants.
  scope: List<Place> = [],   // Where it applies. The scopes module fills this in.
}

// Returns the spelling of one of the variants, or else of the term itself.
pub fn Definition.spelling_of(self, variant: Int?) -> [SpelledWord] {
  if variant is some(index) { @variants[index].spelling } else { @spelling }
}

fn spelled_key(word: Token) -> Str {
  if word.key == "&" { "and" } else { word.key }
}

fn spelling_at(contract: Contract, words: Span) -> List<SpelledWord> {
  contract.tokens[words.start..words.end].map(word => SpelledWord {
    key: spelled_key(word),
    is_capitalized: word.is_capitalized(),
  })
}

// Whether a use is in the same number as the spelling, and has the same capitals.
pub fn is_spelled_as(spelling: [SpelledWord], use: [Token]) -> Bool {
  use.size == spelling.size and every i in 0..use.size {
    spelled_key(use[i]) == spelling[i].key and use[i].is_capitalized() == spelling[i].is_capitalized
  }
}

pub fn Definition.applies_at(self, at: Int) -> Bool { @scope.any(place => place.has(at)) }

// Their names may differ, since "clause 1" may be all the same words as "clause 1.1".
fn are_same_places(one: [Place], other: [Place]) -> Bool {
  one.size == other.size and every i in 0..one.size { one[i].extent == other[i].extent }
}

// Whether this extension could add to another definition, whose term its own words are a use of.
pub fn Definition.may_extend(self, other: Definition) -> Bool {
  other.form != :extension
    and are_same_places(@scope, other.scope)
    and @spelling.map(word => word.is_capitalized)
      == other.spelling.map(word => word.is_capitalized)
}

// Whether this only adds to a full definition or points to it, and so has no meaning apart from it.
pub fn Definition.defers_to(self, full: Definition) -> Bool {
  is_addition =
    @form == :extension and @spelling == full.spelling and are_same_places(@scope, full.scope)
  not full.form.is_partial() and (is_addition or @points_at.any(part => part.has(full.term.start)))
}

// Returns the size of the narrowest place in the scope that has this position.
pub fn Definition.reach(self, at: Int) -> Int {
  require @applies_at(at)
  claim every place in @scope {
    if place.covers(at) { result <= place.breadth() }
  }

  claim any place in @scope { place.covers(at) and result == place.breadth() }

  sizes = @scope.filter(place => place.has(at)).map(place => place.size())
  sizes.min() else panic("the definition applies here")
}

// An introduction, with the position of its sentence, and where its passage starts.
data Found { introduction: Introduction, sentence: Int, start: Int }

// Returns the position after the last wanted word in a span.
fn after_last(span: Span, is_wanted: fn(Int) -> Bool) -> Int? {
  for at in reverse span.start..span.end {
    if is_wanted(at) { return at + 1 }
  }

  none
}

// A remark, which is about one of the terms that are introduced between `start` and itself.
data Addition { remark: Remark, start: Int }

// What the sentences so far have said. `statement` is the latest statement in `found`.
data Reading { found: List<Found> = [], additions: List<Addition> = [], statement: Found? = none }

// Returns where the definitions begin that a sentence is part of. The latest statement is among
// them if its meaning reaches that far, as through a list.
fn Reading.definitions_start(self, contract: Contract, sentence: Span) -> Int {
  var start = sentence.start
  if @additions.last() is some(last) and sentence.has(last.remark.span.start) {
    start = min(start, last.start)
  }

  found = @statement else return start
  limit = contract.file_at(found.start).span.end
  end = statement_end(contract, found, min(limit, sentence.end), :meaning)
  if end > sentence.start { min(start, found.start) } else { start }
}

// Returns where the definitions begin that a sentence's remarks may be about. If the first of them
// opens the sentence, those in the sentence before count.
fn Reading.remarked_start(
  self,
  contract: Contract,
  index: Int,
  first: Remark,
  introduced: [Introduction],
) -> Int {
  sentence = contract.sentences[index]
  start = @definitions_start(contract, sentence.span)
  if (sentence.span.start > sentence.paragraph.start or contract.is_cut_off_by_page(sentence.span))
      and first.opens(contract.tokens, sentence.span)
      and introduced.all(introduction => introduction.head.start > first.span.start) {
    return min(start, @definitions_start(contract, contract.sentences[index - 1].span))
  }

  start
}

// Returns a sentence's unquoted remarks, if there's a term for them to be about.
fn Reading.unquoted_additions(
  self,
  contract: Contract,
  index: Int,
  introduced: [Introduction],
) -> List<Addition> {
  said = remarks.find_unquoted(contract.tokens, contract.sentences[index].span)
  start = @remarked_start(contract, index, said.first() else return [], introduced)
  follows_term = @found.last() is some(last) and last.introduction.terms[0].start >= start
  said
    .filter(
      remark => follows_term
        or introduced.any(each => remark.may_be_about(contract.tokens, each.terms[0]))
    )
    .map(remark => Addition { remark, start })
}

// Returns a sentence's introductions and remarks. A remark that's about no term is read as ordinary
// words.
fn Reading.read_sentence(
  self,
  contract: Contract,
  index: Int,
  known: Hindsight,
) -> (List<Introduction>, List<Addition>) {
  sentence = contract.sentences[index].span
  starts_paragraph = sentence.start == contract.sentences[index].paragraph.start
  var said = remarks.find(contract.tokens, sentence)
  loop {
    introduced = introductions.find(contract.tokens, sentence, starts_paragraph, said, known)
    opening = said.first() else return (introduced, [])
    start = @remarked_start(contract, index, opening, introduced)
    first = @found.partition_point(found => found.introduction.terms[0].start < start)
    terms = @found[first..].flat_map(found => copy found.introduction.terms)
      + introduced.flat_map(introduction => copy introduction.terms)

    count = said.size
    said.retain(remark => terms.any(term => remark.may_be_about(contract.tokens, term)))
    if said.size == count {
      return (introduced, said.map(remark => Addition { remark, start }))
    }
  }
}

// Returns where a statement's own words begin, with any limit straight before them.
fn statement_start(contract: Contract, sentence: Sentence, head: Span) -> Int {
  end = introductions.subject_start(contract.tokens, sentence.span.start, head.start)
  limits.at_end_of(contract.tokens, Span { ..sentence.span, end })?.1 else end
}

fn find_introductions(contract: Contract, known: Hindsight) -> (List<Found>, List<Addition>) {
  var reading = Reading {}
  for index, sentence in contract.sentences {
    (introduced, said) = reading.read_sentence(contract, index, known)
    reading.additions.extend(said)
    reading.additions.extend(reading.unquoted_additions(contract, index, introduced))
    var free = sentence.span.start  // No earlier head reaches past this.
    for introduction in introduced {
      head = introduction.head
      var start = min(free, head.start)
      if free > sentence.span.start {
        after_semicolon = after_last(Span { start, end: head.start }, at => contract.key(at) == ";")
        if not introduction.form.is_passing {
          start = max(start, statement_start(contract, sentence, head))
        }

        start = after_semicolon else start
      }

      while start < head.start and contract.key(start) is "," | "and" | "or" { start += 1 }
      free = max(free, head.end)
      found = Found { introduction, sentence: index, start }
      if not introduction.form.is_passing { reading.statement = found }
      reading.found.push(found)
      for aside in introduction.asides {
        for remark in remarks.in_parenthesis(contract.tokens, aside) {
          reading.additions.push(Addition { remark, start: head.start })
        }
      }
    }
  }

  (reading.found, reading.additions)
}

// Whether `next` is in a list that hangs from the sentence `opening`.
fn is_in_list_of(contract: Contract, opening: Sentence, next: Sentence) -> Bool {
  own = contract.part_at(opening.span.start)
  part = contract.part_at(next.span.start)
  if part == own or not contract.part(own).span.has(next.span.start) { return false }
  if contract.outline.home(part) != contract.outline.home(own) { return false }

  // A numbered clause is an entry only if it's led into.
  chain = contract.outline.enclosing(part)
  is_item = chain[..chain.find(own) else chain.size].all(id => contract.part(id).unit() == :item)
  is_item
    or (contract.part(own).unit() == :clause and opening.last_key(contract.tokens) is not "." | ";")
}

// Returns the last sentence of what's set out below this one's colon.
fn last_displayed(contract: Contract, index: Int, limit: Int) -> Int? {
  end = try displays.end_below(contract, contract.sentences[index], limit)
  contract.sentences.partition_point(each => each.span.end < end)
}

// How much of a statement's paragraph is wanted. A stop in its table ends none of these.
type Stretch =
  | sentence
  | meaning  // That takes in the sentences that go on about it.
  | paragraph

// Whether a later sentence of the paragraph belongs to the statement that has this head.
fn Stretch.takes(self, text: [Token], head: Span, next: Span) -> Bool {
  self == :paragraph
    or (self == :meaning and sentences.refers_back(text, next.start))
    or tables.goes_on_past_stop(text, Span { start: head.end, end: next.start })
}

// Returns where a statement ends, with any list or display below it, but no later than `limit`.
fn statement_end(contract: Contract, found: Found, limit: Int, wanted: Stretch) -> Int {
  var opening = found.sentence, last = found.sentence, is_meaning = true
  while contract.sentences.get(last + 1) is some(next) and next.span.start < limit {
    if contract.tokens[contract.sentences[last].span.end - 1].entry_edge == :row_end { break }
    if is_meaning and last_displayed(contract, last, limit) is some(displayed) {
      is_in_list = contract.sentences[last].paragraph != contract.sentences[opening].paragraph
      last = displayed
      if is_in_list { continue }
      break
    }

    is_resumed = contract.is_resumed_after_page(next.span)
    if next.paragraph == contract.sentences[opening].paragraph or (is_resumed and last == opening) {
      if not wanted.takes(contract.tokens, found.introduction.head, next.span) { break }
      if not sentences.refers_back(contract.tokens, next.span.start) { is_meaning = false }
      opening = last + 1
    } else if not is_resumed and not is_in_list_of(contract, contract.sentences[opening], next) {
      // The last words of a statement may come after its list.
      is_tail = next.span.start == contract.sentences[last].span.end
        and contract.tokens[next.span.start].is_lower_word()
        and contract.sentences[last].last_key(contract.tokens) != "."
      if not is_tail { break }
    }

    last += 1
  }

  min(contract.sentences[last].span.end, limit)
}

// Returns the word or the mark before a statement's own words, and where those begin.
fn link_before(contract: Contract, found: Found) -> (Str, Int) {
  from contract

  start = statement_start(contract, contract.sentences[found.sentence], found.introduction.head)
  (contract.key(if contract.key(start - 1) == "," { start - 2 } else { start - 1 }), start)
}

// Whether a statement only interrupts an earlier one, in a parenthesis or part way through an entry
// of its list.
fn interrupts(contract: Contract, inner: Found, outer: Found) -> Bool {
  outer_start = outer.introduction.head.start
  if inner.introduction.within is some(brackets) { return not brackets.has(outer_start) }

  sentence = contract.sentences[inner.sentence]
  if not is_in_list_of(contract, contract.sentences[outer.sentence], sentence) { return false }

  (link, start) = link_before(contract, inner)
  end = sentence.paragraph.end
  has_next_entry = contract.key(end - 1) is ";" | "," | "and" | "or"
    and contract.part(contract.part_at(end)).span.start == end
  start > sentence.paragraph.start
    and (link == "where" or (link is "." | ";" | "and" | "but" and has_next_entry))
}

// Returns where a statement has to end. `later` has the statements after it, from the last back.
fn statement_limit(contract: Contract, found: Found, later: [Found]) -> Int {
  end = found.introduction.within.map(brackets => brackets.end - 1)
    else contract.file_at(found.start).span.end
  next = later.last_where(each => each.start >= end or not interrupts(contract, each, found))
    else return end

  // The words before a link aren't the next statement's, though they're in its sentence.
  (link, start) = link_before(contract, next)
  min(end, if link is "where" | ";" | "and" | "but" { start } else { next.start })
}

// Returns the meaning and the passage of a definition such as: "Fees" means.
fn stated_extent(contract: Contract, found: Found, limit: Int) -> (Span, Span) {
  head = found.introduction.head
  passage_end = statement_end(contract, found, limit, :paragraph)
  meaning_end = statement_end(contract, found, limit, :meaning)
  meaning = Span { start: head.end, end: max(head.end, meaning_end) }
  (meaning, Span { start: found.start, end: max(head.end, passage_end) })
}

// Returns the words that open what a parenthesis sums up, as far as the first entry or parenthesis.
// `earlier` has the introductions before it.
fn summed_opening(contract: Contract, found: Found, earlier: [Found]) -> Span {
  head = found.introduction.head
  var start = found.start
  for other in reverse earlier {
    is_aside = other.introduction.within is some(brackets) and not brackets.has(head.start)
    if other.sentence != found.sentence or not (other.introduction.form.is_passing or is_aside) {
      break
    }

    start = other.start
  }

  if start == contract.sentences[found.sentence].span.start {
    start = contract.sentences[summaries.first_sentence(contract, found.sentence, head)].span.start
  }

  first = earlier.get(earlier.partition_point(each => each.introduction.terms[0].start < start))
  end = min(contract.sentence_at(start).end, (first?.introduction.head else head).start)
  Span { start, end: summaries.inline_list_start(contract, Span { start, end }) }
}

// Returns the meaning and the passage of a definition such as (the "Fees"), which begin with the
// `opening` words. In "the Buyer shall pay the sums (the "Fees")", the Buyer is no part of the
// meaning.
fn passing_extent(contract: Contract, found: Found, opening: Span, later: [Found]) -> (Span, Span) {
  head = found.introduction.head
  start = after_last(
    opening,
    at => contract.key(at) is "shall" | "will" | "must" | "may" | "agrees"
      and english.is_verb(contract.tokens, at),
  ) else opening.start
  if contract.key(head.end) != ":" {
    return (Span { start, end: head.start }, Span { ..opening, end: head.end })
  }

  limit = statement_limit(contract, found, later)
  end = max(head.end, statement_end(contract, found, limit, :sentence))
  (Span { start, end }, Span { ..opening, end })
}

// Returns how many bytes of a term a variant lacks, or none if it lacks half or more.
fn distance(term: [SpelledWord], variant: [SpelledWord]) -> Int? {
  lacking = term.sum(word => {
    var stem = word.key.bytes
    while not stem.is_empty() and not variant.any(other => other.key.bytes.starts_with(stem)) {
      stem = stem[..stem.size - 1]
    }

    word.key.size - stem.size
  })

  if 2 * lacking < term.sum(word => word.key.size) { lacking } else { none }
}

// Gives each variant to the term that its remark names, or else that it's most like. Failing that,
// it goes to the parenthesis that the remark is in, to the latest statement, or else to the latest
// parenthesis. A remark that has no variants is about each of those terms.
fn add_remark(contract: Contract, edit all: List<Definition>, addition: Addition) {
  var remark = addition.remark.span
  first = all.partition_point(each => each.term.start < addition.start)
  end = all.partition_point(each => each.term.start < remark.start)
  if addition.remark.variants.is_empty() {
    for edit definition in all[first..end] { definition.remarks.push(remark) }
  }

  for words in addition.remark.variants {
    spelling = spelling_at(contract, words)
    owner = all[first..end].find_min_by(
      each => (
        not addition.remark.names(contract.tokens, each.term),
        distance(each.spelling, spelling) else Int.max_value(),
        not each.head.has(remark.start),
        each.form.is_passing,
        -each.head.start,
      )
    ) else panic("a remark comes after a term")
    edit definition = all[first + owner]
    if addition.remark.object is some(object) {
      remark.end = max(remark.end, object.start + definition.term.size())
    }

    definition.variants.push(Variant { words, spelling, remark })
    definition.remarks.push_unique(remark)
  }
}

// Returns the definitions in the order of the text. Some may turn out to be uses: see `Form`.
pub fn find(contract: Contract, known: Hindsight = Hindsight {}) -> List<Definition> {
  (introduced, additions) = find_introductions(contract, known)
  var all = List<Definition>(), later = List<Found>()
  for index, found in reverse introduced {
    form = found.introduction.form
    head = found.introduction.head
    asides = found.introduction.asides
    extent = if form.is_passing {
      passing_extent(contract, found, Span { start: found.start, end: head.start }, later)
    } else {
      stated_extent(contract, found, statement_limit(contract, found, later))
    }

    if not form.is_passing { later.push(found) }

    points_at = if form == :pointer {
      referrals.parts_named(contract, extent.0, extent.1)
    } else {
      []
    }

    captions = descriptions.captions(contract.tokens, extent.0)
    for term in reverse found.introduction.terms {
      (meaning, passage) = if form.is_passing
          and summaries.sums_up(contract, found.introduction, term) {
        passing_extent(contract, found, summed_opening(contract, found, introduced[..index]), later)
      } else {
        extent
      }

      spelling = spelling_at(contract, term)
      all.push(Definition {
        term,
        spelling,
        form,
        head,
        meaning,
        passage,
        asides,
        points_at,
        captions,
      })
    }
  }

  all.reverse()
  for addition in additions { add_remark(contract, edit all, addition) }
  all
}
