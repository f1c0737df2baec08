// References to parts of the contract, such as "this clause" and "paragraph 2(a) of Schedule 1".
import ./contract { Contract }
import ./labels { Noun }
import ./outline { PartId }
import ./punctuation
import ./stretches
import ./tokens { Span, Token, key_at }

// One part, or all from the first to the last, by their keys in the outline.
data Range { first: Text, last: Text }

type Target =
  | agreement
  | this(Noun)
  | this_definition
  | numbered(Noun, List<Range>)
  | other_document  // as in "of the Companies Act"

// `path` goes from the narrowest part out.
pub type Reference { path: List<Target>, pub readonly span: Span }

// What a reference leads to. `span` is the stretch of text under its heading, and `extent` is all
// that belongs to it. They differ only where an annex is placed outside its schedule.
pub data Place { name: Text, span: Span, extent: List<Span> }

pub fn Place.new(name: Str, span: Span) -> Place { Place { name, span, extent: [span] } }

pub spec fn Place.covers(self, at: Int) -> Bool {
  any span in @extent { span.start <= at < span.end }
}

pub fn Place.has(self, at: Int) -> Bool {
  claim result == @covers(at)

  @extent.any(span => span.has(at))
}

pub spec fn Place.breadth(self) -> Int { @extent.sum(span => span.end - span.start) }

pub fn Place.size(self) -> Int {
  claim result == @breadth()

  @extent.sum(span => span.end - span.start)
}

// Reads a number with any items after it, such as 7.2(a)(i). Returns its key, and where it ends.
fn read_key(tokens: [Token], at: Int, noun: Noun) -> (Text, Int)? {
  label = try labels.read_id(tokens, at, noun)
  var key = outline.key_of(label), end = label.end
  while noun.unit == :clause and key_at(tokens, end) == "(" and tokens[end].gap == :nothing {
    item = labels.read_item(tokens, end) else break
    key += outline.key_of(item)
    end = item.end
  }

  (key, end)
}

// Reads "clause 5", "clause 5 or clause 6" or "clauses 5, 6 and 8 to 10".
fn read_numbered(tokens: [Token], at: Int, noun: Noun) -> (Target, Int)? {
  is_plural = tokens[at].key == noun.plural
  (first, first_end) = try read_key(tokens, at + 1, noun)
  var ranges: List<Range> = [Range { first, last: first }], end = first_end
  loop {
    is_hyphenated = tokens.get(end)?.gap == :hyphen
    link = if is_hyphenated { "-" } else { key_at(tokens, end) }
    is_range = is_plural and (link is "to" | "through" or punctuation.is_short_dash(link))
    if not is_range and link is not "and" | "or" and not (is_plural and link == ",") { break }

    var next = if is_hyphenated { end } else { end + 1 }
    if link == "," and key_at(tokens, next) is "and" | "or" { next += 1 }
    if labels.noun_of(key_at(tokens, next)) == noun { next += 1 }
    (key, key_end) = read_key(tokens, next, noun) else break
    if is_range {
      ranges[ranges.size - 1].last = key
    } else {
      ranges.push(Range { first: key, last: key })
    }

    end = key_end
  }

  (:numbered(noun, ranges), end)
}

// Reads "the Schedule", but not the start of "the Schedule Period".
fn read_sole_schedule(tokens: [Token], start: Int) -> (Target, Int)? {
  label = try labels.read_sole_schedule(tokens, start)
  if tokens.get(label.end) is some(next) and next.shape == :capital and not next.starts_line() {
    return none
  }

  key = outline.key_of(label)
  (:numbered(:schedule, [Range { first: key, last: key }]), label.end)
}

fn Target.is_sole_schedule(self) -> Bool {
  self is :numbered(_, [range]) and range.first == outline.sole_schedule_key
}

fn read_target(tokens: [Token], start: Int) -> (Target, Int)? {
  determiner = key_at(tokens, start)
  var at = if determiner is "this" | "the" { start + 1 } else { start }
  if key_at(tokens, at) == "main" { at += 1 }
  if at > start and key_at(tokens, at) is "agreement" | "contract" { return (:agreement, at + 1) }
  if determiner == "this" and key_at(tokens, at) == "definition" {
    return (:this_definition, at + 1)
  }

  is_sub = key_at(tokens, at) == "sub"
  if is_sub { at += 1 }
  noun = try labels.noun_of(if is_sub { "sub{key_at(tokens, at)}" } else { key_at(tokens, at) })
  if read_numbered(tokens, at, noun) is some(numbered) { return numbered }
  if determiner == "the" { return read_sole_schedule(tokens, start) }
  if determiner == "this" { (:this(noun), at + 1) } else { none }
}

// Whether the token before `at` could end a part's number, as in 7.2, 7.2(a) and Annex B.
pub fn follows_number(tokens: [Token], at: Int) -> Bool {
  tokens.get(at - 1)?.shape == :number
    or (at >= 3 and labels.read_item(tokens, at - 3)?.end == at)
    or (labels.noun_of(key_at(tokens, at - 2)) is some(noun)
      and labels.read_id(tokens, at - 1, noun) is not none)
}

// Steps over the title in "clause 5 (Payment)".
pub fn after_title(tokens: [Token], at: Int) -> Int {
  if key_at(tokens, at) != "(" or tokens.get(at + 1)?.shape is not some(:capital | :upper) {
    return at
  }

  end = at
    + 1
    + (tokens[at + 1..].find_where(
      token => token.kind != :word and token.key is not "," | "&" | "/"
    ) else return at)
  if tokens[end].key == ")" { end + 1 } else { at }
}

// Whether a token could come after the noun in "clauses 5, 6(a) and 8 to 10".
pub fn may_be_in_reference(token: Token) -> Bool {
  if token.key is "£" | "$" | "€" | "¥" { return false }
  token.kind != :word
    or token.shape == :number
    or token.key.size == 1
    or labels.is_roman(token.key)
    or token.key is "and" | "or" | "to" | "through"
}

// Whether words end as "clause 5" and "clauses 4 (Work) and 5" do, and not with a date or a sum.
fn ends_with_number_of_part(words: [Token]) -> Bool {
  if not follows_number(words, words.size) and words.last()?.kind != :close_quote { return false }

  var is_in_brackets = false
  for at, word in reverse words {
    if word.key is "(" | ")" { is_in_brackets = word.key == ")" }
    if is_in_brackets { continue }
    if word.key == "§" { return true }
    if labels.noun_of(key_at(words, at - 1)) is some(noun) {
      return may_be_in_reference(word) or labels.read_id(words, at, noun) is not none
    }

    if not may_be_in_reference(word) { break }
  }

  false
}

// Whether a parenthesis after these words would be the title of a part that they refer to.
pub fn awaits_title(words: [Token]) -> Bool {
  var end = words.size
  if key_at(words, end - 1) is "above" | "below" | "hereof" | "hereto" { end -= 1 }
  if key_at(words, end - 3) is "of" | "to"
      and read_target(words, end - 2) is some((:agreement, _)) {
    end -= 3
  }

  is_sole_schedule =
    read_target(words[..end], end - 2) is some((last, _)) and last.is_sole_schedule()
  is_ordinal = labels.read_label(words[..end], end - 2)?.unit == :schedule
  is_sole_schedule or is_ordinal or ends_with_number_of_part(words[..end])
}

// Reads the reference that begins at `start`, if there is one.
pub fn read(tokens: [Token], start: Int) -> Reference? {
  (first, first_end) = try read_target(tokens, start)
  var path: List<Target> = [first], end = first_end
  while path[path.size - 1] is :numbered(_, _) {
    end = after_title(tokens, end)
    link = key_at(tokens, end)
    if link is not "of" | "to" | "in" | "," { break }

    is_of_document = (link == "of" or (link == "to" and path[path.size - 1].is_sole_schedule()))
      and (key_at(tokens, end + 1) == "the"
        or tokens.get(end + 1)?.shape is some(:capital | :upper))
    (next, next_end) = read_target(tokens, end + 1) else {
      if is_of_document { path.push(:other_document) }
      break
    }

    if link != "," {
      path.push(next)
    } else if is_wider(path[0], next) {
      path.insert(0, next)  // as in "Schedule 1, paragraph 2"
    } else {
      break
    }

    end = next_end
  }

  Reference { path, span: Span { start, end } }
}

fn is_wider(outer: Target, inner: Target) -> Bool {
  outer is :numbered(wide, _)
    and inner is :numbered(narrow, _)
    and Int(wide.unit) < Int(narrow.unit)
}

pub fn Reference.is_to_other_document(self) -> Bool { @path.last() is some(:other_document) }

// Unless one has no number, "the Schedule" could be any schedule, and so is no reference.
pub fn Reference.is_vague(self, contract: Contract) -> Bool {
  @path.any(target => target.is_sole_schedule())
    and contract.outline.find(outline.sole_schedule_key, outline.whole_contract).is_empty()
}

// Returns the part that "this clause" or the like means, when it's said in the part `here`.
fn this_part(contract: Contract, noun: Noun, here: PartId) -> PartId? {
  chain = contract.outline.enclosing(here)
  is_narrowest = noun is :subclause | :subsection | :subparagraph
    or (noun == :paragraph and contract.outline.home(here) == outline.whole_contract)
  if is_narrowest { return chain.first() }
  if chain.first_where(id => contract.part(id).label?.noun == noun) is some(named) { return named }
  if noun.unit.is_attachment() { return contract.outline.home(here) }
  chain.last_where(
    id => contract.part(id).unit() == noun.unit
      or (noun == :article and contract.part(id).unit() == :clause)
  )
}

pub fn place_of(contract: Contract, id: PartId) -> Place {
  part = contract.part(id)
  extent = contract.outline.extent(id)
  end = extent.last_where(span => part.span.has(span.start))?.end else part.span.end
  Place { name: part.name, span: Span { ..part.span, end }, extent }
}

// Looks in each of `areas` in turn, and returns the parts from the first that has any.
fn find_nearest(contract: Contract, key: Str, areas: [PartId]) -> List<PartId> {
  for area in areas {
    found = contract.outline.find(key, area)
    if not found.is_empty() { return found }
  }

  []
}

fn range_places(contract: Contract, range: Range, areas: [PartId]) -> List<Place> {
  firsts = find_nearest(contract, range.first, areas)
  if range.first == range.last { return firsts.map(id => place_of(contract, id)) }

  first = firsts.first() else return []
  last = find_nearest(contract, range.last, areas).last() else return []
  [
    Place {
      name: "{contract.part(first).name} to {contract.part(last).name}",
      span: Span { ..contract.part(first).span, end: place_of(contract, last).span.end },
      extent: contract.outline.range_extent(first, last),
    },
  ]
}

fn parts_of(contract: Contract, target: Target, here: PartId, areas: [PartId]) -> List<PartId> {
  match target {
    :agreement => [outline.whole_contract]
    :this(noun) => if this_part(contract, noun, here) is some(part) { [part] } else { [] }
    :numbered(_, ranges) => ranges.flat_map(range => find_nearest(contract, range.first, areas))
    :this_definition | :other_document => []
  }
}

// Returns the places that a reference leads to, if it's made in the part `here`. A clause's number
// is looked up in the same schedule first, and then in the agreement.
pub fn Reference.places_from(self, contract: Contract, here: PartId) -> List<Place> {
  var areas = contract.outline.enclosing(here) + [outline.whole_contract]
  for outer in reverse @path[1..] { areas = parts_of(contract, outer, here, areas) }

  if @path[0] is :numbered(_, ranges) {
    return ranges.flat_map(range => range_places(contract, range, areas))
  }

  parts_of(contract, @path[0], here, areas).map(id => place_of(contract, id))
}

pub fn Reference.is_to_this_definition(self) -> Bool { @path[0] is :this_definition }

// Returns what "this clause" or the like means where no numbered part fits it. That's the section
// under a heading, or else the paragraph.
pub fn Reference.unnumbered_place(self, contract: Contract, paragraph: Span) -> Place? {
  if @path[0] is not :this(_) | :this_definition
      or not @places_from(contract, contract.part_at(paragraph.start)).is_empty() {
    return none
  }

  if @path[0] is :this(:clause | :section | :article)
      and stretches.section_at(contract, paragraph.start) is some(section) {
    return section
  }

  Place("its own paragraph", stretches.with_list(contract, paragraph))
}

// As `places_from`, in a paragraph that may be in no numbered part.
pub fn Reference.resolve(self, contract: Contract, paragraph: Span) -> List<Place> {
  if @unnumbered_place(contract, paragraph) is some(place) { return [place] }
  @places_from(contract, contract.part_at(paragraph.start))
}
