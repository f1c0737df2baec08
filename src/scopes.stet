// Works out where each definition applies, from wording such as "In this clause".
import ./contract { Contract }
import ./definitions { Definition }
import ./english
import ./introductions
import ./limits { Context, Limit }
import ./outline { PartId }
import ./references { Place }
import ./sentences { Sentence }
import ./stretches
import ./titles
import ./tokens { Span }

// Wording that sets the scope of the definitions after it, up to `end`.
data LeadIn { scope: List<Place>, home: PartId, end: Int }

// Whether the word at this position begins a limit, unlike the "in" of "the sums set out in".
fn begins_limit(contract: Contract, at: Int, start: Int) -> Bool {
  // After "have the following meanings", "in" says where they apply.
  at == start
    or contract.key(at - 2) == "following"
    or contract.key(at) == "of"
    or contract.tokens[at - 1].kind == :close_quote
    or contract.key(at - 1) is "," | "(" | "used" | "apply" | "applies" | "only" | "solely"
}

fn limit_after(contract: Contract, words: Span, at: Int) -> Limit? {
  limit = try limits.read_after(contract.tokens[..words.end], at)
  if limit.is_vague(contract) { none } else { limit }
}

// Returns the last limit in these words.
fn limit_in(contract: Contract, words: Span) -> Limit? {
  if limits.at_end_of(contract.tokens, words) is some((limit, _)) and not limit.is_vague(contract) {
    return limit
  }

  var last: Limit? = none
  for at in words.start..words.end {
    if at >= (last?.span.end else at)
        and begins_limit(contract, at, words.start)
        and limit_after(contract, words, at) is some(limit) {
      last = limit
    }
  }

  last
}

// Returns the limit that these words open with, if they do.
fn opening_limit(contract: Contract, words: Span) -> Limit? {
  var at = words.start
  while at < words.end and (contract.key(at) == "," or limits.lead_words.has(contract.key(at))) {
    at += 1
  }

  limit_after(contract, words, at)
}

fn leads_into_list(contract: Contract, limit: Limit) -> Bool {
  end = limit.span.end
  next = contract.part(contract.part_at(end))
  contract.key(end) == ":" or (next.unit() == :item and next.parent == contract.part_at(end - 1))
}

// Returns a limit that comes after the meaning, as in "for the purposes of this clause only" and
// "This definition applies in Schedule 2". One in any of the `inner` passages is for that
// statement.
fn closing_limit(contract: Contract, words: Span, inner: [Span]) -> Limit? {
  for at in words.start..words.end {
    limit = limit_after(contract, words, at) else continue
    if inner.any(passage => passage.has(at)) or leads_into_list(contract, limit) { continue }

    before = contract.tokens[words.start..at].last_items(4)
    is_purpose = contract.key(at) == "of"
    is_own_part = contract.key(at + 1) == "this"
    is_only =
      contract.key(limit.span.end) == "only" or before.any(token => token.key is "only" | "solely")
    is_aside = before.any(token => token.key is "," | "(")
    is_about_definition =
      before.any(token => token.key == "definition") and before.any(token => token.key == "applies")
    if is_about_definition or (is_purpose and (is_only or (is_aside and is_own_part))) {
      return limit
    }
  }

  none
}

// Returns the passages of the statements that are inside a definition's own.
fn inner_passages(definition: Definition, later: [Definition]) -> List<Span> {
  later[..later.partition_point(each => each.term.start < definition.passage.end)].filter_map(
    each => if each.form.is_passing or each.head == definition.head { none } else { each.passage }
  )
}

// Returns the limit that a definition's own words set.
fn own_limit(contract: Contract, definition: Definition, inner: [Span]) -> Limit? {
  passage = definition.passage
  if definition.form.is_passing { return limit_in(contract, definition.head) }

  // The "in clause 5" after "has the meaning" says where the meaning is.
  after_head = Span { start: definition.head.end, end: passage.end }
  if definition.form != :pointer
      and opening_limit(contract, after_head) is some(limit)
      and (contract.key(limit.span.start) == "this"
        or contract.key(limit.span.end) is "," | "only") {
    return limit
  }

  // As in: "Control" (including the term "Controlled") in this clause means.
  if definition.asides.last() is some(aside)
      and opening_limit(contract, Span { start: aside.end, end: definition.head.end })
        is some(limit) {
    return limit
  }

  limit_in(contract, Span { start: passage.start, end: definition.head.end })
    else closing_limit(contract, after_head, inner)
}

fn home_at(contract: Contract, at: Int) -> PartId { contract.outline.home(contract.part_at(at)) }

// Whether these words announce definitions, as "In this clause:" does. Unlike the other dashes, a
// hyphen counts only at their end, since elsewhere it may be a minus sign or end a word's first
// half.
fn announces(contract: Contract, words: Span) -> Bool {
  contract.tokens[words.start..words.end].any(
    token => token.key is ":" | "—" | "–" | "following" | "below" | "definitions"
  )
    or contract.key(words.end - 1) is "," | "-"
    or (limits.at_end_of(contract.tokens, words) is some((limit, start))
      and (contract.tokens[start].is_capitalized() or leads_into_list(contract, limit)))
}

const defining_words =
  english.word_set("definition definitions defined meaning meanings words expressions")

// Whether a lead-in is for definitions that are still to come, unlike "the following are breaches".
// `own` is its sub-clause.
fn awaits_definitions(contract: Contract, words: Span, own: Span) -> Bool {
  keys = contract.tokens[words.start..words.end].map(token => token.key[..])
  is_last = words.end == own.end
  if is_last and keys.last() != "." { return true }

  speaks_of_them = keys.any(key => defining_words.has(key))
  any at in 1..keys.size {
    match (keys[at - 1], keys[at]) {
      ("following", "terms" | "apply" | "applies" | "shall") | ("terms", "below") =>
        is_last or speaks_of_them
      ("following" | "below" | "these", _) => speaks_of_them
      ("in", "this") =>
        at > 1 and (defining_words.has(keys[at - 2]) or keys[at - 2] == "interpretation")
      else => false
    }
  }
}

fn is_within(scope: [Place], part: Span) -> Bool {
  not scope.is_empty()
    and scope.all(place => part.has(place.span.start) and place.span.end <= part.end)
}

// Returns the narrowest clause around a part that has a definition, or else the widest. A schedule
// of definitions stands for a clause of them, so it counts as one, and so does each of its parts.
// But a lead-in doesn't leave a paragraph or a part there that has all of its `scope`.
fn clause_with_definitions(
  contract: Contract,
  all: [Definition],
  own: PartId,
  scope: [Place],
) -> PartId {
  part = contract.part(own)
  first = all.partition_point(each => each.term.start < part.span.start)
  next = all[first..].first_where(each => each.form != :bare)
  parent = part.parent else return own
  is_inner = contract.part(parent).unit() is :clause | :item
    or (part.unit() == :item and contract.part(parent).unit() == :article)
    or (not part.unit().is_attachment()
      and not is_within(scope, part.span)
      and titles.is_of_definitions(contract, contract.outline.home(own)))
  if not is_inner or (next is some(found) and part.span.has(found.term.start)) { return own }
  clause_with_definitions(contract, all, parent, scope)
}

// Reads the words of a sentence that come before any definition in it. A lead-in that announces
// definitions lasts through its clause, and one that's part of a definition through its paragraph.
fn read_lead_in(
  contract: Contract,
  all: [Definition],
  sentence: Sentence,
  context: Context,
  end: Int,
) -> LeadIn? {
  words = Span { start: sentence.span.start, end }
  subject = introductions.subject_start(contract.tokens, words.start, end)
  limit = try limit_in(contract, Span { ..words, end: subject })
  scope = limit.resolve(contract, context)
  home = home_at(contract, words.start)
  place_end = limit.unnumbered_end(contract, context) else contract.tokens.size
  is_in_definition = end < sentence.span.end
  if is_in_definition and contract.key(end - 1) != ":" {
    sentence_end = stretches.sentence_end(contract, sentence.paragraph)
    return LeadIn { scope, home, end: min(sentence_end, place_end) }
  }

  if not announces(contract, words) { return none }

  // Paragraphs without labels follow an item, and aren't in it.
  own = contract.part(contract.part_at(words.start))
  next = contract.part(contract.part_at(sentence.paragraph.end))
  clause = if own.unit() == :item and next.span.has(words.start) { next.span } else { own.span }
  wider = references.place_of(
    contract,
    clause_with_definitions(contract, all, contract.part_at(words.start), scope),
  )
  if wider.span.end <= clause.end or not awaits_definitions(contract, words, own.span) {
    return LeadIn { scope, home, end: min(clause.end, place_end) }
  }

  // The definitions are in later sub-clauses, so "this Section" has to take those in.
  is_too_narrow = limit.span.size() == 2
    and contract.key(limit.span.end - 1) is "section" | "paragraph"
    and scope.all(place => place.size() < wider.size())
  LeadIn {
    scope: if is_too_narrow { [wider] } else { scope },
    home,
    end: min(wider.span.end, place_end),
  }
}

// A definition that sets no limit applies throughout its own schedule, or if it's in the agreement,
// throughout that and all the schedules. A schedule of definitions is for whatever it's part of.
fn unlimited_scope(contract: Contract, home: PartId) -> PartId {
  outer = contract.part(home).outer() else return home
  if titles.is_of_definitions(contract, home) { outer } else { home }
}

fn scope_of(
  contract: Contract,
  definition: Definition,
  inner: [Span],
  sentence: Sentence,
  context: Context,
  lead_in: LeadIn?,
) -> List<Place> {
  if own_limit(contract, definition, inner) is some(limit) {
    return limit.resolve(contract, context)
  }

  home = home_at(contract, definition.term.start)
  if definition.form.is_passing {
    // "In Schedule 2 it lists the sites (the "Sites")" only says where they're listed.
    if opening_limit(contract, sentence.span) is some(limit)
        and (contract.key(limit.span.start) == "this"
          or contract.key(limit.span.start - 1) == "of") {
      return limit.resolve(contract, context)
    }
  } else if lead_in is some(led) and led.home == home {
    return led.scope
  }

  [references.place_of(contract, unlimited_scope(contract, home))]
}

// `latest` is the passage of the last statement before the limit.
fn context_of(paragraph: Span, latest: Span?) -> Context {
  definition = if latest is some(passage) and passage.end >= paragraph.start {
    Span { start: min(passage.start, paragraph.start), end: max(passage.end, paragraph.end) }
  } else {
    paragraph
  }

  Context { paragraph, definition }
}

// Reads a lead-in that comes after a statement in its sentence, and ends at `end`. It lasts through
// that sentence, with its list. A limit that opens a parenthesis is only for its own statement.
fn read_later_lead_in(
  contract: Contract,
  all: [Definition],
  sentence: Sentence,
  context: Context,
  end: Int,
) -> LeadIn? {
  subject = introductions.subject_start(contract.tokens, sentence.span.start, end)
  (_, start) = try limits.at_end_of(contract.tokens, Span { ..sentence.span, end: subject })
  if contract.tokens[..start].last_items(3).any(token => token.key == "(") { return none }

  lead_in = try read_lead_in(contract, all, sentence, context, end)
  is_last = sentence.span.end == sentence.paragraph.end
  rest = if is_last { stretches.with_list(contract, sentence.span) } else { sentence.span }
  LeadIn { ..lead_in, end: min(lead_in.end, rest.end) }
}

// Fills in the scope of each definition. They have to be in the order of the text.
pub fn assign(contract: Contract, edit all: List<Definition>) {
  var lead_ins = List<LeadIn>(), next = 0, latest: Span? = none
  for sentence in contract.sentences {
    first = next
    while next < all.size and all[next].term.start < sentence.span.end { next += 1 }

    while lead_ins.last() is some(last) and last.end <= sentence.span.start { _ = lead_ins.pop() }
    opening_end = all[first..next].first_where(each => not each.form.is_passing)?.head.start
      else sentence.span.end
    if opening_end == sentence.span.start { latest = all[first].passage }
    context = context_of(sentence.paragraph, latest)
    if read_lead_in(contract, all, sentence, context, opening_end) is some(lead_in) {
      lead_ins.push(lead_in)
    }

    for id in first..next {
      if not all[id].form.is_passing
          and all[id].head.start > opening_end
          and read_later_lead_in(contract, all, sentence, context, all[id].head.start)
            is some(lead_in) {
        lead_ins.push(lead_in)
      }

      inner = inner_passages(all[id], all[id + 1..])
      all[id].scope = scope_of(contract, all[id], inner, sentence, context, lead_ins.last())
      if not all[id].form.is_passing { latest = all[id].passage }
    }

    if opening_end < sentence.span.end
        and read_later_lead_in(contract, all, sentence, context, sentence.span.end)
          is some(lead_in) {
      lead_ins.push(lead_in)
    }
  }
}
