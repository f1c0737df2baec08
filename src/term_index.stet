// The index of all the contract's terms, wherever they're defined. It links a phrase in the text to
// the definition that governs it there.
part term_index_rules

import ./contract { Contract }
import ./definitions { Definition, SpelledWord, Variant }
import ./introductions { Hindsight }
import ./phrases { Phrase, PhraseBook, is_mention }
import ./referrals
import ./scopes
import ./tokens { Span, Token }

// A position in `TermIndex.definitions`.
pub type DefinitionId = Int

// What a definition is listed under in the index: its term, or else one of its variants.
pub data Headword { definition: DefinitionId, variant: Int? = none }

pub type TermIndex {
  pub readonly definitions: List<Definition>,
  // The words that are being defined and the remarks, which hold no uses, by where they start.
  pub readonly defining: Map<Int, Span>,
  book: PhraseBook,
  by_phrase: List<List<Headword>>,  // The headwords for each phrase in the book.
  // The book also has each numbered term with any numbers. Those come after the phrases that have
  // headwords, and these are the headwords that they were made from.
  by_pattern: List<List<Headword>>,
  pub readonly text: ProofOnly<List<Token>>,  // The contract's tokens, which the terms are among.
}
  claim @by_phrase.size <= @book.phrases.size

  // Every term and every form is in the book.
  claim every headword: Headword {
    if is_headword(@definitions, headword) {
      any listed in @by_phrase { listed.has(headword) }
    }
  }

  // Each is under the phrase that stands for its own words.
  claim every id, listed in @by_phrase {
    id < @book.phrases.size and are_under(@text, @definitions, @book.phrases[id], listed)
  }

// The longest phrase that's defined anywhere. If no definition of it applies where it's used, it
// has no meaning there, and still isn't taken for a shorter one. It has no candidates if it's
// only defined with another number, as Priority 2 Incident may be.
pub data Match { span: Span, headword: Headword?, candidates: List<Headword> }

// Returns each definition's term, followed by its variants.
fn headwords_of(all: [Definition]) -> List<Headword> {
  claim every headword: Headword { result.has(headword) == is_headword(all, headword) }

  var headwords = List<Headword>()
  for id, definition in all {
    headwords.push(Headword { definition: id })
    for at in 0..definition.variants.size {
      invariant every headword: Headword {
        headwords.has(headword)
          == (is_headword(all, headword)
            and (headword.definition < id
              or (headword.definition == id and (headword.variant else -1) < at)))
      }

      headwords.push(Headword { definition: id, variant: at })
    }
  }

  headwords
}

fn phrase_of(text: [Token], all: [Definition], headword: Headword) -> Phrase {
  claim result.stands_for(written(text, all, headword))

  definition = all[headword.definition]
  words = if headword.variant is some(index) {
    definition.variants[index].words
  } else {
    definition.term
  }

  Phrase.of(text[words.start..words.end])
}

fn headwords_by_phrase(text: [Token], all: [Definition]) -> Map<Phrase, List<Headword>> {
  claim every phrase, listed in result { are_under(text, all, phrase, listed) }
  claim every headword: Headword {
    if is_headword(all, headword) {
      any _, listed in result { listed.has(headword) }
    }
  }

  headwords = headwords_of(all)
  var grouped = Map<Phrase, List<Headword>>()
  for at, headword in headwords {
    invariant every phrase, listed in grouped { are_under(text, all, phrase, listed) }
    invariant every done in headwords[..at] {
      any _, listed in grouped { listed.has(done) }
    }

    grouped.get_or_insert(phrase_of(text, all, headword), []).push(headword)
  }

  grouped
}

fn index(text: [Token], take all: List<Definition>, take defining: Map<Int, Span>) -> TermIndex {
  claim result.text == text and identical(result.definitions, old all)

  headwords = headwords_by_phrase(text, all)
  var book = PhraseBook(), patterns = Map<Phrase, List<Headword>>()
  for at, each in headwords.entry_list() {
    invariant book.phrases == headwords.keys()[..at]

    book.add(each.key)
    if each.key.with_any_numbers() is some(pattern) {
      patterns.get_or_insert(pattern, []).extend(each.value)
    }
  }

  for pattern, _ in patterns {
    invariant headwords.keys().is_prefix_of(book.phrases)

    book.add(pattern)
  }

  TermIndex {
    definitions: all,
    defining,
    book,
    by_phrase: headwords.values(),
    by_pattern: patterns.values(),
    text: proof_only(text),
  }
}

// This is false for a term such as "control".
pub fn TermIndex.is_capitalized(self, headword: Headword) -> Bool {
  @definitions[headword.definition].spelling_of(headword.variant).any(word => word.is_capitalized)
}

// Whether words are in a remark about their own term, which holds no use of it.
pub fn TermIndex.is_remarked_on(self, found: Match) -> Bool {
  found.candidates.any(
    headword => @definitions[headword.definition].remarks.any(
      remark => remark.has(found.span.start)
    )
  )
}

pub fn TermIndex.is_spelled_as(self, headword: Headword, use: [Token]) -> Bool {
  definitions.is_spelled_as(@definitions[headword.definition].spelling_of(headword.variant), use)
}

// Returns the longest phrase at `at`, and all its headwords.
fn TermIndex.longest(self, text: [Token], at: Int) -> (Span, List<Headword>)? {
  claim every phrase in @book.phrases {
    if phrase.begins(text[at..]) { result is some((span, _)) and span.end >= at + phrase.size() }
  }

  claim if result is some((span, _)) { span.start == at and 0 <= at < span.end <= text.size }
  claim every headword: Headword, end: Int {
    if @mentions(headword, text, at, end) {
      result is some((span, headwords))
        and end <= span.end
        and (end < span.end or headwords.has(headword))
    }
  }

  claim if result is some((span, headwords)) {
    every headword in headwords { @mentions(headword, text, at, span.end) }
  }

  found = @book.longest(text[at..])
  prove every id, listed in @by_phrase {
    every headword in listed {
      every end: Int {
        @mentions(headword, text, at, end)
          == (@book.phrases[id].begins(text[at..]) and end == at + @book.phrases[id].size())
      }
    }
  } by {
    book_finds_mentions(self, text, at, id, headword)
  }

  size = @book.phrases[try found.first()].size()
  exact = found.filter(phrase => phrase < @by_phrase.size)
  (Span { start: at, end: at + size }, exact.flat_map(phrase => @by_phrase[phrase]))
}

// Returns where the longest phrase at `at` ends, whether or not it has a meaning there.
pub fn TermIndex.phrase_end(self, text: [Token], at: Int) -> Int? { @longest(text, at)?.0.end }

pub fn TermIndex.max_phrase_size(self) -> Int? { @book.phrases.map(phrase => phrase.size()).max() }

// Whether the words that were found are a term, whether or not it has a meaning there. One in lower
// case, such as "control", is an ordinary word outside its scope.
fn TermIndex.is_term(self, text: [Token], found: Match) -> Bool {
  at = found.span.start
  if not found.candidates.is_empty() {
    return found.headword is not none or found.candidates.any(headword => @is_capitalized(headword))
  }

  @book.longest(text[at..]).any(
    pattern => @by_pattern[pattern - @by_phrase.size].any(
      headword => @is_capitalized(headword) or @definitions[headword.definition].applies_at(at)
    )
  )
}

// Returns every headword for exactly these words, in the singular or the plural.
pub fn TermIndex.headwords_for(self, text: [Token], words: Span) -> List<Headword> {
  claim every headword in result { @mentions(headword, text, words.start, words.end) }

  (span, headwords) = @longest(text[..words.end], words.start) else return []
  if span == words { headwords } else { [] }
}

// Returns every definition that has exactly these words as its term or as a variant.
pub fn TermIndex.definitions_of(self, text: [Token], words: Span) -> List<DefinitionId> {
  var ids = @headwords_for(text, words).map(headword => headword.definition).sorted()
  ids.dedup()
  ids
}

// Returns the other definitions of the same term as this one.
pub fn TermIndex.namesakes(self, text: [Token], id: DefinitionId) -> List<DefinitionId> {
  @definitions_of(text, @definitions[id].term).filter(other => other != id)
}

// Whether a definition adds nothing to another of the same term, and so is no definition at all.
fn is_redundant(definition: Definition, other: Definition) -> Bool {
  is_earlier = other.term.start < definition.term.start

  // as in: a "Party", together the "Parties"
  if definition.head == other.head { return is_earlier }
  if definition.form.is_sure or not (other.form.is_sure or is_earlier) { return false }
  if definition.form == :bare { return other.applies_at(definition.term.start) }
  other.scope == definition.scope and not other.form.is_partial()
}

// A variant is no rival to a definition, but (Processed) is a use of it. What a pointer leads to
// doesn't give way to an earlier (Fee) that's itself a mere use.
fn TermIndex.is_mere_use(self, text: [Token], id: DefinitionId) -> Bool {
  definition = @definitions[id]
  headwords = @headwords_for(text, definition.term)
  is_target = definition.form == :unquoted
    and headwords.any(
      headword => @definitions[headword.definition].points_at.any(
        part => part.has(definition.term.start)
      )
    )
  var doubtful = List<DefinitionId>()
  for headword in headwords {
    other = @definitions[headword.definition]
    if headword.definition != id
        and (headword.variant is none or definition.form == :bare)
        and is_redundant(definition, other) {
      if not is_target or other.form != :bare { return true }
      doubtful.push(headword.definition)
    }
  }

  doubtful.any(other => not @is_mere_use(text, other))
}

// Whether a variant of `owner` has a full definition of its own for the same scope.
fn TermIndex.has_own_definition(self, text: [Token], owner: Definition, variant: Variant) -> Bool {
  @headwords_for(text, variant.words).any(headword => {
    other = @definitions[headword.definition]
    headword.variant is none
      and other.form != :bare
      and not other.form.is_partial()
      and other.scope == owner.scope
  })
}

// Returns a definition's spelling. An extension has that of the definition with the same scope that
// it adds to, which may be its singular or its plural.
fn TermIndex.settled_spelling(self, text: [Token], definition: Definition) -> List<SpelledWord> {
  if definition.form != :extension { return definition.spelling }

  bases = @headwords_for(text, definition.term).filter(
    headword => headword.variant is none
      and definition.may_extend(@definitions[headword.definition])
      and not @is_mere_use(text, headword.definition)
  )
  base = bases.min_by(headword => {
    other = @definitions[headword.definition]
    (other.form.is_partial(), other.spelling != definition.spelling)
  }) else return definition.spelling

  @definitions[base.definition].spelling
}

// Returns where a definition's asides speak of its own term, as in (and other forms of Control).
fn TermIndex.own_words_in_asides(self, text: [Token], id: DefinitionId) -> List<Span> {
  var found = List<Span>()
  for aside in @definitions[id].asides {
    for at in aside.start..aside.end {
      (span, headwords) = @longest(text, at) else continue
      if headwords.any(headword => headword.definition == id) { found.push(span) }
    }
  }

  found
}

// Returns where a quotation that's a mere use shares its statement with the parenthesis after it,
// as in: The "Fee" (the "Price") is due.
fn TermIndex.renamed_uses(self, contract: Contract) -> Set<Int> {
  var starts = Set<Int>()
  for id, definition in @definitions {
    if definition.form == :loose
        and @definitions.get(id - 1)?.head != definition.head
        and contract.key(definition.term.end + 1) == "("
        and @definitions.get(id + 1)?.head == definition.head
        and @is_mere_use(contract.tokens, id) {
      starts.add(definition.head.start + 1)
    }
  }

  starts
}

// Returns an index that still has the definitions which are mere uses.
fn draft_of(contract: Contract, known: Hindsight) -> TermIndex {
  var all = definitions.find(contract, known)
  scopes.assign(contract, edit all)
  index(contract.tokens, all, Map())
}

pub fn TermIndex.new(contract: Contract) -> TermIndex {
  claim result.text == contract.tokens

  var known = Hindsight {}
  var draft = draft_of(contract, known)
  known.pointed_at = referrals.parentheses_pointed_at(contract, draft)
  if not known.pointed_at.is_empty() { draft = draft_of(contract, known) }
  known.uses = draft.renamed_uses(contract)
  if not known.uses.is_empty() { draft = draft_of(contract, known) }

  // The "Parties" after "Party" is neither a definition nor a use.
  var defining = Map<Int, Span>()
  for definition in draft.definitions {
    if definition.form.is_sure { defining[definition.term.start] = definition.term }
  }

  var kept = List<Definition>()
  for id, definition in draft.definitions {
    variants = definition.variants.filter(
      variant => not draft.has_own_definition(contract.tokens, definition, variant)
    )
    if not draft.is_mere_use(contract.tokens, id) {
      spelling = draft.settled_spelling(contract.tokens, definition)
      kept.push(Definition { ..definition, spelling, variants })
    } else if edit kept.last() is some(alias) and alias.head == definition.head {
      alias.variants.extend(variants)
      alias.remarks.extend(definition.remarks)
    } else {
      continue
    }

    for words in draft.own_words_in_asides(contract.tokens, id) { defining[words.start] = words }
    for variant in definition.variants { defining[variant.remark.start] = variant.remark }
  }

  for definition in kept { defining[definition.term.start] = definition.term }
  index(contract.tokens, kept, defining)
}

// Of two definitions that both apply, the one with the lower rank governs.
// - A schedule that says "Services" means the Services and training refers to the outer Services.
//   What only adds or points to the definition that the use is in comes last of all.
// - The narrower scope wins.
// - A term comes before a variant of another.
// - If Service and Services are both defined, each is taken as it's spelled.
// - A full definition comes before one that only adds to it or points to it, and then the first.
// `around` has the candidates whose meaning the use is in.
fn rank(
  all: [Definition],
  around: [Headword],
  headword: Headword,
  at: Int,
  use: [Token],
) -> (Bool, Bool, Int, Bool, Bool, Bool, Int) {
  claim if result.0 {
    any outer in around {
      0 <= outer.definition < all.size
        and adds_or_points_to(all[headword.definition], all[outer.definition])
    }
  }

  definition = all[headword.definition]
  (
    around.any(outer => definition.defers_to(all[outer.definition])),
    definition.meaning.has(at),
    definition.reach(at),
    headword.variant is not none,
    not definitions.is_spelled_as(definition.spelling_of(headword.variant), use),
    definition.form.is_partial(),
    definition.term.start,
  )
}

// Returns the candidate that gives a phrase its meaning at `at`.
pub fn governing(all: [Definition], candidates: [Headword], at: Int, use: [Token]) -> Headword? {
  // A definition never applies outside its own schedule or clause.
  claim if result is some(headword) {
    candidates.has(headword) and is_in_scope(all[headword.definition], at)
  }

  // A term is never called undefined where one of its definitions applies.
  claim if result is none {
    every headword in candidates { not is_in_scope(all[headword.definition], at) }
  }

  // A wider definition never beats a narrower one, except where the narrower one is being defined.
  claim if result is some(headword) {
    every other in candidates {
      if is_in_scope(all[other.definition], at)
          and not is_being_defined(all, candidates, all[other.definition], at) {
        is_as_narrow(all[headword.definition], all[other.definition], at)
      }
    }
  }

  around = candidates.filter(headword => all[headword.definition].meaning.has(at))

  candidates
    .filter(headword => all[headword.definition].applies_at(at))
    .min_by(headword => rank(all, around, headword, at, use))
}

// Looks up the words at `at`, as far as `limit`.
fn TermIndex.look_up(self, text: [Token], at: Int, limit: Int) -> Match? {
  claim if result is some(found) {
    found.span.start == at
      and 0 <= at < found.span.end <= limit <= text.size
      and @is_settled(text, found)
  }

  claim if result is some(found) {
    every headword: Headword {
      found.candidates.has(headword) == @mentions(headword, text, at, found.span.end)
    }
  }

  claim if result is some(found) and found.headword is some(headword) {
    found.candidates.has(headword) and is_in_scope(@definitions[headword.definition], at)
  }

  // The words that are linked are never fewer than those of a defined phrase that fits.
  claim every headword: Headword, end: Int {
    if @mentions(headword, text, at, end) and end <= limit {
      result is some(found) and end <= found.span.end
    }
  }

  claim every phrase in @book.phrases {
    if phrase.begins(text[..limit][at..]) {
      result is some(found) and found.span.end >= at + phrase.size()
    }
  }

  words = text[..limit]
  proof mentions_in_prefix(self, text, limit)
  (span, candidates) = try @longest(words, at)
  prove every headword: Headword {
    candidates.has(headword) == @mentions(headword, text, at, span.end)
  }

  headword = governing(@definitions, candidates, at, text[at..span.end])
  Match { span, headword, candidates }
}

// Returns the longest phrase at `at` that's a term there. Ordinary words hide no shorter one.
// `text` is the contract's tokens, as far as the phrase may reach.
pub fn TermIndex.term_at(self, text: [Token], at: Int) -> Match? {
  claim if result is some(found) {
    found.span.start == at and 0 <= at < found.span.end <= text.size
  }

  claim if result is some(found) { @is_longest(text, found.span) and @is_settled(text, found) }
  claim if result is some(found) and found.candidates.is_empty() { found.headword is none }
  claim if result is some(found) { @are_mentioned(text, found) }

  // A term is never missed where one of its definitions applies.
  claim if result is none {
    every end: Int { not @is_defined(text, at, end) }
  }

  var limit = text.size
  loop {
    invariant every headword: Headword, end: Int {
      if @mentions(headword, text, at, end) and end > limit { not @is_term_at(headword, at) }
    }

    found = try @look_up(text, at, limit)
    if @is_term(text[..limit], found) { return found }
    limit = found.span.end - 1
  }
}
