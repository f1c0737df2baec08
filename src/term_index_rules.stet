// The words that the index's claims are stated in, and two lemmas. None of this runs.
part of term_index

// Whether a headword is some definition's term, or one of its forms.
pub spec fn is_headword(all: [Definition], headword: Headword) -> Bool {
  0 <= headword.definition < all.size and match headword.variant {
    some(index) => 0 <= index < all[headword.definition].variants.size
    none => true
  }
}

// Returns a headword's words, as its definition has them.
pub spec fn written(text: [Token], all: [Definition], headword: Headword) -> [Token] {
  if not is_headword(all, headword) { return [] }
  definition = all[headword.definition]
  words = if headword.variant is some(index) {
    definition.variants[index].words
  } else {
    definition.term
  }

  if 0 <= words.start <= words.end <= text.size { text[words.start..words.end] } else { [] }
}

spec fn are_under(text: [Token], all: [Definition], phrase: Phrase, headwords: [Headword]) -> Bool {
  every headword in headwords {
    is_headword(all, headword) and phrase.stands_for(written(text, all, headword))
  }
}

// Whether the words from `start` to `end` are a mention of this term or form.
pub spec fn TermIndex.mentions(
  self,
  headword: Headword,
  text: [Token],
  start: Int,
  end: Int,
) -> Bool {
  opaque

  claim if result { is_headword(@definitions, headword) }

  words = written(@text, @definitions, headword)
  is_headword(@definitions, headword)
    and 0 <= start < end <= text.size
    and end - start == words.size
    and is_mention(words, text[start..])
}

// Whether a match's words are a mention of each of its candidates.
pub spec fn TermIndex.are_mentioned(self, text: [Token], found: Match) -> Bool {
  opaque
  every headword in found.candidates { @mentions(headword, text, found.span.start, found.span.end) }
}

pub spec fn is_in_scope(definition: Definition, at: Int) -> Bool {
  any place in definition.scope { place.covers(at) }
}

spec fn adds_or_points_to(definition: Definition, other: Definition) -> Bool {
  has_same_scope = definition.scope.size == other.scope.size
    and every i, place in other.scope { definition.scope[i].extent == place.extent }

  (definition.form == :extension and has_same_scope)
    or any part in definition.points_at { part.start <= other.term.start < part.end }
}

// Whether `at` is in a definition's own meaning, or in that of a candidate which it leads back to.
spec fn is_being_defined(
  all: [Definition],
  candidates: [Headword],
  definition: Definition,
  at: Int,
) -> Bool {
  definition.meaning.has(at) or any headword in candidates {
    0 <= headword.definition < all.size
      and all[headword.definition].meaning.has(at)
      and adds_or_points_to(definition, all[headword.definition])
  }
}

// Whether a definition applies at `at`, in a place that's no wider than any of the other's there.
spec fn is_as_narrow(definition: Definition, other: Definition, at: Int) -> Bool {
  any place in definition.scope {
    place.covers(at) and every rival in other.scope {
      if rival.covers(at) { place.breadth() <= rival.breadth() }
    }
  }
}

// Whether these words are a mention of a term or a form that applies where they begin.
pub spec fn TermIndex.is_defined(self, text: [Token], start: Int, end: Int) -> Bool {
  any headword: Headword {
    @mentions(headword, text, start, end) and is_in_scope(@definitions[headword.definition], start)
  }
}

// Whether no longer mention begins where a span does, but for ordinary words: a term in lower case
// that doesn't apply there.
pub spec fn TermIndex.is_longest(self, text: [Token], span: Span) -> Bool {
  every headword: Headword, end: Int {
    if @mentions(headword, text, span.start, end) and end > span.end {
      not @is_term_at(headword, span.start)
    }
  }
}

spec fn TermIndex.is_term_at(self, headword: Headword, at: Int) -> Bool {
  if not is_headword(@definitions, headword) { return false }
  definition = @definitions[headword.definition]
  spelling = if headword.variant is some(index) {
    definition.variants[index].spelling
  } else {
    definition.spelling
  }

  is_in_scope(definition, at) or any word in spelling { word.is_capitalized }
}

// Whether a span is a mention of this definition, in its scope, and no narrower one applies there.
pub spec fn TermIndex.governs(self, id: DefinitionId, text: [Token], span: Span) -> Bool {
  opaque
  0 <= id < @definitions.size
    and is_in_scope(@definitions[id], span.start)
    and (any headword: Headword {
      headword.definition == id and @mentions(headword, text, span.start, span.end)
    })
    and every other: Headword {
      if @is_rival(other, text, span) {
        is_as_narrow(@definitions[id], @definitions[other.definition], span.start)
      }
    }
}

// Whether a span mentions a definition that applies there, and isn't being defined there.
spec fn TermIndex.is_rival(self, headword: Headword, text: [Token], span: Span) -> Bool {
  if not is_headword(@definitions, headword) { return false }
  definition = @definitions[headword.definition]
  @mentions(headword, text, span.start, span.end)
    and is_in_scope(definition, span.start)
    and not definition.meaning.has(span.start)
    and every outer: Headword {
      if @mentions(outer, text, span.start, span.end)
          and @definitions[outer.definition].meaning.has(span.start) {
        not adds_or_points_to(definition, @definitions[outer.definition])
      }
    }
}

// Whether a match is linked to the definition that governs it, or else has none that applies.
pub spec fn TermIndex.is_settled(self, text: [Token], found: Match) -> Bool {
  match found.headword {
    some(headword) => @governs(headword.definition, text, found.span)
    none => not @is_defined(text, found.span.start, found.span.end)
  }
}

proof fn book_finds_mentions(
  terms: TermIndex,
  text: [Token],
  at: Int,
  id: Int,
  headword: Headword,
) {
  require 0 <= at <= text.size, 0 <= id < terms.by_phrase.size, terms.by_phrase[id].has(headword)
  claim every end: Int {
    terms.mentions(headword, text, at, end)
      == (terms.book.phrases[id].begins(text[at..]) and end == at + terms.book.phrases[id].size())
  }

  phrases.begins_each_mention(
    terms.book.phrases[id],
    written(terms.text, terms.definitions, headword),
    text[at..],
  )
}

proof fn mentions_in_prefix(terms: TermIndex, text: [Token], limit: Int) {
  require 0 <= limit <= text.size
  claim every headword: Headword, start: Int, end: Int {
    terms.mentions(headword, text[..limit], start, end)
      == (terms.mentions(headword, text, start, end) and end <= limit)
  }
}
