// Finds the cuts: line breaks and page breaks that seem to part words which belong together.
// passes.stet says when each kind is mended.
//
// An entry and a statement with no stop before it are each tested for a term that's cut in two, but
// not in the same way. An entry is in doubt only at the top of a page, where it has no sentence yet
// and the words above may be a heading. A statement is in doubt at each line of the sentence above.
import ./contract { Contract }
import ./entry_layouts { EntryLine }
import ./introductions { Introduction }
import ./page_tops
import ./phrases { Phrase }
import ./term_index { TermIndex }
import ./tokens { Span, Token }

// Whether a term's words are together at some position that `counts`.
fn is_seen_whole(text: [Token], term: Span, counts: fn(Int) -> Bool) -> Bool {
  phrase = Phrase.of(text[term.start..term.end])
  any at in 0..text.size { phrase.begins(text[at..]) and counts(at) }
}

// Whether the two sides of a page break are one entry's term, and not a heading and a term.
pub fn is_one_term_over_page(text: [Token], term: Span, top: Int) -> Bool {
  text[top - 1..=top].any(word => word.is_lower_word())
    or text.get(term.start - 1)?.kind == :open_quote
    or is_seen_whole(text, term, at => at != term.start)
}

// Whether the lines of a statement's term go together, unlike those in "the price of the / Services
// / Term". A break between two capitalized words needs a use somewhere to show that.
pub fn is_one_term_over_lines(text: [Token], term: Span) -> Bool {
  breaks_after_links = every at in term.start + 1..term.end {
    not text[at].starts_line() or text[at - 1].is_lower_word()
  }

  breaks_after_links
    or is_seen_whole(
      text,
      term,
      at => introductions.read_verb(text, at + term.size())?.0 != :stated,
    )
}

// Whether only a page break parts an entry from an unfinished sentence.
pub fn is_entry_carried_over(contract: Contract, entry: EntryLine) -> Bool {
  entry.layout is :separated | :apart
    and page_tops.is_carried_over(contract.tokens, entry.span.start)
    and contract.tokens[entry.span.start - 1].kind == :word
}

// Whether what was taken for a term is only the end of a defined phrase from the page before.
pub fn is_entry_in_phrase(contract: Contract, terms: TermIndex, entry: EntryLine) -> Bool {
  if not is_entry_carried_over(contract, entry) { return false }
  top = entry.span.start
  above = contract.paragraph_at(top - 1) else return false
  any start in max(above.start, top - page_tops.max_term_tokens)..top {
    not terms.headwords_for(contract.tokens, Span { start, end: entry.terms[0].end }).is_empty()
  }
}

// Whether what was taken for a term is only the end of a defined phrase from the line before.
pub fn is_statement_in_phrase(contract: Contract, terms: TermIndex, found: Introduction) -> Bool {
  var at = contract.sentence_at(found.head.start - 1).start
  while at < found.head.start {
    at = terms.term_at(contract.tokens, at)?.span.end else (at + 1)
  }

  at >= found.terms[0].end
}

// Returns the first token of each page that was taken to begin a paragraph in the middle of a
// phrase. The heading of a schedule or the like is never part of one. `words` are the contract's
// tokens, perhaps with other capitals.
pub fn in_phrases(contract: Contract, terms: TermIndex, words: [Token]) -> List<Int> {
  longest = terms.max_phrase_size() else return []
  var cuts = List<Int>()
  for file in contract.files {
    text = words[..file.span.end]
    for at in 1..file.paragraphs.size {
      top = file.paragraphs[at].start
      if text[top].starts_page
          and file.paragraphs[at - 1..=at].all(
            each => each.label?.unit is none | some(:clause | :item)
          )
          and any start in max(file.span.start, top - longest)..top {
            terms.phrase_end(text, start) is some(end) and end > top
          } {
        cuts.push(top)
      }
    }
  }

  cuts
}

// Returns the same for slips, given the tokens in full capitals. A term that's being defined at the
// top of a page is never the rest of a slip.
pub fn in_slips(contract: Contract, terms: TermIndex, capitalized: [Token]) -> List<Int> {
  in_phrases(contract, terms, capitalized).filter(top => not terms.defining.has(top))
}

// Returns the first token of each page that was taken to begin a paragraph between a definition and
// a remark about it.
pub fn before_remarks(contract: Contract, terms: TermIndex) -> List<Int> {
  terms.definitions.flat_map(definition => definition.remarks.filter_map(remark => {
    sentence = contract.sentence_at(remark.start)
    is_cut = sentence.start >= definition.passage.end and contract.is_cut_off_by_page(sentence)
    if is_cut { sentence.start } else { none }
  }))
}

// Returns the first token of each page that was taken to begin a paragraph between two sentences of
// one meaning.
pub fn in_meanings(contract: Contract, terms: TermIndex) -> List<Int> {
  contract.sentences
    .filter(sentence => contract.is_resumed_after_page(sentence.span))
    .map(sentence => sentence.span.start)
    .filter(
      top => terms.definitions.any(each => each.meaning.has(top - 1) and each.meaning.has(top))
    )
}
