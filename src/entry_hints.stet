// The lines that would define a term if they were in a glossary.
import ./contract { Contract }
import ./entry_layouts { EntryLine }
import ./introductions
import ./phrases { Phrase, PhraseBook }
import ./source { Quote }
import ./tokens { Token }

// `terms` has a quotation for each phrase in the book. Unlike a position, that still holds once the
// contract has been read again.
pub type Hints { book: PhraseBook, terms: List<Quote> }

// The `entries` are those of the lines that are in a glossary already.
pub fn Hints.new(contract: Contract, lines: [EntryLine], entries: [EntryLine]) -> Hints {
  inside = Set.of(entries.map(entry => entry.span.start))
  var hints = Hints { book: PhraseBook(), terms: [] }
  for line in lines {
    if inside.has(line.span.start) { continue }
    for written in line.terms {
      term = introductions.without_article(contract.tokens, written)
      hints.book.add(Phrase.of(contract.tokens[term.start..term.end]))
      hints.terms.push(contract.quote(term))
    }
  }

  hints
}

// Returns the first line that would define these words, unless it's all that a finding quotes.
pub fn Hints.first_for(self, words: [Token], quoted: [Quote]) -> Quote? {
  id = try @book.longest(words).first_where(id => {
    term = @terms[id]
    @book.phrases[id].size() == words.size
      and quoted.any(each => each.line != term.line or each.file != term.file)
  })

  @terms[id]
}
