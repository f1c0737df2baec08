// Finds the unquoted definitions that begin a line inside another's meaning, with no stop before
// them. Only a first reading can say what's a meaning, and which words are one wrapped term.
import ./contract { Contract }
import ./introductions { Introduction }
import ./phrases { Phrase }
import ./term_index { TermIndex }
import ./tokens { Span, Token }

// Whether the lines of a term go together, unlike those in "the price of the / Services / Term".
// A break between two capitalized words needs a use somewhere to show that.
fn is_one_term(text: [Token], term: Span) -> Bool {
  if every at in term.start + 1..term.end {
    not text[at].starts_line() or text[at - 1].is_lower_word()
  } {
    return true
  }

  phrase = Phrase.of(text[term.start..term.end])
  any at in 0..text.size {
    phrase.begins(text[at..]) and introductions.read_verb(text, at + term.size())?.0 != :stated
  }
}

// Each head starts where its line does.
pub fn find(contract: Contract, terms: TermIndex) -> List<Introduction> {
  known_verbs = Set.of(terms.definitions.map(definition => definition.head.end))
  var by_verb = Map<Int, Introduction>()
  for definition in terms.definitions {
    if definition.form.is_passing { continue }
    for at in reverse definition.meaning.start..definition.meaning.end {
      if not contract.tokens[at].starts_line() { continue }
      sentence = contract.sentence_at(at)
      if at <= sentence.start { continue }

      found = introductions.read_line_opening(contract.tokens[..sentence.end], at) else continue
      verb = found.head.end
      if not known_verbs.has(verb)
          and (not by_verb.has(verb) or is_one_term(contract.tokens, found.terms[0])) {
        by_verb[verb] = found
      }
    }
  }

  by_verb.values()
}

// Whether what was taken for a term is only the end of a defined phrase from the line before.
pub fn ends_phrase(contract: Contract, terms: TermIndex, found: Introduction) -> Bool {
  var at = contract.sentence_at(found.head.start - 1).start
  while at < found.head.start {
    at = terms.term_at(contract.tokens, at)?.span.end else (at + 1)
  }

  at >= found.terms[0].end
}
