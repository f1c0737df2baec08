// Finds the unquoted definitions that begin a line inside another's meaning, with no stop before
// them. Only a first reading can say what's a meaning, and which words are one wrapped term.
import ./contract { Contract }
import ./cuts
import ./introductions { Introduction }
import ./term_index { TermIndex }

// Each head starts where its line does.
pub fn find(contract: Contract, terms: TermIndex) -> List<Introduction> {
  known_verbs = Set.of(terms.definitions.map(definition => definition.head.end))
  var by_verb = Map<Int, Introduction>()
  for definition in terms.definitions {
    if definition.form.is_passing { continue }
    for at in reverse definition.meaning.start..definition.meaning.end {
      if not contract.tokens[at].starts_line() { continue }
      sentence = contract.sentence_at(at)
      if at <= sentence.start { continue }

      found = introductions.read_line_opening(contract.tokens[..sentence.end], at) else continue
      verb = found.head.end
      if not known_verbs.has(verb)
          and (not by_verb.has(verb)
            or cuts.is_one_term_over_lines(contract.tokens, found.terms[0])) {
        by_verb[verb] = found
      }
    }
  }

  by_verb.values()
}
