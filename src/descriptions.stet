// Tells a use that only describes its term from one that relies on it. In the term's own meaning,
// "this Agreement", "the Fee excludes tax" and "Fee =" are descriptions, and make no circle.
import ./english
import ./tokens { Span, Token, key_at }

// The words that a subject may follow: conjunctions, and the ends of stock phrases such as "for the
// avoidance of doubt". After any other word, as in "an update to the Software", it's no subject.
const clause_openers = english.word_set("""
  and or but yet so nor that which what whatever where when whenever wherever whereby if unless
  until while whilst whereas although though albeit because provided providing save except however
  then also thus hence therefore otherwise nevertheless nonetheless moreover furthermore further
  accordingly additionally specifically generally doubt clarity certainty case event purpose
  purposes particular addition example foregoing above herein
  """)

// Whether the words at `start` begin a clause, but for a determiner and one word after that.
fn is_subject(sentence: [Token], start: Int) -> Bool {
  var at = start
  if english.determiners.has(key_at(sentence, at - 1)) {
    at -= 1
  } else if english.determiners.has(key_at(sentence, at - 2))
      and sentence[at - 1].kind == :word
      and not english.minor_words.has(sentence[at - 1].key) {
    at -= 2
  }

  at == 0 or sentence[at - 1].kind == :mark or clause_openers.has(sentence[at - 1].key)
}

fn is_covering_verb(sentence: [Token], start: Int) -> Bool {
  first = key_at(sentence, start)
  if first is "does" | "do" | "shall" | "will" and key_at(sentence, start + 1) == "not" {
    return key_at(sentence, start + 2) == "include"
  }

  verb = if first is "shall" | "will" { key_at(sentence, start + 1) } else { first }
  verb is "includes" | "include" | "excludes" | "exclude"
}

pub fn is_description(tokens: [Token], sentence: Span, use: Span) -> Bool {
  words = tokens[sentence.start..sentence.end]
  var start = use.start - sentence.start, end = use.end - sentence.start
  if start > 0 and words[start - 1].is_quotation_mark() { start -= 1 }
  if end < words.size and words[end].is_quotation_mark() { end += 1 }

  key_at(words, start - 1) is "this" | "these"
    or key_at(words, end) == "="
    or (is_covering_verb(words, end) and is_subject(words, start))
}
