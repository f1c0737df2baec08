// The kinds of English word that the rules tell apart. Every word is in lower case.
import ./tokens { Token, key_at }

pub fn word_set(words: Str) -> Set<Text> { Set.of(words.words().map(word => "{word}")) }

// The words that a title leaves in lower case.
pub const minor_words = word_set(
  "a an and as at between by for from in into of on or per the this to under upon with without"
)

// A line that has one of these is a statement, and not a heading.
pub const verbs = word_set("shall will must may is are has have means mean agrees")

// Returns a word's key, but "has" or "have" if it's the verb of "bears the meaning".
pub fn plain_verb(words: [Token], at: Int) -> Str {
  key = key_at(words, at)
  is_bearing = key is "bears" | "bear"
    and key_at(words, at + 1) == "the"
    and words[at..].first_items(4).any(word => word.key is "meaning" | "meanings")
  if not is_bearing { key } else if key == "bears" { "has" } else { "have" }
}

// Whether a word is one of those verbs, and not the month of May.
pub fn is_verb(words: [Token], at: Int) -> Bool {
  is_dated = words.get(at - 1)?.shape == :number or words.get(at + 1)?.shape == :number
  is_month = words[at].key == "may"
    and (words[at].shape == :capital or (words[at].shape == :upper and is_dated))
  verbs.has(plain_verb(words, at)) and not is_month
}

pub fn has_verb(words: [Token]) -> Bool {
  any at in 0..words.size { is_verb(words, at) }
}

pub const determiners = word_set("a an the this these each any all every no such either neither")

// A full stop after one of these needn't end the sentence.
pub const abbreviations =
  word_set("inc ltd co corp no nos mr mrs ms dr st etc art sec para cl approx incl v vs")

// Words that are never a term by themselves, and that have a capital only to start a sentence.
pub const common_words = minor_words.union(verbs).union(determiners).union(word_set("""
  i it its we our us you your he his she her they their them that those there here both some other
  another none nothing anything not nor but so if unless until when whenever where whereas whether
  while which what who how why although though because since once except subject notwithstanding
  provided pursuant following during before after within throughout against despite given save
  however accordingly also further furthermore moreover otherwise then thereafter therefore only
  now please see should can could would do does be been was were
  """))

pub const articles = word_set("a an the this")
