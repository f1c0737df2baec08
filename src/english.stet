// The kinds of English word that the rules tell apart. Every word is in lower case.

pub fn word_set(words: Str) -> Set<Text> { Set.of(words.words().map(word => "{word}")) }

// The words that a title leaves in lower case.
pub const minor_words = word_set(
  "a an and as at between by for from in into of on or per the this to under upon with without"
)

// A line that has one of these is a statement, and not a heading.
pub const verbs = word_set("shall will must may is are has have means mean agrees")

pub const determiners = word_set("a an the this these each any all every no such either neither")
