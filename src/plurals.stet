// The singular and plural spellings of a noun. A term may be defined in either.

// The end of a singular, and the end of its plural.
const endings: List<(Text, Text)> = [
  ("s", "ses"),
  ("x", "xes"),
  ("z", "zes"),
  ("ch", "ches"),
  ("sh", "shes"),
  ("o", "oes"),
  ("y", "ies"),
  ("sis", "ses"),
  ("ix", "ices"),
  ("ex", "ices"),
  ("lf", "lves"),
  ("ife", "ives"),
  ("man", "men"),
  ("child", "children"),
  ("person", "people"),
  ("foot", "feet"),
  ("dum", "da"),
  ("ium", "ia"),
  ("lum", "la"),
  ("ula", "ulae"),
  ("rion", "ria"),
  ("eau", "eaux"),
]

// Returns the word, and then whatever could be its plural or its singular. Some of those aren't
// English, which does no harm, since no contract has them.
pub fn spellings(word: Str) -> List<Text> {
  claim result.has(word)
  claim word.ends_with("s") or result.has(word + "s")

  var all: List<Text> = [word]
  if not word.ends_with("s") {
    all.push("{word}s")
  } else if not word.ends_with("ss") and (word.size > 2 or word[0].is_digit()) {
    all.push(word[..word.size - 1])
  }

  for (singular, plural) in endings {
    if word.strip_suffix(singular) is some(stem) { all.push_unique(stem + plural) }

    // Uses isn't the plural of Us.
    if word.strip_suffix(plural) is some(stem) and stem.size + singular.size > 2 {
      all.push_unique(stem + singular)
    }
  }

  all
}

test "a plural and its singular lead to each other" {
  (singular, plural) = each(
    ("service", "services"),
    ("party", "parties"),
    ("day", "days"),
    ("cookie", "cookies"),
    ("loss", "losses"),
    ("bonus", "bonuses"),
    ("tax", "taxes"),
    ("breach", "breaches"),
    ("license", "licenses"),
    ("analysis", "analyses"),
    ("index", "indices"),
    ("sla", "slas"),
    ("2", "2s"),
    ("criterion", "criteria"),
    ("addendum", "addenda"),
    ("person", "people"),
  )

  expect spellings(singular).has(plural) and spellings(plural).has(singular)
}

test "words that only look alike don't" {
  (one, other) =
    each(("note", "not"), ("uses", "us"), ("site", "sit"), ("loss", "los"), ("is", "i"))
  expect not spellings(one).has(other)
}
