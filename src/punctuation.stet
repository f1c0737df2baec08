// The kinds of dash, and what the marks at the end of some words say about those that come next.
import ./tokens { Token, key_at }

// A keyboard's hyphen stands for a dash, unless it joins two words and so is no token.
pub fn is_dash(key: Str) -> Bool { key is "-" | "–" | "—" }

// For a range or a bullet. An em dash in their place is a break in a sentence.
pub fn is_short_dash(key: Str) -> Bool { key is "-" | "–" }

// This adds Unicode's own two hyphens. They're seldom meant as dashes, so they count only where the
// rest of the line shows that they set something off: before a price, or in a glossary's entry.
pub fn is_dash_or_hyphen(key: Str) -> Bool { is_dash(key) or key is "\u{2010}" | "\u{2011}" }

pub fn is_colon_or_dash(key: Str) -> Bool { key == ":" or is_dash(key) }

// Whether the text before `end` leads into the next entry of a list.
pub fn leads_into_list(tokens: [Token], end: Int) -> Bool {
  last = key_at(tokens, end - 1)
  if last is "and" | "or" { return key_at(tokens, end - 2) is ";" | "," }
  last == ";" or is_colon_or_dash(last)
}

// Whether a colon, perhaps written as :-, comes straight before `at`.
pub fn follows_colon(tokens: [Token], at: Int) -> Bool {
  key_at(tokens, if key_at(tokens, at - 1) == "-" { at - 2 } else { at - 1 }) == ":"
}

// Whether the text before `end` finishes a sentence, or an entry of a list.
pub fn is_finished(tokens: [Token], end: Int) -> Bool {
  last = if end > 0 and tokens[end - 1].kind == :close_quote { end - 2 } else { end - 1 }
  key_at(tokens, last) is "." | "?" | "!" | "|" or leads_into_list(tokens, end)
}
