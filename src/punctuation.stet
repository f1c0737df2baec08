// What the marks at the end of some words say about the words that come next.
import ./tokens { Token, key_at }

// Whether the text before `end` leads into the next entry of a list.
pub fn leads_into_list(tokens: [Token], end: Int) -> Bool {
  match key_at(tokens, end - 1) {
    ":" | ";" | "—" | "–" | "-" => true
    "and" | "or" => key_at(tokens, end - 2) is ";" | ","
    else => false
  }
}

// Whether a colon, perhaps written as :-, comes straight before `at`.
pub fn follows_colon(tokens: [Token], at: Int) -> Bool {
  key_at(tokens, if key_at(tokens, at - 1) == "-" { at - 2 } else { at - 1 }) == ":"
}

// Whether the text before `end` finishes a sentence, or an entry of a list.
pub fn is_finished(tokens: [Token], end: Int) -> Bool {
  last = if end > 0 and tokens[end - 1].kind == :close_quote { end - 2 } else { end - 1 }
  key_at(tokens, last) is "." | "?" | "!" | "|" or leads_into_list(tokens, end)
}
