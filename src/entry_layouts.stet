// The ways in which a line may be laid out as a glossary's entry, such as `Fee: money`.
import ./contract { Contract }
import ./entry_terms
import ./labels
import ./tokens { Span, Token }

// `span` begins where the line does, and `separator` is the mark before the meaning.
pub data EntryLine { span: Span, terms: List<Span>, separator: Int }

// Whether a token is a colon, or a dash with a space on each side.
fn is_separator(tokens: [Token], at: Int) -> Bool {
  mark = tokens.get(at) else return false
  next = tokens.get(at + 1)
  is_spaced = next?.gap != :nothing
  match mark.key {
    ":" => is_spaced or tokens[at - 1].shape != :number or next?.shape != :number  // unlike 9:30
    "-" | "‐" | "‑" | "–" | "—" => is_spaced and mark.gap != :nothing
    else => false
  }
}

fn after_bullet(tokens: [Token], start: Int) -> Int {
  if tokens[start].kind == :mark and labels.read_label(tokens, start)?.id == "" {
    start + 1
  } else {
    start
  }
}

// Reads a line by its layout alone, whatever comes before it.
pub fn read(contract: Contract, line: Span) -> EntryLine? {
  tokens = contract.tokens[..line.end]
  head = try entry_terms.read(tokens, after_bullet(tokens, line.start))
  if not is_separator(tokens, head.end) { return none }
  EntryLine { span: line, terms: head.terms, separator: head.end }
}
