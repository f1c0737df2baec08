import ./helpers { contract_of }

// Writes each run in brackets, with ^ if it's initial. A name ends in @, an unknown word in ?, and
// a term with another number in #.
fn cut_up(sentence: Str) -> Text {
  read = contract_of([
    `"Service" means x. "Service Credit" means x. "Buyer" means x. "day" means x. ` + sentence,
  ])
  span = read.sentences[read.sentences.size - 1].span
  find(read.tokens[..span.end], span.start, TermIndex(read), Names(read, "")).runs
    .map(run => {
      pieces = run.pieces.map(piece => {
        sign = match piece.reading {
          :term(_) => ""
          :renumbered => "#"
          :name => "@"
          :unknown => "?"
        }

        "{read.quote(piece.span).words}{sign}"
      })

      "{if run.is_initial { "^" } else { "" }}[{pieces.join("|")}]"
    })
    .join(" ")
}

test "neighboring capitals make one run" {
  expect cut_up("The Buyer Service Credits and Service Levels apply each day.")
    == "[Buyer|Service Credits] [Service|Levels?] [day]"
  expect cut_up("Tell the Buyer's Data Subject on Monday.")
    == "^[Tell?] [Buyer's] [Data?|Subject?] [Monday@]"
  expect cut_up("A Sub-processor is Buyer-owned.") == "[Sub-processor?] [Buyer]"
}

test "only an unknown word takes an of" {
  expect cut_up("It tells the Buyer of Defects at a Change of Control.")
    == "[Buyer] [Defects?] [Change?|Control?]"
}

test "a capital is expected after a colon or a quotation mark" {
  expect cut_up(`It is so: (a) Payment is "Late", and (b) Tax is due.`)
    == "^[Payment?] ^[Late?] [Tax?]"
}

test "a reference and its title hold no terms" {
  expect cut_up("See Schedule 2 (Service Credits) and clauses 3(a) (Tax) and 4 (Late payment).")
    == "[Schedule 2@]"
}

test "a passage in full capitals has only uses" {
  expect cut_up("THE BUYER GETS NO SERVICE CREDITS, PROFITS OR DATA, but the SLA stays.")
    == "[BUYER] [SERVICE CREDITS] [SLA?]"
}
