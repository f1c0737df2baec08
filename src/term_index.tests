import ./helpers { contract_of }

// For the phrase after each "use", returns the line of its definition, or ? if none applies there.
fn links(text: Str) -> Text {
  read = contract_of([text])
  terms = TermIndex(read)
  var lines = List<Text>()
  for at, token in read.tokens {
    if token.key != "use" { continue }
    found = terms.term_at(read.tokens, at + 1) else panic("the phrase is defined somewhere")
    lines.push(
      if found.headword is some(headword) {
        "{read.quote(terms.definitions[headword.definition].term).line}"
      } else {
        "?"
      }
    )
  }

  lines.join(" ")
}

fn definition_count(text: Str) -> Int { TermIndex(contract_of([text])).definitions.size }

test "the narrowest definition governs, and only within its scope" {
  text = """
    1. "Fee" means x. We use Fees.
    Schedule 1
    1. We use Fees.
    2. "Fee" means y.
    3. In this clause, "Fees" means z. We use Fee.
    Schedule 2
    We use Fees.
    """

  expect links(text) == "1 4 5 1"
}

test "a longer phrase that's out of scope isn't taken for a shorter one" {
  text = """
    1. "Service" means x. We use Service Credits and use Services.
    Schedule 1
    "Service Credit" means y. We use Service Credits.
    """

  expect links(text) == "? 1 3"
}

test "a redefinition may build on the outer meaning" {
  expect links("1. \"Fee\" means we use Fees.\nSchedule 1\n\"Fee\" means we use Fees. We use Fees.")
    == "1 1 3"
}

test "ties go to the exact spelling, then a full definition, and then the first" {
  expect links("\"Work\" means x.\n\"Works\" means y. We use Works, use Work's.") == "2 1"
  expect links("\"Fee\" has the meaning below.\n\"Fee\" means x.\n\"Fee\" means y. We use Fees.")
    == "2"
}

test "doubtful wording defines only what isn't defined already" {
  expect definition_count(`We (each a "Party", together the "Parties") agree.`) == 1
  expect definition_count(`The "Fee" is due. "Fee" means x. Pay it (the Fee). Pay it (Fee).`) == 1
  expect definition_count("Pay it (the Fee). Pay it (the Fee).\nSchedule 1\nPay that (the Fee).")
    == 2
}
