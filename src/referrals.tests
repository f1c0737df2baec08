import ./helpers { contract_of }

fn referrals_in(text: Str) -> Referrals {
  read = contract_of([text])
  find(read, TermIndex(read))
}

test "a pointer leads to the definition in the place that it names" {
  found = referrals_in("""
    1. "Fee" has the meaning given to it in clause 2.
    2. Pay the sum (the "Fee").
    3. "Site" is defined in Schedule 1.
    Schedule 1
    1. "Site" means x.
    2. "Fee" has the meaning in clause 2.
    Schedule 2
    "Site" has the same meaning as in the Agreement.
    """)

  expect found.targets == [[1], [], [3], [], [1], [2]] and found.dead_ends.is_empty()
  expect found.principal == [1, 1, 2, 3, 4, 5]
}

test "a pointer may lead nowhere" {
  found = referrals_in("""
    1. "Fee" has the meaning in clause 2. "Site" has the meaning in Schedule 7.
    2. Pay the Fee.
    """)

  expect found.dead_ends.map(end => (end.definition, end.is_place_found)) == [(0, true), (1, false)]
}

test "a pointer out of the contract isn't followed" {
  meaning =
    each("in the GDPR", "in section 9 of the Companies Act", `given to "Tax" in clause 9`, "above")
  expect referrals_in("1. \"Fee\" has the meaning {meaning}.").dead_ends.is_empty()
}

test "an extension adds to the definition beside it, or else to a wider one" {
  found = referrals_in("\"Fee\" includes x. \"Fee\" means y.\nSchedule 1\n\"Fee\" excludes z.")
  expect found.principal == [1, 1, 2] and found.targets == [[], [], [1]]
}

test "a pointer to the Schedule is checked, if there is one" {
  place = each("the Schedule", "paragraph 1 of the Schedule")
  text = "1. \"Fee\" has the meaning in {place}.\n2. \"Tax\" is defined in {place}.\n\n"
  found = referrals_in(text + "Schedule\n\n1. \"Fee\" means x.")
  expect found.targets == [[2], [], []]
  expect found.dead_ends.map(end => (end.definition, end.is_place_found)) == [(1, true)]
  expect referrals_in(text).dead_ends.is_empty()
}

test "a term that bears the meaning given somewhere is a pointer" {
  expect referrals_in(`1. "Levy" bears the meaning given in clause 2.`).dead_ends.size == 1
}
