import ./helpers { audit_of, contract_of }

const agreement = "It opens\nhere.\n\n1. Fees\n1.1 Pay:\n(a) now.\n2. Law\nIt applies."
const schedule = "Schedule A\nPart 1\n1. It is.\nPart 2\n1. It is."

fn found(wanted: Str) -> Text {
  read = contract_of([agreement, schedule])
  place = find(read, wanted) catch e { return e.message() }
  citations.words(read, place.span)
}

test "a clause is found by its name or its line" {
  expect found(each("1", "1.", "clause 1", "Section 1", "a:4")) == "1. Fees 1.1 Pay: (a) now."
  expect found(each("1.1(a)", "a:6")) == "(a) now."
  expect found("a:2") == "It opens here."
  expect found(each("schedule a, part 2, clause 1", "paragraph 1 of Part 2 of Schedule A", "b:5"))
    == "1. It is."
}

test "a name has to fit exactly one clause" {
  wanted = each(
    "3",
    "1 x",
    "",
    "a:3",
    "a:99",
    "a:-1",
    "c:1",
    "clauses 2 to 1",
    "the agreement",
    "this clause",
  )
  expect found(wanted) == "there's no clause \"{wanted}\" in these files"
  expect found("Schedule A, clause 1")
    == `"Schedule A, clause 1" could be any of these, so give one in its place: b:3, b:5`
}

fn lines_relied_on(text: Str, wanted: Str) -> List<Int> {
  audited = audit_of([text])
  audited.relied_on(find(audited.contract, wanted).span)
    .map(id => audited.contract.quote(audited.definition(id).term).line)
}

test "a definition's own words are read in its own scope" {
  text = """
    "Fee" means a sum for each Day.
    "Day" means a weekday.
    Schedule 1
    1. "Day" means any day.
    2. Pay the Fee.
    """

  expect lines_relied_on(text, "Schedule 1, clause 2") == [1, 2]
}

test "pointers, extensions and rival definitions are all shown" {
  text = """
    1. Pay the Fee.
    2. "Fee" has the meaning in Schedule 1.
    3. "Tax" means x.
    4. "Tax" includes duty.
    5. "Tax" means y.
    Schedule 1
    "Fee" means a sum with Tax.
    """

  expect lines_relied_on(text, "1") == [2, 7, 3, 4, 5]
  expect lines_relied_on(text, "2") == [7, 3, 4, 5]
}

// What a line may hold, and how that's shown in the middle of one.
table Piece | written: Str | shown: Str {
  word      | "pay"        | "pay"
  digit     | "4"          | "4"
  space     | " "          | " "
  tab       | "\t"         | "    "
  form_feed | "\u{c}"      | " "
  escape    | "\u{1b}"     | "\u{fffd}"
  bell      | "\u{7}"      | "\u{fffd}"
}

test "each line is shown as it's written, but for its control characters" (
  lines: List<List<Piece>>,
  has_returns: Bool,
) {
  var written: List<Text> = ["It opens"], expected = "    1 | It opens\n"
  for pieces in lines + [[Piece.word]] {
    written.push(pieces.map(piece => "{piece.written}").join(""))
    first = pieces.find_where(piece => piece != :form_feed) else pieces.size
    shown = pieces[first..].map(piece => "{piece.shown}").join("")
    expected += "{"{written.size}".pad_start(5)} | {shown}".trim_end() + "\n"
  }

  read = contract_of([written.join(if has_returns { "\r\n" } else { "\n" })])
  expect numbered_lines(read, Span { start: 0, end: read.tokens.size }) == expected
}

test "the Schedule and its clauses are found by the names that they're shown with" {
  wanted = each("the Schedule", "the Schedule, clause 1", "the Schedule, Annex A")
  read = contract_of(["1. It is.\n\nSCHEDULE\n\n1. It is.\n\nAnnex A\nIt is."])
  expect find(read, wanted).name == wanted
}

test "extensions never make their term used, and always rely on its definition" {
  limits = ["", "In this clause, ", "In this sub-clause, ", "In clause 3, "]
  for one in limits {
    for other in limits {
      text = """
        1.1 {one}"Fee" includes late Fees.
        1.2 {other}"Fee" excludes old Fees.
        2.1 "Fee" _.
        3.1 It is so.
        """
      for (rest, line) in [
        ("means x", 3),
        ("has the meaning in clause 4.\n4.1 In this clause, \"Fee\" means x", 4),
      ] {
        whole = text.replace("_", rest)
        audited = audit_of([whole])
        expect audited.unused().has(audited.terms.definitions.size - 1)
        expect lines_relied_on(whole, "1.1").has(line) and lines_relied_on(whole, "1.2").has(line)
      }
    }
  }
}

// Ways to define a term, which is the _. Each Toll is undefined, and each clause 9 is missing.
table Wording | text: Str {
  plain       | `"_" means the Fee.`
  inside      | `"_" means a Toll.`
  after       | `"_" means x. We pay no Toll on the Levy.`
  before      | `We owe a Toll and shall pay a sum (the "_").`
  in_head     | `"_", for a Toll, means x.`
  pointer     | `"_" has the meaning in clause 9.`
  nested      | "\"_\" means:\n(a) x, where \"Rate\" is defined in clause 9; or\n(b) y."
}

test "all that's undefined in what's printed is listed, and nothing else" (wordings: [Wording; 4]) {
  [fee, levy, rent, duty] = wordings
  audited = audit_of([
    """
        1.1 {fee.text.replace("_", "Fee")}
        1.2 {levy.text.replace("_", "Levy")}
        1.3 {rent.text.replace("_", "Rent")}
        2.1 We pay the Fee. {duty.text.replace("_", "Duty")}
        """,
  ])
  printed = show(audited, find(audited.contract, "2.1"))
  quoted = printed.lines().filter(line => line.contains(" | ")).join("\n")
  expect printed.count(`"Toll" in: `) == quoted.count("Toll")
  expect printed.count(" points to clause 9") == quoted.count("clause 9")
}
