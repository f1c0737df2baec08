// Compares the audit of a generated contract with a slow model, which knows what each line was
// meant to say and reads no text.
import ./audit { Audit }
import ./citations
import ./clause
import ./helpers { contract_of }
import ./listing
import ./report

table Term | singular: Str      | plural: Str         | participle: Str {
  service  | "Service"          | "Services"          | "Serviced"
  credit   | "Service Credit"   | "Service Credits"   | "Service Credited"
  party    | "Party"            | "Parties"           | "Joined"
  event    | "Event of Default" | "Events of Default" | "Defaulted"
  tier_1   | "Tier 1 Service"   | "Tier 1 Services"   | "Raised"
  tier_22  | "Tier 22 Service"  | "Tier 22 Services"  | "Lowered"
}

fn Term.is_tier(self) -> Bool { self is :tier_1 | :tier_22 }

// A participle has a meaning only where a remark gives it one.
type Inflection = singular | plural | possessive | participle

// The words around a mention. Some only say what the term covers, and don't rely on it.
table Frame | before: Str                   | after: Str               | relies: Bool {
  plain     | "the "                        | ""                       | true
  object    | "the cost of the "            | " includes tax"          | true
  acting    | "but the "                    | " covers tax"            | true
  this      | "part of this "               | ""                       | false
  includes  | "but the "                    | " includes tax"          | false
  exclude   | "and "                        | " exclude tax"           | false
  does_not  | ""                            | " does not include tax"  | false
  do_not    | "provided that "              | " do not include tax"    | false
  shall_not | "for the avoidance of doubt " | " shall not include tax" | false
  will      | "though any "                 | " will exclude tax"      | false
}

data Mention { term: Term, inflection: Inflection, frame: Frame }
type Wording = means | local | parenthesis | after_quotation

fn Wording.is_passing(self) -> Bool { self is :parenthesis | :after_quotation }

// The words around a term's plural and participle that make them other forms of it. TERM stands
// for the term itself.
table Remark | opening: Str             | link: Str                           | closing: Str {
  plain      | ", and "                 | " and "                             | " shall be construed accordingly"
  wrapped    | ", and\n"                | " and\n"                            | " shall be construed\naccordingly"
  aside      | " (and "                 | " and "                             | " shall be interpreted accordingly)"
  bare       | " ("                     | " or "                              | " being construed accordingly)"
  apart      | ";\n"                    | ", "                                | " and related words are to be interpreted accordingly"
  wordy      | " and the terms "        | " and the word "                    | " will each be construed accordingly"
  american   | ", and "                 | " and "                             | " have correlative meanings"
  thereto    | "; and\n"                | " and "                             | " shall have the meanings correlative thereto"
  singular   | " (and the term "        | " or "                              | " has a correlative meaning)"
  to_it      | ", and "                 | " and the related term "            | " will each have a meaning correlative to it"
  named      | ", and "                 | " and "                             | " have meanings correlative to TERM"
  quoted     | "; "                     | " and "                             | " have meanings correlative to that of \"TERM\""
  sentence   | ". "                     | " and "                             | " have meanings correlative thereto"
  new_line   | ".\n"                    | ", and "                            | " shall be construed accordingly"
  terms      | ". The terms "           | " and\n"                            | " will have correlative meanings"
  led_in     | ". As used here, "       | " or "                              | " is interpreted accordingly"
  including  | " (including the terms " | " and "                             | ")"
  one_each   | " (including the term "  | ", and\n"                           | ")"
  with_words | " (including, with correlative meanings, the terms " | " and " | "),"
  after      | " (and "                 | " or "                              | ", as correlative forms of the TERM)"
}

// These go between a term and its verb, so a definition that has no verb can't have one.
fn Remark.is_before_verb(self) -> Bool { self is :including | :one_each | :with_words | :after }

type Step = define(Term, Wording, Mentions, Remark?) | say(Mentions) | next_clause | next_schedule

// The model is slow, so these are short. test/large.py tries a long contract.
type Mentions = List<Mention> where it.size <= 4
type Steps = List<Step> where it.size <= 24

// A numbered line of the contract. Schedule 0 is the agreement.
data Line {
  number: Int,
  schedule: Int,
  clause: Int,
  defines: Term?,
  wording: Wording,
  mentions: List<Mention>,
  remark: Remark? = none,
}

fn Mention.text(self) -> Text {
  match @inflection {
    :singular => @term.singular
    :plural => @term.plural
    :possessive => "{@term.singular}'s"
    :participle => @term.participle
  }
}

fn sentence(line: Line) -> Text {
  framed = line.mentions.map(each => "{each.frame.before}{each.text()}{each.frame.after}")
  things = (["some work"] + framed).join(", ")
  term = line.defines else return "Payment is for {things}."
  forms = line.remark.map(
    remark => "{remark.opening}\"{term.plural}\"{remark.link}\"{term.participle}\"{remark.closing}".replace(
      "TERM",
      term.singular,
    )
  ) else ""
  is_before_verb = line.remark is some(remark) and remark.is_before_verb()
  (aside, ending) = if is_before_verb { (forms, ".") } else { ("", "{forms}.") }

  match line.wording {
    :means => "\"{term.singular}\"{aside} means {things}{ending}"
    :local => "In this clause, “{term.singular}”{aside} shall mean {things}{ending}"
    :parenthesis | :after_quotation => {
      // A later "shall" or "will" would begin the meaning again.
      words = things.replace("shall", "does").replace("will ", "")

      // An undefined Service straight before the parenthesis could be the term's full name.
      is_near_tier = term.is_tier() or (line.mentions.last() is some(last) and last.term.is_tier())
      gap = if is_near_tier { " too " } else { " " }
      quotation = if line.wording == :after_quotation { "marked \"urgent\" " } else { "" }
      "Somebody shall do {words}{gap}{quotation}(the \"{term.singular}\"){ending}"
    }
  }
}

// Unless some tier is defined, a tier is the undefined word Tier, a number, and a plain Service.
fn is_in_pieces(lines: [Line], mention: Mention) -> Bool {
  mention.term.is_tier()
    and mention.inflection != :participle
    and not lines.any(line => line.defines is some(term) and term.is_tier())
}

fn write(steps: [Step]) -> (Text, List<Line>) {
  var rows: List<Text> = ["It is agreed."], lines = List<Line>(), schedule = 0, top = 1, sub = 0
  for step in steps {
    var line = Line {
      number: rows.size + 1,
      schedule,
      clause: top,
      defines: none,
      wording: :means,
      mentions: [],
    }

    match step {
      :next_clause => {
        top += 1
        sub = 0
        continue
      }
      :next_schedule => {
        schedule += 1
        top = 1
        sub = 0
        rows.extend(["Schedule {schedule}", "It is attached."])
        continue
      }
      :say(mentions) => line.mentions = mentions
      :define(term, wording, mentions, remark) => {
        line = Line { ..line, defines: term, wording, mentions, remark }
        if wording.is_passing() and remark is some(drawn) and drawn.is_before_verb() {
          line.remark = none
        }
      }
    }

    sub += 1
    for row in "{top}.{sub} {sentence(line)}".lines() { rows.push(row) }
    lines.push(line)
  }

  (rows.join("\n"), lines)
}

// The mentions come after any line break that's before the verb.
fn Line.row_of_mentions(self) -> Int {
  remark = @remark else return @number
  if remark.is_before_verb() { @number + remark.link.count("\n") } else { @number }
}

fn Line.width(self) -> Int {
  if @wording == :local { 0 } else if @schedule > 0 { 1 } else { 2 }
}

fn Line.covers(self, other: Line) -> Bool {
  @width() == 2 or (@schedule == other.schedule and (@width() == 1 or @clause == other.clause))
}

fn Line.gives(self, mention: Mention) -> Bool {
  @defines == mention.term and (mention.inflection != :participle or @remark is not none)
}

// Returns the line without the mentions that only say what its own term covers.
fn Line.relying(self) -> Line {
  Line {
    ..self,
    mentions: @mentions.filter(mention => mention.frame.relies or not @gives(mention)),
  }
}

// Returns the line of the definition that a mention has on this line.
fn meaning(lines: [Line], mention: Mention, here: Line) -> Int? {
  applying = lines.filter(line => line.gives(mention) and line.covers(here))
  applying.min_by(line => (line.number == here.number, line.width(), line.number))?.number
}

fn meanings(lines: [Line], here: Line) -> List<Int> {
  here.mentions.filter_map(mention => meaning(lines, mention, here))
}

// Returns the lines that define the same term for the same scope as this one, with this one.
fn rivals(lines: [Line], line: Line) -> List<Int> {
  lines
    .filter(
      other => other.defines == line.defines
        and other.width() == line.width()
        and other.covers(line)
    )
    .map(other => other.number)
}

fn closure(lines: [Line], starts: [Int], next: fn(Line) -> List<Int>) -> List<Int> {
  var reached = Set.of(starts)
  for _ in lines {
    for line in lines {
      if reached.has(line.number) { reached.extend(next(line)) }
    }
  }

  reached.keys().sorted()
}

// A parenthesis that repeats its own term only renames it.
fn dependencies(lines: [Line], line: Line) -> List<Int> {
  meanings(lines, line.relying())
    .filter(number => number != line.number or not line.wording.is_passing())
}

test "the audit agrees with the model" (steps: Steps) {
  (text, written) = write(steps)
  lines = written.map(line => Line {
    ..line,
    mentions: line.mentions.map(mention => if is_in_pieces(written, mention) {
      Mention { ..mention, term: :service, frame: :plain }
    } else {
      mention
    }),
  })

  defining = lines.filter(line => line.defines is not none)
  contract = contract_of([text])
  found = Audit(contract, "")
  line_of = found.terms.definitions.map(definition => contract.quote(definition.term).line)
  expect line_of == defining.map(line => line.number)

  var uses = List<(Int, Text, Int)>(), undefined = List<(Int, Text)>()
  for row, line in lines {
    for at, mention in line.mentions {
      if is_in_pieces(written, written[row].mentions[at]) {
        undefined.push((line.row_of_mentions(), "Tier"))
      }

      if meaning(lines, mention, line) is some(number) {
        uses.push((line.row_of_mentions(), mention.text(), number))
      } else {
        undefined.push((line.row_of_mentions(), mention.text()))
      }
    }
  }

  expect uses == found.mentions.uses.map(
    use => (
      contract.quote(use.span).line,
      citations.words(contract, use.span),
      line_of[use.definition],
    )
  )
  expect undefined == found.mentions.undefined.map(
    each => (contract.quote(each.span).line, citations.words(contract, each.span))
  )

  // One finding is never about two tiers, and one tier never has two findings.
  tiers = found.mentions.undefined.filter_map(each => {
    words = citations.words(contract, each.span)
    if words.starts_with("Tier ") { (each.term, words.starts_with("Tier 1 ")) } else { none }
  })

  expect tiers.all(one => tiers.all(other => (one.0 == other.0) == (one.1 == other.1)))

  unused = defining.filter(line => {
    same = rivals(lines, line)
    same[0] == line.number and not lines.any(user => {
      targets = meanings(lines, if same.has(user.number) { user.relying() } else { user })
      targets.any(target => user.number != target and same.has(target))
    })
  })

  expect found.unused().map(id => line_of[id]) == unused.map(line => line.number)

  circular = defining.filter(
    line => closure(lines, dependencies(lines, line), each => dependencies(lines, each))
      .has(line.number)
  )
  var members = found.circles().flat_map(links => links.map(link => line_of[link.source])).sorted()
  members.dedup()
  expect members == circular.map(line => line.number)

  for line in lines {
    relied_on = found.relied_on(clause.find(contract, "a:{line.number}").span)
    expect relied_on.map(id => line_of[id]).sorted()
      == closure(lines, meanings(lines, line), each => meanings(lines, each) + rivals(lines, each))
  }
}

table PageBreak | text: Str {
  bare          | "\u{c}"
  tight         | "\n\u{c}"
  spaced        | "\n\n\u{c}\n"
  number        | "\n3\u{c}"
  dashes        | "\r\n\r\n   - 14 -  \r\n\r\n\u{c}"
  page          | "\n\nPage 2\n\u{c}\n\n"
  blank_page    | "\n\nPage 3 of 12\n\n\u{c}\n\nPage 4 of 12\n\u{c}"
}

// Returns all that `report` and `list` print, but for the line numbers.
fn findings_in(text: Str) -> List<Text> {
  found = Audit(contract_of([text]), "")
  (report.findings(found).text + listing.definitions_with_uses(found)).split_text("a:")
    .map(piece => "{piece.trim_start_chars(ascii_set("0123456789"))}")
}

// A line that begins with a quotation is a remark, and the stop before that stays.
fn without_last_stops(text: Str) -> Text {
  text.split_text(".\n\"").map(piece => piece.replace(".\n", "\n\n")).join(".\n\"")
}

// The breaks are used in turn, one for each gap between two words. A clause may have no full stop.
test "it makes no difference where the pages end" (
  steps: Steps,
  breaks: [PageBreak?; 5],
  has_stops: Bool,
) {
  (written, _) = write(steps)
  whole = if has_stops { written } else { without_last_stops(written) }

  var paged = "", count = 0, rest = whole[..]
  while rest.find_in(ascii_set(" \n")) is some(gap) {
    next = rest.skip(gap, ascii_set(" \n"))

    // A heading stays on one page, and a number that's alone on a page would be its page number.
    is_number_at_top = rest[..gap].to_int() is not none and not paged.ends_with(" ")
    is_kept = rest.starts_with("Schedule ") or is_number_at_top

    // After a full stop, a blank line would put a remark in a paragraph of its own.
    drawn = breaks[count % breaks.size]
    is_before_remark = rest[..gap].ends_with(".") and rest.get(next) is some('"' | 'T' | 'A')
    is_kept_close = is_before_remark and drawn is some(:spaced | :dashes | :page | :blank_page)
    page_break = if is_kept or is_kept_close { none } else { drawn }
    paged += rest[..gap] + (page_break?.text else rest[gap..next])
    rest = rest[next..]
    count += 1
  }

  expect findings_in(paged + rest) == findings_in(whole)
}

// Pieces of a contract, which make nonsense in a random order.
const fragments: List<Text> = """
  "Fee"|"Fee Cap"|"|'|(|)|(a)|(i)|1.|1.1|2.|.|,|;|:|-|#|*|’s|Fee|Fees|Cap|FEE CAP|The|the|of|
  or|Acme Ltd|means|includes|is|has the meaning in|In this clause|for the purposes of|
  clause 1|clauses 2 to 1|Schedule 1|Schedules 1 to 2|Schedule 2|Annex A|Contents|together|
  referred to as|(the "Cap")|(Fee)|shall|é|and|, and "Capped"|Capped|"Fee 1 Cap"|2|
  shall be construed accordingly|have correlative meanings|has a meaning correlative to|
  (including the term|(including the term "Capped")
  """.split('|')
  .map(piece => "{piece.trim()}")

table Spacing | text: Str {
  space       | " "
  nothing     | ""
  line        | "\n"
  paragraph   | "\n\n"
  page        | "\n\nPage 9\n\u{c}"
}

test "any text can be audited, and each finding's words are on its line" (
  files: [List<(u8, Spacing)>; 3],
) {
  texts = files.map(
    pieces => pieces
      .map(((index, spacing)) => fragments[Int(index) % fragments.size] + spacing.text)
      .join("")
  )
  contract = contract_of([texts[0], texts[1], texts[2]])
  found = Audit(contract, "")
  _ = listing.definitions_with_uses(found)

  for row in report.findings(found).text.lines() {
    (place, some(rest)) = row.trim().cut_text(": ") else continue
    (name, some(digits)) = place.cut(':') else continue
    file = ["a", "b", "c"].find(name) else continue
    line = digits.to_int() else panic("a location has a line")
    words = if rest.cut_text("\" in: ") is (quoted, some(_)) {
      quoted.trim_prefix("\"")
    } else {
      rest
    }

    from_line = texts[file].lines()[line - 1..]
    expect from_line[0].contains(words.cut(' ').0)
    expect citations.one_line(from_line.join(" ").replace("Page 9", "")).contains(words)
  }

  for file in contract.files {
    for paragraph in file.paragraphs {
      line = file.source.line_at(contract.tokens[paragraph.start].start)
      _ = clause.show(found, clause.find(contract, "{file.source.name}:{line}"))
    }
  }
}
