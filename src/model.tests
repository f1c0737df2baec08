// Compares the audit of a generated contract with a slow model, which knows what each line was
// meant to say and reads no text.
import ./audit { Audit }
import ./citations
import ./clause
import ./drafting { Line, Mention, Steps, write }
import ./helpers { contract_of }
import ./listing
import ./report

// Unless some tier is defined, a tier is the undefined word Tier, a number, and a plain Service.
fn is_in_pieces(lines: [Line], mention: Mention) -> Bool {
  mention.term.is_tier()
    and mention.inflection != :participle
    and not lines.any(line => line.defines is some(term) and term.is_tier())
}

fn Line.width(self) -> Int {
  if @wording == :local { 0 } else if @schedule > 0 { 1 } else { 2 }
}

fn Line.covers(self, other: Line) -> Bool {
  @width() == 2 or (@schedule == other.schedule and (@width() == 1 or @clause == other.clause))
}

fn Line.gives(self, mention: Mention) -> Bool {
  @defines == mention.term and (mention.inflection != :participle or @remark is not none)
}

// Returns the line without the mentions that only say what its own term covers.
fn Line.relying(self) -> Line {
  Line {
    ..self,
    mentions: @mentions.filter(mention => mention.frame.relies or not @gives(mention)),
  }
}

// Returns the line of the definition that a mention has on this line.
fn meaning(lines: [Line], mention: Mention, here: Line) -> Int? {
  applying = lines.filter(line => line.gives(mention) and line.covers(here))
  applying.min_by(line => (line.number == here.number, line.width(), line.number))?.number
}

fn meanings(lines: [Line], here: Line) -> List<Int> {
  here.mentions.filter_map(mention => meaning(lines, mention, here))
}

// Returns the lines that define the same term for the same scope as this one, with this one.
fn rivals(lines: [Line], line: Line) -> List<Int> {
  lines
    .filter(
      other => other.defines == line.defines
        and other.width() == line.width()
        and other.covers(line)
    )
    .map(other => other.number)
}

fn closure(lines: [Line], starts: [Int], next: fn(Line) -> List<Int>) -> List<Int> {
  var reached = Set.of(starts)
  for _ in lines {
    for line in lines {
      if reached.has(line.number) { reached.extend(next(line)) }
    }
  }

  reached.keys().sorted()
}

// A parenthesis that repeats its own term only renames it.
fn dependencies(lines: [Line], line: Line) -> List<Int> {
  meanings(lines, line.relying())
    .filter(number => number != line.number or not line.wording.is_passing())
}

test "the audit agrees with the model" (steps: Steps) {
  (text, written) = write(steps)
  lines = written.map(line => Line {
    ..line,
    mentions: line.mentions.map(mention => if is_in_pieces(written, mention) {
      Mention { ..mention, term: :service, frame: :plain }
    } else {
      mention
    }),
  })

  defining = lines.filter(line => line.defines is not none)
  contract = contract_of([text])
  found = Audit(contract, "")
  line_of = found.terms.definitions.map(definition => contract.quote(definition.term).line)
  expect line_of == defining.map(line => line.number)

  var uses = List<(Int, Text, Int)>(), undefined = List<(Int, Text)>()
  for row, line in lines {
    for at, mention in line.mentions {
      if is_in_pieces(written, written[row].mentions[at]) {
        undefined.push((line.row_of_mentions(), "Tier"))
      }

      if meaning(lines, mention, line) is some(number) {
        uses.push((line.row_of_mentions(), mention.text(), number))
      } else {
        undefined.push((line.row_of_mentions(), mention.text()))
      }
    }
  }

  expect uses == found.mentions.uses.map(
    use => (
      contract.quote(use.span).line,
      citations.words(contract, use.span),
      line_of[use.definition],
    )
  )
  expect undefined == found.mentions.undefined.map(
    each => (contract.quote(each.span).line, citations.words(contract, each.span))
  )

  // One finding is never about two tiers, and one tier never has two findings.
  tiers = found.mentions.undefined.filter_map(each => {
    words = citations.words(contract, each.span)
    if words.starts_with("Tier ") { (each.term, words.starts_with("Tier 1 ")) } else { none }
  })

  expect tiers.all(one => tiers.all(other => (one.0 == other.0) == (one.1 == other.1)))

  unused = defining.filter(line => {
    same = rivals(lines, line)
    same[0] == line.number and not lines.any(user => {
      targets = meanings(lines, if same.has(user.number) { user.relying() } else { user })
      targets.any(target => user.number != target and same.has(target))
    })
  })

  expect found.unused().map(id => line_of[id]) == unused.map(line => line.number)

  circular = defining.filter(
    line => closure(lines, dependencies(lines, line), each => dependencies(lines, each))
      .has(line.number)
  )
  var members = found.circles().flat_map(links => links.map(link => line_of[link.source])).sorted()
  members.dedup()
  expect members == circular.map(line => line.number)

  for line in lines {
    relied_on = found.relied_on(clause.find(contract, "a:{line.number}").span)
    expect relied_on.map(id => line_of[id]).sorted()
      == closure(lines, meanings(lines, line), each => meanings(lines, each) + rivals(lines, each))
  }
}

// Pieces of a contract, which make nonsense in a random order.
const fragments: List<Text> = """
  "Fee"|"Fee Cap"|"|'|(|)|(a)|(i)|1.|1.1|2.|.|,|;|:|-|#|*|’s|Fee|Fees|Cap|FEE CAP|The|the|of|
  or|Acme Ltd|means|includes|is|has the meaning in|In this clause|for the purposes of|
  clause 1|clauses 2 to 1|Schedule 1|Schedules 1 to 2|Schedule 2|Annex A|Contents|together|
  referred to as|(the "Cap")|(Fee)|shall|é|and|, and "Capped"|Capped|"Fee 1 Cap"|2|
  shall be construed accordingly|have correlative meanings|has a meaning correlative to|
  (including the term|(including the term "Capped")
  """.split('|')
  .map(piece => "{piece.trim()}")

table Spacing | text: Str {
  space       | " "
  nothing     | ""
  line        | "\n"
  paragraph   | "\n\n"
  page        | "\n\nPage 9\n\u{c}"
}

test "any text can be audited, and each finding's words are on its line" (
  files: [List<(u8, Spacing)>; 3],
) {
  texts = files.map(
    pieces => pieces
      .map(((index, spacing)) => fragments[Int(index) % fragments.size] + spacing.text)
      .join("")
  )
  contract = contract_of([texts[0], texts[1], texts[2]])
  found = Audit(contract, "")
  _ = listing.definitions_with_uses(found)

  for row in report.findings(found).text.lines() {
    (place, some(rest)) = row.trim().cut_text(": ") else continue
    (name, some(digits)) = place.cut(':') else continue
    file = ["a", "b", "c"].find(name) else continue
    line = digits.to_int() else panic("a location has a line")
    words = if rest.cut_text("\" in: ") is (quoted, some(_)) {
      quoted.trim_prefix("\"")
    } else {
      rest
    }

    from_line = texts[file].lines()[line - 1..]
    expect from_line[0].contains(words.cut(' ').0)
    expect citations.one_line(from_line.join(" ").replace("Page 9", "")).contains(words)
  }

  for file in contract.files {
    for paragraph in file.paragraphs {
      line = file.source.line_at(contract.tokens[paragraph.start].start)
      _ = clause.show(found, clause.find(contract, "{file.source.name}:{line}"))
    }
  }
}
