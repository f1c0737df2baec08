// Compares the audit of a generated contract with a slow model, which knows what each line was
// meant to say and reads no text.
import ./audit { Audit }
import ./citations
import ./clause
import ./drafting { Line, Mention, Spot, Step, Steps, write }
import ./helpers { contract_of }
import ./listing
import ./report
import ./tokens { Span }

// Unless some tier is defined, a tier is the undefined word Tier, a number, and a plain Service.
fn is_in_pieces(lines: [Line], mention: Mention) -> Bool {
  mention.term.is_tier()
    and mention.inflection != :participle
    and not lines.any(line => line.defines is some(term) and term.is_tier())
}

fn Line.covers(self, other: Line) -> Bool { other.is_in(@applies_in) }

// A clause that has just one sub-clause is the same scope as that.
fn Line.scope(self, lines: [Line]) -> List<Spot> {
  lines.filter_map(line => if @covers(line) { line.spot } else { none })
}

fn Line.gives(self, mention: Mention) -> Bool {
  @defines == mention.term and (mention.inflection != :participle or @remark is not none)
}

// Returns the line without the mentions that only say what its own term covers.
fn Line.relying(self) -> Line {
  Line {
    ..self,
    mentions: @mentions.filter(mention => mention.frame.relies or not @gives(mention)),
  }
}

// Returns the line of the definition that a mention has on this line.
fn meaning(lines: [Line], mention: Mention, here: Line) -> Spot? {
  applying = lines.filter(line => line.gives(mention) and line.covers(here))
  applying.min_by(line => (line.spot == here.spot, line.scope(lines).size, line.spot))?.spot
}

fn meanings(lines: [Line], here: Line) -> List<Spot> {
  here.mentions.filter_map(mention => meaning(lines, mention, here))
}

// Returns the lines that define the same term for the same scope as this one, with this one.
fn rivals(lines: [Line], line: Line) -> List<Spot> {
  lines
    .filter(other => other.defines == line.defines and other.scope(lines) == line.scope(lines))
    .map(other => other.spot)
}

// `next` has the lines that each line leads to.
fn closure(next: Map<Spot, List<Spot>>, starts: [Spot]) -> List<Spot> {
  var reached = Set.of(starts), count = 0
  while count < reached.size {
    count = reached.size
    for spot in reached.keys() { reached.extend(next[spot]) }
  }

  reached.keys().sorted()
}

// A parenthesis that repeats its own term only renames it.
fn dependencies(lines: [Line], line: Line) -> List<Spot> {
  meanings(lines, line.relying()).filter(spot => spot != line.spot or not line.wording.is_passing())
}

// A contract as the model knows it, and as the program read it.
type Comparison { written: List<Line>, lines: List<Line>, defining: List<Line>, found: Audit }

fn Comparison.new(steps: [Step]) -> Comparison {
  draft = write(steps)
  lines = draft.lines.map(line => Line {
    ..line,
    mentions: line.mentions.map(mention => if is_in_pieces(draft.lines, mention) {
      Mention { ..mention, term: :service, frame: :plain }
    } else {
      mention
    }),
  })

  texts = draft.texts()
  Comparison {
    written: draft.lines,
    lines,
    defining: lines.filter(line => line.defines is not none),
    found: Audit(contract_of(texts.map(text => text[..])), listed_names: "Agreement"),
  }
}

fn Comparison.spot_at(self, span: Span) -> Spot {
  quote = @found.contract.quote(span)
  (quote.file, quote.line)
}

fn Comparison.spot_of(self, id: Int) -> Spot { @spot_at(@found.definition(id).term) }

fn Comparison.words(self, span: Span) -> Text { citations.words(@found.contract, span) }

fn Comparison.expect_mentions(self) {
  var uses = List<(Spot, Text, Spot)>(), undefined = List<(Spot, Text)>()
  for row, line in @lines {
    for at, mention in line.mentions {
      spot = line.spot_of_mention(at)
      if is_in_pieces(@written, @written[row].mentions[at]) { undefined.push((spot, "Tier")) }

      if meaning(@lines, mention, line) is some(definition) {
        uses.push((spot, mention.text(), definition))
      } else {
        undefined.push((spot, mention.text()))
      }
    }
  }

  found = @found.mentions
  expect uses
    == found.uses.map(use => (@spot_at(use.span), @words(use.span), @spot_of(use.definition)))
  expect undefined == found.undefined.map(each => (@spot_at(each.span), @words(each.span)))

  // One finding is never about two tiers, and one tier never has two findings.
  tiers = found.undefined.filter_map(each => {
    words = @words(each.span)
    if words.starts_with("Tier ") { (each.term, words.starts_with("Tier 1 ")) } else { none }
  })

  expect tiers.all(one => tiers.all(other => (one.0 == other.0) == (one.1 == other.1)))
}

fn Comparison.expect_unused(self) {
  unused = @defining.filter(line => {
    same = rivals(@lines, line)
    same[0] == line.spot and not @lines.any(user => {
      targets = meanings(@lines, if same.has(user.spot) { user.relying() } else { user })
      targets.any(target => user.spot != target and same.has(target))
    })
  })

  expect @found.unused().map(id => @spot_of(id)) == unused.map(line => line.spot)
}

fn Comparison.expect_circles(self) {
  next = Map.of(@defining, line => (line.spot, dependencies(@lines, line)))
  var circles = Set<List<(Spot, Spot)>>()
  for spot, targets in next {
    members = closure(next, targets).filter(other => closure(next, [other]).has(spot))
    links = members.flat_map(
      source => members.filter(target => next[source].has(target)).map(target => (source, target))
    )
    if not links.is_empty() { circles.add(links) }
  }

  expect circles.keys() == @found.circles()
    .map(links => links.map(link => (@spot_of(link.source), @spot_of(link.target))).sorted())
}

fn Comparison.expect_relied_on(self) {
  next = Map.of(@defining, line => (line.spot, meanings(@lines, line) + rivals(@lines, line)))
  for line in @lines {
    place = clause.find(@found.contract, "{line.spot.0}:{line.spot.1}")
    shown = if line.address.size == 1 {
      [line]
    } else {
      @lines.filter(each => each.is_in(line.address))
    }

    expect @found.relied_on(place.span).map(id => @spot_of(id)).sorted()
      == closure(next, shown.flat_map(each => meanings(@lines, each)))
  }
}

fn expect_agreement(steps: [Step]) {
  both = Comparison(steps)
  expect both.found.terms.definitions.map(definition => both.spot_at(definition.term))
    == both.defining.map(line => line.spot)
  both.expect_mentions()
  both.expect_unused()
  both.expect_circles()
  both.expect_relied_on()
}

test "the audit agrees with the model" (steps: Steps) { expect_agreement(steps) }

// Pieces of a contract, which make nonsense in a random order.
const fragments: List<Text> = """
  "Fee"|"Fee Cap"|"|'|(|)|(a)|(i)|1.|1.1|2.|.|,|;|:|-|#|*|’s|Fee|Fees|Cap|FEE CAP|The|the|of|
  or|Acme Ltd|means|includes|is|has the meaning in|In this clause|for the purposes of|
  clause 1|clauses 2 to 1|Schedule 1|Schedules 1 to 2|Schedule 2|Annex A|Contents|together|
  referred to as|(the "Cap")|(Fee)|shall|é|and|, and "Capped"|Capped|"Fee 1 Cap"|2|
  shall be construed accordingly|have correlative meanings|has a meaning correlative to|
  (including the term|(including the term "Capped")
  """.split('|')
  .map(piece => "{piece.trim()}")

table Spacing | text: Str {
  space       | " "
  nothing     | ""
  line        | "\n"
  paragraph   | "\n\n"
  page        | "\n\nPage 9\n\u{c}"
}

test "any text can be audited, and each finding's words are on its line" (
  files: [List<(u8, Spacing)>; 3],
) {
  texts = files.map(
    pieces => pieces
      .map(((index, spacing)) => fragments[Int(index) % fragments.size] + spacing.text)
      .join("")
  )
  contract = contract_of([texts[0], texts[1], texts[2]])
  found = Audit(contract, "")
  _ = listing.definitions_with_uses(found)

  for row in report.findings(found).text.lines() {
    (place, some(rest)) = row.trim().cut_text(": ") else continue
    (name, some(digits)) = place.cut(':') else continue
    file = ["a", "b", "c"].find(name) else continue
    line = digits.to_int() else panic("a location has a line")
    words = if rest.cut_text("\" in: ") is (quoted, some(_)) {
      quoted.trim_prefix("\"")
    } else {
      rest
    }

    from_line = texts[file].lines()[line - 1..]
    expect from_line[0].contains(words.cut(' ').0)
    expect citations.one_line(from_line.join(" ").replace("Page 9", "")).contains(words)
  }

  for file in contract.files {
    for paragraph in file.paragraphs {
      line = file.source.line_at(contract.tokens[paragraph.start].start)
      _ = clause.show(found, clause.find(contract, "{file.source.name}:{line}"))
    }
  }
}
