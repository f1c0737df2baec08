// Compares the audit of a generated contract with a slow model, which knows what each line was
// meant to say and reads no text.
import ./audit { Audit }
import ./citations
import ./clause
import ./drafting {
  Address, Draft, Limit, Line, Lowering, Mention, Spot, Step, Steps, Subject, Wording, write,
}
import ./helpers { audit_of, contract_of }
import ./listing
import ./report
import ./tokens { Span }

// Unless some tier is defined, a tier is the undefined word Tier, a number, and a plain Service.
fn is_in_pieces(lines: [Line], mention: Mention) -> Bool {
  mention.term.is_tier()
    and mention.inflection != :participle
    and not lines.any(line => line.defines is some(term) and term.is_tier())
}

fn Line.covers(self, other: Line) -> Bool { other.is_in(@applies_in) }

// A clause that has just one sub-clause is the same scope as that.
fn Line.scope(self, lines: [Line]) -> List<Spot> {
  lines.filter_map(line => if @covers(line) { line.spot } else { none })
}

fn Line.gives(self, mention: Mention) -> Bool {
  @defines == mention.term and (mention.inflection != :participle or @remark is not none)
}

// Returns the line without the mentions that only say what its own term covers.
fn Line.relying(self) -> Line {
  Line {
    ..self,
    mentions: @mentions.filter(mention => mention.frame.relies or not @gives(mention)),
  }
}

fn Line.is_partial(self) -> Bool { @wording is :includes | :pointer(_) }

type Model { lines: List<Line>, defining: List<Line>, titled: List<Int> }

fn Model.new(draft: Draft) -> Model {
  lines = draft.lines.map(line => Line {
    ..line,
    mentions: line.mentions.map(mention => if is_in_pieces(draft.lines, mention) {
      Mention { ..mention, term: :service, frame: :plain }
    } else {
      mention
    }),
  })

  Model { lines, defining: lines.filter(line => line.defines is not none), titled: draft.titled }
}

fn Model.namesakes(self, line: Line) -> List<Line> {
  @defining.filter(other => other.defines == line.defines and other.spot != line.spot)
}

// Returns the lines that define the same term for the same scope as this one, with this one.
fn Model.rivals(self, line: Line) -> List<Line> {
  @defining.filter(
    other => other.defines == line.defines and other.scope(@lines) == line.scope(@lines)
  )
}

// Returns the one of a line's rivals that governs. An extension adds to any other, even a pointer.
fn Model.principal(self, line: Line) -> Spot {
  @rivals(line).min_by(each => (each.is_partial(), each.wording == :includes))?.spot
    else panic("a line is its own rival")
}

// Returns the parts that a pointer may mean, with the likelier first. None if it isn't followed.
fn Model.parts_named(self, line: Line) -> List<Address>? {
  :pointer(target) = line.wording else return none
  match target {
    :law => none
    :agreement => [[]]
    :schedule_1 => if @titled.has(1) { [target.numbers] } else { [] }
    else => [[line.address[0]] + target.numbers, [0] + target.numbers]
  }
}

// Returns what a pointer leads to, or the wider definition that an extension adds to.
fn Model.targets(self, line: Line) -> List<Spot> {
  for part in @parts_named(line) else [] {
    found = @namesakes(line).filter(other => if part.is_empty() {
      other.applies_in.is_empty()
    } else {
      other.is_in(part)
    })

    if not found.is_empty() { return found.map(other => other.spot) }
  }

  if line.wording != :includes or @principal(line) != line.spot { return [] }
  own = line.scope(@lines)
  wider = @namesakes(line)
    .filter(other => other.scope(@lines).size > own.size and other.scope(@lines).has(own[0]))
  [wider.min_by(other => (other.scope(@lines).size, other.is_partial()))?.spot else return []]
}

// Returns the definition with the same scope that a line adds to, if any.
fn Model.added_to(self, line: Line) -> Spot? {
  if line.wording == :includes and @principal(line) != line.spot { @principal(line) } else { none }
}

// Whether a line only adds or points to a full definition.
fn Model.leads_back(self, line: Line, full: Line) -> Bool {
  if full.is_partial() { return false }
  if line.wording == :includes { return @rivals(full).has(line) }
  (@parts_named(line) else []).any(part => not part.is_empty() and full.is_in(part))
}

// Returns the definition that a mention has on this line.
fn Model.meaning(self, mention: Mention, here: Line) -> Line? {
  @defining
    .filter(line => line.gives(mention) and line.covers(here))
    .min_by(
      line => (
        here.gives(mention) and @leads_back(line, here),
        line.spot == here.spot,
        line.scope(@lines).size,
        line.is_partial(),
      )
    )
}

fn Model.meanings(self, here: Line) -> List<Line> {
  here.mentions.filter_map(mention => @meaning(mention, here))
}

// Returns a definition with all that it gets its meaning from.
fn Model.sources(self, line: Line) -> List<Spot> {
  same_term = @namesakes(line) + [line]
  closure(Map.of(same_term, each => (each.spot, @targets(each) + [@principal(each)])), [line.spot])
}

// Returns the definitions that a line makes used, which is never its own. An extension is part of
// the own meaning of what it adds to.
fn Model.used_by(self, user: Line) -> List<Spot> {
  user.mentions.filter_map(mention => {
    line = try @meaning(mention, user)
    is_description = not mention.frame.relies and user.gives(mention)
    is_own = line.spot == user.spot
      or @targets(line).has(user.spot)
      or (is_description and @rivals(line).has(user))
      or (user.wording == :includes and @sources(user).any(spot => @sources(line).has(spot)))
    if is_own { none } else { line.spot }
  })
}

// A parenthesis that repeats its own term only renames it, and an extension may speak of the term
// that it adds to. An extension is part of its principal.
fn Model.dependencies(self, line: Line) -> List<Spot> {
  used = @meanings(line.relying())
    .filter(other => not (line.wording.is_passing() and other.spot == line.spot))
    .filter(other => not (line.wording == :includes and @rivals(line).has(other)))
    .map(other => if other.wording == :includes { @principal(other) } else { other.spot })
  added = @rivals(line).filter(
    other => @principal(line) == line.spot
      and other.spot != line.spot
      and other.wording == :includes
  )
  used + @targets(line) + added.map(other => other.spot)
}

// `next` has the lines that each line leads to.
fn closure(next: Map<Spot, List<Spot>>, starts: [Spot]) -> List<Spot> {
  var reached = Set.of(starts), count = 0
  while count < reached.size {
    count = reached.size
    for spot in reached.keys() { reached.extend(next[spot]) }
  }

  reached.keys().sorted()
}

// A contract as the model knows it, and as the program read it.
type Comparison { written: List<Line>, model: Model, found: Audit }

// Puts the extensions that add to a definition with their own scope in the plural. To the model,
// they're the same term as before.
fn with_plural_extensions(take draft: Draft) -> Draft {
  model = Model(draft)
  for line in model.defining {
    if line.wording != :includes or model.rivals(line).all(each => each.wording == :includes) {
      continue
    }

    term = line.defines else panic("the line is a definition")
    edit row = draft.files[Int(line.spot.0[0] - 'a')][line.spot.1 - 1]
    (before, some(after)) = row.cut_text("\"{term.singular}\"") else panic("the term is quoted")
    row = "{before}\"{term.plural}\"{after}"
  }

  draft
}

fn Comparison.new(draft: Draft) -> Comparison {
  texts = draft.texts()
  Comparison {
    written: draft.lines,
    model: Model(draft),
    found: audit_of(texts, listed_names: "Agreement"),
  }
}

fn Comparison.spot_at(self, span: Span) -> Spot {
  quote = @found.contract.quote(span)
  (quote.file, quote.line)
}

fn Comparison.spot_of(self, id: Int) -> Spot { @spot_at(@found.definition(id).term) }

fn Comparison.words(self, span: Span) -> Text { citations.words(@found.contract, span) }

fn Comparison.expect_mentions(self) {
  var uses = List<(Spot, Text, Spot)>(), undefined = List<(Spot, Text)>()
  for row, line in @model.lines {
    for at, mention in line.mentions {
      spot = line.spot_of_mention(at)
      if is_in_pieces(@written, @written[row].mentions[at]) { undefined.push((spot, "Tier")) }

      if @model.meaning(mention, line) is some(definition) {
        uses.push((spot, mention.text(), definition.spot))
      } else {
        undefined.push((spot, mention.text()))
      }
    }
  }

  found = @found.mentions
  expect uses
    == found.uses.map(use => (@spot_at(use.span), @words(use.span), @spot_of(use.definition)))
  expect undefined == found.undefined.map(each => (@spot_at(each.span), @words(each.span)))

  // One finding is never about two tiers, and one tier never has two findings.
  tiers = found.undefined.filter_map(each => {
    words = @words(each.span)
    if words.starts_with("Tier ") { (each.term, "{words.words().list()[1]}") } else { none }
  })

  expect tiers.all(one => tiers.all(other => (one.0 == other.0) == (one.1 == other.1)))
}

fn Comparison.expect_unused(self) {
  model = @model
  next = Map.of(model.defining, line => (line.spot, model.targets(line) + [model.principal(line)]))
  used = closure(next, model.lines.flat_map(line => model.used_by(line)))
  unused = model.defining.filter(line => {
    is_signpost = line.wording is :pointer(_) and model.targets(line).any(spot => used.has(spot))
    model.principal(line) == line.spot and not used.has(line.spot) and not is_signpost
  })

  expect @found.unused().map(id => @spot_of(id)) == unused.map(line => line.spot)
}

fn Comparison.expect_dead_ends_and_duplicates(self) {
  model = @model
  dead_ends = model.defining.filter(
    line => model.parts_named(line) is not none and model.targets(line).is_empty()
  )
  expect @found.referrals.dead_ends.map(each => @spot_of(each.definition))
    == dead_ends.map(line => line.spot)

  duplicates = model.defining.filter_map(line => {
    full = model.rivals(line).filter(each => not each.is_partial()).map(each => each.spot)
    if full.size > 1 and full[0] == line.spot { full } else { none }
  })

  expect @found.duplicates().map(ids => ids.map(id => @spot_of(id))) == duplicates
}

fn Comparison.expect_circles(self) {
  next = Map.of(@model.defining, line => (line.spot, @model.dependencies(line)))
  var circles = Set<List<(Spot, Spot)>>()
  for spot, targets in next {
    members = closure(next, targets).filter(other => closure(next, [other]).has(spot))
    links = members.flat_map(
      source => members.filter(target => next[source].has(target)).map(target => (source, target))
    )
    if not links.is_empty() { circles.add(links) }
  }

  expect circles.keys() == @found.circles()
    .map(links => links.map(link => (@spot_of(link.source), @spot_of(link.target))).sorted())
}

fn Comparison.expect_relied_on(self) {
  model = @model
  next = Map.of(
    model.defining,
    line => (
      line.spot,
      (model.meanings(line) + model.rivals(line)).map(each => each.spot) + model.targets(line),
    ),
  )
  circular = @found.circles().flat_map(links => links.map(link => @spot_of(link.source)))
  for line in model.lines {
    place = clause.find(@found.contract, "{line.spot.0}:{line.spot.1}")
    is_before_clauses = line.address.size == 1
    shown = if is_before_clauses {
      [line]
    } else {
      model.lines.filter(each => each.is_in(line.address))
    }

    starts = shown.flat_map(each => model.meanings(each).map(it => it.spot) + model.targets(each))
      + shown.filter_map(each => model.added_to(each))
    needed = closure(next, starts)
    expect @found.relied_on(place.span).map(id => @spot_of(id)).sorted() == needed

    printed = clause.show(@found, place)
    expect model.defining
        .map(each => each.spot)
        .filter(spot => printed.contains(", defined at {spot.0}:{spot.1}, "))
      == needed
    expect printed.contains("\nCIRCULAR\n") == needed.any(spot => circular.has(spot))

    read = @written.filter(each => needed.has(each.spot) or shown.any(it => it.spot == each.spot))
    expect printed.count("\" points to ")
      == read.count(each => model.parts_named(each) is not none and model.targets(each).is_empty())
    expect printed.contains("\" is not defined") == read.any(
      each => each.mentions.any(it => is_in_pieces(@written, it) or model.meaning(it, each) is none)
    )
  }
}

// The audit has been compared with the model, and the report has to cite all of it and no more.
fn Comparison.expect_report(self) {
  found = @found
  ids = found.referrals.dead_ends.map(each => each.definition)
    + found.unused()
    + found.duplicates().join([])
  spans = found.mentions.undefined.map(each => each.span)
    + found.circles().flat_map(links => links.map(link => link.words))
    + ids.map(id => found.definition(id).term)

  printed = report.findings(found)
  cited = printed.text.lines().filter_map(row => {
    (name, rest) = row.trim().cut(':')
    if name.size == 1 { ("{name}", try (try rest).cut(':').0.to_int()) } else { none }
  })

  expect cited.sorted() == spans.map(span => @spot_at(span)).sorted()
  expect (printed.finding_count == 0) == spans.is_empty()
}

// Returns each slip's place and words, and the place of its definition.
fn Comparison.modeled_slips(self) -> List<(Spot, Text, Spot)> {
  var slips = List<(Spot, Text, Spot)>()
  for line in @written {
    for at, mention in line.mentions {
      if line.mention_text(at) != mention.text()
          and mention.term.singular.has(' ')
          and mention.inflection != :participle
          and line.defines != mention.term
          and @model.meaning(mention, line) is some(definition) {
        slips.push((line.spot_of_mention(at), line.mention_text(at), definition.spot))
      }
    }
  }

  slips
}

// With slips, the report is the same but for a last section and a last count.
fn expect_slips_only_added(found: Audit, slip_count: Int) {
  (plain, full) = (report.findings(found), report.findings(found, lists_slips: true))
  totals = plain.text.lines().last() else panic("a report has its totals")
  count = full.finding_count - plain.finding_count
  rest =
    full.text.strip_prefix(plain.text.trim_suffix("{totals}\n")) else panic("a finding changed")
  added = rest.strip_suffix("{totals.trim_suffix(".")}, {count} uncapitalized.\n")
    else panic("the totals changed")

  expect if slip_count == 0 { added == "" } else { added.starts_with("UNCAPITALIZED\n\n") }
  expect added.count(", is written without its capitals\n") == count
  expect added.count("\n  ") == slip_count
}

fn expect_agreement(steps: [Step]) {
  draft = write(steps)
  expect_agreement_on(draft)

  plural = with_plural_extensions(draft)
  if plural.files != draft.files { expect_agreement_on(plural) }
}

fn expect_agreement_on(draft: Draft) {
  both = Comparison(draft)
  expect both.found.terms.definitions.map(definition => both.spot_at(definition.term))
    == both.model.defining.map(line => line.spot)
  both.expect_mentions()
  both.expect_unused()
  both.expect_dead_ends_and_duplicates()
  both.expect_circles()
  both.expect_relied_on()
  both.expect_report()
}

test "the audit agrees with the model" (steps: Steps) { expect_agreement(steps) }

test "the slips agree with the model, and are only added to the report" (
  steps: Steps,
  lowerings: [Lowering; 5],
) {
  both = Comparison(write(steps, lowerings))
  expected = both.modeled_slips()
  expect expected == both.found.slips()
    .map(slip => (both.spot_at(slip.span), both.words(slip.span), both.spot_of(slip.definition)))
  expect_slips_only_added(both.found, expected.size)
}

// Generated contracts seldom define one term three times, so this tries all the ways to.
test "the audit agrees with the model on three definitions of one term" {
  own_term: List<Mention> = [Mention { term: :party, inflection: :singular, frame: :plain }]
  outer = each(Wording.means, :includes, :pointer(:schedule_1))
  first = each(Wording.means, :parenthesis, :includes, :pointer(:clause_1_2), :pointer(:agreement))
  second = each(Wording.means, :includes, :pointer(:clause_1_1), :pointer(:law))
  subject = each(Subject.all)
  for first_limit in Limit.all {
    for second_limit in Limit.all {
      expect_agreement([
        :define(:party, outer, :unsaid, [], :inline, none),
        :next_schedule(:same_file, subject),
        :define(:party, first, first_limit, own_term, :inline, none),
        :define(:party, second, second_limit, own_term, :inline, none),
      ])
    }
  }
}

// Pieces of a contract, which make nonsense in a random order.
const fragments: List<Text> = """
  "Fee"|"Fee Cap"|"|'|(|)|(a)|(i)|1.|1.1|2.|.|,|;|:|-|#|*|’s|Fee|Fees|Cap|FEE CAP|The|the|of|
  or|Acme Ltd|means|includes|is|has the meaning in|In this clause|for the purposes of|
  clause 1|clauses 2 to 1|Schedule 1|Schedules 1 to 2|Schedule 2|Annex A|Contents|together|
  referred to as|(the "Cap")|(Fee)|shall|é|and|, and "Capped"|Capped|"Fee 1 Cap"|2|
  shall be construed accordingly|have correlative meanings|has a meaning correlative to|
  (including the term|(including the term "Capped")|THE SCHEDULE|the Schedule|to|Annex|
  Annex B to Schedule 1|Annexes A to B|Cap means|The following definitions apply|&nbsp;|any|Act
  """.split('|')
    .map(piece => "{piece.trim()}")
  + ["|", "|-|-|", "Fee:", "Fee Cap -", "Meaning", "Definitions"]
  + [`"Fee Cap" means x.`, "fee cap", "Fee caps", "fee", "cap"]
  + [
    `"Fee" means:`,
    `(together, the "Fee")`,
    "where",
    "=",
    "&",
    "£5",
    "Data Addendum",
    "Schedule A1",
  ]

table Spacing | text: Str {
  space       | " "
  nothing     | ""
  tab         | "\t"
  line        | "\n"
  paragraph   | "\n\n"
  page        | "\n\nPage 9\n\u{c}"
}

// The blank space around a page break is part of it, even if it's written as &nbsp;.
fn without_margins(page: Str) -> Text {
  text = citations.one_line(page)
  trimmed = text.trim_prefix("&nbsp;").trim_suffix("&nbsp;")
  if trimmed == text { text } else { without_margins(trimmed) }
}

test "any text can be audited, and each finding's words are on its line" (
  files: [List<(u8, Spacing)>; 3],
  is_glossary: Bool,
) {
  texts = files.map(
    pieces => pieces
      .map(((index, spacing)) => fragments[Int(index) % fragments.size] + spacing.text)
      .join("")
  )
  contract = contract_of([texts[0], texts[1], texts[2]])
  found = Audit(contract, "", if is_glossary { contract.files.map(file => file.span) } else { [] })
  _ = listing.definitions_with_uses(found)
  expect_slips_only_added(found, found.with_whole_slips().slips().size)

  for row in report.findings(found, lists_slips: true).text.lines() {
    (place, some(rest)) = row.trim().cut_text(": ") else continue
    (name, some(digits)) = place.cut(':') else continue
    file = ["a", "b", "c"].find(name) else continue
    line = digits.to_int() else panic("a location has a line")
    words = if rest.cut_text("\" in: ") is (quoted, some(_)) {
      quoted.trim_prefix("\"")
    } else {
      rest
    }

    from_line = texts[file].lines()[line - 1..]
    expect from_line[0].contains(words.cut(' ').0)
    pages = from_line.join(" ").split_text("Page 9").map(without_margins)
    expect pages.filter(page => not page.is_empty()).join(" ").contains(words)
  }

  for file in found.contract.files {
    for paragraph in file.paragraphs {
      line = file.source.line_at(found.contract.tokens[paragraph.start].start)
      _ = clause.show(found, clause.find(found.contract, "{file.source.name}:{line}"))
    }
  }
}
