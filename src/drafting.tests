// Writes a contract from generated steps, and records what each line was meant to say.
import ./helpers

pub table Term | singular: Str      | plural: Str         | participle: Str {
  service      | "Service"          | "Services"          | "Serviced"
  credit       | "Service Credit"   | "Service Credits"   | "Service Credited"
  party        | "Party"            | "Parties"           | "Joined"
  event        | "Event of Default" | "Events of Default" | "Defaulted"
  tier_1       | "Tier 1 Service"   | "Tier 1 Services"   | "Raised"
  tier_2       | "Tier 2 Service"   | "Tier 2 Services"   | "Moved"
  tier_22      | "Tier 22 Service"  | "Tier 22 Services"  | "Lowered"
}

pub fn Term.is_tier(self) -> Bool { self is :tier_1 | :tier_2 | :tier_22 }

// A participle has a meaning only where a remark gives it one.
pub type Inflection = singular | plural | possessive | participle

// The words around a mention. Some only say what the term covers, and don't rely on it.
pub table Frame | before: Str                   | after: Str               | relies: Bool {
  plain         | "the "                        | ""                       | true
  object        | "the cost of the "            | " includes tax"          | true
  acting        | "but the "                    | " covers tax"            | true
  this          | "part of this "               | ""                       | false
  includes      | "but the "                    | " includes tax"          | false
  exclude       | "and "                        | " exclude tax"           | false
  does_not      | ""                            | " does not include tax"  | false
  do_not        | "provided that "              | " do not include tax"    | false
  shall_not     | "for the avoidance of doubt " | " shall not include tax" | false
  will          | "though any "                 | " will exclude tax"      | false
}

pub data Mention { term: Term, inflection: Inflection, frame: Frame }

// Which words of a mention are put in lower case.
pub type Lowering = no_word | first_word | later_words | all_words

// What a pointer names. A clause is the schedule's own, or else the agreement's.
pub table Target | words: Str          | numbers: List<Int> {
  clause_1       | "clause 1"          | [1]
  clause_2       | "clause 2"          | [2]
  clause_1_1     | "clause 1.1"        | [1, 1]
  clause_1_2     | "clause 1.2"        | [1, 2]
  schedule_1     | "Schedule 1"        | [1]
  agreement      | "the Agreement"     | []
  law            | "the Data Act 2018" | []
}

pub type Wording = means | shall_mean | parenthesis | after_quotation | includes | pointer(Target)

pub fn Wording.is_passing(self) -> Bool { self is :parenthesis | :after_quotation }

// The words around a term's plural and participle that make them other forms of it. TERM stands
// for the term itself.
pub table Remark | opening: Str             | link: Str                           | closing: Str {
  plain          | ", and "                 | " and "                             | " shall be construed accordingly"
  wrapped        | ", and\n"                | " and\n"                            | " shall be construed\naccordingly"
  aside          | " (and "                 | " and "                             | " shall be interpreted accordingly)"
  bare           | " ("                     | " or "                              | " being construed accordingly)"
  apart          | ";\n"                    | ", "                                | " and related words are to be interpreted accordingly"
  wordy          | " and the terms "        | " and the word "                    | " will each be construed accordingly"
  american       | ", and "                 | " and "                             | " have correlative meanings"
  thereto        | "; and\n"                | " and "                             | " shall have the meanings correlative thereto"
  singular       | " (and the term "        | " or "                              | " has a correlative meaning)"
  to_it          | ", and "                 | " and the related term "            | " will each have a meaning correlative to it"
  named          | ", and "                 | " and "                             | " have meanings correlative to TERM"
  quoted         | "; "                     | " and "                             | " have meanings correlative to that of \"TERM\""
  sentence       | ". "                     | " and "                             | " have meanings correlative thereto"
  new_line       | ".\n"                    | ", and "                            | " shall be construed accordingly"
  terms          | ". The terms "           | " and\n"                            | " will have correlative meanings"
  led_in         | ". As used here, "       | " or "                              | " is interpreted accordingly"
  including      | " (including the terms " | " and "                             | ")"
  one_each       | " (including the term "  | ", and\n"                           | ")"
  with_words     | " (including, with correlative meanings, the terms " | " and " | "),"
  after          | " (and "                 | " or "                              | ", as correlative forms of the TERM)"
}

// These go between a term and its verb, so a definition that has no verb can't have one.
pub fn Remark.is_before_verb(self) -> Bool { self is :including | :one_each | :with_words | :after }

// Where a definition says that it applies. `unsaid` is its own schedule, or throughout if it's in
// the agreement or a schedule of definitions.
// `first` is the first sub-clause of its clause, by number, so it may not apply where it's stated.
pub type Limit = unsaid | clause | sub_clause | first | agreement

// Whether a sentence has its mentions in one paragraph, or in a list that hangs from it.
pub type Layout = inline | listed

pub type Filing = same_file | own_file | untitled_file

pub type Subject = work | definitions

pub type Step =
  | define(Term, Wording, Limit, Mentions, Layout, Remark?)
  | say(Mentions, Layout)
  | open_list(Limit)  // The lines after this are lettered items under one lead-in.
  | close_list
  | next_clause
  | next_schedule(Filing, Subject)

// The model is slow, so these are short. test/large.py tries a long contract.
pub type Mentions = List<Mention> where it.size <= 4
pub type Steps = List<Step> where it.size <= 24

// A file's name, and a line in it.
pub type Spot = (Text, Int)

// The numbers of a schedule, a clause, a sub-clause and an item, as far as they go. Schedule 0 is
// the agreement's own clauses, and an empty address is the whole contract.
pub type Address = List<Int>

fn Limit.words(self, address: Address) -> Text {
  match self {
    :unsaid => ""
    :clause => "in this clause, "
    :sub_clause => "in this sub-clause, "
    :first => "for the purposes of clause {address[1]}.1, "
    :agreement => "in this Agreement, "
  }
}

// Returns the part that a limit means, when it's said at this address.
fn Limit.part(self, address: Address, subject: Subject) -> Address {
  match self {
    :unsaid => if address[0] == 0 or subject == :definitions { [] } else { address[..1] }
    :clause => address[..2]
    :sub_clause => address
    :first => address[..2] + [1]
    :agreement => []
  }
}

fn capitalized(words: Str) -> Text {
  words.first_bytes(1).upper_ascii() + words[min(1, words.size)..]
}

// One statement of the contract, with any list that hangs from it.
pub data Line {
  spot: Spot,
  address: Address,
  defines: Term? = none,
  wording: Wording = :means,
  limit: Limit = :unsaid,
  applies_in: Address = [],
  mentions: List<Mention> = [],
  layout: Layout = :inline,
  remark: Remark? = none,
  lowerings: List<Lowering> = [:no_word],  // The lines and their mentions use these in turn.
}

pub fn Mention.text(self) -> Text {
  match @inflection {
    :singular => @term.singular
    :plural => @term.plural
    :possessive => "{@term.singular}'s"
    :participle => @term.participle
  }
}

// Returns a mention as it's written in this line.
pub fn Line.mention_text(self, index: Int) -> Text {
  text = @mentions[index].text()
  match @lowerings[(@spot.1 + index) % @lowerings.size] {
    :no_word => text
    :first_word => text[..1].lower_ascii() + text[1..]
    :later_words => capitalized(text.lower_ascii())
    :all_words => text.lower_ascii()
  }
}

fn sentence(line: Line) -> Text {
  framed = List.filled_by(line.mentions.size, i => {
    frame = line.mentions[i].frame
    "{frame.before}{line.mention_text(i)}{frame.after}"
  })

  things = match line.layout {
    :inline => " " + (["some work"] + framed).join(", ")
    :listed => ":\n(A) some work"
      + List.filled_by(framed.size, i => ";\n({Char(u8('B' + i))}) more work, {framed[i]}").join("")
  }

  term = line.defines else return "Payment is for{things}."
  forms = line.remark.map(
    remark => "{remark.opening}\"{term.plural}\"{remark.link}\"{term.participle}\"{remark.closing}".replace(
      "TERM",
      term.singular,
    )
  ) else ""
  is_before_verb = line.remark is some(remark) and remark.is_before_verb()
  (aside, ending) = if is_before_verb { (forms, ".") } else { ("", "{forms}.") }

  limit = line.limit.words(line.address)
  opening = capitalized(limit)

  match line.wording {
    :means => "{opening}\"{term.singular}\"{aside} means{things}{ending}"
    :shall_mean => "{opening}“{term.singular}”{aside} shall mean{things}{ending}"
    :includes => "{opening}\"{term.singular}\"{aside} includes{things}{ending}"
    :pointer(target) =>
      "{opening}\"{term.singular}\"{aside} has the meaning in {target.words}{ending}"
    :parenthesis | :after_quotation => {
      // A later "shall" or "will" would begin the meaning again.
      words = things.replace("shall", "does").replace("will ", "")

      // An undefined Service straight before the parenthesis could be the term's full name.
      is_near_tier = term.is_tier() or (line.mentions.last() is some(last) and last.term.is_tier())
      gap = if is_near_tier { " too " } else { " " }
      quotation = if line.wording == :after_quotation { "marked \"urgent\" " } else { "" }
      "Somebody shall do{words}{gap}{quotation}({limit}the \"{term.singular}\"){ending}"
    }
  }
}

pub data Draft {
  files: List<List<Text>> = [[]],  // The rows of each file.
  lines: List<Line> = [],
  address: Address = [0],    // That of the latest line.
  titled: List<Int> = [],    // The schedules that have a title.
  subject: Subject = :work,  // That of the latest schedule, as its title gives it.
  lead_in: Limit? = none,    // That of the list, if one is open.
  lowerings: List<Lowering>,
}

pub fn Draft.texts(self) -> List<Text> { @files.map(rows => rows.join("\n")) }

// Returns a line that says nothing, at the next row.
fn Draft.next_line(self) -> Line {
  Line {
    spot: (helpers.file_name(@files.size - 1), @files[@files.size - 1].size + 1),
    address: @address,
    lowerings: @lowerings,
  }
}

fn Draft.add_rows(edit self, text: Str) {
  for row in text.lines() { @files[@files.size - 1].push(row) }
}

fn Draft.add(edit self, line: Line, text: Str) {
  @lines.push(line)
  @add_rows(text)
}

fn Draft.open_document(edit self, words: Str) {
  @add(@next_line(), words)
  @address += [1, 0]
}

// Moves on to the next item if a list is open, and otherwise to the next sub-clause.
fn Draft.next_label(edit self) -> Text {
  @address[@address.size - 1] += 1
  if @lead_in is none { return "{@address[1]}.{@address[2]}" }
  "({Char(u8('a' + @address[3] - 1))})"
}

// A list is never left empty, since a "Schedule 1" straight after its colon would be its entry.
fn Draft.close_list(edit self) {
  if @address.get(3) == 0 { @take_step(:say([], :inline)) }
  @address.truncate(3)
  @lead_in = none
}

// A lead-in is for the statements in its list that have no limit of their own.
fn Draft.part_for(self, wording: Wording, limit: Limit) -> Address {
  if @lead_in is some(led) and limit == :unsaid and not wording.is_passing() {
    return led.part(@address[..3], @subject)
  }

  limit.part(@address, @subject)
}

fn Draft.take_step(edit self, step: Step) {
  if step is not :say(_, _) | :define(_, _, _, _, _, _) { @close_list() }

  match step {
    :close_list => {}
    :open_list(limit) => {
      label = @next_label()
      @add(@next_line(), "{label} {capitalized("{limit.words(@address)}it is agreed that:")}")
      @address.push(0)
      @lead_in = limit
    }
    :next_clause => @address = [@address[0], @address[1] + 1, 0]
    :next_schedule(filing, subject) => {
      @address = [@address[0] + 1]
      if filing != :same_file { @files.push([]) }
      if filing != :untitled_file {
        @add_rows("Schedule {@address[0]}")
        @titled.push(@address[0])
      }

      // Without a schedule's label above it, this line is no title.
      if subject == :definitions { @add_rows("Definitions") }
      @subject = if filing == :untitled_file { :work } else { subject }
      @open_document("It is attached.")
    }
    :say(mentions, layout) => {
      label = @next_label()
      line = Line { ..@next_line(), mentions, layout }
      @add(line, "{label} {sentence(line)}")
    }
    :define(term, wording, limit, mentions, layout, remark) => {
      label = @next_label()
      var line = Line { ..@next_line(), defines: term, wording, limit, mentions, layout, remark }
      line.applies_in = @part_for(wording, limit)
      if wording is :pointer(_) { line.mentions = [] }
      if wording.is_passing() {
        line.layout = :inline
        if remark is some(drawn) and drawn.is_before_verb() { line.remark = none }
      }

      @add(line, "{label} {sentence(line)}")
    }
  }
}

pub fn write(steps: [Step], lowerings: [Lowering] = [:no_word]) -> Draft {
  var draft = Draft { lowerings }
  draft.open_document("It is agreed.")
  for step in steps { draft.take_step(step) }
  draft
}

// The mentions come after any line break that's before the verb.
pub fn Line.spot_of_mention(self, index: Int) -> Spot {
  var row = @spot.1
  if @remark is some(remark) and remark.is_before_verb() { row += remark.link.count("\n") }
  if @layout == :listed { row += 2 + index }
  (@spot.0, row)
}

pub fn Line.is_in(self, part: Address) -> Bool { @address.first_items(part.size) == part }
