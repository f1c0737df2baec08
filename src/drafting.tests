// Writes a contract from generated steps, and records what each line was meant to say.

pub table Term | singular: Str      | plural: Str         | participle: Str {
  service      | "Service"          | "Services"          | "Serviced"
  credit       | "Service Credit"   | "Service Credits"   | "Service Credited"
  party        | "Party"            | "Parties"           | "Joined"
  event        | "Event of Default" | "Events of Default" | "Defaulted"
  tier_1       | "Tier 1 Service"   | "Tier 1 Services"   | "Raised"
  tier_22      | "Tier 22 Service"  | "Tier 22 Services"  | "Lowered"
}

pub fn Term.is_tier(self) -> Bool { self is :tier_1 | :tier_22 }

// A participle has a meaning only where a remark gives it one.
pub type Inflection = singular | plural | possessive | participle

// The words around a mention. Some only say what the term covers, and don't rely on it.
pub table Frame | before: Str                   | after: Str               | relies: Bool {
  plain         | "the "                        | ""                       | true
  object        | "the cost of the "            | " includes tax"          | true
  acting        | "but the "                    | " covers tax"            | true
  this          | "part of this "               | ""                       | false
  includes      | "but the "                    | " includes tax"          | false
  exclude       | "and "                        | " exclude tax"           | false
  does_not      | ""                            | " does not include tax"  | false
  do_not        | "provided that "              | " do not include tax"    | false
  shall_not     | "for the avoidance of doubt " | " shall not include tax" | false
  will          | "though any "                 | " will exclude tax"      | false
}

pub data Mention { term: Term, inflection: Inflection, frame: Frame }
pub type Wording = means | local | parenthesis | after_quotation

pub fn Wording.is_passing(self) -> Bool { self is :parenthesis | :after_quotation }

// The words around a term's plural and participle that make them other forms of it. TERM stands
// for the term itself.
pub table Remark | opening: Str             | link: Str                           | closing: Str {
  plain          | ", and "                 | " and "                             | " shall be construed accordingly"
  wrapped        | ", and\n"                | " and\n"                            | " shall be construed\naccordingly"
  aside          | " (and "                 | " and "                             | " shall be interpreted accordingly)"
  bare           | " ("                     | " or "                              | " being construed accordingly)"
  apart          | ";\n"                    | ", "                                | " and related words are to be interpreted accordingly"
  wordy          | " and the terms "        | " and the word "                    | " will each be construed accordingly"
  american       | ", and "                 | " and "                             | " have correlative meanings"
  thereto        | "; and\n"                | " and "                             | " shall have the meanings correlative thereto"
  singular       | " (and the term "        | " or "                              | " has a correlative meaning)"
  to_it          | ", and "                 | " and the related term "            | " will each have a meaning correlative to it"
  named          | ", and "                 | " and "                             | " have meanings correlative to TERM"
  quoted         | "; "                     | " and "                             | " have meanings correlative to that of \"TERM\""
  sentence       | ". "                     | " and "                             | " have meanings correlative thereto"
  new_line       | ".\n"                    | ", and "                            | " shall be construed accordingly"
  terms          | ". The terms "           | " and\n"                            | " will have correlative meanings"
  led_in         | ". As used here, "       | " or "                              | " is interpreted accordingly"
  including      | " (including the terms " | " and "                             | ")"
  one_each       | " (including the term "  | ", and\n"                           | ")"
  with_words     | " (including, with correlative meanings, the terms " | " and " | "),"
  after          | " (and "                 | " or "                              | ", as correlative forms of the TERM)"
}

// These go between a term and its verb, so a definition that has no verb can't have one.
fn Remark.is_before_verb(self) -> Bool { self is :including | :one_each | :with_words | :after }

pub type Step =
  | define(Term, Wording, Mentions, Remark?)
  | say(Mentions)
  | next_clause
  | next_schedule

// The model is slow, so these are short. test/large.py tries a long contract.
pub type Mentions = List<Mention> where it.size <= 4
pub type Steps = List<Step> where it.size <= 24

// A numbered line of the contract. Schedule 0 is the agreement.
pub data Line {
  number: Int,
  schedule: Int,
  clause: Int,
  defines: Term?,
  wording: Wording,
  mentions: List<Mention>,
  remark: Remark? = none,
}

pub fn Mention.text(self) -> Text {
  match @inflection {
    :singular => @term.singular
    :plural => @term.plural
    :possessive => "{@term.singular}'s"
    :participle => @term.participle
  }
}

fn sentence(line: Line) -> Text {
  framed = line.mentions.map(each => "{each.frame.before}{each.text()}{each.frame.after}")
  things = (["some work"] + framed).join(", ")
  term = line.defines else return "Payment is for {things}."
  forms = line.remark.map(
    remark => "{remark.opening}\"{term.plural}\"{remark.link}\"{term.participle}\"{remark.closing}".replace(
      "TERM",
      term.singular,
    )
  ) else ""
  is_before_verb = line.remark is some(remark) and remark.is_before_verb()
  (aside, ending) = if is_before_verb { (forms, ".") } else { ("", "{forms}.") }

  match line.wording {
    :means => "\"{term.singular}\"{aside} means {things}{ending}"
    :local => "In this clause, “{term.singular}”{aside} shall mean {things}{ending}"
    :parenthesis | :after_quotation => {
      // A later "shall" or "will" would begin the meaning again.
      words = things.replace("shall", "does").replace("will ", "")

      // An undefined Service straight before the parenthesis could be the term's full name.
      is_near_tier = term.is_tier() or (line.mentions.last() is some(last) and last.term.is_tier())
      gap = if is_near_tier { " too " } else { " " }
      quotation = if line.wording == :after_quotation { "marked \"urgent\" " } else { "" }
      "Somebody shall do {words}{gap}{quotation}(the \"{term.singular}\"){ending}"
    }
  }
}

pub fn write(steps: [Step]) -> (Text, List<Line>) {
  var rows: List<Text> = ["It is agreed."], lines = List<Line>(), schedule = 0, top = 1, sub = 0
  for step in steps {
    var line = Line {
      number: rows.size + 1,
      schedule,
      clause: top,
      defines: none,
      wording: :means,
      mentions: [],
    }

    match step {
      :next_clause => {
        top += 1
        sub = 0
        continue
      }
      :next_schedule => {
        schedule += 1
        top = 1
        sub = 0
        rows.extend(["Schedule {schedule}", "It is attached."])
        continue
      }
      :say(mentions) => line.mentions = mentions
      :define(term, wording, mentions, remark) => {
        line = Line { ..line, defines: term, wording, mentions, remark }
        if wording.is_passing() and remark is some(drawn) and drawn.is_before_verb() {
          line.remark = none
        }
      }
    }

    sub += 1
    for row in "{top}.{sub} {sentence(line)}".lines() { rows.push(row) }
    lines.push(line)
  }

  (rows.join("\n"), lines)
}

// The mentions come after any line break that's before the verb.
pub fn Line.row_of_mentions(self) -> Int {
  remark = @remark else return @number
  if remark.is_before_verb() { @number + remark.link.count("\n") } else { @number }
}
