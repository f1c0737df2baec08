import ./citations
import ./drafting
import ./helpers { audit_of, terms_of }
import ./tokens { scan }

fn variants(text: Str) -> Text {
  words = scan(text)
  find(words, Span { start: 0, end: words.size })
    .flat_map(remark => copy remark.variants)
    .map(span => "{text[words[span.start].start..words[span.end - 1].end]}")
    .join("/")
}

test "a remark has many wordings" {
  remark = each(
    `, and "B" and "C" shall be construed accordingly`,
    `, and “B,” and “C” are to be interpreted accordingly`,
    `; the words "B", "C" and related expressions will be read and construed accordingly`,
    ` ("B" or "C" being construed accordingly)`,
    `, with "B" and the expression "C" to be construed accordingly`,
    `, and "B" and "C" (and cognate terms) shall, where it fits, be construed accordingly`,
    `, and “B,” and “C” shall have correlative meanings`,
    `; the words "B", "C" and related expressions have meanings correlative to the foregoing`,
    ` (with "B" or "C" having a correlative meaning)`,
  )
  expect variants(`"A" means x` + remark) == "B/C"
  expect variants(`"A" means x and "B", "C", and "D" shall be construed accordingly`) == "B/C/D"
}

test "a quotation in the meaning isn't a variant" {
  start = each(
    `"A" means those marked "X",`,
    `"A" means those marked "X"`,
    `"A" means those marked "X" and "Y",`,
    `"A" means tiers, such as "X", "Y" or "Z,"`,
    `x (the "A"`,
    `x ("A",`,
  )
  expect variants(start + ` and "B" and "C" shall be construed accordingly`) == "B/C"
}

test "what isn't a remark" {
  expect variants(
    each(
      `"A" means x, and "B" shall be construed in accordance with law`,
      `"A" means x, and "B" has correlative duties`,
      `"A" means x, and "B" has the meaning in the law`,
      `"A" means those marked "X" and "Y", and related terms shall be construed accordingly`,
      `"A" means x; "B" means y and related terms shall be construed accordingly`,
      `"A" means x; "B", in each case, includes y and shall be construed accordingly`,
      `x ("A" and its grounds), and the lease shall be construed accordingly`,
    )
  ) == ""
}

// Returns the terms, then each use with its term, and then what's undefined.
fn linked(text: Str) -> Text {
  found = audit_of([text])
  terms = terms_of(found)
  uses = found.mentions.uses.map(
    use => "{citations.words(found.contract, use.span)}>{terms[use.definition]}"
  )
  undefined = found.mentions.undefined.map(each => "{citations.words(found.contract, each.span)}?")
  expect found.referrals.dead_ends.is_empty()
  (terms + uses + undefined).join(", ")
}

const held = `"Held" shall be construed accordingly`

test "a remark may be anywhere in its definition's sentence" {
  definition = each(
    "\"Hold\" means:\n(a) x; or\n(b) y,\n\nand {held}.",
    "\"Hold\" means:\n(a) x; or\n(b) y;\n\nand {held}.",
    "\"Hold\" means:\n(a) x; or\n(b) y,\n\n(and {held}).",
    "\"Hold\" (and {held}) means x.",
    "\"Hold\" has the meaning in the law, and any reference in this Agreement to {held}.",
    "Hold means x; and\n\n{held}.",
    "We keep it (the \"Hold\", and {held}).",
    "We keep it (a \"Hold\", together the \"Holds\", and {held}).",
  )
  expect linked("1.1 {definition}\n1.2 All is Held.") == "Hold, Held>Hold"
}

test "a remark may be the sentence after its definition" {
  definition = each(
    `"Hold" means x.`,
    `"Hold" means x. It excludes y.`,
    `"Hold" means those marked "x."`,
    "\"Hold\" means:\n(a) x; or\n(b) y.",
    "\"Hold\" means:\n(a) x; or\n(b) y,\n\nin each case z.",
    `We keep it (the "Hold") safe.`,
    `"Hold" means x. "Holding" has a correlative meaning.`,
  )
  gap = each(" ", "\n", "\n\u{c}")
  remark = each(held, `"Held" has a correlative meaning`, "For this purpose, the term {held}")
  expect linked("1.1 {definition}{gap}{remark}.\n1.2 All is Held.") == "Hold, Held>Hold"
  expect linked("\"Held\" means x. \"Own\" means y. \"Helder\" has a correlative meaning. Helder.")
    == "Held, Own, Helder>Own"
}

test "a remark that isn't straight after a definition in its paragraph gives no variant" {
  between = each(" We keep it. ", "\n\n", "\n1.2 ")
  expect linked("1.1 \"Hold\" means x.{between}{held}. All is Held.") == "Hold, Held, Held>Held"
  expect linked("\"Hold\" means x. We keep it, and {held}. All is Held.") == "Hold, Held?, Held?"
  expect linked("We keep it, and {held}. All is Held.") == "Held?, Held?"
  expect linked("{held}, Own means x, and \"Owned\" is construed accordingly. All is Owned.")
    == "Held, Owned>Held, Own?"
}

test "a variant goes to the term that it's most like, or else to the statement" {
  expect linked(
    `"Processor" and "Process" mean x, and "Processed" is construed accordingly. All is Processed.`
  ) == "Processor, Process, Processed>Process"
  expect linked(
    `"Own" means x (the "Site"), and "Held" and "Sited" are construed accordingly. All is Held, Sited.`
  ) == "Own, Site, Held>Own, Sited>Site"
}

test "a variant keeps its own definition, but only for the same scope or a narrower one" {
  hold = "\"Hold\" means x, and {held}.\n"
  expect linked(hold + `"Held" means not Held. All is Held.`) == "Hold, Held, Held>Held, Held>Held"
  expect linked(hold + "All is Held.\nSchedule 1\n\"Held\" means y. All is Held.")
    == "Hold, Held, Held>Hold, Held>Held"
  expect linked("\"Held\" means y. All is Held.\nSchedule 1\n{hold}All is Held.")
    == "Held, Hold, Held>Held, Held>Hold"
  expect linked(hold + "We list it (Held).") == "Hold, Held>Hold"
  expect linked("1. {hold}2. \"Held\" has the meaning in clause 1.") == "Hold, Held"
}

test "a variant has its own capitals, and may be several words" {
  expect linked(`"Hold" means to be held, and "held" is construed accordingly. All is held.`)
    == "Hold, held>Hold"
  expect linked(
    "All is held.\nSchedule 1\n\"Hold\" means x, and \"held\" is construed accordingly."
  ) == "Hold"
  expect linked(`"Hold" means x, and "Held by" is construed accordingly. All is Held by Acme Ltd.`)
    == "Hold, Held by>Hold"
}

test "words that have correlative meanings are other forms" {
  expect linked("""
    "Control" means the power to direct a company, and "Controlling" and "Controlled" have
    correlative meanings. All is Controlled.
    """)
    == "Control, Controlled>Control"
}

test "a remark that names a term is about that one" {
  own = `"Own" means x, "Keep" means y`
  expect linked(own + `, and "Held" has a meaning correlative to Own. All is Held.`)
    == "Own, Keep, Held>Own"
  expect linked(own + `, and "Held" has a meaning correlative to Own Goods. All is Held.`)
    == "Own, Keep, Held?, Own Goods?, Held?"
  expect linked(
    "1. \"Hold\" means z.\n2. {own}; \"Held\" has the meaning correlative to \"Hold\". All is Held."
  ) == "Hold, Own, Keep, Held, Hold>Hold, Held>Held"
}

const aside = `(including the terms "Held by" and "under a Hold from")`

test "a parenthesis between a term and its verb may give variants" {
  definition = each(
    "The term \"Hold\" {aside} means x",
    "For this purpose \"Hold\", {aside}, means x",
    "\"Hold\" {aside}, as used of a firm, shall mean x",
    "\"Hold\" of a firm {aside} means x",
    "\"Hold\" or \"Holds\" {aside} has the meaning in the law",
    "\"Hold\" {aside} includes x",
    "\"Hold\" {aside}: x",
    "Hold {aside} means x",
    `"Hold" (and "Held by" and "under a Hold from" have correlative meanings) means x`,
    `"Hold" (and the correlative terms “Held by,” “under a Hold from” (as verbs)) means x`,
  )
  expect linked("1.1 {definition}.\n1.2 All is Held by Acme Ltd under a Hold from Bo Ltd.")
    == "Hold, Held by>Hold, under a Hold from>Hold"
}

test "a comma after that parenthesis hides no verb" {
  verb = each("means", "includes", "does not include", "is")
  expect linked("We agree. \"Hold\", {aside}, {verb} x. All is Held by us.") == "Hold, Held by>Hold"
}

test "any other parenthesis gives none" {
  expect linked(`"Buyer" (including any Agent) means x.`) == "Buyer, Agent?"
  expect linked(`"Hold" (including the term Held) means x.`) == "Hold, Held?"
  expect linked(`"Right" (the "Correlative Right") means x.`) == "Right, Correlative Right"
  expect linked(`"Hold" means x (including the term "Held"). All is Held.`) == "Hold, Held?, Held?"
  expect linked(`We have a "hold" (including the term "Held"). All is Held.`) == "Held?, Held?"
}

test "a parenthesis that gives variants may use other terms" {
  expect linked(`"Hold" (including the term "Held", of a Firm's Hold) means x. "Firm" means y.`)
    == "Hold, Firm, Firm's>Firm"
}

test "a limit after such a parenthesis holds for the term and its variants" {
  expect linked(
    "1. \"Hold\" {aside} in this clause means x. All is Held by us.\n2. A Hold is Held by us."
  ) == "Hold, Held by>Hold, Hold?, Held by?"
}

test "outside its scope too, a variant is no part of the names beside it" {
  expect linked(
    "\"Firm\" means y. A Firm under a Hold from Bo Ltd is Held by Acme Ltd.\nSchedule 1\n\"Hold\" {aside} means x."
  ) == "Firm, Hold, Firm>Firm, under a Hold from?, Held by?"
}

test "a remark without its quotation marks holds no use of its term, and gives no forms" {
  wording = each(drafting.Remark.all)
  if wording.is_before_verb() { return }
  for (one, other) in [("Holds", "Held"), ("Held", "Hold")] {
    remark = "{wording.opening}{one}{wording.link}{other}{wording.closing.replace("TERM", "Hold")}"
    for definition in [
      `"Hold" means x`,
      `"Hold" includes x`,
      "Hold means:\n(a) x; or\n(b) some y",
    ] {
      expect linked("1.1 {definition}{remark}.\n1.2 All is Held.") == "Hold, Held?, Held?"
    }
  }
}

test "an unquoted remark hides only its own uses of its own term" {
  meaning = each(
    "x",
    "half the Hold",
    "x and the Hold",
    "x, and tax on the Hold",
    "x, Holds and tax",
    "Holds",
  )
  remark = each(
    ", and Holds shall be construed accordingly",
    " and Holds shall be construed accordingly",
    ", and any reference to a Hold is to be interpreted accordingly",
    " (and Holds and holding have correlative meanings)",
    "; Holds (and cognate terms) shall be construed accordingly",
    `, and Holds and "Held" shall be construed accordingly`,
  )
  expect linked("\"Hold\" means {meaning}{remark}.") == linked("\"Hold\" means {meaning}.")
}

test "other words near such a remark are still uses" {
  (words, found) = each(
    ("x, and Holds and Fees shall be construed accordingly", "Fees>Fee"),
    ("x, and Hold Period shall be construed accordingly", "Hold Period?"),
    ("x and Holds, and shall be construed accordingly", "Holds>Hold"),
    ("x and Holds, to be construed accordingly", "Holds>Hold"),
    ("x and Holds, which shall be construed accordingly", "Holds>Hold"),
    ("x and Holds, and related terms shall be construed accordingly", "Holds>Hold"),
    ("x. We keep it. Holds shall be construed accordingly", "Holds>Hold"),
    ("x.\n\nHolds shall be construed accordingly", "Holds>Hold"),
  )
  expect linked("\"Fee\" means y. \"Hold\" means {words}.") == "Fee, Hold, {found}"
}

test "such a remark is no use of a wider definition either" {
  expect linked(
    "\"Hold\" means x.\nSchedule 1\n\"Hold\" means y, and Holds shall be construed accordingly."
  ) == "Hold, Hold"
}

test "a remark may be at the top of the next page" {
  expect linked(
    "1.1 \"Hold\" means x.\n\n3\n\n\u{c}\"Held\" has a correlative meaning.\n1.2 All is Held."
  ) == "Hold, Held>Hold"
}

const page_break = "\n\n3\n\n\u{c}\n"

test "a remark at the top of a page belongs to the definition that ended the page before" {
  definition = each(
    `"Hold" means x.`,
    `"Hold" means x. It excludes y.`,
    "\"Hold\" means:\n(a) x; or\n(b) y.",
    `We keep it (the "Hold") safe.`,
    `"Hold" means x._"Holding" has a correlative meaning.`,
  )
  remark = each(held, "As used here, the term {held}", "Holds shall be construed accordingly")
  text = "1.1 {definition}_{remark}. We keep it.\n1.2 All is Held."
  (paged, plain) = (text.replace("_", page_break), text.replace("_", " "))
  expect linked(paged) == linked(plain)
  expect audit_of([paged]).terms.definitions == audit_of([plain]).terms.definitions
}

test "if no definition ended the page before, a remark begins a paragraph as usual" {
  between = each(" We keep it._", "_1.2 ", "\n\nOther Words_")
  text = "1.1 \"Hold\" means x.{between}{held}. All is Held."
  expect linked(text.replace("_", page_break)) == linked(text.replace("_", "\n\n"))
}

test "an unquoted remark may have a comma before its verb, as a quoted one may" {
  pause = each(",", ", where the context permits,", ", and related terms,")
  expect linked("\"Hold\" means x, and Holds{pause} shall be construed accordingly.") == "Hold"
}

test "a remark at the top of a page needs no stop before it, and may be in brackets" {
  remark =
    "\"Held\" and \"Holding\" {each("have correlative meanings", "shall be construed accordingly")}"
  top = each(remark, "({remark})")
  expect linked("1.1 \"Hold\" means x{each("", ".")}{page_break}{top}.\n1.2 All is Held.")
    == "Hold, Held>Hold"
}

test "a remark's verb may have no subject at all" {
  expect linked(", has a correlative meaning") == ""
}
