// Tests the reading of glossaries, from the text to the definitions.
import ./citations
import ./clause
import ./helpers { audit_of, terms_in }
import ./report

fn glossary(entries: Str) -> Text { "1. Definitions\n\n{entries}\n\n2. Duties\n\nWe pay." }

// Writes each definition in a glossary as its term and its meaning.
fn meanings_in(entries: Str) -> Text {
  found = audit_of([glossary(entries)])
  found.terms.definitions
    .map(each => {
      term = citations.words(found.contract, each.term)
      "{term}={citations.words(found.contract, each.meaning)}"
    })
    .join("/")
}

test "a term, a colon or a dash, and a meaning" {
  bullet = each("", "- ", "* ", "• ", "  ")
  term = each("Late Fee", `"Late Fee"`, "“Late Fee”", "**Late Fee**", `__"Late Fee"__`)
  separator = each(": ", ":", " : ", " - ", " – ", " — ", "&nbsp;-&nbsp;", ":\n", " -\n")
  expect meanings_in("{bullet}{term}{separator}money.") == "Late Fee=money."
}

test "a term is up to eight words, with links and numbers" {
  term = each(
    "Event of Default",
    "Terms and Conditions",
    "Research & Development",
    "Tier 2 Service",
    "Sub-processor",
    "Supplier's Staff",
    "SLA",
    "In Scope Work",
    "Part Payment",
    "Schedule 1 Services",
    "Go-live Date for the Second Phase of Work",
  )
  expect terms_in(glossary("{term}: a thing.")) == term
}

test "one entry may give several terms" {
  (head, terms) = each(
    ("Statement of Work (SOW)", "Statement of Work/SOW"),
    ("Statement of Work or SOW", "Statement of Work/SOW"),
    (`Statement of Work (the "SOW")`, "Statement of Work/SOW"),
    (`"Statement of Work" (or SOW)`, "Statement of Work/SOW"),
    (`Fee and "Levy"`, "Fee/Levy"),
    ("Fee, Levy", "Fee/Levy"),
    ("Fee, Levy and Toll", "Fee/Levy/Toll"),
    ("Fee, Levy, and Toll", "Fee/Levy/Toll"),
    ("Fee, Levy or Toll", "Fee/Levy/Toll"),
    ("Fee, Value Added Tax (VAT) and Toll", "Fee/Value Added Tax/VAT/Toll"),
    ("Terms and Conditions, Rules", "Terms and Conditions/Rules"),
    ("Rules, Terms and Conditions and Policies", "Rules/Terms and Conditions/Policies"),
    ("Rules, and Terms and Conditions", "Rules/Terms and Conditions"),
    ("Terms and Conditions or Rules", "Terms and Conditions/Rules"),
    (`Rules, "Terms and Conditions"`, "Rules/Terms and Conditions"),
    (`"Profit or Loss"`, "Profit or Loss"),
    ("Take-or-pay Sum", "Take-or-pay Sum"),
    ("The Supplier", "Supplier"),
  )
  expect meanings_in("{head} - a thing.") == "{terms}/".replace("/", "=a thing./").trim_suffix("/")
}

test "a word before a quoted term is no term of its own" {
  expect terms_in(glossary(each(`The "Fee": money.`, `A "Fee" - money.`))) == "Fee"
  expect terms_in(glossary(`“Fee,” “Levy” and Toll: money.`)) == "Fee/Levy/Toll"
}

test "an entry may give other forms of its term" {
  entry = each(
    `Control: power, and "Controlled" shall be construed accordingly.`,
    `Control (including the term "Controlled"): power.`,
  )
  found = audit_of([glossary(entry) + " It is Controlled."])
  expect report.findings(found).text.starts_with("1 definition and 1 use: 0 undefined, 0 unused")
}

test "lines that are no entries" {
  line = each(
    "Late fee: money.",
    "30 Days: a month.",
    "Start Date for the Second Phase of the Work: today.",
    "Payable to: us.",
    "Fee, if due: money.",
    "Fee, Levy and: money.",
    "Fee (if due): money.",
    "Fee (Levy: money.",
    "Acme (UK) Limited: us.",
    "Schedule 1 (Fees): it has them.",
    "Fee- money.",
    "Fee -money.",
    "Fee—money.",
    "Monday 9:30 is early.",
    "1.1 Fee: money.",
    "Section 1.1 Fee: money.",
    "(a) Fee: money.",
    "A) Fee: money.",
    "Schedule 1 - Fees",
    "Schedule 1: it has the fees.",
    "Clauses 2 and 3: these last.",
    "In this Agreement: words count.",
    "IN THIS DEED:\n\nwords count.",
    "For the Purposes of Schedule 2: words count.",
    "Fee:",
    "Where:\n(a) x is the price.",
    "Definitions:\n\nWords count.",
  )
  expect terms_in(glossary(line)) == ""
}

test "an entry follows a blank line, a heading or a stop, and ends the meaning before it" {
  ending = each("\n\n", ".\n", ";\n", ":\n", "; and\n", " (or more.)\n")
  expect meanings_in("Fee: money{ending}Levy: tax.") == "Fee=money{ending.trim_end()}/Levy=tax."

  heading = each(
    "1. Definitions",
    "1. DEFINITIONS",
    "SCHEDULE 1 DEFINITIONS",
    "1. Glossary\n---",
    "1. Glossary\n\nGeneral",
  )
  expect terms_in("{heading}\nLATE FEE: money.") == "LATE FEE"
}

test "a wrapped line starts no entry" {
  first = each("Fee: the price of", "Fee: money and", "Fee: money,", "Fee: Acme's Price")
  expect terms_in(glossary("{first}\nServices: hosting.")) == "Fee"
}

test "a bulleted line starts an entry in any layout, whatever the line above ends with" {
  bullet = each("- ", "* ", "• ", "  – ")
  separator = each(": ", " - ", "\t", ":\n", "\n\n")
  for ending in ["", ",", " and", "; or", " of", " from Acme", " (or more)", " 5%"] {
    for first in ["Fee", "{bullet}Fee", "We define these\n{bullet}Fee"] {
      expect meanings_in("{first}{separator}money{ending}\n{bullet}**Levy**{separator}tax")
        == "Fee=money{ending}/Levy=tax"
    }
  }
}

test "a bullet in a meaning's own list isn't a term that's alone in its paragraph" {
  list = each("- Hosting\n- Support\n\nin each case with tax.", "- Hosting\n\u{c}in May\n- Support")
  expect terms_in(glossary("Fee: the price of\n{list}")) == "Fee"
}

test "a meaning may be below its term, but another entry is no meaning" {
  expect meanings_in("Fee:\n(a) rent; and\n(b) tax.\nLevy: a toll.")
    == "Fee=(a) rent; and (b) tax./Levy=a toll."
  expect meanings_in("Fee:\n\nthe rent.") == "Fee=the rent."
  expect meanings_in(each("General Terms:\n", "Definitions:\n- ") + "Fee: money.") == "Fee=money."
}

test "a dash is read as a colon, so a later verb is part of the meaning" {
  term = each("Fee", `"Fee"`)
  expect meanings_in("{term} - the Price, as defined in clause 9.")
    == "Fee=the Price, as defined in clause 9."
}

test "a tab starts an entry wherever its line is" {
  tab = each("\t", " \t\t", ":\t", "\t- ")
  term = each("Late Levy", `"Late Levy"`, "**Late Levy**", "•\tLate Levy", "\tLate Levy")
  expect meanings_in("Fee{tab}The Price of\n\tthe work\n{term}{tab}a tax")
    == "Fee=The Price of the work/Late Levy=a tax"
}

test "after a tab, a term is still extended" {
  term = each("Fee", `"Fee"`)
  found = audit_of([glossary("{term}\tmeans money\n{term}\tincludes tax")])
  expect found.terms.definitions.map(each => each.form) == [:stated, :extension]
}

test "a row's meaning ends with it, unless the next row's first cell is empty" {
  row = each("| Fee | money |", `| "Fee" | money |`, "|**Fee**|money|")
  after = each("\nand tax.", "\nIt has tax.", "\n\nand tax.", "\n(a) tax.", "\n| and | tax |")
  expect meanings_in(row + after).replace(" ", "") == "Fee=money|"
  expect meanings_in("| Fee | money. |\n| | Tax too |\n|| and tips |\n| Levy | tax |")
    == "Fee=money. | | | Tax too | || and tips |/Levy=tax |"
}

test "a row has two cells, and needs no outer bars in a table" {
  expect terms_in(glossary(each("| Fee | x | y |", "| Fee | |", "| Fee due | x |", "Fee | x")))
    == ""
  expect meanings_in(`| Fee | x \| y |`) == `Fee=x \| y |`
  expect meanings_in("Term | Meaning\n--- | ---\nFee | x\nLevy | y\n\nAcme | Secret")
    == "Fee=x/Levy=y"
}

test "a term may be alone in its paragraph, and is then no heading" {
  term = each("Late Fee", `"Late Fee"`, "**Late Fee**", "LATE FEE")
  gap = each("\n\n", "\n\u{c}", "\n\n- 3 -\n\n\u{c}\n")
  expect meanings_in("Levy: tax\n\n{term}{gap}the price of\nwork.\n\nToll\n\na charge.")
      .lower_ascii()
    == "levy=tax/late fee=the price of work./toll=a charge."
  expect terms_in("Definitions\n{term}{gap}money.\n\nLevy\n\ntax.")
    == term.replace("*", "").replace("\"", "") + "/Levy"
}

test "other lines that stand alone are no terms" {
  lines = each(
    "Late Fees\n\nWe pay them.",
    "Late Fees\n\na) we pay them.",
    "Late Fees\ngrow daily.",
    "We pay.\nLate Fees\n\ngrow daily.",
    "Late Fees\n\n\u{c}are due.",
    "Work is due,\u{c}Late Fees\u{c}do not include tax.",
    "Events\n\n\u{c}of Default end it.",
  )
  expect terms_in(glossary(lines)) == ""
}

fn page_break() -> Str { each("\u{c}", "\n\u{c}", "\n\nPage 3\n\n\u{c}\n") }

test "at the top of a page, an entry starts wherever a quoted definition would" {
  above = each(
    "_Fee_: money",
    "_Fee_: money.",
    "_Fee_: money;",
    "_Fee_: money; or",
    "_Fee_: money, and",
    "_Fee_: the price",
    "_Fee_: money for",
    "_Fee_: money for the",
    "_Fee_: Acme Limited",
    "_Fee_: The Price of",
    "_Fee_: money.\nThe rest is tax",
    "_Fee_:\n(a) rent; and\n(b) tax",
    "_Fee_ means the price",
    "1.1 In this clause",
    "1.1 We pay for the",
    "General",
  )
  text = "{above}{page_break()}{each("", "- ")}_Levy_: a tax."
  quoted = terms_in("1. Words\n\n" + text.replace("_", "\""))
  expect terms_in("1. Glossary\n\n" + text.replace("_", "")) == quoted
}

test "a tab or a row starts an entry at the top of any page" {
  page = page_break()
  expect terms_in(glossary("Fee\tthe price{page}Levy\ta tax")) == "Fee/Levy"
  expect meanings_in("| Fee | x |{page}| | y |{page}| Term | Meaning |\n|-|-|\n| Levy | z |")
    == "Fee=x | | | y |/Levy=z |"
}

test "a defined phrase stays whole, though its end looks like an entry at the top of a page" {
  defined = "Service: work.\nService Credit: a rebate.\nSum: money for one Service{page_break()}"
  found = audit_of([glossary(defined + each("Credit: see below.", "Credit\n\neach day."))])
  expect found.terms.definitions.size == 3
  expect found.mentions.uses.map(use => use.definition) == [1]
  expect terms_in(glossary(defined + "Credit Note: a paper."))
    == "Service/Service Credit/Sum/Credit Note"
}

test "a page may end among an entry's terms" {
  (head, terms) = each(
    ("Service^Credit", "Service Credit"),
    (`"Late^Fee"`, "Late Fee"),
    ("Event^of Default", "Event of Default"),
    ("Event of^Default", "Event of Default"),
    ("Fee,^Levy", "Fee/Levy"),
    ("Statement of Work^(SOW)", "Statement of Work/SOW"),
    ("General^Fee", "Fee"),
    ("General^- Fee", "Fee"),
  )
  entry = head.replace("^", page_break()) + each(": money.", "\tmoney.", "\n\nmoney.")
  expect terms_in(glossary(entry) + " Service Credits count.") == terms
}

test "a header defines nothing, holds no uses and ends no glossary or lead-in" {
  header = each(
    "Term\tMeaning",
    "TERM\tDEFINITION",
    "| **Term** | **Definition** |\n|:--|--:|",
    "| Term or Late Word | meaning |",
  )
  text = "DEFINITIONS\n{header}\nTerm\ta year\n\nIn this section:\n\n{header}\nFee\tmoney"
  found = audit_of([text])
  expect found.terms.definitions.map(each => citations.scope(found.contract, each))
    == ["throughout", `in the section headed "DEFINITIONS"`]
  expect found.mentions.uses.is_empty() and found.mentions.undefined.is_empty()
}

test "a glossary is all that's under its heading" {
  heading = each(
    "1. Definitions",
    "1 INTERPRETATION",
    "1. Glossary of terms",
    "1. definitions",
    "## 1. Defined Terms",
    "1.\nDefined terms",
    "1.1 Definitions:",
    "1.1 Definitions. Here they are.",
    "Article I - Definitions",
  )
  after = if heading.starts_with("Article") { "Article II" } else { "2. Duties" }
  expect terms_in("Date: today.\n\n{heading}\n\nFee: money.\n\n{after}\n\nName: ours.") == "Fee"
  expect terms_in("1. Glossary\n1.1 Words\nFee: money.\n1.2 More\nLevy: tax.") == "Fee/Levy"
}

test "a schedule that's a glossary takes in its annexes" {
  text = "Schedule 1 - Glossary\nFee: x.\n\nSchedule 2\nName: x.\n\nAnnex A to Schedule 1\nLevy: x."
  expect terms_in(text) == "Fee/Levy"
}

test "a glossary with no number runs to the next heading or clause" {
  heading = each("Definitions", "GLOSSARY", "Defined terms", "## definitions", "Definitions:")
  after = each("## Payment", "Payment", "Payment terms", "1. We pay.", "Schedule 1")
  entries = "Supplier: Acme Limited\n\nFee: money.\n\nLevy: tax."
  expect terms_in("{heading}\n\n{entries}\n\n{after}\n\nName: ours.") == "Supplier/Fee/Levy"
}

test "a heading with no number takes in the clauses that it heads" {
  opening = each("", "SCHEDULE 1\n", "Schedule 1\n\n", "ARTICLE I\n")
  after = if opening.is_empty() { "3. Duties" } else { "Schedule 2" }
  clauses = "1.1 Words\n\nFee: money.\n\n2. We add these.\n\nLevy: tax."
  expect terms_in("{opening}DEFINITIONS\n\n{clauses}\n\n{after}\n\nName: ours.") == "Fee/Levy"
}

test "an item's heading heads what's below it, as far as the next item that has one" {
  first = "1.1 Here we go.\n(a) Definitions. Here they are.\n\nFee:\n(i) rent.\n\nLevy: tax."
  expect terms_in(first + "\n\n(b) Payment. We pay.\n\nName: ours.") == "Fee/Levy"
}

test "a schedule's title heads all of it, but its first heading doesn't" {
  rest = "Definitions\n\nFee: money.\n\nTaxes\n\nLevy: tax."
  expect terms_in("Schedule 1\n{rest}") == "Fee/Levy"
  expect terms_in("Schedule 1\n\n{rest}") == "Fee"
}

test "a glossary in Markdown ends at a heading that's no deeper" {
  heading = each("## 1. Glossary", "## Glossary")
  expect terms_in("{heading}\nFee: x.\n### Taxes\nLevy: x.\n## Signatures\nName: x.") == "Fee/Levy"
}

test "the rest of a clause or schedule that announces definitions is a glossary" {
  words = each("The following definitions apply.", "These words have the FOLLOWING\nMEANINGS:")
  (opening, after) = each(
    ("1.1 Here we go.", "1.2 We pay."),
    ("1. Here we go.", "2. We pay."),
    ("Schedule 1", "Schedule 2"),
    ("Here we go.", "1. We pay."),
    ("Here we go.", "Payment"),
  )
  item = each("", "(a) ")
  expect terms_in("{opening}\n\nDate: now.\n\n{item}{words}\n\nFee: x.\n\n{after}\n\nName: x.")
    == "Fee"
  expect terms_in("Schedule 1\n{words}\n\n1. Words\n\nFee: x.\n\nAnnex A\n\nLevy: x.") == "Fee/Levy"
}

test "being a glossary sets no scope, but a lead-in does" {
  (lead_in, scope) = each(
    ("These are the words.", "throughout"),
    ("The following definitions apply.", "throughout"),
    ("In this clause:", "in clause 1"),
    ("In this Agreement:", "throughout"),
  )
  found = audit_of([glossary("1.1 {lead_in}\nFee: money.")])
  expect found.terms.definitions.map(each => citations.scope(found.contract, each)) == [scope]
}

test "other mentions of definitions head no glossary" {
  line = each(
    "1. Terms Defined",
    "We sell these.\n\nInterpretation:\nthe act of translating.",
    "We sell these.\n- Interpretation: The act of translating.",
    "We sell these.\n(a) Interpretation: the act of translating.",
    "- Payment\n- Definitions",
    "Contents\n1. Payment\n2. Definitions",
    "1.1 The following rates apply.",
    "1.1 See the Glossary for words.",
    "1.1 We provide interpretation to:",
    "1.1 Interpretation\nservices are free.",
    "1. Payment\n\nInterpretation: it's free.",
  )
  expect terms_in("{line}\n\nName: ours.") == ""
}

test "a finding shows seven of the file's own words and marks on each side" {
  printed = report.findings(audit_of([glossary("Fee: one two three four five six seven eight.")]))
  expect printed.text.contains("\"Fee\" in: Fee: one two three four five six …\n")

  printed_too = report.findings(audit_of([glossary("Late Fee - one two three four Levy.")]))
  expect printed_too.text.contains("\"Levy\" in: Late Fee - one two three four Levy.\n")
}

// Returns the places that a report says would define a term.
fn hints_in(texts: [Text]) -> Text {
  printed = report.findings(audit_of(texts)).text
  printed.lines()
    .filter_map(line => line.trim().strip_suffix(" would define it in a glossary. See --glossary."))
    .join(" ")
}

test "outside a glossary, a layout defines nothing, and the term's finding points to it" {
  line = each(
    "Late Fee: money.",
    "- The Late Fee – money.",
    "Late Fees\tmoney",
    "| Late Fee | money |",
    "Late Fee\n\nmoney.",
    "Levy or Late Fee: money.",
  )
  text = "1. We pay each Late Fee's cost.\n\n{line}\n\n{line}"
  expect terms_in(text) == "" and hints_in([text]).starts_with("a:3")
  expect hints_in(["We pay the Late Fee.", line]) == "b:1"

  found = audit_of([text])
  expect clause.show(found, clause.find(found.contract, "a:1")).contains("a:3 would define it")
}

test "a finding points to no line that it alone quotes, or that would be no entry for its term" {
  text = each(
    "Late Fee: money, or a Late Fee.",
    "We pay the Late Fee for\nLate Fee: money.",
    "We pay the Late Fee.\n\n(a) Late Fee: money.",
    "We pay the Late Fee Cap.\n\nLate Fee: money.",
    "We pay the Late Fee.\n\nLate Fee: money.\n\nSchedule 1\n\"Late Fee\" means x.",
    "We pay the Late Fee.\n\nLate Fee\tMeaning",
  )
  expect hints_in([text]) == ""
  expect hints_in(["Late Fee: money.\n\nLate Fee\n\nmore money."]) == "a:3"
}
