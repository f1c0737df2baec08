import ./audit { Audit }
import ./citations
import ./helpers { audit_of }

// In these tests, ^ is a page break.
fn paged_audit(text: Str) -> Audit {
  audit_of([text.replace("^", each("\u{c}", "\n\u{c}", "\n\n- 7 -\n\n\u{c}\n"))])
}

fn starts_paragraph(text: Str) -> Bool {
  read = paged_audit(text).contract
  read.files[0].paragraphs.any(paragraph => read.tokens[paragraph.start].starts_page)
}

test "an unfinished sentence goes on" {
  expect not starts_paragraph(
    each(
      "1.1 We shall pay the Fee, and^Taxes too.",
      "1.1 We shall pay Acme Ltd.^(the \"Buyer\") now.",
      "1.1 It is set out in^Schedule 1.",
      "1.1 It is set out in^Schedule 1\n1.2 It is.",
      "1.1 You must read^Schedule 1.",
      "1.1 We shall see clause 3, and^Schedule 1.",
      "1.1 It is in^Section 3. We pay.",
      "1.1 We shall see clause^1.2. We pay.",
      "1.1 We shall pay within thirty^(30) days.",
      "1.1 We shall pay you^2 Service Credits.",
      "1.1 We shall pay you^2.5 Service Credits for each day that is lost.",
      "1.1 It is agreed that Priority^2 Incidents are logged.",
      "1. It is agreed that Priority^2 Incidents are logged.",
      "1.1 It is agreed that Priority^2\nIncidents are logged.",
      "1.1 We shall log each Priority^2 Incident\n\n1.2 We pay.",
      "1.1 We shall:\n(a) log each Priority^2 Incident\n\n(b) pay.",
      "1.1 We shall:\n(h) log each Priority^2 Incident\n\n(i) pay.",
      "1.1 We shall log Priority^2 Incidents, Service\nCredits and more.",
      "1.1 We shall log each Priority^2 Incident\n(and its cause).",
      "21.1 Payment is for some work, for the avoidance of doubt Tier^22 Service shall not include tax.",
      "1.1 It is due on 1 June^2027. We pay.",
      "1.1 It is called the^\"Fee\".",
      "1.1 We shall keep all papers marked^\"Secret\" safe.",
      "1.1 It is agreed that papers marked^\"Secret\" are safe.",
      "1.1 It is so. For the purposes of clause 5^\"Fee\" means x.",
      "1.1 It is so. The term^\"Fee\" means x.",
      "1.1 \"Fee\" or^\"Charge\" means x.",
      "1.1 \"Own\" means x, and^\"Owned\" shall be construed accordingly.",
      "1.1 The Buyer^pays.",
      "1.1 IN NO EVENT DOES THE^BUYER PAY.",
    )
  )
}

test "a clause, an item, a schedule or a definition starts after an unfinished sentence" {
  top = each(
    "1.2 We pay.",
    "3.1 We pay.",
    "3.1 Late Fees are due.",
    "3.1 Late Fees\nare due.",
    "2 Payment\n2.1 We pay.",
    "2\nPayment\n2.1 We pay.",
    "2\n2.1 We pay.",
    "2 We pay.",
    "2\nWe pay.",
    "Section 2.1 We pay.",
    "(a) we pay.",
    "(1) we pay.",
    "SCHEDULE 1",
    "Schedule 1 - Prices\n1. We pay.",
    "\"Fee\" means x.",
    "\"Fee\": x.",
    "The \"Fee\" is x.",
    "Late Fee means x.",
    "In this clause, \"Fee\"\nmeans x.",
  )
  foot =
    each("1.1 It is signed for the bank", "1.1 \"Tax\" means the Duty", "1.1 It is as follows:")
  expect starts_paragraph("{foot}^{top}")
}

test "a title stays one at the foot of a page" {
  expect starts_paragraph(
    each(
      "SCHEDULE 1 - HOSTING^SERVICE LEVELS\nIt is.",
      "2. Payment^Invoices are due.",
      "Signed by ___^Schedule 1",
    )
  )
}

fn uses_in(text: Str) -> List<Text> {
  found = paged_audit("1.1 \"Service\" means x.\n1.2 Service Credit means y.\n{text}")
  found.mentions.uses.map(use => citations.words(found.contract, use.span))
}

test "a defined phrase stays whole where a line break would end a heading" {
  expect uses_in(each("2.1 The Service^Credit is due.", "\nService^Credit is due."))
    == ["Service Credit"]
}

test "a quotation goes on over a page" {
  found = paged_audit("1.1 'Late^Fees' means x.\n1.2 Pay the Late Fees.")
  expect found.terms.definitions.map(each => citations.words(found.contract, each.term))
    == ["Late Fees"]
}

test "a quoted term goes on over a page, though its number is alone on a line" {
  found = paged_audit("1.1 It is.\n1.2 We fix a fault (the \"Priority^2\nIncident\").")
  expect found.terms.definitions.map(each => citations.words(found.contract, each.term))
    == ["Priority 2 Incident"]
}
