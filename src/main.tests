// These tests run the real main on a simulated machine.
import server/scenarios { CommandResult, run_command, write_file }
import ./machine { expect_output, refused, with_files }

test "files that can't be audited are refused" with scenarios {
  with_files([("a", "Text.")], () => {
    write_file("latin", [u8(0x93), 'A', 0x94])
    expect run_command("report a x") == refused(`"x": no such file or folder`)
    expect run_command("report latin") == refused(`"latin": it isn't UTF-8 text`)
    expect run_command("report a ./a") == refused("./a is given twice")
    expect run_command("report").exit_code == 2
  })
}

const agreement: [u8] = embed "../sample/agreement.txt"
const schedule_1: [u8] = embed "../sample/schedule-1.txt"
const schedule_2: [u8] = embed "../sample/schedule-2.txt"

// The sample's files are named a, 1 and 2.
fn with_sample(scene: fn()) {
  with_files([("a", agreement), ("1", schedule_1), ("2", schedule_2)], scene)
}

test "the report on the sample" with scenarios {
  expected = """
    UNDEFINED

    "Service Levels" is not defined
      a:27: "Service Levels" in: Failures to meet the Service Levels earn the Customer one Service Credit each.

    "Due Dates" is not defined where it's used
      a:39: "Due Dates" in: misses two Due Dates; or
      The definition at a:32 applies only in clause 3.

    "Outage" is not defined where it's used
      2:6: "Outage" in: … payable for a day that has an Outage.
      The definition at 1:7 applies only in Schedule 1.

    UNUSED

    "Affiliate" applies throughout, and is never used
      a:11: "Affiliate" in: "Affiliate" means a company that controls, …

    CIRCULAR

    "Charges" and "Service Credit" depend on each other
      "Charges" relies on "Service Credit"
        a:15: "Service Credits" in: … means the Monthly Fee, less any Service Credits.
      "Service Credit" relies on "Charges"
        a:21: "Charges" in: … rebate of five per cent of the Charges.

    12 definitions and 23 uses: 3 undefined, 1 unused, 1 circular, 0 duplicated.

    """

  with_sample(() => {
    expect run_command("report a 1 2") == CommandResult { exit_code: 1, stdout: expected }
  })
}

test "a pointer that leads nowhere, a circle of one and a duplicate" with scenarios {
  text = """
    1. "Fee" has the meaning in clause 2.
    2. "Tax" means Tax.
    3. "Site" means x. Pay Fees and Tax there
    (the "Site") at Sites.
    """

  expected = """
    UNDEFINED

    "Fee" points to clause 2, which doesn't define it
      a:1: "Fee" in: "Fee" has the meaning in clause 2.

    CIRCULAR

    "Tax" depends on itself
      "Tax" relies on "Tax"
        a:2: "Tax" in: "Tax" means Tax.

    DUPLICATED

    "Site" has 2 definitions that apply throughout
      a:3: "Site" in: "Site" means x.
      a:4: "Site" in: … Fees and Tax there (the "Site") at Sites.

    4 definitions and 4 uses: 1 undefined, 0 unused, 1 circular, 1 duplicated.

    """

  with_files([("a", text.replace("\n", "\r\n"))], () => {
    expect run_command("report a") == CommandResult { exit_code: 1, stdout: expected }
  })
}

test "a contract with nothing wrong exits with 0" with scenarios {
  clean = "0 definitions and 0 uses: 0 undefined, 0 unused, 0 circular, 0 duplicated.\n"
  with_files([("empty", ""), ("a", "Ask Jo Bloggs."), ("names", "Jo Bloggs\n")], () => {
    expect run_command("report empty") == CommandResult { stdout: clean }
    expect run_command("report a").exit_code == 1
    expect run_command("report a --names names") == CommandResult { stdout: clean }
  })
}

test "a file's control characters don't reach the terminal" with scenarios {
  with_files([("a", "Pay \u{1b}[2J any Late\nFee.")], () => {
    expect run_command("report a").stdout
      .contains("a:1: \"Late Fee\" in: Pay \u{fffd}[2J any Late Fee.\n")
  })
}

test "the list links each use to its definition" with scenarios {
  expected = """
    "Fee", defined at a:1, applies throughout
      a:2: "Fees" in: Pay the Fees.

    "Tax", defined at a:3, applies throughout

    "Fee", defined at b:2, applies in Annex A
      b:3: "Fee's" in: The Fee's size is fixed.

    """

  files: [(Str, [u8])] = [
    ("a", "\"Fee\" means x.\nPay the Fees.\n\"Tax\" means y."),
    ("b", "Annex A\n\"Fee\" means z.\nThe Fee's size is fixed."),
  ]

  with_files(files, () => {
    expect run_command("list a b") == CommandResult { stdout: expected }
  })
}

test "a clause is shown with the definitions that govern there" with scenarios {
  expected = """
    Schedule 2, clause 2, at 2:6
        6 | 2. Nothing is payable for a day that has an Outage.

    UNDEFINED

    "Outage" is not defined where it's used
      2:6: "Outage" in: … payable for a day that has an Outage.
      The definition at 1:7 applies only in Schedule 1.

    It relies on 0 definitions.

    """

  with_sample(() => {
    expect run_command("show 'Schedule 2, clause 2' a 1 2") == CommandResult { stdout: expected }

    shown = run_command("show 3.2 a 1 2").stdout
    expect shown.contains(
      "\"Business Day\", defined at a:13, applies throughout\n   13 | \"Business Day\" means a day on which"
    )
    expect shown.contains("\"Charges\" and \"Service Credit\" depend on each other\n")
    expect shown.ends_with("It relies on 6 definitions.\n")

    expect run_command("show 9 a 1 2") == refused(`there's no clause "9" in these files`)
  })
}

test "words that are construed accordingly make no circle, and aren't undefined" with scenarios {
  text = """
    1.1 "Control" means the power to direct a company, and "Controls" and "Controlled" shall be construed accordingly.

    1.2 A company that is Controlled by a bank must say who has Control.

    """

  expected = "1 definition and 2 uses: 0 undefined, 0 unused, 0 circular, 0 duplicated.\n"
  expect_output("report", [text], expected)
}

test "words that are construed accordingly aren't definitions, even at the start of a line"
    with scenarios {
  text = """
    1.1 "Control" means the power to direct a company, and
    "Controls" and "Controlled" shall be construed accordingly.

    1.2 It is Controlled by whoever Controls it.

    """

  expected = """
    "Control", defined at a.txt:1, applies throughout
      a.txt:4: "Controlled" in: It is Controlled by whoever Controls it.
      a.txt:4: "Controls" in: It is Controlled by whoever Controls it.

    """

  expect_output("list", [text], expected)
}

test "the other forms of a term have its scope" with scenarios {
  text = """
    1.1 Nothing is Processed abroad.

    SCHEDULE 1

    1. "Process" means to store or read (and "Processing" and "Processed" shall be interpreted accordingly).

    2. All files are Processed here.

    """

  expected = """
    UNDEFINED

    "Processed" is not defined where it's used
      a.txt:1: "Processed" in: Nothing is Processed abroad.
      The definition at a.txt:5 applies only in Schedule 1.

    1 definition and 1 use: 1 undefined, 0 unused, 0 circular, 0 duplicated.

    """

  expect_output("report", [text], expected, exit_code: 1)
}

test "a meaning may speak of its own term without being circular" with scenarios {
  text = """
    1.1 "Agreement" means this Agreement and its schedules.

    1.2 "Confidential Information" means secret papers, but Confidential Information does not include public papers.

    1.3 "Software" means any update to the Software.

    2.1 This Agreement covers the Software and the Confidential Information.

    """

  expected = """
    CIRCULAR

    "Software" depends on itself
      "Software" relies on "Software"
        a.txt:5: "Software" in: "Software" means any update to the Software.

    3 definitions and 6 uses: 0 undefined, 0 unused, 1 circular, 0 duplicated.

    """

  expect_output("report", [text], expected, exit_code: 1)
}

test "a term goes on over a page break" with scenarios {
  text = """
    1.1 "Service" means hosting.

    1.2 "Service Credit" means a rebate.

    2.1 We shall pay you a Service

    Page 3 of 12

    \u{c}Credit at once.

    2.2 The Service goes on.

    """

  expected = """
    "Service", defined at a.txt:1, applies throughout
      a.txt:11: "Service" in: The Service goes on.

    "Service Credit", defined at a.txt:3, applies throughout
      a.txt:5: "Service Credit" in: We shall pay you a Service Credit at once.

    """

  expect_output("list", [text], expected)
}

test "a finding shows a page break as a space, and a schedule starts at the top of a page"
    with scenarios {
  text = """
    1.1 "Fee" means money.

    1.2 You shall pay the Fee and the Late

    - 4 -

    \u{c}Charge on time.

    Signed for the bank

    5

    \u{c}SCHEDULE 1

    1. "Fee" means gold.

    """

  expected = """
    UNDEFINED

    "Late Charge" is not defined
      a.txt:3: "Late Charge" in: You shall pay the Fee and the Late Charge on time.

    UNUSED

    "Fee" applies in Schedule 1, and is never used
      a.txt:15: "Fee" in: "Fee" means gold.

    2 definitions and 1 use: 1 undefined, 1 unused, 0 circular, 0 duplicated.

    """

  expect_output("report", [text], expected, exit_code: 1)
}

test "a missing numbered term is reported whole" with scenarios {
  text = """
    1.1 "Incident" means a fault.

    1.2 "Priority 1 Incident" means a total loss.

    2.1 We fix each Priority 1 Incident at once.

    2.2 We fix each Priority 2 Incident in a day.

    2.3 Priority 2 Incidents are logged.

    2.4 We may ignore Priority 3 Incidents.

    """

  expected = """
    UNDEFINED

    "Priority 2 Incident" is not defined
      a.txt:7: "Priority 2 Incident" in: We fix each Priority 2 Incident in a day.
      a.txt:9: "Priority 2 Incidents" in: Priority 2 Incidents are logged.

    "Priority 3 Incidents" is not defined
      a.txt:11: "Priority 3 Incidents" in: We may ignore Priority 3 Incidents.

    UNUSED

    "Incident" applies throughout, and is never used
      a.txt:1: "Incident" in: "Incident" means a fault.

    2 definitions and 1 use: 2 undefined, 1 unused, 0 circular, 0 duplicated.

    """

  expect_output("report", [text], expected, exit_code: 1)
}

test "a parenthesis names a term straight after a quotation" with scenarios {
  text = """
    1.1 We may disclose papers, whether or not marked "confidential" (collectively, "Confidential Information").

    1.2 You shall guard the Confidential Information.

    """

  expected = "1 definition and 1 use: 0 undefined, 0 unused, 0 circular, 0 duplicated.\n"
  expect_output("report", [text], expected)
}

test "a parenthesis after a quotation stands for the words before it" with scenarios {
  text = """
    1.1 "Affiliate" means a sister company.

    1.2 Papers of an Affiliate that are marked "secret" (the "Secret Papers") stay here.

    2.1 You shall guard the Secret Papers.

    """

  expected = """
    clause 2.1, at a.txt:5
        5 | 2.1 You shall guard the Secret Papers.

    DEFINITIONS

    "Secret Papers", defined at a.txt:3, applies throughout
        3 | Papers of an Affiliate that are marked "secret" (the "Secret Papers")

    "Affiliate", defined at a.txt:1, applies throughout
        1 | "Affiliate" means a sister company.

    It relies on 2 definitions.

    """

  expect_output("show 2.1", [text], expected)
}

test "a quotation that's being defined shares its meaning with its parenthesis" with scenarios {
  text = """
    1.1 "Statement of Work" ("SOW") means an order.

    1.2 We sign each SOW.

    1.3 We sell goods marked "urgent" (the "Rush Goods").

    1.4 Rush Goods ship under a Statement of Work.

    """

  expected = """
    "Statement of Work", defined at a.txt:1, applies throughout
      a.txt:7: "Statement of Work" in: Rush Goods ship under a Statement of Work.

    "SOW", defined at a.txt:1, applies throughout
      a.txt:3: "SOW" in: We sign each SOW.

    "Rush Goods", defined at a.txt:5, applies throughout
      a.txt:7: "Rush Goods" in: Rush Goods ship under a Statement of Work.

    """

  expect_output("list", [text], expected)
}

test "a remark may be a sentence of its own" with scenarios {
  text = """
    1.1 Nothing is Processed abroad.

    SCHEDULE 1

    1. "Process" means to store or read. "Processing" and "Processed" have meanings correlative thereto.

    2. All files are Processed here.

    """

  expected = """
    UNDEFINED

    "Processed" is not defined where it's used
      a.txt:1: "Processed" in: Nothing is Processed abroad.
      The definition at a.txt:5 applies only in Schedule 1.

    1 definition and 1 use: 1 undefined, 0 unused, 0 circular, 0 duplicated.

    """

  expect_output("report", [text], expected, exit_code: 1)
}

test "a parenthesis before the verb may give a term's other forms" with scenarios {
  text = """
    1.1 The term "Control" (including the terms "Controlled by" and "under common Control with") means the power to direct a company.

    1.2 No bank has Control.

    1.3 It is Controlled by us.

    1.4 It is under common Control with us.

    """

  expected = """
    "Control", defined at a.txt:1, applies throughout
      a.txt:3: "Control" in: No bank has Control.
      a.txt:5: "Controlled by" in: It is Controlled by us.
      a.txt:7: "under common Control with" in: It is under common Control with us.

    """

  expect_output("list", [text], expected)
}

test "forms with correlative meanings make their term used" with scenarios {
  text = """
    1.1 "Control" (including, with correlative meanings, the terms "Controlling" and "Controlled") means the power to direct a company.

    1.2 "Process" means to store or read, and "Processing" and "Processed" have correlative meanings.

    2.1 It is Controlled by us, and its files are Processed here.

    """

  expected = "2 definitions and 2 uses: 0 undefined, 0 unused, 0 circular, 0 duplicated.\n"
  expect_output("report", [text], expected)
}

test "a clause is shown without its form feeds" with scenarios {
  text = """
    1.1 "Fee" means money.

    2.1 You shall pay the

    4

    \u{c}Fee now, and\u{c}not later.

    """

  expected = """
    clause 2.1, at a.txt:3
        3 | 2.1 You shall pay the
        4 |
        5 | 4
        6 |
        7 | Fee now, and not later.

    DEFINITIONS

    "Fee", defined at a.txt:1, applies throughout
        1 | "Fee" means money.

    It relies on 1 definition.

    """

  expect_output("show 2.1", [text], expected)
}

test "UTF-16 with no byte-order mark isn't passed as clean" with scenarios {
  with_files([], () => {
    write_file("a", "We pay the Fee.".bytes.flat_map(byte => [byte, 0]))
    expect run_command("report a") == refused("a looks like UTF-16, so save it as UTF-8")
  })
}

test "however a file was saved, it gets the same report or is refused" with scenarios {
  text = "1. \"Fee\" means x.\n2. We pay the Tax.\n"
  saved = each(
    text.bytes.flat_map(byte => [0, byte]),
    text.bytes.flat_map(byte => [byte, 0, 0, 0]),
    text.replace("\n", "\r").into_bytes(),
  )
  with_files([("a", text)], () => {
    expected = run_command("report a")
    write_file("a", "\u{feff}" + text.replace("\n", "\r\n"))
    expect run_command("report a") == expected

    write_file("a", saved)
    refusal = run_command("report a")
    expect refusal.exit_code == 2 and refusal.stdout == ""
  })
}

test "THE SCHEDULE keeps its definitions to itself" with scenarios {
  text = """
    1.1 "Fee" means money.

    2.1 You pay the Fee and the Levy.

    THE SCHEDULE

    1. In this Schedule, "Levy" means tax.

    2. "Fee" means gold.

    3. We keep the Fee and the Levy.

    """

  expected = """
    UNDEFINED

    "Levy" is not defined where it's used
      a.txt:3: "Levy" in: You pay the Fee and the Levy.
      The definition at a.txt:7 applies only in the Schedule.

    3 definitions and 3 uses: 1 undefined, 0 unused, 0 circular, 0 duplicated.

    """

  expect_output("report", [text], expected, exit_code: 1)
}

test "an annex has its schedule's meanings, wherever it is" with scenarios {
  text = """
    1.1 "Fee" means money.

    2.1 You pay the Fee.

    SCHEDULE 1

    1. "Fee" means gold.

    SCHEDULE 2

    1. "Fee" means tin.

    2. We weigh the Fee.

    Annex A to Schedule 1

    1. We keep the Fee.

    """

  annex = """
    Annex B to Schedule 1

    1. We bank the Fee.

    """

  expected = """
    "Fee", defined at a.txt:1, applies throughout
      a.txt:3: "Fee" in: You pay the Fee.

    "Fee", defined at a.txt:7, applies in Schedule 1
      a.txt:17: "Fee" in: We keep the Fee.
      b.txt:3: "Fee" in: We bank the Fee.

    "Fee", defined at a.txt:11, applies in Schedule 2
      a.txt:13: "Fee" in: We weigh the Fee.

    """

  expect_output("list", [text, annex], expected)
}

test "a lead-in limits the definitions in the next sub-clause" with scenarios {
  text = """
    1.1 You pay the Fee.

    2.1 The following definitions apply in this clause.

    2.2 "Fee" means money.

    2.3 We keep the Fee and the Levy.

    3.1 "Levy" means tax.

    """

  expected = """
    UNDEFINED

    "Fee" is not defined where it's used
      a.txt:1: "Fee" in: You pay the Fee.
      The definition at a.txt:5 applies only in clause 2.

    2 definitions and 2 uses: 1 undefined, 0 unused, 0 circular, 0 duplicated.

    """

  expect_output("report", [text], expected, exit_code: 1)
}

test "unstopped definitions, an extension with no comma, and a term with &nbsp; in it"
    with scenarios {
  text = """
    1.1 In this agreement:
    Charges means the price
    Service Credit means a rebate of the Charges
    Term means one year

    1.2 "Claim" means a demand and "Loss" includes any cost.

    2.1 We pay a Service&nbsp;Credit.

    2.2 We bear each Claim and each Loss.

    2.3 It lasts for the Term.

    """

  expected = """
    "Charges", defined at a.txt:2, applies throughout
      a.txt:3: "Charges" in: Service Credit means a rebate of the Charges

    "Service Credit", defined at a.txt:3, applies throughout
      a.txt:8: "Service&nbsp;Credit" in: We pay a Service&nbsp;Credit.

    "Term", defined at a.txt:4, applies throughout
      a.txt:12: "Term" in: It lasts for the Term.

    "Claim", defined at a.txt:6, applies throughout
      a.txt:10: "Claim" in: We bear each Claim and each Loss.

    "Loss", defined at a.txt:6, applies throughout
      a.txt:10: "Loss" in: We bear each Claim and each Loss.

    """

  expect_output("list", [text], expected)
}

test "remarks, an extension, a pointer and an Act are each read for what they are" with scenarios {
  text = """
    1.1 "Control" means power, and Controls shall be construed accordingly.

    1.2 "Process" means to store.

    3

    \u{c}"Processed" has a correlative meaning.

    1.3 "Fee" means money.

    1.4 "Fee" includes late Fees.

    1.5 "Levy" bears the meaning given in clause 2.

    2.1 All files under our Control are Processed here.

    2.2 Any Prohibited Act doubles the Levy.

    """

  expected = """
    UNDEFINED

    "Prohibited Act" is not defined
      a.txt:17: "Prohibited Act" in: Any Prohibited Act doubles the Levy.

    "Levy" points to clause 2, which doesn't define it
      a.txt:13: "Levy" in: "Levy" bears the meaning given in clause …

    UNUSED

    "Fee" applies throughout, and is never used
      a.txt:9: "Fee" in: "Fee" means money.

    5 definitions and 4 uses: 2 undefined, 1 unused, 0 circular, 0 duplicated.

    """

  expect_output("report", [text], expected, exit_code: 1)
}

test "an extension is shown with the definition that it adds to" with scenarios {
  text = """
    1.1 "Fee" means money.

    1.2 "Fee" includes tax.

    2.1 You pay the Fee.

    """

  expected = """
    clause 1.2, at a.txt:3
        3 | 1.2 "Fee" includes tax.

    DEFINITIONS

    "Fee", defined at a.txt:1, applies throughout
        1 | "Fee" means money.

    "Fee", defined at a.txt:3, applies throughout
        3 | "Fee" includes tax.

    It relies on 2 definitions.

    """

  expect_output("show 1.2", [text], expected)
}

test "a term is noticed after a name, and in lower case before its definition" with scenarios {
  text = """
    1.1 You pay the January Fees on each business day.

    1.2 We pay the London Levy.

    2.1 "Fee" means money.

    2.2 "business day" means a weekday.

    """

  expected = """
    UNDEFINED

    "Levy" is not defined
      a.txt:3: "Levy" in: We pay the London Levy.

    2 definitions and 2 uses: 1 undefined, 0 unused, 0 circular, 0 duplicated.

    """

  expect_output("report", [text], expected, exit_code: 1)
}

test "a clause is shown with each undefined term and broken pointer in what's printed"
    with scenarios {
  text = """
    1.1 "Fee" has the meaning given in clause 9.

    1.2 "Levy" means tax. Nobody pays the Toll.

    2.1 You pay the Fee and the Levy. "Duty" has the meaning given in clause 8.

    """

  expected = """
    clause 2.1, at a.txt:5
        5 | 2.1 You pay the Fee and the Levy. "Duty" has the meaning given in clause 8.

    DEFINITIONS

    "Fee", defined at a.txt:1, applies throughout
        1 | "Fee" has the meaning given in clause 9.

    "Levy", defined at a.txt:3, applies throughout
        3 | "Levy" means tax. Nobody pays the Toll.

    UNDEFINED

    "Toll" is not defined
      a.txt:3: "Toll" in: Nobody pays the Toll.

    "Fee" points to clause 9, which isn't in these files
      a.txt:1: "Fee" in: "Fee" has the meaning given in clause …

    "Duty" points to clause 8, which isn't in these files
      a.txt:5: "Duty" in: "Duty" has the meaning given in clause …

    It relies on 2 definitions.

    """

  expect_output("show 2.1", [text], expected)
}

test "an extension in the plural is shown with the singular that it adds to" with scenarios {
  text = """
    1.1 "Fee" means money.

    1.2 "Fees" include tax.

    2.1 You pay the Fees.

    """

  expected = """
    clause 2.1, at a.txt:5
        5 | 2.1 You pay the Fees.

    DEFINITIONS

    "Fee", defined at a.txt:1, applies throughout
        1 | "Fee" means money.

    "Fees", defined at a.txt:3, applies throughout
        3 | "Fees" include tax.

    It relies on 2 definitions.

    """

  expect_output("show 2.1", [text], expected)
}

test "a glossary's entries need no quotation marks, and a wrapped line is none" with scenarios {
  text = """
    1. Interpretation

    1.1 In this agreement:

    Charges: the price of the following
    Services: hosting and support.
    Service: any work.
    Service Credit: a rebate of the Charges.

    1.2 Headings: these are ignored.

    2. Payment

    2.1 We pay each Service Credit.

    """

  expected = """
    "Charges", defined at a.txt:5, applies throughout
      a.txt:8: "Charges" in: Service Credit: a rebate of the Charges.

    "Service", defined at a.txt:7, applies throughout
      a.txt:6: "Services" in: Charges: the price of the following Services: hosting and support.

    "Service Credit", defined at a.txt:8, applies throughout
      a.txt:14: "Service Credit" in: We pay each Service Credit.

    """

  expect_output("list", [text], expected)
}

test "entries may be circular, unused or broken pointers" with scenarios {
  text = """
    1. Glossary

    Available: having no Downtime.

    Downtime: time not Available.

    **Control:** power, and "Controlled" shall be construed accordingly.

    Levy: as defined in clause 2.

    "Fee" means money.

    Toll: a charge.

    2. Duties

    2.1 If Controlled by us, you pay the Fee and the Levy.

    """

  expected = """
    UNDEFINED

    "Levy" points to clause 2, which doesn't define it
      a.txt:9: "Levy" in: Levy: as defined in clause 2.

    UNUSED

    "Toll" applies throughout, and is never used
      a.txt:13: "Toll" in: Toll: a charge.

    CIRCULAR

    "Available" and "Downtime" depend on each other
      "Available" relies on "Downtime"
        a.txt:3: "Downtime" in: Available: having no Downtime.
      "Downtime" relies on "Available"
        a.txt:5: "Available" in: Downtime: time not Available.

    6 definitions and 5 uses: 1 undefined, 1 unused, 1 circular, 0 duplicated.

    """

  expect_output("report", [text], expected, exit_code: 1)
}

test "a clause may be named as a glossary, and keeps its lead-in" with scenarios {
  text = """
    1.1 We pay a Service Credit.

    2.1 In this clause:

    Service Credit: a rebate.

    2.2 You keep each Service Credit.

    3.1 Pay us here:

    Account Number: 1234.

    """

  expected = """
    UNDEFINED

    "Service Credit" is not defined where it's used
      a.txt:1: "Service Credit" in: We pay a Service Credit.
      The definition at a.txt:5 applies only in clause 2.

    "Account Number" is not defined
      a.txt:11: "Account Number" in: Account Number: 1234.

    1 definition and 1 use: 2 undefined, 0 unused, 0 circular, 0 duplicated.

    """

  expect_output("report --glossary 2.1", [text], expected, exit_code: 1)
}

test "each command takes any number of glossaries, written as for show" with scenarios {
  text = """
    1.1 We pay the Fee, the Levy and the Toll.

    2.1 Here:

    Fee: money.

    3.1 Here:

    Levy: tax.

    Toll: a charge.

    Schedule 1

    Annex A to Schedule 2

    Duty: more tax.

    Schedule 2

    We pay the Duty.

    """

  command = each("report", "list", "show 1.1")
  with_files([("a", text)], () => {
    run = run_command("{command} --glossary 2 a --glossary a:9 --glossary 'Schedule 2'")
    expect run.stderr == ""
    for (term, line) in [("Fee", 5), ("Levy", 9)] {
      expect not run.stdout.contains("\"{term}\" is not defined")
      expect command == "report" or run.stdout.contains("\"{term}\", defined at a:{line}, ")
    }

    expect command == "list" or run.stdout.contains("\"Toll\" is not defined")
    expect command != "list" or run.stdout.contains("\"Duty\", defined at a:17, ")
  })
}

test "a glossary that isn't one clause is refused" with scenarios {
  text = """
    1.1 We pay a Service Credit.

    2.1 In this clause:

    Service Credit: a rebate.

    2.2 You keep each Service Credit.

    3.1 Pay us here:

    Account Number: 1234.

    """

  command = each("list", "report", "show 1.1")
  with_files([("a.txt", text), ("twice", "1. We pay.\n\n1. You pay.")], () => {
    expect run_command("{command} --glossary 2.1 --glossary 9 a.txt")
      == refused(`there's no clause "9" in these files`)
    expect run_command("{command} --glossary 1 twice")
      == refused(`"1" could be any of these, so give one in its place: twice:1, twice:3`)
  })
}

test "a table's rows are entries, and each is shown by itself" with scenarios {
  text = """
    1.1 "Fee" means money.

    SCHEDULE 1

    1. The following definitions apply in this Schedule.

    | Defined Term | Meaning |
    |---|---|
    | Fee | gold and the Levy |
    | Levy | a tax |
    | Toll | a charge |

    2. We keep the Fee.

    """

  expected = """
    Schedule 1, clause 2, at a.txt:13
       13 | 2. We keep the Fee.

    DEFINITIONS

    "Fee", defined at a.txt:9, applies in Schedule 1
        9 | | Fee | gold and the Levy |

    "Levy", defined at a.txt:10, applies in Schedule 1
       10 | | Levy | a tax |

    It relies on 2 definitions.

    """

  expect_output("show 'Schedule 1, clause 2'", [text], expected)
}

test "a glossary may mix its layouts, and give several terms one meaning" with scenarios {
  text = """
    1. Definitions

    Term\tMeaning
    Statement of Work (SOW)\tan order
    Terms and Conditions\tthese words

    Controller, Processor and Personal Data – as defined by law.

    Business Day

    a weekday.

    2. Orders

    2.1 We sign each SOW on a Business Day.

    2.2 The Terms and Conditions bind the Processor.

    """

  expected = """
    "Statement of Work", defined at a.txt:4, applies throughout

    "SOW", defined at a.txt:4, applies throughout
      a.txt:15: "SOW" in: We sign each SOW on a Business Day.

    "Terms and Conditions", defined at a.txt:5, applies throughout
      a.txt:17: "Terms and Conditions" in: The Terms and Conditions bind the Processor.

    "Controller", defined at a.txt:7, applies throughout

    "Processor", defined at a.txt:7, applies throughout
      a.txt:17: "Processor" in: The Terms and Conditions bind the Processor.

    "Personal Data", defined at a.txt:7, applies throughout

    "Business Day", defined at a.txt:9, applies throughout
      a.txt:15: "Business Day" in: We sign each SOW on a Business Day.

    """

  expect_output("list", [text], expected)
}

test "a finding says which line would define its term in a glossary" with scenarios {
  text = """
    1.1 We pay a Service Credit.

    2.1 In this clause:

    Service Credit: a rebate.

    2.2 You keep each Service Credit.

    3.1 Pay us here:

    Account Number: 1234.

    """

  expected = """
    UNDEFINED

    "Service Credit" is not defined
      a.txt:1: "Service Credit" in: We pay a Service Credit.
      a.txt:5: "Service Credit" in: Service Credit: a rebate.
      a.txt:7: "Service Credit" in: You keep each Service Credit.
      a.txt:5 would define it in a glossary. See --glossary.

    "Account Number" is not defined
      a.txt:11: "Account Number" in: Account Number: 1234.

    0 definitions and 0 uses: 2 undefined, 0 unused, 0 circular, 0 duplicated.

    """

  expect_output("report", [text], expected, exit_code: 1)
}

test "a schedule of definitions applies throughout" with scenarios {
  text = """
    1.1 Capitalised terms have the meanings given in Schedule 1.

    2.1 You pay the Fee and the Levy.

    Schedule 1 - Definitions

    These words are defined.

    Fee: the price.

    "Levy" means a tax.

    Toll: a charge.

    """

  expected = """
    UNUSED

    "Toll" applies throughout, and is never used
      a.txt:13: "Toll" in: Toll: a charge.

    3 definitions and 2 uses: 0 undefined, 1 unused, 0 circular, 0 duplicated.

    """

  expect_output("report", [text], expected, exit_code: 1)
}

test "an exhibit of definitions may have its title below, and a local definition beats it"
    with scenarios {
  text = """
    1.1 You pay the Fee.

    EXHIBIT A - SUPPORT

    1. "Fee" means gold.

    2. We keep the Fee and the Levy.

    """

  exhibit = """
    EXHIBIT B

    DEFINED TERMS

    These words are defined.

    | Term | Meaning |
    |---|---|
    | Fee | the price |
    | Levy | a tax |

    """

  expected = """
    "Fee", defined at a.txt:5, applies in Exhibit A
      a.txt:7: "Fee" in: We keep the Fee and the Levy.

    "Fee", defined at b.txt:9, applies throughout
      a.txt:1: "Fee" in: You pay the Fee.

    "Levy", defined at b.txt:10, applies throughout
      a.txt:7: "Levy" in: We keep the Fee and the Levy.

    """

  expect_output("list", [text, exhibit], expected)
}

test "another title, a numbered heading or a lead-in leaves a schedule's definitions local"
    with scenarios {
  text = """
    1.1 You pay the Fee, the Levy and the Toll.

    Schedule 1 - Service Level Definitions

    Fee: the price.

    Schedule 2

    1. Definitions

    Levy: a tax.

    Schedule 3 - Definitions

    In this Schedule:

    Toll: a charge.

    """

  expected = """
    UNDEFINED

    "Fee" is not defined where it's used
      a.txt:1: "Fee" in: You pay the Fee, the Levy and the Toll.
      The definition at a.txt:5 applies only in Schedule 1.

    "Levy" is not defined where it's used
      a.txt:1: "Levy" in: You pay the Fee, the Levy and the Toll.
      The definition at a.txt:11 applies only in Schedule 2.

    "Toll" is not defined where it's used
      a.txt:1: "Toll" in: … the Fee, the Levy and the Toll.
      The definition at a.txt:17 applies only in Schedule 3.

    UNUSED

    "Fee" applies in Schedule 1, and is never used
      a.txt:5: "Fee" in: Fee: the price.

    "Levy" applies in Schedule 2, and is never used
      a.txt:11: "Levy" in: Levy: a tax.

    "Toll" applies in Schedule 3, and is never used
      a.txt:17: "Toll" in: Toll: a charge.

    3 definitions and 0 uses: 3 undefined, 3 unused, 0 circular, 0 duplicated.

    """

  expect_output("report", [text], expected, exit_code: 1)
}

test "an annex of definitions applies in all of its schedule" with scenarios {
  text = """
    1.1 You pay the Levy.

    Schedule 1 - Support

    1. We keep the Levy.

    Annex A - Glossary

    These words are defined.

    Levy: a tax.

    """

  expected = """
    UNDEFINED

    "Levy" is not defined where it's used
      a.txt:1: "Levy" in: You pay the Levy.
      The definition at a.txt:11 applies only in Schedule 1.

    1 definition and 1 use: 1 undefined, 0 unused, 0 circular, 0 duplicated.

    """

  expect_output("report", [text], expected, exit_code: 1)
}

test "a clause is shown with the parenthesis that its term's pointer leads to" with scenarios {
  text = """
    1. Definitions

    Initial Term: has the meaning given in clause 2.1.

    Start Date: 1 May 2026.

    2. Duration

    2.1 This agreement lasts for three years from the Start Date (Initial Term).

    2.2 We may leave after the Initial Term.

    """

  expected = """
    clause 2.2, at a.txt:11
       11 | 2.2 We may leave after the Initial Term.

    DEFINITIONS

    "Initial Term", defined at a.txt:9, applies throughout
        9 | This agreement lasts for three years from the Start Date (Initial Term)

    "Start Date", defined at a.txt:5, applies throughout
        5 | Start Date: 1 May 2026.

    "Initial Term", defined at a.txt:3, applies throughout
        3 | Initial Term: has the meaning given in clause 2.1.

    It relies on 3 definitions.

    """

  expect_output("show 2.2", [text], expected)
}

test "a pointer finds a term that's alone in a parenthesis, only in the clause that it names"
    with scenarios {
  text = """
    1.1 We sign a document (**Change Order**).

    1.2 You pay the Levy on each Change Order.

    1.3 We keep the tax (Levy).

    Schedule 1 (Definitions and Interpretation)

    These words are defined.

    Change Order: has the meaning given in clause 1.1.

    Levy: has the meaning given in clause 1.2.

    """

  expected = """
    UNDEFINED

    "Levy" points to clause 1.2, which doesn't define it
      a.txt:13: "Levy" in: Levy: has the meaning given in clause …

    3 definitions and 3 uses: 1 undefined, 0 unused, 0 circular, 0 duplicated.

    """

  expect_output("report", [text], expected, exit_code: 1)
}

test "each entry of a bulleted list is read, though none has a stop" with scenarios {
  text = """
    ## Definitions

    - **Fee**: the price
    - **Levy**: a tax
    - Toll - a charge

    ## Payment

    You pay the Fee.

    We pay the Levy and the Toll.

    """

  expected = """
    "Fee", defined at a.txt:3, applies throughout
      a.txt:9: "Fee" in: You pay the Fee.

    "Levy", defined at a.txt:4, applies throughout
      a.txt:11: "Levy" in: We pay the Levy and the Toll.

    "Toll", defined at a.txt:5, applies throughout
      a.txt:11: "Toll" in: We pay the Levy and the Toll.

    """

  expect_output("list", [text], expected)
}

test "only `report --capitals` lists a term that has lost its capitals" with scenarios {
  text = """
    1.1 "Business Day" means a weekday.

    2.1 You pay on a Business Day.

    2.2 We reply within five business days.

    """

  expected = """
    UNCAPITALIZED

    "Business Day", defined at a.txt:1, is written without its capitals
      a.txt:5: "business days" in: We reply within five business days.

    1 definition and 1 use: 0 undefined, 0 unused, 0 circular, 0 duplicated, 1 uncapitalized.

    """

  shown = """
    clause 2.2, at a.txt:5
        5 | 2.2 We reply within five business days.

    It relies on 0 definitions.

    """

  clean = "1 definition and 1 use: 0 undefined, 0 unused, 0 circular, 0 duplicated.\n"
  with_files([("a.txt", text)], () => {
    expect run_command("report --capitals a.txt")
      == CommandResult { exit_code: 1, stdout: expected }
    expect run_command("report a.txt") == CommandResult { stdout: clean }
    expect run_command("show --capitals 2.2 a.txt") == CommandResult { stdout: shown }
    expect run_command("list --capitals a.txt") == run_command("list a.txt")
  })
}

test "slips come last, with one finding for each term in all the files" with scenarios {
  text = """
    1.1 "Business Day" means a weekday.

    1.2 "Event of Default" means a failure to pay.

    2.1 Two events of default end this agreement.

    2.2 You mend an Event of Default in one Business Day.

    """

  schedule = """
    Schedule 1 - Notices

    1. We give one business Day's notice.

    2. You report each event of default.

    """

  expected = """
    UNDEFINED

    "Day's" is not defined
      b.txt:3: "Day's" in: We give one business Day's notice.

    UNCAPITALIZED

    "Event of Default", defined at a.txt:3, is written without its capitals
      a.txt:5: "events of default" in: Two events of default end this agreement.
      b.txt:5: "event of default" in: You report each event of default.

    "Business Day", defined at a.txt:1, is written without its capitals
      b.txt:3: "business Day's" in: We give one business Day's notice.

    2 definitions and 2 uses: 1 undefined, 0 unused, 0 circular, 0 duplicated, 2 uncapitalized.

    """

  expect_output("report --capitals", [text, schedule], expected, exit_code: 1)
}

test "one word, a term's own meaning and a heading have no slips" with scenarios {
  text = """
    1.1 "Applicable Laws" means all applicable laws.

    1.2 "Supplier" means the seller.

    1.3 "Sub-Processor" means a helper.

    ## 2. Keeping to applicable laws

    2.1 Three years make up the initial term (the "Initial Term").

    2.2 The Supplier and each Sub-Processor obey the Applicable Laws in the Initial Term.

    2.3 No other supplier or sub-processor may help.

    """

  expected =
    "4 definitions and 4 uses: 0 undefined, 0 unused, 0 circular, 0 duplicated, 0 uncapitalized.\n"
  expect_output("report --capitals", [text], expected)
}

test "a slip may go over a line break, and is no use of its term" with scenarios {
  text = """
    1. Definitions

    Service Credits: money off the price.

    2. Payment

    2.1 We pay a service
    credit each month.

    """

  expected = """
    UNUSED

    "Service Credits" applies throughout, and is never used
      a.txt:3: "Service Credits" in: Service Credits: money off the price.

    UNCAPITALIZED

    "Service Credits", defined at a.txt:3, is written without its capitals
      a.txt:7: "service credit" in: We pay a service credit each month.

    1 definition and 0 uses: 0 undefined, 1 unused, 0 circular, 0 duplicated, 1 uncapitalized.

    """

  expect_output("report --capitals", [text], expected, exit_code: 1)
}

test "a slip may go over a page break" with scenarios {
  text = """
    1.1 "Help Desk Hours" means daytime.

    2.1 You may call in Help Desk Hours.

    2.2 We answer in help desk

    3
    \u{c}hours only.

    """

  expected = """
    UNCAPITALIZED

    "Help Desk Hours", defined at a.txt:1, is written without its capitals
      a.txt:5: "help desk hours" in: We answer in help desk hours only.

    1 definition and 1 use: 0 undefined, 0 unused, 0 circular, 0 duplicated, 1 uncapitalized.

    """

  expect_output("report --capitals", [text], expected, exit_code: 1)
}

test "a numbered list stays in its clause and its meaning" with scenarios {
  text = """
    We agree as follows:

    1. Terms
    1.1 "Charges" means the Fees and costs.
    1.2 "Fees" means the sum of:
        1. the rent; and
        2. 10% of the Charges.

    2. Pay
    2.1 Pay the Charges.

    3. Tax
    3.1 In this clause, "Rate" means 20 pounds. We pay it in these cases:

    1. A late order.
    2. A lost order.

    3.2 The Rate is due.

    """

  expected = """
    CIRCULAR

    "Charges" and "Fees" depend on each other
      "Charges" relies on "Fees"
        a.txt:4: "Fees" in: "Charges" means the Fees and costs.
      "Fees" relies on "Charges"
        a.txt:7: "Charges" in: 10% of the Charges.

    3 definitions and 4 uses: 0 undefined, 0 unused, 1 circular, 0 duplicated.

    """

  expect_output("report", [text], expected, exit_code: 1)
}

test "an addendum and Schedule A1 each start a schedule" with scenarios {
  text = """
    1.1 "Fee" means 10 pounds.

    Schedule 1 - Support

    1. The Fee is due.

    Data Processing Addendum

    1. In this Addendum, "Fee" means 20 pounds.
    2. The Fee is taxed.

    Schedule A1 - Exit

    1. The Fee is fixed.

    Exhibit B

    Security Addendum

    1. "Fee" means 30 pounds.
    2. The Fee is kept.

    """

  expected = """
    "Fee", defined at a.txt:1, applies throughout
      a.txt:5: "Fee" in: The Fee is due.
      a.txt:14: "Fee" in: The Fee is fixed.

    "Fee", defined at a.txt:9, applies in Data Processing Addendum
      a.txt:10: "Fee" in: The Fee is taxed.

    "Fee", defined at a.txt:20, applies in Exhibit B
      a.txt:21: "Fee" in: The Fee is kept.

    """

  expect_output("list", [text], expected)
}

test "a parenthesis takes in the list after its colon, or the sub-clauses that it sums up"
    with scenarios {
  text = """
    1.1 "Charges" means the Fees and costs.
    1.2 You pay the following (the "Fees"):
    (a) the rent; and
    (b) 10% of the Charges.

    2.1 "Costs" means the Dues and tax.
    2.2 You pay:
    2.2.1 half of the Costs; and
    2.2.2 the rent (together, the "Dues").

    """

  expected = """
    CIRCULAR

    "Charges" and "Fees" depend on each other
      "Charges" relies on "Fees"
        a.txt:1: "Fees" in: "Charges" means the Fees and costs.
      "Fees" relies on "Charges"
        a.txt:4: "Charges" in: 10% of the Charges.

    "Costs" and "Dues" depend on each other
      "Costs" relies on "Dues"
        a.txt:6: "Dues" in: "Costs" means the Dues and tax.
      "Dues" relies on "Costs"
        a.txt:8: "Costs" in: half of the Costs; and

    4 definitions and 4 uses: 0 undefined, 0 unused, 2 circular, 0 duplicated.

    """

  expect_output("report", [text], expected, exit_code: 1)
}

test "a parenthesis may sum up an earlier one" with scenarios {
  text = """
    1.1 "Charges" means the Fees and costs.
    1.2 You pay 10% of the Charges (the "Levy") and the rent (together, the "Fees").

    2.1 Pay the Levy.

    """

  expected = """
    CIRCULAR

    "Charges" and "Fees" depend on each other
      "Charges" relies on "Fees"
        a.txt:1: "Fees" in: "Charges" means the Fees and costs.
      "Fees" relies on "Charges"
        a.txt:2: "Charges" in: You pay 10% of the Charges (the "Levy") and …

    3 definitions and 3 uses: 0 undefined, 0 unused, 1 circular, 0 duplicated.

    """

  expect_output("report", [text], expected, exit_code: 1)
}

test "a price list is ordinary text, and a table of contents isn't" with scenarios {
  text = """
    Contents

    Payment Terms\t1
    Price List\t2

    1.1 "Setup Fee" means the price of starting.
    1.2 "Late Rate" means interest.

    Schedule 1 - Prices

    You pay these prices.

    Setup Fee\t£100

    Exit Fee: £20

    Late Rate - 5%

    """

  expected = """
    UNDEFINED

    "Exit Fee" is not defined
      a.txt:15: "Exit Fee" in: Exit Fee: £20

    2 definitions and 2 uses: 1 undefined, 0 unused, 0 circular, 0 duplicated.

    """

  expect_output("report", [text], expected, exit_code: 1)
}

test "a meaning may be a formula below its colon" with scenarios {
  text = """
    1.1 "Downtime" means time lost.
    1.2 "Uptime" means:

    Uptime = 100% less the share lost

    where that share is the Downtime.

    We watch the Uptime.

    2.1 We report the Uptime.

    """

  expected = """
    clause 2.1, at a.txt:10
       10 | 2.1 We report the Uptime.

    DEFINITIONS

    "Uptime", defined at a.txt:2, applies throughout
        2 | "Uptime" means:
        3 |
        4 | Uptime = 100% less the share lost
        5 |
        6 | where that share is the Downtime.

    "Downtime", defined at a.txt:1, applies throughout
        1 | "Downtime" means time lost.

    It relies on 2 definitions.

    """

  expect_output("show 2.1", [text], expected)
}

test "a meaning goes on over a page break, and & matches and" with scenarios {
  text = """
    1.1 "Support and Maintenance Services" means work.

    1.2 "Fee" means money.

    3
    \u{c}
    It includes the Levy.

    1.3 "Levy" means part of the Fee.

    1.4 "Support" means help.

    2.1 We give the Support & Maintenance Services.

    """

  expected = """
    UNUSED

    "Support" applies throughout, and is never used
      a.txt:11: "Support" in: "Support" means help.

    CIRCULAR

    "Fee" and "Levy" depend on each other
      "Fee" relies on "Levy"
        a.txt:7: "Levy" in: It includes the Levy.
      "Levy" relies on "Fee"
        a.txt:9: "Fee" in: "Levy" means part of the Fee.

    4 definitions and 3 uses: 0 undefined, 1 unused, 1 circular, 0 duplicated.

    """

  expect_output("report", [text], expected, exit_code: 1)
}

test "a schedule of definitions may have its title straight under its label" with scenarios {
  text = """
    1.1 Each Party pays the Fee and the Levy.

    Schedule 1 - Definitions

    2.1 The following definitions apply in this clause.

    3.1 "Party" means one of us.

    Schedule 2
    Definitions:
    (a) "Fee" means money.

    Schedule 3
    Defined terms
    Levy means tax.

    """

  expected = "3 definitions and 3 uses: 0 undefined, 0 unused, 0 circular, 0 duplicated.\n"
  expect_output("report", [text], expected)
}

test "a key that names its formula's result makes no circle" with scenarios {
  text = """
    1.1 "Availability" means the percentage calculated as follows:

    A = (T - D) / T x 100

    where:
    A = Availability
    T = the minutes in the month
    D = Downtime

    1.2 "Downtime" means the minutes that are lost.
    1.3 We keep Availability above 99%.

    """

  expected = "2 definitions and 3 uses: 0 undefined, 0 unused, 0 circular, 0 duplicated.\n"
  expect_output("report", [text], expected)
}

test "a result may be a percentage, or be named in a list or in its formula's sentence"
    with scenarios {
  text = """
    1.1 "Uptime" means:

    Uptime (%) = 100 less the Loss Rate

    1.2 "Loss Rate" means:

    L = M / N

    where:

    (a) L is the Loss Rate for the month;
    (b) M is the minutes that are lost; and
    (c) N is all the minutes.

    1.3 "Error Rate" means E = F / G, where E is the Error Rate, F is the failures and G is the calls.
    1.4 We report the Uptime and the Error Rate.

    """

  expected = "3 definitions and 6 uses: 0 undefined, 0 unused, 0 circular, 0 duplicated.\n"
  expect_output("report", [text], expected)
}

test "a term makes a circle elsewhere in its own key" with scenarios {
  text = """
    1.1 "Availability" means:

    A = 100 - D

    where:

    A is Availability; and

    D is what the Availability falls short by.

    1.2 We keep Availability above 99%.

    """

  expected = """
    CIRCULAR

    "Availability" depends on itself
      "Availability" relies on "Availability"
        a.txt:9: "Availability" in: D is what the Availability falls short by.

    1 definition and 3 uses: 0 undefined, 0 unused, 1 circular, 0 duplicated.

    """

  expect_output("report", [text], expected, exit_code: 1)
}

test "a term that heads a column of its own table makes no circle" with scenarios {
  text = """
    1.1 "Service Credit" means the share below:

    | Uptime | Service Credit |
    |---|---|
    | below 99.9% | 10% |

    1.2 "Exit Fee" means the sum below:

    Year\tExit Fee due
    first\t£200
    second\t£100

    1.3 "Uptime" means the time that we are up.
    1.4 We set each Service Credit against the Exit Fee.

    """

  expected = "3 definitions and 5 uses: 0 undefined, 0 unused, 0 circular, 0 duplicated.\n"
  expect_output("report", [text], expected)
}

test "show follows a meaning's table in a glossary" with scenarios {
  text = """
    1. Definitions
    1.1 "Response Time" means the time below:

    | Priority | Time |
    |---|---|
    | Critical | 1 Business Hour |
    | Minor | 2 Business Days |

    1.2 "Business Hour" means a working hour.
    1.3 "Business Day" means a weekday.

    2. Support
    2.1 We meet the Response Time.

    """

  expected = """
    clause 2.1, at a.txt:13
       13 | 2.1 We meet the Response Time.

    DEFINITIONS

    "Response Time", defined at a.txt:2, applies throughout
        2 | "Response Time" means the time below:
        3 |
        4 | | Priority | Time |
        5 | |---|---|
        6 | | Critical | 1 Business Hour |
        7 | | Minor | 2 Business Days |

    "Business Hour", defined at a.txt:9, applies throughout
        9 | "Business Hour" means a working hour.

    "Business Day", defined at a.txt:10, applies throughout
       10 | "Business Day" means a weekday.

    It relies on 3 definitions.

    """

  expect_output("show 2.1", [text], expected)
}

test "a circle goes through a meaning's table in a glossary" with scenarios {
  text = """
    1. Definitions

    Charges: the Fees and costs.

    "Fees" means the following:

    | Site | Price |
    |---|---|
    | Main | 10% of the Charges |
    | Other | £20 |

    Site: a place of work.

    2. Pay

    2.1 Pay the Charges.

    """

  expected = """
    CIRCULAR

    "Charges" and "Fees" depend on each other
      "Charges" relies on "Fees"
        a.txt:3: "Fees" in: Charges: the Fees and costs.
      "Fees" relies on "Charges"
        a.txt:9: "Charges" in: | Main | 10% of the Charges |

    3 definitions and 4 uses: 0 undefined, 0 unused, 1 circular, 0 duplicated.

    """

  expect_output("report", [text], expected, exit_code: 1)
}

test "rows below a lead-in are still entries" with scenarios {
  text = """
    1. Definitions

    In this agreement:

    | Fee | the price and the Levy |
    | Levy | a tax |

    2. Pay

    2.1 Pay the Fee.

    """

  expected = "2 definitions and 2 uses: 0 undefined, 0 unused, 0 circular, 0 duplicated.\n"
  expect_output("report", [text], expected)
}

test "a capital that merely starts a row or a cell is no term" with scenarios {
  text = """
    1.1 "User" means a person.
    1.2 "Site" means a place.
    1.3 You pay these prices.

    Each User: £10
    Each Site: £100

    1.4 These limits apply.

    Item\tLimit
    Each User\tOne login
    Each Site\tTwo visits
    Training\tNone

    """

  expected = "2 definitions and 4 uses: 0 undefined, 0 unused, 0 circular, 0 duplicated.\n"
  expect_output("report", [text], expected)
}
