// The commands, on statements, parentheses, pointers and extensions.
import server/scenarios { CommandResult, run_command }
import ./machine { expect_output, with_files }

test "unstopped definitions, an extension with no comma, and a term with &nbsp; in it"
    with scenarios {
  text = """
    1.1 In this agreement:
    Charges means the price
    Service Credit means a rebate of the Charges
    Term means one year

    1.2 "Claim" means a demand and "Loss" includes any cost.

    2.1 We pay a Service&nbsp;Credit.

    2.2 We bear each Claim and each Loss.

    2.3 It lasts for the Term.

    """

  expected = """
    "Charges", defined at a.txt:2, applies throughout
      a.txt:3: "Charges" in: Service Credit means a rebate of the Charges

    "Service Credit", defined at a.txt:3, applies throughout
      a.txt:8: "Service&nbsp;Credit" in: We pay a Service&nbsp;Credit.

    "Term", defined at a.txt:4, applies throughout
      a.txt:12: "Term" in: It lasts for the Term.

    "Claim", defined at a.txt:6, applies throughout
      a.txt:10: "Claim" in: We bear each Claim and each Loss.

    "Loss", defined at a.txt:6, applies throughout
      a.txt:10: "Loss" in: We bear each Claim and each Loss.

    """

  expect_output("list", [text], expected)
}

test "a parenthesis names a term straight after a quotation" with scenarios {
  text = """
    1.1 We may disclose papers, whether or not marked "confidential" (collectively, "Confidential Information").

    1.2 You shall guard the Confidential Information.

    """

  expected = "1 definition and 1 use: 0 undefined, 0 unused, 0 circular, 0 duplicated.\n"
  expect_output("report", [text], expected)
}

test "a parenthesis after a quotation stands for the words before it" with scenarios {
  text = """
    1.1 "Affiliate" means a sister company.

    1.2 Papers of an Affiliate that are marked "secret" (the "Secret Papers") stay here.

    2.1 You shall guard the Secret Papers.

    """

  expected = """
    clause 2.1, at a.txt:5
        5 | 2.1 You shall guard the Secret Papers.

    DEFINITIONS

    "Secret Papers", defined at a.txt:3, applies throughout
        3 | Papers of an Affiliate that are marked "secret" (the "Secret Papers")

    "Affiliate", defined at a.txt:1, applies throughout
        1 | "Affiliate" means a sister company.

    It relies on 2 definitions.

    """

  expect_output("show 2.1", [text], expected)
}

test "a quotation that's being defined shares its meaning with its parenthesis" with scenarios {
  text = """
    1.1 "Statement of Work" ("SOW") means an order.

    1.2 We sign each SOW.

    1.3 We sell goods marked "urgent" (the "Rush Goods").

    1.4 Rush Goods ship under a Statement of Work.

    """

  expected = """
    "Statement of Work", defined at a.txt:1, applies throughout
      a.txt:7: "Statement of Work" in: Rush Goods ship under a Statement of Work.

    "SOW", defined at a.txt:1, applies throughout
      a.txt:3: "SOW" in: We sign each SOW.

    "Rush Goods", defined at a.txt:5, applies throughout
      a.txt:7: "Rush Goods" in: Rush Goods ship under a Statement of Work.

    """

  expect_output("list", [text], expected)
}

test "a pointer that leads nowhere, a circle of one and a duplicate" with scenarios {
  text = """
    1. "Fee" has the meaning in clause 2.
    2. "Tax" means Tax.
    3. "Site" means x. Pay Fees and Tax there
    (the "Site") at Sites.
    """

  expected = """
    UNDEFINED

    "Fee" points to clause 2, which doesn't define it
      a:1: "Fee" in: "Fee" has the meaning in clause 2.

    CIRCULAR

    "Tax" depends on itself
      "Tax" relies on "Tax"
        a:2: "Tax" in: "Tax" means Tax.

    DUPLICATED

    "Site" has 2 definitions that apply throughout
      a:3: "Site" in: "Site" means x.
      a:4: "Site" in: … Fees and Tax there (the "Site") at Sites.

    4 definitions and 4 uses: 1 undefined, 0 unused, 1 circular, 1 duplicated.

    """

  with_files([("a", text.replace("\n", "\r\n"))], () => {
    expect run_command("report a") == CommandResult { exit_code: 1, stdout: expected }
  })
}

test "a clause is shown with the parenthesis that its term's pointer leads to" with scenarios {
  text = """
    1. Definitions

    Initial Term: has the meaning given in clause 2.1.

    Start Date: 1 May 2026.

    2. Duration

    2.1 This agreement lasts for three years from the Start Date (Initial Term).

    2.2 We may leave after the Initial Term.

    """

  expected = """
    clause 2.2, at a.txt:11
       11 | 2.2 We may leave after the Initial Term.

    DEFINITIONS

    "Initial Term", defined at a.txt:9, applies throughout
        9 | This agreement lasts for three years from the Start Date (Initial Term)

    "Start Date", defined at a.txt:5, applies throughout
        5 | Start Date: 1 May 2026.

    "Initial Term", defined at a.txt:3, applies throughout
        3 | Initial Term: has the meaning given in clause 2.1.

    It relies on 3 definitions.

    """

  expect_output("show 2.2", [text], expected)
}

test "a pointer finds a term that's alone in a parenthesis, only in the clause that it names"
    with scenarios {
  text = """
    1.1 We sign a document (**Change Order**).

    1.2 You pay the Levy on each Change Order.

    1.3 We keep the tax (Levy).

    Schedule 1 (Definitions and Interpretation)

    These words are defined.

    Change Order: has the meaning given in clause 1.1.

    Levy: has the meaning given in clause 1.2.

    """

  expected = """
    UNDEFINED

    "Levy" points to clause 1.2, which doesn't define it
      a.txt:13: "Levy" in: Levy: has the meaning given in clause …

    3 definitions and 3 uses: 1 undefined, 0 unused, 0 circular, 0 duplicated.

    """

  expect_output("report", [text], expected, exit_code: 1)
}

test "a clause is shown with each undefined term and broken pointer in what's printed"
    with scenarios {
  text = """
    1.1 "Fee" has the meaning given in clause 9.

    1.2 "Levy" means tax. Nobody pays the Toll.

    2.1 You pay the Fee and the Levy. "Duty" has the meaning given in clause 8.

    """

  expected = """
    clause 2.1, at a.txt:5
        5 | 2.1 You pay the Fee and the Levy. "Duty" has the meaning given in clause 8.

    DEFINITIONS

    "Fee", defined at a.txt:1, applies throughout
        1 | "Fee" has the meaning given in clause 9.

    "Levy", defined at a.txt:3, applies throughout
        3 | "Levy" means tax. Nobody pays the Toll.

    UNDEFINED

    "Toll" is not defined
      a.txt:3: "Toll" in: Nobody pays the Toll.

    "Fee" points to clause 9, which isn't in these files
      a.txt:1: "Fee" in: "Fee" has the meaning given in clause …

    "Duty" points to clause 8, which isn't in these files
      a.txt:5: "Duty" in: "Duty" has the meaning given in clause …

    It relies on 2 definitions.

    """

  expect_output("show 2.1", [text], expected)
}

test "an extension is shown with the definition that it adds to" with scenarios {
  text = """
    1.1 "Fee" means money.

    1.2 "Fee" includes tax.

    2.1 You pay the Fee.

    """

  expected = """
    clause 1.2, at a.txt:3
        3 | 1.2 "Fee" includes tax.

    DEFINITIONS

    "Fee", defined at a.txt:1, applies throughout
        1 | "Fee" means money.

    "Fee", defined at a.txt:3, applies throughout
        3 | "Fee" includes tax.

    It relies on 2 definitions.

    """

  expect_output("show 1.2", [text], expected)
}

test "an extension in the plural is shown with the singular that it adds to" with scenarios {
  text = """
    1.1 "Fee" means money.

    1.2 "Fees" include tax.

    2.1 You pay the Fees.

    """

  expected = """
    clause 2.1, at a.txt:5
        5 | 2.1 You pay the Fees.

    DEFINITIONS

    "Fee", defined at a.txt:1, applies throughout
        1 | "Fee" means money.

    "Fees", defined at a.txt:3, applies throughout
        3 | "Fees" include tax.

    It relies on 2 definitions.

    """

  expect_output("show 2.1", [text], expected)
}

test "remarks, an extension, a pointer and an Act are each read for what they are" with scenarios {
  text = """
    1.1 "Control" means power, and Controls shall be construed accordingly.

    1.2 "Process" means to store.

    3

    \u{c}"Processed" has a correlative meaning.

    1.3 "Fee" means money.

    1.4 "Fee" includes late Fees.

    1.5 "Levy" bears the meaning given in clause 2.

    2.1 All files under our Control are Processed here.

    2.2 Any Prohibited Act doubles the Levy.

    """

  expected = """
    UNDEFINED

    "Prohibited Act" is not defined
      a.txt:17: "Prohibited Act" in: Any Prohibited Act doubles the Levy.

    "Levy" points to clause 2, which doesn't define it
      a.txt:13: "Levy" in: "Levy" bears the meaning given in clause …

    UNUSED

    "Fee" applies throughout, and is never used
      a.txt:9: "Fee" in: "Fee" means money.

    5 definitions and 4 uses: 2 undefined, 1 unused, 0 circular, 0 duplicated.

    """

  expect_output("report", [text], expected, exit_code: 1)
}
