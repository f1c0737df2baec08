// The commands, on uses and undefined terms.
import server/scenarios { CommandResult, run_command }
import ./machine { expect_output, with_files }

test "the list links each use to its definition" with scenarios {
  expected = """
    "Fee", defined at a:1, applies throughout
      a:2: "Fees" in: Pay the Fees.

    "Tax", defined at a:3, applies throughout

    "Fee", defined at b:2, applies in Annex A
      b:3: "Fee's" in: The Fee's size is fixed.

    """

  files: [(Str, [u8])] = [
    ("a", "\"Fee\" means x.\nPay the Fees.\n\"Tax\" means y."),
    ("b", "Annex A\n\"Fee\" means z.\nThe Fee's size is fixed."),
  ]

  with_files(files, () => {
    expect run_command("list a b") == CommandResult { stdout: expected }
  })
}

test "a missing numbered term is reported whole" with scenarios {
  text = """
    1.1 "Incident" means a fault.

    1.2 "Priority 1 Incident" means a total loss.

    2.1 We fix each Priority 1 Incident at once.

    2.2 We fix each Priority 2 Incident in a day.

    2.3 Priority 2 Incidents are logged.

    2.4 We may ignore Priority 3 Incidents.

    """

  expected = """
    UNDEFINED

    "Priority 2 Incident" is not defined
      a.txt:7: "Priority 2 Incident" in: We fix each Priority 2 Incident in a day.
      a.txt:9: "Priority 2 Incidents" in: Priority 2 Incidents are logged.

    "Priority 3 Incidents" is not defined
      a.txt:11: "Priority 3 Incidents" in: We may ignore Priority 3 Incidents.

    UNUSED

    "Incident" applies throughout, and is never used
      a.txt:1: "Incident" in: "Incident" means a fault.

    2 definitions and 1 use: 2 undefined, 1 unused, 0 circular, 0 duplicated.

    """

  expect_output("report", [text], expected, exit_code: 1)
}

test "a term is noticed after a name, and in lower case before its definition" with scenarios {
  text = """
    1.1 You pay the January Fees on each business day.

    1.2 We pay the London Levy.

    2.1 "Fee" means money.

    2.2 "business day" means a weekday.

    """

  expected = """
    UNDEFINED

    "Levy" is not defined
      a.txt:3: "Levy" in: We pay the London Levy.

    2 definitions and 2 uses: 1 undefined, 0 unused, 0 circular, 0 duplicated.

    """

  expect_output("report", [text], expected, exit_code: 1)
}
