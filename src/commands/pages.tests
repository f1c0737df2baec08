// The commands, on text that has page breaks.
import server/scenarios
import ./machine { expect_output }

test "a term goes on over a page break" with scenarios {
  text = """
    1.1 "Service" means hosting.

    1.2 "Service Credit" means a rebate.

    2.1 We shall pay you a Service

    Page 3 of 12

    \u{c}Credit at once.

    2.2 The Service goes on.

    """

  expected = """
    "Service", defined at a.txt:1, applies throughout
      a.txt:11: "Service" in: The Service goes on.

    "Service Credit", defined at a.txt:3, applies throughout
      a.txt:5: "Service Credit" in: We shall pay you a Service Credit at once.

    """

  expect_output("list", [text], expected)
}

test "a finding shows a page break as a space, and a schedule starts at the top of a page"
    with scenarios {
  text = """
    1.1 "Fee" means money.

    1.2 You shall pay the Fee and the Late

    - 4 -

    \u{c}Charge on time.

    Signed for the bank

    5

    \u{c}SCHEDULE 1

    1. "Fee" means gold.

    """

  expected = """
    UNDEFINED

    "Late Charge" is not defined
      a.txt:3: "Late Charge" in: You shall pay the Fee and the Late Charge on time.

    UNUSED

    "Fee" applies in Schedule 1, and is never used
      a.txt:15: "Fee" in: "Fee" means gold.

    2 definitions and 1 use: 1 undefined, 1 unused, 0 circular, 0 duplicated.

    """

  expect_output("report", [text], expected, exit_code: 1)
}

test "a clause is shown without its form feeds" with scenarios {
  text = """
    1.1 "Fee" means money.

    2.1 You shall pay the

    4

    \u{c}Fee now, and\u{c}not later.

    """

  expected = """
    clause 2.1, at a.txt:3
        3 | 2.1 You shall pay the
        4 |
        5 | 4
        6 |
        7 | Fee now, and not later.

    DEFINITIONS

    "Fee", defined at a.txt:1, applies throughout
        1 | "Fee" means money.

    It relies on 1 definition.

    """

  expect_output("show 2.1", [text], expected)
}

test "a meaning goes on over a page break, and & matches and" with scenarios {
  text = """
    1.1 "Support and Maintenance Services" means work.

    1.2 "Fee" means money.

    3
    \u{c}
    It includes the Levy.

    1.3 "Levy" means part of the Fee.

    1.4 "Support" means help.

    2.1 We give the Support & Maintenance Services.

    """

  expected = """
    UNUSED

    "Support" applies throughout, and is never used
      a.txt:11: "Support" in: "Support" means help.

    CIRCULAR

    "Fee" and "Levy" depend on each other
      "Fee" relies on "Levy"
        a.txt:7: "Levy" in: It includes the Levy.
      "Levy" relies on "Fee"
        a.txt:9: "Fee" in: "Levy" means part of the Fee.

    4 definitions and 3 uses: 0 undefined, 1 unused, 1 circular, 0 duplicated.

    """

  expect_output("report", [text], expected, exit_code: 1)
}
