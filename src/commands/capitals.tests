// The commands, on terms that have lost their capitals.
import server/scenarios { CommandResult, run_command }
import ./machine { expect_output, with_files }

test "only `report --capitals` lists a term that has lost its capitals" with scenarios {
  text = """
    1.1 "Business Day" means a weekday.

    2.1 You pay on a Business Day.

    2.2 We reply within five business days.

    """

  expected = """
    UNCAPITALIZED

    "Business Day", defined at a.txt:1, is written without its capitals
      a.txt:5: "business days" in: We reply within five business days.

    1 definition and 1 use: 0 undefined, 0 unused, 0 circular, 0 duplicated, 1 uncapitalized.

    """

  shown = """
    clause 2.2, at a.txt:5
        5 | 2.2 We reply within five business days.

    It relies on 0 definitions.

    """

  clean = "1 definition and 1 use: 0 undefined, 0 unused, 0 circular, 0 duplicated.\n"
  with_files([("a.txt", text)], () => {
    expect run_command("report --capitals a.txt")
      == CommandResult { exit_code: 1, stdout: expected }
    expect run_command("report a.txt") == CommandResult { stdout: clean }
    expect run_command("show --capitals 2.2 a.txt") == CommandResult { stdout: shown }
    expect run_command("list --capitals a.txt") == run_command("list a.txt")
  })
}

test "slips come last, with one finding for each term in all the files" with scenarios {
  text = """
    1.1 "Business Day" means a weekday.

    1.2 "Event of Default" means a failure to pay.

    2.1 Two events of default end this agreement.

    2.2 You mend an Event of Default in one Business Day.

    """

  schedule = """
    Schedule 1 - Notices

    1. We give one business Day's notice.

    2. You report each event of default.

    """

  expected = """
    UNDEFINED

    "Day's" is not defined
      b.txt:3: "Day's" in: We give one business Day's notice.

    UNCAPITALIZED

    "Event of Default", defined at a.txt:3, is written without its capitals
      a.txt:5: "events of default" in: Two events of default end this agreement.
      b.txt:5: "event of default" in: You report each event of default.

    "Business Day", defined at a.txt:1, is written without its capitals
      b.txt:3: "business Day's" in: We give one business Day's notice.

    2 definitions and 2 uses: 1 undefined, 0 unused, 0 circular, 0 duplicated, 2 uncapitalized.

    """

  expect_output("report --capitals", [text, schedule], expected, exit_code: 1)
}

test "one word, a term's own meaning and a heading have no slips" with scenarios {
  text = """
    1.1 "Applicable Laws" means all applicable laws.

    1.2 "Supplier" means the seller.

    1.3 "Sub-Processor" means a helper.

    ## 2. Keeping to applicable laws

    2.1 Three years make up the initial term (the "Initial Term").

    2.2 The Supplier and each Sub-Processor obey the Applicable Laws in the Initial Term.

    2.3 No other supplier or sub-processor may help.

    """

  expected =
    "4 definitions and 4 uses: 0 undefined, 0 unused, 0 circular, 0 duplicated, 0 uncapitalized.\n"
  expect_output("report --capitals", [text], expected)
}

test "a slip may go over a line break, and is no use of its term" with scenarios {
  text = """
    1. Definitions

    Service Credits: money off the price.

    2. Payment

    2.1 We pay a service
    credit each month.

    """

  expected = """
    UNUSED

    "Service Credits" applies throughout, and is never used
      a.txt:3: "Service Credits" in: Service Credits: money off the price.

    UNCAPITALIZED

    "Service Credits", defined at a.txt:3, is written without its capitals
      a.txt:7: "service credit" in: We pay a service credit each month.

    1 definition and 0 uses: 0 undefined, 1 unused, 0 circular, 0 duplicated, 1 uncapitalized.

    """

  expect_output("report --capitals", [text], expected, exit_code: 1)
}

test "a slip may go over a page break" with scenarios {
  text = """
    1.1 "Help Desk Hours" means daytime.

    2.1 You may call in Help Desk Hours.

    2.2 We answer in help desk

    3
    \u{c}hours only.

    """

  expected = """
    UNCAPITALIZED

    "Help Desk Hours", defined at a.txt:1, is written without its capitals
      a.txt:5: "help desk hours" in: We answer in help desk hours only.

    1 definition and 1 use: 0 undefined, 0 unused, 0 circular, 0 duplicated, 1 uncapitalized.

    """

  expect_output("report --capitals", [text], expected, exit_code: 1)
}
