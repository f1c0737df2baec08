// The commands, on the remarks that give a term's other forms.
import server/scenarios
import ./machine { expect_output }

test "words that are construed accordingly make no circle, and aren't undefined" with scenarios {
  text = """
    1.1 "Control" means the power to direct a company, and "Controls" and "Controlled" shall be construed accordingly.

    1.2 A company that is Controlled by a bank must say who has Control.

    """

  expected = "1 definition and 2 uses: 0 undefined, 0 unused, 0 circular, 0 duplicated.\n"
  expect_output("report", [text], expected)
}

test "words that are construed accordingly aren't definitions, even at the start of a line"
    with scenarios {
  text = """
    1.1 "Control" means the power to direct a company, and
    "Controls" and "Controlled" shall be construed accordingly.

    1.2 It is Controlled by whoever Controls it.

    """

  expected = """
    "Control", defined at a.txt:1, applies throughout
      a.txt:4: "Controlled" in: It is Controlled by whoever Controls it.
      a.txt:4: "Controls" in: It is Controlled by whoever Controls it.

    """

  expect_output("list", [text], expected)
}

test "the other forms of a term have its scope" with scenarios {
  text = """
    1.1 Nothing is Processed abroad.

    SCHEDULE 1

    1. "Process" means to store or read (and "Processing" and "Processed" shall be interpreted accordingly).

    2. All files are Processed here.

    """

  expected = """
    UNDEFINED

    "Processed" is not defined where it's used
      a.txt:1: "Processed" in: Nothing is Processed abroad.
      The definition at a.txt:5 applies only in Schedule 1.

    1 definition and 1 use: 1 undefined, 0 unused, 0 circular, 0 duplicated.

    """

  expect_output("report", [text], expected, exit_code: 1)
}

test "a remark may be a sentence of its own" with scenarios {
  text = """
    1.1 Nothing is Processed abroad.

    SCHEDULE 1

    1. "Process" means to store or read. "Processing" and "Processed" have meanings correlative thereto.

    2. All files are Processed here.

    """

  expected = """
    UNDEFINED

    "Processed" is not defined where it's used
      a.txt:1: "Processed" in: Nothing is Processed abroad.
      The definition at a.txt:5 applies only in Schedule 1.

    1 definition and 1 use: 1 undefined, 0 unused, 0 circular, 0 duplicated.

    """

  expect_output("report", [text], expected, exit_code: 1)
}

test "a parenthesis before the verb may give a term's other forms" with scenarios {
  text = """
    1.1 The term "Control" (including the terms "Controlled by" and "under common Control with") means the power to direct a company.

    1.2 No bank has Control.

    1.3 It is Controlled by us.

    1.4 It is under common Control with us.

    """

  expected = """
    "Control", defined at a.txt:1, applies throughout
      a.txt:3: "Control" in: No bank has Control.
      a.txt:5: "Controlled by" in: It is Controlled by us.
      a.txt:7: "under common Control with" in: It is under common Control with us.

    """

  expect_output("list", [text], expected)
}

test "forms with correlative meanings make their term used" with scenarios {
  text = """
    1.1 "Control" (including, with correlative meanings, the terms "Controlling" and "Controlled") means the power to direct a company.

    1.2 "Process" means to store or read, and "Processing" and "Processed" have correlative meanings.

    2.1 It is Controlled by us, and its files are Processed here.

    """

  expected = "2 definitions and 2 uses: 0 undefined, 0 unused, 0 circular, 0 duplicated.\n"
  expect_output("report", [text], expected)
}
