// The commands, on schedules, annexes and lead-ins, which say where a definition applies.
import server/scenarios
import ./machine { expect_output }

test "a lead-in limits the definitions in the next sub-clause" with scenarios {
  text = """
    1.1 You pay the Fee.

    2.1 The following definitions apply in this clause.

    2.2 "Fee" means money.

    2.3 We keep the Fee and the Levy.

    3.1 "Levy" means tax.

    """

  expected = """
    UNDEFINED

    "Fee" is not defined where it's used
      a.txt:1: "Fee" in: You pay the Fee.
      The definition at a.txt:5 applies only in clause 2.

    2 definitions and 2 uses: 1 undefined, 0 unused, 0 circular, 0 duplicated.

    """

  expect_output("report", [text], expected, exit_code: 1)
}

test "THE SCHEDULE keeps its definitions to itself" with scenarios {
  text = """
    1.1 "Fee" means money.

    2.1 You pay the Fee and the Levy.

    THE SCHEDULE

    1. In this Schedule, "Levy" means tax.

    2. "Fee" means gold.

    3. We keep the Fee and the Levy.

    """

  expected = """
    UNDEFINED

    "Levy" is not defined where it's used
      a.txt:3: "Levy" in: You pay the Fee and the Levy.
      The definition at a.txt:7 applies only in the Schedule.

    3 definitions and 3 uses: 1 undefined, 0 unused, 0 circular, 0 duplicated.

    """

  expect_output("report", [text], expected, exit_code: 1)
}

test "an annex has its schedule's meanings, wherever it is" with scenarios {
  text = """
    1.1 "Fee" means money.

    2.1 You pay the Fee.

    SCHEDULE 1

    1. "Fee" means gold.

    SCHEDULE 2

    1. "Fee" means tin.

    2. We weigh the Fee.

    Annex A to Schedule 1

    1. We keep the Fee.

    """

  annex = """
    Annex B to Schedule 1

    1. We bank the Fee.

    """

  expected = """
    "Fee", defined at a.txt:1, applies throughout
      a.txt:3: "Fee" in: You pay the Fee.

    "Fee", defined at a.txt:7, applies in Schedule 1
      a.txt:17: "Fee" in: We keep the Fee.
      b.txt:3: "Fee" in: We bank the Fee.

    "Fee", defined at a.txt:11, applies in Schedule 2
      a.txt:13: "Fee" in: We weigh the Fee.

    """

  expect_output("list", [text, annex], expected)
}

test "an addendum and Schedule A1 each start a schedule" with scenarios {
  text = """
    1.1 "Fee" means 10 pounds.

    Schedule 1 - Support

    1. The Fee is due.

    Data Processing Addendum

    1. In this Addendum, "Fee" means 20 pounds.
    2. The Fee is taxed.

    Schedule A1 - Exit

    1. The Fee is fixed.

    Exhibit B

    Security Addendum

    1. "Fee" means 30 pounds.
    2. The Fee is kept.

    """

  expected = """
    "Fee", defined at a.txt:1, applies throughout
      a.txt:5: "Fee" in: The Fee is due.
      a.txt:14: "Fee" in: The Fee is fixed.

    "Fee", defined at a.txt:9, applies in Data Processing Addendum
      a.txt:10: "Fee" in: The Fee is taxed.

    "Fee", defined at a.txt:20, applies in Exhibit B
      a.txt:21: "Fee" in: The Fee is kept.

    """

  expect_output("list", [text], expected)
}

test "a schedule of definitions applies throughout" with scenarios {
  text = """
    1.1 Capitalised terms have the meanings given in Schedule 1.

    2.1 You pay the Fee and the Levy.

    Schedule 1 - Definitions

    These words are defined.

    Fee: the price.

    "Levy" means a tax.

    Toll: a charge.

    """

  expected = """
    UNUSED

    "Toll" applies throughout, and is never used
      a.txt:13: "Toll" in: Toll: a charge.

    3 definitions and 2 uses: 0 undefined, 1 unused, 0 circular, 0 duplicated.

    """

  expect_output("report", [text], expected, exit_code: 1)
}

test "an exhibit of definitions may have its title below, and a local definition beats it"
    with scenarios {
  text = """
    1.1 You pay the Fee.

    EXHIBIT A - SUPPORT

    1. "Fee" means gold.

    2. We keep the Fee and the Levy.

    """

  exhibit = """
    EXHIBIT B

    DEFINED TERMS

    These words are defined.

    | Term | Meaning |
    |---|---|
    | Fee | the price |
    | Levy | a tax |

    """

  expected = """
    "Fee", defined at a.txt:5, applies in Exhibit A
      a.txt:7: "Fee" in: We keep the Fee and the Levy.

    "Fee", defined at b.txt:9, applies throughout
      a.txt:1: "Fee" in: You pay the Fee.

    "Levy", defined at b.txt:10, applies throughout
      a.txt:7: "Levy" in: We keep the Fee and the Levy.

    """

  expect_output("list", [text, exhibit], expected)
}

test "a schedule of definitions may have its title straight under its label" with scenarios {
  text = """
    1.1 Each Party pays the Fee and the Levy.

    Schedule 1 - Definitions

    2.1 The following definitions apply in this clause.

    3.1 "Party" means one of us.

    Schedule 2
    Definitions:
    (a) "Fee" means money.

    Schedule 3
    Defined terms
    Levy means tax.

    """

  expected = "3 definitions and 3 uses: 0 undefined, 0 unused, 0 circular, 0 duplicated.\n"
  expect_output("report", [text], expected)
}

test "another title, a numbered heading or a lead-in leaves a schedule's definitions local"
    with scenarios {
  text = """
    1.1 You pay the Fee, the Levy and the Toll.

    Schedule 1 - Service Level Definitions

    Fee: the price.

    Schedule 2

    1. Definitions

    Levy: a tax.

    Schedule 3 - Definitions

    In this Schedule:

    Toll: a charge.

    """

  expected = """
    UNDEFINED

    "Fee" is not defined where it's used
      a.txt:1: "Fee" in: You pay the Fee, the Levy and the Toll.
      The definition at a.txt:5 applies only in Schedule 1.

    "Levy" is not defined where it's used
      a.txt:1: "Levy" in: You pay the Fee, the Levy and the Toll.
      The definition at a.txt:11 applies only in Schedule 2.

    "Toll" is not defined where it's used
      a.txt:1: "Toll" in: … the Fee, the Levy and the Toll.
      The definition at a.txt:17 applies only in Schedule 3.

    UNUSED

    "Fee" applies in Schedule 1, and is never used
      a.txt:5: "Fee" in: Fee: the price.

    "Levy" applies in Schedule 2, and is never used
      a.txt:11: "Levy" in: Levy: a tax.

    "Toll" applies in Schedule 3, and is never used
      a.txt:17: "Toll" in: Toll: a charge.

    3 definitions and 0 uses: 3 undefined, 3 unused, 0 circular, 0 duplicated.

    """

  expect_output("report", [text], expected, exit_code: 1)
}

test "an annex of definitions applies in all of its schedule" with scenarios {
  text = """
    1.1 You pay the Levy.

    Schedule 1 - Support

    1. We keep the Levy.

    Annex A - Glossary

    These words are defined.

    Levy: a tax.

    """

  expected = """
    UNDEFINED

    "Levy" is not defined where it's used
      a.txt:1: "Levy" in: You pay the Levy.
      The definition at a.txt:11 applies only in Schedule 1.

    1 definition and 1 use: 1 undefined, 0 unused, 0 circular, 0 duplicated.

    """

  expect_output("report", [text], expected, exit_code: 1)
}

test "a schedule's definition may build on the agreement's" with scenarios {
  text = """
    1.1 "Services" means hosting.
    1.2 We supply the Services.

    """

  schedule = """
    1. "Services" means the Services and training.
    2. You pay for the Services.

    """

  expected = """
    "Services", defined at a.txt:1, applies throughout
      a.txt:2: "Services" in: We supply the Services.
      b.txt:1: "Services" in: "Services" means the Services and training.

    "Services", defined at b.txt:1, applies in b.txt
      b.txt:2: "Services" in: You pay for the Services.

    """

  expect_output("list", [text, schedule], expected)
}
