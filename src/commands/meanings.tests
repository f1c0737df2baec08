// The commands, on how far a meaning goes, and the circles that it makes.
import server/scenarios
import ./machine { expect_output }

test "a meaning may speak of its own term without being circular" with scenarios {
  text = """
    1.1 "Agreement" means this Agreement and its schedules.

    1.2 "Confidential Information" means secret papers, but Confidential Information does not include public papers.

    1.3 "Software" means any update to the Software.

    2.1 This Agreement covers the Software and the Confidential Information.

    """

  expected = """
    CIRCULAR

    "Software" depends on itself
      "Software" relies on "Software"
        a.txt:5: "Software" in: "Software" means any update to the Software.

    3 definitions and 6 uses: 0 undefined, 0 unused, 1 circular, 0 duplicated.

    """

  expect_output("report", [text], expected, exit_code: 1)
}

test "a numbered list stays in its clause and its meaning" with scenarios {
  text = """
    We agree as follows:

    1. Terms
    1.1 "Charges" means the Fees and costs.
    1.2 "Fees" means the sum of:
        1. the rent; and
        2. 10% of the Charges.

    2. Pay
    2.1 Pay the Charges.

    3. Tax
    3.1 In this clause, "Rate" means 20 pounds. We pay it in these cases:

    1. A late order.
    2. A lost order.

    3.2 The Rate is due.

    """

  expected = """
    CIRCULAR

    "Charges" and "Fees" depend on each other
      "Charges" relies on "Fees"
        a.txt:4: "Fees" in: "Charges" means the Fees and costs.
      "Fees" relies on "Charges"
        a.txt:7: "Charges" in: 10% of the Charges.

    3 definitions and 4 uses: 0 undefined, 0 unused, 1 circular, 0 duplicated.

    """

  expect_output("report", [text], expected, exit_code: 1)
}

test "a parenthesis takes in the list after its colon, or the sub-clauses that it sums up"
    with scenarios {
  text = """
    1.1 "Charges" means the Fees and costs.
    1.2 You pay the following (the "Fees"):
    (a) the rent; and
    (b) 10% of the Charges.

    2.1 "Costs" means the Dues and tax.
    2.2 You pay:
    2.2.1 half of the Costs; and
    2.2.2 the rent (together, the "Dues").

    """

  expected = """
    CIRCULAR

    "Charges" and "Fees" depend on each other
      "Charges" relies on "Fees"
        a.txt:1: "Fees" in: "Charges" means the Fees and costs.
      "Fees" relies on "Charges"
        a.txt:4: "Charges" in: 10% of the Charges.

    "Costs" and "Dues" depend on each other
      "Costs" relies on "Dues"
        a.txt:6: "Dues" in: "Costs" means the Dues and tax.
      "Dues" relies on "Costs"
        a.txt:8: "Costs" in: half of the Costs; and

    4 definitions and 4 uses: 0 undefined, 0 unused, 2 circular, 0 duplicated.

    """

  expect_output("report", [text], expected, exit_code: 1)
}

test "a parenthesis may sum up an earlier one" with scenarios {
  text = """
    1.1 "Charges" means the Fees and costs.
    1.2 You pay 10% of the Charges (the "Levy") and the rent (together, the "Fees").

    2.1 Pay the Levy.

    """

  expected = """
    CIRCULAR

    "Charges" and "Fees" depend on each other
      "Charges" relies on "Fees"
        a.txt:1: "Fees" in: "Charges" means the Fees and costs.
      "Fees" relies on "Charges"
        a.txt:2: "Charges" in: You pay 10% of the Charges (the "Levy") and …

    3 definitions and 3 uses: 0 undefined, 0 unused, 1 circular, 0 duplicated.

    """

  expect_output("report", [text], expected, exit_code: 1)
}

test "a meaning may be a formula below its colon" with scenarios {
  text = """
    1.1 "Downtime" means time lost.
    1.2 "Uptime" means:

    Uptime = 100% less the share lost

    where that share is the Downtime.

    We watch the Uptime.

    2.1 We report the Uptime.

    """

  expected = """
    clause 2.1, at a.txt:10
       10 | 2.1 We report the Uptime.

    DEFINITIONS

    "Uptime", defined at a.txt:2, applies throughout
        2 | "Uptime" means:
        3 |
        4 | Uptime = 100% less the share lost
        5 |
        6 | where that share is the Downtime.

    "Downtime", defined at a.txt:1, applies throughout
        1 | "Downtime" means time lost.

    It relies on 2 definitions.

    """

  expect_output("show 2.1", [text], expected)
}

test "a key that names its formula's result makes no circle" with scenarios {
  text = """
    1.1 "Availability" means the percentage calculated as follows:

    A = (T - D) / T x 100

    where:
    A = Availability
    T = the minutes in the month
    D = Downtime

    1.2 "Downtime" means the minutes that are lost.
    1.3 We keep Availability above 99%.

    """

  expected = "2 definitions and 3 uses: 0 undefined, 0 unused, 0 circular, 0 duplicated.\n"
  expect_output("report", [text], expected)
}

test "a result may be a percentage, or be named in a list or in its formula's sentence"
    with scenarios {
  text = """
    1.1 "Uptime" means:

    Uptime (%) = 100 less the Loss Rate

    1.2 "Loss Rate" means:

    L = M / N

    where:

    (a) L is the Loss Rate for the month;
    (b) M is the minutes that are lost; and
    (c) N is all the minutes.

    1.3 "Error Rate" means E = F / G, where E is the Error Rate, F is the failures and G is the calls.
    1.4 We report the Uptime and the Error Rate.

    """

  expected = "3 definitions and 6 uses: 0 undefined, 0 unused, 0 circular, 0 duplicated.\n"
  expect_output("report", [text], expected)
}

test "a term makes a circle elsewhere in its own key" with scenarios {
  text = """
    1.1 "Availability" means:

    A = 100 - D

    where:

    A is Availability; and

    D is what the Availability falls short by.

    1.2 We keep Availability above 99%.

    """

  expected = """
    CIRCULAR

    "Availability" depends on itself
      "Availability" relies on "Availability"
        a.txt:9: "Availability" in: D is what the Availability falls short by.

    1 definition and 3 uses: 0 undefined, 0 unused, 1 circular, 0 duplicated.

    """

  expect_output("report", [text], expected, exit_code: 1)
}

test "a clause that's named by its line is shown with the circle that it relies on" with scenarios {
  text = """
    1.1 "Fee" means half the Levy.
    1.2 "Levy" means twice the Fee.
    2.1 Pay the Fee.

    """

  expected = """
    clause 2.1, at a.txt:3
        3 | 2.1 Pay the Fee.

    DEFINITIONS

    "Fee", defined at a.txt:1, applies throughout
        1 | "Fee" means half the Levy.

    "Levy", defined at a.txt:2, applies throughout
        2 | "Levy" means twice the Fee.

    CIRCULAR

    "Fee" and "Levy" depend on each other
      "Fee" relies on "Levy"
        a.txt:1: "Levy" in: "Fee" means half the Levy.
      "Levy" relies on "Fee"
        a.txt:2: "Fee" in: "Levy" means twice the Fee.

    It relies on 2 definitions.

    """

  expect_output("show a.txt:3", [text], expected)
}
