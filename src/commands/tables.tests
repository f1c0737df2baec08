// The commands, on tables and price lists.
import server/scenarios
import ./machine { expect_output }

test "a price list is ordinary text, and a table of contents isn't" with scenarios {
  text = """
    Contents

    Payment Terms\t1
    Price List\t2

    1.1 "Setup Fee" means the price of starting.
    1.2 "Late Rate" means interest.

    Schedule 1 - Prices

    You pay these prices.

    Setup Fee\t£100

    Exit Fee: £20

    Late Rate - 5%

    """

  expected = """
    UNDEFINED

    "Exit Fee" is not defined
      a.txt:15: "Exit Fee" in: Exit Fee: £20

    2 definitions and 2 uses: 1 undefined, 0 unused, 0 circular, 0 duplicated.

    """

  expect_output("report", [text], expected, exit_code: 1)
}

test "a capital that merely starts a row or a cell is no term" with scenarios {
  text = """
    1.1 "User" means a person.
    1.2 "Site" means a place.
    1.3 You pay these prices.

    Each User: £10
    Each Site: £100

    1.4 These limits apply.

    Item\tLimit
    Each User\tOne login
    Each Site\tTwo visits
    Training\tNone

    """

  expected = "2 definitions and 4 uses: 0 undefined, 0 unused, 0 circular, 0 duplicated.\n"
  expect_output("report", [text], expected)
}

test "a term that heads a column of its own table makes no circle" with scenarios {
  text = """
    1.1 "Service Credit" means the share below:

    | Uptime | Service Credit |
    |---|---|
    | below 99.9% | 10% |

    1.2 "Exit Fee" means the sum below:

    Year\tExit Fee due
    first\t£200
    second\t£100

    1.3 "Uptime" means the time that we are up.
    1.4 We set each Service Credit against the Exit Fee.

    """

  expected = "3 definitions and 5 uses: 0 undefined, 0 unused, 0 circular, 0 duplicated.\n"
  expect_output("report", [text], expected)
}

test "show follows a meaning's table in a glossary" with scenarios {
  text = """
    1. Definitions
    1.1 "Response Time" means the time below:

    | Priority | Time |
    |---|---|
    | Critical | 1 Business Hour |
    | Minor | 2 Business Days |

    1.2 "Business Hour" means a working hour.
    1.3 "Business Day" means a weekday.

    2. Support
    2.1 We meet the Response Time.

    """

  expected = """
    clause 2.1, at a.txt:13
       13 | 2.1 We meet the Response Time.

    DEFINITIONS

    "Response Time", defined at a.txt:2, applies throughout
        2 | "Response Time" means the time below:
        3 |
        4 | | Priority | Time |
        5 | |---|---|
        6 | | Critical | 1 Business Hour |
        7 | | Minor | 2 Business Days |

    "Business Hour", defined at a.txt:9, applies throughout
        9 | "Business Hour" means a working hour.

    "Business Day", defined at a.txt:10, applies throughout
       10 | "Business Day" means a weekday.

    It relies on 3 definitions.

    """

  expect_output("show 2.1", [text], expected)
}

test "a circle goes through a meaning's table in a glossary" with scenarios {
  text = """
    1. Definitions

    Charges: the Fees and costs.

    "Fees" means the following:

    | Site | Price |
    |---|---|
    | Main | 10% of the Charges |
    | Other | £20 |

    Site: a place of work.

    2. Pay

    2.1 Pay the Charges.

    """

  expected = """
    CIRCULAR

    "Charges" and "Fees" depend on each other
      "Charges" relies on "Fees"
        a.txt:3: "Fees" in: Charges: the Fees and costs.
      "Fees" relies on "Charges"
        a.txt:9: "Charges" in: | Main | 10% of the Charges |

    3 definitions and 4 uses: 0 undefined, 0 unused, 1 circular, 0 duplicated.

    """

  expect_output("report", [text], expected, exit_code: 1)
}

test "rows below a lead-in are still entries" with scenarios {
  text = """
    1. Definitions

    In this agreement:

    | Fee | the price and the Levy |
    | Levy | a tax |

    2. Pay

    2.1 Pay the Fee.

    """

  expected = "2 definitions and 2 uses: 0 undefined, 0 unused, 0 circular, 0 duplicated.\n"
  expect_output("report", [text], expected)
}

test "a meaning goes on past a stop in its table, as far as the next definition" with scenarios {
  text = """
    1. Definitions

    "Fees" means the sums below:
    Gold\tten pounds.
    Silver\thalf the Levy
    "Levy" means a tax.

    2. Payment
    2.1 Pay the Fees.

    """

  expected = """
    clause 2.1, at a.txt:9
        9 | 2.1 Pay the Fees.

    DEFINITIONS

    "Fees", defined at a.txt:3, applies throughout
        3 | "Fees" means the sums below:
        4 | Gold    ten pounds.
        5 | Silver    half the Levy

    "Levy", defined at a.txt:6, applies throughout
        6 | "Levy" means a tax.

    It relies on 2 definitions.

    """

  expect_output("show 2.1", [text], expected)
}

test "a price list may have a row that's free, but a wrapped line with a price is no row"
    with scenarios {
  text = """
    1.1 "User" means a person.
    1.2 You pay these prices.

    Each User: £10
    Hosting: £20
    Training: free

    1.3 We also charge a monthly
    Levy: £10 in all.

    """

  expected = """
    UNDEFINED

    "Levy" is not defined
      a.txt:9: "Levy" in: We also charge a monthly Levy: £10 in all.

    1 definition and 1 use: 1 undefined, 0 unused, 0 circular, 0 duplicated.

    """

  expect_output("report", [text], expected, exit_code: 1)
}
