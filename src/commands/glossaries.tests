// The commands, on glossaries, and `--glossary`.
import server/scenarios { run_command }
import ./machine { expect_output, refused, with_files }

test "a glossary's entries need no quotation marks, and a wrapped line is none" with scenarios {
  text = """
    1. Interpretation

    1.1 In this agreement:

    Charges: the price of the following
    Services: hosting and support.
    Service: any work.
    Service Credit: a rebate of the Charges.

    1.2 Headings: these are ignored.

    2. Payment

    2.1 We pay each Service Credit.

    """

  expected = """
    "Charges", defined at a.txt:5, applies throughout
      a.txt:8: "Charges" in: Service Credit: a rebate of the Charges.

    "Service", defined at a.txt:7, applies throughout
      a.txt:6: "Services" in: Charges: the price of the following Services: hosting and support.

    "Service Credit", defined at a.txt:8, applies throughout
      a.txt:14: "Service Credit" in: We pay each Service Credit.

    """

  expect_output("list", [text], expected)
}

test "entries may be circular, unused or broken pointers" with scenarios {
  text = """
    1. Glossary

    Available: having no Downtime.

    Downtime: time not Available.

    **Control:** power, and "Controlled" shall be construed accordingly.

    Levy: as defined in clause 2.

    "Fee" means money.

    Toll: a charge.

    2. Duties

    2.1 If Controlled by us, you pay the Fee and the Levy.

    """

  expected = """
    UNDEFINED

    "Levy" points to clause 2, which doesn't define it
      a.txt:9: "Levy" in: Levy: as defined in clause 2.

    UNUSED

    "Toll" applies throughout, and is never used
      a.txt:13: "Toll" in: Toll: a charge.

    CIRCULAR

    "Available" and "Downtime" depend on each other
      "Available" relies on "Downtime"
        a.txt:3: "Downtime" in: Available: having no Downtime.
      "Downtime" relies on "Available"
        a.txt:5: "Available" in: Downtime: time not Available.

    6 definitions and 5 uses: 1 undefined, 1 unused, 1 circular, 0 duplicated.

    """

  expect_output("report", [text], expected, exit_code: 1)
}

test "a table's rows are entries, and each is shown by itself" with scenarios {
  text = """
    1.1 "Fee" means money.

    SCHEDULE 1

    1. The following definitions apply in this Schedule.

    | Defined Term | Meaning |
    |---|---|
    | Fee | gold and the Levy |
    | Levy | a tax |
    | Toll | a charge |

    2. We keep the Fee.

    """

  expected = """
    Schedule 1, clause 2, at a.txt:13
       13 | 2. We keep the Fee.

    DEFINITIONS

    "Fee", defined at a.txt:9, applies in Schedule 1
        9 | | Fee | gold and the Levy |

    "Levy", defined at a.txt:10, applies in Schedule 1
       10 | | Levy | a tax |

    It relies on 2 definitions.

    """

  expect_output("show 'Schedule 1, clause 2'", [text], expected)
}

test "a glossary may mix its layouts, and give several terms one meaning" with scenarios {
  text = """
    1. Definitions

    Term\tMeaning
    Statement of Work (SOW)\tan order
    Terms and Conditions\tthese words

    Controller, Processor and Personal Data – as defined by law.

    Business Day

    a weekday.

    2. Orders

    2.1 We sign each SOW on a Business Day.

    2.2 The Terms and Conditions bind the Processor.

    """

  expected = """
    "Statement of Work", defined at a.txt:4, applies throughout

    "SOW", defined at a.txt:4, applies throughout
      a.txt:15: "SOW" in: We sign each SOW on a Business Day.

    "Terms and Conditions", defined at a.txt:5, applies throughout
      a.txt:17: "Terms and Conditions" in: The Terms and Conditions bind the Processor.

    "Controller", defined at a.txt:7, applies throughout

    "Processor", defined at a.txt:7, applies throughout
      a.txt:17: "Processor" in: The Terms and Conditions bind the Processor.

    "Personal Data", defined at a.txt:7, applies throughout

    "Business Day", defined at a.txt:9, applies throughout
      a.txt:15: "Business Day" in: We sign each SOW on a Business Day.

    """

  expect_output("list", [text], expected)
}

test "each entry of a bulleted list is read, though none has a stop" with scenarios {
  text = """
    ## Definitions

    - **Fee**: the price
    - **Levy**: a tax
    - Toll - a charge

    ## Payment

    You pay the Fee.

    We pay the Levy and the Toll.

    """

  expected = """
    "Fee", defined at a.txt:3, applies throughout
      a.txt:9: "Fee" in: You pay the Fee.

    "Levy", defined at a.txt:4, applies throughout
      a.txt:11: "Levy" in: We pay the Levy and the Toll.

    "Toll", defined at a.txt:5, applies throughout
      a.txt:11: "Toll" in: We pay the Levy and the Toll.

    """

  expect_output("list", [text], expected)
}

test "a clause may be named as a glossary, and keeps its lead-in" with scenarios {
  text = """
    1.1 We pay a Service Credit.

    2.1 In this clause:

    Service Credit: a rebate.

    2.2 You keep each Service Credit.

    3.1 Pay us here:

    Account Number: 1234.

    """

  expected = """
    UNDEFINED

    "Service Credit" is not defined where it's used
      a.txt:1: "Service Credit" in: We pay a Service Credit.
      The definition at a.txt:5 applies only in clause 2.

    "Account Number" is not defined
      a.txt:11: "Account Number" in: Account Number: 1234.

    1 definition and 1 use: 2 undefined, 0 unused, 0 circular, 0 duplicated.

    """

  expect_output("report --glossary 2.1", [text], expected, exit_code: 1)
}

test "each command takes any number of glossaries, written as for show" with scenarios {
  text = """
    1.1 We pay the Fee, the Levy and the Toll.

    2.1 Here:

    Fee: money.

    3.1 Here:

    Levy: tax.

    Toll: a charge.

    Schedule 1

    Annex A to Schedule 2

    Duty: more tax.

    Schedule 2

    We pay the Duty.

    """

  command = each("report", "list", "show 1.1")
  with_files([("a", text)], () => {
    run = run_command("{command} --glossary 2 a --glossary a:9 --glossary 'Schedule 2'")
    expect run.stderr == ""
    for (term, line) in [("Fee", 5), ("Levy", 9)] {
      expect not run.stdout.contains("\"{term}\" is not defined")
      expect command == "report" or run.stdout.contains("\"{term}\", defined at a:{line}, ")
    }

    expect command == "list" or run.stdout.contains("\"Toll\" is not defined")
    expect command != "list" or run.stdout.contains("\"Duty\", defined at a:17, ")
  })
}

test "a glossary that isn't one clause is refused" with scenarios {
  text = """
    1.1 We pay a Service Credit.

    2.1 In this clause:

    Service Credit: a rebate.

    2.2 You keep each Service Credit.

    3.1 Pay us here:

    Account Number: 1234.

    """

  command = each("list", "report", "show 1.1")
  with_files([("a.txt", text), ("twice", "1. We pay.\n\n1. You pay.")], () => {
    expect run_command("{command} --glossary 2.1 --glossary 9 a.txt")
      == refused(`there's no clause "9" in these files`)
    expect run_command("{command} --glossary 1 twice")
      == refused(`"1" could be any of these, so give one in its place: twice:1, twice:3`)
  })
}

test "a finding says which line would define its term in a glossary" with scenarios {
  text = """
    1.1 We pay a Service Credit.

    2.1 In this clause:

    Service Credit: a rebate.

    2.2 You keep each Service Credit.

    3.1 Pay us here:

    Account Number: 1234.

    """

  expected = """
    UNDEFINED

    "Service Credit" is not defined
      a.txt:1: "Service Credit" in: We pay a Service Credit.
      a.txt:5: "Service Credit" in: Service Credit: a rebate.
      a.txt:7: "Service Credit" in: You keep each Service Credit.
      a.txt:5 would define it in a glossary. See --glossary.

    "Account Number" is not defined
      a.txt:11: "Account Number" in: Account Number: 1234.

    0 definitions and 0 uses: 2 undefined, 0 unused, 0 circular, 0 duplicated.

    """

  expect_output("report", [text], expected, exit_code: 1)
}

test "one contract may need every pass: entries, a table, a missing stop and a page break"
    with scenarios {
  text = """
    1. Definitions

    We use these:

    | Service | hosting |

    Service Credit: the sum below:

    | Gold | one Fee |

    Fee means ten pounds
    Site means a place.

    2. Payment
    2.1 The Service
    \u{c}Credit is due.
    2.2 We visit each Site.

    """

  expected = """
    "Service", defined at a.txt:5, applies throughout

    "Service Credit", defined at a.txt:7, applies throughout
      a.txt:15: "Service Credit" in: The Service Credit is due.

    "Fee", defined at a.txt:11, applies throughout
      a.txt:9: "Fee" in: | Gold | one Fee |

    "Site", defined at a.txt:12, applies throughout
      a.txt:17: "Site" in: We visit each Site.

    """

  expect_output("list", [text], expected)
}
