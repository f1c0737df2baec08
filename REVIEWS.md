# Reviews

## 2027-01-08, at eea2629
I tried about 130 short contracts and one whole US-style agreement: slips and their exceptions, ways
of defining and pointing, lists, clause numbers, schedule headings, and a file given twice, empty or
piped. Some 50,000 mutated contracts gave no panic or hang, and `--capitals` changed no other
finding in them. Repetitive inputs of up to 1 MB each took under a second.

### Bugs, worst first
Each input is a.txt.

**1. A list numbered 1., 2. ends the clause or the meaning that it's in.** That's Markdown's own
numbered list.

    1. Terms
    1.1 "Fee" means 10 pounds.

    5. Tax
    5.1 In this clause, "Fee" means 20 pounds. We pay it in these cases:

    1. A late order.
    2. A lost order.

    5.2 The Fee is due.

Clause 5.2 is in clause 5, so its Fee is 20 pounds (rule 2). `show 5.2` gives 10 pounds with no
warning, `report` calls the local Fee unused, `show 5.1` leaves out the list, and `show 5` is
refused as ambiguous. Under a heading `## 5. Late payment`, such a list cuts the clause short too.

    1. Terms
    1.1 "Charges" means the Fees and costs.
    1.2 "Fees" means the sum of:
        1. the rent; and
        2. 10% of the Charges.

    2. Pay
    2.1 Pay the Charges.

Charges and Fees are circular (rule 6), and are reported so if the items are `a.` and `b.`. Here
`report` finds nothing.

**2. A meaning is lost if it's in a paragraph or a table below "means:".**

    1. Terms
    1.1 "Charges" means the Fees and costs.
    1.2 "Fees" means:

    10% of the Charges.

    2. Pay
    2.1 Pay the Charges.

This is a circle (rule 6), but `report` finds nothing. It's the same with a table in place of line
5, or a formula and its "where:" lines. `show 2.1` prints the definition as just `"Fees" means:`,
and leaves out the definitions that the lost words use (rule 7).

**3. A schedule whose title has a quotation in it becomes part of the schedule before.**

    1. Terms
    1.1 "Fee" means 10 pounds.

    Schedule 1 - Data

    1. "Fee" means 20 pounds.
    2. The Fee is due.

    Schedule 2 - Service Level Agreement ("SLA")

    1. The Fee is due.

The last Fee is the agreement's (rule 2), as it is with `(SLA)`. It's linked to Schedule 1's, the
agreement's is called unused, and `show "Schedule 2"` says that there's no such clause. These
headings are missed too: `Schedule 2 - "Gold" Support`, `Schedule 2 | Support`, and `Schedule 2 -
Standard Contractual Clauses for the Transfer of Personal Data to Processors Established in Third
Countries`.

**4. `(as the "Disclosing Party")` defines nothing.**

    1.1 A party (as the "Disclosing Party") may give papers to the other (as the "Receiving Party").
    1.2 The Receiving Party shall return them to the Disclosing Party.

These are quoted terms in a passing parenthesis, as SPEC.md has it, so there should be two
definitions and no finding. Both are reported as undefined. So is the term in `(such party the
"Discloser")`, `(each of them a "Discloser")`, `(in each case a "Discloser")`, `(herein
"Discloser")`, `(your "Discloser")` and `Any date on which we delete data is the "Deletion Date".`

**5. A clause that was inserted as 2A is read as more of clause 2.**

    1. Terms
    1.1 "Fee" means 10 pounds.

    2. Tax
    2.1 In this clause, "Fee" means 20 pounds.
    2.2 The Fee is taxed.

    2A. Extra
    2A.1 The Fee is due.

The last Fee is outside clause 2, so it's 10 pounds (rule 2). It's linked to the local one, the
agreement's is called unused, and `show 2A` says that there's no such clause.

**6. A pointer to another document is called circular if it quotes its term.**

    1. Terms
    1.1 "Subsidiary" has the meaning given to the term "Subsidiary" in the Companies Act 2006.
    1.2 A Subsidiary pays.

The meaning is in the Act, so there's no circle (rule 6). `report` says `"Subsidiary" depends on
itself`.

**7. A broken pointer is missed in some ordinary wordings.**

    1. Terms
    1.1 "Fee" has the meaning set out in the table in clause 9.
    1.2 "Rate" has the meaning given by clause 2.

    2. Pay
    2.1 We pay the Fee at the Rate.

There's no clause 9, and clause 2 doesn't define Rate, so README.md has both reported. `report`
finds nothing. `in the first sentence of Section 9` and `in §9` aren't checked either.

**8. Words that have all their capitals are listed as a slip of that very term.**

    1. Terms
    1.1 "Service Level" has the meaning given in Schedule 1.

    Schedule 1 - Support

    1. "Service level" means a target.
    2. We meet each service level.

    Schedule 2 - Fees

    1. You pay if we meet the Service level.

Line 11 is a slip of line 2's Service Level, and not of line 6's term, whose capitals it has (rule
12, and the ticket's "Must hold"). `report --capitals` lists it under `"Service level", defined at
a.txt:6, is written without its capitals`.

### Known gaps, for the owner to decide
README.md or NOTES.md names each of these. I tried them, and they could hurt a user.

These give a wrong or a missing answer with no warning:
- After `Except in clause 2, "Fee" means`, a Fee in clause 2 is linked to that definition.
- `"Fees" means the rent. The rent is 10% of the Charges.` makes no circle with Charges, since the
  second sentence is no part of the meaning.
- These undefined terms aren't reported: one that only starts sentences (`Deliverables are late`),
  `Change Order 1001`, and those in a short first line such as `2.2 Customer pays Fees`.
- Without `--capitals`, `Service credits are due` is counted as Service, though Service Credit is
  defined. With it, "service credit" outside a local term's scope is still not reported.
- If Schedule 1 says `"Business Day" includes a Saturday` and has the first slip, a slip in Schedule
  2 is listed under Schedule 1's definition, which doesn't apply there. The second open question in
  NOTES.md says that this never happens, but a later rule there allows it.

These give false findings, which at least show that something's wrong:
- `Schedule 2 - Services We Will Provide` starts no schedule, since it has a verb. So Schedule 1's
  definitions go on through it, as in bug 3.
- Under `Schedule 1 - Definitions & Interpretation`, every definition is local.
- A running header or a split word cuts a term in two, and `"% Uptime"` isn't read.
- In a glossary, `(a) Fee: money` is missed, `Note: see below` defines Note, `Profit or Loss` is two
  terms, and an entry below a line with no stop runs into the meaning above.
