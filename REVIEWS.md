# Reviews

Bugs 1, 2, 10 and 15 have been mended since, and so has bug 9, within the limits in README.md.

## 2027-01-08, at eea2629
I tried about 130 short contracts and one whole US-style agreement: slips and their exceptions, ways
of defining and pointing, lists, clause numbers, schedule headings, and a file given twice, empty or
piped. Some 50,000 mutated contracts gave no panic or hang, and `--capitals` changed no other
finding in them. Repetitive inputs of up to 1 MB each took under a second.

### Bugs, worst first
Each input is a.txt.

**1. A list numbered 1., 2. ends the clause or the meaning that it's in.** That's Markdown's own
numbered list.

    1. Terms
    1.1 "Fee" means 10 pounds.

    5. Tax
    5.1 In this clause, "Fee" means 20 pounds. We pay it in these cases:

    1. A late order.
    2. A lost order.

    5.2 The Fee is due.

Clause 5.2 is in clause 5, so its Fee is 20 pounds (rule 2). `show 5.2` gives 10 pounds with no
warning, `report` calls the local Fee unused, `show 5.1` leaves out the list, and `show 5` is
refused as ambiguous. Under a heading `## 5. Late payment`, such a list cuts the clause short too.

    1. Terms
    1.1 "Charges" means the Fees and costs.
    1.2 "Fees" means the sum of:
        1. the rent; and
        2. 10% of the Charges.

    2. Pay
    2.1 Pay the Charges.

Charges and Fees are circular (rule 6), and are reported so if the items are `a.` and `b.`. Here
`report` finds nothing.

**2. A meaning is lost if it's in a paragraph or a table below "means:".**

    1. Terms
    1.1 "Charges" means the Fees and costs.
    1.2 "Fees" means:

    10% of the Charges.

    2. Pay
    2.1 Pay the Charges.

This is a circle (rule 6), but `report` finds nothing. It's the same with a table in place of line
5, or a formula and its "where:" lines. `show 2.1` prints the definition as just `"Fees" means:`,
and leaves out the definitions that the lost words use (rule 7).

**3. A schedule whose title has a quotation in it becomes part of the schedule before.**

    1. Terms
    1.1 "Fee" means 10 pounds.

    Schedule 1 - Data

    1. "Fee" means 20 pounds.
    2. The Fee is due.

    Schedule 2 - Service Level Agreement ("SLA")

    1. The Fee is due.

The last Fee is the agreement's (rule 2), as it is with `(SLA)`. It's linked to Schedule 1's, the
agreement's is called unused, and `show "Schedule 2"` says that there's no such clause. These
headings are missed too: `Schedule 2 - "Gold" Support`, `Schedule 2 | Support`, and `Schedule 2 -
Standard Contractual Clauses for the Transfer of Personal Data to Processors Established in Third
Countries`.

**4. `(as the "Disclosing Party")` defines nothing.**

    1.1 A party (as the "Disclosing Party") may give papers to the other (as the "Receiving Party").
    1.2 The Receiving Party shall return them to the Disclosing Party.

These are quoted terms in a passing parenthesis, as SPEC.md has it, so there should be two
definitions and no finding. Both are reported as undefined. So is the term in `(such party the
"Discloser")`, `(each of them a "Discloser")`, `(in each case a "Discloser")`, `(herein
"Discloser")`, `(your "Discloser")` and `Any date on which we delete data is the "Deletion Date".`

**5. A clause that was inserted as 2A is read as more of clause 2.**

    1. Terms
    1.1 "Fee" means 10 pounds.

    2. Tax
    2.1 In this clause, "Fee" means 20 pounds.
    2.2 The Fee is taxed.

    2A. Extra
    2A.1 The Fee is due.

The last Fee is outside clause 2, so it's 10 pounds (rule 2). It's linked to the local one, the
agreement's is called unused, and `show 2A` says that there's no such clause.

**6. A pointer to another document is called circular if it quotes its term.**

    1. Terms
    1.1 "Subsidiary" has the meaning given to the term "Subsidiary" in the Companies Act 2006.
    1.2 A Subsidiary pays.

The meaning is in the Act, so there's no circle (rule 6). `report` says `"Subsidiary" depends on
itself`.

**7. A broken pointer is missed in some ordinary wordings.**

    1. Terms
    1.1 "Fee" has the meaning set out in the table in clause 9.
    1.2 "Rate" has the meaning given by clause 2.

    2. Pay
    2.1 We pay the Fee at the Rate.

There's no clause 9, and clause 2 doesn't define Rate, so README.md has both reported. `report`
finds nothing. `in the first sentence of Section 9` and `in §9` aren't checked either.

**8. Words that have all their capitals are listed as a slip of that very term.**

    1. Terms
    1.1 "Service Level" has the meaning given in Schedule 1.

    Schedule 1 - Support

    1. "Service level" means a target.
    2. We meet each service level.

    Schedule 2 - Fees

    1. You pay if we meet the Service level.

Line 11 is a slip of line 2's Service Level, and not of line 6's term, whose capitals it has (rule
12, and the ticket's "Must hold"). `report --capitals` lists it under `"Service level", defined at
a.txt:6, is written without its capitals`.

### Known gaps, for the owner to decide
README.md or NOTES.md names each of these. I tried them, and they could hurt a user.

These give a wrong or a missing answer with no warning:
- After `Except in clause 2, "Fee" means`, a Fee in clause 2 is linked to that definition.
- `"Fees" means the rent. The rent is 10% of the Charges.` makes no circle with Charges, since the
  second sentence is no part of the meaning.
- These undefined terms aren't reported: one that only starts sentences (`Deliverables are late`),
  `Change Order 1001`, and those in a short first line such as `2.2 Customer pays Fees`.
- Without `--capitals`, `Service credits are due` is counted as Service, though Service Credit is
  defined. With it, "service credit" outside a local term's scope is still not reported.
- If Schedule 1 says `"Business Day" includes a Saturday` and has the first slip, a slip in Schedule
  2 is listed under Schedule 1's definition, which doesn't apply there. The second open question in
  NOTES.md says that this never happens, but a later rule there allows it.

These give false findings, which at least show that something's wrong:
- `Schedule 2 - Services We Will Provide` starts no schedule, since it has a verb. So Schedule 1's
  definitions go on through it, as in bug 3.
- Under `Schedule 1 - Definitions & Interpretation`, every definition is local.
- A running header or a split word cuts a term in two, and `"% Uptime"` isn't read.
- In a glossary, `(a) Fee: money` is missed, `Note: see below` defines Note, `Profit or Loss` is two
  terms, and an entry below a line with no stop runs into the meaning above.

## 2027-01-08, second review, at db2d27d
The code is as it was for the review above, so its bugs still stand, and these are numbered on from
them. I tried about 180 short contracts where it hadn't looked: wordings and lead-ins that set a
scope, how far a parenthesis's meaning goes, items on a clause's own line, price lists, terms that
look like names, pointers to laws, schedules of exhibits, and text from converters. Fourteen large
shapes, such as 1,000 schedules that each redefine one term, each took under a second. Nothing
panicked.

### Bugs, worst first
Each input is a.txt, unless files are named.

**9. A term in a parenthesis loses the list that it names.**

    1.1 "Charges" means the Fees and costs.
    1.2 You pay the following (the "Fees"):
    (a) the rent; and
    (b) 10% of the Charges.

    2.1 Pay the Fees.

Charges and Fees are circular (rule 6), and are reported so with `"Fees" means the following:`. Here
`report` finds nothing. `show 2.1` gives the definition as just `You pay the following (the
"Fees")`, and leaves out the list and Charges (rule 7). NOTES.md has a parenthesis stand for the
words before it, but here those say nothing. The circle and Charges are also lost with each of these
as 1.2, though in the last three the lost words do come before it:
- `You pay a sum (the "Fees") equal to 10% of the Charges.`
- `You pay 10% of the Charges (the "Levy") and the rent (together, the "Fees").`
- `You pay:`, `1.2.1 10% of the Charges; and` and `1.2.2 the rent (together, the "Fees").`
- `You pay:`, `(a) 10% of the Charges; and`, `(b) the rent,` and `(together, the "Fees").`, with
  blank lines between them. With none, the answer is right.

**10. A price list holds no uses and no undefined terms.**

    1.1 "Setup Fee" means the price of starting.

    Schedule 1 - Prices

    You pay these prices.

    Setup Fee: £100
    Exit Fee: £20

README.md calls such lines ordinary text, so Setup Fee is used and Exit Fee is undefined (rules 5
and 7). `report` calls Setup Fee unused and doesn't mention Exit Fee, and `show "Schedule 1"` says
`It relies on 0 definitions`. It's the same with a tab for each colon, as in a table from Word. With
`100 pounds` and `20 pounds`, or in a Markdown table, both terms are found.

**11. An item (a) on its clause's own line is no item.**

    1.1 We agree.

    2.1 (a) In this clause, "Rate" means 20 pounds.
        (b) The Rate is taxed.

    3.1 The Rate is due.

Rate is undefined in 3.1 (rule 2), and nothing is circular (rule 6), as `report` says if (a) is
below a line `2.1 Tax`. Here Rate applies throughout, (b) is read as part of its meaning, and the
only finding is `"Rate" depends on itself`. It's the same with (a) below a line that's only `2.1`.
After `2.1 (a) You pay` or `Section 2.1 Payment. (a) You pay`, `show "2.1(a)"` says that there's no
such clause, and a good pointer to it is reported as broken.

**12. Some plain limits are ignored, so a local definition applies throughout.**

    2.1 For this clause only, "Rate" means 20 pounds.

    3.1 The Rate is due.

Rate is undefined in 3.1 (rule 2), as `report` says after `In this clause`. Here it finds nothing.
If a wider definition comes first, the two are called duplicates, and uses in clause 2 go to the
wider one. These limits are ignored too:
- `With respect to this Section 2 only, "Rate" means`
- `For the purposes of this provision, "Rate" means`
- `The following terms shall have these meanings in this clause: "Rate" means`
- `"Rate" means 20 pounds in this clause only.`
- `20 pounds (referred to in this clause as the "Rate")`

**13. A lead-in that only mentions another place gives its definitions that scope.**

    1.1 This contract (the "Agreement") binds us. "Fee" means 10 pounds.

    Schedule 1 - Data

    1. In addition to the terms used in this Agreement, the following definitions apply:
    "Fee" means 20 pounds.
    2. The Fee is due.

The last Fee is the schedule's own, 20 pounds (rule 2). It's linked to 10 pounds, and the two are
called duplicates. A term that's new in that list applies in every other schedule, with no warning.
The other way round, after `1.1 Capitalized terms have the meanings given below or, if not given
below, in Schedule 1.`, the agreement's definitions apply only in Schedule 1, and its own uses of
them are called undefined (rule 8).

**14. An undefined term is taken for a name, and isn't reported.**

    1.1 We hold Personal Data (the "Records") and keep the Records safe.
    1.2 You keep secret the Confidential Information of Acme Limited.
    1.3 We keep the DR Plan.
    1.4 The Surviving Corporation pays.

Personal Data, Confidential Information, DR Plan and Surviving Corporation are undefined, and none
is a name. `report` finds nothing. It does report Personal Data with no parenthesis, `Confidential
Information of our client`, BC Plan and Surviving Entity.

**15. An addendum with its title first is read as more of the schedule before.**

    1.1 "Fee" means 10 pounds.
    1.2 The Fee is due.

    Schedule 1 - Support

    1. The Fee is due.

    Data Processing Addendum

    1. In this Addendum, "Fee" means 20 pounds.
    2. The Fee is due.

Schedule 1's Fee is 10 pounds (rule 2). It's linked to the addendum's, which "applies in Schedule
1", and `report` finds nothing. `Schedule A1 - Data` and `Schedule A2 - Support` start no schedules
either, so a term that's defined in the first applies in the second, again with no finding.

**16. A schedule to an exhibit isn't part of it, if it's in a file of its own.**

    a.txt:  1.1 "Fee" means 10 pounds.
            1.2 The Fee is due.

    b.txt:  Exhibit A - Data

            1. "Fee" means 20 pounds.
            2. The Fee is taxed.

    c.txt:  Schedule 1 to Exhibit A

            1. The Fee is due.

The last Fee is the exhibit's, 20 pounds, as it is if the three are joined in one file. It's linked
to 10 pounds, and `report` finds nothing. In one file it's wrong too if an Exhibit B comes between,
though `Annex 1 to Exhibit A` is right there.

**17. A pointer to a law is reported as broken.**

    1.1 "Controller" has the meaning given in Article 4(7) of the GDPR.
    1.2 The Controller pays.

NOTES.md says that a pointer to another document isn't checked, and `Article 4 of the GDPR` isn't.
Here `report` says `"Controller" points to Article 4, which isn't in these files`. It says the like
of `section 1159 Companies Act 2006`, `Schedule 7 to the Companies Act 2006`, `section 5 of that
Act` and `Section 13(d)(3) under the Exchange Act`.

### Known gaps, for the owner to decide
These follow from rules in README.md or NOTES.md, and could hurt a user.
- A schedule in its own file may call itself "this Agreement", as a Data Processing Agreement does.
  Its `In this Agreement, "Fee" means` then applies throughout, and its own uses go to the main
  agreement's Fee.
- `10% of the Charges that we shall invoice (the "Fees")` makes no circle with Charges, since the
  meaning goes back only to "shall". There's no warning.
- `"BUSINESS DAY" means` doesn't define Business Day, since DAY is taken for an acronym, though
  `"SERVICES" means` defines Services. So one term is called both undefined and unused.
- So is a term with a PDF's ligature in only some places, as in `Conﬁdential Information`.
- `100 dollars (USD) by noon (GMT)` defines two terms, and both are called unused.
- After `"Statement of Work" or "SOW" means`, the first is called unused if only SOW is used.
- `"Confidential Information" means secrets. It does not include Confidential Information that is
  public.` is called circular, though that only narrows the term.
