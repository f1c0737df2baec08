#!/usr/bin/env python3
# Runs each command on a contract far larger than a real one: a chain of 5,000 definitions that
# closes into a circle, 20,000 clauses, and 200 schedules that redefine a term. Then it reports on
# one of the same size that has page breaks, on one in American wording, on one with no stops
# whose annexes are apart from their schedules, and on one whose glossary has no quotation marks.
import os
import subprocess

TERMS, CLAUSES, SCHEDULES = 5000, 20000, 200


def term(number):
    letters = "".join(chr(ord("a") + int(digit)) for digit in f"{number % TERMS:04}")
    return f"Service Z{letters}"


def run(*arguments):
    done = subprocess.run([os.environ["PROGRAM"], *arguments, *files], capture_output=True, text=True)
    assert done.stderr == "", done.stderr
    return done.returncode, done.stdout


lines = ["1. Definitions", '"Fee" means money.', '"Spare" means nothing.']
lines += [f'"{term(n)}" means more than a {term(n + 1)}.' for n in range(TERMS)]
for n in range(CLAUSES):
    lines.append(f"{n // 100 + 2}.{n % 100 + 1} Payment of the Fees for each {term(n)} is due on time,")
    lines.append("and in full, without any deduction or withholding that the law does not call for.")
lines.append("Nobody defined the Last Word.")

files = ["agreement.txt"] + [f"schedule-{n}.txt" for n in range(1, SCHEDULES + 1)]
with open(files[0], "w") as agreement:
    agreement.write("\n".join(lines))
for n, name in enumerate(files[1:], start=1):
    with open(name, "w") as schedule:
        schedule.write(f'Schedule {n}\n1. "Fee" means other money.\n2. All Fees are due.\n')

definitions, uses = TERMS + 2 + SCHEDULES, TERMS + 2 * CLAUSES + SCHEDULES
code, report = run("report")
assert code == 1
assert report.endswith(
    f"{definitions:,} definitions and {uses:,} uses: 1 undefined, 1 unused, 1 circular, 0 duplicated.\n"
), report[-200:]
assert f'agreement.txt:{len(lines)}: "Last Word"' in report

code, listing = run("list")
assert code == 0 and listing.count("\n  ") == uses

code, shown = run("show", "2.1")
assert code == 0 and shown.endswith(f"It relies on {TERMS + 1:,} definitions.\n"), shown[-200:]

# Every definition has another form, and every clause has a page break in the middle of a term.
lines = ['"Priority 1 Incident" means a fault.', "We shall fix each Priority 1 Incident."]
for n in range(TERMS):
    lines.append(f'"{term(n)}" means this {term(n)}, and\n"{term(n)}ed" shall be construed accordingly.')
for n in range(CLAUSES):
    cut = term(n).replace(" ", f"\n\nPage {n}\n\n\f")
    lines.append(f"{n // 100 + 1}.{n % 100 + 1} The {cut}ed work is for a Priority 2 Incident.")

files = ["paged.txt"]
with open(files[0], "w") as paged:
    paged.write("\n".join(lines))

code, report = run("report")
assert code == 1
assert report.endswith(
    f"{TERMS + 1:,} definitions and {TERMS + CLAUSES + 1:,} uses: 1 undefined, 0 unused, 0 circular, 0 duplicated.\n"
), report[-200:]

# Every definition has forms before its verb and in the next sentence, and one sentence has a
# parenthesis after each of its 5,000 quotations.
words = [term(n).split()[1] for n in range(TERMS)]
lines = []
for n in range(TERMS):
    lines.append(f'"{words[n]}" (including the term "{words[n]}ed") means work.')
    lines.append(f'"{words[n]}ing" has a correlative meaning.')
lines.append("1.1 We keep " + " or ".join(f'"secret" (the "{words[n]} Paper")' for n in range(TERMS)) + ".")
for n in range(CLAUSES):
    word = words[n % TERMS]
    lines.append(f"{n // 100 + 2}.{n % 100 + 1} Each {word} Paper is {word}ed by\n\f{word}ing.")

files = ["american.txt"]
with open(files[0], "w") as american:
    american.write("\n".join(lines))

code, report = run("report")
assert code == 0
assert report == (
    f"{2 * TERMS:,} definitions and {3 * CLAUSES:,} uses: 0 undefined, 0 unused, 0 circular, 0 duplicated.\n"
), report[-200:]

code, shown = run("show", "2.1")
assert code == 0 and f" | {words[0]}ing.\n" in shown and shown.endswith("It relies on 2 definitions.\n"), shown

# No definition has a stop or quotation marks, and each annex comes after all the schedules.
lines = ["1.1 The following definitions apply in this clause.", "1.2 Fee means money"]
lines += [f"{words[n]} means a Fee or a {words[n - 1]}" for n in range(TERMS)]
numbers = range(1, SCHEDULES + 1)
lines += [f'\nSchedule {n}\n1. "Fee" means other money.' for n in numbers]
lines += [f"\nAnnex A to Schedule {n}\n1. All Fees are due." for n in numbers]

files = ["unstopped.txt"]
with open(files[0], "w") as unstopped:
    unstopped.write("\n".join(lines))

code, report = run("report")
assert code == 1
assert report.endswith(
    f"{TERMS + 1 + SCHEDULES:,} definitions and {2 * TERMS + SCHEDULES:,} uses: 0 undefined, 0 unused, 1 circular, 0 duplicated.\n"
), report[-200:]

# The entries take the layouts in turn, and every tenth is at the top of a page.
layouts = ["{}: {}", "- **{}** – {}", "{}\t{}", "| {} | {} |", "{}\n\n{}"]
lines = ["1. Words"]
for n in range(TERMS):
    top = "\f" if n % 10 == 0 else ""
    lines.append(top + layouts[n % 5].format(term(n), f"more than one {term(n + 1)}"))
for n in range(CLAUSES):
    lines.append(f"{n // 100 + 2}.{n % 100 + 1} Payment for each {term(n)} is due on time, and in full.")

files = ["glossary.txt"]
with open(files[0], "w") as glossary:
    glossary.write("\n\n".join(lines))

code, report = run("report", "--glossary", "1")
assert code == 1
assert report.endswith(
    f"{TERMS:,} definitions and {TERMS + CLAUSES:,} uses: 0 undefined, 0 unused, 1 circular, 0 duplicated.\n"
), report[-200:]

code, listing = run("list", "--glossary", "1")
assert code == 0 and listing.count("\n  ") == TERMS + CLAUSES

code, shown = run("show", "--glossary", "1", "2.1")
assert code == 0 and shown.endswith(f"It relies on {TERMS:,} definitions.\n"), shown[-200:]

code, report = run("report")
assert code == 1 and report.count(" would define it in a glossary.") == TERMS, report[-200:]

# A text that has no clauses announces definitions in each paragraph.
files = ["announced.txt"]
with open(files[0], "w") as announced:
    announced.write("The following definitions apply.\n\n" * 5 * CLAUSES + "Fee: money.")

code, listing = run("list")
assert code == 0 and listing.startswith('"Fee", defined at '), listing

# A schedule of definitions has a bulleted pointer to each term's parenthesis.
lines = [f"{n // 100 + 1}.{n % 100 + 1} We pay 500 ({words[n]})." for n in range(TERMS)]
lines += [f"{n // 100 + 1}.{n % 100 + 1} Each {words[n % TERMS]} is due." for n in range(TERMS, CLAUSES)]
lines.append("\nSchedule 1 - Definitions\n")
lines += [f"- {words[n]}: has the meaning in clause {n // 100 + 1}.{n % 100 + 1}" for n in range(TERMS)]

files = ["pointers.txt"]
with open(files[0], "w") as pointers:
    pointers.write("\n".join(lines))

code, report = run("report")
assert code == 0 and report.startswith(f"{2 * TERMS:,} definitions and {CLAUSES - TERMS:,} uses:"), report[-200:]

code, listing = run("list")
assert code == 0 and listing.count("applies throughout") == 2 * TERMS

code, shown = run("show", "100.1")
assert code == 0 and shown.endswith("It relies on 2 definitions.\n"), shown

# One term is in 5,000 parentheses, and a pointer leads to the later half of them.
repeated = "We pay a sum (Fee).\n" * (TERMS // 2)
files = ["repeated.txt"]
with open(files[0], "w") as text:
    text.write(f'1. "Fee" has the meaning in clause 3.\n2. {repeated}3. {repeated}')

code, report = run("report")
assert code == 0 and report.startswith(f"2 definitions and {TERMS - 1:,} uses:"), report[-200:]

# Every meaning has its own term in lower case, and every clause has two slips. A page ends in the
# first, so that the words before it look like a heading.
lines = [f'"{word} Fee" means any {word.lower()} fee.' for word in words]
for n in range(CLAUSES):
    word = words[n % TERMS]
    slips = f"One {word.lower()}\n\fFee or two {word.lower()} fees"
    lines.append(f"{n // 100 + 1}.{n % 100 + 1} {slips} make a {word} Fee, which is due on time and in full.")

files = ["slips.txt"]
with open(files[0], "w") as text:
    text.write("\n".join(lines))

totals = f"{TERMS:,} definitions and {CLAUSES:,} uses: 0 undefined, 0 unused, 0 circular, 0 duplicated"
assert run("report") == (0, f"{totals}.\n")

code, report = run("report", "--capitals")
assert code == 1 and report.endswith(f"{totals}, {TERMS} uncapitalized.\n"), report[-200:]
assert report.count("\n  slips.txt:") == 2 * CLAUSES

# The meanings are in turn a numbered list, a formula and a summed list, all in one clause, and they
# close into a circle. Each term is priced four times, and each addendum redefines one.
shapes = [
    '"{}" means:\n1. Rent.\n2. Tax.\n3. The {}.',
    '"{0}" means:\n\n{0} = 2 × A\n\nwhere:\n\nA is the {1}.',
    'You pay:\n\n1. the {1}; and\n\n2. rent,\n\n(together, the "{0}").',
    '"{}" means rent.\n\n\fIt includes the {}.',
]
lines = ["1. Words"] + [shapes[n % 4].format(term(n), term(n + 1)) for n in range(TERMS)]
lines += ["2. Prices", "\n".join(f"{term(n)}\t£{n}" for n in range(CLAUSES))]
lines += [f'{words[n]} Addendum\n1. "{term(n)}" means tax.\n2. Pay the {term(n)}.' for n in numbers]

files = ["set-out.txt"]
with open(files[0], "w", encoding="utf-8") as text:
    text.write("\n\n".join(lines))

definitions, uses = TERMS + SCHEDULES, TERMS + TERMS // 4 + CLAUSES + SCHEDULES
code, report = run("report")
assert code == 1 and report.endswith(
    f"{definitions:,} definitions and {uses:,} uses: 0 undefined, 0 unused, 1 circular, 0 duplicated.\n"
), report[-200:]

code, listing = run("list")
assert code == 0 and listing.count("\n  ") == uses

code, shown = run("show", "2")
assert code == 0 and shown.endswith(f"It relies on {TERMS:,} definitions.\n"), shown[-200:]

# In a glossary, each meaning names its own term in a header or a key, and they close into a circle.
# A table of entries comes first, and the last meaning's table has 20,000 rows.
shapes = [
    '"{0}" means:\n\n| Band | {0} |\n|---|---|\n| Low | one {1} |',
    "{0}: the sum below:\n\nBand\t{0}\nLow\tOne {1}",
    '"{0}" means:\n\nA = 2 × B\n\nwhere:\nA is the {0}\nB is the {1}',
]
lines = ["1. Definitions", "We use these:", "| Fee | the Price |"]
lines += [shapes[n % 3].format(term(n), term(n + 1)) for n in range(TERMS)]
lines += ['"Price" means:', "\n".join(f"Each {term(n)}\tTwo visits" for n in range(CLAUSES))]
lines += ["2. Payment", "2.1 Pay the Fee."]

files = ["tables.txt"]
with open(files[0], "w", encoding="utf-8") as text:
    text.write("\n\n".join(lines))

definitions, uses = TERMS + 2, 2 * TERMS + CLAUSES + 2
code, report = run("report")
assert code == 1 and report.endswith(
    f"{definitions:,} definitions and {uses:,} uses: 0 undefined, 0 unused, 1 circular, 0 duplicated.\n"
), report[-200:]

code, listing = run("list")
assert code == 0 and listing.count("\n  ") == uses

code, shown = run("show", "2.1")
assert code == 0 and shown.endswith(f"It relies on {definitions:,} definitions.\n"), shown[-200:]
