#!/usr/bin/env python3
# Runs the built program on contracts that are far larger than real ones. Each check writes one
# contract, in a shape that could make some part of the reading slow. They run side by side.
import os
import subprocess
import tempfile
from concurrent.futures import ThreadPoolExecutor

TERMS, CLAUSES, SCHEDULES = 5000, 20000, 200
SCHEDULE_NUMBERS = range(1, SCHEDULES + 1)


def word(number):
    return "Z" + "".join(chr(ord("a") + int(digit)) for digit in f"{number % TERMS:04}")


def term(number):
    return f"Service {word(number)}"


def label(number, first_clause=1):
    return f"{number // 100 + first_clause}.{number % 100 + 1}"


def totals(definitions, uses, undefined=0, unused=0, circular=0):
    return (
        f"{definitions:,} definitions and {uses:,} uses: "
        f"{undefined} undefined, {unused} unused, {circular} circular, 0 duplicated"
    )


class Contract:
    def __init__(self, agreement, *schedules):
        self.folder = tempfile.mkdtemp(dir=".")
        self.files = ["agreement.txt"] + [f"schedule-{n + 1}.txt" for n in range(len(schedules))]
        for name, text in zip(self.files, [agreement, *schedules]):
            with open(os.path.join(self.folder, name), "w", encoding="utf-8") as file:
                file.write(text)

    def run(self, *arguments, exit_code=0):
        command = [os.environ["PROGRAM"], *arguments, *self.files]
        done = subprocess.run(command, cwd=self.folder, capture_output=True, text=True)
        assert done.stderr == "", done.stderr
        assert done.returncode == exit_code, (done.returncode, done.stdout[-200:])
        return done.stdout

    def expect_report(self, definitions, uses, *options, **findings):
        report = self.run("report", *options, exit_code=1 if findings else 0)
        last_line = totals(definitions, uses, **findings) + ".\n"
        assert report.endswith(last_line) if findings else report == last_line, report[-200:]
        return report

    def expect_listed(self, uses, *options):
        assert self.run("list", *options).count("\n  ") == uses

    def expect_shown(self, clause, definitions, *options):
        shown = self.run("show", *options, clause)
        assert shown.endswith(f"It relies on {definitions:,} definitions.\n"), shown[-200:]
        return shown


# A chain of definitions closes into a circle, and each schedule's file redefines a term.
def check_chain():
    lines = ["1. Definitions", '"Fee" means money.', '"Spare" means nothing.']
    lines += [f'"{term(n)}" means more than a {term(n + 1)}.' for n in range(TERMS)]
    for n in range(CLAUSES):
        lines.append(f"{label(n, 2)} Payment of the Fees for each {term(n)} is due on time,")
        lines.append("and in full, without any deduction or withholding that the law does not call for.")
    lines.append("Nobody defined the Last Word.")
    schedules = [f'Schedule {n}\n1. "Fee" means other money.\n2. All Fees are due.\n' for n in SCHEDULE_NUMBERS]

    contract = Contract("\n".join(lines), *schedules)
    uses = TERMS + 2 * CLAUSES + SCHEDULES
    report = contract.expect_report(TERMS + 2 + SCHEDULES, uses, undefined=1, unused=1, circular=1)
    assert f'agreement.txt:{len(lines)}: "Last Word"' in report
    contract.expect_listed(uses)
    contract.expect_shown("2.1", TERMS + 1)


# Every definition has another form, and every clause has a page break in the middle of a term.
def check_page_breaks():
    lines = ['"Priority 1 Incident" means a fault.', "We shall fix each Priority 1 Incident."]
    for n in range(TERMS):
        lines.append(f'"{term(n)}" means this {term(n)}, and\n"{term(n)}ed" shall be construed accordingly.')
    for n in range(CLAUSES):
        cut = term(n).replace(" ", f"\n\nPage {n}\n\n\f")
        lines.append(f"{label(n)} The {cut}ed work is for a Priority 2 Incident.")

    Contract("\n".join(lines)).expect_report(TERMS + 1, TERMS + CLAUSES + 1, undefined=1)


# Every definition has forms before its verb and in the next sentence, and one sentence has a
# parenthesis after each of its 5,000 quotations.
def check_american_wording():
    lines = []
    for n in range(TERMS):
        lines.append(f'"{word(n)}" (including the term "{word(n)}ed") means work.')
        lines.append(f'"{word(n)}ing" has a correlative meaning.')
    lines.append("1.1 We keep " + " or ".join(f'"secret" (the "{word(n)} Paper")' for n in range(TERMS)) + ".")
    for n in range(CLAUSES):
        lines.append(f"{label(n, 2)} Each {word(n)} Paper is {word(n)}ed by\n\f{word(n)}ing.")

    contract = Contract("\n".join(lines))
    contract.expect_report(2 * TERMS, 3 * CLAUSES)
    shown = contract.expect_shown("2.1", 2)
    assert f" | {word(0)}ing.\n" in shown, shown


# No definition has a stop or quotation marks, and each annex comes after all the schedules.
def check_missing_stops():
    lines = ["1.1 The following definitions apply in this clause.", "1.2 Fee means money"]
    lines += [f"{word(n)} means a Fee or a {word(n - 1)}" for n in range(TERMS)]
    lines += [f'\nSchedule {n}\n1. "Fee" means other money.' for n in SCHEDULE_NUMBERS]
    lines += [f"\nAnnex A to Schedule {n}\n1. All Fees are due." for n in SCHEDULE_NUMBERS]

    Contract("\n".join(lines)).expect_report(TERMS + 1 + SCHEDULES, 2 * TERMS + SCHEDULES, circular=1)


# The entries take the layouts in turn, and every tenth is at the top of a page.
def check_glossary():
    layouts = ["{}: {}", "- **{}** – {}", "{}\t{}", "| {} | {} |", "{}\n\n{}"]
    lines = ["1. Words"]
    for n in range(TERMS):
        top = "\f" if n % 10 == 0 else ""
        lines.append(top + layouts[n % 5].format(term(n), f"more than one {term(n + 1)}"))
    for n in range(CLAUSES):
        lines.append(f"{label(n, 2)} Payment for each {term(n)} is due on time, and in full.")

    contract = Contract("\n\n".join(lines))
    contract.expect_report(TERMS, TERMS + CLAUSES, "--glossary", "1", circular=1)
    contract.expect_listed(TERMS + CLAUSES, "--glossary", "1")
    contract.expect_shown("2.1", TERMS, "--glossary", "1")
    report = contract.run("report", exit_code=1)
    assert report.count(" would define it in a glossary.") == TERMS, report[-200:]


# A text that has no clauses announces definitions in each paragraph.
def check_announcements():
    listing = Contract("The following definitions apply.\n\n" * 5 * CLAUSES + "Fee: money.").run("list")
    assert listing.startswith('"Fee", defined at '), listing


# A schedule of definitions has a bulleted pointer to each term's parenthesis.
def check_pointers():
    lines = [f"{label(n)} We pay 500 ({word(n)})." for n in range(TERMS)]
    lines += [f"{label(n)} Each {word(n)} is due." for n in range(TERMS, CLAUSES)]
    lines.append("\nSchedule 1 - Definitions\n")
    lines += [f"- {word(n)}: has the meaning in clause {label(n)}" for n in range(TERMS)]

    contract = Contract("\n".join(lines))
    contract.expect_report(2 * TERMS, CLAUSES - TERMS)
    assert contract.run("list").count("applies throughout") == 2 * TERMS
    contract.expect_shown("100.1", 2)


# One term is in 5,000 parentheses, and a pointer leads to the later half of them.
def check_repeated_parenthesis():
    repeated = "We pay a sum (Fee).\n" * (TERMS // 2)
    Contract(f'1. "Fee" has the meaning in clause 3.\n2. {repeated}3. {repeated}').expect_report(2, TERMS - 1)


# Every meaning has its own term in lower case, and every clause has two slips. A page ends in the
# first, so that the words before it look like a heading.
def check_slips():
    lines = [f'"{word(n)} Fee" means any {word(n).lower()} fee.' for n in range(TERMS)]
    for n in range(CLAUSES):
        slips = f"One {word(n).lower()}\n\fFee or two {word(n).lower()} fees"
        lines.append(f"{label(n)} {slips} make a {word(n)} Fee, which is due on time and in full.")

    contract = Contract("\n".join(lines))
    contract.expect_report(TERMS, CLAUSES)
    report = contract.run("report", "--capitals", exit_code=1)
    assert report.endswith(f"{totals(TERMS, CLAUSES)}, {TERMS} uncapitalized.\n"), report[-200:]
    assert report.count("\n  agreement.txt:") == 2 * CLAUSES


# The meanings are in turn a numbered list, a formula and a summed list, all in one clause, and they
# close into a circle. Each term is priced four times, and each addendum redefines one.
def check_set_out_meanings():
    shapes = [
        '"{}" means:\n1. Rent.\n2. Tax.\n3. The {}.',
        '"{0}" means:\n\n{0} = 2 × A\n\nwhere:\n\nA is the {1}.',
        'You pay:\n\n1. the {1}; and\n\n2. rent,\n\n(together, the "{0}").',
        '"{}" means rent.\n\n\fIt includes the {}.',
    ]
    lines = ["1. Words"] + [shapes[n % 4].format(term(n), term(n + 1)) for n in range(TERMS)]
    lines += ["2. Prices", "\n".join(f"{term(n)}\t£{n}" for n in range(CLAUSES))]
    lines += [f'{word(n)} Addendum\n1. "{term(n)}" means tax.\n2. Pay the {term(n)}.' for n in SCHEDULE_NUMBERS]

    contract = Contract("\n\n".join(lines))
    uses = TERMS + TERMS // 4 + CLAUSES + SCHEDULES
    contract.expect_report(TERMS + SCHEDULES, uses, circular=1)
    contract.expect_listed(uses)
    contract.expect_shown("2", TERMS)


# In a glossary, each meaning names its own term in a header or a key, and they close into a circle.
# A table of entries comes first, and the last meaning's table has 20,000 rows.
def check_tables():
    shapes = [
        '"{0}" means:\n\n| Band | {0} |\n|---|---|\n| Low | one {1} |',
        "{0}: the sum below:\n\nBand\t{0}\nLow\tOne {1}",
        '"{0}" means:\n\nA = 2 × B\n\nwhere:\nA is the {0}\nB is the {1}',
    ]
    lines = ["1. Definitions", "We use these:", "| Fee | the Price |"]
    lines += [shapes[n % 3].format(term(n), term(n + 1)) for n in range(TERMS)]
    lines += ['"Price" means:', "\n".join(f"Each {term(n)}\tTwo visits" for n in range(CLAUSES))]
    lines += ["2. Payment", "2.1 Pay the Fee."]

    contract = Contract("\n\n".join(lines))
    definitions, uses = TERMS + 2, 2 * TERMS + CLAUSES + 2
    contract.expect_report(definitions, uses, circular=1)
    contract.expect_listed(uses)
    contract.expect_shown("2.1", definitions)


CHECKS = [
    check_chain,
    check_page_breaks,
    check_american_wording,
    check_missing_stops,
    check_glossary,
    check_announcements,
    check_pointers,
    check_repeated_parenthesis,
    check_slips,
    check_set_out_meanings,
    check_tables,
]

with ThreadPoolExecutor(max_workers=4) as pool:
    for outcome in [pool.submit(check) for check in CHECKS]:
        outcome.result()
