// The command line, its files and the sample. The cases for each kind of wording are in commands/.
import server/scenarios { CommandResult, run_command, write_file }
import ./commands/machine { refused, with_files }

test "files that can't be audited are refused" with scenarios {
  with_files([("a", "Text.")], () => {
    write_file("latin", [u8(0x93), 'A', 0x94])
    expect run_command("report a x") == refused(`"x": no such file or folder`)
    expect run_command("report latin") == refused(`"latin": it isn't UTF-8 text`)
    expect run_command("report a a") == refused("a is given twice")
    expect run_command("report a ./a") == refused("./a is given twice")
    expect run_command("report").exit_code == 2
  })
}

test "UTF-16 with no byte-order mark isn't passed as clean" with scenarios {
  with_files([], () => {
    write_file("a", "We pay the Fee.".bytes.flat_map(byte => [byte, 0]))
    expect run_command("report a") == refused("a looks like UTF-16, so save it as UTF-8")
  })
}

test "however a file was saved, it gets the same report or is refused" with scenarios {
  text = "1. \"Fee\" means x.\n2. We pay the Tax.\n"
  saved = each(
    text.bytes.flat_map(byte => [0, byte]),
    text.bytes.flat_map(byte => [byte, 0, 0, 0]),
    text.replace("\n", "\r").into_bytes(),
  )
  with_files([("a", text)], () => {
    expected = run_command("report a")
    write_file("a", "\u{feff}" + text.replace("\n", "\r\n"))
    expect run_command("report a") == expected

    write_file("a", saved)
    refusal = run_command("report a")
    expect refusal.exit_code == 2 and refusal.stdout == ""
  })
}

const agreement: [u8] = embed "../sample/agreement.txt"
const schedule_1: [u8] = embed "../sample/schedule-1.txt"
const schedule_2: [u8] = embed "../sample/schedule-2.txt"

// The sample's files are named a, 1 and 2.
fn with_sample(scene: fn()) {
  with_files([("a", agreement), ("1", schedule_1), ("2", schedule_2)], scene)
}

test "the report on the sample" with scenarios {
  expected = """
    UNDEFINED

    "Service Levels" is not defined
      a:27: "Service Levels" in: Failures to meet the Service Levels earn the Customer one Service Credit each.

    "Due Dates" is not defined where it's used
      a:39: "Due Dates" in: misses two Due Dates; or
      The definition at a:32 applies only in clause 3.

    "Outage" is not defined where it's used
      2:6: "Outage" in: … payable for a day that has an Outage.
      The definition at 1:7 applies only in Schedule 1.

    UNUSED

    "Affiliate" applies throughout, and is never used
      a:11: "Affiliate" in: "Affiliate" means a company that controls, …

    CIRCULAR

    "Charges" and "Service Credit" depend on each other
      "Charges" relies on "Service Credit"
        a:15: "Service Credits" in: … means the Monthly Fee, less any Service Credits.
      "Service Credit" relies on "Charges"
        a:21: "Charges" in: … rebate of five per cent of the Charges.

    12 definitions and 23 uses: 3 undefined, 1 unused, 1 circular, 0 duplicated.

    """

  with_sample(() => {
    expect run_command("report a 1 2") == CommandResult { exit_code: 1, stdout: expected }
  })
}

test "a contract with nothing wrong exits with 0" with scenarios {
  clean = "0 definitions and 0 uses: 0 undefined, 0 unused, 0 circular, 0 duplicated.\n"
  with_files([("empty", ""), ("a", "Ask Jo Bloggs."), ("names", "Jo Bloggs\n")], () => {
    expect run_command("report empty") == CommandResult { stdout: clean }
    expect run_command("report a").exit_code == 1
    expect run_command("report a --names names") == CommandResult { stdout: clean }
  })
}

test "a file's control characters don't reach the terminal" with scenarios {
  with_files([("a", "Pay \u{1b}[2J any Late\nFee.")], () => {
    expect run_command("report a").stdout
      .contains("a:1: \"Late Fee\" in: Pay \u{fffd}[2J any Late Fee.\n")
  })
}

test "a clause is shown with the definitions that govern there" with scenarios {
  expected = """
    Schedule 2, clause 2, at 2:6
        6 | 2. Nothing is payable for a day that has an Outage.

    UNDEFINED

    "Outage" is not defined where it's used
      2:6: "Outage" in: … payable for a day that has an Outage.
      The definition at 1:7 applies only in Schedule 1.

    It relies on 0 definitions.

    """

  with_sample(() => {
    expect run_command("show 'Schedule 2, clause 2' a 1 2") == CommandResult { stdout: expected }

    shown = run_command("show 3.2 a 1 2").stdout
    expect shown.contains(
      "\"Business Day\", defined at a:13, applies throughout\n   13 | \"Business Day\" means a day on which"
    )
    expect shown.contains("\"Charges\" and \"Service Credit\" depend on each other\n")
    expect shown.ends_with("It relies on 6 definitions.\n")

    expect run_command("show 9 a 1 2") == refused(`there's no clause "9" in these files`)
  })
}

test "a listed name is left out, and the other findings stay" with scenarios {
  text = """
    1.1 "Fee" means ten pounds.
    1.2 "Fee" means five pounds.
    2.1 Pay the Fee to Acme Cloud.
    2.2 Pay the Exit Charge.

    """

  expected = """
    UNDEFINED

    "Exit Charge" is not defined
      a.txt:4: "Exit Charge" in: Pay the Exit Charge.

    DUPLICATED

    "Fee" has 2 definitions that apply throughout
      a.txt:1: "Fee" in: "Fee" means ten pounds.
      a.txt:2: "Fee" in: "Fee" means five pounds.

    2 definitions and 1 use: 1 undefined, 0 unused, 0 circular, 1 duplicated.

    """

  with_files([("a.txt", text), ("names.txt", "Acme Cloud\n")], () => {
    expect run_command("report --names names.txt a.txt")
      == CommandResult { exit_code: 1, stdout: expected }
  })
}

test "a clause that's in two parts of a schedule is refused" with scenarios {
  text = "1.1 We agree.\n\nSchedule 1\n\nPart A\n1. We host.\n\nPart B\n1. You pay.\n"
  with_files([("a.txt", text)], () => {
    expect run_command("show 'Schedule 1, clause 1' a.txt") == refused(
      `"Schedule 1, clause 1" could be any of these, so give one in its place: a.txt:6, a.txt:9`
    )
  })
}
