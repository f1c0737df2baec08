// These tests run the real main on a simulated machine.
import server/scenarios { CommandResult, run_command, write_file }

fn with_files(files: [(Str, [u8])], scene: fn()) {
  scenarios.run(main, autostart: false, files: files, scene)
}

fn refused(message: Str) -> CommandResult {
  CommandResult { exit_code: 2, stderr: "terms: {message}\n" }
}

test "files that can't be audited are refused" with scenarios {
  with_files([("a", "Text.")], () => {
    write_file("latin", [u8(0x93), 'A', 0x94])
    expect run_command("a") == CommandResult {}
    expect run_command("a x") == refused(`"x": no such file or folder`)
    expect run_command("latin") == refused(`"latin": it isn't UTF-8 text`)
    expect run_command("a ./a") == refused("./a is given twice")
    expect run_command("").exit_code == 2
  })
}
