// Runs the real main on a simulated machine.
import server/scenarios { CommandResult, run_command }
import ../helpers
import ../main

pub fn with_files(files: [(Str, [u8])], scene: fn()) {
  scenarios.run(main.main, autostart: false, files: files, scene)
}

pub fn refused(message: Str) -> CommandResult {
  CommandResult { exit_code: 2, stderr: "terms: {message}\n" }
}

// Checks all that a command prints, given these texts as a.txt, b.txt and so on.
pub fn expect_output(command: Str, texts: [Text], stdout: Str, exit_code: u8 = 0) {
  names = List.filled_by(texts.size, i => "{helpers.file_name(i)}.txt")
  with_files(List.filled_by(texts.size, i => (names[i][..], texts[i].bytes)), () => {
    expect run_command("{command} {names.join(" ")}") == CommandResult { exit_code, stdout }
  })
}
