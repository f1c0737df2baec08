// The command line: reads the files, and prints what the other modules make of them.
import cli
import io
import system
import ./source { Source }

// Audits the defined terms of an agreement and its schedules.
data Options { files: Files }

// The agreement, and then any schedules that are in files of their own.
type Files = List<cli.File> where it.size > 0

Options is cli.Cli { files as "FILE" }

// Why the command couldn't do its job.
type Refusal { message: Text }

fn read_sources(files: Files) -> List<Source> {
  var sources = List<Source>()
  for file in files {
    text = io.read_text(file.path())

    // A second copy would be read as a schedule that redefines every term.
    for at, earlier in sources {
      if earlier.text == text and io.is_same_file(files[at].path(), file.path()) {
        fail Refusal { message: "{file.text()} is given twice" }
      }
    }

    sources.push(Source(file.text(), text))
  }

  sources
}

fn main() -> u8 {
  options = cli.read<Options>("terms") catch e { return cli.report(e) }
  _ = read_sources(options.files) catch failure {
    return match failure {
      io.Error(reason) => io.report(2, "terms: {reason}")
      Refusal(refusal) => io.report(2, "terms: {system.unquoted_line(refusal.message)}")
    }
  }

  0
}
