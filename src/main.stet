// The command line: reads the files, and prints what the other modules make of them.
import cli
import io
import system
import ./audit { Audit }
import ./clause
import ./contract { Contract }
import ./listing
import ./references { Place }
import ./report
import ./source { Source }

// Audits the defined terms of an agreement. Give the agreement first, and then any schedules that
// are in files of their own. A CLAUSE is written as 4.2, "Schedule 1, clause 2" or FILE:LINE.
data Options {
  names: cli.File?,      // a list of names that aren't terms, one on each line
  glossary: List<Text>,  // a CLAUSE whose entries define terms without quotation marks
  capitals: Bool,        // have `report` list the terms that have lost their capitals too
  command: Command,
}

type Command =
  | report(files: Files)  // list the undefined, unused and circular terms
  | list(files: Files)    // list each definition with its uses
  // print a clause with the definitions that it relies on
  | show(clause: Text, files: Files)

type Files = List<cli.File> where it.size > 0

Options is cli.Cli { glossary as "--glossary CLAUSE", command as "COMMAND" }

// Why the command couldn't do its job.
type Refusal { message: Text }

// Some files are valid UTF-8, and yet would be read as having no words or only one line.
fn read_text(file: cli.File) -> Text {
  text = io.read_text(file.path())
  if text.bytes.first_items(2).has(0) {
    fail Refusal { message: "{file.text()} looks like UTF-16, so save it as UTF-8" }
  }

  if text.trim().has('\r') and not text.trim().has('\n') {
    fail Refusal { message: "{file.text()} has lines that end with CR alone, so save it with LF" }
  }

  text
}

fn read_sources(files: Files) -> List<Source> {
  var sources = List<Source>()
  for file in files {
    text = read_text(file)

    // A second copy would be read as a schedule that redefines every term.
    for at, earlier in sources {
      if earlier.text == text and io.is_same_file(files[at].path(), file.path()) {
        fail Refusal { message: "{file.text()} is given twice" }
      }
    }

    sources.push(Source(file.text(), text))
  }

  sources
}

fn find_clause(contract: Contract, wanted: Str) -> Place {
  clause.find(contract, wanted) catch e { fail Refusal { message: e.message() } }
}

fn read_audit(files: Files, options: Options) -> Audit {
  listed_names = if options.names is some(file) { read_text(file) } else { "" }
  draft = Contract(read_sources(files))
  glossaries = options.glossary.flat_map(wanted => find_clause(draft, wanted).extent)
  Audit(draft, listed_names, glossaries)
}

// Returns what to print, and the exit code.
fn run(options: Options) -> (Text, u8) {
  match options.command {
    :report(files) => {
      found = report.findings(read_audit(files, options), options.capitals)
      (found.text, if found.finding_count > 0 { 1 } else { 0 })
    }
    :list(files) => (listing.definitions_with_uses(read_audit(files, options)), 0)
    :show(wanted, files) => {
      found = read_audit(files, options)
      (clause.show(found, find_clause(found.contract, wanted)), 0)
    }
  }
}

fn main() -> u8 {
  options = cli.read<Options>("terms") catch e { return cli.report(e) }
  (output, exit_code) = run(options) catch failure {
    return match failure {
      io.Error(reason) => io.report(2, "terms: {reason}")
      Refusal(refusal) => io.report(2, "terms: {system.unquoted_line(refusal.message)}")
    }
  }

  io.with_stdout(add => add(output)) catch e {
    return io.report(3, "terms: the output is incomplete: {e}")
  }

  exit_code
}
