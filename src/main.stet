// The command line, and all of the reading and printing.
import cli
import io
import ./filling
import ./pairing
import ./report

// Checks that the amounts in a wording are the same in words as in figures.
type Command =
  | check(files: List<cli.FileOrDash>, CheckOptions)  // report each pair that disagrees
  | fill(file: cli.FileOrDash?)                       // print the wording with its blanks filled

data CheckOptions {
  all: Bool,  // also list the pairs that agree, and the labels
}

Command is cli.Cli {}
CheckOptions is cli.Cli { all as "-a --all" }

// From the best to the worst.
table Outcome | exit_code: u8 {
  clean       | 0
  problems    | 1
  trouble     | 2
}

fn main() -> u8 {
  // A wording is never changed.
  claim never uses files except [files.read]

  command = cli.read<Command>("agree") catch e { return cli.report(e) }
  outcome = match command {
    :check([], options) => check(none, options)
    :check(files, options) => check_each(files, options)
    :fill(file) => fill(file)
  }

  outcome.exit_code
}

// A file that can't be read doesn't stop the others from being checked.
fn check_each(files: [cli.FileOrDash], options: CheckOptions) -> Outcome {
  var worst = Outcome.clean
  for file in files {
    outcome = check(file, options)
    if outcome.exit_code > worst.exit_code { worst = outcome }
  }

  worst
}

fn check(file: cli.FileOrDash?, options: CheckOptions) -> Outcome {
  claim if result == :clean {
    any pairing.find(_) returned findings { findings.is_clean() }
  }

  wording = read_wording(file) catch e { return give_up(e) }
  findings = pairing.find(wording)
  name = name_of(file)
  text = report.listing(name, wording, findings, options.all) + report.summary(name, findings)
  io.with_stdout(add => add(text)) catch e { return give_up(e) }
  if findings.is_clean() { :clean } else { :problems }
}

// Checks what it prints, so that a problem that's still there doesn't pass unnoticed.
fn fill(file: cli.FileOrDash?) -> Outcome {
  claim if result == :clean {
    any pairing.find(_) returned findings { findings.is_clean() }
  }

  filled = filling.fill(read_wording(file) catch e { return give_up(e) })
  findings = pairing.find(filled)
  io.with_stdout(add => add(filled)) catch e { return give_up(e) }
  if findings.is_clean() { return :clean }

  name = name_of(file)
  io.print_error(report.listing(name, filled, findings, lists_all: false).trim_end())
  :problems
}

// Reads standard input if there's no file.
fn read_wording(file: cli.FileOrDash?) -> Text {
  contents = io.reader_or_stdin(file?.path()).read_all()
  contents.into_text() else fail io.Error { path: name_of(file), reason: :not_utf8 }
}

fn name_of(file: cli.FileOrDash?) -> Text {
  if file is some(named) and named.file() is not none { named.text() } else { "stdin" }
}

fn give_up(error: io.Error) -> Outcome {
  io.print_error("agree: {error.unquoted()}")
  :trouble
}
