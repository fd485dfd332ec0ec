// The command line, and all of the reading and printing.
import cli
import io
import ./filling
import ./pairing
import ./report
import ./strict

// Checks that the amounts in a wording are the same in words as in figures.
type Command =
  | check(files: List<cli.FileOrDash>, CheckOptions)  // report each pair that disagrees
  | fill(file: cli.FileOrDash?)                       // print the wording with its blanks filled

data CheckOptions {
  all: Bool,     // also list the pairs that agree, the labels and any lone figures
  strict: Bool,  // also account for the money and rates that are in no pair
}

Command is cli.Cli {}
CheckOptions is cli.Cli { all as "-a --all" }

// From the best to the worst.
table Outcome | exit_code: u8 {
  clean       | 0
  problems    | 1
  trouble     | 2
}

fn main() -> u8 {
  // A wording is never changed.
  claim never uses files except [files.read]

  // Once the command line is understood, the exit code is 0 just if each wording came out clean,
  // and none of those that it names is left out.
  claim cli.report called or (result == 0) == is_all_clean()
  claim cli.report called or any cli.read<Command>(_, _, _, _, _) returned command {
    match command {
      :check([], _) => is_checked(none)
      :check(files, _) => every file in files { is_checked(file) }
      :fill(file) => any fill(named) returned _ { named == file }
    }
  }

  claim before cli.report(_) { cli.read<Command> failed _ }

  command = cli.read<Command>("agree") catch e { return cli.report(e) }
  outcome = match command {
    :check([], options) => check(none, options)
    :check(files, options) => check_each(files, options)
    :fill(file) => fill(file)
  }

  outcome.exit_code
}

spec fn is_checked(file: cli.FileOrDash?) -> Bool {
  any check(named, _) returned _ { named == file }
}

spec fn is_all_clean() -> Bool {
  (every check returned outcome { outcome == :clean })
    and (every fill returned outcome { outcome == :clean })
}

spec fn has_failed() -> Bool { read_wording failed _ or io.with_stdout failed _ }

// A file that can't be read doesn't stop the others from being checked.
fn check_each(files: [cli.FileOrDash], options: CheckOptions) -> Outcome {
  claim every file in files { is_checked(file) }
  claim (result == :clean) == is_all_clean()

  var worst = Outcome.clean
  for file in files {
    outcome = check(file, options)
    if outcome.exit_code > worst.exit_code { worst = outcome }
  }

  worst
}

fn check(file: cli.FileOrDash?, options: CheckOptions) -> Outcome {
  claim (result == :trouble) == has_failed()

  // The outcome and the listing are both about the wording that was read from this file.
  claim result == :trouble or any read_wording(named) returned wording {
    findings = if options.strict { strict.find(wording) } else { pairing.find(wording) }
    named == file
      and (result == :clean) == findings.is_clean()
      and io.printed() is some(out)
      and out.starts_with(report.listing(name_of(file), wording, findings, options.all))
  }

  // It never passes a wording that has a blank for a figure.
  claim result != :clean or any read_wording returned wording { not wording.contains("[figure]") }

  wording = read_wording(file) catch e { return give_up(e) }
  findings = if options.strict { strict.find(wording) } else { pairing.find(wording) }
  name = name_of(file)
  text = report.listing(name, wording, findings, options.all) + report.summary(name, findings)
  io.with_stdout(add => add(text)) catch e { return give_up(e) }
  if findings.is_clean() { :clean } else { :problems }
}

// Checks what it prints, so that a problem that's still there doesn't pass unnoticed.
fn fill(file: cli.FileOrDash?) -> Outcome {
  claim (result == :trouble) == has_failed()

  // It prints this file's wording once filled, and nothing else. The outcome is about that.
  claim result == :trouble or any read_wording(named) returned wording {
    filled = filling.fill(wording)
    named == file
      and io.printed() == filled.bytes
      and (result == :clean) == pairing.find(filled).is_clean()
  }

  // It never succeeds with a blank for a figure left in what it printed.
  claim result != :clean or (io.printed() is some(out) and not out.contains("[figure]"))

  // The problems that are left are listed.
  claim result != :problems or any read_wording returned wording {
    filled = filling.fill(wording)
    any io.print_error(text) returned _ {
      text == report.listing(name_of(file), filled, pairing.find(filled), false).trim_end()
    }
  }

  filled = filling.fill(read_wording(file) catch e { return give_up(e) })
  findings = pairing.find(filled)
  io.with_stdout(add => add(filled)) catch e { return give_up(e) }
  if findings.is_clean() { return :clean }

  name = name_of(file)
  io.print_error(report.listing(name, filled, findings, lists_all: false).trim_end())
  :problems
}

// Reads standard input if there's no file.
fn read_wording(file: cli.FileOrDash?) -> Text {
  // The wording is all that the file holds, byte for byte.
  claim if succeeds {
    any io.reader_or_stdin(path) returned opened {
      path == file?.path() and any io.Reader.read_all(input, _) returned contents {
        identical(input, opened) and contents == result.bytes
      }
    }
  }

  // UTF-16 can be valid UTF-8 too, but with a NUL beside each letter, which would hide every pair.
  claim if succeeds { not result.bytes.has(0) }

  contents = io.reader_or_stdin(file?.path()).read_all()
  not_utf8 = io.Error { path: name_of(file), reason: :not_utf8 }
  if contents.has(0) { fail not_utf8 }
  contents.into_text() else fail not_utf8
}

fn name_of(file: cli.FileOrDash?) -> Text {
  if file is some(named) and named.file() is not none { named.text() } else { "stdin" }
}

fn give_up(error: io.Error) -> Outcome {
  io.print_error("agree: {error.unquoted()}")
  :trouble
}
