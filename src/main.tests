// These tests run the real main on a simulated machine, for its files, exit codes and report. Those
// in main_amounts.tests, main_strict.tests and main_fill.tests do the same for their own subjects.
import server/scenarios { CommandResult, run_command, write_file }

const policy = """
  (1) The limit is **ten thousand
  US dollars** (USD 12,000).
  (2) Notice is due in thirty (30) days, for a fee of five euros
  (3) Interest is £ — fourty per cent (40%).
  """

const problems = """
  policy:1:20: words and figure disagree in value
    words:  ten thousand US dollars = USD 10,000.00
    figure: USD 12,000 = USD 12,000.00
  policy:4:21: words and figure can't be compared
    words:  fourty per cent (can't be read)
    figure: 40% = 40%
  policy: 3 pairs, 1 agrees, 1 disagrees, 1 can't be read, 1 label left alone

  """

pub fn with_tool(scene: fn()) {
  scenarios.run(
    main,
    autostart: false,
    files: [("policy", policy), ("good", "two (2) days")],
    scene,
  )
}

test "only a wording with no problems exits with 0" with scenarios {
  with_tool(() => {
    expect run_command("check good") == CommandResult { stdout: "good: 1 pair, 1 agrees\n" }
    expect run_command("check -", input: "") == CommandResult { stdout: "stdin: 0 pairs\n" }
    expect run_command("check", input: "ten euros (€1O)").exit_code == 1
    expect run_command("check policy good")
      == CommandResult { exit_code: 1, stdout: problems + "good: 1 pair, 1 agrees\n" }
  })
}

table Sample | exit_code: Int {
  good       | 0
  policy     | 1
  missing    | 2
}

test "the exit code is that of the worst file, wherever it comes" with scenarios {
  files = [each(Sample.all), each(Sample.all), each(Sample.all)]
  with_tool(() => {
    ended = run_command("check {files.map(file => file.name).join(" ")}")
    expect ended.exit_code == files.map(file => file.exit_code).max()
  })
}

test "a file that can't be read exits with 2, and the rest are still checked" with scenarios {
  with_tool(() => {
    write_file("latin", concat(["ten pounds (", [0xa3], "11)"]))
    expect run_command("check missing latin policy") == CommandResult {
      exit_code: 2,
      stdout: problems,
      stderr: "agree: missing: no such file or folder\nagree: latin: it isn't UTF-8 text\n",
    }

    expect run_command("").exit_code == 2
  })
}

test "a missing file between two others doesn't stop either from being reported" with scenarios {
  with_tool(() => {
    write_file("a.md", "Pay ten euros (EUR 10.01).\n")
    write_file("b.md", "Send two (2) copies.\n")
    expect run_command("check a.md missing.md b.md") == CommandResult {
      exit_code: 2,
      stdout: """
        a.md:1:5: words and figure disagree in value
          words:  ten euros = EUR 10.00
          figure: EUR 10.01 = EUR 10.01
        a.md: 1 pair, 1 disagrees
        b.md: 1 pair, 1 agrees

        """,
      stderr: "agree: missing.md: no such file or folder\n",
    }
  })
}

test "UTF-16 with no byte-order mark isn't taken for UTF-8" with scenarios {
  with_tool(() => {
    input = "ten dollars ($12)\n".chars.map(char => "{char}\u{0}").join("")
    expect run_command(each("check", "fill"), input: input)
      == CommandResult { exit_code: 2, stderr: "agree: stdin: it isn't UTF-8 text\n" }
  })
}

test "each problem is shown with both of its sides" with scenarios {
  with_tool(() => {
    expect run_command("check policy") == CommandResult { exit_code: 1, stdout: problems }
    expect run_command("check", input: "ten (£10) euros") == CommandResult {
      exit_code: 1,
      stdout: """
        stdin:1:1: words and figure disagree in currency
          words:  ten … euros = EUR 10.00
          figure: £10 = GBP 10.00
        stdin: 1 pair, 1 disagrees

        """,
    }
  })
}

test "--all lists what agrees, and the labels" with scenarios {
  with_tool(() => {
    expect run_command("check --all", input: "Clause one (2):\r\n> twenty-\r\n> one (21)").stdout
      == """
        stdin:1:12: (2) is taken as a label
        stdin:2:3: words and figure agree
          words:  twenty-one = 21
          figure: 21 = 21
        stdin: 1 pair, 1 agrees, 1 label left alone

        """
  })
}

test "a count that could be a label is in doubt, for check and fill alike" with scenarios {
  with_tool(() => {
    input = "(1) The Assured shall send ten (2) copies.\n"
    doubt = "stdin:1:32: (2) could be a label or the figure for \"ten\"\n"
    expect run_command(each("check", "check --all"), input: input)
      == CommandResult { exit_code: 1, stdout: doubt + "stdin: 0 pairs, 1 label in doubt\n" }
    expect run_command("fill", input: input)
      == CommandResult { exit_code: 1, stdout: input, stderr: doubt }
  })
}

test "a label in doubt isn't among those that are left alone" with scenarios {
  with_tool(() => {
    input = """
      Notice is **thirty days** (3), as in Clause Four (2).
      The fee is five hundred dollars (50).
      Cover ends after (1) ten days (2) sixty days (3) ninety days.

      """
    expect run_command("check --all", input: input) == CommandResult {
      exit_code: 1,
      stdout: """
        stdin:1:27: (3) could be a label or the figure for "thirty days"
        stdin:1:50: (2) is taken as a label
        stdin:2:33: (50) could be a label or the figure for "five hundred dollars"
        stdin:3:31: (2) is taken as a label
        stdin:3:46: (3) is taken as a label
        stdin: 0 pairs, 2 labels in doubt, 3 labels left alone

        """,
    }
  })
}

test "an unfilled blank is a problem, but a line for a signature isn't" with scenarios {
  with_tool(() => {
    input = "Pay ____ euros (€5) and [words].\nWitness ______ (1)\nDate ______"
    expect run_command("check", input: input) == CommandResult {
      exit_code: 1,
      stdout: """
        stdin:1:5: a blank isn't filled
          words:  ____ euros
          figure: €5 = EUR 5.00
        stdin:1:25: [words] has no figure of its own
        stdin: 1 pair, 2 blanks unfilled

        """,
    }

    expect run_command("check", input: "[WORDS]").exit_code == 1
  })
}

test "each [figure] is reported, with its words if it has any" with scenarios {
  with_tool(() => {
    input = "Pay ten euros ([figure]) within thirty (30) days.\nThe premium is [figure].\n"
    expect run_command("check", input: input) == CommandResult {
      exit_code: 1,
      stdout: """
        stdin:1:5: a blank isn't filled
          words:  ten euros = EUR 10.00
          figure: [figure]
        stdin:2:16: [figure] has no words of its own
        stdin: 2 pairs, 1 agrees, 2 blanks unfilled

        """,
    }
  })
}
