// Runs the real main, to test `fill`: blanks for words, and then blanks for figures.
import server/scenarios { CommandResult, run_command, write_file }
import ./main { with_tool }

test "fill prints the filled wording, and leaves the file alone" with scenarios {
  with_tool(() => {
    write_file("draft", "Pay *[words]* (€5).\n")
    expect run_command("fill draft") == CommandResult { stdout: "Pay *five euros* (€5).\n" }
    expect scenarios.read_file("draft") == "Pay *[words]* (€5).\n"
    expect run_command("fill missing").exit_code == 2
  })
}

test "fill reports a disagreement, and doesn't correct it" with scenarios {
  with_tool(() => {
    expect run_command("fill", input: "[words] (5%)\nten (11) days\n") == CommandResult {
      exit_code: 1,
      stdout: "five per cent (5%)\nten (11) days\n",
      stderr: """
        stdin:2:1: words and figure disagree in value
          words:  ten = 10
          figure: 11 = 11

        """,
    }
  })
}

test "fill writes counts and words in one go" with scenarios {
  with_tool(() => {
    write_file(
      "wording.md",
      "Ship one thousand two hundred ([figure]) cartons within thirty ([figure]) days, for [words] (EUR 750).\n",
    )
    expect run_command("fill wording.md") == CommandResult {
      stdout: "Ship one thousand two hundred (1,200) cartons within thirty (30) days, for seven hundred and fifty euros (EUR 750).\n",
    }
  })
}

test "fill follows a marker's capitals and a unit that's written, and leaves a signature's line"
    with scenarios {
  with_tool(() => {
    input = """
      Pay [Words] (£21), with [WORDS] (2½%) interest.
      Add ____ (5) per cent, and US Dollars ____ only (USD 5.25).
      Witness ______ (1)

      """
    expect run_command("fill", input: input) == CommandResult {
      stdout: """
        Pay Twenty-One Pounds Sterling (£21), with TWO POINT FIVE PER CENT (2½%) interest.
        Add five (5) per cent, and US Dollars five and 25/100 only (USD 5.25).
        Witness ______ (1)

        """,
    }
  })
}

test "a bullet isn't filled, and is still reported" with scenarios {
  with_tool(() => {
    input = "● (USD 500) deductible\n\nA fee of ● (USD 50).\n\n[●] (USD 5) for each certificate.\n"
    unfilled = "stdin:1:1: a blank isn't filled\n  words:  ●\n  figure: USD 500 = USD 500.00\n"
    expect run_command("fill", input: input) == CommandResult {
      exit_code: 1,
      stdout: """
        ● (USD 500) deductible

        A fee of fifty US dollars (USD 50).

        five US dollars (USD 5) for each certificate.

        """,
      stderr: unfilled,
    }

    expect run_command("check", input: "● (USD 500) deductible")
      == CommandResult { exit_code: 1, stdout: unfilled + "stdin: 1 pair, 1 blank unfilled\n" }
  })
}

test "dotted thousands don't fill a blank" with scenarios {
  with_tool(() => {
    refused = "Limit: [words] (EUR 250.000).\nExcess: [words] euros (5.000).\n"
    expect run_command("fill", input: refused + "Fee: [words] (KWD 8.441).\n") == CommandResult {
      exit_code: 1,
      stdout: refused
        + "Fee: eight Kuwaiti dinars and four hundred and forty-one fils (KWD 8.441).\n",
      stderr: """
        stdin:1:8: a blank isn't filled
          words:  [words]
          figure: EUR 250.000 (can't be read)
        stdin:2:9: a blank isn't filled
          words:  [words] euros
          figure: 5.000 (can't be read)

        """,
    }
  })
}

test "a blank for another country's money stays" with scenarios {
  with_tool(() => {
    refused = "Limit: Jamaican Dollars [words] (USD 10,000).\n"
    expect run_command("fill", input: refused + "Excess: Canadian Dollars [words] (CAD 500).\n")
      == CommandResult {
        exit_code: 1,
        stdout: refused + "Excess: Canadian Dollars five hundred (CAD 500).\n",
        stderr: """
          stdin:1:8: a blank isn't filled
            words:  Jamaican Dollars [words]
            figure: USD 10,000 = USD 10,000.00

          """,
      }
  })
}

test "a shipping abbreviation after a sum isn't its scale" with scenarios {
  with_tool(() => {
    input = """
      A fee of [words] (USD 50 B/L fee).
      Freight of [words] (USD 25 M/T).
      A survey at [words] (USD 500 M/V Aurora).
      A limit of [words] (USD 5M/vessel).
      A limit of [words] (USD 2 M).

      """
    expect run_command("fill", input: input) == CommandResult {
      stdout: """
        A fee of fifty US dollars (USD 50 B/L fee).
        Freight of twenty-five US dollars (USD 25 M/T).
        A survey at five hundred US dollars (USD 500 M/V Aurora).
        A limit of five million US dollars (USD 5M/vessel).
        A limit of two million US dollars (USD 2 M).

        """,
    }
  })
}

test "fill writes the figure for a sum" with scenarios {
  with_tool(() => {
    input = """
      The limit is **Two Million Five Hundred
      Thousand US Dollars** ([figure]) any one vessel.
      Pay ten thousand euros and five cents ([figure]), five hundred yen ([figure]) or Pounds Sterling Ninety Only (*[figure]*).
      The deductible is five hundred dollars each and every loss ([figure]).

      """
    expect run_command("fill", input: input) == CommandResult {
      stdout: """
        The limit is **Two Million Five Hundred
        Thousand US Dollars** (USD 2,500,000.00) any one vessel.
        Pay ten thousand euros and five cents (EUR 10,000.05), five hundred yen (JPY 500) or Pounds Sterling Ninety Only (*GBP 90.00*).
        The deductible is five hundred dollars each and every loss ($500.00).

        """,
    }
  })
}

test "fill writes the figure for a rate" with scenarios {
  with_tool(() => {
    input = """
      Brokerage is twelve and a half per cent ([figure]), and the rate is one-quarter of one per cent ([figure]).
      War risks cost two per mille ([figure]), plus fifty basis points ([figure]). Add ten ([figure]) per cent.

      """
    expect run_command("fill", input: input) == CommandResult {
      stdout: """
        Brokerage is twelve and a half per cent (12.5%), and the rate is one-quarter of one per cent (0.25%).
        War risks cost two per mille (2‰), plus fifty basis points (50 bps). Add ten (10) per cent.

        """,
    }
  })
}

test "a [figure] gets a count or a sum by what it stands beside, or stays" with scenarios {
  with_tool(() => {
    input = """
      Pay in euros thirty ([figure]) days later.
      Pay ten euros any one package ([figure]).
      See Clause four ([figure]).
      Brokerage is one-third per cent ([figure]).

      """
    expect run_command("fill", input: input) == CommandResult {
      exit_code: 1,
      stdout: """
        Pay in euros thirty (30) days later.
        Pay ten euros any one package (EUR 10.00).
        See Clause four ([figure]).
        Brokerage is one-third per cent ([figure]).

        """,
      stderr: """
        stdin:3:18: [figure] has no words of its own
        stdin:4:14: a blank isn't filled
          words:  one-third per cent = 1/3%
          figure: [figure]

        """,
    }
  })
}

test "a [figure] that can't be filled stays, and is reported" with scenarios {
  with_tool(() => {
    input = """
      Pay ten dinars ([figure]), fourty euros ([figure]) and twenty euros ([figure]).
      The fee is ten dollars ($____).

      """
    expect run_command("fill", input: input) == CommandResult {
      exit_code: 1,
      stdout: """
        Pay ten dinars ([figure]), fourty euros ([figure]) and twenty euros (EUR 20.00).
        The fee is ten dollars ($____).

        """,
      stderr: """
        stdin:1:5: a blank isn't filled
          words:  ten dinars = 10.000 dinars
          figure: [figure]
        stdin:1:28: a blank isn't filled
          words:  fourty euros (can't be read)
          figure: [figure]
        stdin:2:12: words and figure can't be compared
          words:  ten dollars = 10.00 dollars
          figure: $____ (can't be read)

        """,
    }
  })
}

test "fill tells the cents from the sum before them, with no \"and\" between" with scenarios {
  with_tool(() => {
    input = """
      Pay US Dollars Ten Thousand Fifty Cents Only ([figure]).
      Pay Indian Rupees One Thousand Five Hundred, Fifty Paise Only ([figure]).
      Pay US Dollars One Hundred Twenty Five Cents ([figure]).
      Pay Euros One Hundred Twenty, Five Cents ([figure]).
      Pay Euros One Thousand 50/100 Only ([figure]).
      Pay US Dollars Fifty Cents ([figure]) or one hundred and fifty US cents ([figure]).

      """
    expect run_command("fill", input: input) == CommandResult {
      stdout: """
        Pay US Dollars Ten Thousand Fifty Cents Only (USD 10,000.50).
        Pay Indian Rupees One Thousand Five Hundred, Fifty Paise Only (INR 1,500.50).
        Pay US Dollars One Hundred Twenty Five Cents (USD 100.25).
        Pay Euros One Hundred Twenty, Five Cents (EUR 120.05).
        Pay Euros One Thousand 50/100 Only (EUR 1,000.50).
        Pay US Dollars Fifty Cents (USD 0.50) or one hundred and fifty US cents (USD 1.50).

        """,
    }
  })
}

test "a [figure] stays if the word point could be a noun or a decimal point" with scenarios {
  with_tool(() => {
    input = """
      Attachment Point

      Five Million US Dollars ([figure]).

      At the discharge point thirty ([figure]) days are allowed.
      At any one point five hundred dollars ([figure]) is the limit.
      At the discharge point, thirty ([figure]) days are allowed.
      The rate is zero point three seven five per cent ([figure]).

      """
    ended = run_command("fill", input: input)
    expect ended.exit_code == 1 and ended.stderr.contains("can't be read")
    expect ended.stdout == """
      Attachment Point

      Five Million US Dollars (USD 5,000,000.00).

      At the discharge point thirty ([figure]) days are allowed.
      At any one point five hundred dollars ([figure]) is the limit.
      At the discharge point, thirty (30) days are allowed.
      The rate is zero point three seven five per cent (0.375%).

      """
  })
}

test "a [figure] stays after a name that several countries' money has" with scenarios {
  with_tool(() => {
    input = """
      Pay ten thousand pesos ([figure]) in Manila.
      Pay ten francs ([figure]), one riyal ([figure]), ten dirhams ([figure]) or ten kronor ([figure]).
      Pay Rupees Twelve Lakh Only ([figure]).
      Pay ten Mexican pesos ([figure]), Indian Rupees Ten ([figure]) or ten pounds ([figure]).
      Pay ten thousand H.K. dollars ([figure]).
      Pay [words] ($10,000 Can.).
      Pay [words] (Rs. 500).

      """
    ended = run_command("fill", input: input)
    expect ended.exit_code == 1 and ended.stderr.contains("a blank isn't filled")
    expect ended.stdout == """
      Pay ten thousand pesos ([figure]) in Manila.
      Pay ten francs ([figure]), one riyal ([figure]), ten dirhams ([figure]) or ten kronor ([figure]).
      Pay Rupees Twelve Lakh Only ([figure]).
      Pay ten Mexican pesos (MXN 10.00), Indian Rupees Ten (INR 10.00) or ten pounds (GBP 10.00).
      Pay ten thousand H.K. dollars (HKD 10,000.00).
      Pay ten thousand Canadian dollars ($10,000 Can.).
      Pay five hundred Indian rupees (Rs. 500).

      """
  })
}

test "fill takes a country from either side of the money's name, or from its cents" with scenarios {
  with_tool(() => {
    input = """
      Pay ten pesos of Mexico ([figure]) or Saudi Arabian Riyals Ten ([figure]).
      Pay ten pesos and five Mexican centavos ([figure]).
      Pay ten yuan ([figure]) or fifty paise ([figure]).
      Pay Kuwaiti Dinars Ten Thousand Two Hundred Fifty Fils ([figure]).
      Pay [words] (500 pesos).

      """
    expect run_command("fill", input: input) == CommandResult {
      stdout: """
        Pay ten pesos of Mexico (MXN 10.00) or Saudi Arabian Riyals Ten (SAR 10.00).
        Pay ten pesos and five Mexican centavos (MXN 10.05).
        Pay ten yuan (CNY 10.00) or fifty paise (INR 0.50).
        Pay Kuwaiti Dinars Ten Thousand Two Hundred Fifty Fils (KWD 10,000.250).
        Pay five hundred pesos (500 pesos).

        """,
    }
  })
}
