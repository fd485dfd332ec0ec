// These tests run the real main on a simulated machine.
import server/scenarios { CommandResult, run_command, write_file }

const policy = """
  (1) The limit is **ten thousand
  US dollars** (USD 12,000).
  (2) Notice is due in thirty (30) days, for a fee of five euros
  (3) Interest is £ — fourty per cent (40%).
  """

const problems = """
  policy:1:20: words and figure disagree in value
    words:  ten thousand US dollars = USD 10,000.00
    figure: USD 12,000 = USD 12,000.00
  policy:4:21: words and figure can't be compared
    words:  fourty per cent (can't be read)
    figure: 40% = 40%
  policy: 3 pairs, 1 agrees, 1 disagrees, 1 can't be read, 1 label left alone

  """

fn with_tool(scene: fn()) {
  scenarios.run(
    main,
    autostart: false,
    files: [("policy", policy), ("good", "two (2) days")],
    scene,
  )
}

test "each problem is shown with both of its sides" with scenarios {
  with_tool(() => {
    expect run_command("check policy") == CommandResult { exit_code: 1, stdout: problems }
    expect run_command("check", input: "ten (£10) euros") == CommandResult {
      exit_code: 1,
      stdout: """
        stdin:1:1: words and figure disagree in currency
          words:  ten … euros = EUR 10.00
          figure: £10 = GBP 10.00
        stdin: 1 pair, 1 disagrees

        """,
    }
  })
}

test "only a wording with no problems exits with 0" with scenarios {
  with_tool(() => {
    expect run_command("check good") == CommandResult { stdout: "good: 1 pair, 1 agrees\n" }
    expect run_command("check -", input: "") == CommandResult { stdout: "stdin: 0 pairs\n" }
    expect run_command("check", input: "ten euros (€1O)").exit_code == 1
    expect run_command("check policy good")
      == CommandResult { exit_code: 1, stdout: problems + "good: 1 pair, 1 agrees\n" }
  })
}

table Sample | exit_code: Int {
  good       | 0
  policy     | 1
  missing    | 2
}

test "the exit code is that of the worst file, wherever it comes" with scenarios {
  files = [each(Sample.all), each(Sample.all), each(Sample.all)]
  with_tool(() => {
    ended = run_command("check {files.map(file => file.name).join(" ")}")
    expect ended.exit_code == files.map(file => file.exit_code).max()
  })
}

test "--all lists what agrees, and the labels" with scenarios {
  with_tool(() => {
    expect run_command("check --all", input: "Clause one (2):\r\n> twenty-\r\n> one (21)").stdout
      == """
        stdin:1:12: (2) is taken as a label
        stdin:2:3: words and figure agree
          words:  twenty-one = 21
          figure: 21 = 21
        stdin: 1 pair, 1 agrees, 1 label left alone

        """
  })
}

test "a file that can't be read exits with 2, and the rest are still checked" with scenarios {
  with_tool(() => {
    write_file("latin", concat(["ten pounds (", [0xa3], "11)"]))
    expect run_command("check missing latin policy") == CommandResult {
      exit_code: 2,
      stdout: problems,
      stderr: "agree: missing: no such file or folder\nagree: latin: it isn't UTF-8 text\n",
    }

    expect run_command("").exit_code == 2
  })
}

test "an unfilled blank is a problem, but a line for a signature isn't" with scenarios {
  with_tool(() => {
    input = "Pay ____ euros (€5) and [words].\nWitness ______ (1)\nDate ______"
    expect run_command("check", input: input) == CommandResult {
      exit_code: 1,
      stdout: """
        stdin:1:5: a blank isn't filled
          words:  ____ euros
          figure: €5 = EUR 5.00
        stdin:1:25: [words] has no figure of its own
        stdin: 1 pair, 2 blanks unfilled

        """,
    }

    expect run_command("check", input: "[WORDS]").exit_code == 1
  })
}

test "fill prints the filled wording, and leaves the file alone" with scenarios {
  with_tool(() => {
    write_file("draft", "Pay *[words]* (€5).\n")
    expect run_command("fill draft") == CommandResult { stdout: "Pay *five euros* (€5).\n" }
    expect scenarios.read_file("draft") == "Pay *[words]* (€5).\n"
    expect run_command("fill missing").exit_code == 2
  })
}

test "fill reports a disagreement, and doesn't correct it" with scenarios {
  with_tool(() => {
    expect run_command("fill", input: "[words] (5%)\nten (11) days\n") == CommandResult {
      exit_code: 1,
      stdout: "five per cent (5%)\nten (11) days\n",
      stderr: """
        stdin:2:1: words and figure disagree in value
          words:  ten = 10
          figure: 11 = 11

        """,
    }
  })
}

test "dotted thousands don't fill a blank" with scenarios {
  with_tool(() => {
    refused = "Limit: [words] (EUR 250.000).\nExcess: [words] euros (5.000).\n"
    expect run_command("fill", input: refused + "Fee: [words] (KWD 8.441).\n") == CommandResult {
      exit_code: 1,
      stdout: refused
        + "Fee: eight Kuwaiti dinars and four hundred and forty-one fils (KWD 8.441).\n",
      stderr: """
        stdin:1:8: a blank isn't filled
          words:  [words]
          figure: EUR 250.000 (can't be read)
        stdin:2:9: a blank isn't filled
          words:  [words] euros
          figure: 5.000 (can't be read)

        """,
    }
  })
}

test "dotted thousands can't be read, but a price, a rate and a scale can" with scenarios {
  with_tool(() => {
    input = """
      A fee of ten euros (EUR 10.000).
      A rate of twelve and one-half cents ($0.125), or one and one-eighth per cent (1.125%).
      A limit of one million one hundred and twenty-five thousand dollars (USD 1.125 million).

      """
    expect run_command("check", input: input) == CommandResult {
      exit_code: 1,
      stdout: """
        stdin:1:10: words and figure can't be compared
          words:  ten euros = EUR 10.00
          figure: EUR 10.000 (can't be read)
        stdin: 4 pairs, 3 agree, 1 can't be read

        """,
    }
  })
}

test "a count that could be a label is in doubt, for check and fill alike" with scenarios {
  with_tool(() => {
    input = "(1) The Assured shall send ten (2) copies.\n"
    doubt = "stdin:1:32: (2) could be a label or the figure for \"ten\"\n"
    expect run_command(each("check", "check --all"), input: input)
      == CommandResult { exit_code: 1, stdout: doubt + "stdin: 0 pairs, 1 label in doubt\n" }
    expect run_command("fill", input: input)
      == CommandResult { exit_code: 1, stdout: input, stderr: doubt }
  })
}

test "a label in doubt isn't among those that are left alone" with scenarios {
  with_tool(() => {
    input = """
      Notice is **thirty days** (3), as in Clause Four (2).
      The fee is five hundred dollars (50).
      Cover ends after (1) ten days (2) sixty days (3) ninety days.

      """
    expect run_command("check --all", input: input) == CommandResult {
      exit_code: 1,
      stdout: """
        stdin:1:27: (3) could be a label or the figure for "thirty days"
        stdin:1:50: (2) is taken as a label
        stdin:2:33: (50) could be a label or the figure for "five hundred dollars"
        stdin:3:31: (2) is taken as a label
        stdin:3:46: (3) is taken as a label
        stdin: 0 pairs, 2 labels in doubt, 3 labels left alone

        """,
    }
  })
}

test "another country's money can't be read, in either order of pair" with scenarios {
  with_tool(() => {
    input = """
      Limit: Pakistani Rupees Ten Thousand (INR 10,000).
      Excess: GBP 10 (Egyptian Pounds Ten).
      Sum Insured Rupees Ten Thousand (INR 10,000).

      """
    expect run_command("check", input: input) == CommandResult {
      exit_code: 1,
      stdout: """
        stdin:1:8: words and figure can't be compared
          words:  Pakistani Rupees Ten Thousand (can't be read)
          figure: INR 10,000 = INR 10,000.00
        stdin:2:9: words and figure can't be compared
          words:  Egyptian Pounds Ten (can't be read)
          figure: GBP 10 = GBP 10.00
        stdin: 3 pairs, 1 agrees, 2 can't be read

        """,
    }
  })
}

test "a blank for another country's money stays" with scenarios {
  with_tool(() => {
    refused = "Limit: Jamaican Dollars [words] (USD 10,000).\n"
    expect run_command("fill", input: refused + "Excess: Canadian Dollars [words] (CAD 500).\n")
      == CommandResult {
        exit_code: 1,
        stdout: refused + "Excess: Canadian Dollars five hundred (CAD 500).\n",
        stderr: """
          stdin:1:8: a blank isn't filled
            words:  Jamaican Dollars [words]
            figure: USD 10,000 = USD 10,000.00

          """,
      }
  })
}

test "a bullet isn't filled, and is still reported" with scenarios {
  with_tool(() => {
    input = "● (USD 500) deductible\n\nA fee of ● (USD 50).\n\n[●] (USD 5) for each certificate.\n"
    unfilled = "stdin:1:1: a blank isn't filled\n  words:  ●\n  figure: USD 500 = USD 500.00\n"
    expect run_command("fill", input: input) == CommandResult {
      exit_code: 1,
      stdout: """
        ● (USD 500) deductible

        A fee of fifty US dollars (USD 50).

        five US dollars (USD 5) for each certificate.

        """,
      stderr: unfilled,
    }

    expect run_command("check", input: "● (USD 500) deductible")
      == CommandResult { exit_code: 1, stdout: unfilled + "stdin: 1 pair, 1 blank unfilled\n" }
  })
}

test "UTF-16 with no byte-order mark isn't taken for UTF-8" with scenarios {
  with_tool(() => {
    input = "ten dollars ($12)\n".chars.map(char => "{char}\u{0}").join("")
    expect run_command(each("check", "fill"), input: input)
      == CommandResult { exit_code: 2, stderr: "agree: stdin: it isn't UTF-8 text\n" }
  })
}

test "--strict counts a lone figure, and lists it with --all" with scenarios {
  with_tool(() => {
    input = """
      4.2 Under Clause 7 the limit is USD 5 million at 0.05%, payable in euros ten days after 8 January 2027.
      The fee is ten dollars ($10, or EUR 9). No one won.

      """
    summary = "stdin: 1 pair, 1 agrees, 3 in figures alone\n"
    expect run_command("check --strict", input: input) == CommandResult { stdout: summary }
    expect run_command("check --strict --all", input: input) == CommandResult {
      stdout: """
        stdin:1:33: a figure stands alone
          figure: USD 5 million = USD 5,000,000.00
        stdin:1:50: a figure stands alone
          figure: 0.05% = 0.05%
        stdin:2:12: words and figure agree
          words:  ten dollars = 10.00 dollars
          figure: $10 = 10.00 dollars
        stdin:2:33: a figure stands alone
          figure: EUR 9 = EUR 9.00
        {summary}
        """,
    }
  })
}

test "a lone figure that can't be read is a problem, but only with --strict" with scenarios {
  with_tool(() => {
    expect run_command("check", input: "THB 12") == CommandResult { stdout: "stdin: 0 pairs\n" }
    expect run_command("check --strict", input: "THB 12") == CommandResult {
      exit_code: 1,
      stdout: """
        stdin:1:1: a figure stands alone
          figure: THB 12 (can't be read)
        stdin: 0 pairs, 1 in figures alone

        """,
    }
  })
}

test "lone words are a problem" with scenarios {
  with_tool(() => {
    input = """
      Deductible: five hundred dollars net ($750).
      Brokerage is **fifteen
      per cent**, paid in thirty (30) days.

      """
    expect run_command("check --strict", input: input) == CommandResult {
      exit_code: 1,
      stdout: """
        stdin:1:13: words stand alone
          words:  five hundred dollars = 500.00 dollars
        stdin:2:16: words stand alone
          words:  fifteen per cent = 15%
        stdin: 1 pair, 1 agrees, 2 in words alone, 1 in figures alone

        """,
    }
  })
}

test "lone amounts are refused as a pair's sides are" with scenarios {
  with_tool(() => {
    input = """
      Premium: one million baht (THB 2,000,000).
      The excess is EUR 250.000 at sea, fourty dollars by air, and on land Egyptian Pounds Ten.

      """
    expect run_command("check --strict", input: input) == CommandResult {
      exit_code: 1,
      stdout: """
        stdin:1:28: a figure stands alone
          figure: THB 2,000,000 (can't be read)
        stdin:2:15: a figure stands alone
          figure: EUR 250.000 (can't be read)
        stdin:2:35: words stand alone
          words:  fourty dollars (can't be read)
        stdin:2:70: words stand alone
          words:  Egyptian Pounds Ten (can't be read)
        stdin: 0 pairs, 2 in words alone, 2 in figures alone

        """,
    }
  })
}

test "the words before a label are lone, unless it's in doubt" with scenarios {
  with_tool(() => {
    input = """
      The fee is five hundred dollars (50).

      The excess is (1) ten dollars (2) sixty dollars (3) ninety dollars.

      Pay [words] (USD 5).

      """
    expect run_command("check --strict", input: input) == CommandResult {
      exit_code: 1,
      stdout: """
        stdin:1:33: (50) could be a label or the figure for "five hundred dollars"
        stdin:3:19: words stand alone
          words:  ten dollars = 10.00 dollars
        stdin:3:35: words stand alone
          words:  sixty dollars = 60.00 dollars
        stdin:3:53: words stand alone
          words:  ninety dollars = 90.00 dollars
        stdin:5:5: a blank isn't filled
          words:  [words]
          figure: USD 5 = USD 5.00
        stdin: 1 pair, 1 blank unfilled, 1 label in doubt, 2 labels left alone, 3 in words alone

        """,
    }
  })
}

test "a certificate is checked, but only with --strict" with scenarios {
  with_tool(() => {
    write_file(
      "a.md",
      """
        | Sum insured | USD 275,000.00 |
        | **Amount in words** | US Dollars Two Hundred and Fifty-Seven Thousand Only |
        | Invoice value | USD 257,000.00 |

        """,
    )
    write_file(
      "b.txt",
      "Amount insured: EUR 48,300.00\n\nSAY: EUROS FORTY-EIGHT THOUSAND\nTHREE HUNDRED ONLY\n",
    )
    expect run_command("check --strict a.md b.txt") == CommandResult {
      exit_code: 1,
      stdout: """
        a.md:1:17: words and figure disagree in value
          words:  US Dollars Two Hundred and Fifty-Seven Thousand = USD 257,000.00
          figure: USD 275,000.00 = USD 275,000.00
        a.md: 1 pair, 1 disagrees, 1 in figures alone
        b.txt: 1 pair, 1 agrees

        """,
    }

    expect run_command("check --strict b.txt")
      == CommandResult { stdout: "b.txt: 1 pair, 1 agrees\n" }
    expect run_command("check --all a.md b.txt")
      == CommandResult { stdout: "a.md: 0 pairs\nb.txt: 0 pairs\n" }
  })
}

test "cued words take the later figure only if the earlier has no cue" with scenarios {
  with_tool(() => {
    input = """
      Invoice value: GBP 1,000
      Sum insured in words: one thousand one hundred pounds sterling
      Sum insured in figures: GBP 1,100
      Duty in words: nine hundred US dollars
      Duty in figures: CAD 900

      """
    expect run_command("check --strict --all", input: input) == CommandResult {
      exit_code: 1,
      stdout: """
        stdin:1:16: a figure stands alone
          figure: GBP 1,000 = GBP 1,000.00
        stdin:2:23: words and figure agree
          words:  one thousand one hundred pounds sterling = GBP 1,100.00
          figure: GBP 1,100 = GBP 1,100.00
        stdin:4:16: words and figure disagree in currency
          words:  nine hundred US dollars = USD 900.00
          figure: CAD 900 = CAD 900.00
        stdin: 2 pairs, 1 agrees, 1 disagrees, 1 in figures alone

        """,
    }
  })
}

test "cued words that find no partner stay lone" with scenarios {
  with_tool(() => {
    input = """
      Sum insured: USD 500
      Rate: 2%
      In words: five hundred US dollars

      Freight: EUR 60

      The goods are under deck.

      In words: sixty euros

      The fee is ten euros (EUR 10). In words: ten euros

      """
    expect run_command("check --strict", input: input) == CommandResult {
      exit_code: 1,
      stdout: """
        stdin:3:11: words stand alone
          words:  five hundred US dollars = USD 500.00
        stdin:9:11: words stand alone
          words:  sixty euros = EUR 60.00
        stdin:11:42: words stand alone
          words:  ten euros = EUR 10.00
        stdin: 1 pair, 1 agrees, 3 in words alone, 3 in figures alone

        """,
    }
  })
}

test "a figure that its sign touches is a sum before a measure" with scenarios {
  with_tool(() => {
    input = "Claims are subject to the $500 package limit, and are paid in USD 30 days later.\n"
    expect run_command("check --strict --all", input: input) == CommandResult {
      stdout: """
        stdin:1:27: a figure stands alone
          figure: $500 = 500.00 dollars
        stdin: 0 pairs, 1 in figures alone

        """,
    }
  })
}

test "each [figure] is reported, with its words if it has any" with scenarios {
  with_tool(() => {
    input = "Pay ten euros ([figure]) within thirty (30) days.\nThe premium is [figure].\n"
    expect run_command("check", input: input) == CommandResult {
      exit_code: 1,
      stdout: """
        stdin:1:5: a blank isn't filled
          words:  ten euros = EUR 10.00
          figure: [figure]
        stdin:2:16: [figure] has no words of its own
        stdin: 2 pairs, 1 agrees, 2 blanks unfilled

        """,
    }
  })
}

test "words with a [figure] aren't lone" with scenarios {
  with_tool(() => {
    input = "Brokerage is fifteen per cent ([figure]), and the fee is two hundred pounds.\n"
    expect run_command("check --strict", input: input) == CommandResult {
      exit_code: 1,
      stdout: """
        stdin:1:14: a blank isn't filled
          words:  fifteen per cent = 15%
          figure: [figure]
        stdin:1:58: words stand alone
          words:  two hundred pounds = GBP 200.00
        stdin: 1 pair, 1 blank unfilled, 1 in words alone

        """,
    }
  })
}

test "fill writes the figure for a sum" with scenarios {
  with_tool(() => {
    input = """
      The limit is **Two Million Five Hundred
      Thousand US Dollars** ([figure]) any one vessel.
      Pay ten thousand euros and five cents ([figure]), five hundred yen ([figure]) or Pounds Sterling Ninety Only (*[figure]*).
      The deductible is five hundred dollars each and every loss ([figure]).

      """
    expect run_command("fill", input: input) == CommandResult {
      stdout: """
        The limit is **Two Million Five Hundred
        Thousand US Dollars** (USD 2,500,000.00) any one vessel.
        Pay ten thousand euros and five cents (EUR 10,000.05), five hundred yen (JPY 500) or Pounds Sterling Ninety Only (*GBP 90.00*).
        The deductible is five hundred dollars each and every loss ($500.00).

        """,
    }
  })
}

test "fill writes the figure for a rate" with scenarios {
  with_tool(() => {
    input = """
      Brokerage is twelve and a half per cent ([figure]), and the rate is one-quarter of one per cent ([figure]).
      War risks cost two per mille ([figure]), plus fifty basis points ([figure]). Add ten ([figure]) per cent.

      """
    expect run_command("fill", input: input) == CommandResult {
      stdout: """
        Brokerage is twelve and a half per cent (12.5%), and the rate is one-quarter of one per cent (0.25%).
        War risks cost two per mille (2‰), plus fifty basis points (50 bps). Add ten (10) per cent.

        """,
    }
  })
}

test "fill writes counts and words in one go" with scenarios {
  with_tool(() => {
    write_file(
      "wording.md",
      "Ship one thousand two hundred ([figure]) cartons within thirty ([figure]) days, for [words] (EUR 750).\n",
    )
    expect run_command("fill wording.md") == CommandResult {
      stdout: "Ship one thousand two hundred (1,200) cartons within thirty (30) days, for seven hundred and fifty euros (EUR 750).\n",
    }
  })
}

test "a [figure] that can't be filled stays, and is reported" with scenarios {
  with_tool(() => {
    input = """
      Pay ten dinars ([figure]), fourty euros ([figure]) and twenty euros ([figure]).
      The fee is ten dollars ($____).

      """
    expect run_command("fill", input: input) == CommandResult {
      exit_code: 1,
      stdout: """
        Pay ten dinars ([figure]), fourty euros ([figure]) and twenty euros (EUR 20.00).
        The fee is ten dollars ($____).

        """,
      stderr: """
        stdin:1:5: a blank isn't filled
          words:  ten dinars = 10.000 dinars
          figure: [figure]
        stdin:1:28: a blank isn't filled
          words:  fourty euros (can't be read)
          figure: [figure]
        stdin:2:12: words and figure can't be compared
          words:  ten dollars = 10.00 dollars
          figure: $____ (can't be read)

        """,
    }
  })
}

test "fill tells the cents from the sum before them, with no \"and\" between" with scenarios {
  with_tool(() => {
    input = """
      Pay US Dollars Ten Thousand Fifty Cents Only ([figure]).
      Pay Indian Rupees One Thousand Five Hundred, Fifty Paise Only ([figure]).
      Pay US Dollars One Hundred Twenty Five Cents ([figure]).
      Pay Euros One Hundred Twenty, Five Cents ([figure]).
      Pay Euros One Thousand 50/100 Only ([figure]).
      Pay US Dollars Fifty Cents ([figure]) or one hundred and fifty US cents ([figure]).

      """
    expect run_command("fill", input: input) == CommandResult {
      stdout: """
        Pay US Dollars Ten Thousand Fifty Cents Only (USD 10,000.50).
        Pay Indian Rupees One Thousand Five Hundred, Fifty Paise Only (INR 1,500.50).
        Pay US Dollars One Hundred Twenty Five Cents (USD 100.25).
        Pay Euros One Hundred Twenty, Five Cents (EUR 120.05).
        Pay Euros One Thousand 50/100 Only (EUR 1,000.50).
        Pay US Dollars Fifty Cents (USD 0.50) or one hundred and fifty US cents (USD 1.50).

        """,
    }
  })
}

test "a certificate's cents are read, however they're written" with scenarios {
  with_tool(() => {
    input = """
      Sum insured: USD 1,000.00
      Say: US Dollars One Thousand 50/100 Only

      Duty: USD 2,000.00
      Say: US Dollars Two Thousand and Cts Fifty Only

      Freight: USD 3,000.50
      Say: Three Thousand US Dollars 50/100 Only

      Tax: INR 4,000.50
      Say: Rupees Four Thousand and Paisas Fifty Only

      The fee is USD 500.25 (US Dollars Five Hundred and Cts Twenty-Five Only).

      """
    expect run_command("check --strict", input: input) == CommandResult {
      exit_code: 1,
      stdout: """
        stdin:1:14: words and figure disagree in value
          words:  US Dollars One Thousand 50/100 = USD 1,000.50
          figure: USD 1,000.00 = USD 1,000.00
        stdin:4:7: words and figure disagree in value
          words:  US Dollars Two Thousand and Cts Fifty = USD 2,000.50
          figure: USD 2,000.00 = USD 2,000.00
        stdin: 5 pairs, 3 agree, 2 disagree

        """,
    }
  })
}

test "a heading that ends with Point is no part of the amount below it" with scenarios {
  with_tool(() => {
    input = """
      Attachment Point

      Five Million US Dollars (USD 500,000)

      Attachment Point

      Five Per Cent (5%)

      A rate of point five per cent (0.5%) applies to one point five million euros (EUR 1,500,000).

      """
    expect run_command("check", input: input) == CommandResult {
      exit_code: 1,
      stdout: """
        stdin:3:1: words and figure disagree in value
          words:  Five Million US Dollars = USD 5,000,000.00
          figure: USD 500,000 = USD 500,000.00
        stdin: 4 pairs, 3 agree, 1 disagrees

        """,
    }
  })
}

test "a [figure] stays if the word point could be a noun or a decimal point" with scenarios {
  with_tool(() => {
    input = """
      Attachment Point

      Five Million US Dollars ([figure]).

      At the discharge point thirty ([figure]) days are allowed.
      At any one point five hundred dollars ([figure]) is the limit.
      At the discharge point, thirty ([figure]) days are allowed.
      The rate is zero point three seven five per cent ([figure]).

      """
    ended = run_command("fill", input: input)
    expect ended.exit_code == 1 and ended.stderr.contains("can't be read")
    expect ended.stdout == """
      Attachment Point

      Five Million US Dollars (USD 5,000,000.00).

      At the discharge point thirty ([figure]) days are allowed.
      At any one point five hundred dollars ([figure]) is the limit.
      At the discharge point, thirty (30) days are allowed.
      The rate is zero point three seven five per cent (0.375%).

      """
  })
}

test "a shipping abbreviation after a sum isn't its scale" with scenarios {
  with_tool(() => {
    input = """
      A fee of [words] (USD 50 B/L fee).
      Freight of [words] (USD 25 M/T).
      A survey at [words] (USD 500 M/V Aurora).
      A limit of [words] (USD 5M/vessel).
      A limit of [words] (USD 2 M).

      """
    expect run_command("fill", input: input) == CommandResult {
      stdout: """
        A fee of fifty US dollars (USD 50 B/L fee).
        Freight of twenty-five US dollars (USD 25 M/T).
        A survey at five hundred US dollars (USD 500 M/V Aurora).
        A limit of five million US dollars (USD 5M/vessel).
        A limit of two million US dollars (USD 2 M).

        """,
    }
  })
}

test "a country's initials mean the same with full stops" with scenarios {
  with_tool(() => {
    input = """
      H.K. Dollars Ten Thousand (USD 10,000).
      Pay N.Z. $10,000 (ten thousand US dollars).
      Pay ten thousand Hong Kong dollars (H.K.$10,000).
      Pay ten thousand N.Z. dollars (NZD 10,000).
      Pay ten pesos (MXN 10).

      """
    expect run_command("check", input: input) == CommandResult {
      exit_code: 1,
      stdout: """
        stdin:1:1: words and figure disagree in currency
          words:  H.K. Dollars Ten Thousand = HKD 10,000.00
          figure: USD 10,000 = USD 10,000.00
        stdin:2:5: words and figure disagree in currency
          words:  ten thousand US dollars = USD 10,000.00
          figure: N.Z. $10,000 = NZD 10,000.00
        stdin: 5 pairs, 3 agree, 2 disagree

        """,
    }
  })
}

test "a [figure] stays after a name that several countries' money has" with scenarios {
  with_tool(() => {
    input = """
      Pay ten thousand pesos ([figure]) in Manila.
      Pay ten francs ([figure]), one riyal ([figure]), ten dirhams ([figure]) or ten kronor ([figure]).
      Pay Rupees Twelve Lakh Only ([figure]).
      Pay ten Mexican pesos ([figure]), Indian Rupees Ten ([figure]) or ten pounds ([figure]).
      Pay ten thousand H.K. dollars ([figure]).
      Pay [words] ($10,000 Can.).
      Pay [words] (Rs. 500).

      """
    ended = run_command("fill", input: input)
    expect ended.exit_code == 1 and ended.stderr.contains("a blank isn't filled")
    expect ended.stdout == """
      Pay ten thousand pesos ([figure]) in Manila.
      Pay ten francs ([figure]), one riyal ([figure]), ten dirhams ([figure]) or ten kronor ([figure]).
      Pay Rupees Twelve Lakh Only ([figure]).
      Pay ten Mexican pesos (MXN 10.00), Indian Rupees Ten (INR 10.00) or ten pounds (GBP 10.00).
      Pay ten thousand H.K. dollars (HKD 10,000.00).
      Pay ten thousand Canadian dollars ($10,000 Can.).
      Pay five hundred Indian rupees (Rs. 500).

      """
  })
}

test "a fraction of a million is one amount, even as a count" with scenarios {
  with_tool(() => {
    input = """
      Ship a quarter of a million (1,000,000) tonnes.
      Ship three quarters of a million (750,000) tonnes.
      Pay one quarter of a million (250,000) US dollars.
      Add one-half of one (1) per cent.
      Allow one-half of thirty (30) days.

      """
    expect run_command("check", input: input) == CommandResult {
      exit_code: 1,
      stdout: """
        stdin:1:6: words and figure disagree in value
          words:  a quarter of a million = 250,000
          figure: 1,000,000 = 1,000,000
        stdin: 5 pairs, 4 agree, 1 disagrees

        """,
    }
  })
}

test "cents that are put in an odd way can't be read, but what only follows a sum isn't cents"
    with scenarios {
  with_tool(() => {
    input = """
      Sum insured: USD 1,000.00
      Say: US Dollars One Thousand with Fifty Cents Only

      Duty: USD 2,000.00
      Say: US Dollars Two Thousand and No Cents Only
      3/3 originals

      The fee is EUR 10 (Euros Ten and 50c).

      """
    expect run_command("check --strict", input: input) == CommandResult {
      exit_code: 1,
      stdout: """
        stdin:1:14: words and figure can't be compared
          words:  US Dollars One Thousand with Fifty Cents (can't be read)
          figure: USD 1,000.00 = USD 1,000.00
        stdin:8:12: words and figure can't be compared
          words:  Euros Ten and 50c (can't be read)
          figure: EUR 10 = EUR 10.00
        stdin: 3 pairs, 1 agrees, 2 can't be read

        """,
    }
  })
}

test "a country counts by its name, its adjective or its abbreviation, but the verb \"can\" doesn't"
    with scenarios {
  with_tool(() => {
    input = """
      Pay ten dollars in lawful money of Canada (USD 10).
      Pay Aust. Dollars Ten (NZD 10).
      Pay Canadian Pounds Ten (GBP 10).
      Pay Kuwait Dinars Ten (KWD 10).
      Pay ten US dollars ($10 can be deducted).

      """
    expect run_command("check", input: input) == CommandResult {
      exit_code: 1,
      stdout: """
        stdin:1:5: words and figure disagree in currency
          words:  ten dollars in lawful money of Canada = CAD 10.00
          figure: USD 10 = USD 10.00
        stdin:2:5: words and figure disagree in currency
          words:  Aust. Dollars Ten = AUD 10.00
          figure: NZD 10 = NZD 10.00
        stdin:3:5: words and figure can't be compared
          words:  Canadian Pounds Ten (can't be read)
          figure: GBP 10 = GBP 10.00
        stdin: 5 pairs, 2 agree, 2 disagree, 1 can't be read

        """,
    }
  })
}

test "fill takes a country from either side of the money's name, or from its cents" with scenarios {
  with_tool(() => {
    input = """
      Pay ten pesos of Mexico ([figure]) or Saudi Arabian Riyals Ten ([figure]).
      Pay ten pesos and five Mexican centavos ([figure]).
      Pay ten yuan ([figure]) or fifty paise ([figure]).
      Pay Kuwaiti Dinars Ten Thousand Two Hundred Fifty Fils ([figure]).
      Pay [words] (500 pesos).

      """
    expect run_command("fill", input: input) == CommandResult {
      stdout: """
        Pay ten pesos of Mexico (MXN 10.00) or Saudi Arabian Riyals Ten (SAR 10.00).
        Pay ten pesos and five Mexican centavos (MXN 10.05).
        Pay ten yuan (CNY 10.00) or fifty paise (INR 0.50).
        Pay Kuwaiti Dinars Ten Thousand Two Hundred Fifty Fils (KWD 10,000.250).
        Pay five hundred pesos (500 pesos).

        """,
    }
  })
}

test "the word point is a decimal point in a rate, and a noun after \"which\" or in a heading"
    with scenarios {
  with_tool(() => {
    input = """
      Interest is at a rate of point five (0.5%).
      At which point five (5) days are allowed.
      The rate is zero point three hundred per cent (0.3%).

      ## Attachment point
      five million euros (€5m)

      """
    expect run_command("check", input: input) == CommandResult {
      exit_code: 1,
      stdout: """
        stdin:3:13: words and figure can't be compared
          words:  zero point three hundred per cent (can't be read)
          figure: 0.3% = 0.3%
        stdin: 4 pairs, 3 agree, 1 can't be read

        """,
    }
  })
}

test "garbled words, a remark and a draft's square brackets don't hide a pair" with scenarios {
  with_tool(() => {
    input = """
      Notice is twenty thirty (30) days.
      The fee is EUR 40 (fourty euros).
      Storage is EUR 10 (twenty euros a day).
      Cover lasts one year (12 months).
      Claim within [thirty] ([31]) days.

      """
    expect run_command("check", input: input) == CommandResult {
      exit_code: 1,
      stdout: """
        stdin:1:11: words and figure can't be compared
          words:  twenty thirty (can't be read)
          figure: 30 = 30
        stdin:2:12: words and figure can't be compared
          words:  fourty euros (can't be read)
          figure: EUR 40 = EUR 40.00
        stdin:3:12: words and figure disagree in value
          words:  twenty euros = EUR 20.00
          figure: EUR 10 = EUR 10.00
        stdin:5:14: words and figure disagree in value
          words:  [thirty] = 30
          figure: [31] = 31
        stdin: 4 pairs, 2 disagree, 2 can't be read

        """,
    }
  })
}

test "fill follows a marker's capitals and a unit that's written, and leaves a signature's line"
    with scenarios {
  with_tool(() => {
    input = """
      Pay [Words] (£21), with [WORDS] (2½%) interest.
      Add ____ (5) per cent, and US Dollars ____ only (USD 5.25).
      Witness ______ (1)

      """
    expect run_command("fill", input: input) == CommandResult {
      stdout: """
        Pay Twenty-One Pounds Sterling (£21), with TWO POINT FIVE PER CENT (2½%) interest.
        Add five (5) per cent, and US Dollars five and 25/100 only (USD 5.25).
        Witness ______ (1)

        """,
    }
  })
}

test "a [figure] gets a count or a sum by what it stands beside, or stays" with scenarios {
  with_tool(() => {
    input = """
      Pay in euros thirty ([figure]) days later.
      Pay ten euros any one package ([figure]).
      See Clause four ([figure]).
      Brokerage is one-third per cent ([figure]).

      """
    expect run_command("fill", input: input) == CommandResult {
      exit_code: 1,
      stdout: """
        Pay in euros thirty (30) days later.
        Pay ten euros any one package (EUR 10.00).
        See Clause four ([figure]).
        Brokerage is one-third per cent ([figure]).

        """,
      stderr: """
        stdin:3:18: [figure] has no words of its own
        stdin:4:14: a blank isn't filled
          words:  one-third per cent = 1/3%
          figure: [figure]

        """,
    }
  })
}

test "a missing file between two others doesn't stop either from being reported" with scenarios {
  with_tool(() => {
    write_file("a.md", "Pay ten euros (EUR 10.01).\n")
    write_file("b.md", "Send two (2) copies.\n")
    expect run_command("check a.md missing.md b.md") == CommandResult {
      exit_code: 2,
      stdout: """
        a.md:1:5: words and figure disagree in value
          words:  ten euros = EUR 10.00
          figure: EUR 10.01 = EUR 10.01
        a.md: 1 pair, 1 disagrees
        b.md: 1 pair, 1 agrees

        """,
      stderr: "agree: missing.md: no such file or folder\n",
    }
  })
}
