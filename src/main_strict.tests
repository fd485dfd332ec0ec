// Runs the real main, to test `check --strict`: lone amounts, and then certificates.
import server/scenarios { CommandResult, run_command, write_file }
import ./main { with_tool }

test "--strict counts a lone figure, and lists it with --all" with scenarios {
  with_tool(() => {
    input = """
      4.2 Under Clause 7 the limit is USD 5 million at 0.05%, payable in euros ten days after 8 January 2027.
      The fee is ten dollars ($10, or EUR 9). No one won.

      """
    summary = "stdin: 1 pair, 1 agrees, 3 in figures alone\n"
    expect run_command("check --strict", input: input) == CommandResult { stdout: summary }
    expect run_command("check --strict --all", input: input) == CommandResult {
      stdout: """
        stdin:1:33: a figure stands alone
          figure: USD 5 million = USD 5,000,000.00
        stdin:1:50: a figure stands alone
          figure: 0.05% = 0.05%
        stdin:2:12: words and figure agree
          words:  ten dollars = 10.00 dollars
          figure: $10 = 10.00 dollars
        stdin:2:33: a figure stands alone
          figure: EUR 9 = EUR 9.00
        {summary}
        """,
    }
  })
}

test "a lone figure that can't be read is a problem, but only with --strict" with scenarios {
  with_tool(() => {
    expect run_command("check", input: "THB 12") == CommandResult { stdout: "stdin: 0 pairs\n" }
    expect run_command("check --strict", input: "THB 12") == CommandResult {
      exit_code: 1,
      stdout: """
        stdin:1:1: a figure stands alone
          figure: THB 12 (can't be read)
        stdin: 0 pairs, 1 in figures alone

        """,
    }
  })
}

test "a figure that its sign touches is a sum before a measure" with scenarios {
  with_tool(() => {
    input = "Claims are subject to the $500 package limit, and are paid in USD 30 days later.\n"
    expect run_command("check --strict --all", input: input) == CommandResult {
      stdout: """
        stdin:1:27: a figure stands alone
          figure: $500 = 500.00 dollars
        stdin: 0 pairs, 1 in figures alone

        """,
    }
  })
}

test "lone words are a problem" with scenarios {
  with_tool(() => {
    input = """
      Deductible: five hundred dollars net ($750).
      Brokerage is **fifteen
      per cent**, paid in thirty (30) days.

      """
    expect run_command("check --strict", input: input) == CommandResult {
      exit_code: 1,
      stdout: """
        stdin:1:13: words stand alone
          words:  five hundred dollars = 500.00 dollars
        stdin:2:16: words stand alone
          words:  fifteen per cent = 15%
        stdin: 1 pair, 1 agrees, 2 in words alone, 1 in figures alone

        """,
    }
  })
}

test "lone amounts are refused as a pair's sides are" with scenarios {
  with_tool(() => {
    input = """
      Premium: one million baht (THB 2,000,000).
      The excess is EUR 250.000 at sea, fourty dollars by air, and on land Egyptian Pounds Ten.

      """
    expect run_command("check --strict", input: input) == CommandResult {
      exit_code: 1,
      stdout: """
        stdin:1:28: a figure stands alone
          figure: THB 2,000,000 (can't be read)
        stdin:2:15: a figure stands alone
          figure: EUR 250.000 (can't be read)
        stdin:2:35: words stand alone
          words:  fourty dollars (can't be read)
        stdin:2:70: words stand alone
          words:  Egyptian Pounds Ten (can't be read)
        stdin: 0 pairs, 2 in words alone, 2 in figures alone

        """,
    }
  })
}

test "the words before a label are lone, unless it's in doubt" with scenarios {
  with_tool(() => {
    input = """
      The fee is five hundred dollars (50).

      The excess is (1) ten dollars (2) sixty dollars (3) ninety dollars.

      Pay [words] (USD 5).

      """
    expect run_command("check --strict", input: input) == CommandResult {
      exit_code: 1,
      stdout: """
        stdin:1:33: (50) could be a label or the figure for "five hundred dollars"
        stdin:3:19: words stand alone
          words:  ten dollars = 10.00 dollars
        stdin:3:35: words stand alone
          words:  sixty dollars = 60.00 dollars
        stdin:3:53: words stand alone
          words:  ninety dollars = 90.00 dollars
        stdin:5:5: a blank isn't filled
          words:  [words]
          figure: USD 5 = USD 5.00
        stdin: 1 pair, 1 blank unfilled, 1 label in doubt, 2 labels left alone, 3 in words alone

        """,
    }
  })
}

test "words with a [figure] aren't lone" with scenarios {
  with_tool(() => {
    input = "Brokerage is fifteen per cent ([figure]), and the fee is two hundred pounds.\n"
    expect run_command("check --strict", input: input) == CommandResult {
      exit_code: 1,
      stdout: """
        stdin:1:14: a blank isn't filled
          words:  fifteen per cent = 15%
          figure: [figure]
        stdin:1:58: words stand alone
          words:  two hundred pounds = GBP 200.00
        stdin: 1 pair, 1 blank unfilled, 1 in words alone

        """,
    }
  })
}

test "a certificate is checked, but only with --strict" with scenarios {
  with_tool(() => {
    write_file(
      "a.md",
      """
        | Sum insured | USD 275,000.00 |
        | **Amount in words** | US Dollars Two Hundred and Fifty-Seven Thousand Only |
        | Invoice value | USD 257,000.00 |

        """,
    )
    write_file(
      "b.txt",
      "Amount insured: EUR 48,300.00\n\nSAY: EUROS FORTY-EIGHT THOUSAND\nTHREE HUNDRED ONLY\n",
    )
    expect run_command("check --strict a.md b.txt") == CommandResult {
      exit_code: 1,
      stdout: """
        a.md:1:17: words and figure disagree in value
          words:  US Dollars Two Hundred and Fifty-Seven Thousand = USD 257,000.00
          figure: USD 275,000.00 = USD 275,000.00
        a.md: 1 pair, 1 disagrees, 1 in figures alone
        b.txt: 1 pair, 1 agrees

        """,
    }

    expect run_command("check --strict b.txt")
      == CommandResult { stdout: "b.txt: 1 pair, 1 agrees\n" }
    expect run_command("check --all a.md b.txt")
      == CommandResult { stdout: "a.md: 0 pairs\nb.txt: 0 pairs\n" }
  })
}

test "cued words take the later figure only if the earlier has no cue" with scenarios {
  with_tool(() => {
    input = """
      Invoice value: GBP 1,000
      Sum insured in words: one thousand one hundred pounds sterling
      Sum insured in figures: GBP 1,100
      Duty in words: nine hundred US dollars
      Duty in figures: CAD 900

      """
    expect run_command("check --strict --all", input: input) == CommandResult {
      exit_code: 1,
      stdout: """
        stdin:1:16: a figure stands alone
          figure: GBP 1,000 = GBP 1,000.00
        stdin:2:23: words and figure agree
          words:  one thousand one hundred pounds sterling = GBP 1,100.00
          figure: GBP 1,100 = GBP 1,100.00
        stdin:4:16: words and figure disagree in currency
          words:  nine hundred US dollars = USD 900.00
          figure: CAD 900 = CAD 900.00
        stdin: 2 pairs, 1 agrees, 1 disagrees, 1 in figures alone

        """,
    }
  })
}

test "cued words that find no partner stay lone" with scenarios {
  with_tool(() => {
    input = """
      Sum insured: USD 500
      Rate: 2%
      In words: five hundred US dollars

      Freight: EUR 60

      The goods are under deck.

      In words: sixty euros

      The fee is ten euros (EUR 10). In words: ten euros

      """
    expect run_command("check --strict", input: input) == CommandResult {
      exit_code: 1,
      stdout: """
        stdin:3:11: words stand alone
          words:  five hundred US dollars = USD 500.00
        stdin:9:11: words stand alone
          words:  sixty euros = EUR 60.00
        stdin:11:42: words stand alone
          words:  ten euros = EUR 10.00
        stdin: 1 pair, 1 agrees, 3 in words alone, 3 in figures alone

        """,
    }
  })
}

test "a certificate's cents are read, however they're written" with scenarios {
  with_tool(() => {
    input = """
      Sum insured: USD 1,000.00
      Say: US Dollars One Thousand 50/100 Only

      Duty: USD 2,000.00
      Say: US Dollars Two Thousand and Cts Fifty Only

      Freight: USD 3,000.50
      Say: Three Thousand US Dollars 50/100 Only

      Tax: INR 4,000.50
      Say: Rupees Four Thousand and Paisas Fifty Only

      The fee is USD 500.25 (US Dollars Five Hundred and Cts Twenty-Five Only).

      """
    expect run_command("check --strict", input: input) == CommandResult {
      exit_code: 1,
      stdout: """
        stdin:1:14: words and figure disagree in value
          words:  US Dollars One Thousand 50/100 = USD 1,000.50
          figure: USD 1,000.00 = USD 1,000.00
        stdin:4:7: words and figure disagree in value
          words:  US Dollars Two Thousand and Cts Fifty = USD 2,000.50
          figure: USD 2,000.00 = USD 2,000.00
        stdin: 5 pairs, 3 agree, 2 disagree

        """,
    }
  })
}

test "cents that are put in an odd way can't be read, but what only follows a sum isn't cents"
    with scenarios {
  with_tool(() => {
    input = """
      Sum insured: USD 1,000.00
      Say: US Dollars One Thousand with Fifty Cents Only

      Duty: USD 2,000.00
      Say: US Dollars Two Thousand and No Cents Only
      3/3 originals

      The fee is EUR 10 (Euros Ten and 50c).

      """
    expect run_command("check --strict", input: input) == CommandResult {
      exit_code: 1,
      stdout: """
        stdin:1:14: words and figure can't be compared
          words:  US Dollars One Thousand with Fifty Cents (can't be read)
          figure: USD 1,000.00 = USD 1,000.00
        stdin:8:12: words and figure can't be compared
          words:  Euros Ten and 50c (can't be read)
          figure: EUR 10 = EUR 10.00
        stdin: 3 pairs, 1 agrees, 2 can't be read

        """,
    }
  })
}
