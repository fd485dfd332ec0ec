// Runs the real main, to test how it reads amounts and countries.
import server/scenarios { CommandResult, run_command }
import ./main { with_tool }

test "garbled words, a remark and a draft's square brackets don't hide a pair" with scenarios {
  with_tool(() => {
    input = """
      Notice is twenty thirty (30) days.
      The fee is EUR 40 (fourty euros).
      Storage is EUR 10 (twenty euros a day).
      Cover lasts one year (12 months).
      Claim within [thirty] ([31]) days.

      """
    expect run_command("check", input: input) == CommandResult {
      exit_code: 1,
      stdout: """
        stdin:1:11: words and figure can't be compared
          words:  twenty thirty (can't be read)
          figure: 30 = 30
        stdin:2:12: words and figure can't be compared
          words:  fourty euros (can't be read)
          figure: EUR 40 = EUR 40.00
        stdin:3:12: words and figure disagree in value
          words:  twenty euros = EUR 20.00
          figure: EUR 10 = EUR 10.00
        stdin:5:14: words and figure disagree in value
          words:  [thirty] = 30
          figure: [31] = 31
        stdin: 4 pairs, 2 disagree, 2 can't be read

        """,
    }
  })
}

test "dotted thousands can't be read, but a price, a rate and a scale can" with scenarios {
  with_tool(() => {
    input = """
      A fee of ten euros (EUR 10.000).
      A rate of twelve and one-half cents ($0.125), or one and one-eighth per cent (1.125%).
      A limit of one million one hundred and twenty-five thousand dollars (USD 1.125 million).

      """
    expect run_command("check", input: input) == CommandResult {
      exit_code: 1,
      stdout: """
        stdin:1:10: words and figure can't be compared
          words:  ten euros = EUR 10.00
          figure: EUR 10.000 (can't be read)
        stdin: 4 pairs, 3 agree, 1 can't be read

        """,
    }
  })
}

test "a fraction of a million is one amount, even as a count" with scenarios {
  with_tool(() => {
    input = """
      Ship a quarter of a million (1,000,000) tonnes.
      Ship three quarters of a million (750,000) tonnes.
      Pay one quarter of a million (250,000) US dollars.
      Add one-half of one (1) per cent.
      Allow one-half of thirty (30) days.

      """
    expect run_command("check", input: input) == CommandResult {
      exit_code: 1,
      stdout: """
        stdin:1:6: words and figure disagree in value
          words:  a quarter of a million = 250,000
          figure: 1,000,000 = 1,000,000
        stdin: 5 pairs, 4 agree, 1 disagrees

        """,
    }
  })
}

test "a heading that ends with Point is no part of the amount below it" with scenarios {
  with_tool(() => {
    input = """
      Attachment Point

      Five Million US Dollars (USD 500,000)

      Attachment Point

      Five Per Cent (5%)

      A rate of point five per cent (0.5%) applies to one point five million euros (EUR 1,500,000).

      """
    expect run_command("check", input: input) == CommandResult {
      exit_code: 1,
      stdout: """
        stdin:3:1: words and figure disagree in value
          words:  Five Million US Dollars = USD 5,000,000.00
          figure: USD 500,000 = USD 500,000.00
        stdin: 4 pairs, 3 agree, 1 disagrees

        """,
    }
  })
}

test "the word point is a decimal point in a rate, and a noun after \"which\" or in a heading"
    with scenarios {
  with_tool(() => {
    input = """
      Interest is at a rate of point five (0.5%).
      At which point five (5) days are allowed.
      The rate is zero point three hundred per cent (0.3%).

      ## Attachment point
      five million euros (€5m)

      """
    expect run_command("check", input: input) == CommandResult {
      exit_code: 1,
      stdout: """
        stdin:3:13: words and figure can't be compared
          words:  zero point three hundred per cent (can't be read)
          figure: 0.3% = 0.3%
        stdin: 4 pairs, 3 agree, 1 can't be read

        """,
    }
  })
}

test "another country's money can't be read, in either order of pair" with scenarios {
  with_tool(() => {
    input = """
      Limit: Pakistani Rupees Ten Thousand (INR 10,000).
      Excess: GBP 10 (Egyptian Pounds Ten).
      Sum Insured Rupees Ten Thousand (INR 10,000).

      """
    expect run_command("check", input: input) == CommandResult {
      exit_code: 1,
      stdout: """
        stdin:1:8: words and figure can't be compared
          words:  Pakistani Rupees Ten Thousand (can't be read)
          figure: INR 10,000 = INR 10,000.00
        stdin:2:9: words and figure can't be compared
          words:  Egyptian Pounds Ten (can't be read)
          figure: GBP 10 = GBP 10.00
        stdin: 3 pairs, 1 agrees, 2 can't be read

        """,
    }
  })
}

test "a country's initials mean the same with full stops" with scenarios {
  with_tool(() => {
    input = """
      H.K. Dollars Ten Thousand (USD 10,000).
      Pay N.Z. $10,000 (ten thousand US dollars).
      Pay ten thousand Hong Kong dollars (H.K.$10,000).
      Pay ten thousand N.Z. dollars (NZD 10,000).
      Pay ten pesos (MXN 10).

      """
    expect run_command("check", input: input) == CommandResult {
      exit_code: 1,
      stdout: """
        stdin:1:1: words and figure disagree in currency
          words:  H.K. Dollars Ten Thousand = HKD 10,000.00
          figure: USD 10,000 = USD 10,000.00
        stdin:2:5: words and figure disagree in currency
          words:  ten thousand US dollars = USD 10,000.00
          figure: N.Z. $10,000 = NZD 10,000.00
        stdin: 5 pairs, 3 agree, 2 disagree

        """,
    }
  })
}

test "a country counts by its name, its adjective or its abbreviation, but the verb \"can\" doesn't"
    with scenarios {
  with_tool(() => {
    input = """
      Pay ten dollars in lawful money of Canada (USD 10).
      Pay Aust. Dollars Ten (NZD 10).
      Pay Canadian Pounds Ten (GBP 10).
      Pay Kuwait Dinars Ten (KWD 10).
      Pay ten US dollars ($10 can be deducted).

      """
    expect run_command("check", input: input) == CommandResult {
      exit_code: 1,
      stdout: """
        stdin:1:5: words and figure disagree in currency
          words:  ten dollars in lawful money of Canada = CAD 10.00
          figure: USD 10 = USD 10.00
        stdin:2:5: words and figure disagree in currency
          words:  Aust. Dollars Ten = AUD 10.00
          figure: NZD 10 = NZD 10.00
        stdin:3:5: words and figure can't be compared
          words:  Canadian Pounds Ten (can't be read)
          figure: GBP 10 = GBP 10.00
        stdin: 5 pairs, 2 agree, 2 disagree, 1 can't be read

        """,
    }
  })
}
