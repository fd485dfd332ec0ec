import ./helpers { verdicts, worded }
import ./report
import ./speller { say }

test fill {
  "**[words]** (USD 1,200.50)\r\n"          => "**one thousand two hundred US dollars and fifty cents** (USD 1,200.50)\r\n"
  "[Words] (£21), [WORDS] (2½%)"            => "Twenty-One Pounds Sterling (£21), TWO POINT FIVE PER CENT (2½%)"
  "within ____ (30) days, or [●] (€1 each)" => "within thirty (30) days, or one euro (€1 each)"
  "[words] any one vessel (€5)"             => "five euros any one vessel (€5)"
  "any one ____ (40) foot box"              => "any one forty (40) foot box"
  "€5 (say ____ only), 30 (____) days"      => "€5 (say five euros only), 30 (thirty) days"
}

test "a unit that's already written isn't repeated" {
  expect fill("____ (5) per cent, ____ per cent per annum (6%)")
    == "five (5) per cent, six per cent per annum (6%)"
  expect fill("US Dollars____only (USD 5.25)") == "US Dollars five and 25/100 only (USD 5.25)"
  expect fill("____ and 00/100 euros (€5.00)") == "five and 00/100 euros (€5.00)"
  expect fill("five euros and ____ cents (€5.25)") == "five euros and twenty-five cents (€5.25)"
}

test "a blank for a period is filled at the end of a sentence" {
  expect fill("within ____ days (30).") == "within thirty days (30)."
}

test "a line that has a unit or a measure is filled just as a marker is" {
  pair = each(
    "# days (30)",
    "# (30) days",
    "# Business Days (30)",
    "# metric tons (30 MT)",
    "30 days (#)",
    "30 days (# days)",
    "# euros (30)",
    "# (30%)",
  )
  wording = "within {pair}{each("", ".", "; or", " of loss", "\nThe", "\n\nThe")}"
  filled = fill(wording.replace("#", "[words]"))
  expect filled.contains("thirty")
  expect fill(wording.replace("#", "____")) == filled
}

test "a line break after its figure doesn't hide a blank" {
  rest = each("\ndays", "\nBusiness Days", "\n\ndays", "\ncopies")
  expect fill("within ____ (30){rest}") == "within thirty (30){rest}"
}

test "a backslash is replaced only if it escapes a part of the blank" {
  expect fill(`Pay \_\_\_\_\(€5\)`) == `Pay five euros\(€5\)`
  expect fill(`Pay \[\_\_\_\] (€5)`) == "Pay five euros (€5)"
  expect fill("Pay ____\\\n(€5)") == "Pay five euros\\\n(€5)"
  expect fill(`Pay [\] (€5)`) == `Pay [\] (€5)`
}

test "the end of nested emphasis isn't a blank" {
  expect fill("__Limit _(a)___ (€5)") == "__Limit _(a)___ (€5)"
}

test "a marker that Markdown has escaped is still a blank" {
  expect fill(`Pay \[Words\] (€5)`) == "Pay Five Euros (€5)"
}

test "a blank is left if no words would make its pair agree" {
  wording = each(
    "____ euros (£5)",
    "____ (£5) euros",
    "____ (€5,00)",
    "ten thousand ____ (€10,500)",
    "____ and five (5) days",
    "____ euros and ____ cents (€5.25)",
    "____ (¥500)",
    "[words] and nothing",
  )
  expect fill(wording) == wording
}

test "an amount that's partly written isn't written out again in its blank" {
  wording = each(
    "Ten Thousand and ____ Dollars ($10,000.50)",
    "ten dollars and ____ ($12.50)",
    "one million, ____ dollars ($1,500,000)",
    "twenty-____ (5) days",
  )
  expect fill(wording) == wording
}

test "a blank after another amount is filled" {
  before = each("five per cent of", "in year one,", "five euros (€5) and")
  expect fill("{before} ____ (€6)") == "{before} six euros (€6)"
}

test "a blank's words are read back as they will be in the whole wording" {
  expect fill("Clause five\neuros [words] (€5.25)") == "Clause five\neuros five and 25/100 (€5.25)"
  expect fill("per item [words] (5) copies") == "per item five (5) copies"
  expect fill("(1) Send ____ (2) copies.\n(2) Pay.") == "(1) Send two (2) copies.\n(2) Pay."
}

test "a blank between two figures goes with the second" {
  expect fill("€7( euros____ (2)") == "€7( euros two (2)"
  expect disagreements("€7( euros two (2)") == 0
  expect fill("5 days (____ days (6) more") == "5 days (six days (6) more"
  expect fill("€7(____ (2)") == "€7(____ (2)"
}

test "a blank in a remark doesn't hide a disagreement" {
  wording = each(
    "€7 (five euros within ____ (2) days)",
    "€7 (five euros to ____ (2) ports)",
    "five euros (€7 ____ (2) days)",
    "five euros(€7 euros____ (€5.25)",
    "€7 (five euros (euros [words] (€5.25)))",
  )
  expect (disagreements(wording), disagreements(fill(wording))) == (1, 1)
}

test "words that are already there, and blanks for other things, are left" {
  wording = each(
    "ten euros (€20)",
    "Witness ______ (1)\nWitness ______ (2)",
    "(1) the vessel ______\n(2) the voyage",
    "Clause ____ (4) applies",
    "Policy 12 (______)",
    "Built ______ Year (2019)",
  )
  expect fill(wording) == wording
}

// What may end the line before a bullet, and what may indent it.
const line_ends: List<Text> = [
  "",
  "Excess:\n",
  "Excess.\r\n\r\n",
  "Excess\r",
  "Excess\u{c}",
  "Excess<br>",
  "Euros-\n",
  "Euros:\n",
]

const indents: List<Text> = ["", "  ", "\t", "\u{a0}", "&nbsp;", "> ", " **"]

test "a ● that begins a line is kept and reported, wherever a [●] would be filled" {
  pair = each("# (€500) each loss", "# euros (€500)", "# (500) euros", "# (500) days", "#\n(€500)")
  for line_end in line_ends {
    for indent in indents {
      (bulleted, marked) = (pair.replace("#", "●"), pair.replace("#", "[●]"))
      wording = line_end + indent + bulleted
      expect fill(wording) == wording
      expect (wording, verdicts(wording)) == (wording, [:blank])

      // A count that a hyphen joins to a word can't be read back, as "twnt-five" can't.
      is_joined_count = line_end.ends_with("-\n") and pair.starts_with("# (500)")
      expect fill(line_end + indent + marked).contains("five hundred") == not is_joined_count
      expect fill("{line_end}{indent}● Pay {bulleted}").contains("● Pay five hundred")
    }
  }
}

test "a ● after a hyphen on the same line is filled" {
  expect fill("Euros-● (€5)") == "Euros-five (€5)"
}

table Piece | text: Str {
  marker    | "[words]"
  line      | "____"
  money     | " (€5.25)"
  count     | " (2)"
  figure    | "€7"
  open      | "("
  close     | ")"
  five      | " five"
  hundred   | " hundred"
  euros     | " euros"
  joiner    | " and "
  days      | " days"
  clause    | " Clause "
  space     | " "
  newline   | "\n"
  bold      | "**"
  to_figure | " ([figure])"
  bare      | "[figure]"
}

fn disagreements(wording: Str) -> Int {
  pairing.find(wording).pairs.count(pair => pair.verdict() is :disagrees(_))
}

test "filling neither makes a disagreement nor hides one" (pieces: List<Piece>) {
  wording = pieces.map(piece => piece.text).join("")
  expect disagreements(fill(wording)) == disagreements(wording)
}

test "each [figure] is filled or reported" (pieces: List<Piece>) {
  filled = fill(pieces.map(piece => piece.text).join(""))
  listing = report.listing("", filled, pairing.find(filled), lists_all: false)
  reported = listing.count("figure: [figure]\n") + listing.count(" [figure] has no words")
  expect (filled, reported) == (filled, filled.count("[figure]"))
}

test "the currency before a blank is the blank's, and not the last bracket's" {
  expect disagreements("Clause five (2) euros ____ (2)") == 0
}

type Major = Int where 1 <= it <= 9_999_999
type Minor = Int where 1 <= it <= 99
type Place = Int where 0 <= it <= 20

// The major units go in <words>. The minor go in <cents> as words, and in <figure> as digits.
table Sum        | text: Str {
  plain          | "<words> dollars and <cents> cents"
  cheque         | "<words> and <figure>/100 dollars"
  currency_first | "dollars <words> and cents <cents>"
}

// A blank takes the place of the words from `from` on, over `more` others.
test "whichever words of an amount are blank, what's filled reads as that amount once" (
  major: Major,
  minor: Minor,
  sum: Sum,
  from: Place,
  more: Place,
  has_commas: Bool,
) {
  spoken = say(major).replace("hundred ", "hundred and ").replace("-", "- ")
  units = if has_commas { spoken.replace("thousand ", "thousand, ") } else { spoken }
  pieces = worded(sum.text, units, minor.zero_pad(2)).replace("<cents>", say(minor)).words().list()
  first = from % pieces.size
  kept = pieces[..first] + ["____"] + pieces[min(first + more + 1, pieces.size)..]
  wording = "{kept.join(" ").replace("- ", "-")} (${major}.{minor.zero_pad(2)})"

  filled = fill(wording)
  findings = pairing.find(filled)
  if filled == wording {
    expect (wording, findings.is_clean()) == (wording, false)
  } else {
    expect (filled, findings.pairs.map(pair => (pair.words.span.start, pair.verdict())))
      == (filled, [(0, :agrees)])
  }
}

test "a figure replaces just its marker, among blanks for words" {
  expect fill("[words] (€1), ten euros ( **[figure]** ), ____ (2) days, six ([figure]) days\r\n")
    == "one euro (€1), ten euros ( **EUR 10.00** ), two (2) days, six (6) days\r\n"
  expect fill(`ten euros \(\[figure\]\), two (\[figure]) days`)
    == `ten euros \(EUR 10.00\), two (2) days`
}

test "a figure is filled among a list's labels" {
  list = "(1) Send two ([figure]) copies.\n(2) Pay in three ([figure]) days."
  expect fill(list) == "(1) Send two (2) copies.\n(2) Pay in three (3) days."
}

test "a figure stays blank if it wouldn't be read back as its words, and the others are filled" {
  wording = each(
    "one point one two five ([figure]) euros",  // 1.125 could be over a thousand.
    "one-half ([figure]) cent",                 // 0.5 would be fifty cents.
    "thirty days\n([figure]) Notice",
    "(1) send two ([figure]) copies and ten (3) originals",
    "Clause four ([figure])",
    "[words] ([figure])",
    "ten dollars ($____)",
    "ten dollars (____)",
  )
  expect fill("a euro ([figure]). {wording}. a euro ([figure])")
    == "a euro (EUR 1.00). {wording}. a euro (EUR 1.00)"
}

test "a draft's square brackets or a highlight don't hide a figure's words" {
  (wording, figure) = each(
    ("[ten] euros (#)", "EUR 10.00"),
    ("[ten euros] (#)", "EUR 10.00"),
    ("twenty [five] (#) days", "25"),
    (`ten euros ([#]{.mark})`, "EUR 10.00"),
    (`twenty [five euros (#)]{.underline}`, "EUR 25.00"),
  )
  expect fill(wording.replace("#", each("[figure]", `\[figure\]`))) == wording.replace("#", figure)
}
