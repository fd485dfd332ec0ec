// Compares the whole report with a plain model, which has its own words and works in whole cents.
import ./pairing
import ./speller { say }

type Cents = Int where 0 <= it < 90_000_000_000_000

table Money | code: Str | sign: Str | major: Str              | minor: Str {
  us        | "USD"     | "US$"     | "United States dollars" | "cents"
  canadian  | "CAD"     | "CAD "    | "Canadian dollars"      | "cents"
  british   | "GBP"     | "£"       | "pounds"                | "pence"
}

table Slip | cents: Int {
  nothing  | 0
  cent     | 1
  unit     | 100
  million  | 100_000_000
}

// What's put in place of a space.
table Spacing | text: Str {
  plain       | " "
  wrapped     | "\n"
  quoted      | "\r\n> "
  bold        | "** **"
  italic      | " _"
  tagged      | "</b>\u{a0}<b>"
}

fn in_figures(cents: Int) -> Text { "{(cents / 100).with_commas()}.{(cents % 100).zero_pad(2)}" }

test "the report matches a model, however the wording is laid out" (
  cents: Cents,
  slip: Slip,
  spoken: Money,
  written: Money,
  is_figure_first: Bool,
  spacings: List<Spacing>,
) {
  words = "{say(cents / 100)} {spoken.major} and {say(cents % 100)} {spoken.minor}"
  figure = "{written.sign}{in_figures(cents + slip.cents)}"
  plain = if is_figure_first { "{figure} ({words}) in all." } else { "{words} ({figure}) in all." }
  var wording = ""
  for at, piece in plain.split(' ').list() {
    wording.add(piece + (spacings.get(at) else :plain).text)
  }

  verdict = match (slip == :nothing, spoken == written) {
    (true, true) => "agree"
    (true, false) => "disagree in currency"
    (false, true) => "disagree in value"
    (false, false) => "disagree in value and currency"
  }

  findings = pairing.find(wording)
  expect findings.is_clean() == (verdict == "agree")
  expect listing("policy", wording, findings, lists_all: true) == """
    policy:1:1: words and figure {verdict}
      words:  {words} = {spoken.code} {in_figures(cents)}
      figure: {figure} = {written.code} {in_figures(cents + slip.cents)}

    """
}

table Line  | text: Str                | problem: Str {
  agreeing  | "two (2) days"           | ""
  differing | "ten (11) days"          | "words and figure disagree in value\n  words:  ten = 10\n  figure: 11 = 11"
  reversed  | "€5 (five pounds)"       | "words and figure disagree in currency\n  words:  five pounds = GBP 5.00\n  figure: €5 = EUR 5.00"
  malformed | "one euro (€1O)"         | "words and figure can't be compared\n  words:  one euro = EUR 1.00\n  figure: €1O (can't be read)"
  unfilled  | "[words] (5%)"           | "a blank isn't filled\n  words:  [words]\n  figure: 5% = 5%"
  stray     | "[words] later"          | "[words] has no figure of its own"
  no_figure | "a euro ([figure])"      | "a blank isn't filled\n  words:  a euro = EUR 1.00\n  figure: [figure]"
  garbled   | "fourty ([figure]) days" | "a blank isn't filled\n  words:  fourty (can't be read)\n  figure: [figure]"
  neither   | "[words] ([figure])"     | "a blank isn't filled\n  words:  [words]\n  figure: [figure]"
  no_words  | "[figure] later"         | "[figure] has no words of its own"
}

// The claim on `listing` would be met if two problems that read alike were listed only once.
test "each problem is listed once, at its own place and in order" (lines: List<Line>) {
  wording = lines.map(line => "§ {line.text}.\n").join("")
  var expected = ""
  for at, line in lines {
    if line != :agreeing { expected.add("policy:{at + 1}:3: {line.problem}\n") }
  }

  expect listing("policy", wording, pairing.find(wording), lists_all: false) == expected
}
