// A wording doesn't pass while a bracket could be either a label or a wrong figure.
import ./helpers { worded }
import ./pairing
import ./report
import ./speller { say }

// What's said of the brackets in doubt, without their positions.
fn doubts(wording: Str) -> List<Text> {
  report.listing("", wording, pairing.find(wording), lists_all: false)
    .lines()
    .filter(line => line.contains("could be a label"))
    .map(line => line.cut(' ').1 else panic("a position comes first"))
    .map(line => "{line}")
}

type Count = Int where 1 <= it <= 1200
type Small = Int where 1 <= it <= 12

const amounts: List<Text> = [
  "<words>",
  "<words> days",
  "**<words> euros**",
  "<words> per cent",
  "Rupees <words> Only",
  "<words> pence",
]

const gaps: List<Text> = [" ", "", "  ", "&nbsp;", " **"]

// What comes before the words and after the bracket, with the labels that would be <previous> and
// <next> to the bracket's number. None of them makes a list of three.
const settings: List<(Text, Text)> = [
  ("We pay ", "."),
  ("(<previous>) Send ", " copies."),
  ("Perils: (<previous>) send ", " copies."),
  ("Send ", " copies; (<next>) pay."),
  ("(1) Pay.\n(2) Send ", " copies.\n(3) Wait."),
  ("See (a) and Clause (<previous>). Send ", ", or"),
]

test "outside a longer list, a whole number after words passes just if it's the same number" (
  count: Count,
  figure: Small,
  is_same: Bool,
) {
  number = if is_same { figure } else { count }
  for (before, after) in settings {
    for amount in amounts {
      for gap in gaps {
        words = worded(amount, say(number))
        wording = "{before}{words}{gap}({figure}){after}"
          .replace("<previous>", "{figure - 1}")
          .replace("<next>", "{figure + 1}")
        expect (wording, pairing.find(wording).is_clean()) == (wording, number == figure)
      }
    }
  }
}

test doubts {
  "thirty\ndays (3)"            => [`(3) could be a label or the figure for "thirty days"`]
  "Ten Euros Only (1)"          => [`(1) could be a label or the figure for "Ten Euros Only"`]
  "ten per cent (2) above base" => [`(2) could be a label or the figure for "ten per cent"`]
  "(1) pay a euro (2) wait"     => [`(2) could be a label or the figure for "a euro"`]
  "(1) send fourty (2) copies"  => [`(2) could be a label or the figure for "fourty"`]
  "ten (1) days; (2) pay"       => [`(1) could be a label or the figure for "ten"`]
}

test "a label that's plainly one is left alone" {
  wording = each(
    "thirty days, (3) costs",
    "thirty days\n(3) costs",
    "thirty days<br>(3) costs",
    "thirty days [3]",
    "thirty days (4.2)",
    "Clause Four (2)",
    "Clauses four (2) and five (3)",
    "thirty days (2)(a)",
    "(1) send two (2) copies",
    "(1) the vessel ____ (2) the voyage",
    "(1) a fee of ____ euros (2) costs",
    "(1) sums stated as dollars (2) costs",
    "(1) ten days (2) sixty days (3) ninety days",
  )
  findings = pairing.find(wording)
  expect findings.is_clean() and findings.pairs.is_empty()
}

test "a list of three may be partly run in and partly at the margin" {
  wording = each(
    "(1) fire\n(2) ten days (3) costs",
    "after ten days (1) fire\n(2) flood\n(3) theft",
    "(1) ten days (2) flood\n(3) theft",
  )
  findings = pairing.find(wording)
  expect findings.is_clean() and findings.labels.size == 1
}
