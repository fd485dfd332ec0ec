// A fraction "of a" hundred, thousand or million is one amount, whatever it counts.
import ./filling
import ./helpers { verdicts, worded }
import ./pair { Verdict }

table Fraction | words: Str       | hundredths: Int {
  half         | "half"           | 50
  one_half     | "one-half"       | 50
  quarter      | "a quarter"      | 25
  quarters     | "Three Quarters" | 75
  tenths       | "seven-tenths"   | 70
  digits       | "2/5"            | 40
}

table Scale | words: Str         | hundreds: Int {
  hundred   | "hundred"          | 1
  thousand  | "thousand"         | 10
  lakh      | "lakh"             | 1000
  two_words | "hundred thousand" | 1000
  million   | "Million"          | 10_000
  billion   | "billion"          | 10_000_000
}

// Each figure is a plain number.
const places: List<Text> = [
  "<words> (<figure>) tonnes",
  "<words> (<figure>) bags",
  "<words> tonnes (<figure>)",
  "<words> (<figure> tonnes)",
  "<words> (<figure>) US dollars",
  "<words> euros (€<figure>)",
  "Euros <words> (€<figure>)",
  "<figure> (<words>) tonnes",
  "ten euros for <words> (<figure>) tonnes",
]

test "a fraction of a scale agrees with its own value, and not with the whole" {
  (fraction, scale) = (each(Fraction.all), each(Scale.all))
  words = "{fraction.words} of a {scale.words}"
  (part, whole) = (fraction.hundredths * scale.hundreds, 100 * scale.hundreds)
  for place in places {
    if fraction == :digits and place.starts_with("Euros") { continue }  // "Euros 2/5" is a figure.

    for (figure, verdict) in [(part, Verdict.agrees), (whole, Verdict.disagrees(:value))] {
      wording = "Ship {worded(place, words, figure.with_commas())}."
      expect (wording, verdicts(wording)) == (wording, [verdict])
    }
  }

  expect filling.fill("{words} ([figure]) tonnes") == "{words} ({part.with_commas()}) tonnes"
}

test "a fraction of some other number is no part of it" {
  wording = each(
    "one-half of one (1) per cent",
    "one-half of thirty (30) days",
    "one-half of one hundred (100) days",
    "one-half of a hundred and twenty (120) days",
    "ten per cent of a million (1,000,000) tonnes",
    "a total of a million (1,000,000) tonnes",
    "the first of a hundred (100) shipments",
    "two of a hundred (100) bags",
  )
  expect verdicts(wording) == [:agrees]
}

test "a whole number before the fraction isn't lost either" {
  expect verdicts("one and a quarter of a million (1,250,000) {each("tonnes", "euros")}")
    == [:agrees]
}
