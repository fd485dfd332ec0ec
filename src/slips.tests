// A slip of the pen is reported. It doesn't hide a pair, or leave a part of a side to agree alone.
import ./filling
import ./helpers { verdicts, worded }
import ./pair { Verdict }
import ./speller { say }

type Count = Int where 1 <= it <= 2_000_000_000
type Place = Int where 0 <= it <= 30
type Typo = dropped | doubled | swapped | changed

// The first letter is left alone.
fn mistyped(word: Str, typo: Typo, place: Place) -> Text {
  at = 1 + place % (word.size - 2)
  (letter, next) = (word[at..at + 1], word[at + 1..at + 2])
  middle: Text = match typo {
    :dropped => next
    :doubled => "{letter}{letter}{next}"
    :swapped => "{next}{letter}"
    :changed => "q{next}"
  }

  word[..at] + middle + word[at + 2..]
}

table Order       | text: Str {
  count           | "<words> (<figure>) days"
  restated_count  | "<figure> (<words>) days"
  money           | "<words> euros (€<figure>)"
  currency_first  | "Euros <words> Only (EUR <figure>)"
  restated_money  | "€<figure> (<words> euros)"
  restated_prefix | "EUR <figure> (Euros <words> Only)"
}

fn Order.with_sides(self, words: Str, figure: Str) -> Text {
  "We pay {worded(@text, words, figure)}."
}

// A word of five letters or fewer is too like other words, unless it's one of the tens.
test "an amount with a mistyped word can't be read, whatever its figure" (
  count: Count,
  figure: Count,
  typo: Typo,
  word_place: Place,
  letter_place: Place,
  order: Order,
) {
  var words = say(count).replace("-", " ").words().map(word => "{word}")
  edit word = words[word_place % words.size]
  slip = mistyped(word, typo, letter_place)
  if (word.size <= 5 and not word.ends_with("ty")) or slip == word { return }

  word = slip
  wording = order.with_sides(words.join(" "), figure.with_commas())
  expect (wording, verdicts(wording)) == (wording, [:unreadable])
}

// What follows the first part of an amount in its bracket, in figures and in words.
table Tail     | figures: Str           | words: Str             | is_remark: Bool {
  nothing      | ""                     | ""                     | true
  each_loss    | " each and every loss" | " each and every loss" | true
  any_one      | " any one vessel"      | " any one vessel"      | true
  per_thousand | " per thousand"        | " per thousand"        | true
  noun         | " deductible"          | " deductible"          | true
  capitals     | " NET"                 | " NET"                 | true
  alternative  | " or 5% if greater"    | " or 5% if greater"    | true
  costs        | " and costs"           | " and costs"           | true
  aside        | ", one claim a year"   | "; one claim a year"   | true
  short_scale  | " mil"                 | " mil"                 | false
  long_scale   | " bln"                 | " bln"                 | false
  two_scales   | " hundred thousand"    | " fve hundred"         | false
  cents        | " and 50 cents"        | " and fve cents"       | false
  fraction     | " and 50/100"          | " - and a half"        | false
  range        | " to $900"             | " to nine hundred"     | false
  funds        | " in Canadian funds"   | " in Canadian funds"   | false
  other_code   | " TWD"                 | " TWD"                 | false
}

type Head = Int where 2 <= it <= 99

test "an amount agrees with its first part alone just if the rest is a remark" (head: Head) {
  words = say(head)
  for tail in Tail.all {
    for wording in [
      "{words} US dollars (${head}{tail.figures})",
      "USD {head} (Dollars {words}{tail.words})",
    ] {
      agrees = verdicts(wording).map(verdict => verdict == :agrees)
      expect (wording, agrees) == (wording, [tail.is_remark])
    }

    filled = filling.fill("[words] (${head}{tail.figures})")
    expect (filled, filled.starts_with("{words} dollars (")) == (filled, tail.is_remark)
  }
}

// Each way to join two sides that have their units.
table Joining       | text: Str {
  adjacent          | "<words> (<figure>)"
  qualified         | "<words> any one vessel (<figure>)"
  remarked          | "<words> (<figure> each loss)"
  restated          | "<figure> (<words>)"
  restated_remarked | "<figure> (<words> each loss)"
}

const garbled_words: List<Text> = [
  "twenty thirty euros",
  "fourty euros",
  "ten thousand two thousand euros",
  "Euros Ten Ten",
]

const malformed_figures: List<Text> = ["€10,00", "€1.000,00", "EUR 10 00", "10,00 EUR", "€1,0000"]

test "a side that can't be read is reported, however it's joined to the other" {
  joining = each(Joining.all)
  sides = garbled_words.map(words => (words, "€10"))
    + malformed_figures.map(figure => ("ten euros", figure))
  for (words, figure) in sides {
    wording = "We pay {worded(joining.text, words, figure)}."
    expect (wording, verdicts(wording)) == (wording, [:unreadable])
  }
}

type Thousands = Int where 1000 <= it <= 999_999_999

test "a letter O in a figure is reported, with or without its sign" (
  count: Thousands,
  place: Place,
  order: Order,
) {
  digits = count.with_commas()
  at = place % digits.size
  if digits[at] == ',' { return }

  wording = order.with_sides(say(count), "{digits[..at]}O{digits[at + 1..]}")
  expect (wording, verdicts(wording)) == (wording, [:unreadable])
}

const figure_forms: List<Text> = [
  "$<figure>", "US$<figure>", "USD <figure>", "USD: <figure>", "USD. <figure>", "<figure> USD",
  "EUR: <figure>", "NT$<figure>", "THB <figure>", "<figure> THB", "EUR <figure> USD",
]

// A bracket shows where a side begins, so what's read there is all of it.
test "a figure reads the same before a bracket as in one" (count: Thousands, has_space: Bool) {
  words = "{say(count)} US dollars"
  digits = count.with_commas().replace(",", if has_space { ", " } else { "," })
  for form in figure_forms {
    figure = worded(form, figure: digits)
    within = verdicts("We pay {words} ({figure}).")
    expect (figure, within.size) == (figure, 1)
    expect (figure, verdicts("We pay {figure} ({words}).")) == (figure, within)
  }
}

test "words read the same before a bracket as in one" (count: Count) {
  for lead in ["Euros ", "Euros: ", "EUR:\n", "US Dollars: "] {
    (words, figure) = (lead + say(count), "USD {count}")
    expected: List<Verdict> = [if lead.starts_with("US") { :agrees } else { :disagrees(:currency) }]
    expect (words, verdicts("We pay {words} ({figure}).")) == (words, expected)
    expect (words, verdicts("We pay {figure} ({words}).")) == (words, expected)
  }
}
