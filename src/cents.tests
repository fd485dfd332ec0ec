// A sum never agrees or fills a blank while cents that its words state go unread.
import ./filling
import ./helpers { strict_verdicts, worded }
import ./pair { Verdict }
import ./speller { say }

type Units = Int where 1 <= it <= 2_000_000_000
type Cents = Int where 1 <= it <= 99

data Sum { units: Units, cents: Cents, has_hyphens: Bool, has_ands: Bool }

// The sum's units go in <words>. Its cents go in <cents> as words, and in <figure> as digits.
fn Sum.in_form(self, form: Str) -> Text {
  worded(form, @spelled(@units), @cents.zero_pad(2)).replace("<cents>", @spelled(@cents))
}

fn Sum.spelled(self, number: Int) -> Text {
  say(number)
    .replace("-", if @has_hyphens { "-" } else { " " })
    .replace("hundred ", if @has_ands { "hundred and " } else { "hundred " })
    .replace("and thousand", "thousand")
    .replace(" and million", " million")
}

const places: List<Text> = [
  "We pay <words> Only (<figure>).",
  "We pay <figure> (<words> Only).",
  "We pay <figure> (<words>).",
  "Sum insured: <figure>\nSay: <words> Only",
  "In words: <words>\nIn figures: <figure>",
]

table Form       | text: Str                                  | code: Str {
  joined         | "<words> US Dollars and <cents> Cents"     | "USD"
  unjoined       | "<words> US Dollars <cents> Cents"         | "USD"
  first          | "US Dollars <words> and <cents> Cents"     | "USD"
  first_unjoined | "US Dollars <words> <cents> Cents"         | "USD"
  first_comma    | "Euros <words>, <cents> Cents"             | "EUR"
  first_digits   | "Pounds <words> <figure> Pence"            | "GBP"
  name_first     | "US Dollars <words> Cents <cents>"         | "USD"
  cheque         | "US Dollars <words> and <figure>/100"      | "USD"
  cheque_bare    | "US Dollars <words> <figure>/100"          | "USD"
  cheque_comma   | "Euros <words>, <figure>/100ths"           | "EUR"
  cheque_last    | "<words> US Dollars <figure>/100"          | "USD"
  cheque_within  | "<words> <figure>/100 Euros"               | "EUR"
  short          | "US Dollars <words> and Cts <cents>"       | "USD"
  short_stop     | "<words> Canadian Dollars & Cts. <cents>"  | "CAD"
  short_last     | "Euros <words>, <cents> Cts."              | "EUR"
  paisas         | "Indian Rupees <words> and Paisas <cents>" | "INR"
  paisas_last    | "Indian Rupees <words> <cents> Paisas"     | "INR"
}

test "a sum's cents are read, however they're joined on and wherever it stands" (sum: Sum) {
  for form in Form.all {
    // With nothing between them, "twenty" and "five" are twenty-five cents.
    is_run_on = form.text.contains("<words> <cents>") and sum.cents < 10 and sum.units % 100 >= 20
    tens = if is_run_on and sum.units % 10 == 0 { sum.units % 100 } else { 0 }
    whole = "{form.code} {(sum.units - tens).with_commas()}"
    exact = "{whole}.{(tens + sum.cents).zero_pad(2)}"

    words = sum.in_form(form.text)
    expect filling.fill("We pay {words} Only ([figure]).") == "We pay {words} Only ({exact})."
    for place in places {
      for (figure, verdict) in [(exact, Verdict.agrees), (whole, Verdict.disagrees(:value))] {
        wording = worded(place, words, figure)
        expect (wording, strict_verdicts(wording)) == (wording, [verdict])
      }
    }
  }
}

// Ways to state cents that the command doesn't read.
const odd_cents: List<Text> = [
  "with <cents> Cents",
  "with <figure>/100",
  "plus <cents> Cents",
  "- <cents> Cents",
  "— <figure>/100",
  "Only and <cents> Cents",
  "and <figure> / 100",
  "and <figure>c",
  "<figure>c",
  "and <cents> Ct",
  "and Ct. <cents>",
  "<cents> Cnts",
  "and <cents> Cnts",
  "and Cnts <cents>",
  "and Sen <cents>",
  "and <cents> Sen",
  "and Centz <figure>",
  "and <figure>",
  "and Cents: <cents>",
  "and Kobo <cents>",
  "<figure> Only",
]

test "a sum can't be read without cents that are put in an odd way" (sum: Sum) {
  for cents in odd_cents {
    for form in ["US Dollars <words> {cents}", "<words> US Dollars {cents}"] {
      for place in places[1..] {
        wording = worded(place, sum.in_form(form), "USD {sum.units}")
        expect (wording, strict_verdicts(wording)) == (wording, [:unreadable])
      }

      // Before a bracket they're in no pair, or only their last part is.
      draft = "We pay {sum.in_form(form)} Only ([figure])."
      expect (draft, filling.fill(draft).contains(".00)")) == (draft, false)
    }
  }
}

test "what only follows a sum isn't taken for its cents" {
  after = each(
    "plus fifty cents per ton",
    "and two copies",
    "3/3 originals",
    "C & F",
    "p.a.",
    "fee.",
    "and Clause Two",
    "with two originals.",
    "Only\n2 P&I cover",
  )
  expect strict_verdicts("EUR 10, say Euros Ten {after}") == [:agrees]
}

test "a dinar's fils go up to a thousand, but a hundred cents after their currency can't be read" {
  expect strict_verdicts("Kuwaiti Dinars Ten Thousand Two Hundred Fifty Fils (KWD 10,000.250)")
    == [:agrees]
  expect strict_verdicts("US Dollars Ten Thousand Five Hundred Cents (USD 105)") == [:unreadable]
}

test "a bracket before the word \"cents\" doesn't take the sum for cents" {
  expect filling.fill("Euros Ten Thousand and Fifty ([figure]) Cents").contains("(50)")
  expect filling.fill("Euros Ten Thousand Fifty ([figure]) Cents").contains("[figure]")
}
