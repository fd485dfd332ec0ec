// A sum never agrees or fills a blank while cents that its words state go unread.
import ./filling
import ./helpers { strict_verdicts }
import ./pair { Verdict }
import ./speller { say }

type Units = Int where 1 <= it <= 2_000_000_000
type Cents = Int where 1 <= it <= 99

data Sum { units: Units, cents: Cents, has_hyphens: Bool, has_ands: Bool }

// In a form, # stands for the units in words, ~ for the cents in words, and @ for their digits.
fn Sum.worded(self, form: Str) -> Text {
  form
    .replace("#", @spelled(@units))
    .replace("~", @spelled(@cents))
    .replace("@", @cents.zero_pad(2))
}

fn Sum.spelled(self, number: Int) -> Text {
  say(number)
    .replace("-", if @has_hyphens { "-" } else { " " })
    .replace("hundred ", if @has_ands { "hundred and " } else { "hundred " })
    .replace("and thousand", "thousand")
    .replace(" and million", " million")
}

// W stands for the words, and F for the figure.
const places: List<Text> = [
  "We pay W Only (F).",
  "We pay F (W Only).",
  "We pay F (W).",
  "Sum insured: F\nSay: W Only",
  "In words: W\nIn figures: F",
]

table Form       | text: Str                      | code: Str {
  joined         | "# US Dollars and ~ Cents"     | "USD"
  unjoined       | "# US Dollars ~ Cents"         | "USD"
  first          | "US Dollars # and ~ Cents"     | "USD"
  first_unjoined | "US Dollars # ~ Cents"         | "USD"
  first_comma    | "Euros #, ~ Cents"             | "EUR"
  first_digits   | "Pounds # @ Pence"             | "GBP"
  name_first     | "US Dollars # Cents ~"         | "USD"
  cheque         | "US Dollars # and @/100"       | "USD"
  cheque_bare    | "US Dollars # @/100"           | "USD"
  cheque_comma   | "Euros #, @/100ths"            | "EUR"
  cheque_last    | "# US Dollars @/100"           | "USD"
  cheque_within  | "# @/100 Euros"                | "EUR"
  short          | "US Dollars # and Cts ~"       | "USD"
  short_stop     | "# Canadian Dollars & Cts. ~"  | "CAD"
  short_last     | "Euros #, ~ Cts."              | "EUR"
  paisas         | "Indian Rupees # and Paisas ~" | "INR"
  paisas_last    | "Indian Rupees # ~ Paisas"     | "INR"
}

test "a sum's cents are read, however they're joined on and wherever it stands" (sum: Sum) {
  for form in Form.all {
    // With nothing between them, "twenty" and "five" are twenty-five cents.
    is_run_on = form.text.contains("# ~") and sum.cents < 10 and sum.units % 100 >= 20
    tens = if is_run_on and sum.units % 10 == 0 { sum.units % 100 } else { 0 }
    whole = "{form.code} {(sum.units - tens).with_commas()}"
    exact = "{whole}.{(tens + sum.cents).zero_pad(2)}"

    words = sum.worded(form.text)
    expect filling.fill("We pay {words} Only ([figure]).") == "We pay {words} Only ({exact})."
    for place in places {
      for (figure, verdict) in [(exact, Verdict.agrees), (whole, Verdict.disagrees(:value))] {
        wording = place.replace("F", figure).replace("W", words)
        expect (wording, strict_verdicts(wording)) == (wording, [verdict])
      }
    }
  }
}

// Ways to state cents that the command doesn't read.
const odd_cents: List<Text> = [
  "with ~ Cents", "with @/100", "plus ~ Cents", "- ~ Cents", "— @/100", "Only and ~ Cents",
  "and @ / 100", "and @c", "@c", "and ~ Ct", "and Ct. ~", "~ Cnts", "and ~ Cnts", "and Cnts ~",
  "and Sen ~", "and ~ Sen", "and Centz @", "and @", "and Cents: ~", "and Kobo ~", "@ Only",
]

test "a sum can't be read without cents that are put in an odd way" (sum: Sum) {
  for cents in odd_cents {
    for form in ["US Dollars # {cents}", "# US Dollars {cents}"] {
      for place in places[1..] {
        wording = place.replace("F", "USD {sum.units}").replace("W", sum.worded(form))
        expect (wording, strict_verdicts(wording)) == (wording, [:unreadable])
      }

      // Before a bracket they're in no pair, or only their last part is.
      draft = "We pay {sum.worded(form)} Only ([figure])."
      expect (draft, filling.fill(draft).contains(".00)")) == (draft, false)
    }
  }
}

test "what only follows a sum isn't taken for its cents" {
  after = each(
    "plus fifty cents per ton",
    "and two copies",
    "3/3 originals",
    "C & F",
    "p.a.",
    "fee.",
    "and Clause Two",
    "with two originals.",
    "Only\n2 P&I cover",
  )
  expect strict_verdicts("EUR 10, say Euros Ten {after}") == [:agrees]
}

test "a dinar's fils go up to a thousand, but a hundred cents after their currency can't be read" {
  expect strict_verdicts("Kuwaiti Dinars Ten Thousand Two Hundred Fifty Fils (KWD 10,000.250)")
    == [:agrees]
  expect strict_verdicts("US Dollars Ten Thousand Five Hundred Cents (USD 105)") == [:unreadable]
}

test "a bracket before the word \"cents\" doesn't take the sum for cents" {
  expect filling.fill("Euros Ten Thousand and Fifty ([figure]) Cents").contains("(50)")
  expect filling.fill("Euros Ten Thousand Fifty ([figure]) Cents").contains("[figure]")
}
