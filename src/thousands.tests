// The point in a sum of money is never guessed at, since "250.000" may mean a quarter of a million.
import ./currency { Currency }
import ./filling
import ./pairing
import ./speller { say }

// Whether each pair's figure was read, and whether it agrees.
fn outcomes(wording: Str) -> List<(Bool, Bool)> {
  pairing.find(wording).pairs
    .map(pair => (pair.figure_amount() is not none, pair.verdict() == :agrees))
}

const refused: List<(Bool, Bool)> = [(false, false)]
const agreed: List<(Bool, Bool)> = [(true, true)]

// # stands for a number in words, @ for one in figures, and ¤ for a currency's code.
const sums: List<Text> = [
  "# ¤ (¤ @)",
  "# (@ ¤)",
  "# ¤ (¤ **@** each loss)",
  "# ¤ any one vessel (¤\n@,-)",
  "# ¤ (@)",
  "# ¤\n(@)",
  "# ¤ only [@]",
  "¤ # (@/-)",
  "# (@) ¤",
  "¤ @ (#)",
  "@ ¤ any one vessel (# ¤)",
  "@ (# ¤)",
  "@ (#) ¤",
]

type Whole = Int where 1 <= it <= 999
type Thousandths = Int where 0 <= it <= 999

fn worded(form: Str, words: Str, figure: Str, code: Str = "") -> Text {
  "We pay {form.replace("#", words).replace("@", figure).replace("¤", code)} now."
}

fn as_decimal(whole: Int, places: Str) -> Text {
  "{say(whole)} point {places.bytes.map(digit => say(digit - '0')).join(" ")}"
}

test "a sum that could be read two ways neither agrees nor fills a blank" (
  whole: Whole,
  thousandths: Thousandths,
  currency: Currency,
) {
  places = thousandths.zero_pad(3)
  (figure, code) = ("{whole}.{places}", currency.code())
  if code is "KWD" | "BHD" { return }

  for form in sums {
    for words in [as_decimal(whole, places), say(whole * 1000 + thousandths), "[words]"] {
      wording = worded(form, words, figure, code)
      expect (wording, outcomes(wording)) == (wording, refused)
      expect filling.fill(wording) == wording
    }
  }
}

test "any other point is a decimal point" (whole: Whole, thousandths: Thousandths) {
  places = thousandths.zero_pad(3)
  (words, figure) = (as_decimal(whole, places), "{whole}.{places}")
  for wording in [
    worded("# dinars (KWD @)", words, figure),
    worded("# (@) Bahraini dinars", words, figure),
    worded("# million euros (EUR @ million)", words, figure),
    worded("€@m (# million euros)", words, figure),
    worded("# per cent (@%)", words, figure),
    worded("# (@) per cent", words, figure),
    worded("# (@) times", words, figure),
    worded("in euros, # (@) times", words, figure),
    worded("in euros # (@) tonnes", say(whole), "{whole}.000"),
    worded("# euros (EUR @0)", words, figure),
    worded("# euros (EUR 0@)", words, figure),
    worded("one thousand # euros (EUR @)", words, "{1000 + whole}.{places}"),
    worded("# euros (EUR @)", as_decimal(0, places), "0.{places}"),
    worded("# euros (EUR @)", as_decimal(whole, places[..2]), "{whole}.{places[..2]}"),
  ] {
    expect (wording, outcomes(wording)) == (wording, agreed)
  }
}

test "a blank is still filled from a count or a rate with three places" {
  form = each("# (@) times", "in euros, # (@) times", "# per cent (@)", "# (@) per cent")
  expect filling.fill(worded(form, "____", "1.125"))
    == worded(form, "one point one two five", "1.125")
}

test "dotted thousands are refused beside any name for money" {
  wording = each(
    "ten cents (10.000)",
    "ten pence (10.000p)",
    "ten yen (¥10.000)",
    "Euros Ten (10.000)",
    "payable in Euros Ten (10.000)",
    "fourty euros (40.000)",
    "250.000 (two hundred and fifty euros)",
  )
  expect outcomes(wording) == refused
}

test "a clause's number, or a figure for something else, isn't taken for dotted thousands" {
  wording = each(
    "Clause 4.125 (ten euros)",
    "4.125 (ten euros)",
    "4.125 Notice\n\nA fee of ten euros (4.125)",
    "(4.124) ten euros (4.125) costs",
    "ten euros\n(4.125) The Assured",
    "ten per cent (EUR 10.000 minimum)",
  )
  expect outcomes(wording) == []
}
