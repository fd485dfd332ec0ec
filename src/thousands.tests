// The point in a sum of money is never guessed at, since "250.000" may mean a quarter of a million.
import ./currency { Currency }
import ./filling
import ./helpers { worded }
import ./pairing
import ./speller { say }

// Whether each pair's figure was read, and whether it agrees.
fn outcomes(wording: Str) -> List<(Bool, Bool)> {
  pairing.find(wording).pairs
    .map(pair => (pair.figure_amount() is not none, pair.verdict() == :agrees))
}

const refused: List<(Bool, Bool)> = [(false, false)]
const agreed: List<(Bool, Bool)> = [(true, true)]

const sums: List<Text> = [
  "<words> <code> (<code> <figure>)",
  "<words> (<figure> <code>)",
  "<words> <code> (<code> **<figure>** each loss)",
  "<words> <code> any one vessel (<code>\n<figure>,-)",
  "<words> <code> (<figure>)",
  "<words> <code>\n(<figure>)",
  "<words> <code> only [<figure>]",
  "<code> <words> (<figure>/-)",
  "<words> (<figure>) <code>",
  "<code> <figure> (<words>)",
  "<figure> <code> any one vessel (<words> <code>)",
  "<figure> (<words> <code>)",
  "<figure> (<words>) <code>",
]

type Whole = Int where 1 <= it <= 999
type Thousandths = Int where 0 <= it <= 999

fn sentence(form: Str, words: Str, figure: Str, code: Str = "") -> Text {
  "We pay {worded(form, words, figure).replace("<code>", code)} now."
}

fn as_decimal(whole: Int, places: Str) -> Text {
  "{say(whole)} point {places.bytes.map(digit => say(digit - '0')).join(" ")}"
}

test "a sum that could be read two ways neither agrees nor fills a blank" (
  whole: Whole,
  thousandths: Thousandths,
  currency: Currency,
) {
  places = thousandths.zero_pad(3)
  (figure, code) = ("{whole}.{places}", currency.code())
  if code is "KWD" | "BHD" { return }

  for form in sums {
    for words in [as_decimal(whole, places), say(whole * 1000 + thousandths), "[words]"] {
      wording = sentence(form, words, figure, code)
      expect (wording, outcomes(wording)) == (wording, refused)
      expect filling.fill(wording) == wording
    }
  }
}

test "any other point is a decimal point" (whole: Whole, thousandths: Thousandths) {
  places = thousandths.zero_pad(3)
  (words, figure) = (as_decimal(whole, places), "{whole}.{places}")
  for wording in [
    sentence("<words> dinars (KWD <figure>)", words, figure),
    sentence("<words> (<figure>) Bahraini dinars", words, figure),
    sentence("<words> million euros (EUR <figure> million)", words, figure),
    sentence("€<figure>m (<words> million euros)", words, figure),
    sentence("<words> per cent (<figure>%)", words, figure),
    sentence("<words> (<figure>) per cent", words, figure),
    sentence("<words> (<figure>) times", words, figure),
    sentence("in euros, <words> (<figure>) times", words, figure),
    sentence("in euros <words> (<figure>) tonnes", say(whole), "{whole}.000"),
    sentence("<words> euros (EUR <figure>0)", words, figure),
    sentence("<words> euros (EUR 0<figure>)", words, figure),
    sentence("one thousand <words> euros (EUR <figure>)", words, "{1000 + whole}.{places}"),
    sentence("<words> euros (EUR <figure>)", as_decimal(0, places), "0.{places}"),
    sentence(
      "<words> euros (EUR <figure>)",
      as_decimal(whole, places[..2]),
      "{whole}.{places[..2]}",
    ),
  ] {
    expect (wording, outcomes(wording)) == (wording, agreed)
  }
}

test "a blank is still filled from a count or a rate with three places" {
  form = each(
    "<words> (<figure>) times",
    "in euros, <words> (<figure>) times",
    "<words> per cent (<figure>)",
    "<words> (<figure>) per cent",
  )
  expect filling.fill(sentence(form, "____", "1.125"))
    == sentence(form, "one point one two five", "1.125")
}

test "dotted thousands are refused beside any name for money" {
  wording = each(
    "ten cents (10.000)",
    "ten pence (10.000p)",
    "ten yen (¥10.000)",
    "Euros Ten (10.000)",
    "payable in Euros Ten (10.000)",
    "fourty euros (40.000)",
    "250.000 (two hundred and fifty euros)",
  )
  expect outcomes(wording) == refused
}

test "a clause's number, or a figure for something else, isn't taken for dotted thousands" {
  wording = each(
    "Clause 4.125 (ten euros)",
    "4.125 (ten euros)",
    "4.125 Notice\n\nA fee of ten euros (4.125)",
    "(4.124) ten euros (4.125) costs",
    "ten euros\n(4.125) The Assured",
    "ten per cent (EUR 10.000 minimum)",
  )
  expect outcomes(wording) == []
}
