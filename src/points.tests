// The word "point" never makes an amount another one. If it could be a noun, or the number after it
// can't be a decimal's places, the amount is read rightly or not at all.
import ./filling
import ./helpers { strict_verdicts, worded }
import ./speller { say }
import ./spelling
import ./strict
import ./terms { Casing }

// `after` follows the bracket.
table Kind | words: Str         | figure: Str       | after: Str {
  sum      | "<words> euros"    | "EUR <figure>.00" | ""
  count    | "<words>"          | "<figure>"        | " days"
  rate     | "<words> per cent" | "<figure>%"       | ""
}

type Digit = Int where 1 <= it <= 9
type Group = Int where 1 <= it <= 999

// Round numbers are the likeliest to pass for a decimal's places.
type Number = digit(Digit) | hundreds(Digit) | millions(Digit) | thousands(Group) | other(Group)

fn Number.value(self) -> Int {
  match self {
    :digit(value) => value
    :other(value) => value
    :hundreds(count) => 100 * count
    :thousands(count) => 1000 * count
    :millions(count) => 1_000_000 * count
  }
}

fn Kind.sides(self, number: Int, casing: Casing = :lower) -> (Text, Text) {
  (
    spelling.in_casing(worded(@words, say(number)), casing),
    worded(@figure, figure: number.with_commas()),
  )
}

const nouns: List<Text> = [
  "Attachment Point\n\n",
  "Attachment point\n\n",
  "4. **ATTACHMENT POINT**\n\n",
  "Limit at Any One Point\n\n",
  "## Attachment point\n",
  "At the discharge point, ",
  "An attachment point of ",
  "At which point ",
]

test "an amount keeps its value after a point that's plainly a noun" (
  number: Number,
  kind: Kind,
  casing: Casing,
) {
  (words, figure) = kind.sides(number.value(), casing)
  for noun in nouns {
    whole = "{noun}{words} ({figure}){kind.after}"
    expect filling.fill("{noun}{words} ([figure]){kind.after}") == whole
    expect (whole, strict_verdicts(whole)) == (whole, [:agrees])
    expect (noun, filling.fill("{noun}[words] ({figure}){kind.after}").has('[')) == (noun, false)
  }
}

test "a sum or a count after a point that could be either is read rightly or not at all" (
  number: Number,
) {
  for kind in [Kind.sum, Kind.count] {
    (words, figure) = kind.sides(number.value())
    draft = "At the discharge point {words} ([figure]){kind.after}"
    filled = filling.fill(draft)
    expect filled == draft or filled == draft.replace("[figure]", figure)

    lone = strict.find("At the discharge point {words}.").lone_words
    expect lone.all(side => side.stated is none or side.amount_alone()?.show() == figure)
  }
}

const places: List<Text> = [
  "At <words> (5) days",
  "At <words> per cent (5%)",
  "At <words> (5) per cent",
  "At 5% (<words> per cent)",
  "At <words> euros (€5)",
  "At Euros <words> (€5)",
  "At €5 (<words> euros)",
  "€5, say <words> euros",
  "€5, say Euros <words> Only",
]

test "no amount with a hundred after its point can be read" (
  hundreds: Digit,
  rest: Group?,
  scale: Bool,
) {
  number = say(100 * hundreds + (rest else 0) % 100) + if scale { " thousand" } else { "" }
  for lead in ["point", "zero point", "one point", "twenty-five point"] {
    for place in places {
      wording = worded(place, "{lead} {number}")
      expect (wording, strict_verdicts(wording)) == (wording, [:unreadable])
    }
  }
}

test "a point that can only be a decimal's is read" {
  wording = each(
    "a rate of point five per cent (0.5%)",
    "a rate of point five (0.5) per cent",
    "a rate of point five (0.5%)",
    "0.5% (point five)",
    "a rate of point\n\nfive per cent (0.5%)",
    "A Rate of Point\n\nFive Per Cent (0.5%)",
    "One Point\n\nFive Million Euros (€1.5m)",
    "Euros Point Five Million (€500,000)",
  )
  expect strict_verdicts(wording) == [:agrees]
}
