// A sum in figures never has one value in a pair and another alone.
import ./pair { Side }
import ./strict

fn value_of(side: read Side?) -> Text? { (try (try side).amount_alone()).value.show() }

// The value of the first figure in the wording, if it can be read, whether it's paired or lone.
fn value_in(wording: Str) -> Text? {
  found = strict.find(wording)
  figures = found.pairs.map(pair => pair.figure) + found.lone_figures
  value_of(figures.min_by(side => side.span.start))
}

const heads: List<Text> = ["USD 5", "$25", "EUR 1,500", "Rs. 2.5", "£1 500"]

// What may come after a figure's first digits.
const tails: List<Text> = [
  "M", "m", "B", "b", "K", "bn", "mm", "million", "Cr", "B/L", "M/T", "m/v", "M.V.", "B.", "/",
  "/-", "vessel", "fee", "Freight", "each", "only", "250", "000", "1/2", "days", "USD", ",",
]

type Head = Int where 0 <= it < heads.size
type Tail = Int where 0 <= it < tails.size

table Gap   | text: Str {
  nothing   | ""
  space     | " "
  line      | "\n"
  paragraph | "\n\n"
}

test "a figure has one value in a bracket, before one and alone" (
  figures: List<(Head, [(Gap, Tail); 3])>,
) {
  for (head, pieces) in figures {
    var figure = copy heads[head]
    for (gap, tail) in pieces {
      figure.add(gap.text + tails[tail])
      for (alone, paired) in [
        ("We pay ({figure}) now.", "We pay [words] ({figure}) now."),
        ("We pay {figure} (net).", "We pay {figure} ([words])."),
      ] {
        if (value_in(alone), value_in(paired)) is (some(lone_value), some(paired_value)) {
          expect (paired, paired_value) == (paired, lone_value)
        }
      }
    }
  }
}

test "a letter after a sum is its scale, unless it begins an abbreviation or labels an item" {
  (figure, value) = each(
    ("USD 50 B/L fee", "50"),
    ("USD 25 m / t", "25"),
    ("USD 500 M.V. Aurora", "500"),
    ("USD 5 M/vessel", "5"),
    ("USD 500\nB. Freight", "500"),
    ("USD 500\nM/V Aurora", "500"),
    ("USD 5M/vessel", "5,000,000"),
    ("USD 5 mn/vessel", "5,000,000"),
    ("USD 5 M/-", "5,000,000"),
    ("USD 5 M", "5,000,000"),
    ("USD 5\nM", "5,000,000"),
    ("USD 5\nM each loss", "5,000,000"),
    ("USD 5\nM Any One Vessel", "5,000,000"),
    ("5\nM USD", "5,000,000"),
  )
  expect value_in("We pay {figure} now.") == value
  expect strict.find("We pay [words] ({figure}).").pairs.map(pair => value_of(pair.figure))
    == [some("{value}")]
}
