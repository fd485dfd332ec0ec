// A sum in figures never has one value in a pair and another alone.
import ./helpers { worded }
import ./pair { Side }
import ./strict

fn value_of(side: read Side?) -> Text? { (try (try side).amount_alone()).value.show() }

// The value of the lone figure that follows "We pay", if it can be read.
fn value_alone(text: Str) -> Text? {
  figures = strict.find("We pay {text} now.").lone_figures
  value_of(figures.first_where(side => side.span.start <= "We pay (".size))
}

// The same for the figure in a pair, which has to begin where `figure` does.
fn value_paired(shape: Str, figure: Str) -> Text? {
  pair = try strict.find(worded(shape, figure: figure)).pairs.first()
  if pair.figure.span.start == shape.find_bytes("<figure>") { value_of(pair.figure) } else { none }
}

const heads: List<Text> = ["USD 5", "$25", "EUR 1,500", "Rs. 2.5", "£1 500"]

// What may come after a figure's first digits.
const tails: List<Text> = [
  "M", "m", "B", "b", "K", "bn", "mm", "million", "Cr", "B/L", "M/T", "m/v", "M.V.", "B.", "/",
  "/-", "vessel", "fee", "Freight", "each", "only", "250", "000", "1/2", "days", "USD", ",",
]

type Head = Int where 0 <= it < heads.size
type Tail = Int where 0 <= it < tails.size

table Gap   | text: Str {
  nothing   | ""
  space     | " "
  line      | "\n"
  paragraph | "\n\n"
}

test "a figure has one value in a bracket, before one and alone" (
  figures: List<(Head, [(Gap, Tail); 3])>,
) {
  for (head, pieces) in figures {
    var figure = copy heads[head]
    for (gap, tail) in pieces {
      figure.add(gap.text + tails[tail])
      for (alone, shape) in [
        ("({figure})", "[words] (<figure>)"),
        ("{figure} (net)", "<figure> ([words])"),
      ] {
        if (value_alone(alone), value_paired(shape, figure)) is (some(lone), some(paired)) {
          expect (figure, shape, paired) == (figure, shape, lone)
        }
      }
    }
  }
}

test "a letter after a sum is its scale, unless it begins an abbreviation or labels an item" {
  (figure, value) = each(
    ("USD 50 B/L fee", "50"),
    ("USD 25 m / t", "25"),
    ("USD 500 M.V. Aurora", "500"),
    ("USD 5 M/vessel", "5"),
    ("USD 500\nB. Freight", "500"),
    ("USD 500\nM/V Aurora", "500"),
    ("USD 5M/vessel", "5,000,000"),
    ("USD 5 mn/vessel", "5,000,000"),
    ("USD 5 M/-", "5,000,000"),
    ("USD 5 M", "5,000,000"),
    ("USD 5\nM", "5,000,000"),
    ("USD 5\nM each loss", "5,000,000"),
    ("USD 5\nM Any One Vessel", "5,000,000"),
    ("5\nM USD", "5,000,000"),
  )
  expect value_alone(figure) == value
  expect value_paired("[words] (<figure>)", figure) == value
}
