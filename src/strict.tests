// Each sum of money and each rate is accounted for exactly once.
import ./helpers { readings }
import ./pair { Span }
import ./speller { say }

// The places of all the sides, doubts and lone amounts.
fn accounted(found: Findings) -> List<Span> {
  found.pairs.flat_map(pair => [pair.words.span, pair.figure.span])
    + found.doubts.map(doubt => doubt.words)
    + (found.lone_words + found.lone_figures).map(side => side.span)
}

// # stands for a number in words, and @ for one in figures. `reading` is that of a lone amount.
table Piece      | text: Str                     | words: Int | figures: Int | others: Int | reading: Str {
  money          | "# euros"                     | 1          | 0            | 0           | "EUR @.00"
  cents          | "# US dollars and five cents" | 1          | 0            | 0           | "USD @.05"
  currency_first | "Canadian Dollars # Only"     | 1          | 0            | 0           | "CAD @.00"
  cheque         | "# and 50/100 euros"          | 1          | 0            | 0           | "EUR @.50"
  rate           | "# and a half per cent"       | 1          | 0            | 0           | "@.5%"
  foreign        | "Egyptian Pounds #"           | 1          | 0            | 0           | "?"
  misspelled     | "# milion euros"              | 1          | 0            | 0           | "?"
  sign           | "£@.25"                       | 0          | 1            | 0           | "GBP @.25"
  code           | "USD @ thousand"              | 0          | 1            | 0           | "USD @,000.00"
  touched        | "the €@ package limit"        | 0          | 1            | 0           | "EUR @.00"
  code_last      | "@ EUR"                       | 0          | 1            | 0           | "EUR @.00"
  points         | "@ basis points"              | 0          | 1            | 0           | "@ bps"
  unknown        | "THB @"                       | 0          | 1            | 0           | "?"
  paired         | "# euros (€@)"                | 0          | 0            | 2           | ""
  restated       | "@% (# per cent)"             | 0          | 0            | 2           | ""
  remarked       | "# euros (€@ or else £@)"     | 0          | 1            | 2           | "GBP @.00"
  blank          | "[words] (€@)"                | 0          | 0            | 2           | ""
  figure_blank   | "# euros ([figure])"          | 0          | 0            | 2           | ""
  count          | "# copies"                    | 0          | 0            | 0           | ""
  measured       | "in euros # days later"       | 0          | 0            | 0           | ""
  date           | "in USD 8 January 2027"       | 0          | 0            | 0           | ""
  clause         | "Clause @"                    | 0          | 0            | 0           | ""
}

table Joint | text: Str {
  comma     | ", or "
  sentence  | ". Then "
  semicolon | "; "
  cell      | " | "
  bullet    | "\n- "
  paragraph | ".\n\n"
}

// What's put in place of each space in a piece.
table Spacing | text: Str {
  plain       | " "
  wrapped     | "\n"
  quoted      | "\r\n> "
  bold        | "** **"
  tagged      | "</b>&nbsp;<b>"
}

type Count = Int where 2 <= it <= 999

test "each amount in a wording is found once and read whole, however it's laid out" (
  pieces: List<(Piece, Count, Joint, Spacing)>,
) {
  var wording = "We pay ", words = List<Text>(), figures = List<Text>(), others = 0
  for (piece, count, joint, spacing) in pieces {
    text = piece.text.replace("#", say(count)).replace("@", "{count}")
    wording.add(text.replace(" ", spacing.text) + joint.text)
    if piece.words > 0 { words.push(piece.reading.replace("@", "{count}")) }
    if piece.figures > 0 { figures.push(piece.reading.replace("@", "{count}")) }
    others += piece.others
  }

  found = find(wording)
  expect (wording, readings(found.lone_words)) == (wording, words)
  expect (wording, readings(found.lone_figures)) == (wording, figures)
  expect (wording, accounted(found).size) == (wording, words.size + figures.size + others)
  expect found.is_clean()
    == (words.is_empty() and not figures.has("?") and not wording.contains("["))
}

const soup: List<Text> = [
  "ten", "Five Hundred", "one", "fourty", "half", "million", "a", "and", "of", "in", "only", "fee",
  "euros", "Euros", "US Dollars", "dollars", "USD", "$", "THB", "cents", "per cent", "%", "won",
  "Jamaican", "Canadian", "5", "500", "4.2", "1,000", "50/100", "m", "days", "Clause", "May",
  "____", "(", ")", "[", "]", ",", ".", ":", "-", "\n", "\n\n", "say", "in figures", "(€5)", "(2)",
  "(ten)", "([figure])", "[figure]",
]

type Ingredient = Int where 0 <= it < soup.size

test "in any jumble, what's lone overlaps nothing, and what plain check found is kept" (
  jumbles: List<List<(Ingredient, Bool)>>,
) {
  for jumble in jumbles {
    wording = jumble.map(((at, is_spaced)) => soup[at] + if is_spaced { " " } else { "" }).join("")
    (plain, found) = (pairing.find(wording), find(wording))
    expect found.pairs.first_items(plain.pairs.size) == plain.pairs
    expect (found.doubts, found.stray_blanks) == (plain.doubts, plain.stray_blanks)

    added = accounted(Findings { ..found, pairs: found.pairs[plain.pairs.size..], doubts: [] })
    for at, span in added {
      expect (wording, added[..at].any(other => span.start < other.end and other.start < span.end))
        == (wording, false)

      // Its currency may be shared with a pair that comes straight after it.
      expect (
        wording,
        accounted(plain).any(
          other => other.start <= span.start and span.start < other.end and span.end <= other.end
        ),
      ) == (wording, false)
    }
  }
}

// No such words may pass, apart from "won", a clause's number and a count.
test "in any jumble, a number word beside a unit's name is accounted for" (
  jumbles: List<List<Ingredient>>,
) {
  for jumble in jumbles {
    wording =
      jumble.map(at => soup[at]).filter(word => word is not "won" | "Clause" | "days").join(" ")
    places = accounted(find(wording))
    all = terms.read(wording)
    for at in 1..all.size {
      (number, unit) = if all[at].is_unit() {
        (all[at - 1], all[at])
      } else {
        (all[at], all[at - 1])
      }

      if number.meaning is not :small(_) | :misspelled or not unit.is_spelled_out() { continue }
      if unit.meaning is :rate(_) and unit.start < number.start { continue }  // "per cent ten"
      if all[at].starts_paragraph() { continue }  // A blank line and a capital may end an amount.

      is_found = [number, unit].any(
        term => places.any(span => span.start < term.end and term.start < span.end)
      )
      expect (wording, number.start, is_found) == (wording, number.start, true)
    }
  }
}
