// Each sum of money and each rate is accounted for exactly once.
import ./helpers { readings, worded }
import ./pair { Span }
import ./speller { say }

// The places of all the sides, doubts and lone amounts.
fn accounted(found: Findings) -> List<Span> {
  found.pairs.flat_map(pair => [pair.words.span, pair.figure.span])
    + found.doubts.map(doubt => doubt.words)
    + (found.lone_words + found.lone_figures).map(side => side.span)
}

// `reading` is that of a lone amount.
table Piece      | text: Str                                     | words: Int | figures: Int | others: Int | reading: Str {
  money          | "<words> euros"                               | 1          | 0            | 0           | "EUR <figure>.00"
  cents          | "<words> US dollars and five cents"           | 1          | 0            | 0           | "USD <figure>.05"
  currency_first | "Canadian Dollars <words> Only"               | 1          | 0            | 0           | "CAD <figure>.00"
  cheque         | "<words> and 50/100 euros"                    | 1          | 0            | 0           | "EUR <figure>.50"
  rate           | "<words> and a half per cent"                 | 1          | 0            | 0           | "<figure>.5%"
  foreign        | "Egyptian Pounds <words>"                     | 1          | 0            | 0           | "?"
  misspelled     | "<words> milion euros"                        | 1          | 0            | 0           | "?"
  sign           | "£<figure>.25"                                | 0          | 1            | 0           | "GBP <figure>.25"
  code           | "USD <figure> thousand"                       | 0          | 1            | 0           | "USD <figure>,000.00"
  touched        | "the €<figure> package limit"                 | 0          | 1            | 0           | "EUR <figure>.00"
  code_last      | "<figure> EUR"                                | 0          | 1            | 0           | "EUR <figure>.00"
  points         | "<figure> basis points"                       | 0          | 1            | 0           | "<figure> bps"
  unknown        | "THB <figure>"                                | 0          | 1            | 0           | "?"
  paired         | "<words> euros (€<figure>)"                   | 0          | 0            | 2           | ""
  restated       | "<figure>% (<words> per cent)"                | 0          | 0            | 2           | ""
  remarked       | "<words> euros (€<figure> or else £<figure>)" | 0          | 1            | 2           | "GBP <figure>.00"
  blank          | "[words] (€<figure>)"                         | 0          | 0            | 2           | ""
  figure_blank   | "<words> euros ([figure])"                    | 0          | 0            | 2           | ""
  count          | "<words> copies"                              | 0          | 0            | 0           | ""
  measured       | "in euros <words> days later"                 | 0          | 0            | 0           | ""
  date           | "in USD 8 January 2027"                       | 0          | 0            | 0           | ""
  clause         | "Clause <figure>"                             | 0          | 0            | 0           | ""
}

table Joint | text: Str {
  comma     | ", or "
  sentence  | ". Then "
  semicolon | "; "
  cell      | " | "
  bullet    | "\n- "
  paragraph | ".\n\n"
}

// What's put in place of each space in a piece.
table Spacing | text: Str {
  plain       | " "
  wrapped     | "\n"
  quoted      | "\r\n> "
  bold        | "** **"
  tagged      | "</b>&nbsp;<b>"
}

type Count = Int where 2 <= it <= 999

test "each amount in a wording is found once and read whole, however it's laid out" (
  pieces: List<(Piece, Count, Joint, Spacing)>,
) {
  var wording = "We pay ", words = List<Text>(), figures = List<Text>(), others = 0
  for (piece, count, joint, spacing) in pieces {
    text = worded(piece.text, say(count), "{count}")
    wording.add(text.replace(" ", spacing.text) + joint.text)
    if piece.words > 0 { words.push(worded(piece.reading, figure: "{count}")) }
    if piece.figures > 0 { figures.push(worded(piece.reading, figure: "{count}")) }
    others += piece.others
  }

  found = find(wording)
  expect (wording, readings(found.lone_words)) == (wording, words)
  expect (wording, readings(found.lone_figures)) == (wording, figures)
  expect (wording, accounted(found).size) == (wording, words.size + figures.size + others)
  expect found.is_clean()
    == (words.is_empty() and not figures.has("?") and not wording.contains("["))
}

const soup: List<Text> = [
  "ten", "Five Hundred", "one", "fourty", "half", "million", "a", "and", "of", "in", "only", "fee",
  "euros", "Euros", "US Dollars", "dollars", "USD", "$", "THB", "cents", "per cent", "%", "won",
  "Jamaican", "Canadian", "5", "500", "4.2", "1,000", "50/100", "m", "days", "Clause", "May",
  "____", "(", ")", "[", "]", ",", ".", ":", "-", "\n", "\n\n", "say", "in figures", "(€5)", "(2)",
  "(ten)", "([figure])", "[figure]",
]

type Ingredient = Int where 0 <= it < soup.size

test "in any jumble, what's lone overlaps nothing, and what plain check found is kept" (
  jumbles: List<List<(Ingredient, Bool)>>,
) {
  for jumble in jumbles {
    wording = jumble.map(((at, is_spaced)) => soup[at] + if is_spaced { " " } else { "" }).join("")
    (plain, found) = (pairing.find(wording), find(wording))
    expect found.pairs.first_items(plain.pairs.size) == plain.pairs
    expect (found.doubts, found.stray_blanks) == (plain.doubts, plain.stray_blanks)

    added = accounted(Findings { ..found, pairs: found.pairs[plain.pairs.size..], doubts: [] })
    for at, span in added {
      expect (wording, added[..at].any(other => span.start < other.end and other.start < span.end))
        == (wording, false)

      // Its currency may be shared with a pair that comes straight after it.
      expect (
        wording,
        accounted(plain).any(
          other => other.start <= span.start and span.start < other.end and span.end <= other.end
        ),
      ) == (wording, false)
    }
  }
}

// No such words may pass, apart from "won", a clause's number and a count.
test "in any jumble, a number word beside a unit's name is accounted for" (
  jumbles: List<List<Ingredient>>,
) {
  for jumble in jumbles {
    wording =
      jumble.map(at => soup[at]).filter(word => word is not "won" | "Clause" | "days").join(" ")
    places = accounted(find(wording))
    all = terms.read(wording)
    for at in 1..all.size {
      (number, unit) = if all[at].is_unit() {
        (all[at - 1], all[at])
      } else {
        (all[at], all[at - 1])
      }

      if number.meaning is not :small(_) | :misspelled or not unit.is_spelled_out() { continue }
      if unit.meaning is :rate(_) and unit.start < number.start { continue }  // "per cent ten"
      if all[at].starts_paragraph() { continue }  // A blank line and a capital may end an amount.

      is_found = [number, unit].any(
        term => places.any(span => span.start < term.end and term.start < span.end)
      )
      expect (wording, number.start, is_found) == (wording, number.start, true)
    }
  }
}
