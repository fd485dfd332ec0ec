// Finds the numbers that are no amount, even where a currency stands beside them.
import ./numbers
import ./numerals
import ./phrases
import ./terms { Term }

// If such a number ends with the term at `at`, returns where it begins.
pub fn start(terms: [Term], at: Int) -> Int? {
  if terms[at].meaning is :measure(_) { count_start(terms, at) } else { none }
}

// As in "in euros ten days later". But "Packages" may head the field after a sum on a form.
fn count_start(terms: [Term], measure: Int) -> Int? {
  first = try (digits_start(terms[..measure]) else words_start(terms[..measure]))
  term = terms[measure]
  has_colon = terms.get(measure + 1)?.text == ":"
  could_be_heading =
    term.begins_field() or (has_colon and (term.casing != :lower or term.gap.starts_line()))
  follows_in = terms.get(first - 2)?.text == "in" and not term.starts_paragraph()
  if could_be_heading and not follows_in { none } else { first }
}

// The 120 in "$500 120 days" could stand alone, so it isn't taken for a group of digits.
fn digits_start(before: [Term]) -> Int? {
  var first = try before.find_last_where(term => term.meaning is not :scale(_))
  if before[first].meaning != :numeral { return none }

  while before.get(first - 1)?.meaning == some(:numeral)
      and (before[first].text.starts_with("0") or numerals.is_fraction(before[first].text)) {
    first -= 1
  }

  first
}

// The longest number that the terms end with. A comma ends the sum in "Euros One Hundred, ten
// days".
fn words_start(before: [Term]) -> Int? {
  if not (try before.last()).is_number_word() { return none }

  near = before.last_items(phrases.max_terms)
  other = near.find_last_where(
    term => term.text == "," or not (term.is_number_word() or phrases.is_connector(term))
  )
  for first in before.size - near.size + (other else -1) + 1..before.size {
    if numbers.number(before[first..]) is not none { return first }
  }

  before.size - 1
}
