// The rules for the word "point", which may be a decimal point or a noun. Where it could be either,
// the amount after it can't be read.
import ./amount { Stated }
import ./roles { follows_determiner }
import ./terms { Term }
import ./tokens { Gap }

// Whether the term at `at` is plainly the noun, as in "at which point five".
pub fn is_noun(terms: [Term], at: Int) -> Bool {
  terms[at].text == "point" and follows_determiner(terms, at)
}

// The word is also only a noun in "the attachment point of five".
pub fn could_be_decimal(terms: [Term], at: Int) -> Bool {
  terms[at].text == "point" and terms[at + 1].is_number_word() and not is_noun(terms, at)
}

// Whether the terms end with a heading such as "Attachment Point", with `gap` below it. "One Point"
// and "a rate of point" go on after a page break.
pub fn ends_heading(terms: [Term], gap: Gap) -> Bool {
  [.., word, point] = terms else return false
  at = terms.size - 2
  is_any_one = word.text == "one" and follows_determiner(terms, at)
  if point.text != "point" or (roles.is_amount_term(terms, at) and not is_any_one) { return false }

  (gap == :paragraph and (point.casing != :lower or word.casing != :lower))
    or terms.last_where(term => term.gap.starts_line())?.text == "#"
}

// Whether an amount's own words have a point that could be the noun, as in "any one point five
// hundred" or "discharge point thirty". Only a rate may begin with its point.
pub fn could_have_noun(words: [Term], has_rate_figure: Bool) -> Bool {
  at = words.find_where(term => term.text == "point") else return false
  if has_hundred(words[at..]) { return true }
  if at > 0 { return false }

  unit = words.last_where(term => term.is_unit()) else return not has_rate_figure
  unit.meaning is not :rate(_)
}

// Whether the amount from `first` on may be just the places of a decimal, in the run from `start`
// on. A rate would have been read with its point if it could be, so it's taken as whole unless it
// has a "hundred" or a number comes before the point.
pub fn could_be_places(
  terms: [Term],
  start: Int,
  first: Int,
  stated: Stated,
  has_rate_figure: Bool,
) -> Bool {
  if first == start or not could_be_decimal(terms, first - 1) { return false }

  is_rate = amount.is_rate(stated) or (has_rate_figure and amount.is_plain(stated))
  has_number_before = first - 1 > start and roles.is_stray_number(terms, first - 2)
  not is_rate or has_number_before or has_hundred(terms[first..])
}

// A decimal's places are never in hundreds.
fn has_hundred(words: [Term]) -> Bool { words.any(term => term.text == "hundred") }
