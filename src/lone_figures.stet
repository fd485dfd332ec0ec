// Finds how far a figure reaches from its unit, where no bracket shows that. It takes in any slip,
// so that the figure is refused and not read in part.
import ./figures
import ./numerals
import ./other_numbers
import ./restated
import ./terms { Term, begins_money }

// Returns where the figure begins whose unit comes last, at `unit`.
pub fn start(terms: [Term], unit: Int) -> Int? {
  var numeral = unit - 1
  while numeral > 0 and (is_scale(terms[numeral]) or figures.is_letter_o(terms[numeral])) {
    numeral -= 1
  }

  if (try terms.get(numeral)).meaning != :numeral { return none }

  first = restated.whole_figure(terms, unit + 1, is_count: false)?.0 else numeral
  is_last_group = terms[first].text.starts_with("00")  // "10 00 EUR"
    and terms.get(first - 1)?.meaning == some(:numeral)
  if is_last_group { first - 1 } else { first }
}

// Returns where the figure at `first` begins, if a minus is taken in. A dash that begins a line is
// a bullet, and one that touches a word joins it on, as in "5%-10%" or "Premium:-$5".
pub fn with_sign(terms: [Term], first: Int) -> Int {
  [.., before, dash] = terms[..first] else return first
  is_sign = dash.text is "-" | "−"
    and terms[first].gap == :nothing
    and (dash.gap == :space or before.meaning == :open)
  if is_sign { first - 1 } else { first }
}

// Returns where the number ends that follows the currency at `unit`.
pub fn end(terms: [Term], unit: Int) -> Int? {
  if not terms[unit].is_any_currency() { return none }

  numeral = if has_intruder(terms, unit) { unit + 2 } else { unit + 1 }
  if (try terms.get(numeral)).meaning != :numeral { return none }

  var at = numeral + 1
  while more_digits(terms, at) is some(next) { at = next }
  while at < terms.size and (is_scale(terms[at]) or figures.is_crore(terms[at], terms[unit])) {
    at += 1
  }

  at
}

// Whether the numerals after the currency that the terms begin with, up to `end`, would be one
// number in a lone figure too. Those in "USD 500 120 days" wouldn't.
pub fn is_one_number(terms: [Term], end: Int) -> Bool {
  next = terms[end..].find_where(term => term.meaning is not :scale(_))
  count = if next is some(size) { other_numbers.start(terms, end + size) } else { none }
  every at in 2..end { is_next_group(terms, at) and count != at }
}

// As in "$A12", "$-5" or "USD. 500".
fn has_intruder(terms: [Term], unit: Int) -> Bool {
  [currency, between, number, ..] = terms[unit..] else return false
  if between.gap != :nothing { return false }
  if between.text == "." {
    return not currency.is_spelled_out() and begins_money(terms, unit) and number.gap == :space
  }

  number.gap == :nothing and (between.meaning == :word or between.text is "-" | "−")
}

fn is_scale(term: Term) -> Bool {
  term.meaning is :scale(_) | :misspelled or figures.short_scale(term) is not none
}

// If the digits before `at` carry on, as in "10 000", "1O0" or "10, 000", returns where to.
fn more_digits(terms: [Term], at: Int) -> Int? {
  term = try terms.get(at)
  if term.text == "," {
    is_joined = at + 1 < terms.size
      and restated.joined_before(terms, at + 1, could_be_money: true) == at - 1
      and not begins_next_figure(terms, at + 1)
    return if is_joined { at + 2 } else { none }
  }

  is_touching = term.gap == :nothing and term.meaning is :word | :numeral
  if is_touching or is_next_group(terms, at) { at + 1 } else { none }
}

// As in "USD 10 000" or "$2 1/2". A new line may instead begin with a number of its own.
fn is_next_group(terms: [Term], at: Int) -> Bool {
  (before, term) = (terms[at - 1], terms[at])
  if term.meaning != :numeral or term.gap == :paragraph or begins_next_figure(terms, at) {
    return false
  }

  before.meaning == :numeral
    and (term.gap != :line
      or (before.text.bytes.all(byte => byte.is_digit())
        and (numerals.is_fraction(term.text) or term.text.cut('.').0.size == 3)))
}

// As the second number in "€500 100%" or "€500, 600 USD" does, but not in "$1 500 CAD".
fn begins_next_figure(terms: [Term], numeral: Int) -> Bool {
  unit = terms.get(numeral + 1) else return false
  unit.meaning is :rate(_) | :minor(_)
    or (unit.is_any_currency()
      and not unit.gap.starts_line()
      and (terms[numeral].gap == :line or terms[numeral - 1].text == ",")
      and not terms[numeral].text.starts_with("0")
      and terms.get(numeral + 2)?.meaning != some(:numeral))
}
