// Finds how far a figure reaches from its unit, where no bracket shows that.
import ./figures
import ./numerals
import ./restated
import ./terms { Term }

// Returns where the figure begins whose unit comes last, at `unit`.
pub fn start(terms: [Term], unit: Int) -> Int? {
  numeral = try terms[..unit].find_last_where(term => not is_scale(term))
  if terms[numeral].meaning != :numeral { return none }

  restated.whole_figure(terms, unit + 1, is_count: false)?.0 else numeral
}

// Returns where the number ends that follows the currency at `unit`.
pub fn end(terms: [Term], unit: Int) -> Int? {
  if not terms[unit].is_any_currency() or (try terms.get(unit + 1)).meaning != :numeral {
    return none
  }

  var at = unit + 2
  while at < terms.size and is_next_group(terms, at) { at += 1 }
  while at < terms.size and (is_scale(terms[at]) or terms[at].text == "cr") { at += 1 }
  at
}

fn is_scale(term: Term) -> Bool {
  term.meaning is :scale(_) or figures.abbreviated_scale(term.text) is not none
}

// As in "USD 10 000" or "$2 1/2". A new line may instead begin with a number of its own.
fn is_next_group(terms: [Term], at: Int) -> Bool {
  (before, term) = (terms[at - 1], terms[at])
  if term.meaning != :numeral or term.gap == :paragraph { return false }
  if terms.get(at + 1) is some(next) and next.meaning is :rate(_) | :minor(_) { return false }

  term.gap != :line
    or (before.text.bytes.all(byte => byte.is_digit())
      and (numerals.is_fraction(term.text) or term.text.cut('.').0.size == 3))
}
