// Finds the numbers that are no amount, even where a currency stands beside them.
import ./currency { names }
import ./figures
import ./lone_figures
import ./numbers
import ./numerals
import ./phrases
import ./roles
import ./terms { Term, begins_money }

const months = names("""
  january, february, march, april, may, june, july, august, september, october, november, december,
  jan, feb, mar, apr, jun, jul, aug, sep, sept, oct, nov, dec
  """)

// If such a number ends with the term at `at`, returns where it begins.
pub fn start(terms: [Term], at: Int) -> Int? {
  match terms[at].meaning {
    :measure(_) => count_start(terms, at)
    :numeral if is_heading(terms, at) or is_day(terms, at) or is_year(terms, at) => at
    :numeral => date_start(terms, at) else clause_start(terms, at) else rest_start(terms, at)
    :small(_) | :tens(_) => clause_start(terms, at)
    :scale(_) => rest_start(terms, at)
    else => none
  }
}

// As in "in euros ten days later". But "Packages" may head the field after a sum on a form.
fn count_start(terms: [Term], measure: Int) -> Int? {
  first = try (digits_start(terms[..measure]) else words_start(terms[..measure]))
  if is_in_touched_sum(terms, first) { return none }

  term = terms[measure]
  has_colon = terms.get(measure + 1)?.text == ":"
  could_be_heading =
    term.begins_field() or (has_colon and (term.casing != :lower or term.gap.starts_line()))
  follows_in = terms.get(first - 2)?.text == "in" and not term.starts_paragraph()
  if could_be_heading and not follows_in { none } else { first }
}

// Enough to reach the currency from the last digits of a figure with a slip in it.
const max_slip_terms = 6

// Whether the term at `at` is in a figure that its currency touches, as in "the $500 package limit"
// or "$10, 000". The 120 in "$500, 120 days" isn't.
fn is_in_touched_sum(terms: [Term], at: Int) -> Bool {
  term = terms[at]
  could_carry_on = term.gap is :nothing | :hyphen or is_later_group(term)
  if term.meaning != :numeral or not could_carry_on { return false }

  from = max(at - max_slip_terms, 0)
  unit = from + (terms[from..at].find_last_where(near => near.is_any_currency()) else return false)
  terms[unit + 1].gap == :nothing and lone_figures.end(terms, unit) is some(end) and at < end
}

// The 120 in "$500 120 days" could stand alone, so it isn't taken for a group of digits.
fn digits_start(before: [Term]) -> Int? {
  var first = try before.find_last_where(term => term.meaning is not :scale(_))
  if before[first].meaning != :numeral { return none }

  while before.get(first - 1)?.meaning == some(:numeral) and is_later_group(before[first]) {
    first -= 1
  }

  first
}

// As in "10 000" or "2 1/2".
fn is_later_group(term: Term) -> Bool {
  term.text.starts_with("0") or numerals.is_fraction(term.text)
}

// The longest number that the terms end with. A comma ends the sum in "Euros One Hundred, ten
// days".
fn words_start(before: [Term]) -> Int? {
  if not (try before.last()).is_number_word() { return none }

  near = before.last_items(phrases.max_terms)
  other = near.find_last_where(
    term => term.text == "," or not (term.is_number_word() or roles.is_connector(term))
  )
  for first in before.size - near.size + (other else -1) + 1..before.size {
    if numbers.number(before[first..]) is not none { return first }
  }

  before.size - 1
}

// Whether the numeral numbers the clause or the item that begins with it, as "4.2" or "5." does.
fn is_heading(terms: [Term], at: Int) -> Bool {
  (term, next) = (terms[at], terms.get(at + 1) else return false)
  (major, minor) = term.text.cut('.')
  begins_line = term.gap.starts_line() or terms.get(at - 1)?.text == "#"
  if not begins_line or major.size is not 1..=2 or major == "0" or term.text.has(',') {
    return false
  }

  // A sum may be wrapped after its currency.
  if minor is some(rest) and rest.has('.') { return not rest.ends_with(".000") }
  has_one_place = minor?.size == 1
  if term.gap == :line and begins_money(terms, at - 1) and not has_one_place { return false }
  if next.gap == :nothing and next.text is "." | ")" { return next.text == "." or minor is none }

  is_mid_sentence = at > 0
    and terms[at - 1].meaning == :word
    and terms[at - 1].casing == :lower
    and term.gap == :line
  begins_sentence = next.casing != :lower
    and (next.meaning is :word | :reference
      or (has_one_place and next.is_spelled_out() and not is_mid_sentence))
  minor is not none and begins_sentence and not is_scale_or_only(next)
}

fn is_scale_or_only(term: Term) -> Bool {
  term.text == "only" or figures.abbreviated_scale(term.text) is not none
}

// As in "Clause 7 dollars" or "Section Two Euros Ten", but not "per item 5 dollars", "Clause 7 USD"
// or "Endorsement Fifty Dollars".
fn clause_start(terms: [Term], at: Int) -> Int? {
  (term, next) = (terms[at], try terms.get(at + 1))
  first = if term.meaning is :small(_) and terms.get(at - 1)?.meaning is some(:tens(_)) {
    at - 1
  } else {
    at
  }

  reference = try terms.get(first - 1)
  is_numbered = reference.meaning == :reference
    and (reference.casing != :lower or reference.text == "clause")
    and not terms[first].gap.starts_line()
    and not roles.follows_determiner(terms, first - 1)
    and terms.get(first - 2)?.text is not some("per" | "one" | "in")
  is_name = next.meaning is :currency(_) and next.is_spelled_out()
  ends_here = if term.meaning == :numeral {
    term.text.cut('.').0.size <= 2
      and (is_name or (next.meaning == :numeral and not is_later_group(next)))
  } else {
    next.meaning is :currency(_)
      and ((term.casing == :lower) != (next.casing == :lower)
        or terms.get(at + 2) is some(after)
          and (after.is_number_word() or after.meaning == :numeral))
  }

  if is_numbered and ends_here { first } else { none }
}

// As in "2nd" or "8 January 2027". The one in "USD 25 MAY BE CHARGED" isn't.
fn is_day(terms: [Term], at: Int) -> Bool {
  next = terms.get(at + 1) else return false
  if next.gap == :nothing and next.text is "st" | "nd" | "rd" | "th" { return true }

  has_year = not next.gap.starts_line() and terms.get(at + 2) is some(year) and could_be_year(year)
  terms[at].text.size <= 2
    and is_month(next)
    and (has_year or not (at > 0 and begins_money(terms, at - 1)))
}

// As in "January 2027", "January 8, 2027" or "in 2027 dollars".
fn is_year(terms: [Term], at: Int) -> Bool {
  could_be_year(terms[at]) and match terms[..at] {
    [.., month] if is_month(month) => true
    [.., word] if word.text == "in" => terms.get(at + 1) is some(next) and next.is_spelled_out()
    [.., month, day, comma] => is_month(month) and day.meaning == :numeral and comma.text == ","
    else => false
  }
}

fn is_month(term: Term) -> Bool { term.casing != :lower and months.has(term.text) }

fn could_be_year(term: Term) -> Bool {
  term.text.size == 4 and term.text.to_int() is some(1900..=2199)
}

// As in "8/1/27", "8.1.2027" or "2027-01-08".
fn date_start(terms: [Term], at: Int) -> Int? {
  text = terms[at].text
  is_dotted = text.count(".") == 2 and text.cut_last('.').1?.size == 4
  if text.count("/") == 2 or is_dotted { return at }

  [.., first, middle, last] = terms[..at + 1] else return none
  is_date = [first, middle].all(part => part.meaning == :numeral)
    and [middle, last].all(part => part.gap == :hyphen)
  if is_date { at - 2 } else { none }
}

// What only finishes a blank's number or a pair's, as in "____ and 00/100 dollars" or "five (5)
// million dollars".
fn rest_start(terms: [Term], at: Int) -> Int? {
  term = terms[at]
  is_rest = match terms[..at] {
    [.., blank, word] if term.meaning == :numeral =>
      blank.meaning == :blank and word.text == "and" and numerals.is_fraction(term.text)
    _ if term.meaning == :numeral => false
    [.., last] if last.meaning == :blank => true
    [.., figure, close] => figure.meaning is :set_aside | :other_sum and close.meaning == :close
    else => false
  }

  if is_rest { at } else { none }
}
