// Reads an amount in figures, such as "US$1.5m" or "33 1/3%".
import ./amount { Amount, Stated }
import ./lone_figures
import ./numerals
import ./ratio { Ratio }
import ./terms { Term }
import ./vocabulary
import ./words

// Enough for a currency, a quintillion in spaced groups, a fraction and a unit.
pub const max_terms = 12

// `size` is the number of terms that it takes.
pub data Figure { stated: Stated, size: Int }

// Reads the figure that the terms begin with. Returns none if there isn't one, or it's malformed.
pub fn read_start(terms: [Term]) -> Figure? {
  has_currency = terms.first()?.meaning is some(:currency(_))
  var rest = if has_currency { terms[1..] } else { terms }
  form: amount.Form = if numerals.is_fraction((try rest.first()).text) {
    :fraction
  } else {
    :ordinary
  }

  (number, number_size) = try read_number(rest)
  if has_currency and not lone_figures.is_one_number(terms, 1 + number_size) { return none }

  var value = number, is_dotted = numerals.is_dotted(rest[0].text)
  rest = rest[number_size..]

  is_money = has_currency or rest.get(1)?.meaning is some(:currency(_))
  if rest is [word, ..] and scale_of(word, is_money, terms[0]) is some(exponent) {
    value = value.times(ratio.power_of_ten(exponent))
    is_dotted = false
    rest = rest[1..]
  }

  if rest is [of, one, rate, ..]
      and of.text == "of"
      and one.text == "1"
      and rate.meaning is :rate(_) {
    rest = rest[2..]
  }

  if has_currency
      and rest is [word, name, ..]
      and word.text == "in"
      and name.meaning is :currency(_) {
    rest = rest[1..]
  }

  unit = if rest is [next, ..] { unit_of(next, has_currency) } else { none }
  size = terms.size - rest.size + if unit is none { 0 } else { 1 }
  stated = match unit {
    some(:rate(_) | :minor(_)) if has_currency => return none
    some(:rate(rate)) => Stated { amount: Amount { value, unit: :rate(rate) }, form }
    some(:minor(currencies)) => try amount.in_minor_units(value, currencies)
    none if not has_currency => Stated { amount: Amount { value }, form }
    else => Stated {
      amount: Amount { value, unit: :money(try words.named_currencies(terms[..size])) },
    }
  }

  lacks_country = words.lacks_country(terms[..size])
  Figure { stated: Stated { ..stated, is_dotted, lacks_country }, size }
}

// Reads "1,250.50", "1 250" or "33 1/3" from the start, and says how many terms it takes.
fn read_number(terms: [Term]) -> (Ratio, Int)? {
  if (try terms.first()).meaning != :numeral { return none }

  var numeral = copy terms[0].text, rest = terms[1..]
  while rest is [group, ..]
      and group.meaning == :numeral
      and group.gap is :space | :line
      and not numerals.is_fraction(group.text) {
    numeral.add(",{group.text}")
    rest = rest[1..]
  }

  var value = try numerals.value(numeral)
  if rest is [part, ..] and part.meaning == :numeral and numerals.is_fraction(part.text) {
    value = value.plus(try numerals.value(part.text))
    rest = rest[1..]
  }

  (value, terms.size - rest.size)
}

// Only money is abbreviated, since "2m" alone is two metres.
fn scale_of(term: Term, is_money: Bool, first: Term) -> Size? {
  if term.meaning is :scale(exponent) { return exponent }
  if is_crore(term, first) { return 7 }
  if is_money { short_scale(term) } else { none }
}

// "Cr" is a crore if its figure's `first` term is rupees, and otherwise a credit.
pub fn is_crore(term: Term, first: Term) -> Bool {
  term.text == "cr" and first.meaning == :currency([:inr])
}

pub fn short_scale(term: Term) -> Size? {
  if term.is_false_scale { none } else { abbreviated_scale(term.text) }
}

pub table abbreviated_scale(text: Str) -> Size? {
  "k"                           => 3
  "m" or "mm" or "mn" or "mio" or "mil" or "mill" or "mln" => 6
  "b" or "bn" or "bil" or "bln" => 9
  else                          => none
}

// The "p" of "50p".
pub fn is_pence(term: Term) -> Bool { term.text == "p" and term.gap == :nothing }

// A country can finish a currency's name, as in "$10 Canadian".
fn unit_of(term: Term, has_currency: Bool) -> vocabulary.Meaning? {
  if is_pence(term) { return :minor([:gbp]) }
  if term.is_unit() or (has_currency and term.meaning is :country(_)) { term.meaning } else { none }
}

// Whether terms that can't be read as a figure were meant for one. "4.2.1" and "2nd" weren't.
pub fn is_attempted(terms: [Term]) -> Bool {
  if terms is [first, second, ..] {
    if first.is_unit() and second.meaning is :numeral | :blank { return true }
    if first.meaning == :numeral and second.is_unit() { return true }
  }

  every at in 0..terms.size { could_be_in_figure(terms, at) }
    and terms.any(term => term.meaning is :numeral | :blank)
    and terms.any(marks_a_figure)
}

// A few letters may be a currency's, as in "NT$5", "$A5" and "R 5".
fn could_be_in_figure(terms: [Term], at: Int) -> Bool {
  term = terms[at]
  if term.meaning != :word {
    return term.is_unit() or term.meaning is :numeral | :blank | :mark | :country(_) | :scale(_)
  }

  is_prefix = if at == 0 {
    term.text.size == 1 or terms.get(1)?.gap == some(:nothing)
  } else {
    term.gap == :nothing and terms[at - 1].is_unit()
  }

  term.text == "only"
    or is_letter_o(term)
    or term.is_other_currency()
    or (abbreviated_scale(term.text) is not none and terms[0].meaning != :numeral)
    or (is_prefix and term.casing == :upper and term.text.size <= 3)
}

// What a clause's number, a date or a time wouldn't have.
fn marks_a_figure(term: Term) -> Bool {
  if term.meaning != :numeral {
    return term.is_unit() or term.is_other_currency() or is_letter_o(term)
  }

  dotted = term.text.split('.').list()
  (term.text.has(',') and term.text.split(',').any(group => group.size > 1))
    or (dotted.size > 2 and dotted[1..].all(group => group.size == 3))
    or term.text.starts_with("000")
}

pub fn is_letter_o(term: Term) -> Bool { term.text is "o" | "oo" | "ooo" }
