// Reads a spelled-out amount: a number, with its currency or rate if it has one.
import ./amount { Amount, Stated }
import ./currency { Currencies }
import ./numbers { without_first, without_last }
import ./numerals
import ./points
import ./ratio { Ratio }
import ./terms { Term }
import ./vocabulary { english }

// Returns none unless all of the terms make one amount. With `has_rate_figure`, words that have no
// unit are a rate's.
pub fn read(terms: [Term], has_rate_figure: Bool = false) -> Stated? {
  last = try terms.last()
  if points.could_have_noun(terms, has_rate_figure) { return none }

  if last.meaning is :rate(rate) {
    return Stated {
      amount: Amount { value: try count(terms[..terms.size - 1]), unit: :rate(rate) },
    }
  }

  if terms.any(term => term.is_unit()) { return money(terms) }

  form: amount.Form = if numbers.fraction(terms) is none { :ordinary } else { :fraction }
  Stated { amount: Amount { value: try numbers.number(terms) }, form }
}

// Reads what comes before a unit, where "a" and "half a" are numbers too.
fn count(terms: [Term]) -> Ratio? {
  if numbers.is_article(terms) { return ratio.of(1) }
  numbers.number(terms) else numbers.fraction_of_one(terms)
}

// The currency may come before the number, after it, or between it and the minor units.
fn money(terms: [Term]) -> Stated? {
  currencies = try named_currencies(terms)
  if not terms.any(is_currency) {
    return amount.in_minor_units(try minor_count(terms), currencies)
  }

  var body = terms
  if is_currency(body[0]) { body = body[1..] }
  if body.last() is some(last) and is_currency(last) { body = body[..body.size - 1] }

  value = if body.find_where(is_currency) is some(at) {
    (try count(body[..at])).plus(try remainder(body[at + 1..], currencies))
  } else if body.find_where(Term.is_minor) is some(at) {
    try with_minor_units(body, at, currencies, follows_currency: is_currency(terms[0]))
  } else if body is [_, .., last] and numerals.is_cents(last.text) {
    try split_at(body, body.size - 1, currencies)
  } else {
    try count(body)
  }

  Stated { amount: Amount { value, unit: :money(currencies) }, lacks_country: lacks_country(terms) }
}

// As "ten pesos and five centavos" does, but not "MXN ten pesos" or "five Mexican centavos".
pub fn lacks_country(terms: [Term]) -> Bool {
  terms.any(term => term.lacks_country) and not terms.any(term => match term.meaning {
    :currency(_) | :country(_) => not term.lacks_country
    :minor(_) => english.has_country(term.text)
    else => false
  })
}

fn is_currency(term: Term) -> Bool { term.meaning is :currency(_) }

// The currencies that fit every name in the terms. None fits "ten dollars and five pence".
pub fn named_currencies(terms: [Term]) -> Currencies? {
  var fitting: Currencies? = none
  for term in terms {
    if term.meaning is :currency(named) | :minor(named) | :country(named) {
      fitting = if fitting is some(so_far) { try currency.in_common(so_far, named) } else { named }
    }
  }

  fitting
}

// Reads the rest of "USD ten and five cents", "USD ten and cents five" or "five cents USD".
fn with_minor_units(
  body: [Term],
  minor_at: Int,
  currencies: Currencies,
  follows_currency: Bool,
) -> Ratio? {
  if minor_at < body.size - 1 { return split_at(body, minor_at, currencies) }

  joint = body.find_last_where(term => term.text == "and")
  if joint is some(at) and split_at(body, at, currencies) is some(value) { return value }

  at = if follows_currency { try minor_start(body, currencies) } else { 0 }
  if at > 0 { return split_at(body, at, currencies) }
  amount.in_minor_units(try minor_count(body), currencies)?.amount.value
}

// With no "and" to mark them, the cents are the longest number below a hundred that ends the words,
// after any comma. A dinar's fils go up to a thousand.
fn minor_start(body: [Term], currencies: Currencies) -> Int? {
  parts = ratio.of(try currency.minor_parts(currencies))
  for at in (body.find_last_where(term => term.text == ",") else -1) + 1..body.size {
    if minor_count(body[at..]) is some(units) and units.is_below(parts) { return at }
  }

  none
}

// Reads a sum that has no currency's name in it, and whose cents begin at `at`.
fn split_at(body: [Term], at: Int, currencies: Currencies) -> Ratio? {
  major = try count(without_last(without_last(body[..at], "and"), ","))
  major.plus(try remainder(body[at..], currencies))
}

// Reads what follows "ten dollars": "and five cents", "and 05/100" or just "fifty".
fn remainder(terms: [Term], currencies: Currencies) -> Ratio? {
  rest = without_first(without_first(terms, ","), "and")
  value = numbers.fraction(rest) else {
    units = if rest.size == terms.size {
      numbers.whole(rest) else minor_count(rest)
    } else {
      minor_count(rest)
    }

    (try units).divided_by(try currency.minor_parts(currencies))
  }

  if value.is_below(ratio.of(1)) { value } else { none }
}

// Reads "fifty cents", "cents fifty", "50 cents" or "no cents".
fn minor_count(terms: [Term]) -> Ratio? {
  rest = match terms {
    [.., last] if last.is_minor() => terms[..terms.size - 1]
    [first, ..] if first.is_minor() => terms[1..]
    else => return none
  }

  match rest {
    [only] if only.text == "no" => ratio.of(0)
    [only] if only.meaning == :numeral => numerals.value(only.text)
    else => count(rest)
  }
}
