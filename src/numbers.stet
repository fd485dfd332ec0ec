// Reads English numbers. Each function reads all of the terms that it's given, or returns none.
import ./numerals
import ./ratio { Ratio }
import ./terms { Term }

pub fn number(terms: [Term]) -> Ratio? { unscaled(terms) else scaled(terms) }

fn unscaled(terms: [Term]) -> Ratio? {
  whole(terms) else decimal(terms) else mixed(terms) else fraction(terms)
}

// Reads "fifteen hundred" or "two million, one hundred and five", by splitting it at its largest
// scale word.
pub fn whole(terms: [Term]) -> Ratio? {
  at = try terms.find_max_by(term => exponent_of(term))
  if exponent_of(terms[at]) == 0 { return below_hundred(terms).map(value => ratio.of(value)) }

  scale = ratio.power_of_ten(exponent_of(terms[at]))
  leading = (try multiplier(terms[..at])).times(scale)
  if at == terms.size - 1 { return leading }

  rest = try whole(without_first(without_first(terms[at + 1..], ","), "and"))
  if rest.is_below(scale) and not rest.numerator.is_zero() { leading.plus(rest) } else { none }
}

fn exponent_of(term: Term) -> Size {
  if term.meaning is :scale(exponent) { exponent } else { 0 }
}

// "Two thousand million" is one number, but "five hundred thousand and one million" is two.
fn multiplier(terms: [Term]) -> Ratio? {
  if is_article(terms) { return ratio.of(1) }
  if terms.any(term => exponent_of(term) >= 3) and terms.any(term => term.text is "and" | ",") {
    return none
  }

  value = try whole(terms)
  if value.numerator.is_zero() { none } else { value }
}

fn below_hundred(terms: [Term]) -> u64? {
  match terms.map(term => term.meaning) {
    [:small(value)] | [:tens(value)] => value
    [:tens(tens), :small(units)] if 1 <= units <= 9 => tens + units
    else => none
  }
}

// Reads "two point zero five", "point five" or "one point twenty-five".
fn decimal(terms: [Term]) -> Ratio? {
  at = try terms.find_where(term => term.text == "point")
  leading = if at == 0 { ratio.of(0) } else { try whole(terms[..at]) }
  leading.plus(try ratio.from_digits("", try places(terms[at + 1..])))
}

fn places(terms: [Term]) -> Text? {
  if below_hundred(terms) is some(value) { return "{value}" }

  var digits = ""
  for term in terms {
    :small(digit) = term.meaning else return none
    if digit > 9 { return none }
    digits.add("{digit}")
  }

  digits
}

// Reads "two and a half" or "ten thousand and 50/100".
fn mixed(terms: [Term]) -> Ratio? {
  at = try terms.find_last_where(term => term.text == "and")
  part = try fraction(terms[at + 1..])
  if part.is_below(ratio.of(1)) { (try whole(terms[..at])).plus(part) } else { none }
}

// Reads "half", "three-quarters", "five thirty-seconds" or "50/100".
pub fn fraction(terms: [Term]) -> Ratio? {
  last = try terms.last()
  if terms.size == 1 and last.meaning == :numeral and numerals.is_fraction(last.text) {
    return numerals.value(last.text)
  }

  (parts, size) = try denominator(terms)
  above = terms[..terms.size - size]
  is_one = is_article(above) or (above.is_empty() and last.text is "half" | "quarter")
  value = (if is_one { ratio.of(1) } else { try whole(above) }).divided_by(parts)

  // "Twenty-fifth" is a position, and not twenty fifths.
  if last.text.ends_with("s") or value.is_below(ratio.of(1)) { value } else { none }
}

// Returns the denominator that the terms end with, and how many of them it takes.
fn denominator(terms: [Term]) -> (u64, Int)? {
  last = try terms.last()
  :ordinal(parts) = last.meaning else return none
  if terms is [_, .., before, _] {
    if before.meaning is :tens(tens) and parts < 10 { return (tens + parts, 2) }

    // Only the hyphen tells "twenty one-hundredths" from "twenty-one hundredths".
    if parts >= 100 and last.gap == :hyphen and before.gap != :hyphen {
      if before.text == "one" { return (parts, 2) }
      if before.text == "ten" { return (10 * parts, 2) }
      if before.text == "hundred" { return (100 * parts, 2) }
    }
  }

  if last.text is "first" | "firsts" | "second" | "seconds" { none } else { (parts, 1) }
}

// Reads "one and a half million", "a quarter of a hundred thousand" or "1.5 million".
fn scaled(terms: [Term]) -> Ratio? {
  :scale(exponent) = (try terms.last()).meaning else return none
  before = terms[..terms.size - 1]
  count = match before {
    [only] if only.meaning == :numeral => numerals.value(only.text)
    [.., article, smaller] if is_article([article]) and 0 < exponent_of(smaller) < exponent =>
      scaled(before)
    else =>
      decimal(before) else mixed(before) else fraction_of_one(before) else mixed_of_one(before)
  }

  (try count).times(ratio.power_of_ten(exponent))
}

// Reads what comes before the last word of "half a million" or "one-eighth of one per cent".
pub fn fraction_of_one(terms: [Term]) -> Ratio? {
  last = try terms.last()
  if last.text is not "a" | "an" | "one" { return fraction(terms) }
  fraction(without_last(terms[..terms.size - 1], "of"))
}

// The same for "one and a quarter of a million". "One million and a quarter of a million" is two.
fn mixed_of_one(terms: [Term]) -> Ratio? {
  [.., of, article] = terms else return none
  has_scale = terms.any(term => exponent_of(term) > 0)
  if of.text == "of" and is_article([article]) and not has_scale {
    mixed(terms[..terms.size - 2])
  } else {
    none
  }
}

pub fn is_article(terms: [Term]) -> Bool { terms is [only] and only.text is "a" | "an" }

pub fn without_first(terms: [Term], text: Str) -> [Term] {
  if terms.first()?.text == text { terms[1..] } else { terms }
}

pub fn without_last(terms: [Term], text: Str) -> [Term] {
  if terms.last()?.text == text { terms[..terms.size - 1] } else { terms }
}
