// Spells out an amount in the house style. Each function returns none if it has no exact words.
import big { Nat }
import unicode
import ./amount { Stated }
import ./countries
import ./currency { Currencies, Currency }
import ./ratio { Ratio }
import ./terms { Casing }
import ./vocabulary { scale_names, small_names, small_ordinals, tens_names, tens_ordinals }

// As in "one hundred and five US dollars and ten cents" or "two point five per cent".
pub fn with_unit(figure: Stated) -> Text? {
  value = figure.amount.value
  match figure.amount.unit {
    :number => number(figure)
    :rate(rate) => "{try number(figure)} {if is_one(value) { rate.singular } else { rate.plural }}"
    :money(currencies) => money(value, currencies, figure.lacks_country)
  }
}

// What might go before a unit that's already written, with the likeliest first. For $5.25, those
// are "five and 25/100", "five" and "twenty-five".
pub fn without_unit(figure: Stated) -> List<Text> {
  if figure.amount.unit is :money(currencies)
      and split(figure.amount.value, currencies) is some(sum) {
    major = whole(sum.major) else return []
    if sum.minor == 0 { return [major] }
    return [
      "{major} and {sum.minor.zero_pad(currencies[0].places)}/{sum.parts}",
      major,
      below_thousand(sum.minor),
    ]
  }

  if number(figure) is some(words) { [words] } else { [] }
}

pub fn in_casing(words: Str, casing: Casing) -> Text {
  match casing {
    :lower => words
    :upper => unicode.upper(words)
    :capitalized =>
      words.split(' ').map(word => if word == "and" { "and" } else { capitalized(word) }).join(" ")
  }
}

fn capitalized(word: Str) -> Text {
  word.split('-')
    .map(part => {
      first = unicode.first_graphemes(part, 1)
      unicode.upper(first) + part[first.size..]
    })
    .join("-")
}

fn is_one(value: Ratio) -> Bool { value.equals(ratio.of(1)) }

fn number(figure: Stated) -> Text? {
  value = figure.amount.value
  if figure.form == :fraction {
    as_fraction(value) else as_decimal(value)
  } else {
    as_decimal(value) else as_fraction(value)
  }
}

fn as_decimal(value: Ratio) -> Text? {
  places = (try value.digits()).places
  var words = try whole(value.mixed().whole)
  if not places.is_empty() { words.add(" point") }
  for digit in places.bytes { words.add(" {small_names[digit - '0']}") }
  words
}

// Only a denominator below a hundred is spelled.
fn as_fraction(value: Ratio) -> Text? {
  mixed = value.mixed()
  if mixed.numerator.is_zero() { return whole(mixed.whole) }

  parts = try mixed.denominator.to_u64()
  if parts >= 100 { return none }

  above = try whole(mixed.numerator)
  below = "{ordinal(Int(parts))}{if above == "one" { "" } else { "s" }}"
  part = if above.has('-') or below.has('-') { "{above} {below}" } else { "{above}-{below}" }
  if mixed.whole.is_zero() { part } else { "{try whole(mixed.whole)} and {part}" }
}

fn ordinal(parts: Int) -> Text {
  match parts {
    2 => "half"
    4 => "quarter"
    _ if parts < 20 => small_ordinals[parts - 1]
    _ if parts % 10 == 0 => tens_ordinals[parts / 10 - 2]
    else => "{tens_names[parts / 10 - 2]}-{small_ordinals[parts % 10 - 1]}"
  }
}

fn whole(value: Nat) -> Text? {
  if value.is_zero() { return small_names[0] }

  digits = value.decimal()
  groups = digits.pad_start(digits.size.round_up(3), '0').bytes
    .chunks(3)
    .map(group => group.to_int() else panic("they're digits"))
  var words = List<Text>()
  for at, group in groups {
    scale = groups.size - 1 - at
    if group == 0 { continue }
    if at > 0 and scale == 0 and group < 100 { words.push("and") }
    words.push(below_thousand(group))
    if scale > 0 { words.push(try scale_names.get(scale - 1)) }
  }

  words.join(" ")
}

fn below_thousand(value: Int) -> Text {
  require 0 < value < 1000

  match value {
    _ if value < 20 => small_names[value]
    _ if value < 100 and value % 10 == 0 => tens_names[value / 10 - 2]
    _ if value < 100 => "{tens_names[value / 10 - 2]}-{small_names[value % 10]}"
    _ if value % 100 == 0 => "{small_names[value / 100]} hundred"
    else => "{small_names[value / 100]} hundred and {below_thousand(value % 100)}"
  }
}

// A sum of money in its two units, where `parts` of the minor make one of the major.
data Sum { major: Nat, minor: Int, parts: u64 }

// Returns none if the value has a fraction of the minor unit.
fn split(value: Ratio, currencies: Currencies) -> Sum? {
  parts = try currency.minor_parts(currencies)
  mixed = value.mixed()
  minor =
    Ratio { numerator: mixed.numerator, denominator: mixed.denominator }.times(ratio.of(parts))
  if not minor.is_whole() { return none }

  count = minor.mixed().whole.to_u64() else panic("it's below `parts`")
  Sum { major: mixed.whole, minor: Int(count), parts }
}

fn money(value: Ratio, currencies: Currencies, lacks_country: Bool) -> Text? {
  sum = split(value, currencies)
    else return "{try (as_decimal(value) else as_fraction(value))} {try name(currencies, lacks_country, is_one: false)}"

  major = "{try whole(sum.major)} {try name(currencies, lacks_country, is_one: sum.major.to_u64() == some(1))}"
  if sum.minor == 0 { return major }
  "{major} and {below_thousand(sum.minor)} {currencies[0].minor_noun(is_one: sum.minor == 1)}"
}

// "$" is just dollars, but there's no one name for "¥", which may be yen or yuan.
fn name(currencies: Currencies, lacks_country: Bool, is_one: Bool) -> Text? {
  noun = currencies[0].noun(is_one)
  match currencies {
    _ if lacks_country => noun
    [:gbp] => "{noun} sterling"
    [only] if countries.of(only) is some(country) => "{country.house_name()} {noun}"
    _ if currencies.all(other => other.noun(is_one) == noun) => noun
    else => none
  }
}
