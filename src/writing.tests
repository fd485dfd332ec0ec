import ./currency { Currency }
import ./filling
import ./pairing
import ./speller { say }

// The figure for a marker in the place of #, or after the words.
fn written(words: Str) -> Text? {
  wording = (if words.has('#') { "{words}" } else { "{words} #" }).replace("#", "([figure])")
  figure_for(pairing.find(wording).pairs[0].words)
}

test written {
  "ten thousand euros"                  => "EUR 10,000.00"
  "five hundred yen"                    => "JPY 500"
  "ten Kuwaiti dinars and five fils"    => "KWD 10.005"
  "Indian Rupees Twelve Lakh Only"      => "INR 1,200,000.00"
  "fifty pence"                         => "GBP 0.50"
  "zero US dollars"                     => "USD 0.00"
  "Ten and 50/100 Dollars"              => "$10.50"
  "twelve point five zero per cent"     => "12.5%"
  "two per mille"                       => "2‰"
  "twelve hundred basis points"         => "1,200 bps"
  "one thousand two hundred"            => "1,200"
  "three-quarters"                      => "0.75"
  "ten # per cent"                      => "10"
  "ten thousand # dinars"               => "10,000"
  "ten and 50/100 # euros"              => "10.5"
  "fifty # cents"                       => "50"
  "ten dinars"                          => none
  "Rupees Twelve Lakh Only"             => none
  "ten kroner"                          => none
  "fifty cents"                         => none
  "ten Jamaican dollars"                => none
  "fourty euros"                        => none
  "half a yen"                          => none
  "one-eighth of a dollar"              => none
  "thirty-three and one-third per cent" => none
  "two-thirds"                          => none
}

type Units = Int where 0 <= it < 90_000_000_000_000

// The model counts in a currency's smallest unit, and has its own words.
table Money | major: Str       | minor: Str | prefix: Str | parts: Int | places: Size {
  us        | "US dollars"     | "cents"    | "USD "      | 100        | 2
  dollars   | "dollars"        | "cents"    | "$"         | 100        | 2
  british   | "pounds"         | "pence"    | "GBP "      | 100        | 2
  kuwaiti   | "Kuwaiti dinars" | "fils"     | "KWD "      | 1000       | 3
  japanese  | "yen"            | ""         | "JPY "      | 1          | 0
}

test "what's filled matches a model" (sums: List<(Money, Units)>) {
  var wording = "", expected = ""
  for (money, units) in sums {
    (major, minor) = (units / money.parts, units % money.parts)
    var words = "{say(major)} {money.major}", figure = money.prefix + major.with_commas()
    if minor > 0 { words.add(" and {say(minor)} {money.minor}") }
    if money.places > 0 { figure.add(".{minor.zero_pad(money.places)}") }

    wording.add("Pay {words} ([figure]) for {say(units)} ([figure]) tons.\n")
    expected.add("Pay {words} ({figure}) for {say(units)} ({units.with_commas()}) tons.\n")
  }

  expect filling.fill(wording) == expected
  expect pairing.find(expected).is_clean()
}

test "each currency is filled with its own code" {
  for currency in Currency.all {
    figure = "{currency.code()} 125"
      + if currency.places > 0 { "." + "0".repeat(currency.places) } else { "" }
    words = "{currency.code()} One Hundred and Twenty-Five"
    expect filling.fill("{words} ([figure])") == "{words} ({figure})"
  }
}
