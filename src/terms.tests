import ./currency { Currency }

fn meanings(wording: Str) -> List<Meaning> { read(wording).map(term => term.meaning) }

test "number words have their values" {
  expect meanings("Twenty-five hundred thirds") == [:tens(20), :small(5), :scale(2), :ordinal(3)]
  expect meanings("decillion ninetieths") == [:scale(33), :ordinal(90)]
}

test "a word that's hyphenated at the end of a line is joined up" {
  expect meanings("seven-\nteen thou-\n  sand") == [:small(17), :scale(3)]
  expect meanings("sub-clause per-cent") == [:reference, :rate(:per_cent)]
}

test "a phrase is one term" {
  expect meanings("per\n**cent** Business Days") == [:rate(:per_cent), :measure("day")]
  expect meanings("per package") == [:word, :measure("package")]
}

test "a qualified name means one currency" {
  name = each(
    "US$",
    "U.S. $",
    "U. S. Dollars",
    "USD $",
    "United States\ndollars",
    "dollars U.S.",
    "dollars in US currency",
    "dollars U.S. funds",
    "dollars of the United States",
  )
  expect meanings(name) == [:currency([:usd])]
}

test "a shared name means any of its currencies" {
  expect meanings("kroner") == [:currency([:nok, :dkk])]
  expect meanings("pounds sterling") == [:currency([:gbp])]
  expect meanings("A$") == [:currency([:aud])]
  expect meanings("a $") == [:word, :currency([:usd, :cad, :aud, :nzd, :sgd, :hkd])]
}

test "each code means its currency" {
  currency = each(Currency.all)
  expect meanings(currency.code()) == [:currency([currency])]
}
