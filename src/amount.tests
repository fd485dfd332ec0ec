import ./currency { Currency }

fn cents(count: u64, currencies: Currencies) -> Amount {
  Amount { value: ratio.fraction(count, 100), unit: :money(currencies) }
}

fn rate_of(count: u64, rate: Rate) -> Amount {
  Amount { value: ratio.of(count), unit: :rate(rate) }
}

test "one cent is a difference, however large the amount" (count: u64) {
  neighbor = count ^ 1
  expect difference(cents(count, [:usd]), cents(count, [:usd])) is none
  expect difference(cents(count, [:usd]), cents(neighbor, [:usd])) == :value
}

test "currencies agree if they could be the same one" {
  expect difference(cents(5, [:usd, :cad]), cents(5, [:cad])) is none
  expect difference(cents(5, [:usd]), cents(5, [:cad])) == :currency
  expect difference(cents(5, [:usd]), cents(6, [:eur])) == :value_and_currency
  expect difference(cents(500, [:usd]), rate_of(5, :per_cent)) == :unit
}

test "rates are compared as proportions" {
  expect difference(rate_of(1, :per_cent), rate_of(100, :basis_points)) is none
  expect difference(rate_of(5, :per_cent), rate_of(5, :per_mille)) == :value
  expect difference(rate_of(75, :per_cent), Amount { value: ratio.fraction(3, 4) }) is none
}

test "an amount is shown with its unit" {
  expect cents(125_050, [:usd]).show() == "USD 1,250.50"
  expect cents(100, [:usd, :cad]).show() == "1.00 dollars"
  expect cents(100, [:jpy, :cny]).show() == "1 yen or yuan"
  expect cents(150, [:kwd]).show() == "KWD 1.500"
  expect rate_of(5, :per_cent).show() == "5%"
}

test "each currency has a singular and a plural, and a minor unit if it has places" {
  currency = each(Currency.all)
  expect currency.nouns.contains(",")
  expect currency.minor.contains(",") == (currency.places > 0)
}
