import ./lone { quoted }

test "a number that a measure follows is no amount" {
  wording = each(
    "in euros ten days later",
    "in euros one hundred and twenty\nBusiness Days later",
    "in euros fourty days later",
    "in USD 30 days later",
    "in USD 10 000 tonnes",
    "in USD 1.5 million tonnes",
    "at the USD 30-day rate",
    "500 KGS 20 CARTONS",
  )
  expect quoted(wording) == ""
}

test "a count doesn't take the sum before it" {
  expect quoted("$500 120 days later") == "$500"
  expect quoted("ten dollars thirty days later") == "ten dollars"
  expect quoted("Euros One Hundred, ten days later") == "Euros One Hundred"
  expect quoted("Euros Ten thirty days later") == "Euros Ten"
}

test "a measure that heads a form's next field doesn't hide a sum" {
  sum = each("USD 500", "US Dollars Five Hundred")
  field = each("\nPackages 20", "\n\nYear built", "   Packages: 20", "\npackages: 20")
  expect quoted(sum + field) == sum
}
