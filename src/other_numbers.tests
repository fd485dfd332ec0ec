import ./lone { quoted }

test "a number that a measure follows is no amount" {
  wording = each(
    "in euros ten days later",
    "in euros one hundred and twenty\nBusiness Days later",
    "in euros fourty days later",
    "in USD 30 days later",
    "in USD 10 000 tonnes",
    "in USD 1.5 million tonnes",
    "at the USD 30-day rate",
    "500 KGS 20 CARTONS",
  )
  expect quoted(wording) == ""
}

test "a figure that its currency touches is a sum, though a measure follows it" {
  sum = each("$500", "US$500", "Can$500", "USD500", "Rs.500", "€1.5 million", "£10 000", "500€")
  expect quoted("the {sum}{each(" package", "\npackage", "-package", " day")} limit") == sum
  expect quoted("the **$**500 package limit") == "$500"
  expect quoted("the {each("$ 500", "USD 500", "USD\n500", "USD-500")} package limit") == ""
}

test "a measure doesn't hide a slip in a figure that its currency touches" {
  sum = each("THB500", "$10, 000", "$1O0", "$-5", "$5-10")
  expect quoted("the {sum} package limit") == "{sum}?"
}

test "a count doesn't take the sum before it" {
  expect quoted("$500 120 days later") == "$500"
  expect quoted("$500, 120 days later") == "$500"
  expect quoted("ten dollars thirty days later") == "ten dollars"
  expect quoted("Euros One Hundred, ten days later") == "Euros One Hundred"
  expect quoted("Euros Ten thirty days later") == "Euros Ten"
}

test "a measure that heads a form's next field doesn't hide a sum" {
  sum = each("USD 500", "US Dollars Five Hundred")
  field = each("\nPackages 20", "\n\nYear built", "   Packages: 20", "\npackages: 20")
  expect quoted(sum + field) == sum
}

test "a date is no amount" {
  date = each("8 January 2027", "8 May", "1st June", "8/1/27", "8.1.2027", "2027-01-08")
  expect quoted("payable in USD {date} at noon") == ""
  expect quoted("On {each("8 January 2027", "January 8, 2027", "8/1/27")} dollars rose") == ""
  expect quoted("in 2027 dollars, USD 25\nJanuary 2027") == "USD 25"
  expect quoted("USD 500 8 January 2027, USD 25 MAY BE CHARGED") == "USD 500; USD 25"
}

test "a clause's number or a label is no amount" {
  wording = each(
    "payable in USD\n4.2 Notice",
    "payable in USD\n\n5. Notice",
    "Currency: USD\n4.2.1 notice",
    "Currency: USD\n4.2 Notice",
    "## 4.2 Dollars means money",
    "Under Clause 7 dollars are paid",
    "Under Clause Twenty-One dollars are paid",
    "A. Euro payments",
    "Schedule A Dollars",
    "(1) euros (2) dollars",
  )
  expect quoted(wording) == ""
}

test "a sum may stand where a clause's number could" {
  expect quoted("a fee of USD\n12.50 Each, or USD\n50. The rest") == "USD 12.50; USD 50"
  expect quoted("12.50 Euros\n4.2 Million Euros\n4.2%") == "12.50 Euros; 4.2 Million Euros; 4.2%"
  expect quoted("USD 500\n4.2 Notice\n4.3 USD 600") == "USD 500; USD 600"
  expect quoted("Clause 4 100%, Section Two Euros Ten") == "100%; Euros Ten"
  expect quoted("per Item 5 dollars, in part ten dollars") == "5 dollars; ten dollars"
  expect quoted("a rate of\n4.5 US dollars") == "4.5 US dollars"
  expect quoted("Endorsement Fifty Dollars") == "Fifty Dollars"
}

test "a blank is no amount, and hides none" {
  expect quoted("USD ____, [words] euros, ____ and 00/100 euros, ____ thousand euros, ___%") == ""
  expect quoted("● fourty dollars\n______\nEuros Ten ______") == "fourty dollars?; Euros Ten"
}

test "a scale after a pair's bracket is a part of its sum" {
  expect quoted("five (5) million dollars") == ""
}
