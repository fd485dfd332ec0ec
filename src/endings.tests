import ./lone { alone, quoted }

test "a lone sum is read to its end" {
  (sum, reading) = each(
    ("ten euros and fifty cents", "EUR 10.50"),
    ("ten euros, fifty cents", "EUR 10.50"),
    ("ten euros and no cents", "EUR 10.00"),
    ("ten dollars, and 5 cents CAD", "CAD 10.05"),
    ("ten euros and 50/100", "EUR 10.50"),
    ("ten pounds fifty", "GBP 10.50"),
    ("a pound and a half", "GBP 1.50"),
    ("Euros Ten and Fifty Cents", "EUR 10.50"),
    ("Euros One Hundred and Fifty Cents", "EUR 100.50"),
    ("Rupees One Lakh and Paise Five", "INR 100,000.05"),
    ("USD Ten Dollars and Five Cents", "USD 10.05"),
    ("fifty cents USD", "USD 0.50"),
    ("$10 CAD", "CAD 10.00"),
    ("$10 Canadian", "CAD 10.00"),
    ("$10 in Canadian funds", "CAD 10.00"),
  )
  expect alone("We pay {sum} now.") == "{sum} = {reading}"
}

test "a sum is refused whole if its end can't be read" {
  sum = each(
    "ten dollars and fourty cents",
    "fourty dollars and ten cents",
    "ten dollars and fve cents",
    "ten dollars and fifty cnts",
    "ten dollars and fifty",
    "ten dollars five hundred",
    "Euros Ten Thousand Fve Hundred",
    "Euros Fve Hundred",
    "Euros One Hundred and Fifty Pence",
    "US dollars ten euros",
    "Dollars Ten Canadian",
    "Dollars Ten in Canadian funds",
    "Sri Lankan Rupees Ten and Fifty Cents",
    "$10 and 50 cents",
    "$10 and 50/100",
    "$10 Jamaican",
    "$10 in Jamaican currency",
    "USD 10 EUR",
    "USD 10 TWD",
  )
  expect quoted("We pay {sum}.") == "{sum}?"
}

test quoted {
  "ten dollars and fifty pence"               => "ten dollars; fifty pence"
  "ten dollars twenty dollars thirty dollars" => "ten dollars; twenty dollars; thirty dollars"
  "ten cents and five cents"                  => "ten cents; five cents"
  "ten dollars and two copies"                => "ten dollars"
  "ten dollars and one-third of the costs"    => "ten dollars"
  "ten dollars, half payable now"             => "ten dollars"
  "ten dollars and half a per cent"           => "ten dollars; half a per cent"
  "ten pounds fifty £10.50"                   => "ten pounds fifty; £10.50"
  "Euros Ten per thousand"                    => "Euros Ten"
  "USD 10 Egyptian stamp duty"                => "USD 10"
  "USD 500 in euros"                          => "USD 500"
  "USD 500\nEuros are accepted"               => "USD 500"
  "EUR 500\nUS port"                          => "EUR 500"
  "USD 500 US Dollars Five Hundred"           => "USD 500; US Dollars Five Hundred"
  "USD 500\nfive hundred dollars"             => "USD 500; five hundred dollars"
}

test "a sum in words takes in more forms of cents than a figure does" {
  (cents, after_words, after_figure) = each(
    ("and 5 cents", true, true),
    (", and 1/2", true, true),
    (", 5 cents", true, false),
    ("with 50/100", true, false),
    ("and 50 / 100", true, false),
    ("and 1/2 ct", true, false),
    ("and fifty", true, false),
    ("and fifty fence", true, false),
    ("with 1/2", false, false),
    ("and 1/2 a day", false, false),
    ("and 5/100 of it", false, false),
  )
  for (sum, is_taken) in [("ten euros", after_words), ("€10", after_figure)] {
    expect quoted("We pay {sum} {cents}.").starts_with("{sum} {cents}") == is_taken
  }
}
