import ./terms

fn shown(words: Str) -> Text? { read(terms.read(words)).map(stated => stated.amount.show()) }

test shown {
  "ten thousand"                            => "10,000"
  "ten thousand dollars"                    => "10,000.00 dollars"
  "Ten Thousand and 50/100 U.S. Dollars"    => "USD 10,000.50"
  "ten dollars and no/100"                  => "10.00 dollars"
  "ten & 05/100 euros"                      => "EUR 10.05"
  "fifty cents"                             => "50 cents"
  "ten euros and no cents"                  => "EUR 10.00"
  "ten dollars, and 5 cents CAD"            => "CAD 10.05"
  "fifty cents USD"                         => "USD 0.50"
  "ten pounds fifty"                        => "GBP 10.50"
  "a pound and a half"                      => "GBP 1.50"
  "US Dollars Ten Thousand and Fifty Cents" => "USD 10,000.50"
  "Rupees One Lakh and Paise Five"          => "INR 100,000.05"
  "one Kuwaiti dinar and fifty fils"        => "KWD 1.050"
  "one dirham and fifty fils"               => "AED 1.50"
  "twelve and a half pence"                 => "GBP 0.125"
  "half a million yen"                      => "JPY 500,000"
  "two Special Drawing Rights"              => "XDR 2"
  "two and a half per cent"                 => "2.5%"
  "one-eighth of one percent"               => "0.125%"
  "five per mille"                          => "5‰"
}

test "words that aren't one amount have no value" {
  words = each(
    "",
    "dollars",
    "per cent",
    "ten dollars and five pence",
    "ten dollars and ten",
    "ten dollars and five hundred cents",
    "euros ten dollars",
    "ten dollars ten dollars ten dollars",
    "fifty fils",
    "ten yen fifty",
    "ten dollars per cent",
  )
  expect shown(words) is none
}
