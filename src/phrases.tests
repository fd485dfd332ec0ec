import ./terms

// Shows the amount that the text ends with, or the words in place of one that's garbled.
fn last_amount(text: Str) -> Text? {
  all = terms.read(text)
  phrase = try ending_at(all, all.size)
  if phrase.stated is some(stated) {
    stated.amount.show()
  } else {
    "{text[all[phrase.first].start..]}?"
  }
}

test last_amount {
  "a limit of one hundred and five euros" => "EUR 105.00"
  "between five and ten"                  => "10"
  "between five hundred thousand and one million" => "1,000,000"
  "ten euros and five per cent"           => "5%"
  "in year one, ten thousand"             => "10,000"
  "the first ten"                         => "10"
  "any one forty"                         => "40"
  "at which point five"                   => "5"
  "under Section Two ten euros"           => "EUR 10.00"
  "Section Twenty\nFive hundred"          => "500"
  "one of twenty\n\nFive hundred"         => "500"
  "one hundred\n\nthousand"               => "100,000"
  "within twenty thirty"                  => "twenty thirty?"
  "of one thousand two thousand euros"    => "one thousand two thousand euros?"
  "of US dollars ten euros"               => "US dollars ten euros?"
  "payable in dollars ten per cent"       => "10%"
  "has won ten euros"                     => "EUR 10.00"
  "fourty thousand euros"                 => "fourty thousand euros?"
  "fve thousand euros"                    => "thousand euros?"
  "within twnt-five"                      => "twnt-five?"
  "of fve euros"                          => "fve euros?"
  "within fourty-five"                    => "fourty-five?"
  "one hundred thousnd euros"             => "one hundred thousnd euros?"
  "Signed ____ Ten euros"                 => "EUR 10.00"
  "of ____ and 00/100 euros"              => "____ and 00/100 euros?"
  "Assured ____ Euros Ten"                => "EUR 10.00"
  "$2 million"                            => none
  "payable in euros"                      => none
  "for a euro"                            => "EUR 1.00"
  "50 cents"                              => none
  "the twenty-fifth"                      => none
  "ten and"                               => none
  ""                                      => none
}

test "a run that's too long to be an amount is garbled" {
  all = terms.read("one and ".repeat(max_terms) + "two")
  expect ending_at(all, all.size) is some(phrase) and phrase.stated is none
}
