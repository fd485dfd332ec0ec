import ./pairing

// The figure for a marker in the place of #, or after the words.
fn written(words: Str) -> Text? {
  wording = (if words.has('#') { "{words}" } else { "{words} #" }).replace("#", "([figure])")
  figure_for(pairing.find(wording).pairs[0].words)
}

test written {
  "ten thousand euros"                  => "EUR 10,000.00"
  "five hundred yen"                    => "JPY 500"
  "ten Kuwaiti dinars and five fils"    => "KWD 10.005"
  "Rupees Twelve Lakh Only"             => "INR 1,200,000.00"
  "fifty pence"                         => "GBP 0.50"
  "zero US dollars"                     => "USD 0.00"
  "Ten and 50/100 Dollars"              => "$10.50"
  "twelve point five zero per cent"     => "12.5%"
  "two per mille"                       => "2‰"
  "twelve hundred basis points"         => "1,200 bps"
  "one thousand two hundred"            => "1,200"
  "three-quarters"                      => "0.75"
  "ten # per cent"                      => "10"
  "ten thousand # dinars"               => "10,000"
  "ten and 50/100 # euros"              => "10.5"
  "fifty # cents"                       => "50"
  "ten dinars"                          => none
  "ten kroner"                          => none
  "fifty cents"                         => none
  "ten Jamaican dollars"                => none
  "fourty euros"                        => none
  "half a yen"                          => none
  "one-eighth of a dollar"              => none
  "thirty-three and one-third per cent" => none
  "two-thirds"                          => none
}
