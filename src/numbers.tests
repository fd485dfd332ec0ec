import ./terms

fn shown(words: Str) -> Text? { number(terms.read(words)).map(value => value.show()) }

test shown {
  "zero"                              => "0"
  "Ninety-Nine"                       => "99"
  "a hundred and one"                 => "101"
  "one hundred one"                   => "101"
  "twenty-five hundred"               => "2,500"
  "two million, three hundred and four thousand, and five" => "2,304,005"
  "two thousand five hundred million" => "2,500,000,000"
  "one crore twenty-five lakhs"       => "12,500,000"
  "one decillion and one"             => "1,000,000,000,000,000,000,000,000,000,000,001"
  "two point zero five"               => "2.05"
  "point twenty-five"                 => "0.25"
  "two point five million"            => "2,500,000"
  "1.5 million"                       => "1,500,000"
  "half"                              => "0.5"
  "three-fourths"                     => "0.75"
  "four-fourths"                      => "1"
  "thirty-three and one-third"        => "33 1/3"
  "five thirty-seconds"               => "0.15625"
  "twenty-one hundredths"             => "0.21"
  "twenty one-hundredths"             => "0.2"
  "three ten-thousandths"             => "0.0003"
  "three hundred-thousandths"         => "0.00003"
  "ten thousand and 05/100"           => "10,000.05"
  "one and a half million"            => "1,500,000"
  "half a million"                    => "500,000"
  "three quarters of a million"       => "750,000"
}

test "words that aren't one number have no value" {
  words = each(
    "",
    "a",
    "thousand",
    "twenty thirty",
    "twenty zero",
    "twenty twelve",
    "five and ten",
    "one hundred and",
    "one thousand two thousand",
    "one thousand fifteen hundred",
    "zero thousand",
    "five hundred thousand and one million",
    "two point",
    "two point one twenty",
    "third",
    "twenty-fifth",
    "thirty seconds",
    "one and three halves",
  )
  expect shown(words) is none
}
