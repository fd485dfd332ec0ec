import ./terms

// Shows the figure, and then any terms that it leaves.
fn shown(text: Str) -> Text? {
  all = terms.read(text)
  figure = try read_start(all)
  ([figure.stated.amount.show()] + all[figure.size..].map(term => term.text)).join(" + ")
}

test shown {
  "30"              => "30"
  "$10,000.50"      => "10,000.50 dollars"
  "$10,000 CAD"     => "CAD 10,000.00"
  "U.S.$ 10 000"    => "USD 10,000.00"
  "Rs. 1,00,000/-"  => "INR 100,000.00 + / + -"
  "$10 Canadian"    => "CAD 10.00"
  "£1.5m"           => "GBP 1,500,000.00"
  "2 million euros" => "EUR 2,000,000.00"
  "$25k"            => "25,000.00 dollars"
  "€1.2bn"          => "EUR 1,200,000,000.00"
  "2m"              => "2 + m"
  "50p"             => "GBP 0.50"
  "33 1/3 %"        => "33 1/3%"
  "2½%"             => "2.5%"
  "2-1/2 per cent"  => "2.5%"
  "1/2 of 1%"       => "0.5%"
  "3/4ths"          => "0.75"
  "$5 each"         => "5.00 dollars + each"
  "$"               => none
  "$10,00"          => none
  "$10 00"          => none
  "€10 USD"         => none
  "$10%"            => none
  "iv"              => none
}
