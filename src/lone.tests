import ./pairing
import ./report
import ./strict

// What's said of each lone amount, without its heading.
pub fn alone(wording: Str) -> Text {
  found = strict.find(wording)
  lone = pairing.Findings { lone_words: found.lone_words, lone_figures: found.lone_figures }
  report.listing("", wording, lone, lists_all: true)
    .lines()
    .filter_map(line => line.strip_prefix("  words:  ") else line.strip_prefix("  figure: "))
    .join("; ")
}

test alone {
  "a limit of USD 5 million at 0.05%" => "USD 5 million = USD 5,000,000.00; 0.05% = 0.05%"
  "**£1.5m**, or\n2 million\neuros"   => "£1.5m = GBP 1,500,000.00; 2 million euros = EUR 2,000,000.00"
  "Rs. 12,00,000/- or Rs 1 Cr"        => "Rs. 12,00,000 = INR 1,200,000.00; Rs 1 Cr = INR 10,000,000.00"
  "USD: 10 000, 50p and 5 cents"      => "USD: 10 000 = USD 10,000.00; 50p = GBP 0.50; 5 cents = 5 cents"
  "1/2 of 1% or 33 1/3 per cent"      => "1/2 of 1% = 0.5%; 33 1/3 per cent = 33 1/3%"
  "$1 500"                            => "$1 500 = 1,500.00 dollars"
  "USD: 5%, €500 100%"                => "5% = 5%; €500 = EUR 500.00; 100% = 100%"
  "€1,000\n250 cartons"               => "€1,000 = EUR 1,000.00"
  "bales of 500 pounds"               => "500 pounds = GBP 500.00"
  "KWD 8.441 or 1.125%"               => "KWD 8.441 = KWD 8.441; 1.125% = 1.125%"
  "3 copies, in euros, at a % rate"   => ""
}

test "a lone figure is refused as a pair's is" {
  figure = each("EUR 250.000", "THB 12", "12 THB", "THB 5 million", "NT$10", "€10,00", "10,00%")
  expect alone("We pay {figure} now.") == "{figure} (can't be read)"
}

test "a pair's sides aren't lone, but an amount in its remark is" {
  expect alone("ten euros (€12), 5% (five per cent), 10 (ten) euros, [words] (€5)") == ""
  expect alone("ten dollars ($10, or EUR 9)") == "EUR 9 = EUR 9.00"
  expect alone("€7 (five euros (€5))") == "€7 = EUR 7.00"
}

// The lone amounts as they're quoted, with a ? after one that can't be read.
pub fn quoted(wording: Str) -> Text {
  alone(wording)
    .split_text("; ")
    .map(line => line.cut_text(" = ").0.replace(" (can't be read)", "?"))
    .join("; ")
}

test "lone words are read as a pair's are" {
  expect alone("at **fifteen\nper cent**") == "fifteen per cent = 15%"
  expect alone("Euros Ten Only") == "Euros Ten = EUR 10.00"
  expect alone("ten and 50/100 euros") == "ten and 50/100 euros = EUR 10.50"
  expect alone("USD one and a half million") == "USD one and a half million = USD 1,500,000.00"
  expect alone("half a per cent") == "half a per cent = 0.5%"
  expect alone("a euro a day") == "a euro = EUR 1.00"
}

test "lone words are refused as a pair's are" {
  words = each(
    "fourty dollars",
    "twenty thirty euros",
    "twnt-five euros",
    "fourty hundredths per cent",
    "ten half euros",
    "Egyptian Pounds Ten",
    "ten pounds of Egypt",
    "Euros Ten Ten",
    "Euros Twenty-fve",
    "Euros One Hundred and Fourty",
  )
  expect quoted("We pay {words} now.") == "{words}?"
}

test quoted {
  "between ten and twenty dollars"            => "twenty dollars"
  "ten euros, two pounds and five per cent"   => "ten euros; two pounds; five per cent"
  "ten euros-twenty euros"                    => "ten euros; twenty euros"
  "Euros Ten\n\nFive per cent"                => "Euros Ten; Five per cent"
  "in two days-ten euros"                     => "ten euros"
  "Euros Ten, five per cent"                  => "Euros Ten; five per cent"
  "Euros Ten and Euros Twenty"                => "Euros Ten; Euros Twenty"
  "fourty dollars, ten dollars"               => "fourty dollars?; ten dollars"
  "ten dollars and fifty pence (£0.50)"       => "ten dollars"
  "payable in dollars ten euros"              => "ten euros"
  "payable in euros\n\nTwo copies"            => ""
  "a USD account, a sterling account"         => ""
  "the first dollar, in euros half-yearly"    => ""
  "ten baht, two copies, ten (10) euros"      => ""
  "five hundred dollars (50), Euros Ten (10)" => ""
}

test "a currency between two numbers goes with just one of them" {
  expect quoted("a USD 500 excess, two USD 500 notes") == "USD 500; USD 500"
  expect quoted("Layer 1 USD 500 EUR 600") == "USD 500; EUR 600"
  expect quoted("500 USD 600 USD 700 USD") == "500 USD; 600 USD; 700 USD"
  expect quoted("500 USD\n600 EUR") == "500 USD; 600 EUR"
  expect quoted("Invoice 123\nUSD 500") == "USD 500"
  expect quoted("Cartons: twenty-five\nUSD 500") == "USD 500"
  expect quoted("in 2027 Euros Ten") == "Euros Ten"
  expect quoted("50 euros two times") == "50 euros"
  expect quoted("five hundred dollars 500") == "five hundred dollars"
  expect quoted("five hundred USD 500") == "five hundred USD"
}

test "won and real are money only beside their country" {
  expect quoted("No one won ten prizes, in two real cases or 5 real ones") == ""
  expect quoted("ten Korean won, Brazil Real Ten, 5 reais") == "ten Korean won; Real Ten; 5 reais"
  expect quoted("has won ten euros, or €5 in real terms") == "ten euros; €5"
}

test "a slip in a lone figure doesn't leave a part of it to be read" {
  figure = each(
    "€1O",
    "€1O,000",
    "1O,000 EUR",
    "1O%",
    "USD 10, 000",
    "10, 000 USD",
    "USD 10 00",
    "10 00 EUR",
    "USD. 500",
    "$A12",
    "€10 milion",
    "10 milion euros",
    "€5 hundred thousand",
    "-$5",
    "$-5",
    "-0.5%",
  )
  expect quoted("We pay {figure} now.") == "{figure}?"
}

test "what only stands near a lone figure isn't a slip in it" {
  expect quoted("Premium:-$5\n-$6 or 5%-10%, $10-$12") == "$5; $6; 5%; 10%; $10; $12"
  expect quoted("€500, 100% of €600, 700 USD") == "€500; 100%; €600; 700 USD"
  expect quoted("payable in USD. 500 cartons") == ""
  expect quoted("USD 500{each(" B/L 7", " M/V Star", "\nB. Freight", "\nb) freight", " Cr")}")
    == "USD 500"
}

test "two sums side by side each keep their own name for the money" {
  (first, second) = each(
    ("five hundred dollars", "$500"),
    ("five hundred US dollars", "USD 500"),
    ("500 dollars", "$600"),
    ("500 USD", "US Dollars Five Hundred"),
    ("ten euros", "Euros Twenty"),
  )
  expect quoted("{first}{each(" ", "\n")}{second}") == "{first}; {second}"
  expect quoted("has won KRW 500, and Layer 1 CAD $500") == "KRW 500; CAD $500"
}

test "a pair doesn't hide the sum beside it by taking its currency" {
  expect quoted("five hundred dollars\nUSD 600 (six hundred dollars)") == "five hundred dollars"
  expect quoted("ten dollars 30 (thirty) days later") == "ten dollars"
  expect quoted("500 USD 30 (thirty) days later") == "500 USD"
  expect quoted("ten (10) dollars $500") == "$500"
  expect quoted("ten (€5) euros ten") == "euros ten"
  expect quoted("€5 (Euros Five)\nEuros Ten, €5 (Euros Five) €6") == "Euros Ten; €6"
}

test "a draft's square brackets don't hide a lone amount" {
  amount = each(
    "[ten] euros",
    "[ten] thousand euros",
    "ten [thousand] euros",
    "Euros [Ten]",
    "EUR [10]",
    "[EUR] 10",
    "[5]%",
  )
  expect quoted("We pay {amount} now.") == amount
  expect quoted("[ten euros], EUR 5 [1], in euros [2], [3] EUR 6") == "ten euros; EUR 5; EUR 6"
}
