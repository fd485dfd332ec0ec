import ./helpers { pairs }

test "words pair with the figure in the bracket after them" {
  expect pairs("ten euros (€10) or five pounds [£6]")
    == "EUR 10.00 = EUR 10.00; GBP 5.00 ≠ GBP 6.00"
  expect pairs("**Ten Euros** only\n(say *€10.-*)") == "EUR 10.00 = EUR 10.00"
  expect pairs("ten euros and one cent, (€10.10)") == "EUR 10.01 ≠ EUR 10.10"
  expect pairs("ten US dollars (C$10)") == "USD 10.00 ≠ CAD 10.00"
  expect pairs("ten per cent. (10%)") == "10% = 10%"
  expect pairs("ten per cent (€10)") == "10% ≠ EUR 10.00"
  expect pairs("one-third per cent (0.33%)") == "1/3% ≠ 0.33%"
}

test "a page break or double spacing doesn't cut an amount short" {
  expect pairs("One Million\n\n\u{c}Five Hundred Thousand Euros (€500,000)")
    == "EUR 1,500,000.00 ≠ EUR 500,000.00"
  expect pairs("Ten Thousand\n\nEuros (€12,000)") == "EUR 10,000.00 ≠ EUR 12,000.00"
  expect pairs("twenty-{each("\n\n", "\n\u{c}", " ")}five (5) days") == "25 ≠ 5"
  expect pairs("thir\u{ad}\nty (31) days") == "30 ≠ 31"
}

test "square brackets that mark a draft's open points don't hide a pair" {
  wording = each(
    "[ten euros] (€12)",
    "[ten] euros (EUR [12])",
    "ten euros ([€12])",
    "EUR [12] ([ten] euros)",
  )
  expect pairs(wording) == "EUR 10.00 ≠ EUR 12.00"
  expect pairs("within [thirty] ([31]) days") == "30 ≠ 31"
}

test "the markup that converters write doesn't hide a pair" {
  wording = each(
    `<span class="sum">ten euros</span> (€12)`,
    `[ten euros]{.underline} (€12)`,
    "==ten euros== (€12)",
    "ten euros<BR>(€12)",
    "ten euros&#160;(€12)",
    "ten euros ___(€12)_ each__",
  )
  expect pairs(wording) == "EUR 10.00 ≠ EUR 12.00"
}

test "a side with no unit takes the other's" {
  expect pairs("ten thousand (€10,000)") == "EUR 10,000.00 = EUR 10,000.00"
  expect pairs("ten thousand euros (10,000)") == "EUR 10,000.00 = EUR 10,000.00"
  expect pairs("fifty pence (50), fifty pence (0.50)") == "GBP 0.50 = GBP 0.50; GBP 0.50 = GBP 0.50"
  expect pairs("two and a half (2.5%)") == "2.5% = 2.5%"
}

test "a lone fraction is a proportion" {
  expect pairs("three-fourths (75%)") == "0.75 = 75%"
  expect pairs("seventy-five per cent (3/4)") == "75% = 0.75"
  expect pairs("one-half (1/2) per cent") == "0.5% = 0.5%"
  expect pairs("one-half (25%)") == "0.5 ≠ 25%"
}

test "a unit after the bracket belongs to the words" {
  expect pairs("ten (10) per cent") == "10% = 10%"
  expect pairs("ten (£10) euros") == "EUR 10.00 ≠ GBP 10.00"
  expect pairs("ten euros and five (€10.05) cents") == "EUR 10.05 = EUR 10.05"
  expect pairs("ten (10) USD 500 notes") == "10 = 10"
}

test "a count doesn't reach back into another amount" {
  expect pairs("pay ten euros thirty (30) days later") == "30 = 30"
  expect pairs("one-half of one (1) per cent") == "1% = 1%"
}

test "a measure may stand before the bracket or in it" {
  expect pairs("thirty calendar days (60)") == "30 ≠ 60"
  expect pairs("five hundred metric tons (500 MT)") == "500 = 500"
  expect pairs("one year (12 months), ten days (€5), ten euros (30 days)") == ""
}

test "a figure with a remark pairs only with its own kind" {
  expect pairs("ten euros (€20 each loss)") == "EUR 10.00 ≠ EUR 20.00"
  expect pairs("ten euros (€10, the “Fee” (net))") == "EUR 10.00 = EUR 10.00"
  expect pairs("ten per cent (€500 minimum), ten euros (about £9), two (20 foot boxes)") == ""
}

test "the rest of an amount isn't taken for a remark" {
  expect pairs("ten euros (€10 mln)") == "EUR 10.00 ≠ EUR 10,000,000.00"
  expect pairs("ten rupees (Rs 10 Cr)") == "INR 10.00 ≠ INR 100,000,000.00"
  expect pairs("ten US dollars ($10 in Canadian funds)") == "USD 10.00 ≠ CAD 10.00"
  expect pairs("ten euros (€10 and 50 cents)") == "EUR 10.00 ≠ ?"
  expect pairs("€10,000 (Euros Ten Thousand Fve Hundred)") == "? ≠ EUR 10,000.00"
}

test "a malformed figure is paired, so that it's reported" {
  figure = each(
    "€10,00",
    "€1O",
    "10,00",
    "€1.000,00",
    "€10, 000",
    "€10-€12",
    "-€10",
    "€____",
    "THB 10",
    "NT$10",
  )
  expect pairs("ten euros ({figure})") == "EUR 10.00 ≠ ?"
}

test "garbled words are paired, so that they're reported" {
  expect pairs("twenty thirty (30) days") == "? ≠ 30"
  expect pairs("ten dolars (USD 10), two vessels (USD 10)") == "? ≠ USD 10.00"
  expect pairs("fourty euros (€40)") == "? ≠ EUR 40.00"
}

test "a misspelled number word doesn't cut an amount short, or hide it" {
  expect pairs("one milion five hundred thousand euros (€500,000)") == "? ≠ EUR 500,000.00"
  expect pairs("€10 (Euros Ten Thousnd Only)") == "? ≠ EUR 10.00"
  expect pairs("ten euros (€10 milion)") == "EUR 10.00 ≠ ?"
  expect pairs("fourty (50) days, twentyfive (26) days") == "? ≠ 50; ? ≠ 26"
}

test "a side that can't be read doesn't hide its pair" {
  expect pairs("fourty euros per day (€50)") == "? ≠ EUR 50.00"
  expect pairs("ten euros per day (€12,00)") == "EUR 10.00 ≠ ?"
  expect pairs("€12 (ten eurros)") == "? ≠ EUR 12.00"
  expect pairs("ten euros ({each("1O,000", "12.000.000", "12 THB", "$A12")})") == "EUR 10.00 ≠ ?"
  expect pairs("ten thousand euros (12.000.000)") == "EUR 10,000.00 ≠ ?"
  expect pairs("thirty (3O) days") == "30 ≠ ?"
}

test "other brackets are left alone" {
  expect pairs("two (a), two (iv), two (4.2.1), two (1,2), two (2nd), two (1/1/09), two () two (2")
    == ""
  expect pairs("any one vessel (€500), payable in euros (€500), two (ICC 2009), ten euros. (€5)")
    == ""
  expect pairs("(€5) ten") == ""
}

test "a short qualifier may stand between money or a rate and its figure" {
  expect pairs("ten euros any one vessel (€20)") == "EUR 10.00 ≠ EUR 20.00"
  expect pairs("ten euros each and every loss (€10)") == "EUR 10.00 = EUR 10.00"
  expect pairs("ten euros a day (€10)") == "EUR 10.00 = EUR 10.00"
  expect pairs("Euros Ten any one vessel (€20)") == "EUR 10.00 ≠ EUR 20.00"
  expect pairs("five per cent per annum (6%)") == "5% ≠ 6%"
  expect pairs("five per cent per\n\nannum (6%)") == "5% ≠ 6%"
}

test "a figure for something else nearby isn't paired" {
  wording = each(
    "ten per cent of the value (€500)",
    "ten euros per day less the fee (€5)",
    "ten euros covers surveys (€5)",
    "ten euros per day. Fee (€5)",
    "ten euros per day (5)",
    "ten per cent of the value (THB 500)",
    "M/V ______ of London (€5)",
    "ten euros per day\n\nFee (€5)",
    "ten euros in the event that the vessel is late (€5)",
  )
  expect pairs(wording) == ""
}

test "a figure pairs with the words in the bracket after it" {
  expect pairs("USD 500.- (say: US Dollars Five Hundred only)") == "USD 500.00 = USD 500.00"
  expect pairs("in 2027 €1 500 (fifteen hundred pounds)") == "GBP 1,500.00 ≠ EUR 1,500.00"
  expect pairs("within 30 (thirteen) days, 5 days (five days)") == "13 ≠ 30; 5 = 5"
  expect pairs("at 10 (ten) per cent, 2½% (two and a half percent)") == "10% = 10%; 2.5% = 2.5%"
  expect pairs("10,000 (ten thousand euros)") == "EUR 10,000.00 = EUR 10,000.00"
  expect pairs("€10 (twenty euros a day)") == "EUR 20.00 ≠ EUR 10.00"
}

test "the usual words and marks around a sum don't hide its pair" {
  wording = each(
    "€12 only (Euros Ten Only)",
    "€12.-- (Euros Ten)",
    "€12 any one vessel (Euros Ten)",
    "€12 (Say Total Euros Ten Only)",
    "ten euros (12/-)",
    "ten euros only. (€12)",
    "ten euros: (€12)",
    "ten euros and 00/100ths (€12)",
  )
  expect pairs(wording) == "EUR 10.00 ≠ EUR 12.00"
  expect pairs("five per cent p.a. (6%)") == "5% ≠ 6%"
}

test "a slip in a figure or in its bracketed words is reported" {
  expect pairs("€10,00 (ten euros), €10 00 (ten euros)") == "EUR 10.00 ≠ ?; EUR 10.00 ≠ ?"
  expect pairs("10,00% (ten per cent)") == "10% ≠ ?"
  words = each("twenty thirty euros", "fourty euros", "one hundred fourty five euros")
  expect pairs("€40 ({words})") == "? ≠ EUR 40.00"
}

test "a side isn't read from its middle" {
  expect pairs("{each("€10, 500", "€1O,500", "NT$500", "USD 500 EUR")} (five hundred euros)")
    == "EUR 500.00 ≠ ?"
  expect pairs("(a) USD: 10,000 (ten thousand euros)") == "EUR 10,000.00 ≠ USD 10,000.00"
  expect pairs("US Dollars: Ten Thousand (EUR 10,000)") == "USD 10,000.00 ≠ EUR 10,000.00"
}

test "what comes before a whole side isn't taken into it" {
  expect pairs("{each("in 2027,", "Clause 4,", "5 USD", "in USD.", "in USD:")} €500 (five hundred)")
    == "EUR 500.00 = EUR 500.00"
  expect pairs("{each("in 2027,", "Clause 4,")} 500 EUR (five hundred)")
    == "EUR 500.00 = EUR 500.00"
  expect pairs("€5,000, 120 (one hundred and twenty) days") == "120 = 120"
  expect pairs("€5,000, 100% (one hundred per cent)") == "100% = 100%"
  expect pairs("Euros: five per cent (5%), USD: 5% (five per cent)") == "5% = 5%; 5% = 5%"
}

test "ordinary prose isn't taken for a slip" {
  expect pairs("ten per cent (10% in real terms)") == "10% = 10%"
  expect pairs("€10 (ten euros, 2027 prices)") == "EUR 10.00 = EUR 10.00"
  expect pairs("USD 500,EUR 10 (ten euros)") == "EUR 10.00 = EUR 10.00"
  expect pairs("if a <b and ten (12) days > c") == "10 ≠ 12"
  expect pairs("five thousand (5,000 M/T), five thousand (5,000 m), two (B/L 10,20)") == ""
}

test "other numbers before a bracket, and other words in it, are left alone" {
  wording = each(
    "Clause 5 (two)",
    "Layer 1 (five million euros)",
    "4.2 (one)",
    "on 1/1/09 (two)",
    "€500 (two vessels)",
    "€500 (minimum ten euros)",
    "€500 (in euros)",
    "€500 (first)",
    "12 months (one year)",
    "€500 ()",
  )
  expect pairs(wording) == ""
}

test "a wording may end in the middle of a label" {
  findings = find(each("Section four [000", "000.1 is ten (000.1"))
  expect findings.pairs.is_empty() and findings.labels.size == 1
}
