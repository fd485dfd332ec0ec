import ./pairing
import ./report
import ./strict

// What's said of each lone amount, without its heading.
pub fn alone(wording: Str) -> Text {
  found = strict.find(wording)
  report.listing("", wording, pairing.Findings { lone_figures: found.lone_figures }, true)
    .lines()
    .filter_map(line => line.strip_prefix("  figure: "))
    .join("; ")
}

test alone {
  "a limit of USD 5 million at 0.05%" => "USD 5 million = USD 5,000,000.00; 0.05% = 0.05%"
  "**£1.5m**, or\n2 million\neuros"   => "£1.5m = GBP 1,500,000.00; 2 million euros = EUR 2,000,000.00"
  "Rs. 12,00,000/- or Rs 1 Cr"        => "Rs. 12,00,000 = INR 1,200,000.00; Rs 1 Cr = INR 10,000,000.00"
  "USD: 10 000, 50p and 5 cents"      => "USD: 10 000 = USD 10,000.00; 50p = GBP 0.50; 5 cents = 5 cents"
  "1/2 of 1% or 33 1/3 per cent"      => "1/2 of 1% = 0.5%; 33 1/3 per cent = 33 1/3%"
  "USD: 5%, €500 100%"                => "5% = 5%; €500 = EUR 500.00; 100% = 100%"
  "€1,000\n250 cartons"               => "€1,000 = EUR 1,000.00"
  "bales of 500 pounds"               => "500 pounds = GBP 500.00"
  "KWD 8.441 or 1.125%"               => "KWD 8.441 = KWD 8.441; 1.125% = 1.125%"
  "3 copies, in euros, at a % rate"   => ""
}

test "a lone figure is refused as a pair's is" {
  figure = each("EUR 250.000", "THB 12", "12 THB", "THB 5 million", "NT$10", "€10,00", "10,00%")
  expect alone("We pay {figure} now.") == "{figure} (can't be read)"
}

test "a pair's sides aren't lone, but an amount in its remark is" {
  expect alone("ten euros (€12), 5% (five per cent), 10 (ten) euros, [words] (€5)") == ""
  expect alone("ten dollars ($10, or EUR 9)") == "EUR 9 = EUR 9.00"
  expect alone("€7 (five euros (€5))") == "€7 = EUR 7.00"
}
