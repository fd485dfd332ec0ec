import ./pairing

// These are written out again, so that a slip in the table of currencies isn't in the test too.
const sums: List<(Text, Text, Text)> = [
  ("two US dollars and five cents", "USD 2.05", "US$2.05"),
  ("two Canadian dollars and five cents", "CAD 2.05", "C$2.05"),
  ("two Australian dollars and five cents", "AUD 2.05", "A$2.05"),
  ("two New Zealand dollars and five cents", "NZD 2.05", "NZ$2.05"),
  ("two Singapore dollars and five cents", "SGD 2.05", "S$2.05"),
  ("two Hong Kong dollars and five cents", "HKD 2.05", "HK$2.05"),
  ("two pounds and five pence", "GBP 2.05", "£2.05"),
  ("two euros and five cents", "EUR 2.05", "€2.05"),
  ("two Swiss francs and five centimes", "CHF 2.05", "SFr 2.05"),
  ("two Norwegian kroner and five øre", "NOK 2.05", "NKr 2.05"),
  ("two Danish kroner and five øre", "DKK 2.05", "DKr 2.05"),
  ("two Swedish kronor and five öre", "SEK 2.05", "SKr 2.05"),
  ("two yen", "JPY 2", "JPY 2.00"),
  ("two yuan and five fen", "CNY 2.05", "RMB 2.05"),
  ("two Korean won", "KRW 2", "₩2"),
  ("two rupees and five paise", "INR 2.05", "₹2.05"),
  ("two dirhams and five fils", "AED 2.05", "Dhs 2.05"),
  ("two Saudi riyals and five halalas", "SAR 2.05", "2.05 SAR"),
  ("two Kuwaiti dinars and five fils", "KWD 2.005", "KD 2.005"),
  ("two Bahraini dinars and five fils", "BHD 2.005", "BD 2.005"),
  ("two rand and five cents", "ZAR 2.05", "2.05 ZAR"),
  ("two reais and five centavos", "BRL 2.05", "R$2.05"),
  ("two Mexican pesos and five centavos", "MXN 2.05", "MX$2.05"),
  ("two Special Drawing Rights", "XDR 2", "SDR 2"),
]

fn agrees(words: Str, figure: Str) -> Bool {
  [pair] = pairing.find("{words} ({figure})").pairs else panic("they're a pair")
  pair.verdict() == :agrees
}

test "each currency's words agree with its own figures, and with no other's" {
  expect sums.size == Currency.all.size
  for (words, own_code, _) in sums {
    for (_, code, sign) in sums {
      expect (words, code, agrees(words, code)) == (words, code, code == own_code)
      expect (words, sign, agrees(words, sign)) == (words, sign, code == own_code)
    }
  }
}

test "a cent sign agrees with any cents" {
  expect agrees("fifty {each("", "US", "Canadian", "euro")} cents", "50¢")
  expect not agrees("fifty pence", "50¢")
}
