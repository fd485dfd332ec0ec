// The currencies that the command knows, and what a policy may call them. Their countries are in
// countries.stet.

// - `nouns`: the singular and the plural, and then any other names.
// - `signs`: what may stand beside a figure, apart from the code.
// - `minor`: the smallest unit, named as in `nouns`. `places` is its number of decimal places.
pub table Currency | nouns: Str             | signs: Str                           | minor: Str                  | places: Size {
  usd              | "dollar, dollars"      | "$"                                  | "cent, cents, cts, ¢"       | 2
  cad              | "dollar, dollars"      | "$, C$, CA$, Can$"                   | "cent, cents, cts, ¢"       | 2
  aud              | "dollar, dollars"      | "$, A$, AU$"                         | "cent, cents, cts, ¢"       | 2
  nzd              | "dollar, dollars"      | "$"                                  | "cent, cents, cts, ¢"       | 2
  sgd              | "dollar, dollars"      | "$, S$, SG$"                         | "cent, cents, cts, ¢"       | 2
  hkd              | "dollar, dollars"      | "$"                                  | "cent, cents, cts, ¢"       | 2
  gbp              | "pound, pounds, sterling, pound sterling, pounds sterling" | "£, stg" | "penny, pence"      | 2
  eur              | "euro, euros"          | "€"                                  | "cent, cents, euro cent, euro cents, cts, ¢" | 2
  chf              | "franc, francs"        | "SFr"                                | "centime, centimes, rappen" | 2
  nok              | "krone, kroner"        | "kr, NKr"                            | "øre, øre"                  | 2
  dkk              | "krone, kroner"        | "kr, DKr"                            | "øre, øre"                  | 2
  sek              | "krona, kronor"        | "kr, SKr"                            | "öre, öre"                  | 2
  jpy              | "yen, yen"             | "¥"                                  | ""                          | 0
  cny              | "yuan, yuan, renminbi" | "¥, RMB"                             | "fen, fen"                  | 2
  krw              | "won, won"             | "₩"                                  | ""                          | 0
  inr              | "rupee, rupees"        | "₹, Rs"                              | "paisa, paise, paisas"      | 2
  aed              | "dirham, dirhams"      | "Dhs"                                | "fils, fils"                | 2
  sar              | "riyal, riyals"        | ""                                   | "halala, halalas"           | 2
  kwd              | "dinar, dinars"        | "KD"                                 | "fils, fils"                | 3
  bhd              | "dinar, dinars"        | "BD"                                 | "fils, fils"                | 3
  zar              | "rand, rand"           | ""                                   | "cent, cents, cts, ¢"       | 2
  brl              | "real, reais"          | "R$"                                 | "centavo, centavos"         | 2
  mxn              | "peso, pesos"          | "MX$"                                | "centavo, centavos"         | 2
  xdr              | "Special Drawing Right, Special Drawing Rights, SDRs" | "SDR" | ""                          | 0
}

// The codes of the currencies that it doesn't know, apart from ALL and TOP, which are words too.
pub const other_codes = names("""
  AFN, AMD, ANG, AOA, ARS, AWG, AZN, BAM, BBD, BDT, BGN, BIF, BMD, BND, BOB, BSD, BTN, BWP, BYN,
  BZD, CDF, CLP, CNH, COP, CRC, CUP, CVE, CZK, DJF, DOP, DZD, EGP, ERN, ETB, FJD, FKP, GEL, GHS,
  GIP, GMD, GNF, GTQ, GYD, HNL, HTG, HUF, IDR, ILS, IQD, IRR, ISK, JMD, JOD, KES, KGS, KHR, KMF,
  KPW, KYD, KZT, LAK, LBP, LKR, LRD, LSL, LYD, MAD, MDL, MGA, MKD, MMK, MNT, MOP, MRU, MUR, MVR,
  MWK, MYR, MZN, NAD, NGN, NIO, NPR, NTD, OMR, PAB, PEN, PGK, PHP, PKR, PLN, PYG, QAR, RON, RSD,
  RUB, RWF, SBD, SCR, SDG, SHP, SLE, SOS, SRD, SSP, STN, SYP, SZL, THB, TJS, TMT, TND, TRY, TTD,
  TWD, TZS, UAH, UGX, UYU, UZS, VES, VND, VUV, WST, XAF, XCD, XCG, XOF, XPF, YER, ZMW, ZWG
  """)

// The currencies that a name could mean. "Dollars" and "$" don't say which dollar.
pub type Currencies = List<Currency> where it.size > 0

// A code such as USD has three letters. What's longer is taken for a name that's spelled out.
pub const code_size = 3

pub fn Currency.code(self) -> Text { @name.upper_ascii() }

// Splits one of the table's lists.
pub fn names(list: Str) -> List<Str> {
  list.split(',').map(name => name.trim()).filter(name => not name.is_empty())
}

// Returns the currencies that are in both lists, or none if there aren't any.
pub fn in_common(first: Currencies, second: Currencies) -> Currencies? {
  claim (result is not none) == any currency in first { second.has(currency) }

  shared = first.filter(currency => second.has(currency))
  if shared.is_empty() { none } else { shared }
}

// Whether the money that's named, if any is, could be one of the others.
pub fn overlap(named: Currencies?, others: Currencies) -> Bool {
  named is some(own) and in_common(own, others) is not none
}

pub fn Currency.noun(self, is_one: Bool) -> Str {
  names(@nouns)[if is_one { 0 } else { 1 }]
}

// The number of minor units in one major unit, or none if that depends on which currency is meant.
pub fn minor_parts(currencies: Currencies) -> u64? {
  places = currencies[0].places
  if currencies.all(currency => currency.places == places) { u64(10.pow(places)) } else { none }
}

pub fn Currency.minor_noun(self, is_one: Bool) -> Str {
  require @places > 0

  names(@minor)[if is_one { 0 } else { 1 }]
}
