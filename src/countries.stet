// The countries that money may be named by. Each list is split by `currency.names`.
import ./currency { Currency, names }

// What a currency's name means when no country goes with it.
pub type PlainName =
  | own       // just this currency, as "yen" does
  | shared    // any of several known currencies, as "dollars" does
  | doubtful  // this one, though an unknown one is as likely, as with "pesos"
  | ordinary  // perhaps no money at all, as with "won"

// The countries whose currencies are known.
// - `adjective`: before other money, as in "Canadian pounds", it makes that money unknown.
// - `abbreviation`: one more qualifier, whose full stop doesn't end a sentence.
// - `qualifiers`: what may go with any name or sign of its money. The house style uses the first.
// - `other_names`: what says whose money it is only beside the plain name, as in "Canada dollars".
//   Unless that name is shared, each is the last word of a country's name.
pub table Country | money: Currency | plain_name: PlainName | adjective: Str | abbreviation: Str
    | qualifiers: Str | other_names: Str {
  united_states | :usd | :shared   | "American"      | ""     | "US, U.S., USA, U.S.A., United States, American" | "America, United States, United States of America"
  canada        | :cad | :shared   | "Canadian"      | "Cdn"  | "Canadian"             | "Canada"
  australia     | :aud | :shared   | "Australian"    | "Aust" | "Australian"           | "Australia"
  new_zealand   | :nzd | :shared   | ""              | ""     | "New Zealand, NZ"      | "New Zealand"
  singapore     | :sgd | :shared   | "Singaporean"   | ""     | "Singapore"            | "Singapore"
  hong_kong     | :hkd | :shared   | ""              | ""     | "Hong Kong, HK"        | "Hong Kong, Hongkong"
  britain       | :gbp | :own      | "British"       | ""     | "British, GB, UK"      | ""
  switzerland   | :chf | :doubtful | "Swiss"         | ""     | "Swiss"                | "Switzerland"
  norway        | :nok | :shared   | "Norwegian"     | ""     | "Norwegian"            | "Norway"
  denmark       | :dkk | :shared   | "Danish"        | ""     | "Danish"               | "Denmark"
  sweden        | :sek | :doubtful | "Swedish"       | ""     | "Swedish"              | "Sweden"
  japan         | :jpy | :own      | "Japanese"      | ""     | "Japanese"             | ""
  china         | :cny | :own      | "Chinese"       | ""     | "Chinese"              | ""
  south_korea   | :krw | :ordinary | "Korean"        | ""     | "South Korean, Korean" | "Korea"
  india         | :inr | :doubtful | "Indian"        | ""     | "Indian"               | "India"
  emirates      | :aed | :doubtful | "Emirati"       | ""     | "UAE, Emirati"         | "Emirates, Dubai"
  saudi_arabia  | :sar | :doubtful | "Saudi"         | ""     | "Saudi"                | "Arabia, Arabian, KSA"
  kuwait        | :kwd | :shared   | "Kuwaiti"       | ""     | "Kuwaiti"              | "Kuwait"
  bahrain       | :bhd | :shared   | "Bahraini"      | ""     | "Bahraini"             | "Bahrain"
  south_africa  | :zar | :own      | "South African" | ""     | "South African"        | ""
  brazil        | :brl | :ordinary | "Brazilian"     | ""     | "Brazilian"            | "Brazil"
  mexico        | :mxn | :doubtful | "Mexican"       | ""     | "Mexican"              | "Mexico"
}

// What may stand between a plain name and the last word of its country's, as in "dirhams of the
// United Arab Emirates".
pub const links = names("of, the, in, lawful, money, kingdom, saudi, united, arab")

pub fn of(money: Currency) -> Country? {
  Country.all.first_where(country => country.money == money)
}

// All that may qualify the money's names and signs.
pub fn qualifiers_of(money: Currency) -> List<Str> {
  country = of(money) else return []
  names(country.qualifiers) + names(country.abbreviation)
}

pub fn Country.house_name(self) -> Str { @qualifiers.cut(',').0 }

// Whether the word is one of its other names, in any capitals.
pub fn Country.is_called(self, word: Str) -> Bool {
  names(@other_names).any(name => name.equals_no_case_ascii(word))
}

// Countries whose money is or was called by `nouns`, and isn't a currency that the command knows.
pub data Namesakes { nouns: Text, adjectives: Text, places: Text }

pub const namesakes: List<Namesakes> = [
  Namesakes {
    nouns: "dollar, dollars",
    adjectives: """
      Anguillan, Antiguan, Bahamian, Bajan, Barbadian, Belizean, Bermudan, Bermudian, Bruneian,
      Caribbean, Caymanian, Dominican, East Caribbean, Eastern Caribbean, EC, Fijian, Grenadian,
      Guyanese, Jamaican, Kittitian, Liberian, Malaysian, Namibian, New Taiwanese, NT, Rhodesian,
      Saint Lucian, Surinamese, Taiwanese, Trinidadian, TT, Tuvaluan, Vincentian, West Indian, Zim,
      Zimbabwean
      """,
    places: """
      Anguilla, Antigua, Antigua and Barbuda, Bahamas, Barbados, Belize, Bermuda, Brunei,
      Brunei Darussalam, Cayman, Cayman Island, Cayman Islands, Cook Islands, Dominica, Fiji,
      Grenada, Guyana, Jamaica, Kiribati, Liberia, Malaysia, Montserrat, Namibia, New Taiwan,
      Saint Kitts, Saint Kitts and Nevis, Saint Lucia, Saint Vincent,
      Saint Vincent and the Grenadines, Solomon Island, Solomon Islands, Surinam, Suriname, Taiwan,
      Trinidad, Trinidad and Tobago, Tuvalu, Zimbabwe
      """,
  },
  Namesakes {
    nouns: "pound, pounds",
    adjectives: """
      Cypriot, Egyptian, Gibraltarian, Irish, Israeli, Lebanese, Maltese, Manx, Saint Helenian,
      South Sudanese, Sudanese, Syrian, Turkish
      """,
    places: """
      Cyprus, Egypt, Falkland, Falkland Island, Falkland Islands, Falklands, Gibraltar, Guernsey,
      Isle of Man, Jersey, Lebanon, Saint Helena, South Sudan, Sudan, Syria
      """,
  },
  Namesakes {
    nouns: "franc, francs",
    adjectives: """
      Belgian, Beninese, Burkinabe, Burkinabé, Burundian, Cameroonian, Central African,
      Central African CFA, CFA, CFP, Chadian, Comoran, Comorian, Congolese, Djiboutian,
      Equatorial Guinean, French, French Polynesian, Gabonese, Guinean, Ivorian, Luxembourgish,
      Malagasy, Malian, Monegasque, New Caledonian, Nigerien, Rwandan, Rwandese, Senegalese,
      Togolese, West African, West African CFA
      """,
    places: """
      Belgium, Benin, Burkina Faso, Burundi, Cameroon, Central African Republic, Chad, Comoro,
      Comoros, Congo, Cote d'Ivoire, Côte d'Ivoire, Djibouti, Equatorial Guinea, France,
      French Polynesia, Gabon, Guinea, Guinea-Bissau, Ivory Coast, Luxembourg, Madagascar, Mali,
      Monaco, New Caledonia, Niger, Rwanda, Senegal, Togo, Wallis and Futuna
      """,
  },
  Namesakes {
    nouns: "krone, kroner, krona, kronor",
    adjectives: "Czech, Estonian, Faroese, Icelandic, Slovak",
    places: "Czech Republic, Czechia, Faroe Islands, Faroes, Iceland",
  },
  Namesakes { nouns: "yuan", adjectives: "New Taiwanese, Taiwanese", places: "New Taiwan, Taiwan" },
  Namesakes { nouns: "won", adjectives: "North Korean", places: "DPRK, North Korea" },
  Namesakes {
    nouns: "rupee, rupees",
    adjectives: """
      Indonesian, Lankan, Maldivian, Mauritian, Nepalese, Nepali, Pak, Pakistani, Seychellois,
      Sri Lankan
      """,
    places: "Ceylon, Indonesia, Maldives, Mauritius, Nepal, Pakistan, Seychelles, Sri Lanka",
  },
  Namesakes { nouns: "dirham, dirhams", adjectives: "Moroccan", places: "Morocco" },
  Namesakes {
    nouns: "riyal, riyals",
    adjectives: "Iranian, Omani, Qatari, Yemeni",
    places: "Iran, Oman, Qatar, Yemen",
  },
  Namesakes {
    nouns: "dinar, dinars",
    adjectives: """
      Algerian, Iraqi, Jordanian, Libyan, Macedonian, North Macedonian, Serbian, Tunisian, Yugoslav
      """,
    places: "Algeria, Iraq, Jordan, Libya, Macedonia, North Macedonia, Serbia, Tunisia",
  },
  Namesakes {
    nouns: "peso, pesos",
    adjectives: """
      Argentine, Argentinean, Argentinian, Bolivian, Chilean, Colombian, Cuban, Dominican, Filipino,
      Philippine, Uruguayan
      """,
    places: "Argentina, Bolivia, Chile, Colombia, Cuba, Dominican Republic, Philippines, Uruguay",
  },
]

// After any country's adjective, each of these is that country's own money. "Won" is left out,
// since it's a verb too.
pub const shared_names = names("""
  dollar, dollars, $, cent, cents, cts, pound, pounds, £, penny, pence, franc, francs, centime,
  centimes, krone, kroner, krona, kronor, kr, rupee, rupees, Rs, paisa, paise, paisas, dirham,
  dirhams, Dhs, riyal, riyals, dinar, dinars, fils, peso, pesos, centavo, centavos
  """)

// Splits one of the lists, and adds the short ways to write "Saint" and "and".
pub fn spellings(list: Str) -> List<Text> {
  var all = Set<Text>()
  for name in names(list) {
    for saint in ["Saint ", "St ", "St. "] {
      spelled = name.replace("Saint ", saint)
      all.extend([spelled, spelled.replace(" and ", " & ")])
    }
  }

  all.keys()
}
