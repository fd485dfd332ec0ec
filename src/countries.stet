// The countries that share a currency's name. Each list is split by `currency.names`.
import ./currency { Currency, names }
import ./terms { Term }
import ./tokens { Token }

// Countries whose money is or was called by `nouns`, and isn't a currency that the command knows.
pub data Namesakes { nouns: Text, adjectives: Text, places: Text }

pub const namesakes: List<Namesakes> = [
  Namesakes {
    nouns: "dollar, dollars",
    adjectives: """
      Anguillan, Antiguan, Bahamian, Bajan, Barbadian, Belizean, Bermudan, Bermudian, Bruneian,
      Caribbean, Caymanian, Dominican, East Caribbean, Eastern Caribbean, EC, Fijian, Grenadian,
      Guyanese, Jamaican, Kittitian, Liberian, Malaysian, Namibian, New Taiwanese, NT, Rhodesian,
      Saint Lucian, Surinamese, Taiwanese, Trinidadian, TT, Tuvaluan, Vincentian, West Indian, Zim,
      Zimbabwean
      """,
    places: """
      Anguilla, Antigua, Antigua and Barbuda, Bahamas, Barbados, Belize, Bermuda, Brunei,
      Brunei Darussalam, Cayman, Cayman Island, Cayman Islands, Cook Islands, Dominica, Fiji,
      Grenada, Guyana, Jamaica, Kiribati, Liberia, Malaysia, Montserrat, Namibia, New Taiwan,
      Saint Kitts, Saint Kitts and Nevis, Saint Lucia, Saint Vincent,
      Saint Vincent and the Grenadines, Solomon Island, Solomon Islands, Surinam, Suriname, Taiwan,
      Trinidad, Trinidad and Tobago, Tuvalu, Zimbabwe
      """,
  },
  Namesakes {
    nouns: "pound, pounds",
    adjectives: """
      Cypriot, Egyptian, Gibraltarian, Irish, Israeli, Lebanese, Maltese, Manx, Saint Helenian,
      South Sudanese, Sudanese, Syrian, Turkish
      """,
    places: """
      Cyprus, Egypt, Falkland, Falkland Island, Falkland Islands, Falklands, Gibraltar, Guernsey,
      Isle of Man, Jersey, Lebanon, Saint Helena, South Sudan, Sudan, Syria
      """,
  },
  Namesakes {
    nouns: "franc, francs",
    adjectives: """
      Belgian, Beninese, Burkinabe, Burkinabé, Burundian, Cameroonian, Central African,
      Central African CFA, CFA, CFP, Chadian, Comoran, Comorian, Congolese, Djiboutian,
      Equatorial Guinean, French, French Polynesian, Gabonese, Guinean, Ivorian, Luxembourgish,
      Malagasy, Malian, Monegasque, New Caledonian, Nigerien, Rwandan, Rwandese, Senegalese,
      Togolese, West African, West African CFA
      """,
    places: """
      Belgium, Benin, Burkina Faso, Burundi, Cameroon, Central African Republic, Chad, Comoro,
      Comoros, Congo, Cote d'Ivoire, Côte d'Ivoire, Djibouti, Equatorial Guinea, France,
      French Polynesia, Gabon, Guinea, Guinea-Bissau, Ivory Coast, Luxembourg, Madagascar, Mali,
      Monaco, New Caledonia, Niger, Rwanda, Senegal, Togo, Wallis and Futuna
      """,
  },
  Namesakes {
    nouns: "krone, kroner, krona, kronor",
    adjectives: "Czech, Estonian, Faroese, Icelandic, Slovak",
    places: "Czech Republic, Czechia, Faroe Islands, Faroes, Iceland",
  },
  Namesakes { nouns: "yuan", adjectives: "New Taiwanese, Taiwanese", places: "New Taiwan, Taiwan" },
  Namesakes { nouns: "won", adjectives: "North Korean", places: "DPRK, North Korea" },
  Namesakes {
    nouns: "rupee, rupees",
    adjectives: """
      Indonesian, Lankan, Maldivian, Mauritian, Nepalese, Nepali, Pak, Pakistani, Seychellois,
      Sri Lankan
      """,
    places: "Ceylon, Indonesia, Maldives, Mauritius, Nepal, Pakistan, Seychelles, Sri Lanka",
  },
  Namesakes { nouns: "dirham, dirhams", adjectives: "Moroccan", places: "Morocco" },
  Namesakes {
    nouns: "riyal, riyals",
    adjectives: "Iranian, Omani, Qatari, Yemeni",
    places: "Iran, Oman, Qatar, Yemen",
  },
  Namesakes {
    nouns: "dinar, dinars",
    adjectives: """
      Algerian, Iraqi, Jordanian, Libyan, Macedonian, North Macedonian, Serbian, Tunisian, Yugoslav
      """,
    places: "Algeria, Iraq, Jordan, Libya, Macedonia, North Macedonia, Serbia, Tunisia",
  },
  Namesakes {
    nouns: "peso, pesos",
    adjectives: """
      Argentine, Argentinean, Argentinian, Bolivian, Chilean, Colombian, Cuban, Dominican, Filipino,
      Philippine, Uruguayan
      """,
    places: "Argentina, Bolivia, Chile, Colombia, Cuba, Dominican Republic, Philippines, Uruguay",
  },
]

// The adjectives of the countries whose currencies are known.
pub const known_adjectives = names("""
  American, Australian, Bahraini, Brazilian, British, Canadian, Chinese, Danish, Emirati, Indian,
  Japanese, Korean, Kuwaiti, Mexican, Norwegian, Saudi, Singaporean, South African, Swedish, Swiss
  """)

// After any country's adjective, each of these is that country's own money. "Won" is left out,
// since it's a verb too.
pub const shared_names = names("""
  dollar, dollars, $, cent, cents, cts, pound, pounds, £, penny, pence, franc, francs, centime,
  centimes, krone, kroner, krona, kronor, kr, rupee, rupees, Rs, paisa, paise, paisas, dirham,
  dirhams, Dhs, riyal, riyals, dinar, dinars, fils, peso, pesos, centavo, centavos
  """)

// What else tells apart the known currencies that share a name, as in "Canada dollars".
pub const known_places: List<(Currency, Text)> = [
  (:usd, "America, United States, United States of America"),
  (:cad, "Canada"),
  (:aud, "Australia"),
  (:nzd, "New Zealand"),
  (:sgd, "Singapore, Singaporean"),
  (:hkd, "Hong Kong, Hongkong"),
  (:nok, "Norway"),
  (:dkk, "Denmark"),
  (:kwd, "Kuwait"),
  (:bhd, "Bahrain"),
]

// The known currencies whose plain name is as likely to mean an unknown one. With each is what may
// end its country's name, as in "Saudi Arabian riyals" or "pesos of Mexico".
const doubtful_names: List<(Currency, Text)> = [
  (:chf, "switzerland"),
  (:sek, "sweden"),
  (:inr, "india"),
  (:aed, "emirates, dubai"),
  (:sar, "arabia, arabian, ksa"),
  (:mxn, "mexico"),
]

const links = names("of, the, in, lawful, money, kingdom, saudi, united, arab")

// Whether it's such a name as "pesos", with no country on either side of it.
pub fn lacks_country(before: [Term], name: Term, after: [Token]) -> Bool {
  :currency([money]) = name.meaning else return false
  (_, places) = doubtful_names.first_where(((doubtful, _)) => doubtful == money) else return false
  if not names(money.nouns).has(name.text) { return false }

  later = after.first_where(token => not links.has(token.text.lower_ascii()))?.text.lower_ascii()
  not names(places).any(place => before.last()?.text == place or later == place)
}

// Splits one of the lists, and adds the short ways to write "Saint" and "and".
pub fn spellings(list: Str) -> List<Text> {
  var all = Set<Text>()
  for name in names(list) {
    for saint in ["Saint ", "St ", "St. "] {
      spelled = name.replace("Saint ", saint)
      all.extend([spelled, spelled.replace(" and ", " & ")])
    }
  }

  all.keys()
}
