// Money that's named as one country's never agrees with another's.
import ./filling
import ./helpers { readings, verdicts, worded }
import ./pair { Verdict }
import ./pairing
import ./strict

// These are written out again, so that a slip in the table of countries isn't in the test too.
// `code` is that of a known currency with the same name.
table Money   | noun: Str | code: Str | adjective: Str   | place: Str {
  jamaica     | "Dollars" | "USD"     | "Jamaican"       | "Jamaica"
  taiwan      | "Dollars" | "HKD"     | "New Taiwanese"  | "New Taiwan"
  trinidad    | "Dollars" | "CAD"     | "Trinidadian"    | "Trinidad & Tobago"
  lucia       | "Dollars" | "USD"     | "East Caribbean" | "St. Lucia"
  egypt       | "Pounds"  | "GBP"     | "Egyptian"       | "Egypt"
  sudan       | "Pounds"  | "GBP"     | "South Sudanese" | "South Sudan"
  congo       | "Francs"  | "CHF"     | "Congolese"      | "Congo"
  ivory_coast | "Francs"  | "CHF"     | "CFA"            | "Côte d’Ivoire"
  france      | "Francs"  | "CHF"     | "French"         | "France"
  iceland     | "Kronor"  | "SEK"     | "Icelandic"      | "Iceland"
  faroes      | "Kroner"  | "NOK"     | "Faroese"        | "Faroe Islands"
  north_korea | "Won"     | "KRW"     | "North Korean"   | "North Korea"
  pakistan    | "Rupees"  | "INR"     | "Pakistani"      | "Pakistan"
  sri_lanka   | "Rupees"  | "INR"     | "Sri Lankan"     | "Sri Lanka"
  morocco     | "Dirhams" | "AED"     | "Moroccan"       | "Morocco"
  qatar       | "Riyals"  | "SAR"     | "Qatari"         | "Qatar"
  jordan      | "Dinars"  | "KWD"     | "Jordanian"      | "Jordan"
  philippines | "Pesos"   | "MXN"     | "Philippine"     | "Philippines"
  chile       | "Pesos"   | "MXN"     | "Chilean"        | "Chile"
}

const shapes: List<Text> = [
  "<money> <words> (<code> <figure>)",
  "<money>: <words> Only (<code> <figure>)",
  "<money> <words> (<figure>)",
  "<words> <money> (<code> <figure>)",
  "<words> <money> (<figure>)",
  "<words> <money> any one vessel (<code> <figure>)",
  "<words> (<code> <figure>) <money>",
  "<code> <figure> (<money> <words>)",
  "<code> <figure> (say <words> <money> only)",
  "<code> <figure> any one vessel (<money> <words> Only)",
  "<figure> (<money> <words>)",
]

fn sentence(shape: Str, name: Str, code: Str, number: Str = "Ten Thousand") -> Text {
  "We pay {worded(shape, number, "10,000").replace("<money>", name).replace("<code>", code)}."
}

type Naming = adjective | place | adjective_after | of_place

fn Money.called(self, naming: Naming) -> Text {
  match naming {
    :adjective => "{@adjective} {@noun}"
    :place => "{@place} {@noun}"
    :adjective_after => "{@noun} {@adjective}"
    :of_place => "{@noun} of {@place}"
  }
}

type Style = plain | capitals | wrapped | bold

fn styled(name: Str, style: Style) -> Text {
  match style {
    :plain => name
    :capitals => name.upper_ascii()
    :wrapped => name.replace(" ", "\n")
    :bold => "**{name.replace(" ", "** **")}**"
  }
}

test "an unknown country's money is quoted whole, can't be read and isn't filled" (
  money: Money,
  naming: Naming,
  style: Style,
) {
  name = styled(money.called(naming), style)
  for shape in shapes {
    wording = sentence(shape, name, money.code)
    expect (wording, verdicts(wording)) == (wording, [:unreadable])

    words = pairing.find(wording).pairs[0].words
    span = words.unit else words.span
    expect (wording, wording[span.start..span.end].contains(name.trim_chars("*")))
      == (wording, true)

    draft = sentence(shape, name, money.code, "[words]")
    expect filling.fill(draft) == draft
  }
}

test "a figure in an unknown country's money can't be read either" {
  wording = each(
    "ten US dollars (Jamaican $10)",
    "ten US dollars (10 Jamaican dollars)",
    "ten US dollars ($10 Jamaican)",
    "ten US dollars ($10 in Jamaican currency)",
    "Jamaican $1m (one million US dollars)",
    "Pakistani Rs. 10 (ten Indian rupees)",
    "Egyptian £10 (ten pounds sterling)",
  )
  expect verdicts(wording) == [:unreadable]
}

test "no other way of naming a country lets its money agree with another's" {
  wording = each(
    "Jamaican cents fifty (USD 0.50)",
    "Sri Lankan Rupees Ten and Fifty Cents (USD 0.50)",
    "ten dollars in Jamaican currency (USD 10)",
    "ten dollars of the Bahamas (USD 10)",
    "Jamaican Dollars (USD 10)",
    "Egyptian Pounds Sterling Ten (GBP 10)",
    "Egyptian Dollars Ten (USD 10)",
    "Canadian Pounds Ten (GBP 10)",
    "Swedish Kroner Ten (NOK 10)",
    "USD 10 (Dollars Ten Jamaican)",
    "USD 10 (Dollars Ten Canadian)",
  )
  expect verdicts(wording) == [:unreadable]
}

test "a known country's money agrees with its own figures alone, however the country is named" {
  (name, own, other) = each(
    ("Canada Dollars", "CAD", "USD"),
    ("Australia Dollars", "AUD", "NZD"),
    ("Singaporean Dollars", "SGD", "USD"),
    ("United States of America Dollars", "USD", "CAD"),
    ("Norway Kroner", "NOK", "DKK"),
    ("Denmark Kroner", "DKK", "NOK"),
    ("Kuwait Dinars", "KWD", "BHD"),
    ("Dinars of Bahrain", "BHD", "KWD"),
  )
  for shape in shapes.filter(shape => shape.contains("<code>")) {
    expect verdicts(sentence(shape, name, own)) == [:agrees]
    expect verdicts(sentence(shape, name, other)) == [:disagrees(:currency)]
  }
}

test "a word or a country that doesn't name the money changes nothing" {
  wording = each(
    "Total Dollars Ten (USD 10)",
    "pay us Rupees Ten (INR 10)",
    "Saudi Arabian Riyals Ten (SAR 10)",
    "United Arab Emirates Dirhams Ten (AED 10)",
    "South Korean Won Ten (KRW 10)",
    "shipped to Jamaica US Dollars Ten (USD 10)",
    "shipped to Jamaica, Dollars Ten (USD 10)",
    "shipped to Jamaica $10 (ten US dollars)",
    "shipped to Egypt Dollars Ten (USD 10)",
    "shipped to France Euros Ten (EUR 10)",
    "ten dollars any one Liberian vessel (USD 10)",
    "ten dollars per day in Jamaica (USD 10)",
    "ten dollars (USD 10 Egyptian stamp duty)",
    "fifty per cent (50% Canadian)",
    "payable in Jamaican dollars thirty (30) days later",
  )
  expect verdicts(wording) == [:agrees]
}

test "a figure that's marked Can. is Canadian dollars" {
  expect verdicts("ten thousand US dollars ($10,000 Can.)") == [:disagrees(:currency)]
}

// Each name in the tables that's a country's initials, with its money and the code of that money or
// of a namesake.
fn initialed() -> List<(Text, Text, Text)> {
  var all = List<(Text, Text, Text)>()
  for money in currency.Currency.all {
    signs = currency.names(money.signs).filter_map(sign => sign.strip_suffix("$"))
    for name in qualifiers_of(money) + signs {
      all.push((name, money.noun(is_one: false), money.code()))
    }
  }

  for others in namesakes {
    noun = currency.names(others.nouns)[0]
    code = currency.Currency.all.first_where(money => money.noun(is_one: true) == noun)?.code()
    for name in currency.names(others.adjectives) + currency.names(others.places) {
      all.push((name, noun, code else panic("it has a namesake")))
    }
  }

  all.filter(((name, _, _)) => name.size > 1 and name.bytes.all(byte => byte is 'A'..='Z'))
}

// What's made of each amount in the wording, whether it's paired or alone.
fn all_readings(wording: Str) -> List<Text> {
  found = strict.find(wording)
  paired = found.pairs.flat_map(pair => [pair.words, pair.figure])
  readings(paired + found.lone_words + found.lone_figures)
}

const country_shapes: List<Text> = [
  "<country> <money> Ten (<code> 10)",
  "ten <country> <money> (<code> 10)",
  "ten <money> <country> (<code> 10)",
  "ten <money> in <country> currency (<code> 10)",
  "<code> 10 (<country> <money> Ten)",
  "<code> 10, say <country> <money> Ten Only",
  "<country>$10 (ten dollars)",
  "<country> $10 (ten dollars)",
  "ten dollars (<country>$10)",
  "ten dollars ($10 <country>)",
  "ten <money> (10 <country> <money>)",
]

test "any country's initials are read the same with full stops as without" {
  for (name, noun, code) in initialed() {
    dotted = name.chars.map(letter => "{letter}.").join("")
    for shape in country_shapes {
      wording = "We pay {shape.replace("<money>", noun).replace("<code>", code)}"
      expect (dotted, shape, all_readings(wording.replace("<country>", dotted)))
        == (dotted, shape, all_readings(wording.replace("<country>", name)))
    }
  }
}

test "dollars agree with their own country's figure alone, however briefly it's named" {
  (country, own) = each(
    ("H. K.", "HKD"),
    ("N.Z", "NZD"),
    ("Can.", "CAD"),
    ("CAN", "CAD"),
    ("Cdn.", "CAD"),
    ("Aust.", "AUD"),
  )
  for code in [own, "USD"] {
    expected: Verdict = if code == own { :agrees } else { :disagrees(:currency) }
    for shape in [
      "<country> Dollars Ten (<code> 10)",
      "ten <country> dollars (<code> 10)",
      "ten dollars <country> (<code> 10)",
      "<country> $10 (<code> Ten)",
      "<country>$10 (<code> Ten)",
      "<code> Ten ($10 <country>)",
    ] {
      wording = "We pay {shape.replace("<country>", country).replace("<code>", code)}."
      expect (wording, verdicts(wording)) == (wording, [expected])
    }
  }
}

test "nor does money pass as another country's in these ways" {
  wording = each(
    "HK.$10 (ten US dollars)",
    "H.K.D. Ten (USD 10)",
    "ten US dollars ($10 Can each loss)",
    "ten US dollars ($10 in Can. funds)",
    "ten million US dollars ($10m Can.)",
    "ten dollars in lawful money of Canada (USD 10)",
    "USD 10 (ten dollars, in lawful money of Canada)",
    "ten pounds in lawful money of Egypt (GBP 10)",
  )
  expect verdicts(wording) is [:disagrees(:currency) | :unreadable]
}

test "a word or a label isn't taken for a country" {
  wording = each(
    "ten US dollars ($10 can be deducted)",
    "TEN US DOLLARS ($10 CAN BE DEDUCTED)",
    "as soon as we can. $10 (ten US dollars)",
    "ten US dollars per Can ($10)",
    "shipped to NZ. $10 (ten US dollars)",
    "Option C A$10 (ten Australian dollars)",
    "Option C. A$10 (ten Australian dollars)",
  )
  expect verdicts(wording) == [:agrees]
}

test "a country's initials in a qualifier don't hide a pair, unless they could name its money" {
  country = each("N.Z.", "NZ")
  expect verdicts("ten dollars {each("any one", "per day in a")} {country} port ($12)")
    == [:disagrees(:value)]
  expect verdicts("ten dollars in {country} money (USD 10)") == []
}

// Each name that another country's money has too. The owner takes the others for one country's.
fn shared_nouns() -> List<Str> {
  namesakes
    .flat_map(others => currency.names(others.nouns))
    .filter(noun => noun is not "pound" | "pounds" | "yuan" | "won")
}

test "fill never chooses a country for a name that several share" {
  for noun in shared_nouns() {
    for words in ["ten {noun}", "{noun.upper_ascii()} TEN ONLY", "ten {noun} any one vessel"] {
      filled = filling.fill("{words} ([figure]) in Manila")
      figure = if noun.starts_with("dollar") { "$10.00" } else { "[figure]" }
      expect filled == "{words} ({figure}) in Manila"
    }

    // The words are just "ten" and a name.
    words = filling.fill("[words] (10 {noun})").cut('(').0
    expect (noun, words.words().count()) == (noun, 2)
  }
}

test "a shared name is filled once its country is named" {
  (words, figure) = each(
    ("ten Mexican pesos", "MXN 10.00"),
    ("ten pesos of Mexico", "MXN 10.00"),
    ("ten pesos in Mexican currency", "MXN 10.00"),
    ("ten pesos and five Mexican centavos", "MXN 10.05"),
    ("ten francs Swiss", "CHF 10.00"),
    ("CHF Ten Francs", "CHF 10.00"),
    ("India Rupees Ten", "INR 10.00"),
    ("Rs. Ten", "INR 10.00"),
    ("Saudi Arabian Riyals Ten", "SAR 10.00"),
    ("United Arab Emirates Dirhams Ten", "AED 10.00"),
    ("ten dirhams of the United Arab Emirates", "AED 10.00"),
    ("ten kronor SEK", "SEK 10.00"),
    ("ten pounds", "GBP 10.00"),
  )
  expect filling.fill("{words} ([figure])") == "{words} ({figure})"
}
