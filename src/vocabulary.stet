// The words and phrases that matter in an amount, and what each means.
import unicode
import ./amount { Rate }
import ./countries { Country, Namesakes }
import ./currency { Currencies, Currency, names }
import ./tokens { Token }

pub type Meaning =
  | small(u64)    // zero to nineteen
  | tens(u64)     // twenty to ninety
  | scale(Size)   // hundred, thousand and so on, as a power of ten
  | ordinal(u64)  // the denominator of a fraction, such as half or fifths
  | misspelled    // a number word with a slip in it, which has no value
  | numeral
  | currency(Currencies)
  | minor(Currencies)    // cents, pence and so on
  | country(Currencies)  // Canadian, US and so on
  | rate(Rate)
  | measure(Text)  // days, tonnes and so on, in the singular
  | reference      // clause, schedule and so on
  | blank          // for words, since a blank for a figure is a mark
  | open
  | close
  | word
  | mark
  | set_aside  // it has a job already, and so is no part of a lone amount
  | other_sum  // the same, in money or a rate that's paired or in doubt

pub const small_names = names("""
  zero, one, two, three, four, five, six, seven, eight, nine, ten, eleven, twelve, thirteen,
  fourteen, fifteen, sixteen, seventeen, eighteen, nineteen
  """)

// From twenty up.
pub const tens_names = names("twenty, thirty, forty, fifty, sixty, seventy, eighty, ninety")

// Each is a thousand times the one before.
pub const scale_names = names("""
  thousand, million, billion, trillion, quadrillion, quintillion, sextillion, septillion, octillion,
  nonillion, decillion
  """)

// From first up.
pub const small_ordinals = names("""
  first, second, third, fourth, fifth, sixth, seventh, eighth, ninth, tenth, eleventh, twelfth,
  thirteenth, fourteenth, fifteenth, sixteenth, seventeenth, eighteenth, nineteenth
  """)

// From twentieth up.
pub const tens_ordinals =
  names("twentieth, thirtieth, fortieth, fiftieth, sixtieth, seventieth, eightieth, ninetieth")

const other_ordinals: List<(Text, u64)> = [
  ("quarter", 4),
  ("hundredth", 100),
  ("thousandth", 1000),
  ("millionth", 1_000_000),
]

const other_meanings: List<(Text, Meaning)> = [
  ("nil, nought", :small(0)),
  ("hundred", :scale(2)),
  ("lakh, lakhs, lac, lacs", :scale(5)),
  ("millions", :scale(6)),
  ("crore, crores", :scale(7)),
  ("half, halves", :ordinal(2)),
  ("%, percent, per cent, per centum, pct, percentage point, percentage points", :rate(:per_cent)),
  ("‰, permille, per mille, per mil, per mill", :rate(:per_mille)),
  ("basis point, basis points, bp, bps", :rate(:basis_points)),
  ("mt, metric ton, metric tons, metric tonne, metric tonnes", :measure("tonne")),
  ("kg, kgs", :measure("kilogram")),
  ("foot, feet", :measure("foot")),
  ("appendices, annexes", :reference),
  ("(, [", :open),
  ("), ]", :close),
]

const measures = names(
  "minute, hour, day, week, month, year, ton, tonne, kilogram, metre, meter, mile, knot, package"
)

const measure_qualifiers =
  names("calendar, business, working, banking, consecutive, clear, running, nautical")

const references = names("""
  clause, subclause, section, subsection, paragraph, subparagraph, para, article, schedule, part,
  item, annex, appendix, chapter, rule, endorsement, exhibit, condition, exclusion, note, page
  """)

const money_words = names("currency, funds")

pub type Vocabulary {
  meanings: Map<Text, Meaning> = Map(),
  openings: Set<Text> = Set(),  // the starts of phrases, up to each token but the last
  words: Set<Text> = Set(),
  foreign: Set<Text> = Set(),   // the phrases that name money of no known currency by its country
  national: Set<Text> = Set(),  // the minor units' phrases that have a known country in them
}
  // No word or phrase is ever taken as a blank, and so none is ever replaced.
  claim every _, meaning in @meanings { meaning is not :blank }

pub const english = build()

pub fn Vocabulary.meaning(self, phrase: Str) -> read Meaning? { @meanings.get(phrase) }

pub fn Vocabulary.has_word(self, word: Str) -> Bool { @words.has(word) }

pub fn Vocabulary.is_opening(self, phrase: Str) -> Bool { @openings.has(phrase) }

pub fn Vocabulary.is_foreign(self, phrase: Str) -> Bool { @foreign.has(phrase) }

// Whether a phrase for a minor unit has a country in it, as "Mexican centavos" has.
pub fn Vocabulary.has_country(self, phrase: Str) -> Bool {
  @national.has(phrase) or @is_foreign(phrase)
}

// Adds a token to a phrase, in the form that's looked up. "A$" is a currency, but "a $" isn't.
pub fn extend_phrase(edit phrase: Text, token: Token) {
  if not phrase.is_empty() and not (token.text == "$" and token.gap == :nothing) {
    phrase.push(' ')
  }

  phrase.add(unicode.lower(token.text))
}

fn phrase_of(name: Str) -> Text {
  var phrase = ""
  for token in tokens.split(name) { extend_phrase(edit phrase, token) }
  phrase
}

fn build() -> Vocabulary {
  var vocabulary = Vocabulary {}
  vocabulary.add_numbers()
  for currency in Currency.all { vocabulary.add_currency(currency) }
  vocabulary.add_countries()

  for (list, meaning) in other_meanings {
    for name in names(list) { vocabulary.add(name, meaning) }
  }

  for name in references {
    for number in ["", " no", " no.", " nos", " nos.", " number", " numbers"] {
      vocabulary.add("{name}{number}", :reference)
      vocabulary.add("{name}s{number}", :reference)
    }
  }

  for name in measures {
    vocabulary.add_with_plural(name, :measure(name))
    for qualifier in measure_qualifiers {
      vocabulary.add_with_plural("{qualifier} {name}", :measure(name))
    }
  }

  vocabulary
}

fn Vocabulary.add_numbers(edit self) {
  for at, name in small_names { @add(name, :small(u64(at))) }
  for at, name in tens_names { @add(name, :tens(u64(20 + 10 * at))) }
  for at, name in scale_names { @add(name, :scale(3 + 3 * at)) }
  for at, name in small_ordinals { @add_with_plural(name, :ordinal(u64(1 + at))) }
  for at, name in tens_ordinals { @add_with_plural(name, :ordinal(u64(20 + 10 * at))) }
  for (name, value) in other_ordinals { @add_with_plural(name, :ordinal(value)) }
}

fn Vocabulary.add_currency(edit self, currency: Currency) {
  meaning = Meaning.currency([currency])
  @add(currency.name, meaning)
  for name in names(currency.minor) { @add(name, :minor([currency])) }
  for name in names(currency.nouns) + names(currency.signs) { @add(name, meaning) }

  for country in countries.qualifiers_of(currency) {
    @add(country, :country([currency]))
    for word in money_words { @add("{country} {word}", meaning) }
    for name in names(currency.minor) {
      @add("{country} {name}", :minor([currency]))
      @national.add(phrase_of("{country} {name}"))
    }

    for noun in names(currency.nouns) {
      for phrase in ["{country} {noun}", "{noun} {country}", "{noun} of the {country}"] {
        @add(phrase, meaning)
      }

      for word in money_words { @add("{noun} {country} {word}", meaning) }
    }

    for sign in names(currency.signs) {
      @add("{country}{sign}", meaning)
      @add("{country} {sign}", meaning)
    }
  }
}

// The known currencies have to be there already, since a phrase that's one of theirs isn't foreign.
fn Vocabulary.add_countries(edit self) {
  for country in Country.all {
    if country.plain_name == :shared { @add_other_names(country) }
  }

  for adjective in Country.all.flat_map(country => names(country.adjective)) {
    @add_adjective(adjective)
  }

  for namesakes in countries.namesakes { @add_namesakes(namesakes) }
}

// An adjective that isn't a qualifier, such as "Singaporean", counts just as another name does.
fn Vocabulary.add_other_names(edit self, country: Country) {
  is_qualifier = names(country.qualifiers).has(country.adjective)
  for list in [country.other_names, if is_qualifier { "" } else { country.adjective }] {
    for phrase in with_places(country.money.nouns, list) {
      @add(phrase, :currency([country.money]))
    }
  }
}

fn Vocabulary.add_namesakes(edit self, namesakes: Namesakes) {
  for noun in names(namesakes.nouns) {
    meaning = copy @meanings[noun]
    for phrase in with_places(noun, namesakes.places) { @add_foreign(phrase, meaning) }
    for adjective in countries.spellings(namesakes.adjectives) {
      @add_foreign("{adjective} {noun}", meaning)
      @add_foreign("{noun} {adjective}", meaning)
      for word in money_words { @add_foreign("{adjective} {word}", meaning) }
    }
  }

  for adjective in countries.spellings(namesakes.adjectives) { @add_adjective(adjective) }
}

fn Vocabulary.add_adjective(edit self, adjective: Str) {
  @add_foreign(adjective, :word)
  @add_foreign("{adjective}$", copy @meanings["$"])
  for name in countries.shared_names {
    @add_foreign("{adjective} {name}", copy @meanings[name.lower_ascii()])
  }
}

fn with_places(nouns: Str, places: Str) -> List<Text> {
  var phrases = List<Text>()
  for place in countries.spellings(places) {
    for noun in names(nouns) {
      phrases.push("{place} {noun}")
      for link in [" of", " in lawful money of", ", in lawful money of"] {
        phrases.extend(["{noun}{link} {place}", "{noun}{link} the {place}"])
      }
    }
  }

  phrases
}

// It means what it would without its country, so that its pair is found in the same way.
fn Vocabulary.add_foreign(edit self, name: Str, meaning: Meaning) {
  phrase = phrase_of(name)
  if @meanings.has(phrase) { return }

  @add(name, meaning)
  @foreign.add(phrase)
}

fn Vocabulary.add_with_plural(edit self, name: Str, meaning: Meaning) {
  @add(name, meaning)
  @add("{name}s", meaning)
}

// A name that several currencies share comes to mean any of them.
fn Vocabulary.add(edit self, name: Str, meaning: Meaning) {
  require meaning is not :blank

  var phrase = ""
  for token in tokens.split(name) {
    if not phrase.is_empty() { @openings.add(phrase) }
    @words.add(token.text.lower_ascii())
    extend_phrase(edit phrase, token)
  }

  @meanings[phrase] = match (copy @meanings.get(phrase), meaning) {
    (none, _) => meaning
    (some(:currency(known)), :currency(added)) => :currency(Set.of(known + added).keys())
    (some(:minor(known)), :minor(added)) => :minor(Set.of(known + added).keys())
    else => panic("a phrase has one meaning")
  }
}
