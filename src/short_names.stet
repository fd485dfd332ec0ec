// Makes one word of a country's short name and its full stops, so that "H.K." is read as "HK" is.
import ./countries { Country }
import ./currency { Currency, names }
import ./figures
import ./tokens { Token }
import ./vocabulary { english }

// The longest initials in countries.stet are DPRK.
const max_letters = 4

const country_initials = initials_among(country_names())

// The "AU" of "AU$", and so on.
const sign_initials = initials_among(
  Currency.all.flat_map(money => names(money.signs).filter_map(sign => sign.strip_suffix("$")))
)

pub fn joined(take pieces: List<Token>) -> List<Token> {
  claim every token in result { token.kind != :blank or (old pieces).has(token) }

  for at in 0..pieces.size {
    if pieces[at].kind != :word { continue }

    rest = pieces[at..]
    (text, size) = dotted(rest) else before_sign(rest) else canada(pieces[..at], rest) else continue
    pieces[at] = Token { ..pieces[at], kind: :word, text, end: pieces[at + size - 1].end }
    for part in at + 1..at + size {
      pieces[part] = Token { ..pieces[part], kind: :mark, text: "" }
    }
  }

  pieces.retain(token => not token.text.is_empty())
  pieces
}

// Each of these returns the name that `rest` begins with, and how many tokens it takes.

// As in "H.K.", "H. K." or "S.A.$". The letters in "Option C. A$500" aren't one name.
fn dotted(rest: [Token]) -> (Text, Int)? {
  var letters = "", found: (Text, Int)? = none, are_touching = true
  for at, token in rest.first_items(max_letters) {
    if token.kind != :word or token.text.size != 1 { break }

    letters.add(token.text)
    if at > 0 {
      are_touching = are_touching and token.gap == :nothing
      name = letters.upper_ascii()
      is_in_sign = sign_initials.has(name) or (name == letters and touches_sign(rest[at + 1..]))
      if country_initials.has(name) or (are_touching and is_in_sign) { found = (letters, at + 1) }
    }

    if token.end - token.start == 1 { break }  // It has no full stop.
  }

  found
}

// As in "HK.$10". With a space after it, the full stop may end a sentence.
fn before_sign(rest: [Token]) -> (Text, Int)? {
  is_name =
    has_stop_after_word(rest) and touches_sign(rest[2..]) and country_initials.has(rest[0].text)
  if is_name { (rest[0].text, 2) } else { none }
}

// "Can." is Canada only with a capital and beside money, where it doesn't read as a verb. So the
// vocabulary can't have it, and it's replaced by the abbreviation that the vocabulary does have.
fn canada(before: [Token], rest: [Token]) -> (Text, Int)? {
  if rest[0].text is not "Can" | "CAN" { return none }

  size = if has_stop_after_word(rest) { 2 } else { 1 }
  next = rest.get(size)
  leads = next?.text.lower_ascii() is some("$" | "dollar" | "dollars" | "currency" | "funds")
  could_be_verb = size == 1
    and next?.kind == some(:word)
    and next?.text.lower_ascii() is not some("per" | "each" | "any")
  follows = before.last_where(token => not is_in_number(token)) is some(name)
    and english.meaning(name.text.lower_ascii()) is some(:currency(_))
  if leads or (follows and not could_be_verb) { (Country.canada.abbreviation, size) } else { none }
}

fn is_in_number(token: Token) -> Bool {
  word = token.text.lower_ascii()
  token.kind == :numeral
    or word == "and"
    or english.meaning(word) is some(:small(_) | :tens(_) | :scale(_))
    or figures.abbreviated_scale(word) is not none
}

// Whether the second token is a full stop that touches the first.
fn has_stop_after_word(rest: [Token]) -> Bool {
  rest is [_, stop, ..] and stop.text == "." and stop.gap == :nothing
}

fn touches_sign(after: [Token]) -> Bool {
  after is [sign, ..] and sign.text == "$" and sign.gap == :nothing
}

// A code that begins with its country's initials, as HKD does, names the country too.
fn country_names() -> List<Text> {
  var all = List<Text>()
  for money in Currency.all {
    for name in countries.qualifiers_of(money) {
      all.push(name)
      if money.code().starts_with(name) { all.push(money.code()) }
    }
  }

  for others in countries.namesakes {
    for name in names(others.adjectives) + names(others.places) { all.push(name) }
  }

  all
}

fn initials_among(all: [Text]) -> Set<Text> {
  Set.of(all.filter(name => name.size > 1 and name.bytes.all(byte => byte is 'A'..='Z')))
}
