// Notices the cents after a sum in words, however they're put. The sum is then read with them or
// refused, and never read without them.
import ./currency { Currencies, names }
import ./endings { count_end, overlap, stops_at }
import ./lone_words { is_cardinal }
import ./misspellings
import ./numerals
import ./phrases
import ./terms { Term }
import ./words { named_currencies }

// These may mean something else, so the vocabulary doesn't have them.
const other_names = names("""
  c, ct, p, ps, sen, ore, fil, jiao, pennies, eurocent, eurocents, halalah, halalahs
  """)

// As in "Only, and".
const max_joint_terms = 3

// `terms` begins with a sum in words, which takes `size` of them. If cents follow, returns where
// those end.
pub fn end(terms: [Term], size: Int) -> Int? {
  named = try named_currencies(terms[..size])
  from = size + (try terms[size..].first_items(max_joint_terms + 1).find_where(is_after_joint))
  if phrases.starts_afresh(terms, from) { return none }

  if fraction_end(terms, from) is some(last) { return last }
  last = try (named_end(terms, from, named) else unnamed_end(terms, from))

  // The cents in "ten dollars plus fifty cents per ton" are another sum.
  is_plainly_cents =
    terms[from - 1].text == "and" and terms[from..last].any(term => is_name(term, named))
  if is_plainly_cents or stops_at(terms, last) { last } else { none }
}

// A dash that begins a line is a bullet.
fn is_after_joint(term: Term) -> Bool {
  term.text is not "and" | "," | "with" | "plus" | "only"
    and (term.text is not "-" | "—" or term.gap.starts_line())
}

// As in "50/100" or "50 / 100", but not "5/100 of the value".
fn fraction_end(terms: [Term], from: Int) -> Int? {
  size = match terms[from..] {
    [first, ..] if numerals.is_cents(first.text) => 1
    [_, slash, parts, ..] if slash.text == "/" and parts.text == "100" => 3
    else => return none
  }

  is_share =
    terms.get(from + size) is some(next) and (next.text == "of" or next.meaning is :rate(_))
  if is_share { none } else { from + size }
}

// As in "50c", "Fifty Cnts" or "Cents: Fifty".
fn named_end(terms: [Term], from: Int, named: Currencies) -> Int? {
  (first, follows_and) = (terms[from], terms[from - 1].text == "and")
  if not is_name(first, named) {
    at = try count_end(terms, from)
    name = try terms.get(at)

    // A form's next line may begin "10 CT" or "2 P&I".
    begins_item = first.gap.starts_line() and not follows_and and name.gap != :nothing
    return if is_name(name, named) and not begins_item { at + 1 } else { none }
  }

  // The sum has taken the number of "Euros Ten Fifty Cnts" already. "Euros Ten C & F" has no cents.
  if first.text.size == 1 { return none }
  has_mark = terms.get(from + 1)?.text is some("." | ":" | "-")
  is_joined = follows_and or (is_cardinal(terms[from - 1]) and not first.begins_field())
  count_end(terms, from + if has_mark { 2 } else { 1 }) else if is_joined { from + 1 } else { none }
}

// As in "and 50", "Ten Dollars, Fifty Only", "and Kobo Fifty" or "Ten Dollars Point Fifty".
fn unnamed_end(terms: [Term], from: Int) -> Int? {
  (first, follows_and) = (terms[from], terms[from - 1].text == "and")
  if first.meaning == :word and (follows_and or first.text == "point") {
    return lone_words.number_end(terms, from + 1)
  }

  last = try count_end(terms, from)
  has_only = terms.get(last)?.text == "only" and not first.gap.starts_line()
  is_digits = first.meaning == :numeral and first.text.size <= 2
  if has_only or (follows_and and is_digits) { last } else { none }
}

// A short name is one slip from too many other words, as "fen" is from "fee".
fn is_name(term: Term, named: Currencies) -> Bool {
  if term.meaning is :minor(others) { return overlap(named, others) }

  other_names.has(term.text)
    or named.any(
      money => money.places > 0 and {
        name = money.minor_noun(is_one: false)
        name.size >= "cents".size
          and term.text.starts_with(name.first_bytes(1))
          and misspellings.differ_by_one_slip(term.text, name)
      }
    )
}
