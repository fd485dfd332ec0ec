// Tells a misspelled number word from an ordinary one, so that it's reported with its amount.
import ./currency { Currency, names }
import ./vocabulary { scale_names, small_names, tens_names }

// Shorter words, such as "five" and "three", are one slip away from too many others.
const long_names = small_names[11..] + tens_names + names("hundred") + scale_names[..4]

const real_words =
  names("fort, forts, forte, forth, foray, thirsty, silty, nicety, mullion, bullion")

// Whether a word that isn't in the vocabulary was meant for a number, as "fourty" and "twentyfive"
// were. It's in small letters, and its first is taken to be right.
pub fn is_meant_for_number(word: Str) -> Bool {
  is_alike = long_names.any(name => name[0] == word[0] and differ_by_one_slip(word, name))
  is_run_together =
    tens_names.any(tens => word.strip_prefix(tens) is some(units) and small_names.has(units))
  (is_alike or is_run_together) and not real_words.has(word)
}

// Whether it's one slip from the plural of the currency's minor unit, as "cnts" is.
pub fn is_minor_unit(word: Str, money: Currency) -> Bool {
  money.places > 0 and differ_by_one_slip(word, money.minor_noun(is_one: false))
}

// A slip adds, drops or changes a letter, or swaps two that are side by side.
fn differ_by_one_slip(first: [u8], second: [u8]) -> Bool {
  match (first, second) {
    ([a, ..], [b, ..]) if a == b => differ_by_one_slip(first[1..], second[1..])
    ([a, b, ..], [c, d, ..]) if a == d and b == c and first[2..] == second[2..] => true
    ([], _) | (_, []) => first.size + second.size == 1
    else => first[1..] == second or first == second[1..] or first[1..] == second[1..]
  }
}

test is_meant_for_number {
  "fourty"     => true
  "ninty"      => true
  "hundered"   => true
  "thuosand"   => true
  "millon"     => true
  "billions"   => true
  "twentyfive" => true
  "forth"      => false
  "bullion"    => false
  "weighty"    => false
  "fire"       => false
  "there"      => false
  "fortnight"  => false
}
