// Finds the blanks that are marked for a figure, and the words that each is for.
import ./adjacent
import ./brackets { Bracket }
import ./glyphs
import ./joints
import ./labels { Candidate }
import ./numbers { without_last }
import ./pair { Pair, Side, Span, side_of }
import ./phrases { Context, Phrase }
import ./terms { Term, begins_money }

// Pairs "ten euros ([figure])" wherever a figure of the words' own kind would pair. There's a
// candidate if that figure is a plain number, which could be a clause's.
pub fn pair_at(wording: Str, terms: [Term], bracket: Bracket) -> (Pair, Candidate?)? {
  claim if result is some((pair, _)) { pair.words_blank is none and pair.is_faithful(wording) }

  if not bracket.holds_figure_marker(terms) { return none }

  (words, candidate) = if qualified_words(terms, bracket) is some(side) {
    (side, none)
  } else {
    try adjacent_words(terms, bracket)
  }

  figure = Side { span: try marker_at(wording, terms[bracket.open + 1].start), stated: none }
  (Pair { words, figure, has_figure_blank: true }, candidate)
}

// As in "ten dollars any one package ([figure])". In "ten dollars any one ([figure]) package", the
// blank is for the count.
fn qualified_words(terms: [Term], bracket: Bracket) -> Side? {
  end = try joints.start_before(terms, bracket.open)
  if terms[bracket.open - 1].is_number_word() { return none }

  phrase = with_any_slip(terms, try phrases.ending_at(terms, end))
  own = terms[phrase.first..end]
  is_sum = own.any(term => term.is_unit()) and phrases.could_repeat(own, own)
  if is_sum { side_of(own, phrase.stated) } else { none }
}

// As in "ten euros ([figure])", "ten ([figure]) per cent" or "ten days ([figure])".
fn adjacent_words(terms: [Term], bracket: Bracket) -> (Side, Candidate?)? {
  place = try adjacent.place(terms, bracket, is_plain: true)
  (end, unit) = (place.end, place.unit)
  has_measure_before = terms[end].meaning is :measure(_)

  // The figure after "ten dollars for any one package" isn't meant to be 1.
  if has_measure_before and terms[end - 1].text == "one" and terms.get(end - 2)?.text == "any" {
    return none
  }

  next = terms.get(if has_measure_before { end } else { bracket.end + 1 })
  longest = try phrases.ending_at(terms, end, Context { unit })
  is_count = terms[end - 1].is_number_word()
    and terms[longest.first..end].any(term => term.is_unit())
    and (unit is not none or is_for_count(terms, longest.first, next))
  phrase = if is_count {
    try phrases.ending_at(terms, end, Context { unit, is_count })
  } else {
    with_any_slip(terms, longest)
  }

  has_unit = terms[phrase.first..end].any(term => term.is_unit())
  (place.words(terms, phrase), if has_unit { none } else { place.candidate(phrase) })
}

// What can be read of "Fve Hundred and Ten Euros" or "fve pounds and ten pence" is only a part of
// it. A figure would show that by disagreeing, but a blank would be filled with the part.
fn with_any_slip(terms: [Term], phrase: Phrase) -> Phrase {
  before = without_last(without_last(terms[..phrase.first], "and"), ",")
  could_lead = match before.last()?.meaning {
    some(:scale(_)) => terms.get(before.size - 2)?.text is not some("per" | ")")
    some(:currency(_)) => phrase.stated?.form is some(:minor(_))
    else => false
  }

  if not could_lead or terms[phrase.first].starts_paragraph() { return phrase }

  earlier = phrases.ending_at(terms, before.size) else return phrase
  if earlier.stated is none { earlier } else { phrase }
}

// Whether the last number of what reads as a sum from `first` is instead a count of `next`, as in
// "ten dollars thirty days later" or "in euros two times". A figure would show that by its unit.
fn is_for_count(terms: [Term], first: Int, next: read Term?) -> Bool {
  if terms[first].text == "won" and terms[first].casing == :lower { return true }

  thing = next else return false
  has_own_currency = begins_money(terms, first)
  match thing.meaning {
    :measure(_) => not (has_own_currency and thing.begins_field())
    :word => not has_own_currency and not thing.begins_field() and could_be_plural(thing.text)
    else => false
  }
}

// Shorter words that end with an s, such as "is", "was" and "has", are seldom plurals.
const min_plural_size = 4

fn could_be_plural(word: Str) -> Bool {
  word.size >= min_plural_size
    and word.ends_with("s")
    and not word.ends_with("ss")
    and word is not "plus" | "minus" | "this" | "towards"
}

// The markers that are in no pair, and so have no words to be filled from.
pub fn stray(wording: Str, pairs: [Pair]) -> List<Span> {
  claim if wording.contains("[figure]") {
    not result.is_empty() or any pair in pairs { pair.has_figure_blank }
  }

  paired = Set.of(pairs.filter(pair => pair.has_figure_blank).map(pair => pair.figure.span.start))
  markers(wording).filter(marker => not paired.has(marker.start))
}

// It goes by the bytes, so that no tag or other markup can hide a marker.
fn markers(wording: Str) -> List<Span> {
  claim if wording.contains("[figure]") { not result.is_empty() }

  var found = List<Span>()
  for at, byte in wording.bytes {
    invariant if found.is_empty() {
      every start in 0..at { not appears_at(wording.bytes, "[figure]", start) }
    }

    if byte is not '[' | '\\' { continue }

    marker = marker_at(wording, at) else continue
    is_within_last = found.last() is some(last) and at < last.end
    if not is_within_last { found.push(marker) }
  }

  found
}

fn marker_at(wording: Str, start: Int) -> Span? {
  Span { start, end: start + (try glyphs.figure_marker_size(wording.bytes[start..])) }
}
