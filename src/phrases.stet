// Finds where a spelled-out amount begins, given where it ends.
import ./amount { Stated }
import ./figures
import ./numbers
import ./numerals
import ./ratio
import ./terms { Term, begins_money }
import ./tokens { Gap }
import ./words

// Trying each start takes quadratic time, so a run of more terms than this is reported as
// unreadable. The longest whole number that has a name takes about 80.
pub const max_terms = 200

// `first` is the index of its first term. `stated` is none if the words are garbled, or if they
// have a blank in them.
pub data Phrase { first: Int, stated: Stated? }

// - `unit`: one that the words share from after their bracket, as in "ten (10) per cent".
// - `is_count`: only a plain number is wanted, as for the bracket in "ten dollars thirty (30)".
// - `has_rate_figure`: words with no unit are a rate's, as in "point five (0.5%)".
pub data Context { unit: Term? = none, is_count: Bool = false, has_rate_figure: Bool = false }

// Returns the amount whose last term is just before `end`, or none if no amount ends there.
pub fn ending_at(terms: [Term], end: Int, context: Context = Context {}) -> Phrase? {
  last = try terms.get(end - 1)
  if not is_amount_term(terms, end - 1) or is_connector(last) { return none }

  start = run_start(terms, end, context.is_count)
  run = terms[start..end]
  if run.any(term => term.meaning == :blank) { return unread(terms, start, end) }

  if not run.any(term => term.is_number_word()) {
    if end > start + 1
        and words.read(terms[end - 2..end]) is some(stated)
        and terms[end - 2].text == "a" {
      return Phrase { first: end - 2, stated }  // "A dollar" has no number word.
    }

    if last.is_foreign { return Phrase { first: end - 1, stated: none } }
    return if lacks_its_number(terms, end - 1) {
      Phrase { first: end - 2, stated: none }
    } else {
      none
    }
  }

  garbled = unread(terms, start, end)
  if run.size > max_terms or run.any(term => term.meaning == :misspelled) { return garbled }

  for first in start..end {
    if terms[first].text == "point" and follows_determiner(terms, first) { continue }
    stated = read(terms[first..end], context) else continue

    // The bracket in "Euros Ten Thousand Fifty (50) Cents" doesn't count the whole sum in cents.
    is_after_currency = context.is_count and start > 0 and begins_money(terms, start - 1)
    if is_after_currency
        and stated.form is :minor(_)
        and not stated.amount.value.is_below(ratio.of(1)) {
      continue
    }

    // $2 million
    if terms[first].is_unit() and terms[first + 1].meaning == :numeral { return none }
    if first > start
        and not terms[first].starts_paragraph()
        and (is_stray_number(terms, first - 1) or is_stray_currency(terms, first - 1, stated)) {
      return garbled
    }

    // These may be just a decimal's places. A rate's are read with their point, if they can be.
    if first > start and could_be_decimal_point(terms, first - 1) {
      is_rate = amount.is_rate(stated) or (context.has_rate_figure and amount.is_plain(stated))
      has_number_before = first - 1 > start and is_stray_number(terms, first - 2)
      if not is_rate or has_number_before or words.has_hundred(terms[first..end]) { return garbled }
    }

    // The cents in "Sri Lankan Rupees Ten and Fifty Cents" are that country's too.
    if stated.form is :minor(_) and terms[start..first].any(term => term.is_foreign) {
      return garbled
    }

    // What can be read of "twnt-five" is only a part of it.
    if terms[first].gap == :hyphen { return Phrase { first: first - 1, stated: none } }
    return Phrase { first, stated }
  }

  if last.meaning is :ordinal(_) { none } else { garbled }
}

// All of a run, apart from any connectors that it begins with. A decimal point is kept.
fn unread(terms: [Term], start: Int, end: Int) -> Phrase? {
  first = start + (try terms[start..end].find_where(term => not is_connector(term)))
  has_point = first > start and could_be_decimal_point(terms, first - 1)
  Phrase { first: if has_point { first - 1 } else { first }, stated: none }
}

// The word is only a noun in "at which point five" and "the attachment point of five".
fn could_be_decimal_point(terms: [Term], at: Int) -> Bool {
  terms[at].text == "point" and terms[at + 1].is_number_word() and not follows_determiner(terms, at)
}

pub fn read(phrase: [Term], context: Context) -> Stated? {
  if context.unit is some(shared) { return words.read(phrase + [shared]) }
  words.read(phrase, context.has_rate_figure)
}

type Kind = money | rate

// Whether a figure is of the words' own kind, even if one of them can't be read. Words with a blank
// are of either kind.
pub fn could_repeat(figure: [Term], phrase: [Term]) -> Bool {
  kind = kind_of(figure) else return false
  phrase.any(term => term.meaning == :blank)
    or (kind_of(phrase) == kind and phrase.any(term => term.is_number_word() or term.text == "a"))
}

pub fn is_money_or_rate(side: [Term]) -> Bool { kind_of(side) is not none }

fn kind_of(side: [Term]) -> Kind? {
  if side.any(term => term.meaning is :rate(_)) { return :rate }
  is_money = side.any(term => term.is_unit() or term.is_other_currency() or figures.is_pence(term))
  if is_money { :money } else { none }
}

// Whether it's an unknown word that begins as the name of the figure's currency does.
pub fn is_misspelled_currency(word: Term, figure: Stated?) -> Bool {
  word.meaning == :word
    and figure?.amount.unit is some(:money(currencies))
    and currencies.any(
      currency => word.text.starts_with(currency.noun(is_one: true).first_bytes(3))
    )
}

pub fn is_connector(term: Term) -> Bool {
  term.text is "and" | "," | "of" | "a" | "an" | "point" | "no"
}

// Whether it could be part of an amount in words. A numeral can, as in "and 50/100" or "5 cents".
pub fn is_amount_term(terms: [Term], at: Int) -> Bool {
  term = terms[at]
  if term.meaning == :numeral {
    return numerals.is_fraction(term.text)
      or terms.get(at + 1)?.meaning is some(:scale(_) | :minor(_))
  }

  term.is_number_word() or term.is_unit() or is_connector(term) or term.meaning == :blank
}

// Goes back over the terms that could belong to the amount, and at most one more than `max_terms`.
fn run_start(terms: [Term], end: Int, is_count: Bool) -> Int {
  var start = end - 1
  while start > 0 and end - start <= max_terms and is_amount_term(terms, start - 1) {
    before = terms[start - 1]

    if before.meaning == :blank and stands_alone(terms[start..end]) { break }
    if starts_afresh(terms, start) or (is_count and is_before_count(terms, start - 1)) { break }

    start -= 1
  }

  start
}

// Whether the term at `at` is no part of a count. "Egyptian Pounds Ten" doesn't pass as one.
fn is_before_count(terms: [Term], at: Int) -> Bool {
  term = terms[at]
  if term.text == "of" { return not joins_fraction_to_scale(terms, at) }
  term.is_unit() and not (term.is_foreign and begins_money(terms, at))
}

// As the "of" in "a quarter of a million" does, but not the one in "one-half of thirty".
fn joins_fraction_to_scale(terms: [Term], of: Int) -> Bool {
  before = terms.get(of - 1) else return false
  (before.meaning is :ordinal(_) or numerals.is_fraction(before.text))
    and terms[of + 1..] is [article, scale, ..]
    and numbers.is_article([article])
    and scale.meaning is :scale(_)
}

// Whether the terms after a blank need nothing from it, as in "Signed ______ Ten dollars".
fn stands_alone(rest: [Term]) -> Bool {
  first = if rest.size > 1 and rest[0].meaning is :currency(_) { rest[1] } else { rest[0] }
  first.meaning is :small(_) | :tens(_) or rest[0].text is "," | "a" | "of"
}

// Whether a term begins a paragraph, or the line after a heading such as "Section Twenty".
pub fn starts_afresh(terms: [Term], at: Int) -> Bool {
  if terms[at].gap.starts_line() and is_heading_with_point(terms[..at], terms[at].gap) {
    return true
  }

  follows_heading = terms.get(at - 2) is some(heading)
    and heading.meaning == :reference
    and heading.gap.starts_line()
    and heading.casing != :lower
  if terms[at].starts_paragraph() { return follows_heading or not could_span_break(terms, at) }
  terms[at].gap == :line and follows_heading
}

// Whether no word carries the phrase on, as "stamp duty" does after "USD 10 Egyptian".
pub fn stops_at(terms: [Term], at: Int) -> Bool {
  next = terms.get(at) else return true
  next.meaning is :mark | :open | :close or next.text is "only" | "exactly" or next.begins_field()
}

// Whether the terms end with a heading such as "Attachment Point", with `gap` below it. "One Point"
// and "a rate of point" go on after a page break.
fn is_heading_with_point(terms: [Term], gap: Gap) -> Bool {
  [.., word, point] = terms else return false
  at = terms.size - 2
  is_any_one = word.text == "one" and follows_determiner(terms, at)
  if point.text != "point" or (is_amount_term(terms, at) and not is_any_one) { return false }

  (gap == :paragraph and (point.casing != :lower or word.casing != :lower))
    or terms.last_where(term => term.gap.starts_line())?.text == "#"
}

// In an amount that's written in capitals, a capital after a blank line shows nothing.
fn could_span_break(terms: [Term], at: Int) -> Bool {
  before = terms[at - 1]
  if before.text == "and" { return true }

  // "US dollars" has a capital anyway. With a number after it, it begins an amount of its own.
  if before.is_number_word() and terms[at].meaning is :currency(_) {
    return not (terms.get(at + 1) is some(next) and next.is_number_word())
  }

  if before.casing == :lower or before.meaning == :misspelled { return false }
  not before.is_unit() or begins_money(terms, at - 1) or terms[at].text == "and"
}

// Whether the term at `at` is a number that's left over beside the amount, as a hurried edit leaves
// "twenty thirty days". The numbers in "any one", "Section Two" and "the first" have a job.
fn is_stray_number(terms: [Term], at: Int) -> Bool {
  terms[at].meaning is :small(_) | :tens(_) | :scale(_)
    and not (terms[at].text == "one" and follows_determiner(terms, at))
    and terms.get(at - 1)?.meaning != some(:reference)
}

// Whether the term at `at` names a second currency for the amount, as in "US dollars ten euros". It
// may instead be the verb in "has won ten euros", or head a rate, as in "Euros: five per cent".
fn is_stray_currency(terms: [Term], at: Int, stated: Stated) -> Bool {
  begins_money(terms, at) and terms[at].text != "won" and stated.amount.unit is not :rate(_)
}

pub fn follows_determiner(terms: [Term], at: Int) -> Bool {
  terms.get(at - 1)?.text
    is some("any" | "each" | "every" | "the" | "this" | "that" | "which" | "such")
}

// Whether a unit's name follows a word that should be its number, as in "fve dollars".
fn lacks_its_number(terms: [Term], at: Int) -> Bool {
  terms[at].is_spelled_out()
    and terms.get(at - 1) is some(before)
    and before.meaning is :word | :country(_)
    and before.text is not "in" | "into" | "the" | "such" | "equivalent" | "per"
}
