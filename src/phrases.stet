// Finds where a spelled-out amount begins, given where it ends.
import ./amount { Stated }
import ./figures
import ./numbers
import ./numerals
import ./points
import ./ratio
import ./roles { is_amount_term, is_connector }
import ./terms { Term, begins_money }
import ./words

// Trying each start takes quadratic time, so a run of more terms than this is reported as
// unreadable. The longest whole number that has a name takes about 80.
pub const max_terms = 200

// `first` is the index of its first term. `stated` is none if the words are garbled, or if they
// have a blank in them.
pub data Phrase { first: Int, stated: Stated? }

// - `unit`: one that the words share from after their bracket, as in "ten (10) per cent".
// - `is_count`: only a plain number is wanted, as for the bracket in "ten dollars thirty (30)".
// - `has_rate_figure`: words with no unit are a rate's, as in "point five (0.5%)".
pub data Context { unit: Term? = none, is_count: Bool = false, has_rate_figure: Bool = false }

// Returns the amount whose last term is just before `end`, or none if no amount ends there.
pub fn ending_at(terms: [Term], end: Int, context: Context = Context {}) -> Phrase? {
  last = try terms.get(end - 1)
  if not is_amount_term(terms, end - 1) or is_connector(last) { return none }

  start = run_start(terms, end, context.is_count)
  run = terms[start..end]
  if run.any(term => term.meaning == :blank) { return unread(terms, start, end) }
  if not run.any(term => term.is_number_word()) { return without_number_word(terms, start, end) }
  if run.size > max_terms or run.any(term => term.meaning == :misspelled) {
    return unread(terms, start, end)
  }

  (first, stated) = longest_reading(terms, start, end, context)
    else return if last.meaning is :ordinal(_) { none } else { unread(terms, start, end) }

  // "$2 million" is a figure.
  if terms[first].is_unit() and terms[first + 1].meaning == :numeral { return none }
  is_part = could_be_part(terms[..end], start, first, stated)
    or points.could_be_places(terms[..end], start, first, stated, context.has_rate_figure)
  if is_part { return unread(terms, start, end) }

  // What can be read of "twnt-five" is only a part of it.
  if terms[first].gap == :hyphen { return Phrase { first: first - 1, stated: none } }
  Phrase { first, stated }
}

// As in "a dollar", or in "Jamaican dollars" and "fve dollars", which can't be read.
fn without_number_word(terms: [Term], start: Int, end: Int) -> Phrase? {
  if end > start + 1
      and terms[end - 2].text == "a"
      and words.read(terms[end - 2..end]) is some(stated) {
    return Phrase { first: end - 2, stated }
  }

  if terms[end - 1].is_foreign { return Phrase { first: end - 1, stated: none } }
  if lacks_its_number(terms, end - 1) { Phrase { first: end - 2, stated: none } } else { none }
}

// Returns where the longest amount that ends the run begins, and what it reads as.
fn longest_reading(terms: [Term], start: Int, end: Int, context: Context) -> (Int, Stated)? {
  // The bracket in "Euros Ten Thousand Fifty (50) Cents" doesn't count the whole sum in cents.
  follows_currency = context.is_count and start > 0 and begins_money(terms, start - 1)
  for first in start..end {
    if points.is_noun(terms, first) { continue }

    stated = read(terms[first..end], context) else continue
    if not (follows_currency and is_too_many_cents(stated)) { return (first, stated) }
  }

  none
}

fn is_too_many_cents(stated: Stated) -> Bool {
  stated.form is :minor(_) and not stated.amount.value.is_below(ratio.of(1))
}

// Whether the amount from `first` on may be only a part of the run from `start` on.
fn could_be_part(terms: [Term], start: Int, first: Int, stated: Stated) -> Bool {
  if first == start { return false }

  follows_stray = not terms[first].starts_paragraph()
    and (roles.is_stray_number(terms, first - 1)
      or roles.is_stray_currency(terms, first - 1, stated))

  // The cents in "Sri Lankan Rupees Ten and Fifty Cents" are that country's too.
  follows_stray or (stated.form is :minor(_) and terms[start..first].any(term => term.is_foreign))
}

// All of a run, apart from any connectors that it begins with. A decimal point is kept.
fn unread(terms: [Term], start: Int, end: Int) -> Phrase? {
  first = start + (try terms[start..end].find_where(term => not is_connector(term)))
  has_point = first > start and points.could_be_decimal(terms, first - 1)
  Phrase { first: if has_point { first - 1 } else { first }, stated: none }
}

pub fn read(phrase: [Term], context: Context) -> Stated? {
  if context.unit is some(shared) { return words.read(phrase + [shared]) }
  words.read(phrase, context.has_rate_figure)
}

type Kind = money | rate

// Whether a figure is of the words' own kind, even if one of them can't be read. Words with a blank
// are of either kind.
pub fn could_repeat(figure: [Term], phrase: [Term]) -> Bool {
  kind = kind_of(figure) else return false
  phrase.any(term => term.meaning == :blank)
    or (kind_of(phrase) == kind and phrase.any(term => term.is_number_word() or term.text == "a"))
}

pub fn is_money_or_rate(side: [Term]) -> Bool { kind_of(side) is not none }

fn kind_of(side: [Term]) -> Kind? {
  if side.any(term => term.meaning is :rate(_)) { return :rate }
  is_money = side.any(term => term.is_unit() or term.is_other_currency() or figures.is_pence(term))
  if is_money { :money } else { none }
}

// Whether it's an unknown word that begins as the name of the figure's currency does.
pub fn is_misspelled_currency(word: Term, figure: Stated?) -> Bool {
  word.meaning == :word
    and figure?.amount.unit is some(:money(currencies))
    and currencies.any(
      currency => word.text.starts_with(currency.noun(is_one: true).first_bytes(3))
    )
}

// Goes back over the terms that could belong to the amount, and at most one more than `max_terms`.
fn run_start(terms: [Term], end: Int, is_count: Bool) -> Int {
  var start = end - 1
  while start > 0 and end - start <= max_terms and is_amount_term(terms, start - 1) {
    before = terms[start - 1]

    if before.meaning == :blank and stands_alone(terms[start..end]) { break }
    if starts_afresh(terms, start) or (is_count and is_before_count(terms, start - 1)) { break }

    start -= 1
  }

  start
}

// Whether the term at `at` is no part of a count. "Egyptian Pounds Ten" doesn't pass as one.
fn is_before_count(terms: [Term], at: Int) -> Bool {
  term = terms[at]
  if term.text == "of" { return not joins_fraction_to_scale(terms, at) }
  term.is_unit() and not (term.is_foreign and begins_money(terms, at))
}

// As the "of" in "a quarter of a million" does, but not the one in "one-half of thirty".
fn joins_fraction_to_scale(terms: [Term], of: Int) -> Bool {
  before = terms.get(of - 1) else return false
  (before.meaning is :ordinal(_) or numerals.is_fraction(before.text))
    and terms[of + 1..] is [article, scale, ..]
    and numbers.is_article([article])
    and scale.meaning is :scale(_)
}

// Whether the terms after a blank need nothing from it, as in "Signed ______ Ten dollars".
fn stands_alone(rest: [Term]) -> Bool {
  first = if rest.size > 1 and rest[0].meaning is :currency(_) { rest[1] } else { rest[0] }
  first.meaning is :small(_) | :tens(_) or rest[0].text is "," | "a" | "of"
}

// Whether a term begins a paragraph, or the line after a heading such as "Section Twenty".
pub fn starts_afresh(terms: [Term], at: Int) -> Bool {
  if terms[at].gap.starts_line() and points.ends_heading(terms[..at], terms[at].gap) { return true }

  follows_heading = terms.get(at - 2) is some(heading)
    and heading.meaning == :reference
    and heading.gap.starts_line()
    and heading.casing != :lower
  if terms[at].starts_paragraph() { return follows_heading or not could_span_break(terms, at) }
  terms[at].gap == :line and follows_heading
}

// In an amount that's written in capitals, a capital after a blank line shows nothing.
fn could_span_break(terms: [Term], at: Int) -> Bool {
  before = terms[at - 1]
  if before.text == "and" { return true }

  // "US dollars" has a capital anyway. With a number after it, it begins an amount of its own.
  if before.is_number_word() and terms[at].meaning is :currency(_) {
    return not (terms.get(at + 1) is some(next) and next.is_number_word())
  }

  if before.casing == :lower or before.meaning == :misspelled { return false }
  not before.is_unit() or begins_money(terms, at - 1) or terms[at].text == "and"
}

// Whether a unit's name follows a word that should be its number, as in "fve dollars".
fn lacks_its_number(terms: [Term], at: Int) -> Bool {
  terms[at].is_spelled_out()
    and terms.get(at - 1) is some(before)
    and before.meaning is :word | :country(_)
    and before.text is not "in" | "into" | "the" | "such" | "equivalent" | "per"
}
