// Sets aside the terms that have a job already, so that lone amounts are found only in the rest.
import ./countries
import ./drafting
import ./endings
import ./lone_words
import ./other_numbers
import ./pair { Pair, Span }
import ./pairing { Findings }
import ./phrases
import ./terms { Term, begins_money, index_at }
import ./vocabulary { Meaning }

pub fn of(wording: Str, findings: Findings) -> List<Term> {
  var all = drafting.without_marks(terms.read(wording, keeps_sums_apart: true))
  for pair in findings.pairs { set_aside_parts(edit all, parts_of(all, pair)) }
  for doubt in findings.doubts { set_aside_parts(edit all, [doubt.words]) }

  for at in 0..all.size {
    if is_ordinary_word(all, at) { all[at].meaning = :word }
    first = other_numbers.start(all, at) else continue
    for edit term in all[first..at + 1] { set_aside(edit term) }
  }

  // A blank would otherwise take in the words beside it, as in "● fourty dollars".
  for edit term in all {
    if term.meaning == :blank { set_aside(edit term) }
  }

  drafting.without_marks(all, are_lone: true)
}

// A pair may have taken the currency of a sum beside it, which is a sum all the same.
fn parts_of(terms: [Term], pair: Pair) -> List<Span> {
  is_count = terms.get(index_at(terms, pair.words.span.end) + 1)?.meaning is some(:measure(_))
  var parts =
    [pair.words, pair.figure].map(side => without_earlier_name(terms, side.span, is_count))
  unit = pair.words.unit else return parts

  // As in "€5 (Euros Five) Euros Ten". Only the first name in "ten (10) dollars $500" is the
  // pair's.
  at = index_at(terms, unit.start)
  if lone_words.end(terms, at) is none and not endings.has_number_after(terms, at) {
    parts.push(Span { ..unit, end: unit.start + 1 })
  }

  parts
}

// As in "ten dollars $5 (five dollars)" or "500 USD 30 (thirty) days".
fn without_earlier_name(terms: [Term], span: Span, is_count: Bool) -> Span {
  first = index_at(terms, span.start)
  [name, next, ..] = terms[first..] else return span
  before = terms.get(first - 1) else return span
  is_shared = name.meaning is :currency(_) and not name.starts_paragraph() and match next.meaning {
    :currency(_) => true
    :numeral => next.gap != :nothing
      and if is_count {
        before.is_number_word() or before.meaning == :numeral
      } else {
        before.is_number_word() and name.is_spelled_out()
      }
    else => false
  }

  if is_shared { Span { ..span, start: next.start } } else { span }
}

// Whether it's "won" or "real" with no country. "Korean won" is one term, but "Korea won" is two.
fn is_ordinary_word(terms: [Term], at: Int) -> Bool {
  :currency([money]) = terms[at].meaning else return false
  country = countries.of(money) else return false
  country.plain_name == :ordinary
    and terms[at].text == money.noun(is_one: true)
    and not (terms.get(at - 1) is some(before) and country.is_called(before.text))
}

// Sets aside the terms that begin within the parts of one pair or doubt.
fn set_aside_parts(edit terms: [Term], parts: [Span]) {
  ranges = parts.map(span => (index_at(terms, span.start), index_at(terms, span.end)))
  meaning: Meaning = if ranges.any(((first, end)) => is_sum(terms, first, end)) {
    :other_sum
  } else {
    :set_aside
  }

  for (first, end) in ranges {
    for edit term in terms[first..end] { set_aside(edit term, meaning) }
  }
}

// A pair may compare just the number of a sum, as in "Euros Ten (10)" or "five (5) million euros".
fn is_sum(terms: [Term], first: Int, end: Int) -> Bool {
  phrases.is_money_or_rate(terms[first..end])
    or (first > 0 and begins_money(terms, first - 1))
    or (terms[end..] is [close, scale, unit, ..]
      and close.meaning == :close
      and scale.meaning is :scale(_)
      and unit.is_unit())
}

// Its text goes too, since a word such as "and" is known by that.
fn set_aside(edit term: Term, meaning: Meaning = :set_aside) {
  term.meaning = meaning
  term.text = ""
}
