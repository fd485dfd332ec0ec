// Sets aside the terms that have a job already, so that lone amounts are found only in the rest.
import ./blanks { index_at }
import ./drafting
import ./other_numbers
import ./pair { Span }
import ./pairing { Findings }
import ./terms { Term }

pub fn of(wording: Str, findings: Findings) -> List<Term> {
  var all = drafting.without_marks(terms.read(wording, keeps_sums_apart: true))
  for pair in findings.pairs {
    for side in [pair.words, pair.figure] {
      set_aside_span(edit all, without_earlier_name(all, side.span))
      if side.unit is some(unit) { set_aside(edit all[index_at(all, unit.start)]) }
    }
  }

  for doubt in findings.doubts { set_aside_span(edit all, doubt.words) }

  for at in 0..all.size {
    if is_ordinary_word(all, at) { all[at].meaning = :word }
    first = other_numbers.start(all, at) else continue
    for edit term in all[first..at + 1] { set_aside(edit term) }
  }

  // A blank would otherwise take in the words beside it, as in "● fourty dollars".
  for edit term in all {
    if term.meaning == :blank { set_aside(edit term) }
  }

  drafting.without_marks(all, are_lone: true)
}

// A side may have taken the currency of the words before it, as in "ten dollars 30 (thirty) days"
// or "ten dollars $5 (five dollars)". They're a sum all the same.
fn without_earlier_name(terms: [Term], span: Span) -> Span {
  first = index_at(terms, span.start)
  [name, next, ..] = terms[first..] else return span
  before = terms.get(first - 1) else return span
  is_shared = name.meaning is :currency(_) and not name.starts_paragraph() and match next.meaning {
    :currency(_) => true
    :numeral => before.is_number_word() and name.is_spelled_out() and next.gap != :nothing
    else => false
  }

  if is_shared { Span { ..span, start: next.start } } else { span }
}

// "Korean won" is one term, but "Korea won" is two.
fn is_ordinary_word(terms: [Term], at: Int) -> Bool {
  match terms[at].text {
    "won" => terms.get(at - 1)?.text != "korea"
    "real" => terms.get(at - 1)?.text != "brazil"
    else => false
  }
}

fn set_aside_span(edit terms: [Term], span: Span) {
  for at in index_at(terms, span.start)..index_at(terms, span.end) { set_aside(edit terms[at]) }
}

// Its text goes too, since a word such as "and" is known by that.
fn set_aside(edit term: Term) {
  term.meaning = :set_aside
  term.text = ""
}
