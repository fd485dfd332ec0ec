// Sets aside the terms that have a job already, so that lone amounts are found only in the rest.
import ./blanks { index_at }
import ./drafting
import ./other_numbers
import ./pair { Span }
import ./pairing { Findings }
import ./terms { Term }

pub fn of(wording: Str, findings: Findings) -> List<Term> {
  var all = drafting.without_marks(terms.read(wording))
  for pair in findings.pairs {
    for side in [pair.words, pair.figure] {
      set_aside_span(edit all, side.span)
      if side.unit is some(unit) { set_aside_span(edit all, unit) }
    }
  }

  for doubt in findings.doubts { set_aside_span(edit all, doubt.words) }

  for at in 0..all.size {
    if is_ordinary_word(all, at) { all[at].meaning = :word }
    first = other_numbers.start(all, at) else continue
    for edit term in all[first..at + 1] { set_aside(edit term) }
  }

  // A blank would otherwise take in the words beside it, as in "● fourty dollars".
  for edit term in all {
    if term.meaning == :blank { set_aside(edit term) }
  }

  all
}

// "Korean won" is one term, but "Korea won" is two.
fn is_ordinary_word(terms: [Term], at: Int) -> Bool {
  match terms[at].text {
    "won" => terms.get(at - 1)?.text != "korea"
    "real" => terms.get(at - 1)?.text != "brazil"
    else => false
  }
}

fn set_aside_span(edit terms: [Term], span: Span) {
  for at in index_at(terms, span.start)..index_at(terms, span.end) { set_aside(edit terms[at]) }
}

// Its text goes too, since a word such as "and" is known by that.
fn set_aside(edit term: Term) {
  term.meaning = :set_aside
  term.text = ""
}
