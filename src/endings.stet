// Finds the rest of a lone sum, after its first number and unit: its cents, and whose money it is.
// What a pair's bracket would refuse is taken in too, so that a part of a sum can't pass for it.
import ./cents
import ./currency { Currencies, overlap }
import ./lone_words
import ./roles { stops_at }
import ./terms { Term }
import ./words { named_currencies }

// `terms` begins with the sum, and `size` of them are known to be its own. Returns how many are.
pub fn whole_size(terms: [Term], size: Int, is_words: Bool) -> Int {
  named = named_currencies(terms[..size])
  var end = name_end(terms, size, named) else size
  end = lone_words.slip_end(terms, end) else end
  has_cents = terms[..end].any(Term.is_minor)
  if not has_cents { end = cents.end(terms, end, is_words, named) else end }

  name_end(terms, end, named) else end
}

// Whether the currency at `at` could begin the next amount, as in "USD 500 EUR 600". The one in
// "50 euros two times" doesn't.
pub fn has_number_after(terms: [Term], at: Int) -> Bool {
  next = terms.get(at + 1) else return false
  begins_line = terms[at].gap.starts_line()
  if not terms[at].is_any_currency() or (next.gap.starts_line() and not begins_line) {
    return false
  }

  end = lone_words.end(terms, at) else return next.meaning == :numeral
  begins_line or end > at + 2 or next.meaning is not :small(_) or next.casing != :lower
}

// As in "$10 CAD", "$10 in Canadian funds" or "Dollars Ten Jamaican".
fn name_end(terms: [Term], end: Int, named: Currencies?) -> Int? {
  at = if terms.get(end)?.text == "in" { end + 1 } else { end }
  name = try terms.get(at)
  if name.starts_paragraph() and terms[end - 1].meaning == :numeral { return none }
  if has_number_after(terms, at) { return none }

  // "USD 500 in euros" only says how it's paid.
  is_named = match name.meaning {
    :currency(others) => (at == end and not name.gap.starts_line())
      or (not name.starts_paragraph() and (name.is_foreign or share_a_noun(named, others)))
    :country(others) if at == end =>
      stops_at(terms, at + 1) or (terms[end - 1].meaning == :numeral and overlap(named, others))
    else => at == end
      and ((name.is_foreign and stops_at(terms, at + 1))
        or (name.is_other_currency() and not name.gap.starts_line()))
  }

  if is_named { at + 1 } else { none }
}

fn share_a_noun(named: Currencies?, others: Currencies) -> Bool {
  named is some(own) and own.any(ours => others.any(theirs => ours.nouns == theirs.nouns))
}
