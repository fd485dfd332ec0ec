// Finds the rest of a lone sum, after its first number and unit: its cents, and whose money it is.
// What a pair's bracket would refuse is taken in too, so that a part of a sum can't pass for it.
import ./cents
import ./currency { Currencies }
import ./lone_words { is_cardinal }
import ./misspellings
import ./numerals
import ./phrases
import ./terms { Term }
import ./words { named_currencies }

// `terms` begins with the sum, and `size` of them are known to be its own. Returns how many are.
pub fn whole_size(terms: [Term], size: Int, is_words: Bool) -> Int {
  named = named_currencies(terms[..size])
  var end = name_end(terms, size, named) else size
  end = lone_words.slip_end(terms, end) else end
  if not terms[..end].any(is_minor) {
    end = minor_end(terms, end, named, is_words)
      else (if is_words { cents.end(terms, end) } else { none })
      else bare_end(terms, end, is_words)
      else end
  }

  name_end(terms, end, named) else end
}

// Whether the currency at `at` could begin the next amount, as in "USD 500 EUR 600". The one in
// "50 euros two times" doesn't.
pub fn has_number_after(terms: [Term], at: Int) -> Bool {
  next = terms.get(at + 1) else return false
  begins_line = terms[at].gap.starts_line()
  if not terms[at].is_any_currency() or (next.gap.starts_line() and not begins_line) {
    return false
  }

  end = lone_words.end(terms, at) else return next.meaning == :numeral
  begins_line or end > at + 2 or next.meaning is not :small(_) or next.casing != :lower
}

// As in "$10 CAD", "$10 in Canadian funds" or "Dollars Ten Jamaican".
fn name_end(terms: [Term], end: Int, named: Currencies?) -> Int? {
  at = if terms.get(end)?.text == "in" { end + 1 } else { end }
  name = try terms.get(at)
  if name.starts_paragraph() and terms[end - 1].meaning == :numeral { return none }
  if has_number_after(terms, at) { return none }

  // "USD 500 in euros" only says how it's paid.
  is_named = match name.meaning {
    :currency(others) => (at == end and not name.gap.starts_line())
      or (not name.starts_paragraph() and (name.is_foreign or share_a_noun(named, others)))
    :country(others) if at == end =>
      stops_at(terms, at + 1) or (terms[end - 1].meaning == :numeral and overlap(named, others))
    else => at == end
      and ((name.is_foreign and stops_at(terms, at + 1))
        or (name.is_other_currency() and not name.gap.starts_line()))
  }

  if is_named { at + 1 } else { none }
}

// As in "and fifty cents", "and Cents Fifty" or "and no cents". The pence in "ten dollars and fifty
// pence" are another sum.
fn minor_end(terms: [Term], end: Int, named: Currencies?, is_words: Bool) -> Int? {
  from = after_joint(terms, end, is_words)
  first = try terms.get(from)
  if phrases.starts_afresh(terms, from)
      or (not is_words and from == end and first.gap.starts_line()) {
    return none
  }

  at = if is_minor(first) { from } else { try count_end(terms, from) }
  :minor(others) = (try terms.get(at)).meaning else return none
  is_own_unit = at == end and not terms[end - 1].is_unit()
  could_be_part = overlap(named, others) or terms[..end].any(term => term.is_foreign)
  if not is_own_unit and not could_be_part { return none }
  if at > from { return at + 1 }

  after = count_end(terms, at + 1)
  if after is some(last) and not has_own_unit(terms, last) { return last }
  if is_own_unit { at + 1 } else { none }
}

pub fn count_end(terms: [Term], first: Int) -> Int? {
  term = try terms.get(first)
  if term.meaning == :numeral or term.text == "no" {
    first + 1
  } else {
    lone_words.number_end(terms, first)
  }
}

// As in "ten pounds fifty", "ten dollars and 50/100" or "Ten Dollars and Fifty Cnts", but not "ten
// dollars and two copies".
fn bare_end(terms: [Term], end: Int, is_words: Bool) -> Int? {
  from = after_joint(terms, end, is_words)
  last = try lone_words.number_end(terms, from)
  is_fraction = not is_cardinal(terms[last - 1])
  next = terms.get(last)
  if next?.text is some("of" | "a") and is_fraction { return none }

  if terms[from - 1].text != "and" {
    is_beside = is_words and from == end and is_cardinal(terms[from])
    return if is_beside and not has_own_unit(terms, last) { last } else { none }
  }

  is_cheque = last == from + 1 and numerals.is_fraction(terms[from].text)
  if is_cheque and next?.meaning is not some(:rate(_)) { return last }
  if not is_words or has_own_unit(terms, last) { return none }
  if next is some(word) and misspellings.is_minor_unit(word.text) { return last + 1 }

  if is_fraction or terms[from].casing != :lower or stops_at(terms, last) { last } else { none }
}

// Steps over ", and". A comma alone joins only words.
fn after_joint(terms: [Term], end: Int, is_words: Bool) -> Int {
  at = if terms.get(end)?.text == "," { end + 1 } else { end }
  if terms.get(at)?.text == "and" { at + 1 } else if is_words { at } else { end }
}

// Whether the number that ends at `end` has a unit, which makes it another amount.
fn has_own_unit(terms: [Term], end: Int) -> Bool {
  unit = terms.get(end) else return false
  begins_figure = not unit.is_spelled_out() and terms.get(end + 1)?.meaning == some(:numeral)
  unit.is_unit() and not unit.begins_field() and not begins_figure
}

// Whether no word carries the phrase on, as "stamp duty" does after "USD 10 Egyptian".
pub fn stops_at(terms: [Term], at: Int) -> Bool {
  next = terms.get(at) else return true
  next.meaning is :mark | :open | :close or next.text is "only" | "exactly" or next.begins_field()
}

fn is_minor(term: Term) -> Bool { term.meaning is :minor(_) }

pub fn overlap(named: Currencies?, others: Currencies) -> Bool {
  named is some(own) and currency.in_common(own, others) is not none
}

fn share_a_noun(named: Currencies?, others: Currencies) -> Bool {
  named is some(own) and own.any(ours => others.any(theirs => ours.nouns == theirs.nouns))
}
