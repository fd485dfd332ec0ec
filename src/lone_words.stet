// Finds how far words reach from their unit, where no bracket shows that.
import ./numbers
import ./numerals
import ./phrases
import ./roles
import ./terms { Term, begins_money }

// Returns where the words begin whose unit comes last, at `unit`.
pub fn start(terms: [Term], unit: Int) -> Int? {
  last = try terms.get(unit - 1)
  is_article = numbers.is_article([last])
  if not terms[unit].is_unit() or not (is_article or could_be_in_number(last)) { return none }

  phrase = phrases.ending_at(terms, unit + 1)
  if is_article and not (phrase is some(longer) and longer.first < unit - 1) {
    return if is_one_of(last, terms[unit]) { unit - 1 } else { none }
  }

  // A hyphen joins on a slip, as in "twnt-five", but not the amount before, as in "5%-ten per
  // cent".
  found = try phrase
  is_taken = terms.get(found.first)?.meaning is none | some(:set_aside | :other_sum)
  first = if is_taken { found.first + 1 } else { found.first }
  if first == unit or (found.stated is none and is_position(terms[first..unit])) {
    none
  } else {
    first
  }
}

// As in "the first dollar" or "the twenty-first dollar".
fn is_position(number: [Term]) -> Bool {
  number is [.., last]
    and last.meaning is :ordinal(_)
    and not last.text.ends_with("s")
    and number.all(term => not is_cardinal(term) or term.meaning is :tens(_))
}

// "A dollar" is a sum, but "a USD account", "a sterling account" and the label in "A. Euro" aren't.
fn is_one_of(article: Term, unit: Term) -> Bool {
  unit.is_spelled_out()
    and unit.text != "sterling"
    and not unit.text.ends_with("s")
    and not article.has_full_stop()
}

// Returns where the number ends that follows the currency at `unit`.
pub fn end(terms: [Term], unit: Int) -> Int? {
  if terms[unit].meaning is not :currency(_) | :minor(_) { return none }

  end = number_end(terms, unit + 1) else {
    return if begins_money(terms, unit) { slip_end(terms, unit + 1) } else { none }
  }

  // "in euros half-yearly"
  if terms[unit + 1..end] is [only] and not is_cardinal(only) { return none }

  // What can be read of "twenty-fve" is only a part of it.
  is_cut_short = terms.get(end) is some(next)
    and next.gap == :hyphen
    and next.meaning == :word
    and next.text != "only"
  if is_cut_short { end + 1 } else { end }
}

// If an unknown word stands where a number should, as in "Fve Hundred" or "and fve cents", returns
// where that number ends.
pub fn slip_end(terms: [Term], from: Int) -> Int? {
  at = if terms.get(from)?.text == "and" { from + 1 } else { from }
  [word, next, ..] = terms[at..] else return none
  is_unknown = word.meaning == :word
    and not word.starts_paragraph()
    and not roles.is_connector(word)
    and word.text is not "per" | "each" | "every" | "the" | "in" | "or" | "to" | "only"
  match next.meaning {
    :scale(_) if is_unknown => number_end(terms, at + 1)
    :minor(_) if is_unknown and at > from => at + 2
    else => none
  }
}

// Returns where the longest number in words that begins at `first` ends. It takes in any number
// words that are left over beside it, and then can't be read.
pub fn number_end(terms: [Term], first: Int) -> Int? {
  var limit = first
  while limit < terms.size and limit - first <= phrases.max_terms and is_part(terms, limit) {
    limit += 1
  }

  run = terms[first..limit]
  has_cardinal = not run.is_empty() and (is_cardinal(run[0]) or runs_on(run))
  var cardinals = if has_cardinal { 1 } else { 0 }
  while has_cardinal and runs_on(run[cardinals..]) { cardinals += 1 }

  for size in reverse cardinals + 1..=run.size {
    is_whole = could_be_in_number(run[size - 1]) and not runs_on(run[size..])
    is_garbled = has_cardinal and run[..size].any(term => term.meaning == :misspelled)
    if is_whole and (is_garbled or numbers.number(run[..size]) is not none) { return first + size }
  }

  if has_cardinal { first + cardinals } else { none }
}

// Whether `rest` begins with more of a number, or with its point. A number that begins a paragraph
// isn't left over from the one before.
fn runs_on(rest: [Term]) -> Bool {
  numbers.without_first(rest, "point") is [number, ..]
    and is_cardinal(number)
    and not rest[0].starts_paragraph()
}

fn is_part(terms: [Term], at: Int) -> Bool {
  (could_be_in_number(terms[at]) or roles.is_connector(terms[at]))
    and not phrases.starts_afresh(terms, at)
}

// Words may have a fraction in figures, as "ten and 50/100" has.
fn could_be_in_number(term: Term) -> Bool {
  term.is_number_word() or (term.meaning == :numeral and numerals.is_fraction(term.text))
}

pub fn is_cardinal(term: Term) -> Bool { term.is_number_word() and term.meaning is not :ordinal(_) }
