// Finds the money and rates that are in no pair, by looking on both sides of each unit.
import ./endings { has_number_after }
import ./figures
import ./lone_figures
import ./lone_words
import ./numerals
import ./pair { Side, side_of }
import ./phrases
import ./terms { Term, begins_money }
import ./words

// An amount's terms run from `first` up to `end`.
pub data Lone { first: Int, end: Int, is_words: Bool } where 0 <= first < end

pub fn find(terms: [Term]) -> List<Lone> {
  // They're in the order of the wording, and no term is in two of them.
  claim every at in 1..result.size { result[at - 1].end <= result[at].first }

  var found = List<Lone>(), from = 0
  for at in 0..terms.size {
    invariant every earlier in found { earlier.end <= from }

    if at < from { continue }

    lone = around(terms[from..], at - from) else continue
    found.push(Lone { ..lone, first: from + lone.first, end: from + lone.end })
    from += lone.end
  }

  found
}

pub fn Lone.side(self, terms: [Term]) -> Side {
  own = terms[@first..@end]
  if @is_words {
    return side_of(own, if own.size > phrases.max_terms { none } else { words.read(own) })
  }

  figure = figures.read_start(own)
  side_of(own, if figure?.size == own.size { figure?.stated } else { none })
}

pub fn Lone.is_money(self, terms: [Term]) -> Bool {
  not terms[@first..@end].any(term => term.meaning is :rate(_))
}

// The amount whose unit is the term at `at`.
fn around(terms: [Term], at: Int) -> Lone? {
  if not phrases.is_money_or_rate(terms[at..at + 1]) { return none }

  lone = try match (ending_with(terms, at), beginning_at(terms, at)) {
    (some(earlier), some(later)) if goes_with_later(terms, earlier, later) => some(later)
    (earlier, later) => earlier else later
  }

  is_rate = terms[at].meaning is :rate(_)
  size = lone.end - lone.first
  Lone {
    ..lone,
    first: if lone.is_words { lone.first } else { lone_figures.with_sign(terms, lone.first) },
    end: lone.first
      + if is_rate { size } else { endings.whole_size(terms[lone.first..], size, lone.is_words) },
  }
}

// As "5%" does. The fraction in "ten and 50/100 dollars" is a part of the words.
fn ending_with(terms: [Term], at: Int) -> Lone? {
  spelled = lone_words.start(terms, at)
  if lone_figures.start(terms, at) is some(first)
      and not (spelled is some(earlier)
        and earlier < first
        and numerals.is_fraction(terms[first].text)) {
    return Lone { first, end: at + 1, is_words: false }
  }

  Lone { first: try spelled, end: at + 1, is_words: true }
}

// As "USD 5" does. The numbers in "USD: 5%" and "in dollars ten euros" have units of their own.
fn beginning_at(terms: [Term], at: Int) -> Lone? {
  lone = if lone_figures.end(terms, at) is some(end) {
    Lone { first: at, end, is_words: false }
  } else {
    Lone { first: at, end: try lone_words.end(terms, at), is_words: true }
  }

  next = terms.get(lone.end) else return lone
  is_for_next_unit = not next.begins_field()
    and (next.meaning is :rate(_)
      or (next.is_unit() and not begins_money(terms, at) and not has_number_after(terms, lone.end)))
  if is_for_next_unit { none } else { lone }
}

// Whether a currency that stands between two numbers is the later one's. Words get the benefit of
// the doubt, since they mustn't pass unnoticed.
fn goes_with_later(terms: [Term], earlier: Lone, later: Lone) -> Bool {
  (unit, next) = (terms[later.first], terms[later.first + 1])
  if next.gap == :nothing { return true }
  if not has_number_after(terms, later.first) { return false }

  // "two USD 500 notes"
  if earlier.is_words {
    could_be_count = earlier.first == later.first - 1 or unit.gap.starts_line()
    return could_be_count and not later.is_words and not unit.is_spelled_out()
  }

  if unit.gap != :space { return unit.gap.starts_line() }

  if later.is_words { return true }

  // "Layer 1 USD 500", but not "500 USD 600 USD 700 USD".
  is_chain = terms[earlier.first].text.size > 2
    and terms.get(later.end) is some(after)
    and after.is_any_currency()
    and not after.gap.starts_line()
  not unit.is_spelled_out() and not is_chain
}
