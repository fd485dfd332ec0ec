// Finds the money and rates that are in no pair, by looking on both sides of each unit.
import ./figures
import ./lone_figures
import ./pair { Side, side_of }
import ./terms { Term }

// An amount's terms run from `first` up to `end`.
pub data Lone { first: Int, end: Int }

// They're in the order of the wording, and no term is in two of them.
pub fn find(terms: [Term]) -> List<Lone> {
  var found = List<Lone>(), from = 0
  for at in 0..terms.size {
    if at < from { continue }

    lone = around(terms[from..], at - from) else continue
    found.push(Lone { ..lone, first: from + lone.first, end: from + lone.end })
    from += lone.end
  }

  found
}

pub fn Lone.side(self, terms: [Term]) -> Side {
  own = terms[@first..@end]
  figure = figures.read_start(own)
  side_of(own, if figure?.size == own.size { figure?.stated } else { none })
}

// The amount whose unit is the term at `at`.
fn around(terms: [Term], at: Int) -> Lone? {
  unit = terms[at]
  if not (unit.is_unit() or unit.is_other_currency() or figures.is_pence(unit)) { return none }

  beginning_at(terms, at) else ending_with(terms, at)
}

// As "5%" does.
fn ending_with(terms: [Term], at: Int) -> Lone? {
  Lone { first: try lone_figures.start(terms, at), end: at + 1 }
}

// As "USD 5" does. The number in "USD: 5%" has a unit of its own.
fn beginning_at(terms: [Term], at: Int) -> Lone? {
  lone = Lone { first: at, end: try lone_figures.end(terms, at) }
  if terms.get(lone.end)?.meaning is some(:rate(_)) { none } else { lone }
}
