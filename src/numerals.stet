// Reads a numeral, such as "1,250.50" or "3/4".
import ./ratio { Ratio }

// Returns none if it's malformed. A point is always a decimal point.
pub fn value(numeral: Str) -> Ratio? {
  if numeral.cut('/') is (above, some(below)) {
    return (try ratio.from_digits(above)).over(try ratio.from_digits(below))
  }

  (whole, places) = numeral.cut('.')
  if not is_well_grouped(whole.split(',').list()) { return none }
  ratio.from_digits(whole.replace(",", ""), places else "")
}

pub fn is_fraction(numeral: Str) -> Bool { numeral.has('/') }

// Whether it gives the cents as a cheque does, as "50/100" or a dinar's "250/1000".
pub fn is_cents(numeral: Str) -> Bool { numeral.cut('/').1 is some("100" | "1000") }

// Whether a European drafter could mean thousands by its point, as in "250.000".
pub fn is_dotted(numeral: Str) -> Bool {
  (whole, some(places)) = numeral.cut('.') else return false
  whole.size is 1..=3 and whole[0] != '0' and places.size == 3
}

// Whether the commas stand as in 1,250,000, or as in the Indian 12,50,000. A lost or an extra digit
// usually shows here first.
fn is_well_grouped(groups: [Str]) -> Bool {
  [first, .., last] = groups else return true
  middle = groups[1..groups.size - 1]
  last.size == 3 and (is_grouped_by(first, middle, 3) or is_grouped_by(first, middle, 2))
}

fn is_grouped_by(first: Str, middle: [Str], size: Int) -> Bool {
  1 <= first.size <= size and not first.starts_with("0") and middle.all(group => group.size == size)
}

fn shown(numeral: Str) -> Text? { value(numeral).map(value => value.show()) }

test shown {
  "0"          => "0"
  "1250000.50" => "1,250,000.5"
  "12,50,000"  => "1,250,000"
  ".125"       => "0.125"
  "3/4"        => "0.75"
  "10,00"      => none
  "1,0000"     => none
  "1000,000"   => none
  "100,00,000" => none
  "0,500"      => none
  "1.000,50"   => none
  "4.2.1"      => none
  "1/1/09"     => none
  "1/0"        => none
}
