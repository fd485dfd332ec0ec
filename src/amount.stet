// An amount, and the rule that decides whether two of them agree.
import ./currency { Currencies }
import ./ratio { Ratio }

pub table Rate | parts: u64 | sign: Str | singular: Str | plural: Str {
  per_cent     | 100        | "%"       | "per cent"    | "per cent"
  per_mille    | 1000       | "‰"       | "per mille"   | "per mille"
  basis_points | 10_000     | " bps"    | "basis point" | "basis points"
}

pub type Unit = number | rate(Rate) | money(Currencies)

pub data Amount { value: Ratio, unit: Unit = :number }

pub type Parts = u64 where it > 0

// How an amount was put: as a lone fraction, as so many of a minor unit, or in any other way.
pub type Form = fraction | minor(Parts) | ordinary

// One side of a pair, as it reads without the other.
// - `is_dotted` is true of a figure such as "250.000", with no scale, whose point could mark its
//   thousands.
// - `lacks_country` is true of money such as plain "pesos". It's compared as the one known currency
//   of that name, but no blank is filled with that country.
pub data Stated {
  amount: Amount,
  form: Form = :ordinary,
  is_dotted: Bool = false,
  lacks_country: Bool = false,
}

pub table Difference | text: Str {
  value              | "in value"
  currency           | "in currency"
  value_and_currency | "in value and currency"
  unit               | "in unit"
}

// How many of the unit make one.
fn Unit.parts(self) -> u64 {
  claim result == parts_of(self)

  if self is :rate(rate) { rate.parts } else { 1 }
}

spec fn parts_of(unit: Unit) -> Int {
  match unit {
    :rate(:per_cent) => 100
    :rate(:per_mille) => 1000
    :rate(:basis_points) => 10_000
    :number | :money(_) => 1
  }
}

// Whether the two are the same quantity of the same thing. A plain number can equal a rate, as
// one-half equals 50%, but only money can equal money.
pub spec fn is_same_amount(a: Amount, b: Amount) -> Bool {
  ratio.is_same_value(a.value, parts_of(a.unit), b.value, parts_of(b.unit))
    and match (a.unit, b.unit) {
      (:money(ours), :money(theirs)) => any currency in ours { theirs.has(currency) }
      (:money(_), _) | (_, :money(_)) => false
      else => true
    }
}

// Returns none if the two agree.
pub fn difference(a: Amount, b: Amount) -> Difference? {
  claim (result is none) == is_same_amount(a, b)

  is_equal = a.value.divided_by(a.unit.parts()).equals(b.value.divided_by(b.unit.parts()))
  match (a.unit, b.unit) {
    (:money(ours), :money(theirs)) if currency.in_common(ours, theirs) is none => if is_equal {
      :currency
    } else {
      :value_and_currency
    }
    (:money(_), :number | :rate(_)) | (:number | :rate(_), :money(_)) => :unit
    else => if is_equal { none } else { :value }
  }
}

// Writes it exactly, as in "USD 1,250.50", "1,250.50 dollars" or "2.5%".
pub fn Amount.show(self) -> Text {
  match @unit {
    :number => @value.show()
    :rate(rate) => "{@value.show()}{rate.sign}"
    :money([only]) => "{only.code()} {@value.show(only.places)}"
    :money(several) => {
      nouns = Set.of(several.map(currency => currency.noun(is_one: false))).keys()

      // "Fifty cents" could be dollars or euros, but it's cents in either.
      first = several[0]
      if nouns.size > 1
          and several.all(
            other => other.places == 2 and other.minor_noun(false) == first.minor_noun(false)
          ) {
        return "{@value.times(ratio.of(100)).show()} {first.minor_noun(is_one: false)}"
      }

      "{@value.show(first.places)} {nouns.join(" or ")}"
    }
  }
}

// An amount that's given only in a minor unit, such as fifty cents.
pub fn in_minor_units(count: Ratio, currencies: Currencies) -> Stated? {
  parts = try currency.minor_parts(currencies)
  Stated {
    amount: Amount { value: count.divided_by(parts), unit: :money(currencies) },
    form: :minor(parts),
  }
}

pub fn is_rate(stated: Stated?) -> Bool { stated?.amount.unit is some(:rate(_)) }

// Whether it was read, and has no unit.
pub fn is_plain(stated: Stated?) -> Bool { stated?.amount.unit == some(:number) }
