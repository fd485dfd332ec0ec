// Writes an amount in figures, in the house style. Nothing is rounded.
import ./currency { Currencies }
import ./pair { Side }
import ./ratio { Ratio }

// As in "EUR 10,000.00", "12.5%" or "30". Returns none if the words have no exact figure.
pub fn figure_for(words: Side) -> Text? {
  stated = try words.stated
  value = stated.amount.value

  // A unit that follows the bracket isn't repeated, and "fifty (50) cents" counts cents.
  if words.unit is not none {
    return decimal(if stated.form is :minor(parts) { value.times(ratio.of(parts)) } else { value })
  }

  match stated.amount.unit {
    :number => decimal(value)
    :rate(rate) => "{try decimal(value)}{rate.sign}"
    :money(_) if stated.lacks_country => none
    :money(currencies) => money(value, currencies)
  }
}

fn decimal(value: Ratio) -> Text? {
  if value.digits() is none { none } else { value.show() }
}

fn money(value: Ratio, currencies: Currencies) -> Text? {
  places = currencies[0].places
  if (try value.digits()).places.size > places { return none }

  match currencies {
    [only] => "{only.code()} {value.show(places)}"
    _ if currencies.all(shared => shared.noun(is_one: true) == "dollar") => "${value.show(places)}"
    else => none
  }
}
