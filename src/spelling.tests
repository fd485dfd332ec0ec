import ./amount { Amount, Rate, Unit }
import ./figures
import ./terms
import ./words

fn figure_of(text: Str) -> Stated {
  (figures.read_start(terms.read(text)) else panic("it's a figure")).stated
}

fn spelled(figure: Str) -> Text? { with_unit(figure_of(figure)) }

test spelled {
  "0"                                     => "zero"
  "1,005"                                 => "one thousand and five"
  "2,300,140"                             => "two million three hundred thousand one hundred and forty"
  "USD 12,550.25"                         => "twelve thousand five hundred and fifty US dollars and twenty-five cents"
  "$1.01"                                 => "one dollar and one cent"
  "£1.5m"                                 => "one million five hundred thousand pounds sterling"
  "€0.50"                                 => "zero euros and fifty cents"
  "KWD 2.050"                             => "two Kuwaiti dinars and fifty fils"
  "USD 0.125"                             => "zero point one two five US dollars"
  "2.05%"                                 => "two point zero five per cent"
  "33 1/3%"                               => "thirty-three and one-third per cent"
  "3/4"                                   => "three-quarters"
  "21/32"                                 => "twenty-one thirty-seconds"
  "1 bp"                                  => "one basis point"
  "EUR 1 1/3"                             => "one and one-third euros"
  "¥500"                                  => none
  "1/101"                                 => none
  "1000000000000000000000000000000000000" => none
}

test "words can go before a unit that's already written" {
  expect without_unit(figure_of("$5.05")) == ["five and 05/100", "five", "five"]
  expect without_unit(figure_of("5%")) == ["five"]
}

test "words can be capitalized" {
  expect in_casing("sixty-one US dollars and one øre", :capitalized)
    == "Sixty-One US Dollars and One Øre"
}

fn reads_back(figure: Stated, casing: Casing = :lower) -> Bool {
  text = with_unit(figure) else return false
  back = words.read(terms.read(in_casing(text, casing))) else return false
  back.amount.unit == figure.amount.unit and back.amount.value.equals(figure.amount.value)
}

test "every number below 20,000 reads back" {
  for value in 0..20_000 {
    expect reads_back(Stated { amount: Amount { value: ratio.of(u64(value)) } })
  }
}

test "every fraction that has a name reads back" {
  for parts in 2..100 {
    for above in 1..2 * parts {
      value = ratio.fraction(u64(above), u64(parts))
      expect reads_back(Stated { amount: Amount { value }, form: :fraction })
    }
  }
}

type Places = Int where 0 <= it <= 4
type Zeros = Int where 0 <= it <= 16

test "money and rates read back" (
  digits: u64,
  zeros: Zeros,
  places: Places,
  currency: Currency,
  rate: Rate,
  casing: Casing,
) {
  value = ratio.of(digits).times(ratio.power_of_ten(zeros)).divided_by(u64(10.pow(places)))
  expect reads_back(Stated { amount: Amount { value, unit: :money([currency]) } }, casing)
  expect reads_back(Stated { amount: Amount { value, unit: :rate(rate) } }, casing)
}
