// A plain model that spells a whole number in American style. It shares nothing with spelling.stet
// or the vocabulary, so a slip in those can't be in the tests too.

const ones = "zero one two three four five six seven eight nine ten eleven twelve thirteen fourteen fifteen sixteen seventeen eighteen nineteen".words()
  .list()

const tens = "- - twenty thirty forty fifty sixty seventy eighty ninety".words().list()

const scales: List<(Int, Text)> = [
  (1_000_000_000, "billion"),
  (1_000_000, "million"),
  (1000, "thousand"),
  (100, "hundred"),
]

pub fn say(number: Int) -> Text {
  for (size, name) in scales {
    if number >= size {
      return "{say(number / size)} {name}"
        + if number % size == 0 { "" } else { " {say(number % size)}" }
    }
  }

  if number < 20 { return ones[number] }
  tens[number / 10] + if number % 10 == 0 { "" } else { "-{ones[number % 10]}" }
}
