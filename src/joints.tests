// Whatever may stand around one side of a pair may stand around the other, in either order.
import ./filling
import ./helpers { pairs }

data Sides { words: Text, figure: Text, reading: Text }

const sums: List<Sides> = [
  Sides { words: "ten euros", figure: "€12", reading: "EUR 10.00 ≠ EUR 12.00" },
  Sides {
    words: "Euros Ten Thousand",
    figure: "EUR 1.2m",
    reading: "EUR 10,000.00 ≠ EUR 1,200,000.00",
  },
  Sides {
    words: "ten and 50/100ths euros",
    figure: "1,200 EUR",
    reading: "EUR 10.50 ≠ EUR 1,200.00",
  },
  Sides { words: "five per cent", figure: "6%", reading: "5% ≠ 6%" },
]

const closings: List<Text> = ["", " only", " only.", " exactly", "/-", ".--", ",-", "/- only"]

const qualifiers: List<Text> = [
  "",
  " any one vessel",
  " each and every loss",
  " per annum",
  " p.a.",
]

const separators: List<Text> = [" ", ", ", ": ", " - ", " — "]

const introductions: List<Text> = [
  "", "say: ", "Say Total ", "amount in words - ", "only ", "i.e. ",
]

// Everything that may come between the first side and the second.
fn joints() -> List<Text> {
  var all = List<Text>()
  for closing in closings {
    for qualifier in qualifiers {
      for separator in separators {
        all.extend(
          introductions.map(introduction => "{closing}{qualifier}{separator}({introduction}")
        )
      }
    }
  }

  all
}

test "a pair is found in either order, whatever joins its sides" {
  for joint in joints() {
    for sum in sums {
      for wording in [
        "Pay {sum.words}{joint}{sum.figure}).",
        "Pay {sum.figure}{joint}{sum.words}).",
      ] {
        expect (wording, pairs(wording)) == (wording, sum.reading)
      }
    }
  }
}

test "a blank is filled in either order, whatever joins it to its figure" {
  for joint in joints() {
    for wording in ["Pay [words]{joint}€12).", "Pay €12{joint}[words])."] {
      expect filling.fill(wording) == wording.replace("[words]", "twelve euros")
    }
  }
}

test "a sum in a bracket may be closed too" {
  for closing in closings {
    for wording in [
      "ten euros (€1,200{closing})",
      "ten euros (1,200{closing})",
      "€1,200 (ten euros{closing})",
      "€1,200 (ten{closing})",
    ] {
      expect (wording, pairs(wording)) == (wording, "EUR 10.00 ≠ EUR 1,200.00")
    }
  }
}
