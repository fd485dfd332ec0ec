import ./filling
import ./helpers { pairs }

// A side as it's settled, and the ways that a draft may mark it.
data Marked { plain: Text, drafts: List<Text> }

const sides: List<(Marked, Marked)> = [
  (
    Marked {
      plain: "ten thousand euros",
      drafts: ["[ten thousand euros]", "[ten thousand] euros", "[ten] thousand euros"],
    },
    Marked { plain: "EUR 12,000", drafts: ["[EUR 12,000]", "EUR [12,000]", "[EUR] 12,000"] },
  ),
  (
    Marked {
      plain: "US Dollars Ten Only",
      drafts: ["[US Dollars Ten Only]", "US Dollars [Ten] Only"],
    },
    Marked { plain: "$12", drafts: ["[$12]", "$[12]"] },
  ),
  (
    Marked { plain: "two and a half per cent", drafts: ["[two and a half] per cent"] },
    Marked { plain: "3%", drafts: ["[3%]", "[3]%"] },
  ),
  (Marked { plain: "thirty", drafts: ["[thirty]"] }, Marked { plain: "31", drafts: ["[31]"] }),
]

test "a pair reads the same, whichever parts of it a draft marks" {
  for (words, figure) in sides {
    expected = pairs("We pay {words.plain} ({figure.plain}) now.")
    expect expected.contains(" ≠ ") and not expected.contains(";")
    for spelled in words.drafts + [words.plain] {
      for written in figure.drafts + [figure.plain] {
        for wording in ["We pay {spelled} ({written}) now.", "We pay {written} ({spelled}) now."] {
          expect (wording, pairs(wording)) == (wording, expected)
        }
      }
    }
  }
}

test "a pair's own square brackets still count" {
  pair =
    each("ten euros [€12]", "€12 [ten euros]", "ten euros a day [€12]", "€12 a day [ten euros]")
  for wording in ["{pair} (the Fee)", "(1) {pair} (2) costs", "({pair})"] {
    expect (wording, pairs(wording)) == (wording, "EUR 10.00 ≠ EUR 12.00")
  }
}

test "a label or a footnote's number before a pair isn't a part of it" {
  pair = each("100 (one hundred)", "one hundred (100)", "[100] (one hundred)")
  expect pairs("[1] costs [2] {pair} days") == "100 = 100"
}

test "a blank is filled from a marked figure" {
  expect filling.fill("[12] ([words]) days, [words] (EUR [5])")
    == "[12] (twelve) days, five euros (EUR [5])"
}
