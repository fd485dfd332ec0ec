// What the tests share. The model speller is in speller.tests.
import ./amount { Amount }
import ./pair { Side, Verdict }
import ./pairing
import ./strict

// Fills in a template. In every test, <words> stands for a number or an amount in words, <figure>
// for one in figures, and # for a blank. Any other placeholder is named too, as <code> is.
pub fn worded(template: Str, words: Str = "", figure: Str = "") -> Text {
  template.replace("<words>", words).replace("<figure>", figure)
}

// The verdict on each pair that plain `check` finds.
pub fn verdicts(wording: Str) -> List<Verdict> {
  pairing.find(wording).pairs.map(pair => pair.verdict())
}

// The same with `--strict`, which finds a certificate's pairs too.
pub fn strict_verdicts(wording: Str) -> List<Verdict> {
  strict.find(wording).pairs.map(pair => pair.verdict())
}

// Shows each pair as its words' amount and its figure's, with = between them if they agree.
pub fn pairs(wording: Str) -> Text {
  pairing.find(wording).pairs
    .map(pair => {
      sign = if pair.verdict() == :agrees { "=" } else { "≠" }
      "{show_amount(pair.words_amount())} {sign} {show_amount(pair.figure_amount())}"
    })
    .join("; ")
}

// What each side reads as by itself.
pub fn readings(sides: [Side]) -> List<Text> { sides.map(side => show_amount(side.amount_alone())) }

// An amount that can't be read shows as a question mark.
pub fn show_amount(amount: Amount?) -> Text { amount?.show() else "?" }
