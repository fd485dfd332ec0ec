// Checks as `pairing` does, and then accounts for all other money and rates.
import ./leftovers
import ./lone
import ./pairing { Findings }

pub fn find(wording: Str) -> Findings {
  var findings = pairing.find(wording)
  terms = leftovers.of(wording, findings)
  for amount in lone.find(terms) {
    edit sides = if amount.is_words { findings.lone_words } else { findings.lone_figures }
    sides.push(amount.side(terms))
  }

  findings
}
