// Checks as `pairing` does, and then accounts for all other money and rates.
import ./certificates
import ./leftovers
import ./lone
import ./pair { Pair }
import ./pairing { Findings }

pub fn find(wording: Str) -> Findings {
  var findings = pairing.find(wording)
  terms = leftovers.of(wording, findings)
  matched = certificates.find(terms, lone.find(terms))
  findings.pairs += matched.pairs.map(pair => Pair {
    words: pair.words.side(terms),
    figure: pair.figure.side(terms),
  })

  for amount in matched.lone {
    edit sides = if amount.is_words { findings.lone_words } else { findings.lone_figures }
    sides.push(amount.side(terms))
  }

  findings
}
