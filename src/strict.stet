// Checks as `pairing` does, and then accounts for all other money and rates.
import ./certificates
import ./leftovers
import ./lone
import ./pair { Pair }
import ./pairing { Findings }
import ./terms { Term }

pub fn find(wording: Str) -> Findings {
  // Nothing that plain `check` finds is dropped or changed. A blank is in its pair, or is stray.
  claim {
    plain = pairing.find(wording)
    result.pairs.starts_with(plain.pairs)
      and result.doubts == plain.doubts
      and result.stray_blanks == plain.stray_blanks
      and result.labels == plain.labels
  }

  // The harm to rule out: a wording passes only because it was checked more strictly.
  claim if result.is_clean() { pairing.find(wording).is_clean() }
  claim if wording.contains("[figure]") { result.has_unfilled_blank() }

  findings = pairing.find(wording)
  with_rest(findings, leftovers.of(wording, findings))
}

fn with_rest(take findings: Findings, terms: [Term]) -> Findings {
  // The harm to rule out: words that were found pass, though no figure agrees with them.
  claim if result.is_clean() {
    every amount in lone.find(terms) {
      if amount.is_words {
        any pair in result.pairs {
          pair.words == amount.side(terms) and pair.verdict() == :agrees
        }
      }
    }
  }

  claim if result.is_clean() {
    every pair in (old findings).pairs { pair.verdict() == :agrees }
  }

  matched = certificates.find(terms, lone.find(terms))
  findings.pairs += matched.pairs.map(pair => Pair {
    words: pair.words.side(terms),
    figure: pair.figure.side(terms),
  })

  findings.lone_words =
    matched.lone.filter(amount => amount.is_words).map(words => words.side(terms))
  findings.lone_figures =
    matched.lone.filter(amount => not amount.is_words).map(figure => figure.side(terms))
  findings
}
