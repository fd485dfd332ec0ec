// Checks as `pairing` does, and then accounts for all other money and rates.
import ./leftovers
import ./lone
import ./pairing { Findings }

pub fn find(wording: Str) -> Findings {
  var findings = pairing.find(wording)
  terms = leftovers.of(wording, findings)
  findings.lone_figures = lone.find(terms).map(figure => figure.side(terms))
  findings
}
