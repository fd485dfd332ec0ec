import ./pairing
import ./report
import ./strict

fn listed(wording: Str) -> Text {
  report.listing("", wording, pairing.find(wording), lists_all: true)
}

test "a marker with no words is reported where it stands" {
  marker = each("[figure]", `\[figure\]`, `\[figure]`)
  expect listed("Pay **{marker}**, [words] or\n{marker}") == """
    :1:7: {marker} has no words of its own
    :1:{11 + marker.size}: [words] has no figure of its own
    :2:1: {marker} has no words of its own

    """
}

test "no markup hides a marker" {
  wording =
    each(`<span title="[figure]">`, `[figure]{.underline}`, "![figure](a.png)", "[[figure]]")
  expect listed(wording).count("[figure] has no words of its own") == 1
  expect not strict.find(wording).is_clean()
}

test "nothing else is a marker" {
  expect listed("ten euros ({each("[Figure]", "[figure 1]", "[figures]", "figure", "[figure")})")
    == ""
}

test "a marker in a remark doesn't hide a disagreement" {
  wording = each("ten euros (€12, or [figure])", "€12 (ten euros or [figure])")
  expect pairing.find(wording).pairs.map(pair => pair.verdict()) == [:disagrees(:value)]
}
