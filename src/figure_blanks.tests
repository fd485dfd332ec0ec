import ./helpers { show_amount, verdicts }
import ./pairing
import ./report
import ./strict

fn listed(wording: Str) -> Text {
  report.listing("", wording, pairing.find(wording), lists_all: true)
}

test "a marker with no words is reported where it stands" {
  marker = each("[figure]", `\[figure\]`, `\[figure]`)
  expect listed("Pay **{marker}**, [words] or\n{marker}") == """
    :1:7: {marker} has no words of its own
    :1:{11 + marker.size}: [words] has no figure of its own
    :2:1: {marker} has no words of its own

    """
}

test "no markup hides a marker" {
  wording =
    each(`<span title="[figure]">`, `[figure]{.underline}`, "![figure](a.png)", "[[figure]]")
  expect listed(wording).count("[figure] has no words of its own") == 1
  expect not strict.find(wording).is_clean()
}

test "nothing else is a marker" {
  expect listed("ten euros ({each("[Figure]", "[figure 1]", "[figures]", "figure", "[figure")})")
    == ""
}

test "a marker in a remark doesn't hide a disagreement" {
  wording = each("ten euros (€12, or [figure])", "€12 (ten euros or [figure])")
  expect verdicts(wording) == [:disagrees(:value)]
}

// What the words for each blank read as, where # stands for the marker in its brackets.
fn words_for(wording: Str) -> Text {
  findings = pairing.find(wording.replace("#", "([figure])"))
  expect findings.labels.is_empty() and findings.doubts.is_empty()
  expect findings.pairs.count(pair => pair.has_figure_blank) + findings.stray_blanks.size
    == wording.count("#") + wording.count("[figure]")

  findings.pairs.map(pair => show_amount(pair.words_amount())).join("; ")
}

test words_for {
  "Euros Ten #, Euros Six Only #"            => "EUR 10.00; EUR 6.00"
  "ten euros, # or ten per cent. #"          => "EUR 10.00; 10%"
  "ten # euros, two # copies, six days #"    => "EUR 10.00; 2; 6"
  "ten euros any one package #"              => "EUR 10.00"
  "ten euros any one # package"              => "1"
  "five per cent per annum: #"               => "5%"
  "ten # USD 500 notes"                      => "10"
  "one-half of one # per cent"               => "0.5%"
  "fourty euros #, Egyptian Pounds Ten #"    => "?; ?"
  "Clause four # days, per item five # days" => "4; 5"
  "Endorsement Euros Fifty #"                => "EUR 50.00"
}

test "a number after a currency is a sum, unless it counts what follows" {
  expect words_for("ten pounds fifty #{each("", " is due", " plus tax", " less tax")}")
    == "GBP 10.50"
  expect words_for("in Euros Ten # net") == "EUR 10.00"
  expect words_for("Euros Ten #{each(" applies", "\nPackages: 20")}") == "EUR 10.00"

  before = each("ten dollars", "in euros", "fourty euros and", "has won")
  expect words_for("{before} {each("thirty # days", "thirty days #", "thirty # times")}") == "30"
  expect words_for("ten euros and fifty # pence") == "GBP 0.50"
}

test "a marker has no words where a figure would have none, or where it isn't alone" {
  wording = each(
    "#",
    "two copies #",
    "ten euros net #",
    "ten euros. #",
    "ten, #",
    "€10 #",
    "the twenty-first #",
    "ten euros for any one package #",
    "ten euros [figure]",
    "ten euros [[figure]]",
    "ten euros (EUR [figure])",
    "ten euros (say [figure])",
    "ten euros ([figure] each)",
    "ten euros ([figure]",
    "ten per cent ([figure]%)",
  )
  expect words_for(wording) == ""
}

test "a clause's number isn't paired with a marker" {
  expect words_for(each("Clause four #", "Clauses four # and five #", "under four #(a)")) == ""
}

test "the end of words with a slip in them isn't taken for the whole" {
  words = each(
    "Fve Hundred and Ten Euros #",
    "Two Thousand Fve Hundred and Ten # days",
    "fve thousand, two hundred euros each loss #",
    "fve pounds and ten pence #",
  )
  expect words_for(words) == "?"

  before =
    each("between one thousand and", "per thousand,", "$2 million and", "five (5) million and")
  expect words_for("{before} two thousand euros #").ends_with("EUR 2,000.00")
}
