import ./helpers { worded }
import ./pair { Verdict }
import ./pairing
import ./strict

// The figures that were paired with a certificate's words, as they're written.
fn partners(wording: Str) -> Text {
  strict.find(wording).pairs[pairing.find(wording).pairs.size..]
    .map(pair => wording[pair.figure.span.start..pair.figure.span.end])
    .join("; ")
}

test partners {
  "€1 (in words) ten euros"                         => "€1"
  "| €1 |\n|---|\n| **IN\nWORDS:** | _ten euros_ |" => "€1"
  "€1. Say — ten euros"                             => "€1"
  "Say ten euros [in figures]: €2"                  => "€2"
  "€1\n\nIn words: ten euros"                       => "€1"
  "In words: ten euros\n\nIn figures: €2"           => "€2"
  "€1 in thirty (30) days, say ten euros"           => "€1"
  "€1 say ten euros in figures €2"                  => "€2"
  "in figures €1 say ten euros in figures €2"       => "€1"
  "€1 say ten euros €2"                             => "€1"
  "€1 say ten euros, say two euros"                 => "€1"
  "say ten euros in figures €2 say two euros"       => "€2"
}

test "words find no partner without their cue, or beyond its reach" {
  wording = each(
    "€1, ten euros",
    "€1, words: ten euros",
    "€1, say total ten euros",
    "€1, say & ten euros",
    "€1, in figures: ten euros",
    "say ten euros €2",
    "say ten euros, say €2",
    "€1\n\nGoods\n\nsay ten euros",
    "say ten euros\n\nGoods\n\nin figures €2",
    "1% say ten euros",
    "€1 say ten per cent",
    "€1 at 2% say ten euros",
    "€1 or two euros, say ten euros",
    "€1 at two per cent (2%), say ten euros",
    "€1 at two (2) per cent, say ten euros",
    "€1 or [words] (€5), say ten euros",
    "€1 or Euros Two (2), say ten euros",
    "€1 or two (2) million euros, say ten euros",
    "€1 or five hundred euros (50), say ten euros",
  )
  expect partners(wording) == "" and not strict.find(wording).is_clean()
}

test "a certificate's pair is judged like any other" {
  (figure, words, verdict) = each(
    ("USD 10.50", "US Dollars Ten and Cents Fifty Only", Verdict.agrees),
    ("$10", "Canadian Dollars Ten", Verdict.agrees),
    ("USD 10.51", "US Dollars Ten and Fifty Cents", Verdict.disagrees(:value)),
    ("CAD 10", "ten US dollars", Verdict.disagrees(:currency)),
    ("EUR 10.000", "ten euros", Verdict.unreadable),
    ("THB 10", "ten euros", Verdict.unreadable),
    ("GBP 10", "Egyptian Pounds Ten", Verdict.unreadable),
    ("USD 10", "Dollars Ten Jamaican", Verdict.unreadable),
    ("EUR 10,000", "Euros Ten Thousand Fve Hundred", Verdict.unreadable),
  )
  for wording in ["Sum: {figure}\nSay: {words}", "Say: {words}\nIn figures: {figure}"] {
    found = strict.find(wording)
    expect found.pairs.map(pair => pair.verdict()) == [verdict]
    expect found.lone_words.is_empty() and found.lone_figures.is_empty()
  }
}

table Field   | text: Str                   | is_words: Bool | is_figure: Bool | is_cued: Bool | is_sum: Bool {
  figure      | "Value: €<figure>"          | false          | true            | false         | true
  cued_figure | "Sum in figures: €<figure>" | false          | true            | true          | true
  words       | "Fee: Euros Two"            | true           | false           | false         | true
  cued_words  | "Sum in words: Euros Two"   | true           | false           | true          | true
  rate        | "Rate in figures: 2%"       | false          | false           | false         | true
  cued_rate   | "Say: two per cent"         | false          | false           | false         | true
  paired      | "Duty: two euros (€2)"      | false          | false           | false         | true
  count       | "Notice: two (2) days"      | false          | false           | false         | false
  prose       | "Goods: under deck"         | false          | false           | false         | false
}

// Follows the rules in README.md and NOTES.md, and tries every field as a partner. Each figure is
// its field's number.
test "partners are chosen as a plain model chooses them" (fields: List<(Field, Bool)>) {
  wording = List
    .filled_by(fields.size, at => {
      (field, begins_paragraph) = fields[at]
      "{if begins_paragraph { "\n\n" } else { "\n" }}{worded(field.text, figure: "{at}")}"
    })
    .join("")

  var taken = List<Int>()
  for at, (field, _) in fields {
    if field != :cued_words { continue }

    var earlier: Int? = none, later: Int? = none
    for other, (candidate, _) in fields {
      (low, high) = (min(at, other), max(at, other))
      if not candidate.is_figure or taken.has(other) { continue }
      if fields[low + 1..high + 1].count(((_, begins_paragraph)) => begins_paragraph) > 1 {
        continue
      }

      if fields[low + 1..high].any(((between, _)) => between.is_sum) { continue }
      if other < at { earlier = other } else if candidate.is_cued { later = other }
    }

    chosen = if earlier is some(first) and fields[first].0.is_cued {
      earlier
    } else {
      later else earlier
    }

    if chosen is some(partner) { taken.push(partner) }
  }

  expect (wording, partners(wording)) == (wording, taken.map(at => "€{at}").join("; "))

  found = strict.find(wording)
  words = fields.count(((field, _)) => field.is_words or field == :cued_rate)
  figures = fields.count(((field, _)) => field.is_figure or field == :rate)
  expect (found.lone_words.size, found.lone_figures.size)
    == (words - taken.size, figures - taken.size)
}
