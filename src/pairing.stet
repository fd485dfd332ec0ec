// Decides which words and figures in a wording form pairs.
import ./adjacent
import ./amount { is_plain }
import ./brackets { Bracket, Held }
import ./drafting
import ./figure_blanks
import ./joints
import ./labels { Candidate }
import ./pair { Pair, Side, Span, side_of, span_of }
import ./phrases { Context, could_repeat }
import ./restated
import ./terms { Term }
import ./words_blanks

// A bracket that could be a label, or a wrong figure for the words before it.
pub data Doubt { bracket: Span, words: Span }

// Each list is in the order of the wording, except that a certificate's pairs come last.
// - `labels`: the brackets that follow an amount in words, but were taken as labels beyond doubt.
// - `stray_blanks`: the blanks that are marked for words or for a figure, but are in no pair.
// - `lone_words` and `lone_figures`: the money and rates that are in no pair. Only `strict.find`
//   looks for them.
pub data Findings {
  pairs: List<Pair> = [],
  labels: List<Span> = [],
  doubts: List<Doubt> = [],
  stray_blanks: List<Span> = [],
  lone_words: List<Side> = [],
  lone_figures: List<Side> = [],
}

pub fn Findings.is_clean(self) -> Bool {
  claim result
    == (@doubts.is_empty()
      and @stray_blanks.is_empty()
      and @lone_words.is_empty()
      and (every figure in @lone_figures { figure.amount_alone() is not none })
      and every pair in @pairs { pair.verdict() == :agrees })

  @doubts.is_empty()
    and @stray_blanks.is_empty()
    and @lone_words.is_empty()
    and @lone_figures.all(figure => figure.amount_alone() is not none)
    and @pairs.all(pair => pair.verdict() == :agrees)
}

pub spec fn Findings.has_unfilled_blank(self) -> Bool {
  not @stray_blanks.is_empty() or any pair in @pairs { pair.verdict() == :blank }
}

pub fn find(wording: Str) -> Findings {
  claim every pair in result.pairs { pair.is_faithful(wording) }
  claim result.lone_words.is_empty() and result.lone_figures.is_empty()

  // The harm to rule out: a wording passes with a blank for a figure left in it.
  claim if wording.contains("[figure]") { result.has_unfilled_blank() and not result.is_clean() }

  all_terms = drafting.without_marks(terms.read(wording))
  all_brackets = brackets.find(all_terms)
  var proposed = List<(Bracket, Pair)>(), candidates = Map<Int, Candidate>()
  for bracket in all_brackets {
    invariant every (_, pair) in proposed { pair.words_blank is none and pair.is_faithful(wording) }

    if words_then_figure(all_terms, bracket) is some((pair, candidate)) {
      proposed.push((bracket, pair))
      candidates[bracket.open] = candidate
    } else if figure_blanks.pair_at(wording, all_terms, bracket) is some((pair, candidate)) {
      proposed.push((bracket, pair))
      if candidate is some(plain) { candidates[bracket.open] = plain }
    } else if other_pair(all_terms, bracket) is some(pair) {
      proposed.push((bracket, pair))
    }
  }

  found_labels = labels.find(all_terms, all_brackets, candidates)
  var findings = Findings {}
  for (bracket, pair) in take proposed {
    if found_labels.get(bracket.open) is some(label) {
      if pair.has_figure_blank { continue }  // Its marker is reported as stray.

      span = span_of(all_terms[bracket.open..bracket.after(all_terms)])
      if label == :unsure and pair.verdict() != :agrees {
        // A measure isn't in the pair's words, but it's quoted here, as in "thirty days".
        words = Span { ..pair.words.span, end: all_terms[bracket.open - 1].end }
        findings.doubts.push(Doubt { bracket: span, words })
      } else {
        findings.labels.push(span)
      }
    } else if words_blanks.noted(pair, wording, all_terms, bracket) is some(kept) {
      // The words in "€7 (five euros (€5))" go with the figure that follows them, and not with
      // both.
      if findings.pairs.last() is some(last) and last.words.span.end > kept.words.span.start {
        _ = findings.pairs.pop()
      }

      findings.pairs.push(kept)
    }
  }

  findings.stray_blanks =
    words_blanks.stray(all_terms, findings.pairs) + figure_blanks.stray(wording, findings.pairs)
  findings.stray_blanks.sort_by(span => span.start)
  findings
}

// The pairs whose bracket can't be a label, since it holds a unit or words.
fn other_pair(terms: [Term], bracket: Bracket) -> Pair? {
  claim if result is some(pair) { pair.words_blank is none and not pair.has_figure_blank }

  qualified_words_then_figure(terms, bracket)
    else misspelled_then_figure(terms, bracket)
    else restated.figure_then_words(terms, bracket)
    else restated.qualified_figure_then_words(terms, bracket)
}

// Pairs "ten dollars ($10)", "ten (10) per cent" or "ten days (10)".
fn words_then_figure(terms: [Term], bracket: Bracket) -> (Pair, Candidate)? {
  claim if result is some((pair, _)) { pair.words_blank is none and not pair.has_figure_blank }

  known = bracket.figure(terms)
  if known is none and not bracket.has_unknown_currency(terms) { return none }

  held = known else Held { stated: none, size: bracket.end - bracket.first }
  place = try adjacent.place(terms, bracket, is_plain(held.stated), held.measure)
  (end, unit) = (place.end, place.unit)

  // "Euros Ten (10.000)" doesn't pass as a count.
  could_be_dotted_sum =
    held.stated?.is_dotted == some(true) and unit is none and not place.has_measure_after
  is_count = is_plain(held.stated)
    and not could_be_dotted_sum
    and held.stated?.amount.value.is_whole() == some(true)
    and terms[end - 1].is_number_word()
  context = Context { unit, is_count, has_rate_figure: amount.is_rate(held.stated) }
  phrase = try phrases.ending_at(terms, end, context)

  if known is none and phrase.stated?.amount.unit is not some(:money(_)) { return none }
  if held.measure is not none and phrase.stated is not none and not is_plain(phrase.stated) {
    return none
  }

  if held.has_remark
      and not could_repeat(figure_terms(terms, bracket, held), terms[phrase.first..end]) {
    return none
  }

  pair = Pair { words: place.words(terms, phrase), figure: figure_side(terms, bracket, held) }
  (pair, place.candidate(phrase, pair.has_dotted_sum()))
}

// Pairs "ten dollars any one vessel ($10)" or "five per cent per annum (5%)". At that distance,
// only a figure of the words' own kind is taken to repeat them.
fn qualified_words_then_figure(terms: [Term], bracket: Bracket) -> Pair? {
  held = try bracket.figure(terms)
  end = try joints.start_before(terms, bracket.open)
  phrase = try phrases.ending_at(terms, end)

  // At that distance a line may be for something else, as in "M/V ______ of London ($10)".
  if not terms[phrase.first..end].any(term => term.is_unit() or term.is_words_marker()) {
    return none
  }

  if not could_repeat(figure_terms(terms, bracket, held), terms[phrase.first..end]) { return none }

  Pair {
    words: side_of(terms[phrase.first..end], phrase.stated),
    figure: figure_side(terms, bracket, held),
  }
}

// Pairs "ten dolars ($10)", so that it's reported. The word has to begin as the figure's currency
// does, since "two vessels ($10)" is no pair.
fn misspelled_then_figure(terms: [Term], bracket: Bracket) -> Pair? {
  held = try bracket.figure(terms)
  if not phrases.is_misspelled_currency(try terms.get(bracket.open - 1), held.stated) {
    return none
  }

  phrase = try phrases.ending_at(terms, bracket.open - 1)
  Pair {
    words: side_of(terms[phrase.first..bracket.open], none),
    figure: figure_side(terms, bracket, held),
  }
}

fn figure_side(terms: [Term], bracket: Bracket, held: Held) -> Side {
  side_of(figure_terms(terms, bracket, held), held.stated)
}

fn figure_terms(terms: [Term], bracket: Bracket, held: Held) -> [Term] {
  bracket.content(terms)[..held.size]
}
