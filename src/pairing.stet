// Decides which words and figures in a wording form pairs.
import ./amount { is_plain }
import ./blanks
import ./brackets { Bracket, Held }
import ./labels { Candidate }
import ./pair { Pair, Side, Span, span_of }
import ./phrases { Context, could_repeat }
import ./restated
import ./terms { Term }

// Each list is in the order of the wording.
// - `labels`: the brackets that follow an amount in words, but were taken as labels.
// - `stray_blanks`: the blanks that are marked for words, but have no figure.
pub data Findings { pairs: List<Pair> = [], labels: List<Span> = [], stray_blanks: List<Span> = [] }

pub fn Findings.is_clean(self) -> Bool {
  claim result == (@stray_blanks.is_empty() and every pair in @pairs { pair.verdict() == :agrees })

  @stray_blanks.is_empty() and @pairs.all(pair => pair.verdict() == :agrees)
}

pub fn find(wording: Str) -> Findings {
  claim every pair in result.pairs { pair.is_faithful(wording) }

  all_terms = terms.read(wording)
  all_brackets = brackets.find(all_terms)
  var proposed = List<(Bracket, Pair)>(), candidates = Map<Int, Candidate>()
  for bracket in all_brackets {
    invariant every (_, pair) in proposed { pair.blank is none }

    if words_then_figure(all_terms, bracket) is some((pair, candidate)) {
      proposed.push((bracket, pair))
      candidates[bracket.open] = candidate
    } else if other_pair(all_terms, bracket) is some(pair) {
      proposed.push((bracket, pair))
    }
  }

  label_opens = labels.find(all_terms, all_brackets, candidates)
  var findings = Findings {}
  for (bracket, pair) in take proposed {
    if label_opens.has(bracket.open) {
      findings.labels.push(span_of(all_terms[bracket.open..bracket.end + 1]))
    } else if blanks.noted(pair, all_terms, bracket) is some(kept) {
      // The words in "€7 (five euros (€5))" go with the figure that follows them, and not with
      // both.
      if findings.pairs.last() is some(last) and last.words.span.end > kept.words.span.start {
        _ = findings.pairs.pop()
      }

      findings.pairs.push(kept)
    }
  }

  findings.stray_blanks = blanks.stray(all_terms, findings.pairs)
  findings
}

// The pairs whose bracket can't be a label, since it holds a unit or words.
fn other_pair(terms: [Term], bracket: Bracket) -> Pair? {
  claim result?.blank is none

  qualified_words_then_figure(terms, bracket)
    else misspelled_then_figure(terms, bracket)
    else restated.figure_then_words(terms, bracket)
}

// Pairs "ten dollars ($10)", "ten (10) per cent" or "ten days (10)".
fn words_then_figure(terms: [Term], bracket: Bracket) -> (Pair, Candidate)? {
  claim if result is some((pair, _)) { pair.blank is none }

  known = bracket.figure(terms)
  if known is none and not bracket.has_unknown_currency(terms) { return none }

  held = known else Held { stated: none, size: bracket.end - bracket.first }
  end = try words_end(terms, bracket, held)
  unit = bracket.shared_unit(terms, terms[end - 1], held.stated)
  is_count = is_plain(held.stated)
    and held.stated?.amount.value.is_whole() == some(true)
    and terms[end - 1].is_number_word()
  phrase = try phrases.ending_at(terms, end, Context { unit, is_count })

  if known is none and phrase.stated?.amount.unit is not some(:money(_)) { return none }
  if held.measure is not none and phrase.stated is not none and not is_plain(phrase.stated) {
    return none
  }

  if held.has_remark and not could_repeat(held.stated, phrase.stated, terms[phrase.first..end]) {
    return none
  }

  pair = Pair {
    words: Side {
      span: span_of(terms[phrase.first..end]),
      stated: phrase.stated,
      unit: unit.map(term => span_of([term])),
    },
    figure: figure_side(terms, bracket, held),
  }

  is_complete = end < bracket.open or terms[end - 1].is_unit()
  is_measured = not is_complete and terms.get(bracket.end + 1)?.meaning is some(:measure(_))
  is_counting = unit is not none or is_measured
  (pair, Candidate { first: phrase.first, stated: phrase.stated, is_counting, is_complete })
}

// Pairs "ten dollars any one vessel ($10)" or "five per cent per annum (5%)". At that distance,
// only a figure of the words' own kind is taken to repeat them.
fn qualified_words_then_figure(terms: [Term], bracket: Bracket) -> Pair? {
  held = try bracket.figure(terms)
  end = try qualifier_start(terms, bracket.open)
  phrase = try phrases.ending_at(terms, end)
  if not could_repeat(held.stated, phrase.stated, terms[phrase.first..end]) { return none }

  Pair {
    words: Side { span: span_of(terms[phrase.first..end]), stated: phrase.stated },
    figure: figure_side(terms, bracket, held),
  }
}

// Pairs "ten dolars ($10)", so that it's reported. The word has to begin as the figure's currency
// does, since "two vessels ($10)" is no pair.
fn misspelled_then_figure(terms: [Term], bracket: Bracket) -> Pair? {
  held = try bracket.figure(terms)
  :money(currencies) = (try held.stated).amount.unit else return none
  word = try terms.get(bracket.open - 1)
  is_alike =
    currencies.any(currency => word.text.starts_with(currency.noun(is_one: true).first_bytes(3)))
  if word.meaning != :word or not is_alike { return none }

  phrase = try phrases.ending_at(terms, bracket.open - 1)
  Pair {
    words: Side { span: span_of(terms[phrase.first..bracket.open]), stated: none },
    figure: figure_side(terms, bracket, held),
  }
}

fn figure_side(terms: [Term], bracket: Bracket, held: Held) -> Side {
  Side { span: span_of(bracket.content(terms)[..held.size]), stated: held.stated }
}

const max_qualifier_words = 6

// Finds a few words before `end` that follow a unit, and only say what the amount applies to.
fn qualifier_start(terms: [Term], end: Int) -> Int? {
  from = max(end - max_qualifier_words - 1, 0)
  start =
    from + 1 + (try terms[from..end].find_last_where(term => term.is_unit() or term.is_marker()))
  qualifier = terms[start..end]
  if (try qualifier.first()).text is not "per" | "each" | "any" | "every" | "a" | "in" | "of" {
    return none
  }

  for at, term in qualifier {
    is_idiom =
      (qualifier.get(at - 1)?.text else "", term.text[..]) is ("each", "and") | ("any", "one")
    is_neutral = term.meaning is :word | :measure(_) | :reference and not changes_amount(term.text)
    if term.starts_paragraph() or not (is_idiom or is_neutral) { return none }
  }

  start
}

// After one of these, a figure is likely to be some other amount.
fn changes_amount(word: Str) -> Bool {
  word is "and" | "or" | "but" | "plus" | "less" | "minus" | "with" | "to" | "than" | "over"
    | "excess"
}

// Returns where the words would end, after stepping back over what may stand before the bracket.
// Returns none if the two count different things, as in "one year (12 months)".
fn words_end(terms: [Term], bracket: Bracket, held: Held) -> Int? {
  var end = bracket.open
  if (try terms.get(end - 1)).meaning is :measure(measure) {
    is_same_measure = is_plain(held.stated) and (held.measure else measure) == measure
    return if is_same_measure and end > 1 { end - 1 } else { none }
  }

  // Punctuation before a plain number marks it as a label. "per cent." is an abbreviation.
  if not is_plain(held.stated) and end > 1 {
    is_abbreviated = terms[end - 1].text == "." and terms[end - 2].text == "per cent"
    if is_abbreviated or terms[end - 1].text == "," { end -= 1 }
  }

  if end > 1 and terms[end - 1].text is "only" | "exactly" { end -= 1 }
  end
}
