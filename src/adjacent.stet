// Finds the place of the words that stand just before a bracket. It's the same whether the bracket
// holds a figure or a blank for one.
import ./brackets { Bracket }
import ./labels { Candidate }
import ./pair { Side, side_of }
import ./phrases { Phrase }
import ./terms { Term }

// - `end` is the index after the words' last term.
// - `unit` is one that they share from after the bracket, as in "ten (10) per cent".
// - `is_complete` is true if their unit, their measure or a closing comes before the bracket.
pub data Place { end: Int, unit: Term?, is_complete: Bool, has_measure_after: Bool }

// The figure `is_plain` if it has no unit, and `measure` is what it counts. Returns none if the
// words count something else, as in "one year (12 months)".
pub fn place(terms: [Term], bracket: Bracket, is_plain: Bool, measure: Text? = none) -> Place? {
  end = try words_end(terms, bracket.open, is_plain, measure)
  last = terms[end - 1]
  Place {
    end,
    unit: bracket.shared_unit(terms, last, is_plain),
    is_complete: end < bracket.open or last.is_unit(),
    has_measure_after: terms.get(bracket.end + 1)?.meaning is some(:measure(_)),
  }
}

pub fn Place.words(self, terms: [Term], phrase: Phrase) -> Side {
  side_of(terms[phrase.first..@end], phrase.stated, @unit)
}

pub fn Place.candidate(self, phrase: Phrase, is_dotted_sum: Bool = false) -> Candidate {
  Candidate {
    first: phrase.first,
    stated: phrase.stated,
    is_counting: @unit is not none or (@has_measure_after and not @is_complete),
    is_complete: @is_complete,
    is_dotted_sum,
  }
}

// Steps back over what may stand between the words and the bracket at `open`.
fn words_end(terms: [Term], open: Int, is_plain: Bool, counted: Text?) -> Int? {
  var end = open
  if (try terms.get(end - 1)).meaning is :measure(measure) {
    is_same_measure = is_plain and (counted else measure) == measure
    return if is_same_measure and end > 1 { end - 1 } else { none }
  }

  // Punctuation before a plain number marks it as a label. "per cent." is an abbreviation.
  if not is_plain and end > 1 {
    is_abbreviated = terms[end - 1].text == "." and terms[end - 2].text == "per cent"
    if is_abbreviated or terms[end - 1].text == "," { end -= 1 }
  }

  if end > 1 and terms[end - 1].text is "only" | "exactly" { end -= 1 }
  end
}
