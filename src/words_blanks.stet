// Finds the blanks for words: the one among a pair's words, and those that are in no pair.
import ./amount
import ./brackets { Bracket }
import ./numbers
import ./pair { WordsBlank, Pair, Span, span_of }
import ./terms { Term, index_at }
import ./tokens

// Returns the pair with its blank noted, if it has one. Returns none if that turns out to be a line
// for something else, as in "Witness ______ (1)".
pub fn noted(take pair: Pair, wording: Str, terms: [Term], bracket: Bracket) -> Pair? {
  claim if (old pair).words_blank is none and result?.words_blank is some(blank) {
    any term in terms {
      term.meaning is :blank and blank.span.start == term.start and blank.span.end == term.end
    }
  }

  claim if result is some(kept) {
    kept.figure.span == (old pair).figure.span
      and kept.has_figure_blank == (old pair).has_figure_blank
  }

  first = index_at(terms, pair.words.span.start)
  words = terms[first..index_at(terms, pair.words.span.end)]
  at = words.find_last_where(term => term.meaning == :blank) else return pair

  has_unit = pair.words.unit is not none
    or words[at..].any(term => term.is_unit())
    or words.get(at - 1)?.meaning is some(:currency(_) | :minor(_))
  is_in_sentence = terms.get(bracket.end + 1) is some(next) and continues_sentence(next)
  start = min(first, index_at(terms, pair.figure.span.start))
  is_bare = amount.is_plain(pair.figure.stated)
    and not has_unit
    and not terms[start..bracket.end].any(is_counted)
  if is_bare and not is_in_sentence and not words[at].is_words_marker() { return none }

  // The term after the pair can change how it reads, as "per cent" does.
  passage = span_of(terms[context_start(terms, start)..min(bracket.end + 2, terms.size)])
  carries_on_from = last_joined_number(words[..at])
  could_be_bullet = words[at].text == "●" and begins_line(wording, terms, first + at)
  Pair {
    ..pair,
    words_blank: WordsBlank {
      span: span_of([words[at]]),
      has_unit,
      passage,
      carries_on_from,
      could_be_bullet,
    },
  }
}

// A gap doesn't show the line break after a hyphen.
fn begins_line(wording: Str, terms: [Term], at: Int) -> Bool {
  terms[at].gap.starts_line()
    or (terms[at].gap == :hyphen and tokens.hyphen_ends_line(wording, terms[at - 1].end))
}

const max_context_terms = 4

// A few terms before a pair can change how it reads, as "any one item" or a heading does. An
// earlier bracket is left out, since a part of a list would be misread without the rest.
fn context_start(terms: [Term], start: Int) -> Int {
  from = max(start - max_context_terms, 0)
  from + (terms[from..start].find_last_where(term => term.meaning == :close) else 0)
}

// The offset of the last number before a blank, if the blank would carry on its amount. The numbers
// in "any one ____", "in year one, ____" and "five per cent of ____" may stand by themselves.
fn last_joined_number(earlier: [Term]) -> Int? {
  last = try numbers.without_last(earlier, ",").last()
  if last.meaning is :small(_) | :tens(_) or last.text == "of" { return none }
  earlier.last_where(term => term.is_number_word() or term.meaning == :numeral)?.start
}

// "Days" are counted, but "Year" may head a line on a form.
fn is_counted(term: Term) -> Bool { term.meaning is :measure(_) and term.text.ends_with("s") }

// Whether a sentence runs on into this term. On a new line, a capital begins something else, unless
// it's a measure's, as in "Business Days".
fn continues_sentence(term: Term) -> Bool {
  match term.meaning {
    :measure(_) => term.gap != :paragraph or term.casing == :lower
    :word => not term.gap.starts_line() or term.casing == :lower
    else => false
  }
}

// The markers that aren't among any pair's words, and so have no figure to be filled from.
pub fn stray(terms: [Term], pairs: [Pair]) -> List<Span> {
  var paired = Set<Int>()
  for pair in pairs {
    if pair.words_blank is some(blank) { paired.add(blank.span.start) }
  }

  terms
    .filter(term => term.is_words_marker() and not paired.has(term.start))
    .map(term => span_of([term]))
}
