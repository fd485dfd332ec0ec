// Pairs a figure with words in the bracket after it, as in "USD 500 (say five hundred dollars)".
import ./amount { Stated, is_plain }
import ./brackets { Bracket }
import ./figures
import ./numbers
import ./pair { Pair, Side, span_of }
import ./phrases
import ./remarks
import ./terms { Term }

// The figure before a bracket runs from `first` up to `end`. `stated` is none if it's malformed.
data Leading { first: Int, end: Int, stated: Stated?, measure: Text? }

// Enough for a currency, a quintillion in spaced groups, a fraction and a unit.
const max_figure_terms = 12

pub fn figure_then_words(terms: [Term], bracket: Bracket) -> Pair? {
  figure = try figure_before(terms, bracket.open)
  content = numbers.without_last(numbers.without_last(bracket.content(terms), "."), "only")
  words = try words_within(terms, bracket, content, figure)
  if is_plain(figure.stated) and is_other_number(terms, figure, words) { return none }

  Pair {
    words,
    figure: Side { span: span_of(terms[figure.first..figure.end]), stated: figure.stated },
  }
}

fn figure_before(terms: [Term], open: Int) -> Leading? {
  var end = open, measure: Text? = none
  if terms.get(end - 1)?.meaning is some(:measure(name)) {
    measure = name
    end -= 1
  } else if end >= 2 and terms[end - 2].text is "." | "/" and terms[end - 1].text is "-" | "=" {
    end -= 2
  }

  from = max(end - max_figure_terms, 0)
  for first in from..end {
    if figures.read_start(terms[first..end]) is some(figure) and figure.size == end - first {
      return Leading { first, end, stated: figure.stated, measure }
    }

    // What can be read of "USD 10 00" is only a part of it.
    if terms[first..end] is [unit, ..]
        and unit.is_unit()
        and terms[first + 1..end].all(is_numeral)
        and first + 1 < end {
      return Leading { first, end, stated: none, measure }
    }
  }

  // Such as "10,00%", but not a clause's number or a date.
  numeral = from + (try terms[from..end].find_last_where(term => not term.is_unit()))
  is_malformed = is_numeral(terms[numeral]) and terms[numeral].text.has(',')
  if is_malformed { Leading { first: numeral, end, stated: none, measure } } else { none }
}

fn is_numeral(term: Term) -> Bool { term.meaning == :numeral }

// The amount in words that the bracket begins with. Any other words after it are a remark.
fn words_within(terms: [Term], bracket: Bracket, content: [Term], figure: Leading) -> Side? {
  foreign =
    List.filled_by(content.size, at => at).filter(at => not phrases.is_amount_term(content, at))
  leading = content[..foreign.first() else content.size]
  run = leading[..(leading.find_last_where(term => not phrases.is_connector(term)) else -1) + 1]
  rest = content[run.size..]

  // Once it's filled, a blank before an inner bracket could pair with that one's figure instead.
  if not bracket.is_closed and run.any(term => term.meaning == :blank) { return none }

  if run.any(term => term.is_number_word() or term.meaning == :blank) {
    unit = if rest.is_empty() {
      bracket.shared_unit(terms, run[run.size - 1], figure.stated)
    } else {
      none
    }

    stated = if run.size > phrases.max_terms { none } else { phrases.read(run, unit) }
    side = Side { span: span_of(run), stated, unit: unit.map(term => span_of([term])) }
    is_position = stated is none and run[run.size - 1].meaning is :ordinal(_)
    if rest.is_empty() and bracket.is_closed and not is_position { return side }
    if rest is [only] and only.meaning is :measure(name) and figure.measure == some(name) {
      return side
    }

    if rest is [word] and phrases.is_misspelled_currency(word, figure.stated) {
      return garbled(content)
    }

    if phrases.could_repeat(terms[figure.first..figure.end], run) {
      return if remarks.is_remark(rest) { side } else { garbled(content) }
    }
  }

  // One unknown word among the amount's is a misspelling, unless an amount follows it whole, as in
  // "(minimum ten dollars)".
  [misspelled] = foreign else return none
  tail = try phrases.ending_at(content, content.size)
  is_garbled = content[misspelled].meaning == :word
    and content[content.size - 1].is_unit()
    and (tail.stated is none or misspelled > 0)
  if is_garbled { garbled(content) } else { none }
}

fn garbled(words: [Term]) -> Side { Side { span: span_of(words), stated: none } }

// Whether a plain figure is a clause's number, a year or the like, as in "Layer 1 (ten dollars)".
fn is_other_number(terms: [Term], figure: Leading, words: Side) -> Bool {
  numeral = terms[figure.first]
  has_own_unit = words.unit is none and not is_plain(words.stated) and words.stated is not none
  is_mid_sentence = terms.get(figure.first - 1) is some(before)
    and before.meaning == :word
    and before.casing == :lower
  is_heading = numeral.gap.starts_line() and numeral.text.has('.') and not is_mid_sentence
  looks_like_sum = numeral.text.has(',') or numeral.text.ends_with(".00")
  follows_reference = terms.get(figure.first - 1)?.meaning == some(:reference)
    and figure.measure is none
    and words.unit is none
  not looks_like_sum and (follows_reference or has_own_unit or (is_heading and words.unit is none))
}
