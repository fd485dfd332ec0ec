// Pairs a figure with words in the bracket after it, as in "USD 500 (say five hundred dollars)".
import ./amount { Stated, is_plain }
import ./brackets { Bracket }
import ./cents
import ./currency
import ./figures
import ./joints
import ./pair { Pair, Side, side_of, span_of }
import ./phrases
import ./remarks
import ./roles
import ./terms { Term, begins_money }

// The figure before a bracket runs from `first` up to `end`. `stated` is none if it's malformed.
data Leading { first: Int, end: Int, stated: Stated?, measure: Text? }

pub fn figure_then_words(terms: [Term], bracket: Bracket) -> Pair? {
  figure = try figure_before(terms, bracket.open, bracket)
  words = try words_within(terms, bracket, figure)
  pair = Pair { words, figure: figure.side(terms) }
  if is_plain(figure.stated) and is_other_number(terms, figure, pair) { none } else { pair }
}

// Pairs "$10 any one vessel (ten dollars)". At that distance, the bracket has to hold just an
// amount of the figure's own kind.
pub fn qualified_figure_then_words(terms: [Term], bracket: Bracket) -> Pair? {
  figure = try figure_before(terms, try joints.start_before(terms, bracket.open), bracket)
  words = try words_within(terms, bracket, figure)
  content = content_of(terms, bracket)
  is_repeat = words.span == span_of(content)
    and phrases.could_repeat(terms[figure.first..figure.end], content)
  if is_repeat { Pair { words, figure: figure.side(terms) } } else { none }
}

fn Leading.side(self, terms: [Term]) -> Side { side_of(terms[@first..@end], @stated) }

// What the bracket holds, without any closing such as "only".
fn content_of(terms: [Term], bracket: Bracket) -> [Term] {
  content = bracket.content(terms)
  content[..(content.find_last_where(term => not remarks.is_flourish(term)) else -1) + 1]
}

// The bracket's figure, with any measure or closing mark of its own, runs up to `limit`.
fn figure_before(terms: [Term], limit: Int, bracket: Bracket) -> Leading? {
  var end = limit, measure: Text? = none
  if terms.get(end - 1)?.meaning is some(:measure(name)) {
    measure = name
    end -= 1
  } else if end >= 2 and terms[end - 2].text is "." | "/" and terms[end - 1].text is "-" | "=" {
    end -= 2
  }

  is_count = measure is not none or terms.get(bracket.end + 1)?.meaning is some(:measure(_))
  (first, stated) = try whole_figure(terms, end, is_count)

  // The measure in "USD 500 120 days" shows that it's two numbers.
  is_whole = figures.read_start(terms[first..limit]) is not none
  Leading { first, end, stated: if is_whole { stated } else { none }, measure }
}

// Returns where the figure that ends at `end` begins, and its amount unless it's malformed.
pub fn whole_figure(terms: [Term], end: Int, is_count: Bool) -> (Int, Stated?)? {
  (first, stated) = try figure_ending_at(terms, end)
  could_be_money = not is_count and stated?.amount.unit is not some(:rate(_))
  var start = first
  while joined_before(terms, start, could_be_money) is some(earlier) { start = earlier }

  // What can be read of "NT$500" or "USD 10, 000" is only a part of it.
  if start < first and figures.is_attempted(terms[start..end]) { return (start, none) }

  (first, stated)
}

// Returns where the longest figure that ends there begins, and its amount unless it's malformed.
fn figure_ending_at(terms: [Term], end: Int) -> (Int, Stated?)? {
  from = max(end - figures.max_terms, 0)
  for first in from..end {
    if figures.read_start(terms[first..end]) is some(figure) and figure.size == end - first {
      return (first, figure.stated)
    }

    // Such as "USD 10 00".
    if terms[first].is_unit() and first + 1 < end and terms[first + 1..end].all(Term.is_numeral) {
      return (first, none)
    }
  }

  // Such as "10,00%", but not a clause's number or a date.
  numeral = from + (try terms[from..end].find_last_where(Term.is_numeral))
  is_malformed = terms[numeral + 1..end].all(
    term => term.is_unit() or term.is_other_currency() or figures.is_letter_o(term)
  ) and figures.is_attempted(terms[numeral..end])
  if is_malformed { (numeral, none) } else { none }
}

// If the figure at `at` carries on from an earlier term, returns that term's index.
pub fn joined_before(terms: [Term], at: Int, could_be_money: Bool) -> Int? {
  (term, before) = (terms[at], try terms.get(at - 1))
  if term.gap == :nothing and before.meaning is :word | :numeral { return at - 1 }
  if could_be_money and term.is_numeral() and begins_money(terms, at - 1) { return at - 1 }

  earlier = try terms.get(at - 2)
  is_joined = before.gap == :nothing and match before.text {
    "," if term.gap == :nothing => is_digits(earlier) and is_digits(term)
    "," => could_be_money and could_be_groups(terms, at - 2, term)
    // A full stop after a code may be a slip, as in "USD. 500". After a name it ends a sentence.
    "." => could_be_money
      and term.is_numeral()
      and not term.gap.starts_line()
      and earlier.text.size <= currency.code_size
      and begins_money(terms, at - 2)
    else => false
  }

  if is_joined { at - 2 } else { none }
}

// As in "10, 000", but not "2027, 500" or "Clause 4, 500".
fn could_be_groups(terms: [Term], at: Int, next: Term) -> Bool {
  terms[at].is_numeral()
    and next.is_numeral()
    and terms[at].text.cut(',').0.size <= 3
    and next.text.cut(',').0.cut('.').0.size == 3
    and terms.get(at - 1)?.meaning != some(:reference)
}

fn is_digits(term: Term) -> Bool { term.is_numeral() or figures.is_letter_o(term) }

// The amount in words that the bracket begins with. Any other words after it are a remark.
fn words_within(terms: [Term], bracket: Bracket, figure: Leading) -> Side? {
  content = content_of(terms, bracket)
  run = leading_run(content)
  has_blank = run.any(term => term.meaning == :blank)

  // Once it's filled, a blank before an inner bracket could pair with that one's figure instead.
  if has_blank and not bracket.is_closed { return none }
  if not has_blank and not run.any(term => term.is_number_word()) { return misspelled(content) }

  reading = read_run(terms, bracket, figure, run)
  match rest_of(terms, bracket, figure, reading) {
    :harmless => reading.side
    :more => garbled(content)
    :unrelated => misspelled(content)
  }
}

// The words that a bracket begins with, which take `size` terms. `is_position` is true of words
// such as "first".
data Reading { side: Side, size: Int, is_position: Bool }

fn read_run(terms: [Term], bracket: Bracket, figure: Leading, run: [Term]) -> Reading {
  last = run[run.size - 1]
  is_all = run.size == content_of(terms, bracket).size
  unit = if is_all { bracket.shared_unit(terms, last, is_plain(figure.stated)) } else { none }
  context = phrases.Context { unit, has_rate_figure: amount.is_rate(figure.stated) }
  stated = if run.size > phrases.max_terms { none } else { phrases.read(run, context) }
  Reading {
    side: side_of(run, stated, unit),
    size: run.size,
    is_position: stated is none and last.meaning is :ordinal(_),
  }
}

// What the rest of a bracket makes of the words that it begins with.
type Rest =
  | harmless   // it's nothing, the figure's own measure or a remark
  | more       // it's more of their amount, which then can't be read
  | unrelated  // they don't repeat the figure, as in "€500 (two vessels)"

fn rest_of(terms: [Term], bracket: Bracket, figure: Leading, words: Reading) -> Rest {
  content = content_of(terms, bracket)
  match content[words.size..] {
    [] if bracket.is_closed and not words.is_position => :harmless
    [only] if only.meaning is :measure(name) and figure.measure == some(name) => :harmless
    [word] if phrases.is_misspelled_currency(word, figure.stated) => :more
    _ if not phrases.could_repeat(terms[figure.first..figure.end], content[..words.size]) =>
      :unrelated
    _ if words.is_whole(content, bracket.is_closed) => :harmless
    else => :more
  }
}

// Whether the words need nothing from the rest of the content.
fn Reading.is_whole(self, content: [Term], is_closed: Bool) -> Bool {
  (rest, named) = (content[@size..], @side.named)
  if named is not none and remarks.is_nationality(rest) { return false }
  if cents.end(content, @size, is_words: true, named: named) is not none { return false }

  // After words, unlike a figure, digits that follow a comma aren't a slip.
  is_aside = rest is [comma, next, ..] and comma.text is "," | ";" and next.is_numeral()
  is_aside or remarks.is_remark(rest, is_closed)
}

// The terms that the content begins with and an amount could have, without any connectors at their
// end.
fn leading_run(content: [Term]) -> [Term] {
  leading = content[..other_term_from(content, 0) else content.size]
  leading[..(leading.find_last_where(term => not roles.is_connector(term)) else -1) + 1]
}

// The index of the next term that no amount in words could have.
fn other_term_from(content: [Term], from: Int) -> Int? {
  for at in from..content.size {
    if not roles.is_amount_term(content, at) { return at }
  }

  none
}

// One unknown word among an amount's is a misspelling, unless an amount follows it whole, as in
// "(minimum ten dollars)".
fn misspelled(content: [Term]) -> Side? {
  unknown = try other_term_from(content, 0)
  if other_term_from(content, unknown + 1) is not none { return none }

  tail = try phrases.ending_at(content, content.size)
  is_garbled = content[unknown].meaning == :word
    and content[content.size - 1].is_unit()
    and (tail.stated is none or unknown > 0)
  if is_garbled { garbled(content) } else { none }
}

fn garbled(words: [Term]) -> Side { side_of(words, none) }

// Whether a plain figure is a clause's number, a year or the like, as in "Layer 1 (ten dollars)".
fn is_other_number(terms: [Term], figure: Leading, pair: Pair) -> Bool {
  (numeral, words) = (terms[figure.first], pair.words)
  are_money_or_rate = words.unit is none and not is_plain(words.stated) and words.stated is not none
  is_mid_sentence = terms.get(figure.first - 1) is some(before)
    and before.meaning == :word
    and before.casing == :lower
  is_heading = numeral.gap.starts_line() and numeral.text.has('.') and not is_mid_sentence
  looks_like_sum = numeral.text.has(',')
    or numeral.text.ends_with(".00")
    or (pair.has_dotted_sum() and numeral.text.ends_with(".000"))
  follows_reference = terms.get(figure.first - 1)?.meaning == some(:reference)
    and figure.measure is none
    and words.unit is none
  not looks_like_sum
    and (follows_reference
      or (are_money_or_rate and not pair.has_dotted_sum())
      or (is_heading and words.unit is none))
}
