// Finds the brackets in a wording, and reads the figure that one holds.
import ./amount { Stated }
import ./currency
import ./figures
import ./remarks
import ./terms { Term }

// These are indexes of terms. What it holds runs from `first` up to `end`, which is the next
// bracket of either kind. `first` is after any words that only introduce an amount, such as "say".
pub data Bracket { open: Int, first: Int, end: Int, is_closed: Bool }

// - `stated` is none if the figure is malformed.
// - `size` is the number of terms that it takes.
// - `measure` is what it counts, as in "(30 days)".
// - `has_remark` is true if other words follow it, as in "($500 each loss)".
pub data Held { stated: Stated?, size: Int, measure: Text? = none, has_remark: Bool = false }

pub fn find(terms: [Term]) -> List<Bracket> {
  var brackets = List<Bracket>()
  for open, opener in terms {
    if opener.meaning != :open { continue }

    rest = terms[open + 1..]
    size = rest.find_where(term => term.meaning is :open | :close) else rest.size
    end = open + 1 + size
    var first = open + 1
    while first < end and is_introduction(terms[first - 1], terms[first], terms.get(first + 1)) {
      first += 1
    }

    brackets.push(Bracket { open, first, end, is_closed: terms.get(end)?.meaning == some(:close) })
  }

  brackets
}

// "i.e." is two terms. Alone, "total" and "amount" bring in another sum, and a dash is a sign.
fn is_introduction(before: Term, term: Term, after: Term?) -> Bool {
  match term.text {
    "say" | "being" | "only" | "in" | "words" | "figures" | "i" | "e" | "ie" | ":" | "," => true
    "total" => before.text == "say"
    "amount" => after?.text == "in"
    "-" => before.meaning != :open and after?.gap != some(:nothing)
    else => false
  }
}

// The index of the term after it. The wording may end before the bracket is closed.
pub fn Bracket.after(self, terms: [Term]) -> Int { min(@end + 1, terms.size) }

pub fn Bracket.content(self, terms: [Term]) -> [Term] { terms[@first..@end] }

// Whether it's a round bracket with a blank for a figure in it, and nothing else.
pub fn Bracket.holds_figure_marker(self, terms: [Term]) -> Bool {
  terms[@open + 1..@end] is [only]
    and only.is_figure_marker()
    and terms[@open].text == "("
    and terms.get(@end)?.text == ")"
}

// Returns none if the bracket holds something other than a figure.
pub fn Bracket.figure(self, terms: [Term]) -> Held? {
  content = @content(terms)
  malformed = Held { stated: none, size: content.size }

  // A blank before an inner bracket stands for that one's words, and not for a figure.
  is_attempted = figures.is_attempted(content)
    and (@is_closed or not content.any(term => term.meaning == :blank))
  figure = figures.read_start(content) else return if is_attempted { malformed } else { none }

  held = Held { stated: figure.stated, size: figure.size }
  rest = content[figure.size..]
  if figure.stated.amount.unit == :number {
    return match rest {
      [] if @is_closed => held
      [only] if only.meaning == :mark => none  // "(2.)" is a label.
      _ if @is_closed and rest.all(remarks.is_flourish) => held
      [only] if only.meaning is :measure(measure) => Held { ..held, size: content.size, measure }
      else => if is_attempted { malformed } else { none }
    }
  }

  if rest.all(remarks.is_flourish) { return held }
  if figure.stated.amount.unit is :money(_) and remarks.is_nationality(rest) { return malformed }
  if remarks.is_remark(rest, @is_closed) { Held { ..held, has_remark: true } } else { malformed }
}

// Whether it holds a figure in a currency that isn't known, such as "(THB 500)" or "(NT$500)".
pub fn Bracket.has_unknown_currency(self, terms: [Term]) -> Bool {
  match @content(terms) {
    [code, number] =>
      code.casing == :upper and code.text.size == currency.code_size and number.meaning == :numeral
    [code, sign, number] =>
      code.casing == :upper and sign.text == "$" and number.meaning == :numeral
    else => false
  }
}

// The unit after the bracket, if the words end without one and it doesn't begin another amount.
pub fn Bracket.shared_unit(self, terms: [Term], last_word: Term, has_plain_figure: Bool) -> Term? {
  unit = try terms.get(@end + 1)
  if not @is_closed or not unit.is_unit() or last_word.is_unit() { return none }

  is_prefix = has_plain_figure
    and unit.meaning is :currency(_)
    and terms.get(@end + 2) is some(next)
    and not next.gap.starts_line()
    and (next.meaning is :numeral | :blank or next.is_number_word())
  if is_prefix { none } else { unit }
}
