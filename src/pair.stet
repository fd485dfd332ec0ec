// A pair of words and a figure, and whether the two agree.
import ./amount { Amount, Difference, Stated }
import ./currency { Currencies }
import ./glyphs
import ./ratio
import ./terms { Term }
import ./words { named_currencies }

// Byte offsets in the wording.
pub data Span { start: Int, end: Int }

pub fn span_of(terms: [Term]) -> Span {
  Span { start: terms[0].start, end: terms[terms.size - 1].end }
}

// - `stated` is none if the side can't be read.
// - `unit` is where its unit stands, if that's apart from the rest, as in "ten (10) per cent".
// - `named` is the money that it names, which is known even of "____ euros".
pub data Side { span: Span, stated: Stated?, unit: Span? = none, named: Currencies? = none }

pub fn side_of(terms: [Term], stated: Stated?, unit: Term? = none) -> Side {
  // Money of a country whose currency isn't known is never read, and so never agrees.
  claim if unit?.is_foreign == some(true) or any term in terms { term.is_foreign } {
    result.stated is none
  }

  all = if unit is some(shared) { terms + [shared] } else { copy terms }

  // A currency before a comma or a rate is another amount's, as in "in euros, ____ (5) times".
  other_end = all.find_last_where(term => term.text == "," or term.meaning is :rate(_)) else -1
  Side {
    span: span_of(terms),
    stated: if all.any(term => term.is_foreign) { none } else { stated },
    unit: unit.map(term => span_of([term])),
    named: named_currencies(all[other_end + 1..]),
  }
}

fn Side.currencies(self) -> Currencies? {
  stated = @stated else return @named
  if stated.amount.unit is :money(currencies) { currencies } else { none }
}

// The amount of a side that's in no pair, or none if it's refused.
pub fn Side.amount_alone(self) -> Amount? {
  if @is_dotted_sum(@currencies()) { none } else { @stated?.amount }
}

// Whether it's a figure such as "250.000", in money that has no thousandths.
fn Side.is_dotted_sum(self, money: Currencies?) -> Bool {
  figure = @stated else return false
  if not figure.is_dotted or figure.amount.unit is :rate(_) { return false }

  money is some(currencies) and currencies.any(currency => currency.places != 3)
}

// A blank among a pair's words.
// - `has_unit` is true if the words around it already name a currency or a rate.
// - `passage` is enough of the wording to read the pair again, once the blank is filled.
// - `carries_on_from` is the offset of a number that it's joined to, as in "ten thousand and ____".
// - `could_be_bullet` is true of a bare ● that begins a line.
pub data WordsBlank {
  span: Span,
  has_unit: Bool,
  passage: Span,
  carries_on_from: Int?,
  could_be_bullet: Bool,
}

// If it `has_figure_blank`, its figure is just the marker `[figure]`.
pub data Pair {
  words: Side,
  figure: Side,
  words_blank: WordsBlank? = none,
  has_figure_blank: Bool = false,
} where not has_figure_blank or figure.stated is none

// Whether each blank that it has spans just a marker of its own kind.
pub spec fn Pair.is_faithful(self, wording: [u8]) -> Bool {
  (if @words_blank is some(blank) {
    glyphs.is_blank_at(wording, blank.span.start, blank.span.end)
  })
    and if @has_figure_blank {
      glyphs.is_figure_marker_at(wording, @figure.span.start, @figure.span.end)
    }
}

pub type Verdict = agrees | disagrees(Difference) | unreadable | blank

pub fn Pair.verdict(self) -> Verdict {
  // A pair agrees exactly if both of the amounts that it's reported with are the same.
  claim (result == :agrees)
    == (@words_amount() is some(a) and @figure_amount() is some(b) and amount.is_same_amount(a, b))

  if @has_figure_blank { return :blank }

  words = @words_amount() else return if @words_blank is none { :unreadable } else { :blank }
  figure = @figure_amount() else return :unreadable
  if amount.difference(words, figure) is some(difference) {
    :disagrees(difference)
  } else {
    :agrees
  }
}

pub fn Pair.words_amount(self) -> Amount? { completed(try @words.stated, @readable_figure()) }

pub fn Pair.figure_amount(self) -> Amount? { completed(try @readable_figure(), @words.stated) }

// Returns none if the figure is blank or malformed, or could be read in two ways.
pub fn Pair.readable_figure(self) -> Stated? {
  if @has_dotted_sum() { none } else { @figure.stated }
}

// Whether its figure is money such as "EUR 250.000", which may be 250 euros or 250,000.
pub fn Pair.has_dotted_sum(self) -> Bool {
  @figure.is_dotted_sum(@figure.currencies() else @words.currencies())
}

// A side with no unit takes the other's, so "ten (10%)" is ten per cent twice. But "one-half (50%)"
// is a proportion, and the figure in "fifty cents (50)" counts cents.
fn completed(side: Stated, other_side: Stated?) -> Amount {
  // Neither side is corrected to suit the other.
  claim if side.amount.unit != :number { result == side.amount }
  claim if other_side?.form is not some(:minor(_)) { result.value == side.amount.value }

  other = other_side else return side.amount
  if side.amount.unit != :number { return side.amount }

  value = side.amount.value
  one = ratio.of(1)
  if side.form == :fraction
      and other.amount.unit is :rate(_)
      and not other.amount.value.is_below(one) {
    return side.amount
  }

  if other.form is :minor(parts) and not value.is_below(one) {
    return Amount { value: value.divided_by(parts), unit: other.amount.unit }
  }

  Amount { value, unit: other.amount.unit }
}

// The harm to rule out: two sums of money pass as one, though they're in different currencies or
// differ by some fraction of a cent.
pub proof fn different_money_never_agrees(pair: Pair, words: Stated, figure: Stated) {
  require pair.words.stated == some(words), pair.figure.stated == some(figure)
  require words.amount.unit is :money(_), figure.amount.unit is :money(_)

  claim if pair.verdict() == :agrees {
    ratio.is_same_value(words.amount.value, 1, figure.amount.value, 1)
      and words.amount.unit is :money(ours)
      and figure.amount.unit is :money(theirs)
      and ours.any(currency => theirs.has(currency))
  }
}

// The harm to rule out: a sum passes for a thousandth of what its drafter meant.
pub proof fn dotted_money_never_agrees(pair: Pair, figure: Stated) {
  require pair.figure.stated == some(figure), figure.is_dotted

  claim if pair.verdict() == :agrees and pair.figure_amount()?.unit is some(:money(currencies)) {
    every currency in currencies { currency is :kwd | :bhd }
  }
}

// Nor do counts, fractions or rates pass as one if they differ. This also rules out a false alarm.
pub proof fn like_amounts_agree_if_equal(pair: Pair, words: Stated, figure: Stated) {
  require pair.words.stated == some(words), pair.figure.stated == some(figure)
  require words.amount.unit == figure.amount.unit
  require words.amount.unit is :rate(_)
    or (words.amount.unit is :number
      and words.form is not :minor(_)
      and figure.form is not :minor(_))

  claim (pair.verdict() == :agrees)
    == ratio.is_same_value(words.amount.value, 1, figure.amount.value, 1)
}
