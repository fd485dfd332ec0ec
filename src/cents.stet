// Finds where the cents after a sum end, however they're put. The sum is then read with them or
// refused, and never read without them.
import ./currency { Currencies, Currency, names, overlap }
import ./lone_words { is_cardinal }
import ./misspellings
import ./numbers { without_first, without_last }
import ./numerals
import ./phrases
import ./roles { stops_at }
import ./terms { Term }
import ./words { named_currencies }

// `terms` begins with a sum, which takes `size` of them. `named` is the money of its first unit. If
// cents follow, returns where those end.
pub fn end(terms: [Term], size: Int, is_words: Bool, named: Currencies?) -> Int? {
  tail = try tail_of(terms, size, is_words)

  // The first that fits decides. In turn, they take "and fifty cents", "and 50/100", "with 50c" and
  // "and fifty".
  tail.named_end(named) else tail.fraction_end() else tail.odd_end() else tail.bare_end()
}

// What comes after a sum, which is the first `size` of the terms.
// - `from` is where its cents would begin, after any joint.
// - `has_usual_joint` is true if that's "and", ", and" or nothing. A comma alone joins only words.
// - `worded_money` is the currency of a sum in words. Only such a sum has cents in odd forms.
data Tail {
  terms: [Term],
  size: Int,
  from: Int,
  is_words: Bool,
  has_usual_joint: Bool,
  worded_money: Currencies?,
}

// As in "Only, and".
const max_joint_terms = 3

// Steps over the joint. Returns none if the wording or its paragraph ends there.
fn tail_of(terms: [Term], size: Int, is_words: Bool) -> Tail? {
  near = terms[size..].first_items(max_joint_terms + 1)
  joint = near[..try near.find_where(term => not is_in_joint(term))]
  from = size + joint.size
  if phrases.starts_afresh(terms, from) { return none }

  has_usual_joint = without_last(without_first(joint, ","), "and").is_empty()
    and (is_words or joint.last()?.text != ",")
  worded_money = if is_words { named_currencies(terms[..size]) } else { none }
  Tail { terms, size, from, is_words, has_usual_joint, worded_money }
}

// A dash that begins a line is a bullet.
fn is_in_joint(term: Term) -> Bool {
  term.text is "and" | "," | "with" | "plus" | "only"
    or (term.text is "-" | "—" and not term.gap.starts_line())
}

fn Tail.first(self) -> read Term { @terms[@from] }

fn Tail.follows_and(self) -> Bool { @terms[@from - 1].text == "and" }

// As in "and fifty cents", "and Cents Fifty" or "and no cents". The pence in "ten dollars and fifty
// pence" are another sum.
fn Tail.named_end(self, named: Currencies?) -> Int? {
  is_below_figure = not @is_words and @from == @size and @first().gap.starts_line()
  if not @has_usual_joint or is_below_figure { return none }

  at = if @first().is_minor() { @from } else { try @count_end(@from) }
  :minor(others) = (try @terms.get(at)).meaning else return none
  is_own_unit = at == @size and not @terms[@size - 1].is_unit()
  could_be_part = overlap(named, others) or @terms[..@size].any(term => term.is_foreign)
  if not is_own_unit and not could_be_part { return none }
  if at > @from { return at + 1 }

  if @count_end(at + 1) is some(last) and not @is_another_amount(last) { return last }
  if is_own_unit { at + 1 } else { none }
}

// A fraction in digits, but not a share as in "5/100 of the value". After words, "50/100" and
// "50 / 100" may have any joint. Any other fraction needs its "and".
fn Tail.fraction_end(self) -> Int? {
  is_worded = @worded_money is not none
  size = match @terms[@from..] {
    [first, ..] if is_worded and numerals.is_cents(first.text) => 1
    [_, slash, parts, ..] if is_worded and slash.text == "/" and parts.text == "100" => 3
    [first, ..] if @has_usual_joint and @follows_and() and @is_fraction_of_unit(first) => 1
    else => return none
  }

  is_share =
    @terms.get(@from + size) is some(next) and (next.text == "of" or next.meaning is :rate(_))
  if is_share { none } else { @from + size }
}

// As in "and 1/2", but not "and 1/2 million", "and 1/2 a day" or "and 1/2 ct".
fn Tail.is_fraction_of_unit(self, first: Term) -> Bool {
  numerals.is_fraction(first.text)
    and lone_words.number_end(@terms, @from) == @from + 1
    and not (@terms.get(@from + 1) is some(next) and (next.text == "a" or @could_name_cents(next)))
}

// Cents with an unusual name or joint, which only a sum in words has.
fn Tail.odd_end(self) -> Int? {
  if @worded_money is none { return none }

  last = try (@oddly_named_end() else @oddly_unnamed_end())

  // The cents in "ten dollars plus fifty cents per ton" are another sum.
  is_plainly_cents = @follows_and() and @terms[@from..last].any(term => @could_name_cents(term))
  if is_plainly_cents or stops_at(@terms, last) { last } else { none }
}

// As in "50c", "Fifty Cnts" or "Cents: Fifty".
fn Tail.oddly_named_end(self) -> Int? {
  first = @first()
  if not @could_name_cents(first) {
    at = try @count_end(@from)
    name = try @terms.get(at)

    // A form's next line may begin "10 CT" or "2 P&I".
    begins_item = first.gap.starts_line() and not @follows_and() and name.gap != :nothing
    return if @could_name_cents(name) and not begins_item { at + 1 } else { none }
  }

  // The sum has taken the number of "Euros Ten Fifty Cnts" already. "Euros Ten C & F" has no cents.
  if first.text.size == 1 { return none }
  has_mark = @terms.get(@from + 1)?.text is some("." | ":" | "-")
  is_joined = @follows_and() or (is_cardinal(@terms[@from - 1]) and not first.begins_field())
  @count_end(@from + if has_mark { 2 } else { 1 }) else if is_joined { @from + 1 } else { none }
}

// As in "and 50", "Ten Dollars, Fifty Only", "and Kobo Fifty" or "Ten Dollars Point Fifty".
fn Tail.oddly_unnamed_end(self) -> Int? {
  first = @first()
  if first.meaning == :word and (@follows_and() or first.text == "point") {
    return lone_words.number_end(@terms, @from + 1)
  }

  last = try @count_end(@from)
  has_only = @terms.get(last)?.text == "only" and not first.gap.starts_line()
  is_digits = first.meaning == :numeral and first.text.size <= 2
  if has_only or (@follows_and() and is_digits) { last } else { none }
}

// A number in words, as in "ten pounds fifty" or "a pound and a half", but not "ten dollars and two
// copies".
fn Tail.bare_end(self) -> Int? {
  if not @is_words or not @has_usual_joint { return none }

  last = try lone_words.number_end(@terms, @from)
  is_fraction = not is_cardinal(@terms[last - 1])
  next = @terms.get(last)
  if (is_fraction and next?.text is some("of" | "a")) or @is_another_amount(last) { return none }
  if not @follows_and() {
    return if @from == @size and is_cardinal(@first()) { last } else { none }
  }

  // After "and" and a number, a slip for any currency's cents is taken in, even a short one.
  if next is some(word)
      and Currency.all.any(money => misspellings.is_minor_unit(word.text, money)) {
    return last + 1
  }

  if is_fraction or @first().casing != :lower or stops_at(@terms, last) { last } else { none }
}

// Returns where the number of cents that begins at `at` ends.
fn Tail.count_end(self, at: Int) -> Int? {
  term = try @terms.get(at)
  if term.meaning == :numeral or term.text == "no" {
    at + 1
  } else {
    lone_words.number_end(@terms, at)
  }
}

// Whether the number that ends at `end` has a unit, which makes it another amount.
fn Tail.is_another_amount(self, end: Int) -> Bool {
  unit = @terms.get(end) else return false
  begins_figure = not unit.is_spelled_out() and @terms.get(end + 1)?.meaning == some(:numeral)
  unit.is_unit() and not unit.begins_field() and not begins_figure
}

// These may mean something else, so the vocabulary doesn't have them.
const other_names = names("""
  c, ct, p, ps, sen, ore, fil, jiao, pennies, eurocent, eurocents, halalah, halalahs
  """)

// A shorter name is one slip from too many other words, as "fen" is from "fee".
const min_telling_letters = 5

// Whether it could name the cents of this sum in words. A slip has to keep its first letter.
fn Tail.could_name_cents(self, term: Term) -> Bool {
  own = @worded_money else return false
  if term.meaning is :minor(others) { return overlap(own, others) }

  other_names.has(term.text)
    or own.any(
      money => misspellings.is_minor_unit(term.text, money) and {
        name = money.minor_noun(is_one: false)
        name.size >= min_telling_letters and term.text.starts_with(name.first_bytes(1))
      }
    )
}
