// Tells clause numbers and list labels from amounts. It matters when a plain number in brackets
// happens to follow an amount in words, as in "(1) a fee of ten euros (2) the survey costs".
import ./amount { Stated }
import ./brackets { Bracket }
import ./numbering { Item, Reading }
import ./ratio
import ./terms { Term }

// The words that a bracket would pair with, if it isn't a label.
// - `first` is the index of their first term.
// - `is_counting` is true if their unit or measure comes after the bracket, as in "ten (10) days".
// - `is_complete` is true if it comes before, as in "ten days". A figure for such words would
//   usually repeat it, so a plain number after them is suspect.
// - `is_dotted_sum` is true if they're money and the bracket is like "(10.000)". It may then have
//   as many digits as they do, so it isn't suspect.
pub data Candidate {
  first: Int,
  stated: Stated?,
  is_counting: Bool,
  is_complete: Bool,
  is_dotted_sum: Bool,
}

// A label is `unsure` if it could as well be the figure for the words before it.
pub type Label = sure | unsure

// Two numbers may follow one another by chance.
const min_sure_list = 3

// Returns the labels among the candidates. Both are known by the index of their opening bracket.
pub fn find(terms: [Term], all: [Bracket], candidates: Map<Int, Candidate>) -> Map<Int, Label> {
  clause_numbers = clause_numbers_of(terms)
  var references = Set<Int>(), labels = Set<Int>()
  var previous: Reference? = none
  for bracket in all {
    candidate = candidates.get(bracket.open)
    previous = reference_at(terms, bracket, candidate, previous)
    if plain_number(terms, bracket) is none and not bracket.holds_figure_marker(terms) { continue }

    if previous is not none { references.add(bracket.open) }
    words = candidate else continue
    if words.is_counting { continue }
    if previous is not none or looks_like_label(terms, bracket, words, clause_numbers) {
      labels.add(bracket.open)
    }
  }

  items = list_items(terms, all, open => {
    if references.has(open) { return :unlikely }
    if labels.has(open) { :label } else { candidates.get(open)?.reading() else :label }
  })

  list_sizes = numbering.labels_among(items)
  var found = Map<Int, Label>()
  for bracket in all {
    open = bracket.open
    if not labels.has(open) and not list_sizes.has(open) { continue }

    words = candidates.get(open) else continue
    is_clause = (references.has(open) and not words.is_counting)
      or has_subclause(terms[bracket.after(terms)..])
    is_listed = list_sizes.get(open) is some(size) and size >= min_sure_list
    found[open] = if is_clause or is_listed or not stands_as_figure(terms, bracket, words) {
      :sure
    } else {
      :unsure
    }
  }

  found
}

// Whether it's a whole number in round brackets, on the same line as an amount that's written out.
fn stands_as_figure(terms: [Term], bracket: Bracket, words: Candidate) -> Bool {
  (phrase, opener) = (terms[words.first..bracket.open], terms[bracket.open])
  is_written_out = (words.stated is not none or phrase.any(term => term.is_number_word()))
    and not phrase.any(term => term.meaning == :blank)
  is_whole = plain_number(terms, bracket) is some(number) and not number.has('.')
  is_written_out and is_whole and opener.text == "(" and not opener.gap.starts_line()
}

fn plain_number(terms: [Term], bracket: Bracket) -> Str? {
  [only] = terms[bracket.open + 1..bracket.end] else return none
  is_plain = only.meaning == :numeral
    and not only.text.has(',')
    and not only.text.has('/')
    and only.text.count(".") <= 1
  if is_plain { only.text[..] } else { none }
}

// A bracket that numbers a clause. `is_plural` is true after "Clauses", where more may follow.
data Reference { end: Int, is_plural: Bool = false, has_words: Bool = false }

// Finds "Clause four (4)", "clause 4(2)", "(2) above", and the second bracket of "Clauses (4) and
// five (5)".
fn reference_at(
  terms: [Term],
  bracket: Bracket,
  words: read Candidate?,
  previous: Reference?,
) -> Reference? {
  first = words?.first else bracket.open
  before = try terms.get(first - 1)
  has_words = first < bracket.open
  is_pointed_at = terms.get(bracket.end + 1)?.text is some("above" | "below")
  if is_pointed_at and not has_words and before.meaning == :word {
    return Reference { end: bracket.end }
  }

  if terms[first].starts_paragraph() or (not has_words and terms[first].gap.starts_line()) {
    return none
  }

  // "Five euros" numbers no clause, and "per item" names none.
  is_for_each = terms.get(first - 2)?.text is some("per" | "each" | "every")
    or (terms.get(first - 3)?.text == "any" and terms[first - 2].text == "one")
  if words?.is_complete == some(true)
      or (has_words and is_for_each and before.meaning == :reference) {
    return none
  }

  if before.meaning == :reference {
    return Reference {
      end: bracket.end,
      is_plural: before.text.cut(' ').0.ends_with("s"),
      has_words,
    }
  }

  if not has_words and terms[first].gap == :nothing and before.meaning is :numeral | :close {
    return Reference { end: bracket.end }
  }

  // After "Clauses two (2) and three (3)", a bracket with no words is a list's next label.
  list = try previous
  if list.has_words and not has_words { return none }

  between = terms[min(list.end + 1, first)..first]
  is_next = between.all(term => term.text is "," | "and" | "or" | "to" | "through")
  if list.is_plural and is_next { Reference { ..list, end: bracket.end, has_words } } else { none }
}

// The dotted numbers that begin lines, such as 4.2.
fn clause_numbers_of(terms: [Term]) -> Set<Text> {
  var numbers = Set<Text>()
  for at, term in terms {
    is_heading = term.gap.starts_line() or terms[at - 1].text == "#"
    if term.meaning == :numeral and term.text.has('.') and is_heading {
      if not (terms.get(at + 1) is some(next) and next.is_unit()) { numbers.add(term.text) }
    }
  }

  numbers
}

// Whether its shape and its place mark it as a label, with no list around it to go by.
fn looks_like_label(
  terms: [Term],
  bracket: Bracket,
  words: Candidate,
  clause_numbers: Set<Text>,
) -> Bool {
  // A blank has no number to go by.
  number = plain_number(terms, bracket) else return has_subclause(terms[bracket.after(terms)..])
  if clause_numbers.has(number) { return true }

  (major, minor) = number.cut('.')
  if major.size is not 1..=2 or major == "0" or minor is some("00") { return false }

  // A label has its item after it, and not a comma.
  opener = terms[bracket.open]
  next = terms.get(bracket.end + 1)
  if follows_bullet_or_rule(terms, bracket) or has_subclause(terms[bracket.after(terms)..]) {
    return true
  }

  is_suspect = words.is_complete and not words.is_dotted_sum
  if opener.gap.starts_line() and next?.text is not some("," | ";") {
    begins_sentence = next?.casing is some(:capitalized | :upper)
    return is_suspect or begins_sentence or opener.gap == :paragraph
  }

  has_fewer_digits = words.stated is some(stated)
    and not stated.amount.value.is_below(ratio.power_of_ten(major.size))
  is_suspect and (has_fewer_digits or opener.text == "[")
}

// A ● that begins a line looks like a blank, and so do underscores on a line of their own.
fn follows_bullet_or_rule(terms: [Term], bracket: Bracket) -> Bool {
  before = terms.get(bracket.open - 1) else return false
  before.meaning == :blank
    and before.gap.starts_line()
    and not before.is_words_marker()
    and (before.text == "●" or terms[bracket.open].gap.starts_line())
}

// As "(2)(a)" has.
fn has_subclause(after: [Term]) -> Bool {
  after is [open, _, close, ..] and open.text == "(" and open.gap == :nothing and close.text == ")"
}

// The brackets that a list could have as its labels.
fn list_items(terms: [Term], all: [Bracket], reading_of: fn(Int) -> Reading) -> List<Item> {
  var items = List<Item>(), paragraph = 0, seen = 0
  for bracket in all {
    paragraph += terms[seen..bracket.open + 1].count(term => term.gap == :paragraph)
    seen = bracket.open + 1
    number = list_number(plain_number(terms, bracket) else continue) else continue
    open = bracket.open
    gap = if follows_bullet_or_rule(terms, bracket) { terms[open - 1].gap } else { terms[open].gap }
    items.push(Item { open, number, gap, paragraph, reading: reading_of(open) })
  }

  items
}

// Gives "4.2" the number after that of "4.1", which no undotted label has.
fn list_number(digits: Str) -> Int? {
  (major, minor) = digits.cut('.')
  if major.size > 3 or (minor else "").size > 3 { return none }

  number = try major.to_int()
  if minor is some(part) { (number + 1) * 10_000 + try part.to_int() } else { number }
}

fn Candidate.reading(self) -> Reading {
  if @is_counting { :unlikely } else if @is_complete { :complete } else { :bare }
}
