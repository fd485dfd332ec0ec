// Tells clause numbers and list labels from amounts. It matters when a plain number in brackets
// happens to follow an amount in words, as in "(1) a fee of ten euros (2) the survey costs".
import ./amount { Stated }
import ./brackets { Bracket }
import ./ratio
import ./terms { Term }

// The words that a bracket would pair with, if it isn't a label.
// - `first` is the index of their first term.
// - `is_counting` is true if their unit or measure comes after the bracket, as in "ten (10) days".
// - `is_complete` is true if it comes before, as in "ten days". A figure for such words would
//   usually repeat it, so a plain number after them is suspect.
pub data Candidate { first: Int, stated: Stated?, is_counting: Bool, is_complete: Bool }

// A bracket that holds a number that a list could have.
data Item { open: Int, number: Int, starts_line: Bool, paragraph: Int }

// Returns the labels among the candidates. Both are known by the index of their opening bracket.
pub fn find(terms: [Term], all: [Bracket], candidates: Map<Int, Candidate>) -> Set<Int> {
  clause_numbers = clause_numbers_of(terms)
  var references = Set<Int>(), labels = Set<Int>()
  var previous: Reference? = none
  for bracket in all {
    candidate = candidates.get(bracket.open)
    previous = reference_at(terms, bracket, candidate?.first else bracket.open, previous)
    if plain_number(terms, bracket) is none { continue }

    if previous is not none { references.add(bracket.open) }
    words = candidate else continue
    if words.is_counting { continue }
    if previous is not none or looks_like_label(terms, bracket, words, clause_numbers) {
      labels.add(bracket.open)
    }
  }

  items = list_items(terms, all).filter(item => not references.has(item.open))
  add_margin_lists(edit labels, items, candidates)
  add_paragraph_lists(edit labels, items, candidates)
  labels
}

fn plain_number(terms: [Term], bracket: Bracket) -> Str? {
  [only] = terms[bracket.open + 1..bracket.end] else return none
  is_plain = only.meaning == :numeral and not only.text.has(',') and not only.text.has('/')
  if is_plain { only.text[..] } else { none }
}

// A bracket that numbers a clause. `is_plural` is true after "Clauses", where more may follow.
data Reference { end: Int, is_plural: Bool }

// Finds "Clause four (4)", "clause 4(2)", and the second bracket of "Clauses (4) and five (5)".
// `first` is where the bracket's words begin, or the bracket itself if it has none.
fn reference_at(terms: [Term], bracket: Bracket, first: Int, previous: Reference?) -> Reference? {
  before = try terms.get(first - 1)
  if terms[first].gap == :paragraph or terms[first].meaning == :open and terms[first].gap == :line {
    return none
  }

  if before.meaning == :reference {
    return Reference { end: bracket.end, is_plural: before.text.ends_with("s") }
  }

  if first == bracket.open
      and terms[first].gap == :nothing
      and before.meaning is :numeral | :close {
    return Reference { end: bracket.end, is_plural: false }
  }

  list = try previous
  between = terms[min(list.end + 1, first)..first]
  is_next = between.all(term => term.text is "," | "and" | "or" | "to")
  if list.is_plural and is_next { Reference { ..list, end: bracket.end } } else { none }
}

// The dotted numbers that begin lines, such as 4.2.
fn clause_numbers_of(terms: [Term]) -> Set<Text> {
  var numbers = Set<Text>()
  for at, term in terms {
    is_heading = term.gap.starts_line() or terms[at - 1].text == "#"
    if term.meaning == :numeral and term.text.has('.') and is_heading {
      if not (terms.get(at + 1) is some(next) and next.is_unit()) { numbers.add(term.text) }
    }
  }

  numbers
}

// Whether its shape and its place mark it as a label, with no list around it to go by.
fn looks_like_label(
  terms: [Term],
  bracket: Bracket,
  words: Candidate,
  clause_numbers: Set<Text>,
) -> Bool {
  number = plain_number(terms, bracket) else return false
  if clause_numbers.has(number) { return true }

  (major, minor) = number.cut('.')
  if major.size is not 1..=2 or major == "0" or minor is some("00") { return false }

  opener = terms[bracket.open]
  if opener.gap.starts_line() {
    begins_sentence = terms.get(bracket.end + 1)?.casing is some(:capitalized | :upper)
    return words.is_complete or begins_sentence or opener.gap == :paragraph
  }

  has_fewer_digits = words.stated is some(stated)
    and not stated.amount.value.is_below(ratio.power_of_ten(major.size))
  words.is_complete and (has_fewer_digits or opener.text == "[")
}

fn list_items(terms: [Term], all: [Bracket]) -> List<Item> {
  var items = List<Item>(), paragraph = 0, seen = 0
  for bracket in all {
    paragraph += terms[seen..bracket.open + 1].count(term => term.gap == :paragraph)
    seen = bracket.open + 1
    digits = plain_number(terms, bracket) else continue
    if digits.size <= 3 and digits.to_int() is some(number) {
      starts_line = terms[bracket.open].gap.starts_line()
      items.push(Item { open: bracket.open, number, starts_line, paragraph })
    }
  }

  items
}

// Adds the candidates that take their place in a list whose labels begin lines.
fn add_margin_lists(edit labels: Set<Int>, items: [Item], candidates: Map<Int, Candidate>) {
  margin = items.filter(item => item.starts_line)
  others = margin.filter(item => candidates.get(item.open)?.is_counting != some(true))
  for item in margin {
    words = candidates.get(item.open) else continue
    (above, below) = neighbors(others, item)
    if precedes(item, above, below) or (not words.is_counting and follows(item, above, below)) {
      labels.add(item.open)
    }
  }
}

// Adds those that take their place in a list within a paragraph. Each label that's found vouches
// for the next, so this goes through the items once in each direction.
fn add_paragraph_lists(edit labels: Set<Int>, items: [Item], candidates: Map<Int, Candidate>) {
  for paragraph in items.chunks_by(item => item.paragraph) {
    certain = paragraph.filter(item => labels.has(item.open) or not candidates.has(item.open))
    var before: Item? = none
    for item in paragraph {
      if candidates.get(item.open) is some(words) and not labels.has(item.open) {
        // The next item of a list that runs down the margin would begin a line too.
        is_in_line = item.starts_line or before?.starts_line == some(false)
        if words.is_counting or not (is_in_line or words.is_complete) { continue }
        if not follows(item, before, neighbors(certain, item).1) { continue }
        labels.add(item.open)
      }

      before = item
    }

    var after: Item? = none
    for item in reverse paragraph {
      if candidates.has(item.open) and not labels.has(item.open) {
        if not precedes(item, neighbors(certain, item).0, after) { continue }
        labels.add(item.open)
      }

      after = item
    }
  }
}

fn neighbors(items: [Item], item: Item) -> (Item?, Item?) {
  before = items.partition_point(other => other.open < item.open) - 1
  after = items.partition_point(other => other.open <= item.open)
  (items.get(before), items.get(after))
}

// Whether the next label comes after its number, which no other label has taken.
fn precedes(item: Item, before: Item?, after: Item?) -> Bool {
  after?.number == some(item.number + 1) and before?.number != some(item.number)
}

// Whether its number comes after the last label, and the next label doesn't take it.
fn follows(item: Item, before: Item?, after: Item?) -> Bool {
  before?.number == some(item.number - 1) and after?.number != some(item.number)
}
