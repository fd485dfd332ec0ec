// Finds the few words that may stand between an amount and its bracket, such as "any one vessel".
import ./terms { Term }

const max_words = 6

// Returns the start of some words before `end` that only say what an amount applies to.
pub fn start_before(terms: [Term], end: Int) -> Int? {
  var start: Int? = none
  for at in reverse max(end - max_words, 1)..end {
    if not is_neutral(terms, at) { break }
    if terms[at].text is "per" | "each" | "any" | "every" | "a" | "in" | "of" { start = at }
  }

  start
}

fn is_neutral(terms: [Term], at: Int) -> Bool {
  term = terms[at]
  is_idiom = (terms[at - 1].text[..], term.text[..]) is ("each", "and") | ("any", "one")
  is_ordinary = term.meaning is :word | :measure(_) | :reference and not changes_amount(term.text)
  (is_idiom or is_ordinary) and not term.starts_paragraph()
}

// After one of these, a figure is likely to be some other amount.
fn changes_amount(word: Str) -> Bool {
  word is "and" | "or" | "but" | "plus" | "less" | "minus" | "with" | "to" | "than" | "over"
    | "excess"
}
