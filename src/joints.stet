// Finds what may stand between a sum or a rate and its bracket, such as "only, any one vessel".
import ./remarks
import ./terms { Term }

const max_words = 6

// As in USA. A longer word in capitals, such as SWISS, is a country's name.
const max_initials = 3

// Returns where the amount would end, or none if nothing of the kind is before the bracket.
pub fn start_before(terms: [Term], open: Int) -> Int? {
  qualifier_end = closing_start(terms, open)
  start = closing_start(terms, qualifier_start(terms, qualifier_end) else qualifier_end)
  if start < open { start } else { none }
}

// Steps back over "only", "/-", a colon and the like, but not over a bullet or a sentence's end.
fn closing_start(terms: [Term], end: Int) -> Int {
  var start = end
  while start > 1 and end - start < max_words {
    term = terms[start - 1]
    is_bullet = term.meaning == :mark and term.gap.starts_line()
    ends_sentence = term.text == "."
      and terms[start - 2].text is not "only" | "per cent"
      and not (terms[start].text is "-" | "=" and terms[start].gap == :nothing)
    if is_bullet or ends_sentence or not (remarks.is_flourish(term) or term.text is ":" | "—") {
      break
    }

    start -= 1
  }

  start
}

// Returns the start of some words before `end` that only say what an amount applies to.
fn qualifier_start(terms: [Term], end: Int) -> Int? {
  var start: Int? = none
  for at in reverse max(end - max_words, 1)..end {
    if not is_neutral(terms, at) { break }
    is_per_annum = terms[at].text == "p" and terms[at].gap != :nothing and terms[at + 1].text == "a"

    // The country in "ten dollars in NZ money" is a part of the amount.
    could_name_money = terms[at..end].any(term => term.meaning is :country(_))
    if is_per_annum
        or terms[at].text is "per" | "each" | "any" | "every" | "a"
        or (terms[at].text is "in" | "of" and not could_name_money) {
      start = at
    }
  }

  start
}

fn is_neutral(terms: [Term], at: Int) -> Bool {
  term = terms[at]
  is_idiom = (terms[at - 1].text[..], term.text[..]) is ("each", "and") | ("any", "one")
  is_ordinary = term.meaning is :word | :measure(_) | :reference and not changes_amount(term.text)
  is_initials =
    term.meaning is :country(_) and term.casing == :upper and term.text.size <= max_initials
  (is_idiom or is_ordinary or is_initials) and not term.starts_paragraph()
}

// After one of these, a figure is likely to be some other amount.
fn changes_amount(word: Str) -> Bool {
  word is "and" | "or" | "but" | "plus" | "less" | "minus" | "with" | "to" | "than" | "over"
    | "excess"
}
