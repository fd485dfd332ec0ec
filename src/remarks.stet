// Tells a remark after an amount in a bracket, as in "($500 each loss)", from more of the amount.
import ./figures
import ./terms { Term }

// What may close a sum of money, as in "USD 500.-" or "Rs. 500/- only".
pub fn is_flourish(term: Term) -> Bool {
  term.text is "." | "-" | "/" | "=" | "," | "only" | "exactly"
}

// Whether the amount before `after` is whole without it. If it isn't, it can't be read. Unless its
// bracket `is_closed`, another comes next, and any number or blank here may belong with that one.
pub fn is_remark(after: [Term], is_closed: Bool) -> Bool {
  inner = after.find_where(term => term.meaning is :small(_) | :tens(_) | :blank)
  rest = if not is_closed and inner is some(start) { after[..start] } else { after }
  at = rest.find_where(term => term.meaning != :mark and not is_flourish(term)) else return true
  words = rest[at..]

  // A letter that touches a figure is more likely a slip.
  if at == 0 and words[0].gap == :nothing { return false }
  if words.all(term => term.is_number_word() or is_flourish(term)) { return false }

  match words {
    [first, ..] if first.text is "per" | "each" | "every" | "a" => true
    [first, next, ..] if first.text == "in" and next.meaning is :currency(_) => next.text == "real"
    [first, next, ..] if first.text is "and" | "to" =>
      not next.is_number_word() and not continues_amount(words[1..])
    else => not continues_amount(words)
  }
}

// Whether what follows a sum only says whose money it is, as in "($10 Jamaican)".
pub fn is_nationality(after: [Term]) -> Bool {
  after is [first, ..]
    and (first.is_foreign or first.meaning is :country(_))
    and after[1..].all(is_flourish)
}

// As "50 cents", "TWD", "a half" and "fve hundred" do, but not "one way" or "first loss".
fn continues_amount(words: [Term]) -> Bool {
  first = words[0]
  first.meaning is :numeral | :scale(_) | :misspelled | :currency(_) | :minor(_)
    or first.is_other_currency()
    or figures.is_letter_o(first)
    or figures.short_scale(first) is not none
    or words[1..].first_where(term => term.meaning is not :small(_))?.meaning is some(:minor(_))
    or words.get(1)?.meaning is some(:scale(_))
    or (first.text == "a" and words.get(1)?.meaning is some(:ordinal(_)))
}
