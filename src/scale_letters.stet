// Tells the scale in "USD 5 M" from a letter that only looks like one. It's decided once, as the
// wording is read, so that it's the same in a pair and alone.
import ./figures
import ./terms { Term }
import ./tokens { Token }
import ./vocabulary { english }

// Whether the word could be a scale, but begins an abbreviation such as "B/L" or labels an item.
pub fn is_false_scale(before: [Term], word: Term, after: [Token]) -> Bool {
  if word.text is not "k" | "m" | "b" or word.gap == :nothing { return false }

  next = after.first() else return false
  if next.text == "/" { return after.get(1)?.text is not some("-" | "=") }
  if next.kind == :word and next.gap == :nothing { return true }  // "M.V."

  could_be_label = word.begins_field() or (word.gap.starts_line() and word.text != "m")
  could_be_label and not is_wrapped_scale(before, word, after)
}

// Whether a letter that begins a line is there only because its figure was wrapped.
fn is_wrapped_scale(before: [Term], letter: Term, after: [Token]) -> Bool {
  next = after[0]
  if letter.has_full_stop() and next.kind == :word { return false }

  bracket = before.last_items(figures.max_terms).last_where(term => term.meaning is :open | :close)
  text = next.text.lower_ascii()
  bracket?.meaning == some(:open)
    or text is "(" | "," | "only" | "per" | "each" | "any"
    or (next.kind == :word and next.text == text)
    or (english.meaning(text) is some(:currency(_)) and after.get(1)?.kind != some(:numeral))
}
