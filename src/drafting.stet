// Reads through the square brackets that mark a draft's open points, as in "[ten] ([10]) days".
import ./joints
import ./remarks
import ./roles
import ./terms { Term, begins_money }

// Looking further than any usual side for each bracket would take quadratic time.
const max_side_terms = 40

// Each such bracket becomes a part of the term inside it. With `are_lone`, the amounts are in no
// pair.
pub fn without_marks(take terms: List<Term>, are_lone: Bool = false) -> List<Term> {
  claim every term in result { term.meaning is not :blank or (old terms).has(term) }

  var dropped = Set<Int>()
  for open in 0..terms.size {
    invariant every term in terms { term.meaning is not :blank or (old terms).has(term) }

    close = marked_end(terms, open, are_lone) else continue
    dropped.extend([terms[open].start, terms[close].start])
    terms[open + 1].gap = terms[open].gap
    terms[open + 1].start = terms[open].start
    terms[close - 1].end = terms[close].end
  }

  terms.retain(term => not (is_square(term) and dropped.has(term.start)))
  terms
}

// If the term at `open` begins such a mark, returns the index of the one that ends it. It holds a
// part of an amount that's in a round bracket or just before one, or else is lone.
fn marked_end(terms: [Term], open: Int, are_lone: Bool) -> Int? {
  claim if result is some(end) {
    open + 1 < end < terms.size
      and every term in terms[open + 1..end] { term.meaning is not :blank }
  }

  if terms[open].text != "[" { return none }

  // A blank keeps its own span, since that's what is replaced.
  close = open
    + 1
    + (try terms[open + 1..].first_items(max_side_terms)
      .find_where(term => term.meaning is :blank or not is_plain_part(term)))
  content = terms[open + 1..close]
  if terms[close].text != "]" or not content.any(term => term.is_number() or term.is_unit()) {
    return none
  }

  is_marked = if are_lone {
    is_lone_part(terms[..open], content, terms[close + 1..])
  } else {
    not repeats_earlier(terms, open, content)
      and (is_in_round(terms[..open]) or leads_up_to_round(content, terms[close + 1..]))
  }

  if is_marked { close } else { none }
}

// As in "[ten] euros", "[EUR] 5" or "EUR [5]". A footnote's number, as in "EUR 5 [1]" or "in euros
// [1]", isn't, and nor is a whole amount.
fn is_lone_part(before: [Term], content: [Term], after: [Term]) -> Bool {
  if content.any(term => term.is_unit()) { return not content.any(Term.is_number) }

  has_unit_after = after is [next, ..]
    and (next.is_unit() or next.meaning is :scale(_))
    and not next.begins_field()
    and not (after.size > 1 and next.is_any_currency() and after[1].is_number())
  has_unit_before = not before.is_empty() and begins_money(before, before.size - 1)
  has_unit_after
    or has_unit_before
    or (not content.any(Term.is_numeral)
      and (before.last_items(2) + after.first_items(2)).any(term => term.is_number_word()))
}

// As the bracket in "ten euros [€10]" does, which is the pair's own.
fn repeats_earlier(terms: [Term], open: Int, content: [Term]) -> Bool {
  earlier = terms[..joints.start_before(terms, open) else open].last_items(max_side_terms)
  earlier.last_where(term => term.is_number() or not is_plain_part(term)) is some(last)
    and are_counterparts(content, last)
}

fn is_in_round(before: [Term]) -> Bool {
  before.last_items(max_side_terms).last_where(ends_side)?.text == "("
}

// A label such as the one in "[2] 100 (one hundred)" has another figure after it.
fn leads_up_to_round(content: [Term], after: [Term]) -> Bool {
  round = after.first_items(max_side_terms).find_where(ends_side) else return false
  if after[round].text != "(" { return false }
  if not content.any(Term.is_number) { return true }

  held = after[round + 1..].first_items(max_side_terms)
  not (content.any(Term.is_numeral) and after[..round].any(Term.is_number))
    and held.first_where(term => term.is_number() or is_any_blank(term) or term.text == ")")
      is some(first)
    and (is_any_blank(first) or are_counterparts(content, first))
}

// Whether one is in words and the other in figures.
fn are_counterparts(content: [Term], other: Term) -> Bool {
  other.is_number()
    and content.first_where(Term.is_number) is some(own)
    and own.is_numeral() != other.is_numeral()
}

fn ends_side(term: Term) -> Bool {
  not is_plain_part(term) and not is_square(term) and term.text != "say"
}

fn is_plain_part(term: Term) -> Bool {
  term.is_number()
    or term.is_unit()
    or term.meaning is :measure(_)
    or roles.is_connector(term)
    or remarks.is_flourish(term)
}

fn is_any_blank(term: Term) -> Bool { term.meaning == :blank or term.is_figure_marker() }

fn is_square(term: Term) -> Bool { term.text is "[" | "]" }
