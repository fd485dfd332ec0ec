// Tells what part a term could play in an amount in words, going by its neighbors.
import ./amount { Stated }
import ./numerals
import ./terms { Term, begins_money }

pub fn is_connector(term: Term) -> Bool {
  term.text is "and" | "," | "of" | "a" | "an" | "point" | "no"
}

// Whether it could be part of an amount in words. A numeral can, as in "and 50/100" or "5 cents".
pub fn is_amount_term(terms: [Term], at: Int) -> Bool {
  term = terms[at]
  if term.meaning == :numeral {
    return numerals.is_fraction(term.text)
      or terms.get(at + 1)?.meaning is some(:scale(_) | :minor(_))
  }

  term.is_number_word() or term.is_unit() or is_connector(term) or term.meaning == :blank
}

// Whether the term at `at` is a number that's left over beside the amount, as a hurried edit leaves
// "twenty thirty days". The numbers in "any one", "Section Two" and "the first" have a job.
pub fn is_stray_number(terms: [Term], at: Int) -> Bool {
  terms[at].meaning is :small(_) | :tens(_) | :scale(_)
    and not (terms[at].text == "one" and follows_determiner(terms, at))
    and terms.get(at - 1)?.meaning != some(:reference)
}

// Whether the term at `at` names a second currency for the amount, as in "US dollars ten euros". It
// may instead be the verb in "has won ten euros", or head a rate, as in "Euros: five per cent".
pub fn is_stray_currency(terms: [Term], at: Int, stated: Stated) -> Bool {
  begins_money(terms, at) and terms[at].text != "won" and stated.amount.unit is not :rate(_)
}

pub fn follows_determiner(terms: [Term], at: Int) -> Bool {
  terms.get(at - 1)?.text
    is some("any" | "each" | "every" | "the" | "this" | "that" | "which" | "such")
}

// Whether no word carries the phrase on, as "stamp duty" does after "USD 10 Egyptian".
pub fn stops_at(terms: [Term], at: Int) -> Bool {
  next = terms.get(at) else return true
  next.meaning is :mark | :open | :close or next.text is "only" | "exactly" or next.begins_field()
}
