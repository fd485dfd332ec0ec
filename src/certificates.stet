// Pairs the words in one field of a certificate with the figure in another.
import ./lone { Lone }
import ./terms { Term }

pub data Partners { words: Lone, figure: Lone }

// Each amount is in just one of the lists.
pub data Matched { pairs: List<Partners> = [], lone: List<Lone> = [] }

pub spec fn Matched.has(self, amount: Lone) -> Bool {
  @lone.has(amount) or any pair in @pairs { pair.words == amount or pair.figure == amount }
}

// `amounts` are in the order of the wording, so a partner can only be the one before or after. Only
// their places are looked at, and never their values.
pub fn find(terms: [Term], amounts: [Lone]) -> Matched {
  // No amount is lost or counted twice.
  claim 2 * result.pairs.size + result.lone.size == amounts.size
  claim every amount in amounts { result.has(amount) }
  claim every pair in result.pairs { pair.words.is_words and not pair.figure.is_words }

  var matched = Matched {}, at = 0
  while at < amounts.size {
    invariant every done in amounts[..at] { matched.has(done) }

    amount = amounts[at]
    is_before_free = at > 0 and matched.lone.last() == amounts[at - 1]
    earlier = if is_before_free { amounts[at - 1] } else { none }
    match choice(terms, earlier, amount, amounts.get(at + 1)) {
      :earlier => {
        _ = matched.lone.pop()
        matched.pairs.push(Partners { words: amount, figure: amounts[at - 1] })
      }
      :later => {
        at += 1
        matched.pairs.push(Partners { words: amount, figure: amounts[at] })
      }
      :neither => matched.lone.push(amount)
    }

    at += 1
  }

  matched
}

type Choice = earlier | later | neither

fn choice(terms: [Term], before: Lone?, words: Lone, after: Lone?) -> Choice {
  if not (words.is_words and words.is_money(terms) and has_cue(terms, words)) { return :neither }

  earlier =
    before is some(figure) and could_partner(terms, figure, terms[figure.end..words.first + 1])
  later = after is some(figure)
    and has_cue(terms, figure)
    and could_partner(terms, figure, terms[words.end..figure.first + 1])
  if earlier and (not later or before is some(figure) and has_cue(terms, figure)) {
    return :earlier
  }

  if later { :later } else { :neither }
}

// `way` runs from the end of one amount to the first term of the other, whose gap counts too.
fn could_partner(terms: [Term], figure: Lone, way: [Term]) -> Bool {
  not figure.is_words
    and figure.is_money(terms)
    and way.count(term => term.gap == :paragraph) <= 1
    and not way.any(term => term.meaning == :other_sum)
}

fn has_cue(terms: [Term], amount: Lone) -> Bool {
  last = terms[..amount.first].find_last_where(term => not is_punctuation(term)) else return false
  follows_in = terms.get(last - 1)?.text == "in"
  match terms[last].text {
    "say" => amount.is_words
    "words" => amount.is_words and follows_in
    "figures" => not amount.is_words and follows_in
    else => false
  }
}

// An ampersand is a mark, but it's read as "and".
fn is_punctuation(term: Term) -> Bool {
  term.meaning is :mark | :open | :close and term.text != "and"
}
