// Turns a wording into terms: tokens, or phrases of several, with what they mean.
import unicode
import ./countries
import ./currency
import ./glyphs
import ./misspellings
import ./numerals
import ./scale_letters
import ./short_names
import ./tokens { Gap, Token }
import ./vocabulary { Meaning, english }

pub type Casing = lower | capitalized | upper

// - `text` is in lower case, except for a blank's.
// - `start` and `end` are byte offsets in the wording.
// - `is_foreign` is true of money that isn't the currency it looks like, such as "Egyptian pounds",
//   and of such a country's adjective.
// - `is_false_scale` is true of a letter that only looks like a scale, as in "USD 50 B/L".
// - `lacks_country` is true of a name such as "pesos", which only may be the currency that it
//   means.
pub data Term {
  meaning: Meaning,
  text: Text,
  casing: Casing,
  gap: Gap,
  start: Int,
  end: Int,
  is_foreign: Bool = false,
  is_false_scale: Bool = false,
  lacks_country: Bool = false,
}

// Whether a term that's a blank spans just a blank's marker.
pub spec fn Term.is_faithful(self, wording: [u8]) -> Bool {
  @meaning is not :blank or glyphs.is_blank_at(wording, @start, @end)
}

// With `keeps_sums_apart`, the names in "ten dollars $10" stay two terms, one for each number.
pub fn read(wording: Str, keeps_sums_apart: Bool = false) -> List<Term> {
  claim every term in result { term.is_faithful(wording) }

  whole = short_names.joined(join_broken_words(tokens.split(wording)))
  var terms = List<Term>(), at = 0
  while at < whole.size {
    var (term, count) = longest_phrase(whole[at..])
    at += count
    term.is_false_scale = scale_letters.is_false_scale(terms, term, whole[at..])
    term.lacks_country = is_doubtful_name(terms, term, whole[at..])
    if keeps_sums_apart and begins_next_sum(terms, term, whole[at..]) {
      terms.push(term)
    } else {
      push_term(edit terms, term)
    }
  }

  terms
}

// Whether it's a word that spells a number, or a part of one.
pub fn Term.is_number_word(self) -> Bool {
  @meaning is :small(_) | :tens(_) | :scale(_) | :ordinal(_) | :misspelled
}

pub fn Term.is_numeral(self) -> Bool { @meaning == :numeral }

// Whether it's a number or a part of one, in words or in digits.
pub fn Term.is_number(self) -> Bool { @is_number_word() or @is_numeral() }

pub fn Term.is_unit(self) -> Bool { @meaning is :currency(_) | :minor(_) | :rate(_) }

pub fn Term.is_minor(self) -> Bool { @meaning is :minor(_) }

// Whether it's the code of a currency that can't be read, such as THB.
pub fn Term.is_other_currency(self) -> Bool {
  @casing == :upper
    and @text.size == currency.code_size
    and currency.other_codes.has(@text.upper_ascii())
}

pub fn Term.is_any_currency(self) -> Bool { @meaning is :currency(_) or @is_other_currency() }

// Whether it's a unit's name, and not a code or a sign.
pub fn Term.is_spelled_out(self) -> Bool { @is_unit() and @text.size > currency.code_size }

// Whether the term at `at` names the currency of what follows it. In "ten euros" and "payable in
// euros" it belongs with what comes before.
pub fn begins_money(terms: [Term], at: Int) -> Bool {
  if not terms[at].is_any_currency() { return false }

  before = terms.get(at - 1) else return true
  if before.meaning == :close {
    // A label that begins its line ends no amount, but the bracket in "ten (10) euros" does.
    return terms.get(at - 3) is some(opener)
      and opener.meaning == :open
      and opener.gap.starts_line()
  }

  not before.is_number_word() and before.text != "in" and before.meaning != :numeral
}

// A blank line before a small letter is only a page break or double spacing.
pub fn Term.starts_paragraph(self) -> Bool { @gap == :paragraph and @casing != :lower }

// On a form, a capital on a new line begins something else.
pub fn Term.begins_field(self) -> Bool { @gap.starts_line() and @casing != :lower }

// An initial's term takes in its full stop.
pub fn Term.has_full_stop(self) -> Bool { @end - @start > @text.size }

// Whether it's a blank that can only be meant for words. A line may be for a name or a signature.
pub fn Term.is_words_marker(self) -> Bool { @meaning == :blank and glyphs.words_markers.has(@text) }

pub fn Term.is_figure_marker(self) -> Bool { @text == "[figure]" }

// The index of the first term that begins at or after a byte offset.
pub fn index_at(terms: [Term], offset: Int) -> Int {
  terms.partition_point(term => term.start < offset)
}

// Mends "thou-sand", but leaves "twenty-five" as two words.
fn join_broken_words(take pieces: List<Token>) -> List<Token> {
  claim every token in result { token.kind != :blank or (old pieces).has(token) }

  var whole = List<Token>()
  for piece in take pieces {
    // A page break or a space after the hyphen has left it as a mark.
    has_loose_hyphen = whole is [.., word, hyphen]
      and hyphen.text == "-"
      and hyphen.gap == :nothing
      and belong_together(word, piece)
    if has_loose_hyphen { _ = whole.pop() }

    if (piece.gap == :hyphen or has_loose_hyphen) and piece.kind == :word {
      edit last = whole[whole.size - 1]
      if last.kind != :blank and english.has_word((last.text + piece.text).lower_ascii()) {
        last.text += piece.text
        last.end = piece.end
        continue
      }
    }

    whole.push(if has_loose_hyphen { Token { ..piece, gap: :hyphen } } else { piece })
  }

  whole
}

// Whether they're the halves of a known word, or of a number such as "twenty-five".
fn belong_together(first: Token, second: Token) -> Bool {
  (head, tail) = (first.text.lower_ascii(), second.text.lower_ascii())
  is_compound = english.meaning(head) is some(:tens(_))
    and english.meaning(tail) is some(:small(_) | :ordinal(_))
  first.kind == :word and second.kind == :word and (is_compound or english.has_word(head + tail))
}

// Returns the term that `rest` begins with, and how many tokens it takes.
fn longest_phrase(rest: [Token]) -> (Term, Int) {
  claim if result.0.meaning is :blank {
    rest.first() is some(token)
      and token.kind == :blank
      and result.0.start == token.start
      and result.0.end == token.end
  }

  first = rest[0]
  var term = unknown_term(first), count = 1, phrase = ""
  for at, token in rest {
    vocabulary.extend_phrase(edit phrase, token)
    if english.meaning(phrase) is some(meaning) {
      term = Term {
        ..term,
        meaning,
        text: phrase,
        end: token.end,
        is_foreign: english.is_foreign(phrase),
      }

      count = at + 1
    }

    if not english.is_opening(phrase) { break }
  }

  if term.meaning == :word and misspellings.is_meant_for_number(term.text) {
    term.meaning = :misspelled
  }

  (term, count)
}

fn unknown_term(token: Token) -> Term {
  Term {
    meaning: match token.kind {
      :word => :word
      :numeral => :numeral
      :blank => :blank
      :mark => :mark
    },
    text: match token.kind {
      :word => token.text.lower_ascii()
      :mark if token.text == "&" => "and"
      else => token.text
    },
    casing: casing_of(token.text),
    gap: token.gap,
    start: token.start,
    end: token.end,
  }
}

fn casing_of(text: Str) -> Casing {
  if text.chars.all(unicode.is_upper) { return :upper }
  if text.bytes.decode_char(0) is some((first, _)) and unicode.is_upper(first) {
    :capitalized
  } else {
    :lower
  }
}

// Whether it's such a name as "pesos", with no country on either side of it.
fn is_doubtful_name(before: [Term], name: Term, after: [Token]) -> Bool {
  :currency([money]) = name.meaning else return false
  country = countries.of(money) else return false
  if country.plain_name != :doubtful or not currency.names(money.nouns).has(name.text) {
    return false
  }

  later = after.first_where(token => not countries.links.has(token.text.lower_ascii()))
  not (before.last() is some(earlier) and country.is_called(earlier.text))
    and not (later is some(word) and country.is_called(word.text))
}

// Whether a currency is for the number after it, though it follows another name for the same money.
// "Layer 1 CAD $500" has only one sum.
fn begins_next_sum(terms: [Term], term: Term, rest: [Token]) -> Bool {
  if term.meaning is not :currency(_) or rest.is_empty() { return false }

  next = longest_phrase(rest).0
  has_number = next.is_number() or next.text is "a" | ":"
  if not has_number or (next.gap.starts_line() and not term.gap.starts_line()) { return false }

  earlier = if terms.last()?.text == "in" { terms[..terms.size - 1] } else { terms }
  if earlier.last()?.text is some("won" | "real") { return true }

  [.., before, name] = earlier else return false
  match before.meaning {
    :numeral => name.is_spelled_out() or term.is_spelled_out() or term.gap.starts_line()
    :close => earlier.last_items(5).any(word => word.is_number_word())  // "ten (10) dollars"
    :minor(_) => true
    else => before.is_number_word()
  }
}

// Two names for one currency make one term, as in "USD $" or "dollars in Canadian currency". So do
// "50/100" and "ths". The colon in "USD: 500" is dropped.
fn push_term(edit terms: List<Term>, take term: Term) {
  claim every kept in terms {
    kept.meaning is not :blank or (old terms).has(kept) or kept == old term
  }

  if (term.is_number() or term.meaning == :blank)
      and terms is [.., _, colon]
      and colon.text == ":"
      and begins_money(terms, terms.size - 2) {
    terms.truncate(terms.size - 1)
  }

  at = terms.size - if terms.last()?.text == "in" { 2 } else { 1 }
  if term.meaning is :currency(named)
      and term.gap != :paragraph
      and terms.get(at)?.meaning is some(:currency(earlier))
      and currency.in_common(earlier, named) is some(both) {
    terms.truncate(at + 1)
    terms[at].meaning = :currency(both)
    terms[at].end = term.end
    if term.is_foreign { terms[at].is_foreign = true }
    if not term.lacks_country { terms[at].lacks_country = false }
  } else if term.text is "th" | "ths" | "rd" | "rds"
      and terms.last() is some(last)
      and last.meaning == :numeral
      and numerals.is_fraction(last.text) {
    terms[terms.size - 1].end = term.end
  } else {
    terms.push(term)
  }
}
