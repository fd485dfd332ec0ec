// Splits a wording into words, numerals, blanks and punctuation marks.
import unicode
import ./countries { Country }
import ./currency { names }
import ./glyphs { Glyph }

pub type Kind = word | numeral | blank | mark

// What separates a token from the one before. A hyphen may have a line break after it.
pub type Gap = nothing | hyphen | space | line | paragraph

// `text` has no emphasis marks in it. `start` and `end` are byte offsets in the wording.
pub data Token { kind: Kind, text: Text, gap: Gap, start: Int, end: Int }

// A full stop after one of these, or after an initial, doesn't end a sentence.
const abbreviations = (
  names("Rs, Dhs, kr, SFr, stg, cts") + Country.all.flat_map(country => names(country.abbreviation))
).map(name => name.lower_ascii())

// Whether a token that's a blank spans just a blank's marker.
pub spec fn Token.is_faithful(self, wording: [u8]) -> Bool {
  @kind != :blank or glyphs.is_blank_at(wording, @start, @end)
}

pub fn split(wording: Str) -> List<Token> {
  claim every token in result { token.is_faithful(wording) }

  var tokens = List<Token>(), gap = Gap.paragraph, at = 0
  while glyphs.next(wording, at) is some(glyph) {
    if widened(gap, glyph, wording) is some(wider) {
      gap = wider
      at = glyph.end
      continue
    }

    token = read_token(wording, glyph, gap)
    at = token.end
    gap = :nothing
    if token.kind is :word | :numeral and hyphen_end(wording, at) is some(end) {
      gap = :hyphen
      at = end
    }

    tokens.push(token)
  }

  tokens
}

pub fn Gap.starts_line(self) -> Bool { self is :line | :paragraph }

// Returns the gap with `glyph` added to it, or none if the glyph begins a token.
fn widened(gap: Gap, glyph: Glyph, wording: Str) -> Gap? {
  if glyph.char == '\n' {
    is_page_break = wording[glyph.start] == 0x0c
    return if gap == :paragraph or (gap == :line and not is_page_break) {
      :paragraph
    } else {
      :line
    }
  }

  if gap.starts_line() and is_margin(glyph.char) { return gap }
  if is_space(glyph.char) { :space } else { none }
}

fn is_space(char: Char) -> Bool { char != '\n' and char.is_space() }

// A quoted passage has a > at the start of each line.
fn is_margin(char: Char) -> Bool { is_space(char) or char == '>' }

fn is_letter(char: Char) -> Bool { unicode.is_letter(char) }

fn read_token(wording: Str, first: Glyph, gap: Gap) -> Token {
  claim if result.kind == :blank {
    first.char == glyphs.blank and result.start == first.start and result.end == first.end
  }

  var token = Token { kind: :mark, text: "{first.char}", gap, start: first.start, end: first.end }
  if first.char == glyphs.blank {
    token.kind = :blank
    token.text = wording[first.start..first.end]
  } else if first.is_figure_marker() {
    token.text = "[figure]"
  } else if is_letter(first.char) {
    token.finish_word(wording)
  } else if first.char.is_digit() or is_leading_point(wording, first) {
    token.finish_numeral(wording)
  } else if is_vulgar_fraction(first.char) {
    token.kind = :numeral
    token.text = unicode.nfkc(token.text).replace("\u{2044}", "/")
  }

  token
}

fn is_vulgar_fraction(char: Char) -> Bool { char is '¼'..='¾' | '⅐'..='⅞' }

// Whether this is the point of ".5", and not a full stop with no space after it.
fn is_leading_point(wording: Str, glyph: Glyph) -> Bool {
  glyph.char == '.'
    and digits_at(wording, glyph.end) > 0
    and not (wording.get(glyph.start - 1) is some(before) and (before.is_letter() or before == ')'))
}

fn Token.extend_while(edit self, wording: Str, belongs: fn(Char) -> Bool) {
  while glyphs.next(wording, @end) is some(glyph) and belongs(glyph.char) {
    @text.push_char(glyph.char)
    @end = glyph.end
  }
}

fn Token.finish_word(edit self, wording: Str) {
  @kind = :word
  @extend_while(wording, is_letter)
  after = glyphs.next(wording, @end) else return
  if after.char == '.' and (@text.size == 1 or abbreviations.has(@text.lower_ascii())) {
    @end = after.end
  } else if after.char == '/' and @text.lower_ascii() is "no" | "xx" {
    if digits_at(wording, after.end) == 0 { return }
    @text = "0"  // A cheque says "no/100" for no cents.
    @finish_numeral(wording)
  }
}

// A numeral runs on through each point, comma or slash that has a digit after it.
fn Token.finish_numeral(edit self, wording: Str) {
  @kind = :numeral
  loop {
    @extend_while(wording, char => char.is_digit())
    separator = glyphs.next(wording, @end) else return
    if separator.char is not '.' | ',' | '/' { return }

    if digits_at(wording, separator.end) > 0 {
      @end = separator.end
    } else if separator.char == ','
        and next_line(wording, separator.end) is some(line)
        and digits_at(wording, line) == 3 {
      @end = line
    } else {
      return
    }

    @text.push_char(separator.char)
  }
}

// The number of digits in a row at byte `from`.
fn digits_at(wording: Str, from: Int) -> Int {
  var count = 0, at = from
  while glyphs.next(wording, at) is some(glyph) and glyph.char.is_digit() {
    count += 1
    at = glyph.end
  }

  count
}

fn skip(wording: Str, from: Int, is_skipped: fn(Char) -> Bool) -> Int {
  var at = from
  while glyphs.next(wording, at) is some(glyph) and is_skipped(glyph.char) { at = glyph.end }
  at
}

// If the line has nothing more after `from`, returns where the text of the next one begins.
fn next_line(wording: Str, from: Int) -> Int? {
  glyph = try glyphs.next(wording, skip(wording, from, is_space))
  if glyph.char == '\n' { skip(wording, glyph.end, is_margin) } else { none }
}

// Whether the line has nothing more after the hyphen at `from`.
pub fn hyphen_ends_line(wording: Str, from: Int) -> Bool {
  glyphs.next(wording, from) is some(hyphen) and next_line(wording, hyphen.end) is not none
}

// If a hyphen at `from` joins on a word, a numeral or a blank, returns where that begins.
fn hyphen_end(wording: Str, from: Int) -> Int? {
  hyphen = try glyphs.next(wording, from)
  if hyphen.char != '-' { return none }

  end = next_line(wording, hyphen.end) else hyphen.end
  char = (try glyphs.next(wording, end)).char
  is_joined = is_letter(char) or char.is_digit() or is_vulgar_fraction(char) or char == glyphs.blank
  if is_joined { end } else { none }
}
