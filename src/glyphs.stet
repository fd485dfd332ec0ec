// The characters of a wording as its reader sees them, without the marks that only format them.
import unicode

// A character, and the bytes of the wording that it stands for.
pub data Glyph { char: Char, start: Int, end: Int }

// Stands for a whole marked blank. One that's typed in the wording is a blank too.
pub const blank: Char = '●'

// A blank's spelling chooses the capitals of what fills it.
pub const blank_markers: List<Text> = ["[words]", "[Words]", "[WORDS]"]

const emphasis_tags: List<Text> = ["b", "i", "u", "em", "strong", "mark", "ins"]

const stand_ins: List<(Text, Char)> = [
  ("&nbsp;", ' '),
  ("&pound;", '£'),
  ("&euro;", '€'),
  ("<br>", '\n'),
  ("<br/>", '\n'),
  ("<br />", '\n'),
  ("\r\n", '\n'),
]

// Whether these bytes of the wording are the marker of one blank, and nothing more.
pub spec fn is_blank_at(wording: [u8], start: Int, end: Int) -> Bool {
  opaque
  0 <= start <= end <= wording.size and is_blank_marker(wording[start..end])
}

pub spec fn could_have_blank(wording: [u8]) -> Bool {
  wording.has('_') or wording.has('[') or wording.contains("●")
}

// Each kind of marker has one of those three in it.
pub proof fn blank_leaves_a_sign(wording: [u8], start: Int, end: Int) {
  require is_blank_at(wording, start, end)
  claim could_have_blank(wording)
}

spec fn is_blank_marker(text: [u8]) -> Bool {
  text == "[words]"
    or text == "[Words]"
    or text == "[WORDS]"
    or text == "●"
    or text == "[●]"
    or (text.size >= 3 and is_underscores(text))
    or is_bracketed_line(text, "[", "]")
    or is_bracketed_line(text, `\[`, `\]`)
}

spec fn is_bracketed_line(text: [u8], open: [u8], close: [u8]) -> Bool {
  text.size > open.size + close.size
    and text.starts_with(open)
    and text.ends_with(close)
    and is_underscores(text[open.size..text.size - close.size])
}

spec fn is_underscores(text: [u8]) -> Bool {
  every at, byte in text {
    byte == '_' or (byte == '\\' and text.get(at + 1) == some('_'))
  }
}

// Returns the first character that can be seen at or after byte `from`.
pub fn next(wording: Str, from: Int) -> Glyph? {
  claim if result is some(glyph) and glyph.char == blank {
    is_blank_at(wording, glyph.start, glyph.end)
  }

  var at = from
  loop {
    (char, size) = try wording.bytes.decode_char(at)
    rest = wording.bytes[at..]
    if char is '&' | '<' | '\r' | '[' | '\\' and stand_in(rest) is some((meant, length)) {
      return Glyph { char: meant, start: at, end: at + length }
    }

    if char == '_' or rest.starts_with(`\_`) {
      end = underscores_end(wording, at)
      if is_blank_line(wording, at, end) { return Glyph { char: blank, start: at, end } }
      at = end
    } else if char == '<' and emphasis_tag_size(rest) is some(length) {
      at += length
    } else if is_formatting(char) and not is_bullet(wording, at) and not is_shown_hyphen(rest) {
      at += size
    } else {
      return Glyph { char: plain_form(char), start: at, end: at + size }
    }
  }
}

// Markdown may escape each underscore. A backslash after the last one escapes something else.
fn underscores_end(bytes: [u8], from: Int) -> Int {
  claim from <= result <= bytes.size and is_underscores(bytes[from..result])

  var end = from
  while bytes.get(end) == some('_') or bytes[end..].starts_with(`\_`) { end += 1 }
  end
}

const blank_edges = ascii_set(" \t\r\n()[]*,.;:")

fn stand_in(rest: [u8]) -> (Char, Int)? {
  claim if result is some((char, size)) and char == blank {
    0 <= size <= rest.size and is_blank_marker(rest[..size])
  }

  if blank_markers.first_where(marker => rest.starts_with(marker)) is some(marker) {
    return (blank, marker.size)
  }

  if rest.starts_with("[●]") { return (blank, "[●]".size) }
  if (bracketed_line_size(rest, "[", "]") else bracketed_line_size(rest, `\[`, `\]`))
      is some(size) {
    return (blank, size)
  }

  (spelling, char) = try stand_ins.first_where(((spelling, _)) => rest.starts_with(spelling))
  (char, spelling.size)
}

// "[____]" is one blank, and not a blank in a bracket.
fn bracketed_line_size(rest: [u8], open: Str, close: Str) -> Int? {
  claim if result is some(size) {
    0 <= size <= rest.size and is_bracketed_line(rest[..size], open, close)
  }

  if not rest.starts_with(open) { return none }

  end = underscores_end(rest, open.size)
  if end > open.size and rest[end..].starts_with(close) { end + close.size } else { none }
}

// Three underscores are bold italics, and not a blank, if they touch a word or enclose a passage.
fn is_blank_line(wording: Str, start: Int, end: Int) -> Bool {
  count = wording.bytes[start..end].count(byte => byte == '_')
  if count != 3 { return count > 3 }

  is_edge(wording.get(start - 1)) and is_edge(wording.get(end)) and not encloses(wording, start)
}

const triple = "___"

// Whether the underscores at `at` and the nearest others enclose a passage, as in "___($5)___".
fn encloses(wording: [u8], at: Int) -> Bool {
  if opens(wording, at) and wording[at + triple.size..].find('_') is some(distance) {
    return is_emphasized(wording, at, at + triple.size + distance)
  }

  closes(wording, at)
    and wording[..at].find_last('_') is some(last)
    and is_emphasized(wording, last + 1 - triple.size, at)
}

fn is_emphasized(wording: [u8], opener: Int, closer: Int) -> Bool {
  opens(wording, opener)
    and closes(wording, closer)
    and not wording[opener..closer].contains("\n\n")
    and not wording[opener..closer].contains("\n\r\n")
}

const before_passage = ascii_set(" \t\r\n([*;>\u{c}")
const after_passage = ascii_set(" \t\r\n)]*,.;:&<\\")

fn opens(wording: [u8], at: Int) -> Bool { sides(wording, at) == some((false, true)) }

fn closes(wording: [u8], at: Int) -> Bool { sides(wording, at) == some((true, false)) }

// Whether a passage ends just before `at`, and whether one begins just after the underscores there.
// Returns none unless there are three of them.
fn sides(wording: [u8], at: Int) -> (Bool, Bool)? {
  (before, after) = (wording.get(at - 1) else ' ', wording.get(at + triple.size) else ' ')
  if (try wording.slice(at, at + triple.size)) != triple or before == '_' or after == '_' {
    return none
  }

  (not before_passage.has(before), not after_passage.has(after))
}

fn is_edge(neighbor: u8?) -> Bool {
  if neighbor is some(byte) { blank_edges.has(byte) } else { true }
}

fn emphasis_tag_size(rest: [u8]) -> Int? {
  end = try rest.first_items("</strong>".size).find('>')
  tag = rest[1..end]
  name = tag.strip_prefix("/") else tag
  if emphasis_tags.any(known => name.equals_no_case_ascii(known)) { end + 1 } else { none }
}

// Quotes go too, since they can stand between an amount and its bracket.
fn is_formatting(char: Char) -> Bool {
  char is '*' | '`' | '\\' | '"' | '\'' | '‘' | '’' | '“' | '”'
    or (Int(char) > 0x7f and unicode.is_default_ignorable(char))
}

// An asterisk with space on both sides emphasizes nothing.
fn is_bullet(wording: Str, at: Int) -> Bool {
  wording[at] == '*'
    and (at == 0 or wording[at - 1].is_space())
    and wording.get(at + 1) is some(' ' | '\t')
}

// A soft hyphen is seen only where it ends a line.
fn is_shown_hyphen(rest: [u8]) -> Bool {
  rest.strip_prefix("\u{ad}")?.first() is some('\n' | '\r' | 0x0c)
}

table plain_form(char: Char) -> Char {
  '\r' or '\u{c}' or '\u{2028}'       => '\n'
  '\u{ad}' or '\u{2010}'..='\u{2013}' => '-'
  '\u{2044}'                          => '/'
  else                                => char
}
