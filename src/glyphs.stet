// The characters of a wording as its reader sees them, without the marks that only format them.
import unicode

// A character, and the bytes of the wording that it stands for.
pub data Glyph { char: Char, start: Int, end: Int }

// Stands for a whole blank for words. One that's typed in the wording is a blank too.
pub const blank: Char = '●'

// A blank for words. Its spelling chooses the capitals of what fills it.
pub const words_markers: List<Text> = [
  "[words]",
  "[Words]",
  "[WORDS]",
  `\[words\]`,
  `\[Words\]`,
  `\[WORDS\]`,
]

// A blank for a figure, with or without Markdown's backslashes.
pub const figure_markers: List<Text> = ["[figure]", `\[figure\]`, `\[figure]`]

// Such a blank is one glyph, which shows as its square bracket.
pub fn Glyph.is_figure_marker(self) -> Bool { @char == '[' and @end > @start + 1 }

pub fn figure_marker_size(rest: [u8]) -> Int? {
  claim if result is some(size) { 0 <= size <= rest.size and is_figure_marker(rest[..size]) }
  claim if rest.starts_with("[figure]") { result is not none }

  figure_markers.first_where(marker => rest.starts_with(marker))?.size
}

const emphasis_tags: List<Text> = ["b", "i", "u", "em", "strong", "mark", "ins", "code", "span"]

const stand_ins: List<(Text, Char)> = [
  ("&nbsp;", ' '),
  ("&#160;", ' '),
  ("&amp;", '&'),
  ("&pound;", '£'),
  ("&euro;", '€'),
  ("<br>", '\n'),
  ("<br/>", '\n'),
  ("<br />", '\n'),
  ("\r\n", '\n'),
]

// Whether these bytes of the wording are the marker of one blank, and nothing more.
pub spec fn is_blank_at(wording: [u8], start: Int, end: Int) -> Bool {
  opaque
  0 <= start <= end <= wording.size and is_blank_marker(wording[start..end])
}

// The same, for a blank for a figure.
pub spec fn is_figure_marker_at(wording: [u8], start: Int, end: Int) -> Bool {
  0 <= start <= end <= wording.size and is_figure_marker(wording[start..end])
}

spec fn is_figure_marker(text: [u8]) -> Bool {
  text == "[figure]" or text == `\[figure\]` or text == `\[figure]`
}

pub spec fn could_have_blank(wording: [u8]) -> Bool {
  wording.has('_') or wording.has('[') or wording.contains("●")
}

// Each kind of marker has one of those three in it.
pub proof fn blank_leaves_a_sign(wording: [u8], start: Int, end: Int) {
  require is_blank_at(wording, start, end) or is_figure_marker_at(wording, start, end)
  claim could_have_blank(wording)
}

spec fn is_blank_marker(text: [u8]) -> Bool {
  text == "[words]"
    or text == "[Words]"
    or text == "[WORDS]"
    or text == `\[words\]`
    or text == `\[Words\]`
    or text == `\[WORDS\]`
    or text == "●"
    or text == "[●]"
    or (text.size >= 3 and is_underscores(text))
    or is_bracketed_line(text, "[", "]")
    or is_bracketed_line(text, `\[`, `\]`)
}

spec fn is_bracketed_line(text: [u8], open: [u8], close: [u8]) -> Bool {
  text.size > open.size + close.size
    and text.starts_with(open)
    and text.ends_with(close)
    and is_underscores(text[open.size..text.size - close.size])
}

spec fn is_underscores(text: [u8]) -> Bool {
  every at, byte in text {
    byte == '_' or (byte == '\\' and text.get(at + 1) == some('_'))
  }
}

// Returns the first character that can be seen at or after byte `from`.
pub fn next(wording: Str, from: Int) -> Glyph? {
  claim if result is some(glyph) and glyph.char == blank {
    is_blank_at(wording, glyph.start, glyph.end)
  }

  var at = from
  loop {
    (char, size) = try wording.bytes.decode_char(at)
    rest = wording.bytes[at..]
    if char is '&' | '<' | '\r' | '[' | '\\' and stand_in(rest) is some((meant, length)) {
      return Glyph { char: meant, start: at, end: at + length }
    }

    if char == '_' or rest.starts_with(`\_`) {
      end = underscores_end(wording, at)
      if is_blank_line(wording, at, end) { return Glyph { char: blank, start: at, end } }
      at = end
    } else if markup_size(wording, at) is some(length) {
      at += length
    } else if is_formatting(char) and not is_bullet(wording, at) and not is_shown_hyphen(rest) {
      at += size
    } else {
      return Glyph { char: plain_form(char), start: at, end: at + size }
    }
  }
}

// Markdown may escape each underscore. A backslash after the last one escapes something else.
fn underscores_end(bytes: [u8], from: Int) -> Int {
  claim from <= result <= bytes.size and is_underscores(bytes[from..result])

  var end = from
  while bytes.get(end) == some('_') or bytes[end..].starts_with(`\_`) { end += 1 }
  end
}

const blank_edges = ascii_set(" \t\r\n()[]*,.;:")

fn stand_in(rest: [u8]) -> (Char, Int)? {
  claim if result is some((char, size)) and char == blank {
    0 <= size <= rest.size and is_blank_marker(rest[..size])
  }

  if words_markers.first_where(marker => rest.starts_with(marker)) is some(marker) {
    return (blank, marker.size)
  }

  if figure_marker_size(rest) is some(size) { return ('[', size) }
  if rest.starts_with("[●]") { return (blank, "[●]".size) }
  if (bracketed_line_size(rest, "[", "]") else bracketed_line_size(rest, `\[`, `\]`))
      is some(size) {
    return (blank, size)
  }

  (spelling, char) = try stand_ins.first_where(
    ((spelling, _)) => rest.first_items(spelling.size).equals_no_case_ascii(spelling)
  )
  (char, spelling.size)
}

// "[____]" is one blank, and not a blank in a bracket.
fn bracketed_line_size(rest: [u8], open: Str, close: Str) -> Int? {
  claim if result is some(size) {
    0 <= size <= rest.size and is_bracketed_line(rest[..size], open, close)
  }

  if not rest.starts_with(open) { return none }

  end = underscores_end(rest, open.size)
  if end > open.size and rest[end..].starts_with(close) { end + close.size } else { none }
}

// Three underscores are bold italics, and not a blank, if they touch a word or enclose a passage.
fn is_blank_line(wording: Str, start: Int, end: Int) -> Bool {
  count = wording.bytes[start..end].count(byte => byte == '_')
  if count != 3 { return count > 3 }

  is_escaped = end - start > count
  is_edge(wording.get(start - 1))
    and is_edge(wording.get(end))
    and (is_escaped or not encloses(wording, Run { start, end }))
}

// A whole run of underscores.
data Run { start: Int, end: Int }

// Whether other underscores in the paragraph match these three, so that they enclose a passage.
// That may take two runs, as in "___($5)_ each__".
fn encloses(wording: [u8], triple: Run) -> Bool {
  is_opener = opens(wording, triple)
  if not is_opener and not closes(wording, triple) { return false }

  var run = triple, matched = 0
  while matched < 3 {
    other =
      (if is_opener { run_after(wording, run) } else { run_before(wording, run) }) else return false
    between = wording[min(run.end, other.end)..max(run.start, other.start)]
    is_match = if is_opener { closes(wording, other) } else { opens(wording, other) }
    if not is_match or between.contains("\n\n") or between.contains("\n\r\n") { return false }

    run = other
    matched += run.end - run.start
  }

  matched == 3
}

fn run_after(wording: [u8], run: Run) -> Run? {
  start = run.end + (try wording[run.end..].find('_'))
  Run { start, end: wording.skip(start, "_") }
}

fn run_before(wording: [u8], run: Run) -> Run? {
  end = (try wording[..run.start].find_last('_')) + 1
  Run { start: (wording[..end].find_last_where(byte => byte != '_') else -1) + 1, end }
}

const before_passage = ascii_set(" \t\r\n([*;>\u{c}")
const after_passage = ascii_set(" \t\r\n)]*,.;:&<\\")

fn opens(wording: [u8], run: Run) -> Bool { sides(wording, run) == (false, true) }

fn closes(wording: [u8], run: Run) -> Bool { sides(wording, run) == (true, false) }

// Whether a passage ends just before the run, and whether one begins just after it.
fn sides(wording: [u8], run: Run) -> (Bool, Bool) {
  (before, after) = (wording.get(run.start - 1) else ' ', wording.get(run.end) else ' ')
  (not before_passage.has(before), not after_passage.has(after))
}

fn is_edge(neighbor: u8?) -> Bool {
  if neighbor is some(byte) { blank_edges.has(byte) } else { true }
}

// The size of any tag, span or highlight that begins or ends at `at`.
fn markup_size(wording: [u8], at: Int) -> Int? {
  rest = wording[at..]
  match rest[0] {
    '<' => emphasis_tag_size(rest)
    ']' => span_end_size(rest)
    '[' if next_square(rest) is some(end) and span_end_size(rest[end..]) is not none => 1
    '=' if is_highlight(wording, at) => 2
    else => none
  }
}

const square_brackets = ascii_set("[]")
const angle_brackets = ascii_set("<>")

// The next square bracket after the first byte, apart from those of a blank for a figure.
fn next_square(rest: [u8]) -> Int? {
  var from = 1
  loop {
    at = from + (try rest[from..].find_in(square_brackets))
    start = if rest[at - 1] == '\\' { at - 1 } else { at }
    from = start + (figure_marker_size(rest[start..]) else return at)
  }
}

fn emphasis_tag_size(rest: [u8]) -> Int? {
  end = 1 + (try rest[1..].find_in(angle_brackets))
  (tag, attributes) = rest[1..end].cut(' ')
  if attributes is some(text) and not text.cut(' ').0.has('=') { return none }

  name = tag.strip_prefix("/") else tag
  is_emphasis = rest[end] == '>' and emphasis_tags.any(known => name.equals_no_case_ascii(known))
  if is_emphasis { end + 1 } else { none }
}

// Pandoc writes a word processor's underlining as "[ten]{.underline}".
const span_ends: List<Text> = [`]{.underline}`, `]{.mark}`, `]{.smallcaps}`]

fn span_end_size(rest: [u8]) -> Int? { span_ends.first_where(end => rest.starts_with(end))?.size }

// As in "==ten==", but not in a heading's underline or the sum "500.==".
fn is_highlight(wording: [u8], at: Int) -> Bool {
  wording[at..].starts_with("==")
    and wording.get(at + 2) != some('=')
    and wording.get(at - 1) is not some('=' | '.' | '/')
}

// Quotes go too, since they can stand between an amount and its bracket.
fn is_formatting(char: Char) -> Bool {
  char is '*' | '`' | '\\' | '"' | '\'' | '‘' | '’' | '“' | '”'
    or (Int(char) > 0x7f and unicode.is_default_ignorable(char))
}

// An asterisk with space on both sides emphasizes nothing.
fn is_bullet(wording: Str, at: Int) -> Bool {
  wording[at] == '*'
    and (at == 0 or wording[at - 1].is_space())
    and wording.get(at + 1) is some(' ' | '\t')
}

// A soft hyphen is seen only where it ends a line.
fn is_shown_hyphen(rest: [u8]) -> Bool {
  rest.strip_prefix("\u{ad}")?.first() is some('\n' | '\r' | 0x0c)
}

table plain_form(char: Char) -> Char {
  '\r' or '\u{c}' or '\u{2028}'       => '\n'
  '\u{ad}' or '\u{2010}'..='\u{2013}' => '-'
  '\u{2044}'                          => '/'
  else                                => char
}
