// Words the findings for the person who has to mend the wording.
import printf
import ./amount { Amount }
import ./glyphs
import ./pair { Pair, Side, Span }
import ./pairing { Doubt, Findings }

// What's said about one place. `start` is a byte offset in the wording.
data Entry { start: Int, text: Text }

// Lists each problem, and with `lists_all` everything else that was looked at too.
pub fn listing(file: Str, wording: Str, findings: Findings, lists_all: Bool) -> Text {
  // No pair that's a problem is left out, and nor is either of its sides.
  claim every pair in findings.pairs {
    if pair.verdict() != :agrees { result.contains(both_sides(wording, pair)) }
  }

  // Nor is a bracket that's in doubt.
  claim every doubt in findings.doubts { result.contains(doubt_text(wording, doubt)) }

  // Nor are lone words, or a lone figure that can't be read.
  claim every words in findings.lone_words { result.contains(lone_words_text(wording, words)) }
  claim every figure in findings.lone_figures {
    if figure.amount_alone() is none { result.contains(lone_figure_text(wording, figure)) }
  }

  listed = findings.pairs.filter(pair => lists_all or pair.verdict() != :agrees)
  var entries = listed.map(pair => pair_entry(wording, pair)) + findings.doubts.map(doubt => Entry {
    start: doubt.bracket.start,
    text: doubt_text(wording, doubt),
  })

  for span in findings.stray_blanks {
    entries.push(Entry { start: span.start, text: stray_text(wording, span) })
  }

  if lists_all {
    for span in findings.labels {
      entries.push(Entry { start: span.start, text: "{quote(wording, span)} is taken as a label" })
    }
  }

  entries += lone_entries(wording, findings, lists_all)
  entries.sort_by(entry => entry.start)

  // Adding to the entries and sorting them loses none.
  prove every pair in listed {
    entries.any(entry => entry.text.contains(both_sides(wording, pair)))
  }

  prove every doubt in findings.doubts {
    entries.any(entry => entry.text == doubt_text(wording, doubt))
  }

  with_positions(file, wording, entries)
}

fn lone_entries(wording: Str, findings: Findings, lists_all: Bool) -> List<Entry> {
  claim every words in findings.lone_words {
    result.any(entry => entry.text == lone_words_text(wording, words))
  }

  claim every figure in findings.lone_figures {
    if figure.amount_alone() is none {
      result.any(entry => entry.text == lone_figure_text(wording, figure))
    }
  }

  figures = findings.lone_figures.filter(figure => lists_all or figure.amount_alone() is none)
  findings.lone_words.map(words => Entry {
    start: words.span.start,
    text: lone_words_text(wording, words),
  })
    + figures.map(figure => Entry {
      start: figure.span.start,
      text: lone_figure_text(wording, figure),
    })
}

// The entries are in the order of the wording.
fn with_positions(file: Str, wording: Str, entries: [Entry]) -> Text {
  claim every entry in entries { result.contains(entry.text) }

  var lines = "", position = Position {}
  for at, entry in entries {
    invariant every done in entries[..at] { lines.contains(done.text) }

    position.advance(wording, entry.start)
    lines.add(
      "{printf.replace_control_chars(file)}:{position.line}:{position.column}: {entry.text}\n"
    )
  }

  lines
}

pub fn summary(file: Str, findings: Findings) -> Text {
  verdicts = findings.pairs.map(pair => pair.verdict())
  blanks = verdicts.count(verdict => verdict == :blank) + findings.stray_blanks.size
  counts: List<(Int, Str, Str)> = [
    (verdicts.count(verdict => verdict == :agrees), "agrees", "agree"),
    (verdicts.count(verdict => verdict is :disagrees(_)), "disagrees", "disagree"),
    (verdicts.count(verdict => verdict == :unreadable), "can't be read", "can't be read"),
    (blanks, "blank unfilled", "blanks unfilled"),
    (findings.doubts.size, "label in doubt", "labels in doubt"),
    (findings.labels.size, "label left alone", "labels left alone"),
    (findings.lone_words.size, "in words alone", "in words alone"),
    (findings.lone_figures.size, "in figures alone", "in figures alone"),
  ]

  var parts: List<Text> = [verdicts.size.with_noun("pair", "pairs")]
  for (count, singular, plural) in counts {
    if count > 0 { parts.push(count.with_noun(singular, plural)) }
  }

  "{printf.replace_control_chars(file)}: {parts.join(", ")}\n"
}

fn stray_text(wording: Str, span: Span) -> Text {
  marker = quote(wording, span)
  "{marker} has no {if glyphs.figure_markers.has(marker) { "words" } else { "figure" }} of its own"
}

fn doubt_text(wording: Str, doubt: Doubt) -> Text {
  "{quote(wording, doubt.bracket)} could be a label or the figure for \"{quote(wording, doubt.words)}\""
}

fn lone_words_text(wording: Str, words: Side) -> Text {
  "words stand alone\n  words:  {quote_side(wording, words)}{reading(words.amount_alone())}"
}

fn lone_figure_text(wording: Str, figure: Side) -> Text {
  "a figure stands alone\n  figure: {quote_side(wording, figure)}{reading(figure.amount_alone())}"
}

fn pair_entry(wording: Str, pair: Pair) -> Entry {
  claim result.text.contains(both_sides(wording, pair))

  heading = match pair.verdict() {
    :agrees => "words and figure agree"
    :disagrees(difference) => "words and figure disagree {difference.text}"
    :unreadable => "words and figure can't be compared"
    :blank => "a blank isn't filled"
  }

  Entry {
    start: min(pair.words.span.start, pair.figure.span.start),
    text: "{heading}\n{both_sides(wording, pair)}",
  }
}

fn both_sides(wording: Str, pair: Pair) -> Text {
  // Each side of a disagreement is quoted from its own place, beside its own amount.
  claim if pair.verdict() is :disagrees(_) {
    pair.words_amount() is some(spelled)
      and pair.figure_amount() is some(written)
      and result
        == "  words:  {quote_side(wording, pair.words)} = {spelled.show()}\n  figure: {quote_side(wording, pair.figure)} = {written.show()}"
  }

  are_words_blank = pair.words_blank is not none and pair.words_amount() is none
  words = quote_side(wording, pair.words)
    + if are_words_blank { "" } else { reading(pair.words_amount()) }
  figure = quote_side(wording, pair.figure)
    + if pair.has_figure_blank { "" } else { reading(pair.figure_amount()) }
  "  words:  {words}\n  figure: {figure}"
}

fn reading(amount: Amount?) -> Text {
  if amount is some(known) { " = {known.show()}" } else { " (can't be read)" }
}

fn quote_side(wording: Str, side: Side) -> Text {
  text = quote(wording, side.span)
  if side.unit is some(unit) { "{text} … {quote(wording, unit)}" } else { text }
}

// Returns a passage on one line, without its emphasis marks.
fn quote(wording: Str, span: Span) -> Text {
  var text = "", at = span.start
  while glyphs.next(wording, at) is some(glyph) and glyph.start < span.end {
    if glyph.char == glyphs.blank or glyph.is_figure_marker() {
      text.add(wording[glyph.start..glyph.end])
    } else if not glyph.char.is_space() and glyph.char != '>' {
      text.push_char(glyph.char)
    } else if not text.ends_with(" ") and not text.ends_with("-") {
      text.push(' ')
    }

    at = glyph.end
  }

  printf.replace_control_chars(text)
}

// It only moves forward, so that a long wording is gone through once.
type Position { offset: Int = 0, line: Int = 1, column: Int = 1 }

fn Position.advance(edit self, wording: Str, offset: Int) {
  for char in wording[@offset..offset].chars {
    if char == '\n' {
      @line += 1
      @column = 1
    } else {
      @column += 1
    }
  }

  @offset = offset
}
