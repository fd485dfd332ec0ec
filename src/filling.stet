// Fills each blank with the words for its figure, or the figure for its words.
import ./glyphs
import ./pair { Pair, Span, WordsBlank }
import ./pairing
import ./spelling
import ./terms { Casing }
import ./writing

// The words or the figure that take the place of a span.
data Filling { span: Span, text: Text, is_figure: Bool = false }

// A blank is left as it is if it could be a bullet, or if nothing would make its pair agree.
pub fn fill(wording: Str) -> Text {
  // The result is the wording with its fillings spliced in, and every other byte kept.
  claim is_spliced(result.bytes, wording.bytes, fillings_of(wording))

  // The harm to rule out: some of a wording that has no blank is rewritten.
  claim glyphs.could_have_blank(wording) or result == wording

  // Without a marker there's no filling, and a splice of none changes nothing.
  prove every filling in fillings_of(wording) { glyphs.could_have_blank(wording) } by {
    glyphs.blank_leaves_a_sign(wording, filling.span.start, filling.span.end)
  }

  splice(wording, fillings_of(wording))
}

fn fillings_of(wording: Str) -> List<Filling> {
  // Nothing is replaced but a blank's marker.
  claim every filling in result {
    if filling.is_figure {
      glyphs.is_figure_marker_at(wording, filling.span.start, filling.span.end)
    } else {
      glyphs.is_blank_at(wording, filling.span.start, filling.span.end)
    }
  }

  // Words have been read back beside their figure, and a figure is written from its own words.
  claim every filling in result {
    any pair in pairing.find(wording).pairs {
      if filling.is_figure {
        filling.span == pair.figure.span and writing.figure_for(pair.words) == filling.text
      } else {
        pair.words_blank is some(blank)
          and filling.span == blank.span
          and reads_back(wording, blank, filling.text)
      }
    }
  }

  drafts = pairing.find(wording).pairs.filter_map(pair => if pair.has_figure_blank {
    figure_filling(pair)
  } else {
    words_filling(wording, pair)
  })

  if drafts.any(draft => draft.is_figure) { confirmed(wording, drafts) } else { drafts }
}

fn figure_filling(pair: Pair) -> Filling? {
  // Nothing is guessed from words that can't be read.
  claim result is none or pair.words.stated is not none

  Filling { span: pair.figure.span, text: try writing.figure_for(pair.words), is_figure: true }
}

// Leaves out each figure that isn't read back as the figure of a pair that agrees. That takes the
// whole wording, since a list could take a count for its next label.
fn confirmed(wording: Str, drafts: [Filling]) -> List<Filling> {
  claim every filling in result { drafts.has(filling) }

  agreeing = pairing.find(splice(wording, drafts)).pairs.filter(pair => pair.verdict() == :agrees)
  figures = Set.of(agreeing.map(pair => pair.figure.span))
  var kept = List<Filling>(), growth = 0
  for draft in drafts {
    start = draft.span.start + growth
    place = Span { start, end: start + draft.text.size }
    if not draft.is_figure or figures.has(place) { kept.push(draft) }
    growth = place.end - draft.span.end
  }

  kept
}

fn words_filling(wording: Str, pair: Pair) -> Filling? {
  // Only a blank is ever replaced, and only by words that have been read back.
  claim if result is some(filling) {
    not filling.is_figure
      and pair.words_blank is some(blank)
      and filling.span == blank.span
      and reads_back(wording, blank, filling.text)
  }

  // Nothing is guessed from a figure such as "EUR 250.000".
  claim result is none or not pair.has_dotted_sum()

  blank = try pair.words_blank
  if blank.could_be_bullet { return none }

  figure = try pair.readable_figure()
  choices: List<Text> = if blank.has_unit {
    spelling.without_unit(figure)
  } else {
    [try spelling.with_unit(figure)]
  }

  for choice in choices {
    words = spelling.in_casing(choice, casing_of(wording[blank.span.start..blank.span.end]))
    spaced = with_spaces(wording, blank.span, words)
    if reads_back(wording, blank, spaced) { return Filling { span: blank.span, text: spaced } }
  }

  none
}

table casing_of(marker: Str) -> Casing {
  "[Words]" or `\[Words\]` => :capitalized
  "[WORDS]" or `\[WORDS\]` => :upper
  else                     => :lower
}

// A blank may touch a word, as in "____dollars", but what fills it mustn't.
fn with_spaces(wording: Str, blank: Span, words: Str) -> Text {
  before = if wording.get(blank.start - 1) is some(byte) and byte.is_letter() { " " } else { "" }
  after = if wording.get(blank.end) is some(byte) and byte.is_letter() { " " } else { "" }
  before + words + after
}

// Whether the passage, with these words in its blank, has a pair that agrees and takes in all of
// them, and any number that they carry on from.
fn reads_back(wording: Str, blank: WordsBlank, words: Str) -> Bool {
  before = wording[blank.passage.start..blank.span.start]
  after = wording[blank.span.end..blank.passage.end]
  start = if blank.carries_on_from is some(offset) {
    offset - blank.passage.start
  } else {
    before.size + words.size - words.trim_start().size
  }

  end = before.size + words.trim_end().size
  pairing.find(before + words + after).pairs.any(pair => {
    pair.words.span.start <= start and end <= pair.words.span.end and pair.verdict() == :agrees
  })
}

// Where the last of the fillings ends.
spec fn end_of(fillings: [Filling]) -> Int {
  if fillings.last() is some(last) { last.span.end } else { 0 }
}

// The wording as far as `end_of(fillings)`: each stretch that lies before a blank, and its filling.
spec fn spliced(wording: [u8], fillings: [Filling]) -> [u8] {
  last = fillings.last() else return []
  earlier = fillings[..fillings.size - 1]
  spliced(wording, earlier)
    + (wording.slice(end_of(earlier), last.span.start) else [])
    + last.text.bytes
}

// Whether the fillings are in order and don't overlap, and `filled` is the wording with each in the
// place of its span.
spec fn is_spliced(filled: [u8], wording: [u8], fillings: [Filling]) -> Bool {
  (every at, filling in fillings { end_of(fillings[..at]) <= filling.span.start })
    and wording.slice(end_of(fillings), wording.size) is some(rest)
    and filled == spliced(wording, fillings) + rest
}

fn splice(wording: Str, fillings: [Filling]) -> Text {
  claim is_spliced(result.bytes, wording.bytes, fillings)

  var filled = "", kept_from = 0
  for at, filling in fillings {
    invariant kept_from == end_of(fillings[..at])

    // What's built so far is the wording up to there, with the earlier blanks filled.
    invariant filled.bytes == spliced(wording.bytes, fillings[..at])

    filled.add(wording[kept_from..filling.span.start])
    filled.add(filling.text)
    kept_from = filling.span.end
  }

  filled.add(wording[kept_from..])
  filled
}
