// Emphasis marks and line breaks don't hide an amount or change its value, whatever its form.
import ./filling
import ./helpers { pairs, verdicts }
import ./pairing
import ./speller { say }
import ./spelling
import ./terms { Casing }

// W stands for a number in words and F for one in figures. N stands for either, once it's read.
table Form         | text: Str                                | reading: Str {
  count            | "W (F) days"                             | "N"
  capital_count    | "W (F) Business Days"                    | "N"
  things           | "W (F) copies"                           | "N"
  measured         | "W days (F) of loss"                     | "N"
  measured_at_end  | "W days (F), or"                         | "N"
  measured_twice   | "W metric tons (F MT)"                   | "N"
  restated_count   | "F (W) days"                             | "N"
  rate             | "W per cent (F%)"                        | "N%"
  shared_rate      | "W (F) per cent"                         | "N%"
  yearly_rate      | "W per cent per annum (F per cent)"      | "N%"
  restated_rate    | "F% (W per cent)"                        | "N%"
  points           | "W basis points (F bps)"                 | "N bps"
  mixed_rate       | "W and one-half per cent (F 1/2%)"       | "N.5%"
  mixed            | "W and three-quarters (F¾) metres"       | "N.75"
  thirds           | "W and two-thirds (F 2/3) shares"        | "N 2/3"
  decimal          | "W point two five (F.25) times"          | "N.25"
  restated_decimal | "F.5 (W and a half) times"               | "N.5"
  cheque           | "W and 50/100 euros (€F.50)"             | "EUR N.50"
  shared_money     | "W (F) euros"                            | "EUR N.00"
  currency_first   | "US Dollars W thousand only (USD F,000)" | "USD N,000.00"
  qualified        | "W million euros any one vessel (€Fm)"   | "EUR N,000,000.00"
}

// What's put in place of a space.
table Break   | text: Str | starts_line: Bool {
  space       | " "       | false
  unbreakable | "&nbsp;"  | false
  line        | "\n"      | true
  quoted      | "\r\n> "  | true
  hard        | "\\\n  "  | true
  tag         | "<br>"    | true
  page        | "\n\u{c}" | true
  blank_line  | "\n\n"    | true
  numbered    | "&#160;"  | false
  capital_tag | "<BR />"  | true
}

table Emphasis | open: Str                  | close: Str {
  stars        | "*"                        | "*"
  bold         | "**"                       | "**"
  underscore   | "_"                        | "_"
  bold_italic  | "___"                      | "___"
  code         | "`"                        | "`"
  tags         | "<strong>"                 | "</strong>"
  code_tags    | "<code>"                   | "</code>"
  span         | `<span class="underline">` | "</span>"
  highlight    | "=="                       | "=="
  underline    | "["                        | `]{.underline}`
}

type Count = Int where 2 <= it <= 120
type Place = Int where 0 <= it <= 12

// The emphasis runs from the word at `from`, over `more` others.
data Layout {
  breaks: [Break; 12],
  breaks_hyphens: Bool,
  emphasis: Emphasis,
  from: Place,
  more: Place,
}

// Returns the text as it's laid out, and what then stands before its bracket.
fn Layout.apply(self, text: Str) -> (Text, Break) {
  words = text.words().list()
  (from, to) = (@from % words.size, min(@from % words.size + @more, words.size - 1))
  var laid_out = "We pay", before_bracket = Break.space
  for at, word in words {
    // A blank line ends emphasis, and NOTES.md lets it end an amount if a capital follows.
    var gap = @breaks[at % 12]
    if gap == :blank_line and (from < at <= to or word[0] is 'A'..='Z') { gap = :line }
    if word.starts_with("(") { before_bracket = gap }

    laid_out.add(gap.text + if at == from { @emphasis.open } else { "" })
    laid_out.add(word.replace("-", if @breaks_hyphens { "-\n" } else { "-" }))
    if at == to { laid_out.add(@emphasis.close) }
  }

  (laid_out + " now.", before_bracket)
}

// Where a break leaves a small plain number just as a label would stand, the label wins.
fn could_be_label(form: Form, figure: Int, before_bracket: Break) -> Bool {
  figure < 100 and match form {
    :measured => before_bracket.starts_line
    :things | :decimal => before_bracket == :blank_line
    else => false
  }
}

test "no layout hides an amount or changes it" (count: Count, has_slip: Bool, layout: Layout) {
  figure = if has_slip { count + 1 } else { count }
  for form in Form.all {
    text = form.text.replace("W", say(count)).replace("F", "{figure}")
    (wording, before_bracket) = layout.apply(text)
    if could_be_label(form, figure, before_bracket) {
      expect (wording, pairs(wording), pairing.find(wording).labels.size) == (wording, "", 1)
    } else {
      sides = [count, figure].map(number => form.reading.replace("N", "{number}"))
      expect (wording, pairs(wording))
        == (wording, sides.join(if has_slip { " ≠ " } else { " = " }))
    }
  }
}

// W stands for a number in words, and N for the same in figures.
table Blank      | text: Str                                  | figure: Str {
  count          | "W ([figure]) days"                        | "N"
  capital_count  | "W ([figure]) Business Days"               | "N"
  thousands      | "W thousand ([figure]) cartons"            | "N,000"
  measured       | "W days ([figure]), or"                    | "N"
  rate           | "W and one-half per cent ([figure])"       | "N.5%"
  shared_rate    | "W ([figure]) per cent"                    | "N"
  points         | "W basis points per annum ([figure])"      | "N bps"
  cheque         | "W and 50/100 dollars ([figure])"          | "$N.50"
  currency_first | "US Dollars W thousand ([figure])"         | "USD N,000.00"
  qualified      | "W million yen any one package ([figure])" | "JPY N,000,000"
}

test "no layout hides a blank for a figure, or changes what fills it" (
  count: Count,
  layout: Layout,
) {
  for blank in Blank.all {
    wording = layout.apply(blank.text.replace("W", say(count))).0
    expected = wording.replace("[figure]", blank.figure.replace("N", "{count}"))
    expect filling.fill(wording) == expected
  }
}

type Sum = Int where 1 <= it <= 2_000_000_000

// W stands for a number in words.
table Wording    | text: Str                 | sign: Str {
  euros          | "W euros"                 | "€"
  american       | "W US dollars"            | "$"
  sterling       | "W pounds sterling only"  | "£"
  currency_first | "Canadian dollars W only" | "CAD "
}

// A break takes the place of each space, follows each hyphen, and splits each "thousand".
test "no break cuts a sum short, whatever its capitals" (
  sum: Sum,
  wording: Wording,
  casing: Casing,
  breaks: [Break; 12],
  has_soft_hyphens: Bool,
) {
  cased = spelling.in_casing(wording.text.replace("W", say(sum)), casing)
  var laid_out = "We pay"
  for at, word in cased.words().list() {
    gap = breaks[at % 12]
    hyphen = if has_soft_hyphens and gap.text[0] is '\n' | '\r' { "\u{ad}" } else { "-" }
    broken = word.replace("-", "-{gap.text}").replace("sand", "{hyphen}{gap.text}sand")
    laid_out.add(breaks[(at + 5) % 12].text + broken)
  }

  laid_out.add(" ({wording.sign}{sum})")
  expect (laid_out, verdicts(laid_out)) == (laid_out, [:agrees])
}

test "a heading or an earlier paragraph isn't taken into an amount" {
  before = each("Section Twenty", "PART TWO", "Layer One", "a fee of twenty", "Two Euros")
  sum = each("Five Hundred Euros (€500)", "Euros Fifty (€50)")
  expect verdicts("{before}\n\n{sum}") == [:agrees]
}
