// Emphasis marks and line breaks don't hide an amount or change its value, whatever its form.
import ./filling
import ./helpers { pairs, verdicts, worded }
import ./pairing
import ./speller { say }
import ./spelling
import ./terms { Casing }

// `reading` is that of either side, with its own number in it.
table Form         | text: Str                                        | reading: Str {
  count            | "<words> (<figure>) days"                        | "<figure>"
  capital_count    | "<words> (<figure>) Business Days"               | "<figure>"
  things           | "<words> (<figure>) copies"                      | "<figure>"
  measured         | "<words> days (<figure>) of loss"                | "<figure>"
  measured_at_end  | "<words> days (<figure>), or"                    | "<figure>"
  measured_twice   | "<words> metric tons (<figure> MT)"              | "<figure>"
  restated_count   | "<figure> (<words>) days"                        | "<figure>"
  rate             | "<words> per cent (<figure>%)"                   | "<figure>%"
  shared_rate      | "<words> (<figure>) per cent"                    | "<figure>%"
  yearly_rate      | "<words> per cent per annum (<figure> per cent)" | "<figure>%"
  restated_rate    | "<figure>% (<words> per cent)"                   | "<figure>%"
  points           | "<words> basis points (<figure> bps)"            | "<figure> bps"
  mixed_rate       | "<words> and one-half per cent (<figure> 1/2%)"  | "<figure>.5%"
  mixed            | "<words> and three-quarters (<figure>¾) metres"  | "<figure>.75"
  thirds           | "<words> and two-thirds (<figure> 2/3) shares"   | "<figure> 2/3"
  decimal          | "<words> point two five (<figure>.25) times"     | "<figure>.25"
  restated_decimal | "<figure>.5 (<words> and a half) times"          | "<figure>.5"
  cheque           | "<words> and 50/100 euros (€<figure>.50)"        | "EUR <figure>.50"
  shared_money     | "<words> (<figure>) euros"                       | "EUR <figure>.00"
  currency_first   | "US Dollars <words> thousand only (USD <figure>,000)" | "USD <figure>,000.00"
  qualified        | "<words> million euros any one vessel (€<figure>m)" | "EUR <figure>,000,000.00"
}

// What's put in place of a space.
table Break   | text: Str | starts_line: Bool {
  space       | " "       | false
  unbreakable | "&nbsp;"  | false
  line        | "\n"      | true
  quoted      | "\r\n> "  | true
  hard        | "\\\n  "  | true
  tag         | "<br>"    | true
  page        | "\n\u{c}" | true
  blank_line  | "\n\n"    | true
  numbered    | "&#160;"  | false
  capital_tag | "<BR />"  | true
}

table Emphasis | open: Str                  | close: Str {
  stars        | "*"                        | "*"
  bold         | "**"                       | "**"
  underscore   | "_"                        | "_"
  bold_italic  | "___"                      | "___"
  code         | "`"                        | "`"
  tags         | "<strong>"                 | "</strong>"
  code_tags    | "<code>"                   | "</code>"
  span         | `<span class="underline">` | "</span>"
  highlight    | "=="                       | "=="
  underline    | "["                        | `]{.underline}`
}

type Count = Int where 2 <= it <= 120
type Place = Int where 0 <= it <= 12

// The emphasis runs from the word at `from`, over `more` others.
data Layout {
  breaks: [Break; 12],
  breaks_hyphens: Bool,
  emphasis: Emphasis,
  from: Place,
  more: Place,
}

// Returns the text as it's laid out, and what then stands before its bracket.
fn Layout.apply(self, text: Str) -> (Text, Break) {
  words = text.words().list()
  (from, to) = (@from % words.size, min(@from % words.size + @more, words.size - 1))
  var laid_out = "We pay", before_bracket = Break.space
  for at, word in words {
    // A blank line ends emphasis, and NOTES.md lets it end an amount if a capital follows.
    var gap = @breaks[at % 12]
    if gap == :blank_line and (from < at <= to or word[0] is 'A'..='Z') { gap = :line }
    if word.starts_with("(") { before_bracket = gap }

    laid_out.add(gap.text + if at == from { @emphasis.open } else { "" })
    laid_out.add(word.replace("-", if @breaks_hyphens { "-\n" } else { "-" }))
    if at == to { laid_out.add(@emphasis.close) }
  }

  (laid_out + " now.", before_bracket)
}

// Where a break leaves a small plain number just as a label would stand, the label wins.
fn could_be_label(form: Form, figure: Int, before_bracket: Break) -> Bool {
  figure < 100 and match form {
    :measured => before_bracket.starts_line
    :things | :decimal => before_bracket == :blank_line
    else => false
  }
}

test "no layout hides an amount or changes it" (count: Count, has_slip: Bool, layout: Layout) {
  figure = if has_slip { count + 1 } else { count }
  for form in Form.all {
    text = worded(form.text, say(count), "{figure}")
    (wording, before_bracket) = layout.apply(text)
    if could_be_label(form, figure, before_bracket) {
      expect (wording, pairs(wording), pairing.find(wording).labels.size) == (wording, "", 1)
    } else {
      sides = [count, figure].map(number => worded(form.reading, figure: "{number}"))
      expect (wording, pairs(wording))
        == (wording, sides.join(if has_slip { " ≠ " } else { " = " }))
    }
  }
}

table Blank      | text: Str                                        | figure: Str {
  count          | "<words> ([figure]) days"                        | "<figure>"
  capital_count  | "<words> ([figure]) Business Days"               | "<figure>"
  thousands      | "<words> thousand ([figure]) cartons"            | "<figure>,000"
  measured       | "<words> days ([figure]), or"                    | "<figure>"
  rate           | "<words> and one-half per cent ([figure])"       | "<figure>.5%"
  shared_rate    | "<words> ([figure]) per cent"                    | "<figure>"
  points         | "<words> basis points per annum ([figure])"      | "<figure> bps"
  cheque         | "<words> and 50/100 dollars ([figure])"          | "$<figure>.50"
  currency_first | "US Dollars <words> thousand ([figure])"         | "USD <figure>,000.00"
  qualified      | "<words> million yen any one package ([figure])" | "JPY <figure>,000,000"
}

test "no layout hides a blank for a figure, or changes what fills it" (
  count: Count,
  layout: Layout,
) {
  for blank in Blank.all {
    wording = layout.apply(worded(blank.text, say(count))).0
    expected = wording.replace("[figure]", worded(blank.figure, figure: "{count}"))
    expect filling.fill(wording) == expected
  }
}

type Sum = Int where 1 <= it <= 2_000_000_000

table Wording    | text: Str                       | sign: Str {
  euros          | "<words> euros"                 | "€"
  american       | "<words> US dollars"            | "$"
  sterling       | "<words> pounds sterling only"  | "£"
  currency_first | "Canadian dollars <words> only" | "CAD "
}

// A break takes the place of each space, follows each hyphen, and splits each "thousand".
test "no break cuts a sum short, whatever its capitals" (
  sum: Sum,
  wording: Wording,
  casing: Casing,
  breaks: [Break; 12],
  has_soft_hyphens: Bool,
) {
  cased = spelling.in_casing(worded(wording.text, say(sum)), casing)
  var laid_out = "We pay"
  for at, word in cased.words().list() {
    gap = breaks[at % 12]
    hyphen = if has_soft_hyphens and gap.text[0] is '\n' | '\r' { "\u{ad}" } else { "-" }
    broken = word.replace("-", "-{gap.text}").replace("sand", "{hyphen}{gap.text}sand")
    laid_out.add(breaks[(at + 5) % 12].text + broken)
  }

  laid_out.add(" ({wording.sign}{sum})")
  expect (laid_out, verdicts(laid_out)) == (laid_out, [:agrees])
}

test "a heading or an earlier paragraph isn't taken into an amount" {
  before = each("Section Twenty", "PART TWO", "Layer One", "a fee of twenty", "Two Euros")
  sum = each("Five Hundred Euros (€500)", "Euros Fifty (€50)")
  expect verdicts("{before}\n\n{sum}") == [:agrees]
}
