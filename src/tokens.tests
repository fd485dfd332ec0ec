// Shows each token after a sign for its gap, and a blank as a question mark.
fn outline(wording: Str) -> Text {
  var shown = ""
  for at, token in split(wording) {
    if at > 0 { shown.add(gap_sign(token.gap)) }
    shown.add(if token.kind == :blank { "?" } else { token.text })
  }

  shown
}

table gap_sign(gap: Gap) -> Str {
  :nothing   => "|"
  :hyphen    => "~"
  :space     => " "
  :line      => "\n"
  :paragraph => "\n\n"
}

test "emphasis marks are read through, even inside a word or a numeral" {
  expect outline("**Ten** _thou_sand (*$1*,**000**)") == "Ten thousand (|$|1,000|)"
  expect outline("<b>ten</B>&nbsp;<em>days</em> <p>") == "ten days <|p|>"
  expect outline("“ten” \\(\\$5\\) thou\u{ad}sand") == "ten (|$|5|) thousand"
  expect outline("* one\n* two") == "* one\n* two"
}

test "line breaks become gaps" {
  expect outline("a\r\nb\n \nc<br>d\n\u{c}e") == "a\nb\n\nc\nd\ne"
  expect outline("> ten\n> days\n>\n> on") == "ten\ndays\n\non"
  expect outline("twenty-\n  five, sixty‑one - 2-½") == "twenty~five|, sixty~one - 2~1/2"
  expect outline("1,000,\n000 or 1,\n2") == "1,000,000 or 1|,\n2"
}

test "a numeral keeps its separators, but not the punctuation after it" {
  expect outline("1,250.50. 4.2.1, 3/4ths .5%") == "1,250.50|. 4.2.1|, 3/4|ths .5|%"
  expect outline("no/100 end.5") == "0/100 end|.|5"
  expect outline("U.S.$5 Rs.5") == "U|S|$|5 Rs|5"
}

test "blanks are told from emphasis" {
  expect outline("[___] [●] [_a_]") == "? ? [|a|]"
  expect outline("___($5)___ ___Fee:___ ___five (5)___, a") == "(|$|5|) Fee|: five (|5|)|, a"
  expect outline("___(5) a ___(6) (___) **___** Fee:___") == "?|(|5|) a ?|(|6|) (|?|) ? Fee|:|?"
  expect outline("___(5)\n\nFee:___") == "?|(|5|)\n\nFee|:|?"
  expect outline("___ ___ten___ _____(5) [words] \\_\\_\\_\\_ __") == "? ten ?|(|5|) ? ?"
}

test "emphasis that's nested in any order is no blank, and doesn't hide one" {
  (outer, inner) = each(("_", "__"), ("__", "_"))
  passage = each("(a)", "Fee:", "a")
  for emphasized in [
    "{outer}{inner}{passage}{inner} {passage}{outer}",
    "{outer}{passage} {inner}{passage}{inner}{outer}",
  ] {
    expect outline(emphasized) == outline("{passage} {passage}")
    expect outline("{emphasized} ___(5) {emphasized}")
      == outline("{passage} {passage} ●(5) {passage} {passage}")
  }

  expect outline("{outer}Pay ___(5) days{outer}") == "Pay ?|(|5|) days"
}

test "tokens are in order, and lie on whole characters" (wording: Text) {
  var end = 0
  for token in split(wording) {
    expect end <= token.start < token.end
    expect wording.slice(token.start, token.end) is not none
    end = token.end
  }
}
