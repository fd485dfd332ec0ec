import ./filling
import ./pairing

// The figures that were paired, as they're written.
fn paired(wording: Str) -> Text {
  spans = pairing.find(wording).pairs.map(pair => pair.figure.span)
  spans.map(span => wording[span.start..span.end]).join(" ")
}

test "a clause's number isn't an amount" {
  expect paired("Clause four (4), **sub-clause** One (2), Schedule\nTwo (3)") == ""
  expect paired("under Clause\n\nfour (4)") == ""
  expect paired("Clauses four (4), five (5) and six (7)") == ""
  expect paired("4.2 Notice\n\nAny one (4.2) and two and a half (2.5) times") == "2.5"
  expect paired("the costs\n4.2 notice of any one (4.2)") == ""
  expect paired("five hundred euros (4.2), ten per cent (3), five days [1]") == ""
}

test "an amount after a clause's name is still an amount" {
  expect paired("under this clause thirty (31) days, per item ten euros (€11)") == "31 €11"
  expect paired("Clause four (4) and ten (12) copies") == "12"
  expect paired("Schedule\n\nTen (12) crates") == "12"
}

test "a clause's number is told however it's cited" {
  expect paired("Clause No. four (5), Schedule number two (3)") == ""
  expect paired("Clauses four (4) through six (7)") == ""
  expect paired("five per cent (2)(a)") == ""
}

test "a label after a bullet or a rule isn't filled from" {
  wording = each("● (1) the vessel\n● (2) the voyage", "is covered.\n________\n(1) see the slip")
  expect filling.fill(wording) == wording
  expect paired("● (99) the vessel\n● (100) the voyage") == ""
}

test "an amount for each item isn't an item's number" {
  expect paired("{each("per", "any one")} item five hundred (600) cartons") == "600"
  expect paired("Schedule One Clause four (5)") == ""
  expect paired("under this Section five hundred euros (600)") == "600"
}

test "a list's labels aren't amounts" {
  expect paired("the following two\n(1) loss of one\n(2) damage to two\n(3) delay") == ""
  expect paired("the following two (1) fire and\n(2) flood") == ""
  expect paired("(1) a fee of five euros (2) five per cent (3) costs") == ""
  expect paired("the following two (1) loss of one (2) theft (3) fire") == ""
  expect paired("(1) a fee of five euros (2) costs") == ""
  expect paired("a fee of five euros\n(7) costs") == ""
  expect paired("only one\n(7) The Assured") == ""
  expect paired("only one\n\n(7) the Assured") == ""
  expect paired("five per cent. (7) The Assured") == ""
}

test "a list's labels may be dotted" {
  expect paired("(4.1) any one\n(4.2) two and a half (2.5) times") == "2.5"
}

test "a reference within a list doesn't break its numbering" {
  expect paired("(1) any one (2) any one (3) as in (2) above") == ""
  expect paired("(1) Clauses two (2) and three (3) (2) within ten (2) days (3) costs") == "2"
  expect paired("(1) any one (2) as in\n(2) above") == ""
  expect paired("(1) under this clause (2) any one (3) costs") == ""
}

test "a run-in list may begin a line" {
  expect paired("(1) loss of any one (2) theft") == ""
  expect paired("(1) any one (2) any one (3) any one") == ""
  expect paired("(1) any one\n(2) any one\n(3) a\n\n(1) b; (2) c;\n(3) d") == ""
}

test "a list may have another inside it" {
  expect paired("(1) any one\n  (1) any one\n  (2) any one\n(2) costs") == ""
  expect paired("(1) perils: (1) any one (2) any one\n(2) costs") == ""
  expect paired("(1) the following two (1) fire (2) flood (2) costs") == ""
  expect paired("(1) a; (2) b: (1) ten (3) copies; (2) costs; (3) c") == "3"
  expect paired("(1) a; (2) b: (1) ten (3) copies of any one (2) costs; (3) c") == ""
  expect paired("(1) a\n(1) b\n(1) c\n(2) any one\n(2) any one\n(2) costs") == ""
}

test "a label before a measure is told by the gap that it fills" {
  expect paired("(1) any one (2) days lost by any one (3) hours of any one (4) costs") == ""
  expect paired("(1) a\n(2) b: (1) c (2) d (3) within ten (2) days\n(3) costs") == "2"
}

test "an amount doesn't take the number of a label" {
  expect paired("(1) send ten (1) copies; (2) pay; (3) wait") == "1"
  expect paired("(1) send ten (1) copies; (2) pay ten (2) fees; (3) wait") == "1 2"
  expect paired("(1) pay; (2) send ten (2) copies; (3) wait") == "2"
  expect paired("(1) send ten (2) originals and five (3) copies; (2) pay") == "2 3"
  expect paired("(1) Send ten (2) copies.\n\n(2) Send ten (3) copies.") == "2 3"
  expect paired("(1) Send ten\n(2) copies.\n\n(2) Pay.") == "2"
  expect paired("(1) a\n(2) b\n(3) c\n" + "(1) a\n(2) b\n".repeat(3) + "ten\n(4) copies") == "4"
}

test "an amount within a list is still an amount" {
  expect paired("(1) Send ten (1) copies.\n(2) Send two (3) copies.") == "1 3"
  expect paired("(1) Wait ten\n(2) days, then send two\n(2) copies.\n(2) Pay.") == "2 2"
  expect paired("(1) any one\n(2) within two (2) days\n(3) within two (2) days") == "2 2"
  expect paired("(1) Send one (1) original and two (2) copies.") == "1 2"
  expect paired("send two (1) copies under paragraphs (1) and (2), or 4(2)") == "1"
}

test "an amount that's wrapped onto a new line is still an amount" {
  expect paired("within thirty\n(30) Business Days") == "30"
  expect paired("one (1) original and two\n(2) copies") == "1 2"
  expect paired("five hundred euros\n(500)") == "500"
  expect paired("thirty days\n(31), or") == "31"
  expect paired("at\n1.5 (one and a third) times") == "1.5"
  expect paired("(1) a (2) within ten\n(3) days (3) b\n(4) c") == "3"
}

test "a plain figure of about the words' size is an amount" {
  expect paired("thirty days (31), ten per cent (12), five hundred euros (50.00)") == "31 12 50.00"
}

// `figure` is the amount that's paired, if there is one. `words` is what fills its blank.
table Ending    | text: Str                                    | figure: Str | words: Str {
  count         | "the value of any one"                       | ""          | ""
  money         | "a fee of five euros"                        | ""          | ""
  rate          | "two per cent"                               | ""          | ""
  measure       | "three days"                                 | ""          | ""
  paired        | "within two (2) days"                        | "2"         | ""
  no_amount     | "the survey costs"                           | ""          | ""
  copies        | "send nine hundred (900) copies"             | "900"       | ""
  marker        | "a fee of [words]"                           | ""          | ""
  line          | "the vessel ____"                            | ""          | ""
  line_and_unit | "a fee of ____ euros"                        | ""          | ""
  blank_money   | "a fee of ____ (€5)"                         | "€5"        | "five euros"
  blank_count   | "within ____ (3) days"                       | "3"         | "three"
  clause        | "as in Clause four (4)"                      | ""          | ""
  clauses       | "as in Clauses two (2) and three (3)"        | ""          | ""
  blank_clause  | "as in Clause ____ (2)"                      | ""          | ""
  subclause     | "as in clause 4(2)"                          | ""          | ""
  item          | "as in (2) above"                            | ""          | ""
  numbered      | "as in Clause No. four (4)"                  | ""          | ""
  range         | "as in Items number two (2) through six (6)" | ""          | ""
  per_item      | "per item nine hundred (900) copies"         | "900"       | ""
  section_sum   | "in this Section nine hundred euros (900)"   | "900"       | ""
}

// A wording, the figures in it that are amounts, and the same wording with just their blanks
// filled.
data Draft { text: Text = "", figures: List<Text> = [], filled: Text = "" }

fn Draft.add_item(edit self, lead: Str, label: Str, ending: Ending) {
  filled = if ending.words.is_empty() {
    "{ending.text}"
  } else {
    ending.text.replace("____", ending.words)
  }

  @text.add("{lead}{label} {ending.text}")
  @filled.add("{lead}{label} {filled}")
  if not ending.figure.is_empty() { @figures.push(ending.figure) }
}

fn Draft.expect_labels_left_alone(self) {
  expect paired(@text) == @figures.join(" ")
  expect filling.fill(@text) == @filled
}

// `sizes` has the number of labels in each list. Only a list of one or two leaves any in doubt.
fn expect_no_doubt(wording: Str, sizes: [Int]) {
  if not sizes.any(size => size is 1..=2) {
    expect (wording, pairing.find(wording).doubts) == (wording, [])
  }
}

table Layout | separator: Str {
  lines      | "\n"
  paragraphs | "\n\n"
  quoted     | "\n>   "
  bulleted   | "\n● "
  ruled      | "\n______\n"
}

test "no label of a list is paired, however its items end" (
  endings: List<Ending>,
  layout: Layout,
  start: u8,
  is_dotted: Bool,
) {
  var draft = Draft {}
  for at, ending in endings {
    label = "({if is_dotted { "4." } else { "" }}{Int(start) + at + 1})"
    draft.add_item(if at == 0 { "" } else { layout.separator }, label, ending)
  }

  draft.expect_labels_left_alone()
}

// Spaces and "and" leave nothing between an item's last word and the next label.
table Style    | separator: Str | is_run_in: Bool {
  lines        | "\n"           | false
  paragraphs   | "\n\n"         | false
  spaces       | " "            | true
  semicolons   | "; "           | true
  conjunctions | " and "        | true
}

table Marks | open: Str | close: Str {
  round     | "("       | ")"
  square    | "["       | "]"
  bold      | "**("     | ")**"
}

type Endings = List<Ending> where it.size <= 4
data Entry { ending: Ending, inner: Endings }

// A run-in list needs one sure label, which a colon makes of its first. So does a list of one item.
fn Style.lead(self, at: Int, size: Int) -> Text {
  if at == 0 and (@is_run_in or size == 1) { ": " } else { @separator }
}

test "no label is paired in a list that's run in or nested" (
  entries: List<Entry>,
  outer: Style,
  inner: Style,
  marks: Marks,
  is_lettered: Bool,
) {
  // The inner list of a run-in list is run in too.
  inside = if outer.is_run_in and not inner.is_run_in { outer } else { inner }
  var draft = Draft { text: "any one", filled: "any one" }
  for at, entry in entries {
    draft.add_item(outer.lead(at, entries.size), "{marks.open}{at + 1}{marks.close}", entry.ending)
    for inner_at, ending in entry.inner {
      label = if is_lettered { "({"abcd"[inner_at..inner_at + 1]})" } else { "({inner_at + 1})" }
      draft.add_item(inside.lead(inner_at, entry.inner.size), label, ending)
    }
  }

  draft.expect_labels_left_alone()
  expect_no_doubt(draft.text, [entries.size] + entries.map(entry => entry.inner.size))
}

type Width = Int where 12 <= it <= 80

fn wrapped(text: Str, width: Int) -> Text {
  var lines = "", column = 0
  for word in text.words() {
    if column > 0 {
      lines.add(if column + word.size > width { "\n" } else { " " })
    }

    column = word.size + 1 + if lines.ends_with("\n") { 0 } else { column }
    lines.add(word)
  }

  lines
}

test "no label of a run-in list is paired, wherever its lines are broken" (
  endings: List<Ending>,
  width: Width,
) {
  var draft = Draft { text: "Perils:" }
  for at, ending in endings { draft.add_item(" ", "({at + 1})", ending) }

  expect paired(wrapped(draft.text, width)) == draft.figures.join(" ")
  expect_no_doubt(wrapped(draft.text, width), [endings.size])
}
