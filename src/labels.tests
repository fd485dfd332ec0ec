import ./pairing

// The figures that were paired, as they're written.
fn paired(wording: Str) -> Text {
  spans = pairing.find(wording).pairs.map(pair => pair.figure.span)
  spans.map(span => wording[span.start..span.end]).join(" ")
}

test "a clause's number isn't an amount" {
  expect paired("Clause four (4), **sub-clause** One (2), Schedule\nTwo (3)") == ""
  expect paired("Clauses four (4), five (5) and six (7)") == ""
  expect paired("4.2 Notice\n\nAny one (4.2) and two and a half (2.5) times") == "2.5"
  expect paired("five hundred euros (4.2), ten per cent (3), five days [1]") == ""
}

test "an amount after a clause's name is still an amount" {
  expect paired("under this clause thirty (31) days, per item ten euros (€11)") == "31 €11"
  expect paired("Clause four (4) and ten (12) copies") == "12"
  expect paired("Schedule\n\nTen (12) crates") == "12"
}

test "a list's labels aren't amounts" {
  expect paired("the following two\n(1) loss of one\n(2) damage to two\n(3) delay") == ""
  expect paired("the following two (1) fire and\n(2) flood") == ""
  expect paired("(1) a fee of five euros (2) five per cent (3) costs") == ""
  expect paired("the following two (1) loss of one (2) theft (3) fire") == ""
  expect paired("(1) a fee of five euros (2) costs") == ""
  expect paired("a fee of five euros\n(7) costs") == ""
  expect paired("only one\n(7) The Assured") == ""
  expect paired("only one\n\n(7) the Assured") == ""
  expect paired("five per cent. (7) The Assured") == ""
}

test "an amount within a list is still an amount" {
  expect paired("(1) Send ten (1) copies.\n(2) Send two (3) copies.") == "1 3"
  expect paired("(1) Wait ten\n(2) days, then send two\n(2) copies.\n(2) Pay.") == "2 2"
  expect paired("(1) any one\n(2) within two (2) days\n(3) within two (2) days") == "2 2"
  expect paired("(1) Send one (1) original and two (2) copies.") == "1 2"
  expect paired("send two (1) copies under paragraphs (1) and (2), or 4(2)") == "1"
}

test "an amount that's wrapped onto a new line is still an amount" {
  expect paired("within thirty\n(30) Business Days") == "30"
  expect paired("one (1) original and two\n(2) copies") == "1 2"
  expect paired("five hundred euros\n(500)") == "500"
}

test "a plain figure of about the words' size is an amount" {
  expect paired("thirty days (31), ten per cent (12), five hundred euros (50.00)") == "31 12 50.00"
}

table Ending | text: Str {
  count      | "the value of any one"
  money      | "a fee of five euros"
  rate       | "two per cent"
  measure    | "three days"
  paired     | "within two (2) days"
  no_amount  | "the survey costs"
}

table Layout | separator: Str {
  lines      | "\n"
  paragraphs | "\n\n"
  quoted     | "\n>   "
}

test "no label of a list is paired, however its items end" (
  endings: List<Ending>,
  layout: Layout,
  start: u8,
) {
  var items = List<Text>()
  for at, ending in endings { items.push("({Int(start) + at + 1}) {ending.text}") }
  expected = endings.filter(ending => ending == :paired).map(_ => "2").join(" ")
  expect paired(items.join(layout.separator)) == expected
}
