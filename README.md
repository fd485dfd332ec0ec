# Words and Figures Agree

A policy or a contract often states an amount twice, as in "ten thousand US dollars (USD 10,000)", and
a hurried edit changes only one of the two. `agree` finds such pairs in a wording, and tells you where
their values, currencies or percentages differ. It can also fill a blank for either side from the
other. It reads UTF-8 plain text or Markdown, and never changes a file.

The comparison of two amounts is proved to be exact. Finding and reading them in English is only
tested, and has [known faults](#known-faults), so read what `fill` writes before you rely on it.

## Checking a wording

Build the command in this folder, and put it on your PATH as `agree`.

```sh
stet build
cp tmp/main tmp/agree
export PATH="$PWD/tmp:$PATH"
```

Then give `agree check` the names of your files, or a wording on standard input.

```console
$ echo 'A limit of **ten thousand US dollars** (USD 12,000), paid in thirty (30) days.' | agree check
stdin:1:14: words and figure disagree in value
  words:  ten thousand US dollars = USD 10,000.00
  figure: USD 12,000 = USD 12,000.00
stdin: 2 pairs, 1 agrees, 1 disagrees
```

It exits with 0 if all is well. It exits with 1 if a pair disagrees or can't be read, a blank is
unfilled or a label is in doubt, and with 2 if it can't read or write. With `--all` it also lists the
pairs that agree and the brackets that it took as labels, which shows just what was checked.

Each of these lines is a pair that agrees.

```text
Ten Thousand and 50/100 Dollars ($10,000.50)
Rupees Twelve Lakh Only (Rs. 12,00,000/-)
one and a half million euros any one vessel (€1.5m)
one-eighth of one per cent (0.125%)
three-fourths (3/4ths)
ten (10) per cent
USD 500 (say US Dollars Five Hundred only)
[thirty] ([30]) days
```

If an answer surprises you, [look up the wording](#looking-up-a-wording).
[src/currency.stet](src/currency.stet) lists the currencies, and [NOTES.md](NOTES.md) has the finer
rules.

## Filling blanks

`agree fill` prints a wording with its blanks filled.

```console
$ echo 'Pay [Words] (USD 1,205.10) within ____ (30) days.' | agree fill
Pay One Thousand Two Hundred and Five US Dollars and Ten Cents (USD 1,205.10) within thirty (30) days.
```

To fill a file, run `agree fill FILE > NEW`. Use a new name, since the shell empties that file first.
Any problem that's left is listed on standard error, and the exit codes are as for `check`.

`[words]`, `[Words]` and `[WORDS]` are blanks for words, and choose the capitals. Three or more
underscores, `[___]`, `[●]` and a `●` within a line get small letters. The house style is British,
with "and" after the hundreds, "per cent" and no commas. You can't change the style or the markers.

`[figure]` is a blank for a figure. It stands by itself in round brackets after the words, wherever a
figure would pair with them.

```console
$ echo 'Pay ten thousand euros ([figure]) within thirty ([figure]) days.' | agree fill
Pay ten thousand euros (EUR 10,000.00) within thirty (30) days.
```

| The words | Their figure |
|-|-|
| `five hundred yen ([figure])` | `JPY 500`, with the currency's code and its number of decimal places |
| `five hundred dollars each loss ([figure])` | `$500.00` |
| `twelve and a half per cent ([figure])` | `12.5%`, and likewise `2‰` and `50 bps` |
| `twelve hundred ([figure]) cartons` | `1,200` |
| `ten ([figure]) per cent` | `10`, since the unit follows |

A `[figure]` that can't be filled stays. `check` and `fill` report each one that's there, with exit
code 1. Underscores in a figure's place, as in `ten dollars ($____)`, are never filled. A figure only
repeats the words that were read, so it's no check on them.

## Accounting for every sum

Plain `check` passes over a sum that's in no pair. `check --strict` checks as usual, and then accounts
for all other money and rates.

```console
$ echo 'Five hundred dollars net ($750)' | agree check --strict --all
stdin:1:1: words stand alone
  words:  Five hundred dollars = 500.00 dollars
stdin:1:27: a figure stands alone
  figure: $750 = 750.00 dollars
stdin: 0 pairs, 1 in words alone, 1 in figures alone
```

An amount is *lone* if it's in no pair and its currency or rate stands directly beside its number.
Lone words give exit code 1, since their figure may have been missed, and so does a lone figure that
can't be read. Any other lone figure is counted, and is listed only with `--all`.

`--strict` also pairs the words in one field of a certificate with the figure in another.

```console
$ agree check --strict <<'END'
| Sum insured | USD 275,000.00 |
| **Amount in words** | US Dollars Two Hundred and Fifty-Seven Thousand Only |
| Invoice value | USD 257,000.00 |
END
stdin:1:17: words and figure disagree in value
  words:  US Dollars Two Hundred and Fifty-Seven Thousand = USD 257,000.00
  figure: USD 275,000.00 = USD 275,000.00
stdin: 1 pair, 1 disagrees, 1 in figures alone
```

The words need the cue "in words" or "say", and a figure that comes after them needs "in figures".
Only spacing, emphasis and punctuation may follow a cue. The two have to be in the same paragraph or
in neighbouring ones, with no other money or rate between them. If there's a figure on each side, the
later is taken only if the earlier has no cue, whichever would agree.

## What's proved and what's only tested

The proofs begin with what was found in the wording. Finding the pairs, doubts, blanks and lone
amounts, and reading their values and currencies, are only tested. So a misread amount can agree, or
fill a blank wrongly, with exit code 0. The [known faults](#known-faults) are examples.

### Proved

These rules are proved for every input on which the command doesn't crash.
- **Comparing.** A pair agrees exactly when its two amounts are equal, with no rounding, and could be
  in the same currency. A side that states its own unit is compared just as it was read. How a side
  without one takes the other's, as in "fifty cents (50)", is only tested.
- **Dotted thousands.** A figure that was read as being like "250.000" never agrees as money, unless
  it's in dinars. A figure that's refused for that reason fills no blank.
- **Exit code.** Given a valid command line, it's 0 exactly when every wording was read, the output
  was written and no problem was found. A problem is a pair that doesn't agree, a bracket in doubt or
  a marked blank outside a pair. With `--strict`, so are lone words and a lone figure that can't be
  read. `check` judges all of the text that it read, and `fill` the text that it printed. A wording
  with a NUL byte is refused. Whether a failure exits with 1 or 2 is only tested.
- **No `[figure]` left.** `check` never passes a wording that has `[figure]` anywhere in it, with or
  without `--strict`, and `fill` never succeeds with one in what it printed. That each is listed, and
  the same for Markdown's `\[figure\]`, are only tested.
- **Strict.** `--strict` keeps every pair, doubt, blank and label that plain `check` finds, unchanged,
  and passes nothing that plain `check` fails. The other amounts that it finds don't overlap one
  another, and none is used in two of a certificate's pairs. It passes only if each of them that's in
  words is in a pair that agrees. That every sum is counted exactly once, and which fields are paired,
  are only tested.
- **Report.** Every disagreement is listed with both of its sides, each beside its own amount. Every
  other pair that doesn't agree, every doubt and every lone amount that's a problem is listed too, but
  what those entries say is only tested. So are the quoting, the way an amount is written, the
  positions, the summary, and that two problems that read alike are both listed.
- **Filling.** `fill` replaces nothing but the markers of blanks: `[words]` in its three spellings,
  `[figure]`, `●`, `[●]` and underscores, with any square brackets or backslashes of their own. Every
  other byte is printed as it was, in order. A figure goes only where `[figure]` stood. Telling a
  blank from bold italics, a bullet or a rule, choosing its figure or its words, and that it does get
  filled are only tested.
- **Your files.** The command never writes or changes a file.

### Checked on every run

The words for a blank are read back beside their figure, and are used only if they agree. So is the
figure for a `[figure]`, beside its words. That uses the same reader as `check`, so it can't catch a
figure or words that are misread. The house style is only tested.

### Only tested

These rules are tested by examples and on generated wordings. They go by rules of thumb, so an unusual
wording can break one. The exceptions that are known are in the two sections below.
- List labels and clause numbers aren't paired or filled from, in flat, run-in, wrapped and nested
  lists, with blanks and clause references among their items. But a clause's number is paired with a
  sum or a rate, as in `Section One (USD 5,000,000)`, or after a name such as `Art.`, and so are
  [a few labels](#labels-and-clause-numbers).
- Emphasis and line breaks don't hide or change money, rates, fractions or counts, except where a
  break leaves a figure just as a label would stand, or a blank line could end a paragraph.
- A mistyped number word is reported in either order of pair, unless the slip is in a short word such
  as `fve`, or in a first letter.
- A malformed figure is reported in its bracket. Before a bracket, one such as `10,00` or `1O` is too,
  but `2·5%`, `5-10%` and `-$500` are read from just their end, so `2·5% (five per cent)` agrees.
- "Only", "any one vessel", punctuation and a draft's square brackets don't hide a pair.
- Each currency agrees with its own figures and with no other's.
- Money that's named as another country's doesn't agree or fill a blank, in either order of pair. But
  `($10, Canadian)`, `($10 in lawful money of Canada)` and `JA Dollars` agree with any dollars.
  [src/countries.stet](src/countries.stet) lists the countries that are recognized. Their initials
  read the same with full stops, and no blank gets a country for a name such as "pesos".
- A sum's cents are read, or else the sum can't be, in a bracket and in a certificate, apart from
  [these limits](#cents).
- The noun "point" doesn't change a sum or a count, apart from [these limits](#the-word-point).
- A sum in figures has the same value in a pair as it has alone in the same place.
- A fraction "of a" hundred, thousand or million is one amount, as a count and as money.
- A whole number in round brackets, just after an amount in words and on its line, passes only if
  it's the same number, a clause's, or a label in a list of three or more.
- A `●` that begins a line is kept, after any line break or indent.
- A `[figure]` gets the figure that a plain model writes, through emphasis and line breaks.
- With `--strict`, each sum and rate is found once and read whole, through emphasis and line breaks,
  and counts, dates and clause numbers aren't taken for them. A certificate's partners are those that
  a plain model of the rules chooses.

## Known faults

In these wordings, `fill` writes a wrong amount and exits with 0. `check` misreads most of them in the
same way, so it may pass a wrong pair or fail a right one.

| The wording has | What happens | Write instead |
|-|-|-|
| `a million and a half dollars ([figure])` | The half is taken for fifty cents, which gives `$1,000,000.50`. | `one and a half million dollars` |
| `2 and a half per cent ([figure])` or `two per cent and a half ([figure])` | Only the half is read, which gives `0.5%` or `0.5`. | `two and a half per cent` |
| `two and one hundred and twenty-five thousandths per cent ([figure])` | It's read as `100.025%`. | `two point one two five per cent` |
| `the first quarter one million dollars ([figure])` or `four quarters ([figure])` | The period is read as a fraction, which gives `$250,000.00` or `1`. | `the first quarter, one million dollars` or `four ([figure]) quarters` |
| `payable in euros four ([figure]) quarterly instalments` | The count is filled as money, with `EUR 4.00`. | `payable in euros, four ([figure])` |
| `five hundred euros and one-half ([figure]) of the costs` or `in USD 30 ([words]) days` | The share or the count takes in the money before it, which gives `EUR 500.50` or `thirty US dollars`. | `five hundred euros, plus one-half` or `in USD [words] (30) days` |
| `Layer 1 US Dollars Ten Thousand ([figure]) applies` | The sum is taken for a count of the verb, and gets a bare `10,000`. | `Layer 1: US Dollars Ten Thousand` |
| `pay us $500 ([words])` | The word "us" makes them US dollars. | `pay us [words] ($500)` |
| `Layer 1    100% ([words])`, `Clause 12` on the line above `100% ([words])`, or `[words] (USD [250,000] [500,000])` | The two numbers are joined as thousands, so the first gets "one thousand one hundred per cent". | `Layer 1: 100%`, a full stop after `Clause 12`, or one figure in the bracket |
| `[words] (USD 900/20 ft container)`, `[words] (30/60) days` or `[words] (2*20') containers` | The slash divides and the asterisk is dropped, so they're read as USD 45, one-half and 220. | `(USD 900 per 20 ft container)`, one period in each bracket, or `(2) 20' containers` |
| `Rs. 5 lakh 50 thousand`, `2·5%`, `5-10%` or `-$500` before `([words])` | Only the end of the figure is read, as 50,000, 5%, 10% or $500. | `Rs. 5,50,000` or `2.5%`, and the words for a range or a minus by hand |
| `[words] (Rs. 5 Crs)`, or a scale such as `L`, `tn`, `Mrd.` or `thou` | The scale is passed over, which gives "five Indian rupees". | `(Rs. 5 crore)`, or all of the digits |

In these, `check` gives a wrong answer.

| The wording has | What happens | Write instead |
|-|-|-|
| `five hundred metres (600 meters)` | The two spellings are taken for two measures, so it isn't compared, and passes. | One spelling on both sides |
| `Section One (USD 5,000,000)`, `Section Two (25%)`, `Art. Four (2)`, `Regulation Ten (2)` or `Cl. 4.2 (one)` | The clause's number is paired as an amount, and disagrees. | `Section 1`, `Article Four`, `Regulation 10` or `Clause 4.2` |

## Looking up a wording

These tables give the false alarms, the wordings that are refused and the limits, by subject.

- [Pairs](#pairs)
- [Numbers and figures](#numbers-and-figures)
- [Cents](#cents)
- [The word "point"](#the-word-point)
- [Currencies and countries](#currencies-and-countries)
- [Labels and clause numbers](#labels-and-clause-numbers)
- [Blanks](#blanks)
- [Lone sums and certificates](#lone-sums-and-certificates)
- [Files](#files)

### Pairs

| The wording has | What happens | Write instead |
|-|-|-|
| A looser pair, such as `ten dollars net ($12)`, `two copies (3)`, `500 (six hundred dollars)`, `(60c)`, `(R600)` or `(6 p.c.)`, a figure with no bracket, or a full stop, a footnote mark or a table's bar before the bracket | It isn't compared. `--strict` reports its words, if they're money or a rate. | `ten dollars ($10) net`, with the bracket beside the words and a usual sign in it |
| `forty-eight hours (72 hrs)` or `thirty-(60)-day` | The count isn't compared, even with `--strict`. | `forty-eight (48) hours` or `thirty (30)-day` |
| A struck-out figure, as in `ten dollars ~~($10)~~ ($12)` or `thirty ~~(30)~~ (60) days` | Neither figure is compared. `--strict` reports the words, if they're money or a rate. | The wording with its changes accepted |
| An amount that's stated three times, as in `ten (10) dollars ($12)` or `USD 12 (say ten (10) US dollars)` | Only the words and their own bracket are compared. Even `--strict` just counts the other figure. | `ten dollars ($10)` |
| `thirty business days (30 calendar days)` or `five business days (7 calendar days)` | All days are one measure, so the first agrees and the second doesn't. | `five (5) business days, or 7 calendar days` |
| A page number, a header or an unknown word within a pair's words, as in `zero point oh five` or `twenty - five` | Only the words after it are compared, if there are any, and a `[figure]` is filled from just those. | The wording without them, as in `zero point zero five` or `twenty-five` |

### Numbers and figures

| The wording has | What happens | Write instead |
|-|-|-|
| `EUR 250.000` or `ten euros (10.000)` | The point could mark thousands, so the figure can't be read and its blank stays. Dinars, rates, counts and `USD 1.125 million` are read. | `EUR 250,000`, or `USD 1.1250` for a price |
| `USD 5 M/vessel` | After a space, the letter is taken for an abbreviation like `M/T` or `B/L`, so that's five dollars. | `USD 5M/vessel` or `USD 5 million per vessel` |
| `₹.500/-` | The point is a decimal point, so that's fifty paise, even in a blank. | `₹500/-` or `Rs.500` |
| `between five hundred and two thousand dollars` | It's read as one number, 502,000, even in a blank. | `between five hundred dollars and two thousand dollars` |
| A slip in a short number word or in a first letter, as in `fve (6) days` or `Rupees Five Lack` | It can pass unnoticed, and the rest of the amount is read without it. | The right spelling, which a spelling checker may find |

### Cents

| The wording has | What happens | Write instead |
|-|-|-|
| The currency first and no "and" before the cents, as in `US Dollars One Hundred Twenty Five Cents` | The cents are the longest number below a hundred that ends the words, after any comma, so that's USD 100.25. A dinar's fils go up to a thousand. With no such number the sum can't be read. | `US Dollars One Hundred Twenty and Five Cents` for USD 120.05 |
| Cents that are put in another way, as in `with Fifty Cents`, `and 50c`, `Fifty Cnts` or `and Sen Fifty` | In a bracket, in a certificate or alone, the sum can't be read. Before a bracket, only its end is compared or filled from, if anything is. | `and Fifty Cents`, `and Cts Fifty` or `50/100` |
| Cents that are set apart, as in `ten dollars ($10) and fifty cents`, or that follow their number with a name that isn't recognized, as in `Dollars Ten Thousand Fifty Kobo` | They aren't taken as that sum's cents. | `ten dollars and fifty cents ($10.50)` |
| Another currency's cents, as in `ten dollars and fifty pence (£0.50)` | Only the pence are compared, so it agrees. `--strict` reports the dollars. | A figure after each sum |

### The word "point"

| The wording has | What happens | Write instead |
|-|-|-|
| A sum or a count straight after "point", as in `the discharge point thirty (30) days` | The word could be a noun or a decimal point, so the amount can't be read and its blank stays. A heading with a blank line below it is no part of the amount. | `the discharge point, thirty (30) days`, or `zero point three` |
| "Hundred" after "point", as in `any one point five hundred dollars` | The amount can't be read, even as a rate, and its blank stays. | `any one point, five hundred dollars`, or digit by digit, as in `zero point three seven five per cent` |
| The noun "point" before a rate or between two numbers, as in `discharge point five per cent` or `any one point five million dollars` | It's read as a decimal point. | A comma after the noun |

### Currencies and countries

| The wording has | What happens | Write instead |
|-|-|-|
| `Egyptian Pounds Ten` or `Jamaican $10` | That country's currency isn't known, so the amount can't be read and its blank stays. | `ten (10) in Egyptian pounds`, which checks the number, or a comma after a country that's only a place |
| Another currency, as in `ten baht (THB 12)` | It isn't compared. `--strict` reports `THB 12` as a figure that can't be read, and doesn't notice `ten baht`. | `ten (10) baht`, which checks the number |
| A country that's named in some other way, as in `JA Dollars`, `($10, Canadian)` or `($10 in lawful money of Canada)` | They're any dollars. The initials that are known, such as `HK` and `NZ`, count with or without full stops, and so does `Can.` | `Canadian dollars` or `(CAD 10)` |
| A currency that's set apart from its words, as in `Euros, Ten (USD 10)` | Only the numbers are compared, and a `[figure]` gets the bare number. | `Euros Ten` or `Euros: Ten` |
| `ten dinars ([figure])` or `fifty cents ([figure])` | Several currencies share the name, so the blank stays. Plain "dollars" get a `$`. | `ten Kuwaiti dinars` or `fifty US cents` |
| Plain pesos, francs, rupees, riyals, dirhams or kronor | Several countries have them, so a `[figure]` stays, and `[words]` names no country. `check` compares them as MXN, CHF, INR, SAR, AED and SEK. | The country, as in `ten Mexican pesos`, or the code |
| Plain `pounds`, or `Rs.` | They're sterling and Indian rupees, even in a blank. | For another country's, `ten (10) in Egyptian pounds` |
| `ten pounds` of weight | "Pounds" is always money, so a `[figure]` gets `GBP 10.00` and `--strict` reports the words. | `ten (10) pounds` or `ten lb` |

### Labels and clause numbers

| The wording has | What happens | Write instead |
|-|-|-|
| `thirty days (3)` or `(1) send ten (2) copies` | The bracket could be a label or a wrong figure, so it's in doubt. A clause's number isn't, and nor is one of a list of three or more. | The right figure, or a comma or a line break before a true label |
| A wrong figure that stands as a label would: at the start of a line, in square brackets, with a point, or in its place in a list of three | It's left alone as a label. `--all` lists it. | The figure with its unit, as in `thirty days (30 days)` |
| A run-in list whose every label follows a number, as in `the following two (1) loss of one (2) theft` | The labels are paired as counts. | A comma before each label |
| A run-in label after a number, at the end of a list that has kept to the margin | The label is paired as a count. | A comma before it |
| A last label between a number and a measure, as in `any one (3) days lost` | The label is paired as a count. | A comma before it |
| A clause's number, as in `five per cent (4.2)`, when no line begins with 4.2 | It's paired as a rate. | `five per cent (Clause 4.2)` |

### Blanks

| The wording has | What happens | Write instead |
|-|-|-|
| Underscores for something else before a figure, as in `Vessel ____ (2019) built`, or `Vessel: ____` on the line above `(USD 500,000)` or a sole `(1)` | They're a blank, and are filled. | `Vessel [name] (2019) built` |
| `twenty-five US cents per one hundred dollars ([figure])` or `one-quarter (1/4) of one per cent ([figure])` | The blank is filled from just the last amount, with `$100.00` or `1%`. | `twenty-five US cents ([figure]) per one hundred dollars` or `one-quarter of one per cent ([figure])` |
| `the one hundredth ([figure]) day` | The position is read as a fraction, which gives `0.01`. | `(100th)`, by hand |
| `[FIGURE]`, `[Figure]`, `[**figure**]` or `[**words**]` | It isn't a blank, so `fill` leaves it and `check` passes it. | `[figure]` in small letters, with any emphasis outside, as in `**[words]**` |
| `● (USD 500)` at the start of a line | It could be a bullet, so it's reported as a blank and never filled. | `[●]` for a blank, or `-` for a bullet |
| `one-third per cent ([figure])` or `half a yen ([figure])` | The figure would have to be rounded, so the blank stays. | The figure by hand, as in `(1/3%)` |
| `(1) send two ([figure]) copies`, or `thirty days` with `([figure])` on the next line | The figure would be taken for a label and never checked, so the blank stays. | The figure by hand with what it counts, as in `thirty days (30 days)`, or `thirty ([figure]) days` |

### Lone sums and certificates

With `--strict`, these are false alarms.

| The wording has | What happens | Write instead |
|-|-|-|
| `ten dollars net ($10)`, or words with no figure | The words are in no pair, so they're reported. | `ten dollars ($10) net` |
| `in euros two copies` or `a dollar account` | A currency stands beside a number, so it's taken for a sum. | `in euros, two copies` or `an account in dollars` |
| `500 cts` for cartons or carats | "Cts" are taken for cents. | `500 cartons` |
| `Euros Twenty` with `Two originals` on the next line, or `USD 500, 600 or 700` | The next number is read as more of the sum. | `Euros Twenty Only` or `USD 500, USD 600` |
| `Say Total Euros Ten` | A word follows the cue, so the words stay lone. | `Total, say: Euros Ten` |
| A rate, a sum or a paragraph between a certificate's two fields | The figure is out of reach, so the words stay lone. | The two fields next to each other |
| `Say: Euros Ten`, and then `EUR 10` | The later figure has no cue, so the words stay lone. | `In figures: EUR 10` |

These go unnoticed, even with `--strict`.

| The wording has | What happens | Write instead |
|-|-|-|
| A unit that's missing, misspelled or set apart, as in `In words: Five Hundred Only`, `ten dolars`, `Euros, Ten`, `USD - One Thousand` or a table with its currency in the heading | The number isn't taken for a sum. | `Euros Five Hundred Only` |
| "Won" or "real" without its country | It's taken for an ordinary word. | `Korean won` or `Brazilian real` |
| A measure after a sum's number, as in `the USD 500 package limit` or `Euros Five Hundred package limit` | It's taken for a count, as `in USD 30 days later` is, unless the currency touches the figure. | `the $500 package limit` or `USD 500 per package` |
| `Sum insured: USD 1,500` above `Say: US Dollars One Thousand (USD 1,000)` | The words pair with their own bracket, so the first figure isn't compared. | The words with no bracket |
| `Say: US Dollars Two Million 500 Thousand Only`, or words that run on into a table's next row | Only `US Dollars Two Million` is read and compared. | The whole sum in words, in one cell |

### Files

| The wording has | What happens | Write instead |
|-|-|-|
| A NUL byte, as UTF-16 has | It isn't taken as UTF-8 text, and the exit code is 2. | The same wording, saved as UTF-8 |
| No pairs at all | It passes, unless `--strict` finds a problem. | Nothing, but see that the summary counts the pairs that you expect |

A wording of 10 MB is checked in about 1.5 s and 600 MB, or 3 s with `--strict`, and is filled in
about 5 s.
