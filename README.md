# Words and Figures Agree

`agree` finds the amounts that a wording states twice, once in words and once in figures, and checks
that their values, currencies and percentages are the same. It can also fill a blank for either
from the other. It reads UTF-8 plain text or Markdown, and never changes a file.

Build it with `stet build`, and put `tmp/main` on your PATH as `agree`.

## Checking

    $ echo 'A limit of **ten thousand US dollars** (USD 12,000), paid in thirty (30) days.' | agree check
    stdin:1:14: words and figure disagree in value
      words:  ten thousand US dollars = USD 10,000.00
      figure: USD 12,000 = USD 12,000.00
    stdin: 2 pairs, 1 agrees, 1 disagrees

`agree check FILE...` checks files. With `--all` it also lists the pairs that agree and the brackets
that it took as labels, which shows just what was checked. It exits with 0 if all is well, with 1 if
a pair disagrees or can't be read, a blank is unfilled or a label is in doubt, and with 2 if it can't
read or write.

These are all pairs:

    Ten Thousand and 50/100 Dollars ($10,000.50)
    Rupees Twelve Lakh Only (Rs. 12,00,000/-)
    one and a half million euros any one vessel (€1.5m)
    one-eighth of one per cent (0.125%)
    three-fourths (3/4ths)
    ten (10) per cent
    USD 500 (say US Dollars Five Hundred only)
    [thirty] ([30]) days

[src/currency.stet](src/currency.stet) lists the currencies, and [NOTES.md](NOTES.md) has the finer
rules.

## Accounting for every sum

Plain `check` passes over a sum that's in no pair. `check --strict` checks as usual, and then accounts
for all other money and rates.

    $ echo 'Five hundred dollars net ($750)' | agree check --strict --all
    stdin:1:1: words stand alone
      words:  Five hundred dollars = 500.00 dollars
    stdin:1:27: a figure stands alone
      figure: $750 = 750.00 dollars
    stdin: 0 pairs, 1 in words alone, 1 in figures alone

An amount is *lone* if it's in no pair and its currency or rate stands directly beside its number.
Lone words give exit code 1, since their figure may have been missed, and so does a lone figure that
can't be read. Any other lone figure is counted, and is listed only with `--all`.

It also pairs the words in one field of a certificate with the figure in another:

    $ cat certificate.md
    | Sum insured | USD 275,000.00 |
    | **Amount in words** | US Dollars Two Hundred and Fifty-Seven Thousand Only |
    | Invoice value | USD 257,000.00 |
    $ agree check --strict certificate.md
    certificate.md:1:17: words and figure disagree in value
      words:  US Dollars Two Hundred and Fifty-Seven Thousand = USD 257,000.00
      figure: USD 275,000.00 = USD 275,000.00
    certificate.md: 1 pair, 1 disagrees, 1 in figures alone

The words need the cue "in words" or "say", and a figure that comes after them needs "in figures".
Only spacing, emphasis and punctuation may follow a cue. The two have to be in the same paragraph or
in neighbouring ones, with no other money or rate between them. If there's a figure on each side, the
later is taken only if the earlier has no cue, whichever would agree.

| A false alarm | Why | Write instead |
|-|-|-|
| `ten dollars net ($10)`, or words with no figure | The words are in no pair. | `ten dollars ($10) net` |
| `ten pounds` of weight | "Pounds" is always money. | `ten (10) pounds` or `ten lb` |
| `in euros two copies` or `a dollar account` | A currency stands beside a number. | `in euros, two copies` or `an account in dollars` |
| `Say Total Euros Ten` | A word follows the cue. | `Total, say: Euros Ten` |
| A rate, a sum or a paragraph between a certificate's two fields | The figure is out of reach. | The two fields next to each other |
| `Say: Euros Ten`, and then `EUR 10` | A later figure has no cue. | `In figures: EUR 10` |
| `Euros Twenty` with `Two originals` on the next line, or `USD 500, 600 or 700` | The next number is read as more of the sum. | `Euros Twenty Only` or `USD 500, USD 600` |
| `500 cts` for cartons or carats | "Cts" are cents. | `500 cartons` |
| `THB 12` | The currency isn't known, so the figure can't be read. | `twelve (12) baht`, which checks the number |

These still go unnoticed:
- Words in an unknown currency, such as "ten baht", and "won" or "real" without their country.
- A number whose unit is missing, misspelled or set apart, as in `In words: Five Hundred Only`,
  `ten dolars`, `Euros, Ten` or a table with its currency in the heading.
- A sum with a space after its currency and a measure after its number, as in `the USD 500 package
  limit`. It's taken for a count, as `in USD 30 days later` is. Write `the $500 package limit` or
  `USD 500 per package`.

## Filling blanks

    $ echo 'Pay [Words] (USD 1,205.10) within ____ (30) days.' | agree fill
    Pay One Thousand Two Hundred and Five US Dollars and Ten Cents (USD 1,205.10) within thirty (30) days.

`agree fill FILE > NEW` prints the wording with its blanks filled. Use a new name, since the shell
empties that file first. `[words]`, `[Words]` and `[WORDS]` choose the capitals. Three or more
underscores, `[___]`, `[●]` and a `●` within a line get small letters. The house style is British,
with "and" after the hundreds, "per cent" and no commas. These are all fixed. Any problem that's left
is listed on standard error, and the exit codes are as for `check`.

`[figure]` is a blank for a figure. It stands by itself in round brackets after the words, wherever a
figure would pair with them.

    $ echo 'Pay ten thousand euros ([figure]) within thirty ([figure]) days.' | agree fill
    Pay ten thousand euros (EUR 10,000.00) within thirty (30) days.

| The words | Their figure |
|-|-|
| `five hundred yen ([figure])` | `JPY 500`, with the currency's code and its number of decimal places |
| `five hundred dollars each loss ([figure])` | `$500.00` |
| `twelve and a half per cent ([figure])` | `12.5%`, and likewise `2‰` and `50 bps` |
| `twelve hundred ([figure]) cartons` | `1,200` |
| `ten ([figure]) per cent` | `10`, since the unit follows |

A `[figure]` that can't be filled stays. `check` and `fill` report each one that's there, with exit
code 1. Underscores in a figure's place, as in `ten dollars ($____)`, are never filled. A figure only
repeats the words that were read, so it's no check on them.

## What it won't guess at

| The wording has | What happens | Write instead |
|-|-|-|
| `EUR 250.000` or `ten euros (10.000)` | The point could mark thousands, so the figure can't be read and its blank stays. Dinars, rates, counts and `USD 1.125 million` are read. | `EUR 250,000`, or `USD 1.1250` for a price |
| `thirty days (3)` or `(1) send ten (2) copies` | The bracket could be a label or a wrong figure, so it's in doubt. A clause's number isn't, and nor is one of a list of three or more. | The right figure, or a comma or a line break before a true label |
| `Egyptian Pounds Ten` or `Jamaican $10` | That country's currency isn't known, so the amount can't be read and its blank stays. | `ten (10) in Egyptian pounds`, which checks the number, or a comma after a country that's only a place |
| `● (USD 500)` at the start of a line | It could be a bullet, so it's reported as a blank and never filled. | `[●]` for a blank, or `-` for a bullet |
| `ten dinars ([figure])` or `fifty cents ([figure])` | Several currencies share the name, so the blank stays. Plain "dollars" get a `$`. | `ten Kuwaiti dinars` or `fifty US cents` |
| `one-third per cent ([figure])` or `half a yen ([figure])` | The figure would have to be rounded, so the blank stays. | The figure by hand, as in `(1/3%)` |
| `(1) send two ([figure]) copies`, or `thirty days` with `([figure])` on the next line | The figure would be taken for a label and never checked, so the blank stays. | The figure by hand with what it counts, as in `thirty days (30 days)`, or `thirty ([figure]) days` |
| A NUL byte, as UTF-16 has | It isn't UTF-8 text, and the exit code is 2. | The same wording, saved as UTF-8 |

## Limits

| The wording has | What happens | Write instead |
|-|-|-|
| Underscores for something else before a figure, as in `Vessel ____ (2019) built` | They're a blank, and are filled. | `Vessel [name] (2019) built` |
| A run-in list whose every label follows a number, as in `the following two (1) loss of one (2) theft` | The labels are paired as counts. | A comma before each label |
| A run-in label after a number, at the end of a list that has kept to the margin | The label is paired as a count. | A comma before it |
| A last label between a number and a measure, as in `any one (3) days lost` | The label is paired as a count. | A comma before it |
| A clause's number, as in `five per cent (4.2)`, when no line begins with 4.2 | It's paired as a rate. | `five per cent (Clause 4.2)` |
| A wrong figure that stands as a label would: at the start of a line, in square brackets, with a point, or in its place in a list of three | It's left alone as a label. `--all` lists it. | The figure with its unit, as in `thirty days (30 days)` |
| A looser pair, such as `ten dollars net ($12)`, `two copies (3)`, `500 (six hundred dollars)`, `(60c)`, `(R600)` or `(6 p.c.)`, a figure with no bracket, or a full stop, a footnote mark or a table's bar before the bracket | It isn't compared. `--strict` reports its words, if they're money or a rate. | `ten dollars ($10) net`, with the bracket beside the words and a usual sign in it |
| A currency that's set apart from its words, as in `Euros, Ten (USD 10)` | Only the numbers are compared, and a `[figure]` gets the bare number. | `Euros Ten` or `Euros: Ten` |
| Another currency, as in `ten baht (THB 12)` | It isn't compared. `--strict` reports the figure. | `ten (10) baht`, which checks the number |
| A page number, a header or an unknown word within a pair's words | Only the words after it are compared, if there are any, and a `[figure]` is filled from just those. | The wording without them |
| The currency first and no "and" before the cents, as in `US Dollars One Hundred Twenty Five Cents` | The cents are the longest number below a hundred that ends the words, after any comma, so that's USD 100.25. With no such number the sum can't be read. | `US Dollars One Hundred Twenty and Five Cents` for USD 120.05 |
| Cents that are put in another way, as in `with Fifty Cents`, `and 50c` or `and Sen Fifty` | In a bracket or a certificate the sum can't be read. Before a bracket, only its end is compared or filled from, if anything is. | `and Fifty Cents`, `and Cts Fifty` or `50/100` |
| Cents that are set apart, as in `ten dollars ($10) and fifty cents`, or that follow their number with a name that isn't recognized, as in `Dollars Ten Thousand Fifty Kobo` | They aren't taken as that sum's cents. | `ten dollars and fifty cents ($10.50)` |
| A sum or a count straight after "point", as in `the discharge point thirty (30) days` | The word could be a noun or a decimal point, so the amount can't be read and its blank stays. A heading with a blank line below it is no part of the amount. | `the discharge point, thirty (30) days`, or `zero point three` |
| "Hundred" after "point", as in `any one point five hundred dollars` | The amount can't be read, even as a rate, and its blank stays. | `any one point, five hundred dollars`, or digit by digit, as in `zero point three seven five per cent` |
| The noun "point" before a rate or between two numbers, as in `discharge point five per cent` or `any one point five million dollars` | It's read as a decimal point. | A comma after the noun |
| `USD 5 M/vessel` | After a space, the letter is taken for an abbreviation like `M/T` or `B/L`, so that's five dollars. | `USD 5M/vessel` or `USD 5 million per vessel` |
| Plain pesos, francs, rupees, riyals, dirhams or kronor | Several countries have them, so a `[figure]` stays, and `[words]` names no country. `check` compares them as MXN, CHF, INR, SAR, AED and SEK. | The country, as in `ten Mexican pesos`, or the code |
| Plain `pounds`, or `Rs.` | They're sterling and Indian rupees, even in a blank. | For another country's, `ten (10) in Egyptian pounds` |
| A country that's named in some other way, as in `JA Dollars`, `($10, Canadian)` or `($10 in lawful money of Canada)` | They're any dollars. The initials that are known, such as `HK` and `NZ`, count with or without full stops, and so does `Can.` | `Canadian dollars` or `(CAD 10)` |
| No pairs at all | It passes, unless `--strict` finds a problem. | Nothing, but see that the summary counts the pairs that you expect |

## How sure you can be

The proofs begin with what was found in the wording. Finding the pairs, doubts, blanks and lone
amounts, and reading their values and currencies, are only tested. So a misread amount can agree, or
fill a blank wrongly, with exit code 0. [REVIEWS.md](REVIEWS.md) has examples.

Proved, for every input on which the command doesn't crash:
- **Comparing.** A pair agrees exactly when its two amounts are equal, with no rounding, and could be
  in the same currency. A side that states its own unit is compared just as it was read. How a side
  without one takes the other's, as in "fifty cents (50)", is only tested.
- **Dotted thousands.** A figure that was read as being like "250.000" never agrees as money, unless
  it's in dinars. A figure that's refused for that reason fills no blank.
- **Exit code.** Given a valid command line, it's 0 exactly when every wording was read, the output
  was written and no problem was found. A problem is a pair that doesn't agree, a bracket in doubt or
  a marked blank outside a pair. With `--strict`, so are lone words and a lone figure that can't be
  read. `check` judges all of the text that it read, and `fill` the text that it printed. A wording
  with a NUL byte is refused. Whether a failure exits with 1 or 2 is only tested.
- **No `[figure]` left.** `check` never passes a wording that has `[figure]` anywhere in it, with or
  without `--strict`, and `fill` never succeeds with one in what it printed. That each is listed, and
  the same for Markdown's `\[figure\]`, are only tested.
- **Strict.** `--strict` keeps every pair, doubt, blank and label that plain `check` finds, unchanged,
  and passes nothing that plain `check` fails. The other amounts that it finds don't overlap one
  another, and none is used in two of a certificate's pairs. It passes only if each of them that's in
  words is in a pair that agrees. That every sum is counted exactly once, and which fields are paired,
  are only tested.
- **Report.** Every disagreement is listed with both of its sides, each beside its own amount. Every
  other pair that doesn't agree, every doubt and every lone amount that's a problem is listed too, but
  what those entries say is only tested. So are the quoting, the way an amount is written, the
  positions, the summary, and that two problems that read alike are both listed.
- **Filling.** `fill` replaces nothing but the markers of blanks: `[words]` in its three spellings,
  `[figure]`, `●`, `[●]` and underscores, with any square brackets or backslashes of their own. Every
  other byte is printed as it was, in order. A figure goes only where `[figure]` stood. Telling a
  blank from bold italics, a bullet or a rule, choosing its figure or its words, and that it does get
  filled are only tested.
- **Your files.** The command never writes or changes a file.

Checked on every run: the words for a blank are read back beside their figure, and are used only if
they agree. So is the figure for a `[figure]`, beside its words. That uses the same reader as `check`,
so it can't catch a figure or words that are misread. The house style is only tested.

Only tested, by examples and on generated wordings:
- Labels and clause numbers aren't paired or filled from, in flat, run-in, wrapped and nested lists,
  with blanks and clause references among their items.
- Emphasis and line breaks don't hide or change money, rates, fractions or counts, except where a
  break leaves a figure just as a label would stand, or a blank line could end a paragraph.
- A mistyped number word or a malformed figure is reported, in either order of pair.
- "Only", "any one vessel", punctuation and a draft's square brackets don't hide a pair.
- Each currency agrees with its own figures and with no other's.
- Money that's named as another country's doesn't agree or fill a blank, in either order of pair.
  [src/countries.stet](src/countries.stet) lists the countries that are recognized. Their initials
  read the same with full stops, and no blank gets a country for a name such as "pesos".
- A sum's cents are read, or else the sum can't be, in a bracket and in a certificate, apart from
  the limits above.
- The noun "point" doesn't change a sum or a count, apart from the limits above.
- A sum in figures has the same value in a pair as it has alone in the same place.
- A fraction "of a" hundred, thousand or million is one amount, as a count and as money.
- A whole number in round brackets, just after an amount in words and on its line, passes only if
  it's the same number, a clause's, or a label in a list of three or more.
- A `●` that begins a line is kept, after any line break or indent.
- A `[figure]` gets the figure that a plain model writes, through emphasis and line breaks.
- With `--strict`, each sum and rate is found once and read whole, through emphasis and line breaks,
  and counts, dates and clause numbers aren't taken for them. A certificate's partners are those that
  a plain model of the rules chooses.

Finding pairs and labels in prose goes by rules of thumb, so an unusual wording can be missed.
The known cases are under [Limits](#limits). A wording of 10 MB is checked in about 1.5 s and 600 MB,
or 3 s with `--strict`, and is filled in about 5 s.
