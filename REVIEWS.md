# Reviews

Since mended: bugs 1, 3, 4 and 6 of the first review, and 1, 2 and 11 of the second. So is the first
review's question about plain pesos. The rest stand.

## 2027-01-08, at cfe7463

Tried some 650 wordings by hand, through `check`, `--strict` and `fill`: ways to write numbers, cents,
rates and countries, `[figure]` beside other amounts, certificates, labels, markup and line breaks.
Also tried a link, a folder, a file that's empty, cut short or not UTF-8, and `fill` piped into itself.
Millions of random fragments gave no crash, 400 KB of each of 55 repeated pieces took 3 s at most, and
10 MB is checked in about the time that README.md gives.

### Bugs, worst first

1. **Whole hundreds after "point" lose all that's before them.**
   - Input: `The rate is zero point three hundred and seventy-five per cent ([figure]).`
   - Right: `0.375%`, as "one point twenty-five" is read, or else the blank stays. Every word is a
     known one, and rule 5 has a filled blank say exactly what its words say.
   - Got: `fill` writes `(375%)` and exits with 0. `check` says that `(375%)` agrees, and that
     `(0.375%)` disagrees. `one point one hundred and twenty-five per cent` gets `125%`.

2. **"A million and a half" is read as a million and fifty cents.**
   - Input: `The limit is a million and a half dollars ([figure]).`
   - Right: `$1,500,000.00`, which is what the English means, or else the blank stays.
   - Got: `fill` writes `($1,000,000.50)` and exits with 0. `check` says that
     `one million and a half euros (EUR 1,500,000)` disagrees, and passes `(EUR 1,000,000.50)`.
     `two millions and a quarter pounds` is GBP 2,000,000.25.

3. **The first letter of "B/L" or "M/T" in a bracket multiplies its sum.**
   - Input: `A fee of [words] (USD 50 B/L fee).` and `Freight of [words] (USD 25 M/T).`
   - Right: fifty and twenty-five US dollars. These are a bill of lading and a metric ton, NOTES.md
     says that the letter in "USD 500 B/L" is no scale, and `--strict` reads a lone one that way.
   - Got: `fill` writes `fifty billion US dollars` and `twenty-five million US dollars`, and exits
     with 0. `check` says that `fifty dollars (USD 50 B/L fee)` disagrees.

4. **A certificate agrees although its words have cents that its figure lacks.**
   - Input, to `check --strict`: `Sum insured: USD 1,000.00`, and on the next line
     `Say: US Dollars One Thousand 50/100 Only`.
   - Right: it disagrees or can't be read. A cent is a difference (rule 1), the same words can't be
     read before a bracket, and NOTES.md says that a lone amount takes in what a bracket would refuse.
   - Got: "1 pair, 1 agrees", and exit code 0. With the right figure, `USD 1,000.50`, it disagrees.
     The cents are also dropped from `One Thousand US Dollars 50/100 Only`, from
     `US Dollars One Thousand and Cts Fifty Only` and from `Rupees One Thousand and Paisas Fifty Only`.
     `USD 1,000 (US Dollars One Thousand and Cts Fifty Only)` passes too.

5. **A count after "payable in" a currency is filled as money.**
   - Input: `Premium is payable in US Dollars three ([figure]) London Banking Days after inception.`
   - Right: `(3)`, since a count gets the bare number. `check` takes `three (3)` there as a count.
   - Got: `fill` writes `three (USD 3.00) London Banking Days` and exits with 0, and `check` passes
     that. Likewise `payable in euros four (EUR 4.00) quarterly instalments`,
     `payable in euros thirty (EUR 30.00) full days` and `pay in US dollars one-half (USD 0.50) of
     the premium`.

6. **Hong Kong or New Zealand dollars agree with US dollars if the initials have full stops.**
   - Input: `H.K. Dollars Ten Thousand (USD 10,000)` or `N.Z. $10,000 (ten thousand US dollars)`.
   - Right: they disagree in currency or can't be read, by rule 9. `HK Dollars` and `U.S. Dollars`
     are both told apart.
   - Got: each agrees, with exit code 0. So does `ten thousand US dollars ($10,000 Can.)`.

7. **A number that's partly in digits, or has its half after the unit, is read as just the fraction.**
   - Input: `Brokerage of 2 and a half per cent ([figure]).`
   - Right: `2.5%`, or else the blank stays. The 2 is no page number, header or unknown word.
   - Got: `fill` writes `(0.5%)` and exits with 0, and `two per cent and a half ([figure])` gets `(0.5)`.
     `check` passes `2 and a half million dollars ($500,000)`, and fails `($2,500,000)`.

8. **A sum's figure loses its currency because of the verb after it.**
   - Input: `Layer 1 US Dollars Ten Thousand ([figure]) applies to each loss.`
   - Right: `(USD 10,000.00)`, as the ticket has for money, and as it gets before `is for each loss`.
   - Got: `(10,000)`, with exit code 0. Likewise in
     `On 1 January 2027 US Dollars Ten Thousand ([figure]) becomes due`.

9. **"Metres" and "meters" aren't compared.**
   - Input: `five hundred metres (600 meters)`.
   - Right: it disagrees. They're one measure, so this is no conversion.
   - Got: "0 pairs", and exit code 0.

### For the owner to decide

Each of these exits with 0. README.md or NOTES.md names the gap, or it could be what you want.

- `ten thousand pesos ([figure]) payable in Manila` gets `MXN 10,000.00`. Plain francs, rupees, riyals
  and dirhams get CHF, INR, SAR and AED, and `a weight of five hundred pounds` gets GBP. The ticket
  leaves a name "that several currencies share" unfilled, and README.md says that only "dollars" have
  a figure without their country. Should that go for countries whose currency isn't known too?
- A page header between `Two Million` and `Five Hundred Thousand US Dollars ([figure])` gives
  `USD 500,000.00`. `zero point oh five per cent` gets `5%`, and `twenty - five thousand dollars` gets
  `$5,000.00`. Once filled, each passes `check`. Should a blank stay if number words stand so near?
- `twenty-five US cents per one hundred dollars ([figure])` gets `$100.00`, and
  `between five hundred and two thousand dollars ([figure])` gets `$502,000.00`.
- A form's line is filled from a bracket on the next line. `Vessel: ________` above
  `(USD 500,000 any one vessel)` becomes `Vessel: five hundred thousand US dollars`, and
  `Assured: ________` above a sole `(1) the goods are insured` becomes `Assured: one`.
- Even `--strict` passes `Sum insured: USD 1,500` above `Say: USD - One Thousand Only`, above
  `In words: One Thousand Only`, or above `Say: US Dollars One Thousand (USD 1,000)`. It also passes
  `Euros, Ten (USD 10)`, `Euros Five Hundred package limit`, and `INR 5` above
  `Say: Rupees Five Lack Only`.
- Plain `check` passes `ten dollars net ($12)`, `ten dollars and fifty pence (£0.50)` and the redline
  `ten thousand dollars ~~($10,000)~~ ($12,000)`, which `--strict` catches.
- No mode catches a wrong count in `two copies (3)`, `forty-eight hours (72 hrs)`, `thirty-(60)-day`,
  `thirty ~~(30)~~ (60) days` or `fve (6) days`, or with `(60)` wrapped onto the line after
  `thirty days`.

## 2027-01-08, a second review, at c88b3d1

The code is as it was for the first review, so those nine bugs stand and aren't repeated. Tried some
400 wordings by hand where that review didn't look: ordinary words that resemble a part of an amount,
figures before their bracket, slashes, asterisks and a draft's alternatives in figures, and headings
and columns. These found nothing:
- 30,000 random amounts, in all 24 currencies, as rates and as counts, came back as they began after
  `[words]` and then `[figure]` were filled.
- Fifteen long shapes, such as lists and nested brackets of up to 1.3 MB, took under a second each.
- Good, bad and missing files in one run, a file named twice, odd names and a full disk.

### Bugs, worst first

In 1 to 10, `fill` exits with 0 after writing a wrong amount, against rule 5.

1. **The noun "point" is read as a decimal point, even from a heading.**
   - Input: `Attachment Point`, a blank line, and `Five Million US Dollars ([figure])`.
   - Right: `USD 5,000,000.00`, or else the blank stays. "Point" belongs to the heading.
   - Got: `USD 500,000.00`. `check --strict` passes `(USD 500,000)` there, and fails `(USD 5,000,000)`.
     `At the discharge point thirty ([figure]) days` gets `0.3`, and
     `At any one point five hundred dollars ([figure])` gets `$150.00`.

2. **With the currency first and no "and", the whole sum is read as cents.**
   - Input: `US Dollars Ten Thousand Fifty Cents Only ([figure])`.
   - Right: `USD 10,000.50`, as `Ten Thousand US Dollars Fifty Cents Only` gets, or else the blank stays.
   - Got: `USD 100.50`, and `check` says that `(USD 10,000.50)` disagrees. A comma doesn't help:
     `Rupees One Thousand Five Hundred, Fifty Paise Only ([figure])` gets `INR 15.50`.

3. **The pronoun "us" makes dollars American.**
   - Input: `All sums are in Canadian dollars. You must pay us $500 ([words]).`
   - Right: `five hundred dollars`, since "$" is any dollar. "Us" is the insurer.
   - Got: `five hundred US dollars`. `check` says that
     `pay us $500 (five hundred Canadian dollars)` disagrees in currency.

4. **Two separate numbers are joined as thousands, across a column, a line or square brackets.**
   - Input: `Layer 1    100% ([words])`, with spaces or a tab, and `[words] (USD [250,000] [500,000])`.
   - Right: `one hundred per cent`. The second offers a draft's two alternatives, so its blank stays.
   - Got: `one thousand one hundred per cent`, and
     `two hundred and fifty billion five hundred thousand US dollars`. `Subject to Clause 12` above
     `100% ([words])` gets `twelve thousand one hundred per cent`. `check` says that
     `Layer 1    100% (one hundred per cent)` disagrees.

5. **A price per so many units is divided out, and an asterisk between digits is dropped.**
   - Input: `Freight of [words] (USD 900/20 ft container).` and `Ship [words] (2*20') containers.`
   - Right: `nine hundred US dollars`, or else the blank stays. The second means two 20-foot
     containers, and its one asterisk emphasizes nothing, so that blank stays.
   - Got: `forty-five US dollars`, and `two hundred and twenty`. `(USD 50/1000 kg)` gets five cents, and
     `within [words] (30/60) days` gets `one-half`.

6. **A figure before its bracket is read from just its end.**
   - Input: `Rs. 5 lakh 50 thousand ([words])`, `2·5% ([words])`, `5-10% ([words])` and `-$500 ([words])`.
   - Right: each blank stays. None of these figures can be read when it's in the bracket, and README.md
     says that a malformed figure is reported in either order of pair.
   - Got: `fifty thousand`, `five per cent`, `ten per cent` and `five hundred dollars`.
     `check --strict` passes `2·5% (five per cent)`.

7. **An abbreviated scale that isn't known is passed over as a remark.**
   - Input: `Sum insured: [words] (Rs. 5 Crs).`
   - Right: `fifty million Indian rupees`, as `(Rs. 5 Cr)` gets, or else the blank stays.
   - Got: `five Indian rupees`, and `check --strict` passes `Rupees Five Only (Rs. 5 Crs)`. The scale is
     also lost from `(Rs. 5 L)`, `(USD 5 tn)`, `(EUR 5 Mrd.)` and `(USD 500 thou)`.

8. **A quarter or a half of the year is read as a fraction.**
   - Input: `For the first quarter one million dollars ([figure]) is due.`
   - Right: `$1,000,000.00`, or else the blank stays. "The first quarter" is a period.
   - Got: `$250,000.00`, and `check` says that `($1,000,000)` disagrees. `for four quarters ([figure])`
     gets `1`, and `the first quarter (USD 5,000)` disagrees, as USD 0.25.

9. **A rate in thousandths loses its whole part, and gains a hundred.**
   - Input: `two and one hundred and twenty-five thousandths per cent ([figure])`.
   - Right: `2.125%`, as it gets without the second "and", or else the blank stays.
   - Got: `100.025%`, and `check` says that `(2.125%)` disagrees.

10. **A share or a count takes in the money before it.** The first review's bug 5 is akin to these.
    - Input: `Pay five hundred euros and one-half ([figure]) of the survey costs.` and
      `Premium is payable in USD 30 ([words]) days after inception.`
    - Right: `0.5` and `thirty`, or else the blanks stay. README.md calls the second a count.
    - Got: `one-half (EUR 500.50)` and `30 (thirty US dollars) days`. `check` says that
      `five hundred euros and one-half (1/2) of the survey costs` disagrees.

11. **Dollars in "lawful money of Canada" agree with US dollars.**
    - Input: `ten thousand dollars in lawful money of Canada (USD 10,000)`.
    - Right: it disagrees in currency or can't be read, by rule 9.
    - Got: it agrees, with exit code 0, even with `--strict`.
      `ten thousand pounds in lawful money of Egypt ([figure])` gets `GBP 10,000.00`.

12. **A clause's number is paired as an amount.**
    - Input: `The limit under Section One (USD 5,000,000) applies.` and `Art. Four (2) applies.`
    - Right: no pair and exit code 0, by rule 2. README.md's limits don't give these shapes.
    - Got: both disagree, the first with "One = USD 1.00". So do `Section Two (25%)`,
      `Regulation Ten (2)` and `Cl. 4.2 (one)`.

### For the owner to decide

Each of these exits with 0.

- `[**words**]`, `[**figure**]` and `[FIGURE]` aren't blanks, although `[WORDS]` is one. `fill` leaves
  them, and `check` passes them. Should a marker with emphasis inside it, or in other capitals, be
  reported?
- Even `--strict` passes `ten (10) dollars ($12)` and `USD 12,000 (say ten thousand (10,000) US dollars)`,
  with the wrong sum counted as a lone figure. Should a third statement of an amount be compared?
- `thirty business days (30 calendar days)` agrees, while the conversion
  `five business days (7 calendar days)` fails. Are those one measure or two?
- `--strict` passes `Sum insured: USD 2,000,000` above `Say: US Dollars Two Million 500 Thousand Only`.
  It does so too if `US Dollars Two Million` ends a table's row, and `Five Hundred Thousand Only` is in
  the next. Should number words that are left so near make a certificate unreadable?
- `[words] (₹.500/-)` gets `zero Indian rupees and fifty paise`, though the writer probably put that
  point as in "Rs.500". `one-quarter (1/4) of one per cent ([figure])` gets `1%`, and
  `the one hundredth ([figure]) day` gets `0.01`.
