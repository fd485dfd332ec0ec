# Reviews

## 2027-01-08, at cfe7463

Tried some 650 wordings by hand, through `check`, `--strict` and `fill`: ways to write numbers, cents,
rates and countries, `[figure]` beside other amounts, certificates, labels, markup and line breaks.
Also tried a link, a folder, a file that's empty, cut short or not UTF-8, and `fill` piped into itself.
Millions of random fragments gave no crash, 400 KB of each of 55 repeated pieces took 3 s at most, and
10 MB is checked in about the time that README.md gives.

### Bugs, worst first

1. **Whole hundreds after "point" lose all that's before them.**
   - Input: `The rate is zero point three hundred and seventy-five per cent ([figure]).`
   - Right: `0.375%`, as "one point twenty-five" is read, or else the blank stays. Every word is a
     known one, and rule 5 has a filled blank say exactly what its words say.
   - Got: `fill` writes `(375%)` and exits with 0. `check` says that `(375%)` agrees, and that
     `(0.375%)` disagrees. `one point one hundred and twenty-five per cent` gets `125%`.

2. **"A million and a half" is read as a million and fifty cents.**
   - Input: `The limit is a million and a half dollars ([figure]).`
   - Right: `$1,500,000.00`, which is what the English means, or else the blank stays.
   - Got: `fill` writes `($1,000,000.50)` and exits with 0. `check` says that
     `one million and a half euros (EUR 1,500,000)` disagrees, and passes `(EUR 1,000,000.50)`.
     `two millions and a quarter pounds` is GBP 2,000,000.25.

3. **The first letter of "B/L" or "M/T" in a bracket multiplies its sum.**
   - Input: `A fee of [words] (USD 50 B/L fee).` and `Freight of [words] (USD 25 M/T).`
   - Right: fifty and twenty-five US dollars. These are a bill of lading and a metric ton, NOTES.md
     says that the letter in "USD 500 B/L" is no scale, and `--strict` reads a lone one that way.
   - Got: `fill` writes `fifty billion US dollars` and `twenty-five million US dollars`, and exits
     with 0. `check` says that `fifty dollars (USD 50 B/L fee)` disagrees.

4. **A certificate agrees although its words have cents that its figure lacks.**
   - Input, to `check --strict`: `Sum insured: USD 1,000.00`, and on the next line
     `Say: US Dollars One Thousand 50/100 Only`.
   - Right: it disagrees or can't be read. A cent is a difference (rule 1), the same words can't be
     read before a bracket, and NOTES.md says that a lone amount takes in what a bracket would refuse.
   - Got: "1 pair, 1 agrees", and exit code 0. With the right figure, `USD 1,000.50`, it disagrees.
     The cents are also dropped from `One Thousand US Dollars 50/100 Only`, from
     `US Dollars One Thousand and Cts Fifty Only` and from `Rupees One Thousand and Paisas Fifty Only`.
     `USD 1,000 (US Dollars One Thousand and Cts Fifty Only)` passes too.

5. **A count after "payable in" a currency is filled as money.**
   - Input: `Premium is payable in US Dollars three ([figure]) London Banking Days after inception.`
   - Right: `(3)`, since a count gets the bare number. `check` takes `three (3)` there as a count.
   - Got: `fill` writes `three (USD 3.00) London Banking Days` and exits with 0, and `check` passes
     that. Likewise `payable in euros four (EUR 4.00) quarterly instalments`,
     `payable in euros thirty (EUR 30.00) full days` and `pay in US dollars one-half (USD 0.50) of
     the premium`.

6. **Hong Kong or New Zealand dollars agree with US dollars if the initials have full stops.**
   - Input: `H.K. Dollars Ten Thousand (USD 10,000)` or `N.Z. $10,000 (ten thousand US dollars)`.
   - Right: they disagree in currency or can't be read, by rule 9. `HK Dollars` and `U.S. Dollars`
     are both told apart.
   - Got: each agrees, with exit code 0. So does `ten thousand US dollars ($10,000 Can.)`.

7. **A number that's partly in digits, or has its half after the unit, is read as just the fraction.**
   - Input: `Brokerage of 2 and a half per cent ([figure]).`
   - Right: `2.5%`, or else the blank stays. The 2 is no page number, header or unknown word.
   - Got: `fill` writes `(0.5%)` and exits with 0, and `two per cent and a half ([figure])` gets `(0.5)`.
     `check` passes `2 and a half million dollars ($500,000)`, and fails `($2,500,000)`.

8. **A sum's figure loses its currency because of the verb after it.**
   - Input: `Layer 1 US Dollars Ten Thousand ([figure]) applies to each loss.`
   - Right: `(USD 10,000.00)`, as the ticket has for money, and as it gets before `is for each loss`.
   - Got: `(10,000)`, with exit code 0. Likewise in
     `On 1 January 2027 US Dollars Ten Thousand ([figure]) becomes due`.

9. **"Metres" and "meters" aren't compared.**
   - Input: `five hundred metres (600 meters)`.
   - Right: it disagrees. They're one measure, so this is no conversion.
   - Got: "0 pairs", and exit code 0.

### For the owner to decide

Each of these exits with 0. README.md or NOTES.md names the gap, or it could be what you want.

- `ten thousand pesos ([figure]) payable in Manila` gets `MXN 10,000.00`. Plain francs, rupees, riyals
  and dirhams get CHF, INR, SAR and AED, and `a weight of five hundred pounds` gets GBP. The ticket
  leaves a name "that several currencies share" unfilled, and README.md says that only "dollars" have
  a figure without their country. Should that go for countries whose currency isn't known too?
- A page header between `Two Million` and `Five Hundred Thousand US Dollars ([figure])` gives
  `USD 500,000.00`. `zero point oh five per cent` gets `5%`, and `twenty - five thousand dollars` gets
  `$5,000.00`. Once filled, each passes `check`. Should a blank stay if number words stand so near?
- `twenty-five US cents per one hundred dollars ([figure])` gets `$100.00`, and
  `between five hundred and two thousand dollars ([figure])` gets `$502,000.00`.
- A form's line is filled from a bracket on the next line. `Vessel: ________` above
  `(USD 500,000 any one vessel)` becomes `Vessel: five hundred thousand US dollars`, and
  `Assured: ________` above a sole `(1) the goods are insured` becomes `Assured: one`.
- Even `--strict` passes `Sum insured: USD 1,500` above `Say: USD - One Thousand Only`, above
  `In words: One Thousand Only`, or above `Say: US Dollars One Thousand (USD 1,000)`. It also passes
  `Euros, Ten (USD 10)`, `Euros Five Hundred package limit`, and `INR 5` above
  `Say: Rupees Five Lack Only`.
- Plain `check` passes `ten dollars net ($12)`, `ten dollars and fifty pence (£0.50)` and the redline
  `ten thousand dollars ~~($10,000)~~ ($12,000)`, which `--strict` catches.
- No mode catches a wrong count in `two copies (3)`, `forty-eight hours (72 hrs)`, `thirty-(60)-day`,
  `thirty ~~(30)~~ (60) days` or `fve (6) days`, or with `(60)` wrapped onto the line after
  `thirty days`.
