# Words and Figures Agree

`agree` finds the amounts that a wording states twice, once in words and once in figures, and checks
that their values, currencies and percentages are the same. It can also fill blanks from their
figures. It reads UTF-8 plain text or Markdown, and never changes a file.

Build it with `stet build`, and put `tmp/main` on your PATH as `agree`.

## Checking

    $ echo 'A limit of **ten thousand US dollars** (USD 12,000), paid in thirty (30) days.' | agree check
    stdin:1:14: words and figure disagree in value
      words:  ten thousand US dollars = USD 10,000.00
      figure: USD 12,000 = USD 12,000.00
    stdin: 2 pairs, 1 agrees, 1 disagrees

`agree check FILE...` checks files. With `--all` it also lists the pairs that agree and the brackets
that it took as labels, which shows just what was checked. It exits with 0 if all is well, with 1 if
a pair disagrees or can't be read or a blank is unfilled, and with 2 if it can't read or write.

These are all pairs:

    Ten Thousand and 50/100 Dollars ($10,000.50)
    Rupees Twelve Lakh Only (Rs. 12,00,000/-)
    one and a half million euros any one vessel (€1.5m)
    one-eighth of one per cent (0.125%)
    three-fourths (3/4ths)
    ten (10) per cent
    USD 500 (say US Dollars Five Hundred only)
    [thirty] ([30]) days

[src/currency.stet](src/currency.stet) lists the currencies, and [NOTES.md](NOTES.md) has the finer
rules.

## Filling blanks

    $ echo 'Pay [Words] (USD 1,205.10) within ____ (30) days.' | agree fill
    Pay One Thousand Two Hundred and Five US Dollars and Ten Cents (USD 1,205.10) within thirty (30) days.

`agree fill FILE > NEW` prints the wording with its blanks filled. Use a new name, since the shell
empties that file first. `[words]`, `[Words]` and `[WORDS]` choose the capitals. Three or more
underscores, `[___]` and `[●]` get small letters. The house style is British, with "and" after the
hundreds, "per cent" and no commas. Any problem that's left is listed on standard error, and the exit
codes are as for `check`.

## How sure you can be

Proved, for every input on which the command doesn't crash:
- **Comparing.** A pair agrees exactly when the two amounts that were read from it are equal, with no
  rounding, and could be in the same currency. A side that states its own unit is compared just as
  it was read. Reading the amounts is only tested, and so is which unit a side without one is given.
- **Exit code.** Given a valid command line, it's 0 exactly when each wording that's named was read,
  its output was written, every pair that was found agrees, and no `[words]` was found without a
  figure. `check` judges all of the text that it read, and `fill` the text that it printed. Finding
  the pairs is only tested, and so is whether a failure exits with 1 or 2.
- **Report.** Every pair that was found and doesn't agree is in the printed listing, with both of its
  sides. In a disagreement, each side stands beside its own amount. How a side is quoted and an
  amount is written, the positions and the summary are only tested, and so is that two problems that
  read alike are both listed.
- **Filling.** `fill` replaces nothing but the markers of blanks: `[words]` in its three spellings,
  `●`, `[●]` and underscores, with any square brackets or backslashes of their own. Every other byte
  is printed as it was, in order. Telling a blank from bold italics, a bullet or a rule, choosing its
  figure, and that it does get filled are only tested.
- The command only reads files.

Checked on every run: the words for a blank are read back beside their figure, and are used only if
they agree. That uses the same reader as `check`, so it can't catch a figure that's misread. The house
style is only tested.

Only tested, by examples and on generated wordings:
- Labels and clause numbers aren't paired or filled from, in flat, run-in, wrapped and nested lists,
  with blanks and clause references among their items.
- Emphasis and line breaks don't hide or change money, rates, fractions or counts, except where a
  break leaves a figure just as a label would stand, or a blank line could end a paragraph.
- A mistyped number word or a malformed figure is reported, in either order of pair.
- "Only", "any one vessel", punctuation and a draft's square brackets don't hide a pair.
- Each currency agrees with its own figures and with no other's.

Finding pairs and labels in prose goes by rules of thumb, so an unusual wording can be missed.
[NOTES.md](NOTES.md) has the known cases. A wording of 10 MB is checked in about 1.5 s and 600 MB.
