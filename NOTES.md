# Notes

## Rules that must always hold
1. Words and figures are said to agree only if they're exactly the same amount. A cent is a
   difference, and so is another currency or another country's money.
2. A clause number or a list label is never paired as an amount.
3. When words and figures disagree, I'm shown both, and neither is changed.
4. Emphasis marks and line breaks don't hide an amount or change its value, unless a break leaves a
   figure just as a label would stand.
5. A filled blank says exactly what the other side of its pair says, and the rest of my wording is
   untouched.
6. The command never reports success while a pair disagrees or can't be read, a bracket is in doubt
   or a `[figure]` is left. With `--strict`, nor does it while words stand alone.
7. A sum never agrees or fills a blank if it's refused for being written as "250.000", or while cents
   that its words state go unread.
8. `--strict` accounts for each sum of money and each rate exactly once: in a pair, in a doubt or as
   lone. It never drops or changes a pair, a doubt or a blank that plain `check` finds.
9. A sum in figures never has one value in a pair and another alone. Rule 4 outranks this one for an
   "M." that's wrapped onto a new line, which is a scale in a bracket and can be a label outside one.

Rules 1, 2, 4, 5, 7 and 8 have known exceptions. README.md gives them under
[Known faults](README.md#known-faults) and [Looking up a wording](README.md#looking-up-a-wording).

## Other rules
These are the ones that neither SPEC.md nor README.md gives.

Reading
- "Dollars" and "$" agree with any dollar, and likewise for other shared names and signs.
- "Egypt Pounds", "pounds of Egypt" and "$10 Jamaican" can't be read, just as "Egyptian Pounds" can't.
  Nor can "Canadian Pounds", or "(Dollars Ten Canadian)" with its country last.
- A country's name counts only beside the name of its own money, so "to Egypt Dollars Ten" and "to
  Jamaica $10" are any dollars. "Canada Dollars" and "dollars in lawful money of Canada" are Canadian.
- "Cdn." and "Aust." name countries. "Can." does only if it has a capital and stands beside dollars
  or a sum.
- A side with no unit takes the other's. A lone fraction beside a rate of 1 or more is a proportion,
  so "one-half (50%)" agrees. Per cent, per mille and basis points are compared as proportions.
- A count leaves out a fraction of a number other than "a hundred", "a million" or the like, as in
  "one-half of one hundred (100) days".
- Nothing is rounded, so "one-third (33.33%)" disagrees.
- Money that's written as one to three digits, not beginning with 0, a point and just three more
  can't be read, unless it has a scale or its currency has three decimal places. That goes for cents
  too, and where only the words name the currency, as in "ten thousand euros (10.000)". Any other
  point is a decimal point.
- A K, M or B that touches a sum's digits is a scale. After a space it isn't if it begins an
  abbreviation, as in "USD 50 B/L" or "USD 500 M.V.", or labels an item on a new line, as in
  "B. Freight". Digits that would be two numbers alone, as in "USD 500 120 days", can't be read as a
  pair's figure.
- Commas have to group digits in the Western or the Indian way. A billion is a thousand million.
- Amounts have no sign. "(-$5)" can't be read, and "(-18)" isn't paired. Nor are ordinals.
- Garbled words ("twenty thirty"), malformed figures ("1O,000", "USD 10, 000") and a figure's unknown
  currency ("THB 10", "NT$10") are reported.
- The words are the longest amount that ends at the bracket.
- "50/100" needs no "and" before it, and "paisas" are paise wherever they stand.
- A word that's one slip from "eleven" or a larger number word, as "fourty" and "milion" are, makes
  its amount unreadable.
- A run of over 200 number words, or a figure of over 5,000 digits, can't be read.
- A blank line ends an amount only if a capital follows it. Even then the amount is read across it
  if the word before has a capital too, and isn't in a heading such as "Section Twenty", or if a
  currency's name ends the amount.
- "Point" ends a heading if its line begins with #, or if it has a blank line below and a capital in
  one of its last two words. "One Point" and "of Point" end none.
- A sum or a count can be read straight after "point" if its currency comes first, or if the point
  follows a word such as "the" or "which". A rate can, even as "point five (0.5%)".

Pairing
- Round and square brackets both count. Words belong to one pair at most.
- Square brackets that only mark a part of a pair, as in "[ten] euros (EUR [10])", are read through.
- Up to six words such as "per annum" or "each and every loss" may stand before the bracket, as may a
  colon, a dash or "only.", and a remark may follow the amount in it. The two then pair only if both
  are money or both are rates. A figure at such a distance isn't paired with words that have a remark.
  A country may be among those words only by its initials, as in "any one NZ port".
  If the bracket goes on with more of its amount, as in "($10 and 50 cents)", it can't be read.
- A dotted number that begins a line, as in "4.2 (one)", is a clause's and isn't paired with the words
  after it, unless the line before ends with an ordinary word in small letters.
- A conversion between measures, as in "one year (12 months)", isn't a pair. One between currencies
  is a disagreement, unless its bracket begins with a word such as "about".

Labels. A plain number in brackets is a label in these cases. If a unit or a measure follows it, as
in "two (2) days", only the first applies, and only when the next label comes after its number. A
figure with a currency, a per cent sign or a thousands comma is never a label.
- It continues the numbering of a list, which may be run in, dotted as in "(4.2)", or nested up to
  three deep. A number that a surer label has isn't taken again, and "(2) above" is no list's label.
- Its words have no unit and follow "Clause", "Schedule No." or the like, though not "per item". Or
  it's a dotted number that begins some line.
- It's below 100, and follows a ● bullet or a rule of underscores, or has a subclause as in "(2)(a)".
- It's below 100 and begins a paragraph, or begins a line before a capital or after a unit. That
  doesn't apply if a comma or a semicolon follows it.
- It's below 100, follows words that end with their unit, and either has fewer digits than they do
  or is in square brackets.
- A unit before it doesn't count in those two cases if it's money and the number is like "10.000".

Doubts
- A label in doubt isn't paired. One with a subclause, as in "(2)(a)", is a clause's and isn't in doubt.
- A measure, "only" and a draft's square brackets count as a part of the words before a label. Words
  that can't be read are never the same number as the label, and words with a blank leave no doubt.
- An inner list's labels are counted by themselves, and a run-in list ends with its paragraph.

Lone amounts, with `--strict`
- A lone amount is the longest that stands there, and is read, quoted and refused as a side of a pair
  is. An amount in a pair's remark is lone.
- Labels, blanks and the words of a label in doubt are never lone.
- "A dollar" is lone words, but "a USD account", "a sterling account" and "the first dollar" aren't.
  Words with an unknown currency's code, as in "ten THB", go unnoticed.
- A lone amount takes in what a pair's bracket would refuse, and then can't be read: "-$5", "$5-10",
  "$10 and 50 cents", "$10 Jamaican" or "Euros Ten Fve Hundred". "USD 500 in euros" is read.
- A currency between two numbers goes with one of them. A code or a sign usually goes with the figure
  after it, as in "two USD 500 notes", and a name with the words beside it.
- A measure that heads a form's next field, as "Packages:" does, doesn't make the sum before it a
  count.
- What only finishes a pair's number or a blank's, as in "five (5) million dollars" or "____ and
  00/100 dollars", isn't lone.

Certificates, with `--strict`
- A cue may be in any capitals.
- Cued lone words of money, from the top down, each take a lone figure of money that's still free.
  The two are then a pair like any other.
- Every blank line ends a paragraph here. Money in doubt stands between two fields as other money
  does, and a paired count doesn't.

Filling
- A unit that's written beside the blank isn't repeated, and cents are then written as "and 25/100".
- A blank stays if no words make its pair agree, if its sign has no one name ("¥" or "kr"), or if its
  figure is 10^36 or more. So do two blanks in one amount, but of two side by side the second is
  filled. Words that run on into a blank, as in "ten thousand and ____", are a part of its amount,
  and aren't written out again.
- Underscores with no figure, or with just a number after which the sentence stops and no measure
  such as "days", are taken as a line for something else, such as a signature. `[words]` with no
  figure is reported.
- A bare ● begins its line even after an indent, a quotation's > or emphasis. It's reported as a
  blank only if it has a figure.
- Three underscores are bold italics if they touch a word, or if they and three more enclose a
  passage in one paragraph, as in `___(€5)___`.
- The positions that `fill` reports are those in its output.

Blanks for figures
- Markdown's backslashes, as in `\[figure\]`, are a part of the marker. One that's inside a tag or a
  link is reported too.
- A marker has no words in "(EUR [figure])", "two copies ([figure])" or "Clause four ([figure])".
- With words that can't be read, or that have a blank, a marker is one pair and one unfilled blank.
- Words that carry on from a scale or a currency whose number can't be read, as "Fve Hundred and Ten
  Euros" do, can't be read either.
- Plain won, yuan, paise and centimes are filled as KRW, CNY, INR and CHF, though other countries
  have them too.
- A number after a currency is a count if a unit or a measure goes with it, as in "ten dollars thirty
  ([figure]) days". So it is before a plural, as in "in euros two ([figure]) times", unless the
  currency can only be its own. "Any one package" is never the count.
