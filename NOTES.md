# Notes

## Open questions
- **What is the house style, and how is a blank marked?** SPEC.md doesn't say. We write British
  English ("one hundred and five US dollars and ten cents"), and take `[words]` or a line of
  underscores as a blank.
- **What if a bracket could be a label or an amount?** SPEC.md says that labels are never paired, so
  the label wins, and "five hundred dollars (50)" isn't checked. A figure with a currency, a per cent
  sign or a thousands comma is never taken as a label.

## Rules that must always hold
1. Words and figures are said to agree only if they're exactly the same amount. A cent is a
   difference, and so is another currency.
2. A clause number or a list label is never paired as an amount.
3. When words and figures disagree, I'm shown both, and neither is changed.
4. Emphasis marks and line breaks don't hide an amount or change its value.
5. A filled blank says exactly what its figure says, and the rest of my wording is untouched.
6. The command never reports success while a pair disagrees or can't be read.
