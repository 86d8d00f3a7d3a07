# Notes

## Open questions
- **Should "Mabel laid an egg" credit Mabel?** The spec credits an egg only when no other hen could have laid it, so the keeper's word isn't taken as proof. The egg is collected, and is shared if another hen fits it.
- **Should two brown eggs from two brown layers be one each?** Either hen could have laid either egg, so both stay shared.
- **What if more eggs go out than came in?** The basket has to equal the difference, so it goes below zero, with a warning.

## Rules that must always hold
1. My basket is the eggs I collected, minus the eggs I used or gave away.
2. A hen gets credit for an egg only when no other hen who was here that day could have laid it.
3. When I correct an old entry, every later figure is as if I had written it that way in the first place.
4. Every figure in a monthly tally adds up from the sentences that it links to, and no egg is in two hens' tallies.
5. What's underlined is what was counted, and nothing else is.
6. I never lose what I wrote.
