# Notes

## Open questions
None.

## Rules that must always hold
1. The substitute passes and fails exactly the same rules as my record, at the same paths, and a check that fails does so at the same parts.
2. If one of my values is still in the substitute, I'm told.
3. Identifiers that matched still match, and distinct ones stay distinct.
4. What I wrote in a field that no rule reads has no effect on the substitute.
5. Nobody can work out a replaced value from the substitute, even with the seed, beyond what README.md says that it shows. That goes for when a timestamp was, and a near rule adds only what its list says. Records that are alike in all that's shown get the same substitute, except for values that are kept.
6. Every miss of a near rule keeps its gap's size or its texts' forms.
7. A timestamp that a rule reads, or a date that's compared, is a real one in the substitute.
8. The search stops when its budget is spent, and the rules above hold even then.

## Other rules that a user would notice
What values become:
- A substitute may differ from one version of the package to the next.
- A text that no rule reads becomes ten lower-case letters, a number becomes a whole one of four digits, and a bool is a coin toss.
- A number that a rule reads gets no more decimal places than it was written with, and is written without an exponent.
- A number is positive, and a date is from 2000 on, where the rules, the gaps and the values that were drawn before it leave about 200 such values. With fewer, it may be negative or earlier, so that it's seldom unchanged.
- A date whose patterns rule out some days is spread evenly over up to 40,000 of those that are left, which is more than a century's.
- A text of one character is one of the 62 letters and digits, where the rules leave a choice.

Which values are listed:
- A null, an empty list and an empty object can't change, and are always listed.
- A bool or a null is a survivor only at its own path. A text or a number is one wherever it shows up whole, and a text that writes out a number counts as that number, so 12.5, 12.50 and "12.50" are alike. A number of over 1,000 digits has to be written the same way. A value inside a longer text isn't listed.

Parts that no verdict rests on:
- An `any_of` that passes, or a `none_of` that fails, rests only on its first part that passed. A `when` that passes rests on its condition if that failed, and otherwise only on its second part. So a value can stay unchanged, and be listed, although another branch would have allowed a different one.
- A timestamp that's read, or a date that's compared, stays one even in such a part.
- A text that any part finds on its list isn't an identifier, even if no verdict rests on that part. So with few values and the seed, a reader may learn that it was on the list.

Identifiers, dates and near rules:
- As identifiers, 1 and 1.0 match, but 1 and "1" don't.
- A limit that's a number counts as a `compare`, so a date under one stays a date.
- A timestamp isn't a date, so it fails `date` and has no `days`.
- A `days` term is a number, so two of them have a gap. A field that's a date only has a gap with another such field, or with a limit that's a date.
- A miss with no gap and no text, such as a missing value or a number with too many places, has no entry.
- Where an impossible date such as 2023-02-29 leaves a miss with forms and no gap, it doesn't become a real date.

The budget:
- Values that rules tie together are solved as a group, and the groups with the fewest values go first. If the budget runs out before a group has a solution, all of it is kept.
- If an identifier needs or has to keep a value that was invented for another, that one's group is solved again. If no budget is left for that, the group is kept too.
- Replacing what no rule reads costs nothing from the budget.
