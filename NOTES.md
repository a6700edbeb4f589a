# Notes

## Open questions
None.

## Rules that must always hold
1. The substitute passes and fails exactly the same rules as my record, at the same paths.
2. If one of my values is still in the substitute, I'm told.
3. Identifiers that matched still match, and distinct ones stay distinct.
4. What I wrote in a field that no rule reads has no effect on the substitute.
5. The search stops when its budget is spent, and the rules above hold even then.
6. A check that fails does so at the same parts as in my record.
7. Nobody can work out a replaced value from the substitute, even with the seed, beyond what README.md says that it shows.
8. Every miss of a near rule keeps its gap's size or its texts' forms, at any budget.
9. A near rule shows nothing more than the list says. Records that are alike as README.md describes, and have the same list, get the same substitute, except for values that are kept.
10. A timestamp that a rule reads is a real timestamp in the substitute, at any budget.
11. A substitute doesn't show when a replaced timestamp was, beyond what the verdicts rest on.
12. A date that's compared is a real date in the substitute, at any budget.

## Other rules that a user would notice
Settled:
- **A substitute may differ from one version of the package to the next.** Within a version, the same arguments give the same one.
- **A record's shape is kept:** member names, list sizes and each value's JSON type, even where no rule looks. A name can itself be private, as in a map keyed by e-mail address, so the result lists the names that no rule spells out.
- **Only the rules make a value an identifier,** and the `identifier` check does so without judging it. A field that no rule reads is replaced without a look at it, so it can't also keep matching another.
- **1 run in 100 is for values that have room.** 1,000 prices that total 10.00 have many possible values each, but most have to be near 0. The first few of thousands in order are also often at their lowest, and a text of one character is one of 62 letters and digits.
- **Being a date, or an identifier, is one of the reasons that a record passes and fails for.** A text that any part of a rule finds on its list isn't an identifier, even if no verdict rests on that part, so with few values and the seed a reader may learn that it was on the list.

Compared dates:
- A field of a `compare`, or a value that an `ascending` reads, stays a date even in a part that no verdict rests on, and even if the other side is a number or is missing. A limit that's a number counts as a `compare`.

Near rules:
- If no near rule has a miss, the substitute is the same as without `near`, from the same random numbers and budget.
- A form or a gap is never dropped to let a value change. Within it, a value is invented like any other.
- A `days` term is a number, so two of them have a gap. A field that's a date only has a gap with another such field, or with a limit that's a date.
- A miss with no gap and no text, such as a missing value or a number with too many places, has no entry.
- A substitute has the same list as its record. So where an impossible date such as 2023-02-29 leaves a miss with forms and no gap, it doesn't become a real date. A real date that it was compared with stays one, so the miss may show which of the two was impossible.
- A `U` becomes an accented Latin letter, unless the rules or other identifiers leave none.

Timestamps:
- One stays a timestamp if any rule reads it, even in a part that no verdict rests on.
- It never becomes another kind of text in order to change. If it's the only timestamp on its `one_of` list, it's unchanged and listed.
- It's an identifier wherever another text would be, so equal ones stay equal and distinct ones stay distinct. It isn't a date, so it fails `date` and has no `days`.

The rest:
- Values are invented with no regard for the originals: neither a value's own, nor another identifier's, nor how many would be unchanged. One that comes out as its original by chance stays, and is listed as unchanged.
- An original is only used where the search gives up on it, or the budget runs out. It's then kept and listed. Other values may depend on one that's kept, but never on one that's replaced.
- A text, a price or a date that has thousands of possible values is unchanged in no more than about 1 run of 100.
- Every part of an `all_of`, every place of an `at` and every pair of neighbors in an `ascending` passes or fails as it did, at any depth, wherever a verdict rests on it.
- An `any_of` that passes, or a `none_of` that fails, rests only on its first part that passed. A `when` that passes rests on its condition if that failed, and otherwise only on its second part. A value can stay unchanged, and be listed, although another branch would have allowed a different one.
- A null, an empty list and an empty object can't change, and are always listed.
- A bool or a null is a survivor only at its own path. A text or a number is one wherever it shows up whole, and a text that writes out a number counts as that number, so 12.5, 12.50 and "12.50" are alike. A number of over 1,000 digits has to be written the same way. A value inside a longer text isn't listed.
- As identifiers, 1 and 1.0 match, but 1 and "1" don't.
- If an identifier needs or has to keep a value that was invented for another, that one's group is solved again. If no budget is left for that, the group is kept too.
- A number that a rule reads gets no more decimal places than it was written with, and is written without an exponent.
- A number is positive, and a date is from 2000 on, where the rules, the gaps and the values that were drawn before it leave about 200 such values. With fewer, it may be negative or earlier, so that it's seldom unchanged.
- A date whose patterns rule out some days is spread evenly over up to 40,000 of those that are left, which is more than a century's.
- A text that no rule reads becomes ten lower-case letters, even if it's a timestamp, a number becomes a whole one of four digits, and a bool is a coin toss.
- Values that rules tie together are solved as a group, smallest first. If the budget runs out before a group has a solution, all of it is kept.
- The budget counts steps and not time, so that the same call always gives the same answer.
- Reading and checking the record, and replacing what no rule reads, cost nothing from the budget.
- A pattern is refused if its groups are nested about 200 deep, or its counts expand to over 100,000 steps. Its `.` matches a line break too.
