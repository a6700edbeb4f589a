# Notes

## Open questions
- **Is a record's shape part of its contents?** Verdicts have to fall at the same paths, so the shape is kept: member names, list sizes and each value's JSON type, even where no rule looks. A name can itself be private, as in a map keyed by e-mail address, so the result lists the names that no rule spells out.
- **Which values are identifiers?** A field that no rule reads is replaced without a look at it, so it can't also keep matching another. Only the rules can make a value an identifier, and the `identifier` check does so without judging it.
- **Should a value always change if it can?** Not if it has just two possibilities, since always giving the other one would give the original away. It's drawn at random, and listed if it comes out the same.

## Rules that must always hold
1. The substitute passes and fails exactly the same rules as my record, at the same paths.
2. If one of my values is still in the substitute, I'm told.
3. Identifiers that matched still match, and distinct ones stay distinct.
4. What I wrote in a field that no rule reads has no effect on the substitute.
5. The search stops when its budget is spent, and the rules above hold even then.
