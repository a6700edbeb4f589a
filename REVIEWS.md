# Reviews

## 2027-01-09, of 0e07c0c
Four bugs. Each leaves private values in the substitute that should have been replaced. All of those values were listed as survivors. I saw no panic, no changed verdict and no unlisted survivor.

What I tried, through a caller that isn't committed:
- 200,000 drawn records and rule sets, with odd texts, timestamps, near rules and small budgets. None panicked.
- On 40,000 of them: equal texts and whole numbers were listed, timestamps stayed timestamps, and moving a timestamp didn't change the substitute. The 26,398 with no timestamp got the same substitutes as at 17d09d4.
- 8,378 drawn patterns against Python's `re`, which all agreed, and malformed rules.
- Logs, ids, e-mail addresses and maps of up to 200,000 items, and very long texts. The slowest took 13 s.
- How often each value comes up over hundreds of seeds, for invoices, dates and windows of time.

Below, seeds count from 0 and the budget is the default.

### Bugs
**1. A log of 300 timestamps is left unchanged, or nearly so.** Both logs start at "2026-12-01T00:00:00Z", and have `{"ascending": "*"}` on the whole record.
- With entries 144 minutes apart, and the patterns `2026-12-.*` and `.*T(09|1[0-6]):.*` (office hours) as two rules at `/*`, the budget is spent and all 300 are kept, for each of 10 seeds. With 20 times the budget, about half are still unchanged.
- With entries a minute apart, and `{"none_of": [{"pattern": "[01].*"}]}` at `/0`, between 261 and 279 are unchanged for each of 10 seeds, and the budget isn't spent. With `{"pattern": "[2-9].*"}` in its place, none is.

Nearly all should be replaced. Each has thousands of possible values (adding a second to every entry keeps the verdicts), and README.md and NOTES.md allow such a text to be unchanged in about 1 run of 100. At 17d09d4, before timestamps were kept, neither log had an unchanged value.

**2. An amount that's converted at a fixed rate is nearly always kept.** The record is `[700.00, 758.59]`, with `{"greater_than": 0}` at `/*`, and `{"compare": [{"field": "1"}, "equal", {"times": [{"field": "0"}, {"number": 1.0837}]}]}` on the whole record. Any positive multiple of 100.00 would do as the first amount, so it should be unchanged in about 1 run of 100 at most. Both amounts are unchanged for 280 of 300 seeds, and the budget isn't spent.

**3. A date that also has to match a pattern is often kept.** The rule is `{"all_of": ["date", {"pattern": P}]}` at `/0`.
- With `2026-12-\d\d`, `["2026-12-05"]` is unchanged for 250 of 300 seeds.
- With `2026-.*`, `["2026-11-30"]` is unchanged for 39 of 300, and so are 109 of a list of 1,000 dates in that year.

Any day of the month or the year would do, and README.md says that the search seldom gives up. With the same spans written as `at_least` and `at_most`, the two dates are unchanged for 16 and 1 of 300.

**4. Some rules nearly always give 0.00 or 1970-01-01,** so an original with that value is nearly always unchanged. A price or a date with thousands of possible values should be unchanged in about 1 run of 100, and NOTES.md says that a number is positive where there's room.
- With just the `compare` of bug 2 and a rate of 0.19, `[100.00, 19.00]` becomes `[0.00, 0.00]` for 231 of 300 seeds, and `[0.00, 0.00]` is unchanged as often.
- With `amount` equal to `kg` times `price`, the amount of `{"kg": 1.250, "price": 0.00, "amount": 0.00}` is unchanged for 259 of 300.
- Under `{"all_of": ["date", {"pattern": "19\\d\\d-\\d\\d-\\d\\d"}]}`, "1970-01-01" is unchanged for all 300 seeds. A list of 200 dates of birth becomes that date 200 times.

### For the owner to decide
These do what README.md or NOTES.md says, but could hurt a user.
- **A timestamp that no rule reads becomes ten letters,** such as "ptcktzknwx", so a validator that parses it still refuses the substitute. The ticket makes no such exception, but SPEC.md says that unread fields are replaced without regard to their contents. It's the open question in NOTES.md.
- **Times with an offset or a fraction of a second still come out impossible,** as the ticket asks. Under a pattern for RFC 3339, "2026-12-01T22:15:00+01:00" became "4599-88-16T09:63:38Z".
- **Some ids stop matching, with no warning.** Two fields of 4711, each under `present`, became 166 and 122. Two of "INS-204", one under `one_of` and one under `pattern`, became "INS-204" and "ADY-535". An `identifier` rule is needed.
- **Member names are shared as they are.** `{"ann@example.org": …}` keeps the address. It's in `unknown_names` and not in `survivors`, so a caller who only checks the survivors shares it.
- **A near rule shows much of a password.** Under a near `min_length` of 12, "P@ss w0rd!" became "L@xy v8ad!".
- **A POSIX class in a pattern is misread, and not refused.** `[[:alpha:]]+` is accepted, and "abcdefgh" fails it. README.md doesn't offer such classes, but a rule that's copied from another validator would get different verdicts here.

## 2027-01-09, of a1e60c1
A second look at the same code, where the review above didn't go. Four more bugs. Again I saw no panic and no unlisted survivor.

What I tried, through a caller that isn't committed:
- 300,000 drawn tables of up to 14 rows, with dates, impossible dates, timestamps and codes in one order, numbers from 1e-25 to 1e25, near rules and small budgets. None panicked, and every original that reappeared was listed.
- Records built from a known answer, of up to 5,000 rows: VAT, discounts, journals, hotel stays, running balances, shares and credit limits. Also ranks and shifts of 20,000.
- Sorted names, cards and codes, with and without typing mistakes, and up to 100,000 ties.
- Changing just `near`, the budget, the order of members or the size of an unrelated limit.
- Patterns for passwords, word limits and required or banned words, numbers at the 1,000-digit limit, 20,000 rules, and README.md's example in a new project.

Below, seeds count from 0 and the budget is the default.

### Bugs
**1. One mistyped code in a sorted list keeps the whole list, if its rule is near.** The record is `["INV-204170", "INV-20418", "INV-204190"]`, with `{"ascending": "*"}` on the whole record, and a near `{"pattern": "INV-\\d{6}"}` at `/*`.
- All three are unchanged for 296 of 300 seeds, and the budget isn't spent. Without `near`, none ever is.
- With 100 codes, 10 apart from "INV-204100", where the 51st has lost its last digit, all 100 are unchanged for 15 of 20 seeds, and about half for the other 5.

Each should be unchanged in about 1 run of 100. All have thousands of possible values, and one seed did find `["INV-200401", "INV-20178", "INV-525243"]`. README.md only warns of this for a thousand texts or more, or between timestamps. A missing digit is its own example of what a near rule is for.

**2. A date that's compared becomes random letters, unless it's put in order with another date.** Each record has just `{"compare": [{"field": "0"}, RELATION, {"field": "1"}]}`. In each, the first value is a date for none of 300 seeds.
- `["2026-12-31", "2026-12-01T08:00:00Z"]`, a due date that's `at_least` a timestamp, became `["lUkBHqCD2a9MEzjBUCC2p3", "3816-10-06T09:33:28Z"]`.
- `["2026-03-01", "2026-03-02"]` under `equal` became `["LnXycVVAdPjBZPQi3JWyQEC", "OGxUDH"]`. Under `at_least`, the first is always a date.
- `["2026-03-01", "2026-02-30"]` under `at_most` became `["OGxUDH", "LnXycVVAdPjBZPQi3JWyQEC"]`.

The first value should stay a date. NOTES.md says that "a date that's compared stays a date", and makes an exception only for near rules. A validator that parses it refuses the substitute before it gets to the problem.

**3. A sorted list of 1,000 codes, a tenth of them mistyped, is kept whole with no near rule.** The codes are 10 apart from "INV-204100", and the 6th, the 16th and so on have lost their last digit. The rules are those of bug 1, without `near`. The budget is spent and all 1,000 are unchanged, for each of 20 seeds. With four times the budget, 65 were still unchanged for seed 0.

Nearly all should be replaced, since they take up a thousandth of the possible codes, and README.md says that the search seldom gives up. A sorted list of 5,000 with one mistake is all replaced in under a second.

**4. A word limit takes over a minute on a 1 MB record.** The record is a list of 500 texts, each "lorem ipsum dolor sit amet " 80 times and then its position. The rule is `{"pattern": "(\\S+\\s*){1,500}"}` at `/*`, which all of them pass. `substitute` took 86 s without spending its budget, and `verdicts` about 30 s. It should take seconds. Python's `re` checks the same texts in 0.02 s. README.md says that the budget doesn't cover checking, but its only warning of minutes is for huge numbers.

### For the owner to decide
- **Mending these may break rule 12 of NOTES.md,** which holds every record with no timestamp to the substitute that it gets today. That takes in bugs 1 and 3, two of bug 2's three records, and bugs 2 to 4 of the review above. Was it only meant for the timestamp ticket?
- **One hard text can spend the whole budget, so that easy values are kept too.** Take `{"text": "name date total invoice number address phone email tax signature company", "name": "Ann Lee", "card": "4111111111111111"}`, with a pattern `.*WORD.*` at `/text` for each of its 11 words, `present` on the name and `luhn` on the card. The name and the card are unchanged for each of 3 seeds, but are replaced if they come before the text. They're listed, and `is_budget_spent` is true.
- **A long running balance can be kept whole, after using 1.6 GB.** It had 5,000 rows, with a rule for each that its balance is the last one plus its amount, balances of at least 0, and amounts from -1000 to 1000. One of two seeds spent the budget. README.md doesn't name this among the costly rules.
