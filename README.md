# standin
When a validator rejects a customer's record, support staff need to see the problem without seeing the customer's details. This package makes a *substitute* for such a record. The substitute has the same shape and invented values, and it passes and fails the same rules at the same places. If any of the original values are still in it, the package tells you which, so that you can decide whether it's fit to share.

## Making a substitute
Add the package to your project with `stet add PATH_TO_THIS_FOLDER support/standin`. Then give `substitute` a JSON record, your rules and a random number generator. You can save this program as src/main.stet, and run it with `stet run src/main.stet`:

```stet
import json
import random
import support/standin

const record = `{"name": "Ann Lee", "currency": "GBP", "prices": [19.99, 5.25], "total": 25.42}`

const rules: List<standin.Rule> = [
  standin.Rule { name: "currency", at: "/currency", check: :one_of([:text("GBP")]) },
  standin.Rule { name: "positive", at: "/prices/*", check: :greater_than(json.from_int(0)) },
  standin.Rule { name: "adds up", check: :compare(:sum("/prices/*"), :equal, :field("/total")) },
]

fn main() {
  var rng = random.new(Random.bytes(8).load_le64(0))
  made = standin.substitute(json.parse(record).tree(), rules, edit rng)

  Console.print(made.record.json())  // It fails "adds up" and passes the rest, as the original does.
  for survivor in made.survivors { Log.line("check before sharing: {survivor.path}") }
  for name in made.unknown_names { Log.line("check this name too: {name}") }
}
```

The values differ from run to run. One run printed this, with the last two lines on standard error:

```text
{"name":"awttblnqor","currency":"GBP","prices":[175.01,5.29],"total":57.17}
check before sharing: /currency
check this name too: name
```

The name and the numbers are invented, and the total is still wrong. The currency is listed because "GBP" is the only value that passes its rule, so it couldn't change. The member called `name` is listed because no rule mentions it, and the names of members are never changed.

demo/ has a fuller example, with its order and its rules in JSON files. Run it from this folder with `stet run demo/main.stet`.

## Before you share one
**Share only a Substitute's `record`.** Its other fields describe the original, and are there to help you decide:
- `survivors` lists each original value that's still there, with its path and the rules that read it. A survivor may be unchanged in its own place, because it was kept or was drawn again by chance. Or it may be spelled like a value or a name elsewhere, as small numbers often are by chance.
- `unknown_names` lists the member names that no rule spells out. Look for any that are private, such as the keys of a map of e-mail addresses.
- `near_misses` lists the extra details that a rule keeps if you mark it as [near](#near-rules), such as how many digits a mistyped code had.
- `is_budget_spent` is true if the search for values was cut short. Whatever it didn't get to is unchanged, and is among the survivors.

Even with no survivors, a substitute [still shows some things](#what-a-substitute-still-shows), such as the record's shape and why it failed.

## What's proved and what's tested
The proofs start from the record as it's been read into values, and from the rules as they've been parsed. Reading and writing JSON, parsing rules and writing paths are only tested. The proofs cover the calls that return, and it's only tested that `substitute` doesn't panic.

**It isn't proved that a value that a rule reads gets replaced.** A substitute that kept them all, and listed them, would meet every proof. So always look at the survivors.

**These are proved:**
- A text, a number or a bool that no rule reads has no effect on the substitute's `record`, apart from its JSON type. Names and list sizes still show, even inside a field that no rule reads. A value counts as read exactly if a rule's paths reach it, which depends only on the record's shape (rules/reading.stet).
- The survivors include the path of every value that's unchanged, and of every text or number that equals a value anywhere in the substitute, or is spelled like a value or a name there. What counts as spelled alike is only tested, and so are a survivor's other fields, and that nothing else is listed.
- `unknown_names` has every member name that no rule spells out. Finding the names that the rules spell out is only tested.
- The search ends, it takes no more than `budget` steps, and `is_budget_spent` is true if it ran out. A step is drawing a choice or a number, weighing a character or applying a constraint. It's only tested that copying lists and patterns counts too. Nothing bounds the time that one step takes.
- The function that works out a text's [form](#near-rules) never returns a letter, a digit or a character beyond ASCII, other than the four marks.
- `substitute` fails only where `verdicts`, which just applies the rules, fails too. Which records and rules that refuses is only tested.

**These are checked on every call,** so a mistake would be a panic and never a wrong substitute. It's proved that no substitute is returned without passing these checks, whatever the budget:
- The substitute has the same names and list sizes.
- It passes and fails the same rules at the same paths. It's only tested that the checks mean what this page says, and that a rule fails at the same parts.
- [Identifiers](#identifiers) that matched still match, and distinct ones stay distinct. It's proved that this covers the values that `identifier`, `unique` or `refers_to` reads, two fields that are compared for equality, and any text that a rule reads, unless it's a date or on some rule's list. Picking out the other identifiers is only tested.
- Each [timestamp](#timestamps) that a rule reads is still a timestamp. Telling whether a text is one is only tested.
- Each [date](#dates) that was found to be a field of a `compare`, or read by an `ascending`, is still a real date. Finding those, and telling whether a text is a date, are only tested.
- The substitute has the same near misses as the record, and those are the ones in `near_misses`. Finding the misses, and working out a gap's size or a text's form, are only tested.

**These are only tested:**
- Each check means what this page says, and the identifiers and the near misses are just those that it describes. The tests compare them with a separate, plain implementation on randomly drawn records and rules. They also check the verdicts, failing parts, matches, survivors and unread fields of those records' substitutes.
- A value keeps its JSON type.
- A value that's replaced has no effect on the substitute, which therefore doesn't show when a timestamp was. The search is never given the record, and can only see an original by keeping it (search/progress.stet).
- A near rule shows no more than its entries in `near_misses`, and makes no difference if it has none.
- A text, a price or a date with thousands of possible values is unchanged in no more than about 1 run of 100.
- Time and memory grow in step with the record when a rule on each line looks at all the lines, and memory does when many values are on one long list.
- The search seldom gives up, even on a sorted list of codes, dates or timestamps of which many are mistyped or fail a pattern.

The known exceptions to the last three are under [Limits](#limits). The rest of this page has the fine points.

## Calls
| Call | What it does |
|-|-|
| `substitute(record, rules, edit rng, budget)` | It returns a `Substitute`. The same arguments give the same one. |
| `verdicts(record, rules)` | It returns each rule's name, its path and whether it passed, for each place that the rule applies to. |
| `read_rules(json)` | It reads a list of rules, such as `[{"name": "born", "at": "/born", "check": "date"}]`. |

`substitute` and `verdicts` fail with a `Problem` if a rule is malformed, or if a number or a pattern is beyond the [limits](#limits).

`budget` counts steps of the search and not time, so that the same call always gives the same answer. You can leave it out. The default is 50 million, which is usually about ten seconds' worth, and an order of 20,000 lines takes about two seconds.

## Rules
A rule has a `name`, a `check`, and the path `at` which to apply it, which defaults to the whole record. Paths are JSON Pointers in which `*` is every item or member, as in `/lines/*/price`. One that doesn't begin with `/` starts at the place being checked, so `""` is that place and `../currency` is its neighbor. In a name, write `~0` for `~`, `~1` for `/`, `~2` for `*` and `~3` for a dot in `..`.

| Check | Passes if |
|-|-|
| `"present"` | The value is there and isn't null. |
| `{"kind": "text"}` | It's of that type: `null`, `bool`, `number`, `text`, `list` or `object`. |
| `{"min_length": 2}`, `max_length` | A text has at least, or at most, that many code points, or a list or an object that many items. |
| `{"max_places": 2}` | A number needs no more decimal places. With 0, it's whole. |
| `{"pattern": "[A-Z]\\d+"}` | The whole text matches. Patterns have `. [] [^] () \| * + ? {n,m}` and ASCII `\d \w \s`. A `.` matches a line break too. |
| `{"one_of": ["kg", 1, null]}` | It equals one of those. |
| `"date"` | It's a real date, written YYYY-MM-DD. |
| `"luhn"` | It's a text of digits that ends in a Luhn check digit. |
| `{"at_least": 18}`, `at_most`, `less_than`, `greater_than` | It's on that side of a number or a text. Texts sort by code point, which suits dates. |
| `{"compare": [TERM, "at_most", TERM]}` | The terms are so related, by one of those four, `equal` or `not_equal`. |
| `{"ascending": PATH}` | The values at the path never go down. |
| `{"unique": PATH}` | No two of them are equal. |
| `{"refers_to": PATH}` | The value equals one of them. |
| `"identifier"` | Always. It marks the value as an identifier. |
| `{"at": [PATH, CHECK]}` | Every place at the path passes. |
| `{"all_of": [CHECK, …]}`, `any_of`, `none_of` | All, any or none of them pass. |
| `{"when": [CHECK, CHECK]}` | The first fails or the second passes. |

A term is `{"field": PATH}`, `{"number": 1.5}`, `{"sum": PATH}`, `{"count": PATH}`, `{"days": PATH}` for a date's days since 1970, or `{"plus": [TERM, TERM]}`, `minus` or `times`. Arithmetic is exact. Two fields can also be compared as texts, and for equality as any type but a list or an object.

A value that's missing or of the wrong type fails, so write `{"when": ["present", CHECK]}` for an optional one. `sum`, `count`, `ascending` and `unique` skip what's missing or null.

## Identifiers
Identifiers that matched still match, and distinct ones stay distinct. These values are identifiers:
- Any value that `identifier`, `unique` or `refers_to` reads is one, and so are two fields that are compared for equality.
- Two texts that are put in order are, unless both are dates.
- Any other text that a rule reads is one, unless some rule finds it to be a date or one of a list.

So if an id is a plain number, or no rule reads it, give it an `identifier` rule.

## Dates
A real date becomes another real date if it's a field of a `compare`, or an `ascending` reads it, whatever the relation and whatever is on the other side. So does one whose `date` check, limit or `days` a verdict rests on. A date that has to match a pattern too is spread over the days that the pattern allows.

Any other date is replaced like any other text, so to keep it a date, give it a `date` rule.

## Timestamps
A timestamp that a rule reads becomes another real timestamp, so a validator that parses times gets as far as the problem that you want to share. There's no check or option for this.

A timestamp is a whole text written `YYYY-MM-DDThh:mm:ssZ`, with a capital T and a capital Z. Its date is real and in the years 0001 to 9999, its hour is 00 to 23, and its minute and second are 00 to 59. A plain date, an impossible time, and a time with an offset or a fraction of a second aren't timestamps, and are replaced like any other text.

The invented one may be in any of those years that the rules allow. Timestamps are compared as texts, so a near miss between two has forms and no gap. One that the search gives up on, or has no budget for, is kept and listed.

**A timestamp that no rule reads becomes ten letters,** since nothing that's written in such a field affects the substitute. To keep it a timestamp, give it a `present` rule.

## Near rules
A rule that says `"near": true` also shows how a value failed: a zip code with a digit missing still has four digits, and a total that's 9 cents out is still 1 to 9 cents out. It changes no verdict, and if no near rule has a miss, it changes nothing at all.

**A form can give away a password, a short word or a sentence.** It shows the length, the capitals, the spaces and all the punctuation, and a reader may guess the rest. Look through `near_misses` before you share, and don't make a rule near if it reads a secret.

**Misses.** Where a near rule fails, start at its check, and go into every failing part of an `all_of`, `any_of` or `at`, and into the second part of a `when`. Every other failed check that this reaches is a miss, except `none_of` and `unique`. In an `ascending`, each failing pair is a miss, taken as a `compare` of the earlier with the later.

**Gaps.** A limit or a `compare` that misses, with two numbers or two dates as its sides, keeps the size of its gap. That's the left side minus the right, or the value minus the limit, in days for dates. Its size is its sign and its power of ten, so 0.09 stays at least 0.01 and below 0.1, and -250 stays at most -100 and above -1000. Zero stays zero. The exact gap isn't kept, but its size does show roughly where a value is, if the other side is a constant.

**Forms.** With any other miss, the texts at fault keep their forms. For a `compare`, those are the texts that its `field` and `days` terms name, at any depth. Otherwise it's the value being checked, so `refers_to` doesn't show its targets. An identifier that matches such a text has its form too. "Zoë 12-B" has the form `AaU 99-A`, with a mark for each code point:

| Mark | Stands for |
|-|-|
| `A`, `a`, `9` | A to Z, a to z, and 0 to 9 |
| `U` | anything beyond ASCII, which usually becomes an accented letter |
| any other ASCII character | itself, even a space or a control character |

**The list.** Each entry of `near_misses` has the `rule`'s name, a `path`, and what's `kept`:

| `kept` | `path` |
|-|-|
| `:form("9999")` | The text's. |
| `:gap(:positive(-2))` for 0.09, `:gap(:negative(2))` for -250, or `:gap(:zero)`. A size prints in words, as in "at least 0.01 and below 0.1". | The place being checked, or the later value of a pair. |

Entries come in the order of the verdicts, then of their parts, then from left to right, and the list is the same at any budget. Repeats stay, so a rule on each of n lines that finds m misses among all the lines has n × m entries.

Within its form or gap, a value is invented with no regard for the original. If that leaves only the original, as with "--", or the search gives up, it's unchanged and among the survivors. A form or a gap is never dropped to let a value change.

## What a substitute still shows
It shows the survivors, the record's shape (names, list sizes and JSON types), the decimal places of the numbers that rules read, which values are identifiers and which of those match, whether a text that's compared is a date (so which of two was the impossible one, even under a near rule), which of the values that rules read were timestamps, and whatever the verdicts rest on. That includes which parts failed: each part of an `all_of`, each place of an `at` and each pair of neighbors in an `ascending` passes or fails as it did, so a validator gives the same error.

It also shows which part of an `any_of` or a `none_of` was the first to pass, and whether a `when`'s condition held. So a condition such as "the country is GB" can give a value away, even though that value is replaced.

It doesn't show when a replaced timestamp was, beyond what the verdicts rest on, such as its order among others or its side of a limit. Another text can come out as a timestamp or a date by chance, as under a pattern of digits.

Near rules add the gaps and forms in `near_misses`, and nothing more.

Values are invented with no regard for the originals. Take two records that are alike in all that it shows, and so pass and fail for the same reasons and have the same `near_misses`. They get the same substitute from the same random numbers and budget, so knowing the seed tells a reader nothing more. The one exception is a value that the search gives up on, or has no budget for. That's kept and listed, and others may depend on it.

**Fields with few values will often be listed by chance,** as a bool is half the time. **Running again until none is listed gives them away,** since a reader then knows that each original is one of the values that are missing.

## Limits
**Some numbers and patterns are refused or misread.**
- A number that a rule reads or contains is refused if it has over 1,000 digits on one side of its point.
- A pattern is refused if it has lookaround or a backreference, if its groups are nested about 200 deep, or if its counts expand to over 100,000 steps.
- A POSIX class such as `[[:alpha:]]` isn't refused, and is read as plain characters.

**Some records are slow.** The budget doesn't cover reading and checking the record, and a step takes longer with longer numbers and larger patterns.
- A large count over a repeat is slow, whatever the budget. `(\S+\s*){1,500}` on 500 texts of 2 KB takes minutes.
- The default budget can take minutes if numbers with hundreds of digits are multiplied.
- A rule that ties each of n values to the sum of them all takes n² steps, and n numbers or dates that have to be on a list of m take n × m.

**Some values come up far more often than others,** so an original with such a value is often unchanged.
- A product with no lower limit, such as a weight times a price, mostly comes out as 0.00.
- A value can be unchanged in more than 1 run of 100 where the rules crowd many values together, as when thousands are in order or share a small total.

**The search may miss a solution that exists.** It then keeps and lists the originals. These kinds of record are known to do that:
- Texts in an order that also goes down in places may be kept if they need nearly every value that their list or their pattern has. Other texts in that order may be kept with them.
- Part of a list of dates may be kept if many are mistyped, it goes down in places, and both `ascending` and `date` are near.
- Dates may be kept if they have to be in order with a text that has a form or a narrow pattern, and are also tied by arithmetic on their `days`.
- Amounts may be kept if they're tied by a product that few of them fit, such as a fixed rate of 1.0837. Or they may come out as 0.00, and so leave a 0.00 unchanged.
- A very long sorted list whose values go in and out of a pattern can spend the default budget. About 20,000 such dates do, and so do about 200,000 timestamps.
- A running balance of thousands of rows can spend the budget, and so can a text that has to match a dozen patterns such as `.*word.*`. Easier values are then kept too.
