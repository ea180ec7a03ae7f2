# proviso

Proviso turns fee regulations into a calculator that policy staff can check paragraph by paragraph. You
write each provision with its wording, its dates and the provisions that it's an exception to. Proviso
then works out an applicant's fee on any day, and cites the provisions that prevailed.

## A first example

These rules are in examples/library.rules. They set a fee, and make one exception to it.

```
# A case gives the facts, and provisions define the values.
fact age: whole number
value fee: money

provision reg 3
  says "The fee for a library card is £12."
  from 2024-04-01 by "Fees Regulations 2024"
  then fee = 12

provision reg 4(1)
  says "But a child pays £6."
  from 2024-04-01 by "Fees Regulations 2024"
  through 2026-03-31 by "Amendment Regulations 2026"
  overrides reg 3
  when age < 18
  then fee = 6
```

A case has a line for each fact that's known about an applicant. This one is examples/child.case.

```
age = 17
```

Build the program, and ask it for the fee on a day:

    stet release -o out/proviso
    export PATH="$PWD/out:$PATH"
    proviso eval examples/library.rules examples/child.case --on 2025-06-01

It prints the answer, and says why:

```
fee on 2025-06-01: 6.00

fee: 6.00
  reg 4(1) prevails
    "But a child pays £6."
    in force from 2024-04-01 (Fees Regulations 2024) through 2026-03-31 (Amendment Regulations 2026)
  reg 3 applies, but is overridden by reg 4(1)
```

Ask again with `--on 2026-04-01`, and the fee is 12.00, because the exception has ended.

## The commands

- `eval` prints the result on a day, and cites the provisions behind it and behind each value that it
  uses.
- `explain` goes through every paragraph, with its wording beside its logic, and says how it fared.
- `compare` lists the changes to the result between two days, and the cause of each.
- `check` tries many cases, and finds those that get no answer.

The examples below use examples/permits.rules, a longer set of rules for a mooring permit. Ben's case
shows a conflict in them:

    proviso explain examples/permits.rules examples/ben.case --on 2026-10-01

The result is the one value that no other uses in any version, or the one that you name with
`--value NAME`, as you must if there are several or none. The exit code is 0 for an answer (on both
dates for `compare`, and for every case on every day for `check`), 1 for no answer, 2 for a mistake in
a file or the command line, and 3 if the output couldn't be written.

## Writing rules

A rules file declares each `fact` and `value` with its kind, and has its provisions in any order. A
provision is made of these lines:

| Line | Meaning |
|-|-|
| `provision LABEL` | How it's cited. A label is any text without a comma. |
| `says "…"` | Its wording, for people to check the rest against. |
| `from DATE`, `through DATE` | Its first and last days. `by "…"` names the instrument that set the date. |
| `overrides LABEL, …` | The provisions that it's an exception to, which define the same value. |
| `when FORMULA` | Its whole condition. It inherits nothing from what it overrides. |
| `otherwise` | It's the last resort for its value. It can't have `when` or `overrides` too. |
| `then VALUE = FORMULA` | What it defines. |

Only `from` and `then` are required. To continue a line, indent the next one further. A comment is a
line that begins with `#`, unless it continues an open `says` quotation, where it's wording.

**To amend a provision,** give it a `through` date, and write the new version under the same label.
Exceptions that name the label carry over to the new version. To repeal one, just give it the date.

An amendment may reverse which value is worked out from which. But if the provisions in force on any
one day make a value depend on itself, whatever their conditions come to, the whole file is refused,
and the message gives the earliest such day.

**Kinds** are `number`, `whole number` (0 or more), `money` (0 or more, in whole pennies), `date`,
`yes or no` and `one of "post", "online"`.

**Formulas** use facts, values, `120`, `7.50`, `50%`, `2026-04-01`, `today` (the chosen day), `yes`,
`no` and `"post"`, with:
- `+ - * /`, which are exact, and `is`, `is not`, `<`, `<=`, `>` and `>=`
- `not`, `and` and `or`, with brackets wherever `and` meets `or`
- `min(a, b)` and `max(a, b)`, of numbers or dates
- `round(x, step)`, `round_up(x, step)` and `round_down(x, step)`, such as `round(x, 0.01)`
- `days_between(earlier, later)`, and `years_between(earlier, later)` in completed years

**A percentage is just a number,** so `standard - 25%` would take off 25p. Write `standard * (1 - 25%)`
or `standard - standard * 25%`. A file is refused if a percentage stands alone as a term of a sum (any
run of `+` and `-`, whatever its brackets or signs), unless every other term is a percentage, 1, or the
name of a fact or value of kind `number`. So `120 + 20%` is refused, and `rate + 2%` isn't.

**Which provision prevails.** A provision applies if it's in force and its condition holds. It then
defeats those that it names, those that they name, and so on down through provisions in force. If
all the applicable provisions that are left agree, that's the answer. There's no answer if they
conflict, if there are none, if a fact that matters is missing, or if the result isn't of the
declared kind, as with a third of a penny.

So if C overrides B and B overrides A, then C outranks A even if the case doesn't meet B. A defeated
exception still defeats what it names, so the general case doesn't come back. But B passes on no rank
while it isn't in force, and A and C then conflict if they disagree. If C is to survive B's repeal, have
it name A too. NOTES.md has the finer points.

**To end a schedule with "in any other case",** give that provision the line `otherwise`:

```
provision reg 1(c)
  says "In any other case, the fee is £50."
  from 2024-01-01
  otherwise
  then fee = 50
```

That version is then the last resort for its value, wherever it is in the file. While it's in force, it
applies if no other provision for that value does, and is cited as usual. The others needn't name it in
`overrides`, though they may. It's amended and repealed like any other provision, but a file is refused
if two last resorts for one value share a day.

A last resort only fills a gap. There's still no answer if the other provisions conflict, if one needs a
fact that's missing, or if one applies and its formula fails.

## Comparing two days

`compare` gives the result on each of two days, and then each change between them:

    proviso compare examples/permits.rules examples/ana.case --from 2025-06-01 --to 2027-01-01

```
fee on 2025-06-01: 60.00
  citing reg 2, reg 5(1), reg 4(1), reg 1, reg 3(1)
fee on 2027-01-01: 135.00
  citing reg 2, reg 5(1), reg 3(2), reg 1, reg 3(1)

On 2026-04-01: 60.00 -> 67.00
  reg 3(1) was replaced on 2026-04-01 (Amendment Regulations 2026, reg 2)
    was: "The standard charge is £120."
      then standard_charge = 120
    now: "The standard charge is £135."
      then standard_charge = 135

On 2026-08-15: 67.00 -> 135.00
  through the passing of time
```

A change is put down to amendments, or else to the passing of time, as when Ana turns 25. If time moves
the result more than once while the law stands still, the moves may share one line, such as
`Between 2025-01-01 and 2030-01-01: 23 -> 28`. That gives the results at the two ends, and leaves out
those on the way. Each end is a day with an amendment, or one of the two days that you gave.

If time and amendments both change the result on one day, those are two changes, with time first. The
first then reads "through the passing of time, before the amendments of DATE", and ends with what the
old law would have given that day. After "On", that amount was never payable. After "Between" it can
have been, since time may have brought it some days or months before.

**Amendments that "made no difference at first"** have lists of their own. If an amendment only made a
difference later, such as a new age limit that the applicant then reached, it's listed straight after
the change in which it told, or at the end if it only tells by the last day.

If the amendments named so far don't give a change's old result, as when a higher age limit put a
discount off, the missing ones are listed just before that change. That list is dated the day before the
change, or for a change that's spread "Between" two dates, the first of them.

In these "no difference at first" lists:
- A listed version may since have been replaced. But the list that follows a change through time passes
  over any version that had gone by then and would have brought that change on another day. A later
  amendment that alters neither the day nor the amount isn't named.
- Where either of two amendments would make up the difference, the one that took effect first is named.
  That's only a convention, and doesn't mean that the other is idle. But the later is named if the real
  result depends on it and not on the earlier, unless the earlier was repealed as the later took effect.

## Checking rules

`check` tries every combination of some facts on every day of a period, both ends included. Its trials
are written like a case, but a fact may list several values. The trials for the mooring permit have
one line:

    born = 1970-05-05, 2001-11-15, 2003-02-10

Over 2026, they show that the drafter forgot young veterans:

    proviso check examples/permits.rules examples/permits.trials --from 2026-01-01 --to 2026-12-31

```
fee from 2026-01-01 through 2026-12-31
  cases tried: 48
  with no answer on some day: 8

Conflict over permit_charge: reg 4(1), reg 4A
  cases: 4, first on 2026-10-01, last on 2026-12-31
  fee on 2026-10-01: no answer, because provisions conflict over permit_charge
    born = 2001-11-15
    route = "online"
    commercial = no
    lifeboat = no
    veteran = yes

Conflict over permit_charge: reg 4(2), reg 4A
  cases: 4, first on 2026-10-01, last on 2026-12-31
  fee on 2026-10-01: no answer, because provisions conflict over permit_charge
    born = 2001-11-15
    route = "online"
    commercial = yes
    lifeboat = no
    veteran = yes
```

These are the rules for trials:
- An item of numbers or dates may be a range, such as `0 to 120`, `9.5 to 30 by 0.5` or
  `2001-01-01 to 2001-12-31 by 7`. The step is 1 unless given, and in whole days for dates. A range
  stops at the last value that isn't past its end.
- A range with a percentage at either end needs a `by`, as in `10% to 90% by 5%`. Any range is refused
  if its ends differ by less than one step, as in `0.1 to 0.9`, but `5 to 5` is one value.
- Commas part the values, so write 16000. A comma between a digit and exactly three more is refused,
  as in `16,000` or `100,200`. If you meant two values, write `100, 200`.
- A `yes or no` that's left out takes `no` then `yes`, and a `one of` takes each of its choices. Any
  other fact that the result uses, through any value and in any version, has to be given.
- Facts that the result doesn't use aren't varied or printed. There can be up to 1,000,000 cases.

Each heading is a place where a problem began: `Conflict over VALUE: LABEL, LABEL`, `Gap in VALUE` where
no provision applies, or `Failure in LABEL` where a provision's own condition or formula fails or gives
the wrong kind. Save an example's facts without their indent, and `eval` or `explain` shows the problem
on that day.

A last block, `Never prevailed`, lists any versions that are in force during the period and could bear
on the result, but that `eval` never showed as prevailing in an answer.

## What's proved, and what's tested

In short, it's proved that an exception defeats what it names, that a conflict gives no answer, and that
a provision has no effect outside its dates. Reading the files and wording the reports are only tested.
`stet prove --thorough` checks the proofs, and `stet test --thorough --scripts` runs the tests.

The proofs start from the provisions and facts as they've been read from the files, and cover every
run that finishes. None says that a run can't crash, or that a sound file is accepted.

**Proved of the rules, once they've been read**
- Grouping the provisions by value and label loses or alters none. A label in `overrides` leads to the
  provisions with that label, and no two versions of a label share a day.

**Proved of the result on a day,** and of each value that's worked out for it
- A provision applies exactly when the day is within its dates and its condition comes out as yes.
  A last resort's condition is that every other provision for its value is known not to apply.
- Outside its dates a provision can't prevail, conflict or override.
- An exception that applies defeats each label that it names, wherever either is in the file. A
  provision is outranked exactly when a chain of overrides, all in force, leads to it from one that
  applies. One that applies or may apply, and isn't outranked, is "left standing".
- There's an answer exactly when some provision is left standing, and all that are left apply and
  give that answer.
- If two that are left standing disagree, there's no answer. The reason is given as a conflict if all
  that are left give values, or if nothing that may yet apply ranks above either of the two.
- No answer contradicts an applicable provision that nothing in force names.
- A last resort in force is left standing exactly when its condition is met. So it never takes the
  place of a provision that applies or may apply.
- A last resort never changes an answer that a case had without it, even through a value that the result
  uses. The proof leaves out rules where an amendment reverses which of those values is worked out from
  which. Those are only tested.
- Each fact and each answer is of its declared kind, so money is 0 or more, in whole pennies. That's
  because each is checked on every run: a formula that breaks its kind gives no answer.
- A missing fact is never assumed. A fact is only known if a line of the case gives it, and an answer
  that's given without some facts is the same whatever they turn out to be.
- `eval` and `explain` open with the result for the value that was asked for. That its digits are
  printed correctly is only tested.

Those take a formula's meaning from the code that works it out. The routines that add, subtract,
multiply, divide and put numbers in order are proved exact, with a check on every call that
cancelling a fraction left no remainder. That each operator does the right thing is only tested.

**Proved of `compare`**
- The changes join up, from the first day's result to the last day's, and each ends with a different
  result than it began with.
- The amendments blamed for a change are real differences from the law on an earlier day of the
  period. Made to that law, they give the new result, and don't if any one is left out.
- A change that's put down to time happens with the law held as it stood on one day of the period.
- If the amendments named so far don't give a change's new result, or the last day's, the next entry
  finds amended paragraphs that make up the difference, with none to spare.
- If they don't give a change's old result, the entry just before it does the same.

Those don't say that every amendment that mattered is named. These parts of `compare` are only tested:
- That every day with an amendment is tried, so that no change on such a day is missed, and the earlier
  law is the day before's.
- Choosing between sets of amendments that would each do, and narrowing a change to one day.
- Which amendments are printed as making "no difference at first", and that they give the result. That
  includes passing over a version that had gone, and naming the first of two that would each do.

**Proved of `check`**
- If it counts no case as unanswered, then `eval`'s calculation answers each case on every day of the
  period, including the days that `check` had no need to run.
- Otherwise it has a problem to list, and it lists none if the count is 0. That a conflict has a pair
  to name is checked on every run.
- Each example is one of the cases on a day of the period, and `eval`'s calculation gives that very
  reason for it.

Those start from the cases as they've been made. It's only tested that they're all the combinations in
the trials, and that an example's facts are printed so as to read back. So are tracing a reason to its
heading, the counts, dates and order of the headings, and `Never prevailed`.

**Only tested**
- Reading the files, refusing circles and last resorts that share a day, checking formulas, and
  choosing the default result.
- Refusing a percentage in a sum, and a range that lacks a step or is shorter than one.
- Rounding, date arithmetic, and that equal numbers count as equal however they were reached.
- That values are worked out and listed in the right order, and which of them depend on themselves in
  a mix of old and new law.
- The wording of the reports, which provisions they print, and the exit codes.

Answers, the printed citations, `explain`, `compare` and `check` are also compared with a plain model,
on shuffled random regulations with missing facts, `today`, last resorts, and values that use each other
in an order that amendments may reverse. Each example that `check` prints for those is run through
`eval`.

## Limits

### In a rules file
These are accepted with no warning, though they may not mean what they seem to.
- A comment needs a line of its own. `provision G  # uprated` has the label `G # uprated`, so exceptions
  to G don't carry over to it, and can conflict with it.
- Only `says` keeps a wrapped line that begins with `#`. If `by "Fees Order #12 of 2024"` is wrapped
  before `#12` and before `2024`, it's cited as "Fees Order 2024".
- A comma never marks thousands, so `max(1,500)` compares 1 with 500.
- `1/2%` is 1 divided by 2%, which is 50. For half a percent, write `0.5%`.
- A percentage that's held in a fact or a value isn't caught: if `discount` is 25%, `standard - discount`
  still takes off 25p. Nor is one inside a product or a function, as in `standard - min(rate, 25%)`, or
  one that's taken from a charge that was declared as a `number`.
- `years_between` is negative if its dates are out of order. It's -1 even if they're one day apart.

### In a comparison
- `compare` may not show what comes and goes between two amendments. If a summer waiver has its dates in
  `when`, a comparison of January with December can miss it. So give a seasonal waiver its dates with
  `from` and `through`, in a version for each season.
- An amendment whose effect came and went between two listed changes can be left out.
- It can name just a waiver that has since lapsed. If two begin on one day and one of them ends early,
  the timeline may only name that one, and not its end, though the last day's fee cites the other.
- "No amendment changed the result" is also printed when there's no result. If the case lacks a fact on
  both days, you'll see it even where the fee rose for everyone.
- A scheme that closes the day before the applicant qualifies gets three entries: the fee falls through
  time, the scheme is listed as making a difference, and its end puts the fee back. The fee that was
  payable never changed.
- An amendment can be listed as making "no difference at first" though it took effect on the very day
  of the change. That can happen when another of that day's amendments is enough to explain the change,
  but only along with an earlier one that hasn't been named.
- The amount after "Without them" comes from the first day's law with just the amendments named above
  it, so it needn't be what you'd get by undoing the ones listed below it.
- So "Without them" can show a conflict that never was. If a last resort or an ordinary discount is
  renumbered, and its amount later changes, the end of the old paragraph is listed with "Without them:
  no answer, because provisions conflict over fee".

### In a check
- A clean report only covers the cases and days that were tried. If one band ends below 10 and the next
  begins above it, you'll only see the gap if you try 10. So try each threshold, and a value on either
  side of it.
- `check` doesn't report a gap that a last resort fills, so try `eval` on each threshold to see that no
  case falls to it by mistake.
- Trouble that doesn't block the result isn't reported, and one problem can hide another, so check again
  after each mend.

### Speed
`eval` takes under a second on 50,000 provisions. It takes several if a fact has 20,000 choices, or if
a ranking that an amendment reversed runs through 20,000 dates. Numbers have no size limit, so a value
that's squared thirty times over won't finish.

`compare` runs the case again for each day that has an amendment, and for each amendment that could
have caused a change. So it takes about ten seconds on 5,000 provisions that each have a different
date, and five if they begin together and all apply. Tracing a discount back through 500 renumberings
takes about six.

`check` runs each case once between one amendment and the next, so a million cases take about five
seconds on a few provisions with three amendments, however long the period. But while a provision that
the result could use mentions `today`, it runs each case on every day. The mooring permit's age does,
so a year of it takes about 15 seconds for 10,000 cases.

`check` is also slowed by provisions that the result doesn't use. A million cases for one fee take about
20 seconds over ten yearly versions, but nine minutes if the file has 300 such fees. So keep unrelated
fees in separate files.
