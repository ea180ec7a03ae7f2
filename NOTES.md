# Notes

## Rules that must always hold
1. An exception that applies always defeats the provision that it names, wherever either is in the
   file, and nothing is defeated unless a provision that applies ranks above it.
2. If two provisions apply and disagree, and neither is outranked, I get no answer. I'm told that
   it's a conflict, unless a provision that may yet apply ranks above one of them.
3. A provision has no effect before its first day or after its last, so provisions that are never in
   force together can't make a circle.
4. Every answer cites the provisions that prevailed, with all of their wording, and each of those gives
   that very answer.
5. The calculator never guesses: it doesn't assume a missing fact, or round unless a provision says to.
6. A comparison blames only amendments that changed my result, and those explain the whole change.
7. I can follow a comparison from the first day's law. Each change's old result follows from the
   amendments named above it, and its new result from those and the ones named for it.
8. A report from `check` is free of problems exactly when `eval` would answer each of its cases on
   every day of the period.
9. Each example in that report, saved without its indent, shows that very problem in `eval` on that
   day.
10. A last resort only fills a gap. It never changes an answer that a case had without it, and never
    hides a conflict, a missing fact or a failed formula.
11. A percentage written on its own is never added to money, or taken from it.

## Other rules that a user would notice

### Reading the files
- A file is refused if two versions of a label share a day or define different values, or if
  overrides form a circle on any one day. Only one mistake is reported, which needn't be the first in
  the file.
- Names are ASCII letters, digits and underscores. Names, labels and choices are case-sensitive.
- In a label, any run of spaces counts as one, even no-break spaces. Invisible characters are dropped,
  and it doesn't matter how an accent was typed. Letters and dashes that only look alike still differ.
- Quoted text can't hold a straight double quotation mark, and no line can hold a control character.
- Brackets can be nested about 200 deep.
- `otherwise` stands alone on its line, and can still be the name of a fact or a value. An amendment can
  add it to a label or take it away.
- A last resort's formula counts like any other toward a value's depending on itself, and toward the
  facts that trials have to give, whether or not it ever applies.
- Beside a percentage in a sum, `1.00` counts as 1, even in a formula for money. A product or a function
  doesn't count as a percentage or a name, so `rate * 2 + 1%` is refused.
- If an option on the command line is repeated, the last one counts.

### The result on a day
- A provision whose condition needs a missing fact, or a value with no answer, blocks the answer
  unless it's outranked. That's so even if it would give the same amount.
- If no other provision for its value applies, but one may, `explain` says that the last resort may
  apply too. `eval` and `compare` don't cite it then, as it isn't what blocks the answer.
- Either side can settle an `and` or an `or`, so `no and x` is no even if x is missing.
- A conflict over a value only blocks the answers that need that value. It's reported ahead of the
  value's missing facts and failed formulas, as far as rule 2 allows. Of several of those, the headline
  gives the one whose label comes first in the file, in any of its versions.
- `round` takes a half away from zero. `round_up` and `round_down` go toward plus and minus infinity.
- A number with no exact decimal is printed as a fraction, such as 100/3.
- Someone born on 29 February turns a year older on 1 March, in years without that day.
- A value is listed ahead of those that it uses on that day. If no amendment reverses which comes
  from which, the order is the same on every day.
- `explain` shows every value that the result uses in any version, but for one that's worked out from
  the result on that day. If gross comes from net in 2024, and net from gross in 2025, then explaining
  net in 2024 leaves out gross.

### What `compare` blames
- An amendment that only changes the citations isn't a change to the result.
- `compare` looks first among the amendments without which the day's result would be different. If they
  aren't enough, it adds the provisions that supply the result, then the others that are cited, and then
  the rest. If either of two would do equally well, it names one.
- In a mix of old and new law, a value that depends on itself has no answer, whatever the conditions
  come to. So amendments that only work together are blamed together.
- If such a mix has two last resorts for a value, they apply together, and conflict if they disagree. So
  where one label takes over from another with a new amount, the repeal is blamed too.

### The "no difference at first" lists
- A list comes straight after the change in whose new result it tells, even if another change follows
  that day.
- A change's old result is judged on the date that its list has. But if time moved the result on the
  very day of some amendments, their old result is judged on that day.
- If a paragraph was amended several times, `compare` takes them in order, and lists each that alters
  the result, apart from any run that cancels out.
- An amendment also gives way to several together that took effect before it and would do as well. A
  paragraph that was amended several times goes by the last amendment that would be listed for it, so
  enacting it afresh doesn't move it.
- It gives way to a paragraph that was repealed as it took effect, if undoing that day's repeals would
  alter neither the result nor the day on which time brought it. So an Order that renumbers a discount
  isn't listed. A paragraph that was repealed on any other day can't take its place.
- After a change through time, a version that had gone is passed over whatever amount it would have
  given, if the old result would have ended sooner or later under it. So is a lapse between two
  versions. Later days are only sampled, so a short spell among them can be missed.

### Trials and `check`
- A comma in quotation marks or in a comment is never taken to mark thousands.
- A range's end needn't be of the fact's kind, but each value that the range gives has to be. So for a
  whole number, `0 to 2.5` tries 0, 1 and 2, and `0 to 2 by 0.5` is refused.
- A value that's repeated counts once, where it first comes, even toward the limit on cases. A fact can
  only have one line, as in a case.
- A line for a fact that the result doesn't use is still refused if it has a mistake, but its values
  don't count toward the limit. A fact that's only used outside the period is varied all the same.
- `check` counts a case, on each day, under the place where the reason in `eval`'s first line began.
- If a formula both fails and uses a value with no answer, the problem began with whichever it meets
  first, working from the left. A side of an `and` or an `or` that doesn't matter is passed over.
- There's a heading for each pair that `eval` shows as disagreeing, even if a provision that may yet
  apply ranks above one of them. Headings go by label, whatever the versions. They're in order of first
  day, then of example, and then in `eval`'s order of their labels.
- Settling a value that nothing relied on doesn't count as prevailing, and never prevailing doesn't
  affect the exit code.
