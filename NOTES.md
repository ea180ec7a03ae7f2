# Notes

## Open questions about the spec
1. **Should the first of two amendments be listed even if it only gives the result by chance?** Say that
   while my fee is waived, a rate goes up to 120, a flat fee of 120 overrides it, and the rate is then
   doubled. Either of the first two would make up the difference, but my fee is the same without the
   first, and not without the second. Rule 6 outranks the order of dates, so we list the second.
2. **Is a version passed over if it differs in amount as well as in day?** Say that an Order gave a fee
   of 40 from age 60, and had gone before an Act's fee of 50 began at 65. That isn't quite the same
   change, but the Order never applied to me either, so we pass over it.

## Rules that must always hold
1. An exception that applies always defeats the provision that it names, wherever either is in the
   file, and nothing is defeated unless a provision that applies ranks above it.
2. If two provisions apply and disagree, and neither is outranked, I get no answer. I'm told that
   it's a conflict, unless a provision that may yet apply ranks above one of them.
3. A provision has no effect before its first day or after its last, so provisions that are never in
   force together can't make a circle.
4. Every answer cites the provisions that prevailed, and each of those gives that very answer.
5. The calculator never guesses: it doesn't assume a missing fact, or round unless a provision says to.
6. A comparison blames only amendments that changed my result, and those explain the whole change.
7. In a comparison, each change's new result follows from the first day's law and the amendments
   named for that change or before it.
8. A citation gives all of a provision's wording.
9. A report from `check` is free of problems exactly when `eval` would answer each of its cases on
   every day of the period.
10. Each example in that report, saved without its indent, shows that very problem in `eval` on that
    day.
11. A last resort never changes an answer that a case had without it.
12. Rules with no `otherwise` line give the same results and citations as they did before there was one.
13. A last resort only fills a gap, and never hides a conflict, a missing fact or a failed formula.
14. A percentage written on its own is never added to money, or taken from it.
15. In a comparison, each change's old result follows from the first day's law and the amendments
    named above it.

## Other rules that a user would notice
- If C overrides B and B overrides A, then C outranks A even if the case doesn't meet B. C doesn't
  inherit B's condition, so it has to repeat what it needs.
- But B passes on no rank while it isn't in force, so A and C then conflict if they disagree. A
  drafter who wants C to survive B's repeal names A too.
- A defeated exception still defeats what it names, so the general case doesn't come back.
- Only provisions that are left standing can conflict, so an exception can settle a disagreement.
- A provision whose condition needs a missing fact, or a value with no answer, blocks the answer
  unless it's outranked. That's so even if it would give the same amount.
- A last resort doesn't apply if another provision for its value does, even one that's in a conflict or
  whose formula fails. If none does but one may, `explain` says that the last resort may apply too.
  `eval` and `compare` don't cite it then, as it isn't what blocks the answer.
- `otherwise` belongs to a version, so an amendment can add it to a label or take it away. It stands
  alone on its line, and can still be the name of a fact or a value.
- A last resort's formula counts like any other toward a value's depending on itself, and toward the
  facts that trials have to give, whether or not it ever applies.
- Beside a percentage in a sum, `1.00` counts as 1, even in a formula for money. A product or a function
  doesn't count as a percentage or a name, so `rate * 2 + 1%` is refused.
- Either side can settle an `and` or an `or`, so `no and x` is no even if x is missing.
- A conflict over a value is reported ahead of its missing facts and failed formulas, unless a
  provision that may yet apply ranks above one side. Of several missing facts and failed formulas,
  the headline gives the one whose label comes first in the file, in any of its versions.
- A conflict over one value only blocks the answers that need that value.
- `round` takes a half away from zero. `round_up` and `round_down` go toward plus and minus infinity.
- A number with no exact decimal is printed as a fraction, such as 100/3.
- Someone born on 29 February turns a year older on 1 March, in years without that day.
- A file is refused if two versions of a label share a day or define different values, or if
  overrides form a circle on any one day. Only one mistake is reported, which needn't be the first in
  the file.
- A value is listed ahead of those that it uses on that day. If no amendment reverses which comes
  from which, the order is the same on every day.
- `explain` shows every value that the result uses in any version, but for one that's worked out from
  the result on that day. If gross comes from net in 2024, and net from gross in 2025, then explaining
  net in 2024 leaves out gross.
- Names are ASCII letters, digits and underscores. Names, labels and choices are case-sensitive.
- In a label, any run of spaces counts as one, even no-break spaces. Invisible characters are dropped,
  and it doesn't matter how an accent was typed. Letters and dashes that only look alike still differ.
- Quoted text can't hold a straight double quotation mark, and no line can hold a control character.
- Brackets can be nested about 200 deep.
- If an option is repeated, the last one counts.
- `compare` lists changes to the result, and not those that only change its citations. It needn't
  show what comes and goes between two amendments.
- `compare` blames a set of amendments that's enough, with none to spare. It looks first among those
  without which the day's result would be different. If they aren't enough, it adds the provisions
  that supply the result, then the others that are cited, and then the rest. If either of two would
  do equally well, it names one.
- In a "no difference at first" list, an amendment then gives way to one, or several together, that took
  effect before it and would do as well. A paragraph that was amended several times goes by the last
  amendment that would be listed for it, so enacting it afresh doesn't move it.
- It also gives way to a paragraph that was repealed as it took effect, if undoing that day's repeals
  would alter neither the result nor the day on which time brought it. So an Order that renumbers a
  discount isn't listed. A paragraph that was repealed on any other day can't take its place.
- Where `compare` tries a mix of old and new law, a value that depends on itself in that mix has no
  answer, whatever the conditions come to. So amendments that only work together are blamed together.
- If such a mix has two last resorts for a value, they apply together, and conflict if they disagree. So
  where one label takes over from another with a new amount, the repeal is blamed too.
- `compare` lists an amendment apart if it made no difference on its own day but does by the day of
  a later change, or by the last day, such as a new age limit that the applicant has since reached.
  It comes straight after the change in whose new result it tells, even if another follows that day, or
  straight before one in whose old result it does. If its paragraph was amended several times, `compare`
  takes them in order, and lists each that alters that result, apart from any run that cancels out.
- A change's old result is judged on the day before, or on the first date of a "Between". But if time
  moved the result on the very day of some amendments, their old result is judged on that day.
- After a change through time, a version that had gone is passed over if, had it stayed in force, the old
  result would have ended sooner or later than it did, whatever amount it would have given. So is a lapse
  between two versions. Later days are only sampled, so a short spell among them can be missed.
- Trials are refused if a comma has a digit straight before it and exactly three straight after, unless
  it's in quotation marks or a comment. So `16,000` and `100,200` are refused, but `100, 200` and
  `5,10,15` are lists.
- A range's end needn't be of the fact's kind, but each value that the range gives has to be. So for a
  whole number, `0 to 2.5` tries 0, 1 and 2, and `0 to 2 by 0.5` is refused.
- In trials, a value that's repeated counts once, where it first comes, even toward the limit on cases.
  A fact can only have one line, as in a case.
- A line for a fact that the result doesn't use is still refused if it has a mistake, but its values
  don't count toward the limit. A fact that's only used outside the period is varied all the same.
- `check` counts a case, on each day, under the place where the reason in `eval`'s first line began.
  So a second problem that blocks the same case on the same day only shows once the first is mended.
- If a formula both fails and uses a value with no answer, the problem began with whichever it meets
  first, working from the left. A side of an `and` or an `or` that doesn't matter is passed over.
- `check` has a heading for each pair that `eval` shows as disagreeing, even if a provision that may yet
  apply ranks above one of them. Headings go by label, whatever the versions.
- `check` orders its headings by first day, then by example, then by `eval`'s order of their labels.
- A version has only prevailed if `eval` cites it for a result that has an answer. Settling a value that
  nothing relied on doesn't count, and never prevailing doesn't affect the exit code.
