# Reviews

## 2027-01-07, of commit 1298f22

Two bugs, both in how `compare` explains a change. I found no wrong fee or citation from `eval` or
`explain`, no wrong report from `check`, and no crash.

### Bug 1: `compare` leaves out the Act that put my discount off for a year

```
fact born: date
value fee: money
provision reg 1
  from 2024-01-01
  then fee = 100
provision reg 2
  from 2024-01-01
  through 2025-02-28
  overrides reg 1
  when years_between(born, today) >= 65
  then fee = 50
provision reg 2
  from 2025-03-01 by "Pension Age Act"
  overrides reg 1
  when years_between(born, today) >= 66
  then fee = 50
```

The case is `born = 1960-09-01`. Run `compare` with `--from 2025-01-01 --to 2026-12-31`.

**Right:** it names the Pension Age Act. Without the Act my fee halves on 2025-09-01, and with it on
2026-09-01, so `eval` gives 100.00 in place of 50.00 for a whole year of the period. README.md says that
an amendment that "only made a difference later, such as a new age limit that the applicant then
reached" is listed.

**Seen:** the Act isn't mentioned, and the whole timeline is:

    On 2026-09-01: 100.00 -> 50.00
      through the passing of time

It is named with `--to 2026-08-31`, and so is an Act that lowers the age from 67 to 66. Rule 7 in
NOTES.md holds here, since it only covers a change's new result. Nor is this the seasonal limit as
README.md shows it: no fee comes and goes, and the one change is listed, on a day that the Act set.

### Bug 2: `compare` says that an amendment of that very day "made no difference at first"

```
value fee: money
provision A
  from 2024-01-01
  through 2025-12-31
  then fee = 100
provision B
  from 2026-01-01
  then fee = 60
provision L
  from 2024-01-01
  through 2024-12-31
  otherwise
  then fee = 50
provision L
  from 2025-01-01
  otherwise
  then fee = 60
```

The case is empty. Run `compare` with `--from 2024-01-01 --to 2027-01-01`.

**Right:** B is blamed along with A's repeal, as it is if it gives 40. It takes over from A on
2026-01-01, and supplies the fee from that day. NOTES.md only lists an amendment apart "if it made no
difference on its own day but does by the day of a later change, or by the last day".

**Seen,** less the `was` and `now` lines:

    On 2026-01-01: 100.00 -> 60.00
      A ceased to have effect after 2025-12-31

    These amendments made no difference at first, but do by 2026-01-01.
    Without them: 50.00
      B came into force on 2026-01-01

It's the same if L has no `otherwise`, and A and B override it.

### For the owner to decide

I saw each of these. They look deliberate, but could mislead someone.

1. **"Without them" isn't always the fee without them.** While my fee is waived, the standard rises from
   100 to 120, and then a concession of 50 begins. When the waiver ends, `compare` lists the concession
   with "Without them: 100.00". Delete it from the file, and `eval` gives 120.00. The figure also leaves
   out amendments that are never named, which neither README.md nor NOTES.md says.
2. **Renumbering a last resort shows a conflict that never was.** Move "otherwise, 50" from 1(b) to 1(c),
   and raise it to 60 a year later. After the rise, `compare` also lists 1(b)'s amendment, with "Without
   them: no answer, because provisions conflict over fee".
3. **A last resort hides a slip between bands.** With bands for under 10 and over 10, exactly 10 pays the
   last resort's fee, and `check` is clean even if it tries 10.
4. **`compare` can name just the waiver that has lapsed.** W1 and W2 begin on one day, and W2 ends three
   months later. Two years on, the fee cites W1, but the timeline only names W2, and not its end.
5. **A summer waiver with its dates in `when`** gives "No amendment changed the result" for January to
   December. README.md warns of it, but the output doesn't.
6. **"Before the amendments of DATE" can follow an amount that was payable,** though README.md says that
   it never was. A fee that rises with age shows "Between 2024-01-01 and 2027-01-01: 63.00 -> 66.00" with
   those words, and 66.00 had been due for four months. README.md doesn't describe "Between".
7. **A wrapped instrument loses a line that begins with `#`.** `by "Fees Order #12 of 2024"`, wrapped
   before `#12` and before `2024`, is cited as "Fees Order 2024", with no warning. Only `says` keeps it.
8. **A remark after a label becomes part of it.** `provision G  # uprated` is accepted as a new label, so
   exceptions to G don't carry over to it, and conflict with it.

### What I tried

- 30,000 shuffled random regulations against a model of my own, with last resorts, repeals, `today`,
  missing facts and reversed values. Results, the provisions that prevail and rule 7 all agreed. For
  1,200 of them, so did `check`'s count of unanswered cases, its examples and `Never prevailed`.
- 50,000 random formulas against exact fractions, with rounding ties, 400-bit numbers and leap days.
- 12,000 damaged or cut-short copies of the sample, for crashes.
- CR LF, a byte order mark, keywords inside wording, the same rules twice, a piped case, a full disk,
  the first and last dates, commas and ranges in trials, and each side of the limit on cases.
- Size. The slowest run took 11 seconds: `compare` over ten yearly rises in 2,000 bands that one
  exemption names. Without the exemption it took 0.2.

## 2027-01-08, of commit ba75dfc

Three more bugs: `compare` blames the wrong amendment in two ways, and `check` is slowed by provisions
that it has no use for. I found no wrong fee and no crash. The code is as it was for the review above,
so bugs 1 and 2 are still open, and the numbers here carry on from there.

### Bug 3: `compare` credits my discount to an Order that ended five years before

```
fact born: date
value fee: money
provision reg 1
  from 2018-01-01
  otherwise
  then fee = 100
provision reg 2
  from 2018-01-01
  through 2019-12-31
  when years_between(born, today) >= 70
  then fee = 50
provision reg 2
  from 2020-01-01 by "Emergency Order"
  through 2020-12-31
  when years_between(born, today) >= 60
  then fee = 50
provision reg 2
  from 2021-01-01 by "Concessions Act"
  when years_between(born, today) >= 65
  then fee = 50
```

The case is `born = 1961-09-01`. Run `compare` with `--from 2019-01-01 --to 2026-12-31`.

**Right:** it names the Concessions Act, which halves my fee on my 65th birthday, and not the Emergency
Order. I was 59 when the Order ended, and if it had never been made, `eval` would give the same fee on
every day of the period. Rule 6 in NOTES.md says that a comparison "blames only amendments that changed
my result", and SPEC.md that a provision has no effect outside its dates.

**Seen,** less the `was` and `then` lines. Neither the Act nor the Order's end is mentioned, so it reads
as if I'd been owed the discount since I was 60.

    On 2026-09-01: 100.00 -> 50.00
      through the passing of time

    These amendments made no difference at first, but do by 2026-09-01.
    Without them: 100.00
      reg 2 was replaced on 2020-01-01 (Emergency Order)
        now:
          when years_between(born, today) >= 60

This follows NOTES.md's line on a paragraph that "was amended several times", so that line and rule 6
disagree. Leaving out the Act is like bug 1, but blaming the Order is new.

### Bug 4: `compare` blames a tidying Order that changed nobody's fee

An Act folds the handling charge into the standard one. A later Order drops the spent charge from the
formula, and then the standard charge goes up.

```
value fee: money
value standard: money
value handling: money
provision reg 1
  from 2023-01-01
  through 2024-12-31
  then fee = standard + handling
provision reg 1
  from 2025-01-01 by "Tidying Order"
  then fee = standard
provision reg 2
  from 2023-01-01
  through 2023-12-31
  then standard = 110
provision reg 2
  from 2024-01-01 by "Single Charge Act"
  through 2025-12-31
  then standard = 120
provision reg 2
  from 2026-01-01 by "Uprating Order"
  then standard = 125
provision reg 3
  from 2023-01-01
  through 2023-12-31
  then handling = 10
provision reg 3
  from 2024-01-01 by "Single Charge Act"
  then handling = 0
```

The case is empty. Run `compare` with `--from 2023-06-01 --to 2026-06-01`.

**Right:** by rule 6, the Tidying Order isn't named. Handling had been 0 for a year, so without that
Order `eval` gives the same fee on every day of the period. If anything is to account for the 10, it's
the Single Charge Act, which `compare` does name once the Tidying Order is out of the file.

**Seen,** less the `was` and `now` lines. The Act isn't mentioned.

    On 2026-01-01: 120.00 -> 125.00
      reg 2 was replaced on 2026-01-01 (Uprating Order)

    These amendments made no difference at first, but do by 2026-01-01.
    Without them: 135.00
      reg 1 was replaced on 2025-01-01 (Tidying Order)

Point 1 above is about the amount. Here the amendment is wrong too.

### Bug 5: `check` takes nine minutes over one fee, because of the other fees in the file

These rules have 300 unrelated fees, each with five bands that are set afresh in each of ten years:

```
awk -v fees=300 'BEGIN {
  print "fact income: money"
  for (n = 1; n <= fees; n++) {
    print "value fee" n ": money"
    for (b = 0; b < 5; b++) for (y = 2016; y < 2026; y++) {
      printf "provision %d(%d)\n from %d-01-01\n through %d-12-31\n", n, b, y, y
      printf " when income >= %d and income < %d\n", b * 20000, (b + 1) * 20000
      printf " then fee%d = %d\n", n, b + y - 2000
    }
  }
}'
```

The trials are `income = 0 to 99999.9 by 0.1`. Run `check` with
`--value fee1 --from 2016-01-01 --to 2025-12-31`.

**Right:** about 20 seconds, as with `fees=1`. The report is the same, since fee1 uses none of the others.

**Seen:** 9 minutes 12 seconds, in a release build. With `income = 0 to 99999` it's 54 seconds in place of
2. A smaller file suffers less: with `fees=50` those trials take 5 seconds.

### For the owner to decide

I saw each of these. They look deliberate, but could mislead someone.

9. **"Less 25%" takes off 25p.** With a standard charge of 120, `standard - 25%` gives 119.75, and
   `standard + 20%` gives 120.20, with no warning. Beside "reduced by 25%", that looks right to whoever
   checks it. Likewise `standard * 1/2%`, meant as half a percent, gives 6000.
10. **A range of percentages tries one value.** `share = 10% to 90%` steps by 1, which is 100%. So `check`
    is clean on rules that have a gap from 50% up, and only "cases tried: 1" gives it away. That's the
    harm that `16,000` is refused for.
11. **"No amendment changed the result" is also printed when there's no result.** If the case lacks a
    fact on both days, it follows the two "no answer" lines, even where the fee rose by 100 for everyone.
12. **A scheme that closes the day before I qualify gets three entries.** `compare` shows 100.00 -> 50.00,
    says that the scheme's coming into force makes a difference, and then shows 50.00 -> 100.00. My fee
    was 100.00 throughout.
13. **`years_between` is -1 if its dates are one day out of order,** though no year is complete either
    way. Neither README.md nor NOTES.md says what dates in that order give.

### What I tried

- 45,000 random fees made of two charges, with amendments that share a day or cancel out, through
  `compare`. I undid the amendments that it named in a model of my own, to try rule 6, and read the
  smallest of the doubtful ones. In 25,000 I also looked for an amendment named twice, a re-enactment
  named though it changed no word, and an empty list, and found none. Shuffling 6,250 of those files
  changed no amendment named.
- Twenty invisible and control characters in wording and labels, Windows-1252 and UTF-16 files, tabs and
  no-break spaces as indents, and wrapped labels and wording.
- Files reached through links, a loop of links, folders, swapped arguments, and odd dates as options.
- Percentages, fractions and sums that look like dates, in formulas and in trials.
- `check` with `--value` in a file of many fees, and on 100 bands that all overlap, which took 7 seconds
  for 100,000 cases.
