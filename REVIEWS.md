# Reviews

## 2027-01-07, of commit 1298f22

Two bugs, both in how `compare` explains a change. I found no wrong fee or citation from `eval` or
`explain`, no wrong report from `check`, and no crash.

### Bug 1: `compare` leaves out the Act that put my discount off for a year

```
fact born: date
value fee: money
provision reg 1
  from 2024-01-01
  then fee = 100
provision reg 2
  from 2024-01-01
  through 2025-02-28
  overrides reg 1
  when years_between(born, today) >= 65
  then fee = 50
provision reg 2
  from 2025-03-01 by "Pension Age Act"
  overrides reg 1
  when years_between(born, today) >= 66
  then fee = 50
```

The case is `born = 1960-09-01`. Run `compare` with `--from 2025-01-01 --to 2026-12-31`.

**Right:** it names the Pension Age Act. Without the Act my fee halves on 2025-09-01, and with it on
2026-09-01, so `eval` gives 100.00 in place of 50.00 for a whole year of the period. README.md says that
an amendment that "only made a difference later, such as a new age limit that the applicant then
reached" is listed.

**Seen:** the Act isn't mentioned, and the whole timeline is:

    On 2026-09-01: 100.00 -> 50.00
      through the passing of time

It is named with `--to 2026-08-31`, and so is an Act that lowers the age from 67 to 66. Rule 7 in
NOTES.md holds here, since it only covers a change's new result. Nor is this the seasonal limit as
README.md shows it: no fee comes and goes, and the one change is listed, on a day that the Act set.

### Bug 2: `compare` says that an amendment of that very day "made no difference at first"

```
value fee: money
provision A
  from 2024-01-01
  through 2025-12-31
  then fee = 100
provision B
  from 2026-01-01
  then fee = 60
provision L
  from 2024-01-01
  through 2024-12-31
  otherwise
  then fee = 50
provision L
  from 2025-01-01
  otherwise
  then fee = 60
```

The case is empty. Run `compare` with `--from 2024-01-01 --to 2027-01-01`.

**Right:** B is blamed along with A's repeal, as it is if it gives 40. It takes over from A on
2026-01-01, and supplies the fee from that day. NOTES.md only lists an amendment apart "if it made no
difference on its own day but does by the day of a later change, or by the last day".

**Seen,** less the `was` and `now` lines:

    On 2026-01-01: 100.00 -> 60.00
      A ceased to have effect after 2025-12-31

    These amendments made no difference at first, but do by 2026-01-01.
    Without them: 50.00
      B came into force on 2026-01-01

It's the same if L has no `otherwise`, and A and B override it.

### For the owner to decide

I saw each of these. They look deliberate, but could mislead someone.

1. **"Without them" isn't always the fee without them.** While my fee is waived, the standard rises from
   100 to 120, and then a concession of 50 begins. When the waiver ends, `compare` lists the concession
   with "Without them: 100.00". Delete it from the file, and `eval` gives 120.00. The figure also leaves
   out amendments that are never named, which neither README.md nor NOTES.md says.
2. **Renumbering a last resort shows a conflict that never was.** Move "otherwise, 50" from 1(b) to 1(c),
   and raise it to 60 a year later. After the rise, `compare` also lists 1(b)'s amendment, with "Without
   them: no answer, because provisions conflict over fee".
3. **A last resort hides a slip between bands.** With bands for under 10 and over 10, exactly 10 pays the
   last resort's fee, and `check` is clean even if it tries 10.
4. **`compare` can name just the waiver that has lapsed.** W1 and W2 begin on one day, and W2 ends three
   months later. Two years on, the fee cites W1, but the timeline only names W2, and not its end.
5. **A summer waiver with its dates in `when`** gives "No amendment changed the result" for January to
   December. README.md warns of it, but the output doesn't.
6. **"Before the amendments of DATE" can follow an amount that was payable,** though README.md says that
   it never was. A fee that rises with age shows "Between 2024-01-01 and 2027-01-01: 63.00 -> 66.00" with
   those words, and 66.00 had been due for four months. README.md doesn't describe "Between".
7. **A wrapped instrument loses a line that begins with `#`.** `by "Fees Order #12 of 2024"`, wrapped
   before `#12` and before `2024`, is cited as "Fees Order 2024", with no warning. Only `says` keeps it.
8. **A remark after a label becomes part of it.** `provision G  # uprated` is accepted as a new label, so
   exceptions to G don't carry over to it, and conflict with it.

### What I tried

- 30,000 shuffled random regulations against a model of my own, with last resorts, repeals, `today`,
  missing facts and reversed values. Results, the provisions that prevail and rule 7 all agreed. For
  1,200 of them, so did `check`'s count of unanswered cases, its examples and `Never prevailed`.
- 50,000 random formulas against exact fractions, with rounding ties, 400-bit numbers and leap days.
- 12,000 damaged or cut-short copies of the sample, for crashes.
- CR LF, a byte order mark, keywords inside wording, the same rules twice, a piped case, a full disk,
  the first and last dates, commas and ranges in trials, and each side of the limit on cases.
- Size. The slowest run took 11 seconds: `compare` over ten yearly rises in 2,000 bands that one
  exemption names. Without the exemption it took 0.2.
