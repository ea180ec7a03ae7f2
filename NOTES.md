# Notes

## Open questions about the spec
1. **Does an exception to an exception outrank the general case when the middle one doesn't apply?**
   Say that C overrides B, B overrides A, and the case meets A and C but not B. We say that C is
   "ranked higher", and prevails. C doesn't inherit B's condition, so it has to repeat what it needs.
2. **And when the middle one isn't in force?** Then it has "no effect", so it passes on no rank, and
   A and C conflict if they disagree. A drafter who wants C to survive B's repeal names A too.
3. **Does a defeated exception still defeat what it names?** Yes, since the spec says "always".
   Defeating an exception doesn't bring the general case back.
4. **Do provisions conflict if a third has defeated one or both?** No. Only those left standing can
   conflict, or no exception could ever settle a disagreement.

## Rules that must always hold
1. An exception that applies always defeats the provision that it names, wherever either is in the
   file, and nothing is defeated unless a provision that applies ranks above it.
2. If two provisions apply and disagree, and neither is outranked, I get a conflict and no answer.
3. A provision has no effect before its first day or after its last.
4. Every answer cites the provisions that prevailed, and each of those gives that very answer.
5. The calculator never guesses: it doesn't assume a missing fact, or round unless a provision says to.
6. A comparison blames only amendments that changed my result, and those explain the whole change.
