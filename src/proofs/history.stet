// Terms and lemmas that are only needed to prove what's claimed of a timeline.
part of history

// Whether these are some of `all`, and give the actual result with none to spare.
spec fn makes_up(
  kept: [Amendment],
  all: [Amendment],
  asked: Question,
  shortfall: Shortfall,
) -> Bool {
  has_none_to_spare(kept, asked, shortfall.named, shortfall.today, shortfall.actual)
    and asked.outcome_with(shortfall.named, kept, shortfall.today) == shortfall.actual
    and every each in kept { all.has(each) }
}

// Whether the run that any amendments started from finishes.
spec fn was_run(change: Change, asked: Question) -> Bool {
  change.amendments.is_empty()
    or asked.settle(evaluate.edition_on(asked.book, change.old_law_day), change.day) returns _
}

proof fn no_amendment_changes_nothing(
  asked: Question,
  earlier: Edition,
  amendments: [Amendment],
  day: Date,
) {
  require asked.outcome(earlier, day) returns _
  claim if amendments.is_empty() {
    asked.outcome_with(earlier, amendments, day) returns _
      and asked.outcome_with(earlier, amendments, day) == asked.outcome(earlier, day)
  }

  if amendments.is_empty() {
    prove amended.given(earlier, amendments).reaches(0)
    prove amended(earlier, amendments) returns _
    prove amended(earlier, amendments) == earlier
    evaluate.outcome_matches_run(asked.book, earlier, asked.case, asked.target, day)
  }
}
