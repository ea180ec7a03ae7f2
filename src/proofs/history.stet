// Why the amendments that a comparison blames are enough, even if it could clear none of them.
part of history

// Whether these are real differences between the editions, with all those in the `needed` values.
spec fn are_all_differences(
  amendments: [Amendment],
  earlier: Edition,
  later: Edition,
  needed: [Size],
) -> Bool {
  every each in amendments { is_between(each, earlier, later) } and every at in needed {
    at < later.size and covers(amendments, earlier, at, later[at])
  }
}

// Whether there's an amendment for each of the definition's paragraphs that differs.
spec fn covers(
  amendments: [Amendment],
  earlier: Edition,
  definition: Int,
  versions: [Size?],
) -> Bool {
  every paragraph, version in versions {
    is_unchanged(earlier, definition, paragraph, version)
      or any each in amendments { is_at(each, definition, paragraph) }
  }
}

spec fn is_unchanged(earlier: Edition, definition: Int, paragraph: Int, version: Size?) -> Bool {
  0 <= definition < earlier.size
    and 0 <= paragraph < earlier[definition].size
    and earlier[definition][paragraph] == version
}

// Whether these are some of `all`, and give the actual result with none to spare.
spec fn makes_up(
  kept: [Amendment],
  all: [Amendment],
  asked: Question,
  shortfall: Shortfall,
) -> Bool {
  has_none_to_spare(kept, asked, shortfall.named, shortfall.today, shortfall.actual)
    and asked.outcome_with(shortfall.named, kept, shortfall.today) == shortfall.actual
    and every each in kept { all.has(each) }
}

// Whether the run that any amendments started from finishes.
spec fn was_run(change: Change, asked: Question) -> Bool {
  change.amendments.is_empty()
    or asked.settle(evaluate.edition_on(asked.book, change.old_law_day), change.day) returns _
}

proof fn suspects_are_enough(
  asked: Question,
  earlier: Edition,
  later: Edition,
  all: [Amendment],
  day: Date,
) {
  require is_edition_of(earlier, asked.book), is_edition_of(later, asked.book)
  require asked.settle(later, day) returns _
  require are_all_differences(all, earlier, later, asked.book.needed_for(asked.target))
  claim if asked.outcome_with(earlier, all, day) returns outcome {
    outcome == asked.outcome(later, day)
  }

  if asked.outcome_with(earlier, all, day) returns _ {
    mixed = amended(earlier, all)

    // With all of them made, the mix is the later law wherever the target could look.
    prove every at in asked.book.needed_for(asked.target) { mixed[at] == later[at] }

    evaluate.only_needed_values_matter(asked.book, mixed, later, asked.case, asked.target, day)
  }
}

proof fn no_amendment_changes_nothing(
  asked: Question,
  earlier: Edition,
  amendments: [Amendment],
  day: Date,
) {
  require asked.outcome(earlier, day) returns _
  claim if amendments.is_empty() {
    asked.outcome_with(earlier, amendments, day) returns _
      and asked.outcome_with(earlier, amendments, day) == asked.outcome(earlier, day)
  }

  if amendments.is_empty() {
    prove amended.given(earlier, amendments).reaches(0)
    prove amended(earlier, amendments) returns _
    prove amended(earlier, amendments) == earlier
    evaluate.outcome_matches_run(asked.book, earlier, asked.case, asked.target, day)
  }
}
