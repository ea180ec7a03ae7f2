// Finds when a case's result changed between two days, and whether time or amendments changed it.
import time { Date }
import ./amendment { Amendment, Difference, amended, day_before, turning_days }
import ./blame { are_to_blame }
import ./evaluate { Edition }
import ./question { Question }
import ./value { Outcome }

// The result went from `before` on the day `since`, to `after` on `day`. If there are no
// amendments, that's only because `today` moved on.
pub data Change {
  since: Date,
  day: Date,
  old_law_day: Date,  // The day whose law gives `before`.
  new_law_day: Date,  // Likewise for `after`. For a change through time, it's `old_law_day`.
  before: Outcome,
  after: Outcome,
  amendments: List<Amendment> = [],
}

// Whether each change is a real one, and starts from the result that the one before it left.
pub spec fn joins_up(found: [Change], first: Outcome, last: Outcome) -> Bool {
  last == (if found.last() is some(latest) { latest.after } else { first })
    and every at, change in found {
      change.before != change.after
        and change.before == if at == 0 { first } else { found[at - 1].after }
    }
}

// Whether the change is what its amendments did to the law as it stood on the `earlier` day.
pub spec fn is_explained(change: Change, asked: Question, earlier: Date) -> Bool {
  edition = evaluate.edition_on(asked.book, earlier)
  later = evaluate.edition_on(asked.book, change.day)
  differences = change.amendments.map(each => each.difference)
  change.before == asked.outcome(edition, change.day)
    and change.after == asked.result_on(change.day)
    and change.after == asked.outcome(later, change.day)
    and change.old_law_day == earlier
    and change.new_law_day == change.day
    and are_to_blame(differences, asked, edition, later, change.day)
}

// Whether the change comes about with the law kept as it stood on the `earlier` day.
pub spec fn is_due_to_time(change: Change, asked: Question, earlier: Date) -> Bool {
  edition = evaluate.edition_on(asked.book, earlier)
  change.before == asked.outcome(edition, change.since)
    and change.after == asked.outcome(edition, change.day)
    and change.old_law_day == earlier
    and change.new_law_day == earlier
}

pub spec fn has_true_cause(change: Change, asked: Question, start: Date) -> Bool {
  any earlier: Date {
    start <= earlier <= change.day
      and if change.amendments.is_empty() {
        is_due_to_time(change, asked, earlier)
      } else {
        is_explained(change, asked, earlier)
      }
  }
}

// Whether the run that any amendments started from finishes.
pub spec fn was_run(change: Change, asked: Question) -> Bool {
  change.amendments.is_empty()
    or asked.settle(evaluate.edition_on(asked.book, change.old_law_day), change.day) returns _
}

// Lists the changes in order. On a day with amendments, time moves on first, under the old
// edition, so that an amendment isn't blamed for a birthday.
pub fn between(asked: Question, start: Date, end: Date) -> List<Change> {
  require start <= end
  claim joins_up(result, asked.result_on(start), asked.result_on(end))
  claim every change in result { has_true_cause(change, asked, start) }
  claim every change in result { was_run(change, asked) }

  var found = List<Change>(), since = start, edition = evaluate.edition_on(asked.book, start)
  var before = asked.outcome(edition, start)
  prove asked.on_day(start) returns _
  days = days_to_try(asked, start, end)
  for done, day in days {
    invariant since == if done == 0 { start } else { days[done - 1] }
    invariant edition == evaluate.edition_on(asked.book, since)
    invariant asked.on_day(since) returns _ and before == asked.result_on(since)
    invariant joins_up(found, asked.result_on(start), before)
    invariant every change in found { has_true_cause(change, asked, start) }

    unamended = asked.outcome(edition, day)
    if unamended != before {
      change = pinpoint(asked, edition, Change {
        since,
        day,
        old_law_day: since,
        new_law_day: since,
        before,
        after: unamended,
      })

      prove start <= since <= change.day and is_due_to_time(change, asked, since)
      found.push(change)
    }

    next = evaluate.edition_on(asked.book, day)
    settled = asked.settle(next, day)
    after = evaluate.final_outcome(settled)
    if after != unamended {
      // No day since the last that was tried has an amendment, so these were all made on this one.
      culprits = blame.inquire(asked, edition, next, settled, day).culprits
      amendments = culprits.map(difference => Amendment { day, difference })
      change = Change {
        since: day_before(day),
        day,
        old_law_day: since,
        new_law_day: day,
        before: unamended,
        after,
        amendments,
      }

      prove not change.amendments.is_empty() by {
        no_amendment_changes_nothing(asked, edition, culprits, day)
      }

      prove start <= since <= day and is_explained(change, asked, since)
      found.push(change)
    }

    since = day
    edition = next
    before = after
  }

  // The last day that's tried is `end`, so the changes reach its result.
  prove since == end
  found
}

// Each day after `start` on which the edition differs from the day before's, and `end`.
fn days_to_try(asked: Question, start: Date, end: Date) -> List<Date> {
  claim every day in result { start < day <= end }
  claim every at in 1..result.size { result[at - 1] <= result[at] }
  claim (result.last() else start) == end or end < start

  var days = Set<Date>()
  for at in asked.book.needed_for(asked.target) {
    for paragraph in asked.book.definitions[at].paragraphs { days.extend(turning_days(paragraph)) }
  }

  var in_order = days.keys().filter(day => start < day < end).sorted()
  if start < end { in_order.push(end) }
  in_order
}

// Narrows a change that time made to one day, if it all happened on that day.
fn pinpoint(asked: Question, edition: Edition, change: Change) -> Change {
  proved require change.since <= change.day
  proved require asked.outcome(edition, change.since) == change.before
  proved require asked.outcome(edition, change.day) == change.after
  claim result == Change { ..change, since: result.since, day: result.day }
  claim change.since <= result.since <= result.day <= change.day
  claim asked.outcome(edition, result.since) == change.before
  claim asked.outcome(edition, result.day) == change.after

  var since = change.since, day = change.day
  while time.days_between(since, day) > 1 {
    middle = since.plus_days(time.days_between(since, day) / 2) else panic("it's between two days")
    outcome = asked.outcome(edition, middle)
    if outcome == change.before {
      since = middle
    } else if outcome == change.after {
      day = middle
    } else {
      return change
    }
  }

  Change { ..change, since, day }
}

proof fn no_amendment_changes_nothing(
  asked: Question,
  earlier: Edition,
  differences: [Difference],
  day: Date,
) {
  require asked.outcome(earlier, day) returns _
  claim if differences.is_empty() {
    asked.outcome_with(earlier, differences, day) returns _
      and asked.outcome_with(earlier, differences, day) == asked.outcome(earlier, day)
  }

  if differences.is_empty() {
    prove amended.given(earlier, differences).reaches(0)
    prove amended(earlier, differences) returns _
    prove amended(earlier, differences) == earlier
    evaluate.outcome_matches_run(asked.book, earlier, asked.case, asked.target, day)
  }
}
