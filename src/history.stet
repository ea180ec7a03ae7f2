// Tells the changes to a result in a timeline that a reader can follow from the first day's law.
import time { Date }
import ./amendment { Amendment, Difference, amended }
import ./blame { are_to_blame }
import ./changes { Change, has_true_cause, was_run }
import ./evaluate { Edition }
import ./question { Question }
import ./rulebook { Place }
import ./shortfall { Remedy, Shortfall }
import ./value { Outcome }

// A result that the amendments named so far have to account for. It's the one that the law of
// `law_day` gives on `today`, and a list of any that it still needs has the date `dated`.
pub data Checkpoint { law_day: Date, today: Date, dated: Date }

// Amendments that made no difference on their own day, but do at the checkpoint.
pub data Delayed {
  checkpoint: Checkpoint,
  result_without: Outcome,  // What it would be with only the amendments that earlier events name.
  remedy: Remedy,
}

// One entry in a comparison's timeline.
pub type Event = change(Change) | delayed(Delayed)

pub fn Event.named(self) -> [Amendment] {
  match self {
    :change(change) => change.amendments
    :delayed(late) => late.remedy.amendments
  }
}

// Whether the amendments that the events name give the day's result, with no others.
pub spec fn account_for(told: [Event], asked: Question, start: Date, day: Date) -> Bool {
  asked.mixed_outcome(as_named(asked, start, told), day) == asked.result_on(day)
}

// Whether the delayed entry at this position is about its day's own result, the new result of the
// change just before it, or the old result of the change just after it.
pub spec fn is_in_place(told: [Event], at: Int) -> Bool {
  some(:delayed(late)) = told.get(at) else return true
  Checkpoint { law_day, today, dated } = late.checkpoint
  (today == dated and law_day == dated)
    or (told.get(at - 1) is some(:change(change))
      and dated == change.day
      and today == change.day
      and law_day == change.new_law_day)
    or (told.get(at + 1) is some(:change(change))
      and dated == change.since
      and is_end_of(change, today)
      and law_day == change.old_law_day)
}

pub spec fn is_end_of(change: Change, today: Date) -> Bool {
  today == change.since or (today == change.day and not change.amendments.is_empty())
}

// Whether the change starts from what the old law gives on `today`.
pub spec fn is_old_result(change: Change, asked: Question, today: Date) -> Bool {
  is_end_of(change, today) and asked.result_under(change.old_law_day, today) == change.before
}

// Whether the late amendments are what it takes to make up for those that haven't been told.
pub spec fn fills_gap(late: Delayed, told: [Event], asked: Question, start: Date) -> Bool {
  named = as_named(asked, start, told)
  law = evaluate.edition_on(asked.book, late.checkpoint.law_day)
  today = late.checkpoint.today
  late.result_without == asked.mixed_outcome(named, today)
    and late.result_without != asked.outcome(law, today)
    and are_to_blame(late.remedy.differences, asked, named, law, today)
}

// Whether the events explain the day's result, or end with the amendments that it still needed.
pub spec fn settle_day(told: [Event], asked: Question, start: Date, day: Date) -> Bool {
  (told.last() is some(:delayed(late))
      and late.checkpoint == Checkpoint { law_day: day, today: day, dated: day })
    or account_for(told, asked, start, day)
}

// Whether the change at this position has a new result that follows from the first day's law and
// the amendments named so far, with any delayed ones that come straight after it.
pub spec fn follows_from_named(told: [Event], at: Int, asked: Question, start: Date) -> Bool {
  some(:change(change)) = told.get(at) else return true
  named = as_named(asked, start, told[..at + 1])
  asked.mixed_outcome(named, change.day) == change.after
    or (told.get(at + 1) is some(:delayed(late))
      and late.checkpoint.dated == change.day
      and if asked.outcome_with(named, late.remedy.differences, change.day) returns outcome {
        outcome == change.after
      })
}

// Whether the change at this position has an old result that follows from the first day's law and
// the amendments named above it, the last of which may be delayed ones that are dated `since`.
pub spec fn starts_from_named(told: [Event], at: Int, asked: Question, start: Date) -> Bool {
  some(:change(change)) = told.get(at) else return true
  any today: Date {
    is_old_result(change, asked, today)
      and (asked.mixed_outcome(as_named(asked, start, told[..at]), today) == change.before
        or (told.get(at - 1) is some(:delayed(late))
          and late.checkpoint
            == Checkpoint { law_day: change.old_law_day, today, dated: change.since }))
  }
}

pub spec fn changes_in(told: [Event]) -> [Change] {
  told.filter_map(event => if event is :change(change) { some(change) } else { none })
}

// The changes, each between any delayed amendments that tell in its old result and any that tell in
// its new one. Those can't wait even for the day's next change, in which a newer version of the
// same paragraph may cover their tracks.
pub fn events(asked: Question, start: Date, end: Date) -> List<Event> {
  require start <= end
  claim changes_in(result) == changes.between(asked, start, end)
  claim every at in 0..result.size { follows_from_named(result, at, asked, start) }
  claim every at in 0..result.size { starts_from_named(result, at, asked, start) }
  claim every at in 0..result.size { is_in_place(result, at) }
  claim settle_day(result, asked, start, end)
  claim every at, event in result {
    if event is :delayed(late) { fills_gap(late, result[..at], asked, start) }
  }

  found = changes.between(asked, start, end)
  var told = List<Event>()
  for done, change in found {
    invariant changes_in(told) == found[..done]
    invariant every at in 0..told.size { follows_from_named(told, at, asked, start) }
    invariant every at in 0..told.size { starts_from_named(told, at, asked, start) }
    invariant every at in 0..told.size { is_in_place(told, at) }
    invariant every at, event in told {
      if event is :delayed(late) { fills_gap(late, told[..at], asked, start) }
    }

    prove change.after == asked.result_under(change.new_law_day, change.day)
    add_delayed_before(edit told, asked, start, change, found[..done])
    told.push(:change(change))
    add_delayed(edit told, asked, start, Checkpoint.after(change))
  }

  add_delayed(edit told, asked, start, Checkpoint.on(end))
  told
}

// Adds any delayed amendments that the change's old result needs.
fn add_delayed_before(
  edit told: List<Event>,
  asked: Question,
  start: Date,
  change: Change,
  earlier: [Change],
) {
  proved require has_true_cause(change, asked, start) and was_run(change, asked)
  claim (told == old told and any today: Date {
    is_old_result(change, asked, today)
      and asked.mixed_outcome(as_named(asked, start, old told), today) == change.before
  })
    or (told.last() is some(:delayed(late))
      and told == old told + [Event.delayed(late)]
      and late.checkpoint.dated == change.since
      and late.checkpoint.law_day == change.old_law_day
      and is_old_result(change, asked, late.checkpoint.today)
      and fills_gap(late, old told, asked, start))

  // This spares two runs for each amendment, while they all get named.
  law = evaluate.edition_on(asked.book, change.old_law_day)
  if not change.amendments.is_empty() and as_named(asked, start, told) == law {
    proof evaluate.outcome_matches_run(asked.book, law, asked.case, asked.target, change.day)
    return
  }

  add_delayed(edit told, asked, start, Checkpoint.before(change, asked, earlier))
}

// The day's own result.
fn Checkpoint.on(day: Date) -> Checkpoint { Checkpoint { law_day: day, today: day, dated: day } }

// The change's new result.
fn Checkpoint.after(change: Change) -> Checkpoint {
  Checkpoint { law_day: change.new_law_day, today: change.day, dated: change.day }
}

// The change's old result, given the changes that came `earlier`.
fn Checkpoint.before(change: Change, asked: Question, earlier: [Change]) -> Checkpoint {
  today = old_result_day(change, asked, earlier)
  Checkpoint { law_day: change.old_law_day, today, dated: change.since }
}

// A change's old result is the one on `since`. But time moves on ahead of a day's amendments, and
// if that has made a change, even one that isn't listed, they start from the day's own result.
fn old_result_day(change: Change, asked: Question, earlier: [Change]) -> Date {
  if change.amendments.is_empty() { return change.since }
  if earlier.last()?.day == change.day { return change.day }
  law = evaluate.edition_on(asked.book, change.old_law_day)
  if asked.outcome(law, change.since) == change.before { change.since } else { change.day }
}

// Adds what `changes.between` can't see, such as a new age limit that the applicant reaches later,
// or a rise in the fee during a waiver.
fn add_delayed(edit told: List<Event>, asked: Question, start: Date, checkpoint: Checkpoint) {
  claim asked.mixed_outcome(as_named(asked, start, old told), checkpoint.today) returns _
  claim asked.settle(
    evaluate.edition_on(asked.book, checkpoint.law_day),
    checkpoint.today,
  ) returns _
  claim if asked.mixed_outcome(as_named(asked, start, old told), checkpoint.today)
      == asked.result_under(checkpoint.law_day, checkpoint.today) {
    told == old told
  } else {
    told.last() is some(:delayed(late))
      and told == old told + [Event.delayed(late)]
      and late.checkpoint == checkpoint
      and fills_gap(late, old told, asked, start)
  }

  (law_day, today) = (checkpoint.law_day, checkpoint.today)
  named = as_named(asked, start, told)
  law = evaluate.edition_on(asked.book, law_day)
  settled = asked.settle(law, today)
  actual = evaluate.final_outcome(settled)
  proof evaluate.outcome_matches_run(asked.book, law, asked.case, asked.target, today)
  result_without = if named == law { copy actual } else { asked.mixed_outcome(named, today) }
  if result_without == actual { return }

  last_named = days_last_named(told)
  passing = change_through_time(told, checkpoint)
  shortfall = Shortfall { named, law, last_named, start, law_day, today, actual, passing }
  remedy = shortfall.remedy(asked, settled)
  told.push(:delayed(Delayed { checkpoint, result_without, remedy }))
}

// The day of each paragraph's latest amendment that the events name.
fn days_last_named(told: [Event]) -> Map<Place, Date> {
  var days = Map<Place, Date>()
  for event in told {
    for each in event.named() { days[each.difference.place] = each.day }
  }

  days
}

// The change that has just been told, if time brought it about, and the checkpoint is its new
// result.
fn change_through_time(told: [Event], checkpoint: Checkpoint) -> Change? {
  some(:change(change)) = told.last() else return none
  is_its_result = change.new_law_day == checkpoint.law_day and change.day == checkpoint.today
  if change.amendments.is_empty() and is_its_result { change } else { none }
}

// The first day's edition, with only the amendments that the events name.
fn as_named(asked: Question, start: Date, told: [Event]) -> Edition {
  var named = List<Difference>()
  for event in told {
    for each in event.named() { named.push(each.difference) }
  }

  amended(evaluate.edition_on(asked.book, start), named)
}
