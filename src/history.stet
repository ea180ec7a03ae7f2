// Tells the changes to a result in a timeline that a reader can follow from the first day's law.
part proofs/history

import time { Date }
import ./agenda { Agenda }
import ./amendment { Amendment, amended, day_before, is_edition_of, made_on, turning_days }
import ./blame { are_to_blame, has_none_to_spare }
import ./changes { Change, has_true_cause, was_run }
import ./evaluate { Edition, Settlement }
import ./question { Question }
import ./rulebook { Place }
import ./suspicion { Suspicions }
import ./value { Outcome }

// Amendments that made no difference on their own day, but do by `day`. `without` is what the
// result would be `today`, with only the amendments that earlier events name.
pub data Delayed {
  day: Date,
  today: Date,    // It's `day`, unless `old_result_day` says otherwise.
  law_day: Date,  // They were made by this day, and bring about the result that its law gives.
  without: Outcome,
  amendments: List<Amendment>,  // One for each paragraph, which may leap over several versions.
  // The same, as they were really made, less any that made no difference. One that only took over
  // from a repealed paragraph gives way to that.
  steps: List<Amendment>,
}

// One entry in a comparison's timeline.
pub type Event = change(Change) | delayed(Delayed)

pub fn Event.named(self) -> [Amendment] {
  match self {
    :change(change) => change.amendments
    :delayed(late) => late.steps
  }
}

// Whether the amendments that the events name give the day's result, with no others.
pub spec fn account_for(told: [Event], asked: Question, start: Date, day: Date) -> Bool {
  asked.mixed_outcome(as_named(asked, start, told), day) == asked.result_on(day)
}

// Whether the delayed entry at this position is about its day's own result, the new result of the
// change just before it, or the old result of the change just after it.
pub spec fn is_in_place(told: [Event], at: Int) -> Bool {
  some(:delayed(late)) = told.get(at) else return true
  (late.today == late.day and late.law_day == late.day)
    or (told.get(at - 1) is some(:change(change))
      and late.day == change.day
      and late.today == change.day
      and late.law_day == change.law_day)
    or (told.get(at + 1) is some(:change(change))
      and late.day == change.since
      and is_end_of(change, late.today)
      and late.law_day == change.old_law_day)
}

pub spec fn is_end_of(change: Change, today: Date) -> Bool {
  today == change.since or (today == change.day and not change.amendments.is_empty())
}

// Whether the change starts from what the old law gives on `today`.
pub spec fn is_old_result(change: Change, asked: Question, today: Date) -> Bool {
  is_end_of(change, today) and asked.result_under(change.old_law_day, today) == change.before
}

// Whether the late amendments are what it takes to make up for those that haven't been told.
pub spec fn fills_gap(late: Delayed, told: [Event], asked: Question, start: Date) -> Bool {
  named = as_named(asked, start, told)
  law = evaluate.edition_on(asked.book, late.law_day)
  late.without == asked.mixed_outcome(named, late.today)
    and late.without != asked.outcome(law, late.today)
    and are_to_blame(late.amendments, asked, named, law, late.today)
}

// Whether the events explain the day's result, or end with the amendments that it still needed.
pub spec fn settle_day(told: [Event], asked: Question, start: Date, day: Date) -> Bool {
  (told.last() is some(:delayed(late))
      and late.day == day
      and late.today == day
      and late.law_day == day)
    or account_for(told, asked, start, day)
}

// Whether the change at this position has a new result that follows from the first day's law and
// the amendments named so far, with any delayed ones that come straight after it.
pub spec fn follows_from_named(told: [Event], at: Int, asked: Question, start: Date) -> Bool {
  some(:change(change)) = told.get(at) else return true
  named = as_named(asked, start, told[..at + 1])
  asked.mixed_outcome(named, change.day) == change.after
    or (told.get(at + 1) is some(:delayed(late))
      and late.day == change.day
      and if asked.outcome_with(named, late.amendments, change.day) returns outcome {
        outcome == change.after
      })
}

// Whether the change at this position has an old result that follows from the first day's law and
// the amendments named above it, the last of which may be delayed ones that are dated `since`.
pub spec fn starts_from_named(told: [Event], at: Int, asked: Question, start: Date) -> Bool {
  some(:change(change)) = told.get(at) else return true
  any today: Date {
    is_old_result(change, asked, today)
      and (asked.mixed_outcome(as_named(asked, start, told[..at]), today) == change.before
        or (told.get(at - 1) is some(:delayed(late))
          and late.day == change.since
          and late.today == today
          and late.law_day == change.old_law_day))
  }
}

pub spec fn changes_in(told: [Event]) -> [Change] {
  told.filter_map(event => if event is :change(change) { some(change) } else { none })
}

// The changes, each between any delayed amendments that tell in its old result and any that tell in
// its new one. Those can't wait even for the day's next change, in which a newer version of the
// same paragraph may cover their tracks.
pub fn events(asked: Question, start: Date, end: Date) -> List<Event> {
  require start <= end
  claim changes_in(result) == changes.between(asked, start, end)
  claim every at in 0..result.size { follows_from_named(result, at, asked, start) }
  claim every at in 0..result.size { starts_from_named(result, at, asked, start) }
  claim every at in 0..result.size { is_in_place(result, at) }
  claim settle_day(result, asked, start, end)
  claim every at, event in result {
    if event is :delayed(late) { fills_gap(late, result[..at], asked, start) }
  }

  found = changes.between(asked, start, end)
  var told = List<Event>()
  for done, change in found {
    invariant changes_in(told) == found[..done]
    invariant every at in 0..told.size { follows_from_named(told, at, asked, start) }
    invariant every at in 0..told.size { starts_from_named(told, at, asked, start) }
    invariant every at in 0..told.size { is_in_place(told, at) }
    invariant every at, event in told {
      if event is :delayed(late) { fills_gap(late, told[..at], asked, start) }
    }

    prove change.after == asked.result_under(change.law_day, change.day)
    add_before(edit told, asked, start, change, found[..done])
    told.push(:change(change))
    add_delayed(edit told, asked, start, change.law_day, change.day, change.day)
  }

  add_delayed(edit told, asked, start, end, end, end)
  told
}

// Adds any delayed amendments that the change's old result needs.
fn add_before(
  edit told: List<Event>,
  asked: Question,
  start: Date,
  change: Change,
  earlier: [Change],
) {
  proved require has_true_cause(change, asked, start) and was_run(change, asked)
  claim (told == old told and any today: Date {
    is_old_result(change, asked, today)
      and asked.mixed_outcome(as_named(asked, start, old told), today) == change.before
  })
    or (told.last() is some(:delayed(late))
      and told == old told + [Event.delayed(late)]
      and late.day == change.since
      and late.law_day == change.old_law_day
      and is_old_result(change, asked, late.today)
      and fills_gap(late, old told, asked, start))

  // This spares two runs for each amendment, while they all get named.
  law = evaluate.edition_on(asked.book, change.old_law_day)
  if not change.amendments.is_empty() and as_named(asked, start, told) == law {
    proof evaluate.outcome_matches_run(asked.book, law, asked.case, asked.target, change.day)
    return
  }

  today = old_result_day(asked, change, earlier)
  add_delayed(edit told, asked, start, change.old_law_day, today, change.since)
}

// A change's old result is the one on `since`. But time moves on ahead of a day's amendments, and
// if that has made a change, even one that isn't listed, they start from the day's own result.
fn old_result_day(asked: Question, change: Change, earlier: [Change]) -> Date {
  if change.amendments.is_empty() { return change.since }
  if earlier.last()?.day == change.day { return change.day }
  law = evaluate.edition_on(asked.book, change.old_law_day)
  if asked.outcome(law, change.since) == change.before { change.since } else { change.day }
}

// Adds what `changes.between` can't see, such as a new age limit that the applicant reaches later,
// or a rise in the fee during a waiver.
fn add_delayed(
  edit told: List<Event>,
  asked: Question,
  start: Date,
  law_day: Date,
  today: Date,
  day: Date,
) {
  claim asked.mixed_outcome(as_named(asked, start, old told), today) returns _
  claim asked.settle(evaluate.edition_on(asked.book, law_day), today) returns _
  claim if asked.mixed_outcome(as_named(asked, start, old told), today)
      == asked.result_under(law_day, today) {
    told == old told
  } else {
    told.last() is some(:delayed(late))
      and told == old told + [Event.delayed(late)]
      and late.day == day
      and late.today == today
      and late.law_day == law_day
      and fills_gap(late, old told, asked, start)
  }

  named = as_named(asked, start, told)
  law = evaluate.edition_on(asked.book, law_day)
  settled = asked.settle(law, today)
  actual = evaluate.final_outcome(settled)
  proof evaluate.outcome_matches_run(asked.book, law, asked.case, asked.target, today)
  without = if named == law { copy actual } else { asked.mixed_outcome(named, today) }
  if without == actual { return }

  var last_named = Map<Place, Date>()
  for event in told {
    for each in event.named() { last_named[each.place] = made_on(asked.book, each) }
  }

  passing = change_through_time(told, law_day, today)
  shortfall = Shortfall { named, law, last_named, start, law_day, today, actual, passing }
  (amendments, made) = make_up(asked, shortfall, settled)
  steps = before_repeals(asked, shortfall, shortfall, made)
  told.push(:delayed(Delayed { day, today, law_day, without, amendments, steps }))
}

// The `named` edition doesn't give the `actual` result, which `law` gives `today`.
data Shortfall {
  named: Edition,
  law: Edition,                  // As it stood on `law_day`, but for what's `revived`.
  last_named: Map<Place, Date>,  // When each paragraph's latest named amendment was made.
  // The last day of each paragraph whose repeal has been undone.
  revived: Map<Place, Date> = Map(),
  start: Date,
  law_day: Date,
  today: Date,
  actual: Outcome,
  passing: Change?,  // The change through time that brought that result, if one did.
}

// Returns the leaps that make up the shortfall, and their steps, given how its law `settled` today.
fn make_up(
  asked: Question,
  shortfall: Shortfall,
  settled: [Settlement],
) -> (List<Amendment>, List<Amendment>) {
  proved require is_edition_of(shortfall.named, asked.book)
    and is_edition_of(shortfall.law, asked.book)
  proved require asked.settle(shortfall.law, shortfall.today) returns _
  proved require identical(settled, asked.settle(shortfall.law, shortfall.today)[..])
  proved require shortfall.actual == evaluate.final_outcome(settled)
  claim are_to_blame(result.0, asked, shortfall.named, shortfall.law, shortfall.today)

  inquiry = blame.inquire(asked, shortfall.named, shortfall.law, settled, shortfall.today)
  earliest(asked, shortfall, inquiry.suspects, inquiry.suspicions, inquiry.culprits)
}

// A step may have only taken over from a paragraph that was repealed that day, as when an Order
// renumbers a discount, or drops a spent charge. That paragraph took effect first, so it's listed.
fn before_repeals(
  asked: Question,
  real: Shortfall,  // With no repeal undone.
  shortfall: Shortfall,
  take steps: List<Amendment>,
) -> List<Amendment> {
  proved require is_edition_of(shortfall.named, asked.book)
    and is_edition_of(shortfall.law, asked.book)

  days = Set.of(steps.map(step => made_on(asked.book, step)))
  for day, repeals in untold_repeals(asked, shortfall) {
    if not days.has(day) { continue }
    (unrepealed, settled) =
      shortfall.without(asked, repeals.filter(each => not steps.has(each))) else continue
    sooner = make_up(asked, unrepealed, settled).1
    added = sooner.filter(step => not steps.has(step))
    if added.any(step => unrepealed.revived.has(step.place))
        and added.all(
          step => made_on(asked.book, step) < day and not would_move(asked, real, step)
        ) {
      return before_repeals(asked, real, unrepealed, sooner)
    }
  }

  steps
}

// Undoes the repeals, and settles today afresh. Returns none if that would alter the result, or the
// day on which time brought it.
fn Shortfall.without(
  self,
  asked: Question,
  repeals: [Amendment],
) -> (Shortfall, List<Settlement>)? {
  if repeals.is_empty() { return none }
  var undone = copy self
  for each in repeals {
    undone.law[each.place.definition][each.place.paragraph] = each.before
    undone.revived[each.place] = day_before(made_on(asked.book, each))
  }

  if not Agenda(asked.book, undone.law, asked.target).circular.is_empty() { return none }
  if @passing is some(change) and asked.outcome(undone.law, change.since) != change.before {
    return none
  }

  settled = asked.settle(undone.law, @today)
  if evaluate.final_outcome(settled) == @actual { (undone, settled) } else { none }
}

// The repeals that haven't been named, of paragraphs that are still out of force, by their day.
fn untold_repeals(asked: Question, shortfall: Shortfall) -> Map<Date, List<Amendment>> {
  var repeals = Map<Date, List<Amendment>>()
  for definition in asked.book.needed_for(asked.target) {
    for paragraph, version in shortfall.law[definition] {
      if version is not none { continue }
      repeal = untold_steps(asked, shortfall, Place { definition, paragraph }).last() else continue
      repeals.get_or_insert(made_on(asked.book, repeal), []).push(repeal)
    }
  }

  repeals
}

fn Shortfall.is_met_by(self, asked: Question, amendments: [Amendment]) -> Bool {
  asked.outcome_with(@named, amendments, @today) == @actual
}

// The paragraph's amendments since the last that was named, in order.
fn untold_steps(asked: Question, shortfall: Shortfall, place: Place) -> List<Amendment> {
  paragraph = asked.book.definitions[place.definition].paragraphs[place.paragraph]
  since = shortfall.last_named.get(place) else shortfall.start
  until = shortfall.revived.get(place) else shortfall.law_day
  turning_days(paragraph).filter(day => since < day <= until).map(day => {
    Amendment {
      place,
      before: paragraph.version_on(day_before(day)),
      after: paragraph.version_on(day),
    }
  })
}

// Swaps the `kept` leaps for any others that would do as well and took effect sooner. Returns the
// leaps that it ends with, and their steps.
fn earliest(
  asked: Question,
  shortfall: Shortfall,
  all: [Amendment],
  suspicions: Suspicions,
  take kept: List<Amendment>,
) -> (List<Amendment>, List<Amendment>) {
  claim result.0 == old kept or makes_up(result.0, all, asked, shortfall)

  // A leap took effect with the last of its steps that tells. That's slow to find, so it's taken to
  // be the first step until the leap is kept. These days only ever move later, so the swaps end.
  var took_effect = Map.of(all, each => {
    (each.place, made_on(asked.book, untold_steps(asked, shortfall, each.place)[0]))
  })

  loop {
    places = Set.of(kept.map(each => each.place))
    (leaps, others) =
      (all.filter(each => places.has(each.place)), all.filter(each => not places.has(each.place)))
    steps = as_made(asked, shortfall, leaps)
    for step in steps {
      took_effect[step.place] = max(took_effect[step.place], made_on(asked.book, step))
    }

    kept = with_one_swapped(asked, shortfall, leaps, others, suspicions, took_effect)
      else return (kept, steps)
  }
}

// Returns none unless one of the leaps can give way to `others` that took effect before it did.
fn with_one_swapped(
  asked: Question,
  shortfall: Shortfall,
  leaps: [Amendment],
  others: [Amendment],
  suspicions: Suspicions,
  took_effect: Map<Place, Date>,
) -> List<Amendment>? {
  claim if result is some(kept) { makes_up(kept, leaps + others, asked, shortfall) }

  for leap in leaps {
    // If the real result needs the leap, then one that it doesn't need could only do by chance.
    rivals = others.filter(other => {
      took_effect[other.place] < took_effect[leap.place]
        and (suspicions.is_decisive(other.place) or not suspicions.is_decisive(leap.place))
    })

    if rivals.is_empty() { continue }

    rest = leaps.filter(other => other != leap)
    standing_in = stand_ins(asked, shortfall, rest, rivals) else continue

    // `pare_down` clears the first ones first, so the decisive and the earliest come last.
    pool = (standing_in + rest).sorted_by(each => {
      (
        suspicions.is_decisive(each.place),
        time.days_between(took_effect[each.place], shortfall.today),
      )
    })

    if shortfall.is_met_by(asked, pool) {
      return blame.pare_down(asked, shortfall.named, pool, shortfall.today, shortfall.actual)
    }
  }

  none
}

// Finds `rivals` that give the actual result when they're added to the `rest`: all of them, or else
// one.
fn stand_ins(
  asked: Question,
  shortfall: Shortfall,
  rest: [Amendment],
  take rivals: List<Amendment>,
) -> List<Amendment>? {
  if shortfall.is_met_by(asked, rest + rivals) { return rivals }

  // There may be thousands, so this drops those that would make no difference, where that's quick
  // to see.
  mix = amended(copy shortfall.named, rest)
  if Agenda(asked.book, mix, asked.target).circular.is_empty() {
    settled = asked.settle(mix, shortfall.today)
    judged = Suspicions.new(
      asked.book,
      asked.case,
      amended(copy mix, rivals),
      mix,
      settled,
      shortfall.today,
    )
    rivals.retain(each => judged.is_decisive(each.place))
  }

  [try rivals.first_where(each => shortfall.is_met_by(asked, rest + [each]))]
}

// Breaks each paragraph's leap into the amendments that brought about the actual result.
fn as_made(asked: Question, shortfall: Shortfall, leaps: [Amendment]) -> List<Amendment> {
  var law = amended(copy shortfall.named, leaps)
  var steps = List<Amendment>()
  var latest = List<Amendment>()
  for leap in leaps {
    telling = telling_steps(asked, shortfall, edit law, leap.place)
    latest.extend(telling.last_items(1))
    steps += telling
  }

  if steps == leaps { return steps }

  // One paragraph may have only been needed to undo a step of another, which has now been left out.
  kept = blame.pare_down(asked, shortfall.named, latest, shortfall.today, shortfall.actual)
  needed = Set.of(kept.map(each => each.place))
  steps.filter(step => needed.has(step.place))
}

// The change that has just been told, if time brought it about on `today`, under `law_day`'s law.
fn change_through_time(told: [Event], law_day: Date, today: Date) -> Change? {
  some(:change(change)) = told.last() else return none
  if change.amendments.is_empty() and change.law_day == law_day and change.day == today {
    change
  } else {
    none
  }
}

// Of a blamed paragraph's untold amendments, those that alter today's result. It leaves `law` with
// the last of those, so that other paragraphs are judged by what gets named.
fn telling_steps(
  asked: Question,
  shortfall: Shortfall,
  edit law: Edition,
  place: Place,
) -> List<Amendment> {
  today = shortfall.today
  steps = untold_steps(asked, shortfall, place)
  if steps.size == 1 { return steps }

  law[place.definition][place.paragraph] = steps[0].before

  // `outcomes` has the result before each telling step, and after the last.
  var telling = List<Amendment>(), outcomes: List<Outcome> = [asked.mixed_outcome(law, today)]
  for step in steps {
    after = asked.outcome_with(law, [step], today)
    if outcomes.find(after) is some(count) {
      // It's back to an earlier result, so any steps since then have come to nothing.
      telling.truncate(count)
      outcomes.truncate(count + 1)
    } else if not would_move(asked, shortfall, step) {
      telling.push(step)
      outcomes.push(after)
    }
  }

  if telling.last() is some(last) { law[place.definition][place.paragraph] = last.after }
  telling
}

// Whether the change through time would have come on another day, had the step's version stayed in
// force. That's never so of the version that did.
fn would_move(asked: Question, shortfall: Shortfall, step: Amendment) -> Bool {
  change = shortfall.passing else return false
  law = amended(copy shortfall.law, [step])
  if asked.mixed_outcome(law, change.since) != change.before { return true }
  if asked.mixed_outcome(law, change.day) != change.before { return false }

  // There are too many later days to try them all, so each is twice as far off as the last.
  var wait = 1
  while change.day.plus_days(wait) is some(later) {
    if asked.mixed_outcome(law, later) != change.before { return true }
    wait *= 2
  }

  false
}

// The first day's edition, with only the amendments that the events name.
fn as_named(asked: Question, start: Date, told: [Event]) -> Edition {
  var named = List<Amendment>()
  for event in told { named.extend(event.named()) }
  amended(evaluate.edition_on(asked.book, start), named)
}
