// Chooses what a "no difference at first" list names, when the amendments that a timeline has named
// so far fall short of a result. `Shortfall.remedy` runs these stages, which are in order below:
//
// 1. Blame some of the differences between the named law and the real law, as for any change.
// 2. Break each of those into the amendments that tell in the result.
// 3. If others took effect sooner and would do as well, swap them in, and go back to stage 2.
// 4. If an amendment only took over from a paragraph that was repealed that day, suppose that it
//    hadn't been repealed, and go back to stage 1.
import time { Date }
import ./agenda { Agenda }
import ./amendment {
  Amendment, Difference, amended, day_before, differences_of, is_edition_of, turning_days,
}
import ./blame { Inquiry, are_to_blame, has_none_to_spare }
import ./changes { Change }
import ./evaluate { Edition, Settlement }
import ./question { Question }
import ./rulebook { Place }
import ./suspicion { Suspicions }
import ./value { Outcome }

// The `named` edition doesn't give the `actual` result, which `law` gives `today`.
pub data Shortfall {
  named: Edition,
  law: Edition,                  // As it stood on `law_day`, but for what's `revived`.
  last_named: Map<Place, Date>,  // When each paragraph's latest named amendment was made.
  // The last day of each paragraph whose repeal has been undone.
  revived: Map<Place, Date> = Map(),
  start: Date,
  law_day: Date,
  today: Date,
  actual: Outcome,
  passing: Change?,  // The change through time that brought that result, if one did.
}

// What makes up a shortfall.
pub data Remedy {
  differences: List<Difference>,  // From the named law to the real one, with none to spare.
  // The amendments that they came from, less any that made no difference. One that only took over
  // from a repealed paragraph gives way to that.
  amendments: List<Amendment>,
}

pub spec fn Shortfall.is_about(self, asked: Question) -> Bool {
  is_edition_of(@named, asked.book) and is_edition_of(@law, asked.book)
}

// Whether its law gives its actual result, by way of these settlements.
pub spec fn Shortfall.comes_from(self, asked: Question, settled: [Settlement]) -> Bool {
  asked.settle(@law, @today) returns _
    and identical(settled, asked.settle(@law, @today)[..])
    and @actual == evaluate.final_outcome(settled)
}

// Whether these are some of `all`, and give the actual result with none to spare.
spec fn Shortfall.is_made_up_by(
  self,
  asked: Question,
  kept: [Difference],
  all: [Difference],
) -> Bool {
  has_none_to_spare(kept, asked, @named, @today, @actual)
    and asked.outcome_with(@named, kept, @today) == @actual
    and every each in kept { all.has(each) }
}

// Goes through all the stages, given how the law `settled` today.
pub fn Shortfall.remedy(self, asked: Question, settled: [Settlement]) -> Remedy {
  proved require @is_about(asked) and @comes_from(asked, settled)
  claim are_to_blame(result.differences, asked, @named, @law, @today)

  Remedy { differences, amendments } = @remedy_in_own_law(asked, settled)
  Remedy { differences, amendments: @traced_through_repeals(asked, amendments) }
}

// Stage 1, and then stages 2 and 3.
fn Shortfall.remedy_in_own_law(self, asked: Question, settled: [Settlement]) -> Remedy {
  proved require @is_about(asked) and @comes_from(asked, settled)
  claim are_to_blame(result.differences, asked, @named, @law, @today)

  @earliest_remedy(asked, blame.inquire(asked, @named, @law, settled, @today))
}

// Takes stages 2 and 3 in turn, until there's nothing left to swap.
fn Shortfall.earliest_remedy(self, asked: Question, inquiry: Inquiry) -> Remedy {
  claim result.differences == inquiry.culprits
    or @is_made_up_by(asked, result.differences, inquiry.suspects)

  // A difference took effect with the last of its amendments that tells. That's slow to find, so
  // the first is used until the difference is kept. These days only move later, so the swaps end.
  all = inquiry.suspects
  var took_effect =
    Map.of(all, each => { (each.place, @untold_amendments(asked, each.place)[0].day) })

  var kept = copy inquiry.culprits
  loop {
    places = Set.of(kept.map(each => each.place))
    blamed = all.filter(each => places.has(each.place))
    others = all.filter(each => not places.has(each.place))
    amendments = @as_made(asked, blamed)
    for each in amendments {
      place = each.difference.place
      took_effect[place] = max(took_effect[place], each.day)
    }

    kept = @with_one_swapped(asked, blamed, others, inquiry.suspicions, took_effect)
      else return Remedy { differences: kept, amendments }
  }
}

// Stage 2. Breaks each difference into the amendments that brought about the actual result.
fn Shortfall.as_made(self, asked: Question, blamed: [Difference]) -> List<Amendment> {
  var law = amended(copy @named, blamed)
  var made = List<Amendment>()
  var latest = List<Difference>()
  for each in blamed {
    telling = @telling_amendments(asked, edit law, each.place)
    if telling.last() is some(last) { latest.push(last.difference) }
    made += telling
  }

  if differences_of(made) == blamed { return made }

  // One paragraph may have only been needed to undo an amendment that has now been left out.
  kept = blame.pare_down(asked, @named, latest, @today, @actual)
  needed = Set.of(kept.map(each => each.place))
  made.filter(each => needed.has(each.difference.place))
}

// Of a blamed paragraph's untold amendments, those that alter today's result. It leaves `law` with
// the last of those, so that other paragraphs are judged by what gets named.
fn Shortfall.telling_amendments(
  self,
  asked: Question,
  edit law: Edition,
  place: Place,
) -> List<Amendment> {
  untold = @untold_amendments(asked, place)
  if untold.size == 1 { return untold }

  law[place.definition][place.paragraph] = untold[0].difference.before

  // `outcomes` has the result before each telling amendment, and after the last.
  var telling = List<Amendment>(), outcomes: List<Outcome> = [asked.mixed_outcome(law, @today)]
  for each in untold {
    after = asked.outcome_with(law, [each.difference], @today)
    if outcomes.find(after) is some(count) {
      // It's back to an earlier result, so any amendments since then have come to nothing.
      telling.truncate(count)
      outcomes.truncate(count + 1)
    } else if not @would_move_change(asked, each) {
      telling.push(each)
      outcomes.push(after)
    }
  }

  if telling.last() is some(last) {
    law[place.definition][place.paragraph] = last.difference.after
  }

  telling
}

// The paragraph's amendments since the last that was named, in order.
fn Shortfall.untold_amendments(self, asked: Question, place: Place) -> List<Amendment> {
  paragraph = asked.book.paragraph_at(place)
  since = @last_named.get(place) else @start
  until = @revived.get(place) else @law_day
  turning_days(paragraph).filter(day => since < day <= until).map(day => {
    (before, after) = (paragraph.version_on(day_before(day)), paragraph.version_on(day))
    Amendment { day, difference: Difference { place, before, after } }
  })
}

// Whether the change through time would have come on another day, had the amendment's version
// stayed in force. That's never so of the version that did.
fn Shortfall.would_move_change(self, asked: Question, made: Amendment) -> Bool {
  change = @passing else return false
  law = amended(copy @law, [made.difference])
  if asked.mixed_outcome(law, change.since) != change.before { return true }
  if asked.mixed_outcome(law, change.day) != change.before { return false }

  // There are too many later days to try them all, so each is twice as far off as the last.
  var wait = 1
  while change.day.plus_days(wait) is some(later) {
    if asked.mixed_outcome(law, later) != change.before { return true }
    wait *= 2
  }

  false
}

// Stage 3. Returns none unless one of the `blamed` can give way to `others` that took effect first.
fn Shortfall.with_one_swapped(
  self,
  asked: Question,
  blamed: [Difference],
  others: [Difference],
  suspicions: Suspicions,
  took_effect: Map<Place, Date>,
) -> List<Difference>? {
  claim if result is some(kept) { @is_made_up_by(asked, kept, blamed + others) }

  for culprit in blamed {
    // If the real result needs this one, then one that it doesn't need could only do by chance.
    rivals = others.filter(other => {
      took_effect[other.place] < took_effect[culprit.place]
        and (suspicions.is_decisive(other.place) or not suspicions.is_decisive(culprit.place))
    })

    if rivals.is_empty() { continue }

    rest = blamed.filter(other => other != culprit)
    standing_in = @stand_ins(asked, rest, rivals) else continue

    // `pare_down` clears the first ones first, so the decisive and the earliest come last.
    pool = (standing_in + rest).sorted_by(each => {
      (suspicions.is_decisive(each.place), time.days_between(took_effect[each.place], @today))
    })

    if @is_met_by(asked, pool) { return blame.pare_down(asked, @named, pool, @today, @actual) }
  }

  none
}

// Finds `rivals` that give the actual result when they're added to the `rest`: all of them, or else
// one.
fn Shortfall.stand_ins(
  self,
  asked: Question,
  rest: [Difference],
  take rivals: List<Difference>,
) -> List<Difference>? {
  if @is_met_by(asked, rest + rivals) { return rivals }

  // There may be thousands, so this drops those that would make no difference, where that's quick
  // to see.
  mix = amended(copy @named, rest)
  if is_free_of_circles(mix, asked) {
    with_rivals = amended(copy mix, rivals)
    settled = asked.settle(mix, @today)
    judged = Suspicions.new(asked.book, asked.case, with_rivals, mix, settled, @today)
    rivals.retain(each => judged.is_decisive(each.place))
  }

  [try rivals.first_where(each => @is_met_by(asked, rest + [each]))]
}

fn Shortfall.is_met_by(self, asked: Question, differences: [Difference]) -> Bool {
  asked.outcome_with(@named, differences, @today) == @actual
}

fn is_free_of_circles(mix: Edition, asked: Question) -> Bool {
  Agenda(asked.book, mix, asked.target).circular.is_empty()
}

// Stage 4. An amendment may have only taken over from a paragraph that was repealed that day, as
// when an Order renumbers a discount, or drops a spent charge. That paragraph took effect first, so
// it's listed, unless it had only taken over from another in its turn.
fn Shortfall.traced_through_repeals(
  self,
  asked: Question,
  take amendments: List<Amendment>,
) -> List<Amendment> {
  proved require @is_about(asked)

  var tracing = Tracing { supposed: self, amendments }
  loop {
    tracing = @traced_further(asked, tracing) else return tracing.amendments
  }
}

// How far stage 4 has got: the shortfall with some repeals undone, and what it would list.
data Tracing { supposed: Shortfall, amendments: List<Amendment> }

// Undoes one more day's repeals. Returns none unless that puts a repealed paragraph in the list.
fn Shortfall.traced_further(self, asked: Question, tracing: Tracing) -> Tracing? {
  proved require tracing.supposed.is_about(asked)
  claim if result is some(further) { further.supposed.is_about(asked) }

  days = Set.of(tracing.amendments.map(each => each.day))
  for day, repeals in tracing.supposed.untold_repeals(asked) {
    if not days.has(day) { continue }
    unlisted = repeals.filter(each => not tracing.amendments.has(each))
    (supposed, settled) = tracing.supposed.with_repeals_undone(asked, unlisted) else continue
    amendments = supposed.remedy_in_own_law(asked, settled).amendments
    added = amendments.filter(each => not tracing.amendments.has(each))

    // Whether one would move the change is judged by the real law, and not the supposed one.
    if added.any(each => supposed.revived.has(each.difference.place))
        and added.all(each => each.day < day and not @would_move_change(asked, each)) {
      return Tracing { supposed, amendments }
    }
  }

  none
}

// The repeals that haven't been named, of paragraphs that are still out of force, by their day.
fn Shortfall.untold_repeals(self, asked: Question) -> Map<Date, List<Amendment>> {
  var repeals = Map<Date, List<Amendment>>()
  for definition in asked.book.needed_for(asked.target) {
    for paragraph, version in @law[definition] {
      if version is not none { continue }
      repeal = @untold_amendments(asked, Place { definition, paragraph }).last() else continue
      repeals.get_or_insert(repeal.day, []).push(repeal)
    }
  }

  repeals
}

// Also settles today afresh. Returns none if undoing the repeals would alter the result, or the day
// on which time brought it.
fn Shortfall.with_repeals_undone(
  self,
  asked: Question,
  repeals: [Amendment],
) -> (Shortfall, List<Settlement>)? {
  if repeals.is_empty() { return none }
  var undone = copy self
  for each in repeals {
    place = each.difference.place
    undone.law[place.definition][place.paragraph] = each.difference.before
    undone.revived[place] = day_before(each.day)
  }

  if not is_free_of_circles(undone.law, asked) { return none }
  if @passing is some(change) and asked.outcome(undone.law, change.since) != change.before {
    return none
  }

  settled = asked.settle(undone.law, @today)
  if evaluate.final_outcome(settled) == @actual { (undone, settled) } else { none }
}
