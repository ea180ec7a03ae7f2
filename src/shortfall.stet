// Chooses what a "no difference at first" list names, when the amendments that a timeline has named
// so far fall short of a result. The stages are in order below:
//
// 1. Blame some paragraphs, as for any change.
// 2. Break each one's leap from the named law to the real law into the amendments that tell.
// 3. If others took effect sooner and would do as well, swap them in, and go back to stage 2.
// 4. If an amendment only took over from a paragraph that was repealed that day, suppose that it
//    hadn't been repealed, and go back to stage 1.
import time { Date }
import ./agenda { Agenda }
import ./amendment { Amendment, amended, day_before, is_edition_of, made_on, turning_days }
import ./blame { Inquiry, are_to_blame, has_none_to_spare }
import ./changes { Change }
import ./evaluate { Edition, Settlement }
import ./question { Question }
import ./rulebook { Place }
import ./suspicion { Suspicions }
import ./value { Outcome }

// The `named` edition doesn't give the `actual` result, which `law` gives `today`.
pub data Shortfall {
  named: Edition,
  law: Edition,                  // As it stood on `law_day`, but for what's `revived`.
  last_named: Map<Place, Date>,  // When each paragraph's latest named amendment was made.
  // The last day of each paragraph whose repeal has been undone.
  revived: Map<Place, Date> = Map(),
  start: Date,
  law_day: Date,
  today: Date,
  actual: Outcome,
  passing: Change?,  // The change through time that brought that result, if one did.
}

// What makes up a shortfall.
pub data Remedy {
  leaps: List<Amendment>,  // One for each paragraph, which may leap over several versions.
  // The same, as they were really made, less any that made no difference. One that only took over
  // from a repealed paragraph gives way to that.
  steps: List<Amendment>,
}

pub spec fn Shortfall.is_about(self, asked: Question) -> Bool {
  is_edition_of(@named, asked.book) and is_edition_of(@law, asked.book)
}

// Whether its law gives its actual result, by way of these settlements.
pub spec fn Shortfall.comes_from(self, asked: Question, settled: [Settlement]) -> Bool {
  asked.settle(@law, @today) returns _
    and identical(settled, asked.settle(@law, @today)[..])
    and @actual == evaluate.final_outcome(settled)
}

// Whether these are some of `all`, and give the actual result with none to spare.
spec fn Shortfall.is_made_up_by(
  self,
  asked: Question,
  kept: [Amendment],
  all: [Amendment],
) -> Bool {
  has_none_to_spare(kept, asked, @named, @today, @actual)
    and asked.outcome_with(@named, kept, @today) == @actual
    and every each in kept { all.has(each) }
}

// Goes through all the stages, given how the law `settled` today.
pub fn Shortfall.remedy(self, asked: Question, settled: [Settlement]) -> Remedy {
  proved require @is_about(asked) and @comes_from(asked, settled)
  claim are_to_blame(result.leaps, asked, @named, @law, @today)

  Remedy { leaps, steps } = @remedy_in_own_law(asked, settled)
  Remedy { leaps, steps: @traced_through_repeals(asked, steps) }
}

// Stage 1, and then stages 2 and 3.
fn Shortfall.remedy_in_own_law(self, asked: Question, settled: [Settlement]) -> Remedy {
  proved require @is_about(asked) and @comes_from(asked, settled)
  claim are_to_blame(result.leaps, asked, @named, @law, @today)

  @earliest_remedy(asked, blame.inquire(asked, @named, @law, settled, @today))
}

// Takes stages 2 and 3 in turn, until there's nothing left to swap.
fn Shortfall.earliest_remedy(self, asked: Question, inquiry: Inquiry) -> Remedy {
  claim result.leaps == inquiry.culprits or @is_made_up_by(asked, result.leaps, inquiry.suspects)

  // A leap took effect with the last of its steps that tells. That's slow to find, so it's taken to
  // be the first step until the leap is kept. These days only ever move later, so the swaps end.
  all = inquiry.suspects
  var took_effect = Map.of(all, each => {
    (each.place, made_on(asked.book, @untold_steps(asked, each.place)[0]))
  })

  var kept = copy inquiry.culprits
  loop {
    places = Set.of(kept.map(each => each.place))
    leaps = all.filter(each => places.has(each.place))
    others = all.filter(each => not places.has(each.place))
    steps = @as_made(asked, leaps)
    for step in steps {
      took_effect[step.place] = max(took_effect[step.place], made_on(asked.book, step))
    }

    kept = @with_one_swapped(asked, leaps, others, inquiry.suspicions, took_effect)
      else return Remedy { leaps: kept, steps }
  }
}

// Stage 2. Breaks each paragraph's leap into the amendments that brought about the actual result.
fn Shortfall.as_made(self, asked: Question, leaps: [Amendment]) -> List<Amendment> {
  var law = amended(copy @named, leaps)
  var steps = List<Amendment>()
  var latest = List<Amendment>()
  for leap in leaps {
    telling = @telling_steps(asked, edit law, leap.place)
    latest.extend(telling.last_items(1))
    steps += telling
  }

  if steps == leaps { return steps }

  // One paragraph may have only been needed to undo a step of another, which has now been left out.
  kept = blame.pare_down(asked, @named, latest, @today, @actual)
  needed = Set.of(kept.map(each => each.place))
  steps.filter(step => needed.has(step.place))
}

// Of a blamed paragraph's untold amendments, those that alter today's result. It leaves `law` with
// the last of those, so that other paragraphs are judged by what gets named.
fn Shortfall.telling_steps(
  self,
  asked: Question,
  edit law: Edition,
  place: Place,
) -> List<Amendment> {
  steps = @untold_steps(asked, place)
  if steps.size == 1 { return steps }

  law[place.definition][place.paragraph] = steps[0].before

  // `outcomes` has the result before each telling step, and after the last.
  var telling = List<Amendment>(), outcomes: List<Outcome> = [asked.mixed_outcome(law, @today)]
  for step in steps {
    after = asked.outcome_with(law, [step], @today)
    if outcomes.find(after) is some(count) {
      // It's back to an earlier result, so any steps since then have come to nothing.
      telling.truncate(count)
      outcomes.truncate(count + 1)
    } else if not @would_move_change(asked, step) {
      telling.push(step)
      outcomes.push(after)
    }
  }

  if telling.last() is some(last) { law[place.definition][place.paragraph] = last.after }
  telling
}

// The paragraph's amendments since the last that was named, in order.
fn Shortfall.untold_steps(self, asked: Question, place: Place) -> List<Amendment> {
  paragraph = asked.book.definitions[place.definition].paragraphs[place.paragraph]
  since = @last_named.get(place) else @start
  until = @revived.get(place) else @law_day
  turning_days(paragraph).filter(day => since < day <= until).map(day => {
    Amendment {
      place,
      before: paragraph.version_on(day_before(day)),
      after: paragraph.version_on(day),
    }
  })
}

// Whether the change through time would have come on another day, had the step's version stayed in
// force. That's never so of the version that did.
fn Shortfall.would_move_change(self, asked: Question, step: Amendment) -> Bool {
  change = @passing else return false
  law = amended(copy @law, [step])
  if asked.mixed_outcome(law, change.since) != change.before { return true }
  if asked.mixed_outcome(law, change.day) != change.before { return false }

  // There are too many later days to try them all, so each is twice as far off as the last.
  var wait = 1
  while change.day.plus_days(wait) is some(later) {
    if asked.mixed_outcome(law, later) != change.before { return true }
    wait *= 2
  }

  false
}

// Stage 3. Returns none unless one of the leaps can give way to `others` that took effect before
// it.
fn Shortfall.with_one_swapped(
  self,
  asked: Question,
  leaps: [Amendment],
  others: [Amendment],
  suspicions: Suspicions,
  took_effect: Map<Place, Date>,
) -> List<Amendment>? {
  claim if result is some(kept) { @is_made_up_by(asked, kept, leaps + others) }

  for leap in leaps {
    // If the real result needs the leap, then one that it doesn't need could only do by chance.
    rivals = others.filter(other => {
      took_effect[other.place] < took_effect[leap.place]
        and (suspicions.is_decisive(other.place) or not suspicions.is_decisive(leap.place))
    })

    if rivals.is_empty() { continue }

    rest = leaps.filter(other => other != leap)
    standing_in = @stand_ins(asked, rest, rivals) else continue

    // `pare_down` clears the first ones first, so the decisive and the earliest come last.
    pool = (standing_in + rest).sorted_by(each => {
      (suspicions.is_decisive(each.place), time.days_between(took_effect[each.place], @today))
    })

    if @is_met_by(asked, pool) { return blame.pare_down(asked, @named, pool, @today, @actual) }
  }

  none
}

// Finds `rivals` that give the actual result when they're added to the `rest`: all of them, or else
// one.
fn Shortfall.stand_ins(
  self,
  asked: Question,
  rest: [Amendment],
  take rivals: List<Amendment>,
) -> List<Amendment>? {
  if @is_met_by(asked, rest + rivals) { return rivals }

  // There may be thousands, so this drops those that would make no difference, where that's quick
  // to see.
  mix = amended(copy @named, rest)
  if is_free_of_circles(mix, asked) {
    with_rivals = amended(copy mix, rivals)
    settled = asked.settle(mix, @today)
    judged = Suspicions.new(asked.book, asked.case, with_rivals, mix, settled, @today)
    rivals.retain(each => judged.is_decisive(each.place))
  }

  [try rivals.first_where(each => @is_met_by(asked, rest + [each]))]
}

fn Shortfall.is_met_by(self, asked: Question, amendments: [Amendment]) -> Bool {
  asked.outcome_with(@named, amendments, @today) == @actual
}

fn is_free_of_circles(mix: Edition, asked: Question) -> Bool {
  Agenda(asked.book, mix, asked.target).circular.is_empty()
}

// Stage 4. A step may have only taken over from a paragraph that was repealed that day, as when an
// Order renumbers a discount, or drops a spent charge. That paragraph took effect first, so it's
// listed, unless it had only taken over from another in its turn.
fn Shortfall.traced_through_repeals(
  self,
  asked: Question,
  take steps: List<Amendment>,
) -> List<Amendment> {
  proved require @is_about(asked)

  var tracing = Tracing { supposed: self, steps }
  loop {
    tracing = @traced_further(asked, tracing) else return tracing.steps
  }
}

// How far stage 4 has got: the shortfall with some repeals undone, and the steps that make that up.
data Tracing { supposed: Shortfall, steps: List<Amendment> }

// Undoes one more day's repeals. Returns none unless that puts a repealed paragraph in the list.
fn Shortfall.traced_further(self, asked: Question, tracing: Tracing) -> Tracing? {
  proved require tracing.supposed.is_about(asked)
  claim if result is some(further) { further.supposed.is_about(asked) }

  days = Set.of(tracing.steps.map(step => made_on(asked.book, step)))
  for day, repeals in tracing.supposed.untold_repeals(asked) {
    if not days.has(day) { continue }
    unlisted = repeals.filter(each => not tracing.steps.has(each))
    (supposed, settled) = tracing.supposed.with_repeals_undone(asked, unlisted) else continue
    steps = supposed.remedy_in_own_law(asked, settled).steps
    added = steps.filter(step => not tracing.steps.has(step))

    // Whether a step would move the change is judged by the real law, and not the supposed one.
    if added.any(step => supposed.revived.has(step.place))
        and added.all(
          step => made_on(asked.book, step) < day and not @would_move_change(asked, step)
        ) {
      return Tracing { supposed, steps }
    }
  }

  none
}

// The repeals that haven't been named, of paragraphs that are still out of force, by their day.
fn Shortfall.untold_repeals(self, asked: Question) -> Map<Date, List<Amendment>> {
  var repeals = Map<Date, List<Amendment>>()
  for definition in asked.book.needed_for(asked.target) {
    for paragraph, version in @law[definition] {
      if version is not none { continue }
      repeal = @untold_steps(asked, Place { definition, paragraph }).last() else continue
      repeals.get_or_insert(made_on(asked.book, repeal), []).push(repeal)
    }
  }

  repeals
}

// Also settles today afresh. Returns none if undoing the repeals would alter the result, or the day
// on which time brought it.
fn Shortfall.with_repeals_undone(
  self,
  asked: Question,
  repeals: [Amendment],
) -> (Shortfall, List<Settlement>)? {
  if repeals.is_empty() { return none }
  var undone = copy self
  for each in repeals {
    undone.law[each.place.definition][each.place.paragraph] = each.before
    undone.revived[each.place] = day_before(made_on(asked.book, each))
  }

  if not is_free_of_circles(undone.law, asked) { return none }
  if @passing is some(change) and asked.outcome(undone.law, change.since) != change.before {
    return none
  }

  settled = asked.settle(undone.law, @today)
  if evaluate.final_outcome(settled) == @actual { (undone, settled) } else { none }
}
