// Checks each entry in the timelines of random regulations against the model.
import ./blame {
  blamed, day_made, days_amended, decisive_labels, expect_no_scapegoat, expect_to_blame, labels_of,
}
import ./helpers { describe, january, question_about }
import ./model { World }
import ./rare_worlds

// Expects that no listed paragraph could give way to one whose amendments were all made before it.
fn expect_none_sooner(unamended: World, asked: Question, late: Delayed, law_day: Int) {
  listed = labels_of(asked, late.remedy.differences)

  // A repealed paragraph that has taken one's place was judged under another law.
  if not blamed(asked, late.remedy.amendments).all(label => listed.has(label)) { return }

  actual = unamended.amended(listed, law_day).described()
  decisive = decisive_labels(unamended, law_day)
  for rival in model.Name.all.flat_map(name => unamended.labels(name)) {
    made = days_amended(unamended, rival, law_day).last() else continue
    for step in late.remedy.amendments {
      label = blamed(asked, [step])[0]
      if made >= day_made(asked, step).day or listed.has(rival) { continue }
      if decisive.has(label) and not decisive.has(rival) { continue }
      swapped = listed.filter(other => other != label) + [rival]
      expect unamended.amended(swapped, law_day).described() != actual
    }
  }
}

fn with_steps(take world: World, asked: Question, steps: [Amendment]) -> World {
  for step in steps {
    world = world.amended(blamed(asked, [step]), day_made(asked, step).day)
  }

  world
}

// Expects that none of these versions, had it stayed in force, would have ended the old result
// early.
fn expect_none_early(world: World, asked: Question, steps: [Amendment], change: Change) {
  for step in steps {
    kept = with_steps(world.on(change.since.day), asked, [step])
    expect kept.described() == describe(change.before)
  }
}

fn expect_all_explained(world: World) {
  asked = question_about(world)
  (start, end) = (january(2), january(model.last_day))
  var named = world.on(2), passing: Change? = none
  told = events(asked, start, end)
  for at, event in told {
    if event is :delayed(late) {
      named.today = late.checkpoint.today.day

      // A change through time comes before its day's amendments.
      var law_day = late.checkpoint.dated.day
      if passing is some(change) and change.day == late.checkpoint.dated {
        law_day -= 1
        expect_none_early(world, asked, late.remedy.amendments, change)
      }

      // A list is only about a later day than its date if that's what the next change starts from.
      if late.checkpoint.today != late.checkpoint.dated {
        some(:change(next)) = told.get(at + 1) else panic("it comes before a change")
        expect next.since == late.checkpoint.dated and next.day == late.checkpoint.today
        expect world.on(law_day).described() != describe(next.before)
      }

      actual = World { ..world.on(law_day), today: named.today }.described()
      expect named.described() == describe(late.result_without)
        and not late.remedy.differences.is_empty()
      expect_to_blame(named, labels_of(asked, late.remedy.differences), law_day)
      expect_no_scapegoat(
        named,
        labels_of(asked, late.remedy.differences),
        law_day,
        is_delayed: true,
      )
      expect_none_sooner(named, asked, late, law_day)

      // The steps are what's printed, so they too have to be enough, with no paragraph to spare.
      expect with_steps(named, asked, late.remedy.amendments).described() == actual
      for step in late.remedy.amendments {
        expect start < day_made(asked, step) <= january(law_day)
        others =
          late.remedy.amendments.filter(other => other.difference.place != step.difference.place)
        expect with_steps(named, asked, others).described() != actual
      }
    }

    named = with_steps(named, asked, event.named())
    passing = none
    if event is :change(change) and change.amendments.is_empty() { passing = change }
  }

  named.today = model.last_day
  expect named.described() == world.on(model.last_day).described()
}

test "all the amendments that are named turn the first day's result into the last's" (
  seed: u64,
  may_reverse: Bool,
  has_last_resorts: Bool,
) {
  expect_all_explained(model.world_from(seed, may_reverse, has_last_resorts))
}

test "the named amendments give the last day's result in each of the first 2,000 worlds" {
  set_time_limit(120s)
  may_reverse = each(false, true)
  has_last_resorts = each(false, true)
  for seed in 0..2000 {
    expect_all_explained(model.world_from(u64(seed), may_reverse, has_last_resorts))
  }
}

test "a list is right where paragraphs are amended twice, and only tell later" {
  expect_all_explained(rare_worlds.amended_twice)
}

test "a list is right where a sooner amendment would do, but not with the others of its time" {
  expect_all_explained(rare_worlds.sooner_rival)
}

test "a list is right where two repealed paragraphs only bring the change on its day together" {
  expect_all_explained(rare_worlds.repealed_pair)
}
