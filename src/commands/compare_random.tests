// Reads comparisons of random regulations as a person would, with the model to work out the law.
import time { Date }
import ../helpers { january, question_about, sections }
import ../main { compare }
import ../model { World }
import ../rare_worlds

// The last of the model's days that the text mentions.
fn day_in(text: Str) -> Int {
  (text.words().filter_map(word => Date.parse(word)).last() else panic("it has a date")).day
}

// The day that an entry in a comparison's timeline ends on.
fn day_of(entry: Str) -> Int { day_in(entry.cut('\n').0.cut(':').0.trim_suffix(".")) }

fn is_change(entry: Str) -> Bool { entry.cut(' ').0 is "On" | "Between" }

// The label and the day of each amendment that the entry names.
fn amendments_in(entry: Str) -> List<(Text, Int)> {
  var found = List<(Text, Int)>()
  for line in entry.lines() {
    if line.words().list() is [label, verb, ..] and verb is "came" | "was" | "ceased" {
      found.push((label, day_in(line) + if verb == "ceased" { 1 } else { 0 }))
    }
  }

  found
}

fn old_result(change: Str) -> Text {
  results = change.cut_text(": ").1 else panic("a change has results")
  results.cut_text(" -> ").0.trim_prefix("no answer, because ")
}

// Expects that the law which a reader has followed so far gives the result that a change starts
// from.
fn expect_old_result(world: World, followed: World, heading: Str, is_second_of_day: Bool) {
  (dates, before) = (heading.cut(':').0, old_result(heading))
  day = day_in(dates)
  eve = if dates.starts_with("On") { day - 1 } else { day_in(dates.cut_text(" and ").0) }

  // If time moved the result that very day, it's what the day's amendments started from.
  today = if is_second_of_day or world.on(eve).described() != before { day } else { eve }
  expect World { ..followed, today }.described() == before
}

// Reads a comparison from the top, and makes each amendment that it names to the first day's law.
fn expect_reader_can_follow(world: World) {
  entries = sections(compare(question_about(world), january(2), january(model.last_day)).text)[1..]
  var followed = world.on(2), shown = ""
  for at, entry in entries {
    if entry == "No amendment changed the result." { continue }

    // A list for an old result has the day before's date, even if that day's result came and went
    // unseen.
    is_eve_unseen = at > 0
      and not is_change(entries[at - 1])
      and is_change(entry)
      and old_result(entry) != world.on(followed.today).described()
      and day_of(entry) == followed.today + 1
    if day_of(entry) > followed.today and not is_eve_unseen {
      expect followed.described() == world.on(followed.today).described()
    }

    followed.today = day_of(entry)
    if is_change(entry) {
      shown = entry.lines()[0]
      is_second_of_day =
        entries[..at].any(earlier => is_change(earlier) and day_of(earlier) == followed.today)
      expect_old_result(world, followed, shown, is_second_of_day)
    }

    next_change = entries[at + 1..].first_where(later => is_change(later))
    is_interim = next_change is some(next) and day_of(next) == followed.today
    for (label, made) in amendments_in(entry) {
      expect if is_interim { made < followed.today } else { made <= followed.today }
      followed = followed.amended([label], made)
    }

    // An amount that was never payable has to say so, and no other may.
    expect entry.ends_with(", before the amendments of {january(followed.today)}")
      == (is_change(entry) and is_interim)

    // A change's result has to follow by the end of its entry, or of a delayed one just after it.
    is_continued =
      entries.get(at + 1) is some(next) and not is_change(next) and day_of(next) == followed.today
    if not shown.is_empty() and not is_continued {
      expect shown.replace("no answer, because ", "").ends_with(" -> {followed.described()}")
      shown = ""
    }
  }

  for today in [followed.today, model.last_day] {
    expect World { ..followed, today }.described() == world.on(today).described()
  }
}

test "each result that compare shows follows from the amendments that it has named" (
  seed: u64,
  may_reverse: Bool,
  has_last_resorts: Bool,
) {
  expect_reader_can_follow(model.world_from(seed, may_reverse, has_last_resorts))
}

test "a reader can follow the comparison in each of the first 1,000 worlds" {
  set_time_limit(120s)
  may_reverse = each(false, true)
  has_last_resorts = each(false, true)
  for seed in 0..1000 {
    expect_reader_can_follow(model.world_from(u64(seed), may_reverse, has_last_resorts))
  }
}

test "a reader can follow a comparison with delayed lists after its last change, and at its end" {
  expect_reader_can_follow(rare_worlds.two_closing_lists)
}

test "a reader can follow a comparison whose result came and went on the eve of an amendment" {
  expect_reader_can_follow(rare_worlds.unseen_eve)
}
