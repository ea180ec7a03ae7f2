// Compares `check` with the model on random regulations, and runs its examples through `eval`.
import random
import ../cases { Cases }
import ../facts
import ../helpers { january, question_about, sections }
import ../main { Output, eval, try_cases }
import ../model { World }
import ../spans { Span }
import ../trials

const boats_tried: [Int] = [2, 0, 1]

fn check_fee(world: World, first: Int, last: Int) -> Output {
  asked = question_about(world)
  given = trials.parse("boats = 2, 0 to 2\nholds = yes", asked.book.facts)
  period = Span { first: january(first), last: january(last) }
  try_cases(asked.book, asked.target, Cases(asked.book, asked.target, given), period)
}

// Saves the example under a heading, and runs `eval` on it.
fn expect_eval_shows(world: World, block: Str) {
  lines = block.lines()
  var asked = question_about(world)
  asked.case = facts.parse(lines[3..].map(line => line.trim()).join("\n"), asked.book.facts)
  shown = sections(eval(asked, helpers.day(lines[2].trim().trim_prefix("fee on ")[..10])).text)
  expect shown[0] == lines[2].trim()

  if lines[0].strip_prefix("Gap in ") is some(name) {
    expect shown[0].ends_with("no provision for {name} applies")
  } else if lines[0].strip_prefix("Failure in ") is some(label) {
    why = shown[0].cut_text("because ").1 else panic("there's a reason")
    expect shown.any(part => part.contains("\n  {label} applies, but {why}\n"))
  } else {
    (name, some(labels)) =
      lines[0].trim_prefix("Conflict over ").cut_text(": ") else panic("it's a conflict")
    expect shown[0].ends_with("provisions conflict over {name}")
    all = shown.join("\n")
    amounts = labels.split_text(", ").filter_map(label => {
      all.lines()
        .filter_map(line => line.strip_prefix("  {label} applies, and gives ")?.to_int())
        .first()
    })

    expect amounts.size == 2 and amounts[0] != amounts[1]
  }
}

// Returns the report.
fn expect_true_check(seed: u64, may_reverse: Bool, has_last_resorts: Bool) -> Text {
  var rng = random.new(seed), world = model.random_world(edit rng, may_reverse, has_last_resorts)
  first = 1 + rng.below(4)
  last = first + rng.below(model.last_day)
  output = check_fee(world, first, last)
  expect output.text == world.checked(boats_tried, first, last)

  problems = sections(output.text)[1..].filter(block => not block.starts_with("Never prevailed"))
  for block in problems { expect_eval_shows(world, block) }

  var is_all_answered = true
  for member in [false, true] {
    for boats in boats_tried {
      asked = question_about(World { ..world, case: model.Case { member, boats } })
      for day in first..=last {
        if not eval(asked, january(day)).has_answer { is_all_answered = false }
      }
    }
  }

  expect output.has_answer == is_all_answered and problems.is_empty() == is_all_answered
  output.text
}

test "check prints what the model does, and eval bears it out" (
  seed: u64,
  may_reverse: Bool,
  has_last_resorts: Bool,
) {
  _ = expect_true_check(seed, may_reverse, has_last_resorts)
}

test "check is right about the first 300 worlds, which have every kind of report" {
  set_time_limit(120s)
  may_reverse = each(false, true)
  has_last_resorts = each(false, true)
  reports = List.filled_by(300, seed => expect_true_check(u64(seed), may_reverse, has_last_resorts))
  for words in [
    "some day: 0", "Conflict over fee", "Conflict over base", "Gap in rate", "Failure",
  ] {
    expect reports.count(text => text.contains(words)) >= 3
  }

  expect reports.any(text => text.count("Conflict over fee") > 1)
}
