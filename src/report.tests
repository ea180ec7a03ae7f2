import random
import ./helpers { january, question, question_about, sections }
import ./model { Name, Rule, World }

fn report_for(lines: [Str]) -> Text {
  asked = question(lines)
  citations(asked.book, asked.on_day(january(1)), january(1))
}

test "rank that passes through an exception is spelled out" {
  expect report_for([
    "value fee: money",
    "provision A; from 2020-01-01; then fee = 9",
    "provision B; from 2020-01-01; overrides A; when no; then fee = 5",
    `provision C; says "Free."; from 2020-01-01 by "Act"; through 2030-01-01; overrides B; then fee = 0`,
  ]) == """
    fee on 2026-01-01: 0.00

    fee: 0.00
      C prevails
        "Free."
        in force from 2020-01-01 (Act) through 2030-01-01
      A applies, but is outranked by an exception to B

    """
}

test "an undecided exception is cited beside the provision that it might defeat" {
  expect report_for([
    "value fee: money",
    "fact child: yes or no",
    "provision A; from 2020-01-01; then fee = 9",
    "provision B; from 2020-01-01; overrides A; when child; then fee = 5",
  ]) == """
    fee on 2026-01-01: no answer, because the case doesn't give child

    fee: no answer, because the case doesn't give child
      A applies, and gives 9.00
        in force from 2020-01-01
      B may apply, but the case doesn't give child
        in force from 2020-01-01

    """
}

test "a value is cited if it ruled out an exception, but not if only a loser used it" {
  text = report_for([
    "value fee: money",
    "value limit: number",
    "value old_rate: money",
    "value gap: number",
    "provision A; from 2020-01-01; then fee = old_rate",
    "provision B; from 2020-01-01; overrides A; then fee = 5",
    "provision C; from 2020-01-01; overrides B; when limit > 3 and gap > 0; then fee = 0",
    "provision L; from 2020-01-01; then limit = 3",
    "provision R; from 2020-01-01; then old_rate = 9",
  ])
  expect text.lines().filter(line => line.ends_with("prevails")) == ["  B prevails", "  L prevails"]
  expect not text.contains("no answer")
}

test "an explanation accounts for every fact, paragraph and version" {
  rules: [Str] = [
    "value fee: money",
    "fact child: yes or no",
    "fact income: money",
    "provision A; from 2020-01-01; through 2024-12-31; then fee = 8",
    `provision A; says "Nine."; from 2025-01-01; then fee = 9`,
    "provision B; from 2020-01-01; overrides A; when child; then fee = 5",
    "provision C; from 2020-01-01; overrides A, B; when income < 10; then fee = income / 2",
    "provision D; from 2020-01-01; when income < 1; then fee = 0",
    "provision E; from 2030-01-01; then fee = 0",
  ]
  asked = question(rules, "income = 4")
  expect explanation(asked.book, asked.case, asked.on_day(january(1)), january(1)) == """
    fee on 2026-01-01: 2.00

    The case
      child isn't given
      income = 4.00

    fee: 2.00
      A applies, but is overridden by C
        "Nine."
        in force from 2025-01-01
        then fee = 9
        (the version at line 4 runs from 2020-01-01 through 2024-12-31)
      B may apply, but is overridden by C
        in force from 2020-01-01
        overrides A
        when child
        then fee = 5
      C prevails
        in force from 2020-01-01
        overrides A, B
        when income < 10
        then fee = income / 2
      D doesn't apply
        in force from 2020-01-01
        when income < 1
        then fee = 0
      E isn't in force
        (the version at line 26 runs from 2030-01-01)

    """
}

test "an exception that names a provision twice is cited once" {
  expect report_for([
    "value fee: money",
    "provision A; from 2020-01-01; then fee = 9",
    "provision B; from 2020-01-01; overrides A, A; when no; then fee = 5",
    "provision C; from 2020-01-01; overrides B, D, D; then fee = 0",
    "provision D; from 2020-01-01; then fee = 1",
  ])
      .lines()
      .last_items(2)
    == ["  A applies, but is outranked by an exception to B", "  D applies, but is overridden by C"]
}

test "values are listed in one order on every day, if no amendment reverses it" {
  text = report_for([
    "value fee: money\nvalue a: money\nvalue b: money",
    "provision F; from 2020-01-01; then fee = a + b",
    "provision A; from 2020-01-01; through 2020-12-31; then a = b",
    "provision A; from 2021-01-01; then a = 1",
    "provision B; from 2020-01-01; then b = 2",
  ])
  expect text.lines().filter(line => line.ends_with("prevails"))
    == ["  F prevails", "  A prevails", "  B prevails"]
}

// A space, or a break in a clause that's indented by 2, with comments indented by up to `deepest`.
fn random_gap(edit rng: random.Rng, deepest: Int) -> Text {
  if rng.below(2) == 0 { return " " }
  var text = "\n"
  for _ in 0..rng.below(3) {
    comment = ["", "#", "# Check this.", `#6" wide`, `# says "so`][rng.below(5)]
    text.add("{" ".repeat(rng.below(deepest + 1))}{comment}\n")
  }

  text + ["   ", "      ", "\t"][rng.below(3)]
}

test "a citation has all the wording and no comment, however the lines are wrapped" (seed: u64) {
  var rng = random.new(seed)
  vocabulary = ["berth", "#3", "#", "##", "a#b", "says", "from", "provision", "//", "£1.", "“so”"]
  var wording: Text = vocabulary[rng.below(vocabulary.size)]
  var says = "says{random_gap(edit rng, 6)}\"{wording}"
  for _ in 0..rng.below(8) {
    word = vocabulary[rng.below(vocabulary.size)]
    wording.add(" {word}")
    says.add("{random_gap(edit rng, 2)}{word}")
  }

  // Anywhere else, even in other quotations, a comment can be indented by any amount.
  var clauses: List<Text> = ["{says}\""]
  for clause in [`from 2020-01-01 by "Act that says so"`, `when "a b" is "a b"`, "then fee = 1"] {
    words = clause.words().list()
    clauses.push(words[0] + words[1..].map(word => "{random_gap(edit rng, 6)}{word}").join(""))
  }

  rng.shuffle(edit clauses)
  rules = clauses.map(clause => "  {clause}{random_gap(edit rng, 6)}\n").join("")
  expect sections(report_for(["value fee: money", "provision A", rules]))[1]
    == "fee: 1.00\n  A prevails\n    \"{wording}\"\n    in force from 2020-01-01 (Act that says so)"
}

fn expected_outcome(world: World, name: Name) -> Text {
  if world.answer(name) is :lacking(why) {
    "no answer, because {why}"
  } else {
    world.described(name)
  }
}

fn expected_headline(world: World) -> Text {
  "fee on {model.date_text(world.today)}: {expected_outcome(world, :fee)}"
}

fn expected_status(world: World, rule: Rule) -> Text {
  verdict = world.verdict(rule)
  if verdict is :not_met { return "doesn't apply" }
  if world.is_outranked(rule) {
    opening = if verdict is :met { "applies" } else { "may apply" }
    above = world.rules_for(rule.defines).filter(other => other.names.has(rule.label))
    exceptions = above.filter(other => world.verdict(other) is :met)
    if not exceptions.is_empty() {
      return "{opening}, but is overridden by {listed(exceptions)}"
    }

    go_betweens = above.filter(other => world.is_outranked(other))
    return "{opening}, but is outranked by an exception to {listed(go_betweens)}"
  }

  if verdict is :unsure(why) { return "may apply, but {why}" }
  match world.gives(rule) {
    :lacking(why) => "applies, but {why}"
    :amount(_) if world.answer(rule.defines) is :amount(_) => "prevails"
    :amount(amount) => "applies, and gives {amount}"
  }
}

fn listed(rules: [Rule]) -> Text { rules.map(rule => copy rule.label).join(", ") }

// The dates show which of the label's versions is cited.
fn expected_citation(world: World, rule: Rule) -> Text {
  "\n  {rule.label} {expected_status(world, rule)}"
    + "\n    in force from {model.date_text(rule.first)} through {model.date_text(rule.last)}"
}

// Expects the fee's section first, and each value's ahead of those that it uses that day.
fn expect_sections(world: World, printed: [Text], expected: [Text]) {
  expect printed[0] == expected[0]
  expect printed.sorted() == expected.sorted()

  names = printed.map(section => Name.from_name(section.cut(':').0) else panic("it has a heading"))
  for at, name in names {
    expect not world.inputs(name).any(used => names[..at].has(used))
  }
}

test "eval and compare cite just the provisions that the model relies on" (
  seed: u64,
  may_reverse: Bool,
  has_last_resorts: Bool,
) {
  var rng = random.new(seed)
  world =
    model.random_world(edit rng, may_reverse, has_last_resorts).on(1 + rng.below(model.last_day))
  asked = question_about(world)
  on = january(world.today)
  printed = sections(citations(asked.book, asked.on_day(on), on))
  expect printed[0] == expected_headline(world)
  expect_sections(world, printed[1..], world.relied_on().map(name => {
    var text = "{name.name}: {expected_outcome(world, name)}"
    for rule in world.standing(name) { text.add(expected_citation(world, rule)) }
    for rule in world.rules_for(name) {
      if world.verdict(rule) is :met and world.is_outranked(rule) {
        text.add("\n  {rule.label} {expected_status(world, rule)}")
      }
    }

    text
  }))

  short = summary(asked.book, asked.on_day(on), on)
  (heading, cited) = short.trim().cut_text("\n  citing ")
  expect heading == expected_headline(world)
  expect (cited else "").words().map(label => "{label.trim_suffix(",")}").sorted()
    == world.relied_on()
      .flat_map(name => world.standing(name))
      .map(rule => copy rule.label)
      .sorted()
}

test "explain says of each paragraph what the model does" (
  seed: u64,
  may_reverse: Bool,
  has_last_resorts: Bool,
) {
  var rng = random.new(seed)
  world =
    model.random_world(edit rng, may_reverse, has_last_resorts).on(1 + rng.below(model.last_day))
  asked = question_about(world)
  on = january(world.today)
  report = explanation(asked.book, asked.case, asked.on_day(on), on)
  printed = sections(report.lines().filter(line => not line.contains("(the version at")).join("\n"))
  expect printed[0] == expected_headline(world)
  expect_sections(world, printed[2..], world.mentioned().map(name => {
    var text = "{name.name}: {expected_outcome(world, name)}"
    for label in world.labels(name) {
      if world.version(label) is some(rule) {
        text.add("{expected_citation(world, rule)}\n    {rule.logic().join("\n    ")}")
      } else {
        text.add("\n  {label} isn't in force")
      }
    }

    text
  }))
}

fn expected_amendment(world: World, label: Str, number: Int) -> Text {
  (was, now) = (world.on(number - 1).version(label), world.on(number).version(label))
  var text = match (was, now) {
    (none, _) => "  {label} came into force on {model.date_text(number)}"
    (_, none) => "  {label} ceased to have effect after {model.date_text(number - 1)}"
    else => "  {label} was replaced on {model.date_text(number)}"
  }

  if was is some(rule) {
    text.add("\n    was:\n      {rule.logic().join("\n      ")}")
  }

  if now is some(rule) {
    text.add("\n    now:\n      {rule.logic().join("\n      ")}")
  }

  text
}

test "the timeline quotes each blamed paragraph as the model has it, before and after" (
  seed: u64,
  may_reverse: Bool,
  has_last_resorts: Bool,
) {
  var rng = random.new(seed)
  world = model.random_world(edit rng, may_reverse, has_last_resorts)
  asked = question_about(world)
  found = changes.between(asked, january(1), january(model.last_day))
  printed = sections(timeline(asked.book, asked.target, found.map(change => Event.change(change))))
  expect printed.size == max(found.size, 1)
  for at, change in found {
    (heading, cause) = printed[at].cut('\n')
    number = change.day.day
    unamended = World { ..world.on(number - 1), today: number }
    if change.amendments.is_empty() {
      is_payable = unamended.described() == world.on(number).described()
      warning: Text = if is_payable { "" } else { ", before the amendments of {change.day}" }
      expect (cause else "") == "  through the passing of time{warning}"
      continue
    }

    before = expected_outcome(unamended, :fee)
    expect heading == "On {change.day}: {before} -> {expected_outcome(world.on(number), :fee)}"
    quoted = change.amendments.map(each => {
      paragraph = asked.book.paragraph_at(each.difference.place)
      expected_amendment(world, paragraph.label, number)
    })

    expect (cause else "") == quoted.join("\n")
  }
}
