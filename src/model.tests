// Random regulations, and a slow reading of them that's taken from the spec and calls none of the
// program's code. Days are days of January 2026.
import random

pub const last_day = 8

// Each is a whole number, and only uses those after it, unless an Era has another order.
pub type Name = fee | rate | base

pub type Test = holds | not_holds | member | before(Int) | since(Int) | above(Name, Int)
pub type Condition = always | otherwise | only(Test) | both(Test, Test) | either(Test, Test)
pub type Amount = fixed(Int) | boats | days | less(Name, Int) | sum(Name, Name)

// A rule only names lower labels, so there are no circles.
pub data Rule {
  label: Text,
  first: Int,
  last: Int,
  names: List<Text>,
  condition: Condition,
  defines: Name,
  amount: Amount,
}

// The fact `holds` is always given, as yes.
pub data Case { member: Bool?, boats: Int? }

// `law` is those of the file's rules that count, whatever their dates.
pub data World { file: List<Rule>, case: Case, law: List<Rule> = [], today: Int = 1 }

pub type Answer = amount(Int) | lacking(why: Text)
pub type Verdict = met | not_met | unsure(why: Text)

// Days on which each value only uses those that come after it in `order`.
data Era { first: Int, last: Int, order: List<Name> }

pub fn date_text(day: Int) -> Text { "2026-01-{day.zero_pad(2)}" }

// A third of the worlds are plain: one value, fixed amounts and no `today`. Their rules agree more
// often, so more turns on rank. With `may_reverse`, none is, and the values change their order.
pub fn random_world(
  edit rng: random.Rng,
  may_reverse: Bool = false,
  has_last_resorts: Bool = false,
) -> World {
  is_plain = not may_reverse and rng.below(3) == 0
  var eras: List<Era> = [Era { first: 1, last: 31, order: [:fee, :rate, :base] }]
  if may_reverse {
    for first in [3 + rng.below(3), 6 + rng.below(3)] {
      var order = copy eras[0].order
      rng.shuffle(edit order)
      eras[eras.size - 1].last = first - 1
      eras.push(Era { first, last: 31, order })
    }
  }

  var file = random_rules(edit rng, :fee, 6, is_plain, eras)
  if not is_plain {
    for name in [Name.rate, Name.base] { file += random_rules(edit rng, name, 3, false, eras) }
  }

  rng.shuffle(edit file)
  if has_last_resorts { make_last_resorts(edit rng, edit file) }
  member = if rng.below(2) == 0 { none } else { some(rng.below(2) == 0) }
  boats = if rng.below(2) == 0 { none } else { some(rng.below(3)) }
  World { file, case: Case { member, boats } }
}

pub fn world_from(seed: u64, may_reverse: Bool, has_last_resorts: Bool) -> World {
  var rng = random.new(seed)
  random_world(edit rng, may_reverse, has_last_resorts)
}

// Turns some rules into last resorts, mostly those that would have left no gap. Others may still
// name them, and one label may take over from another. The rules beside them often turn on
// `member`, which may be missing.
fn make_last_resorts(edit rng: random.Rng, edit file: List<Rule>) {
  for at in 0..file.size {
    rule = file[at]
    has_rival = file.any(other => {
      other.condition is :otherwise
        and other.defines == rule.defines
        and other.first <= rule.last
        and rule.first <= other.last
    })

    if not has_rival and rng.below(4) < (if rule.condition is :always { 3 } else { 1 }) {
      file[at] = Rule { ..rule, names: [], condition: :otherwise }
    } else if has_rival and rng.below(2) == 0 {
      file[at].condition = :only(:member)
    }
  }
}

// Each label has one version or more, which may have gaps between them.
fn random_rules(
  edit rng: random.Rng,
  defines: Name,
  max_labels: Int,
  is_plain: Bool,
  eras: [Era],
) -> List<Rule> {
  var rules = List<Rule>()
  for number in 0..1 + rng.below(max_labels) {
    var first = 1 + rng.below(2)
    while first <= last_day {
      var last = first + rng.below(if is_plain { 5 } else { 8 })
      for era in eras {
        if first <= era.last < last and rng.below(5) > 0 { last = era.last }
      }

      spanned = eras.filter(era => era.first <= last and first <= era.last)
      usable = Name.all.filter(name => spanned.all(era => era.allows(defines, name)))
      var names = List<Text>()
      for lower in 0..number {
        if rng.below(if is_plain { 2 } else { 5 }) > 0 { names.push("{defines.name}{lower}") }
      }

      rules.push(Rule {
        label: "{defines.name}{number}",
        first,
        last,
        names,
        condition: if number == 0 and not is_plain {
          :always
        } else {
          random_condition(edit rng, usable, is_plain)
        },
        defines,
        amount: random_amount(edit rng, usable, is_plain),
      })

      first = last + if rng.below(if is_plain { 2 } else { 5 }) == 0 { 2 } else { 1 }
    }
  }

  rules
}

fn Era.allows(self, user: Name, used: Name) -> Bool {
  @order.filter(name => name == user or name == used) == [user, used]
}

fn random_condition(edit rng: random.Rng, usable: [Name], is_plain: Bool) -> Condition {
  one = random_test(edit rng, usable, is_plain)
  other = random_test(edit rng, usable, is_plain)
  match rng.below(5) {
    0 => :always
    1 => :both(one, other)
    2 => :either(one, other)
    else => :only(one)
  }
}

fn random_test(edit rng: random.Rng, usable: [Name], is_plain: Bool) -> Test {
  match rng.below(if is_plain { 4 } else { 10 }) {
    0 | 1 => :holds
    2 => :not_holds
    3 => :member
    4 | 5 if not usable.is_empty() => :above(usable[rng.below(usable.size)], rng.below(2))
    6 | 7 => :before(2 + rng.below(last_day - 1))
    else => :since(2 + rng.below(last_day - 1))
  }
}

fn random_amount(edit rng: random.Rng, usable: [Name], is_plain: Bool) -> Amount {
  match rng.below(if is_plain { 1 } else { 12 }) {
    1 => :boats
    2 => :days
    3..=6 if not usable.is_empty() => :less(usable[rng.below(usable.size)], rng.below(2))
    7..=8 if not usable.is_empty() => :sum(usable[0], usable[usable.size - 1])
    else => :fixed(rng.below(3))
  }
}

fn Test.written(self) -> Text {
  match self {
    :holds => "holds"
    :not_holds => "not holds"
    :member => "member"
    :before(day) => "today < {date_text(day)}"
    :since(day) => "today >= {date_text(day)}"
    :above(used, limit) => "{used.name} > {limit}"
  }
}

fn Amount.written(self) -> Text {
  match self {
    :fixed(amount) => "{amount}"
    :boats => "boats"
    :days => "days_between({date_text(1)}, today)"
    :less(used, discount) => "{used.name} - {discount}"
    :sum(one, other) => "{one.name} + {other.name}"
  }
}

// The rule's `overrides`, `when`, `otherwise` and `then` lines.
pub fn Rule.logic(self) -> List<Text> {
  var lines = List<Text>()
  if not @names.is_empty() { lines.push("overrides {@names.join(", ")}") }
  match @condition {
    :always => {}
    :otherwise => lines.push("otherwise")
    :only(one) => lines.push("when {one.written()}")
    :both(one, other) => lines.push("when {one.written()} and {other.written()}")
    :either(one, other) => lines.push("when {one.written()} or {other.written()}")
  }

  lines + ["then {@defines.name} = {@amount.written()}"]
}

// The values are declared in neither the order that they're needed in, nor its reverse.
pub fn World.rules_text(self) -> Text {
  var text = "fact holds: yes or no\nfact member: yes or no\nfact boats: whole number\n"
  for name in [Name.rate, Name.fee, Name.base] { text.add("value {name.name}: whole number\n") }
  for rule in @file {
    text.add("provision {rule.label}\n from {date_text(rule.first)}\n")
    text.add(" through {date_text(rule.last)}\n {rule.logic().join("\n ")}\n")
  }

  text
}

pub fn World.case_text(self) -> Text {
  var text = "holds = yes\n"
  if @case.member is some(is_member) {
    text.add("member = {if is_member { "yes" } else { "no" }}\n")
  }

  if @case.boats is some(count) { text.add("boats = {count}\n") }
  text
}

pub fn World.on(self, day: Int) -> World {
  World { ..self, law: @file.filter(rule => rule.first <= day <= rule.last), today: day }
}

// The world with just these labels brought up to the given day.
pub fn World.amended(self, labels: [Text], day: Int) -> World {
  newer = @on(day).law.filter(rule => labels.has(rule.label))
  World { ..self, law: newer + @law.filter(rule => not labels.has(rule.label)) }
}

// The labels that define a value, in the order that the file first has them.
pub fn World.labels(self, name: Name) -> List<Text> {
  var labels = List<Text>()
  for rule in @file {
    if rule.defines == name { labels.push_unique(rule.label) }
  }

  labels
}

pub fn World.version(self, label: Str) -> Rule? { @law.first_where(rule => rule.label == label) }

pub fn World.rules_for(self, name: Name) -> List<Rule> {
  @labels(name).filter_map(label => @version(label))
}

fn verdict_of(is_met: Bool) -> Verdict {
  if is_met { :met } else { :not_met }
}

fn World.passes(self, tried: Test) -> Verdict {
  match tried {
    :holds => :met
    :not_holds => :not_met
    :member => verdict_of(@case.member else return :unsure("the case doesn't give member"))
    :before(day) => verdict_of(@today < day)
    :since(day) => verdict_of(@today >= day)
    :above(used, limit) => match @answer(used) {
      :amount(amount) => verdict_of(amount > limit)
      :lacking(why) => :unsure(why)
    }
  }
}

pub fn World.verdict(self, rule: Rule) -> Verdict {
  match rule.condition {
    :always => :met
    :otherwise => @is_any_other_case(rule.defines)
    :only(one) => @passes(one)
    :both(one, other) => match (@passes(one), @passes(other)) {
      (:not_met, _) | (_, :not_met) => :not_met
      (:unsure(why), _) | (_, :unsure(why)) => :unsure(why)
      else => :met
    }
    :either(one, other) => match (@passes(one), @passes(other)) {
      (:met, _) | (_, :met) => :met
      (:unsure(why), _) | (_, :unsure(why)) => :unsure(why)
      else => :not_met
    }
  }
}

// Whether no rule but a last resort is left that prevails, or that keeps the value from an answer.
fn World.is_any_other_case(self, name: Name) -> Verdict {
  others = World {
    ..self,
    law: @law.filter(rule => rule.defines != name or rule.condition is not :otherwise),
  }

  if others.rules_for(name).any(rule => @verdict(rule) is :met) { return :not_met }
  blocking = others.standing(name).first() else return :met
  @verdict(blocking)
}

// What the rule gives if it applies.
pub fn World.gives(self, rule: Rule) -> Answer {
  match rule.amount {
    :fixed(amount) => :amount(amount)
    :boats => :amount(@case.boats else return :lacking("the case doesn't give boats"))
    :days => :amount(@today - 1)
    :less(used, discount) => match @answer(used) {
      :amount(amount) if amount >= discount => :amount(amount - discount)
      :amount(_) =>
        :lacking("{rule.defines.name} would be -1, which isn't a whole number (0 or more)")
      :lacking(why) => :lacking(why)
    }
    :sum(one, other) => match (@answer(one), @answer(other)) {
      (:amount(a), :amount(b)) => :amount(a + b)
      (:lacking(why), _) | (_, :lacking(why)) => :lacking(why)
    }
  }
}

fn World.ranks_above(self, upper: Rule, lower: Rule) -> Bool {
  upper.names.has(lower.label)
    or @law.any(middle => upper.names.has(middle.label) and @ranks_above(middle, lower))
}

pub fn World.is_outranked(self, rule: Rule) -> Bool {
  @law.any(other => @ranks_above(other, rule) and @verdict(other) is :met)
}

pub fn World.standing(self, name: Name) -> List<Rule> {
  @rules_for(name).filter(rule => {
    not @is_outranked(rule) and match @verdict(rule) {
      :met => true
      :unsure(_) => rule.condition is not :otherwise
      :not_met => false
    }
  })
}

// Whether the rule applies, and nothing that ranks above it could.
fn World.is_sure_to_stand(self, rule: Rule) -> Bool {
  @verdict(rule) is :met
    and @law.all(other => not @ranks_above(other, rule) or @verdict(other) is :not_met)
}

pub fn World.answer(self, name: Name) -> Answer {
  if @depends_on_itself(name) { return :lacking("{name.name} depends on itself") }

  var certain = Set<Int>()
  for rule in @rules_for(name) {
    if @is_sure_to_stand(rule) and @gives(rule) is :amount(amount) { certain.add(amount) }
  }

  if certain.size > 1 { return :lacking("provisions conflict over {name.name}") }

  var amounts = List<Int>()
  for rule in @standing(name) {
    if @verdict(rule) is :unsure(why) { return :lacking(why) }
    given = @gives(rule)
    :amount(amount) = given else return given
    amounts.push_unique(amount)
  }

  match amounts {
    [] => :lacking("no provision for {name.name} applies")
    [agreed] => :amount(agreed)
    else => :lacking("provisions conflict over {name.name}")
  }
}

// The value's amount, or why there's none.
pub fn World.described(self, name: Name = :fee) -> Text {
  match @answer(name) {
    :amount(amount) => "{amount}"
    :lacking(why) => why
  }
}

fn Condition.mentions(self, name: Name) -> Bool {
  match self {
    :always | :otherwise => false
    :only(one) => one is :above(used, _) and used == name
    :both(one, other) | :either(one, other) =>
      Condition.only(one).mentions(name) or Condition.only(other).mentions(name)
  }
}

fn Amount.mentions(self, name: Name) -> Bool {
  match self {
    :fixed(_) | :boats | :days => false
    :less(used, _) => used == name
    :sum(one, other) => one == name or other == name
  }
}

fn Rule.mentions(self, name: Name) -> Bool { @condition.mentions(name) or @amount.mentions(name) }

// The values that `start` leads to, by one link or more.
fn reached_from(start: Name, links: fn(Name, Name) -> Bool) -> List<Name> {
  var found = Name.all.filter(name => links(start, name)), done = 0
  while done < found.size {
    found += Name.all.filter(name => not found.has(name) and links(found[done], name))
    done += 1
  }

  found
}

// The values that the law works this one out from, whatever the conditions come to.
pub fn World.inputs(self, name: Name) -> List<Name> {
  reached_from(name, (user, used) => @law.any(rule => rule.defines == user and rule.mentions(used)))
}

pub fn World.depends_on_itself(self, name: Name) -> Bool { @inputs(name).has(name) }

// The fee, and the values that it could use on some day, less any that today come from it.
pub fn World.mentioned(self) -> List<Name> {
  usable = reached_from(:fee, (user, used) => {
    @file.any(rule => rule.defines == user and rule.mentions(used))
  })

  [Name.fee] + usable.filter(name => name != :fee and not @inputs(name).has(:fee))
}

fn World.needs(self, rule: Rule, name: Name) -> Bool {
  rule.condition.mentions(name) or (rule.amount.mentions(name) and @verdict(rule) is :met)
}

// The fee, and the values that decided whether an undefeated rule applies, or what it gives.
pub fn World.relied_on(self) -> List<Name> {
  [Name.fee] + reached_from(:fee, (user, used) => {
    @rules_for(user).any(rule => @needs(rule, used) and not @is_outranked(rule))
      and not (@answer(:fee) is :amount(_) and @answer(used) is :lacking(_))
  })
}

// The rules left standing for the fee, and for each value that one of them uses.
pub fn World.sources(self) -> List<Rule> {
  relied_on = @relied_on()
  others = reached_from(:fee, (user, used) => {
    relied_on.has(used) and @standing(user).any(rule => @needs(rule, used))
  })

  @standing(:fee) + others.flat_map(name => @standing(name))
}

fn Condition.tests(self) -> List<Test> {
  match self {
    :always | :otherwise => []
    :only(one) => [one]
    :both(one, other) | :either(one, other) => [one, other]
  }
}

// The rules for the fee, and for each value that it uses in any version.
fn World.bearing_on_fee(self) -> List<Rule> {
  usable = reached_from(:fee, (user, used) => {
    @file.any(rule => rule.defines == user and rule.mentions(used))
  })

  @file.filter(rule => rule.defines == :fee or usable.has(rule.defines))
}

// Each case to try, with its lines as an example has them. `boats` has no repeats.
fn World.trials(self, boats: [Int]) -> List<(Case, Text)> {
  rules = @bearing_on_fee()
  tests = rules.flat_map(rule => rule.condition.tests())
  (uses_member, uses_boats) = (tests.has(:member), rules.any(rule => rule.amount is :boats))
  var found = List<(Case, Text)>()
  for member in [false, true] {
    for count in boats {
      if (member and not uses_member) or (count != boats[0] and not uses_boats) { continue }
      var lines = ""
      if tests.has(:holds) or tests.has(:not_holds) { lines.add("    holds = yes\n") }
      if uses_member {
        lines.add("    member = {if member { "yes" } else { "no" }}\n")
      }

      if uses_boats { lines.add("    boats = {count}\n") }
      found.push((Case { member, boats: count }, lines))
    }
  }

  found
}

// The headings that the case is counted under today, in order.
fn World.headings(self) -> List<Text> {
  :lacking(why) = @answer(:fee) else return []
  var found = List<Text>()
  for name in Name.all {
    standing = @standing(name).filter(rule => @verdict(rule) is :met)
    if why == "no provision for {name.name} applies" { found.push("Gap in {name.name}") }
    if why.starts_with("{name.name} would be") {
      failed = standing.filter(rule => @gives(rule) == :lacking(why))
      found.push("Failure in {failed[0].label}")
    }

    if why != "provisions conflict over {name.name}" { continue }
    for at, one in standing {
      for other in standing[at + 1..] {
        if @gives(one) is :amount(a) and @gives(other) is :amount(b) and a != b {
          found.push("Conflict over {name.name}: {one.label}, {other.label}")
        }
      }
    }
  }

  found
}

data Sighting { heading: Text, day: Int, case: Int, why: Text }

// What `check` should print for the fee. It tries each day in turn, and each case on that day.
pub fn World.checked(self, boats: [Int], first: Int, last: Int) -> Text {
  trials = @trials(boats)
  var seen = List<Sighting>(), prevailed = List<Rule>()
  for day in first..=last {
    for case, trial in trials {
      world = World { ..self, case: trial.0 }.on(day)
      seen += world.headings()
        .map(heading => Sighting { heading, day, case, why: world.described() })
      if world.answer(:fee) is :amount(_) {
        prevailed += world.relied_on().flat_map(name => world.standing(name))
      }
    }
  }

  var text = "fee from {date_text(first)} through {date_text(last)}\n  cases tried: {trials.size}\n"
  text.add("  with no answer on some day: {Set.of(seen.map(each => each.case)).size}\n")
  for heading in Set.of(seen.map(each => copy each.heading)) {
    met = seen.filter(each => each.heading == heading)
    (start, end) = (date_text(met[0].day), date_text(met[met.size - 1].day))
    count = Set.of(met.map(each => each.case)).size
    text.add("\n{heading}\n  cases: {count}, first on {start}, last on {end}\n")
    text.add("  fee on {start}: no answer, because {met[0].why}\n{trials[met[0].case].1}")
  }

  unused = @bearing_on_fee().filter(rule => {
    rule.first <= last and first <= rule.last and not prevailed.has(rule)
  })

  if not unused.is_empty() { text.add("\nNever prevailed\n") }
  for rule in unused { text.add("  {rule.label} from {date_text(rule.first)}\n") }
  text
}

// The tests that use the model would pass on regulations that seldom have an answer.
test "the random regulations reach every kind of result" {
  var rng = random.new(1), seen = List<Text>(), chained = 0, birthdays = 0
  for _ in 0..200 {
    world = random_world(edit rng)
    for day in 2..=last_day {
      result = world.on(day).described()
      unamended = World { ..world.on(day - 1), today: day }.described()
      if world.on(day - 1).described() != unamended and unamended != result { birthdays += 1 }
      if result.to_int() is not none
          and world.on(day).standing(:fee)[0].amount is :less(_, _) | :sum(_, _) {
        chained += 1
      }

      seen.push(result)
    }
  }

  expect seen.count(result => result.to_int() is not none) > seen.size / 2
  expect chained > 100 and birthdays > 10
  for words in ["give member", "give boats", "over fee", "over base", "for rate", "would be -1"] {
    expect seen.any(result => result.contains(words))
  }
}

test "the regulations that may reverse often do, and never have a circle on one day" {
  var rng = random.new(1), circular_mixes = 0
  for _ in 0..200 {
    world = random_world(edit rng, true)
    for day in 2..=last_day {
      expect not Name.all.any(name => world.on(day).depends_on_itself(name))
      mix = world.on(day - 1).amended(world.labels(:rate), day)
      if mix.depends_on_itself(:rate) { circular_mixes += 1 }
    }
  }

  expect circular_mixes > 30
}

test "the random last resorts often apply, give way and wait on a missing fact" {
  var rng = random.new(1), verdicts = List<Verdict>(), handovers = 0
  for _ in 0..200 {
    world = random_world(edit rng, has_last_resorts: true)
    for day in 2..=last_day {
      rule = world.on(day).rules_for(:fee).first_where(each => each.condition is :otherwise)
        else continue
      verdicts.push(world.on(day).verdict(rule))
      before = world.on(day - 1).rules_for(:fee)
      if before.any(each => each.condition is :otherwise and each.label != rule.label) {
        handovers += 1
      }
    }
  }

  expect verdicts.count(each => each is :met) > 100
    and verdicts.count(each => each is :not_met) > 100
  expect verdicts.count(each => each is :unsure(_)) > 30 and handovers > 30
}
