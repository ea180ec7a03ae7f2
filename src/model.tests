// Random regulations, and a slow reading of them that's taken from the spec and calls none of the
// program's code. Days are days of January 2026.
import random

pub const last_day = 6

pub table Condition | text: Str {
  met               | "holds"
  not_met           | "not holds"
  unknown           | "missing"
}

// A rule only names lower labels, so there are no circles.
pub data Rule {
  label: Int,
  first: Int,
  last: Int,
  names: List<Int>,
  condition: Condition,
  fee: Int,
}

pub const case_text: Str = "holds = yes"

pub fn date_text(day: Int) -> Text { "2026-01-{day.zero_pad(2)}" }

// Each label has one version or more, which may have gaps between them.
pub fn random_rules(edit rng: random.Rng) -> List<Rule> {
  conditions = [Condition.met, :met, :met, :met, :met, :not_met, :not_met, :unknown]
  var rules = List<Rule>()
  for label in 0..1 + rng.below(6) {
    var first = 1 + rng.below(2)
    while first <= last_day {
      last = first + rng.below(5)
      var names = List<Int>()
      for lower in 0..label {
        if rng.below(2) == 0 { names.push(lower) }
      }

      condition = conditions[rng.below(conditions.size)]
      rules.push(Rule { label, first, last, names, condition, fee: rng.below(3) })
      first = last + 1 + rng.below(2)
    }
  }

  rng.shuffle(edit rules)
  rules
}

pub fn rules_text(rules: [Rule]) -> Text {
  var text = "value fee: number\nfact holds: yes or no\nfact missing: yes or no\n"
  for rule in rules {
    text.add(
      "provision {rule.label}\n from {date_text(rule.first)}\n through {date_text(rule.last)}\n"
    )
    if not rule.names.is_empty() {
      text.add(" overrides {rule.names.map(name => "{name}").join(", ")}\n")
    }

    text.add(" when {rule.condition.text}\n then fee = {rule.fee}\n")
  }

  text
}

pub fn in_force(rules: [Rule], day: Int) -> List<Rule> {
  rules.filter(rule => rule.first <= day <= rule.last)
}

fn ranks_above(law: [Rule], upper: Rule, lower: Rule) -> Bool {
  upper.names.has(lower.label)
    or law.any(middle => upper.names.has(middle.label) and ranks_above(law, middle, lower))
}

pub fn standing(law: [Rule]) -> List<Rule> {
  law.filter(rule => {
    rule.condition is not :not_met
      and not law.any(other => other.condition is :met and ranks_above(law, other, rule))
  })
}

// The fee under these rules, which all count as in force, or why there's none.
pub fn answer(law: [Rule]) -> Text {
  left = standing(law)
  if left.is_empty() { return "no provision for fee applies" }
  if left.any(rule => rule.condition is :unknown) { return "the case doesn't give missing" }
  if left.any(rule => rule.fee != left[0].fee) { return "provisions conflict over fee" }
  "{left[0].fee}"
}
