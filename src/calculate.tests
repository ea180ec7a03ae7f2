import ./formula { Step }
import ./helpers { describe }
import ./kinds
import ./value { Kind }

const some_day = Date { year: 2026, month: 2, day: 28 }

fn answer(text: Str) -> Text {
  known = Map<Text, Outcome>.of_pairs([("gap", :unknown(:missing_fact("gap")))])
  describe(outcome_of(formula.parse(text, 1), known, some_day))
}

test answer {
  "10 - 2 - 3 * -2"                        => "14"
  "80 * 12.5%"                             => "10"
  "100 / 3"                                => "100/3"
  "round(100 / 3, 0.01)"                   => "33.33"
  "round(2.5, 1)"                          => "3"
  "round(-2.5, 1)"                         => "-3"
  "round_up(101, 5)"                       => "105"
  "round_down(104.99, 5)"                  => "100"
  "min(2, 3) + max(20, 30)"                => "32"
  "max(2026-03-01, today)"                 => "2026-03-01"
  "1 <= 1 and 1 >= 1 and 1 < 2 and 2 > 1"  => "yes"
  "1 < 1 or 1 > 1 or 2 <= 1 or 1 >= 2"     => "no"
  `"a" is not "b" and 1.0 is 1 and not no` => "yes"
  "days_between(2026-01-31, today)"        => "28"
  "years_between(2008-02-28, today)"       => "18"
  "years_between(2008-02-29, today)"       => "17"
  "years_between(2008-02-29, 2026-03-01)"  => "18"
  "years_between(2026-03-01, today)"       => "-1"
  "1 / 0"                                  => "a formula divides by zero"
  "round(1, 0)"                            => "a formula rounds to a step that isn't above zero"
}

test "a missing fact matters unless the other side of `and` or `or` settles it" {
  expect answer(each("no and gap", "gap and no", "no and 1 / 0 > 1")) == "no"
  expect answer(each("yes or gap", "gap or yes")) == "yes"
  expect answer(each("yes and gap", "gap and yes", "no or gap", "gap or no", "not gap", "0 * gap"))
    == "the case doesn't give gap"
}

test "an operation that passes the check can be worked out, and gives the promised kind" {
  operands: List<Text> = ["0", "2.5", "yes", "today", `"a"`]
  for operator in Operator.all {
    for left in operands {
      for right in operands {
        text = if operator.is_function {
          "{operator.text}({left}, {right})"
        } else {
          "{left} {operator.text} {right}"
        }

        parsed = formula.parse(text, 1)
        for kind in [Kind.number, Kind.yes_or_no, Kind.date] {
          kinds.check(parsed, kind, Map()) catch _ { continue }
          if outcome_of(parsed, Map(), some_day) is :known(given) { expect kind.admits(given) }
        }
      }
    }
  }
}

type Sixths = Int where -60 <= it <= 60
type StepSize = Int where 1 <= it <= 4

test "rounding picks the right multiple, on both sides of zero" (sixths: Sixths, step: StepSize) {
  multiples = List.filled_by(25, at => (at - 12) * step)
  nearest = multiples.min_by(multiple => ((6 * multiple - sixths).abs(), -multiple.abs()))
  expect answer("round({sixths} / 6, {step})").to_int() == nearest
  expect answer("round_up({sixths} / 6, {step})").to_int()
    == multiples.first_where(multiple => 6 * multiple >= sixths)
  expect answer("round_down({sixths} / 6, {step})").to_int()
    == multiples.last_where(multiple => 6 * multiple <= sixths)
}
