import ./number

fn amount(value: Int) -> Outcome { :known(:number(number.whole(value))) }

fn gives(value: Int, overrides: [Size] = []) -> Candidate {
  Candidate { finding: :applies(amount(value)), overrides }
}

fn undecided(overrides: [Size] = []) -> Candidate {
  Candidate { finding: :undecided(:missing_fact("age")), overrides }
}

test "the innermost exception prevails" {
  ruling = decide("fee", [gives(0, [2]), gives(100), gives(50, [1])])
  expect ruling.outcome == amount(0) and ruling.standing == [0]
}

test "provisions that agree are all cited" {
  ruling = decide("fee", [gives(100), gives(0, [0]), gives(0, [0])])
  expect ruling.outcome == amount(0) and ruling.standing == [1, 2]
}

test "provisions that disagree conflict, unless a third defeats one" {
  ruling = decide("fee", [gives(100), gives(50, [0]), gives(0, [0])])
  expect ruling.outcome == :unknown(:conflict("fee")) and ruling.standing == [1, 2]
  expect decide("fee", [gives(50), gives(0), gives(0, [0])]).outcome == amount(0)
}

test "with nothing that applies, there's no answer" {
  expect decide("fee", []).outcome == :unknown(:no_provision("fee"))
  candidate = Candidate { finding: each(Finding.not_met, Finding.not_in_force), overrides: [] }
  expect decide("fee", [candidate]).outcome == :unknown(:no_provision("fee"))
}

test "an undecided provision blocks the answer, unless it's outranked" {
  expect decide("fee", [gives(100), undecided([0])]).outcome == :unknown(:missing_fact("age"))
  expect decide("fee", [gives(1), gives(2), undecided([0])]).outcome
    == :unknown(:missing_fact("age"))
  expect decide("fee", [gives(100), undecided([0]), gives(0, [1])]).outcome == amount(0)
}
