fn entry(status: Status, overrides: [Size] = []) -> Entry { Entry { status, overrides } }

test "an exception defeats what it names, whichever comes first" {
  expect outranked([entry(:applies), entry(:applies, [0])]) == [true, false]
  expect outranked([entry(:applies, [1]), entry(:applies)]) == [false, true]
}

test "an exception that isn't known to apply defeats nothing" {
  status = each(Status.not_in_force, Status.not_met, Status.unknown)
  expect outranked([entry(:applies), entry(status, [0])]) == [false, false]
}

test "rank passes through any provision that's in force" {
  middle = each(Status.applies, Status.not_met, Status.unknown)
  expect outranked([entry(:applies), entry(middle, [0]), entry(:applies, [1])])
    == [true, true, false]
}

test "rank doesn't pass through a provision that isn't in force" {
  expect outranked([entry(:applies), entry(:not_in_force, [0]), entry(:applies, [1])])
    == [false, false, false]
}
