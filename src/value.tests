fn amount(text: Str) -> Value { :number(number.parse(text) else panic("not a number")) }

test "money is never negative, or a fraction of a penny" {
  expect Kind.money.admits(amount(each("0", "12.5", "12.340")))
  expect not Kind.money.admits(each(amount("12.345"), :number(number.whole(-1)), :truth(true)))
}

test "a whole number is 0 or more" {
  expect Kind.whole_number.admits(amount(each("0", "3.0")))
  expect not Kind.whole_number.admits(each(amount("0.5"), :number(number.whole(-1))))
}

test "a choice has to be one of those listed" {
  kind = Kind.one_of(["post", "online"])
  expect kind.admits(:choice("post")) and not kind.admits(:choice("Post"))
  expect kind.description() == `one of "post", "online"`
}

test "money is written with its pennies" {
  expect amount("12.5").written(:money) == "12.50" and amount("12.5").written(:number) == "12.5"
}
