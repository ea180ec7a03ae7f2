import ./helpers { complaint_of }
import ./number

fn read_case(text: Str) -> Facts {
  parse(
    text,
    draft.parse("fact age: whole number\nfact profit: number\nfact route: one of \"post\"").facts,
  )
}

fn complaint(text: Str) -> Text { complaint_of(() => read_case(text)) }

test "a fact that's left out is unknown" {
  facts = read_case("# Ann\nprofit = -3\nroute=\"post\"\n")
  expect facts.get("profit") == some(:known(:number(number.whole(-3))))
  expect facts.get("route") == some(:known(:choice("post")))
  expect facts.get("age") == some(:unknown(:missing_fact("age")))
}

test complaint {
  "aeg = 3"          => "1: the rules have no fact called aeg"
  "age = 3\nage = 3" => "2: age is given twice"
  "age 3"            => "1: expected `=`, but found `3`"
  "age = -3"         => "1: age has to be a whole number (0 or more)"
  "age = 3.5"        => "1: age has to be a whole number (0 or more)"
  "profit = 1,000"   => "1: expected the end of the line, but found `,`"
  "profit = -yes"    => "1: profit has to be a number"
  "route = post"     => `1: route has to be one of "post"`
}
