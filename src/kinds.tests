fn complaint(text: Str, wanted: Kind) -> Text {
  declared = Map<Text, Kind>.of_pairs([
    ("income", :money),
    ("born", :date),
    ("student", :yes_or_no),
    ("route", :one_of(["post", "online"])),
  ])
  check(formula.parse(text, 1), wanted, declared) catch e { return e.message }
  "accepted"
}

test complaint {
  `not student and route is "post" and born < today`, :yes_or_no => "accepted"
  "-min(income, 5) * years_between(max(born, 2000-01-01), today)", :money => "accepted"
  `"post"`, :one_of(["post", "online"]) => "accepted"
  `"psot"`, :one_of(["post"])           => `expected one of "post", but found one of "psot"`
  `route is "psot"`, :yes_or_no         => "`is` can't be used on one of \"post\", \"online\" and one of \"psot\""
  "incme > 0", :yes_or_no               => "there's no fact or value called incme"
  "income", :yes_or_no                  => "expected yes or no, but found a number"
  "born + born", :date                  => "`+` can't be used on a date and a date"
  "born < 2000", :yes_or_no             => "`<` can't be used on a date and a number"
  "student < student", :yes_or_no       => "`<` can't be used on yes or no and yes or no"
  "income or income", :yes_or_no        => "`or` can't be used on a number and a number"
  "not income", :yes_or_no              => "expected yes or no, but found a number"
  "-born", :date                        => "expected a number, but found a date"
}
