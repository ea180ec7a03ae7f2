import random

fn complaint(text: Str, wanted: Kind) -> Text {
  declared = Map<Text, Kind>.of_pairs([
    ("income", :money),
    ("rate", :number),
    ("boats", :whole_number),
    ("born", :date),
    ("student", :yes_or_no),
    ("route", :one_of(["post", "online"])),
  ])
  check(formula.parse(text, 1), wanted, declared) catch e { return e.message }
  "accepted"
}

test complaint {
  `not student and route is "post" and born < today`, :yes_or_no => "accepted"
  "-min(income, 5) * years_between(max(born, 2000-01-01), today)", :money => "accepted"
  `"post"`, :one_of(["post", "online"]) => "accepted"
  `"psot"`, :one_of(["post"])           => `expected one of "post", but found one of "psot"`
  `route is "psot"`, :yes_or_no         => "`is` can't be used on one of \"post\", \"online\" and one of \"psot\""
  "incme > 0", :yes_or_no               => "there's no fact or value called incme"
  "income", :yes_or_no                  => "expected yes or no, but found a number"
  "born + born", :date                  => "`+` can't be used on a date and a date"
  "born < 2000", :yes_or_no             => "`<` can't be used on a date and a number"
  "student < student", :yes_or_no       => "`<` can't be used on yes or no and yes or no"
  "income or income", :yes_or_no        => "`or` can't be used on a number and a number"
  "not income", :yes_or_no              => "expected yes or no, but found a number"
  "-born", :date                        => "expected a number, but found a date"
}

// The terms of a sum. A share is what a percentage can be added to, and an amount is anything else.
const percentages: [Str] = ["25%", "100%", "0%", "12.5%"]
const shares: [Str] = ["1", "1.0", "rate"]

const amounts: [Str] = [
  "income",
  "boats",
  "120",
  "0",
  "0.25",
  "income * 25%",
  "25% * income",
  "income / 120%",
  "rate * 2",
  "income * (1 - 25%)",
  "min(rate, 5%)",
  "max(1, income)",
  "days_between(born, today)",
]

// Joins the terms with any signs and brackets.
fn random_sum(edit rng: random.Rng, terms: [Text]) -> Text {
  var sum = copy terms[0]
  if terms.size > 1 {
    split = 1 + rng.below(terms.size - 1)
    left = random_sum(edit rng, terms[..split])
    sum = left + [" + ", " - "][rng.below(2)] + random_sum(edit rng, terms[split..])
  }

  match rng.below(4) {
    0 => "({sum})"
    1 => "-({sum})"
    2 if not sum.starts_with("-") => "-{sum}"
    else => sum
  }
}

test "a percentage is only ever summed with shares, however the sum is written" (seed: u64) {
  var rng = random.new(seed), terms = List<Text>()
  for _ in 0..1 + rng.below(5) {
    choices = match rng.below(3) {
      0 => percentages
      1 => shares
      else => amounts
    }

    terms.push(choices[rng.below(choices.size)])
  }

  sum = random_sum(edit rng, terms)
  misleads = terms.any(term => percentages.has(term)) and terms.any(term => amounts.has(term))
  for said in [
    complaint(sum, :money),
    complaint("income + 2 * ({sum})", :money),
    complaint("round({sum}, 1%)", :number),
    complaint("min(income, {sum}) + 5", :money),
    complaint("student or not {sum} > 5%", :yes_or_no),
  ] {
    expect if misleads { said.starts_with("a percentage can't") } else { said == "accepted" }
  }
}
