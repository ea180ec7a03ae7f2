import random
import ./helpers { january, question }

// Where the fee's problem began. Each provision is in force, and is given without its `from` line.
fn traced(provisions: [Str]) -> List<Text> {
  values = "value fee: money\nvalue share: number\nvalue levy: money"
  asked = question([values, provisions.map(each => "provision {each}; from 2020-01-01").join("\n")])
  book = asked.book
  origins(book, asked.case, asked.on_day(january(1)), january(1))
    .map(origin => match origin {
      :conflict(definition, one, other) => {
        paragraphs = book.definitions[definition].paragraphs
        "{paragraphs[one].label} against {paragraphs[other].label}"
      }
      :gap(definition) => "gap in {book.definitions[definition].name}"
      :failure(place) => copy book.paragraph_at(place).label
    })
    .sorted()
}

test "a conflict is between each pair that's left standing and disagrees" {
  expect traced([
    "F; then fee = share",
    "A; then share = 1",
    "B; then share = 2",
    "C; overrides D; then share = 1.0",
    "D; then share = 3",
    "E; then share = 1 / 0",
  ]) == ["A against B", "B against C"]
}

test "a side of a conflict counts even if an undecided exception ranks above it" {
  expect traced([
    "A; then fee = 1",
    "B; then fee = 2",
    "C; then fee = 3",
    "D; overrides C; when share > 0; then fee = 4",
  ]) == ["A against B", "A against C", "B against C"]
}

test "a gap is in the value that has no provision, and not in those that need it" {
  expect traced(["F; then fee = levy", "L; when share > 0; then levy = 1"]) == ["gap in share"]
  expect traced(["F; when no; then fee = share"]) == ["gap in fee"]
}

test "a failure is in the provision whose own condition or formula fails" {
  failing =
    each("L; then levy = 1 / 0", "L; when round(1, 0) > 0; then levy = 1", "L; then levy = 1 / 3")
  expect traced(["F; then fee = share", "S; when levy > 0; then share = 1", failing]) == ["L"]
}

test "of two failures that read the same, it's the one that reached the result" {
  (share, levy) = ("S; then share = 1 / 0", "L; then levy = 1 / 0")
  expect traced(["F; then fee = share + 1 / 0", share]) == ["S"]
  expect traced(["F; then fee = 1 / 0 + share", share]) == ["F"]
  expect traced(["F; then fee = levy + share", share, levy]) == ["L"]
  expect traced(["F; when (share > 0 and no) or 1 / 0 > 0; then fee = 1", share]) == ["F"]
  expect traced(["F; when share > 0 or yes; then fee = levy", share, levy]) == ["L"]
  expect traced(["F; then fee = 1", "G; then fee = 1 / 0", "H; then fee = share", share]) == ["G"]
  expect traced(["F; then fee = share", "G; overrides F; then fee = 1 / 0", share]) == ["G"]
}

// A condition, and what it comes to: "yes", "no", or the label of the provision that failed.
fn random_condition(edit rng: random.Rng, depth: Int) -> (Text, Text) {
  if depth == 0 {
    leaves: [(Str, Str)] = [
      ("yes", "yes"),
      ("no", "no"),
      ("1 / 0 > 0", "F"),
      ("share > 0", "S"),
      ("levy + share > 1 / 0", "L"),
    ]
    (text, comes_to) = leaves[rng.below(leaves.size)]
    return (text, comes_to)
  }

  left = random_condition(edit rng, rng.below(depth))
  right = random_condition(edit rng, rng.below(depth))
  (joiner, decisive, neutral) = if rng.below(2) == 0 {
    ("and", "no", "yes")
  } else {
    ("or", "yes", "no")
  }

  comes_to = if right.1 == decisive or left.1 == neutral { right.1 } else { left.1 }
  ("({left.0}) {joiner} ({right.0})", comes_to)
}

test "a division by zero is traced through any condition" (seed: u64) {
  var rng = random.new(seed)
  (condition, comes_to) = random_condition(edit rng, 5)
  expect traced([
    "F; when {condition}; then fee = levy",
    "S; then share = 1 / 0",
    "L; then levy = 1 / 0",
  ])
    == [
      match comes_to {
        "yes" => "L"
        "no" => "gap in fee"
        else => comes_to
      },
    ]
}
