// Terms and lemmas that are only needed to prove what's claimed of a timeline.
part of history

// Whether these are some of `all`, and give the actual result with none to spare.
spec fn makes_up(
  kept: [Amendment],
  all: [Amendment],
  asked: Question,
  shortfall: Shortfall,
) -> Bool {
  has_none_to_spare(kept, asked, shortfall.named, shortfall.today, shortfall.actual)
    and asked.outcome_with(shortfall.named, kept, shortfall.today) == shortfall.actual
    and every each in kept { all.has(each) }
}
