// A case and the value that's wanted for it, which can be worked out under any edition of the law.
import time { Date }
import ./amendment { Difference, amended }
import ./evaluate { Edition, Settlement }
import ./facts { Facts }
import ./rulebook { Rulebook }
import ./value { Outcome }

// What's being asked, apart from when.
pub data Question { book: Rulebook, case: Facts, target: Size }

pub fn Question.on_day(self, day: Date) -> List<Settlement> {
  evaluate.on_day(@book, @case, @target, day)
}

pub fn Question.settle(self, edition: Edition, today: Date) -> List<Settlement> {
  evaluate.under(@book, edition, @case, @target, today)
}

// The edition has to be one day's law.
pub fn Question.outcome(self, edition: Edition, today: Date) -> Outcome {
  evaluate.final_outcome(@settle(edition, today))
}

// The edition can be a mix of old and new law.
pub fn Question.mixed_outcome(self, edition: Edition, today: Date) -> Outcome {
  evaluate.outcome_under(@book, edition, @case, @target, today)
}

// The result if, since the `earlier` edition, only these paragraphs had been amended.
pub fn Question.outcome_with(
  self,
  earlier: Edition,
  differences: [Difference],
  today: Date,
) -> Outcome {
  @mixed_outcome(amended(copy earlier, differences), today)
}

pub spec fn Question.result_on(self, day: Date) -> Outcome { evaluate.final_outcome(@on_day(day)) }

// The result on `today`, with the law as it stood on `law_day`.
pub spec fn Question.result_under(self, law_day: Date, today: Date) -> Outcome {
  @outcome(evaluate.edition_on(@book, law_day), today)
}
