// Tries every case on every day of a period, and tallies the problems that leave one unanswered.
import time { Date }
import ./cases { Cases }
import ./evaluate
import ./origin { Origin }
import ./rulebook { Rulebook }
import ./spans { Span }
import ./value { Problem }

// The first case to meet a problem on the first day that any does.
pub data Example { day: Date, case: Size, problem: Problem }

pub data Tally {
  origin: Origin,
  example: Example,
  last_day: Date,
  cases: Size = 1,
  latest_case: Size,  // So that a case counts once, however many days it meets the problem on.
}

// `unanswered` counts the cases that have no answer on some day.
pub data Survey { unanswered: Size, tallies: List<Tally> }

pub fn run(book: Rulebook, target: Size, tried: Cases, period: Span) -> Survey {
  require period.first <= period.last

  all_spans = spans.within(book, target, period)
  var unanswered: Size = 0, tallies = Map<Origin, Tally>()
  for number in 0..tried.count {
    case = tried.at(number)
    var is_answered = true
    for span in all_spans {
      settlements = evaluate.on_day(book, case, target, span.first)
      :unknown(problem) = evaluate.final_outcome(settlements) else continue
      is_answered = false
      met = Example { day: span.first, case: number, problem }
      for each in origin.origins(book, case, settlements, span.first) {
        add(edit tallies, each, met, span.last)
      }
    }

    if not is_answered { unanswered += 1 }
  }

  Survey { unanswered, tallies: tallies.values().sorted_by(tally => tally.rank()) }
}

// Cases have to be added in order.
fn add(edit tallies: Map<Origin, Tally>, origin: Origin, met: Example, last_day: Date) {
  edit tally =
    tallies.get_or_insert(origin, Tally { origin, example: met, last_day, latest_case: met.case })
  if met.case != tally.latest_case { tally.cases += 1 }
  if met.day < tally.example.day { tally.example = met }
  if last_day > tally.last_day { tally.last_day = last_day }
  tally.latest_case = met.case
}

// Only the pairs in one conflict can share an example.
fn Tally.rank(self) -> (Date, Size, (Size, Size)) {
  sides: (Size, Size) = if @origin is :conflict(_, one, other) { (one, other) } else { (0, 0) }
  (@example.day, @example.case, sides)
}
