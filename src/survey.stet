// Tries every case on every day of a period, and tallies the problems that leave one unanswered.
import time { Date }
import ./cases { Cases }
import ./draft { Provision }
import ./evaluate { Settlement }
import ./facts { Facts }
import ./origin { Origin }
import ./rulebook { Rulebook }
import ./spans { Span }
import ./value { Problem }

// The first case to meet a problem on the first day that any does.
pub data Example { day: Date, case: Size, problem: Problem }

pub data Tally {
  origin: Origin,
  example: Example,
  last_day: Date,
  cases: Size = 1,
  latest_case: Size,  // So that a case counts once, however many days it meets the problem on.
}

// `unanswered` counts the cases that have no answer on some day.
pub data Survey { unanswered: Size, tallies: List<Tally>, never_prevailed: List<Provision> }

// Whether `eval` answers the case on the day, if it finishes.
pub spec fn answers(book: Rulebook, case: Facts, target: Size, day: Date) -> Bool {
  if evaluate.on_day(book, case, target, day) returns settlements {
    evaluate.final_outcome(settlements) is :known(_)
  }
}

pub spec fn answers_throughout(book: Rulebook, case: Facts, target: Size, period: Span) -> Bool {
  every day: Date {
    if period.has(day) { answers(book, case, target, day) }
  }
}

// Whether the example is one of the cases on one of the days, and `eval` gives that very reason.
pub spec fn Example.is_true(
  self,
  book: Rulebook,
  target: Size,
  tried: Cases,
  period: Span,
) -> Bool {
  @case < tried.count
    and period.has(@day)
    and tried.at(@case) returns _
    and evaluate.on_day(book, tried.at(@case), target, @day) returns _
    and evaluate.final_outcome(evaluate.on_day(book, tried.at(@case), target, @day))
      == :unknown(@problem)
}

pub fn run(book: Rulebook, target: Size, tried: Cases, period: Span) -> Survey {
  require period.first <= period.last

  // The harm: a clean report, when some case has no answer on some day.
  claim if result.unanswered == 0 {
    every number in 0..tried.count { answers_throughout(book, tried.at(number), target, period) }
  }

  // Any other report has a problem to show, and none that it shows is a false alarm.
  claim result.tallies.is_empty() == (result.unanswered == 0)
  claim every tally in result.tallies { tally.example.is_true(book, target, tried, period) }

  all_spans = spans.within(book, target, period)
  var unanswered: Size = 0, tallies = Map<Origin, Tally>(), cited_lines = Set<Int>()
  for number in 0..tried.count {
    invariant if unanswered == 0 {
      every done in 0..number {
        tried.at(done) returns _ and answers_throughout(book, tried.at(done), target, period)
      }
    }

    invariant every _, tally in tallies { tally.example.is_true(book, target, tried, period) }

    case = tried.at(number)
    var is_answered = true
    for done, span in all_spans {
      invariant if is_answered {
        every each in all_spans[..done] { answers_throughout(book, case, target, each) }
      }

      invariant tallies.is_empty() == (unanswered == 0 and is_answered)
      invariant every _, tally in tallies { tally.example.is_true(book, target, tried, period) }

      settlements = evaluate.on_day(book, case, target, span.first)
      :unknown(problem) = evaluate.final_outcome(settlements) else {
        proof first_day_stands_for_span(book, case, target, span)
        add_citations(edit cited_lines, book, settlements)
        continue
      }

      is_answered = false
      met = Example { day: span.first, case: number, problem }
      prove met.is_true(book, target, tried, period)
      for each in origin.origins(book, case, settlements, span.first) {
        invariant every _, tally in tallies { tally.example.is_true(book, target, tried, period) }

        add_problem(edit tallies, each, met, span.last)
      }
    }

    if not is_answered { unanswered += 1 }
  }

  Survey {
    unanswered,
    tallies: tallies.values().sorted_by(tally => tally.rank()),
    never_prevailed: in_force(book, target, period).filter(each => not cited_lines.has(each.line)),
  }
}

proof fn first_day_stands_for_span(book: Rulebook, case: Facts, target: Size, span: Span) {
  require evaluate.on_day(book, case, target, span.first) returns _
  require answers(book, case, target, span.first), span.is_steady(book, book.needed_for(target))
  claim answers_throughout(book, case, target, span)

  prove every day: Date {
    if span.first < day <= span.last and evaluate.on_day(book, case, target, day) returns _ {
      answers(book, case, target, day)
    }
  } by {
    evaluate.day_makes_no_difference(book, case, target, span.first, day)
  }
}

// Adds each version that `eval` would show as prevailing. A version goes by its line in the file.
fn add_citations(edit lines: Set<Int>, book: Rulebook, settlements: [Settlement]) {
  for settled in evaluate.relied_on(book, settlements) {
    definition = book.definitions[settled.definition]
    for at in settled.ruling.standing {
      lines.add(evaluate.provision_at(definition, settled, at).line)
    }
  }
}

// The versions for the values that the target needs, that have a day in the period, in file order.
fn in_force(book: Rulebook, target: Size, period: Span) -> List<Provision> {
  var found = List<Provision>()
  for at in book.needed_for(target) {
    for paragraph in book.definitions[at].paragraphs {
      for version in paragraph.versions {
        provision = version.provision
        if provision.first.day <= period.last and not provision.ended_before(period.first) {
          found.push(provision)
        }
      }
    }
  }

  found.sorted_by(provision => provision.line)
}

// Cases have to be added in order.
fn add_problem(edit tallies: Map<Origin, Tally>, origin: Origin, met: Example, last_day: Date) {
  edit tally =
    tallies.get_or_insert(origin, Tally { origin, example: met, last_day, latest_case: met.case })
  if met.case != tally.latest_case { tally.cases += 1 }
  if met.day < tally.example.day { tally.example = met }
  if last_day > tally.last_day { tally.last_day = last_day }
  tally.latest_case = met.case
}

// Only the pairs in one conflict can share an example.
fn Tally.rank(self) -> (Date, Size, (Size, Size)) {
  sides: (Size, Size) = if @origin is :conflict(_, one, other) { (one, other) } else { (0, 0) }
  (@example.day, @example.case, sides)
}
