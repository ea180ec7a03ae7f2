// Tries every case on every day of a period, and tallies the problems that leave one unanswered.
import time { Date }
import ./cases { Cases }
import ./draft { Provision }
import ./evaluate { Settlement }
import ./origin { Origin }
import ./rulebook { Rulebook }
import ./spans { Span }
import ./value { Problem }

// The first case to meet a problem on the first day that any does.
pub data Example { day: Date, case: Size, problem: Problem }

pub data Tally {
  origin: Origin,
  example: Example,
  last_day: Date,
  cases: Size = 1,
  latest_case: Size,  // So that a case counts once, however many days it meets the problem on.
}

// `unanswered` counts the cases that have no answer on some day.
pub data Survey { unanswered: Size, tallies: List<Tally>, never_prevailed: List<Provision> }

pub fn run(book: Rulebook, target: Size, tried: Cases, period: Span) -> Survey {
  require period.first <= period.last

  all_spans = spans.within(book, target, period)
  var unanswered: Size = 0, tallies = Map<Origin, Tally>(), cited_lines = Set<Int>()
  for number in 0..tried.count {
    case = tried.at(number)
    var is_answered = true
    for span in all_spans {
      settlements = evaluate.on_day(book, case, target, span.first)
      :unknown(problem) = evaluate.final_outcome(settlements) else {
        add_citations(edit cited_lines, book, settlements)
        continue
      }

      is_answered = false
      met = Example { day: span.first, case: number, problem }
      for each in origin.origins(book, case, settlements, span.first) {
        add_problem(edit tallies, each, met, span.last)
      }
    }

    if not is_answered { unanswered += 1 }
  }

  Survey {
    unanswered,
    tallies: tallies.values().sorted_by(tally => tally.rank()),
    never_prevailed: in_force(book, target, period).filter(each => not cited_lines.has(each.line)),
  }
}

// Adds each version that `eval` would show as prevailing. A version goes by its line in the file.
fn add_citations(edit lines: Set<Int>, book: Rulebook, settlements: [Settlement]) {
  for settled in evaluate.relied_on(book, settlements) {
    definition = book.definitions[settled.definition]
    for at in settled.ruling.standing {
      lines.add(evaluate.provision_at(definition, settled, at).line)
    }
  }
}

// The versions for the values that the target needs, that have a day in the period, in file order.
fn in_force(book: Rulebook, target: Size, period: Span) -> List<Provision> {
  var found = List<Provision>()
  for at in book.needed_for(target) {
    for paragraph in book.definitions[at].paragraphs {
      for version in paragraph.versions {
        provision = version.provision
        has_ended = provision.last is some(last) and last.day < period.first
        if provision.first.day <= period.last and not has_ended { found.push(provision) }
      }
    }
  }

  found.sorted_by(provision => provision.line)
}

// Cases have to be added in order.
fn add_problem(edit tallies: Map<Origin, Tally>, origin: Origin, met: Example, last_day: Date) {
  edit tally =
    tallies.get_or_insert(origin, Tally { origin, example: met, last_day, latest_case: met.case })
  if met.case != tally.latest_case { tally.cases += 1 }
  if met.day < tally.example.day { tally.example = met }
  if last_day > tally.last_day { tally.last_day = last_day }
  tally.latest_case = met.case
}

// Only the pairs in one conflict can share an example.
fn Tally.rank(self) -> (Date, Size, (Size, Size)) {
  sides: (Size, Size) = if @origin is :conflict(_, one, other) { (one, other) } else { (0, 0) }
  (@example.day, @example.case, sides)
}
