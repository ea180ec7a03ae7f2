// The command line. It reads the files, and leaves the rest to modules that use no ports.
import cli
import io
import time { Date }
import ./cases { Cases }
import ./evaluate { Settlement }
import ./facts
import ./history
import ./question { Question }
import ./report
import ./rulebook { Rulebook }
import ./spans { Span }
import ./survey
import ./tokens { Mistake }
import ./trials

// Works out what regulations mean for an applicant, and cites the provisions that prevailed.
type Command =
  | eval(rules: cli.File, case: cli.File, OneDay)      // print the result on a day, with citations
  | explain(rules: cli.File, case: cli.File, OneDay)   // show how every paragraph fared on a day
  | compare(rules: cli.File, case: cli.File, TwoDays)  // show which amendments changed the result
  | check(rules: cli.File, trials: cli.File, TwoDays)  // try many cases for conflicts and gaps

data OneDay {
  on: Date,      // the day, as YYYY-MM-DD
  value: Text?,  // the value to work out, if not the rules' end result
}

data TwoDays {
  from: Date,    // the earlier day, as YYYY-MM-DD
  to: Date,      // the later day
  value: Text?,  // the value to work out, if not the rules' end result
} where from <= to, "--from is after --to"

Command is cli.Cli

TwoDays is cli.Cli {
  from as "--from DATE", to as "--to DATE", value as "--value NAME"
}

OneDay is cli.Cli { on as "--on DATE", value as "--value NAME" }

// An input that can't be used.
data Refusal { message: Text }

pub data Output { text: Text, has_answer: Bool }

fn read_file<T: Owned>(file: cli.File, parse: fn(Str) -> T fails Mistake) -> T {
  source = io.read_text(file.path()) catch e {
    fail Refusal { message: "{file.text()}: {e.reason}" }
  }

  parse(source) catch e {
    fail Refusal { message: "{file.text()}:{e.line}: {e.message}" }
  }
}

fn choose_target(book: Rulebook, name: Text?) -> Size {
  claim if succeeds and name is some(wanted) {
    result < book.definitions.size and book.definitions[result].name == wanted
  }

  if name is some(wanted) {
    return book.position_of(wanted)
      else fail Refusal { message: "the rules have no value called {wanted}" }
  }

  if book.definitions.is_empty() { fail Refusal { message: "the rules declare no values" } }
  results = book.results()
  if results.is_empty() {
    all = book.definitions.map(each => copy each.name).join(", ")
    fail Refusal { message: "every value is used by another, so choose one with --value: {all}" }
  }

  if results.size == 1 { return results[0] }
  names = results.map(at => copy book.definitions[at].name)
  fail Refusal {
    message: "the rules have several results, so choose one with --value: {names.join(", ")}",
  }
}

fn read_question(rules: cli.File, case: cli.File, name: Text?) -> Question {
  book = read_file(rules, source => rulebook.parse(source))
  given = read_file(case, source => facts.parse(source, book.facts))
  target = choose_target(book, name)
  Question { book, case: given, target }
}

fn has_answer(settled: [Settlement]) -> Bool { evaluate.final_outcome(settled) is :known(_) }

// Whether the output opens with the value that was asked for, and only counts as an answer if that
// value has one.
pub spec fn reports_target(
  output: Output,
  asked: Question,
  settled: [Settlement],
  day: Date,
) -> Bool {
  settled.last() is some(last)
    and last.definition == asked.target
    and asked.book.definitions.get(asked.target) is some(definition)
    and output.text.starts_with(report.result_line(definition, day, last.ruling.outcome))
    and output.has_answer == (last.ruling.outcome is :known(_))
}

pub fn eval(asked: Question, day: Date) -> Output {
  claim reports_target(result, asked, asked.on_day(day), day)

  settled = asked.on_day(day)
  Output { text: report.citations(asked.book, settled, day), has_answer: has_answer(settled) }
}

pub fn explain(asked: Question, day: Date) -> Output {
  claim reports_target(result, asked, asked.on_day(day), day)

  settled = asked.on_day(day)
  text = report.explanation(asked.book, asked.case, settled, day)
  Output { text, has_answer: has_answer(settled) }
}

pub fn compare(asked: Question, start: Date, end: Date) -> Output {
  claim result.has_answer
    == (asked.result_on(start) is :known(_) and asked.result_on(end) is :known(_))

  earlier = asked.on_day(start)
  later = asked.on_day(end)
  text = report.summary(asked.book, earlier, start)
    + report.summary(asked.book, later, end)
    + report.timeline(asked.book, asked.target, history.events(asked, start, end))
  Output { text, has_answer: has_answer(earlier) and has_answer(later) }
}

fn check(rules: cli.File, trials_file: cli.File, days: TwoDays) -> Output {
  book = read_file(rules, source => rulebook.parse(source))
  given = read_file(trials_file, source => trials.parse(source, book.facts))
  target = choose_target(book, days.value)
  tried = Cases(book, target, given) catch e {
    fail Refusal { message: "{trials_file.text()}: {e.description()}" }
  }

  try_cases(book, target, tried, Span { first: days.from, last: days.to })
}

pub fn try_cases(book: Rulebook, target: Size, tried: Cases, period: Span) -> Output {
  claim if result.has_answer {
    every number in 0..tried.count {
      survey.answers_throughout(book, tried.at(number), target, period)
    }
  } else {
    any example: survey.Example { example.is_true(book, target, tried, period) }
  }

  found = survey.run(book, target, tried, period)
  text = report.problems(book, target, tried, period, found)
  Output { text, has_answer: found.unanswered == 0 }
}

fn run(command: Command) -> Output {
  match command {
    :eval(rules, case, day) => eval(read_question(rules, case, day.value), day.on)
    :explain(rules, case, day) => explain(read_question(rules, case, day.value), day.on)
    :compare(rules, case, days) =>
      compare(read_question(rules, case, days.value), days.from, days.to)
    :check(rules, trials_file, days) => check(rules, trials_file, days)
  }
}

fn main() -> u8 {
  command = cli.read<Command>("proviso") catch e { return cli.report(e) }
  output = run(command) catch e {
    io.print_error("proviso: {e.message}")
    return 2
  }

  io.write_stdout(output.text) catch e { return io.report(3, "proviso: output was lost: {e}") }

  if output.has_answer { 0 } else { 1 }
}
