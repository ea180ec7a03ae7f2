// The command line. It reads the files, and leaves the rest to modules that use no ports.
import cli
import io
import time { Date }
import ./evaluate
import ./facts { Facts }
import ./report
import ./rulebook { Rulebook }
import ./tokens { Mistake }

// Works out what regulations mean for an applicant, and cites the provisions that prevailed.
type Command =
  | eval(rules: cli.File, case: cli.File, OneDay)     // print the result on a day, with citations
  | explain(rules: cli.File, case: cli.File, OneDay)  // show how every paragraph fared on a day

data OneDay {
  on: Date,      // the day, as YYYY-MM-DD
  value: Text?,  // the value to work out, if not the rules' end result
}

Command is cli.Cli
OneDay is cli.Cli { on as "--on DATE", value as "--value NAME" }

// An input that can't be used.
data Refusal { message: Text }

data Output { text: Text, has_answer: Bool }

// What's being asked, apart from when.
data Question { book: Rulebook, case: Facts, target: Size }

fn read_file<T: Owned>(file: cli.File, parse: fn(Str) -> T fails Mistake) -> T {
  source = io.read_text(file.path()) catch e {
    fail Refusal { message: "{file.text()}: {e.reason}" }
  }

  parse(source) catch e {
    fail Refusal { message: "{file.text()}:{e.line}: {e.message}" }
  }
}

fn choose_target(book: Rulebook, name: Text?) -> Size {
  if name is some(wanted) {
    return book.position_of(wanted)
      else fail Refusal { message: "the rules have no value called {wanted}" }
  }

  results = book.results()
  if results.is_empty() { fail Refusal { message: "the rules declare no values" } }
  if results.size == 1 { return results[0] }
  names = results.map(at => copy book.definitions[at].name)
  fail Refusal {
    message: "the rules have several results, so choose one with --value: {names.join(", ")}",
  }
}

fn read_question(rules: cli.File, case: cli.File, name: Text?) -> Question {
  book = read_file(rules, source => rulebook.parse(source))
  given = read_file(case, source => facts.parse(source, book.facts))
  target = choose_target(book, name)
  Question { book, case: given, target }
}

fn run(command: Command) -> Output {
  match command {
    :eval(rules, case, options) | :explain(rules, case, options) => {
      asked = read_question(rules, case, options.value)
      settled = evaluate.on_day(asked.book, asked.case, asked.target, options.on)
      text = if command is :explain(_, _, _) {
        report.explanation(asked.book, asked.case, settled, options.on)
      } else {
        report.citations(asked.book, settled, options.on)
      }

      Output { text, has_answer: evaluate.final_outcome(settled) is :known(_) }
    }
  }
}

fn main() -> u8 {
  command = cli.read<Command>("proviso") catch e { return cli.report(e) }
  output = run(command) catch e {
    io.print_error("proviso: {e.message}")
    return 2
  }

  io.write_stdout(output.text) catch e { return io.report(3, "proviso: output was lost: {e}") }

  if output.has_answer { 0 } else { 1 }
}
