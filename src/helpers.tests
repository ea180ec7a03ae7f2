import time { Date }
import ./value { Kind, Outcome }

pub fn day(text: Str) -> Date { Date.parse(text) else panic("not a date") }

// Lets a test write a provision on one line, with a semicolon before each clause.
pub fn source(lines: [Str]) -> Text { lines.join("\n").replace("; ", "\n  ") }

pub fn describe(outcome: Outcome, kind: Kind = :number) -> Text {
  match outcome {
    :known(given) => given.written(kind)
    :unknown(problem) => problem.description()
  }
}
