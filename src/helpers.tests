import time { Date }
import ./facts
import ./model
import ./question { Question }
import ./rulebook
import ./tokens { Mistake }
import ./value { Kind, Outcome }

pub fn day(text: Str) -> Date { Date.parse(text) else panic("not a date") }

// Lets a test write a provision on one line, with a semicolon before each clause.
pub fn source(lines: [Str]) -> Text { lines.join("\n").replace("; ", "\n  ") }

pub fn describe(outcome: Outcome, kind: Kind = :number) -> Text {
  match outcome {
    :known(given) => given.written(kind)
    :unknown(problem) => problem.description()
  }
}

pub fn sections(report: Str) -> List<Text> {
  report.trim().split_text("\n\n").map(part => "{part}")
}

// The date of one of the model's days.
pub fn january(number: Int) -> Date { day(model.date_text(number)) }

// What `read` returns, or else its mistake, as in "3: expected a date".
pub fn or_complaint(read: fn() -> Text fails Mistake) -> Text {
  read() catch mistake { "{mistake.line}: {mistake.message}" }
}

// The mistake that `read` finds, or else "accepted".
pub fn complaint_of<T: Owned>(read: fn() -> T fails Mistake) -> Text {
  or_complaint(() => {
    _ = read()
    "accepted"
  })
}

// Has the program read some rules, written as for `source`, and a case. It asks for the first
// value.
pub fn question(rules: [Str], case: Str = "") -> Question {
  book = rulebook.parse(source(rules))
  given = facts.parse(case, book.facts)
  Question { book, case: given, target: 0 }
}

// Has the program read the model's rules and case.
pub fn question_about(world: model.World, name: model.Name = :fee) -> Question {
  asked = question([world.rules_text()], world.case_text())
  target = asked.book.position_of(name.name) else panic("the model declares each of its values")
  Question { ..asked, target }
}
