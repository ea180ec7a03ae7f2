// Puts results into words.
import time { Date }
import ./draft { Boundary, Provision }
import ./evaluate { Settlement }
import ./rulebook { Definition, Rulebook }
import ./value { Kind, Outcome }

// The result, and then each value that it rests on, with the provisions that settled it.
pub fn citations(book: Rulebook, settlements: [Settlement], day: Date) -> Text {
  var text = headline(book, settlements, day)
  for settled in relied_on(book, settlements) {
    definition = book.definitions[settled.definition]
    text.add(value_heading(definition, settled))
    for at in settled.ruling.standing {
      text.add("  {definition.paragraphs[at].label} {standing_status(definition, settled, at)}\n")
      text.add(citation(provision_at(definition, settled, at)))
    }

    for at, defeat in defeats(definition, settled) {
      if settled.candidates[at].finding is :applies(_) and defeat is some(how) {
        text.add("  {definition.paragraphs[at].label} applies, but is {how}\n")
      }
    }
  }

  text
}

fn outcome_text(outcome: Outcome, kind: Kind) -> Text {
  match outcome {
    :known(given) => given.written(kind)
    :unknown(problem) => "no answer, because {problem.description()}"
  }
}

fn headline(book: Rulebook, settlements: [Settlement], day: Date) -> Text {
  settled = settlements[settlements.size - 1]
  definition = book.definitions[settled.definition]
  "{definition.name} on {day}: {outcome_text(settled.ruling.outcome, definition.kind)}\n"
}

fn value_heading(definition: Definition, settled: Settlement) -> Text {
  "\n{definition.name}: {outcome_text(settled.ruling.outcome, definition.kind)}\n"
}

fn provision_at(definition: Definition, settled: Settlement, at: Size) -> read Provision {
  chosen = settled.versions[at] else panic("only a provision in force is cited")
  definition.paragraphs[at].versions[chosen].provision
}

// The target first, and then the values that fed a standing provision, or ruled out its rivals. An
// answer can't rest on a value that has none, so those are only listed when there's no answer.
fn relied_on(book: Rulebook, settlements: [Settlement]) -> List<Settlement> {
  has_answer = evaluate.final_outcome(settlements) is :known(_)
  var found = List<Settlement>(), wanted = Set<Text>()
  for settled in reverse settlements {
    definition = book.definitions[settled.definition]
    if not found.is_empty() and not wanted.has(definition.name) { continue }
    if has_answer and settled.ruling.outcome is :unknown(_) { continue }

    found.push(settled)
    for at, candidate in settled.candidates {
      if candidate.finding is :not_in_force or settled.ruling.is_outranked[at] { continue }
      provision = provision_at(definition, settled, at)
      if provision.condition is some(condition) { wanted.extend(condition.names()) }
      if candidate.finding is :applies(_) { wanted.extend(provision.formula.names()) }
    }
  }

  found
}

fn standing_status(definition: Definition, settled: Settlement, at: Size) -> Text {
  if settled.ruling.outcome is :known(_) { return "prevails" }
  match settled.candidates[at].finding {
    :applies(:known(given)) => "applies, and gives {given.written(definition.kind)}"
    :applies(:unknown(problem)) => "applies, but {problem.description()}"
    :undecided(problem) => "may apply, but {problem.description()}"
    :not_met | :not_in_force => panic("such a provision never stands")
  }
}

// For each paragraph that's outranked, says by what.
fn defeats(definition: Definition, settled: Settlement) -> List<Text?> {
  count = settled.candidates.size
  var exceptions = List.filled(count, List<Text>()), go_betweens = List.filled(count, List<Text>())
  for at, candidate in settled.candidates {
    label = definition.paragraphs[at].label
    for named in candidate.overrides {
      if candidate.finding is :applies(_) {
        exceptions[named].push(label)
      } else if settled.ruling.is_outranked[at] {
        go_betweens[named].push(label)
      }
    }
  }

  List.filled_by(count, at => {
    if not settled.ruling.is_outranked[at] { return none }
    if not exceptions[at].is_empty() { return some("overridden by {exceptions[at].join(", ")}") }
    some("outranked by an exception to {go_betweens[at].join(", ")}")
  })
}

fn citation(provision: Provision) -> Text {
  wording: Text = if provision.wording is some(words) { "    \"{words}\"\n" } else { "" }
  "{wording}    in force {dates(provision)}\n"
}

fn dates(provision: Provision) -> Text {
  start = "from {boundary(provision.first)}"
  if provision.last is some(last) { "{start} through {boundary(last)}" } else { start }
}

fn boundary(edge: Boundary) -> Text {
  if edge.instrument is some(instrument) { "{edge.day} ({instrument})" } else { "{edge.day}" }
}
