// Puts results into words.
import time { Date }
import ./amendment { Amendment, Difference }
import ./cases { Cases }
import ./changes { Change }
import ./draft { Boundary, Declaration, Provision }
import ./evaluate { Settlement, provision_at, relied_on }
import ./facts { Facts }
import ./history { Delayed, Event }
import ./origin { Origin }
import ./rulebook { Definition, Rulebook }
import ./spans { Span }
import ./survey { Survey }
import ./value { Kind, Outcome }

// The result, and then each value that it rests on, with the provisions that settled it.
pub fn citations(book: Rulebook, settlements: [Settlement], day: Date) -> Text {
  claim result.starts_with(headline(book, settlements, day))

  var text = headline(book, settlements, day)
  for settled in relied_on(book, settlements) {
    definition = book.definitions[settled.definition]
    text.add(value_heading(definition, settled))
    for at in settled.ruling.standing {
      text.add("  {definition.paragraphs[at].label} {status(definition, settled, at, none)}\n")
      text.add(citation(provision_at(definition, settled, at)))
    }

    for at, defeat in defeats(definition, settled) {
      if settled.candidates[at].finding is :applies(_) and defeat is not none {
        text.add("  {definition.paragraphs[at].label} {status(definition, settled, at, defeat)}\n")
      }
    }
  }

  text
}

// The result, the case, and then every paragraph that could bear on it, with how it fared.
pub fn explanation(book: Rulebook, case: Facts, settlements: [Settlement], day: Date) -> Text {
  claim result.starts_with(headline(book, settlements, day))

  var text = headline(book, settlements, day)
  if not book.facts.is_empty() { text.add("\nThe case\n") }
  for fact in book.facts { text.add("  {fact_line(fact, case)}") }

  for settled in reverse settlements {
    definition = book.definitions[settled.definition]
    text.add(value_heading(definition, settled))
    for at, defeat in defeats(definition, settled) {
      paragraph = definition.paragraphs[at]
      text.add("  {paragraph.label} {status(definition, settled, at, defeat)}\n")
      if settled.versions[at] is not none {
        provision = provision_at(definition, settled, at)
        text.add(citation(provision) + logic(provision))
      }

      for position, version in paragraph.versions {
        if settled.versions[at] == position { continue }
        text.add(
          "    (the version at line {version.provision.line} runs {dates(version.provision)})\n"
        )
      }
    }
  }

  text
}

fn fact_line(fact: Declaration, case: Facts) -> Text {
  some(:known(given)) = case.get(fact.name) else return "{fact.name} isn't given\n"
  "{fact.name} = {given.written(fact.kind)}\n"
}

// How the cases fared over the period, each problem that they met, and what went unused.
pub fn problems(book: Rulebook, target: Size, tried: Cases, period: Span, found: Survey) -> Text {
  definition = book.definitions[target]
  var text = "{definition.name} from {period.first} through {period.last}\n"
  text.add("  cases tried: {tried.count}\n  with no answer on some day: {found.unanswered}\n")
  for tally in found.tallies {
    example = tally.example
    text.add("\n{origin_heading(book, tally.origin)}\n")
    text.add("  cases: {tally.cases}, first on {example.day}, last on {tally.last_day}\n")
    text.add("  {result_line(definition, example.day, :unknown(example.problem))}")
    case = tried.at(example.case)
    for each in tried.varied { text.add("    {fact_line(each.fact, case)}") }
  }

  if not found.never_prevailed.is_empty() { text.add("\nNever prevailed\n") }
  for each in found.never_prevailed { text.add("  {each.label} from {each.first.day}\n") }
  text
}

fn origin_heading(book: Rulebook, began: Origin) -> Text {
  match began {
    :conflict(at, one, other) => {
      definition = book.definitions[at]
      labels = "{definition.paragraphs[one].label}, {definition.paragraphs[other].label}"
      "Conflict over {definition.name}: {labels}"
    }
    :gap(at) => "Gap in {book.definitions[at].name}"
    :failure(place) => "Failure in {book.paragraph_at(place).label}"
  }
}

// The result on a day, with only the labels of the provisions that it rests on.
pub fn summary(book: Rulebook, settlements: [Settlement], day: Date) -> Text {
  claim result.starts_with(headline(book, settlements, day))

  labels = relied_on(book, settlements).flat_map(settled => {
    settled.ruling.standing.map(
      at => copy book.definitions[settled.definition].paragraphs[at].label
    )
  })

  text = headline(book, settlements, day)
  if labels.is_empty() { text } else { "{text}  citing {labels.join(", ")}\n" }
}

// Each change to the target, and its cause.
pub fn timeline(book: Rulebook, target: Size, events: [Event]) -> Text {
  if events.is_empty() { return "\nNo amendment changed the result.\n" }

  kind = book.definitions[target].kind
  var text = ""
  for at, event in events {
    text.add(match event {
      :change(change) => change_heading(change, events[at + 1..], kind)
      :delayed(late) => delayed_heading(late, kind)
    })

    for amendment in event.named() { text.add(amendment_text(book, amendment)) }
  }

  text
}

fn change_heading(change: Change, later: [Event], kind: Kind) -> Text {
  is_one_day = time.days_between(change.since, change.day) == 1
  when = if is_one_day { "On {change.day}" } else { "Between {change.since} and {change.day}" }
  text = "\n{when}: {outcome_text(change.before, kind)} -> {outcome_text(change.after, kind)}\n"
  if not change.amendments.is_empty() { return text }

  // Only amendments can make a second change on one day.
  if later.first_where(event => event is :change(_)) is some(:change(next))
      and next.day == change.day {
    "{text}  through the passing of time, before the amendments of {change.day}\n"
  } else {
    "{text}  through the passing of time\n"
  }
}

fn delayed_heading(late: Delayed, kind: Kind) -> Text {
  "\nThese amendments made no difference at first, but do by {late.checkpoint.dated}.\n"
    + "Without them: {outcome_text(late.result_without, kind)}\n"
}

fn amendment_text(book: Rulebook, amendment: Amendment) -> Text {
  Difference { place, before, after } = amendment.difference
  paragraph = book.paragraph_at(place)
  var instruments = List<Text>(), event = "", details = ""
  if before is some(at) {
    ended = paragraph.versions[at].provision
    last = ended.last else panic("a version that has gone has a last day")
    event = "ceased to have effect after {last.day}"
    if last.instrument is some(instrument) { instruments.push(instrument) }
    details.add(version_text("was", ended))
  }

  if after is some(at) {
    begun = paragraph.versions[at].provision
    verb = if before is none { "came into force" } else { "was replaced" }
    event = "{verb} on {begun.first.day}"
    if begun.first.instrument is some(instrument) { instruments.push_unique(instrument) }
    details.add(version_text("now", begun))
  }

  credit: Text = if instruments.is_empty() { "" } else { " ({instruments.join("; ")})" }
  "  {paragraph.label} {event}{credit}\n{details}"
}

fn version_text(tense: Str, provision: Provision) -> Text {
  wording: Text = if provision.wording is some(words) { " \"{words}\"" } else { "" }
  "    {tense}:{wording}\n" + logic(provision).lines().map(line => "  {line}\n").join("")
}

fn outcome_text(outcome: Outcome, kind: Kind) -> Text {
  match outcome {
    :known(given) => given.written(kind)
    :unknown(problem) => "no answer, because {problem.description()}"
  }
}

fn headline(book: Rulebook, settlements: [Settlement], day: Date) -> Text {
  settled = evaluate.target_of(settlements)
  result_line(book.definitions[settled.definition], day, settled.ruling.outcome)
}

pub fn result_line(definition: Definition, day: Date, outcome: Outcome) -> Text {
  "{definition.name} on {day}: {outcome_text(outcome, definition.kind)}\n"
}

fn value_heading(definition: Definition, settled: Settlement) -> Text {
  "\n{definition.name}: {outcome_text(settled.ruling.outcome, definition.kind)}\n"
}

// How a paragraph fared. `defeat` is its item in `defeats`.
fn status(definition: Definition, settled: Settlement, at: Size, defeat: Text?) -> Text {
  match (settled.candidates[at].finding, defeat) {
    (:not_in_force, _) => "isn't in force"
    (:not_met, _) => "doesn't apply"
    (:waiting, _) => {
      :unknown(problem) = settled.ruling.outcome else panic("what it's waiting on is undecided")
      "may apply, but {problem.description()}"
    }
    (:applies(_), some(how)) => "applies, but is {how}"
    (:undecided(_), some(how)) => "may apply, but is {how}"
    (:applies(:known(_)), none) if settled.ruling.outcome is :known(_) => "prevails"
    (:applies(:known(given)), none) => "applies, and gives {given.written(definition.kind)}"
    (:applies(:unknown(problem)), none) => "applies, but {problem.description()}"
    (:undecided(problem), none) => "may apply, but {problem.description()}"
  }
}

// For each paragraph that's outranked, says by what.
fn defeats(definition: Definition, settled: Settlement) -> List<Text?> {
  count = settled.candidates.size
  var exceptions = List.filled(count, List<Text>()), go_betweens = List.filled(count, List<Text>())
  for at, candidate in settled.candidates {
    label = definition.paragraphs[at].label
    for named in candidate.overrides {
      if candidate.finding is :applies(_) {
        add_once(edit exceptions[named], label)
      } else if settled.ruling.is_outranked[at] {
        add_once(edit go_betweens[named], label)
      }
    }
  }

  List.filled_by(count, at => {
    if not settled.ruling.is_outranked[at] { return none }
    if not exceptions[at].is_empty() { return some("overridden by {exceptions[at].join(", ")}") }
    some("outranked by an exception to {go_betweens[at].join(", ")}")
  })
}

// A provision may name another twice, and its entries in a list are then side by side.
fn add_once(edit labels: List<Text>, label: Str) {
  if not (labels.last() is some(previous) and previous == label) { labels.push(label) }
}

fn citation(provision: Provision) -> Text {
  wording: Text = if provision.wording is some(words) { "    \"{words}\"\n" } else { "" }
  "{wording}    in force {dates(provision)}\n"
}

// The lines that a reviewer checks against the provision's wording.
fn logic(provision: Provision) -> Text {
  var text = ""
  if not provision.overrides.is_empty() {
    text.add("    overrides {provision.overrides.join(", ")}\n")
  }

  if provision.condition is some(condition) { text.add("    when {condition.text}\n") }
  if provision.is_last_resort { text.add("    otherwise\n") }
  text.add("    then {provision.target} = {provision.formula.text}\n")
  text
}

fn dates(provision: Provision) -> Text {
  start = "from {boundary(provision.first)}"
  if provision.last is some(last) { "{start} through {boundary(last)}" } else { start }
}

fn boundary(edge: Boundary) -> Text {
  if edge.instrument is some(instrument) { "{edge.day} ({instrument})" } else { "{edge.day}" }
}
