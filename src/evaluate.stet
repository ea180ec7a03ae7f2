// Runs a case through a rulebook.
part promises, proofs/last_resorts, proofs/missing_facts, proofs/other_days

import time { Date }
import ./agenda { Agenda }
import ./calculate
import ./draft { Provision }
import ./facts { Facts }
import ./formula { Formula }
import ./ranking { Entry, Links, has_chain, is_outranked }
import ./rulebook { Definition, Paragraph, Rulebook, Version, is_within_dates }
import ./ruling { Candidate, Finding, Ruling, is_in_doubt, is_provided_for }
import ./value { Outcome, fits }

// Which version of each paragraph counts, by definition and then by paragraph. A comparison mixes
// two days' editions, to see what one amendment does without another.
pub type Edition = List<List<Size?>>

// How one value was settled. Both lists have an item for each of the definition's paragraphs.
pub data Settlement {
  definition: Size,
  versions: List<Size?>,
  candidates: List<Candidate>,
  ruling: Ruling,
  known: ProofOnly<Facts>,  // The facts and values that its formulas were given.
}

fn versions_on(definition: Definition, day: Date) -> List<Size?> {
  claim is_law_on(definition.paragraphs, result, day)

  definition.paragraphs.map(paragraph => paragraph.version_on(day))
}

pub fn edition_on(book: Rulebook, day: Date) -> Edition {
  claim result.size == book.definitions.size
  claim every at in 0..result.size { is_law_on(book.definitions[at].paragraphs, result[at], day) }

  book.definitions.map(definition => versions_on(definition, day))
}

// Settles the target, which comes last, and each value that it depends on.
pub fn on_day(book: Rulebook, case: Facts, target: Size, day: Date) -> List<Settlement> {
  claim result.size > 0 and result[result.size - 1].definition == target
  claim every each in result {
    each.definition < book.definitions.size
      and is_law_on(book.definitions[each.definition].paragraphs, each.versions, day)
      and follows_versions(book.definitions[each.definition], each)
      and fits(each.ruling.outcome, book.definitions[each.definition].kind)
  }

  spec law = edition_on(book, day)
  claim is_run(result, book, law, case, Agenda(book, law, target).order, day)

  // These four are about labels, dates and formulas, as the provisions were written.
  claim every each in result {
    exceptions_defeat(book.definitions[each.definition], each, day)
  }

  claim every each in result {
    cites_its_source(book.definitions[each.definition], each, day)
  }

  claim every each in result {
    overlooks_nothing(book.definitions[each.definition], each, day)
  }

  claim every each in result {
    last_resorts_fill_gaps(book.definitions[each.definition], each, day)
  }

  settlements = under(book, edition_on(book, day), case, target, day)
  prove every each in settlements {
    exceptions_defeat(book.definitions[each.definition], each, day)
      and cites_its_source(book.definitions[each.definition], each, day)
      and overlooks_nothing(book.definitions[each.definition], each, day)
      and last_resorts_fill_gaps(book.definitions[each.definition], each, day)
  } by {
    positions_stand_for_labels(book.definitions[each.definition], each, day)
    last_resorts_stand_in_gaps(book.definitions[each.definition], each, day)
  }

  settlements
}

// Like `on_day`, but under any one day's law, so that the day only sets what `today` means.
pub fn under(
  book: Rulebook,
  edition: Edition,
  case: Facts,
  target: Size,
  today: Date,
) -> List<Settlement> {
  claim result.size > 0 and result[result.size - 1].definition == target
  claim every each in result {
    each.definition < book.definitions.size
      and each.definition < edition.size
      and each.versions == edition[each.definition]
      and follows_versions(book.definitions[each.definition], each)
      and fits(each.ruling.outcome, book.definitions[each.definition].kind)
  }

  claim is_run(result, book, edition, case, Agenda(book, edition, target).order, today)

  planned = Agenda(book, edition, target)
  if not planned.circular.is_empty() { panic("a rulebook has no circle on any one day") }
  settle_in_order(book, edition, case, planned.order, today)
}

// The target's outcome under any edition, even a mix in which some value depends on itself.
pub fn outcome_under(
  book: Rulebook,
  edition: Edition,
  case: Facts,
  target: Size,
  today: Date,
) -> Outcome {
  planned = Agenda(book, edition, target)
  if planned.circular.has(target) { return :unknown(:circular(book.definitions[target].name)) }
  known = with_circular(copy case, book, planned.circular)
  final_outcome(settle_in_order(book, edition, known, planned.order, today))
}

// Like a missing fact, a circular value only blocks the answers that need it.
fn with_circular(take known: Facts, book: Rulebook, circular: [Size]) -> Facts {
  claim if circular.is_empty() { identical(result, old known) }

  for at in circular {
    name = book.definitions[at].name
    known[name] = :unknown(:circular(name))
  }

  known
}

fn settle_in_order(
  book: Rulebook,
  edition: Edition,
  case: Facts,
  order: [Size],
  today: Date,
) -> List<Settlement> {
  claim is_run(result, book, edition, case, order, today)
  claim every each in result {
    each.definition < book.definitions.size
      and fits(each.ruling.outcome, book.definitions[each.definition].kind)
  }

  var known = copy case, settlements = List<Settlement>()
  for done, at in order {
    invariant is_known_at(known, done, settlements, book, case)

    settlement = settle(at, book.definitions[at], edition[at], known, today)
    known[book.definitions[at].name] = settlement.ruling.outcome
    settlements.push(settlement)
  }

  settlements
}

fn settle(
  position: Size,
  definition: Definition,
  versions: [Size?],
  known: Facts,
  today: Date,
) -> Settlement {
  require versions.size == definition.paragraphs.size
  claim result.definition == position and result.versions == versions
  claim follows_versions(definition, result)
  claim identical(result.known, known) and has_true_findings(definition, result, today)
  claim fits(result.ruling.outcome, definition.kind)

  var candidates = List<Candidate>()
  for at, paragraph in definition.paragraphs {
    candidates.push(
      if versions[at] is some(chosen) {
        version = paragraph.versions[chosen]
        Candidate {
          finding: finding(version, definition, known, today),
          overrides: version.overrides,
          is_last_resort: version.provision.is_last_resort,
        }
      } else {
        Candidate { finding: :not_in_force, overrides: [] }
      }
    )
  }

  ruling.hold_back_last_resorts(edit candidates)
  decided = ruling.decide(definition.name, candidates)
  Settlement {
    definition: position,
    versions,
    candidates,
    ruling: decided,
    known: proof_only(known),
  }
}

// What a version says by itself, which for a last resort is what it says if it's needed. A formula
// that fails only matters if its provision turns out to stand.
pub fn finding(version: Version, definition: Definition, known: Facts, today: Date) -> Finding {
  claim is_finding(result, version.provision, definition, known, today)
  claim if result is :applies(given) { fits(given, definition.kind) }

  if version.provision.condition is some(condition) {
    match calculate.outcome_of(condition, known, today) {
      :unknown(problem) => return :undecided(problem)
      :known(is_met) => if is_met != :truth(true) { return :not_met }
    }
  }

  outcome = calculate.outcome_of(version.provision.formula, known, today)
  if outcome is :known(given) and not definition.kind.admits(given) {
    return :applies(:unknown(:misfit(definition.name, given, definition.kind)))
  }

  :applies(outcome)
}

// A run settles its target last.
pub fn target_of(settlements: [Settlement]) -> read Settlement { settlements[settlements.size - 1] }

pub fn final_outcome(settlements: [Settlement]) -> Outcome { target_of(settlements).ruling.outcome }

pub fn provision_at(definition: Definition, settled: Settlement, at: Size) -> read Provision {
  chosen = settled.versions[at] else panic("only a provision in force is cited")
  definition.paragraphs[at].versions[chosen].provision
}

// The facts and values in a provision's condition, and in its formula if it applies.
pub fn names_used(definition: Definition, settled: Settlement, at: Size) -> List<Text> {
  provision = provision_at(definition, settled, at)
  var names = provision.condition?.names() else []
  if settled.candidates[at].finding is :applies(_) { names += provision.formula.names() }
  names
}

// The target first, and then the values that fed a standing provision, or ruled out its rivals. An
// answer can't rest on a value that has none, so those are only listed when there's no answer.
pub fn relied_on(book: Rulebook, settlements: [Settlement]) -> List<Settlement> {
  has_answer = final_outcome(settlements) is :known(_)
  var found = List<Settlement>(), wanted = Set<Text>()
  for settled in reverse settlements {
    definition = book.definitions[settled.definition]
    if not found.is_empty() and not wanted.has(definition.name) { continue }
    if has_answer and settled.ruling.outcome is :unknown(_) { continue }

    found.push(settled)
    for at, candidate in settled.candidates {
      if candidate.finding is :not_in_force or settled.ruling.is_outranked[at] { continue }
      wanted.extend(names_used(definition, settled, at))
    }
  }

  found
}
