// Runs a case through a rulebook.
import time { Date }
import ./calculate
import ./facts { Facts }
import ./rulebook { Definition, Paragraph, Rulebook, Version, is_within_dates }
import ./ruling { Candidate, Finding, Ruling }
import ./value { Outcome, fits }

// Which version of each paragraph counts, by definition and then by paragraph. A comparison mixes
// two days' editions, to see what one amendment does without another.
pub type Edition = List<List<Size?>>

// How one value was settled. Both lists have an item for each of the definition's paragraphs.
pub data Settlement {
  definition: Size,
  versions: List<Size?>,
  candidates: List<Candidate>,
  ruling: Ruling,
}

// Whether `versions` picks a version that's in force on the day, wherever there is one.
pub spec fn is_law_on(paragraphs: [Paragraph], versions: [Size?], day: Date) -> Bool {
  versions.size == paragraphs.size and every at in 0..paragraphs.size {
    if versions[at] is some(chosen) {
      chosen < paragraphs[at].versions.size
        and is_within_dates(paragraphs[at].versions[chosen].provision, day)
    } else {
      every each in paragraphs[at].versions { not is_within_dates(each.provision, day) }
    }
  }
}

fn versions_on(definition: Definition, day: Date) -> List<Size?> {
  claim is_law_on(definition.paragraphs, result, day)

  definition.paragraphs.map(paragraph => paragraph.version_on(day))
}

pub fn edition_on(book: Rulebook, day: Date) -> Edition {
  claim result.size == book.definitions.size
  claim every at in 0..result.size { is_law_on(book.definitions[at].paragraphs, result[at], day) }

  book.definitions.map(definition => versions_on(definition, day))
}

// Settles the target, which comes last, and each value that it depends on.
pub fn on_day(book: Rulebook, case: Facts, target: Size, day: Date) -> List<Settlement> {
  claim result.size > 0 and result[result.size - 1].definition == target
  claim every each in result {
    each.definition < book.definitions.size
      and is_law_on(book.definitions[each.definition].paragraphs, each.versions, day)
      and follows_versions(book.definitions[each.definition], each)
      and fits(each.ruling.outcome, book.definitions[each.definition].kind)
  }

  under(book, edition_on(book, day), case, target, day)
}

// Like `on_day`, but the day only sets what `today` means.
pub fn under(
  book: Rulebook,
  edition: Edition,
  case: Facts,
  target: Size,
  today: Date,
) -> List<Settlement> {
  claim result.size > 0 and result[result.size - 1].definition == target
  claim every each in result {
    each.definition < book.definitions.size
      and each.definition < edition.size
      and each.versions == edition[each.definition]
      and follows_versions(book.definitions[each.definition], each)
      and fits(each.ruling.outcome, book.definitions[each.definition].kind)
  }

  var known = copy case, settlements = List<Settlement>()
  for at in book.needed_for(target) {
    settlement = settle(at, book.definitions[at], edition[at], known, today)
    known[book.definitions[at].name] = settlement.ruling.outcome
    settlements.push(settlement)
  }

  settlements
}

// Whether the settlement is the ruling on the chosen versions and no others: a paragraph with none
// overrides nothing and never stands, and one that applies defeats all that its version names.
pub spec fn follows_versions(definition: Definition, settled: Settlement) -> Bool {
  settled.versions.size == definition.paragraphs.size
    and settled.candidates.size == definition.paragraphs.size
    and settled.ruling == ruling.decide(definition.name, settled.candidates)
    and every at in 0..definition.paragraphs.size {
      if settled.versions[at] is some(chosen) {
        chosen < definition.paragraphs[at].versions.size
          and settled.candidates[at].overrides
            == definition.paragraphs[at].versions[chosen].overrides
          and (settled.candidates[at].finding is not :applies(_)
            or every named in settled.candidates[at].overrides {
              not settled.ruling.standing.has(named)
            })
      } else {
        settled.candidates[at].finding is :not_in_force
          and settled.candidates[at].overrides.is_empty()
          and not settled.ruling.standing.has(at)
      }
    }
}

fn settle(
  position: Size,
  definition: Definition,
  versions: [Size?],
  known: Facts,
  today: Date,
) -> Settlement {
  require versions.size == definition.paragraphs.size
  claim result.definition == position and result.versions == versions
  claim follows_versions(definition, result)
  claim fits(result.ruling.outcome, definition.kind)

  var candidates = List<Candidate>()
  for at, paragraph in definition.paragraphs {
    candidates.push(
      if versions[at] is some(chosen) {
        version = paragraph.versions[chosen]
        Candidate {
          finding: finding(version, definition, known, today),
          overrides: version.overrides,
        }
      } else {
        Candidate { finding: :not_in_force, overrides: [] }
      }
    )
  }

  decided = ruling.decide(definition.name, candidates)
  Settlement { definition: position, versions, candidates, ruling: decided }
}

// A formula that fails only matters if its provision turns out to stand.
fn finding(version: Version, definition: Definition, known: Facts, today: Date) -> Finding {
  claim if result is :applies(given) { fits(given, definition.kind) }

  if version.provision.condition is some(condition) {
    match calculate.outcome_of(condition, known, today) {
      :unknown(problem) => return :undecided(problem)
      :known(is_met) => if is_met != :truth(true) { return :not_met }
    }
  }

  outcome = calculate.outcome_of(version.provision.formula, known, today)
  if outcome is :known(given) and not definition.kind.admits(given) {
    return :applies(:unknown(:misfit(definition.name, given, definition.kind)))
  }

  :applies(outcome)
}

pub fn final_outcome(settlements: [Settlement]) -> Outcome {
  settlements[settlements.size - 1].ruling.outcome
}
