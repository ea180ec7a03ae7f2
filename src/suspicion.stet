// Judges each amended paragraph by its part in the day's real result. A mix of old and new law can
// give that result by chance, so being enough to give it doesn't show that an amendment did.
import time { Date }
import ./evaluate { Edition, Settlement }
import ./facts { Facts }
import ./rulebook { Place, Rulebook }

pub type Level =
  | slight
  | cited     // It's left standing, in a value that helped to rule out a rival provision.
  | source    // It's left standing, in the result or in a value that another source uses.
  | decisive  // The result would be different if it alone hadn't been amended.

pub type Suspicions { levels: Map<Place, Level> }

pub fn Suspicions.level(self, place: Place) -> Level { @levels.get(place) else :slight }

pub fn Suspicions.is_decisive(self, place: Place) -> Bool { @level(place) is :decisive }

// Judges the paragraphs that differ between two editions, given the `later` one's settlements.
pub fn Suspicions.new(
  book: Rulebook,
  case: Facts,
  earlier: Edition,
  later: Edition,
  settlements: [Settlement],
  day: Date,
) -> Suspicions {
  target = evaluate.target_of(settlements)
  var law = copy later, known = copy case, levels = Map<Place, Level>()
  for each in settlements {
    known[book.definitions[each.definition].name] = each.ruling.outcome
  }

  sources = source_values(book, settlements)
  relied_on = Set.of(evaluate.relied_on(book, settlements).map(each => each.definition))
  for settled in settlements {
    definition = book.definitions[settled.definition]
    is_relied_on = relied_on.has(settled.definition)
    named = Set.of(settled.candidates.flat_map(each => copy each.overrides))
    for at, after in settled.versions {
      before = earlier[settled.definition][at]
      if before == after { continue }

      versions = definition.paragraphs[at].versions
      could_close_circle = before is some(was)
        and versions[was].inputs.any(used => book.use_each_other(settled.definition, used))
      if not could_close_circle and not is_relied_on { continue }

      // This spares a run for each one that neither applies nor passes on rank, before or after.
      could_matter = could_close_circle or named.has(at) or [before, after].any(version => {
        version is some(chosen)
          and evaluate.finding(versions[chosen], definition, known, day) is not :not_met
      })

      if not could_matter { continue }

      law[settled.definition][at] = before
      without = evaluate.outcome_under(book, law, case, target.definition, day)
      law[settled.definition][at] = after

      place = Place { definition: settled.definition, paragraph: at }
      if without != target.ruling.outcome {
        levels[place] = :decisive
      } else if is_relied_on and settled.ruling.standing.has(at) {
        levels[place] = if sources.has(definition.name) { :source } else { :cited }
      }
    }
  }

  Suspicions { levels }
}

// The names of the target, and of whatever the provisions left standing for it use, and so on.
fn source_values(book: Rulebook, settlements: [Settlement]) -> Set<Text> {
  var names = Set<Text>()
  names.add(book.definitions[evaluate.target_of(settlements).definition].name)
  for settled in reverse settlements {
    definition = book.definitions[settled.definition]
    if not names.has(definition.name) { continue }
    for at in settled.ruling.standing { names.extend(evaluate.names_used(definition, settled, at)) }
  }

  names
}
