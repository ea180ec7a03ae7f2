// Traces the reason why a result has no answer back to the place where it began.
import time { Date }
import ./evaluate { Settlement }
import ./facts { Facts }
import ./rulebook { Place, Rulebook }
import ./value { Value }

// The two sides of a conflict are positions among the definition's paragraphs, in order.
pub type Origin =
  | conflict(definition: Size, one: Size, other: Size)
  | gap(definition: Size)
  | failure(Place)

// The settlements have to be a run with no answer, on a case that has every fact that's used.
// There's one origin, unless it's a conflict between several pairs.
pub fn origins(book: Rulebook, case: Facts, settlements: [Settlement], day: Date) -> List<Origin> {
  claim not result.is_empty()

  match evaluate.final_outcome(settlements) {
    :unknown(:conflict(name)) => disagreements(settlement_of(name, book, settlements))
    :unknown(:no_provision(name)) => [:gap(settlement_of(name, book, settlements).definition)]
    :unknown(:misfit(_, _, _) | :division_by_zero | :bad_rounding_step) => [
      :failure(failed_paragraph(book, case, settlements, day)),
    ]
    :unknown(:missing_fact(_)) => panic("a trial gives every fact that's used")
    :unknown(:circular(_)) => panic("a rulebook has no circle on any one day")
    :known(_) => panic("only a result with no answer is traced")
  }
}

fn settlement_of(name: Str, book: Rulebook, settlements: [Settlement]) -> read Settlement {
  settlements.last_where(each => book.definitions[each.definition].name == name)
    else panic("a problem names a value that was settled")
}

// Each pair of standing provisions that give different values. They're grouped by value, since
// thousands may agree.
fn disagreements(settled: Settlement) -> List<Origin> {
  var earlier = Map<Value, List<Size>>(), found = List<Origin>()
  for at in settled.ruling.standing {
    :applies(:known(given)) = settled.candidates[at].finding else continue
    for rival, givers in earlier {
      if rival != given {
        found += givers.map(one => Origin.conflict(settled.definition, one, at))
      }
    }

    earlier.get_or_insert(given, []).push(at)
  }

  if found.is_empty() { panic("a conflict has two sides") }
  found
}

// A failure reads the same whether a formula made it or passed it on. So each formula on its trail
// is worked out again as if the values with no answer were missing facts, which give their names.
fn failed_paragraph(book: Rulebook, case: Facts, settlements: [Settlement], day: Date) -> Place {
  var known = copy case
  for settled in settlements {
    name = book.definitions[settled.definition].name
    outcome = settled.ruling.outcome
    known[name] = if outcome is :known(_) { outcome } else { :unknown(:missing_fact(name)) }
  }

  var wanted = copy book.definitions[evaluate.target_of(settlements).definition].name
  for settled in reverse settlements {
    definition = book.definitions[settled.definition]
    if definition.name != wanted { continue }

    at = first_in_trouble(settled)
    chosen = settled.versions[at] else panic("only a provision in force stands")
    match evaluate.finding(definition.paragraphs[at].versions[chosen], definition, known, day) {
      :undecided(:missing_fact(name)) | :applies(:unknown(:missing_fact(name))) => wanted = name
      else => return Place { definition: settled.definition, paragraph: at }
    }
  }

  panic("values are settled after those that they use")
}

// The paragraph whose problem the ruling passed on.
fn first_in_trouble(settled: Settlement) -> Size {
  settled.ruling.standing.first_where(at => {
    settled.candidates[at].finding is :undecided(_) | :applies(:unknown(_))
  }) else panic("a failure comes from a provision that stands")
}
