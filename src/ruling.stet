// Settles one value, given what each of its provisions says about the case.
import ./ranking { is_outranked, names }
import ./value { Outcome, Problem }

// What one provision says.
pub type Finding =
  | not_in_force
  | not_met
  | undecided(Problem)  // Its condition couldn't be worked out.
  | waiting             // It's a last resort, and no other provision applies, but one is undecided.
  | applies(Outcome)

// `overrides` holds positions in the list that this candidate is part of.
pub data Candidate { finding: Finding, overrides: List<Size>, is_last_resort: Bool = false }

// `standing` lists the candidates that apply, or might, and aren't outranked. Those are the ones
// that prevailed if there's an answer, and the ones that disagree if there's a conflict.
pub data Ruling { outcome: Outcome, standing: List<Size>, is_outranked: List<Bool> }

table status(finding: Finding) -> ranking.Status {
  :not_in_force => :not_in_force
  :not_met      => :not_met
  :undecided(_) => :unknown
  :waiting      => :unknown
  :applies(_)   => :applies
}

// Whether a provision applies that isn't a last resort.
pub spec fn is_provided_for(candidates: [Candidate]) -> Bool {
  any each in candidates { not each.is_last_resort and each.finding is :applies(_) }
}

pub spec fn is_in_doubt(candidates: [Candidate]) -> Bool {
  any each in candidates { not each.is_last_resort and each.finding is :undecided(_) }
}

// A last resort only keeps its own finding if every other provision is known not to apply. So it
// fills a gap, and never covers up a conflict, a missing fact or a failed formula.
pub fn hold_back_last_resorts(edit candidates: List<Candidate>) {
  claim candidates.size == old candidates.size
  claim is_provided_for(candidates) == is_provided_for(old candidates)
  claim is_in_doubt(candidates) == is_in_doubt(old candidates)
  claim every at, each in old candidates {
    candidates[at]
      == if each.is_last_resort and is_provided_for(old candidates) {
        Candidate { ..each, finding: :not_met }
      } else if each.is_last_resort and is_in_doubt(old candidates) {
        Candidate { ..each, finding: :waiting }
      } else {
        each
      }
  }

  has_rival = candidates.any(each => not each.is_last_resort and each.finding is :applies(_))
  has_doubt = candidates.any(each => not each.is_last_resort and each.finding is :undecided(_))
  if not has_rival and not has_doubt { return }
  for edit each in candidates {
    if each.is_last_resort {
      each.finding = if has_rival { :not_met } else { :waiting }
    }
  }
}

pub fn entries_of(candidates: [Candidate]) -> List<ranking.Entry> {
  claim result.size == candidates.size
  claim every at in 0..candidates.size {
    (result[at].status is :applies) == (candidates[at].finding is :applies(_))
      and (result[at].status is :not_in_force) == (candidates[at].finding is :not_in_force)
      and result[at].overrides == candidates[at].overrides
  }

  candidates.map(each => ranking.Entry { status: status(each.finding), overrides: each.overrides })
}

// The entries as they'd be if every undecided provision turned out to apply.
fn widest_entries(candidates: [Candidate]) -> List<ranking.Entry> {
  claim result.size == candidates.size
  claim every at, each in candidates {
    (result[at].status is :applies) == (each.finding is :applies(_) | :undecided(_))
      and (result[at].status is :not_in_force) == (each.finding is :not_in_force)
      and result[at].overrides == each.overrides
  }

  candidates.map(each => ranking.Entry {
    status: if each.finding is :undecided(_) { :applies } else { status(each.finding) },
    overrides: each.overrides,
  })
}

spec fn is_named(candidates: [Candidate], at: Int) -> Bool {
  any other in candidates {
    other.finding is not :not_in_force and any named in other.overrides { named == at }
  }
}

spec fn disagree(one: Candidate, other: Candidate) -> Bool {
  one.finding is :applies(:known(first))
    and other.finding is :applies(:known(second))
    and first != second
}

pub fn decide(name: Str, candidates: [Candidate]) -> Ruling {
  // Exactly those stand that apply, or might, and have no applicable provision ranked above them.
  claim every at in result.standing { at < candidates.size }
  claim every at in 0..candidates.size {
    result.standing.has(at)
      == (candidates[at].finding is :applies(_) | :undecided(_)
        and not is_outranked(entries_of(candidates), at))
  }

  // Reports go by these flags when they say that a provision was defeated.
  claim result.is_outranked.size == candidates.size
    and every at, flag in result.is_outranked { flag == is_outranked(entries_of(candidates), at) }

  // An exception that applies always defeats what it names, wherever either is in the list.
  claim every exception in candidates {
    if exception.finding is :applies(_) {
      every named in exception.overrides { not result.standing.has(named) }
    }
  }

  // There's an answer exactly when some provision stands, and all that stand apply and give it.
  claim if result.outcome is :known(_) {
    result.standing.size > 0
      and every at in result.standing { candidates[at].finding == :applies(result.outcome) }
  }

  claim if result.standing.size > 0 and candidates[result.standing[0]].finding is :applies(given) {
    if every at in result.standing { candidates[at].finding == :applies(given) } {
      result.outcome == given
    }
  }

  // If all that stand give values, and two of those differ, it's reported as a conflict.
  claim if every at in result.standing { candidates[at].finding is :applies(:known(_)) } {
    every one in result.standing {
      every other in result.standing {
        if candidates[one].finding != candidates[other].finding {
          result.outcome is :unknown(:conflict(_))
        }
      }
    }
  }

  // So it is if two differ that no undecided provision could outrank, whatever else is missing.
  claim every one in result.standing {
    every other in result.standing {
      if disagree(candidates[one], candidates[other]) {
        result.outcome == :unknown(:conflict(name))
          or is_outranked(widest_entries(candidates), one)
          or is_outranked(widest_entries(candidates), other)
      }
    }
  }

  // The harm: a provision that applies, and that nothing in force names, is never contradicted.
  claim every at in 0..candidates.size {
    if candidates[at].finding is :applies(given) and result.outcome is :known(_) {
      result.outcome == given or is_named(candidates, at)
    }
  }

  // Nor is a disagreement between two of those ever hidden, whatever the other provisions say.
  claim every one, first in candidates {
    every other, second in candidates {
      if disagree(first, second)
          and not is_named(candidates, one)
          and not is_named(candidates, other) {
        result.outcome == :unknown(:conflict(name))
      }
    }
  }

  entries = entries_of(candidates)
  flags = ranking.outranked(entries)
  prove every upper in 0..candidates.size {
    every lower in 0..candidates.size {
      if candidates[upper].finding is :applies(_) and names(entries, upper, lower) { flags[lower] }
    }
  } by {
    ranking.rank_passes_down(entries, upper, lower)
  }

  var standing = List<Size>()
  for at, candidate in candidates {
    if candidate.finding is :applies(_) | :undecided(_) and not flags[at] { standing.push(at) }
  }

  Ruling { outcome: agreed_outcome(name, candidates, standing), standing, is_outranked: flags }
}

// Whether two provisions disagree that will stand however the undecided ones turn out.
fn is_sure_to_conflict(candidates: [Candidate], standing: [Size]) -> Bool {
  may_fall = ranking.outranked(widest_entries(candidates))
  sure = standing.filter(at => candidates[at].finding is :applies(:known(_)) and not may_fall[at])
  sure.any(at => candidates[at].finding != candidates[sure[0]].finding)
}

// A problem only comes before a conflict if an undecided exception might have settled that.
fn agreed_outcome(name: Str, candidates: [Candidate], standing: [Size]) -> Outcome {
  for at in standing {
    if candidates[at].finding is :undecided(problem) | :applies(:unknown(problem)) {
      if is_sure_to_conflict(candidates, standing) { return :unknown(:conflict(name)) }
      return :unknown(problem)
    }
  }

  first = standing.first() else return :unknown(:no_provision(name))
  if standing.any(at => candidates[at].finding != candidates[first].finding) {
    return :unknown(:conflict(name))
  }

  :applies(outcome) = candidates[first].finding else panic("a provision that stands has a say")
  outcome
}
