// The steps behind `no_fact_is_assumed` and `no_last_resort_changes_an_answer`. Each compares a run
// on fewer facts or fewer last resorts, `less`, with one on `more`, and shows that whatever the
// first settles, the second settles in the same way.
part of evaluate

spec fn all_borne_out(more: [Outcome], less: [Outcome]) -> Bool {
  more.size == less.size and every at in 0..less.size { bears_out(more[at], less[at]) }
}

proof fn formulas_agree(worked: Formula, partial: Facts, fuller: Facts, today: Date) {
  require adds_to(fuller, partial)
  require calculate.outcome_of(worked, partial, today) returns _
  require calculate.outcome_of(worked, fuller, today) returns _
  claim bears_out(
    calculate.outcome_of(worked, fuller, today),
    calculate.outcome_of(worked, partial, today),
  )

  stacks_agree(worked, partial, fuller, today, worked.steps.size)
}

proof fn stacks_agree(worked: Formula, partial: Facts, fuller: Facts, today: Date, done: Int) {
  require adds_to(fuller, partial), 0 <= done <= worked.steps.size
  require calculate.outcome_of.given(worked, partial, today).reaches(done)
  require calculate.outcome_of.given(worked, fuller, today).reaches(done)
  claim all_borne_out(
    calculate.outcome_of.given(worked, fuller, today).after(done).stack,
    calculate.outcome_of.given(worked, partial, today).after(done).stack,
  )
  decreases done

  if done > 0 {
    stacks_agree(worked, partial, fuller, today, done - 1)
    less = calculate.outcome_of.given(worked, partial, today).after(done).stack
    more = calculate.outcome_of.given(worked, fuller, today).after(done).stack
    prove less.size == more.size and less.size > 0
    prove every at in 0..less.size - 1 { bears_out(more[at], less[at]) }
    prove bears_out(more[less.size - 1], less[less.size - 1]) by { cases worked.steps[done - 1] }
  }
}

spec fn is_firmer(more: Finding, less: Finding) -> Bool {
  match less {
    :not_in_force | :not_met => more == less
    :undecided(_) | :waiting => more is not :not_in_force
    :applies(outcome) => more is :applies(fuller) and bears_out(fuller, outcome)
  }
}

proof fn findings_agree(
  provision: Provision,
  definition: Definition,
  partial: Facts,
  fuller: Facts,
  today: Date,
  less: Finding,
  more: Finding,
) {
  require adds_to(fuller, partial)
  require is_finding(less, provision, definition, partial, today)
  require is_finding(more, provision, definition, fuller, today)
  claim is_firmer(more, less)

  if provision.condition is some(condition) { formulas_agree(condition, partial, fuller, today) }
}

// Whether it's only in force in `more`, and there neither applies nor passes on rank.
spec fn is_idle_addition(more: Candidate, less: Candidate) -> Bool {
  less.finding is :not_in_force and more.finding is :not_met and more.overrides.is_empty()
}

spec fn all_firmer(more: [Candidate], less: [Candidate]) -> Bool {
  more.size == less.size and every at in 0..less.size {
    more[at].overrides == less[at].overrides
      and (is_firmer(more[at].finding, less[at].finding) or is_idle_addition(more[at], less[at]))
  }
}

// Whether all that applied still does, and any other entry that now applies was already outranked.
spec fn only_losers_differ(more: [Entry], less: [Entry]) -> Bool {
  more.size == less.size and every at in 0..less.size {
    more[at].overrides == less[at].overrides
      and if less[at].status is :not_in_force {
        more[at].status is :not_in_force
          or (more[at].status is not :applies and more[at].overrides.is_empty())
      } else {
        more[at].status is not :not_in_force
      }
      and if less[at].status is :applies {
        more[at].status is :applies
      } else {
        more[at].status is not :applies or is_outranked(less, at)
      }
  }
}

proof fn chains_agree(less: [Entry], more: [Entry], lower: Int, links: Int) {
  require only_losers_differ(more, less), links >= 0
  claim if has_chain(less, lower, links) { has_chain(more, lower, links) }
  claim if links >= 1 and has_chain(more, lower, links) {
    less[lower].status is :not_in_force or is_outranked(less, lower)
  }

  decreases links

  if links >= 1 {
    prove every upper in 0..less.size {
      if has_chain(less, upper, links - 1) { has_chain(more, upper, links - 1) }
    } by {
      chains_agree(less, more, upper, links - 1)
    }

    prove every upper in 0..less.size {
      if ranking.names(less, upper, lower) and has_chain(more, upper, links - 1) {
        is_outranked(less, lower)
      }
    } by {
      chains_agree(less, more, upper, links - 1)
      ranking.rank_passes_down(less, upper, lower)
    }
  }
}

proof fn ranks_agree(less: [Entry], more: [Entry], at: Int) {
  require only_losers_differ(more, less), 0 <= at < less.size, less[at].status is not :not_in_force
  claim is_outranked(more, at) == is_outranked(less, at)

  prove every links: Links {
    if links.count >= 1 and (has_chain(less, at, links.count) or has_chain(more, at, links.count)) {
      has_chain(more, at, links.count) and is_outranked(less, at)
    }
  } by {
    chains_agree(less, more, at, links.count)
  }
}

// There's only an answer if every undecided provision is outranked, and then all that those could
// defeat is outranked too.
proof fn rulings_agree(name: Str, less: [Candidate], more: [Candidate]) {
  require all_firmer(more, less)
  require every each in less { each.finding is not :waiting }
  require ruling.decide(name, less) returns _, ruling.decide(name, more) returns _
  claim bears_out(ruling.decide(name, more).outcome, ruling.decide(name, less).outcome)

  (first, second) = (ruling.decide(name, less), ruling.decide(name, more))
  if first.outcome is :known(_) {
    // Filling in a fact can only wake a provision that has already lost.
    prove only_losers_differ(ruling.entries_of(more), ruling.entries_of(less))
    prove every at in 0..less.size { first.standing.has(at) == second.standing.has(at) } by {
      if less[at].finding is not :not_in_force {
        ranks_agree(ruling.entries_of(less), ruling.entries_of(more), at)
      }
    }
  }
}

proof fn settlements_agree(
  book: Rulebook,
  bare: Edition,
  edition: Edition,
  today: Date,
  less: Settlement,
  more: Settlement,
) {
  require is_settled(less, book, bare, today), is_settled(more, book, edition, today)
  require adds_last_resorts(edition, bare, book)
  require less.definition == more.definition, adds_to(more.known, less.known)
  claim bears_out(more.ruling.outcome, less.ruling.outcome)

  definition = book.definitions[less.definition]
  if less.ruling.outcome is :known(_) {
    prove every at, paragraph in definition.paragraphs {
      if not more.candidates[at].is_last_resort {
        is_firmer(more.candidates[at].finding, less.candidates[at].finding)
      }
    } by {
      if less.versions[at] is some(chosen) {
        (one, other) = (less.candidates[at].finding, more.candidates[at].finding)
        provision = paragraph.versions[chosen].provision
        findings_agree(provision, definition, less.known, more.known, today, one, other)
      }
    }

    // An answer comes from a provision that applies, so no last resort was left waiting.
    prove less.candidates[less.ruling.standing[0]].finding is :applies(_)
    prove is_provided_for(more.candidates) == is_provided_for(less.candidates)
    prove every at, paragraph in definition.paragraphs {
      if more.candidates[at].is_last_resort {
        is_firmer(more.candidates[at].finding, less.candidates[at].finding)
          or is_idle_addition(more.candidates[at], less.candidates[at])
      }
    } by {
      if less.versions[at] is some(chosen) and not is_provided_for(less.candidates) {
        (one, other) = (less.candidates[at].finding, more.candidates[at].finding)
        provision = paragraph.versions[chosen].provision
        findings_agree(provision, definition, less.known, more.known, today, one, other)
      }
    }

    rulings_agree(definition.name, less.candidates, more.candidates)
  }
}

proof fn runs_agree(
  book: Rulebook,
  bare: Edition,
  edition: Edition,
  partial: Facts,
  fuller: Facts,
  order: [Size],
  today: Date,
  less: [Settlement],
  more: [Settlement],
  at: Int,
) {
  require adds_to(fuller, partial), adds_last_resorts(edition, bare, book), 0 <= at < less.size
  require is_run(less, book, bare, partial, order, today)
  require is_run(more, book, edition, fuller, order, today)
  claim adds_to(more[at].known, less[at].known)
  claim bears_out(more[at].ruling.outcome, less[at].ruling.outcome)
  decreases at

  if at > 0 {
    runs_agree(book, bare, edition, partial, fuller, order, today, less, more, at - 1)
  }

  settlements_agree(book, bare, edition, today, less[at], more[at])
}
