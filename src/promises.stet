// The terms in which src/evaluate.stet says what a run does.
part of evaluate

// Whether `versions` picks a version that's in force on the day, wherever there is one.
pub spec fn is_law_on(paragraphs: [Paragraph], versions: [Size?], day: Date) -> Bool {
  versions.size == paragraphs.size and every at in 0..paragraphs.size {
    if versions[at] is some(chosen) {
      chosen < paragraphs[at].versions.size
        and is_within_dates(paragraphs[at].versions[chosen].provision, day)
    } else {
      every each in paragraphs[at].versions { not is_within_dates(each.provision, day) }
    }
  }
}

// Whether the settlement is the ruling on the chosen versions and no others: a paragraph with none
// overrides nothing and never stands, and one that applies defeats all that its version names.
pub spec fn follows_versions(definition: Definition, settled: Settlement) -> Bool {
  settled.versions.size == definition.paragraphs.size
    and settled.candidates.size == definition.paragraphs.size
    and ruling.decide(definition.name, settled.candidates) returns _
    and settled.ruling == ruling.decide(definition.name, settled.candidates)
    and every at in 0..definition.paragraphs.size {
      if settled.versions[at] is some(chosen) {
        chosen < definition.paragraphs[at].versions.size
          and settled.candidates[at].overrides
            == definition.paragraphs[at].versions[chosen].overrides
          and settled.candidates[at].is_last_resort
            == definition.paragraphs[at].versions[chosen].provision.is_last_resort
          and (settled.candidates[at].finding is not :applies(_)
            or every named in settled.candidates[at].overrides {
              not settled.ruling.standing.has(named)
            })
      } else {
        settled.candidates[at].finding is :not_in_force
          and settled.candidates[at].overrides.is_empty()
          and not settled.candidates[at].is_last_resort
          and not settled.ruling.standing.has(at)
      }
    }
}

pub spec fn verdict_on(provision: Provision, known: Facts, today: Date) -> Outcome {
  condition = provision.condition else return :known(:truth(true))
  calculate.outcome_of(condition, known, today)
}

// Whether this is what a provision that's in force says about the case, by itself.
pub spec fn is_finding(
  found: Finding,
  provision: Provision,
  definition: Definition,
  known: Facts,
  today: Date,
) -> Bool {
  if provision.condition is some(condition)
      and not (calculate.outcome_of(condition, known, today) returns _) {
    return false
  }

  match verdict_on(provision, known, today) {
    :unknown(problem) => found == :undecided(problem)
    :known(:truth(true)) => {
      if not (calculate.outcome_of(provision.formula, known, today) returns _) { return false }
      outcome = calculate.outcome_of(provision.formula, known, today)
      if outcome is :known(given) and not fits(outcome, definition.kind) {
        found == :applies(:unknown(:misfit(definition.name, given, definition.kind)))
      } else {
        found == :applies(outcome)
      }
    }
    :known(_) => found is :not_met
  }
}

// Whether each chosen version's candidate has that version's finding, but for a last resort that
// gives way to another provision, or waits on one.
pub spec fn has_true_findings(definition: Definition, settled: Settlement, today: Date) -> Bool {
  every at, paragraph in definition.paragraphs {
    if at < settled.versions.size and settled.versions[at] is some(chosen) {
      chosen < paragraph.versions.size
        and at < settled.candidates.size
        and if settled.candidates[at].is_last_resort and is_provided_for(settled.candidates) {
          settled.candidates[at].finding is :not_met
        } else if settled.candidates[at].is_last_resort and is_in_doubt(settled.candidates) {
          settled.candidates[at].finding is :waiting
        } else {
          is_finding(
            settled.candidates[at].finding,
            paragraph.versions[chosen].provision,
            definition,
            settled.known,
            today,
          )
        }
    }
  }
}

pub spec fn is_settled(settled: Settlement, book: Rulebook, edition: Edition, today: Date) -> Bool {
  settled.definition < book.definitions.size
    and settled.definition < edition.size
    and settled.versions == edition[settled.definition]
    and follows_versions(book.definitions[settled.definition], settled)
    and has_true_findings(book.definitions[settled.definition], settled, today)
}

// Whether `known` is just the case, with the outcomes of the first `count` settlements added.
pub spec fn is_known_at(
  known: Facts,
  count: Int,
  settlements: [Settlement],
  book: Rulebook,
  case: Facts,
) -> Bool {
  if count == 0 { return identical(known, case) }
  settlements.get(count - 1) is some(previous)
    and book.definitions.get(previous.definition) is some(definition)
    and every name: Text {
      known.get(name)
        == if name == definition.name {
          some(previous.ruling.outcome)
        } else {
          previous.known.get(name)
        }
    }
}

// Whether each of these values was settled in turn, from the case and those before it.
pub spec fn is_run(
  settlements: [Settlement],
  book: Rulebook,
  edition: Edition,
  case: Facts,
  order: [Size],
  today: Date,
) -> Bool {
  settlements.size == order.size and every at, each in settlements {
    each.definition == order[at]
      and is_settled(each, book, edition, today)
      and is_known_at(each.known, at, settlements, book, case)
  }
}

pub spec fn is_in_force(provision: Provision, definition: Definition, day: Date) -> Bool {
  definition.holds(provision) and is_within_dates(provision, day)
}

// Whether each provision in force is a last resort, or has a condition that's known not to hold.
pub spec fn is_any_other_case(definition: Definition, settled: Settlement, day: Date) -> Bool {
  every other: Provision {
    if is_in_force(other, definition, day) and not other.is_last_resort {
      verdict_on(other, settled.known, day) is :known(is_met) and is_met != :truth(true)
    }
  }
}

pub spec fn applies(
  provision: Provision,
  definition: Definition,
  settled: Settlement,
  day: Date,
) -> Bool {
  is_in_force(provision, definition, day)
    and verdict_on(provision, settled.known, day) is :known(:truth(true))
    and (not provision.is_last_resort or is_any_other_case(definition, settled, day))
}

pub spec fn stands(label: Text, definition: Definition, settled: Settlement) -> Bool {
  any at, paragraph in definition.paragraphs {
    paragraph.label == label and settled.ruling.standing.has(at)
  }
}

// Nothing is left standing that an applicable provision names.
pub spec fn exceptions_defeat(definition: Definition, settled: Settlement, day: Date) -> Bool {
  every exception: Provision {
    if applies(exception, definition, settled, day) {
      every label in exception.overrides { not stands(label, definition, settled) }
    }
  }
}

// An answer has a citation, and each one is of a provision that applies and gives that answer.
pub spec fn cites_its_source(definition: Definition, settled: Settlement, day: Date) -> Bool {
  if settled.ruling.outcome is :unknown(_) { return true }
  settled.ruling.standing.size > 0 and every at in settled.ruling.standing {
    at < definition.paragraphs.size and any version in definition.paragraphs[at].versions {
      applies(version.provision, definition, settled, day)
        and calculate.outcome_of(version.provision.formula, settled.known, day)
          == settled.ruling.outcome
    }
  }
}

// The harm: an answer never contradicts an applicable provision that nothing in force names.
pub spec fn overlooks_nothing(definition: Definition, settled: Settlement, day: Date) -> Bool {
  every provision: Provision {
    if settled.ruling.outcome is :known(_) and applies(provision, definition, settled, day) {
      calculate.outcome_of(provision.formula, settled.known, day) == settled.ruling.outcome
        or any other: Provision {
          is_in_force(other, definition, day) and other.overrides.has(provision.label)
        }
    }
  }
}

// A last resort in force is left standing in any other case, and in none besides.
pub spec fn last_resorts_fill_gaps(definition: Definition, settled: Settlement, day: Date) -> Bool {
  every provision: Provision {
    if provision.is_last_resort and is_in_force(provision, definition, day) {
      stands(provision.label, definition, settled) == is_any_other_case(definition, settled, day)
    }
  }
}

proof fn positions_stand_for_labels(definition: Definition, settled: Settlement, day: Date) {
  require rulebook.has_distinct_labels(definition), rulebook.is_resolved(definition)
  require every paragraph in definition.paragraphs { rulebook.is_in_sequence(paragraph.versions) }
  require is_law_on(definition.paragraphs, settled.versions, day)
  require follows_versions(definition, settled), has_true_findings(definition, settled, day)
  claim exceptions_defeat(definition, settled, day)
  claim cites_its_source(definition, settled, day)
  claim overlooks_nothing(definition, settled, day)

  gaps_stand_for_conditions(definition, settled, day)

  // No two versions share a day, so any that's in force is the one that was chosen.
  prove every at, paragraph in definition.paragraphs {
    every position, version in paragraph.versions {
      if is_within_dates(version.provision, day) { settled.versions[at] == position }
    }
  }
}

proof fn gaps_stand_for_conditions(definition: Definition, settled: Settlement, day: Date) {
  require every paragraph in definition.paragraphs { rulebook.is_in_sequence(paragraph.versions) }
  require is_law_on(definition.paragraphs, settled.versions, day)
  require follows_versions(definition, settled), has_true_findings(definition, settled, day)
  claim is_any_other_case(definition, settled, day)
    == not (is_provided_for(settled.candidates) or is_in_doubt(settled.candidates))
}

// Whether `fuller` is the same, or else fills in what was unknown.
pub spec fn bears_out(fuller: Outcome, partial: Outcome) -> Bool {
  partial is :unknown(_) or fuller == partial
}

// Whether `fuller` gives every fact that `partial` does, with the same value.
pub spec fn adds_to(fuller: Facts, partial: Facts) -> Bool {
  every name: Text {
    if partial.get(name) is some(:known(_)) { fuller.get(name) == partial.get(name) }
  }
}

// An answer that's given with facts missing is the answer whatever those facts turn out to be.
pub proof fn no_fact_is_assumed(
  book: Rulebook,
  partial: Facts,
  fuller: Facts,
  target: Size,
  day: Date,
) {
  require adds_to(fuller, partial)
  require on_day(book, partial, target, day) returns _, on_day(book, fuller, target, day) returns _
  claim bears_out(
    final_outcome(on_day(book, fuller, target, day)),
    final_outcome(on_day(book, partial, target, day)),
  )

  (less, more) = (on_day(book, partial, target, day), on_day(book, fuller, target, day))
  law = edition_on(book, day)
  order = Agenda(book, law, target).order
  runs_agree(book, law, law, partial, fuller, order, day, less, more, less.size - 1)
}

// Whether `bare` is the definition's `versions` with any last resort taken out.
pub spec fn lacks_last_resort(bare: [Size?], versions: [Size?], definition: Definition) -> Bool {
  every at, paragraph in definition.paragraphs {
    at < bare.size
      and at < versions.size
      and if versions[at] is some(chosen)
          and paragraph.versions.get(chosen) is some(version)
          and version.provision.is_last_resort {
            bare[at] is none
          } else {
            bare[at] == versions[at]
          }
  }
}

// Whether `law` only differs from `bare` in that it gives some values a last resort.
pub spec fn adds_last_resorts(law: Edition, bare: Edition, book: Rulebook) -> Bool {
  every at, definition in book.definitions {
    if at < bare.size and at < law.size {
      bare[at] == law[at] or lacks_last_resort(bare[at], law[at], definition)
    }
  }
}

// The harm: an answer that a case has without some last resorts is still its answer with them, even
// if they're for values that it uses. This leaves out values whose order an amendment reverses.
pub proof fn no_last_resort_changes_an_answer(
  book: Rulebook,
  bare: Edition,
  case: Facts,
  target: Size,
  day: Date,
) {
  require under(book, bare, case, target, day) returns _, on_day(book, case, target, day) returns _
  require adds_last_resorts(edition_on(book, day), bare, book)
  require not book.needed_for(target).any(at => book.use_each_other(at, at))
  claim bears_out(
    final_outcome(on_day(book, case, target, day)),
    final_outcome(under(book, bare, case, target, day)),
  )

  (less, more) = (under(book, bare, case, target, day), on_day(book, case, target, day))
  law = edition_on(book, day)
  order = Agenda(book, law, target).order
  runs_agree(book, bare, law, case, case, order, day, less, more, less.size - 1)
}

pub spec fn ignores_today(provision: Provision) -> Bool {
  not provision.formula.steps.has(:today)
    and not (provision.condition is some(condition) and condition.steps.has(:today))
}

// Whether the provision is in force on neither day, or on both without using `today`.
pub spec fn says_the_same(provision: Provision, day: Date, other: Date) -> Bool {
  if is_within_dates(provision, day) {
    is_within_dates(provision, other) and ignores_today(provision)
  } else {
    not is_within_dates(provision, other)
  }
}

pub spec fn is_alike_on(definition: Definition, day: Date, other: Date) -> Bool {
  every paragraph in definition.paragraphs {
    every version in paragraph.versions { says_the_same(version.provision, day, other) }
  }
}

// A case has the same result on two days, if each value that the target needs is alike on them.
pub proof fn day_makes_no_difference(
  book: Rulebook,
  case: Facts,
  target: Size,
  day: Date,
  other: Date,
) {
  require on_day(book, case, target, day) returns _, on_day(book, case, target, other) returns _
  require every at in book.needed_for(target) {
    at < book.definitions.size and is_alike_on(book.definitions[at], day, other)
  }

  claim final_outcome(on_day(book, case, target, day))
    == final_outcome(on_day(book, case, target, other))

  (law, other_law) = (edition_on(book, day), edition_on(book, other))
  prove every at in book.needed_for(target) { law.get(at) == other_law.get(at) }

  (first, second) = (on_day(book, case, target, day), on_day(book, case, target, other))
  order = Agenda(book, law, target).order
  runs_ignore_day(book, case, order, day, other, law, other_law, first, second, first.size - 1)
}

// On one day's law, `outcome_under` gives the result of a full run.
pub proof fn outcome_matches_run(
  book: Rulebook,
  law: Edition,
  case: Facts,
  target: Size,
  today: Date,
) {
  require under(book, law, case, target, today) returns _
  claim outcome_under(book, law, case, target, today) returns _
    and outcome_under(book, law, case, target, today)
      == final_outcome(under(book, law, case, target, today))

  circular = Agenda(book, law, target).circular
  prove circular.is_empty()
  prove with_circular.given(case, book, circular).reaches(0)
  prove with_circular(case, book, circular) returns _
}

// Two editions give the same result if they agree on each value that the target needs.
pub proof fn only_needed_values_matter(
  book: Rulebook,
  one: Edition,
  other: Edition,
  case: Facts,
  target: Size,
  today: Date,
) {
  require outcome_under(book, one, case, target, today) returns _
  require under(book, other, case, target, today) returns _
  require every at in book.needed_for(target) { one.get(at) == other.get(at) }
  claim outcome_under(book, one, case, target, today)
    == final_outcome(under(book, other, case, target, today))

  agenda.agendas_agree(book, one, other, target)

  only_listed_values_matter(book, one, other, case, Agenda(book, other, target).order, today)
}

proof fn only_listed_values_matter(
  book: Rulebook,
  one: Edition,
  other: Edition,
  case: Facts,
  order: [Size],
  today: Date,
) {
  require settle_in_order(book, one, case, order, today) returns _
  require settle_in_order(book, other, case, order, today) returns _
  require every at in order { one.get(at) == other.get(at) }
  claim identical(
    settle_in_order(book, one, case, order, today),
    settle_in_order(book, other, case, order, today),
  )

  prove every at, listed in order {
    listed < one.size and listed < other.size and one[listed] == other[listed]
  } by {
    prove settle_in_order(book, other, case, order, today)[at].definition == listed
    prove settle_in_order(book, one, case, order, today)[at].definition == listed
  }

  prove every done in 0..order.size + 1 {
    settle_in_order.given(book, one, case, order, today).reaches(done)
      and settle_in_order.given(book, other, case, order, today).reaches(done)
  }

  prove every done in 0..order.size + 1 {
    identical(
      settle_in_order.given(book, one, case, order, today).after(done).known,
      settle_in_order.given(book, other, case, order, today).after(done).known,
    )
      and identical(
        settle_in_order.given(book, one, case, order, today).after(done).settlements,
        settle_in_order.given(book, other, case, order, today).after(done).settlements,
      )
  }
}
