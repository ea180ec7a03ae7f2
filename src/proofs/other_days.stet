// The steps behind `day_makes_no_difference`, which lets one day be tried in place of many.
part of evaluate

spec fn know_the_same(one: Facts, other: Facts) -> Bool {
  every name: Text { one.get(name) == other.get(name) }
}

proof fn stacks_ignore_day(
  worked: Formula,
  known: Facts,
  alike: Facts,
  day: Date,
  other: Date,
  done: Int,
) {
  require know_the_same(known, alike), not worked.steps.has(:today), 0 <= done <= worked.steps.size
  require calculate.outcome_of.given(worked, known, day).reaches(done)
  require calculate.outcome_of.given(worked, alike, other).reaches(done)
  claim calculate.outcome_of.given(worked, known, day).after(done).stack
    == calculate.outcome_of.given(worked, alike, other).after(done).stack
  decreases done

  if done > 0 {
    stacks_ignore_day(worked, known, alike, day, other, done - 1)
  }
}

proof fn formulas_ignore_day(worked: Formula, known: Facts, alike: Facts, day: Date, other: Date) {
  require know_the_same(known, alike), not worked.steps.has(:today)
  require calculate.outcome_of(worked, known, day) returns _
  require calculate.outcome_of(worked, alike, other) returns _
  claim calculate.outcome_of(worked, known, day) == calculate.outcome_of(worked, alike, other)

  stacks_ignore_day(worked, known, alike, day, other, worked.steps.size)
}

proof fn findings_ignore_day(
  provision: Provision,
  definition: Definition,
  known: Facts,
  alike: Facts,
  day: Date,
  other: Date,
  first: Finding,
  second: Finding,
) {
  require know_the_same(known, alike), ignores_today(provision)
  require is_finding(first, provision, definition, known, day)
  require is_finding(second, provision, definition, alike, other)
  claim first == second

  if provision.condition is some(condition) {
    formulas_ignore_day(condition, known, alike, day, other)
  }

  if first is :applies(_) {
    formulas_ignore_day(provision.formula, known, alike, day, other)
  }
}

proof fn settlements_ignore_day(
  definition: Definition,
  day: Date,
  other: Date,
  first: Settlement,
  second: Settlement,
) {
  require is_alike_on(definition, day, other), know_the_same(first.known, second.known)
  require is_law_on(definition.paragraphs, first.versions, day), first.versions == second.versions
  require follows_versions(definition, first), has_true_findings(definition, first, day)
  require follows_versions(definition, second), has_true_findings(definition, second, other)
  claim first.ruling == second.ruling

  prove every at, paragraph in definition.paragraphs {
    first.candidates[at].is_last_resort or first.candidates[at] == second.candidates[at]
  } by {
    if first.versions[at] is some(chosen) and not first.candidates[at].is_last_resort {
      (one, two) = (first.candidates[at].finding, second.candidates[at].finding)
      provision = paragraph.versions[chosen].provision
      findings_ignore_day(provision, definition, first.known, second.known, day, other, one, two)
    }
  }

  // The other provisions fare the same, so a last resort is needed on both days or on neither.
  prove is_provided_for(first.candidates) == is_provided_for(second.candidates)
  prove every at, paragraph in definition.paragraphs {
    first.candidates[at] == second.candidates[at]
  } by {
    if first.versions[at] is some(chosen)
        and first.candidates[at].is_last_resort
        and not is_provided_for(first.candidates)
        and not is_in_doubt(first.candidates) {
      (one, two) = (first.candidates[at].finding, second.candidates[at].finding)
      provision = paragraph.versions[chosen].provision
      findings_ignore_day(provision, definition, first.known, second.known, day, other, one, two)
    }
  }
}

proof fn runs_ignore_day(
  book: Rulebook,
  case: Facts,
  order: [Size],
  day: Date,
  other: Date,
  law: Edition,
  other_law: Edition,
  first: [Settlement],
  second: [Settlement],
  at: Int,
) {
  require is_run(first, book, law, case, order, day), 0 <= at < first.size
  require is_run(second, book, other_law, case, order, other)
  require every listed in order {
    listed < book.definitions.size
      and listed < law.size
      and law.get(listed) == other_law.get(listed)
      and is_alike_on(book.definitions[listed], day, other)
      and is_law_on(book.definitions[listed].paragraphs, law[listed], day)
  }

  claim know_the_same(first[at].known, second[at].known)
  claim first[at].ruling == second[at].ruling
  decreases at

  if at > 0 {
    runs_ignore_day(book, case, order, day, other, law, other_law, first, second, at - 1)
  }

  settlements_ignore_day(book.definitions[order[at]], day, other, first[at], second[at])
}
