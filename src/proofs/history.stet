// Why the amendments that a comparison blames are enough, even if it could clear none of them.
part of history

spec fn is_edition_of(edition: Edition, book: Rulebook) -> Bool {
  edition.size == book.definitions.size
    and every at, versions in edition { versions.size == book.definitions[at].paragraphs.size }
}

spec fn is_at(amendment: Amendment, definition: Int, paragraph: Int) -> Bool {
  amendment.place.definition == definition and amendment.place.paragraph == paragraph
}

spec fn is_difference(amendment: Amendment, earlier: Edition, settled: Settlement) -> Bool {
  amendment.place.definition == settled.definition
    and amendment.place.paragraph < settled.versions.size
    and amendment.after == settled.versions[amendment.place.paragraph]
    and amendment.before != amendment.after
    and has_version(earlier, amendment.place, amendment.before)
}

// Whether these are just the ways in which the settlements' versions differ from `earlier`.
spec fn are_all_differences(
  amendments: [Amendment],
  earlier: Edition,
  settlements: [Settlement],
) -> Bool {
  only_differences(amendments, earlier, settlements)
    and every settled in settlements { covers(amendments, earlier, settled, settled.versions.size) }
}

spec fn only_differences(
  amendments: [Amendment],
  earlier: Edition,
  settlements: [Settlement],
) -> Bool {
  every each in amendments {
    any settled in settlements { is_difference(each, earlier, settled) }
  }
}

// Whether there's an amendment for each of the first `count` paragraphs that differs.
spec fn covers(amendments: [Amendment], earlier: Edition, settled: Settlement, count: Int) -> Bool {
  every paragraph, version in settled.versions {
    paragraph >= count
      or is_unchanged(earlier, settled.definition, paragraph, version)
      or any each in amendments { is_at(each, settled.definition, paragraph) }
  }
}

spec fn is_unchanged(earlier: Edition, definition: Int, paragraph: Int, version: Size?) -> Bool {
  0 <= definition < earlier.size
    and 0 <= paragraph < earlier[definition].size
    and earlier[definition][paragraph] == version
}

proof fn suspects_are_enough(
  asked: Question,
  earlier: Edition,
  later: Edition,
  all: [Amendment],
  day: Date,
) {
  require is_edition_of(earlier, asked.book)
  require asked.settle(later, day) returns _
  require are_all_differences(all, earlier, asked.settle(later, day))
  claim every each in all { is_between(each, earlier, later) }
  claim if asked.outcome_with(earlier, all, day) returns outcome {
    outcome == asked.outcome(later, day)
  }

  prove every each in all { is_between(each, earlier, later) }

  if asked.outcome_with(earlier, all, day) returns _ {
    mixed = amended(earlier, all)
    prove every settled in asked.settle(later, day) {
      mixed[settled.definition] == later[settled.definition]
    } by {
      prove every paragraph, version in settled.versions {
        mixed[settled.definition][paragraph] == version
      }
    }

    evaluate.only_needed_values_matter(asked.book, mixed, later, asked.case, asked.target, day)
  }
}

proof fn no_amendment_changes_nothing(
  asked: Question,
  earlier: Edition,
  amendments: [Amendment],
  day: Date,
) {
  require asked.outcome(earlier, day) returns _
  claim if amendments.is_empty() {
    asked.outcome_with(earlier, amendments, day) returns _
      and asked.outcome_with(earlier, amendments, day) == asked.outcome(earlier, day)
  }

  if amendments.is_empty() {
    prove amended.given(earlier, amendments).reaches(0)
    prove amended(earlier, amendments) returns _
    prove amended(earlier, amendments) == earlier
  }
}
