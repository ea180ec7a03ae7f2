// Why the differences that a comparison blames are enough, even if it could clear none of them.
part of blame

// Whether these are real differences between the editions, with all those in the `needed` values.
spec fn are_all_differences(
  differences: [Difference],
  earlier: Edition,
  later: Edition,
  needed: [Size],
) -> Bool {
  every each in differences { is_between(each, earlier, later) } and every at in needed {
    at < later.size and covers(differences, earlier, at, later[at])
  }
}

// Whether each of the definition's paragraphs that differs is among them.
spec fn covers(
  differences: [Difference],
  earlier: Edition,
  definition: Int,
  versions: [Size?],
) -> Bool {
  every paragraph, version in versions {
    is_unchanged(earlier, definition, paragraph, version)
      or any each in differences { is_at(each, definition, paragraph) }
  }
}

spec fn is_unchanged(earlier: Edition, definition: Int, paragraph: Int, version: Size?) -> Bool {
  0 <= definition < earlier.size
    and 0 <= paragraph < earlier[definition].size
    and earlier[definition][paragraph] == version
}

proof fn suspects_are_enough(
  asked: Question,
  earlier: Edition,
  later: Edition,
  all: [Difference],
  day: Date,
) {
  require is_edition_of(earlier, asked.book), is_edition_of(later, asked.book)
  require asked.settle(later, day) returns _
  require are_all_differences(all, earlier, later, asked.book.needed_for(asked.target))
  claim if asked.outcome_with(earlier, all, day) returns outcome {
    outcome == asked.outcome(later, day)
  }

  if asked.outcome_with(earlier, all, day) returns _ {
    mixed = amended(earlier, all)

    // With all of them made, the mix is the later law wherever the target could look.
    prove every at in asked.book.needed_for(asked.target) { mixed[at] == later[at] }

    evaluate.only_needed_values_matter(asked.book, mixed, later, asked.case, asked.target, day)
  }
}
