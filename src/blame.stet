// Chooses which of the differences between two editions are to blame for a result.
part proofs/blame

import time { Date }
import ./amendment { Difference, amended, is_at, is_between, is_edition_of }
import ./evaluate { Edition, Settlement }
import ./question { Question }
import ./rulebook { Place }
import ./suspicion { Level, Suspicions }
import ./value { Outcome }

// The `culprits` were chosen from the `suspects`, going by the `suspicions`.
pub data Inquiry { culprits: List<Difference>, suspects: List<Difference>, suspicions: Suspicions }

pub spec fn has_none_to_spare(
  differences: [Difference],
  asked: Question,
  earlier: Edition,
  day: Date,
  wanted: Outcome,
) -> Bool {
  every at in 0..differences.size {
    asked.outcome_with(earlier, differences.without(at), day) != wanted
  }
}

// Whether these differences bring about the `later` law's result by themselves, and each is needed.
pub spec fn are_to_blame(
  differences: [Difference],
  asked: Question,
  earlier: Edition,
  later: Edition,
  day: Date,
) -> Bool {
  has_none_to_spare(differences, asked, earlier, day, asked.outcome(later, day))
    and every each in differences { is_between(each, earlier, later) }
    and if asked.outcome_with(earlier, differences, day) returns outcome {
      outcome == asked.outcome(later, day)
    }
}

// Finds what's to blame, since the `earlier` edition, for how the `later` one `settled` the day.
pub fn inquire(
  asked: Question,
  earlier: Edition,
  later: Edition,
  settled: [Settlement],
  day: Date,
) -> Inquiry {
  proved require is_edition_of(earlier, asked.book) and is_edition_of(later, asked.book)
  proved require asked.settle(later, day) returns _
  proved require identical(settled, asked.settle(later, day)[..])
  claim are_to_blame(result.culprits, asked, earlier, later, day)
  claim every each in result.suspects { is_between(each, earlier, later) }

  suspicions = Suspicions.new(asked.book, asked.case, earlier, later, settled, day)
  actual = evaluate.final_outcome(settled)
  all = suspects(asked, earlier, later, settled, suspicions)
  proof suspects_are_enough(asked, earlier, later, all, day)

  // The others are only looked at if the likelier ones aren't enough.
  for least in [Level.decisive, Level.source, Level.cited] {
    likely = all.filter(each => Int(suspicions.level(each.place)) >= Int(least))
    if likely.size < all.size and asked.outcome_with(earlier, likely, day) == actual {
      culprits = pare_down(asked, earlier, likely, day, actual)
      return Inquiry { culprits, suspects: all, suspicions }
    }
  }

  Inquiry { culprits: pare_down(asked, earlier, all, day, actual), suspects: all, suspicions }
}

// The differences since `earlier` in paragraphs that the target depends on. `pare_down` clears the
// earlier ones first, so the likeliest come last, and labels break ties whatever the file's order.
fn suspects(
  asked: Question,
  earlier: Edition,
  later: Edition,
  settlements: [Settlement],
  suspicions: Suspicions,
) -> List<Difference> {
  claim are_all_differences(result, earlier, later, asked.book.needed_for(asked.target))

  standing = standing_places(settlements)
  needed = asked.book.needed_for(asked.target)
  var ranked = List<((Int, Bool), Text, Difference)>()
  spec var listed = List<Difference>()
  for done, definition in needed {
    invariant listed == ranked.map(each => each.2)
    invariant every each in listed { is_between(each, earlier, later) }
    invariant every each in needed[..done] {
      each < later.size and covers(listed, earlier, each, later[each])
    }

    for paragraph, after in later[definition] {
      before = earlier[definition][paragraph]
      if before == after { continue }
      place = Place { definition, paragraph }
      label = asked.book.paragraph_at(place).label
      spec listed += [Difference { place, before, after }]
      likelihood = (Int(suspicions.level(place)), standing.has(place))
      ranked.push((likelihood, label, Difference { place, before, after }))
    }
  }

  ranked.sorted_by(each => (each.0, each.1[..])).map(each => each.2)
}

fn standing_places(settlements: [Settlement]) -> Set<Place> {
  Set.of(settlements.flat_map(settled => {
    settled.ruling.standing.map(paragraph => Place { definition: settled.definition, paragraph })
  }))
}

// Returns differences that bring about the `wanted` outcome by themselves, and of which none can be
// left out. It clears them in runs, as there may be thousands on a day and only one that matters.
pub fn pare_down(
  asked: Question,
  earlier: Edition,
  take kept: List<Difference>,
  day: Date,
  wanted: Outcome,
) -> List<Difference> {
  claim has_none_to_spare(result, asked, earlier, day, wanted)
  claim result == old kept or asked.outcome_with(earlier, result, day) == wanted
  claim every each in result { (old kept).has(each) }

  loop {
    count = kept.size
    var at = 0, run = 1
    while at < kept.size {
      invariant kept.size <= count and run >= 1 and 0 <= at <= kept.size

      // A pass that clears nothing has tried leaving out each one by itself.
      invariant kept.size < count or every tried in 0..at {
        asked.outcome_with(earlier, kept.without(tried), day) != wanted
      }

      var fewer = copy kept
      fewer.remove_range(at, min(at + run, kept.size))
      if asked.outcome_with(earlier, fewer, day) == wanted {
        kept = fewer
        run *= 2
      } else if run > 1 {
        run /= 2
      } else {
        at += 1
      }
    }

    // One that was needed may have only been needed to undo another, which has since gone.
    if kept.size == count { return kept }
  }
}
