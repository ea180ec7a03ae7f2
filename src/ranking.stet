// Works out which provisions are outranked. It knows nothing of values, dates or the order of the
// file: only how each provision stands in the case at hand, and which others it names.

// `unknown` is a provision that's in force, but whose condition couldn't be worked out.
pub type Status = not_in_force | not_met | unknown | applies

// `overrides` holds positions in the list that this entry is part of.
pub data Entry { status: Status, overrides: List<Size> }

// Whether the entry at `upper` names the one at `lower`, with both in force.
pub spec fn names(entries: [Entry], upper: Int, lower: Int) -> Bool {
  0 <= upper < entries.size
    and 0 <= lower < entries.size
    and entries[upper].status is not :not_in_force
    and entries[lower].status is not :not_in_force
    and any named in entries[upper].overrides { named == lower }
}

// Whether a chain of exactly `links` overrides leads down to `lower` from a provision that applies.
pub spec fn has_chain(entries: [Entry], lower: Int, links: Int) -> Bool {
  if links <= 0 {
    return 0 <= lower < entries.size and entries[lower].status is :applies
  }

  any upper in 0..entries.size {
    names(entries, upper, lower) and has_chain(entries, upper, links - 1)
  }
}

pub spec data Links { count: Int }

// Whether a provision that applies ranks above this one. Rank passes through any provision that's
// in force, whether or not the case meets its condition.
pub spec fn is_outranked(entries: [Entry], at: Int) -> Bool {
  any links: Links { links.count >= 1 and has_chain(entries, at, links.count) }
}

// Returns a flag for each entry, which is set if it's outranked.
pub fn outranked(entries: [Entry]) -> List<Bool> {
  claim result.size == entries.size
  claim every at in 0..entries.size { result[at] == is_outranked(entries, at) }

  var flags = List.filled(entries.size, false), pending = List<Size>()
  for at, entry in entries {
    invariant every upper in 0..at {
      if entries[upper].status is :applies { pending.has(upper) }
    }

    if entry.status is :applies { pending.push(at) }
  }

  while not pending.is_empty() {
    invariant every at in 0..entries.size {
      if flags[at] { is_outranked(entries, at) }
    }

    invariant every at in pending { defeats(entries, flags, at) }

    // This is why nothing is missed: once nothing is pending, every entry is done.
    invariant every at in 0..entries.size { pending.has(at) or is_done(entries, flags, at) }

    upper = pending.remove(pending.size - 1)
    for done, lower in entries[upper].overrides {
      invariant every at in 0..entries.size {
        at == upper or pending.has(at) or is_done(entries, flags, at)
      }

      invariant every named in entries[upper].overrides[..done] {
        if names(entries, upper, named) { flags[named] }
      }

      if flags[lower] or entries[lower].status is :not_in_force { continue }
      proof rank_passes_down(entries, upper, lower)
      flags[lower] = true
      pending.push(lower)
    }
  }

  prove every at in 0..entries.size {
    if is_outranked(entries, at) { flags[at] }
  } by {
    prove every links: Links {
      if links.count >= 1 and has_chain(entries, at, links.count) { flags[at] }
    } by {
      chains_are_flagged(entries, flags, at, links.count)
    }
  }

  flags
}

// Whether the entry is known to defeat all that it names.
spec fn defeats(entries: [Entry], flags: [Bool], at: Int) -> Bool {
  0 <= at < entries.size
    and flags.size == entries.size
    and entries[at].status is not :not_in_force
    and (entries[at].status is :applies or flags[at])
}

// Whether there's nothing left to flag below the entry.
spec fn is_done(entries: [Entry], flags: [Bool], upper: Int) -> Bool {
  not defeats(entries, flags, upper) or every lower in 0..entries.size {
    if names(entries, upper, lower) { flags[lower] }
  }
}

pub proof fn rank_passes_down(entries: [Entry], upper: Int, lower: Int) {
  require names(entries, upper, lower)
  require entries[upper].status is :applies or is_outranked(entries, upper)
  claim is_outranked(entries, lower)

  if entries[upper].status is :applies { one_more_link(entries, upper, lower, Links { count: 0 }) }
}

proof fn one_more_link(entries: [Entry], upper: Int, lower: Int, links: Links) {
  require names(entries, upper, lower), links.count >= 0, has_chain(entries, upper, links.count)
  claim is_outranked(entries, lower)

  longer = Links { count: links.count + 1 }
  prove has_chain(entries, lower, longer.count)
}

proof fn chains_are_flagged(entries: [Entry], flags: [Bool], lower: Int, links: Int) {
  require flags.size == entries.size, 0 <= lower < entries.size
  require every at in 0..entries.size { is_done(entries, flags, at) }
  require links >= 1, has_chain(entries, lower, links)
  claim flags[lower]
  decreases links

  prove every upper in 0..entries.size {
    if names(entries, upper, lower) and has_chain(entries, upper, links - 1) { flags[lower] }
  } by {
    if links > 1 { chains_are_flagged(entries, flags, upper, links - 1) }
  }
}
