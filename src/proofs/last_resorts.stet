// The steps behind `last_resorts_fill_gaps`.
part of evaluate

proof fn chains_need_an_exception(entries: [Entry], lower: Int, links: Int) {
  require every each in entries { each.status is not :applies or each.overrides.is_empty() }
  require links >= 1
  claim not has_chain(entries, lower, links)
  decreases links

  prove every upper in 0..entries.size {
    not (ranking.names(entries, upper, lower) and has_chain(entries, upper, links - 1))
  } by {
    if links > 1 { chains_need_an_exception(entries, upper, links - 1) }
  }
}

proof fn last_resorts_stand_in_gaps(definition: Definition, settled: Settlement, day: Date) {
  require rulebook.has_distinct_labels(definition), rulebook.is_resolved(definition)
  require every paragraph in definition.paragraphs { rulebook.is_in_sequence(paragraph.versions) }
  require is_law_on(definition.paragraphs, settled.versions, day)
  require follows_versions(definition, settled), has_true_findings(definition, settled, day)
  claim last_resorts_fill_gaps(definition, settled, day)

  gaps_stand_for_conditions(definition, settled, day)

  // In a gap only last resorts apply, and they override nothing.
  entries = ruling.entries_of(settled.candidates)
  if is_any_other_case(definition, settled, day) {
    prove every at in 0..entries.size { not is_outranked(entries, at) } by {
      prove every links: Links { links.count < 1 or not has_chain(entries, at, links.count) } by {
        if links.count >= 1 { chains_need_an_exception(entries, at, links.count) }
      }
    }
  }
}
