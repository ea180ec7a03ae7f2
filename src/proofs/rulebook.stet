// Terms that are only needed to prove that a rulebook is put together correctly.
part of rulebook

// Whether each place is that of a paragraph with its label.
spec fn leads_to_labels(places: Map<Text, Place>, definitions: [Definition]) -> Bool {
  every label, place in places {
    place.definition < definitions.size
      and place.paragraph < definitions[place.definition].paragraphs.size
      and definitions[place.definition].paragraphs[place.paragraph].label == label
  }
}

// Whether the provision's label has a place under the value that it defines.
spec fn is_placed(
  provision: Provision,
  places: Map<Text, Place>,
  definitions: [Definition],
) -> Bool {
  places.get(provision.label) is some(place)
    and place.definition < definitions.size
    and definitions[place.definition].name == provision.target
}

spec fn are_same_values(before: [Definition], after: [Definition]) -> Bool {
  before.size == after.size and every at in 0..after.size {
    before[at].name == after[at].name and before[at].kind == after[at].kind
  }
}

spec fn has_same_headings(before: Definition, after: Definition) -> Bool {
  before.name == after.name
    and before.kind == after.kind
    and before.paragraphs.size == after.paragraphs.size
    and every at in 0..after.paragraphs.size {
      before.paragraphs[at].label == after.paragraphs[at].label
    }
}

// Whether the definition has its labels, but no versions yet.
spec fn is_outline(definition: Definition) -> Bool {
  has_distinct_labels(definition)
    and every paragraph in definition.paragraphs { paragraph.versions.is_empty() }
}

spec fn is_by_first_day(versions: [Version]) -> Bool {
  every later, version in versions {
    every earlier in 0..later {
      versions[earlier].provision.first.day <= version.provision.first.day
    }
  }
}
