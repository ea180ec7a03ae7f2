// A rules file whose names all resolve, whose formulas are sound, and in which no day has a circle.
part proofs/rulebook

import graph { Graph }
import time { Date }
import ./circles { Use }
import ./draft { Declaration, Draft, Provision }
import ./kinds
import ./tokens { Mistake }
import ./value { Kind }

// `overrides` holds positions among the paragraphs of the same value, and `inputs` the positions of
// the definitions that its formulas mention.
pub data Version { provision: Provision, overrides: List<Size>, inputs: List<Size> }

// All the provisions that share a label, earliest first. No two are in force on the same day, and
// an exception that names the label overrides whichever is.
pub data Paragraph { label: Text, versions: List<Version> }

pub data Definition { name: Text, kind: Kind, paragraphs: List<Paragraph> }

pub type Rulebook {
  pub readonly facts: List<Declaration>,
  pub readonly definitions: List<Definition>,
  positions: Map<Text, Size>,
  dependencies: Graph,  // From each definition to those that its formulas mention, in any version.
  cycles: List<Int?>,   // Definitions share a number here if `dependencies` leads both ways.
}
  claim every name, at in @positions { at < @definitions.size and @definitions[at].name == name }
  // A label in `overrides` leads to the one paragraph that has the provisions with that label.
  claim every definition in @definitions {
    has_distinct_labels(definition) and is_resolved(definition)
  }
  // No two versions of a label share a day.
  claim every definition in @definitions {
    every paragraph in definition.paragraphs { is_in_sequence(paragraph.versions) }
  }

pub spec fn has_distinct_labels(definition: Definition) -> Bool {
  every later, paragraph in definition.paragraphs {
    every earlier in 0..later { definition.paragraphs[earlier].label != paragraph.label }
  }
}

// Whether each provision is filed under its own value and label, and points to what it names.
pub spec fn is_resolved(definition: Definition) -> Bool {
  every paragraph in definition.paragraphs {
    every version in paragraph.versions {
      version.provision.target == definition.name
        and version.provision.label == paragraph.label
        and points_to_named(version, definition.paragraphs)
    }
  }
}

pub spec fn points_to_named(version: Version, paragraphs: [Paragraph]) -> Bool {
  version.overrides.size == version.provision.overrides.size
    and every at, named in version.overrides {
      named < paragraphs.size and paragraphs[named].label == version.provision.overrides[at]
    }
}

// Whether each version ends before any later one begins.
pub spec fn is_in_sequence(versions: [Version]) -> Bool {
  every later, version in versions {
    every earlier in 0..later {
      versions[earlier].provision.last is some(last) and last.day < version.provision.first.day
    }
  }
}

// Where a paragraph is in a Rulebook.
pub data Place { definition: Size, paragraph: Size }

// Returns the position of the version that's in force on the day.
pub fn Paragraph.version_on(self, day: Date) -> Size? {
  claim if result is some(at) {
    at < @versions.size and is_within_dates(@versions[at].provision, day)
  }

  claim if result is none {
    every each in @versions { not is_within_dates(each.provision, day) }
  }

  @versions.find_where(
    each => each.provision.first.day <= day and not each.provision.ended_before(day)
  )
}

pub spec fn is_within_dates(provision: Provision, day: Date) -> Bool {
  if provision.last is some(last) {
    provision.first.day <= day <= last.day
  } else {
    provision.first.day <= day
  }
}

pub fn Rulebook.paragraph_at(self, place: Place) -> read Paragraph {
  @definitions[place.definition].paragraphs[place.paragraph]
}

pub fn Rulebook.position_of(self, name: Str) -> Size? {
  claim if result is some(at) { at < @definitions.size and @definitions[at].name == name }

  @positions.get(name)
}

// The definition and all that it depends on, in any version. Unless some of them use each other,
// each comes after those that it uses.
pub fn Rulebook.needed_for(self, target: Size) -> List<Size> {
  claim result.size > 0 and result[result.size - 1] == target

  // allow(slow-guard): there's only one start to test.
  var needed = @dependencies.postorder([target]).map(node => Size(node))
  needed.retain(at => at != target)
  needed.push(target)
  needed
}

// Whether each of two values depends on the other, if all their versions are taken together.
pub fn Rulebook.use_each_other(self, one: Size, other: Size) -> Bool {
  @cycles[one] is not none and @cycles[one] == @cycles[other]
}

// The definitions that no other uses in any version, which are the rulebook's end results.
pub fn Rulebook.results(self) -> List<Size> {
  var is_used = List.filled(@definitions.size, false), found = List<Size>()
  for node in @dependencies.targets { is_used[node] = true }
  for at, used in is_used {
    if not used { found.push(at) }
  }

  found
}

pub spec fn Definition.holds(self, provision: Provision) -> Bool {
  any paragraph in @paragraphs {
    any version in paragraph.versions { version.provision == provision }
  }
}

pub spec fn holds_just(definitions: [Definition], provisions: [Provision]) -> Bool {
  every provision: Provision {
    provisions.has(provision) == any definition in definitions { definition.holds(provision) }
  }
}

// Whether no provision is lost, changed or made up, and each name has its declared kind.
pub spec fn is_faithful(book: Rulebook, written: Draft) -> Bool {
  holds_just(book.definitions, written.provisions)
    and book.facts == written.facts
    and book.definitions.size == written.values.size
    and every at, each in written.values {
      book.definitions[at].name == each.name and book.definitions[at].kind == each.kind
    }
}

pub fn parse(source: Str) -> Rulebook {
  claim if succeeds {
    draft.parse(source) returns as_written and is_faithful(result, as_written)
  }

  written = draft.parse(source)
  declared = declared_kinds(written.facts + written.values)
  var positions = Map<Text, Size>(), definitions = List<Definition>()
  for at, each in written.values {
    positions[each.name] = at
    definitions.push(Definition { name: each.name, kind: each.kind, paragraphs: [] })
  }

  places = place_labels(written.provisions, positions, edit definitions)
  all_uses = add_versions(written.provisions, places, positions, declared, edit definitions)
  refuse_rival_last_resorts(written.provisions)
  for edit definition in definitions {
    sort_versions(edit definition)
    refuse_overlapping_versions(definition.paragraphs)
    refuse_circular_overrides(definition.paragraphs)
  }

  dependencies = circles.graph_of(definitions.size, all_uses)
  cycles = dependencies.cycles()
  if cycles.any(each => each is not none) { refuse_circular_values(written.values, all_uses) }

  Rulebook { facts: written.facts, definitions, positions, dependencies, cycles }
}

// An amendment may reverse which value comes from which, so a circle only counts if all of it is in
// force at once.
fn refuse_circular_values(values: [Declaration], all_uses: [Use]) {
  day = circles.first_day(all_uses) else return
  in_force = circles.graph_of(values.size, all_uses.filter(each => each.overlaps(day, day)))
  _ = in_force.reverse_toposort() catch cycle {
    names = cycle.nodes.map(node => copy values[node].name)
    fail Mistake {
      line: values[cycle.nodes[0]].line,
      message: "on {day}, a value depends on itself: {names.join(" uses ")} uses {names[0]}",
    }
  }
}

fn declared_kinds(declarations: [Declaration]) -> Map<Text, Kind> {
  var declared = Map<Text, Kind>()
  for each in declarations {
    if declared.has(each.name) {
      fail Mistake { line: each.line, message: "{each.name} is declared twice" }
    }

    declared[each.name] = each.kind
  }

  declared
}

// Gives each label an empty paragraph, so that a provision can name one that comes later.
fn place_labels(
  provisions: [Provision],
  positions: Map<Text, Size>,
  edit definitions: List<Definition>,
) -> Map<Text, Place> {
  proved require every name, at in positions {
    at < definitions.size and definitions[at].name == name
  }

  proved require every definition in definitions { definition.paragraphs.is_empty() }
  claim are_same_values(old definitions, definitions)
  claim if succeeds { leads_to_labels(result, definitions) }
  claim if succeeds {
    every provision in provisions { is_placed(provision, result, definitions) }
  }

  claim every definition in definitions { is_outline(definition) }

  var places = Map<Text, Place>()
  for done, each in provisions {
    invariant every provision in provisions[..done] { is_placed(provision, places, definitions) }
    invariant every definition in definitions {
      every paragraph in definition.paragraphs {
        places.has(paragraph.label) and paragraph.versions.is_empty()
      }
    }

    line = each.formula.line
    at = positions.get(each.target)
      else fail Mistake { line, message: "`{each.target}` isn't declared as a value" }
    if places.get(each.label) is some(place) {
      if place.definition == at { continue }
      other = definitions[place.definition].name
      fail Mistake {
        line,
        message: "{each.label} already defines {other}, so give this another label",
      }
    }

    places[each.label] = Place { definition: at, paragraph: definitions[at].paragraphs.size }
    definitions[at].paragraphs.push(Paragraph { label: each.label, versions: [] })
  }

  places
}

// Checks each provision and files it. Returns each use that one of them makes of a value.
fn add_versions(
  provisions: [Provision],
  places: Map<Text, Place>,
  positions: Map<Text, Size>,
  declared: Map<Text, Kind>,
  edit definitions: List<Definition>,
) -> List<Use> {
  proved require leads_to_labels(places, definitions)
  proved require every provision in provisions { is_placed(provision, places, definitions) }
  proved require every definition in definitions { is_outline(definition) }

  claim are_same_values(old definitions, definitions)
  claim every definition in definitions {
    has_distinct_labels(definition) and is_resolved(definition)
  }

  claim if succeeds { holds_just(definitions, provisions) }

  var found = List<Use>()
  for provision in provisions {
    invariant leads_to_labels(places, definitions)
    invariant every definition in definitions {
      has_distinct_labels(definition) and is_resolved(definition)
    }

    place = places.get(provision.label) else panic("every label has been placed")
    kinds.check(provision.formula, definitions[place.definition].kind, declared)
    if provision.condition is some(condition) { kinds.check(condition, :yes_or_no, declared) }

    overrides = resolve(provision, place, places)
    inputs = provision.names().filter_map(name => positions.get(name))
    (first, last) = (provision.first.day, provision.last?.day)
    found += inputs.map(used => Use { user: place.definition, used, first, last })
    version = Version { provision, overrides, inputs }
    definitions[place.definition].add_version(place.paragraph, version)
  }

  found
}

fn Definition.add_version(edit self, at: Size, take version: Version) {
  proved require at < @paragraphs.size and @paragraphs[at].label == version.provision.label
  proved require version.provision.target == @name and points_to_named(version, @paragraphs)
  proved require has_distinct_labels(self) and is_resolved(self)
  claim has_distinct_labels(self) and is_resolved(self)
  claim has_same_headings(old self, self)
  claim every provision: Provision {
    @holds(provision) == ((old self).holds(provision) or provision == (old version).provision)
  }

  @paragraphs[at].versions.push(version)
}

// Returns the position of each paragraph that the exception names.
fn resolve(exception: Provision, own_place: Place, places: Map<Text, Place>) -> List<Size> {
  claim if succeeds {
    result.size == exception.overrides.size and every at, named in result {
      places.get(exception.overrides[at]) == Place { ..own_place, paragraph: named }
    }
  }

  line = exception.line
  var found = List<Size>()
  for label in exception.overrides {
    subject = "{exception.label} overrides {label}"
    place = places.get(label)
      else fail Mistake { line, message: "{subject}, which isn't in the file" }
    if place.definition != own_place.definition {
      fail Mistake { line, message: "{subject}, which doesn't define {exception.target}" }
    }

    found.push(place.paragraph)
  }

  found
}

// This has to come before `refuse_overlapping_versions`, so that the message is about `otherwise`
// even if the two share a label.
fn refuse_rival_last_resorts(provisions: [Provision]) {
  in_order = provisions
    .filter(each => each.is_last_resort)
    .sorted_by(each => (each.target[..], each.first.day))
  for at in 1..in_order.size {
    earlier = in_order[at - 1]
    later = in_order[at]
    if earlier.target != later.target or earlier.ended_before(later.first.day) { continue }
    fail Mistake {
      line: later.line,
      message: "on {later.first.day}, {later.target} already has an `otherwise`, in {earlier.label} at line {earlier.line}",
    }
  }
}

// Puts each label's versions in order of their first days.
fn sort_versions(edit definition: Definition) {
  proved require has_distinct_labels(definition) and is_resolved(definition)
  claim has_same_headings(old definition, definition)
  claim has_distinct_labels(definition) and is_resolved(definition)
  claim every paragraph in definition.paragraphs { is_by_first_day(paragraph.versions) }
  claim every provision: Provision {
    definition.holds(provision) == (old definition).holds(provision)
  }

  for edit paragraph in definition.paragraphs { paragraph.sort() }
}

fn Paragraph.sort(edit self) {
  claim @label == old @label
  claim every version in @versions { (old @versions).has(version) }
  claim every version in old @versions { @versions.has(version) }
  claim is_by_first_day(@versions)

  @versions.sort_by(each => each.provision.first.day)
}

fn refuse_overlapping_versions(paragraphs: [Paragraph]) {
  proved require every paragraph in paragraphs { is_by_first_day(paragraph.versions) }
  claim if succeeds {
    every paragraph in paragraphs { is_in_sequence(paragraph.versions) }
  }

  for paragraph in paragraphs {
    for at in 1..paragraph.versions.size {
      earlier = paragraph.versions[at - 1].provision
      later = paragraph.versions[at].provision
      if earlier.ended_before(later.first.day) { continue }
      fail Mistake {
        line: later.line,
        message: "the version of {paragraph.label} at line {earlier.line} is still in force on {later.first.day}",
      }
    }
  }
}

// An amendment may reverse a ranking, so a circle only counts if all of it is in force at once. It
// would be complete on the first day of one of its members, so those are the days to try.
fn refuse_circular_overrides(paragraphs: [Paragraph]) {
  on_any_day = Graph.of(paragraphs, (edges, paragraph) => {
    for version in paragraph.versions {
      for named in version.overrides { edges.add(named) }
    }
  })

  var days = Set<Date>()
  for at, circle in on_any_day.cycles() {
    if circle is not none {
      days.extend(paragraphs[at].versions.map(each => each.provision.first.day))
    }
  }

  for day in days {
    in_force = Graph.of(paragraphs, (edges, paragraph) => {
      if paragraph.version_on(day) is some(at) {
        for named in paragraph.versions[at].overrides { edges.add(named) }
      }
    })

    _ = in_force.reverse_toposort() catch cycle {
      labels = cycle.nodes.map(node => copy paragraphs[node].label)
      first = paragraphs[cycle.nodes[0]]
      at = first.version_on(day) else panic("only a version in force has edges")
      fail Mistake {
        line: first.versions[at].provision.line,
        message: "on {day}, {labels.join(" overrides ")} overrides {labels[0]}, which is a circle",
      }
    }
  }
}
