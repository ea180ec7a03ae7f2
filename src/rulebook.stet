// A rules file whose names all resolve, whose formulas are sound, and that has no circles.
import graph { Graph }
import time { Date }
import ./draft { Declaration, Provision }
import ./kinds
import ./tokens { Mistake }
import ./value { Kind }

// `overrides` holds positions among the paragraphs of the same value.
pub data Version { provision: Provision, overrides: List<Size> }

// All the provisions that share a label, earliest first. No two are in force on the same day, and
// an exception that names the label overrides whichever is.
pub data Paragraph { label: Text, versions: List<Version> }

pub data Definition { name: Text, kind: Kind, paragraphs: List<Paragraph> }

pub type Rulebook {
  pub readonly facts: List<Declaration>,
  pub readonly definitions: List<Definition>,
  positions: Map<Text, Size>,
  dependencies: Graph,  // From each definition to those that its formulas mention.
}

// Where a paragraph is in a Rulebook.
pub data Place { definition: Size, paragraph: Size }

// Returns the position of the version that's in force on the day.
pub fn Paragraph.version_on(self, day: Date) -> Size? {
  claim if result is some(at) {
    at < @versions.size and is_within_dates(@versions[at].provision, day)
  }

  claim if result is none {
    every each in @versions { not is_within_dates(each.provision, day) }
  }

  @versions.find_where(each => {
    each.provision.first.day <= day and not (each.provision.last is some(last) and last.day < day)
  })
}

pub spec fn is_within_dates(provision: Provision, day: Date) -> Bool {
  if provision.last is some(last) {
    provision.first.day <= day <= last.day
  } else {
    provision.first.day <= day
  }
}

pub fn Rulebook.position_of(self, name: Str) -> Size? { @positions.get(name) }

// The definition and all that it depends on, each after those that it uses.
pub fn Rulebook.needed_for(self, target: Size) -> List<Size> {
  claim result.size > 0 and result[result.size - 1] == target

  used = @dependencies.successors(target).map(node => Int(node))

  // allow(slow-guard): the search visits each of these anyway.
  var needed = @dependencies.postorder(used).map(node => Size(node))
  needed.push(target)
  needed
}

// The definitions that no other uses, which are the rulebook's end results.
pub fn Rulebook.results(self) -> List<Size> {
  var is_used = List.filled(@definitions.size, false), found = List<Size>()
  for node in @dependencies.targets { is_used[node] = true }
  for at, used in is_used {
    if not used { found.push(at) }
  }

  found
}

pub fn parse(source: Str) -> Rulebook {
  written = draft.parse(source)
  declared = declared_kinds(written.facts + written.values)
  var positions = Map<Text, Size>(), definitions = List<Definition>()
  for at, each in written.values {
    positions[each.name] = at
    definitions.push(Definition { name: each.name, kind: each.kind, paragraphs: [] })
  }

  places = place_labels(written.provisions, positions, edit definitions)
  var edges = List<(Int, Int)>()
  for provision in written.provisions {
    place = places.get(provision.label) else panic("every label has been placed")
    edit definition = definitions[place.definition]
    kinds.check(provision.formula, definition.kind, declared)
    if provision.condition is some(condition) { kinds.check(condition, :yes_or_no, declared) }

    overrides = provision.overrides.map(label => resolve(label, provision, place, places))
    definition.paragraphs[place.paragraph].versions.push(Version { provision, overrides })
    for name in provision.formula.names() + (provision.condition?.names() else []) {
      if positions.get(name) is some(used) { edges.push((place.definition, used)) }
    }
  }

  for edit definition in definitions {
    for edit paragraph in definition.paragraphs { order_versions(edit paragraph) }
    refuse_circular_overrides(definition.paragraphs)
  }

  dependencies = Graph.from_edges(definitions.size, edges) else panic("each edge joins two values")
  _ = dependencies.reverse_toposort() catch cycle {
    names = cycle.nodes.map(node => copy definitions[node].name)
    fail Mistake {
      line: written.values[cycle.nodes[0]].line,
      message: "a value depends on itself: {names.join(" uses ")} uses {names[0]}",
    }
  }

  Rulebook { facts: written.facts, definitions, positions, dependencies }
}

fn declared_kinds(declarations: [Declaration]) -> Map<Text, Kind> {
  var declared = Map<Text, Kind>()
  for each in declarations {
    if declared.has(each.name) {
      fail Mistake { line: each.line, message: "{each.name} is declared twice" }
    }

    declared[each.name] = each.kind
  }

  declared
}

// Gives each label an empty paragraph, so that a provision can name one that comes later.
fn place_labels(
  provisions: [Provision],
  positions: Map<Text, Size>,
  edit definitions: List<Definition>,
) -> Map<Text, Place> {
  var places = Map<Text, Place>()
  for each in provisions {
    line = each.formula.line
    at = positions.get(each.target)
      else fail Mistake { line, message: "`{each.target}` isn't declared as a value" }
    if places.get(each.label) is some(place) {
      if place.definition == at { continue }
      other = definitions[place.definition].name
      fail Mistake {
        line,
        message: "{each.label} already defines {other}, so give this another label",
      }
    }

    places[each.label] = Place { definition: at, paragraph: definitions[at].paragraphs.size }
    definitions[at].paragraphs.push(Paragraph { label: each.label, versions: [] })
  }

  places
}

fn resolve(label: Str, exception: Provision, own_place: Place, places: Map<Text, Place>) -> Size {
  line = exception.line
  subject = "{exception.label} overrides {label}"
  place = places.get(label)
    else fail Mistake { line, message: "{subject}, which isn't in the file" }
  if place.definition != own_place.definition {
    fail Mistake { line, message: "{subject}, which doesn't define {exception.target}" }
  }

  place.paragraph
}

fn order_versions(edit paragraph: Paragraph) {
  paragraph.versions.sort_by(each => each.provision.first.day)
  for at in 1..paragraph.versions.size {
    earlier = paragraph.versions[at - 1].provision
    later = paragraph.versions[at].provision
    if earlier.last is some(last) and last.day < later.first.day { continue }
    fail Mistake {
      line: later.line,
      message: "the version of {paragraph.label} at line {earlier.line} is still in force on {later.first.day}",
    }
  }
}

// An amendment may reverse a ranking, so a circle only counts if all of it is in force at once. It
// would be complete on the first day of one of its members, so those are the days to try.
fn refuse_circular_overrides(paragraphs: [Paragraph]) {
  on_any_day = Graph.of(paragraphs, (edges, paragraph) => {
    for version in paragraph.versions {
      for named in version.overrides { edges.add(named) }
    }
  })

  var days = Set<Date>()
  for at, circle in on_any_day.cycles() {
    if circle is not none {
      days.extend(paragraphs[at].versions.map(each => each.provision.first.day))
    }
  }

  for day in days {
    in_force = Graph.of(paragraphs, (edges, paragraph) => {
      if paragraph.version_on(day) is some(at) {
        for named in paragraph.versions[at].overrides { edges.add(named) }
      }
    })

    _ = in_force.reverse_toposort() catch cycle {
      labels = cycle.nodes.map(node => copy paragraphs[node].label)
      first = paragraphs[cycle.nodes[0]]
      at = first.version_on(day) else panic("only a version in force has edges")
      fail Mistake {
        line: first.versions[at].provision.line,
        message: "on {day}, {labels.join(" overrides ")} overrides {labels[0]}, which is a circle",
      }
    }
  }
}
