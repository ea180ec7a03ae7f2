// What the tests of changes and of history expect of the amendments that are blamed.
import ./amendment { Amendment, differences_of }
import ./helpers { january }
import ./model { World }

pub fn blamed(asked: Question, amendments: [Amendment]) -> List<Text> {
  labels_of(asked, differences_of(amendments))
}

pub fn labels_of(asked: Question, differences: [Difference]) -> List<Text> {
  differences.map(each => copy asked.book.paragraph_at(each.place).label)
}

// Also expects that this is one amendment, and not several that have been run together.
pub fn day_made(asked: Question, amendment: Amendment) -> Date {
  Difference { place, before, after } = amendment.difference
  paragraph = asked.book.paragraph_at(place)
  for number in 2..=model.last_day {
    versions = (paragraph.version_on(january(number - 1)), paragraph.version_on(january(number)))
    if versions == (before, after) {
      expect amendment.day == january(number)
      return amendment.day
    }
  }

  panic("no such amendment was made")
}

// Expects that bringing these labels up to `law_day` gives that law's result, and each is needed.
pub fn expect_to_blame(unamended: World, labels: [Text], law_day: Int) {
  actual = World { ..unamended.on(law_day), today: unamended.today }.described()
  expect unamended.amended(labels, law_day).described() == actual
  for label in labels {
    expect unamended.amended(labels.filter(other => other != label), law_day).described() != actual
  }
}

// The labels whose amendments the result under `law_day`'s law can't do without.
pub fn decisive_labels(unamended: World, law_day: Int) -> List<Text> {
  now = World { ..unamended.on(law_day), today: unamended.today }
  all = model.Name.all.flat_map(name => now.labels(name))
  all.filter(label => {
    unamended.amended(all.filter(other => other != label), law_day).described() != now.described()
  })
}

// The days on which the label's amendments were made, since the version that `unamended` has.
pub fn days_amended(unamended: World, label: Str, law_day: Int) -> List<Int> {
  var days = List<Int>()
  for number in 2..=law_day {
    was = unamended.on(number - 1).version(label)
    is_untold = not days.is_empty() or was == unamended.version(label)
    if is_untold and was != unamended.on(number).version(label) { days.push(number) }
  }

  if unamended.version(label) == unamended.on(law_day).version(label) { [] } else { days }
}

// Others may give the same result by chance. So they're only blamed if it takes more than the
// amendments that the new law can't do without, then the result's sources, and then all that's
// cited. In a list of delayed amendments, those last two give way to any that were made before
// them.
pub fn expect_no_scapegoat(
  unamended: World,
  labels: [Text],
  law_day: Int,
  is_delayed: Bool = false,
) {
  now = World { ..unamended.on(law_day), today: unamended.today }
  decisive = decisive_labels(unamended, law_day)
  sources = now.sources().map(rule => copy rule.label)
  cited = now.relied_on().flat_map(name => now.standing(name)).map(rule => copy rule.label)
  for likely in [decisive, decisive + sources, decisive + cited] {
    if unamended.amended(likely, law_day).described() != now.described() { continue }
    optional = likely.filter(label => not decisive.has(label))
    days = optional.flat_map(label => days_amended(unamended, label, law_day))
    for label in labels {
      expect likely.has(label)
        or (is_delayed and days.any(made => days_amended(unamended, label, law_day)[0] < made))
    }
  }
}
