// How a paragraph changes from one edition of the law to another.
import time { Date }
import ./evaluate { Edition }
import ./rulebook { Paragraph, Place, Rulebook }

// A paragraph's versions in two editions. Any number of amendments may lie between them.
pub data Difference { place: Place, before: Size?, after: Size? }

// A paragraph began, ended or was replaced on `day`, and so differed from the day before.
pub data Amendment { day: Date, difference: Difference }

pub fn differences_of(amendments: [Amendment]) -> List<Difference> {
  amendments.map(each => each.difference)
}

// Whether it's a real difference between the two editions.
pub spec fn is_between(difference: Difference, earlier: Edition, later: Edition) -> Bool {
  difference.before != difference.after
    and has_version(earlier, difference.place, difference.before)
    and has_version(later, difference.place, difference.after)
}

pub spec fn has_version(edition: Edition, place: Place, version: Size?) -> Bool {
  place.definition < edition.size
    and place.paragraph < edition[place.definition].size
    and edition[place.definition][place.paragraph] == version
}

pub spec fn is_edition_of(edition: Edition, book: Rulebook) -> Bool {
  edition.size == book.definitions.size
    and every at, versions in edition { versions.size == book.definitions[at].paragraphs.size }
}

pub spec fn is_at(difference: Difference, definition: Int, paragraph: Int) -> Bool {
  difference.place.definition == definition and difference.place.paragraph == paragraph
}

pub fn amended(take edition: Edition, differences: [Difference]) -> Edition {
  claim result.size == old edition.size
  claim every at, versions in result { versions.size == (old edition)[at].size }
  claim every definition, versions in result {
    every paragraph, version in versions {
      if any each in differences { is_at(each, definition, paragraph) } {
        any each in differences { is_at(each, definition, paragraph) and each.after == version }
      } else {
        version == (old edition)[definition][paragraph]
      }
    }
  }

  for each in differences {
    edition[each.place.definition][each.place.paragraph] = each.after
  }

  edition
}

// The days on which the paragraph begins, is replaced or lapses, in order.
pub fn turning_days(paragraph: Paragraph) -> List<Date> {
  var days = List<Date>()
  for version in paragraph.versions {
    days.push(version.provision.first.day)
    if version.provision.last?.day.plus_days(1) is some(lapsed) { days.push(lapsed) }
  }

  days.dedup()
  days
}

pub fn day_before(day: Date) -> Date { day.plus_days(-1) else panic("the day is after the start") }
