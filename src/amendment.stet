// How a paragraph changes from one edition of the law to another.
import time { Date }
import ./evaluate { Edition }
import ./rulebook { Paragraph, Place, Rulebook }

// A paragraph that began, ended or was replaced, with its versions before and after.
pub data Amendment { place: Place, before: Size?, after: Size? }

// Whether the amendment is a real difference between the two editions.
pub spec fn is_between(amendment: Amendment, earlier: Edition, later: Edition) -> Bool {
  amendment.before != amendment.after
    and has_version(earlier, amendment.place, amendment.before)
    and has_version(later, amendment.place, amendment.after)
}

pub spec fn has_version(edition: Edition, place: Place, version: Size?) -> Bool {
  place.definition < edition.size
    and place.paragraph < edition[place.definition].size
    and edition[place.definition][place.paragraph] == version
}

pub spec fn is_edition_of(edition: Edition, book: Rulebook) -> Bool {
  edition.size == book.definitions.size
    and every at, versions in edition { versions.size == book.definitions[at].paragraphs.size }
}

pub spec fn is_at(amendment: Amendment, definition: Int, paragraph: Int) -> Bool {
  amendment.place.definition == definition and amendment.place.paragraph == paragraph
}

pub fn amended(take edition: Edition, amendments: [Amendment]) -> Edition {
  claim result.size == old edition.size
  claim every at, versions in result { versions.size == (old edition)[at].size }
  claim every definition, versions in result {
    every paragraph, version in versions {
      if any each in amendments { is_at(each, definition, paragraph) } {
        any each in amendments { is_at(each, definition, paragraph) and each.after == version }
      } else {
        version == (old edition)[definition][paragraph]
      }
    }
  }

  for each in amendments {
    edition[each.place.definition][each.place.paragraph] = each.after
  }

  edition
}

// The days on which the paragraph begins, is replaced or lapses, in order.
pub fn turning_days(paragraph: Paragraph) -> List<Date> {
  var days = List<Date>()
  for version in paragraph.versions {
    days.push(version.provision.first.day)
    if version.provision.last?.day.plus_days(1) is some(lapsed) { days.push(lapsed) }
  }

  days.dedup()
  days
}

// The day on which a single amendment took effect.
pub fn made_on(book: Rulebook, amendment: Amendment) -> Date {
  versions =
    book.definitions[amendment.place.definition].paragraphs[amendment.place.paragraph].versions
  if amendment.after is some(begun) { return versions[begun].provision.first.day }
  ended = amendment.before else panic("an amendment begins or ends a version")
  versions[ended].provision.last?.day.plus_days(1) else panic("a version that has gone has lapsed")
}

pub fn day_before(day: Date) -> Date { day.plus_days(-1) else panic("the day is after the start") }
