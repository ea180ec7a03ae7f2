// Splits a period into runs of days on which no case can fare differently.
import time { Date }
import ./draft { Provision }
import ./rulebook { Rulebook }

// Both days are included.
pub data Span { first: Date, last: Date }

// A span ends before an amendment to a value that the target needs. It's a single day if one of
// those values has a provision in force that uses `today`.
pub fn within(book: Rulebook, target: Size, period: Span) -> List<Span> {
  require period.first <= period.last

  needed = book.needed_for(target)
  var found = List<Span>(), first = period.first
  loop {
    last = last_alike(book, needed, first, period.last)
    found.push(Span { first, last })
    if last == period.last { return found }
    first = last.plus_days(1) else panic("it's before the period's last day")
  }
}

// The last day, up to `end`, through which the needed values are worked out just as on `day`.
fn last_alike(book: Rulebook, needed: [Size], day: Date, end: Date) -> Date {
  var last = end
  for at in needed {
    for paragraph in book.definitions[at].paragraphs {
      for version in paragraph.versions { last = steady_until(version.provision, day, last) }
    }
  }

  last
}

// The last day, up to `end`, through which the provision says what it does on `day`.
fn steady_until(provision: Provision, day: Date, end: Date) -> Date {
  if day < provision.first.day {
    if end < provision.first.day { return end }
    return provision.first.day.plus_days(-1) else panic("it's after another day")
  }

  if provision.last is some(last) and last.day < day { return end }
  if provision.uses_today() { return day }
  if provision.last is some(last) and last.day < end { last.day } else { end }
}
