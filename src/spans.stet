// Splits a period into runs of days on which no case can fare differently.
import time { Date }
import ./draft { Provision }
import ./evaluate { is_alike_on, says_the_same }
import ./rulebook { Definition, Rulebook }

// Both days are included.
pub data Span { first: Date, last: Date }

pub spec fn Span.has(self, day: Date) -> Bool { @first <= day <= @last }

// Whether the values are worked out on each of the span's later days just as on its first.
pub spec fn Span.is_steady(self, book: Rulebook, needed: [Size]) -> Bool {
  every at in needed {
    at < book.definitions.size and every day: Date {
      if @first < day <= @last { is_alike_on(book.definitions[at], @first, day) }
    }
  }
}

// A span ends before an amendment to a value that the target needs. It's a single day if one of
// those values has a provision in force that uses `today`.
pub fn within(book: Rulebook, target: Size, period: Span) -> List<Span> {
  require period.first <= period.last
  claim every span in result {
    period.first <= span.first <= span.last <= period.last
      and span.is_steady(book, book.needed_for(target))
  }

  claim every day: Date {
    if period.has(day) {
      any span in result { span.has(day) }
    }
  }

  needed = book.needed_for(target)
  var found = List<Span>(), first = period.first
  loop {
    invariant period.has(first)
    invariant every span in found {
      period.first <= span.first <= span.last <= period.last and span.is_steady(book, needed)
    }

    invariant every day: Date {
      if period.first <= day < first {
        any span in found { span.has(day) }
      }
    }

    last = last_alike(book, needed, first, period.last)
    found.push(Span { first, last })
    if last == period.last { return found }
    first = last.plus_days(1) else panic("it's before the period's last day")
  }
}

// The last day, up to `end`, through which the needed values are worked out just as on `day`.
fn last_alike(book: Rulebook, needed: [Size], day: Date, end: Date) -> Date {
  proved require day <= end
  claim day <= result <= end and Span { first: day, last: result }.is_steady(book, needed)

  var last = end
  for at in needed { last = alike_until(book.definitions[at], day, last) }

  last
}

fn alike_until(definition: Definition, day: Date, end: Date) -> Date {
  proved require day <= end
  claim day <= result <= end
  claim every later: Date {
    if day < later <= result { is_alike_on(definition, day, later) }
  }

  var last = end
  for paragraph in definition.paragraphs {
    for version in paragraph.versions { last = steady_until(version.provision, day, last) }
  }

  last
}

// The last day, up to `end`, through which the provision says what it does on `day`.
fn steady_until(provision: Provision, day: Date, end: Date) -> Date {
  proved require day <= end
  claim day <= result <= end
  claim every later: Date {
    if day < later <= result { says_the_same(provision, day, later) }
  }

  if day < provision.first.day {
    if end < provision.first.day { return end }
    return provision.first.day.plus_days(-1) else panic("it's after another day")
  }

  if provision.ended_before(day) { return end }
  if provision.uses_today() { return day }
  if provision.last is some(last) and last.day < end { last.day } else { end }
}
