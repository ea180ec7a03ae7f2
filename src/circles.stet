// Finds the first day on which the provisions in force make a value depend on itself.
import graph { Graph }
import time { Date }

// From `first` through `last`, a provision that defines `user` mentions `used`.
pub data Use { user: Size, used: Size, first: Date, last: Date? }

pub fn Use.overlaps(self, start: Date, end: Date) -> Bool {
  @first <= end and not (@last is some(last) and last < start)
}

pub fn graph_of(value_count: Size, uses: [Use]) -> Graph {
  Graph.from_edges(value_count, uses.map(each => (Int(each.user), Int(each.used))))
    else panic("each use joins two values")
}

// A circle is complete on the first day of one of its uses, so those are the days to try.
pub fn first_day(uses: [Use]) -> Date? {
  first_among(Set.of(uses.map(each => each.first)).keys().sorted(), uses)
}

// Days are cleared in runs: none of them has a circle if all their uses together don't make one.
fn first_among(days: [Date], uses: [Use]) -> Date? {
  (start, end) = (try days.first(), try days.last())
  left = on_circles(uses.filter(each => each.overlaps(start, end)))
  if left.is_empty() { return none }
  if days.size == 1 { return start }
  half = days.size / 2
  first_among(days[..half], left) else first_among(days[half..], left)
}

fn on_circles(uses: [Use]) -> List<Use> {
  values = Set.of(uses.map(each => each.user) + uses.map(each => each.used)).keys()
  edges = uses.map(each => (each.user, each.used))
  var groups = Map<Size, Int>()
  for group, members in graph.strongly_connected_components(values, edges) {
    for member in members { groups[member] = group }
  }

  uses.filter(each => groups.get(each.user) == groups.get(each.used))
}
