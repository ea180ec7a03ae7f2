// Chooses the order in which values are settled, which an amendment may have reversed.
import graph { Graph }
import ./evaluate { Edition }
import ./rulebook { Rulebook }

// `order` has each value after those that it uses, and ends with the target. Only a mix of two
// days' law can have `circular` values, which depend on themselves and so can't be settled.
pub data Agenda { order: List<Size>, circular: List<Size> = [] }

pub fn Agenda.new(book: Rulebook, edition: Edition, target: Size) -> Agenda {
  claim result.order.last() == target
  claim every at in result.order { book.needed_for(target).has(at) }

  needed = book.needed_for(target)

  // Without a reversal, the one order suits every edition.
  if not needed.any(at => book.use_each_other(at, at)) { return Agenda { order: needed } }
  rearranged(book, needed, needed.map(at => copy edition[at]))
}

// Two editions have the same agenda if they agree on each value that the target needs.
pub proof fn agendas_agree(book: Rulebook, one: Edition, other: Edition, target: Size) {
  require Agenda(book, one, target) returns _, Agenda(book, other, target) returns _
  require every at in book.needed_for(target) { one.get(at) == other.get(at) }
  claim Agenda(book, one, target) == Agenda(book, other, target)
}

// Orders the `needed` values by what the `chosen` versions of each one use. The last is the target,
// and any that are worked out from it are left out, since they can't bear on it.
fn rearranged(book: Rulebook, needed: [Size], chosen: [List<Size?>]) -> Agenda {
  claim result.order.last() == needed.last()
  claim every at in result.order { needed.has(at) }

  target = needed.size - 1
  dependencies = dependencies_among(book, needed, chosen)
  cycles = dependencies.cycles()

  // allow(slow-guard): there's only one start to test.
  leads_to_target = dependencies.reversed().reached([target])
  var order = List<Size>(), circular = List<Size>()

  // allow(slow-guard): the search visits each of these anyway.
  for node in dependencies.postorder(List.filled_by(needed.size, node => node)) {
    if cycles[node] is not none {
      circular.push(needed[node])
    } else if not leads_to_target[node] {
      order.push(needed[node])
    }
  }

  order.push(needed[target])
  Agenda { order, circular }
}

// The nodes are positions in `needed`.
fn dependencies_among(book: Rulebook, needed: [Size], chosen: [List<Size?>]) -> Graph {
  var nodes = Map<Size, Int>()
  for node, at in needed { nodes[at] = node }

  Graph.filled_by(needed.size, (edges, node) => {
    for at, paragraph in book.definitions[needed[node]].paragraphs {
      version = chosen[node][at] else continue
      for used in paragraph.versions[version].inputs {
        edges.add(nodes.get(used) else panic("what a needed value uses is needed too"))
      }
    }
  })
}
