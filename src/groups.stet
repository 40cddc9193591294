// The smallest groups of districts that cover the same ground in each of a run of years. People
// move only along flows, so those are the sets of districts that the flows connect.
import graph { UnionFind }
import ./history { History }
import ./terms { Code, Year }

// Groups are numbered in the order of their first districts on the first year's map.
pub type Groups { pub readonly size: Size, numbers: Map<Code, Size> }

pub fn Groups.of(history: History, from: Year, to: Year) -> Groups {
  flows = history.between(from, to).flat_map(change => copy change.flows)

  // A code is never used again once it has ended, so one node can stand for it in every year.
  codes = Set.of(history.map_of(from) + flows.map(flow => flow.to)).keys()
  nodes = Map.of_pairs(List.filled_by(codes.size, node => (codes[node], Size(node))))
  labels = connect(codes.size, flows.map(flow => Link { a: nodes[flow.from], b: nodes[flow.to] }))

  var by_label = Map<Size, Size>(), numbers = Map<Code, Size>()
  for node, code in codes {
    next = by_label.size
    numbers[code] = by_label.get_or_insert(labels[node], next)
  }

  Groups { size: by_label.size, numbers }
}

// The district has to be on the map in one of the years.
pub fn Groups.number_of(self, district: Str) -> Size {
  @numbers.get(district) else panic("each district is on the first map, or a change created it")
}

// Sorts one year's districts into their groups.
pub fn Groups.members(self, map: [Code]) -> List<List<Code>> {
  var members = List.filled(@size, List<Code>())
  for code in map { members[@number_of(code)].push(code) }
  members
}

data Link { a: Size, b: Size }

spec fn keeps_together(labels: [Int], links: [Link]) -> Bool {
  every link in links {
    link.a < labels.size and link.b < labels.size and labels[link.a] == labels[link.b]
  }
}

// Returns a label for each node, which the nodes of a group share.
fn connect(size: Size, links: [Link]) -> List<Size> {
  require every link in links { link.a < size and link.b < size }

  // No link crosses from one group to another.
  claim result.size == size and keeps_together(result, links)

  // No group could be smaller: any grouping that no link crosses has each of these in one piece.
  claim every other: List<Int> {
    if other.size == size and keeps_together(other, links) {
      every a in 0..size {
        every b in 0..size {
          if result[a] == result[b] { other[a] == other[b] }
        }
      }
    }
  }

  var sets = UnionFind.new()
  for at, link in links {
    invariant every done in links[..at] {
      sets.smallest_in_set(done.a) == sets.smallest_in_set(done.b)
    }

    invariant every other: List<Int> {
      if other.size == size and keeps_together(other, links) {
        every node in 0..size {
          0 <= sets.smallest_in_set(node) < size
            and other[sets.smallest_in_set(node)] == other[node]
        }
      }
    }

    _ = sets.union(link.a, link.b)
  }

  sets.labels(size)
}
