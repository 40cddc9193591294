// The smallest groups of districts that cover the same ground in each of a run of years. People
// move only along flows, so those are the sets of districts that the flows connect.
part proofs/groups

import graph { UnionFind }
import ./crosswalk { came_from, go_on_to, overlaps }
import ./flows { Flow, gives_to }
import ./history { Change, History, done_by, is_there }
import ./terms { Code, Year }

// Groups are numbered in the order of their first districts on the first year's map.
pub type Groups { pub readonly size: Size, pub readonly numbers: Map<Code, Size> }
  claim every code: Code {
    if @numbers.get(code) is some(number) { number < @size }
  }

// Whether no change in these years moves people from one number to another.
spec fn is_closed(numbers: Map<Code, Size>, history: History, from: Year, to: Year) -> Bool {
  every change in history.changes {
    if from < change.year <= to { stay_within(numbers, change.flows) }
  }
}

spec fn stay_within(numbers: Map<Code, Size>, flows: [Flow]) -> Bool {
  every flow in flows {
    numbers.has(flow.from) and numbers.get(flow.from) == numbers.get(flow.to)
  }
}

// Whether `other` has each of these groups in one piece.
spec fn never_cuts(other: Map<Code, Size>, numbers: Map<Code, Size>) -> Bool {
  every a: Code {
    every b: Code {
      if numbers.has(a) and numbers.get(a) == numbers.get(b) { other.get(a) == other.get(b) }
    }
  }
}

pub fn Groups.of(history: History, from: Year, to: Year) -> Groups {
  // Each district of each of those years has a group.
  claim every year: Year {
    every code: Code {
      if from <= year <= to and history.shows(code, year) { result.numbers.has(code) }
    }
  }

  // Nobody moves from one group to another.
  claim is_closed(result.numbers, history, from, to)

  // No group could be smaller, since any such grouping has each of these in one piece.
  claim every other: Map<Code, Size> {
    if is_closed(other, history, from, to) { never_cuts(other, result.numbers) }
  }

  flows = flows_between(history, from, to)

  // A code is never used again once it has ended, so one node can stand for it in every year.
  codes = Set.of(history.map_of(from) + flows.map(flow => flow.to)).keys()

  prove every year: Year {
    every code: Code {
      if from <= year <= to and history.shows(code, year) { codes.has(code) }
    }
  } by {
    if from <= year <= to and history.shows(code, year) {
      was_there_or_created(
        history,
        done_by(history.changes, from),
        done_by(history.changes, year),
        code,
      )
    }
  }

  group(codes, flows)
}

fn flows_between(history: History, from: Year, to: Year) -> List<Flow> {
  claim every change in history.changes {
    if from < change.year <= to {
      every flow in change.flows { result.has(flow) }
    }
  }

  claim every flow in result {
    any change in history.changes { from < change.year <= to and change.flows.has(flow) }
  }

  history.between(from, to).flat_map(change => copy change.flows)
}

fn group(codes: [Code], flows: [Flow]) -> Groups {
  proved require codes.all_distinct(code => code)
  claim every code: Code { result.numbers.has(code) == codes.has(code) }
  claim stay_within(result.numbers, flows)
  claim every other: Map<Code, Size> {
    if stay_within(other, flows) { never_cuts(other, result.numbers) }
  }

  links = links_of(codes, flows)
  labels = connect(codes.size, links)
  prove every other: Map<Code, Size> {
    if stay_within(other, flows) {
      every a in 0..codes.size {
        every b in 0..codes.size {
          if labels[a] == labels[b] { other.get(codes[a]) == other.get(codes[b]) }
        }
      }
    }
  } by {
    spec by_node = codes.map(code => Int(other.get(code) else -1))
    prove keeps_together(by_node, links)
  }

  numbered(codes, labels)
}

fn links_of(codes: [Code], flows: [Flow]) -> List<Link> {
  claim result.size == flows.size
  claim every at, flow in flows {
    codes.get(result[at].a) == flow.from and codes.get(result[at].b) == flow.to
  }

  var nodes = Map<Code, Size>()
  for node, code in codes {
    invariant every each: Code {
      if nodes.get(each) is some(at) { codes.get(at) == each }
    }

    nodes[code] = node
  }

  flows.map(flow => Link { a: nodes[flow.from], b: nodes[flow.to] })
}

// Codes with the same label get the same number, and the numbers have no gaps.
fn numbered(codes: [Code], labels: [Size]) -> Groups {
  proved require codes.size == labels.size and codes.all_distinct(code => code)
  claim every code: Code { result.numbers.has(code) == codes.has(code) }
  claim every a in 0..codes.size {
    every b in 0..codes.size {
      (result.numbers.get(codes[a]) == result.numbers.get(codes[b])) == (labels[a] == labels[b])
    }
  }

  var by_label = Map<Size, Size>(), numbers = Map<Code, Size>()
  for node, code in codes {
    invariant every each: Code { numbers.has(each) == codes[..node].has(each) }
    invariant every done in 0..node {
      by_label.has(labels[done]) and numbers.get(codes[done]) == by_label.get(labels[done])
    }

    invariant every label: Size {
      if by_label.get(label) is some(number) { number < by_label.size }
    }

    invariant every a: Size {
      every b: Size {
        if by_label.has(a) and by_label.get(a) == by_label.get(b) { a == b }
      }
    }

    next = by_label.size
    numbers[code] = by_label.get_or_insert(labels[node], next)
  }

  Groups { size: by_label.size, numbers }
}

// Two districts that have people in common, in any two of the years, are in the same group. So a
// group has the same people in every year.
pub proof fn overlapping_districts_share_a_group(
  history: History,
  from: Year,
  to: Year,
  year: Year,
  district: Code,
  other_year: Year,
  other: Code,
) {
  require from <= year <= to and from <= other_year <= to
  require overlaps(history, year, district, other_year, other)
  claim if Groups.of(history, from, to) returns groups {
    groups.numbers.get(district) == groups.numbers.get(other)
  }

  if Groups.of(history, from, to) returns groups {
    (done, other_done) = (done_by(history.changes, year), done_by(history.changes, other_year))
    stays_in_group(
      groups.numbers,
      history.changes,
      min(done, other_done),
      max(done, other_done),
      district,
      other,
    )
  }
}

// The district has to be on the map in one of the years.
pub fn Groups.number_of(self, district: Code) -> Size {
  claim @numbers.get(district) == result

  @numbers.get(district) else panic("each district is on the first map, or a change created it")
}

pub spec fn Groups.within(self, map: [Code], number: Int) -> [Code] {
  map.filter(code => @numbers.get(code) is some(its) and its == number)
}

// Sorts one year's districts into their groups.
pub fn Groups.members(self, map: [Code]) -> List<List<Code>> {
  claim result.size == @size
  claim every number in 0..@size { result[number] == @within(map, number) }

  var members = List.filled(@size, List<Code>())
  for at, code in map {
    invariant every number in 0..@size { members[number] == @within(map[..at], number) }

    members[@number_of(code)].push(code)
  }

  members
}

data Link { a: Size, b: Size }

spec fn keeps_together(labels: [Int], links: [Link]) -> Bool {
  every link in links {
    link.a < labels.size and link.b < labels.size and labels[link.a] == labels[link.b]
  }
}

// Returns a label for each node, which the nodes of a group share.
fn connect(size: Size, links: [Link]) -> List<Size> {
  require every link in links { link.a < size and link.b < size }

  // No link crosses from one group to another.
  claim result.size == size and keeps_together(result, links)

  // No group could be smaller: any grouping that no link crosses has each of these in one piece.
  claim every other: List<Int> {
    if other.size == size and keeps_together(other, links) {
      every a in 0..size {
        every b in 0..size {
          if result[a] == result[b] { other[a] == other[b] }
        }
      }
    }
  }

  var sets = UnionFind.new()
  for at, link in links {
    invariant every done in links[..at] {
      sets.smallest_in_set(done.a) == sets.smallest_in_set(done.b)
    }

    invariant every other: List<Int> {
      if other.size == size and keeps_together(other, links) {
        every node in 0..size {
          0 <= sets.smallest_in_set(node) < size
            and other[sets.smallest_in_set(node)] == other[node]
        }
      }
    }

    _ = sets.union(link.a, link.b)
  }

  sets.labels(size)
}
