// The first map and the changes to it, checked to make sense together.
import ./descriptions { Kind }
import ./flows { Flow, gives_to, takes_from }
import ./terms { Code, Year }

// `year` is the first year whose map shows the change.
pub data Change { year: Year, flows: List<Flow> }

// A change as it's stored. An edit is judged by these, since it has to tell one from another.
pub data RecordedChange { id: Int, year: Year, kind: Kind, flows: List<Flow> }

// ## What a history means

// Whether a district is there once the first `done` changes have been made.
pub spec fn is_there(first_map: [Code], changes: [Change], done: Int, code: Code) -> Bool {
  if not (1 <= done <= changes.size) { return first_map.has(code) }
  flows = changes[done - 1].flows
  gives_to(flows, code)
    or (is_there(first_map, changes, done - 1, code) and not takes_from(flows, code))
}

// Whether it has been there at any time by then.
spec fn was_used(first_map: [Code], changes: [Change], done: Int, code: Code) -> Bool {
  claim if is_there(first_map, changes, done, code) { result }

  if not (1 <= done <= changes.size) { return first_map.has(code) }
  gives_to(changes[done - 1].flows, code) or was_used(first_map, changes, done - 1, code)
}

// Each change takes from districts that are there, and gives to those or to brand new ones.
spec fn makes_sense(first_map: [Code], changes: [Change], done: Int) -> Bool {
  every at, change in changes {
    if at < done {
      every flow in change.flows {
        is_there(first_map, changes, at, flow.from)
          and (takes_from(change.flows, flow.to) or not was_used(first_map, changes, at, flow.to))
      }
    }
  }
}

spec fn is_in_order(changes: [Change]) -> Bool {
  every j in 0..changes.size {
    every i in 0..j { changes[i].year <= changes[j].year }
  }
}

// How many of the changes that year's map shows.
pub spec fn done_by(changes: [Change], year: Int) -> Int {
  claim 0 <= result <= changes.size
  claim if is_in_order(changes) {
    every at, change in changes { (change.year <= year) == (at < result) }
  }

  changes.find_where(change => change.year > year) else changes.size
}

// ## Working it out

// A district is on the maps from `begins` up to, but not including, `ends`. One on the first map
// has no beginning. One that's created and ended in the same year is on no year's map.
data Lifetime { begins: Year?, ends: Year? = none }

pub type History {
  pub readonly first_map: ProofOnly<List<Code>>,
  pub readonly changes: List<Change>,
  lifetimes: Map<Code, Lifetime>,
}
  // No history contradicts itself.
  claim is_in_order(@changes) and makes_sense(@first_map, @changes, @changes.size)
  claim agrees(@lifetimes, @first_map, @changes, @changes.size)

spec fn is_alive(lifetimes: Map<Code, Lifetime>, code: Code, year: Year) -> Bool {
  lifetimes.get(code) is some(lifetime) and lifetime.has(year)
}

spec fn agrees(
  lifetimes: Map<Code, Lifetime>,
  first_map: [Code],
  changes: [Change],
  done: Int,
) -> Bool {
  every code: Code {
    every year: Year {
      is_alive(lifetimes, code, year)
        == is_there(first_map, changes, min(done, done_by(changes, year)), code)
    }
  }
}

spec fn is_open(lifetimes: Map<Code, Lifetime>, code: Code) -> Bool {
  lifetimes.get(code) is some(lifetime) and lifetime.ends is none
}

// Whether a district is on that year's map.
pub spec fn History.shows(self, code: Code, year: Year) -> Bool {
  is_there(@first_map, @changes, done_by(@changes, year), code)
}

pub type Contradiction =
  | not_on_map(district: Code, year: Year)    // A change takes from a district that isn't there.
  | already_used(district: Code, year: Year)  // It creates a district that is or was there.

// Changes in the same year take effect in the order that they're given.
fn by_year(changes: [Change]) -> List<Change> {
  claim is_in_order(result) and is_permutation(result, changes)

  changes.sorted_by(change => change.year)
}

pub fn History.of(first_map: [Code], changes: [Change]) -> History {
  // A history is refused just when it makes no sense, and otherwise has all that it was given.
  claim succeeds == makes_sense(first_map, by_year(changes), changes.size)
  claim if succeeds {
    result.first_map == first_map and result.changes == by_year(changes)
  }

  in_order = by_year(changes)
  var lifetimes = Map.of(first_map, code => (code, Lifetime { begins: none }))
  for at, change in in_order {
    invariant makes_sense(first_map, in_order, at)
    invariant every code: Code {
      lifetimes.has(code) == was_used(first_map, in_order, at, code)
    }

    invariant every code: Code {
      is_open(lifetimes, code) == is_there(first_map, in_order, at, code)
    }

    invariant agrees(lifetimes, first_map, in_order, at)

    apply(edit lifetimes, change)
  }

  History { first_map: proof_only(first_map), changes: in_order, lifetimes }
}

spec fn lifetime_after(before: Lifetime?, change: Change, code: Code) -> Lifetime? {
  match (takes_from(change.flows, code), gives_to(change.flows, code)) {
    (true, false) => Lifetime { begins: (try before).begins, ends: change.year }
    (false, true) => Lifetime { begins: change.year }
    else => before
  }
}

fn apply(edit lifetimes: Map<Code, Lifetime>, change: Change) {
  claim succeeds == every flow in change.flows {
    is_open(old lifetimes, flow.from)
      and (takes_from(change.flows, flow.to) or not (old lifetimes).has(flow.to))
  }

  claim if succeeds {
    every code: Code {
      lifetimes.get(code) == lifetime_after((old lifetimes).get(code), change, code)
    }
  }

  before = Set.of(change.flows.map(flow => flow.from))
  after = Set.of(change.flows.map(flow => flow.to))
  prove every code: Code { before.has(code) == takes_from(change.flows, code) }
  prove every code: Code { after.has(code) == gives_to(change.flows, code) }

  for code in before {
    invariant every each: Code {
      if before.has(each) and not _rest.has(each) {
        is_open(old lifetimes, each)
          and lifetimes.get(each) == lifetime_after((old lifetimes).get(each), change, each)
      } else {
        lifetimes.get(each) == (old lifetimes).get(each)
      }
    }

    edit lifetime = lifetimes.get(code) else fail Contradiction.not_on_map(code, change.year)
    if lifetime.ends is not none { fail Contradiction.not_on_map(code, change.year) }
    if not after.has(code) { lifetime.ends = change.year }
  }

  created = after.difference(before)
  for code in created {
    invariant every each: Code {
      if after.has(each) and not before.has(each) and not _rest.has(each) {
        not (old lifetimes).has(each)
      }
    }

    invariant every each: Code {
      lifetimes.get(each)
        == if _rest.has(each) {
          (old lifetimes).get(each)
        } else {
          lifetime_after((old lifetimes).get(each), change, each)
        }
    }

    if lifetimes.has(code) { fail Contradiction.already_used(code, change.year) }
    lifetimes[code] = Lifetime { begins: change.year }
  }
}

fn Lifetime.has(self, year: Year) -> Bool {
  has_begun = if @begins is some(begins) { begins <= year } else { true }
  has_ended = if @ends is some(ends) { ends <= year } else { false }
  has_begun and not has_ended
}

pub fn History.is_on_map(self, district: Code, year: Year) -> Bool {
  claim result == @shows(district, year)

  @lifetimes.get(district) is some(lifetime) and lifetime.has(year)
}

// That year's districts, in order of code.
pub fn History.map_of(self, year: Year) -> List<Code> {
  // It has each district that the changes up to that year leave, once, and no others.
  claim every code: Code { result.has(code) == @shows(code, year) }
  claim result.all_distinct(code => code)

  @lifetimes.keys().filter(code => @is_on_map(code, year)).sorted()
}

// The changes that turn one year's map into a later year's, in order.
pub fn History.between(self, earlier: Year, later: Year) -> List<Change> {
  claim if earlier <= later {
    result == @changes[done_by(@changes, earlier)..done_by(@changes, later)]
  }

  @changes.filter(change => earlier < change.year <= later)
}
