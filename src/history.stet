// The first map and the changes to it, checked to make sense together.
import ./redrawing { Flow }
import ./terms { Code, Year }

// `year` is the first year whose map shows the change.
pub data Change { year: Year, flows: List<Flow> }

// A district is on the maps from `begins` up to, but not including, `ends`. One on the first map
// has no beginning. One that's created and ended in the same year is on no year's map.
data Lifetime { begins: Year?, ends: Year? = none }

pub type History { pub readonly changes: List<Change>, lifetimes: Map<Code, Lifetime> }

pub type Contradiction =
  | not_on_map(district: Code, year: Year)    // A change takes from a district that isn't there.
  | already_used(district: Code, year: Year)  // It creates a district that is or was there.

// Changes in the same year take effect in the order that they're given.
pub fn History.of(first_map: [Code], changes: [Change]) -> History {
  in_order = changes.sorted_by(change => change.year)
  var lifetimes = Map.of(first_map, code => (code, Lifetime { begins: none }))
  for change in in_order { apply(edit lifetimes, change) }
  History { changes: in_order, lifetimes }
}

fn apply(edit lifetimes: Map<Code, Lifetime>, change: Change) {
  before = Set.of(change.flows.map(flow => flow.from))
  after = Set.of(change.flows.map(flow => flow.to))

  for code in before {
    edit lifetime = lifetimes.get(code) else fail Contradiction.not_on_map(code, change.year)
    if lifetime.ends is not none { fail Contradiction.not_on_map(code, change.year) }
    if not after.has(code) { lifetime.ends = change.year }
  }

  for code in after.difference(before) {
    if lifetimes.has(code) { fail Contradiction.already_used(code, change.year) }
    lifetimes[code] = Lifetime { begins: change.year }
  }
}

fn Lifetime.has(self, year: Year) -> Bool {
  has_begun = if @begins is some(begins) { begins <= year } else { true }
  has_ended = if @ends is some(ends) { ends <= year } else { false }
  has_begun and not has_ended
}

pub fn History.is_on_map(self, district: Str, year: Year) -> Bool {
  @lifetimes.get(district) is some(lifetime) and lifetime.has(year)
}

// That year's districts, in order of code.
pub fn History.map_of(self, year: Year) -> List<Code> {
  @lifetimes.keys().filter(code => @is_on_map(code, year)).sorted()
}

// The changes that turn one year's map into a later year's, in order.
pub fn History.between(self, earlier: Year, later: Year) -> List<Change> {
  @changes.filter(change => earlier < change.year <= later)
}
