// Where each district of one year's map lies on another year's. The changes are composed before any
// count is touched, so a count is rounded once however many changes it crosses, and one whose parts
// come together again isn't divided at all.
import ./history { History }
import ./redrawing { Flow }
import ./terms { Code, Fraction, Year }

// The weight of a whole district. It holds a product of three shares exactly.
pub const whole = 1_000_000_000_000_000_000

pub type Weight = Int where 1 <= it <= whole

// `target` is a position in the chosen year's `History.map_of`.
pub data Portion { target: Size, weight: Weight }

// Each district's portions are in order of target, with no target twice.
pub type Crosswalk = Map<Code, List<Portion>>

// Has an entry for each district on the map of `year`, and no others.
pub fn between(history: History, year: Year, map_year: Year) -> Crosswalk {
  var crosswalk = Crosswalk()
  for target, code in history.map_of(map_year) {
    crosswalk[code] = [Portion { target, weight: whole }]
  }

  // It starts on the chosen map, and is extended away from that year by one change at a time.
  if year < map_year {
    for change in reverse history.between(year, map_year) { extend(edit crosswalk, change.flows) }
  } else {
    for change in history.between(map_year, year) {
      extend(edit crosswalk, change.flows.map(flow => flow.reversed()))
    }
  }

  crosswalk
}

// Replaces the entries of the districts that the flows lead to with those that they come from.
fn extend(edit crosswalk: Crosswalk, flows: [Flow]) {
  var products = Map<Code, Map<Size, i128>>()
  for flow in flows {
    onward = crosswalk.get(flow.to) else panic("a history's flows only join districts on the map")
    edit by_target = products.get_or_insert(flow.from, Map())
    for portion in onward {
      by_target.get_or_insert(portion.target, 0) += i128(portion.weight) * flow.share_of_from.units
    }
  }

  for flow in flows { _ = crosswalk.swap_remove(flow.to) }

  for code, by_target in products {
    portions = by_target.map((target, product) => Portion { target, weight: weight_of(product) })
    crosswalk[code] = portions.sorted_by(portion => portion.target)
  }
}

// This rounds up so that no portion vanishes, however small. A figure still draws on its report.
fn weight_of(product: i128) -> Weight {
  one = Fraction(1).units
  Int((product + one - 1) / one)
}
