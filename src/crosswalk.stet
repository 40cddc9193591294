// Where each district of one year's map lies on another year's. The changes are composed before any
// count is touched, so a count is rounded once however many changes it crosses, and one whose parts
// come together again isn't divided at all.
import ./flows { Flow, gives_to, takes_from }
import ./history { Change, History, done_by, is_there }
import ./terms { Code, Year }

// The weight of a whole district. It holds a product of three shares exactly.
pub const whole = 1_000_000_000_000_000_000

pub type Weight = Int where 1 <= it <= whole

// `target` is a position in the chosen year's `History.map_of`.
pub data Portion { target: Size, weight: Weight }

// Each district's portions are in order of target, with no target twice.
pub type Crosswalk = Map<Code, List<Portion>>

// Whether some of the people in `from` are in `to` after the changes from `start` up to `end`.
pub spec fn go_on_to(changes: [Change], start: Int, end: Int, from: Code, to: Code) -> Bool {
  decreases end - start

  if not (0 <= start < end <= changes.size) { return from == to }
  flows = changes[start].flows
  if not takes_from(flows, from) { return go_on_to(changes, start + 1, end, from, to) }
  any flow in flows {
    flow.from == from and go_on_to(changes, start + 1, end, flow.to, to)
  }
}

// Whether some of the people in `to` were in `from` before those changes.
pub spec fn came_from(changes: [Change], start: Int, end: Int, to: Code, from: Code) -> Bool {
  decreases end - start

  if not (0 <= start < end <= changes.size) { return from == to }
  flows = changes[end - 1].flows
  if not gives_to(flows, to) { return came_from(changes, start, end - 1, to, from) }
  any flow in flows {
    flow.to == to and came_from(changes, start, end - 1, flow.from, from)
  }
}

// Whether a district of `year` has people in common with `other`, a district of `map_year`.
pub spec fn overlaps(
  history: History,
  year: Year,
  district: Code,
  map_year: Year,
  other: Code,
) -> Bool {
  (done, map_done) = (done_by(history.changes, year), done_by(history.changes, map_year))
  if year < map_year {
    go_on_to(history.changes, done, map_done, district, other)
  } else {
    came_from(history.changes, map_done, done, district, other)
  }
}

pub spec fn leads_to(crosswalk: Crosswalk, district: Code, target: Int) -> Bool {
  crosswalk.get(district) is some(portions) and any portion in portions { portion.target == target }
}

// Each district has some portions, for different targets below `size`.
pub spec fn is_well_formed(crosswalk: Crosswalk, size: Int) -> Bool {
  every code: Code {
    if crosswalk.get(code) is some(portions) {
      portions.size > 0
        and portions.all_distinct(portion => portion.target)
        and every target: Size {
          if leads_to(crosswalk, code, target) { target < size }
        }
    }
  }
}

pub fn between(history: History, year: Year, map_year: Year) -> Crosswalk {
  spec targets = history.map_of(map_year)

  // It has an entry for each district on the map of `year`, and no others.
  claim every code: Code { result.has(code) == history.shows(code, year) }

  // Each has one portion for each district of the chosen map that it has people in common with.
  claim is_well_formed(result, targets.size)
  claim every code: Code {
    every target, other in targets {
      if result.has(code) {
        leads_to(result, code, target) == overlaps(history, year, code, map_year, other)
      }
    }
  }

  spec (done, map_done) = (done_by(history.changes, year), done_by(history.changes, map_year))
  var crosswalk = onto_itself(history.map_of(map_year))

  // It starts on the chosen map, and is extended away from that year by one change at a time.
  if year < map_year {
    for at, change in reverse history.between(year, map_year) {
      invariant is_well_formed(crosswalk, targets.size)
      invariant every code: Code {
        crosswalk.has(code) == is_there(history.first_map, history.changes, done + at, code)
      }

      invariant every code: Code {
        every target, other in targets {
          if crosswalk.has(code) {
            leads_to(crosswalk, code, target)
              == go_on_to(history.changes, done + at, map_done, code, other)
          }
        }
      }

      // Naming the change makes the proof much quicker.
      prove change == history.changes[done + at]
      prove every flow in change.flows { crosswalk.has(flow.to) }
      extend(edit crosswalk, change.flows)
    }
  } else {
    for at, change in history.between(map_year, year) {
      invariant is_well_formed(crosswalk, targets.size)
      invariant every code: Code {
        crosswalk.has(code) == is_there(history.first_map, history.changes, map_done + at, code)
      }

      invariant every code: Code {
        every target, other in targets {
          if crosswalk.has(code) {
            leads_to(crosswalk, code, target)
              == came_from(history.changes, map_done, map_done + at, code, other)
          }
        }
      }

      extend_back(edit crosswalk, change.flows)
    }
  }

  crosswalk
}

// Each district is wholly in itself.
fn onto_itself(map: [Code]) -> Crosswalk {
  proved require map.all_distinct(code => code)
  claim is_well_formed(result, map.size)
  claim every code: Code { result.has(code) == map.has(code) }
  claim every code: Code {
    every target, other in map { leads_to(result, code, target) == (code == other) }
  }

  var crosswalk = Crosswalk()
  for target, code in map {
    invariant every at, each in map[..target] {
      crosswalk.get(each) == some([Portion { target: at, weight: whole }])
    }

    crosswalk[code] = [Portion { target, weight: whole }]
  }

  crosswalk
}

// Like `extend`, for following people back in time.
fn extend_back(edit crosswalk: Crosswalk, flows: [Flow]) {
  claim every size: Size {
    if is_well_formed(old crosswalk, size) { is_well_formed(crosswalk, size) }
  }

  claim every code: Code {
    crosswalk.has(code)
      == (gives_to(flows, code) or ((old crosswalk).has(code) and not takes_from(flows, code)))
  }

  claim every code: Code {
    every target: Size {
      leads_to(crosswalk, code, target)
        == if gives_to(flows, code) {
          any flow in flows {
            flow.to == code and leads_to(old crosswalk, flow.from, target)
          }
        } else {
          leads_to(old crosswalk, code, target) and not takes_from(flows, code)
        }
    }
  }

  extend(edit crosswalk, flows.map(flow => flow.reversed()))
}

spec fn gets_through(crosswalk: Crosswalk, flows: [Flow], code: Code, target: Int) -> Bool {
  any flow in flows { flow.from == code and leads_to(crosswalk, flow.to, target) }
}

// Replaces the entries of the districts that the flows lead to with those that they come from.
fn extend(edit crosswalk: Crosswalk, flows: [Flow]) {
  claim every size: Size {
    if is_well_formed(old crosswalk, size) { is_well_formed(crosswalk, size) }
  }

  claim every code: Code {
    crosswalk.has(code)
      == (takes_from(flows, code) or ((old crosswalk).has(code) and not gives_to(flows, code)))
  }

  claim every code: Code {
    every target: Size {
      leads_to(crosswalk, code, target)
        == if takes_from(flows, code) {
          gets_through(old crosswalk, flows, code, target)
        } else {
          leads_to(old crosswalk, code, target) and not gives_to(flows, code)
        }
    }
  }

  products = multiply(crosswalk, flows)
  prove every flow in flows {
    if crosswalk.get(flow.to) is some(onward) and onward.size > 0 {
      has_product(products, flow.from, onward[0].target)
    }
  }

  for at, flow in flows {
    invariant every code: Code {
      crosswalk.get(code)
        == if gives_to(flows[..at], code) { none } else { (old crosswalk).get(code) }
    }

    _ = crosswalk.swap_remove(flow.to)
  }

  totals = total_proportions(flows)
  spec kept = crosswalk
  for code, by_target in products {
    invariant every each: Code {
      if products.get(each) is some(sums) and not _rest.has(each) {
        crosswalk.get(each) is some(portions) and has_same_targets(portions, sums)
      } else {
        crosswalk.get(each) == kept.get(each)
      }
    }

    crosswalk[code] = portions_of(by_target, totals[code])
  }

  prove every code: Code {
    every target: Size {
      if products.has(code) {
        leads_to(crosswalk, code, target) == has_product(products, code, target)
      }
    }
  }
}

// For each district that the flows come from, weight times proportion, added up by target.
type Products = Map<Code, Map<Size, i128>>

spec fn has_product(products: Products, code: Code, target: Size) -> Bool {
  products.get(code) is some(by_target) and by_target.has(target)
}

fn multiply(crosswalk: Crosswalk, flows: [Flow]) -> Products {
  claim every flow in flows { crosswalk.has(flow.to) }
  claim every code: Code { result.has(code) == takes_from(flows, code) }
  claim every code: Code {
    every target: Size {
      has_product(result, code, target) == gets_through(crosswalk, flows, code, target)
    }
  }

  var products = Products()
  for at, flow in flows {
    invariant every done in flows[..at] { crosswalk.has(done.to) }
    invariant every code: Code { products.has(code) == takes_from(flows[..at], code) }
    invariant every code: Code {
      every target: Size {
        has_product(products, code, target) == gets_through(crosswalk, flows[..at], code, target)
      }
    }

    onward = crosswalk.get(flow.to) else panic("a history's flows only join districts on the map")
    add_products(edit products.get_or_insert(flow.from, Map()), onward, flow.proportion())
  }

  products
}

fn add_products(edit by_target: Map<Size, i128>, portions: [Portion], proportion: Int) {
  claim every target: Size {
    by_target.has(target)
      == ((old by_target).has(target) or any portion in portions { portion.target == target })
  }

  for at, portion in portions {
    invariant every target: Size {
      by_target.has(target)
        == ((old by_target).has(target) or any done in portions[..at] { done.target == target })
    }

    by_target.get_or_insert(portion.target, 0) += i128(portion.weight) * proportion
  }
}

// A flow's share of its `from` is its proportion out of this total.
fn total_proportions(flows: [Flow]) -> Map<Code, Int> {
  var totals = Map<Code, Int>()
  for flow in flows { totals.get_or_insert(flow.from, 0) += flow.proportion() }
  totals
}

spec fn has_same_targets(portions: [Portion], by_target: Map<Size, i128>) -> Bool {
  portions.all_distinct(portion => portion.target) and every target: Size {
    by_target.has(target) == any portion in portions { portion.target == target }
  }
}

fn portions_of(by_target: Map<Size, i128>, total: Int) -> List<Portion> {
  claim has_same_targets(result, by_target)

  portions =
    by_target.map((target, product) => Portion { target, weight: weight_of(product, total) })
  portions.sorted_by(portion => portion.target)
}

// This rounds up so that no portion vanishes, however small. A figure still draws on its report.
fn weight_of(product: i128, total: Int) -> Weight { Int((product + total - 1) / total) }
