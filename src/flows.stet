// Every kind of change comes down to a list of flows, and the statistics only know those.
import ./terms { Code, People, Share }

// The people who were in `from` before a change, and are in `to` after it.
pub data Flow { from: Code, to: Code, amount: Amount }

// All of a change's flows are measured in the same way. A head count isn't turned into shares,
// since thirds that are rounded wouldn't add up to a whole district again.
pub type Amount = shares(of_from: Share, of_to: Share) | people(SomePeople)

pub type SomePeople = People where it > 0

// Counts go forward in time in proportion to this, among the flows that have the same `from`.
pub fn Flow.proportion(self) -> Int {
  match @amount {
    :shares(of_from, _) => of_from.units
    :people(people) => people
  }
}

// The same people, followed back in time.
pub fn Flow.reversed(self) -> Flow {
  amount: Amount = match @amount {
    :shares(of_from, of_to) => :shares(of_to, of_from)
    :people(people) => :people(people)
  }

  Flow { from: @to, to: @from, amount }
}

// ## A change's flows

pub spec fn takes_from(flows: [Flow], code: Code) -> Bool {
  any flow in flows { flow.from == code }
}

pub spec fn gives_to(flows: [Flow], code: Code) -> Bool {
  any flow in flows { flow.to == code }
}

// Whether a district keeps all of its people and takes no others. Only a redrawing lists one.
pub spec fn is_unchanged(flows: [Flow], code: Code) -> Bool {
  every flow in flows { (flow.from == code) == (flow.to == code) }
}

pub fn without_unchanged(flows: [Flow]) -> List<Flow> {
  claim result == flows.filter(flow => not is_unchanged(flows, flow.to))

  var unchanged = Set.of(flows.filter(flow => flow.from == flow.to).map(flow => flow.to))
  for at, flow in flows {
    invariant every code: Code {
      unchanged.has(code)
        == (is_unchanged(flows[..at], code)
          and any each in flows { each.from == code and each.to == code })
    }

    if flow.from != flow.to {
      unchanged.swap_remove(flow.from)
      unchanged.swap_remove(flow.to)
    }
  }

  prove every flow in flows { unchanged.has(flow.to) == is_unchanged(flows, flow.to) }
  flows.filter(flow => not unchanged.has(flow.to))
}
