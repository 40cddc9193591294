// Which reports an edit of the history puts in question, since they may have been sent for another
// shape of their district. A list of changes is always in the order that they take effect.
import ./flows { Flow, gives_to, is_unchanged, without_unchanged }
import ./history { RecordedChange }
import ./terms { Code, Year }

// ## The rule

// Whether the change `id` reaches a district's reports for a year, by way of the first `done`
// changes: the district came out of it, or has since taken people from one that it reached.
spec fn reaches(changes: [RecordedChange], id: Int, done: Int, code: Code, year: Year) -> Bool {
  if not (1 <= done <= changes.size) { return false }
  change = changes[done - 1]
  reaches(changes, id, done - 1, code, year)
    or (change.year <= year and any flow in change.flows {
      flow.to == code
        and ((change.id == id and not is_unchanged(change.flows, code))
          or reaches(changes, id, done - 1, flow.from, year))
    })
}

spec fn moves_people(flows: [Flow], from: Code, to: Code) -> Bool {
  not is_unchanged(flows, to) and any flow in flows { flow.from == from and flow.to == to }
}

// Whether a correction changes nothing but the year and the shares.
spec fn is_alike(was: RecordedChange, now: RecordedChange) -> Bool {
  was.kind == now.kind and every from: Code {
    every to: Code {
      moves_people(was.flows, from, to) == moves_people(now.flows, from, to)
    }
  }
}

// Such a correction spares the years whose maps show the change both before it and after it.
spec fn is_spared(before: [RecordedChange], after: [RecordedChange], id: Int, year: Year) -> Bool {
  was = before.first_where(change => change.id == id) else return false
  now = after.first_where(change => change.id == id) else return false
  is_alike(was, now) and was.year <= year and now.year <= year
}

// ## Working it out

// Each of these districts' reports, from its first year up to, but not including, `ends`.
pub data InQuestion { first_years: Map<Code, Year>, ends: Year? }

spec fn has_begun(first_years: Map<Code, Year>, code: Code, year: Year) -> Bool {
  first_years.get(code) is some(first) and first <= year
}

spec fn InQuestion.has(self, code: Code, year: Year) -> Bool {
  has_begun(@first_years, code, year) and not (@ends is some(ends) and ends <= year)
}

// For an edit of the change `id`, which isn't in `before` if it's new, or in `after` if it's
// removed.
pub fn in_question(before: [RecordedChange], after: [RecordedChange], id: Int) -> InQuestion {
  claim every code: Code {
    every year: Year {
      is_reached =
        reaches(before, id, before.size, code, year) or reaches(after, id, after.size, code, year)
      result.has(code, year) == (is_reached and not is_spared(before, after, id, year))
    }
  }

  var first_years = first_years_reached(before, id)
  reached_after = first_years_reached(after, id)
  for district, first in reached_after {
    invariant every code: Code {
      every year: Year {
        has_begun(first_years, code, year)
          == (reaches(before, id, before.size, code, year)
            or (not _rest.has(code) and reaches(after, id, after.size, code, year)))
      }
    }

    first_years[district] = min(first, first_years.get(district) else first)
  }

  ends = first_year_spared(before, after, id)
  if ends is some(spared) { first_years.retain((_, first) => first < spared) }
  InQuestion { first_years, ends }
}

fn first_years_reached(changes: [RecordedChange], id: Int) -> Map<Code, Year> {
  require changes.map(change => change.year).is_sorted()
  claim every code: Code {
    every year: Year {
      has_begun(result, code, year) == reaches(changes, id, changes.size, code, year)
    }
  }

  var first_years = Map<Code, Year>()
  for at, change in changes {
    invariant every code: Code {
      if first_years.get(code) is some(first) { at > 0 and first <= changes[at - 1].year }
    }

    invariant every code: Code {
      every year: Year {
        has_begun(first_years, code, year) == reaches(changes, id, at, code, year)
      }
    }

    reached = if change.id == id {
      without_unchanged(change.flows)
    } else {
      change.flows.filter(flow => first_years.has(flow.from))
    }

    add_takers(edit first_years, reached, change.year)
  }

  first_years
}

// A district that has already been reached keeps its earlier year.
fn add_takers(edit first_years: Map<Code, Year>, flows: [Flow], year: Year) {
  claim every code: Code {
    first_years.get(code)
      == if gives_to(flows, code) {
        some((old first_years).get(code) else year)
      } else {
        (old first_years).get(code)
      }
  }

  for flow in flows {
    if not first_years.has(flow.to) { first_years[flow.to] = year }
  }
}

fn first_year_spared(before: [RecordedChange], after: [RecordedChange], id: Int) -> Year? {
  claim every year: Year {
    (result is some(first) and first <= year) == is_spared(before, after, id, year)
  }

  was = try before.first_where(change => change.id == id)
  now = try after.first_where(change => change.id == id)
  if was.kind != now.kind or links(was.flows) != links(now.flows) { return none }
  max(was.year, now.year)
}

// These are pairs because a transfer and its reverse have the same districts on each side.
fn links(flows: [Flow]) -> Set<(Code, Code)> {
  claim every from: Code {
    every to: Code { result.has((from, to)) == moves_people(flows, from, to) }
  }

  Set.of(without_unchanged(flows).map(flow => (flow.from, flow.to)))
}
