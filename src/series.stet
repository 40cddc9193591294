// A year's figures: for the districts and regions of a chosen map, for groups, and for the nation.
part proofs/series

import ./crosswalk { Crosswalk, Portion, is_well_formed, leads_to, overlaps }
import ./figures { Figure, Source, feeds, lacks, whole_count_for }
import ./groups { Groups }
import ./history { History }
import ./regions { Regions }
import ./terms { Code, Count, Year }

// One year's reports. A district that has no entry is missing.
pub data Reports { year: Year, counts: Map<Code, Count> = Map() }

// ## What the figures should be

pub spec fn Reports.total(self) -> Int { @counts.entry_list().sum(entry => entry.value) }

pub spec fn Reports.lack_any(self, districts: [Code]) -> Bool {
  any code in districts { not @counts.has(code) }
}

pub spec fn Reports.sum_of(self, districts: [Code]) -> Int {
  districts.sum(code => @counts.get(code) else 0)
}

// A figure that draws on these districts names those that haven't reported, and has a number just
// if there are none. Unless it's an estimate, that's the sum of their reports.
pub spec fn draws_on(figure: Figure, reports: Reports, districts: [Code]) -> Bool {
  (figure.count() is none) == reports.lack_any(districts)
    and every code: Code {
      figure.missing.has(code) == (districts.has(code) and not reports.counts.has(code))
    }
    and (figure.is_estimate or figure.known() == reports.sum_of(districts))
}

// The districts of `year` that have people in common with `district`, which is on the chosen map.
pub spec fn origins(history: History, year: Year, map_year: Year, district: Code) -> [Code] {
  history.map_of(year).filter(code => overlaps(history, year, code, map_year, district))
}

// Whether one of those also has people in common with another district of the chosen map.
pub spec fn needs_dividing(history: History, year: Year, map_year: Year, district: Code) -> Bool {
  any code in history.map_of(year) {
    overlaps(history, year, code, map_year, district) and any other in history.map_of(map_year) {
      other != district and overlaps(history, year, code, map_year, other)
    }
  }
}

// ## Making them

pub data MapFigures { districts: List<Figure>, regions: List<Figure> }

// Returns a figure for each district of `history.map_of(map_year)`, in that order, and one for each
// of that map's regions.
pub fn on_map(history: History, reports: Reports, map_year: Year, regions: Regions) -> MapFigures {
  spec targets = history.map_of(map_year)
  claim result.districts.size == targets.size

  // Nothing that was reported is gained or lost.
  claim result.districts.sum(figure => figure.known()) == reports.total()

  // Each district's figure draws on just the districts that its people were in that year.
  claim every at, district in targets {
    draws_on(result.districts[at], reports, origins(history, reports.year, map_year, district))
  }

  // It's an estimate just when one of those has to be divided.
  claim every at, district in targets {
    result.districts[at].is_estimate == needs_dividing(history, reports.year, map_year, district)
  }

  routes = crosswalk.between(history, reports.year, map_year)
  spec map = history.map_of(reports.year)
  prove every at, district in targets {
    feeding(map, routes, at) == origins(history, reports.year, map_year, district)
  }

  prove every code in map {
    every at, district in targets {
      if leads_to(routes, code, at) {
        is_divided(routes, code) == any other in targets {
          other != district and overlaps(history, reports.year, code, map_year, other)
        }
      }
    }
  } by {
    is_divided_if_it_leads_elsewhere(routes, targets.size, code, at)
  }

  districts = carry(history, reports, routes, regions.numbers.size)
  totals = figures.add_up(districts, sources_of(history, reports, routes), regions)
  MapFigures { districts, regions: totals }
}

// Returns a figure for each group. The year has to be one of those that the groups were made for.
pub fn by_group(history: History, reports: Reports, groups: Groups) -> List<Figure> {
  claim result.size == groups.size
  claim result.sum(figure => figure.known()) == reports.total()

  // A group's figure draws on just its own districts, and is never an estimate.
  claim every number, figure in result {
    not figure.is_estimate
      and draws_on(figure, reports, groups.within(history.map_of(reports.year), number))
  }

  into_groups: Crosswalk =
    Map.of(history.map_of(reports.year), code => (code, wholly_in(groups.number_of(code))))
  spec map = history.map_of(reports.year)
  prove every code in map {
    into_groups.get(code) is some(portions)
      and portions.size == 1
      and groups.numbers.get(code) == portions[0].target
  }

  prove every number in 0..groups.size {
    feeding(map, into_groups, number) == groups.within(map, number)
  }

  carry(history, reports, into_groups, groups.size)
}

pub fn national(history: History, reports: Reports) -> Figure {
  // It draws on every district of that year's map, and is never an estimate.
  claim not result.is_estimate and draws_on(result, reports, history.map_of(reports.year))
  claim result.known() == reports.total()

  into_one: Crosswalk = Map.of(history.map_of(reports.year), code => (code, wholly_in(0)))
  spec map = history.map_of(reports.year)
  prove feeding(map, into_one, 0) == map
  carry(history, reports, into_one, 1)[0]
}

fn wholly_in(target: Size) -> List<Portion> { [Portion { target, weight: crosswalk.whole }] }

spec fn feeding(map: [Code], routes: Crosswalk, target: Int) -> [Code] {
  map.filter(code => leads_to(routes, code, target))
}

spec fn is_divided(routes: Crosswalk, code: Code) -> Bool {
  routes.get(code) is some(portions) and portions.size > 1
}

fn carry(history: History, reports: Reports, routes: Crosswalk, size: Size) -> List<Figure> {
  spec map = history.map_of(reports.year)
  proved require every code in map { routes.has(code) }
  claim result.size == size and result.sum(figure => figure.known()) == reports.total()
  claim every target in 0..size {
    draws_on(result[target], reports, feeding(map, routes, target))
  }

  claim every target in 0..size {
    result[target].is_estimate
      == any code in map { leads_to(routes, code, target) and is_divided(routes, code) }
  }

  sources = sources_of(history, reports, routes)

  // The steps restate what `convert` claims of the sources, in terms of the map's districts.
  prove every target in 0..size {
    every code: Code {
      feeding(map, routes, target).has(code) == (map.has(code) and leads_to(routes, code, target))
    }
  }

  prove every target in 0..size {
    every at, code in map { feeds(sources[at], target) == leads_to(routes, code, target) }
  }

  prove every target in 0..size {
    every code: Code {
      lacks(sources, code, target)
        == (map.has(code) and leads_to(routes, code, target) and not reports.counts.has(code))
    }
  }

  converted = figures.convert(sources, size)
  prove every target in 0..size {
    every code: Code {
      converted[target].missing.has(code)
        == (feeding(map, routes, target).has(code) and not reports.counts.has(code))
    }
  }

  prove every target in 0..size {
    (converted[target].count() is none) == reports.lack_any(feeding(map, routes, target))
  }

  prove every target in 0..size {
    sources.sum(source => whole_count_for(source, target))
      == reports.sum_of(feeding(map, routes, target))
  } by {
    prove sources.map(source => whole_count_for(source, target))
      == map.map(code => if leads_to(routes, code, target) {
        reports.counts.get(code) else 0
      } else {
        0
      })

    filter_sum(map, code => leads_to(routes, code, target), code => reports.counts.get(code) else 0)
  }

  converted
}

// It goes by the map's districts and not by the reports, so that none is passed over unnoticed.
fn sources_of(history: History, reports: Reports, routes: Crosswalk) -> List<Source> {
  spec map = history.map_of(reports.year)

  // Each district on the year's map is a source exactly once, with its own report and portions.
  claim result.size == map.size and every at, code in map {
    result[at].district == code
      and result[at].count == reports.counts.get(code)
      and routes.get(code) == some(result[at].portions)
  }

  // So every report is counted once.
  claim result.sum(source => source.count else 0) == reports.total()

  if reports.counts.any((code, _) => not history.is_on_map(code, reports.year)) {
    panic("no write leaves a report off its year's map")
  }

  proof counts_each_once(reports.counts.entry_list(), map)
  history.map_of(reports.year).map(district => {
    Source { district, count: reports.counts.get(district), portions: routes[district] }
  })
}
