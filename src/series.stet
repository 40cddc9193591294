// A year's figures: for the districts and regions of a chosen map, for groups, and for the nation.
part proofs/series

import ./crosswalk { Crosswalk, Portion, is_well_formed, leads_to, overlaps }
import ./figures {
  Figure, Source, enters, feeds, has_gap_in, known_in, straddles, whole_count_for, whole_count_in,
}
import ./groups { Groups }
import ./history { History }
import ./regions { Regions }
import ./terms { Code, Count, Year }

// One year's reports. A district that has no entry is missing.
pub data Reports { year: Year, counts: Map<Code, Count> = Map() }

// ## What the figures should be

pub spec fn Reports.total(self) -> Int { @counts.entry_list().sum(entry => entry.value) }

pub spec fn Reports.lack_any(self, districts: [Code]) -> Bool {
  any code in districts { not @counts.has(code) }
}

pub spec fn Reports.sum_of(self, districts: [Code]) -> Int {
  districts.sum(code => @counts.get(code) else 0)
}

// A figure that draws on these districts names those that haven't reported, and has a number just
// if there are none. Unless it's an estimate, that's the sum of their reports.
pub spec fn draws_on(
  figure: Figure,
  history: History,
  reports: Reports,
  districts: [Code],
) -> Bool {
  (figure.count() is none) == reports.lack_any(districts)
    and names_missing(figure, history.map_of(reports.year), reports, districts)
    and (figure.is_estimate or figure.known() == reports.sum_of(districts))
}

spec fn names_missing(figure: Figure, map: [Code], reports: Reports, districts: [Code]) -> Bool {
  every code: Code {
    names(figure, map, code) == (districts.has(code) and not reports.counts.has(code))
  }
}

// A figure names a report by its district's position on the map of the report's year.
pub spec fn names(figure: Figure, map: [Code], code: Code) -> Bool {
  any position in figure.missing { map.get(position) == code }
}

// The districts of `year` that have people in common with `district`, which is on the chosen map.
pub spec fn origins(history: History, year: Year, map_year: Year, district: Code) -> [Code] {
  history.map_of(year).filter(code => overlaps(history, year, code, map_year, district))
}

// Whether one of those also has people in common with another district of the chosen map.
pub spec fn needs_dividing(history: History, year: Year, map_year: Year, district: Code) -> Bool {
  any code in history.map_of(year) {
    overlaps(history, year, code, map_year, district) and any other in history.map_of(map_year) {
      other != district and overlaps(history, year, code, map_year, other)
    }
  }
}

spec fn overlaps_region(
  history: History,
  year: Year,
  code: Code,
  map_year: Year,
  regions: Regions,
  number: Int,
) -> Bool {
  any at, district in history.map_of(map_year) {
    regions.holds(number, at) and overlaps(history, year, code, map_year, district)
  }
}

// The districts of `year` that have people in common with any district of this region.
pub spec fn region_origins(
  history: History,
  year: Year,
  map_year: Year,
  regions: Regions,
  number: Int,
) -> [Code] {
  history.map_of(year)
    .filter(code => overlaps_region(history, year, code, map_year, regions, number))
}

// Whether one of those also has people in common with a district of another region.
pub spec fn region_needs_dividing(
  history: History,
  year: Year,
  map_year: Year,
  regions: Regions,
  number: Int,
) -> Bool {
  any code in region_origins(history, year, map_year, regions, number) {
    any at, other in history.map_of(map_year) {
      not regions.holds(number, at) and overlaps(history, year, code, map_year, other)
    }
  }
}

// ## Making them

pub data MapFigures { districts: List<Figure>, regions: List<Figure> }

// Returns a figure for each district of `history.map_of(map_year)`, in that order, and one for each
// of that map's regions.
pub fn on_map(history: History, reports: Reports, map_year: Year, regions: Regions) -> MapFigures {
  spec targets = history.map_of(map_year)
  proved require regions.numbers.size == targets.size
  claim result.districts.size == targets.size and result.regions.size == regions.codes.size

  // Nothing that was reported is gained or lost.
  claim result.districts.sum(figure => figure.known()) == reports.total()

  // Each district's figure draws on just the districts that its people were in that year.
  claim every at, district in targets {
    draws_on(
      result.districts[at],
      history,
      reports,
      origins(history, reports.year, map_year, district),
    )
  }

  // It's an estimate just when one of those has to be divided.
  claim every at, district in targets {
    result.districts[at].is_estimate == needs_dividing(history, reports.year, map_year, district)
  }

  // The same goes for each region, taken as a whole, and it has just what its districts have.
  claim every number, total in result.regions {
    draws_on(
      total,
      history,
      reports,
      region_origins(history, reports.year, map_year, regions, number),
    )
      and total.is_estimate
        == region_needs_dividing(history, reports.year, map_year, regions, number)
      and total.known() == known_in(result.districts, regions, number)
      and (total.count() is none) == has_gap_in(result.districts, regions, number)
  }

  routes = crosswalk.between(history, reports.year, map_year)
  districts = carry(history, reports, routes, regions.numbers.size)
  totals = by_region(history, reports, routes, districts, regions)
  proof routes_give_origins(history, reports.year, map_year, routes)
  proof routes_give_region_origins(history, reports.year, map_year, routes, regions)
  proof gaps_are_shared(history, reports, map_year, districts, regions)
  MapFigures { districts, regions: totals }
}

spec fn leads_into(routes: Crosswalk, code: Code, regions: Regions, number: Int) -> Bool {
  routes.get(code) is some(portions)
    and any portion in portions { regions.holds(number, portion.target) }
}

spec fn entering(map: [Code], routes: Crosswalk, regions: Regions, number: Int) -> [Code] {
  map.filter(code => leads_into(routes, code, regions, number))
}

spec fn is_straddled(map: [Code], routes: Crosswalk, regions: Regions, number: Int) -> Bool {
  any code in map {
    leads_into(routes, code, regions, number)
      and routes.get(code) is some(portions)
      and any portion in portions { not regions.holds(number, portion.target) }
  }
}

// A region that shares no count with another has the plain sum of the reports that enter it.
spec fn keeps_undivided_counts(
  districts: [Figure],
  reports: Reports,
  map: [Code],
  routes: Crosswalk,
) -> Bool {
  every regions: Regions {
    every number: Int {
      if not is_straddled(map, routes, regions, number) {
        known_in(districts, regions, number)
          == reports.sum_of(entering(map, routes, regions, number))
      }
    }
  }
}

fn by_region(
  history: History,
  reports: Reports,
  routes: Crosswalk,
  districts: [Figure],
  regions: Regions,
) -> List<Figure> {
  spec map = history.map_of(reports.year)
  proved require keeps_undivided_counts(districts, reports, map, routes)
  claim result.size == regions.codes.size
  claim every number, total in result {
    draws_on(total, history, reports, entering(map, routes, regions, number))
      and total.is_estimate == is_straddled(map, routes, regions, number)
      and total.known() == known_in(districts, regions, number)
  }

  sources = sources_of(history, reports, routes)
  prove every number in 0..regions.codes.size {
    every at, code in map {
      enters(sources[at], regions, number) == leads_into(routes, code, regions, number)
    }
  }

  totals = figures.add_up(districts, sources, regions)
  prove every number, total in totals {
    names_missing(total, map, reports, entering(map, routes, regions, number))
  } by {
    positions_give_codes(total, map, reports, entering(map, routes, regions, number))
  }

  prove every number, total in totals {
    (total.count() is none) == reports.lack_any(entering(map, routes, regions, number))
  } by {
    if total.missing.size > 0 { prove total.names(total.missing[0]) }
  }

  totals
}

// Returns a figure for each group. The year has to be one of those that the groups were made for.
pub fn by_group(history: History, reports: Reports, groups: Groups) -> List<Figure> {
  claim result.size == groups.size
  claim result.sum(figure => figure.known()) == reports.total()

  // A group's figure draws on just its own districts, and is never an estimate.
  claim every number, figure in result {
    not figure.is_estimate
      and draws_on(figure, history, reports, groups.within(history.map_of(reports.year), number))
  }

  into_groups: Crosswalk =
    Map.of(history.map_of(reports.year), code => (code, wholly_in(groups.number_of(code))))
  spec map = history.map_of(reports.year)
  prove every code in map {
    into_groups.get(code) is some(portions)
      and portions.size == 1
      and groups.numbers.get(code) == portions[0].target
  }

  prove every number in 0..groups.size {
    feeding(map, into_groups, number) == groups.within(map, number)
  }

  carry(history, reports, into_groups, groups.size)
}

pub fn national(history: History, reports: Reports) -> Figure {
  // It draws on every district of that year's map, and is never an estimate.
  claim not result.is_estimate and draws_on(result, history, reports, history.map_of(reports.year))
  claim result.known() == reports.total()

  into_one: Crosswalk = Map.of(history.map_of(reports.year), code => (code, wholly_in(0)))
  spec map = history.map_of(reports.year)
  prove feeding(map, into_one, 0) == map
  carry(history, reports, into_one, 1)[0]
}

fn wholly_in(target: Size) -> List<Portion> { [Portion { target, weight: crosswalk.whole }] }

spec fn feeding(map: [Code], routes: Crosswalk, target: Int) -> [Code] {
  map.filter(code => leads_to(routes, code, target))
}

spec fn is_divided(routes: Crosswalk, code: Code) -> Bool {
  routes.get(code) is some(portions) and portions.size > 1
}

fn carry(history: History, reports: Reports, routes: Crosswalk, size: Size) -> List<Figure> {
  spec map = history.map_of(reports.year)
  proved require every code in map { routes.has(code) }
  claim result.size == size and result.sum(figure => figure.known()) == reports.total()
  claim every target in 0..size {
    draws_on(result[target], history, reports, feeding(map, routes, target))
  }

  claim every target in 0..size {
    result[target].is_estimate
      == any code in map { leads_to(routes, code, target) and is_divided(routes, code) }
  }

  claim keeps_undivided_counts(result, reports, map, routes)

  sources = sources_of(history, reports, routes)

  // The steps restate what `convert` claims of the sources, in terms of the map's districts.
  prove every target in 0..size {
    every code: Code {
      feeding(map, routes, target).has(code) == (map.has(code) and leads_to(routes, code, target))
    }
  }

  prove every target in 0..size {
    every at, code in map { feeds(sources[at], target) == leads_to(routes, code, target) }
  }

  converted = figures.convert(sources, size)
  prove every target in 0..size {
    names_missing(converted[target], map, reports, feeding(map, routes, target))
  } by {
    positions_give_codes(converted[target], map, reports, feeding(map, routes, target))
  }

  prove every target in 0..size {
    (converted[target].count() is none) == reports.lack_any(feeding(map, routes, target))
  }

  prove every target in 0..size {
    sources.sum(source => whole_count_for(source, target))
      == reports.sum_of(feeding(map, routes, target))
  } by {
    prove sources.map(source => whole_count_for(source, target))
      == map.map(code => if leads_to(routes, code, target) {
        reports.counts.get(code) else 0
      } else {
        0
      })

    filter_sum(map, code => leads_to(routes, code, target), code => reports.counts.get(code) else 0)
  }

  proof sources_enter_as_routes_do(sources, reports, map, routes)
  converted
}

// It goes by the map's districts and not by the reports, so that none is passed over unnoticed.
fn sources_of(history: History, reports: Reports, routes: Crosswalk) -> List<Source> {
  spec map = history.map_of(reports.year)

  // Each district on the year's map is a source exactly once, in that order, with its own report
  // and portions.
  claim result.size == map.size and every at, code in map {
    result[at].count == reports.counts.get(code) and routes.get(code) == some(result[at].portions)
  }

  // So every report is counted once.
  claim result.sum(source => source.count else 0) == reports.total()

  if reports.counts.any((code, _) => not history.is_on_map(code, reports.year)) {
    panic("no write leaves a report off its year's map")
  }

  proof counts_each_once(reports.counts.entry_list(), map)
  history.map_of(reports.year).map(code => {
    Source { count: reports.counts.get(code), portions: routes[code] }
  })
}
