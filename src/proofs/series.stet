// Lemmas for series.stet.
part of series

// This is what `crosswalk.between` claims.
spec fn are_routes(routes: Crosswalk, history: History, year: Year, map_year: Year) -> Bool {
  targets = history.map_of(map_year)
  is_well_formed(routes, targets.size) and every code in history.map_of(year) {
    routes.has(code) and every at, district in targets {
      leads_to(routes, code, at) == overlaps(history, year, code, map_year, district)
    }
  }
}

// What `carry` claims of the routes is true of the history.
proof fn routes_give_origins(history: History, year: Year, map_year: Year, routes: Crosswalk) {
  spec (map, targets) = (history.map_of(year), history.map_of(map_year))

  require are_routes(routes, history, year, map_year)

  claim every at, district in targets {
    feeding(map, routes, at) == origins(history, year, map_year, district)
  }

  claim every code in map {
    every at, district in targets {
      if leads_to(routes, code, at) {
        is_divided(routes, code) == any other in targets {
          other != district and overlaps(history, year, code, map_year, other)
        }
      }
    }
  } by {
    is_divided_if_it_leads_elsewhere(routes, targets.size, code, at)
  }
}

// So is what `by_region` claims.
proof fn routes_give_region_origins(
  history: History,
  year: Year,
  map_year: Year,
  routes: Crosswalk,
  regions: Regions,
) {
  spec (map, targets) = (history.map_of(year), history.map_of(map_year))

  require are_routes(routes, history, year, map_year)

  claim every number in 0..regions.codes.size {
    entering(map, routes, regions, number)
      == region_origins(history, year, map_year, regions, number)
  }

  claim every number in 0..regions.codes.size {
    is_straddled(map, routes, regions, number)
      == region_needs_dividing(history, year, map_year, regions, number)
  }

  prove every code in map {
    routes.get(code) is some(portions) and every portion in portions {
      leads_to(routes, code, portion.target)
        and portion.target < targets.size
        and overlaps(history, year, code, map_year, targets[portion.target])
    }
  }

  prove every number in 0..regions.codes.size {
    every code in map {
      leads_into(routes, code, regions, number)
        == overlaps_region(history, year, code, map_year, regions, number)
    }
  }
}

proof fn sources_enter_as_routes_do(
  sources: [Source],
  reports: Reports,
  map: [Code],
  routes: Crosswalk,
) {
  require sources.size == map.size and every at, code in map {
    sources[at].count == reports.counts.get(code) and routes.get(code) == some(sources[at].portions)
  }

  claim every regions: Regions {
    every number: Int {
      is_straddled(map, routes, regions, number)
        == any source in sources { straddles(source, regions, number) }
    }
  }

  claim every regions: Regions {
    every number: Int {
      sources.sum(source => whole_count_in(source, regions, number))
        == reports.sum_of(entering(map, routes, regions, number))
    }
  } by {
    prove sources.map(source => whole_count_in(source, regions, number))
      == map.map(code => if leads_into(routes, code, regions, number) {
        reports.counts.get(code) else 0
      } else {
        0
      })
  }
}

// What figures.stet claims of positions is true of the districts that stand there.
proof fn positions_give_codes(figure: Figure, map: [Code], reports: Reports, districts: [Code]) {
  require every code in districts { map.has(code) }
  require every position: Size {
    figure.names(position)
      == (map.get(position) is some(code) and districts.has(code) and not reports.counts.has(code))
  }

  claim names_missing(figure, map, reports, districts)

  // Each of those districts stands at some position. Saying so makes the proof much quicker.
  prove every at, code in map {
    if districts.has(code) and not reports.counts.has(code) { figure.names(at) }
  }
}

// A region draws on a missing report just when one of its districts does.
proof fn gaps_are_shared(
  history: History,
  reports: Reports,
  map_year: Year,
  districts: [Figure],
  regions: Regions,
) {
  spec targets = history.map_of(map_year)

  require districts.size == targets.size and every at, district in targets {
    (districts[at].count() is none)
      == reports.lack_any(origins(history, reports.year, map_year, district))
  }

  claim every number in 0..regions.codes.size {
    has_gap_in(districts, regions, number)
      == reports.lack_any(region_origins(history, reports.year, map_year, regions, number))
  }
}

// No target is listed twice, so a second portion means a second district.
proof fn is_divided_if_it_leads_elsewhere(routes: Crosswalk, size: Int, code: Code, target: Int) {
  require is_well_formed(routes, size)
  claim if leads_to(routes, code, target) {
    is_divided(routes, code)
      == any other in 0..size { other != target and leads_to(routes, code, other) }
  }

  if routes.get(code) is some(portions) and portions.size > 1 {
    prove leads_to(routes, code, portions[0].target) and leads_to(routes, code, portions[1].target)
  }
}

// Looking up each district of a map finds each entry once.
proof fn counts_each_once(entries: [MapEntry<Code, Count>], map: [Code]) {
  require map.all_distinct(code => code) and entries.all_distinct(entry => entry.key)
  require every entry in entries { map.has(entry.key) }
  claim map.sum(code => map_get(entries, code) else 0) == entries.sum(entry => entry.value)
  decreases entries.size

  last = entries.last() else return
  rest = entries[..entries.size - 1]
  counts_each_once(rest, map)
  at = map.find(last.key) else return
  sum_differs_at(map, at, code => map_get(entries, code) else 0, code => map_get(rest, code) else 0)
}
