// One year's figures as the reply gives them, where each is a point of some series.
part proofs/points

import format
import json { Json }
import ./figures { Figure, has_gap_in, known_in }
import ./groups { Groups }
import ./history { History }
import ./regions { Regions }
import ./series { Reports, names, needs_dividing, origins, region_needs_dividing, region_origins }
import ./shared_codes { Missing, SharedCodes, SharedMap }
import ./terms { Code, Year }

pub data Point { year: Year, count: Int?, is_estimate: Bool, is_complete: Bool, missing: Missing }
pub Point is Json { writes_null = true }

pub data GroupPoint is Json { point: format.Flat<Point>, districts: List<Code> }

// Each list is in the order of the reply.
pub data YearPoints {
  national: Point,
  districts: List<Point>,
  regions: List<Point>,
  groups: List<GroupPoint>,
}

// ## What the points should be

// A point that draws on these districts names those that haven't reported, and is complete and has
// a number just if there are none. Unless it's an estimate, that's the sum of their reports.
pub spec fn Point.draws_on(self, reports: Reports, districts: [Code]) -> Bool {
  @year == reports.year
    and @is_complete == not reports.lack_any(districts)
    and @is_complete == (@count is not none)
    and every code: Code {
      @missing.names(code) == (districts.has(code) and not reports.counts.has(code))
    }
    and if @count is some(count) {
      count >= 0 and (@is_estimate or count == reports.sum_of(districts))
    }
}

pub spec fn is_district_point(
  point: Point,
  history: History,
  reports: Reports,
  map_year: Year,
  code: Code,
) -> Bool {
  point.draws_on(reports, origins(history, reports.year, map_year, code))
    and point.is_estimate == needs_dividing(history, reports.year, map_year, code)
}

pub spec fn is_region_point(
  point: Point,
  history: History,
  reports: Reports,
  map_year: Year,
  regions: Regions,
  number: Int,
) -> Bool {
  point.draws_on(reports, region_origins(history, reports.year, map_year, regions, number))
    and point.is_estimate == region_needs_dividing(history, reports.year, map_year, regions, number)
}

pub spec fn is_group_point(
  point: GroupPoint,
  history: History,
  reports: Reports,
  groups: Groups,
  number: Int,
) -> Bool {
  point.districts == groups.within(history.map_of(reports.year), number)
    and point.point.value.draws_on(reports, point.districts)
    and not point.point.value.is_estimate
}

// A region has a number just if each of its districts has one, and that's their sum.
pub spec fn is_sum_in(total: Int?, counts: [Int?], regions: Regions, number: Int) -> Bool {
  has_gap = any at, each in counts { regions.holds(number, at) and each is none }
  count = total else return has_gap
  not has_gap and count == regions.sum_in(number, counts.map(each => each else 0))
}

pub spec fn YearPoints.are_right(
  self,
  history: History,
  reports: Reports,
  map_year: Year,
  regions: Regions,
  groups: Groups,
) -> Bool {
  (map, targets) = (history.map_of(reports.year), history.map_of(map_year))
  @national.draws_on(reports, map)
    and not @national.is_estimate
    and @districts.size == targets.size
    and every at, code in targets {
      is_district_point(@districts[at], history, reports, map_year, code)
    }
    and (reports.lack_any(map) or @districts.sum(point => point.count else 0) == reports.total())
    and @regions.size == regions.codes.size
    and every number, total in @regions {
      is_region_point(total, history, reports, map_year, regions, number)
        and is_sum_in(total.count, @districts.map(point => point.count), regions, number)
    }
    and @groups.size == groups.size
    and every number, point in @groups { is_group_point(point, history, reports, groups, number) }
}

// ## Making them

pub fn YearPoints.of(
  history: History,
  reports: Reports,
  map_year: Year,
  regions: Regions,
  groups: Groups,
  codes: SharedCodes,
) -> YearPoints {
  spec targets = history.map_of(map_year)
  proved require regions.numbers.size == targets.size
  claim result.are_right(history, reports, map_year, regions, groups)

  map = history.map_of(reports.year)
  shared = codes.share(map)
  figures = series.on_map(history, reports, map_year, regions)
  points = figures.districts.map(figure => Point.of(reports.year, figure, shared))
  totals = figures.regions.map(figure => Point.of(reports.year, figure, shared))
  prove if not reports.lack_any(map) {
    every code in targets {
      not reports.lack_any(origins(history, reports.year, map_year, code))
    }
  }

  prove every number, total in totals {
    is_region_point(total, history, reports, map_year, regions, number)
  }

  prove every number, total in totals {
    is_sum_in(total.count, points.map(point => point.count), regions, number)
  } by {
    counts_add_up(
      figures.regions[number],
      figures.districts,
      points.map(point => point.count),
      regions,
      number,
    )
  }

  YearPoints {
    national: Point.of(reports.year, series.national(history, reports), shared),
    districts: points,
    regions: totals,
    groups: group_points(history, reports, groups, map, shared),
  }
}

fn group_points(
  history: History,
  reports: Reports,
  groups: Groups,
  map: [Code],
  shared: SharedMap,
) -> List<GroupPoint> {
  proved require map == history.map_of(reports.year) and shared.districts() == map
  claim result.size == groups.size
    and every number, point in result { is_group_point(point, history, reports, groups, number) }

  members = groups.members(map)
  figures = series.by_group(history, reports, groups)
  List.filled_by(groups.size, at => GroupPoint {
    point: format.Flat(Point.of(reports.year, figures[at], shared)),
    districts: members[at],
  })
}

// `map` is that of the figure's year.
fn Point.of(year: Year, figure: Figure, map: SharedMap) -> Point {
  claim result.count == figure.count() and result.is_estimate == figure.is_estimate
  claim result.is_complete == (figure.missing.size == 0)
  claim every code: Code {
    result.missing.names(code) == names(figure, map.districts(), code)
  }

  Point {
    year,
    count: figure.count(),
    is_estimate: figure.is_estimate,
    is_complete: figure.missing.is_empty(),
    missing: map.pick(figure.missing),
  }
}
