// The reply that an analyst gets, and what's proved of it.
part proofs/series_reply

import format
import json { Json }
import ./atlas { Atlas }
import ./figures { Figure, Missing, has_gap_in, known_in }
import ./groups { Groups }
import ./history { History }
import ./regions { Regions, is_ascending }
import ./series {
  Reports, draws_on, needs_dividing, origins, region_needs_dividing, region_origins,
}
import ./terms { Code, Name, Year }

data Point { year: Year, count: Int?, is_estimate: Bool, is_complete: Bool, missing: Missing }
Point is Json { writes_null = true }

// A point that draws on these districts names those that haven't reported, and is complete and has
// a number just if there are none. Unless it's an estimate, that's the sum of their reports.
spec fn Point.draws_on(self, reports: Reports, districts: [Code]) -> Bool {
  @year == reports.year
    and @is_complete == not reports.lack_any(districts)
    and @is_complete == (@count is not none)
    and every code: Code {
      @missing.has(Frozen.of(code)) == (districts.has(code) and not reports.counts.has(code))
    }
    and if @count is some(count) {
      count >= 0 and (@is_estimate or count == reports.sum_of(districts))
    }
}

fn Point.of(year: Year, figure: Figure) -> Point {
  claim result.count == figure.count() and result.is_estimate == figure.is_estimate
  claim result.is_complete == (figure.missing.size == 0) and result.missing == figure.missing

  Point {
    year,
    count: figure.count(),
    is_estimate: figure.is_estimate,
    is_complete: figure.missing.is_empty(),
    missing: figure.missing,
  }
}

data DistrictSeries is Json { code: Code, name: Name, region: Code, series: List<Point> = [] }
data RegionSeries is Json { region: Code, series: List<Point> = [] }
data GroupPoint is Json { point: format.Flat<Point>, districts: List<Code> }
data GroupSeries is Json { series: List<GroupPoint> = [] }

pub data Series is Json {
  map: Year,
  national: List<Point>,
  districts: List<DistrictSeries>,
  regions: List<RegionSeries>,
  groups: List<GroupSeries>,
}

spec fn is_district_point(
  point: Point,
  history: History,
  reports: Reports,
  map_year: Year,
  code: Code,
) -> Bool {
  point.draws_on(reports, origins(history, reports.year, map_year, code))
    and point.is_estimate == needs_dividing(history, reports.year, map_year, code)
}

spec fn is_region_point(
  point: Point,
  history: History,
  reports: Reports,
  map_year: Year,
  regions: Regions,
  number: Int,
) -> Bool {
  point.draws_on(reports, region_origins(history, reports.year, map_year, regions, number))
    and point.is_estimate == region_needs_dividing(history, reports.year, map_year, regions, number)
}

spec fn is_group_point(
  point: GroupPoint,
  history: History,
  reports: Reports,
  groups: Groups,
  number: Int,
) -> Bool {
  point.districts == groups.within(history.map_of(reports.year), number)
    and point.point.value.draws_on(reports, point.districts)
    and not point.point.value.is_estimate
}

// This is the reply, but for its JSON.
pub fn series_of(atlas: Atlas, years: [Reports], map_year: Year) -> Series {
  spec history = atlas.history
  proved require every reports in years { history.map_of(reports.year).size > 0 }

  // It lists the chosen map's districts, and each has the figures that belong to its code.
  claim result.map == map_year
    and result.districts.map(district => district.code) == history.map_of(map_year)
  claim every district in result.districts {
    district.series.size == years.size and every at, reports in years {
      is_district_point(district.series[at], history, reports, map_year, district.code)
    }
  }

  // Once all of a year's reports are in, the districts' numbers add up to the same total.
  claim every at, reports in years {
    if not reports.lack_any(history.map_of(reports.year)) {
      result.districts.sum(district => district.series[at].count else 0) == reports.total()
    }
  }

  // It lists the regions of those districts and no others, in order. So each is listed once.
  claim is_ascending(result.regions.map(total => total.region))
  claim every code: Code {
    result.regions.map(total => total.region).has(code)
      == result.districts.map(district => district.region).has(code)
  }

  // A region's figure draws on reports and is labeled as if the region were one district.
  claim are_region_series(
    result.regions,
    history,
    years,
    map_year,
    Regions.of(result.districts.map(district => district.region)),
  )

  // It has a number just if each of its districts has one, and that's their sum.
  claim every total in result.regions {
    every at in 0..years.size { is_total_of(total, result.districts, at) }
  }

  // A national figure draws on the whole of its year's map, and is never an estimate.
  claim result.national.size == years.size and every at, reports in years {
    result.national[at].draws_on(reports, history.map_of(reports.year))
      and not result.national[at].is_estimate
  }

  // A year that nobody has reported has no national number.
  claim every at, reports in years {
    if reports.counts.size == 0 { result.national[at].count is none }
  }

  // Each group lists its districts in each year, and draws on just those, with no estimate.
  claim are_group_series(
    result.groups,
    history,
    years,
    Groups.of(history, years[0].year, years[years.size - 1].year),
  )

  groups = Groups.of(atlas.history, years[0].year, years[years.size - 1].year)
  MapSeries { districts, regions } = map_series(atlas, years, map_year)
  Series {
    map: map_year,
    national: national_series(atlas.history, years),
    districts,
    regions,
    groups: group_series(atlas.history, years, groups),
  }
}

fn national_series(history: History, years: [Reports]) -> List<Point> {
  claim result.size == years.size and every at, reports in years {
    result[at].draws_on(reports, history.map_of(reports.year)) and not result[at].is_estimate
  }

  claim every at, reports in years {
    if reports.counts.size == 0 and history.map_of(reports.year).size > 0 {
      result[at].count is none
    }
  }

  years.map(reports => Point.of(reports.year, series.national(history, reports)))
}

spec fn are_region_series(
  totals: [RegionSeries],
  history: History,
  years: [Reports],
  map_year: Year,
  regions: Regions,
) -> Bool {
  totals.map(total => total.region) == regions.codes and every number, total in totals {
    total.series.size == years.size and every at, reports in years {
      is_region_point(total.series[at], history, reports, map_year, regions, number)
    }
  }
}

spec fn count_at(series: [Point], at: Int) -> Int? { (try series.get(at)).count }

spec fn is_total_of(total: RegionSeries, districts: [DistrictSeries], at: Int) -> Bool {
  has_gap = any district in districts {
    district.region == total.region and count_at(district.series, at) is none
  }

  count = count_at(total.series, at) else return has_gap
  members = districts.filter(district => district.region == total.region)
  not has_gap and count == members.sum(district => count_at(district.series, at) else 0)
}

// The same, where a region's districts are known by their positions.
spec fn is_sum_in(total: Int?, counts: [Int?], regions: Regions, number: Int) -> Bool {
  has_gap = any at, each in counts { regions.holds(number, at) and each is none }
  count = total else return has_gap
  not has_gap and count == regions.sum_in(number, counts.map(each => each else 0))
}

data MapSeries { districts: List<DistrictSeries>, regions: List<RegionSeries> }

// Districts and regions are worked out together, since they share each year's crosswalk.
fn map_series(atlas: Atlas, years: [Reports], map_year: Year) -> MapSeries {
  spec history = atlas.history
  spec targets = history.map_of(map_year)
  claim result.districts.map(district => district.code) == targets
  claim every district in result.districts {
    district.series.size == years.size and every at, reports in years {
      is_district_point(district.series[at], history, reports, map_year, district.code)
    }
  }

  claim every at, reports in years {
    if not reports.lack_any(history.map_of(reports.year)) {
      result.districts.sum(district => district.series[at].count else 0) == reports.total()
    }
  }

  claim are_region_series(
    result.regions,
    history,
    years,
    map_year,
    Regions.of(result.districts.map(district => district.region)),
  )
  claim every total in result.regions {
    every at in 0..years.size { is_total_of(total, result.districts, at) }
  }

  var districts = atlas.map_of(map_year).map(district => {
    DistrictSeries { code: district.code, name: district.name, region: district.region }
  })

  placed = districts.map(district => district.region)
  regions = Regions.of(placed)
  var totals = regions.codes.map(region => RegionSeries { region })

  for done, reports in years {
    invariant districts.map(district => district.code) == targets
    invariant every district in districts {
      district.series.size == done and every at in 0..done {
        is_district_point(district.series[at], history, years[at], map_year, district.code)
      }
    }

    invariant every at in 0..done {
      if not years[at].lack_any(history.map_of(years[at].year)) {
        districts.sum(district => district.series[at].count else 0) == years[at].total()
      }
    }

    invariant districts.map(district => district.region) == placed
    invariant are_region_series(totals, history, years[..done], map_year, regions)
    invariant every number, total in totals {
      every at in 0..done {
        is_sum_in(
          count_at(total.series, at),
          districts.map(district => count_at(district.series, at)),
          regions,
          number,
        )
      }
    }

    points = map_points(atlas.history, reports, map_year, regions)
    spec (before, added) = (districts, points.districts)
    add_points(edit districts, points.districts)
    add_region_points(edit totals, points.regions)
    prove every at in 0..done {
      districts.map(district => district.series[at].count else 0)
        == before.map(district => district.series[at].count else 0)
    }

    prove districts.map(district => district.series[done].count else 0)
      == added.map(point => point.count else 0)
    prove every at in 0..done {
      districts.map(district => count_at(district.series, at))
        == before.map(district => count_at(district.series, at))
    }

    prove districts.map(district => count_at(district.series, done))
      == added.map(point => point.count)
  }

  prove every number, total in totals {
    every at in 0..years.size { is_total_of(total, districts, at) }
  } by {
    positions_give_the_total(total, districts, at, regions, number)
  }

  MapSeries { districts, regions: totals }
}

fn add_points(edit districts: List<DistrictSeries>, take points: List<Point>) {
  proved require points.size == districts.size
  claim districts.size == (old districts).size and every at, district in districts {
    district.code == (old districts)[at].code
      and district.region == (old districts)[at].region
      and district.series == (old districts)[at].series + [(old points)[at]]
  }

  for at, point in take points { districts[at].series.push(point) }
}

fn add_region_points(edit regions: List<RegionSeries>, take points: List<Point>) {
  proved require points.size == regions.size
  claim regions.size == (old regions).size and every at, total in regions {
    total.region == (old regions)[at].region
      and total.series == (old regions)[at].series + [(old points)[at]]
  }

  for at, point in take points { regions[at].series.push(point) }
}

data MapPoints { districts: List<Point>, regions: List<Point> }

fn map_points(history: History, reports: Reports, map_year: Year, regions: Regions) -> MapPoints {
  spec targets = history.map_of(map_year)
  proved require regions.numbers.size == targets.size
  claim result.districts.size == targets.size and every at, code in targets {
    is_district_point(result.districts[at], history, reports, map_year, code)
  }

  claim if not reports.lack_any(history.map_of(reports.year)) {
    result.districts.sum(point => point.count else 0) == reports.total()
  }

  claim result.regions.size == regions.codes.size and every number, point in result.regions {
    is_region_point(point, history, reports, map_year, regions, number)
  }

  claim every number, total in result.regions {
    is_sum_in(total.count, result.districts.map(point => point.count), regions, number)
  }

  figures = series.on_map(history, reports, map_year, regions)
  points = figures.districts.map(figure => Point.of(reports.year, figure))
  prove if not reports.lack_any(history.map_of(reports.year)) {
    every code in targets {
      not reports.lack_any(origins(history, reports.year, map_year, code))
    }
  }

  prove every number, total in figures.regions {
    is_sum_in(total.count(), points.map(point => point.count), regions, number)
  } by {
    counts_add_up(total, figures.districts, points.map(point => point.count), regions, number)
  }

  MapPoints {
    districts: points,
    regions: figures.regions.map(figure => Point.of(reports.year, figure)),
  }
}

spec fn are_group_series(
  all_series: [GroupSeries],
  history: History,
  years: [Reports],
  groups: Groups,
) -> Bool {
  all_series.size == groups.size and every number, group in all_series {
    group.series.size == years.size and every at, reports in years {
      is_group_point(group.series[at], history, reports, groups, number)
    }
  }
}

fn group_series(history: History, years: [Reports], groups: Groups) -> List<GroupSeries> {
  claim are_group_series(result, history, years, groups)

  var all_series = List.filled(groups.size, GroupSeries {})
  for reports in years {
    points = group_points(history, reports, groups)
    spec before = all_series
    spec added = points
    for at, point in take points {
      invariant all_series.size == before.size and every number, group in all_series {
        group.series
          == if number < at {
            before[number].series + [added[number]]
          } else {
            before[number].series
          }
      }

      all_series[at].series.push(point)
    }
  }

  all_series
}

fn group_points(history: History, reports: Reports, groups: Groups) -> List<GroupPoint> {
  claim result.size == groups.size
    and every number, point in result { is_group_point(point, history, reports, groups, number) }

  members = groups.members(history.map_of(reports.year))
  figures = series.by_group(history, reports, groups)
  List.filled_by(groups.size, at => GroupPoint {
    point: format.Flat(Point.of(reports.year, figures[at])),
    districts: members[at],
  })
}
