// The reply that an analyst gets, and what's proved of it.
part proofs/series_reply

import format
import json { Json }
import ./atlas { Atlas }
import ./groups { Groups }
import ./history { History }
import ./points {
  GroupPoint, Point, YearPoints, is_district_point, is_group_point, is_region_point, is_sum_in,
}
import ./regions { Regions, is_ascending }
import ./series { Reports }
import ./shared_codes { SharedCodes }
import ./terms { Code, Name, Year }

// A point for each year, about one subject. In JSON, the subject's fields stand beside `series`.
pub data Line<Subject, P> { subject: format.Flat<Subject>, series: List<P> = [] }

pub Line<Subject: Json, P: Json> is Json

pub data OfDistrict is Json { code: Code, name: Name, region: Code }
pub data OfRegion is Json { region: Code }
pub data OfGroup is Json {}

type DistrictSeries = Line<OfDistrict, Point>
type RegionSeries = Line<OfRegion, Point>
type GroupSeries = Line<OfGroup, GroupPoint>

pub data Series is Json {
  map: Year,
  national: List<Point>,
  districts: List<DistrictSeries>,
  regions: List<RegionSeries>,
  groups: List<GroupSeries>,
}

// This is the reply, but for its JSON.
pub fn series_of(atlas: Atlas, years: [Reports], map_year: Year) -> Series {
  spec history = atlas.history
  proved require every reports in years { history.map_of(reports.year).size > 0 }

  // It lists the chosen map's districts, and each has the figures that belong to its code.
  claim result.map == map_year
    and result.districts.map(district => district.subject.value.code) == history.map_of(map_year)
  claim every district in result.districts {
    district.series.size == years.size and every at, reports in years {
      is_district_point(
        district.series[at],
        history,
        reports,
        map_year,
        district.subject.value.code,
      )
    }
  }

  // Once all of a year's reports are in, the districts' numbers add up to the same total.
  claim every at, reports in years {
    if not reports.lack_any(history.map_of(reports.year)) {
      result.districts.sum(district => district.series[at].count else 0) == reports.total()
    }
  }

  // It lists the regions of those districts and no others, in order. So each is listed once.
  claim is_ascending(result.regions.map(total => total.subject.value.region))
  claim every code: Code {
    result.regions.map(total => total.subject.value.region).has(code)
      == result.districts.map(district => district.subject.value.region).has(code)
  }

  // A region's figure draws on reports and is labeled as if the region were one district.
  claim are_region_series(
    result.regions,
    history,
    years,
    map_year,
    Regions.of(result.districts.map(district => district.subject.value.region)),
  )

  // It has a number just if each of its districts has one, and that's their sum.
  claim every total in result.regions {
    every at in 0..years.size { is_total_of(total, result.districts, at) }
  }

  // A national figure draws on the whole of its year's map, and is never an estimate.
  claim result.national.size == years.size and every at, reports in years {
    result.national[at].draws_on(reports, history.map_of(reports.year))
      and not result.national[at].is_estimate
  }

  // A year that nobody has reported has no national number.
  claim every at, reports in years {
    if reports.counts.size == 0 { result.national[at].count is none }
  }

  // Each group lists its districts in each year, and draws on just those, with no estimate.
  claim are_group_series(
    result.groups,
    history,
    years,
    Groups.of(history, years[0].year, years[years.size - 1].year),
  )

  districts = atlas.map_of(map_year).map(district => {
    OfDistrict { code: district.code, name: district.name, region: district.region }
  })

  regions = Regions.of(districts.map(district => district.region))
  groups = Groups.of(atlas.history, years[0].year, years[years.size - 1].year)
  codes = SharedCodes.of(atlas.codes())
  var reply = Series {
    map: map_year,
    national: [],
    districts: empty_lines(districts),
    regions: empty_lines(regions.codes.map(region => OfRegion { region })),
    groups: empty_lines(List.filled(groups.size, OfGroup {})),
  }

  // The proof remembers each year's points, which the code moves into the reply.
  spec empty = reply
  spec var by_year = List<YearPoints>()
  for done, reports in years {
    invariant by_year.size == done and reply.is_filled_from(empty, by_year)
    invariant every at, points in by_year {
      points.are_right(history, years[at], map_year, regions, groups)
    }

    points = YearPoints.of(atlas.history, reports, map_year, regions, groups, codes)
    spec by_year = by_year + [points]
    reply.national.push(take points.national)
    add_points(edit reply.districts, take points.districts)
    add_points(edit reply.regions, take points.regions)
    add_points(edit reply.groups, take points.groups)
  }

  prove every at in 0..years.size {
    reply.districts.map(district => count_at(district.series, at))
      == by_year[at].districts.map(point => point.count)
  }

  prove every number, total in reply.regions {
    every at in 0..years.size { is_total_of(total, reply.districts, at) }
  } by {
    prove count_at(total.series, at) == by_year[at].regions[number].count
    positions_give_the_total(total, reply.districts, at, regions, number)
  }

  // Each year has a district, so a year with no reports lacks one.
  prove every reports in years {
    history.map_of(reports.year).has(history.map_of(reports.year)[0])
  }

  reply
}

fn empty_lines<Subject: Copy, P>(subjects: [Subject]) -> List<Line<Subject, P>> {
  subjects.map(subject => Line<Subject, P> { subject: format.Flat(subject) })
}

// The points are moved and not copied, since their lists of missing reports may fill most of the
// memory.
fn add_points<Subject, P>(edit lines: List<Line<Subject, P>>, take points: List<P>) {
  proved require points.size == lines.size
  claim lines.size == (old lines).size and every at, line in lines {
    identical(line.subject, (old lines)[at].subject)
      and identical(line.series, (old lines)[at].series + [(old points)[at]])
  }

  for at, point in take points { lines[at].series.push(point) }
}

// Whether it has the same subjects as `empty`, each with its own point from each year.
spec fn Series.is_filled_from(self, empty: Series, by_year: [YearPoints]) -> Bool {
  @map == empty.map
    and @national == by_year.map(points => points.national)
    and @districts.size == empty.districts.size
    and every at, line in @districts {
      line.subject == empty.districts[at].subject
        and line.series == by_year.map(points => points.districts[at])
    }
    and @regions.size == empty.regions.size
    and every at, line in @regions {
      line.subject == empty.regions[at].subject
        and line.series == by_year.map(points => points.regions[at])
    }
    and @groups.size == empty.groups.size
    and every at, line in @groups { line.series == by_year.map(points => points.groups[at]) }
}

spec fn are_region_series(
  totals: [RegionSeries],
  history: History,
  years: [Reports],
  map_year: Year,
  regions: Regions,
) -> Bool {
  totals.map(total => total.subject.value.region) == regions.codes
    and every number, total in totals {
      total.series.size == years.size and every at, reports in years {
        is_region_point(total.series[at], history, reports, map_year, regions, number)
      }
    }
}

spec fn count_at(series: [Point], at: Int) -> Int? { (try series.get(at)).count }

spec fn is_total_of(total: RegionSeries, districts: [DistrictSeries], at: Int) -> Bool {
  has_gap = any district in districts {
    district.subject.value.region == total.subject.value.region
      and count_at(district.series, at) is none
  }

  count = count_at(total.series, at) else return has_gap
  members =
    districts.filter(district => district.subject.value.region == total.subject.value.region)
  not has_gap and count == members.sum(district => count_at(district.series, at) else 0)
}

spec fn are_group_series(
  all_series: [GroupSeries],
  history: History,
  years: [Reports],
  groups: Groups,
) -> Bool {
  all_series.size == groups.size and every number, group in all_series {
    group.series.size == years.size and every at, reports in years {
      is_group_point(group.series[at], history, reports, groups, number)
    }
  }
}
