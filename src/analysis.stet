// The route that gives analysts a series.
import error
import format
import json { Json }
import sql { Row }
import server/db { Tx }
import server/http { SignedIn }
import server/verbs { Verbs }
import ./access
import ./atlas { Atlas }
import ./figures { Figure }
import ./groups { Groups }
import ./history { History }
import ./measures
import ./series { Reports }
import ./terms { Code, Count, Name, Year }

pub fn add_routes(edit router: http.Router<Text>) {
  // A century of a large country's districts is millions of figures.
  router.with(http.Options { time_limit: 60s, memory: 2 << 30 }, large => {
    large.read("GET /measures/:measure/series", show_series)
  })
}

const max_years = 100

data Wanted is http.Query { from: Year, to: Year, map: Year? = none }

fn show_series(
  _: SignedIn<Text>,
  request: http.Request,
  measure: Code,
  wanted: Wanted,
) -> http.Response {
  error.check(wanted.from <= wanted.to, "from is after to")
  error.check(wanted.to - wanted.from < max_years, "a series has at most {max_years} years")

  (atlas, years) = db.snapshot(tx => {
    measures.check_exists(edit tx, measure)
    var loaded = List<Reports>()
    for year in wanted.from..=wanted.to { loaded.push(load_reports(edit tx, measure, year)) }
    (Atlas.load(edit tx), loaded)
  })

  map_year = wanted.map else wanted.to
  http.json(200, request.compute(() => json.encode(series_of(atlas, years, map_year))))
}

data CountRow is Row { district: Code, count: Count }

// A statement for each year lets other requests run in between, however long the series is.
fn load_reports(edit tx: Tx, measure: Code, year: Year) -> Reports {
  rows = tx.all<CountRow>(
    "select district, count from {access.reports()} where measure = {measure} and year = {year}"
  )

  Reports { year, counts: Map.of(rows, row => (row.district, row.count)) }
}

data Point { year: Year, count: Int?, is_estimate: Bool, is_complete: Bool, missing: List<Code> }
Point is Json { writes_null = true }

fn Point.of(year: Year, figure: Figure) -> Point {
  claim result.count == figure.count() and result.is_estimate == figure.is_estimate
  claim result.is_complete == (figure.missing.size == 0) and result.missing == figure.missing

  Point {
    year,
    count: figure.count(),
    is_estimate: figure.is_estimate,
    is_complete: figure.missing.is_empty(),
    missing: figure.missing,
  }
}

data DistrictSeries is Json { code: Code, name: Name, region: Code, series: List<Point> = [] }
data GroupPoint is Json { point: format.Flat<Point>, districts: List<Code> }
data GroupSeries is Json { series: List<GroupPoint> = [] }

data Series is Json {
  map: Year,
  national: List<Point>,
  districts: List<DistrictSeries>,
  groups: List<GroupSeries>,
}

fn series_of(atlas: Atlas, years: [Reports], map_year: Year) -> Series {
  Series {
    map: map_year,
    national: years.map(reports => Point.of(reports.year, series.national(atlas.history, reports))),
    districts: district_series(atlas, years, map_year),
    groups: group_series(atlas.history, years),
  }
}

fn district_series(atlas: Atlas, years: [Reports], map_year: Year) -> List<DistrictSeries> {
  var districts = atlas.map_of(map_year).map(district => {
    DistrictSeries { code: district.code, name: district.name, region: district.region }
  })

  for reports in years {
    for at, figure in series.on_map(atlas.history, reports, map_year) {
      districts[at].series.push(Point.of(reports.year, figure))
    }
  }

  districts
}

fn group_series(history: History, years: [Reports]) -> List<GroupSeries> {
  groups = Groups.of(history, years[0].year, years[years.size - 1].year)
  var all_series = List.filled(groups.size, GroupSeries {})
  for reports in years {
    members = groups.members(history.map_of(reports.year))
    for at, figure in series.by_group(history, reports, groups) {
      point = format.Flat(Point.of(reports.year, figure))
      all_series[at].series.push(GroupPoint { point, districts: members[at] })
    }
  }

  all_series
}
