// The route that gives analysts a series. series_reply.stet builds its reply.
import error
import json
import sql { Row }
import url
import server/db { Tx }
import server/http { SignedIn }
import server/verbs { Verbs }
import ./access { Bearer }
import ./atlas { Atlas }
import ./measures
import ./refusals
import ./series { Reports }
import ./series_reply { series_of }
import ./terms { Code, Count, Year }

pub fn add_routes(edit router: http.Router<Bearer>) {
  // A century of a large country's districts is millions of figures.
  router.with(http.Options { time_limit: 60s, memory: 2 << 30 }, large => {
    large.read("GET /measures/:measure/series", show_series)
  })
}

const max_years = 100

data Wanted { from: Year, to: Year, map: Year? = none }
Wanted is http.Query { null_is_none = false }

// The library skips an unknown name, so a misspelled `map` would give the last year's.
fn check_names(request: http.Request) {
  for param in url.parse_query(request.target().cut('?').1 else "") {
    if param.name is not "from" | "to" | "map" {
      fail refusals.about_field(
        error.bad_request("a series only takes from, to and map", code: "unknown_parameter"),
        param.name,
      )
    }
  }
}

fn show_series(
  _: SignedIn<Bearer>,
  request: http.Request,
  measure: Code,
  query: http.Later<Wanted>,
) -> http.Response {
  check_names(request)
  wanted = query.read()
  error.check(wanted.from <= wanted.to, "from is after to")
  error.check(wanted.to - wanted.from < max_years, "a series has at most {max_years} years")

  (atlas, years) = db.snapshot(tx => {
    measures.check_exists(edit tx, measure)
    whole = Atlas.load(edit tx)
    var loaded = List<Reports>()
    for year in wanted.from..=wanted.to { loaded.push(load_reports(edit tx, measure, year)) }
    (whole, loaded)
  })

  map_year = wanted.map else wanted.to
  http.json(200, request.compute(() => {
    if years.any(reports => atlas.history.map_of(reports.year).is_empty()) {
      fail error.conflict("no district is on the map yet", code: "empty_map")
    }

    json.encode(series_of(atlas, years, map_year))
  }))
}

data CountRow is Row { district: Code, count: Count }

// A statement for each year lets other requests run in between, however long the series is.
fn load_reports(edit tx: Tx, measure: Code, year: Year) -> Reports {
  rows = tx.all<CountRow>(
    "select district, count from {access.reports()} where measure = {measure} and year = {year}"
  )

  Reports { year, counts: Map.of(rows, row => (row.district, row.count)) }
}
