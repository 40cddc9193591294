// The routes by which regional staff submit their districts' yearly totals.
import error
import json { Json }
import sql { Row }
import server/db { Db, Tx }
import server/http { SignedIn }
import server/verbs { Verbs }
import ./access { Bearer, Reporter }
import ./atlas { Atlas }
import ./measures
import ./refusals { about_district }
import ./terms { Code, Count, Year }
import ./turns

pub fn add_routes(edit router: http.Router<Bearer>) {
  router.query("GET /measures/:measure/reports/:year", list)
  router.change("POST /measures/:measure/reports/:year", submit)
  router.change("DELETE /measures/:measure/reports/:year/:district", withdraw)
}

data Report is Json, Row { district: Code, count: Count, submitted_by: Int, submitted_at: Moment }
data YearOfReports is Json { reports: List<Report>, missing: List<Code> }

fn list(_: SignedIn<Bearer>, edit tx: Tx, measure: Code, year: Year) -> YearOfReports {
  measures.check_exists(edit tx, measure)
  reports = tx.all<Report>(
    "select * from {access.reports()} where measure = {measure} and year = {year} order by district"
  )

  reported = Set.of(reports.map(report => report.district))
  missing = Atlas.load(edit tx).history.map_of(year).filter(code => not reported.has(code))
  YearOfReports { reports, missing }
}

pub data Total is Json { district: Code, count: Count }
pub data Submission is Json { reports: List<Total> }
data ReportRow is Row { measure: Code, year: Year, report: Report }

// Each total replaces its district's last one. The year's other reports stay as they are. Every
// report is added here, as a claim in main.stet ensures.
pub fn submit(reporter: Reporter, edit tx: Tx, measure: Code, year: Year, submission: Submission) {
  // A report is only saved for a district that's on its year's map, as this transaction reads it.
  claim before insert(_, _, rows) {
    last Atlas.load returned loaded
      and every row in rows { loaded.history.shows(row.report.district, row.year) }
  }

  claim never uses Db.write except [insert, delete]

  measures.check_exists(edit tx, measure)
  codes = submission.reports.map(total => total.district)
  check_districts(reporter, Atlas.load(edit tx), year, codes)

  turns.wait_for(edit tx, :edit_reports(reporter.region, measure, year))
  submitted_at = Clock.now()
  rows = submission.reports.map(total => ReportRow {
    measure,
    year,
    report: Report {
      district: total.district,
      count: total.count,
      submitted_by: reporter.id,
      submitted_at,
    },
  })

  delete(edit tx, reporter, measure, year, codes)
  insert(edit tx, reporter, rows)
}

// Postgres would otherwise reuse the plan that it made for a short list, which searches the whole
// list for each of the year's reports. The setting is put back, since it slows the foreign keys.
fn delete(edit tx: Tx, reporter: Reporter, measure: Code, year: Year, codes: [Code]) {
  tx.execute("set local plan_cache_mode = force_custom_plan")
  tx.execute("""
    delete from {access.reports_to_edit(reporter)}
    where measure = {measure} and year = {year} and district = any({codes})
    """)
  tx.execute("set local plan_cache_mode to default")
}

fn insert(edit tx: Tx, reporter: Reporter, rows: [ReportRow]) {
  _ = tx.insert_all(access.reports_to_edit(reporter), rows)
}

fn check_districts(reporter: Reporter, atlas: Atlas, year: Year, codes: [Code]) {
  claim if succeeds {
    every code in codes { atlas.history.shows(code, year) }
  }

  regions = Map.of(atlas.map_of(year), district => (district.code, district.region))
  var seen = Set<Code>()
  for code in codes {
    if seen.has(code) {
      fail about_district(
        error.bad_request("a district is listed twice", code: "repeated_district"),
        code,
      )
    }

    seen.add(code)
    region = regions.get(code) else fail about_district(
      error.conflict("a district isn't on the map of {year}", code: "not_on_map"),
      code,
    )
    if region != reporter.region {
      fail about_district(
        error.forbidden("a district isn't in your region", code: "other_region"),
        code,
      )
    }
  }
}

// The report is missing again afterward. Another region's gets 404.
pub fn withdraw(reporter: Reporter, edit tx: Tx, measure: Code, year: Year, district: Code) {
  turns.wait_for(edit tx, :edit_reports(reporter.region, measure, year))
  tx.must_change("""
    delete from {access.reports_to_edit(reporter)}
    where measure = {measure} and year = {year} and district = {district}
    """)
}
