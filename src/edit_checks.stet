// What an edit of the history has to pass once it's written, in the order that it's asked.
import json { Json }
import sql { Row }
import server/db { Tx }
import ./access
import ./atlas { Atlas }
import ./duplicates { is_duplicate }
import ./edit_refusals
import ./history { History, RecordedChange }
import ./reshaping { InQuestion }
import ./terms { Code, Year }

// ## Reports that are left off the map

// Refuses changes that contradict each other, or that leave a report of these districts off its
// year's map.
pub fn check_none_stranded(edit tx: Tx, changes: [RecordedChange], codes: [Code]) {
  claim before Atlas.of(districts, recorded) {
    recorded == changes and last atlas.all_districts returned registered and registered == districts
  }

  claim if succeeds {
    (last Atlas.of returned made)
      and (last reported_years(_, codes) returned reported)
      and every years in reported { year_off_map(made.history, years) is none }
  }

  edited = Atlas.of(atlas.all_districts(edit tx), changes)
  for years in reported_years(edit tx, codes) {
    year = year_off_map(edited.history, years) else continue
    fail edit_refusals.stranded_report(years.district, year)
  }
}

data ReportedYears is Row { district: Code, first: Year, last: Year }

fn reported_years(edit tx: Tx, codes: [Code]) -> List<ReportedYears> {
  tx.all<ReportedYears>("""
    select district, min(year) as first, max(year) as last from {access.reports()}
    where district = any({codes}) group by district order by district
    """)
}

// A district's years on the map have no gap, so its first and last reports stand for the rest.
fn year_off_map(history: History, years: ReportedYears) -> Year? {
  claim if result is some(year) {
    (year == years.first or year == years.last) and not history.shows(years.district, year)
  }

  claim if result is none {
    every year: Year {
      if years.first <= year <= years.last { history.shows(years.district, year) }
    }
  }

  if not history.is_on_map(years.district, years.first) { return years.first }
  if not history.is_on_map(years.district, years.last) { return years.last }
  none
}

// ## Changes that are entered twice

// Refuses an edit that leaves the change `id` equal to another.
pub fn check_no_duplicate(changes: [RecordedChange], id: Int) {
  claim succeeds == every other in changes { not is_duplicate(other, changes, id) }

  if duplicates.first_of(changes, id) is some(other) { fail edit_refusals.duplicate_change(other) }
}

// ## Reports in question

// Refuses an edit of the change `id` that puts reports in question, since only a person can tell
// which shape of their district they were sent for.
pub fn check_none_in_question(
  edit tx: Tx,
  before: [RecordedChange],
  after: [RecordedChange],
  id: Int,
) {
  claim if succeeds { last reports_in_question returned found and found.is_empty() }
  claim before reports_in_question(_, sought) {
    last reshaping.in_question(before, after, id) returned found and identical(sought, found)
  }

  reports = reports_in_question(edit tx, reshaping.in_question(before, after, id))
  if not reports.is_empty() { fail edit_refusals.reshaped_reports(json.encode(reports)) }
}

data Reshaped is Json, Row { district: Code, first_year: Year, last_year: Year }

fn reports_in_question(edit tx: Tx, in_question: InQuestion) -> List<Reshaped> {
  (codes, years) = (in_question.first_years.keys(), in_question.first_years.values())
  tx.all<Reshaped>("""
    select district, min(year) as first_year, max(year) as last_year
    from {access.reports()}
      join unnest({codes}::text[], {years}::int[]) reached (code, since) on district = code
    where year >= since and ({in_question.ends}::int is null or year < {in_question.ends})
    group by district order by district
    """)
}
