// The routes by which geographers record splits, mergers, transfers and redrawings.
import json { Json }
import sql { Row }
import server/db { Db, Tx }
import server/http { Created, SignedIn }
import server/row
import server/verbs { Verbs }
import ./access { Bearer, Geographer }
import ./atlas { Atlas, FlowRow, StoredFlow }
import ./descriptions { Description, Kind }
import ./duplicates { is_duplicate }
import ./edit_refusals
import ./flows { Flow }
import ./history { History, RecordedChange }
import ./redrawings
import ./reshaping { InQuestion }
import ./terms { Code, Year }

pub fn add_routes(edit router: http.Router<Bearer>) {
  router.query("GET /changes", list)
  router.change("POST /changes", record)
  router.change("PUT /changes/:id", correct)
  router.change("DELETE /changes/:id", remove)
}

// A redrawing has `pieces`, and any other change has `flows`.
data ListedChange is Json {
  id: Int,
  year: Year,
  kind: Kind,
  flows: List<StoredFlow>? = none,
  pieces: List<StoredFlow>? = none,
}

fn ListedChange.of(change: RecordedChange) -> ListedChange {
  flows = change.flows.map(flow => StoredFlow.of(flow))
  listed = ListedChange { id: change.id, year: change.year, kind: change.kind }
  if change.kind is :redrawing {
    ListedChange { ..listed, pieces: flows }
  } else {
    ListedChange { ..listed, flows }
  }
}

data ChangeList is Json { changes: List<ListedChange> }

fn list(_: SignedIn<Bearer>, edit tx: Tx) -> ChangeList {
  ChangeList { changes: atlas.all_changes(edit tx).map(change => ListedChange.of(change)) }
}

data Recorded is Json { id: Int }

// A Bool in a query would also take other spellings, such as 1.
pub type TrueOrFalse = Text where it == "true" or it == "false", "must be true or false"

// Whether the geographer says that the reports in question were sent for the right shapes.
pub data Decision is http.Query { keep_reports: TrueOrFalse = "false" }

fn record(
  geographer: Geographer,
  edit tx: Tx,
  change: Description,
  decision: Decision,
) -> Created<Recorded> {
  Created(Recorded { id: edit_history(edit tx, geographer, :record(change), decision) })
}

fn correct(geographer: Geographer, edit tx: Tx, id: Int, change: Description, decision: Decision) {
  _ = edit_history(edit tx, geographer, :correct(id, change), decision)
}

fn remove(geographer: Geographer, edit tx: Tx, id: Int, decision: Decision) {
  _ = edit_history(edit tx, geographer, :remove(id), decision)
}

pub type Edit = record(Description) | correct(Int, Description) | remove(Int)

// Every edit of the history is made here, as a claim in main.stet ensures. A refusal undoes it,
// even if the caller catches that and goes on. Returns the change's id.
pub fn edit_history(edit tx: Tx, geographer: Geographer, wanted: Edit, decision: Decision) -> Int {
  claim if succeeds { write_and_check(_, _, _, decision) returned _ }

  tx.savepoint(same => write_and_check(edit same, geographer, wanted, decision))
}

// A change may come before others that were recorded earlier, so it's written first, and then the
// whole history is checked.
fn write_and_check(edit tx: Tx, geographer: Geographer, wanted: Edit, decision: Decision) -> Int {
  // No edit succeeds until the history has been read again, and the reports checked against it.
  claim if succeeds { check_reports returned _ }
  claim before check_reports(_, history, _) {
    last Atlas.of returned made and identical(history, made.history)
  }

  claim before Atlas.of(districts, recorded) {
    (last atlas.all_districts returned registered and registered == districts)
      and (last atlas.all_changes returned latest and latest == recorded)
      and atlas.all_changes.calls.size == 2
  }

  // Nor does one that leaves its change equal to another, whatever the geographer has decided.
  claim if succeeds {
    last atlas.all_changes returned now
      and every other in now { not is_duplicate(other, now, result) }
  }

  // Unless the geographer keeps them, it then looks for the reports in question, by the changes as
  // they were before the write and as they are after it.
  claim if succeeds and decision.keep_reports != "true" { check_unreported returned _ }
  claim before check_unreported(_, in_question) {
    last reshaping.in_question returned found and identical(in_question, found)
  }

  claim before reshaping.in_question(was, now, edited) {
    check_reports returned _
      and (last write returned written and written.0 == edited)
      and (last atlas.all_changes returned latest and latest == now)
      and atlas.all_changes.calls[0].result == was
  }

  claim before write(_, _, _) {
    atlas.all_changes returned _ and atlas.all_changes.calls.size == 1
  }

  claim never uses Db.write except [write]

  before = atlas.all_changes(edit tx)
  (id, touched) = write(edit tx, geographer, wanted)
  after = atlas.all_changes(edit tx)
  check_reports(edit tx, Atlas.of(atlas.all_districts(edit tx), after).history, touched)
  if duplicates.first_of(after, id) is some(other) { fail edit_refusals.duplicate_change(other) }

  if decision.keep_reports == "false" {
    check_unreported(edit tx, reshaping.in_question(before, after, id))
  }

  id
}

// Returns the change's id, and each district that it names or used to name.
fn write(edit tx: Tx, geographer: Geographer, wanted: Edit) -> (Int, List<Code>) {
  rows = access.changes_to_edit(geographer)
  match wanted {
    :record(change) => {
      id = row.required(
        tx.execute_one<Int>(
          "insert into {rows} (year, kind) values ({change.year()}, {change.kind()}) returning id"
        )
      )
      (id, replace_flows(edit tx, geographer, id, flows_of(change)))
    }

    // The change keeps its id, and so its place among the changes of a year.
    :correct(id, change) => {
      tx.must_change(
        "update {rows} set year = {change.year()}, kind = {change.kind()} where id = {id}"
      )
      (id, replace_flows(edit tx, geographer, id, flows_of(change)))
    }
    :remove(id) => {
      touched = replace_flows(edit tx, geographer, id, [])
      tx.must_change("delete from {rows} where id = {id}")
      (id, touched)
    }
  }
}

fn flows_of(change: Description) -> List<Flow> {
  change.flows() catch e {
    fail match e {
      descriptions.Fault(fault) => edit_refusals.of_description(fault)
      redrawings.Fault(fault) => edit_refusals.of_table(fault)
    }
  }
}

// Returns the districts of both the old flows and the new.
fn replace_flows(edit tx: Tx, geographer: Geographer, change_id: Int, flows: [Flow]) -> List<Code> {
  check_registered(edit tx, districts_in(flows))
  rows = access.flows_to_edit(geographer)
  replaced =
    tx.execute_all<StoredFlow>("delete from {rows} where change_id = {change_id} returning *")
  _ = tx.insert_all(rows, flows.map(flow => FlowRow { change_id, flow: StoredFlow.of(flow) }))
  districts_in(replaced.map(stored => stored.flow()) + flows)
}

data ReportedYears is Row { district: Code, first: Year, last: Year }

fn reported_years(edit tx: Tx, codes: [Code]) -> List<ReportedYears> {
  tx.all<ReportedYears>("""
    select district, min(year) as first, max(year) as last from {access.reports()}
    where district = any({codes}) group by district order by district
    """)
}

// Refuses a history that would leave a report of these districts off its year's map.
fn check_reports(edit tx: Tx, history: History, codes: [Code]) {
  claim if succeeds {
    last reported_years returned reported
      and every years in reported { year_off_map(history, years) is none }
  }

  for years in reported_years(edit tx, codes) {
    year = year_off_map(history, years) else continue
    fail edit_refusals.stranded_report(years.district, year)
  }
}

// A district's years on the map have no gap, so its first and last reports stand for the rest.
fn year_off_map(history: History, years: ReportedYears) -> Year? {
  claim if result is some(year) {
    (year == years.first or year == years.last) and not history.shows(years.district, year)
  }

  claim if result is none {
    every year: Year {
      if years.first <= year <= years.last { history.shows(years.district, year) }
    }
  }

  if not history.is_on_map(years.district, years.first) { return years.first }
  if not history.is_on_map(years.district, years.last) { return years.last }
  none
}

data Reshaped is Json, Row { district: Code, first_year: Year, last_year: Year }

// Refuses an edit that puts reports in question, since only a person can tell which shape of their
// district they were sent for.
fn check_unreported(edit tx: Tx, in_question: InQuestion) {
  claim if succeeds { last reports_in_question returned found and found.is_empty() }
  claim before reports_in_question(_, sought) { identical(sought, in_question) }

  reports = reports_in_question(edit tx, in_question)
  if not reports.is_empty() { fail edit_refusals.reshaped_reports(json.encode(reports)) }
}

fn reports_in_question(edit tx: Tx, in_question: InQuestion) -> List<Reshaped> {
  (codes, years) = (in_question.first_years.keys(), in_question.first_years.values())
  tx.all<Reshaped>("""
    select district, min(year) as first_year, max(year) as last_year
    from {access.reports()}
      join unnest({codes}::text[], {years}::int[]) reached (code, since) on district = code
    where year >= since and ({in_question.ends}::int is null or year < {in_question.ends})
    group by district order by district
    """)
}

fn districts_in(flows: [Flow]) -> List<Code> {
  Set.of(flows.map(flow => flow.from) + flows.map(flow => flow.to)).keys()
}

fn check_registered(edit tx: Tx, codes: [Code]) {
  known = Set.of(tx.all<Code>("select code from {access.districts()} where code = any({codes})"))
  if codes.first_where(code => not known.has(code)) is some(unknown) {
    fail edit_refusals.unknown_district(unknown)
  }
}
