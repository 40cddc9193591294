// The routes by which geographers record splits, mergers and transfers.
import error
import json { Json }
import sql { Row }
import server/db { Tx }
import server/http { Created, SignedIn }
import server/row
import server/verbs { Verbs }
import ./access { Geographer }
import ./atlas { Atlas, FlowRow, RecordedChange }
import ./history { History }
import ./redrawing { Fault, Flow, Redrawing }
import ./refusals { about_district }
import ./terms { Code, Year }

pub fn add_routes(edit router: http.Router<Text>) {
  router.query("GET /changes", list)
  router.change("POST /changes", record)
  router.change("PUT /changes/:id", correct)
  router.change("DELETE /changes/:id", remove)
}

data ChangeList is Json { changes: List<RecordedChange> }

fn list(_: SignedIn<Text>, edit tx: Tx) -> ChangeList {
  ChangeList { changes: atlas.all_changes(edit tx) }
}

data Recorded is Json { id: Int }

fn record(geographer: Geographer, edit tx: Tx, redrawing: Redrawing) -> Created<Recorded> {
  id = row.required(tx.execute_one<Int>("""
    insert into {access.changes_to_edit(geographer)} (year, kind)
    values ({redrawing.year()}, {redrawing.kind()}) returning id
    """))
  replace_flows(edit tx, geographer, id, flows_of(redrawing))
  Created(Recorded { id })
}

// The change keeps its id, and so its place among the changes of a year.
fn correct(geographer: Geographer, edit tx: Tx, id: Int, redrawing: Redrawing) {
  tx.must_change("""
    update {access.changes_to_edit(geographer)}
    set year = {redrawing.year()}, kind = {redrawing.kind()} where id = {id}
    """)
  replace_flows(edit tx, geographer, id, flows_of(redrawing))
}

fn remove(geographer: Geographer, edit tx: Tx, id: Int) {
  replace_flows(edit tx, geographer, id, [])
  tx.must_change("delete from {access.changes_to_edit(geographer)} where id = {id}")
}

fn flows_of(redrawing: Redrawing) -> List<Flow> {
  redrawing.flows() catch fault { fail error.bad_request(explain(fault), code: "{fault}") }
}

table explain(fault: Fault) -> error.Sentence {
  :too_few_parts        => "a split or a merger needs at least two parts"
  :repeated_district    => "a district is listed twice"
  :shares_do_not_add_up => "the shares must add up to exactly 1"
  :nobody_stays         => "a transfer's shares must be less than 1"
}

// Every edit of the history ends here. A change may come before others that were recorded earlier,
// so it's written first, and then the whole history is checked. A refusal rolls it back.
fn replace_flows(edit tx: Tx, geographer: Geographer, change_id: Int, flows: [Flow]) {
  check_registered(edit tx, districts_in(flows))
  rows = access.flows_to_edit(geographer)
  replaced = tx.execute_all<Flow>("delete from {rows} where change_id = {change_id} returning *")
  _ = tx.insert_all(rows, flows.map(flow => FlowRow { change_id, flow }))
  check_reports(edit tx, Atlas.load(edit tx).history, districts_in(replaced + flows))
}

data ReportedYears is Row { district: Code, first: Year, last: Year }

// Refuses a history that would leave a report of these districts off its year's map. A district's
// years on the map have no gap, so its first and last reports stand for the rest.
fn check_reports(edit tx: Tx, history: History, codes: [Code]) {
  reported = tx.all<ReportedYears>("""
    select district, min(year) as first, max(year) as last from {access.reports()}
    where district = any({codes}) group by district order by district
    """)

  for years in reported {
    for year in [years.first, years.last] {
      if history.is_on_map(years.district, year) { continue }
      refusal = error.conflict("a report for {year} would be off the map", code: "stranded_report")
      fail about_district(refusal, years.district)
    }
  }
}

fn districts_in(flows: [Flow]) -> List<Code> {
  Set.of(flows.map(flow => flow.from) + flows.map(flow => flow.to)).keys()
}

fn check_registered(edit tx: Tx, codes: [Code]) {
  known = Set.of(tx.all<Code>("select code from {access.districts()} where code = any({codes})"))
  if codes.first_where(code => not known.has(code)) is some(unknown) {
    fail about_district(
      error.conflict("register the district first", code: "unknown_district"),
      unknown,
    )
  }
}
