// Records, corrects and removes changes. edit_checks.stet says whether such an edit may stand.
import server/db { Db, Tx }
import server/row
import ./access { Geographer }
import ./atlas { FlowRow, StoredFlow }
import ./descriptions { Description }
import ./edit_checks { check_no_duplicate, check_none_in_question, check_none_stranded }
import ./edit_refusals
import ./flows { Flow }
import ./redrawings
import ./terms { Code }

pub type Edit = record(Description) | correct(Int, Description) | remove(Int)

// Whether the geographer says that any reports in question were sent for the right shapes.
pub type Decision = keep_reports | refuse_if_in_question

// Every edit of the history is made here, as a claim in main.stet ensures. A refusal undoes it,
// even if the caller catches that and goes on. Returns the change's id.
pub fn edit_history(edit tx: Tx, geographer: Geographer, wanted: Edit, decision: Decision) -> Int {
  claim if succeeds { write_and_check(_, _, _, decision) returned _ }

  tx.savepoint(same => write_and_check(edit same, geographer, wanted, decision))
}

// A change may come before others that were recorded earlier, so it's written first, and then the
// whole history is checked.
fn write_and_check(edit tx: Tx, geographer: Geographer, wanted: Edit, decision: Decision) -> Int {
  // The history is read twice, and all that's written comes in between.
  claim never uses Db.write except [write]
  claim before write(_, _, _) {
    atlas.all_changes returned _ and atlas.all_changes.calls.size == 1
  }

  // No edit succeeds until each check has passed on those. The geographer can only lift the last.
  claim if succeeds {
    atlas.all_changes.calls.size == 2
      and (last atlas.all_changes returned now)
      and (last write returned made)
      and made.id == result
      and check_none_stranded(_, now, made.districts) returned _
      and check_no_duplicate(now, made.id) returned _
      and (decision is :keep_reports
        or check_none_in_question(_, atlas.all_changes.calls[0].result, now, made.id) returned _)
  }

  claim before check_none_in_question(_, _, _, _) {
    check_none_stranded returned _ and check_no_duplicate returned _
  }

  before = atlas.all_changes(edit tx)
  written = write(edit tx, geographer, wanted)
  after = atlas.all_changes(edit tx)
  check_none_stranded(edit tx, after, written.districts)
  check_no_duplicate(after, written.id)
  if decision is :refuse_if_in_question {
    check_none_in_question(edit tx, before, after, written.id)
  }

  written.id
}

// The change's id, and each district that it names or used to name.
data Written { id: Int, districts: List<Code> }

fn write(edit tx: Tx, geographer: Geographer, wanted: Edit) -> Written {
  rows = access.changes_to_edit(geographer)
  match wanted {
    :record(change) => {
      id = row.required(
        tx.execute_one<Int>(
          "insert into {rows} (year, kind) values ({change.year()}, {change.kind()}) returning id"
        )
      )
      Written { id, districts: replace_flows(edit tx, geographer, id, flows_of(change)) }
    }

    // The change keeps its id, and so its place among the changes of a year.
    :correct(id, change) => {
      tx.must_change(
        "update {rows} set year = {change.year()}, kind = {change.kind()} where id = {id}"
      )
      Written { id, districts: replace_flows(edit tx, geographer, id, flows_of(change)) }
    }
    :remove(id) => {
      districts = replace_flows(edit tx, geographer, id, [])
      tx.must_change("delete from {rows} where id = {id}")
      Written { id, districts }
    }
  }
}

fn flows_of(change: Description) -> List<Flow> {
  change.flows() catch e {
    fail match e {
      descriptions.Fault(fault) => edit_refusals.of_description(fault)
      redrawings.Fault(fault) => edit_refusals.of_table(fault)
    }
  }
}

// Returns the districts of both the old flows and the new.
fn replace_flows(edit tx: Tx, geographer: Geographer, change_id: Int, flows: [Flow]) -> List<Code> {
  check_registered(edit tx, districts_in(flows))
  rows = access.flows_to_edit(geographer)
  replaced =
    tx.execute_all<StoredFlow>("delete from {rows} where change_id = {change_id} returning *")
  _ = tx.insert_all(rows, flows.map(flow => FlowRow { change_id, flow: StoredFlow.of(flow) }))
  districts_in(replaced.map(stored => stored.flow()) + flows)
}

fn districts_in(flows: [Flow]) -> List<Code> {
  Set.of(flows.map(flow => flow.from) + flows.map(flow => flow.to)).keys()
}

fn check_registered(edit tx: Tx, codes: [Code]) {
  known = Set.of(tx.all<Code>("select code from {access.districts()} where code = any({codes})"))
  if codes.first_where(code => not known.has(code)) is some(unknown) {
    fail edit_refusals.unknown_district(unknown)
  }
}
