// Writes that depend on each other take turns, across all copies of the server, so what a handler
// has checked is still true when it commits. Serializable transactions would give that too, but
// there a large edit loses to every upload that commits while it runs, and may never get through.
import server/db { Tx }
import ./terms { Code, Year }

pub type Turn =
  | admin
  | edit_map  // The districts and their history. Nobody else has this or `hold_map` meanwhile.
  | hold_map  // Any number may have it at once. Take it before `edit_reports`.
  | edit_reports(region: Code, measure: Code, year: Year)

// Keeps the turn until the transaction ends. Postgres grants turns in the order that they're asked
// for, so a stream of uploads can't keep an edit out.
pub fn wait_for(edit tx: Tx, turn: Turn) {
  name = turn.lock_name()
  _ = if turn is :hold_map {
    tx.one<Int>(
      "select 1 from pg_advisory_xact_lock_shared(hashtextextended(current_schema() || {name}, 0))"
    )
  } else {
    tx.one<Int>(
      "select 1 from pg_advisory_xact_lock(hashtextextended(current_schema() || {name}, 0))"
    )
  }
}

// Builds that run side by side have to agree on these.
fn Turn.lock_name(self) -> Text {
  match self {
    :admin => "/admin"
    :edit_map | :hold_map => "/map"
    :edit_reports(region, measure, year) => "/reports/{region}/{measure}/{year}"
  }
}
