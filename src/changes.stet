// The routes by which geographers record splits, mergers, transfers and redrawings.
import json { Json }
import server/db { Tx }
import server/http { Created, SignedIn }
import server/verbs { Verbs }
import ./access { Bearer, Geographer }
import ./atlas { StoredFlow }
import ./descriptions { Description, Kind }
import ./edits { Decision, edit_history }
import ./history { RecordedChange }
import ./terms { Year }

pub fn add_routes(edit router: http.Router<Bearer>) {
  router.query("GET /changes", list)
  router.change("POST /changes", record)
  router.change("PUT /changes/:id", correct)
  router.change("DELETE /changes/:id", remove)
}

// A redrawing has `pieces`, and any other change has `flows`.
data ListedChange is Json {
  id: Int,
  year: Year,
  kind: Kind,
  flows: List<StoredFlow>? = none,
  pieces: List<StoredFlow>? = none,
}

fn ListedChange.of(change: RecordedChange) -> ListedChange {
  flows = change.flows.map(flow => StoredFlow.of(flow))
  listed = ListedChange { id: change.id, year: change.year, kind: change.kind }
  if change.kind is :redrawing {
    ListedChange { ..listed, pieces: flows }
  } else {
    ListedChange { ..listed, flows }
  }
}

data ChangeList is Json { changes: List<ListedChange> }

fn list(_: SignedIn<Bearer>, edit tx: Tx) -> ChangeList {
  ChangeList { changes: atlas.all_changes(edit tx).map(change => ListedChange.of(change)) }
}

data Recorded is Json { id: Int }

// A Bool in a query would also take other spellings, such as 1.
type TrueOrFalse = Text where it == "true" or it == "false", "must be true or false"

data EditQuery is http.Query { keep_reports: TrueOrFalse = "false" }

fn EditQuery.decision(self) -> Decision {
  // Nothing but the exact word keeps reports.
  claim if result is :keep_reports { @keep_reports == "true" }

  if @keep_reports == "true" { :keep_reports } else { :refuse_if_in_question }
}

fn record(
  geographer: Geographer,
  edit tx: Tx,
  change: Description,
  query: EditQuery,
) -> Created<Recorded> {
  Created(Recorded { id: edit_history(edit tx, geographer, :record(change), query.decision()) })
}

fn correct(geographer: Geographer, edit tx: Tx, id: Int, change: Description, query: EditQuery) {
  _ = edit_history(edit tx, geographer, :correct(id, change), query.decision())
}

fn remove(geographer: Geographer, edit tx: Tx, id: Int, query: EditQuery) {
  _ = edit_history(edit tx, geographer, :remove(id), query.decision())
}
