// What's counted, such as clinic visits. An admin adds each, so that a reporter's typo can't.
import error
import json { Json }
import sql { Row }
import server/db { Tx }
import server/http { SignedIn }
import server/verbs { Verbs }
import ./access { Admin, Bearer }
import ./terms { Code, Name }

pub fn add_routes(edit router: http.Router<Bearer>) {
  router.read("GET /measures", list)
  router.change("PUT /measures/:measure", add_or_rename)
}

data Measure is Json, Row { code: Code, name: Name }
data MeasureList is Json { measures: List<Measure> }

fn list(_: SignedIn<Bearer>) -> MeasureList {
  MeasureList { measures: db.all<Measure>("select * from {access.measures()} order by code") }
}

data Naming is Json { name: Name }

fn add_or_rename(admin: Admin, edit tx: Tx, measure: Code, naming: Naming) {
  tx.execute("""
    insert into {access.measures_to_edit(admin)} (code, name) values ({measure}, {naming.name})
    on conflict (code) do update set name = excluded.name
    """)
}

pub fn check_exists(edit tx: Tx, measure: Code) {
  if tx.one<Code>("select code from {access.measures()} where code = {measure}") is none {
    fail error.not_found("there's no such measure")
  }
}
