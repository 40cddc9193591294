// The requests that scenes of several subjects send, and a way to write without one.
import json
import sql
import tasks
import server/db { Db }
import server/scenarios { Call, Reply, TestClient, wait }
import server/test_db
import ./bodies { json_list }
import ./country { admin, gia, with_token }

pub fn new_account(name: Str, role: Str, region: Str? = none) -> Reply {
  var body = json.object().put("name", name).put("role", role)
  if region is some(code) { body = body.put("region", code) }
  admin().post("/accounts", body.finish())
}

pub fn signed_in(name: Str, id: Int) -> TestClient {
  with_token(name, admin().post("/accounts/{id}/token", "").text_at("token"))
}

pub fn add_account(name: Str, role: Str, region: Str? = none) -> TestClient {
  signed_in(name, new_account(name, role, region).int_at("id"))
}

// Sends a request whose body takes a second, and returns its status. Meanwhile the admin revokes
// the account's token by DELETE, or replaces it by POST.
pub fn status_if_token_ends(
  client: TestClient,
  id: Int,
  ending: Str,
  method: Str,
  path: Str,
) -> Int {
  statuses = tasks.map_index(2, i => {
    if i == 0 {
      return client.with_slow_body(1s).call(method, path, `{        }`).status()
    }

    wait(200ms)
    admin().call(ending, "/accounts/{id}/token", "").status()
  })

  expect statuses[1] == if ending == "POST" { 201 } else { 204 }
  statuses[0]
}

pub fn register(
  client: TestClient,
  codes: [Str],
  is_on_first_map: Bool = true,
  region: Str = "north",
) -> Reply {
  entries = codes.map(code => {
    json.object()
      .put("code", code)
      .put("name", "District {code}")
      .put("region", region)
      .put("is_on_first_map", is_on_first_map)
      .finish()
  })

  client.post("/districts", json.object().raw("districts", json_list(entries)).finish())
}

pub fn move_district(code: Str, region: Str) {
  body = json.object().put("name", "Moved").put("region", region).finish()
  expect gia().put("/districts/{code}", body).status() == 204
}

pub fn submission(
  client: TestClient,
  year: Int,
  totals: [(Str, Int)],
  measure: Str = "visits",
) -> Call {
  entries =
    totals.map(((code, count)) => json.object().put("district", code).put("count", count).finish())
  body = json.object().raw("reports", json_list(entries)).finish()
  client.new_request("POST", "/measures/{measure}/reports/{year}", body)
}

pub fn submit(
  client: TestClient,
  year: Int,
  totals: [(Str, Int)],
  measure: Str = "visits",
) -> Reply {
  submission(client, year, totals, measure).send()
}

pub fn reports_of(year: Int) -> Reply { admin().get("/measures/visits/reports/{year}") }

// The series of visits for 2019 and 2020.
pub fn series_on(map_year: Int) -> Reply {
  admin().get("/measures/visits/series?from=2019&to=2020&map={map_year}")
}

// Commits the statement, as a route that forgot its checks would. Returns "saved", or why not.
pub fn unchecked_write(statement: Sql) -> Text {
  with db.Pool = db.new_pool(), Db = test_db.of_scene() {
    db.transaction(tx => tx.execute(db.unchecked(statement))) catch e { return "{e}" }
  }

  "saved"
}
