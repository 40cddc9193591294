// Who may call each route.
import json
import server/access_test { Customer }
import server/scenarios { anonymous }
import server/test_db
import ../main { with_server }
import ./bodies { redrawing, transfer }
import ./calls { add_account, new_account, register, signed_in, status_if_token_ends, submit }
import ./country { admin, ana, gia, nia, with_country }

with main

// Each route, with the one role that may use it, or "" if all may.
const routes: List<(Str, Str, Str)> = [
  ("GET", "/accounts", "admin"),
  ("POST", "/accounts", "admin"),
  ("POST", "/accounts/99/token", "admin"),
  ("DELETE", "/accounts/99/token", "admin"),
  ("PUT", "/measures/visits", "admin"),
  ("POST", "/districts", "geographer"),
  ("PUT", "/districts/A", "geographer"),
  ("DELETE", "/districts/A", "geographer"),
  ("POST", "/changes", "geographer"),
  ("PUT", "/changes/1", "geographer"),
  ("DELETE", "/changes/1", "geographer"),
  ("POST", "/measures/visits/reports/2017", "reporter"),
  ("DELETE", "/measures/visits/reports/2017/A", "reporter"),
  ("GET", "/districts", ""),
  ("GET", "/maps/2017", ""),
  ("GET", "/changes", ""),
  ("GET", "/measures", ""),
  ("GET", "/measures/visits/reports/2017", ""),
  ("GET", "/measures/visits/series?from=2017&to=2018", ""),
]

test "each route is open to its own role, and to no stranger" {
  with_country("B", () => {
    callers = [("admin", admin()), ("geographer", gia()), ("reporter", nia()), ("analyst", ana())]
    for (method, path, allowed) in routes {
      expect anonymous().call(method, path, "").status() == 401
      for (role, client) in callers {
        status = client.call(method, path, "").status()
        if allowed == "" {
          expect status == 200
        } else {
          expect (status == 403) == (role != allowed) and status < 500
        }
      }
    }
  })
}

test "no route writes for a token that was revoked or replaced while the request was on its way" {
  with_server(() => {
    for (method, path, role) in routes.filter(route => route.0 != "GET") {
      id = new_account("eve", role, if role == "reporter" { "north" } else { none }).int_at("id")
      for ending in ["DELETE", "POST"] {
        expect status_if_token_ends(signed_in("eve", id), id, ending, method, path) == 401
      }
    }
  })
}

// This test finds the routes by itself, so it covers any that are added later. All users share the
// data, so a "customer" is just one of each role, with districts of their own to work on.
fn set_up_team(name: Str) -> Customer {
  geographer = add_account("{name} geographer", "geographer")
  reporter = add_account("{name} reporter", "reporter", name)
  analyst = add_account("{name} analyst", "analyst")
  outsider = add_account("{name} outsider", "reporter", "{name}-elsewhere")
  expect admin().put("/measures/visits", `{"name": "Clinic visits"}`).status() == 204

  (a, b) = ("A-{name}", "B-{name}")
  expect register(geographer, [a, b, "idle-{name}"], region: name).status() == 201
  expect register(geographer, ["spare-{name}"], is_on_first_map: false, region: name).status()
    == 201

  // The test repeats these requests, so no change is left as it was recorded.
  id = geographer.post("/changes", transfer(2022, a, b, "0.1", "0.2")).int_at("id")
  expect geographer.put("/changes/{id}", transfer(2023, a, b, "0.1", "0.2")).status() == 204
  kept =
    geographer.post("/changes?keep_reports=true", transfer(2022, a, b, "0.1", "0.2")).int_at("id")
  expect geographer.put("/changes/{kept}?keep_reports=true", transfer(2024, a, b, "0.1", "0.2"))
      .status()
    == 204
  rows = "{a}>{a} 9, {a}>{b} 1, {b}>{b} 9"
  redrawn = geographer.post("/changes", redrawing(2020, rows)).int_at("id")
  expect geographer.put("/changes/{redrawn}", redrawing(2021, rows)).status() == 204
  expect geographer.delete("/districts/spare-{name}").status() == 204
  description = json.object().put("name", name).put("region", name).finish()
  expect geographer.put("/districts/idle-{name}", description).status() == 204

  expect submit(reporter, 2017, [(a, 10)]).status() == 204
  expect submit(reporter, 2016, [(a, 10)]).status() == 204
  expect reporter.delete("/measures/visits/reports/2016/{a}").status() == 204
  expect analyst.get("/measures/visits/series?from=2017&to=2018").status() == 200

  Customer {
    people: [geographer, reporter, outsider, analyst],
    staff: [admin()],
    staff_only: ["/accounts/*", "PUT /measures/:measure"],
    refused: [(analyst, "POST PUT PATCH DELETE /*")],
    never_changes: [
      ([reporter, outsider, analyst, admin()], "select * from district"),
      (
        [reporter, outsider, analyst, admin()],
        "select * from boundary_change c full join flow on change_id = c.id",
      ),
      ([geographer, outsider, analyst, admin()], "select * from report"),
      ([geographer, reporter, outsider, analyst], "select account::text from account"),
    ],
  }
}

test "by any route, only geographers change the map, and only a region's staff its reports" {
  set_time_limit(5m)
  access_test.run(
    scene => with_server(scene),
    set_up_team,
    [:shared("/*")],
    read_rows: test_db.rows,
  )
}
