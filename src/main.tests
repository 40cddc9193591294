// These tests run the real server beside an empty database, on a simulated network and clock.
import json
import keys { FakeKeys }
import sim
import sql
import tasks
import server/access_test { Customer }
import server/db { Schema }
import server/scenarios { Call, Reply, anonymous }
import server/test_db
import ./office { Action }
import ./world
import ./scenes/bodies { merger, pieces, redrawing, split, transfer }
import ./scenes/calls {
  add_account, move_district, new_account, register, reports_of, series_on, signed_in,
  status_if_token_ends, submission, submit, unchecked_write,
}
import ./scenes/country { admin, ana, gia, nia, sam, with_country }
import ./scenes/replies {
  duplicated, figure_at, figures_in, groups_in, in_question, map_of, national_figure, refusal,
  regions_in,
}
import ./scenes/three_changes {
  after_three_changes, before_three_changes, merger_into_d, split_of_a,
}
import ./scenes/trial { Trial, check_series, with_office }

with scenarios

pub const admin_token: Str = "the admin's token for tests"

// The test database accepts any client, so its password is empty.
with Keys, KeyChecks =
  FakeKeys.with_keys([("DATABASE_URL", "".bytes), ("ADMIN_TOKEN", admin_token.bytes)])

pub fn with_server(rows: [Sql] = [], scene: fn()) {
  test_db.run(main, database.Migrations.steps, inserts: rows, scene)
}

// ## Accounts

test "a reporter has a region, and nobody else does" {
  with_server(() => {
    expect new_account("nia", "reporter").status() == 400
    expect new_account("ana", "analyst", "north").status() == 400
    expect new_account("nia", "reporter", "north").status() == 201
    expect admin().get("/accounts").json_at("accounts.1")
      == `{"id":2,"name":"nia","role":"reporter","region":"north"}`
  })
}

test "a revoked token stops working" {
  with_server(() => {
    analyst = add_account("ana", "analyst")
    expect analyst.get("/districts").status() == 200
    expect admin().delete("/accounts/2/token").status() == 204
    expect analyst.get("/districts").status() == 401
  })
}

test "only an admin hands out tokens, and a new token ends the last one" {
  with_server(() => {
    geographer = add_account("gia", "geographer")
    expect register(geographer, ["A"]).status() == 201
      and register(anonymous(), ["B"]).status() == 401
    expect geographer.post("/accounts/2/token", "").status() == 403
    expect admin().post("/accounts/2/token", "").status() == 201
    expect register(geographer, ["B"]).status() == 401
  })
}

test "for every account, its last token stops working just when the admin is told that it has" {
  with_server(() => {
    holders = [admin()] + Role.all.map(role => {
      add_account(role.name, role.name, if role is :reporter { "north" } else { none })
    })

    accounts = admin().get("/accounts")
    expect accounts.int_at("accounts.size") == holders.size
    ending = each("DELETE", "POST")
    for at, holder in holders {
      id = accounts.int_at("accounts.{at}.id")
      is_ended = admin().call(ending, "/accounts/{id}/token", "").status() < 300
      expect holder.get("/measures").status() == if is_ended { 401 } else { 200 }
    }
  })
}

test "ADMIN_TOKEN can't be revoked or replaced by a route, and the admin is told so" {
  with_server(() => {
    expect admin().call(each("DELETE", "POST"), "/accounts/1/token", "").status() == 409
    expect admin().get("/accounts").status() == 200
  })
}

test "an admin whose token is revoked can't get a new one by a request that they began earlier" {
  with_server(() => {
    eve = add_account("eve", "admin")
    expect status_if_token_ends(eve, 2, "DELETE", "POST", "/accounts/2/token") == 401
    expect test_db.rows("select id from account where token_hash is not null").is_empty()
  })
}

// ## Districts

test "a geographer registers districts, all or none" {
  with_country("", () => {
    expect register(gia(), ["A", "B"]).int_at("added") == 2
    expect register(gia(), ["C", "A"]).status() == 409
    expect register(gia(), ["C", "C"]).status() == 409
    expect register(gia(), ["C", "no spaces"]).status() == 400
    expect gia().put("/districts/A", `{"name": "a\u0000b", "region": "north"}`).status() == 400
    expect register(ana(), ["C"]).status() == 403
    expect register(admin(), ["C"]).status() == 403
    expect test_db.rows("select code from district").size == 2
  })
}

// ## Changes

test "recorded changes give each year its map" {
  after_three_changes(() => {
    expect map_of(2017) == "A B C E"
      and map_of(2018) == "A1 A2 B C E"
      and map_of(2022) == "A1 C D E"
    expect gia().get("/districts").int_at("districts.size") == 7
    expect gia().get("/changes").json_at("changes.2.flows.1")
      == `{"from":"D","to":"C","share_of_from":0.100000,"share_of_to":0.200000}`
  })
}

test "a change that makes no sense is refused, and leaves nothing behind" {
  before_three_changes(() => {
    expect gia().post("/changes", split(2018, "A", "A1 0.6, A2 0.3")).text_at("code")
      == "shares_do_not_add_up"
    for share in ["0", "-0.1", "1", "1.5", "0.1000001"] {
      expect gia().post("/changes", transfer(2022, "D", "C", share, "0.2")).status() == 400
    }

    expect refusal(gia().post("/changes", split(2018, "A", "A1 0.6, Z 0.4")))
      == "409 unknown_district Z"
    expect refusal(gia().post("/changes", split(2018, "A", "A1 0.6, B 0.4")))
      == "409 already_used B"
    expect refusal(gia().post("/changes", merger_into_d)) == "409 not_on_map A2"
    expect gia().get("/changes").int_at("changes.size") == 0
  })
}

test "of two changes at once that contradict each other, one is recorded" {
  before_three_changes(() => {
    rivals = [split_of_a, merger(2020, "A 0.25, B 0.75", "D")]
    statuses = race(rivals.map(change => gia().new_request("POST", "/changes", change)))
    expect statuses.sorted() == [201, 409]
    expect gia().get("/changes").int_at("changes.size") == 1
  })
}

test "a transfer that's sent again with its key is recorded once, even if a reply was lost" {
  before_three_changes(() => {
    retrying = gia().with_header("idempotency-key", "k")
    change = transfer(2022, "B", "C", "0.1", "0.2")
    _ = simulate(only: [:lost_reply], () => retrying.post("/changes", change))
    expect retrying.post("/changes", change).status() == 201
    expect gia().get("/changes").int_at("changes.size") == 1
  })
}

// ## Reports

test "a report can be submitted, replaced and withdrawn" {
  after_three_changes(() => {
    expect submit(nia(), 2017, [("A", 10), ("B", 0)]).status() == 204
    expect submit(nia(), 2017, [("A", 12)]).status() == 204
    expect reports_of(2017).int_at("reports.0.count") == 12
    expect reports_of(2017).int_at("reports.0.submitted_by") == 3
    expect reports_of(2017).json_at("missing") == `["C","E"]`

    expect nia().delete("/measures/visits/reports/2017/A").status() == 204
    expect nia().delete("/measures/visits/reports/2017/A").status() == 404
    expect reports_of(2017).json_at("missing") == `["A","C","E"]`
  })
}

test "a submission with one bad total saves none" {
  after_three_changes(() => {
    expect refusal(submit(nia(), 2018, [("B", 1), ("A", 1)])) == "409 not_on_map A"
    expect refusal(submit(nia(), 2017, [("B", 1), ("A1", 1)])) == "409 not_on_map A1"
    expect refusal(submit(nia(), 2017, [("B", 1), ("B", 2)])) == "400 repeated_district B"
    expect submit(nia(), 2017, [("B", 1), ("A", -1)]).status() == 400
    expect submit(nia(), 2017, [("B", 1), ("A", 1_000_000_000_001)]).status() == 400
    expect submit(nia(), 2017, [("B", 1)], measure: "vists").status() == 404
    for count in ["null", "1.5"] {
      body = `{"reports": [{"district": "A", "count": ` + count + "}]}"
      expect nia().post("/measures/visits/reports/2017", body).status() == 400
    }

    expect test_db.rows("select count from report").is_empty()
  })
}

test "only a region's own staff change its reports" {
  after_three_changes(() => {
    expect submit(nia(), 2017, [("A", 10)]).status() == 204
    expect refusal(submit(sam(), 2017, [("C", 1), ("A", 1)])) == "403 other_region A"
    expect sam().delete("/measures/visits/reports/2017/A").status() == 404
    expect submit(gia(), 2017, [("A", 1)]).status() == 403
    expect reports_of(2017).int_at("reports.size") == 1
    expect reports_of(2017).int_at("reports.0.count") == 10
  })
}

test "submissions at once are each saved whole" {
  after_three_changes(() => {
    statuses = race([
      submission(nia(), 2017, [("A", 0), ("B", 0)]),
      submission(nia(), 2017, [("A", 1), ("B", 1)]),
      submission(sam(), 2017, [("C", 7)]),
    ])

    saved = reports_of(2017)
    expect statuses == [204, 204, 204] and saved.json_at("missing") == `["E"]`
    expect saved.int_at("reports.0.count") == saved.int_at("reports.1.count")
  })
}

test "a change that would strand a report waits until that's withdrawn" {
  before_three_changes(() => {
    for year in [2017, 2018] { expect submit(nia(), year, [("A", 10)]).status() == 204 }
    expect refusal(gia().post("/changes", split_of_a)) == "409 stranded_report A"
    expect nia().delete("/measures/visits/reports/2018/A").status() == 204
    expect gia().post("/changes", split_of_a).status() == 201
  })
}

test "of a split and a report for the district that it ends, sent at once, one is saved" {
  before_three_changes(() => {
    statuses =
      race([gia().new_request("POST", "/changes", split_of_a), submission(nia(), 2018, [("A", 1)])])

    expect statuses == [201, 409] or statuses == [409, 204]
  })
}

// ## Corrections

test "a change can be corrected or removed, unless a later change or a report relies on it" {
  after_three_changes(() => {
    expect submit(nia(), 2019, [("A1", 5)]).status() == 204

    expect gia().put("/changes/1", split(2016, "A", "A1 0.6, A2 0.4")).status() == 204
    expect map_of(2016) == "A1 A2 B C E"
    expect refusal(gia().put("/changes/1", split(2021, "A", "A1 0.6, A2 0.4")))
      == "409 not_on_map A2"
    expect refusal(gia().put("/changes/1", split(2020, "A", "A1 0.6, A2 0.4")))
      == "409 stranded_report A1"
    expect refusal(gia().put("/changes/1", split(2018, "A", "A 0.6, A2 0.4")))
      == "409 stranded_report A1"
    expect gia().put("/changes/9", split_of_a).status() == 404
    expect gia().delete("/changes/9").status() == 404

    expect refusal(gia().delete("/changes/2")) == "409 not_on_map D"
    expect gia().delete("/changes/3").status() == 204 and gia().delete("/changes/2").status() == 204
    expect refusal(gia().delete("/changes/1")) == "409 stranded_report A1"
    expect map_of(2030) == "A1 A2 B C E"
  })
}

test "a district can be renamed or given to another region, and removed if nothing names it" {
  after_three_changes(() => {
    expect gia().put("/districts/E", `{"name": "East", "region": "north"}`).status() == 204
    expect gia().get("/maps/2017").text_at("districts.3.name") == "East"
    expect submit(sam(), 2017, [("E", 1)]).status() == 403
    expect submit(nia(), 2017, [("E", 1)]).status() == 204

    expect gia().delete("/districts/A").status() == 409
      and gia().delete("/districts/E").status() == 409
    expect nia().delete("/measures/visits/reports/2017/E").status() == 204
    expect gia().delete("/districts/E").status() == 204 and map_of(2017) == "A B C"
  })
}

// ## Races between a report and a correction

// Sends the calls at once, in many orders.
fn race_for_replies(calls: [Call]) -> List<Reply> {
  simulate(only: [], () => tasks.map_index(calls.size, i => calls[i].send()))
}

// The same, where only their statuses matter.
fn race(calls: [Call]) -> List<Int> { race_for_replies(calls).map(reply => reply.status()) }

fn with_a_split(scene: fn()) {
  with_country("A B", later: "A1 A2 D", () => {
    expect gia().post("/changes", split_of_a).status() == 201
    scene()
  })
}

// Such as "A=10", for each saved report.
fn saved_reports(year: Int) -> List<Text> {
  reply = reports_of(year)
  List.filled_by(reply.int_at("reports.size"), i => {
    "{reply.text_at("reports.{i}.district")}={reply.int_at("reports.{i}.count")}"
  })
}

// Either the edit and no report, or the report and the map as it was.
fn check_one_is_saved(edit_call: Call, year: Int, code: Str) {
  statuses = race([edit_call, submission(nia(), year, [(code, 5)])])
  is_reported = statuses == [409, 204]
  expect is_reported or statuses == [204, 409]
  expect saved_reports(year).size == if is_reported { 1 } else { 0 }
  expect map_of(year).words().has(code) == is_reported
}

test "of a report and a correction that would end its district sooner, one is saved" {
  with_a_split(() => {
    sooner = gia().new_request("PUT", "/changes/1", split(2017, "A", "A1 0.6, A2 0.4"))
    check_one_is_saved(sooner, 2017, "A")
  })
}

test "of a report and a correction that would leave out its district, one is saved" {
  with_a_split(() => {
    without_it = gia().new_request("PUT", "/changes/1", split(2018, "A", "D 0.6, A2 0.4"))
    check_one_is_saved(without_it, 2018, "A1")
  })
}

test "of a report and the removal of the change that created its district, one is saved" {
  with_a_split(() => {
    check_one_is_saved(gia().new_request("DELETE", "/changes/1", ""), 2018, "A1")
  })
}

test "of a report and the removal of its district, one is saved" {
  with_a_split(() => {
    check_one_is_saved(gia().new_request("DELETE", "/districts/B", ""), 2018, "B")
  })
}

test "of a change and the removal of one that it relies on, one is saved" {
  with_a_split(() => {
    statuses = race([
      gia().new_request("DELETE", "/changes/1", ""),
      gia().new_request("POST", "/changes", merger_into_d),
    ])

    expect (statuses, map_of(2020)) is ([204, 409], "A B") | ([409, 201], "A1 D")
  })
}

test "as a district moves to another region, its old staff never undo its new staff's report" {
  with_a_split(() => {
    expect submit(nia(), 2017, [("B", 1)]).status() == 204
    withdraws = each(false, true)
    [moved, by_old, by_new] = race([
      gia().new_request("PUT", "/districts/B", `{"name": "B", "region": "south"}`),
      if withdraws {
        nia().new_request("DELETE", "/measures/visits/reports/2017/B", "")
      } else {
        submission(nia(), 2017, [("B", 2)])
      },
      submission(sam(), 2017, [("B", 3)]),
    ]) else panic("each call has a status")

    expect moved == 204 and by_new is 204 | 403
    expect by_old == 204 or by_old == if withdraws { 404 } else { 403 }
    expect saved_reports(2017).join(" ") == match (by_old, by_new) {
      (_, 204) => "B=3"
      (204, _) => if withdraws { "" } else { "B=2" }
      else => "B=1"
    }
  })
}

test "a report that's withdrawn as it's replaced is found, whichever comes first" {
  with_a_split(() => {
    expect submit(nia(), 2017, [("B", 1)]).status() == 204
    withdrawal = nia().new_request("DELETE", "/measures/visits/reports/2017/B", "")
    expect race([submission(nia(), 2017, [("B", 2)]), withdrawal]) == [204, 204]
    expect saved_reports(2017).join(" ") is "" | "B=2"
  })
}

test "of two admins who revoke each other's tokens at once, one is left" {
  with_server(() => {
    (eve, ida) = (add_account("eve", "admin"), add_account("ida", "admin"))
    statuses = race([
      eve.new_request("DELETE", "/accounts/3/token", ""),
      ida.new_request("DELETE", "/accounts/2/token", ""),
    ])

    expect statuses.sorted() == [204, 401]
  })
}

// ## Changes that are recorded late

const b_merges_into_a: Text = merger(2020, "A 0.6, B 0.4", "A")

test "a late merger doesn't turn a missing report into a zero" {
  with_country("A B C", later: "N P Q", () => {
    expect submit(nia(), 2020, [("A", 100), ("C", 10)]).status() == 204
    reply = gia().post("/changes", b_merges_into_a)
    expect national_figure(2020) == `? ["B"]`
    expect reply.status() == 409 and reply.text_at("code") == "reshaped_reports"
    expect reply.json_at("reports") == `[{"district":"A","first_year":2020,"last_year":2020}]`
    expect gia().get("/changes").int_at("changes.size") == 0

    expect gia().post("/changes?keep_reports=true", b_merges_into_a).status() == 201
    expect national_figure(2020) == "110 []"
  })
}

test "a late split doesn't count the new part's visits twice" {
  with_country("A B C", later: "N P Q", () => {
    change = split(2020, "A", "A 0.6, N 0.4")
    expect submit(nia(), 2020, [("A", 100), ("B", 50), ("C", 10)]).status() == 204
    reply = gia().post("/changes", change)
    too_soon = submit(nia(), 2020, [("N", 40)])
    expect national_figure(2020) == "160 []"
    expect refusal(too_soon) == "409 not_on_map N"
    expect in_question(reply) == "A 2020-2020"

    expect nia().delete("/measures/visits/reports/2020/A").status() == 204
    expect gia().post("/changes", change).status() == 201
    expect submit(nia(), 2020, [("A", 60), ("N", 40)]).status() == 204
    expect national_figure(2020) == "160 []"
  })
}

test "a change doesn't question earlier years' reports, or other districts'" {
  with_country("A B C", later: "N P Q", () => {
    expect submit(nia(), 2019, [("A", 1), ("B", 1)]).status() == 204
    expect submit(nia(), 2020, [("C", 1)]).status() == 204
    expect gia().post("/changes", transfer(2020, "A", "B")).status() == 201
  })
}

test "a change questions the reports of every measure, and of its districts' later parts" {
  with_country("A B C", later: "N P Q", () => {
    expect gia().post("/changes", split(2022, "B", "P 0.6, Q 0.4")).status() == 201
    for year in [2019, 2020] { expect submit(nia(), year, [("B", 1)]).status() == 204 }
    expect submit(nia(), 2021, [("B", 1)], measure: "births").status() == 204
    expect submit(nia(), 2023, [("P", 1), ("C", 1)]).status() == 204
    expect in_question(gia().post("/changes", transfer(2020, "A", "B")))
      == "B 2020-2021, P 2023-2023"
  })
}

test "a change reaches a district that later takes people from its own, and not one that gives" {
  with_country("A B C", later: "N P Q", () => {
    (from, to, listed) = each(("C", "B", "B 2023-2023"), ("B", "C", "B 2023-2023, C 2023-2023"))
    expect gia().post("/changes", transfer(2022, from, to)).status() == 201
    expect submit(nia(), 2021, [("C", 1)]).status() == 204
    expect submit(nia(), 2023, [("B", 1), ("C", 1)]).status() == 204
    expect in_question(gia().post("/changes", transfer(2020, "A", "B"))) == listed
  })
}

fn stored_reports() -> List<List<Text?>> {
  test_db.rows("select report::text from report order by measure, year, district")
}

test "a correction or a removal is refused for the reports that it questions, unless they're kept" {
  with_country("A B C", later: "N P Q", () => {
    expect gia().post("/changes", transfer(2020, "A", "B")).status() == 201
    for year in 2019..=2023 { expect submit(nia(), year, [("A", year)]).status() == 204 }
    reports = stored_reports()
    expect gia().put("/changes/1", transfer(2020, "A", "B", "0.2", "0.2")).status() == 204

    history = gia().get("/changes").body
    expect in_question(gia().put("/changes/1", transfer(2022, "A", "B"))) == "A 2020-2021"
    expect in_question(gia().put("/changes/1", transfer(1000, "A", "B"))) == "A 2019-2019"
    expect in_question(gia().put("/changes/1", transfer(2020, "A", "C"))) == "A 2020-2023"
    expect in_question(gia().put("/changes/1", transfer(2020, "B", "A"))) == "A 2020-2023"
    expect in_question(gia().delete("/changes/1")) == "A 2020-2023"
    expect gia().get("/changes").body == history

    expect gia().put("/changes/1?keep_reports=true", transfer(2020, "A", "C")).status() == 204
    expect in_question(gia().delete("/changes/1")) == "A 2020-2023"
    expect gia().delete("/changes/1?keep_reports=true").status() == 204
    expect gia().get("/changes").int_at("changes.size") == 0
    expect reports.size == 5 and stored_reports() == reports
  })
}

test "a merger's members can be listed in another order, with other shares" {
  with_country("A B C", later: "N P Q", () => {
    expect gia().post("/changes", b_merges_into_a).status() == 201
    expect submit(nia(), 2020, [("A", 1)]).status() == 204
    expect gia().put("/changes/1", merger(2020, "B 0.7, A 0.3", "A")).status() == 204
  })
}

test "the other refusals come first, and keeping reports lifts none of them" {
  with_country("A B C", later: "N P Q", () => {
    path = "/changes{each("", "?keep_reports=true")}"
    expect submit(nia(), 2020, [("A", 1), ("B", 1)]).status() == 204
    expect refusal(gia().post(path, b_merges_into_a)) == "409 stranded_report B"
    expect refusal(gia().post(path, transfer(2020, "A", "Z"))) == "409 unknown_district Z"
    expect refusal(gia().post(path, transfer(2020, "A", "N"))) == "409 not_on_map N"
    expect refusal(gia().post(path, split(2020, "A", "A 0.6, C 0.4"))) == "409 already_used C"
    expect gia().post(path, transfer(2020, "A", "A")).text_at("code") == "repeated_district"
    expect nia().post(path, transfer(2020, "A", "B")).status() == 403
  })
}

test "keep_reports is true or false, and nothing else" {
  with_country("A B C", later: "N P Q", () => {
    change = transfer(2020, "A", "B")
    expect gia().post("/changes?keep_reports=false", change).status() == 201
    for value in ["maybe", "", "1", "0", "on", "off", "yes", "TRUE", "true&keep_reports=false"] {
      expect gia().post("/changes?keep_reports={value}", change).status() == 400
      expect gia().put("/changes/1?keep_reports={value}", change).status() == 400
      expect gia().delete("/changes/1?keep_reports={value}").status() == 400
    }

    expect submit(nia(), 2020, [("A", 1)]).status() == 204
    another = transfer(2020, "A", "C")
    expect in_question(gia().post("/changes?keep_reports=false", another)) == "A 2020-2020"
  })
}

test "a refused change can be kept under the same idempotency key, and is recorded once" {
  with_country("A B C", later: "N P Q", () => {
    (retrying, change) = (gia().with_header("idempotency-key", "k"), transfer(2020, "A", "B"))
    expect submit(nia(), 2020, [("A", 1)]).status() == 204
    expect in_question(retrying.post("/changes", change)) == "A 2020-2020"
    for _ in 0..2 {
      expect retrying.post("/changes?keep_reports=true", change).status() == 201
    }

    expect gia().get("/changes").int_at("changes.size") == 1
  })
}

// If the edit comes first, the reports are for the new shapes. If they do, it's refused for both.
fn check_one_comes_first(edit_call: Call) {
  history = admin().get("/changes").body
  replies = race_for_replies([edit_call, submission(nia(), 2020, [("A", 1), ("B", 2)])])
  expect replies[1].status() == 204 and saved_reports(2020) == ["A=1", "B=2"]
  if admin().get("/changes").body == history {
    expect in_question(replies[0]) == "A 2020-2020, B 2020-2020"
  } else {
    expect replies[0].status() is 201 | 204
  }
}

test "a new change and the reports that it would question act as if one came first" {
  with_country("A B C", later: "N P Q", () => {
    check_one_comes_first(gia().new_request("POST", "/changes", transfer(2020, "A", "B")))
  })
}

test "a correction or a removal and the reports that it would question act as if one came first" {
  with_country("A B C", later: "N P Q", () => {
    expect gia().post("/changes", transfer(2020, "A", "B")).status() == 201
    (method, body) = each(("PUT", transfer(2021, "A", "B")), ("DELETE", ""))
    check_one_comes_first(gia().new_request(method, "/changes/1", body))
  })
}

// ## The database's own rule

test "no write can save shares that don't add up to 1" {
  after_three_changes(() => {
    uneven: List<Sql> = [
      "update flow set share_of_from = 0.600001 where to_district = 'A1'",
      "update flow set share_of_to = 0.749999 where from_district = 'B'",
      "delete from flow where from_district = 'D' and to_district = 'C'",
      "delete from flow where change_id = 3",
      "insert into boundary_change (year, kind) values (2030, 'split')",
    ]

    for statement in uneven { expect unchecked_write(statement).contains("shares_add_up") }
    expect unchecked_write("update flow set share_of_from = 0.5 where change_id = 1") == "saved"
  })
}

test "no write can get around that rule by a head count" {
  after_three_changes(() => {
    mixed: List<Sql> = [
      "insert into flow values (1, 'A', 'D', null, null, 5)",
      "update flow set share_of_from = null, share_of_to = null, people = 5",
      "update boundary_change set kind = 'redrawing'",
    ]

    for statement in mixed { expect unchecked_write(statement).contains("shares_add_up") }

    halfway: List<Sql> = ["update flow set people = 5", "update flow set share_of_to = null"]
    for statement in halfway { expect unchecked_write(statement) == "a value is invalid" }
  })
}

// ## Series

// Every district has reported for 2017 and 2022, and all but B for 2018.
fn with_statistics(scene: fn()) {
  after_three_changes(() => {
    expect submit(nia(), 2017, [("A", 1001), ("B", 500)]).status() == 204
    expect submit(nia(), 2018, [("A1", 620), ("A2", 410)]).status() == 204
    expect submit(nia(), 2022, [("A1", 700), ("D", 1000)]).status() == 204
    for year in [2017, 2018, 2022] {
      expect submit(sam(), year, [("C", 300), ("E", 0)]).status() == 204
    }

    scene()
  })
}

test "a series is on its last year's map, unless another is chosen" {
  with_statistics(() => {
    latest = ana().get("/measures/visits/series?from=2017&to=2022")
    expect latest.int_at("map") == 2022 and latest.int_at("national.size") == 6
    expect figure_at(latest, "national.0") == "1801"
    expect figures_in(latest, 0) == "A1=~601 C=~390 D=~810 E=0"
    expect figures_in(latest, 5) == "A1=700 C=300 D=1000 E=0"

    earliest = ana().get("/measures/visits/series?from=2022&to=2022&map=2017")
    expect figure_at(earliest, "national.0") == "2000"
    expect figures_in(earliest, 0) == "A=~965 B=~795 C=~240 E=0"
  })
}

test "a missing report leaves a gap in just the figures that draw on it" {
  with_statistics(() => {
    reply = ana().get("/measures/visits/series?from=2018&to=2019&map=2022")
    expect figures_in(reply, 0) == "A1=620 C=~? D=~? E=0"
    expect reply.json_at("districts.2.series.0.missing") == `["B"]`
    expect reply.json_at("national.0")
      == `{"year":2018,"count":null,"is_estimate":false,"is_complete":false,"missing":["B"]}`
    expect figures_in(reply, 1) == "A1=? C=~? D=~? E=?"
  })
}

test "a series comes with the smallest groups for its years, whatever the map" {
  with_statistics(() => {
    all_years = ana().get("/measures/visits/series?from=2017&to=2022")
    expect all_years.int_at("groups.size") == 2
    expect all_years.json_at("groups.0.series.0.districts") == `["A","B","C"]`
    expect all_years.json_at("groups.0.series.5.districts") == `["A1","C","D"]`
    expect [0, 1, 5].map(at => figure_at(all_years, "groups.0.series.{at}"))
      == ["1801", "?", "2000"]

    two_years = ana().get("/measures/visits/series?from=2017&to=2018&map=2022")
    expect two_years.int_at("groups.size") == 4
    expect two_years.json_at("groups.0.series.1.districts") == `["A1","A2"]`
    expect [0, 1, 2, 3].map(at => figure_at(two_years, "groups.{at}.series.1"))
      == ["1030", "?", "300", "0"]
  })
}

test "a series follows a corrected share, and keeps measures apart" {
  with_statistics(() => {
    evenly = split(2018, "A", "A1 0.5, A2 0.5")
    expect gia().put("/changes/1", evenly).status() == 204

    query = "series?from=2017&to=2017&map=2018"
    expect figures_in(ana().get("/measures/visits/{query}"), 0) == "A1=~501 A2=~500 B=500 C=300 E=0"
    expect figures_in(ana().get("/measures/births/{query}"), 0) == "A1=~? A2=~? B=? C=? E=?"
  })
}

test "a series fails rather than leave out a report that was put off the map by hand" {
  with_statistics(() => {
    expect unchecked_write("update report set year = 2018 where district = 'A'") == "saved"
    sim.allow_panics(1)
    expect ana().get("/measures/visits/series?from=2018&to=2018").status() == 500
    expect ana().get("/measures/visits/series?from=2022&to=2022").status() == 200
  })
}

test "a map with no districts has no series, and not a national total of 0" {
  with_country("", later: "A", () => {
    reply = admin().get("/measures/visits/series?from=2017&to=2018")
    expect reply.status() == 409 and reply.text_at("code") == "empty_map"
  })
}

test "a series needs a measure, and up to 100 years in order" {
  with_statistics(() => {
    expect ana().get("/measures/vists/series?from=2017&to=2017").status() == 404
    expect ana().get("/measures/visits/series?from=1923&to=2022").int_at("national.size") == 100
    for query in [
      "from=1922&to=2022", "from=2018&to=2017", "from=2017", "from=2017&to=2017&map=17",
    ] {
      expect ana().get("/measures/visits/series?{query}").status() == 400
    }
  })
}

// ## Redrawings

const n_from_two_parents: Str = "A>A 6000, A>N 3000, B>B 4000, B>N 1000"

test "a district is carved from two parents, and the rest of the table is left exact" {
  with_country("A B C D", later: "N P Q", () => {
    expect gia().post("/changes", redrawing(2020, "{n_from_two_parents}, D>D 500")).status() == 201
    expect submit(nia(), 2019, [("A", 1000), ("B", 501), ("C", 70), ("D", 9)]).status() == 204
    reply = series_on(2020)
    expect figures_in(reply, 0) == "A=~667 B=~401 C=70 D=9 N=~433"
    expect figure_at(reply, "national.0") == "1580"
    expect groups_in(reply) == "A+B=A+B+N C=C D=D"

    expect submit(nia(), 2020, [("A", 700), ("B", 400), ("N", 402)]).status() == 204
    expect figures_in(series_on(2019), 1) == "A=~1002 B=~500 C=? D=?"

    expect gia().post("/changes", merger(2021, "A 0.4, B 0.3, N 0.3", "P")).status() == 201
    expect figures_in(series_on(2021), 0) == "C=70 D=9 P=1501"
  })
}

test "nobody passes through a district of a redrawing" {
  with_country("A B C D", later: "N P Q", () => {
    chain = redrawing(2020, "C>C 4000, C>B 1000, B>B 4500, B>A 500, A>A 2000")
    expect gia().post("/changes", chain).status() == 201
    expect submit(nia(), 2019, [("A", 200), ("B", 100)]).status() == 204
    reply = series_on(2020)
    expect figures_in(reply, 0) == "A=~210 B=~? C=~? D=?"
    expect [0, 1, 2].map(at => reply.json_at("districts.{at}.series.0.missing"))
      == ["[]", `["C"]`, `["C"]`]
  })
}

test "a new code or a merger in a redrawing needs no estimate" {
  with_country("A B C D", later: "N P Q", () => {
    expect gia().post("/changes", redrawing(2020, "A>P 10, B>N 5, C>N 7")).status() == 201
    expect map_of(2020) == "D N P"
    expect submit(nia(), 2019, [("A", 11), ("B", 20), ("C", 30)]).status() == 204
    expect figures_in(series_on(2020), 0) == "D=? N=50 P=11"
    expect groups_in(series_on(2020)) == "A=P B+C=N D=D"
  })
}

test "a redrawing's shares aren't cut to six places" {
  with_country("A B C D", later: "N P Q", () => {
    expect gia().post("/changes", redrawing(2020, "A>Q 1, A>P 1, A>N 1")).status() == 201
    expect submit(nia(), 2019, [("A", 1_000_000_000_000)]).status() == 204
    expect figures_in(series_on(2020), 0)
      == "B=? C=? D=? N=~333333333334 P=~333333333333 Q=~333333333333"
  })
}

test "a single person links two districts" {
  with_country("A B C D", later: "N P Q", () => {
    expect gia().post("/changes", redrawing(2020, "A>A 1999999999, A>B 1, B>B 5")).status() == 201
    expect submit(nia(), 2019, [("B", 8)]).status() == 204
    reply = series_on(2020)
    expect figures_in(reply, 0) == "A=~? B=~? C=? D=?"
    expect reply.json_at("districts.1.series.0.missing") == `["A"]`
  })
}

test "a redrawing is listed by its pairs that have people, and empty land links nothing" {
  with_country("A B C D", later: "N P Q", () => {
    expect gia()
        .post("/changes", redrawing(2020, "A>N 200, A>A 600, A>N 200, A>B 0, B>B 900"))
        .status()
      == 201
    expect gia().get("/changes").json_at("changes.0")
      == `{"id":1,"year":2020,"kind":"redrawing","pieces":`
        + pieces("A>A 600, A>N 400, B>B 900")
        + "}"
    expect submit(nia(), 2019, [("A", 10), ("B", 8)]).status() == 204
    expect figures_in(series_on(2020), 0) == "A=~6 B=8 C=? D=? N=~4"
    expect groups_in(series_on(2020)) == "A=A+N B=B C=C D=D"
  })
}

test "a redrawing and its corrections question only the reports of districts that change" {
  with_country("A B C D", later: "N P Q", () => {
    for year in [2020, 2021] {
      expect submit(nia(), year, [("A", 1), ("D", 1)]).status() == 204
    }

    rows = "{n_from_two_parents}, D>D 500"
    expect in_question(gia().post("/changes", redrawing(2020, rows))) == "A 2020-2021"
    id = gia().post("/changes?keep_reports=true", redrawing(2020, rows)).int_at("id")

    expect in_question(gia().put("/changes/{id}", redrawing(2021, rows))) == "A 2020-2020"
    expect in_question(gia().put("/changes/{id}", redrawing(2020, "{rows}, D>N 50")))
      == "A 2020-2021, D 2020-2021"
    expect in_question(gia().delete("/changes/{id}")) == "A 2020-2021"

    recounted = "A>A 6000, A>N 3500, B>B 4000, B>N 1000"
    expect gia().put("/changes/{id}", redrawing(2020, recounted)).status() == 204
    expect gia().get("/changes").json_at("changes.0.pieces") == pieces(recounted)
  })
}

test "a table that makes no sense gets 400, and records nothing" {
  with_country("A B C D", later: "N P Q", () => {
    expect refusal(gia().post("/changes", redrawing(2020, "A>A 5, A>N 0"))) == "400 no_people N"
    expect refusal(gia().post("/changes", redrawing(2020, "A>B 5, B>A 5"))) == "400 nobody_stays A"
    for (rows, code) in [
      ("A>A 5", "nothing_changes"),
      ("", "nothing_changes"),
      ("Z>Z 5", "nothing_changes"),
      ("A>N 10000000000, B>B 1", "too_many_people"),
    ] {
      reply = gia().post("/changes", redrawing(2020, rows))
      expect reply.status() == 400 and reply.text_at("code") == code
    }

    for people in ["-1", "1.5", "10000000001", "null", `"5"`] {
      expect gia().post("/changes", redrawing(2020, "A>N {people}")).status() == 400
    }

    expect gia().get("/changes").int_at("changes.size") == 0
    expect gia().post("/changes", redrawing(2020, "A>N 10000000000")).status() == 201
  })
}

test "a table that doesn't fit the map or the reports gets 409, and records nothing" {
  with_country("A B C D", later: "N P Q", () => {
    expect refusal(gia().post("/changes", redrawing(2020, "A>A 5, A>B 5"))) == "409 already_used B"
    expect refusal(gia().post("/changes", redrawing(2020, "A>N 5, Q>Q 5"))) == "409 not_on_map Q"
    expect refusal(gia().post("/changes", redrawing(2020, "A>Z 5"))) == "409 unknown_district Z"
    expect submit(nia(), 2020, [("A", 1)]).status() == 204
    expect refusal(gia().post("/changes", redrawing(2020, "A>P 5"))) == "409 stranded_report A"
    expect gia().get("/changes").int_at("changes.size") == 0
  })
}

test "an unchanged district has to stay on the map until its redrawing is corrected or removed" {
  with_country("A B C D", later: "N P Q", () => {
    expect gia().post("/changes", redrawing(2020, "A>N 5, D>D 5")).status() == 201
    expect refusal(gia().post("/changes", redrawing(2019, "D>P 5"))) == "409 not_on_map D"
    expect gia().delete("/districts/D").status() == 409

    (method, body) = each(("PUT", split(2020, "A", "A 0.6, N 0.4")), ("DELETE", ""))
    expect gia().call(method, "/changes/1", body).status() == 204
    expect not gia().get("/changes").contains("pieces")
    expect gia().delete("/districts/D").status() == 204
  })
}

test "a table over 2 MB gets 413, and parts that share no district give the same series" {
  with_country("A B C D", later: "N P Q", () => {
    expect submit(nia(), 2019, [("A", 1000), ("B", 501), ("C", 70), ("D", 9)]).status() == 204
    parts = [n_from_two_parents, "C>C 2, C>P 1"]
    whole = redrawing(2020, "{parts.join(", ")}, D>D 500, A>C 0")
    expect gia().post("/changes", whole.pad_end(2_000_001)).status() == 413

    id = gia().post("/changes", whole.pad_end(2_000_000)).int_at("id")
    as_one = series_on(2020).body
    expect gia().delete("/changes/{id}").status() == 204
    for rows in parts {
      expect gia().post("/changes", redrawing(2020, rows)).status() == 201
    }

    expect series_on(2020).body == as_one
  })
}

// ## Changes that are entered twice

fn half_of_a_moves(year: Int = 2020) -> Text { transfer(year, "A", "B", "0.5", "0.5") }

test "a transfer that's entered twice is applied once" {
  with_country("A B C", later: "N P Q", () => {
    expect submit(nia(), 2019, [("A", 1000), ("B", 1000)]).status() == 204
    for _ in 0..2 {
      reply = gia().with_header("idempotency-key", "k").post("/changes", half_of_a_moves())
      expect reply.status() == 201 and reply.body == `{"id":1}`
    }

    expect duplicated(gia().post("/changes", half_of_a_moves())) == 1
    expect submit(nia(), 2020, [("A", 500)]).status() == 204
    for query in ["", "?keep_reports=true"] {
      expect duplicated(gia().post("/changes{query}", half_of_a_moves())) == 1
    }

    expect gia().get("/changes").int_at("changes.size") == 1
    expect figures_in(series_on(2020), 0) == "A=~500 B=~1500 C=?"
  })
}

test "a change can't be corrected to equal another, but may differ in its year or one share" {
  with_country("A B C", later: "N P Q", () => {
    expect submit(nia(), 2019, [("A", 1000), ("B", 1000)]).status() == 204
    for year in [2020, 2021] {
      expect gia().post("/changes", half_of_a_moves(year)).status() == 201
    }

    expect duplicated(gia().put("/changes/2", half_of_a_moves())) == 1
    expect duplicated(gia().put("/changes/1", transfer(2021, "A", "B", "0.500", "0.500"))) == 2
    expect gia().put("/changes/1", half_of_a_moves()).status() == 204

    near_copy = transfer(2020, "A", "B", "0.5", "0.2")
    expect gia().post("/changes", near_copy).status() == 201

    change = split(2022, "A", "A 0.6, N 0.4")
    expect gia().post("/changes", change).status() == 201
    expect refusal(gia().post("/changes", change)) == "409 already_used N"
  })
}

test "a redrawing that's entered twice is applied once, however its table is laid out" {
  with_country("A B C", later: "N P Q", () => {
    expect submit(nia(), 2019, [("A", 1000), ("B", 1000)]).status() == 204
    for rows in ["A>A 500, A>N 500", "A>A 250, A>N 250, N>N 500"] {
      expect gia().post("/changes", redrawing(2020, rows)).status() == 201
    }

    again = redrawing(2020, "N>N 500, A>N 100, B>B 7, A>A 250, A>N 150, N>A 0")
    expect duplicated(gia().post("/changes", again)) == 2
    expect figures_in(series_on(2020), 0) == "A=~250 B=1000 C=? N=~750"
  })
}

test "a correction that would strand a report is refused for that, and not as a duplicate" {
  with_country("A B C", later: "N P Q", () => {
    for change in [half_of_a_moves(), split(2020, "C", "C 0.6, N 0.4")] {
      expect gia().post("/changes", change).status() == 201
    }

    expect submit(nia(), 2020, [("N", 1)]).status() == 204
    expect refusal(gia().put("/changes/2", half_of_a_moves())) == "409 stranded_report N"
  })
}

test "duplicates that are already stored stay, and block no other edit" {
  with_country("A B C", later: "N P Q", () => {
    expect submit(nia(), 2019, [("A", 1000), ("B", 1000)]).status() == 204
    for year in 2020..=2022 {
      expect gia().post("/changes", half_of_a_moves(year)).status() == 201
    }

    expect unchecked_write("update boundary_change set year = 2020") == "saved"
    expect figures_in(series_on(2020), 0) == "A=~125 B=~1875 C=?"

    expect gia().post("/changes", transfer(2020, "B", "C")).int_at("id") == 4
    expect gia().put("/changes/4", transfer(2020, "C", "B")).status() == 204
    expect duplicated(gia().put("/changes/4", half_of_a_moves())) == 1
    expect gia().delete("/changes/4").status() == 204

    expect duplicated(gia().put("/changes/1", half_of_a_moves())) == 2
    expect gia().delete("/changes/1").status() == 204
    expect gia().put("/changes/3", half_of_a_moves(2021)).status() == 204
    expect figures_in(series_on(2020), 0) == "A=~500 B=~1500 C=?"
  })
}

test "of two requests at once that would leave two changes equal, one is saved" {
  with_country("A B C", later: "N P Q", () => {
    for year in [2021, 2022] {
      expect gia().post("/changes", half_of_a_moves(year)).status() == 201
    }

    calls = [1, 2].map(id => {
      if each(false, true) {
        gia().new_request("PUT", "/changes/{id}", half_of_a_moves())
      } else {
        gia().new_request("POST", "/changes", half_of_a_moves())
      }
    })

    expect race(calls).sorted() is [201 | 204, 409]
    expect test_db.rows("select id from boundary_change where year = 2020").size == 1
  })
}

// ## A series' query

fn field_at_fault(query: Str) -> Text {
  reply = admin().get("/measures/visits/series?{query}")
  expect reply.status() == 400
  reply.text_at("field")
}

test "a slip in a series' query is refused, and doesn't give another map" {
  with_country("A B C", later: "N P Q", () => {
    expect submit(nia(), 2019, [("A", 1000), ("B", 1000)]).status() == 204
    expect gia().post("/changes", half_of_a_moves()).status() == 201
    for (more, map_year) in [("", 2020), ("&", 2020), ("&map=2019", 2019), ("&m%61p=2019", 2019)] {
      expect gia().get("/measures/visits/series?from=2019&to=2020{more}").int_at("map") == map_year
    }

    for (slip, field) in [
      ("Map=2019", "Map"),
      ("mpa=2019", "mpa"),
      ("map=", "map"),
      ("map", "map"),
    ] {
      expect field_at_fault("from=2019&to=2020&{slip}") == field
    }
  })
}

type UnknownName = Text where it.size <= 200 and it is not "from" | "to" | "map"

test "a series passes over no part of its query, and names the part that it can't use" (
  drawn: [UnknownName; 3],
) {
  with_country("A B C", later: "N P Q", () => {
    parts: List<Text> = ["from=2019", "to=2020", "map=2019"]
    for at, name in ["from", "to", "map"] {
      others = parts.filter(part => part != parts[at]).join("&")
      for empty in ["{name}", "{name}=", "{name}=&{parts[at]}", "{parts[at]}&{name}="] {
        expect field_at_fault("{others}&{empty}") == name
      }

      misspelled: List<Text> = ["", name.upper_ascii(), "{name} ", "{name}[]", "{name}.year"]
      for unknown in misspelled + drawn.map(text => Text(text)) {
        sent = unknown.bytes.percent_encode()
        expect field_at_fault("{sent}=2019&{others}") == unknown
        expect field_at_fault("{parts.join("&")}&{sent}=") == unknown
      }
    }
  })
}

// ## Regions

test "a series has each region's total, and a district that's moved takes all of its years along" {
  with_country("A B C:south", later: "M:south E:east", () => {
    for (year, a, b, c) in [(2019, 10, 20, 5), (2020, 11, 0, 0)] {
      expect submit(nia(), year, [("A", a), ("B", b)]).status() == 204
      expect submit(sam(), year, [("C", c)]).status() == 204
    }

    expect regions_in(series_on(2020)) == "north=30,11 south=5,0"
    expect series_on(2020).json_at("regions.0.series.0")
      == `{"year":2019,"count":30,"is_estimate":false,"is_complete":true,"missing":[]}`

    move_district("B", "West")
    for client in [admin(), gia(), sam(), ana()] {
      expect regions_in(client.get("/measures/visits/series?from=2019&to=2020"))
        == "West=20,0 north=10,11 south=5,0"
    }
  })
}

test "a region's districts are those of the chosen map, in every year" {
  with_country("A B C:south", later: "M:south E:east", () => {
    expect gia().post("/changes", merger(2020, "B 0.8, C 0.2", "M")).status() == 201
    expect submit(nia(), 2019, [("A", 10), ("B", 20)]).status() == 204
    expect submit(sam(), 2019, [("C", 5)]).status() == 204
    expect submit(nia(), 2020, [("A", 12)]).status() == 204
    expect submit(sam(), 2020, [("M", 30)]).status() == 204
    expect regions_in(series_on(2020)) == "north=10,12 south=25,30"
    expect regions_in(series_on(2019)) == "north=30,~36 south=5,~6"
  })
}

test "a region's estimate is the sum of its districts' rounded numbers" {
  with_country("A B C:south", later: "M:south E:east", () => {
    expect gia().post("/changes", redrawing(2020, "A>A 2, A>E 1, B>B 2, B>E 1")).status() == 201
    expect submit(nia(), 2019, [("A", 10), ("B", 10)]).status() == 204
    expect submit(sam(), 2019, [("C", 5)]).status() == 204
    path = "/measures/visits/series?from=2019&to=2019"
    expect regions_in(gia().get("{path}&map=2020")) == "east=~6 north=~14 south=5"
    expect regions_in(gia().get("{path}&map=2019")) == "north=20 south=5"
  })
}

test "a region's total may be over the most that a district can report" {
  with_country("A B C:south", later: "M:south E:east", () => {
    expect submit(nia(), 2019, [("A", 1_000_000_000_000), ("B", 1_000_000_000_000)]).status() == 204
    expect submit(sam(), 2019, [("C", 1)]).status() == 204
    expect regions_in(gia().get("/measures/visits/series?from=2019&to=2019&map=2020"))
      == "north=2000000000000 south=1"
  })
}

test "a region that has all the parts of a divided count is exact, until one is moved out" {
  with_country("A B C:south", later: "M:south E:east", () => {
    move_district("E", "north")
    expect gia().post("/changes", split(2020, "A", "A 0.6, E 0.4")).status() == 201
    expect submit(nia(), 2019, [("A", 11), ("B", 20)]).status() == 204
    expect figures_in(series_on(2020), 0) == "A=~7 B=20 C=? E=~4"
    expect regions_in(series_on(2020)) == "north=31,? south=?,?"

    move_district("E", "east")
    expect regions_in(series_on(2020)) == "east=~4,? north=~27,? south=?,?"
  })
}

test "a region that draws on missing reports has no number, and names each once, in order" {
  with_country("A B C:south", later: "M:south E:east", () => {
    expect gia().post("/changes", redrawing(2020, "A>A 1, A>M 1, C>C 1, C>M 1")).status() == 201
    expect submit(nia(), 2019, [("B", 20)]).status() == 204
    reply = series_on(2020)
    expect regions_in(reply) == "north=~?,? south=~?,?"
    expect reply.json_at("regions.0.series.0.missing") == `["A"]`
    expect reply.json_at("regions.1.series.0.missing") == `["A","C"]`
  })
}

// ## The whole service against a model

type Actions = List<Action> where it.size <= 24

test "after any corrections, removals and reports, the service agrees with a plain model" (
  actions: Actions,
) {
  set_time_limit(120s)
  with_office(() => {
    var trial = Trial {}
    for action in actions { trial.act(action) }
    for map_year in office.years { check_series(trial.model, map_year) }
  })
}

// A few reports, whose districts are picked from their year's map, and then an edit of the history.
// Actions that are drawn freely seldom put the two together.
data LateEdit {
  reported: [(office.SomeYear, world.Pick); 3],
  action: HistoryEdit,
  is_then_kept: Bool,
}

type HistoryEdit = Action where it is :record(_) | :correct(_, _) | :change_year(_, _) | :remove(_)

test "no edit of the history leaves a report standing for other ground than it was sent for" (
  first_changes: [office.Draft; 2],
  edits: [LateEdit; 8],
) {
  set_time_limit(120s)
  with_office(() => {
    var trial = Trial {}
    for draft in first_changes { trial.act(:record(draft)) }
    for late in edits {
      for (year, pick) in late.reported {
        map = trial.model.map_of(year)
        trial.submit(:north, year, [map[pick % map.size]], 100)
      }

      earlier = copy trial.model
      trial.act(late.action)
      expect trial.model.reshaped_since(earlier) == []

      // If it was refused, the geographer may send it again and keep the reports.
      if late.is_then_kept and trial.model.events() == earlier.events() {
        trial.keeps_reports = true
        trial.act(late.action)
        trial.keeps_reports = false
      }

      for (year, code) in earlier.counts.keys() { trial.withdraw(:north, year, code) }
    }
  })
}

type CopyingEdit = Action
  where it is :record_copy(_, _) | :correct_to_copy(_, _, _) | :change_year(_, _)

test "a copy of a change is refused just when it equals another, and the series is as if it weren't sent" (
  draft: office.Draft,
  edits: [(CopyingEdit, Bool); 6],
) {
  set_time_limit(120s)
  with_office(() => {
    var trial = Trial {}
    trial.act(:submit_all(:north, 2000, 1_000_000))
    for entry in draft.repeatable_entries() { trial.record(entry) }
    expect trial.ids.size == 2
    for how in office.Copying.all { trial.act(:record_copy(1, how)) }
    for (action, keeps_reports) in edits {
      trial.keeps_reports = keeps_reports
      trial.act(action)
    }

    check_series(trial.model, 2002)
  })
}

// ## Roles

// Each route, with the one role that may use it, or "" if all may.
const routes: List<(Str, Str, Str)> = [
  ("GET", "/accounts", "admin"),
  ("POST", "/accounts", "admin"),
  ("POST", "/accounts/99/token", "admin"),
  ("DELETE", "/accounts/99/token", "admin"),
  ("PUT", "/measures/visits", "admin"),
  ("POST", "/districts", "geographer"),
  ("PUT", "/districts/A", "geographer"),
  ("DELETE", "/districts/A", "geographer"),
  ("POST", "/changes", "geographer"),
  ("PUT", "/changes/1", "geographer"),
  ("DELETE", "/changes/1", "geographer"),
  ("POST", "/measures/visits/reports/2017", "reporter"),
  ("DELETE", "/measures/visits/reports/2017/A", "reporter"),
  ("GET", "/districts", ""),
  ("GET", "/maps/2017", ""),
  ("GET", "/changes", ""),
  ("GET", "/measures", ""),
  ("GET", "/measures/visits/reports/2017", ""),
  ("GET", "/measures/visits/series?from=2017&to=2018", ""),
]

test "each route is open to its own role, and to no stranger" {
  with_country("B", () => {
    callers = [("admin", admin()), ("geographer", gia()), ("reporter", nia()), ("analyst", ana())]
    for (method, path, allowed) in routes {
      expect anonymous().call(method, path, "").status() == 401
      for (role, client) in callers {
        status = client.call(method, path, "").status()
        if allowed == "" {
          expect status == 200
        } else {
          expect (status == 403) == (role != allowed) and status < 500
        }
      }
    }
  })
}

test "no route writes for a token that was revoked or replaced while the request was on its way" {
  with_server(() => {
    for (method, path, role) in routes.filter(route => route.0 != "GET") {
      id = new_account("eve", role, if role == "reporter" { "north" } else { none }).int_at("id")
      for ending in ["DELETE", "POST"] {
        expect status_if_token_ends(signed_in("eve", id), id, ending, method, path) == 401
      }
    }
  })
}

// This test finds the routes by itself, so it covers any that are added later. All users share the
// data, so a "customer" is just one of each role, with districts of their own to work on.
fn set_up_team(name: Str) -> Customer {
  geographer = add_account("{name} geographer", "geographer")
  reporter = add_account("{name} reporter", "reporter", name)
  analyst = add_account("{name} analyst", "analyst")
  outsider = add_account("{name} outsider", "reporter", "{name}-elsewhere")
  expect admin().put("/measures/visits", `{"name": "Clinic visits"}`).status() == 204

  (a, b) = ("A-{name}", "B-{name}")
  expect register(geographer, [a, b, "idle-{name}"], region: name).status() == 201
  expect register(geographer, ["spare-{name}"], is_on_first_map: false, region: name).status()
    == 201

  // The test repeats these requests, so no change is left as it was recorded.
  id = geographer.post("/changes", transfer(2022, a, b, "0.1", "0.2")).int_at("id")
  expect geographer.put("/changes/{id}", transfer(2023, a, b, "0.1", "0.2")).status() == 204
  kept =
    geographer.post("/changes?keep_reports=true", transfer(2022, a, b, "0.1", "0.2")).int_at("id")
  expect geographer.put("/changes/{kept}?keep_reports=true", transfer(2024, a, b, "0.1", "0.2"))
      .status()
    == 204
  rows = "{a}>{a} 9, {a}>{b} 1, {b}>{b} 9"
  redrawn = geographer.post("/changes", redrawing(2020, rows)).int_at("id")
  expect geographer.put("/changes/{redrawn}", redrawing(2021, rows)).status() == 204
  expect geographer.delete("/districts/spare-{name}").status() == 204
  description = json.object().put("name", name).put("region", name).finish()
  expect geographer.put("/districts/idle-{name}", description).status() == 204

  expect submit(reporter, 2017, [(a, 10)]).status() == 204
  expect submit(reporter, 2016, [(a, 10)]).status() == 204
  expect reporter.delete("/measures/visits/reports/2016/{a}").status() == 204
  expect analyst.get("/measures/visits/series?from=2017&to=2018").status() == 200

  Customer {
    people: [geographer, reporter, outsider, analyst],
    staff: [admin()],
    staff_only: ["/accounts/*", "PUT /measures/:measure"],
    refused: [(analyst, "POST PUT PATCH DELETE /*")],
    never_changes: [
      ([reporter, outsider, analyst, admin()], "select * from district"),
      (
        [reporter, outsider, analyst, admin()],
        "select * from boundary_change c full join flow on change_id = c.id",
      ),
      ([geographer, outsider, analyst, admin()], "select * from report"),
      ([geographer, reporter, outsider, analyst], "select account::text from account"),
    ],
  }
}

test "by any route, only geographers change the map, and only a region's staff its reports" {
  set_time_limit(5m)
  access_test.run(
    scene => with_server(scene),
    set_up_team,
    [:shared("/*")],
    read_rows: test_db.rows,
  )
}
