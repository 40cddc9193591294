// Requests that arrive together.
import tasks
import server/scenarios { Call, Reply }
import server/test_db
import ../main { with_server }
import ./bodies { merger, split, transfer }
import ./calls { add_account, reports_of, submission, submit }
import ./country { admin, gia, nia, sam, with_country }
import ./replies { in_question, map_of }
import ./three_changes { after_three_changes, before_three_changes, merger_into_d, split_of_a }

with main

// Sends the calls at once, in many orders.
fn race_for_replies(calls: [Call]) -> List<Reply> {
  simulate(only: [], () => tasks.map_index(calls.size, i => calls[i].send()))
}

// The same, where only their statuses matter.
fn race(calls: [Call]) -> List<Int> { race_for_replies(calls).map(reply => reply.status()) }

fn with_a_split(scene: fn()) {
  with_country("A B", later: "A1 A2 D", () => {
    expect gia().post("/changes", split_of_a).status() == 201
    scene()
  })
}

// Such as "A=10", for each saved report.
fn saved_reports(year: Int) -> List<Text> {
  reply = reports_of(year)
  List.filled_by(reply.int_at("reports.size"), i => {
    "{reply.text_at("reports.{i}.district")}={reply.int_at("reports.{i}.count")}"
  })
}

// ## Reports

test "submissions at once are each saved whole" {
  after_three_changes(() => {
    statuses = race([
      submission(nia(), 2017, [("A", 0), ("B", 0)]),
      submission(nia(), 2017, [("A", 1), ("B", 1)]),
      submission(sam(), 2017, [("C", 7)]),
    ])

    saved = reports_of(2017)
    expect statuses == [204, 204, 204] and saved.json_at("missing") == `["E"]`
    expect saved.int_at("reports.0.count") == saved.int_at("reports.1.count")
  })
}

test "a report that's withdrawn as it's replaced is found, whichever comes first" {
  with_a_split(() => {
    expect submit(nia(), 2017, [("B", 1)]).status() == 204
    withdrawal = nia().new_request("DELETE", "/measures/visits/reports/2017/B", "")
    expect race([submission(nia(), 2017, [("B", 2)]), withdrawal]) == [204, 204]
    expect saved_reports(2017).join(" ") is "" | "B=2"
  })
}

test "as a district moves to another region, its old staff never undo its new staff's report" {
  with_a_split(() => {
    expect submit(nia(), 2017, [("B", 1)]).status() == 204
    withdraws = each(false, true)
    [moved, by_old, by_new] = race([
      gia().new_request("PUT", "/districts/B", `{"name": "B", "region": "south"}`),
      if withdraws {
        nia().new_request("DELETE", "/measures/visits/reports/2017/B", "")
      } else {
        submission(nia(), 2017, [("B", 2)])
      },
      submission(sam(), 2017, [("B", 3)]),
    ]) else panic("each call has a status")

    expect moved == 204 and by_new is 204 | 403
    expect by_old == 204 or by_old == if withdraws { 404 } else { 403 }
    expect saved_reports(2017).join(" ") == match (by_old, by_new) {
      (_, 204) => "B=3"
      (204, _) => if withdraws { "" } else { "B=2" }
      else => "B=1"
    }
  })
}

// ## A report and an edit of the map

test "of a split and a report for the district that it ends, sent at once, one is saved" {
  before_three_changes(() => {
    statuses =
      race([gia().new_request("POST", "/changes", split_of_a), submission(nia(), 2018, [("A", 1)])])

    expect statuses == [201, 409] or statuses == [409, 204]
  })
}

// Either the edit and no report, or the report and the map as it was.
fn check_one_is_saved(edit_call: Call, year: Int, code: Str) {
  statuses = race([edit_call, submission(nia(), year, [(code, 5)])])
  is_reported = statuses == [409, 204]
  expect is_reported or statuses == [204, 409]
  expect saved_reports(year).size == if is_reported { 1 } else { 0 }
  expect map_of(year).words().has(code) == is_reported
}

test "of a report and a correction that would end its district sooner, one is saved" {
  with_a_split(() => {
    sooner = gia().new_request("PUT", "/changes/1", split(2017, "A", "A1 0.6, A2 0.4"))
    check_one_is_saved(sooner, 2017, "A")
  })
}

test "of a report and a correction that would leave out its district, one is saved" {
  with_a_split(() => {
    without_it = gia().new_request("PUT", "/changes/1", split(2018, "A", "D 0.6, A2 0.4"))
    check_one_is_saved(without_it, 2018, "A1")
  })
}

test "of a report and the removal of the change that created its district, one is saved" {
  with_a_split(() => {
    check_one_is_saved(gia().new_request("DELETE", "/changes/1", ""), 2018, "A1")
  })
}

test "of a report and the removal of its district, one is saved" {
  with_a_split(() => {
    check_one_is_saved(gia().new_request("DELETE", "/districts/B", ""), 2018, "B")
  })
}

// If the edit comes first, the reports are for the new shapes. If they do, it's refused for both.
fn check_one_comes_first(edit_call: Call) {
  history = admin().get("/changes").body
  replies = race_for_replies([edit_call, submission(nia(), 2020, [("A", 1), ("B", 2)])])
  expect replies[1].status() == 204 and saved_reports(2020) == ["A=1", "B=2"]
  if admin().get("/changes").body == history {
    expect in_question(replies[0]) == "A 2020-2020, B 2020-2020"
  } else {
    expect replies[0].status() is 201 | 204
  }
}

test "a new change and the reports that it would question act as if one came first" {
  with_country("A B C", later: "N P Q", () => {
    check_one_comes_first(gia().new_request("POST", "/changes", transfer(2020, "A", "B")))
  })
}

test "a correction or a removal and the reports that it would question act as if one came first" {
  with_country("A B C", later: "N P Q", () => {
    expect gia().post("/changes", transfer(2020, "A", "B")).status() == 201
    (method, body) = each(("PUT", transfer(2021, "A", "B")), ("DELETE", ""))
    check_one_comes_first(gia().new_request(method, "/changes/1", body))
  })
}

// ## Two edits of the history

test "of two changes at once that contradict each other, one is recorded" {
  before_three_changes(() => {
    rivals = [split_of_a, merger(2020, "A 0.25, B 0.75", "D")]
    statuses = race(rivals.map(change => gia().new_request("POST", "/changes", change)))
    expect statuses.sorted() == [201, 409]
    expect gia().get("/changes").int_at("changes.size") == 1
  })
}

test "of a change and the removal of one that it relies on, one is saved" {
  with_a_split(() => {
    statuses = race([
      gia().new_request("DELETE", "/changes/1", ""),
      gia().new_request("POST", "/changes", merger_into_d),
    ])

    expect (statuses, map_of(2020)) is ([204, 409], "A B") | ([409, 201], "A1 D")
  })
}

test "of two requests at once that would leave two changes equal, one is saved" {
  with_country("A B C", later: "N P Q", () => {
    for year in [2021, 2022] {
      expect gia().post("/changes", transfer(year, "A", "B", "0.5", "0.5")).status() == 201
    }

    change = transfer(2020, "A", "B", "0.5", "0.5")
    calls = [1, 2].map(id => {
      if each(false, true) {
        gia().new_request("PUT", "/changes/{id}", change)
      } else {
        gia().new_request("POST", "/changes", change)
      }
    })

    expect race(calls).sorted() is [201 | 204, 409]
    expect test_db.rows("select id from boundary_change where year = 2020").size == 1
  })
}

// ## Admins

test "of two admins who revoke each other's tokens at once, one is left" {
  with_server(() => {
    (eve, ida) = (add_account("eve", "admin"), add_account("ida", "admin"))
    statuses = race([
      eve.new_request("DELETE", "/accounts/3/token", ""),
      ida.new_request("DELETE", "/accounts/2/token", ""),
    ])

    expect statuses.sorted() == [204, 401]
  })
}
