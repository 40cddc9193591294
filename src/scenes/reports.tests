// Submitting and withdrawing reports.
import server/test_db
import ../main
import ./calls { reports_of, submit }
import ./country { gia, nia, sam }
import ./replies { refusal }
import ./three_changes { after_three_changes }

with main

test "a report can be submitted, replaced and withdrawn" {
  after_three_changes(() => {
    expect submit(nia(), 2017, [("A", 10), ("B", 0)]).status() == 204
    expect submit(nia(), 2017, [("A", 12)]).status() == 204
    expect reports_of(2017).int_at("reports.0.count") == 12
    expect reports_of(2017).int_at("reports.0.submitted_by") == 3
    expect reports_of(2017).json_at("missing") == `["C","E"]`

    expect nia().delete("/measures/visits/reports/2017/A").status() == 204
    expect nia().delete("/measures/visits/reports/2017/A").status() == 404
    expect reports_of(2017).json_at("missing") == `["A","C","E"]`
  })
}

test "a submission with one bad total saves none" {
  after_three_changes(() => {
    expect refusal(submit(nia(), 2018, [("B", 1), ("A", 1)])) == "409 not_on_map A"
    expect refusal(submit(nia(), 2017, [("B", 1), ("A1", 1)])) == "409 not_on_map A1"
    expect refusal(submit(nia(), 2017, [("B", 1), ("B", 2)])) == "400 repeated_district B"
    expect submit(nia(), 2017, [("B", 1), ("A", -1)]).status() == 400
    expect submit(nia(), 2017, [("B", 1), ("A", 1_000_000_000_001)]).status() == 400
    expect submit(nia(), 2017, [("B", 1)], measure: "vists").status() == 404
    for count in ["null", "1.5"] {
      body = `{"reports": [{"district": "A", "count": ` + count + "}]}"
      expect nia().post("/measures/visits/reports/2017", body).status() == 400
    }

    expect test_db.rows("select count from report").is_empty()
  })
}

test "only a region's own staff change its reports" {
  after_three_changes(() => {
    expect submit(nia(), 2017, [("A", 10)]).status() == 204
    expect refusal(submit(sam(), 2017, [("C", 1), ("A", 1)])) == "403 other_region A"
    expect sam().delete("/measures/visits/reports/2017/A").status() == 404
    expect submit(gia(), 2017, [("A", 1)]).status() == 403
    expect reports_of(2017).int_at("reports.size") == 1
    expect reports_of(2017).int_at("reports.0.count") == 10
  })
}
