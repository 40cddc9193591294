// Changes that are recorded late, and the reports that they put in question.
import server/test_db
import ../main
import ./bodies { merger, split, transfer }
import ./calls { submit }
import ./country { ana, gia, nia, with_country }
import ./replies { figures_in, in_question, national_figure, refusal }

with main

const b_merges_into_a: Text = merger(2020, "A 0.6, B 0.4", "A")

test "a late merger doesn't turn a missing report into a zero" {
  with_country("A B C", later: "N P Q", () => {
    expect submit(nia(), 2020, [("A", 100), ("C", 10)]).status() == 204
    reply = gia().post("/changes", b_merges_into_a)
    expect national_figure(2020) == `? ["B"]`
    expect reply.status() == 409 and reply.text_at("code") == "reshaped_reports"
    expect reply.json_at("reports") == `[{"district":"A","first_year":2020,"last_year":2020}]`
    expect gia().get("/changes").int_at("changes.size") == 0

    expect gia().post("/changes?keep_reports=true", b_merges_into_a).status() == 201
    expect national_figure(2020) == "110 []"
  })
}

test "a late split doesn't count the new part's visits twice" {
  with_country("A B C", later: "N P Q", () => {
    change = split(2020, "A", "A 0.6, N 0.4")
    expect submit(nia(), 2020, [("A", 100), ("B", 50), ("C", 10)]).status() == 204
    reply = gia().post("/changes", change)
    too_soon = submit(nia(), 2020, [("N", 40)])
    expect national_figure(2020) == "160 []"
    expect refusal(too_soon) == "409 not_on_map N"
    expect in_question(reply) == "A 2020-2020"

    expect nia().delete("/measures/visits/reports/2020/A").status() == 204
    expect gia().post("/changes", change).status() == 201
    expect submit(nia(), 2020, [("A", 60), ("N", 40)]).status() == 204
    expect national_figure(2020) == "160 []"
  })
}

test "a change doesn't question earlier years' reports, or other districts'" {
  with_country("A B C", later: "N P Q", () => {
    expect submit(nia(), 2019, [("A", 1), ("B", 1)]).status() == 204
    expect submit(nia(), 2020, [("C", 1)]).status() == 204
    expect gia().post("/changes", transfer(2020, "A", "B")).status() == 201
  })
}

test "a change questions the reports of every measure, and of its districts' later parts" {
  with_country("A B C", later: "N P Q", () => {
    expect gia().post("/changes", split(2022, "B", "P 0.6, Q 0.4")).status() == 201
    for year in [2019, 2020] { expect submit(nia(), year, [("B", 1)]).status() == 204 }
    expect submit(nia(), 2021, [("B", 1)], measure: "births").status() == 204
    expect submit(nia(), 2023, [("P", 1), ("C", 1)]).status() == 204
    expect in_question(gia().post("/changes", transfer(2020, "A", "B")))
      == "B 2020-2021, P 2023-2023"
  })
}

test "a change reaches a district that later takes people from its own, and not one that gives" {
  with_country("A B C", later: "N P Q", () => {
    (from, to, listed) = each(("C", "B", "B 2023-2023"), ("B", "C", "B 2023-2023, C 2023-2023"))
    expect gia().post("/changes", transfer(2022, from, to)).status() == 201
    expect submit(nia(), 2021, [("C", 1)]).status() == 204
    expect submit(nia(), 2023, [("B", 1), ("C", 1)]).status() == 204
    expect in_question(gia().post("/changes", transfer(2020, "A", "B"))) == listed
  })
}

fn stored_reports() -> List<List<Text?>> {
  test_db.rows("select report::text from report order by measure, year, district")
}

test "a correction or a removal is refused for the reports that it questions, unless they're kept" {
  with_country("A B C", later: "N P Q", () => {
    expect gia().post("/changes", transfer(2020, "A", "B")).status() == 201
    for year in 2019..=2023 { expect submit(nia(), year, [("A", year)]).status() == 204 }
    reports = stored_reports()
    expect gia().put("/changes/1", transfer(2020, "A", "B", "0.2", "0.2")).status() == 204

    history = gia().get("/changes").body
    expect in_question(gia().put("/changes/1", transfer(2022, "A", "B"))) == "A 2020-2021"
    expect in_question(gia().put("/changes/1", transfer(1000, "A", "B"))) == "A 2019-2019"
    expect in_question(gia().put("/changes/1", transfer(2020, "A", "C"))) == "A 2020-2023"
    expect in_question(gia().put("/changes/1", transfer(2020, "B", "A"))) == "A 2020-2023"
    expect in_question(gia().delete("/changes/1")) == "A 2020-2023"
    expect gia().get("/changes").body == history

    expect gia().put("/changes/1?keep_reports=true", transfer(2020, "A", "C")).status() == 204
    expect in_question(gia().delete("/changes/1")) == "A 2020-2023"
    expect gia().delete("/changes/1?keep_reports=true").status() == 204
    expect gia().get("/changes").int_at("changes.size") == 0
    expect reports.size == 5 and stored_reports() == reports
  })
}

test "a merger's members can be listed in another order, with other shares" {
  with_country("A B C", later: "N P Q", () => {
    expect gia().post("/changes", b_merges_into_a).status() == 201
    expect submit(nia(), 2020, [("A", 1)]).status() == 204
    expect gia().put("/changes/1", merger(2020, "B 0.7, A 0.3", "A")).status() == 204
  })
}

test "the other refusals come first, and keeping reports lifts none of them" {
  with_country("A B C", later: "N P Q", () => {
    path = "/changes{each("", "?keep_reports=true")}"
    expect submit(nia(), 2020, [("A", 1), ("B", 1)]).status() == 204
    expect refusal(gia().post(path, b_merges_into_a)) == "409 stranded_report B"
    expect refusal(gia().post(path, transfer(2020, "A", "Z"))) == "409 unknown_district Z"
    expect refusal(gia().post(path, transfer(2020, "A", "N"))) == "409 not_on_map N"
    expect refusal(gia().post(path, split(2020, "A", "A 0.6, C 0.4"))) == "409 already_used C"
    expect gia().post(path, transfer(2020, "A", "A")).text_at("code") == "repeated_district"
    expect nia().post(path, transfer(2020, "A", "B")).status() == 403
  })
}

test "keep_reports is true or false, and nothing else" {
  with_country("A B C", later: "N P Q", () => {
    change = transfer(2020, "A", "B")
    expect gia().post("/changes?keep_reports=false", change).status() == 201
    for value in ["maybe", "", "1", "0", "on", "off", "yes", "TRUE", "true&keep_reports=false"] {
      expect gia().post("/changes?keep_reports={value}", change).status() == 400
      expect gia().put("/changes/1?keep_reports={value}", change).status() == 400
      expect gia().delete("/changes/1?keep_reports={value}").status() == 400
    }

    expect submit(nia(), 2020, [("A", 1)]).status() == 204
    another = transfer(2020, "A", "C")
    expect in_question(gia().post("/changes?keep_reports=false", another)) == "A 2020-2020"
  })
}

test "a refused change can be kept under the same idempotency key, and is recorded once" {
  with_country("A B C", later: "N P Q", () => {
    (retrying, change) = (gia().with_header("idempotency-key", "k"), transfer(2020, "A", "B"))
    expect submit(nia(), 2020, [("A", 1)]).status() == 204
    expect in_question(retrying.post("/changes", change)) == "A 2020-2020"
    for _ in 0..2 {
      expect retrying.post("/changes?keep_reports=true", change).status() == 201
    }

    expect gia().get("/changes").int_at("changes.size") == 1
  })
}

test "moving a change past another questions no report from the later of its years on" {
  with_country("A B", later: "N P Q", () => {
    for change in [merger(2020, "A 0.5, B 0.5", "A"), split(2021, "A", "A 0.2, N 0.8")] {
      expect gia().post("/changes", change).status() == 201
    }

    expect submit(nia(), 2022, [("A", 40), ("N", 160)]).status() == 204
    path = "/measures/visits/series?from=2022&to=2022&map=2019"
    expect figures_in(ana().get(path), 0) == "A=~100 B=~100"
    expect gia().put("/changes/1", merger(2022, "A 0.5, B 0.5", "A")).status() == 204
    expect figures_in(ana().get(path), 0) == "A=~180 B=~20"
  })
}

test "an unknown name in a change's query is ignored, so a misspelled keep_reports keeps nothing" {
  with_country("A B", later: "N P Q", () => {
    expect submit(nia(), 2019, [("A", 1000), ("B", 1000)]).status() == 204
    expect submit(nia(), 2020, [("A", 1000)]).status() == 204
    reply = gia().post("/changes?keep_report=true", transfer(2020, "B", "A", "0.5", "0.25"))
    expect in_question(reply) == "A 2020-2020"

    listed = gia().get("/changes?x=1")
    expect listed.status() == 200 and listed.int_at("changes.size") == 0
  })
}
