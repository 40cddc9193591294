// Changes that are given as a table of head counts.
import ../main
import ./bodies { merger, pieces, redrawing, split }
import ./calls { series_on, submit }
import ./country { gia, nia, with_country }
import ./replies { figure_at, figures_in, groups_in, in_question, map_of, refusal }

with main

const n_from_two_parents: Str = "A>A 6000, A>N 3000, B>B 4000, B>N 1000"

test "a district is carved from two parents, and the rest of the table is left exact" {
  with_country("A B C D", later: "N P Q", () => {
    expect gia().post("/changes", redrawing(2020, "{n_from_two_parents}, D>D 500")).status() == 201
    expect submit(nia(), 2019, [("A", 1000), ("B", 501), ("C", 70), ("D", 9)]).status() == 204
    reply = series_on(2020)
    expect figures_in(reply, 0) == "A=~667 B=~401 C=70 D=9 N=~433"
    expect figure_at(reply, "national.0") == "1580"
    expect groups_in(reply) == "A+B=A+B+N C=C D=D"

    expect submit(nia(), 2020, [("A", 700), ("B", 400), ("N", 402)]).status() == 204
    expect figures_in(series_on(2019), 1) == "A=~1002 B=~500 C=? D=?"

    expect gia().post("/changes", merger(2021, "A 0.4, B 0.3, N 0.3", "P")).status() == 201
    expect figures_in(series_on(2021), 0) == "C=70 D=9 P=1501"
  })
}

test "nobody passes through a district of a redrawing" {
  with_country("A B C D", later: "N P Q", () => {
    chain = redrawing(2020, "C>C 4000, C>B 1000, B>B 4500, B>A 500, A>A 2000")
    expect gia().post("/changes", chain).status() == 201
    expect submit(nia(), 2019, [("A", 200), ("B", 100)]).status() == 204
    reply = series_on(2020)
    expect figures_in(reply, 0) == "A=~210 B=~? C=~? D=?"
    expect [0, 1, 2].map(at => reply.json_at("districts.{at}.series.0.missing"))
      == ["[]", `["C"]`, `["C"]`]
  })
}

test "a new code or a merger in a redrawing needs no estimate" {
  with_country("A B C D", later: "N P Q", () => {
    expect gia().post("/changes", redrawing(2020, "A>P 10, B>N 5, C>N 7")).status() == 201
    expect map_of(2020) == "D N P"
    expect submit(nia(), 2019, [("A", 11), ("B", 20), ("C", 30)]).status() == 204
    expect figures_in(series_on(2020), 0) == "D=? N=50 P=11"
    expect groups_in(series_on(2020)) == "A=P B+C=N D=D"
  })
}

test "a redrawing's shares aren't cut to six places" {
  with_country("A B C D", later: "N P Q", () => {
    expect gia().post("/changes", redrawing(2020, "A>Q 1, A>P 1, A>N 1")).status() == 201
    expect submit(nia(), 2019, [("A", 1_000_000_000_000)]).status() == 204
    expect figures_in(series_on(2020), 0)
      == "B=? C=? D=? N=~333333333334 P=~333333333333 Q=~333333333333"
  })
}

test "a single person links two districts" {
  with_country("A B C D", later: "N P Q", () => {
    expect gia().post("/changes", redrawing(2020, "A>A 1999999999, A>B 1, B>B 5")).status() == 201
    expect submit(nia(), 2019, [("B", 8)]).status() == 204
    reply = series_on(2020)
    expect figures_in(reply, 0) == "A=~? B=~? C=? D=?"
    expect reply.json_at("districts.1.series.0.missing") == `["A"]`
  })
}

test "a redrawing is listed by its pairs that have people, and empty land links nothing" {
  with_country("A B C D", later: "N P Q", () => {
    expect gia()
        .post("/changes", redrawing(2020, "A>N 200, A>A 600, A>N 200, A>B 0, B>B 900"))
        .status()
      == 201
    expect gia().get("/changes").json_at("changes.0")
      == `{"id":1,"year":2020,"kind":"redrawing","pieces":`
        + pieces("A>A 600, A>N 400, B>B 900")
        + "}"
    expect submit(nia(), 2019, [("A", 10), ("B", 8)]).status() == 204
    expect figures_in(series_on(2020), 0) == "A=~6 B=8 C=? D=? N=~4"
    expect groups_in(series_on(2020)) == "A=A+N B=B C=C D=D"
  })
}

test "a redrawing and its corrections question only the reports of districts that change" {
  with_country("A B C D", later: "N P Q", () => {
    for year in [2020, 2021] {
      expect submit(nia(), year, [("A", 1), ("D", 1)]).status() == 204
    }

    rows = "{n_from_two_parents}, D>D 500"
    expect in_question(gia().post("/changes", redrawing(2020, rows))) == "A 2020-2021"
    id = gia().post("/changes?keep_reports=true", redrawing(2020, rows)).int_at("id")

    expect in_question(gia().put("/changes/{id}", redrawing(2021, rows))) == "A 2020-2020"
    expect in_question(gia().put("/changes/{id}", redrawing(2020, "{rows}, D>N 50")))
      == "A 2020-2021, D 2020-2021"
    expect in_question(gia().delete("/changes/{id}")) == "A 2020-2021"

    recounted = "A>A 6000, A>N 3500, B>B 4000, B>N 1000"
    expect gia().put("/changes/{id}", redrawing(2020, recounted)).status() == 204
    expect gia().get("/changes").json_at("changes.0.pieces") == pieces(recounted)
  })
}

test "a table that makes no sense gets 400, and records nothing" {
  with_country("A B C D", later: "N P Q", () => {
    expect refusal(gia().post("/changes", redrawing(2020, "A>A 5, A>N 0"))) == "400 no_people N"
    expect refusal(gia().post("/changes", redrawing(2020, "A>B 5, B>A 5"))) == "400 nobody_stays A"
    for (rows, code) in [
      ("A>A 5", "nothing_changes"),
      ("", "nothing_changes"),
      ("Z>Z 5", "nothing_changes"),
      ("A>N 10000000000, B>B 1", "too_many_people"),
    ] {
      reply = gia().post("/changes", redrawing(2020, rows))
      expect reply.status() == 400 and reply.text_at("code") == code
    }

    for people in ["-1", "1.5", "10000000001", "null", `"5"`] {
      expect gia().post("/changes", redrawing(2020, "A>N {people}")).status() == 400
    }

    expect gia().get("/changes").int_at("changes.size") == 0
    expect gia().post("/changes", redrawing(2020, "A>N 10000000000")).status() == 201
  })
}

test "a table that doesn't fit the map or the reports gets 409, and records nothing" {
  with_country("A B C D", later: "N P Q", () => {
    expect refusal(gia().post("/changes", redrawing(2020, "A>A 5, A>B 5"))) == "409 already_used B"
    expect refusal(gia().post("/changes", redrawing(2020, "A>N 5, Q>Q 5"))) == "409 not_on_map Q"
    expect refusal(gia().post("/changes", redrawing(2020, "A>Z 5"))) == "409 unknown_district Z"
    expect submit(nia(), 2020, [("A", 1)]).status() == 204
    expect refusal(gia().post("/changes", redrawing(2020, "A>P 5"))) == "409 stranded_report A"
    expect gia().get("/changes").int_at("changes.size") == 0
  })
}

test "an unchanged district has to stay on the map until its redrawing is corrected or removed" {
  with_country("A B C D", later: "N P Q", () => {
    expect gia().post("/changes", redrawing(2020, "A>N 5, D>D 5")).status() == 201
    expect refusal(gia().post("/changes", redrawing(2019, "D>P 5"))) == "409 not_on_map D"
    expect gia().delete("/districts/D").status() == 409

    (method, body) = each(("PUT", split(2020, "A", "A 0.6, N 0.4")), ("DELETE", ""))
    expect gia().call(method, "/changes/1", body).status() == 204
    expect not gia().get("/changes").contains("pieces")
    expect gia().delete("/districts/D").status() == 204
  })
}

test "a table over 2 MB gets 413, and parts that share no district give the same series" {
  with_country("A B C D", later: "N P Q", () => {
    expect submit(nia(), 2019, [("A", 1000), ("B", 501), ("C", 70), ("D", 9)]).status() == 204
    parts = [n_from_two_parents, "C>C 2, C>P 1"]
    whole = redrawing(2020, "{parts.join(", ")}, D>D 500, A>C 0")
    expect gia().post("/changes", whole.pad_end(2_000_001)).status() == 413

    id = gia().post("/changes", whole.pad_end(2_000_000)).int_at("id")
    as_one = series_on(2020).body
    expect gia().delete("/changes/{id}").status() == 204
    for rows in parts {
      expect gia().post("/changes", redrawing(2020, rows)).status() == 201
    }

    expect series_on(2020).body == as_one
  })
}

test "a table that forgets who stays ends that district, until it's corrected" {
  with_country("A B", later: "N P Q", () => {
    expect submit(nia(), 2019, [("A", 1000), ("B", 1000)]).status() == 204
    expect gia().post("/changes", redrawing(2020, "A>B 100, B>B 900")).status() == 201
    expect map_of(2020) == "B" and figures_in(series_on(2020), 0) == "B=2000"

    expect gia().put("/changes/1", redrawing(2020, "A>A 300, A>B 100, B>B 900")).status() == 204
    expect figures_in(series_on(2020), 0) == "A=~750 B=~1250"
  })
}
