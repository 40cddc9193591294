// Changes that are entered twice.
import ../main
import ./bodies { redrawing, split, transfer }
import ./calls { series_on, submit, unchecked_write }
import ./country { gia, nia, with_country }
import ./replies { duplicated, figures_in, refusal }

with main

fn half_of_a_moves(year: Int = 2020) -> Text { transfer(year, "A", "B", "0.5", "0.5") }

test "a transfer that's entered twice is applied once" {
  with_country("A B C", later: "N P Q", () => {
    expect submit(nia(), 2019, [("A", 1000), ("B", 1000)]).status() == 204
    for _ in 0..2 {
      reply = gia().with_header("idempotency-key", "k").post("/changes", half_of_a_moves())
      expect reply.status() == 201 and reply.body == `{"id":1}`
    }

    expect duplicated(gia().post("/changes", half_of_a_moves())) == 1
    expect submit(nia(), 2020, [("A", 500)]).status() == 204
    for query in ["", "?keep_reports=true"] {
      expect duplicated(gia().post("/changes{query}", half_of_a_moves())) == 1
    }

    expect gia().get("/changes").int_at("changes.size") == 1
    expect figures_in(series_on(2020), 0) == "A=~500 B=~1500 C=?"
  })
}

test "a change can't be corrected to equal another, but may differ in its year or one share" {
  with_country("A B C", later: "N P Q", () => {
    expect submit(nia(), 2019, [("A", 1000), ("B", 1000)]).status() == 204
    for year in [2020, 2021] {
      expect gia().post("/changes", half_of_a_moves(year)).status() == 201
    }

    expect duplicated(gia().put("/changes/2", half_of_a_moves())) == 1
    expect duplicated(gia().put("/changes/1", transfer(2021, "A", "B", "0.500", "0.500"))) == 2
    expect gia().put("/changes/1", half_of_a_moves()).status() == 204

    near_copy = transfer(2020, "A", "B", "0.5", "0.2")
    expect gia().post("/changes", near_copy).status() == 201

    change = split(2022, "A", "A 0.6, N 0.4")
    expect gia().post("/changes", change).status() == 201
    expect refusal(gia().post("/changes", change)) == "409 already_used N"
  })
}

test "a redrawing that's entered twice is applied once, however its table is laid out" {
  with_country("A B C", later: "N P Q", () => {
    expect submit(nia(), 2019, [("A", 1000), ("B", 1000)]).status() == 204
    for rows in ["A>A 500, A>N 500", "A>A 250, A>N 250, N>N 500"] {
      expect gia().post("/changes", redrawing(2020, rows)).status() == 201
    }

    again = redrawing(2020, "N>N 500, A>N 100, B>B 7, A>A 250, A>N 150, N>A 0")
    expect duplicated(gia().post("/changes", again)) == 2
    expect figures_in(series_on(2020), 0) == "A=~250 B=1000 C=? N=~750"
  })
}

test "a correction that would strand a report is refused for that, and not as a duplicate" {
  with_country("A B C", later: "N P Q", () => {
    for change in [half_of_a_moves(), split(2020, "C", "C 0.6, N 0.4")] {
      expect gia().post("/changes", change).status() == 201
    }

    expect submit(nia(), 2020, [("N", 1)]).status() == 204
    expect refusal(gia().put("/changes/2", half_of_a_moves())) == "409 stranded_report N"
  })
}

test "duplicates that are already stored stay, and block no other edit" {
  with_country("A B C", later: "N P Q", () => {
    expect submit(nia(), 2019, [("A", 1000), ("B", 1000)]).status() == 204
    for year in 2020..=2022 {
      expect gia().post("/changes", half_of_a_moves(year)).status() == 201
    }

    expect unchecked_write("update boundary_change set year = 2020") == "saved"
    expect figures_in(series_on(2020), 0) == "A=~125 B=~1875 C=?"

    expect gia().post("/changes", transfer(2020, "B", "C")).int_at("id") == 4
    expect gia().put("/changes/4", transfer(2020, "C", "B")).status() == 204
    expect duplicated(gia().put("/changes/4", half_of_a_moves())) == 1
    expect gia().delete("/changes/4").status() == 204

    expect duplicated(gia().put("/changes/1", half_of_a_moves())) == 2
    expect gia().delete("/changes/1").status() == 204
    expect gia().put("/changes/3", half_of_a_moves(2021)).status() == 204
    expect figures_in(series_on(2020), 0) == "A=~500 B=~1500 C=?"
  })
}
