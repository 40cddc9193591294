// Recording, correcting and removing changes.
import ../main
import ./bodies { split, transfer }
import ./calls { series_on, submit }
import ./country { gia, nia, with_country }
import ./replies { duplicated, figures_in, map_of, refusal }
import ./three_changes { after_three_changes, before_three_changes, merger_into_d, split_of_a }

with main

test "recorded changes give each year its map" {
  after_three_changes(() => {
    expect map_of(2017) == "A B C E"
      and map_of(2018) == "A1 A2 B C E"
      and map_of(2022) == "A1 C D E"
    expect gia().get("/districts").int_at("districts.size") == 7
    expect gia().get("/changes").json_at("changes.2.flows.1")
      == `{"from":"D","to":"C","share_of_from":0.100000,"share_of_to":0.200000}`
  })
}

test "a change that makes no sense is refused, and leaves nothing behind" {
  before_three_changes(() => {
    expect gia().post("/changes", split(2018, "A", "A1 0.6, A2 0.3")).text_at("code")
      == "shares_do_not_add_up"
    for share in ["0", "-0.1", "1", "1.5", "0.1000001"] {
      expect gia().post("/changes", transfer(2022, "D", "C", share, "0.2")).status() == 400
    }

    expect refusal(gia().post("/changes", split(2018, "A", "A1 0.6, Z 0.4")))
      == "409 unknown_district Z"
    expect refusal(gia().post("/changes", split(2018, "A", "A1 0.6, B 0.4")))
      == "409 already_used B"
    expect refusal(gia().post("/changes", merger_into_d)) == "409 not_on_map A2"
    expect gia().get("/changes").int_at("changes.size") == 0
  })
}

test "a transfer that's sent again with its key is recorded once, even if a reply was lost" {
  before_three_changes(() => {
    retrying = gia().with_header("idempotency-key", "k")
    change = transfer(2022, "B", "C", "0.1", "0.2")
    _ = simulate(only: [:lost_reply], () => retrying.post("/changes", change))
    expect retrying.post("/changes", change).status() == 201
    expect gia().get("/changes").int_at("changes.size") == 1
  })
}

test "a change that would strand a report waits until that's withdrawn" {
  before_three_changes(() => {
    for year in [2017, 2018] { expect submit(nia(), year, [("A", 10)]).status() == 204 }
    expect refusal(gia().post("/changes", split_of_a)) == "409 stranded_report A"
    expect nia().delete("/measures/visits/reports/2018/A").status() == 204
    expect gia().post("/changes", split_of_a).status() == 201
  })
}

test "a change can be corrected or removed, unless a later change or a report relies on it" {
  after_three_changes(() => {
    expect submit(nia(), 2019, [("A1", 5)]).status() == 204

    expect gia().put("/changes/1", split(2016, "A", "A1 0.6, A2 0.4")).status() == 204
    expect map_of(2016) == "A1 A2 B C E"
    expect refusal(gia().put("/changes/1", split(2021, "A", "A1 0.6, A2 0.4")))
      == "409 not_on_map A2"
    expect refusal(gia().put("/changes/1", split(2020, "A", "A1 0.6, A2 0.4")))
      == "409 stranded_report A1"
    expect refusal(gia().put("/changes/1", split(2018, "A", "A 0.6, A2 0.4")))
      == "409 stranded_report A1"
    expect gia().put("/changes/9", split_of_a).status() == 404
    expect gia().delete("/changes/9").status() == 404

    expect refusal(gia().delete("/changes/2")) == "409 not_on_map D"
    expect gia().delete("/changes/3").status() == 204 and gia().delete("/changes/2").status() == 204
    expect refusal(gia().delete("/changes/1")) == "409 stranded_report A1"
    expect map_of(2030) == "A1 A2 B C E"
  })
}

test "a year's changes take effect in the order they were recorded, until one is recorded again" {
  with_country("A B", later: "N P Q", () => {
    expect submit(nia(), 2019, [("A", 1000), ("B", 1000)]).status() == 204
    (halving, move) = (split(2020, "A", "A 0.5, N 0.5"), transfer(2020, "B", "A", "0.5", "0.25"))
    for change in [halving, move] { expect gia().post("/changes", change).status() == 201 }
    expect figures_in(series_on(2020), 0) == "A=~1000 B=~500 N=~500"
    expect duplicated(gia().put("/changes/1", move)) == 2

    expect gia().delete("/changes/1").status() == 204
    expect gia().post("/changes", halving).status() == 201
    expect figures_in(series_on(2020), 0) == "A=~750 B=~500 N=~750"
  })
}
