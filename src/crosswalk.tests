import ./history { Change }
import ./samples { merger, split, transfer }

// Such as "A: A1 0.6, A2 0.4", for each district of `year` in order.
fn shown(history: History, year: Year, map_year: Year) -> List<Text> {
  targets = history.map_of(map_year)
  lines = between(history, year, map_year).map((code, portions) => {
    parts = portions.map(portion => "{targets[portion.target]} {F64(portion.weight) / F64(whole)}")
    "{code}: {parts.join(", ")}"
  })

  lines.sorted()
}

fn three_changes() -> History {
  History.of(
    ["A", "B", "C"],
    [
      split(2018, "A", [("A1", 0.6), ("A2", 0.4)]),
      merger(2020, [("A2", 0.25), ("B", 0.75)], "D"),
      transfer(2022, "D", "C", 0.1, 0.2),
    ],
  )
}

test "shares multiply along the changes, forward in time" {
  expect shown(three_changes(), 2017, 2022)
    == ["A: A1 0.6, C 0.04, D 0.36", "B: C 0.1, D 0.9", "C: C 1"]
}

test "going back uses each piece's share of the district that it joined" {
  expect shown(three_changes(), 2022, 2017)
    == ["A1: A 1", "C: A 0.05, B 0.15, C 0.8", "D: A 0.25, B 0.75"]
}

test "between years with the same map, each district is itself" {
  expect shown(three_changes(), each(2020, 2021), each(2020, 2021))
    == ["A1: A1 1", "C: C 1", "D: D 1"]
}

test "a district whose parts merge again is whole" {
  history = History.of(
    ["A"],
    [
      split(2018, "A", [("B", 0.333333), ("C", 0.666667)]),
      merger(2020, [("B", 0.5), ("C", 0.5)], "D"),
    ],
  )

  expect shown(history, 2017, 2020) == ["A: D 1"] and shown(history, 2020, 2017) == ["D: A 1"]
}

test "a sliver of a sliver is still a portion" {
  slivers: List<Change> = List.filled_by(10, i => {
    split(2001 + i, "A", [("A", 0.000001), ("rest{i}", 0.999999)])
  })

  portions = between(History.of(["A"], slivers), 2000, 2010).get("A") else panic("A is on the map")
  expect portions.size == 11 and portions[0] == Portion { target: 0, weight: 1 }
}

test "a head count goes forward by its part of its old district, and back by its part of the new" {
  history =
    History.of(["A", "B"], [samples.redrawing(2020, [("A", "A", 7), ("A", "N", 3), ("B", "N", 9)])])
  expect shown(history, 2019, 2020) == ["A: A 0.7, N 0.3", "B: N 1"]
  expect shown(history, 2020, 2019) == ["A: A 1", "N: A 0.25, B 0.75"]
}

test "thirds keep 18 places, and make just a whole district when they merge again" {
  history = History.of(
    ["A"],
    [
      samples.redrawing(2020, [("A", "N", 1), ("A", "P", 1), ("A", "Q", 1)]),
      merger(2021, [("N", 0.4), ("P", 0.3), ("Q", 0.3)], "Z"),
    ],
  )

  expect between(history, 2019, 2020)["A"].map(portion => portion.weight)
    == [333_333_333_333_333_334; 3]
  expect between(history, 2019, 2021)["A"] == [Portion { target: 0, weight: whole }]
}
