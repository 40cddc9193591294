import ./samples { merger, split, transfer }
import ./terms { Share }

fn map_text(history: History, year: Year) -> Text { history.map_of(year).join(" ") }

test "each year's map shows the changes up to that year, in whatever order they were recorded" {
  history = History.of(
    ["C", "B", "A"],
    [
      merger(2020, [("A2", 0.5), ("B", 0.5)], "D"),
      transfer(2022, "D", "C", 0.1, 0.2),
      split(2018, "A", [("A1", 0.6), ("A2", 0.4)]),
    ],
  )

  expect map_text(history, 1000) == "A B C" and map_text(history, 2017) == "A B C"
  expect map_text(history, 2018) == "A1 A2 B C" and map_text(history, 2019) == "A1 A2 B C"
  expect map_text(history, 2020) == "A1 C D" and map_text(history, 9999) == "A1 C D"
  expect history.between(2018, 2022).map(change => change.year) == [2020, 2022]
  expect not history.is_on_map("unknown", 2020)
}

test "a district may keep its code through a split or a merger" {
  history = History.of(
    ["A", "B"],
    [split(2018, "A", [("A", 0.6), ("C", 0.4)]), merger(2020, [("B", 0.5), ("C", 0.5)], "B")],
  )

  expect map_text(history, 2018) == "A B C" and map_text(history, 2020) == "A B"
}

test "changes in one year take effect in turn" {
  first = split(2020, "A", [("A1", 0.5), ("T", 0.5)])
  second = merger(2020, [("T", 0.5), ("B", 0.5)], "B")
  history = History.of(["A", "B"], [first, second])
  expect map_text(history, 2019) == "A B" and map_text(history, 2020) == "A1 B"
  expect History.of(["A", "B"], [second, first]) fails :not_on_map("T", 2020)
}

fn after_a_split(change: Change) -> History {
  History.of(["A", "B", "C"], [split(2018, "A", [("A1", 0.5), ("A2", 0.5)]), change])
}

test "a change can't take from a district that has ended or hasn't begun" {
  expect after_a_split(transfer(2019, "A", "B", 0.1, 0.1)) fails :not_on_map("A", 2019)
  expect after_a_split(transfer(2017, "B", "A1", 0.1, 0.1)) fails :not_on_map("A1", 2017)
  expect after_a_split(merger(2017, [("A", 0.5), ("B", 0.5)], "B")) fails :not_on_map("A", 2018)
}

test "a change can't create a district that is or was on a map" {
  halves: List<(Code, Share)> = [("A1", 0.5), ("A2", 0.5)]
  expect after_a_split(merger(2019, halves, "A")) fails :already_used("A", 2019)
  expect after_a_split(merger(2019, halves, "B")) fails :already_used("B", 2019)
}
