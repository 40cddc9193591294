import ./descriptions { Kind }
import ./history { Change }
import ./samples

fn recorded(id: Int, kind: Kind, change: Change) -> RecordedChange {
  RecordedChange { id, year: change.year, kind, flows: change.flows }
}

fn transfer(id: Int, year: Year, from: Code, to: Code) -> RecordedChange {
  recorded(id, :transfer, samples.transfer(year, from, to, 0.1, 0.1))
}

fn split(id: Int, year: Year, from: Code, larger: Code, smaller: Code) -> RecordedChange {
  recorded(id, :split, samples.split(year, from, [(larger, 0.6), (smaller, 0.4)]))
}

// Each pair has one person.
fn redrawing(id: Int, year: Year, pairs: [(Code, Code)]) -> RecordedChange {
  recorded(id, :redrawing, samples.redrawing(year, pairs.map(((from, to)) => (from, to, 1))))
}

// What an edit of change 5 puts in question, such as "A 2020, B 2021, until 2022".
fn questioned(before: [RecordedChange], after: [RecordedChange]) -> Text {
  found = in_question(before, after, 5)
  var parts = found.first_years.map((code, year) => "{code} {year}").sorted()
  if found.ends is some(ends) { parts.push("until {ends}") }
  parts.join(", ")
}

test "a change reaches those who take people from its districts, from the year that they do" {
  later: List<RecordedChange> = [
    transfer(1, 2021, "D", "B"),
    split(2, 2022, "B", "P", "Q"),
    transfer(3, 2023, "P", "A"),
    transfer(4, 9999, "Q", "C"),
  ]

  whole = [transfer(5, 2020, "A", "B")] + later
  expect questioned(later, whole) == "A 2020, B 2020, C 9999, P 2022, Q 2022"
  expect questioned(whole, later) == questioned(later, whole)
  expect questioned([], []) == ""
}

test "in its own year, a change is only passed on by those that take effect after it" {
  (earlier, later) = (transfer(4, 2020, "B", "C"), transfer(6, 2020, "B", "D"))
  expect questioned([earlier, transfer(5, 2020, "A", "B"), later], [earlier, later])
    == "A 2020, B 2020, D 2020"
}

test "a correction that keeps its districts only questions the years that it moves across" {
  was = [split(5, 2020, "A", "A", "N")]
  expect questioned(was, [split(5, 2020, "A", "N", "A")]) == "until 2020"
  expect questioned(was, [split(5, 2022, "A", "A", "N")]) == "A 2020, N 2020, until 2022"
  expect questioned(was, [split(5, 2018, "A", "N", "A")]) == "A 2018, N 2018, until 2020"
}

test "any other correction questions all that either version reaches" {
  was = [transfer(5, 2020, "A", "B")]
  expect questioned(was, [transfer(5, 2020, "B", "A")]) == "A 2020, B 2020"
  expect questioned(was, [transfer(5, 2022, "A", "C")]) == "A 2020, B 2020, C 2022"
  expect questioned(was, [split(5, 2018, "A", "A", "N")]) == "A 2018, B 2020, N 2018"
}

test "a district comes out of a redrawing if it gives or takes anyone, or has a new code" {
  table_of_all = redrawing(5, 2020, [("A", "A"), ("A", "B"), ("B", "B"), ("C", "P"), ("D", "D")])
  expect questioned([], [table_of_all]) == "A 2020, B 2020, P 2020"
}

test "a later redrawing passes a change on by one pair, and not along a chain of them" {
  chain = redrawing(1, 2022, [("B", "B"), ("B", "C"), ("C", "C"), ("C", "D"), ("D", "D")])
  expect questioned([chain], [transfer(5, 2020, "A", "B"), chain]) == "A 2020, B 2020, C 2022"
}

test "a corrected redrawing is alike if it's still one, with the same pairs but for the unchanged" {
  was = [redrawing(5, 2020, [("A", "A"), ("A", "N"), ("D", "D")])]
  expect questioned(was, [redrawing(5, 2020, [("A", "N"), ("A", "A"), ("C", "C")])]) == "until 2020"
  expect questioned(was, [redrawing(5, 2020, [("A", "N"), ("D", "D")])]) == "A 2020, N 2020"
  expect questioned(was, [split(5, 2020, "A", "A", "N")]) == "A 2020, N 2020"
}
