import ./crosswalk { Weight }

fn source(count: Count?, weights: [(Size, Weight)]) -> Source {
  Source { count, portions: weights.map(((target, weight)) => Portion { target, weight }) }
}

// An estimate begins with ~, and an incomplete figure shows the reports that it lacks. The
// sources are called A, B, C and D, in order.
fn text_of(figure: Figure) -> Text {
  number = if figure.count() is some(count) {
    "{count}"
  } else {
    "?{figure.missing.map(at => ["A", "B", "C", "D"][at]).join("?")}"
  }

  if figure.is_estimate { "~{number}" } else { number }
}

fn shown(sources: [Source], size: Size) -> List<Text> { convert(sources, size).map(text_of) }

test "what rounding leaves over goes to the largest remainders, and then to the first" {
  expect shown([source(10, [(0, 14), (1, 37), (2, 49)])], 3) == ["~1", "~4", "~5"]
  expect shown([source(11, [(0, 1), (1, 1), (2, 1)])], 3) == ["~4", "~4", "~3"]
}

test "whole counts add up to an exact figure, until a divided one joins them" {
  whole_ones: List<Source> = [source(3, [(0, 1)]), source(4, [(0, 1)]), source(5, [(1, 1)])]
  expect shown(whole_ones, 2) == ["7", "5"]
  expect shown(whole_ones + [source(2, [(1, 1), (2, 1)])], 3) == ["7", "~6", "~1"]
}

test "a division is an estimate even if it comes out even, or divides 0" {
  expect shown([source(10, [(0, 1), (1, 1)])], 2) == ["~5", "~5"]
  expect shown([source(0, [(0, 1), (1, 1)])], 2) == ["~0", "~0"]
}

test "a missing report isn't 0, however small its part" {
  sources = [
    source(none, [(0, 1), (1, crosswalk.whole)]),
    source(9, [(0, 1)]),
    source(none, [(1, 1)]),
    source(0, [(2, 1)]),
  ]

  expect shown(sources, 3) == ["~?A", "~?A?C", "0"]
}

test "the largest count divides exactly" {
  sources = [source(1_000_000_000_000, [(0, crosswalk.whole - 1), (1, 1)])]
  expect shown(sources, 2) == ["~1000000000000", "~0"]
}

// The first and third districts are in the north, and the second in the south.
fn north_and_south(sources: [Source]) -> List<Text> {
  add_up(convert(sources, 3), sources, Regions.of(["north", "south", "north"])).map(text_of)
}

test "a region has its districts' rounded numbers, and isn't rounded by itself" {
  sources = [source(1, [(0, 3), (1, 4), (2, 3)])]
  expect shown(sources, 3) == ["~0", "~1", "~0"]
  expect north_and_south(sources) == ["~0", "~1"]
}

test "a count that's divided within a region leaves the region exact" {
  sources = [source(11, [(0, 1), (2, 1)]), source(5, [(1, 1)])]
  expect shown(sources, 3) == ["~6", "5", "~5"]
  expect north_and_south(sources) == ["11", "5"]
}

test "a region names each missing report once, in order" {
  sources = [
    source(none, [(2, 1)]),
    source(none, [(0, 1), (2, 1)]),
    source(0, [(1, 1)]),
    source(7, [(0, 1)]),
  ]

  expect north_and_south(sources) == ["?A?B", "0"]
}
