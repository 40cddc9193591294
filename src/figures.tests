import ./crosswalk { Weight }

fn source(district: Code, count: Count?, weights: [(Size, Weight)]) -> Source {
  Source {
    district: Frozen.of(district),
    count,
    portions: weights.map(((target, weight)) => Portion { target, weight }),
  }
}

// An estimate begins with ~, and an incomplete figure shows the reports that it lacks.
fn text_of(figure: Figure) -> Text {
  number = if figure.count() is some(count) {
    "{count}"
  } else {
    "?{figure.missing.map(code => code.value).join("?")}"
  }

  if figure.is_estimate { "~{number}" } else { number }
}

fn shown(sources: [Source], size: Size) -> List<Text> { convert(sources, size).map(text_of) }

test "what rounding leaves over goes to the largest remainders, and then to the first" {
  expect shown([source("A", 10, [(0, 14), (1, 37), (2, 49)])], 3) == ["~1", "~4", "~5"]
  expect shown([source("A", 11, [(0, 1), (1, 1), (2, 1)])], 3) == ["~4", "~4", "~3"]
}

test "whole counts add up to an exact figure, until a divided one joins them" {
  whole_ones: List<Source> = [
    source("A", 3, [(0, 1)]),
    source("B", 4, [(0, 1)]),
    source("C", 5, [(1, 1)]),
  ]
  expect shown(whole_ones, 2) == ["7", "5"]
  expect shown(whole_ones + [source("D", 2, [(1, 1), (2, 1)])], 3) == ["7", "~6", "~1"]
}

test "a division is an estimate even if it comes out even, or divides 0" {
  expect shown([source("A", 10, [(0, 1), (1, 1)])], 2) == ["~5", "~5"]
  expect shown([source("A", 0, [(0, 1), (1, 1)])], 2) == ["~0", "~0"]
}

test "a missing report isn't 0, however small its part" {
  sources = [
    source("A", none, [(0, 1), (1, crosswalk.whole)]),
    source("B", 9, [(0, 1)]),
    source("C", none, [(1, 1)]),
    source("D", 0, [(2, 1)]),
  ]

  expect shown(sources, 3) == ["~?A", "~?A?C", "0"]
}

test "the largest count divides exactly" {
  sources = [source("A", 1_000_000_000_000, [(0, crosswalk.whole - 1), (1, 1)])]
  expect shown(sources, 2) == ["~1000000000000", "~0"]
}

// The first and third districts are in the north, and the second in the south.
fn north_and_south(sources: [Source]) -> List<Text> {
  add_up(convert(sources, 3), sources, Regions.of(["north", "south", "north"])).map(text_of)
}

test "a region has its districts' rounded numbers, and isn't rounded by itself" {
  sources = [source("A", 1, [(0, 3), (1, 4), (2, 3)])]
  expect shown(sources, 3) == ["~0", "~1", "~0"]
  expect north_and_south(sources) == ["~0", "~1"]
}

test "a count that's divided within a region leaves the region exact" {
  sources = [source("A", 11, [(0, 1), (2, 1)]), source("B", 5, [(1, 1)])]
  expect shown(sources, 3) == ["~6", "5", "~5"]
  expect north_and_south(sources) == ["11", "5"]
}

test "a region names each missing report once, in order" {
  sources = [
    source("A", none, [(2, 1)]),
    source("B", none, [(0, 1), (2, 1)]),
    source("C", 0, [(1, 1)]),
    source("D", 7, [(0, 1)]),
  ]

  expect north_and_south(sources) == ["?A?B", "0"]
}
