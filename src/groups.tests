import ./samples { merger, split, transfer }
import ./world { Step, World }

// Each group's districts in `year`.
fn members(history: History, groups: Groups, year: Year) -> List<List<Code>> {
  groups.members(history.map_of(year))
}

fn shown(history: History, from: Year, to: Year) -> List<Text> {
  groups = Groups.of(history, from, to)
  (first, last) = (members(history, groups, from), members(history, groups, to))
  List.filled_by(groups.size, at => "{first[at].join("+")}={last[at].join("+")}")
}

test "only the changes between the years join districts" {
  history = History.of(
    ["A", "B", "C", "E"],
    [
      split(2018, "A", [("A1", 0.6), ("A2", 0.4)]),
      merger(2020, [("A2", 0.25), ("B", 0.75)], "D"),
      transfer(2022, "D", "C", 0.1, 0.2),
    ],
  )

  expect shown(history, 2017, 2018) == ["A=A1+A2", "B=B", "C=C", "E=E"]
  expect shown(history, 2017, 2021) == ["A+B=A1+D", "C=C", "E=E"]
  expect shown(history, 2017, 2022) == ["A+B+C=A1+C+D", "E=E"]
  expect shown(history, 2018, 2021) == ["A1=A1", "A2+B=D", "C=C", "E=E"]
  expect shown(history, 2022, 2022) == ["A1=A1", "C=C", "D=D", "E=E"]
}

expect shown(History.of([], []), 2000, 2010).is_empty()

fn plots_of(world: World, year: Year, codes: [Code]) -> List<Int> {
  codes.flat_map(code => copy world.ground(year)[code]).sorted()
}

test "a group has the same plots of land in every year" (steps: List<Step>) {
  world = World.of(steps)
  for from in world.years() {
    for to in world.years().filter(year => year >= from) {
      groups = Groups.of(world.history(), from, to)
      first = members(world.history(), groups, from).map(codes => plots_of(world, from, codes))
      expect first.all(plots => plots.size > 0) and first.sum(plots => plots.size) == 64
      for year in from..=to {
        expect members(world.history(), groups, year).map(codes => plots_of(world, year, codes))
          == first
      }
    }
  }
}

test "no part of a group can be compared without dividing a count" (steps: List<Step>) {
  world = World.of(steps)
  for from in world.years() {
    for to in world.years().filter(year => year >= from) {
      for group in members(world.history(), Groups.of(world.history(), from, to), from) {
        expect smallest_comparable(world, group[0], from, to) == group
      }
    }
  }
}

// Starts with one district, and adds each that has people in common with those in the later year.
fn smallest_comparable(world: World, start: Code, from: Year, to: Year) -> List<Code> {
  var found = Set.of([start])
  loop {
    later = Set.of(found.keys().flat_map(code => world.follow(code, from, to).keys()))
    grown = world.ground(from)
      .keys()
      .filter(code => world.follow(code, from, to).any((target, _) => later.has(target)))
    if grown.size == found.size { return grown.sorted() }
    found = Set.of(grown)
  }
}
