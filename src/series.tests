import ./world { Step, World, true_count }

// Every district's true count, but for the `silent` ones, which are picked by position.
fn reports_of(world: World, year: Year, scale: Int, silent: [u8]) -> Reports {
  var reports = Reports { year }
  for at, code in world.ground(year).keys() {
    if silent.first_items(2).any(pick => pick % 8 == at) { continue }
    reports.counts[code] = true_count(world.ground(year)[code], year, scale)
  }

  reports
}

fn by_district(world: World, reports: Reports, map_year: Year) -> List<Figure> {
  one_region = Regions.of(List.filled(world.ground(map_year).size, Code("all")))
  on_map(world.history(), reports, map_year, one_region).districts
}

fn missing_from(figure: Figure, world: World, year: Year) -> List<Code> {
  map = world.ground(year).keys().sorted()
  figure.missing.map(at => map[at])
}

type Scale = Int where 0 <= it <= 1_000_000_000

test "every year on every map agrees with following each district by hand" (
  steps: List<Step>,
  scale: Scale,
  silent: List<u8>,
) {
  world = World.of(steps)
  for year in world.years() {
    for map_year in world.years() {
      check_by_hand(world, reports_of(world, year, scale, silent), map_year)
    }
  }
}

fn check_by_hand(world: World, reports: Reports, map_year: Year) {
  found = by_district(world, reports, map_year)
  targets = world.ground(map_year).keys().sorted()
  spreads = world.ground(reports.year)
    .keys()
    .sorted()
    .map(code => (code, world.follow(code, reports.year, map_year)))
  expect found.size == targets.size

  for at, target in targets {
    feeding = spreads.filter(((_, spread)) => spread.has(target))
    divided = feeding.count(((_, spread)) => spread.size > 1)
    expect found[at].is_estimate == (divided > 0)
    expect missing_from(found[at], world, reports.year)
      == feeding.map(((code, _)) => code).filter(code => not reports.counts.has(code))

    count = found[at].count() else continue
    var unrounded = 0.0
    for (code, spread) in feeding { unrounded += F64(reports.counts[code]) * spread[target] }

    // Each divided count is rounded once. The 0.01 is for the floats here.
    expect count >= 0 and (F64(count) - unrounded).abs() < F64(divided) + 0.01
  }
}

test "a figure that's called exact is what really happened there" (
  steps: List<Step>,
  scale: Scale,
  silent: List<u8>,
) {
  world = World.of(steps)
  for year in world.years() {
    for map_year in world.years() {
      found = by_district(world, reports_of(world, year, scale, silent), map_year)
      for at, code in world.ground(map_year).keys().sorted() {
        if not found[at].is_estimate and found[at].count() is some(count) {
          expect count == true_count(world.ground(map_year)[code], year, scale)
        }
      }
    }
  }
}

// The picks put the chosen map's districts, in order, into these regions.
const some_regions: List<Code> = ["north", "south", "West"]

test "a region agrees with following each district by hand, and if exact, with what happened" (
  steps: List<Step>,
  scale: Scale,
  silent: List<u8>,
  picks: [u8; 7],
) {
  world = World.of(steps)
  for map_year in world.years() {
    placed = List.filled_by(world.ground(map_year).size, at => some_regions[picks[at % 7] % 3])
    for year in world.years() {
      check_regions(world, reports_of(world, year, scale, silent), map_year, placed, scale)
    }
  }
}

fn check_regions(world: World, reports: Reports, map_year: Year, placed: [Code], scale: Int) {
  found = on_map(world.history(), reports, map_year, Regions.of(placed))
  targets = world.ground(map_year).keys().sorted()
  spreads = world.ground(reports.year)
    .keys()
    .sorted()
    .map(code => (code, world.follow(code, reports.year, map_year).keys()))
  listed = some_regions.filter(region => placed.has(region)).sorted()
  expect found.regions.size == listed.size

  for number, figure in found.regions {
    positions = List.filled_by(targets.size, at => at).filter(at => placed[at] == listed[number])
    members = positions.map(at => targets[at])
    feeding = spreads.filter(((_, spread)) => spread.any(code => members.has(code)))
    expect figure.is_estimate
      == feeding.any(((_, spread)) => spread.any(code => not members.has(code)))
    expect missing_from(figure, world, reports.year)
      == feeding.map(((code, _)) => code).filter(code => not reports.counts.has(code))

    counts = positions.filter_map(at => found.districts[at].count())
    expect figure.count() == if counts.size < members.size { none } else { counts.sum() }
    if not figure.is_estimate and figure.count() is some(count) {
      land = members.flat_map(code => copy world.ground(map_year)[code])
      expect count == true_count(land, reports.year, scale)
    }
  }
}

test "every map has the true national total" (steps: List<Step>, scale: Scale) {
  world = World.of(steps)
  for year in world.years() {
    reports = reports_of(world, year, scale, [])
    total = true_count(List.filled_by(64, plot => plot), year, scale)
    expect national(world.history(), reports).count() == total
    expect not national(world.history(), reports).is_estimate
    expect national(world.history(), reports_of(world, year, scale, [0])).count() is none

    for map_year in world.years() {
      found = by_district(world, reports, map_year)
      expect found.sum(figure => figure.count() else panic("every district reported")) == total
    }
  }
}

test "a group's figure is what really happened on its land, unless a report is missing" (
  steps: List<Step>,
  scale: Scale,
  silent: List<u8>,
) {
  world = World.of(steps)
  groups = Groups.of(world.history(), world.years()[0], world.years()[world.maps.size - 1])
  land = groups.members(world.maps[0].keys())
    .map(codes => codes.flat_map(code => copy world.maps[0][code]))

  for year in world.years() {
    reports = reports_of(world, year, scale, silent)
    for at, figure in by_group(world.history(), reports, groups) {
      lacks_a_report = world.ground(year)
        .any((code, plots) => land[at].has(plots[0]) and not reports.counts.has(code))
      expect not figure.is_estimate
      expect figure.count() == if lacks_a_report { none } else { true_count(land[at], year, scale) }
    }
  }
}
