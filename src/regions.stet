// The regions of one map, and which of them each of its districts counts toward.
import ./terms { Code }

// `numbers` has an entry for each district of the map, which is its region's position in `codes`.
pub type Regions { pub readonly codes: List<Code>, pub readonly numbers: List<Size> }

// Takes each district's region, in the order of the map.
pub fn Regions.of(by_district: [Code]) -> Regions {
  var codes = by_district.sorted()
  codes.dedup()
  numbers: List<Size> = by_district.map(region => codes.partition_point(code => code < region))
  Regions { codes, numbers }
}

test "each region is listed once, with capitals first" {
  regions = Regions.of(["north", "r9", "West", "r10", "north", "North"])
  expect regions.codes == ["North", "West", "north", "r10", "r9"]
  expect regions.numbers == [2, 4, 1, 3, 2, 0]
}
