// The regions of one map, and which of them each of its districts counts toward.
import ./terms { Code }

// `numbers` has an entry for each district of the map, which is its region's position in `codes`.
pub type Regions { pub readonly codes: List<Code>, pub readonly numbers: List<Size> }
  // They're in order of code, so none is listed twice, and each district has one.
  claim is_ascending(@codes)
  claim every number in @numbers { number < @codes.size }

pub spec fn is_ascending(codes: [Code]) -> Bool {
  every j in 0..codes.size {
    every i in 0..j { codes[i] < codes[j] }
  }
}

// Whether the region has the district at this position on the map.
pub spec fn Regions.holds(self, number: Int, target: Int) -> Bool {
  0 <= target < @numbers.size and @numbers[target] == number
}

// The region's part of these amounts, of which each district has one.
pub spec fn Regions.sum_in(self, number: Int, amounts: [Int]) -> Int {
  range_list(0, amounts.size).sum(at => if @holds(number, at) { amounts.get(at) else 0 } else { 0 })
}

// Takes each district's region, in the order of the map.
pub fn Regions.of(by_district: [Code]) -> Regions {
  claim every code: Code { result.codes.has(code) == by_district.has(code) }
  claim result.numbers.size == by_district.size
    and every at, region in by_district { result.codes[result.numbers[at]] == region }

  codes = Set.of(by_district).keys().sorted()
  prove codes.all_distinct(code => code)
  prove is_ascending(codes)
  numbers = by_district.map(region => position_of(region, codes))
  Regions { codes, numbers }
}

fn position_of(region: Code, codes: [Code]) -> Size {
  proved require is_ascending(codes) and codes.has(region)
  claim codes.get(result) == region

  codes.partition_point(code => code < region)
}

// Takes an amount for each district, and returns their sum for each region.
pub fn Regions.sums_of(self, amounts: [Int]) -> List<Int> {
  claim result.size == @codes.size
    and every number, sum in result { sum == @sum_in(number, amounts) }
  claim if every amount in amounts { amount >= 0 } {
    every sum in result { sum >= 0 }
  }

  var sums = List.filled(@codes.size, 0)
  for at, amount in amounts {
    invariant every number, sum in sums {
      sum == range_list(0, at)
        .sum(done => if @holds(number, done) { amounts.get(done) else 0 } else { 0 })
    }

    sums[@numbers[at]] += amount
  }

  sums
}

test "each region is listed once, with capitals first" {
  regions = Regions.of(["north", "r9", "West", "r10", "north", "North"])
  expect regions.codes == ["North", "West", "north", "r10", "r9"]
  expect regions.numbers == [2, 4, 1, 3, 2, 0]
}
