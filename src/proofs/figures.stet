// Lemmas for figures.stet.
part of figures

// What one district gains, its region gains, and no other does.
proof fn changes_its_own_region(before: [Figure], after: [Figure], target: Int) {
  require 0 <= target < before.size and after.size == before.size
  require every at, figure in after { at == target or figure.reported == before[at].reported }
  claim every regions: Regions {
    every number: Int {
      known_in(after, regions, number) - known_in(before, regions, number)
        == if regions.holds(number, target) {
          after[target].reported - before[target].reported
        } else {
          0
        }
    }
  } by {
    sum_in_differs_at(
      regions,
      number,
      before.map(figure => figure.reported),
      after.map(figure => figure.reported),
      target,
    )
  }
}

proof fn sum_in_differs_at(
  regions: Regions,
  number: Int,
  before: [Int],
  after: [Int],
  target: Int,
) {
  require 0 <= target < before.size and after.size == before.size
  require every at, amount in after { at == target or amount == before[at] }
  claim regions.sum_in(number, after) - regions.sum_in(number, before)
    == if regions.holds(number, target) { after[target] - before[target] } else { 0 }

  sum_differs_at(
    range_list(0, before.size),
    target,
    at => if regions.holds(number, at) { before.get(at) else 0 } else { 0 },
    at => if regions.holds(number, at) { after.get(at) else 0 } else { 0 },
  )
}
