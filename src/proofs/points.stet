// Lemmas for points.stet.
part of points

// In a region with no gap, all that's known of each district is shown.
proof fn counts_add_up(
  total: Figure,
  districts: [Figure],
  counts: [Int?],
  regions: Regions,
  number: Int,
) {
  require counts == districts.map(figure => figure.count())
  require total.known() == known_in(districts, regions, number)
  require (total.count() is none) == has_gap_in(districts, regions, number)
  claim is_sum_in(total.count(), counts, regions, number)

  if total.count() is none { return }
  (shown, known) = (counts.map(each => each else 0), districts.map(figure => figure.known()))
  sum_same(
    range_list(0, counts.size),
    at => if regions.holds(number, at) { shown.get(at) else 0 } else { 0 },
    at => if regions.holds(number, at) { known.get(at) else 0 } else { 0 },
  )
}
