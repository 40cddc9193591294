// Lemmas for series_reply.stet.
part of series_reply

// Picking a region's districts by position or by their `region` gives the same sum.
proof fn positions_give_the_total(
  total: RegionSeries,
  districts: [DistrictSeries],
  at: Int,
  regions: Regions,
  number: Int,
) {
  require every target, district in districts {
    regions.holds(number, target) == (district.region == total.region)
  }

  require is_sum_in(
    count_at(total.series, at),
    districts.map(district => count_at(district.series, at)),
    regions,
    number,
  )
  claim is_total_of(total, districts, at)

  amounts = districts.map(district => count_at(district.series, at)).map(each => each else 0)
  prove range_list(0, amounts.size)
      .map(target => if regions.holds(number, target) { amounts.get(target) else 0 } else { 0 })
    == districts.map(district => if district.region == total.region {
      count_at(district.series, at) else 0
    } else {
      0
    })

  filter_sum(
    districts,
    district => district.region == total.region,
    district => count_at(district.series, at) else 0,
  )
}

// In a region with no gap, all that's known of each district is shown.
proof fn counts_add_up(
  total: Figure,
  districts: [Figure],
  counts: [Int?],
  regions: Regions,
  number: Int,
) {
  require counts == districts.map(figure => figure.count())
  require total.known() == known_in(districts, regions, number)
  require (total.count() is none) == has_gap_in(districts, regions, number)
  claim is_sum_in(total.count(), counts, regions, number)

  if total.count() is none { return }
  (shown, known) = (counts.map(each => each else 0), districts.map(figure => figure.known()))
  sum_same(
    range_list(0, counts.size),
    at => if regions.holds(number, at) { shown.get(at) else 0 } else { 0 },
    at => if regions.holds(number, at) { known.get(at) else 0 } else { 0 },
  )
}
