// Lemmas for series_reply.stet.
part of series_reply

// Picking a region's districts by position or by their `region` gives the same sum.
proof fn positions_give_the_total(
  total: RegionSeries,
  districts: [DistrictSeries],
  at: Int,
  regions: Regions,
  number: Int,
) {
  require every target, district in districts {
    regions.holds(number, target) == (district.subject.value.region == total.subject.value.region)
  }

  require is_sum_in(
    count_at(total.series, at),
    districts.map(district => count_at(district.series, at)),
    regions,
    number,
  )
  claim is_total_of(total, districts, at)

  amounts = districts.map(district => count_at(district.series, at)).map(each => each else 0)
  prove range_list(0, amounts.size)
      .map(target => if regions.holds(number, target) { amounts.get(target) else 0 } else { 0 })
    == districts.map(district => if district.subject.value.region == total.subject.value.region {
      count_at(district.series, at) else 0
    } else {
      0
    })

  filter_sum(
    districts,
    district => district.subject.value.region == total.subject.value.region,
    district => count_at(district.series, at) else 0,
  )
}
