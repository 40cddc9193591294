// Lemmas for series.stet.
part of series

// No target is listed twice, so a second portion means a second district.
proof fn is_divided_if_it_leads_elsewhere(routes: Crosswalk, size: Int, code: Code, target: Int) {
  require is_well_formed(routes, size)
  claim if leads_to(routes, code, target) {
    is_divided(routes, code)
      == any other in 0..size { other != target and leads_to(routes, code, other) }
  }

  if routes.get(code) is some(portions) and portions.size > 1 {
    prove leads_to(routes, code, portions[0].target) and leads_to(routes, code, portions[1].target)
  }
}

// Looking up each district of a map finds each entry once.
proof fn counts_each_once(entries: [MapEntry<Code, Count>], map: [Code]) {
  require map.all_distinct(code => code) and entries.all_distinct(entry => entry.key)
  require every entry in entries { map.has(entry.key) }
  claim map.sum(code => map_get(entries, code) else 0) == entries.sum(entry => entry.value)
  decreases entries.size

  last = entries.last() else return
  rest = entries[..entries.size - 1]
  counts_each_once(rest, map)
  at = map.find(last.key) else return
  sum_differs_at(map, at, code => map_get(entries, code) else 0, code => map_get(rest, code) else 0)
}
