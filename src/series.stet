// A year's figures: for the districts of a chosen map, for groups, and for the nation.
import ./crosswalk { Crosswalk, Portion }
import ./figures { Figure, Source }
import ./groups { Groups }
import ./history { History }
import ./terms { Code, Count, Year }

// One year's reports. A district that has no entry is missing.
pub data Reports { year: Year, counts: Map<Code, Count> = Map() }

// Returns a figure for each district of `history.map_of(map_year)`, in that order.
pub fn on_map(history: History, reports: Reports, map_year: Year) -> List<Figure> {
  carry(reports, crosswalk.between(history, reports.year, map_year), history.map_of(map_year).size)
}

// Returns a figure for each group. The year has to be one of those that the groups were made for.
pub fn by_group(history: History, reports: Reports, groups: Groups) -> List<Figure> {
  into_groups: Crosswalk =
    Map.of(history.map_of(reports.year), code => (code, wholly_in(groups.number_of(code))))
  carry(reports, into_groups, groups.size)
}

pub fn national(history: History, reports: Reports) -> Figure {
  into_one: Crosswalk = Map.of(history.map_of(reports.year), code => (code, wholly_in(0)))
  carry(reports, into_one, 1)[0]
}

fn wholly_in(target: Size) -> List<Portion> { [Portion { target, weight: crosswalk.whole }] }

// It goes by the map's districts and not by the reports, so that none is passed over unnoticed.
fn carry(reports: Reports, routes: Crosswalk, size: Size) -> List<Figure> {
  if reports.counts.any((code, _) => not routes.has(code)) {
    panic("no write leaves a report off its year's map")
  }

  sources = routes.map((district, portions) => {
    Source { district, count: reports.counts.get(district), portions }
  })

  figures.convert(sources.sorted_by(source => source.district[..]), size)
}
