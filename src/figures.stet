// Turns a year's reports into figures. Every number that an analyst sees is made by `convert`, or
// is a sum of those by `add_up`.
part proofs/figures

import ./crosswalk { Portion }
import ./regions { Regions }
import ./terms { Count }

// A district's report, or none if it's missing, and the figures that it's shared among.
pub data Source { count: Count?, portions: List<Portion> } where portions.size > 0

// `reported` is private, so that the known part of an incomplete figure can't pass for all of it.
pub type Figure {
  reported: Int = 0,
  pub readonly is_estimate: Bool = false,
  pub readonly missing: List<Size> = [],  // The positions of the sources whose reports it lacks.
}
  // No figure is negative.
  claim @reported >= 0

pub fn Figure.count(self) -> Int? {
  claim (result is none) == (@missing.size > 0)
  claim if result is some(count) { count == @reported }

  if @missing.is_empty() { @reported } else { none }
}

// What it has been given so far. Only claims can read this of an incomplete figure.
pub spec fn Figure.known(self) -> Int { @reported }

pub spec fn feeds(source: Source, target: Int) -> Bool {
  any portion in source.portions { portion.target == target }
}

// Whether the figure says that it lacks the report of the source at this position.
pub spec fn Figure.names(self, position: Size) -> Bool { @missing.has(position) }

// Whether that report is missing, and this target would get some of it.
pub spec fn lacks(sources: [Source], position: Size, target: Int) -> Bool {
  sources.get(position) is some(source) and source.count is none and feeds(source, target)
}

pub spec fn whole_count_for(source: Source, target: Int) -> Int {
  if feeds(source, target) { source.count else 0 } else { 0 }
}

// Whether some of the source's people are in the region.
pub spec fn enters(source: Source, regions: Regions, number: Int) -> Bool {
  any portion in source.portions { regions.holds(number, portion.target) }
}

// Whether some are, and some aren't.
pub spec fn straddles(source: Source, regions: Regions, number: Int) -> Bool {
  enters(source, regions, number)
    and any portion in source.portions { not regions.holds(number, portion.target) }
}

pub spec fn whole_count_in(source: Source, regions: Regions, number: Int) -> Int {
  if enters(source, regions, number) { source.count else 0 } else { 0 }
}

pub spec fn known_in(districts: [Figure], regions: Regions, number: Int) -> Int {
  regions.sum_in(number, districts.map(figure => figure.reported))
}

pub spec fn has_gap_in(districts: [Figure], regions: Regions, number: Int) -> Bool {
  any at, figure in districts { regions.holds(number, at) and figure.count() is none }
}

// A portion's exact share of a count is `count * weight / all_weights`. These round it both ways.
spec fn share_down(count: Int, portion: Portion, portions: [Portion]) -> Int {
  count * portion.weight / max(portions.sum(each => each.weight), 1)
}

spec fn share_up(count: Int, portion: Portion, portions: [Portion]) -> Int {
  all_weights = max(portions.sum(each => each.weight), 1)
  (count * portion.weight + all_weights - 1) / all_weights
}

// The least and the most that these of a source's portions may add to a figure.
spec fn least_for(source: Source, portions: [Portion], target: Int) -> Int {
  portions.sum(portion => {
    if portion.target == target {
      share_down(source.count else 0, portion, source.portions)
    } else {
      0
    }
  })
}

spec fn most_for(source: Source, portions: [Portion], target: Int) -> Int {
  portions.sum(portion => {
    if portion.target == target {
      share_up(source.count else 0, portion, source.portions)
    } else {
      0
    }
  })
}

// Returns a figure for each target below `size`.
pub fn convert(sources: [Source], size: Size) -> List<Figure> {
  claim result.size == size

  // Nothing that was reported is gained or lost.
  claim result.sum(figure => figure.reported) == sources.sum(source => source.count else 0)

  // A figure is an estimate just when it gets part of a count that's divided.
  claim every target in 0..size {
    result[target].is_estimate
      == any source in sources { feeds(source, target) and source.portions.size > 1 }
  }

  // A figure has no number just when it draws on a missing report.
  claim every target in 0..size {
    (result[target].missing.size > 0)
      == any source in sources { feeds(source, target) and source.count is none }
  }

  // It names those reports, and no others.
  claim every target in 0..size {
    every position: Size {
      result[target].names(position) == lacks(sources, position, target)
    }
  }

  // A figure that isn't an estimate is just the sum of the reports that feed it.
  claim every target in 0..size {
    if not result[target].is_estimate {
      result[target].reported == sources.sum(source => whole_count_for(source, target))
    }
  }

  // Each count gives a figure its share by weight, rounded down or up.
  claim every target in 0..size {
    sources.sum(source => least_for(source, source.portions, target))
      <= result[target].reported
      <= sources.sum(source => most_for(source, source.portions, target))
  }

  // However counts are divided within a region, its figures add up to the sum of those counts.
  claim every regions: Regions {
    every number: Int {
      if not any source in sources { straddles(source, regions, number) } {
        known_in(result, regions, number)
          == sources.sum(source => whole_count_in(source, regions, number))
      }
    }
  }

  var figures = List.filled(size, Figure {})
  for at, source in sources {
    invariant every regions: Regions {
      every number: Int {
        if not any done in sources[..at] { straddles(done, regions, number) } {
          known_in(figures, regions, number)
            == sources[..at].sum(done => whole_count_in(done, regions, number))
        }
      }
    }

    invariant every target in 0..size {
      sources[..at].sum(done => least_for(done, done.portions, target))
        <= figures[target].reported
        <= sources[..at].sum(done => most_for(done, done.portions, target))
    }

    invariant figures.sum(figure => figure.reported) == sources[..at].sum(done => done.count else 0)
    invariant every target in 0..size {
      figures[target].is_estimate
        == any done in sources[..at] { feeds(done, target) and done.portions.size > 1 }
    }

    // As with the labels, the gaps so far are those of the sources so far.
    invariant every target in 0..size {
      (figures[target].missing.size > 0)
        == any done in sources[..at] { feeds(done, target) and done.count is none }
    }

    invariant every target in 0..size {
      if not figures[target].is_estimate {
        figures[target].reported == sources[..at].sum(done => whole_count_for(done, target))
      }
    }

    invariant every target in 0..size {
      every position: Size {
        figures[target].names(position) == lacks(sources[..at], position, target)
      }
    }

    add(edit figures, source, at)
  }

  figures
}

fn add(edit figures: List<Figure>, source: Source, source_at: Size) {
  claim figures.size == (old figures).size
  claim figures.sum(figure => figure.reported)
    == (old figures).sum(figure => figure.reported) + (source.count else 0)
  claim every target in 0..figures.size {
    is_updated((old figures)[target], figures[target], source, source_at, feeds(source, target))
  }

  claim every target in 0..figures.size {
    least_for(source, source.portions, target)
      <= figures[target].reported - (old figures)[target].reported
      <= most_for(source, source.portions, target)
  }

  claim every regions: Regions {
    every number: Int {
      if not straddles(source, regions, number) {
        known_in(figures, regions, number)
          == known_in(old figures, regions, number) + whole_count_in(source, regions, number)
      }
    }
  }

  parts = if source.count is some(count) { divide(count, source.portions) } else { [] }
  for at, portion in source.portions {
    invariant every regions: Regions {
      every number: Int {
        if not straddles(source, regions, number) {
          known_in(figures, regions, number) - known_in(old figures, regions, number)
            == if source.count is none or not enters(source, regions, number) {
              0
            } else {
              parts[..at].sum()
            }
        }
      }
    }

    invariant every target in 0..figures.size {
      least_for(source, source.portions[..at], target)
        <= figures[target].reported - (old figures)[target].reported
        <= most_for(source, source.portions[..at], target)
    }

    invariant figures.sum(figure => figure.reported)
      == (old figures).sum(figure => figure.reported)
        + if source.count is none { 0 } else { parts[..at].sum() }
    invariant every target in 0..figures.size {
      is_updated(
        (old figures)[target],
        figures[target],
        source,
        source_at,
        any done in source.portions[..at] { done.target == target },
      )
    }

    spec before = figures
    edit figure = figures[portion.target]
    if source.portions.size > 1 { figure.is_estimate = true }
    if source.count is none { figure.missing.push(source_at) } else { figure.reported += parts[at] }

    proof changes_its_own_region(before, figures, portion.target)
  }
}

spec fn is_updated(
  before: Figure,
  after: Figure,
  source: Source,
  source_at: Size,
  is_fed: Bool,
) -> Bool {
  after.is_estimate == (before.is_estimate or (is_fed and source.portions.size > 1))
    and (after.missing.size > 0) == (before.missing.size > 0 or (is_fed and source.count is none))
    and every position: Size {
      after.names(position)
        == (before.names(position) or (is_fed and source.count is none and position == source_at))
    }
    and (after.is_estimate
      or after.reported == before.reported + if is_fed { source.count else 0 } else { 0 })
}

type Whole = Decimal(0)

// By largest remainder, with a tie going to the earlier portion.
fn divide(count: Count, portions: [Portion]) -> List<Int> {
  require portions.size > 0
  claim result.size == portions.size and result.sum() == count
  claim every at, portion in portions {
    0 <= share_down(count, portion, portions) <= result[at] <= share_up(count, portion, portions)
  }

  parts = Whole.units(count).split_by_weights(portions.map(portion => portion.weight))
    else panic("every weight is positive")
  parts.map(part => part.units)
}

// ## Regions

// Returns a figure for each region. `districts` is what `convert` made of these sources.
pub fn add_up(districts: [Figure], sources: [Source], regions: Regions) -> List<Figure> {
  claim result.size == regions.codes.size
  claim every number, total in result {
    total.reported == known_in(districts, regions, number)
      and is_labeled(total, sources, regions, number)
  }

  sums = regions.sums_of(districts.map(figure => figure.reported))
  var totals = sums.map(reported => Figure { reported })

  // The districts' labels won't do, since a count that's divided within a region is all there.
  for at, source in sources {
    invariant every number, total in totals {
      total.reported == sums[number] and is_labeled(total, sources[..at], regions, number)
    }

    label(edit totals, source, at, regions)
  }

  totals
}

// A region's figure is an estimate just when a count is divided between it and another region, and
// names just the missing reports that it draws on.
pub spec fn is_labeled(total: Figure, sources: [Source], regions: Regions, number: Int) -> Bool {
  total.is_estimate == (any source in sources { straddles(source, regions, number) })
    and every position: Size {
      total.names(position)
        == (sources.get(position) is some(source)
          and source.count is none
          and enters(source, regions, number))
    }
}

spec fn is_relabeled(
  before: Figure,
  after: Figure,
  source: Source,
  source_at: Size,
  is_fed: Bool,
  is_divided: Bool,
) -> Bool {
  after.reported == before.reported
    and after.is_estimate == (before.is_estimate or (is_fed and is_divided))
    and every position: Size {
      after.names(position)
        == (before.names(position) or (is_fed and source.count is none and position == source_at))
    }
}

fn label(edit totals: List<Figure>, source: Source, source_at: Size, regions: Regions) {
  claim totals.size == (old totals).size
  claim every number, total in totals {
    is_relabeled(
      (old totals)[number],
      total,
      source,
      source_at,
      enters(source, regions, number),
      straddles(source, regions, number),
    )
  }

  first = regions.numbers[source.portions[0].target]
  is_divided = source.portions.any(portion => regions.numbers[portion.target] != first)
  for at, portion in source.portions {
    invariant every number, total in totals {
      is_relabeled(
        (old totals)[number],
        total,
        source,
        source_at,
        any done in source.portions[..at] { regions.holds(number, done.target) },
        is_divided,
      )
    }

    edit total = totals[regions.numbers[portion.target]]
    if is_divided { total.is_estimate = true }
    if source.count is none and total.missing.last() != source_at { total.missing.push(source_at) }
  }
}
