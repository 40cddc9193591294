// Turns a year's reports into figures. Every number that an analyst sees is made by `convert`.
import ./crosswalk { Portion }
import ./terms { Code, Count }

// A district's report, or none if it's missing, and the figures that it's shared among.
pub data Source { district: Code, count: Count?, portions: List<Portion> } where portions.size > 0

// `reported` is private, so that the known part of an incomplete figure can't pass for all of it.
pub type Figure {
  reported: Int = 0,
  pub readonly is_estimate: Bool = false,
  pub readonly missing: List<Code> = [],  // The districts whose reports it lacks.
}

pub fn Figure.count(self) -> Int? {
  claim (result is none) == (@missing.size > 0)
  claim if result is some(count) { count == @reported }

  if @missing.is_empty() { @reported } else { none }
}

spec fn feeds(source: Source, target: Int) -> Bool {
  any portion in source.portions { portion.target == target }
}

spec fn whole_count_for(source: Source, target: Int) -> Int {
  if feeds(source, target) { source.count else 0 } else { 0 }
}

// Returns a figure for each target below `size`.
pub fn convert(sources: [Source], size: Size) -> List<Figure> {
  claim result.size == size

  // Nothing that was reported is gained or lost.
  claim result.sum(figure => figure.reported) == sources.sum(source => source.count else 0)

  // A figure is an estimate just when it gets part of a count that's divided.
  claim every target in 0..size {
    result[target].is_estimate
      == any source in sources { feeds(source, target) and source.portions.size > 1 }
  }

  // A figure has no number just when it draws on a missing report.
  claim every target in 0..size {
    (result[target].missing.size > 0)
      == any source in sources { feeds(source, target) and source.count is none }
  }

  // A figure that isn't an estimate is just the sum of the reports that feed it.
  claim every target in 0..size {
    if not result[target].is_estimate {
      result[target].reported == sources.sum(source => whole_count_for(source, target))
    }
  }

  var figures = List.filled(size, Figure {})
  for at, source in sources {
    invariant figures.sum(figure => figure.reported) == sources[..at].sum(done => done.count else 0)
    invariant every target in 0..size {
      figures[target].is_estimate
        == any done in sources[..at] { feeds(done, target) and done.portions.size > 1 }
    }

    // As with the labels, the gaps so far are those of the sources so far.
    invariant every target in 0..size {
      (figures[target].missing.size > 0)
        == any done in sources[..at] { feeds(done, target) and done.count is none }
    }

    invariant every target in 0..size {
      if not figures[target].is_estimate {
        figures[target].reported == sources[..at].sum(done => whole_count_for(done, target))
      }
    }

    add(edit figures, source)
  }

  figures
}

fn add(edit figures: List<Figure>, source: Source) {
  claim figures.size == (old figures).size
  claim figures.sum(figure => figure.reported)
    == (old figures).sum(figure => figure.reported) + (source.count else 0)
  claim every target in 0..figures.size {
    is_updated((old figures)[target], figures[target], source, feeds(source, target))
  }

  parts = if source.count is some(count) { divide(count, source.portions) } else { [] }
  for at, portion in source.portions {
    invariant figures.sum(figure => figure.reported)
      == (old figures).sum(figure => figure.reported)
        + if source.count is none { 0 } else { parts[..at].sum() }
    invariant every target in 0..figures.size {
      is_updated((old figures)[target], figures[target], source, any done in source.portions[..at] {
        done.target == target
      })
    }

    edit figure = figures[portion.target]
    if source.portions.size > 1 { figure.is_estimate = true }
    if source.count is none {
      figure.missing.push(source.district)
    } else {
      figure.reported += parts[at]
    }
  }
}

spec fn is_updated(before: Figure, after: Figure, source: Source, is_fed: Bool) -> Bool {
  after.is_estimate == (before.is_estimate or (is_fed and source.portions.size > 1))
    and (after.missing.size > 0) == (before.missing.size > 0 or (is_fed and source.count is none))
    and (after.is_estimate
      or after.reported == before.reported + if is_fed { source.count else 0 } else { 0 })
}

type Whole = Decimal(0)

// By largest remainder, with a tie going to the earlier portion.
fn divide(count: Count, portions: [Portion]) -> List<Int> {
  require portions.size > 0
  claim result.size == portions.size and result.sum() == count

  parts = Whole.units(count).split_by_weights(portions.map(portion => portion.weight))
    else panic("every weight is positive")
  parts.map(part => part.units)
}
