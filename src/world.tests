// A made-up country for generated tests. It knows which plots of land each district has and what
// really happened on each, which the program never does. It calls nothing of the program's to work
// out an answer.
import ./history { Change, History }
import ./samples
import ./terms { Code, Count, Fraction, Share, Year }

type Pick = Int where 0 <= it <= 7
type PartShare = Fraction where 0 < it < 1

pub data Step {
  kind: StepKind,
  first: Pick,
  second: Pick,
  share: PartShare,
  other_share: PartShare,
  keeps_code: Bool,
  ends_year: Bool,
}

pub type StepKind = split | merger | transfer

pub const first_year = 2000

// Each district's plots.
pub type Ground = Map<Code, List<Int>>

// A piece of `from` that ends up in `to`, with its share of each.
data Piece { from: Code, to: Code, of_from: F64, of_to: F64 }
data Event { year: Year, pieces: List<Piece> }

// `maps` has an entry for each year from `first_year`.
pub data World { maps: List<Ground>, events: List<Event> = [], changes: List<Change> = [] }

pub fn World.of(steps: [Step]) -> World {
  var ground = Ground()
  for at, code in ["A", "B", "C", "D"] { ground[code] = List.filled_by(16, i => at * 16 + i) }

  var world = World { maps: [ground] }
  for step in steps.first_items(12) {
    world.redraw(edit ground, step)
    if step.ends_year { world.maps.push(ground) }
  }

  world.maps.push(ground)
  world
}

fn World.redraw(edit self, edit ground: Ground, step: Step) {
  codes = ground.keys()
  (a, b) = (codes[step.first % codes.size], codes[step.second % codes.size])
  (plots_of_a, plots_of_b) = (copy ground[a], copy ground[b])
  half = plots_of_a.size / 2
  year = first_year + @maps.size
  heir: Code = if step.keeps_code { a } else { "heir{@events.size}" }
  (share, rest): (Share, Share) = (step.share, 1 - Fraction(step.share))
  (s, t) = (F64(step.share.units) / 1e6, F64(step.other_share.units) / 1e6)

  if (step.kind != :split and a == b) or (step.kind != :merger and half == 0) { return }
  _ = ground.swap_remove(a)

  match step.kind {
    :split => {
      other: Code = "Part{@events.size}"
      ground[heir] = copy plots_of_a[..half]
      ground[other] = copy plots_of_a[half..]
      @changes.push(samples.split(year, a, [(heir, share), (other, rest)]))
      @note(year, [(a, heir, s, 1.0), (a, other, 1.0 - s, 1.0)])
    }
    :merger => {
      _ = ground.swap_remove(b)
      ground[heir] = plots_of_a + plots_of_b
      @changes.push(samples.merger(year, [(a, share), (b, rest)], heir))
      @note(year, [(a, heir, 1.0, s), (b, heir, 1.0, 1.0 - s)])
    }
    :transfer => {
      ground[a] = copy plots_of_a[..half]
      ground[b].extend(plots_of_a[half..])
      @changes.push(samples.transfer(year, a, b, share, step.other_share))
      @note(year, [(a, a, 1.0 - s, 1.0), (a, b, s, t), (b, b, 1.0, 1.0 - t)])
    }
  }
}

fn World.note(edit self, year: Year, pieces: [(Code, Code, F64, F64)]) {
  @events.push(Event {
    year,
    pieces: pieces.map(((from, to, of_from, of_to)) => Piece { from, to, of_from, of_to }),
  })
}

pub fn World.history(self) -> History { History.of(@maps[0].keys(), @changes) }

pub fn World.years(self) -> List<Year> { List.filled_by(@maps.size, i => first_year + i) }

pub fn World.ground(self, year: Year) -> read Ground { @maps[year - first_year] }

pub fn true_count(plots: [Int], year: Year, scale: Int) -> Count {
  plots.sum(plot => (plot * 7 + year) % 11 * scale)
}

// The share of a district of `year` that's in each district of `map_year`, found by following it
// through one change after another.
pub fn World.follow(self, district: Code, year: Year, map_year: Year) -> Map<Code, F64> {
  var spread = Map.of_pairs([(district, 1.0)])
  for event in @events {
    if year < event.year <= map_year {
      spread = moved(spread, event.pieces.map(piece => (piece.from, piece.to, piece.of_from)))
    }
  }

  for event in reverse @events {
    if map_year < event.year <= year {
      spread = moved(spread, event.pieces.map(piece => (piece.to, piece.from, piece.of_to)))
    }
  }

  spread
}

fn moved(spread: Map<Code, F64>, moves: [(Code, Code, F64)]) -> Map<Code, F64> {
  var next = Map<Code, F64>()
  for code, amount in spread {
    if not moves.any(move => move.0 == code) { next[code] = amount }
    for (from, to, share) in moves {
      if from == code { next.get_or_insert(to, 0.0) += amount * share }
    }
  }

  next
}
