// A made-up country for generated tests. It knows which plots of land each district has and what
// really happened on each, which the program never does. It calls nothing of the program's to work
// out an answer.
import ./history { Change, History }
import ./samples
import ./terms { Code, Count, Fraction, People, Share, Year }

pub type Pick = Int where 0 <= it <= 7
pub type PartShare = Fraction where 0 < it < 1

// A ward that a redrawing moves, between districts that are picked from its table.
pub data Ward { from: Pick, to: Pick, people: WardPeople }
pub type WardPeople = Int where 0 <= it <= 1_000_000_000

// A split, a merger or a redrawing has two parts, and up to three more.
pub data Step {
  kind: StepKind,
  first: Pick,
  second: Pick,
  share: PartShare,
  other_share: PartShare,
  more_parts: List<(Pick, PartShare)>,
  wards: List<Ward>,
  keeps_code: Bool,
  ends_year: Bool,
}

pub type StepKind = split | merger | transfer | redrawing

pub const first_year = 2000

// Each district's plots.
pub type Ground = Map<Code, List<Int>>

// The model's own flow: the people who go from `from` to `to`, with their share of each.
pub data PlainFlow { from: Code, to: Code, of_from: F64, of_to: F64 }

// The districts that a redrawing lists, but leaves unchanged, have no flows.
pub data Event { year: Year, flows: List<PlainFlow>, unchanged: List<Code> = [] }

pub type HeadCount = (Code, Code, People)

pub fn people_in(rows: [HeadCount], from: Code?, to: Code?) -> Int {
  rows.filter(row => (from else row.0) == row.0 and (to else row.1) == row.1).sum(row => row.2)
}

pub fn Event.of_table(year: Year, rows: [HeadCount]) -> Event {
  var event = Event { year, flows: [] }
  for (from, to) in Set.of(rows.map(row => (row.0, row.1))) {
    people = people_in(rows, from, to)
    (before, after) = (people_in(rows, from, none), people_in(rows, none, to))
    if people == 0 { continue }
    if from == to and people == before and people == after {
      event.unchanged.push(from)
    } else {
      event.flows.push(PlainFlow {
        from,
        to,
        of_from: F64(people) / F64(before),
        of_to: F64(people) / F64(after),
      })
    }
  }

  event
}

// `maps` has an entry for each year from `first_year`.
pub data World { maps: List<Ground>, events: List<Event> = [], changes: List<Change> = [] }

pub fn World.of(steps: [Step]) -> World {
  var ground = Ground()
  for at, code in ["A", "B", "C", "D"] { ground[code] = List.filled_by(16, i => at * 16 + i) }

  var world = World { maps: [ground] }
  for step in steps.first_items(12) {
    world.make_change(edit ground, step)
    if step.ends_year { world.maps.push(ground) }
  }

  world.maps.push(ground)
  world
}

// Cuts 1 at each of these points, into shares that add up to it.
pub fn shares_between(cuts: [PartShare]) -> List<Share> {
  var points: List<Fraction> = [0, 1]
  for cut in cuts { points.push_unique(cut) }
  points.sort()
  List.filled_by(points.size - 1, at => Share(points[at + 1] - points[at]))
}

pub fn to_float(share: Fraction) -> F64 { F64(share.units) / 1e6 }

fn World.make_change(edit self, edit ground: Ground, step: Step) {
  codes = ground.keys()
  more = step.more_parts.first_items(3)
  picks = [step.first, step.second] + more.map(((pick, _)) => pick)
  picked = Set.of(picks.map(pick => codes[pick % codes.size])).keys()
  cuts = [step.share] + more.map(((_, cut)) => cut)
  heir: Code = if step.keeps_code { picked[0] } else { "heir{@events.size}" }

  match step.kind {
    :split => @split(edit ground, picked[0], heir, shares_between(cuts))
    :merger => if picked.size > 1 {
      @merge(edit ground, picked, heir, shares_between(cuts[..picked.size - 1]))
    }
    :transfer => if picked.size > 1 {
      @transfer(edit ground, picked[0], picked[1], step.share, step.other_share)
    }
    :redrawing => @move_wards(edit ground, picked, step)
  }
}

fn World.next_year(self) -> Year { first_year + @maps.size }

fn World.split(edit self, edit ground: Ground, from: Code, heir: Code, shares: [Share]) {
  if ground[from].size < shares.size { return }
  plots = ground.swap_remove(from) else panic("it was picked from the map")
  var parts = List<(Code, Share)>()
  for at, share in shares {
    code: Code = if at == 0 { heir } else { "Part{@events.size}.{at}" }
    ground[code] = copy plots[plots.size * at / shares.size..plots.size * (at + 1) / shares.size]
    parts.push((code, share))
  }

  @changes.push(samples.split(@next_year(), from, parts))
  @note(@next_year(), parts.map(((code, share)) => (from, code, to_float(share), 1.0)))
}

// If two cuts were the same, there are fewer shares, and the last members stay out.
fn World.merge(edit self, edit ground: Ground, members: [Code], heir: Code, shares: [Share]) {
  parts = List.filled_by(shares.size, at => (members[at], shares[at]))
  plots = parts.flat_map(((code, _)) => copy ground[code])
  for (code, _) in parts { _ = ground.swap_remove(code) }
  ground[heir] = plots
  @changes.push(samples.merger(@next_year(), parts, heir))
  @note(@next_year(), parts.map(((code, share)) => (code, heir, 1.0, to_float(share))))
}

fn World.transfer(edit self, edit ground: Ground, a: Code, b: Code, of_a: Share, of_b: Share) {
  plots = copy ground[a]
  half = plots.size / 2
  if half == 0 { return }
  ground[a] = copy plots[..half]
  ground[b].extend(plots[half..])
  (s, t) = (to_float(of_a), to_float(of_b))
  @changes.push(samples.transfer(@next_year(), a, b, of_a, of_b))
  @note(@next_year(), [(a, a, 1.0 - s, 1.0), (a, b, s, t), (b, b, 1.0, 1.0 - t)])
}

// Each ward that has people is a plot. The rest of a district stays, unless it's the first and
// gives up its code, in which case that goes to a neighbor or to a new district.
fn World.move_wards(edit self, edit ground: Ground, listed: [Code], step: Step) {
  going_on = if step.keeps_code { listed } else { listed[1..] }
  new_codes: List<Code> = ["New{@events.size}", "new{@events.size}"]
  takers = going_on + new_codes
  var rows = List<HeadCount>(), redrawn = Ground()
  for ward in step.wards.first_items(6) {
    (from, to) = (listed[ward.from % listed.size], takers[ward.to % takers.size])
    if ward.people == 0 and going_on.has(to) { rows.push((from, to, 0)) }
    if ward.people == 0 or ground[from].size == 1 { continue }
    redrawn.get_or_insert(to, []).push(ground[from].remove(0))
    rows.push((from, to, ward.people))
  }

  for at, from in listed {
    to = if going_on.has(from) { from } else { takers[step.second % takers.size] }
    redrawn.get_or_insert(to, [])
      .append(ground.swap_remove(from) else panic("it was picked from the map"))
    rows.push((from, to, step.share.units + at))
  }

  for code, plots in redrawn { ground[code] = plots }
  event = Event.of_table(@next_year(), rows)
  if event.flows.is_empty() { return }
  @changes.push(samples.redrawing(@next_year(), rows))
  @events.push(event)
}

fn World.note(edit self, year: Year, flows: [(Code, Code, F64, F64)]) {
  @events.push(Event {
    year,
    flows: flows.map(((from, to, of_from, of_to)) => PlainFlow { from, to, of_from, of_to }),
  })
}

pub fn World.history(self) -> History { History.of(@maps[0].keys(), @changes) }

pub fn World.years(self) -> List<Year> { List.filled_by(@maps.size, i => first_year + i) }

pub fn World.ground(self, year: Year) -> read Ground { @maps[year - first_year] }

pub fn true_count(plots: [Int], year: Year, scale: Int) -> Count {
  plots.sum(plot => (plot * 7 + year) % 11 * scale)
}

// The share of a district of `year` that's in each district of `map_year`, found by following it
// through one change after another.
pub fn World.follow(self, district: Code, year: Year, map_year: Year) -> Map<Code, F64> {
  follow(@events, district, year, map_year)
}

pub fn follow(events: [Event], district: Code, year: Year, map_year: Year) -> Map<Code, F64> {
  var spread = Map.of_pairs([(district, 1.0)])
  for event in events {
    if year < event.year <= map_year {
      spread = moved(spread, event.flows.map(flow => (flow.from, flow.to, flow.of_from)))
    }
  }

  for event in reverse events {
    if map_year < event.year <= year {
      spread = moved(spread, event.flows.map(flow => (flow.to, flow.from, flow.of_to)))
    }
  }

  spread
}

fn moved(spread: Map<Code, F64>, moves: [(Code, Code, F64)]) -> Map<Code, F64> {
  var next = Map<Code, F64>()
  for code, amount in spread {
    if not moves.any(move => move.0 == code) { next[code] = amount }
    for (from, to, share) in moves {
      if from == code { next.get_or_insert(to, 0.0) += amount * share }
    }
  }

  next
}
