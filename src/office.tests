// A plain model of what the service keeps, as geographers and reporters change it. It checks every
// rule from scratch after each action, and calls nothing of the program's.
import json { Json }
import ./terms { Code, Count, Fraction, People, Share, Year }
import ./world {
  Event, HeadCount, PartShare, Pick, PlainFlow, StepKind, people_in, shares_between, to_float,
}

pub const first_map: List<Code> = ["A", "B", "C"]
pub const spare_codes: List<Code> = ["D", "E", "F", "G", "H"]
pub const years: List<Year> = [2000, 2001, 2002]

pub type Region = north | south
pub type SomeYear = Int where 2000 <= it <= 2002
type ChangeYear = Int where 2001 <= it <= 2002
type FewPeople = Int where 0 <= it <= 2

// A change, whose districts are picked from its year's map, and its new ones from `spare_codes`.
pub data Draft {
  kind: StepKind,
  year: ChangeYear,
  pick: Pick,
  spare_pick: Pick,
  cuts: [PartShare; 2],
  wards: [(Pick, Pick, FewPeople); 2],
  has_three_parts: Bool,
  keeps_code: Bool,
}

// How a redrawing's table is typed in for a second time. Only `doubled` has other head counts.
pub type Copying = reversed | spread | without_unchanged | doubled

// Changes are picked by their position among those that are recorded.
pub type Action =
  | record(Draft)
  | correct(Pick, Draft)
  | change_year(Pick, ChangeYear)
  | record_copy(Pick, Copying)
  | correct_to_copy(Pick, Pick, Copying)
  | remove(Pick)
  | submit_one(Region, SomeYear, Pick, Count)
  | submit_all(Region, SomeYear, Count)
  | withdraw(Region, SomeYear, Pick)
  | move(Pick, Region)

// A recorded change. `fields` has the JSON that describes it, apart from its year and kind.
pub data Entry {
  kind: StepKind,
  event: Event,
  fields: Text,
  is_malformed: Bool,
  rows: List<HeadCount> = [],  // Only a redrawing has any.
}

pub fn Entry.body(self) -> Text {
  "\{\"year\": {@event.year}, \"kind\": \"{@kind.name}\", {@fields}}"
}

pub fn Entry.copied(self, how: Copying) -> Entry {
  if @kind is not :redrawing { return self }
  Entry.of_table(@event.year, match how {
    :reversed => @rows.reversed()
    :spread => @rows.map(((from, to, people)) => (from, to, People(people / 2)))
      + @rows.map(((from, to, people)) => (from, to, People(people - people / 2)))
    :without_unchanged => @rows.filter(row => not @event.unchanged.has(row.0) and row.2 > 0)
    :doubled => @rows + @rows
  })
}

// Its flows' shares and head counts, in no order.
fn Entry.moves(self) -> Set<Text> {
  Set.of(@event.flows.map(flow => {
    "{flow.from}>{flow.to} {flow.of_from} {flow.of_to} {people_in(@rows, flow.from, flow.to)}"
  }))
}

fn Entry.equals(self, other: Entry) -> Bool {
  @event.year == other.event.year and @kind == other.kind and @moves() == other.moves()
}

pub data Office {
  entries: List<Entry> = [],  // In the order that they were first recorded.
  counts: Map<(Year, Code), Count> = Map(),
  southern: Set<Code> = Set(),
}

pub fn code_at(pick: Pick) -> Code { (first_map + spare_codes)[pick] }

pub fn Office.region_of(self, code: Code) -> Region {
  if @southern.has(code) { :south } else { :north }
}

pub fn Office.events(self) -> List<Event> {
  @entries.map(entry => copy entry.event).sorted_by(event => event.year)
}

pub fn Office.map_of(self, year: Year) -> List<Code> {
  var map = copy first_map
  for event in @events().filter(each => each.year <= year) { map = after(map, event) }
  map.sorted()
}

fn after(map: [Code], event: Event) -> List<Code> {
  var next = map.filter(code => not event.flows.any(flow => flow.from == code))
  for flow in event.flows { next.push_unique(flow.to) }
  next
}

// Rule 5 of NOTES.md.
fn Office.is_sound(self) -> Bool {
  var map = copy first_map, ever_used = copy first_map
  for event in @events() {
    if event.unchanged.any(code => not map.has(code)) { return false }
    for flow in event.flows {
      goes_on = event.flows.any(other => other.from == flow.to)
      if not map.has(flow.from) or (ever_used.has(flow.to) and not goes_on) { return false }
    }

    map = after(map, event)
    ever_used.extend(map)
  }

  @counts.all(((year, code), _) => @map_of(year).has(code))
}

// Who gives people to whom in a change, such as "A>A A>B B>B".
fn links(event: Event) -> Text {
  event.flows.map(flow => "{flow.from}>{flow.to}").sorted().join(" ")
}

// The plots of land that a district has in a year. The first map has one in each district, and a
// change that divides a district cuts all of its plots.
fn Office.ground(self, code: Code, year: Year) -> List<Text> {
  var plots = first_map.map(owner => (owner, "{owner}"))
  for event in @events().filter(each => each.year <= year) {
    plots = plots.flat_map(((owner, plot)) => cut(event, owner, plot))
  }

  plots.filter(((owner, _)) => owner == code).map(((_, plot)) => plot).sorted()
}

fn cut(event: Event, owner: Code, plot: Text) -> List<(Code, Text)> {
  heirs = event.flows.filter(flow => flow.from == owner).map(flow => flow.to)
  if heirs.size <= 1 { return [(heirs.first() else owner, plot)] }
  heirs.map(heir => (heir, "{plot}, {heir}'s side of {links(event)}"))
}

// The reports that now stand for other ground than they did. Moving a change past another is taken
// to move no boundary, so that doesn't count.
pub fn Office.reshaped_since(self, earlier: Office) -> List<(Year, Code)> {
  (was, now) = (earlier.events().map(links), @events().map(links))
  if was != now and was.sorted() == now.sorted() { return [] }
  @counts.keys().filter(((year, code)) => @ground(code, year) != earlier.ground(code, year))
}

fn lists_a_district_twice(event: Event) -> Bool {
  Set.of(event.flows.map(flow => (flow.from, flow.to))).size < event.flows.size
}

fn is_bad_table(rows: [HeadCount]) -> Bool {
  rows.all(((from, to, people)) => from == to or people == 0) or rows.any(((from, to, _)) => {
    people_in(rows, from, none) == 0
      or people_in(rows, none, to) == 0
      or (rows.any(other => other.1 == from) and people_in(rows, from, from) == 0)
  })
}

// Whether the entry at this position reaches a report. It goes back in time from the report, to
// all of the districts that have given it people since that change.
fn Office.reaches(self, at: Size, year: Year, code: Code) -> Bool {
  var givers: List<Code> = [code]
  in_order = List.filled_by(@entries.size, i => i).sorted_by(i => @entries[i].event.year)
  for i in reverse in_order {
    event = @entries[i].event
    if event.year > year { continue }
    taken = event.flows.filter(flow => givers.has(flow.to))
    if i == at { return not taken.is_empty() }
    for flow in taken { givers.push_unique(flow.from) }
  }

  false
}

// `next` has the entry at this position recorded, corrected or removed.
fn Office.questions(self, next: Office, at: Size, year: Year, code: Code) -> Bool {
  if next.entries.size > @entries.size { return next.reaches(at, year, code) }
  if next.entries.size < @entries.size { return @reaches(at, year, code) }
  (was, now) = (@entries[at].event, next.entries[at].event)
  is_crossed = min(was.year, now.year) <= year < max(was.year, now.year)
  (@reaches(at, year, code) or next.reaches(at, year, code))
    and (@entries[at].kind != next.entries[at].kind or links(was) != links(now) or is_crossed)
}

pub data Listed is Json { district: Code, first_year: Year, last_year: Year }

fn Office.in_question(self, next: Office, at: Size) -> List<Listed> {
  (first_map + spare_codes).filter_map(code => {
    found = years.filter(year => @counts.has((year, code)) and @questions(next, at, year, code))
    some(Listed { district: code, first_year: try found.min(), last_year: try found.max() })
  })
}

// The position of the first other entry that equals the one at this position.
fn Office.first_equal(self, at: Size) -> Size? {
  for other, entry in @entries {
    if other != at and entry.equals(@entries[at]) { return other }
  }

  none
}

pub type Outcome = saved | malformed | unsound | duplicates(Size) | reshapes(List<Listed>)

// Keeps an edit of the entry at this position, if it breaks no rule.
pub fn Office.attempt(
  edit self,
  at: Size,
  keeps_reports: Bool,
  change: fn(edit Office),
) -> Outcome {
  var next = copy self
  change(edit next)
  if next.entries.any(entry => entry.is_malformed) { return :malformed }
  if not next.is_sound() { return :unsound }
  is_removal = next.entries.size < @entries.size
  if not is_removal and next.first_equal(at) is some(other) { return :duplicates(other) }
  listed = @in_question(next, at)
  if not (listed.is_empty() or keeps_reports) { return :reshapes(listed) }
  self = next
  :saved
}

pub fn Draft.entry(self, map: [Code]) -> Entry {
  shares = shares_between(if @has_three_parts { @cuts[..] } else { @cuts[..1] })
  taken = List.filled_by(shares.size, at => map[(@pick + at) % map.size])
  var made = List.filled_by(shares.size, at => spare_codes[(@spare_pick + at) % spare_codes.size])
  if @keeps_code { made[0] = taken[0] }

  (a, b, s, t) = (taken[0], taken[1], @cuts[0], @cuts[1])
  (flows, fields): (List<PlainFlow>, Text) = match @kind {
    :split => (
      List.filled_by(shares.size, at => flow_of(a, made[at], shares[at], 1)),
      "\"from\": \"{a}\", \"into\": {parts(made, shares)}",
    )
    :merger => (
      List.filled_by(shares.size, at => flow_of(taken[at], made[0], 1, shares[at])),
      "\"from\": {parts(taken, shares)}, \"into\": \"{made[0]}\"",
    )
    :transfer => (
      [flow_of(a, a, 1 - Fraction(s), 1), flow_of(a, b, s, t), flow_of(b, b, 1, 1 - Fraction(t))],
      "\"from\": \"{a}\", \"to\": \"{b}\", \"share_of_from\": {s}, \"share_of_to\": {t}",
    )
    :redrawing => return @table_entry(taken, made)
  }

  event = Event { year: @year, flows }
  Entry { kind: @kind, event, fields, is_malformed: lists_a_district_twice(event) }
}

// A transfer and a redrawing that neither end nor create a district, so a copy would make sense.
pub fn Draft.repeatable_entries(self) -> List<Entry> {
  var rows: List<HeadCount> = [("A", "A", 2), ("A", "B", 1), ("B", "B", 1), ("C", "C", 1)]
  for (from, to, people) in @wards { rows.push((first_map[from % 3], first_map[to % 3], people)) }
  [Draft { ..self, kind: :transfer }.entry(first_map), Entry.of_table(@year, rows)]
}

// Apart from the wards, the first district goes to `made[0]`, and the others stay as they are.
fn Draft.table_entry(self, taken: [Code], made: [Code]) -> Entry {
  takers = made[..2] + taken[1..]
  var rows: List<HeadCount> =
    @wards.map(((from, to, people)) => (taken[from % taken.size], takers[to % takers.size], people))
  for at, code in taken {
    rows.push((code, if at == 0 { made[0] } else { code }, @cuts[at % 2].units))
  }

  Entry.of_table(@year, rows)
}

fn Entry.of_table(year: Year, rows: [HeadCount]) -> Entry {
  listed = rows.map(
    ((from, to, people)) => json.object()
      .put("from", from)
      .put("to", to)
      .put("people", people)
      .finish()
  )
  Entry {
    kind: :redrawing,
    event: Event.of_table(year, rows),
    fields: "\"pieces\": [{listed.join(", ")}]",
    is_malformed: is_bad_table(rows),
    rows,
  }
}

fn flow_of(from: Code, to: Code, of_from: Fraction, of_to: Fraction) -> PlainFlow {
  PlainFlow { from, to, of_from: to_float(of_from), of_to: to_float(of_to) }
}

fn parts(codes: [Code], shares: [Share]) -> Text {
  listed = List.filled_by(codes.size, at => {
    json.object().put("district", codes[at]).put("share", shares[at]).finish()
  })

  "[{listed.join(", ")}]"
}
