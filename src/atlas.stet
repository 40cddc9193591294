// Reads the districts and their history from the database. Which map a district is on is never
// stored, so it can't disagree with the changes.
import error
import json { Json }
import sql { Row }
import server/db { Tx }
import ./access
import ./descriptions { Kind }
import ./flows { Amount, Flow, SomePeople }
import ./history { Change, Contradiction, History, RecordedChange }
import ./refusals { about_district }
import ./terms { Code, Name, Share, Year }

// A district that isn't on the first map is on none until a change creates it.
pub data District is Json, Row { code: Code, name: Name, region: Code, is_on_first_map: Bool }

pub fn all_districts(edit tx: Tx) -> List<District> {
  tx.all<District>("select * from {access.districts()} order by code")
}

data ChangeRow is Row { id: Int, year: Year, kind: Kind }
pub data FlowRow is Row { change_id: Int, flow: StoredFlow }

// A flow as it's stored and listed. It has either both shares or a head count.
pub data StoredFlow is Json {
  from: Code,
  to: Code,
  share_of_from: Share? = none,
  share_of_to: Share? = none,
  people: SomePeople? = none,
}

pub StoredFlow is Row {
  from as "from_district"
  to as "to_district"
}

pub fn StoredFlow.of(flow: Flow) -> StoredFlow {
  claim result.flow() == flow

  match flow.amount {
    :shares(share_of_from, share_of_to) => StoredFlow {
      from: flow.from,
      to: flow.to,
      share_of_from,
      share_of_to,
    }
    :people(people) => StoredFlow { from: flow.from, to: flow.to, people }
  }
}

pub fn StoredFlow.flow(self) -> Flow {
  amount: Amount = match (@share_of_from, @share_of_to, @people) {
    (some(of_from), some(of_to), none) => :shares(of_from, of_to)
    (none, none, some(people)) => :people(people)
    else => panic("a constraint gives a flow its shares or its people")
  }

  Flow { from: @from, to: @to, amount }
}

// In the order that they take effect.
pub fn all_changes(edit tx: Tx) -> List<RecordedChange> {
  var changes = List<RecordedChange>(), positions = Map<Int, Size>()
  for at, row in tx.all<ChangeRow>("select * from {access.changes()} order by year, id") {
    changes.push(RecordedChange { id: row.id, year: row.year, kind: row.kind, flows: [] })
    positions[row.id] = at
  }

  var last: FlowRow? = none
  loop {
    rows = flows_after(edit tx, last)
    for row in rows {
      at = positions.get(row.change_id) else panic("a flow's foreign key names its change")
      changes[at].flows.push(row.flow.flow())
    }

    if rows.size < flows_at_a_time { return changes }
    last = rows.last()
  }
}

// A long history is read in parts, which saves memory and lets other requests run in between.
const flows_at_a_time = 20_000

fn flows_after(edit tx: Tx, last: FlowRow?) -> List<FlowRow> {
  (id, from, to): (Int, Text, Text) = if last is some(row) {
    (row.change_id, row.flow.from, row.flow.to)
  } else {
    (Int.min_value(), "", "")
  }

  tx.all<FlowRow>("""
    select * from {access.flows()} where (change_id, from_district, to_district) > ({id}, {from}, {to})
    order by change_id, from_district, to_district limit {flows_at_a_time}
    """)
}

pub type Atlas { districts: Map<Code, District>, pub readonly history: History }
  claim every code, district in @districts { district.code == code }

pub fn Atlas.load(edit tx: Tx) -> Atlas { Atlas.of(all_districts(edit tx), all_changes(edit tx)) }

// Fails with 409 if the changes contradict each other. Every write to them makes the atlas before
// it commits, so only that write can meet this.
pub fn Atlas.of(districts: [District], take recorded: List<RecordedChange>) -> Atlas {
  first_map = districts.filter(district => district.is_on_first_map).map(district => district.code)
  var changes = List<Change>()
  for change in take recorded {
    changes.push(Change { year: change.year, flows: take change.flows })
  }

  history = History.of(first_map, changes) catch e { fail refusal_of(e) }
  Atlas { districts: Map.of(districts, district => (district.code, district)), history }
}

fn refusal_of(contradiction: Contradiction) -> error.Error {
  match contradiction {
    :not_on_map(district, year) => about_district(
      error.conflict("a change in {year} needs a district that isn't there", code: "not_on_map"),
      district,
    )
    :already_used(district, year) => about_district(
      error.conflict(
        "a change in {year} creates a district that is or was on a map",
        code: "already_used",
      ),
      district,
    )
  }
}

pub fn Atlas.codes(self) -> List<Code> { @districts.keys() }

// That year's districts, in order of code.
pub fn Atlas.map_of(self, year: Year) -> List<District> {
  claim result.map(district => district.code) == @history.map_of(year)

  @history.map_of(year).map(code => {
    copy (@districts.get(code) else panic("a flow's foreign keys name its districts"))
  })
}
