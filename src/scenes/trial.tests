// Takes each action both on the server and in the model of ../office.tests, and compares the two.
import json
import server/scenarios { Reply, TestClient }
import ../office { Action, Entry, Office, Outcome, Region, code_at }
import ../terms { Code, Count, Year }
import ../world
import ./calls { move_district, submit }
import ./country { admin, gia, nia, sam, with_country }
import ./replies { duplicated, figure_at, listed_reports }

pub fn with_office(scene: fn()) {
  with_country(office.first_map.join(" "), later: office.spare_codes.join(" "), scene)
}

fn reporter_for(region: Region) -> TestClient {
  if region is :north { nia() } else { sam() }
}

// `ids` has the server's id for each of the model's entries.
pub data Trial { model: Office = Office {}, ids: List<Int> = [], keeps_reports: Bool = false }

pub fn Trial.act(edit self, action: Action) {
  match action {
    :record(draft) => @record(draft.entry(@model.map_of(draft.year)))
    :correct(pick, draft) => if not @ids.is_empty() {
      @correct(pick % @ids.size, draft.entry(@model.map_of(draft.year - 1)))
    }
    :change_year(pick, year) => if not @ids.is_empty() {
      var entry = copy @model.entries[pick % @ids.size]
      entry.event.year = year
      @correct(pick % @ids.size, entry)
    }
    :record_copy(original, how) => if not @ids.is_empty() {
      @record(@model.entries[original % @ids.size].copied(how))
    }
    :correct_to_copy(pick, original, how) => if not @ids.is_empty() {
      @correct(pick % @ids.size, @model.entries[original % @ids.size].copied(how))
    }
    :remove(pick) => if not @ids.is_empty() {
      at = pick % @ids.size
      outcome = @model.attempt(at, @keeps_reports, next => _ = next.entries.remove(at))
      @check_outcome(gia().delete("/changes/{@ids[at]}{@query()}"), outcome, 204)
      if outcome is :saved { _ = @ids.remove(at) }
    }
    :submit_one(region, year, pick, count) => @submit(region, year, [code_at(pick)], count)
    :submit_all(region, year, count) => {
      @submit(
        region,
        year,
        @model.map_of(year).filter(code => @model.region_of(code) == region),
        count,
      )
    }
    :withdraw(region, year, pick) => @withdraw(region, year, code_at(pick))
    :move(pick, region) => {
      move_district(code_at(pick), region.name)
      if region is :south {
        @model.southern.add(code_at(pick))
      } else {
        @model.southern.swap_remove(code_at(pick))
      }
    }
  }
}

fn Trial.query(self) -> Str {
  if @keeps_reports { "?keep_reports=true" } else { "" }
}

pub fn Trial.record(edit self, entry: Entry) {
  reply = gia().post("/changes{@query()}", entry.body())
  outcome = @model.attempt(@ids.size, @keeps_reports, next => next.entries.push(entry))
  @check_outcome(reply, outcome, 201)
  if outcome is :saved { @ids.push(reply.int_at("id")) }
}

fn Trial.correct(edit self, at: Size, entry: Entry) {
  outcome = @model.attempt(at, @keeps_reports, next => next.entries[at] = entry)
  @check_outcome(gia().put("/changes/{@ids[at]}{@query()}", entry.body()), outcome, 204)
}

fn Trial.check_outcome(self, reply: Reply, outcome: Outcome, status_if_saved: Int) {
  match outcome {
    :saved => expect reply.status() == status_if_saved
    :malformed => expect reply.status() == 400
    :unsound => expect reply.status() == 409
      and reply.text_at("code") is not "duplicate_change" | "reshaped_reports"
    :duplicates(other) => expect duplicated(reply) == @ids[other]
    :reshapes(listed) => expect listed_reports(reply) == listed
  }
}

// The districts get different counts, so that one can't pass for another.
pub fn Trial.submit(edit self, region: Region, year: Year, codes: [Code], most: Count) {
  totals = List.filled_by(codes.size, at => (codes[at][..], most / (at + 1)))
  status = submit(reporter_for(region), year, totals).status()
  if codes.any(code => not @model.map_of(year).has(code)) {
    expect status == 409
  } else if codes.any(code => @model.region_of(code) != region) {
    expect status == 403
  } else {
    expect status == 204
    for (code, count) in totals { @model.counts[(year, code)] = count }
  }
}

pub fn Trial.withdraw(edit self, region: Region, year: Year, code: Code) {
  is_saved =
    @model.region_of(code) == region and @model.counts.swap_remove((year, code)) is not none
  reply = reporter_for(region).delete("/measures/visits/reports/{year}/{code}")
  expect reply.status() == if is_saved { 204 } else { 404 }
}

pub fn check_series(model: Office, map_year: Year) {
  reply = admin().get("/measures/visits/series?from=2000&to=2002&map={map_year}")
  targets = model.map_of(map_year)
  expect reply.int_at("districts.size") == targets.size
  regions = Region.all.filter(region => targets.any(code => model.region_of(code) == region))
  expect reply.int_at("regions.size") == regions.size
  for year_at, year in office.years {
    map = model.map_of(year)
    check_point(reply, "national.{year_at}", model, year, map.map(code => (code, 1.0)), 0)

    spreads = map.map(code => (code, world.follow(model.events(), code, year, map_year)))
    for at, target in targets {
      expect reply.text_at("districts.{at}.code") == target
      feeding = spreads.filter(((_, spread)) => spread.has(target))
      shares = feeding.map(((code, spread)) => (code, spread[target]))
      divided = feeding.count(((_, spread)) => spread.size > 1)
      check_point(reply, "districts.{at}.series.{year_at}", model, year, shares, divided)
    }

    for at, region in regions {
      path = "regions.{at}.series.{year_at}"
      members = targets.filter(code => model.region_of(code) == region)
      feeding = spreads.filter(((_, spread)) => members.any(code => spread.has(code)))
      missing = feeding.map(((code, _)) => code).filter(code => not model.counts.has((year, code)))
      is_shared = feeding.any(((_, spread)) => spread.any((code, _) => not members.has(code)))
      total = if missing.is_empty() { "{total_of(reply, members, year_at)}" } else { "?" }
      expect reply.text_at("regions.{at}.region") == region.name
      expect reply.int_at("{path}.year") == year
      expect reply.json_at("{path}.missing") == json.encode(missing)
      expect figure_at(reply, path) == if is_shared { "~{total}" } else { total }
    }

    var grouped = List<Code>()
    for at in 0..reply.int_at("groups.size") {
      path = "groups.{at}.series.{year_at}"
      members = json.decode<List<Code>>(reply.json_at("{path}.districts"))
      check_point(reply, path, model, year, members.map(code => (code, 1.0)), 0)
      grouped.extend(members)
    }

    expect grouped.sorted() == map
  }
}

// What an analyst would get by adding up these districts' numbers in a spreadsheet.
fn total_of(reply: Reply, codes: [Code], year_at: Int) -> Int {
  List
    .filled_by(reply.int_at("districts.size"), at => "districts.{at}")
    .filter(path => codes.has(reply.text_at("{path}.code")))
    .sum(path => reply.int_at("{path}.series.{year_at}.count"))
}

// The point has these shares of these districts' counts, of which `divided` are rounded.
fn check_point(
  reply: Reply,
  path: Str,
  model: Office,
  year: Year,
  shares: [(Code, F64)],
  divided: Int,
) {
  missing = shares.map(((code, _)) => code).filter(code => not model.counts.has((year, code)))
  expect reply.int_at("{path}.year") == year
  expect reply.json_at("{path}.missing") == json.encode(missing)
  expect reply.json_at("{path}.is_estimate") == "{divided > 0}"
  expect figure_at(reply, path).ends_with("?") == (missing.size > 0)
  if missing.size > 0 { return }

  var unrounded = 0.0
  for (code, share) in shares { unrounded += F64(model.counts[(year, code)]) * share }
  expect (F64(reply.int_at("{path}.count")) - unrounded).abs() < F64(divided) + 0.01
}
