# Districts That Changed Shape

A health ministry wants a ten-year trend in clinic visits, but its districts have been split, merged
and redrawn in that time, so one year's counts can't be set beside another's. This HTTP service carries
the counts through those changes and puts them all on one year's districts. It never gains or loses a
count, it labels every estimate, and it never takes a missing report for a zero. Its data is in Postgres.

Four kinds of people use it, and each is a role:
- An **admin** hands out accounts, and adds each *measure*, which is a thing that's counted.
- A **geographer** registers the districts, and records each *change* to them: a split, a merger, a
  transfer of people from one to another, or a redrawing of many at once. A year's *map* is the
  districts that there were in that year. The *first map* is the one before any change, and the
  *history* is all of the changes. To *edit* the history is to record, correct or remove a change.
- A **reporter** is one of the staff of a *region*, which is a set of districts. They upload *reports*,
  each of which is one district's count of one measure for one year.
- An **analyst** asks for a *series*, which puts a run of years on the map of their choice.

NOTES.md lists the rules that must always hold, and the smaller ones that this page leaves out.

## An example
You need Stet, Postgres 14 or later, openssl, and curl 7.82 or later. From the top of the project, build
the program and start it on a development database, which is empty the first time:

```sh
stet build
export ADMIN_TOKEN=$(openssl rand -hex 16)
kit/bin/with-database tmp/main > server.log 2>&1 &
curl -s --retry 30 --retry-delay 1 --retry-connrefused 127.0.0.1:8080/healthz
```

Go on in the same shell. Here Lakeside, whose code is A, splits in two in 2018, and an analyst asks for
2017 and 2018 on the new map.

```sh
call() { curl -s -H "Authorization: Bearer $1" -X "$2" "127.0.0.1:8080$3" ${4:+--json "$4"}; }
account() {
  id=$(call $ADMIN_TOKEN POST /accounts "$1" | tr -dc 0-9)
  call $ADMIN_TOKEN POST /accounts/$id/token | cut -d'"' -f4
}

gia=$(account '{"name": "Gia", "role": "geographer"}')
nia=$(account '{"name": "Nia", "role": "reporter", "region": "north"}')
ana=$(account '{"name": "Ana", "role": "analyst"}')
call $ADMIN_TOKEN PUT /measures/visits '{"name": "Clinic visits"}'

call $gia POST /districts '{"districts": [
  {"code": "A", "name": "Lakeside", "region": "north", "is_on_first_map": true},
  {"code": "A1", "name": "East Lakeside", "region": "north", "is_on_first_map": false},
  {"code": "A2", "name": "West Lakeside", "region": "north", "is_on_first_map": false}]}'
call $gia POST /changes '{"kind": "split", "year": 2018, "from": "A",
  "into": [{"district": "A1", "share": 0.6}, {"district": "A2", "share": 0.4}]}'

call $nia POST /measures/visits/reports/2017 '{"reports": [{"district": "A", "count": 1001}]}'
call $nia POST /measures/visits/reports/2018 '{"reports": [{"district": "A1", "count": 620}]}'
call $ana GET '/measures/visits/series?from=2017&to=2018&map=2018'
```

The reply has a *figure* for each district in each year. A1 gets an estimated 601 for 2017, and its own
620 for 2018. A2 gets the rest of 2017's count, but it hasn't reported for 2018:

```json
{"year":2017,"count":400,"is_estimate":true,"is_complete":true,"missing":[]}
{"year":2018,"count":null,"is_estimate":false,"is_complete":false,"missing":["A2"]}
```

Stop the server with `kill $!`. "Running it for real", below, says how to use your own database.

## Reading a series
A figure *draws on* the reports that it needs. It's an estimate if a count had to be divided to make it.
If one of its reports is missing, it's incomplete: it has no number, and `missing` names the districts
that haven't reported. A series has four parts, each with a figure for every year:
- `national` is the whole country's total.
- `districts` has each district of the chosen map.
- `regions` has each region's total.
- `groups` has the smallest sets of districts that cover the same ground in every year of the series,
  so they can be compared with no estimate at all. In the example, A in 2017 and A1 with A2 in 2018 are
  one *group*. A group's figures also list that year's `districts`.

### Regions' totals
Every role gets `regions`. In the example they are:

```json
"regions": [{"region": "north", "series": [
  {"year": 2017, "count": 1001, "is_estimate": false, "is_complete": true, "missing": []},
  {"year": 2018, "count": null, "is_estimate": false, "is_complete": false, "missing": ["A2"]}]}]
```

- It lists each region that has a district on the chosen map, in order of code, with capitals first.
- A region's districts are those that the reply lists with that `region`, in every year. So once a
  geographer moves a district, it counts toward its new region for all years.
- A region's number is exactly the sum of its districts' numbers. If any of those is incomplete, it
  has none, and `missing` names each report that they lack, once, in order of code.
- It's an estimate just when a count is divided between it and another region. In the example, A1's
  601 and A2's 400 are estimates, but `north` has all of A's 1001 whatever the shares, so it's exact.

## Routes
Every route but the last needs an account's token, which is sent as in the example.

| Who | Route | Notes |
|-|-|-|
| Any role | `GET /measures/:measure/series?from=&to=&map=` | Up to 100 years. `map` is `to` if it's left out. An unknown name or an empty value gets 400, with its `field` |
| | `GET /measures/:measure/reports/:year` | The reports, and the districts that are missing |
| | `GET /maps/:year`, `/districts`, `/changes`, `/measures` | |
| Reporter | `POST /measures/:measure/reports/:year` | Adds or replaces totals in their region, all or none |
| | `DELETE /measures/:measure/reports/:year/:district` | Makes a report missing again |
| Geographer | `POST /districts` | Registers districts, before a change names them |
| | `PUT /districts/:code`, `DELETE /districts/:code` | PUT takes a `name` and a `region` |
| | `POST /changes`, `PUT /changes/:id`, `DELETE /changes/:id` | "Changes", below, describes these |
| Admin | `PUT /measures/:measure` | Adds or renames a measure |
| | `GET /accounts`, `POST /accounts` | |
| | `POST /accounts/:id/token`, `DELETE /accounts/:id/token` | Either one ends the account's last token, but not ADMIN_TOKEN |
| Anyone | `GET /healthz` | |

A refusal is JSON with an `error`, and often a `code` and the `district` or `field` at fault. To
retry a write safely, send it with an `Idempotency-Key` header.

## Changes
A change's `year` is the first whose map shows it. The example has a split, and these are a merger and a
transfer:

```json
{"kind": "merger", "year": 2020, "into": "D",
 "from": [{"district": "A2", "share": 0.25}, {"district": "B", "share": 0.75}]}
{"kind": "transfer", "year": 2022, "from": "D", "to": "C", "share_of_from": 0.1, "share_of_to": 0.2}
```

A2 has 25% of D's population. The people who move from D to C are 10% of D before the transfer, and
20% of C after it. Those shares let counts be put on an earlier map as well as a later one. Shares have
up to six places, and a split's or a merger's add up to exactly 1.

### Redrawings
The fourth kind of change is a table of head counts, such as a row for each ward:

```json
{"kind": "redrawing", "year": 2020, "pieces": [
  {"from": "A", "to": "A", "people": 6000}, {"from": "A", "to": "N", "people": 3000},
  {"from": "B", "to": "B", "people": 4000}, {"from": "B", "to": "N", "people": 1000}]}
```

A piece is the people who were in `from` before, and are in `to` after. The pieces account for all of
each district that they name, and those of the same pair are added together. A count goes forward by
a pair's part of all the people in its `from`, and back by its part of all in its `to`. So N gets a
third of A's count and a fifth of B's, and three quarters of N's goes back to A.

A district that's only a `from` ends, and one that's only a `to` is new, so a lone piece changes a
code. The table may cover the whole country. A district that keeps all of its people and takes no
others is *unchanged*, and its figures and reports aren't affected.

`people` is a whole number, 0 or more. After a malformed piece, these get 400, in this order:

| Code | When |
|-|-|
| `too_many_people` | The pieces add up to over 10^10 |
| `no_people` | A `district` is named as a `from`, or as a `to`, and has no people on that side |
| `nobody_stays` | A `district` is on both sides, but keeps none of its own people |
| `nothing_changes` | There are no pieces, or every district is unchanged |

Of several districts, the first by code is named. `GET /changes` lists any other change as its
`flows`, each of which is the people who go from one district to another. It gives a redrawing `pieces`
in their place: each pair that has people, with their sum, in order of `from` and then `to`.

**A redrawing's request has to fit in 2 MB** (2,000,000 bytes), like any other, or it gets 413 and
nothing is recorded. That holds 30,000 pieces if codes have up to about 15 characters, and about
20,000 with the longest codes. With a larger table, try these, none of which changes a series:
1. Add up each pair's rows into one piece, and send the JSON without spaces or line breaks.
2. Leave out pieces with no people, and districts that are unchanged.
3. Send it as several redrawings of the same year, if no district is in more than one of them. Never
   cut a table anywhere else, since each is taken to account for all of every district that it names.

### Changes that are entered twice
Recording or correcting a change so that it equals another gets 409 `duplicate_change`, even with
`keep_reports=true`. The reply has the other's `id`, or the lowest if there are several. Changes are
equal if they have the same year and kind, and move the same shares or head counts between the same
districts. A table's order, how a pair is spread over its rows, its empty pieces and its unchanged
districts make no difference.

**Near copies aren't caught,** and both are applied. That includes one with another year, a share
that's rounded another way, head counts that are all doubled, or a transfer that's entered again as a
redrawing. So look at `GET /changes` before you record one. Duplicates that are already stored go on
being applied until a geographer removes or corrects them, and block no other edit.

### Changes that are recorded late
A report that's already in may be for its district's old shape, and the service can't tell. A change
*reaches* a report, of any measure, if the report's year is the change's or later, and its district
came out of the change, or by that year has taken people from such a district through any chain of
later changes. Both sides of a transfer come out of it, and so does each `to` of a redrawing, unless
it's unchanged. An edit puts these reports in question:

| Edit | Reports in question |
|-|-|
| Recording a change | Those that it would reach |
| Removing one | Those that it reaches now |
| Correcting one | Both |
| Correcting only its year or shares | Of both, those from the earlier of its two years up to, but not including, the later. So none, for shares alone |

A redrawing's correction is of the last kind if it's still a redrawing that links the same pairs,
leaving aside unchanged districts.

If there are any reports in question, the request changes nothing, and gets 409 `reshaped_reports`.
That lists each of their districts in order of code, with its first and last year in question:

```json
"reports": [{"district": "A", "first_year": 2020, "last_year": 2021}]
```

Staff withdraw those reports, and the geographer sends the request again. Or, if they were for the
right shape all along, the geographer sends it with `?keep_reports=true`, and no report is touched.
That holds for the one request.

**The limit:** the service takes the geographer's word for kept reports, and takes a report that's
sent after a change to be for the new shape. If either is wrong, so are the totals, even those
labeled exact. The same goes for edits that were stored without this check.

## What to watch for
The service gives no warning of these.
- **Moving a change past another can leave reports standing for other land.** Say B merges into A in
  2020, and N splits from A in 2021. Move the merger to 2022, and N has none of B's people, yet its
  reports from 2022 on aren't questioned. Have staff check the later reports of both changes'
  districts, and resend any that were for another shape.
- **Many small counts can all round the same way,** since each is rounded alone. If 100 districts each
  report 1, and give 51% to X and 49% to Y, X gets an estimated 100 and Y gets 0. Regions add up the
  same errors. For rare events, use `groups`, which are never estimates, or each year's own map.
- **Kept reports carry no mark,** so a figure that uses one may look exact and complete. If in doubt,
  have staff withdraw and resend them. If you do keep them, give analysts the refusal's list.
- **Removing a district that never reported closes its gaps,** in every year, so an incomplete total
  can become exact. Only remove one that was registered by mistake. If it ended, record the change
  that ended it. Registering it again, on the first map, brings the gaps back.
- **A change that's recorded late goes last in its year,** and the order can change estimates.
  `GET /changes` lists them as they take effect. To put one earlier, remove those that should follow
  it, last first, and record them again after it. Swapping two by `PUT` gets `duplicate_change`.
- **A table that forgets who stays ends that district.** With A→B and B→B but no A→A, A leaves the
  map, and B gets all of its count, as an exact figure. Give each district that goes on a piece to
  itself, check `GET /maps/:year` afterward, and correct a slip with `PUT /changes/:id`.

## Running it for real
Set DATABASE_URL to your database, and ADMIN_TOKEN to a secret of at least 16 bytes, and run tmp/main by
itself. It creates its tables. It serves http://127.0.0.1:8080 unless you set HOST or PORT, and HOSTS
lists the names that it answers to.

Any number of copies can share a database, since their writes take turns by locks in Postgres. A
geographer's edit waits for the uploads and edits ahead of it, and later ones wait for it, which takes
a second or two for a large redrawing. Only those locks keep writes apart, so:
- **Stop older builds before this one gets any writes.** Builds from before src/turns.stet was added
  don't take the locks.
- Any other program that writes to the database has to take them too. They're in src/turns.stet.

### Large requests
A series that needs over 2 GiB gets 507, and one that takes over 60 s gets 504. **Missing reports
count toward those limits,** since each figure names all that it lacks. With 3,000 districts whose
people are scattered over the country, an unreported year adds about 65 MB to the reply, and a dozen
such years fit. Leave out the years that nobody has reported, ask for fewer years at a time with the
same `map`, or choose a map nearer to them. The groups are those of the years that you ask for.
`GET /measures/:measure/reports/:year` names a year's missing reports once each. Districts count
toward the limits too, as do regions if there are many, and a century of 50,000 districts gets 507.

Nothing limits the size of the history, but a request that needs a map reads all of it. With 25 tables
of 30,000 pieces, that adds about 0.3 s, and twice that to an edit. Any request but a series has 30 s,
including its wait for a turn, and after that a write gets 503 and a read 504. Each request
holds its own copy of the history, so give the server memory to match. With 100 such tables and 30
regions uploading at once, it used 5 GB.

These times were measured on a machine with four cores:

| Request | Time |
|-|-|
| A century's series of 10,000 districts | 2 to 3 s |
| Recording a table of 30,000 pieces among 3,000 districts | About 1 s |
| A ten-year series across that table | 0.2 s |
| The same across four such tables, if people only move to neighbors | 0.5 s |
| The same, if they're scattered over the whole country | Up to 6 s |

## What's proved, and what's tested
Stet's compiler proves some of the program's rules for every input. The others are only tested, on
examples and on generated inputs. `stet prove` checks the proofs, and `stet test --scripts` runs the tests.

### What's proved of a series
The service stores each change as flows, and two years' districts have *people in common* if a chain of
flows joins them. The proofs take the first map, the flows and the reports as given, and end with the
reply, before it's written as JSON. They say what a reply holds, and not that there is one. For any
history, it's **proved** that:
- A year's map has each district that the changes up to that year leave, once, and no others. A
  history is refused just when a change needs a district that isn't there, or reuses a code.
- The reply lists the chosen map's districts. Each one's figure draws on just those districts of the
  figure's year that it has people in common with. The national figure draws on all of them.
- When all of a year's reports are in, the districts' numbers add up to exactly the same total.
- The reply lists its districts' regions, once each and in order, and no others. A region has a
  number just when all of its districts do, and that's their sum. It draws on the same reports.
- A district's figure is an estimate just when it draws on a district that's divided among several,
  and a region's just when it draws on one that's divided among several regions. Any other number is
  the plain sum of its reports, and no number is negative.
- A figure has no number just when it draws on a missing report, and it names just those. A year
  with no reports has no national number.
- Each district of each year is in one group. Nobody moves between groups in the series' years, and
  no smaller groups could say that. A group's figure draws on just the districts that it lists, and
  is never an estimate.

**That an estimate has the right number is only tested.** The step that divides a count is proved to
give each part its share, rounded down or up, but not to be given the right shares. Each count is
rounded alone, so an estimate can be off by nearly 1 for every divided count that it draws on.

It's also only tested that one year's changes take effect in the order they were recorded, that a
district has the region it was last given, and that `missing` is in order, with no repeats.

### What's proved of a redrawing's table
It's **proved** that a table passes its own checks just when it has none of the four faults under
"Redrawings". It then comes down to one flow for each pair that has people, with their sum, and no
others, whatever the order of its rows or how a pair is spread over them. Which fault is reported is
only tested.

### What's proved of writes
One function records, corrects and removes changes, one adds reports and one withdraws them. A route
that asks src/access.stet to write those tables in any other way doesn't compile. It's **proved** that:
- A report is only added for a district on its year's map.
- A change is only recorded, corrected or removed if the reports that were found for its districts
  are all still on their years' maps.
- No edit succeeds if, in the history that it reads back, its change equals another. The search for
  one finds the lowest id of those that are equal, and no other.
- Without `keep_reports=true`, an edit only succeeds if a search for reports in question finds none. The
  search covers just the districts and years that "Changes that are recorded late" names.
- A route that's added by `router.change`, as each one that writes is, writes nothing until its
  transaction has looked up the caller's token again, and has waited for a lock.

These prove that the checks are made, and not that a good request gets through. What the database
finds for them is only tested, as is that a revoked or replaced token is refused. So are reading
`keep_reports` from the request, a refusal's list of reports, and that a refusal undoes the edit.

### What's checked as it runs
- Postgres refuses any commit, even one by hand, that leaves a change's shares not adding up to 1,
  or gives shares to a redrawing or head counts to any other kind.
- A series fails with 500 if a report isn't on its year's map, as after an edit of the database by
  hand. The proof of the total relies on that check.

### What's only tested
- Splits, mergers and transfers turn into the right flows, estimates are close to their shares, and no
  group is empty. Generated countries, with any mix of the four kinds of change and up to five parts in
  each, are compared with a plain model and with what really happened on their land.
- The SQL, the JSON and the choice of a series' years are right. Generated runs of changes, copies,
  corrections, removals, reports and moves between regions are sent to the server and to a plain model.
- No edit leaves a report standing for other land, unless it keeps the reports or only moves a change
  past another (see "What to watch for"). The model follows plots of land through generated edits.
- The locks are the right ones, so requests that arrive together act as if one came first. Each race is
  run in a dozen or so orders. They include two changes, and a report against a new change, a
  correction, a removal or its district's move to another region.
- A series refuses an unknown name or an empty value in its query.
- Each role can do only its own job. One test finds the routes by itself, so it covers new ones.
- Large inputs work. The scripts in test/ run the built program on them:

| Script | What it does |
|-|-|
| large_country.py | It checks a century of 3,000 districts against exact fractions, along with its 30 regions' sums and a split into 10,000 parts. |
| long_lists.py | It sends and corrects 50,000 reports, and a split with as many parts, and has a late change refused for all of them. |
| whole_redrawing.py | It checks a table of 30,000 pieces among 3,000 districts against exact fractions. |
| steady_uploads.py | It edits such tables while ten regions upload. |
| long_history.py | It calls the routes with 25 such tables in the history. |
| unreported_years.py | It checks a reply with 260 MB of `missing`. |
| close_races.py | It races uploads, and admins, on two copies of the server. |
