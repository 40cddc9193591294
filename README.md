# Districts That Changed Shape

An HTTP service on Postgres that follows districts through splits, mergers and transfers, so that
counts from different years can be compared on one map. Geographers record the changes, regional
staff submit yearly totals, and analysts get a series on any year's districts, along with the
smallest groups of districts that need no estimation. NOTES.md has the choices behind it.

## Running it
It needs Postgres 14 or later. `stet build` writes the program to tmp/main.

    export ADMIN_TOKEN=$(openssl rand -hex 16)
    kit/bin/with-database tmp/main

That serves http://127.0.0.1:8080 on a development database. For your own, set DATABASE_URL and run
the program by itself. It creates its tables. HOST, PORT and HOSTS set its address and its names.

## An example
In a shell that has the same ADMIN_TOKEN:

```sh
call() { curl -s -H "Authorization: Bearer $1" -X "$2" "127.0.0.1:8080$3" ${4:+--json "$4"}; }
account() {
  id=$(call $ADMIN_TOKEN POST /accounts "$1" | tr -dc 0-9)
  call $ADMIN_TOKEN POST /accounts/$id/token | cut -d'"' -f4
}

gia=$(account '{"name": "Gia", "role": "geographer"}')
nia=$(account '{"name": "Nia", "role": "reporter", "region": "north"}')
ana=$(account '{"name": "Ana", "role": "analyst"}')
call $ADMIN_TOKEN PUT /measures/visits '{"name": "Clinic visits"}'

call $gia POST /districts '{"districts": [
  {"code": "A", "name": "Lakeside", "region": "north", "is_on_first_map": true},
  {"code": "A1", "name": "East Lakeside", "region": "north", "is_on_first_map": false},
  {"code": "A2", "name": "West Lakeside", "region": "north", "is_on_first_map": false}]}'
call $gia POST /changes '{"kind": "split", "year": 2018, "from": "A",
  "into": [{"district": "A1", "share": 0.6}, {"district": "A2", "share": 0.4}]}'

call $nia POST /measures/visits/reports/2017 '{"reports": [{"district": "A", "count": 1001}]}'
call $nia POST /measures/visits/reports/2018 '{"reports": [{"district": "A1", "count": 620}]}'
call $ana GET '/measures/visits/series?from=2017&to=2018&map=2018'
```

The series has `national`, `districts` and `groups`, each with a figure for every year. A group's
figures also list that year's `districts`. A1 gets an estimated 601 for 2017, and A2 gets these:

```json
{"year":2017,"count":400,"is_estimate":true,"is_complete":true,"missing":[]}
{"year":2018,"count":null,"is_estimate":false,"is_complete":false,"missing":["A2"]}
```

## Routes
| Who | Route | |
|-|-|-|
| Any role | `GET /measures/:measure/series?from=&to=&map=` | Up to 100 years. `map` is `to` if it's left out |
| | `GET /measures/:measure/reports/:year` | The reports, and the districts that are missing |
| | `GET /maps/:year`, `/districts`, `/changes`, `/measures` | |
| Reporter | `POST /measures/:measure/reports/:year` | Adds or replaces totals in their region, all or none |
| | `DELETE /measures/:measure/reports/:year/:district` | Makes a report missing again |
| Geographer | `POST /districts` | Registers districts, before a change names them |
| | `PUT /districts/:code`, `DELETE /districts/:code` | PUT takes a `name` and a `region` |
| | `POST /changes`, `PUT /changes/:id`, `DELETE /changes/:id` | See below |
| Admin | `PUT /measures/:measure` | Adds or renames a measure |
| | `GET /accounts`, `POST /accounts` | |
| | `POST /accounts/:id/token`, `DELETE /accounts/:id/token` | Either one ends the account's last token |
| Anyone | `GET /healthz` | |

A change's `year` is the first whose map shows it. Besides the split above, there are:

```json
{"kind": "merger", "year": 2020, "into": "D",
 "from": [{"district": "A2", "share": 0.25}, {"district": "B", "share": 0.75}]}
{"kind": "transfer", "year": 2022, "from": "D", "to": "C", "share_of_from": 0.1, "share_of_to": 0.2}
```

A2 has 25% of D's population. The people who move from D to C are 10% of D before the transfer, and
20% of C after it. Shares have up to six places, and a split's or a merger's add up to exactly 1.

A refusal is JSON with an `error`, and often a `code` and the `district` or `field` at fault. To
retry a write safely, send it with an `Idempotency-Key` header.

## What's proved, and what's tested
One function makes every figure, from each district's report and the list of figures that the
district feeds. For any such lists, it's **proved** that:
- When every report is in, the figures add up to exactly the same total.
- A figure is an estimate just when it's fed by a district that feeds more than one.
- A figure has no number just when it's fed by a missing report.
- A figure that has a number and isn't an estimate is the plain sum of the reports that feed it.

Given the pairs of districts that people moved between, it's also proved that the grouping keeps
each pair together, and that no smaller groups could.

The rest is **only tested**:
- Working out those lists and pairs from the history, and how close an estimate is to its shares.
  Generated countries are compared with a plain model, and with what really happened on their land.
- Refusing a history that contradicts itself or strands a report, also when requests race.
- The roles, the SQL and the JSON.
- Size. test/large_country.py checks a century of 3,000 districts against exact fractions. With
  10,000 that series takes about 5 s. One that needs over 2 GiB, as with 50,000, is refused with 507.

Each series also **checks at run time** that every report is on its year's map, and fails with 500
if one isn't, as after an edit of the database by hand.
