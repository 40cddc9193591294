# Reviews

## 2027-01-07, at 9b6fd8a
No wrong number, lost data or breach of access was found. One bug was, which takes a very large history.

### Bug: once the history is large, a valid redrawing gets 500
- **Input.** Register D0 to D2999 on the first map. For each year from 2000 on, `POST /changes` a
  redrawing of 30,000 pieces, in which each Di gives 1,000 people to itself and to each of the next
  nine districts (wrapping around after D2999). There are no reports, and no other callers.
- **Right answer.** 201 each time. Each table passes its checks, README.md says that 30,000 pieces fit
  in a request, and nothing limits the size of the history.
- **What it did.** The first 11 were recorded. The 12th got 500, "this needs more
  CPU time than a request's limit of 250 ms: it may have been done, so check before you try again",
  and so did two retries. It wasn't recorded, and the history was unharmed.
- **How far it goes.** In six runs with various codes and tables, it began at 280,000 to 575,000 stored
  pairs, so the point will depend on the machine. At 575,000, `PUT /changes/:id` of a recorded
  redrawing, unaltered, got the same 500. Reports, transfers, series and a removal still worked.
  Four redrawings, as in SPEC.md, were fine even at 100,000 pieces each, sent in four parts.

### For the owner to decide
These look deliberate, but each could mislead an analyst.
1. **Moving a change past another leaves reports standing for other land** (in NOTES.md). B merges
   into A in 2020 (half each), and N (0.8) splits from A in 2021. For 2022, A reports 40 and N 160.
   Moving the merger to 2022 gets 204 with no warning. On the map of 2019, A and B go from 100 and 100
   to 180 and 20, and N's 160 is given as exact, in a group of its own, though it was sent for a
   shape that had some of B. Should such a move ask for `keep_reports`?
2. **Small counts all round the same way** (each is rounded alone, as NOTES.md says). 100 districts
   each report 1, and a redrawing gives 51% of each to X and 49% to Y. X gets an estimated 100 and Y
   an estimated 0, where the shares say 51 and 49. A region's total adds up the same errors. Is that
   close enough for rare events, such as deaths?
3. **Kept reports leave no mark** (README.md's "The limit"). For 2020, A reports 10 and B nothing. A
   late merger of B into A is refused, but with `keep_reports=true` the national figure becomes an
   exact, complete 10, and nothing tells an analyst that the report was kept.
4. **Removing a district that has never reported closes its gaps.** With the same reports and no
   merger, `DELETE /districts/B` gets 204, and the national figure goes from incomplete to an exact
   10. That's right if B was registered by mistake, but nothing asks.

### What was tried, and held
- 3,000 series of 600 random histories, against a new model in exact fractions: all four kinds of
  change, several in a year, maps before and after the series, missing reports, and moves between
  regions. Totals, labels, `missing` and its order, regions and groups all agreed, and estimates were
  within rounding.
- Odd counts, shares, years, ids, codes and names, repeated JSON fields, strangers and wrong roles.
- An idempotency key used again, for another request and by another caller.
- 30 regions reporting at once, 40 series at once, and redrawings of 30,000 pieces while staff report.
  Those redrawings took up to 6 s, and no request was refused.
- A restart, and killing the server in the middle of a redrawing, whose retry was recorded once.

## 2027-01-07, a second review, at fc0647c
It looked where the first didn't. No wrong number, lost data or breach of access was found. Two bugs
were, and both are valid requests that fail in a large country. Their thresholds will depend on the
machine, which had four cores. The first review's bug wasn't tried again, as the code is the same.

Both begin with D0 to D2999 on the first map, and redrawings of 30,000 pieces in 2017, 2019, 2021
and 2023. That's four, as in SPEC.md, and well under the size at which the first review's bug began.

### Bug 1: a redrawing can't be recorded or corrected while staff upload steadily
- **Input.** In each table, Di gives 1,000 people to itself and to each of the next nine districts.
  There are 30 regions of 100 districts, with reports for 2015 to 2024. Ten regions each send their
  100 reports for one of those years, one request after another, as a script that loads past years
  would. That's about 30 requests a second in all. Meanwhile a geographer sends `PUT /changes/2` with
  the same pairs and other head counts, or `POST /changes` with such a table for 2029.
- **Right answer.** 204 and 201. Neither puts any report in question, and by rule 8 of NOTES.md a
  report and an edit that arrive together act as if one came first. Alone, the correction takes 1.5 s.
- **What it did.** In two runs, all five corrections and the one new redrawing failed, each after 21
  to 30 s. Four got 503, "it can't be done now". Two got 500, "this needs more CPU time than a
  request's limit of 250 ms: it may have been done, so check before you try again". Those that were
  checked, including both 500s, had changed nothing.
- **How far it goes.** Corrections got through, in 4 to 9 s, with three regions sending like that, or
  with 30 sending every 5 s. Transfers got through with ten. Staff can be hit too: with 30 sending to
  two copies of the server during such edits, 2 of 712 submissions got that 500, and passed on a retry.

### Bug 2: a few unreported years can fail a whole series
- **Input.** Each table has a piece from every district to itself, and 27,000 between random
  districts, like README.md's "scattered over the whole country". Every district reports for 2015 to
  2024. Ask for the series from 2011 to 2024.
- **Right answer.** 200, with 2011 to 2014 incomplete. NOTES.md says that a year that nobody has
  reported is in the series. The one limit on size that README.md gives is 507 for over 2 GiB.
- **What it did.** After 12 s it got 500, "this needs more CPU time than a request's limit of 1000 ms:
  ask for less at a time". So did four tries from 2010. From 2015 the reply is 2.7 MB, and from 2012
  it's 193 MB, nearly all of it `missing`.
- **How far it goes.** With tables in which Di gives to D(i + j × step), for j from 0 to 9 and steps of
  1, 10, 100 and 300, wrapping around, 2010 to 2024 got 507. Once 2010 to 2014 were reported, it took
  3 s and 4 MB. Real borders are less likely to meet this: on a grid where people only move to
  neighbors, a century with 90 unreported years was answered, though in 14 s and 186 MB.

### For the owner to decide
These look deliberate, and add to the first review's four. In the first three, A and B each report
1,000 for 2019, and the figures are for that year, on the map of 2020.
1. **A change that's recorded late goes last in its year** (in NOTES.md). In 2020 half of B moves to
   A, and then half of A splits off as N. That gives A 750 and N 750. If the split is recorded first,
   both get 201, and A has 1,000 and N 500. If the split had ended A, the transfer would get 409. No
   request says "before that one", though swapping the two by `PUT` worked. Should one?
2. **The same transfer can be recorded twice**, unless it's sent with the same `Idempotency-Key`, so
   two geographers could each enter it. Half of A moving to B then gives 250 and 1,750, and not 500
   and 1,500. Should an identical change in the same year ask first?
3. **A table that leaves out who stays ends the district** (README.md says that pieces account for all
   of each). A→B 100 and B→B 900, with the row A→A forgotten, gets 201. A leaves the map, and B gets an
   exact 2,000. The reply has only an `id`. Should it list the districts that end?
4. **A series ignores a misspelled parameter,** though a body's unknown field gets 400.
   `?from=2019&to=2020&Map=2019`, `map_year=2019` or an empty `map=` gives the map of 2020. Only the
   reply's `map` shows that.

### What was tried, and held
- Two copies of the server on one database, with 30 regions reporting, a geographer editing and an
  analyst reading, and then with all connections cut every 4 s. All 1,610 acknowledged submissions
  were stored, and no series showed part of one.
- Upgrading databases written by efbd123 and 5db93fd, with the old build still running, and then
  `pg_dump` and `pg_restore`. The series were the same, Postgres still refused bad shares, and a token
  that the oldest build had issued for the first admin was ended.
- 1.8 million reports of 30 measures, and Postgres's plans and statistics from when the tables were
  small. Recording, correcting or removing a redrawing stayed under 3 s.
- 4,000 transfers over a century, with every count at 10^12, on three maps. Each year's total was
  kept, and a national total over 2^53 was written exactly.
- A submission replayed by its key after a newer one, for another year, and after its token was
  revoked. Counts that are left out or null, and unknown fields in a body, which all got 400.
