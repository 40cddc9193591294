# Reviews

## 2027-01-07, at 9b6fd8a
No wrong number, lost data or breach of access was found. One bug was, which takes a very large history.

### Bug: once the history is large, a valid redrawing gets 500
- **Input.** Register D0 to D2999 on the first map. For each year from 2000 on, `POST /changes` a
  redrawing of 30,000 pieces, in which each Di gives 1,000 people to itself and to each of the next
  nine districts (wrapping around after D2999). There are no reports, and no other callers.
- **Right answer.** 201 each time. Each table passes its checks, README.md says that 30,000 pieces fit
  in a request, and nothing limits the size of the history.
- **What it did.** The first 11 were recorded. The 12th got 500, "this needs more
  CPU time than a request's limit of 250 ms: it may have been done, so check before you try again",
  and so did two retries. It wasn't recorded, and the history was unharmed.
- **How far it goes.** In six runs with various codes and tables, it began at 280,000 to 575,000 stored
  pairs, so the point will depend on the machine. At 575,000, `PUT /changes/:id` of a recorded
  redrawing, unaltered, got the same 500. Reports, transfers, series and a removal still worked.
  Four redrawings, as in SPEC.md, were fine even at 100,000 pieces each, sent in four parts.

### For the owner to decide
These look deliberate, but each could mislead an analyst.
1. **Moving a change past another leaves reports standing for other land** (in NOTES.md). B merges
   into A in 2020 (half each), and N (0.8) splits from A in 2021. For 2022, A reports 40 and N 160.
   Moving the merger to 2022 gets 204 with no warning. On the map of 2019, A and B go from 100 and 100
   to 180 and 20, and N's 160 is given as exact, in a group of its own, though it was sent for a
   shape that had some of B. Should such a move ask for `keep_reports`?
2. **Small counts all round the same way** (each is rounded alone, as NOTES.md says). 100 districts
   each report 1, and a redrawing gives 51% of each to X and 49% to Y. X gets an estimated 100 and Y
   an estimated 0, where the shares say 51 and 49. A region's total adds up the same errors. Is that
   close enough for rare events, such as deaths?
3. **Kept reports leave no mark** (README.md's "The limit"). For 2020, A reports 10 and B nothing. A
   late merger of B into A is refused, but with `keep_reports=true` the national figure becomes an
   exact, complete 10, and nothing tells an analyst that the report was kept.
4. **Removing a district that has never reported closes its gaps.** With the same reports and no
   merger, `DELETE /districts/B` gets 204, and the national figure goes from incomplete to an exact
   10. That's right if B was registered by mistake, but nothing asks.

### What was tried, and held
- 3,000 series of 600 random histories, against a new model in exact fractions: all four kinds of
  change, several in a year, maps before and after the series, missing reports, and moves between
  regions. Totals, labels, `missing` and its order, regions and groups all agreed, and estimates were
  within rounding.
- Odd counts, shares, years, ids, codes and names, repeated JSON fields, strangers and wrong roles.
- An idempotency key used again, for another request and by another caller.
- 30 regions reporting at once, 40 series at once, and redrawings of 30,000 pieces while staff report.
  Those redrawings took up to 6 s, and no request was refused.
- A restart, and killing the server in the middle of a redrawing, whose retry was recorded once.
