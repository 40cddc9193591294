# Notes

## Open questions about the spec
None.

## Rules that must always hold
1. Putting a year's counts on another year's map never gains or loses one: the whole numbers add up
   to the same national total, and none is negative.
2. A figure that depends on dividing a count is labeled an estimate, and no other figure is. A
   region's figure is an estimate only if a count is divided between it and another region.
3. A figure that draws on a missing report is incomplete and has no number. A reported 0 is a number.
4. A group covers the same ground in every year of the series, and no smaller group would.
5. The history always makes sense, a change's shares add up to 1 for each of its districts, and every
   report is for a district on its year's map, so no count is left out or counted twice.
6. Only geographers change the map, and only a region's own staff change its reports.
7. Once a token is revoked or replaced, no write with it begins, even if the request was already on
   its way. A write that's running by then counts as made before, and a read may still be answered.
8. The history is never edited with a report in question (README.md says which are), unless a
   geographer has said to keep it. A report and an edit that arrive together act as if one came first.
9. A refused request leaves the history and every report as they were.
10. A redrawing links just the districts that have people in common, and a single person is enough.
    Being in the same table never makes a figure an estimate or incomplete, or a group larger.
11. The order of a redrawing's pieces, and how a pair's people are spread over rows, never change a
    series.
12. Each district of the chosen map counts toward one region, once, and any number that's given for a
    region is exactly the sum of its districts' numbers in the same reply.
13. No request makes a change equal to another (README.md says when they are), even when two arrive
    together.
14. A valid request within README.md's limits never gets 500 for its size or the history's.

## Other rules
These are the ones that neither SPEC.md nor README.md gives.

### Requests
- Codes are 1 to 32 ASCII letters, digits, `-`, `_` or `.`, and don't begin with `.`. Case matters.
  Names have 1 to 200 characters, years have four digits, and a count is 0 to 10^12.
- The first account's only token is ADMIN_TOKEN, and a request to revoke or replace it gets 409. To
  end it, change that setting. Other admins' tokens go on working.
- A series' unknown name is refused before any other fault in its query, with `unknown_parameter`.
  Other routes ignore unknown names in a query, so a misspelled `keep_reports` keeps nothing.

### Districts and changes
- The first map holds for every year before the first change, so start from the earliest map that
  you'll need. Whether a district is on it is fixed when it's registered.
- A district has one name for all years. Its current region's staff may change any of its reports,
  and only the latest submission is kept.
- A change applies to its whole year, and a redrawing's pieces all take effect at once. Changes may
  be recorded in any order of years. Those in one year take effect in the order they were first
  recorded, which also says which of them is later in deciding what a change reaches.
- A split's part or a merged district may keep a code from that change. A code that has ended is
  never used again.
- Nothing may leave a change or a report without its district. Recording, correcting or removing a
  change, or removing a district, is refused until those are withdrawn or corrected. That includes a
  district that a redrawing leaves unchanged, which is otherwise treated as if it weren't listed.
- An edit's last two refusals are `duplicate_change` and then `reshaped_reports`. `keep_reports` lifts
  only the last. Its value is exactly `true` or `false`, so `1`, `TRUE` or an empty one gets 400.
- Correcting a stored duplicate to just what it is gets `duplicate_change`, as it still equals another.
- Swapping a transfer's `from` and `to` corrects more than its shares. So does correcting a change to
  another kind, even a redrawing that links the same pairs.

### Figures
- A count is taken to be spread as the population is, so a district's pieces are alike in later changes.
- Dividing 0, or dividing evenly, still gives an estimate. But a count isn't divided if its parts come
  together again. If A splits and its parts later merge, the merged district gets all of A's count
  whatever the shares were, so it's exact.
- A count is rounded once, however many changes it crosses. What's left over goes to the largest
  remainders, and in a tie to the first code. Before that, the changes' shares are multiplied, and
  each product is rounded up at the 18th place. A redrawing's shares are exact fractions of its head
  counts until then. So equal pieces tie, but the 18th place may settle what would be a tie between
  unequal pieces:
  - Their shares may differ and leave equal remainders, as when 3 is divided into 5/6 and 1/6.
  - Their shares may be equal, as with 2/10 against 3/10 × 2/3.
- A change outside a series' years doesn't make a group larger, even if the chosen map is on the
  other side of it.
- A year that nobody has reported is in the series, and all of its figures are incomplete. Until a
  district is on the first map, a series is refused with 409.
