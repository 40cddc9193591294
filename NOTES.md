# Notes

## Open questions about the spec
None.

## Rules that must always hold
1. Putting a year's counts on another year's map never gains or loses one: the whole numbers add up
   to the same national total, and none is negative.
2. A figure that depends on dividing a count is labeled an estimate, and no other figure is. A
   region's figure is an estimate only if a count is divided between it and another region.
3. A figure that draws on a missing report is incomplete and has no number. A reported 0 is a number.
4. A group covers the same ground in every year of the series, and no smaller group would.
5. The history always makes sense, a change's shares add up to 1 for each of its districts, and every
   report is for a district on its year's map, so no count is left out or counted twice.
6. Only geographers change the map, and only a region's own staff change its reports.
7. Once a token is revoked or replaced, no write with it begins, even if the request was already on
   its way. A write that's running by then counts as made before, and a read may still be answered.
8. The history is never edited with a report in question (README.md says which are), unless a
   geographer has said to keep it. A report and an edit that arrive together act as if one came first.
9. A refused request leaves the history and every report as they were.
10. A redrawing links only districts that have people in common. Being in the same table never makes
    a figure an estimate or incomplete, or a group larger.
11. The order of a redrawing's pieces, and how a pair's people are spread over rows, never change a
    series.
12. Any number that's given for a region is exactly the sum of its districts' numbers in the same
    reply.
13. Each district of the chosen map counts toward one region, once.
14. No request makes a change equal to another (README.md says when they are), even when two arrive
    together.
15. A valid request within README.md's limits never gets 500 for its size or the history's.

## Other rules
- Each job is a role. Regional staff report only for their own region, an admin hands out the
  accounts, and every role may read.
- The first account's only token is ADMIN_TOKEN. No route revokes or replaces it (409), so to end it,
  change that setting. Other admins' tokens go on working.
- The first map holds for every year before the first change, so start from the earliest map that
  you'll need. Whether a district is on it is fixed when it's registered.
- A change applies to its whole year. Changes may be recorded in any order of years, and those in one
  year take effect in the order they were first recorded.
- A split's part or a merged district may keep a code from that change, and a redrawing's district
  may if it keeps some of its own people. A code that has ended is never used again.
- A redrawing's pieces account for all of each district that they name, and take effect at once. A
  pair with no people links nothing, and a single person links two districts.
- A district that a redrawing leaves unchanged has to be on the map, so it can't be removed, or be
  ended by an earlier change. Otherwise it's treated as if it weren't listed.
- A change, or an edit or removal of one, is refused if a later change or a report would be left
  without its district. Withdraw or correct those first.
- An edit's last two refusals are `duplicate_change` and then `reshaped_reports`. `keep_reports` lifts
  only the last. Its value is exactly `true` or `false`, so `1`, `TRUE` or an empty one gets 400.
- Correcting a stored duplicate to just what it is gets `duplicate_change`, as it still equals another.
- In deciding what a change reaches, one in the same year is later if it takes effect after it.
  Swapping a transfer's `from` and `to` counts as changing its districts. So does correcting a change
  to another kind, even a redrawing that links the same pairs.
- Moving a change past another doesn't put reports in question from the later of its two years on,
  though the order can matter. Say B merges into A in 2020, and N splits from A in 2021. Move the
  merger to 2022, and N has none of B's people in any year, yet its reports from 2022 on stand.
- A district can't be removed while a change or a report names it.
- A merger gives each member's share of the whole, and a transfer gives its people's share of both
  districts, so that counts can also be put on an earlier map.
- A count isn't divided if its parts come together again. If A splits and its parts later merge, the
  merged district gets all of A's count whatever the shares were, so it's exact.
- The groups cover the years of the series. A change outside them doesn't make a group larger, even
  if the chosen map is on the other side of it.
- An incomplete figure doesn't show the part that was reported. It's null, and names the missing
  reports.
- A count is taken to be spread as the population is, so a district's pieces are alike in later changes.
- A count is rounded once, however many changes it crosses, and their shares are multiplied to 18
  places. What's left over goes to the largest remainders, and in a tie to the first code. Dividing
  0, or dividing evenly, is still an estimate.
- A redrawing's shares are fractions of its head counts, which add up to exactly 1, and are rounded
  up at the 18th place as they're multiplied. So equal pieces tie, but that place may settle what
  would be a tie between unequal ones, as when 3 is divided into 5/6 and 1/6.
- A year that nobody has reported is in the series, and all of its figures are incomplete. Until a
  district is on the first map, a series is refused with 409.
- A series' unknown name is refused before any other fault in its query, with `unknown_parameter`.
  Other routes ignore unknown names in a query, so a misspelled `keep_reports` keeps nothing.
- A district has one name and one region, for all years. Its current region's staff may change any
  of its reports, and only the latest submission is kept.
- Codes are 1 to 32 ASCII letters, digits, `-`, `_` or `.`, and don't begin with `.`. Case matters.
  Names have up to 200 characters, years have four digits, a count is 0 to 10^12, and a request's
  body is at most 2 MB, even a redrawing's.
