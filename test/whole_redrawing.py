#!/usr/bin/env python3
"""Redraws a whole country from tables of 30,000 pieces, and checks a ten-year series across them
against exact fractions. REDRAWINGS sets how many there are, and REACH how far apart in the list two
districts that share people may be."""
import os
import random
from collections import Counter
from fractions import Fraction

from country import CODES, redrawing, register, set_up_one_region, submit
from service import call, check_each_call_took_under, with_server

PIECES = 30_000
REDRAWINGS = int(os.environ.get("REDRAWINGS", 1))
REACH = int(os.environ.get("REACH", len(CODES)))
YEARS = range(2015, 2025)
UNCHANGED, CHANGING = CODES[:100], CODES[100:]
rng = random.Random(1)


def random_table():
    """Each district keeps some people, and the rest of the pieces move. That's nearly 10^10 in all."""
    pairs = [(code, code) for code in CODES]
    while len(pairs) < PIECES:
        at = rng.randrange(len(CHANGING))
        pairs.append((CHANGING[at], CHANGING[(at + rng.randint(-REACH, REACH)) % len(CHANGING)]))
    return [(a, b, rng.randrange(1, 600_000)) for a, b in pairs]


def carried(amounts, table):
    totals, after = Counter(), Counter()
    for a, _, people in table:
        totals[a] += people
    for a, b, people in table:
        after[b] += amounts[a] * Fraction(people, totals[a])
    return after


def check_series(series, counts, tables, map_year):
    """Checks the year at the other end of the series from its map, which crosses every table."""
    if map_year == YEARS[0]:
        at, tables = -1, [[(b, a, people) for a, b, people in table] for table in tables[::-1]]
    else:
        at = 0
    amounts, sources = counts, {code: {code} for code in CODES}
    for table in tables:
        amounts, before, sources = carried(amounts, table), sources, {code: set() for code in CODES}
        for a, b, _ in table:
            sources[b] |= before[a]

    figures = {district["code"]: district["series"][at] for district in series["districts"]}
    assert sum(figure["count"] for figure in figures.values()) == sum(counts.values())
    for code in CHANGING:
        assert figures[code]["is_estimate"] and abs(figures[code]["count"] - amounts[code]) < len(sources[code])
    groups = [group["series"][at]["districts"] for group in series["groups"]]
    for code in UNCHANGED:
        assert not figures[code]["is_estimate"] and figures[code]["count"] == counts[code] and [code] in groups


def run():
    geographer, reporter = set_up_one_region()
    register(geographer, CODES)

    tables = [random_table() for _ in range(REDRAWINGS)]
    for at, table in enumerate(tables):
        year = YEARS[(at + 1) * len(YEARS) // (REDRAWINGS + 1)]
        change = call(geographer, "POST", "/changes", redrawing(year, table))

    counts = {code: rng.choice([0, 10**12, rng.randrange(10**6)]) for code in CODES}
    for each in YEARS:
        submit(reporter, each, counts)

    def series_on(map_year):
        return call(reporter, "GET", f"/measures/visits/series?from={YEARS[0]}&to={YEARS[-1]}&map={map_year}")

    for map_year in [YEARS[0], YEARS[-1]]:
        series = series_on(map_year)
        check_series(series, counts, tables, map_year)

    # The last table again, with each pair once and in another order, questions no report.
    sums = Counter()
    for a, b, people in table:
        sums[a, b] += people
    summed = sorted((a, b, people) for (a, b), people in sums.items())
    path = f"/changes/{change['id']}"
    call(geographer, "PUT", path, redrawing(year, summed[::-1]), "correction")
    assert series_on(YEARS[-1]) == series
    assert call(geographer, "GET", "/changes")["changes"][-1] == {**change, **redrawing(year, summed)}

    refusal = call(geographer, "DELETE", path, label="refused", refused_as="reshaped_reports")
    assert [report["district"] for report in refusal["reports"]] == sorted(CHANGING)
    call(geographer, "DELETE", f"{path}?keep_reports=true", label="kept")

    # No call should take more than a few seconds for each table. This leaves room for a busy machine.
    check_each_call_took_under(10 * REDRAWINGS)


with_server(run)
