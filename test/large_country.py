#!/usr/bin/env python3
"""Runs the built program on a large country over the longest series, and checks its figures
against exact fractions. DISTRICTS, CHANGES and REGIONS set other sizes."""
import os
import random
from fractions import Fraction

from country import register, set_up_one_region, submit
from service import add_account, call, with_server

DISTRICTS = int(os.environ.get("DISTRICTS", 3000))
CHANGES = int(os.environ.get("CHANGES", 200))
REGIONS = int(os.environ.get("REGIONS", 30))
YEARS = range(1925, 2025)
MAX_COUNT = 10**12
rng = random.Random(1)


def random_share():
    return Fraction(rng.randrange(1, 10**6), 10**6)


def random_change(codes, year, new_code):
    """Changes two neighbors in codes. Returns the request, and each of its flows as
    (from, to, share of from, share of to)."""
    at = rng.randrange(len(codes) - 1)
    a, b = codes[at : at + 2]
    s, t = random_share(), random_share()
    kind = rng.choice(["split", "merger", "transfer"])

    def parts(first, second):
        return [{"district": first, "share": float(s)}, {"district": second, "share": float(1 - s)}]

    if kind == "split":
        codes.insert(at + 1, new_code)
        body, flows = {"from": a, "into": parts(a, new_code)}, [(a, a, s, 1), (a, new_code, 1 - s, 1)]
    elif kind == "merger":
        codes[at : at + 2] = [new_code]
        body, flows = {"from": parts(a, b), "into": new_code}, [(a, new_code, 1, s), (b, new_code, 1, 1 - s)]
    else:
        body = {"from": a, "to": b, "share_of_from": float(s), "share_of_to": float(t)}
        flows = [(a, a, 1 - s, 1), (a, b, s, t), (b, b, 1, 1 - t)]
    return {"kind": kind, "year": year, **body}, flows


def unrounded(counts, events, year, map_year):
    amounts = dict(counts)
    if year <= map_year:
        steps = [[(a, b, s) for a, b, s, _ in flows] for y, flows in events if year < y <= map_year]
    else:
        steps = [[(b, a, t) for a, b, _, t in flows] for y, flows in events[::-1] if map_year < y <= year]
    for moves in steps:
        taken = {code: amounts.pop(code) for code in {move[0] for move in moves}}
        for source, target, share in moves:
            amounts[target] = amounts.get(target, 0) + taken[source] * share
    return amounts


def check_series(series, reports, events, map_year):
    for at, year in enumerate(YEARS):
        total = sum(reports[year].values())
        figures = {district["code"]: district["series"][at] for district in series["districts"]}
        assert series["national"][at]["count"] == total
        assert sum(figure["count"] for figure in figures.values()) == total

        # A figure's rounding is under 1 for each count that it draws on, and those are in its group
        # if the map's year is in the series.
        slack = {}
        for group in series["groups"]:
            point = group["series"][at]
            assert point["count"] == sum(reports[year][code] for code in point["districts"])
            on_map = group["series"][YEARS.index(map_year)]["districts"]
            assert point["count"] == sum(figures[code]["count"] for code in on_map)
            slack.update((code, len(point["districts"])) for code in on_map)

        expected = unrounded(reports[year], events, year, map_year)
        assert expected.keys() == figures.keys()
        for code, figure in figures.items():
            error = abs(figure["count"] - expected[code])
            assert error < slack[code] if figure["is_estimate"] else error == 0, (year, code)


def move_into_regions(geographer, codes):
    """Gives each region a run of neighbors. Districts that have ended stay in "all"."""
    for at, code in enumerate(codes):
        description = {"name": code, "region": f"R{at * REGIONS // len(codes)}"}
        call(geographer, "PUT", f"/districts/{code}", description, "region")


def check_regions(series):
    members = {}
    for district in series["districts"]:
        members.setdefault(district["region"], []).append(district["series"])
    assert [region["region"] for region in series["regions"]] == sorted(members)
    for region in series["regions"]:
        for total, *figures in zip(region["series"], *members[region["region"]], strict=True):
            assert total["count"] == sum(figure["count"] for figure in figures)
            assert not total["is_estimate"] or any(figure["is_estimate"] for figure in figures)


def check_many_parts(geographer, analyst, code, count):
    """Splits a district into 10,000 and merges those again, after the last of the years. Work that
    grows with the square of a change's size, as a database rule's can, would run out of time."""
    last = YEARS[-1]
    parts = [{"district": f"P{n}", "share": 0.0001} for n in range(10_000)]
    register(geographer, ["whole"] + [part["district"] for part in parts], is_on_first_map=False)
    split = {"kind": "split", "year": last + 1, "from": code, "into": parts}
    merger = {"kind": "merger", "year": last + 2, "from": parts, "into": "whole"}
    for change in [split, merger]:
        call(geographer, "POST", "/changes", change, "many parts")

    def figures_on(map_year):
        series = call(analyst, "GET", f"/measures/visits/series?from={last}&to={last}&map={map_year}")
        return {district["code"]: district["series"][0] for district in series["districts"]}

    divided, whole = figures_on(last + 1), figures_on(last + 2)["whole"]
    shares = [divided[part["district"]] for part in parts]
    assert all(s["is_estimate"] and s["count"] - count // len(parts) in (0, 1) for s in shares)
    assert sum(s["count"] for s in shares) == count
    assert whole["count"] == count and not whole["is_estimate"]


def run():
    geographer, reporter = set_up_one_region()
    analyst = add_account("analyst")

    codes = [f"D{n}" for n in range(DISTRICTS)]
    new_codes = [f"N{n}" for n in range(CHANGES)]
    register(geographer, codes)
    register(geographer, new_codes, is_on_first_map=False)

    change_years = [rng.choice(YEARS[1:]) for _ in range(CHANGES)]
    reports, events = {}, []
    for year in YEARS:
        for _ in range(change_years.count(year)):
            body, flows = random_change(codes, year, new_codes.pop())
            call(geographer, "POST", "/changes", body)
            events.append((year, flows))
        reports[year] = {code: rng.choice([0, MAX_COUNT, rng.randrange(10**6)]) for code in codes}
        submit(reporter, year, reports[year])

    assert len(call(analyst, "GET", "/changes")["changes"]) == CHANGES
    assert len(call(analyst, "GET", "/districts")["districts"]) == DISTRICTS + CHANGES
    assert len(call(analyst, "GET", f"/maps/{YEARS[-1]}")["districts"]) == len(codes)
    assert call(analyst, "GET", f"/measures/visits/reports/{YEARS[-1]}")["missing"] == []

    move_into_regions(geographer, codes)
    for map_year in [YEARS[0], YEARS[-1]]:
        path = f"/measures/visits/series?from={YEARS[0]}&to={YEARS[-1]}&map={map_year}"
        series = call(analyst, "GET", path)
        check_series(series, reports, events, map_year)
        check_regions(series)

    code, count = next((c, n) for c, n in reports[YEARS[-1]].items() if n % 10_000)
    check_many_parts(geographer, analyst, code, count)


with_server(run)
