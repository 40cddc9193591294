#!/usr/bin/env python3
"""Asks for years that nobody has reported, across four tables that scatter people over the whole
country. Nearly every figure of such a year lacks most of its reports, which makes 60 MB of JSON."""
import random

from country import CODES, REGIONS, redrawing, set_up_regions, upload_all
from service import call, with_server

rng = random.Random(1)


def scatter(geographer):
    """Returns the districts of the first map that each of the last has people from."""
    sources = {code: {code} for code in CODES}
    for year in [2017, 2019, 2021, 2023]:
        pairs = [(code, code) for code in CODES] + [rng.choices(CODES, k=2) for _ in range(27_000)]
        call(geographer, "POST", "/changes?keep_reports=true", redrawing(year, [(a, b, 1000) for a, b in pairs]))
        before, sources = sources, {code: set() for code in CODES}
        for a, b in pairs:
            sources[b] |= before[a]
    return sources


def check_gaps(figures, lacking):
    in_order = sorted(lacking)
    for figure in figures[:4]:
        assert figure["count"] is None and not figure["is_complete"] and figure["missing"] == in_order


def run():
    geographer, reporters = set_up_regions()
    upload_all(reporters, range(2015, 2025))
    sources = scatter(geographer)

    reported = call(geographer, "GET", "/measures/visits/series?from=2015&to=2024")
    series = call(geographer, "GET", "/measures/visits/series?from=2011&to=2024")
    check_gaps(series["national"], CODES)
    for district, later in zip(series["districts"], reported["districts"], strict=True):
        check_gaps(district["series"], sources[district["code"]])
        assert district["series"][4:] == later["series"]
    for region in series["regions"]:
        check_gaps(region["series"], set().union(*(sources[code] for code in REGIONS[region["region"]])))
    for group in series["groups"]:
        check_gaps(group["series"], group["series"][0]["districts"])

    # Only its memory may stop a larger one, and the server goes on.
    call(geographer, "GET", "/measures/visits/series?from=1925&to=2024", refused_as=507)
    assert call(geographer, "GET", "/measures/visits/series?from=2015&to=2024") == reported


with_server(run)
