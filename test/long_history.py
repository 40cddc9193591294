#!/usr/bin/env python3
"""Redraws a whole country every year, from tables of 30,000 pieces. Then it calls every route that
reads the history or takes a long list, many at once. RINGS sets how many tables there are."""
import os

from country import CODES, REGIONS, register, ring, set_up_regions, upload
from service import at_once, call, with_server

YEARS = range(2000, 2000 + int(os.environ.get("RINGS", 25)))


def check_other_routes(geographer, reporters):
    def get(path):
        return call(geographer, "GET", path)

    year = YEARS[-2]
    at_once(lambda region: upload(reporters, region, year), REGIONS)
    for reply in at_once(get, [f"/measures/visits/reports/{year}"] * 4):
        assert len(reply["reports"]) == len(CODES) and reply["missing"] == []
    for reply in at_once(get, [f"/maps/{year}"] * 4):
        assert [district["code"] for district in reply["districts"]] == sorted(CODES)
    for reply in at_once(get, [f"/measures/visits/series?from={year}&to={year + 1}"] * 4):
        assert [district["series"][0]["count"] for district in reply["districts"]] == [1000] * len(CODES)

    listed = [(change["year"], len(change["pieces"])) for change in get("/changes")["changes"]]
    assert listed == [(each, 30_000) for each in YEARS]


def check_longest_lists(geographer):
    def register_batch(batch):
        codes = [f"N{batch}.{n}" for n in range(28_000)]
        register(geographer, codes, is_on_first_map=False, region="R0", name="N")

    at_once(register_batch, range(12))
    assert len(call(geographer, "GET", "/districts")["districts"]) == len(CODES) + 12 * 28_000


def run():
    geographer, reporters = set_up_regions()
    ids = [call(geographer, "POST", "/changes", ring(year))["id"] for year in YEARS]
    check_other_routes(geographer, reporters)
    call(geographer, "PUT", f"/changes/{ids[1]}", ring(YEARS[1]), "the second")
    copy = call(geographer, "POST", "/changes", ring(YEARS[0]), "a copy", refused_as="duplicate_change")
    assert copy["id"] == ids[0]
    call(geographer, "DELETE", f"/changes/{ids[0]}", label="the first", refused_as="reshaped_reports")
    call(geographer, "DELETE", f"/changes/{ids[-1]}", label="the last")
    check_longest_lists(geographer)


with_server(run)
