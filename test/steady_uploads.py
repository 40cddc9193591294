#!/usr/bin/env python3
"""Edits a large history while ten regions keep sending their reports, one request after another.
Half of them send to a second copy of the server."""
import itertools
import threading
import time
from concurrent.futures import ThreadPoolExecutor

from country import CODES, REGIONS, register, ring, set_up_regions, upload, upload_all
from service import call, check_each_call_took_under, slowest, with_server

YEARS = range(2015, 2025)


def during_uploads(reporters, edit):
    is_done = threading.Event()

    def keep_uploading(at, region):
        for year in itertools.islice(itertools.cycle(YEARS), at, None):
            upload(reporters, region, year, copy=at % 2)
            if is_done.is_set():
                return

    with ThreadPoolExecutor(10) as pool:
        staff = [pool.submit(keep_uploading, at, region) for at, region in enumerate(list(REGIONS)[:10])]
        try:
            time.sleep(1)
            edit()
        finally:
            is_done.set()
    for each in staff:
        each.result()


def edit_history(geographer, ids):
    for staying in [2000, 3000, 4000]:
        call(geographer, "PUT", f"/changes/{ids[2019]}", ring(2019, staying), "correction")
    call(geographer, "POST", "/changes", ring(2029), "new ring")

    history = call(geographer, "GET", "/changes")
    refusal = call(geographer, "POST", "/changes", ring(2024), "late ring", refused_as="reshaped_reports")
    assert refusal["reports"] == [{"district": code, "first_year": 2024, "last_year": 2024} for code in sorted(CODES)]
    assert call(geographer, "GET", "/changes") == history


def make_other_edits(geographer, ids):
    """These have to look at the very reports that are being replaced, or change whose they may be."""
    register(geographer, ["N"], is_on_first_map=False, region="R0")
    carved = ring(2016)
    carved["pieces"].append({"from": "D0", "to": "N", "people": 1})
    change = call(geographer, "POST", "/changes?keep_reports=true", carved, "early ring")
    call(geographer, "PUT", "/districts/N", {"name": "N", "region": "R1"})
    call(geographer, "PUT", f"/changes/{ids[2021]}?keep_reports=true", ring(2020), "new year")
    call(geographer, "DELETE", f"/changes/{change['id']}?keep_reports=true", label="removal")
    call(geographer, "DELETE", "/districts/N")
    assert [change["year"] for change in call(geographer, "GET", "/changes")["changes"]] == [2017, 2019, 2020, 2023, 2029]


def run():
    geographer, reporters = set_up_regions()
    upload_all(reporters, YEARS)
    ids = {year: call(geographer, "POST", "/changes?keep_reports=true", ring(year))["id"] for year in YEARS[2::2]}
    during_uploads(reporters, lambda: edit_history(geographer, ids))
    during_uploads(reporters, lambda: make_other_edits(geographer, ids))

    # Each call should take a second or two, and one that's kept from its turn takes over 20 s. On a
    # busy machine, a ring with no uploads is the yardstick.
    check_each_call_took_under(max(10, 6 * slowest["POST /changes?keep_reports=true"]))


with_server(run, copies=2)
