#!/usr/bin/env python3
"""Sends the longest lists that fit in a request, to a server that has so far only had short ones.
Postgres keeps the plans that it made for those, and one that searches the list for each row takes
time that grows with the square of its length."""
from country import register, set_up_one_region, submit
from service import call, check_each_call_took_under, slowest, with_server

PARTS = 50_000


def split_into(codes):
    parts = [{"district": code, "share": 1 / len(codes)} for code in codes]
    return {"kind": "split", "year": 2001, "from": "A", "into": parts}


def check_late_split(geographer, codes):
    """A change before the long split puts the reports of all of its parts in question."""
    register(geographer, ["N"], is_on_first_map=False)
    late = {**split_into(["A", "N"]), "year": 2000}
    refusal = call(geographer, "POST", "/changes", late, "late split", refused_as="reshaped_reports")
    years = {"A": (2000, 2000), **{code: (2001, 2002) for code in sorted(codes)}}
    assert refusal["reports"] == [
        {"district": code, "first_year": first, "last_year": last} for code, (first, last) in years.items()
    ]
    call(geographer, "POST", "/changes?keep_reports=true", late, "late split, kept")


def run():
    geographer, reporter = set_up_one_region()
    codes = [f"P{n}" for n in range(PARTS)]
    register(geographer, ["A"])
    register(geographer, codes[:20], is_on_first_map=False)
    change = call(geographer, "POST", "/changes", split_into(codes[:20]), "short")

    # Each of the server's connections settles on a plan after five runs.
    for _ in range(100):
        submit(reporter, 2000, {"A": 1}, "short")
        call(geographer, "PUT", f"/changes/{change['id']}", split_into(codes[:20]), "short")

    for at in range(20, PARTS, 25_000):
        register(geographer, codes[at : at + 25_000], is_on_first_map=False)
    call(geographer, "PUT", f"/changes/{change['id']}", split_into(codes), "long split")

    submit(reporter, 2001, dict.fromkeys(codes, 1), "new reports")
    submit(reporter, 2001, dict.fromkeys(codes, 2), "corrected reports")
    call(geographer, "PUT", f"/changes/{change['id']}", split_into(codes), "split with reports")
    submit(reporter, 2002, dict.fromkeys(codes, 3), "new reports")
    series = call(reporter, "GET", "/measures/visits/series?from=2001&to=2002&map=2000")
    assert [point["count"] for point in series["national"]] == [2 * PARTS, 3 * PARTS]
    check_late_split(geographer, codes)

    # New reports are the yardstick, so that the machine's speed doesn't matter.
    check_each_call_took_under(5 * slowest["POST new reports"])


with_server(run)
