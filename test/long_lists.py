#!/usr/bin/env python3
"""Sends the longest lists that fit in a request, to a server that has so far only had short ones.
Postgres keeps the plans that it made for those, and one that searches the list for each row takes
time that grows with the square of its length."""
from service import ADMIN, add_account, call, slowest, with_server

PARTS = 50_000


def register(geographer, codes, is_on_first_map):
    entries = [{"code": c, "name": c, "region": "all", "is_on_first_map": is_on_first_map} for c in codes]
    call(geographer, "POST", "/districts", {"districts": entries})


def submit(reporter, year, codes, count, label):
    totals = [{"district": code, "count": count} for code in codes]
    call(reporter, "POST", f"/measures/visits/reports/{year}", {"reports": totals}, label)


def split_into(codes):
    parts = [{"district": code, "share": 1 / len(codes)} for code in codes]
    return {"kind": "split", "year": 2001, "from": "A", "into": parts}


def check_late_split(geographer, codes):
    """A change before the long split puts the reports of all of its parts in question."""
    register(geographer, ["N"], False)
    late = {**split_into(["A", "N"]), "year": 2000}
    refusal = call(geographer, "POST", "/changes", late, "late split", refused_as="reshaped_reports")
    years = {"A": (2000, 2000), **{code: (2001, 2002) for code in sorted(codes)}}
    assert refusal["reports"] == [
        {"district": code, "first_year": first, "last_year": last} for code, (first, last) in years.items()
    ]
    call(geographer, "POST", "/changes?keep_reports=true", late, "late split, kept")


def run():
    geographer, reporter = add_account("geographer"), add_account("reporter", region="all")
    call(ADMIN, "PUT", "/measures/visits", {"name": "Clinic visits"})
    codes = [f"P{n}" for n in range(PARTS)]
    register(geographer, ["A"], True)
    register(geographer, codes[:20], False)
    change = call(geographer, "POST", "/changes", split_into(codes[:20]), "short")

    # Each of the server's connections settles on a plan after five runs.
    for _ in range(100):
        submit(reporter, 2000, ["A"], 1, "short")
        call(geographer, "PUT", f"/changes/{change['id']}", split_into(codes[:20]), "short")

    for at in range(20, PARTS, 25_000):
        register(geographer, codes[at : at + 25_000], False)
    call(geographer, "PUT", f"/changes/{change['id']}", split_into(codes), "long split")

    submit(reporter, 2001, codes, 1, "new reports")
    submit(reporter, 2001, codes, 2, "corrected reports")
    call(geographer, "PUT", f"/changes/{change['id']}", split_into(codes), "split with reports")
    submit(reporter, 2002, codes, 3, "new reports")
    series = call(reporter, "GET", "/measures/visits/series?from=2001&to=2002&map=2000")
    assert [point["count"] for point in series["national"]] == [2 * PARTS, 3 * PARTS]
    check_late_split(geographer, codes)

    # New reports are the yardstick, so that the machine's speed doesn't matter.
    too_slow = [label for label, seconds in slowest.items() if seconds >= 5 * slowest["POST new reports"]]
    assert not too_slow, too_slow


with_server(run)
