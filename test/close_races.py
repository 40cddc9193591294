#!/usr/bin/env python3
"""Races two copies of the server, where the gap is too narrow for a scene's few orders to find."""
from country import REGIONS, set_up
from service import ADMIN, at_once, call, with_server

ROUNDS = 30


def race_uploads(reporter):
    """Each is saved whole, though they all replace the same reports."""
    path = "/measures/visits/reports/2020"

    def send(count):
        totals = [{"district": code, "count": count} for code in REGIONS["R0"]]
        call(reporter, "POST", path, {"reports": totals}, copy=count % 2)

    at_once(send, range(8))
    saved = call(reporter, "GET", path)["reports"]
    assert len(saved) == 100 and len({report["count"] for report in saved}) == 1


def race_admins():
    """Of two who revoke each other's tokens, one is left."""
    ids = [call(ADMIN, "POST", "/accounts", {"name": "rival", "role": "admin"})["id"] for _ in range(2)]
    tokens = [call(ADMIN, "POST", f"/accounts/{id}/token", label="token")["token"] for id in ids]

    def revokes(at):
        try:
            call(tokens[at], "DELETE", f"/accounts/{ids[1 - at]}/token", label="token", copy=at)
        except SystemExit as refusal:
            assert ": 401 " in str(refusal), refusal
            return False
        return True

    assert sorted(at_once(revokes, range(2))) == [False, True]


def run():
    _, reporters = set_up()
    for _ in range(ROUNDS):
        race_uploads(reporters["R0"])
        race_admins()


with_server(run, copies=2)
