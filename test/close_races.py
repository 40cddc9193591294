#!/usr/bin/env python3
"""Races two copies of the server, where the gap is too narrow for a scene's few orders to find."""
from country import REGIONS, set_up_regions, submit
from service import ADMIN, at_once, call, send, with_server

ROUNDS = 30


def race_uploads(reporter):
    """Each is saved whole, though they all replace the same reports."""
    at_once(lambda count: submit(reporter, 2020, dict.fromkeys(REGIONS["R0"], count), copy=count % 2), range(8))
    saved = call(reporter, "GET", "/measures/visits/reports/2020")["reports"]
    assert len(saved) == 100 and len({report["count"] for report in saved}) == 1


def race_admins():
    """Of two who revoke each other's tokens, one is left."""
    ids = [call(ADMIN, "POST", "/accounts", {"name": "rival", "role": "admin"})["id"] for _ in range(2)]
    tokens = [call(ADMIN, "POST", f"/accounts/{id}/token", label="token")["token"] for id in ids]

    def revoke_the_other(at):
        status, _ = send(tokens[at], "DELETE", f"/accounts/{ids[1 - at]}/token", label="token", copy=at)
        return status

    assert sorted(at_once(revoke_the_other, range(2))) == [204, 401]


def run():
    _, reporters = set_up_regions()
    for _ in range(ROUNDS):
        race_uploads(reporters["R0"])
        race_admins()


with_server(run, copies=2)
