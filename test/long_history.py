#!/usr/bin/env python3
"""Redraws a whole country every year, from tables of 30,000 pieces. RINGS sets how many there are."""
import os

from country import ring, set_up
from service import call, with_server

YEARS = range(2000, 2000 + int(os.environ.get("RINGS", 25)))


def run():
    geographer, reporters = set_up()
    ids = [call(geographer, "POST", "/changes", ring(year))["id"] for year in YEARS]
    call(geographer, "PUT", f"/changes/{ids[1]}", ring(YEARS[1]), "the second")
    call(geographer, "DELETE", f"/changes/{ids[-1]}", label="the last")


with_server(run)
