"""Sets up a country for a script, and sends its districts, redrawings and reports."""
from service import ADMIN, add_account, call


def add_measure():
    call(ADMIN, "PUT", "/measures/visits", {"name": "Clinic visits"})


def set_up_one_region():
    """Returns the tokens of a geographer, and of the reporter for a region called "all"."""
    add_measure()
    return add_account("geographer"), add_account("reporter", region="all")


def register(geographer, codes, is_on_first_map=True, region="all", name=None):
    entries = [{"code": code, "name": name or code, "region": region, "is_on_first_map": is_on_first_map} for code in codes]
    call(geographer, "POST", "/districts", {"districts": entries})


def redrawing(year, table):
    """Each row of the table is (from, to, people)."""
    return {"kind": "redrawing", "year": year, "pieces": [{"from": a, "to": b, "people": n} for a, b, n in table]}


def submit(reporter, year, counts, label="reports", copy=0):
    totals = [{"district": code, "count": count} for code, count in counts.items()]
    call(reporter, "POST", f"/measures/visits/reports/{year}", {"reports": totals}, label, copy=copy)


# The rest is a country of 3,000 districts in 30 regions, which several scripts redraw again and again.
CODES = [f"D{n}" for n in range(3000)]
REGIONS = {f"R{n}": CODES[100 * n : 100 * (n + 1)] for n in range(30)}


def set_up_regions():
    """Returns the geographer's token, and each region's."""
    add_measure()
    geographer = add_account("geographer")
    for region, codes in REGIONS.items():
        register(geographer, codes, region=region)
    return geographer, {region: add_account("reporter", region=region) for region in REGIONS}


def ring(year, staying=1000):
    """A redrawing of 30,000 pieces, in which each district gives people to each of the next nine."""
    table = [
        (code, CODES[(at + step) % len(CODES)], 1000 if step else staying)
        for at, code in enumerate(CODES)
        for step in range(10)
    ]
    return redrawing(year, table)


def upload(reporters, region, year, copy=0):
    submit(reporters[region], year, dict.fromkeys(REGIONS[region], 1000), copy=copy)


def upload_all(reporters, years):
    for year in years:
        for region in REGIONS:
            upload(reporters, region, year)
