"""A country of 3,000 districts in 30 regions, for the scripts that redraw all of it again and again."""
from service import ADMIN, add_account, call

CODES = [f"D{n}" for n in range(3000)]
REGIONS = {f"R{n}": CODES[100 * n : 100 * (n + 1)] for n in range(30)}


def set_up():
    """Returns the geographer's token, and each region's."""
    geographer = add_account("geographer")
    call(ADMIN, "PUT", "/measures/visits", {"name": "Clinic visits"})
    entries = [
        {"code": code, "name": code, "region": region, "is_on_first_map": True}
        for region, codes in REGIONS.items()
        for code in codes
    ]
    call(geographer, "POST", "/districts", {"districts": entries})
    return geographer, {region: add_account("reporter", region=region) for region in REGIONS}


def ring(year, staying=1000):
    """A redrawing of 30,000 pieces, in which each district gives people to each of the next nine."""
    pieces = [
        {"from": code, "to": CODES[(at + step) % len(CODES)], "people": 1000 if step else staying}
        for at, code in enumerate(CODES)
        for step in range(10)
    ]
    return {"kind": "redrawing", "year": year, "pieces": pieces}


def upload(reporters, region, year, copy=0):
    totals = [{"district": code, "count": 1000} for code in REGIONS[region]]
    call(reporters[region], "POST", f"/measures/visits/reports/{year}", {"reports": totals}, "reports", copy=copy)


def upload_all(reporters, years):
    for year in years:
        for region in REGIONS:
            upload(reporters, region, year)
