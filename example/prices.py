"""What things cost, in cents."""
from math import floor

SINGLES = {"tea": 450, "jam": 325, "scone": 200}
BUNDLES = {"hamper": ["cream tea", "jam"], "cream tea": ["tea", "scone"]}


def price(item):
    if item in BUNDLES:
        return bundle_price(item)
    return SINGLES[item]


def bundle_price(bundle):
    full = sum(price(part) for part in BUNDLES[bundle])
    return floor(full * 0.9)


def label(cents):
    return f"{cents // 100}.{cents % 100:02}"
