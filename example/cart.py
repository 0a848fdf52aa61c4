"""A customer's cart."""
from prices import price as unit_price
from tax import *


class Cart:
    def __init__(self):
        self.lines = []

    def add(self, item, count):
        self.lines.append((item, count))

    def subtotal(self):
        return sum(unit_price(item) * n for item, n in self.lines)

    def total(self):
        cents = self.subtotal()
        return cents + cents * rate() // 100

    def split(self, people):
        return share(self.total(), people)


def share(cents, people):
    return cents // people


class GiftCart(Cart):
    def add(self, item, count):
        super().add(item, count)
        super().add("scone", 1)
