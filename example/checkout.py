"""Prints the bill for a small order."""
import prices
from cart import Cart


def main():
    cart = Cart()
    cart.add("tea", 2)
    cart.add("hamper", 1)
    print_bill(cart)


def print_bill(cart):
    def label(cents):
        return "$" + prices.label(cents)

    for item, count in cart.lines:
        print(item, count, label(prices.price(item) * count))
    print("total", label(cart.total()))


def label(item):
    return item.upper()


if __name__ == "__main__":
    main()
