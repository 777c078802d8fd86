"""What's a length of timber worth, at the prices in prices.csv?"""
import csv
from decimal import Decimal
from typing import NamedTuple


class Cut(NamedTuple):
    length: int
    price: Decimal


with open("prices.csv") as file:
    CUTS = [Cut(int(length), Decimal(price)) for length, price in csv.reader(file)]
KERF = 3


def best(length):
    value = Decimal("0.00")
    for cut in CUTS:
        if cut.length <= length:
            value = max(value, cut.price + best(length - cut.length - KERF))
    return value


if __name__ == "__main__":
    import sys

    print(best(int(sys.argv[1])))
