"""What's a length of timber worth, if it's cut up in the best way?"""

# The lengths that the yard sells, in centimetres, and their prices in pounds.
PRICES = {30: 1.20, 45: 1.95, 60: 2.70, 90: 4.10, 120: 5.25, 180: 8.40, 240: 10.80}


def best_value(length):
    """The most that this length can be sold for."""
    best = 0
    for cut, price in PRICES.items():
        if cut <= length:
            best = max(best, price + best_value(length - cut))
    return best


if __name__ == "__main__":
    import sys

    print(f"{best_value(int(sys.argv[1])):.2f}")
