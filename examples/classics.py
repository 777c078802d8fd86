"""Well-known recursions that can be converted. Choose one with --function."""
import sys
from math import inf

PRICES = [0, 1, 5, 8, 9, 10, 17, 17, 20]
STOCK_CUTS = [(600, 4.5), (900, 7), (1200, 9.75), (2400, 21)]
SAW_WIDTH = 3


def cut_rod(prices: list, n: int) -> int:
    if n == 0:
        return 0
    best = -sys.maxsize
    for i in range(min(n, len(prices))):
        best = max(best, prices[i] + cut_rod(prices, n - i - 1))
    return best


def best_cuts(n):
    """The best value, and the cuts that give it."""
    best = (0, [])
    for cut, price in enumerate(PRICES[1:], 1):
        if cut > n:
            break
        value, cuts = best_cuts(n - cut)
        if value + price > best[0]:
            best = (value + price, cuts + [cut])
    return best


def with_sawdust(length):
    options = [0]
    for size, price in STOCK_CUTS:
        if size <= length:
            options.append(price + with_sawdust(length - size - SAW_WIDTH))
    return max(options)


def knapsack(capacity, weights, values, n):
    if n == 0 or capacity == 0:
        return 0
    without = knapsack(capacity, weights, values, n - 1)
    if weights[n - 1] > capacity:
        return without
    return max(without, values[n - 1] + knapsack(capacity - weights[n - 1], weights, values, n - 1))


def ways_to_pay(coins, amount, *, first=0):
    if amount == 0:
        return 1
    if amount < 0 or first == len(coins):
        return 0
    ways = ways_to_pay(coins, amount, first=first + 1)
    ways += ways_to_pay(coins, amount - coins[first], first=first)
    return ways


def edit_distance(a, b, i=0, j=0):
    if i == len(a):
        return len(b) - j
    if j == len(b):
        return len(a) - i
    replace = edit_distance(a, b, i + 1, j + 1) + (a[i] != b[j])
    return min(replace, edit_distance(a, b, i + 1, j) + 1, edit_distance(a, b, i, j + 1) + 1)


def matrix_chain(sizes, i, j):
    if i == j:
        return 0
    return min(
        matrix_chain(sizes, i, k) + matrix_chain(sizes, k + 1, j) + sizes[i - 1] * sizes[k] * sizes[j]
        for k in range(i, j)
    )


def cheapest_path(grid, row, column):
    if row >= len(grid) or column >= len(grid[0]):
        return inf
    if row == len(grid) - 1 and column == len(grid[0]) - 1:
        return grid[row][column]
    return grid[row][column] + min(cheapest_path(grid, row + 1, column), cheapest_path(grid, row, column + 1))


def triangle_path(rows, row, column):
    if row == len(rows):
        return 0
    return rows[row][column] + min(triangle_path(rows, row + 1, column), triangle_path(rows, row + 1, column + 1))


def splits_into_words(text, words, at):
    if at >= len(text):
        return True
    return any(text.startswith(word, at) and splits_into_words(text, words, at + len(word)) for word in words)


def best_trades(prices, day, trades, holding):
    if day == len(prices) or trades == 0:
        return 0
    wait = best_trades(prices, day + 1, trades, holding)
    if holding:
        return max(wait, prices[day] + best_trades(prices, day + 1, trades - 1, 0))
    return max(wait, best_trades(prices, day + 1, trades, 1) - prices[day])


def every_other(n):
    """The recursion never visits 7 from an even number, but the table does."""
    return 0 if n <= 0 else 1 / (n - 7) + every_other(n - 2)
