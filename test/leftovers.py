#!/usr/bin/env python3
"""Times the table with 12 unpaired purchases, which are searched for sums, and with 13, which aren't."""
import sys
import time

sys.dont_write_bytecode = True
from harness import (
    BILL_HEADER, CONTROLLER, call, new_company, publish_rates, upload, with_servers,
)


def add_companies(currencies):
    return {code: new_company(code, currency, "2019-11") for code, currency in currencies.items()}


# Each document is its lines' amounts, which have a bill's currency and amount after them.
def documents(side, amounts):
    return [
        (f"{side}-{n}-{at}", f"{side},{side}-{n},2019-11-{n % 28 + 1:02},{amount}")
        for n, document in enumerate(amounts) for at, amount in enumerate(document)
    ]


def book(tokens, lines):
    for code, token in tokens.items():
        rows = [f"{sister} {number},{sister},{rest}" for sister in tokens if sister != code for number, rest in lines]
        upload(token, rows, header=BILL_HEADER)


def withdraw(tokens, lines):
    for code, token in tokens.items():
        numbers = [f"{sister} {number}" for sister in tokens if sister != code for number, _ in lines]
        call(token, "POST", "/withdrawals", {"numbers": numbers}, 204)


def timed_table():
    started = time.monotonic()
    table = call(CONTROLLER, "GET", "/months/2019-11")
    return time.monotonic() - started, [pair for pair in table["pairs"] if pair["open_differences"]]


# Every company has these sales to each sister, and these 13 purchases. Returns the pairs with 12.
def compare(name, tokens, sales, purchases):
    lines = documents("sale", sales) + documents("purchase", purchases)
    last = lines.pop()
    book(tokens, lines)
    pairs = timed_table()[1]
    assert {pair["open_differences"] for pair in pairs} == {2 * (len(sales) + 12)}, name

    # They take turns, and the best times count, since other scripts share the machine.
    searched, skipped = [], []
    for _ in range(8):
        searched.append(timed_table()[0])
        book(tokens, [last])
        skipped.append(timed_table()[0])
        withdraw(tokens, [last])

    print(f"{name}: {min(searched):.2f} s with 12, and {min(skipped):.2f} s with 13", flush=True)
    assert min(searched) <= 3 * min(skipped), name
    withdraw(tokens, lines)
    return pairs


def booked(amounts):
    return [[f"{amount},,"] for amount in amounts]


def billed(amounts):
    return [[f"{amount},ZAA,{amount}"] for amount in amounts]


def main():
    euros = add_companies({f"C{n}": "EUR" for n in range(20)})
    odd, even = [1001 + 2 * n for n in range(100)], [100 + 20 * n for n in range(13)]
    pairs = compare("no sum fits", euros, booked(odd), booked(even))
    assert [pair["gross_unexplained"] for pair in pairs] == ["225040.00"] * 190

    currencies = {f"F{letter}": f"ZZ{letter}" for letter in "ABCDEFGHIJ"}
    publish_rates([(currency, "2019-11-01", 1) for currency in ["ZAA", *currencies.values()]])
    abroad = add_companies(currencies)
    compare("many sums fit", abroad, booked([800] * 100), booked([100] * 13))

    # The most documents that are searched, by their bills and then by the books.
    distinct = [4096 + 2 ** (n + 1) for n in range(13)]
    compare("every sum differs", abroad, billed(28_001 + 2 * n for n in range(187)), billed(distinct))

    # A thousand sums are within the rounding of a hundred lines, but not within their own.
    near = [["9,,"] * 100] + booked([1000] + ["0.01"] * 11)
    compare("many sums nearly fit", abroad, booked(["1000.30"] * 187), near)


with_servers(main)
