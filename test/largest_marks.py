#!/usr/bin/env python3
"""Marks the most lines that the limits allow as booked with the wrong sister."""
import sys

sys.dont_write_bytecode = True
from harness import (
    MAX_OPEN_LINES, call, new_company, upload_both, with_servers,
)


def main():
    de, us, _, _ = [new_company(code) for code in ["DE", "US", "FR", "IT"]]

    # One difference has every sale, so they're all on one page. Half of them are for one amount, and
    # the rest each have their own. US has booked them all as FR's, and again a day nearer as IT's.
    reference, half = "INV-1 " + "x" * 494, MAX_OPEN_LINES // 2
    amounts = [max(n, half - 1) + 1 for n in range(MAX_OPEN_LINES)]
    sales = [f"s{n},US,sale,{reference},2020-01-10,{amount}" for n, amount in enumerate(amounts)]
    purchases = [
        f"{code}{n},{code},purchase,{reference},2020-01-{day},{amount}"
        for code, day in [("FR", 12), ("IT", 11)] for n, amount in enumerate(amounts)
    ]
    upload_both([de, us], sales, purchases)

    def marks_for(token):
        [difference] = call(token, "GET", "/months/2020-01/pairs/DE/US")["differences"]
        return [line.get("booked_elsewhere") for line in difference["lines"]]

    named = [0 if n < half else n for n in range(MAX_OPEN_LINES)]
    assert marks_for(us) == [{"counterparty": "IT", "number": f"IT{n}"} for n in named]
    assert marks_for(de) == [None] * MAX_OPEN_LINES


with_servers(main)
