#!/usr/bin/env python3
"""Times the table with 12 unpaired purchases, which are searched for sums, and with 13, which aren't."""
import sys
import time

sys.dont_write_bytecode = True
from harness import CONTROLLER, add_accountant, add_company, call, upload, with_servers

MAX_SEARCHED = 12


def timed_table(token):
    started = time.monotonic()
    table = call(token, "GET", "/months/2019-11")
    return time.monotonic() - started, table["pairs"]


def rows(sisters, side, lines):
    return [
        f"{sister}-{reference},{sister},{side},{reference},2019-11-{n % 28 + 1:02},{amount}"
        for sister in sisters for n, reference, amount in lines
    ]


def compare_tables():
    codes = [f"C{n}" for n in range(20)]
    for code in codes:
        add_company(code, first_month="2019-11")
    tokens = {code: add_accountant(code) for code in codes}
    sisters = {code: [other for other in codes if other != code] for code in codes}

    sales = [(n, f"INV-{n}", 1001 + 2 * n) for n in range(100)]
    purchases = [(n, f"PO-{n}", 100 + 20 * n) for n in range(MAX_SEARCHED + 1)]
    for code in codes:
        upload(tokens[code], rows(sisters[code], "sale", sales) + rows(sisters[code], "purchase", purchases[:-1]))

    pairs = timed_table(CONTROLLER)[1]
    assert [(pair["open_differences"], pair["gross_unexplained"]) for pair in pairs] == [(224, "225040.00")] * 190

    # They take turns, and the best times count, since other scripts share the machine.
    searched, skipped = [], []
    for _ in range(4):
        searched.append(timed_table(CONTROLLER)[0])
        for code in codes:
            upload(tokens[code], rows(sisters[code], "purchase", purchases[-1:]))
        skipped.append(timed_table(CONTROLLER)[0])
        for code in codes:
            numbers = [f"{sister}-{purchases[-1][1]}" for sister in sisters[code]]
            call(tokens[code], "POST", "/withdrawals", {"numbers": numbers}, 204)

    assert min(searched) <= 3 * min(skipped), (searched, skipped)


def main():
    call(CONTROLLER, "PUT", "/group", {"currency": "EUR", "unexplained_limit": 50}, 204)
    compare_tables()


with_servers(main)
