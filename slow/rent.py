#!/usr/bin/env python3
"""Closes month after month of the most lines under one reference, while a cent is unexplained."""
import pathlib
import sys

sys.dont_write_bytecode = True
sys.path.append(str(pathlib.Path(__file__).parent.parent / "test"))
from harness import (
    CONTROLLER, MAX_OPEN_LINES, add_accountant, adjust, call, close_all, new_company, reopen_all,
    submit_all, upload_both, with_servers,
)


def month_name(count):
    return f"{2025 + count // 12}-{count % 12 + 1:02}"


def close_months(codes, reference, months):
    tokens = [new_company(code, first_month="2025-01") for code in codes]
    everyone = [add_accountant(each["code"]) for each in call(CONTROLLER, "GET", "/companies")["items"]]
    submit_all(everyone, month_name(months))

    def report(month):
        return call(CONTROLLER, "GET", f"/months/{month}/pairs/{codes[0]}/{codes[1]}")

    for month in map(month_name, range(months)):
        sales, purchases = [
            [f"{month}-{n},{trade},{reference},{month}-03,100" for n in range(MAX_OPEN_LINES)]
            for trade in [f"{codes[1]},sale", f"{codes[0]},purchase"]
        ]
        if month == "2025-01":
            purchases[0] = purchases[0].removesuffix("100") + "99.99"
        upload_both(tokens, sales, purchases)
        close_all(tokens, month)

    frozen = report(month)
    assert frozen["unexplained"] == "0.01"
    assert len(frozen["differences"][0]["lines"]) == 2 * MAX_OPEN_LINES * months

    # The last month is closed again, this time with the cent put right.
    reopen_all(codes, month)
    submit_all(tokens, month)
    assert report(month)["differences"] == frozen["differences"]

    adjust(tokens[1], f"J1,{codes[0]},purchase,{reference},{month}-03,0.01")
    close_all(tokens, month)
    assert report(month)["gross_unexplained"] == "0.00"
    assert report(month_name(months))["count"] == 0


def main():
    close_months(["DE", "FR"], "RENT " + "x" * 495, 5)
    close_months(["ES", "IT"], "RENT", 17)


with_servers(main)
