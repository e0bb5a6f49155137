#!/usr/bin/env python3
"""Closes month after month of the most lines under one reference, while a cent is unexplained."""
import pathlib
import sys

sys.dont_write_bytecode = True
sys.path.append(str(pathlib.Path(__file__).parent.parent / "test"))
from harness import (
    CONTROLLER, MAX_OPEN_LINES, add_accountant, add_company, at_once, call, upload_all, with_servers,
)


def month_name(count):
    return f"{2025 + count // 12}-{count % 12 + 1:02}"


def close_months(codes, reference, months):
    for code in codes:
        add_company(code, first_month="2025-01")
    tokens = [add_accountant(code) for code in codes]
    for code in [each["code"] for each in call(CONTROLLER, "GET", "/companies")["items"]]:
        call(add_accountant(code), "POST", f"/months/{month_name(months)}/submit", status=204)

    def report(month):
        return call(CONTROLLER, "GET", f"/months/{month}/pairs/{codes[0]}/{codes[1]}")

    def close(month):
        for token in tokens:
            call(token, "POST", f"/months/{month}/close", status=204)

    for month in map(month_name, range(months)):
        sales, purchases = [
            [f"{month}-{n},{trade},{reference},{month}-03,100" for n in range(MAX_OPEN_LINES)]
            for trade in [f"{codes[1]},sale", f"{codes[0]},purchase"]
        ]
        if month == "2025-01":
            purchases[0] = purchases[0].removesuffix("100") + "99.99"
        at_once(lambda i: upload_all(tokens[i], [sales, purchases][i], i), 2)
        close(month)

    frozen = report(month)
    assert frozen["unexplained"] == "0.01"
    assert len(frozen["differences"][0]["lines"]) == 2 * MAX_OPEN_LINES * months

    # The last month is closed again, this time with the cent put right.
    for code in codes:
        call(CONTROLLER, "POST", f"/months/{month}/reopen/{code}", status=204)
    for token in tokens:
        call(token, "POST", f"/months/{month}/submit", status=204)
    assert report(month)["differences"] == frozen["differences"]

    cent = {"number": "J1", "counterparty": codes[0], "side": "purchase", "reference": reference}
    call(tokens[1], "POST", "/adjustments", {**cent, "date": f"{month}-03", "amount": "0.01", "reason": "Short"}, 201)
    close(month)
    assert report(month)["gross_unexplained"] == "0.00"
    assert report(month_name(months))["count"] == 0


def main():
    call(CONTROLLER, "PUT", "/group", {"currency": "EUR", "unexplained_limit": 50}, 204)
    close_months(["DE", "FR"], "RENT " + "x" * 495, 5)
    close_months(["ES", "IT"], "RENT", 17)


with_servers(main)
