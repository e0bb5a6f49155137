#!/usr/bin/env python3
"""Runs the most foreign bills that the limits allow."""
import sys
from string import ascii_uppercase

sys.dont_write_bytecode = True
from harness import (
    BILL_HEADER, MAX_OPEN_LINES, call, close, new_company, publish_rates, set_limit, submit_all,
    upload_both, with_servers,
)


def pair_most_foreign_bills():
    # The bills are in 676 currencies, each worth 2 and then 3, and no references match. Of every ten,
    # the buyer has one a thousandth short, and books one off rate.
    currencies = [f"Z{a}{b}" for a in ascii_uppercase for b in ascii_uppercase]
    days = [("2019-11-01", 2), ("2019-11-30", 3)]
    publish_rates([(currency, date, rate) for currency in currencies for date, rate in days])
    tokens = [new_company(code, first_month="2019-11") for code in ["ABROAD", "BANKS"]]

    sales, purchases, unexplained, padding = [], [], 0, " " + "x" * 490
    for n in range(MAX_OPEN_LINES):
        date, currency, amount = f"2019-11-{n % 28 + 1:02}", currencies[n % len(currencies)], 1000 + n
        booked = f"{3 * amount if n % 10 == 8 else 2 * amount}.01"
        billed = f"{amount - 1}.999" if n % 10 == 9 else amount
        unexplained += {8: 100 * amount + 1, 9: 400 * amount + 1}.get(n % 10, 0)
        sales.append(f"{n},BANKS,sale,INV-{n}{padding},{date},{2 * amount},{currency},{amount}")
        purchases.append(f"{n},ABROAD,purchase,PO-{n}{padding},{date},{booked},{currency},{billed}")

    upload_both(tokens, sales, purchases, BILL_HEADER)
    submit_all(tokens, "2019-11")
    pair = call(tokens[0], "GET", "/months/2019-11/pairs/ABROAD/BANKS?limit=1000")
    assert (pair["count"], pair["exchange"]) == (55_000, "-400.00"), (pair["count"], pair["exchange"])
    assert pair["gross_unexplained"].replace(".", "") == str(unexplained)

    set_limit(pair["gross_unexplained"])
    close(tokens[0], "2019-11")
    assert publish_rates([(currencies[-1], "2019-11-30", 4)], status=409)["code"] == "month_closed"


def explain_largest_difference():
    # One difference has every line, each for nearly a trillion, in a currency that closes at the
    # highest rate. The buyer books 1% less, and each of its bills is a thousandth short.
    publish_rates([("GBP", "2019-11-01", 1), ("GBP", "2019-11-30", 100_000)])
    tokens = [new_company(code, first_month="2019-11") for code in ["SELLS", "BUYS"]]

    most, numbers = 10**12, range(MAX_OPEN_LINES)
    sales = [f"{n},BUYS,sale,A,2019-11-03,{most},GBP,{most}" for n in numbers]
    purchases = [f"{n},SELLS,purchase,A,2019-11-04,{most // 100 * 99},GBP,{most - 1}.999" for n in numbers]
    upload_both(tokens, sales, purchases, BILL_HEADER)
    submit_all(tokens, "2019-11")

    pair = call(tokens[0], "GET", "/months/2019-11/pairs/BUYS/SELLS")
    difference, unexplained = MAX_OPEN_LINES * most // 100, MAX_OPEN_LINES * 100
    figures = (pair["count"], pair["exchange"], pair["unexplained"])
    assert figures == (1, f"{difference - unexplained}.00", f"{unexplained}.00"), figures

    # It's frozen in many pieces, and reads back as it was.
    set_limit(unexplained)
    close(tokens[0], "2019-11")
    assert call(tokens[1], "GET", "/months/2019-11/pairs/BUYS/SELLS")["differences"] == pair["differences"]
    numbers = [line["number"] for line in pair["differences"][0]["lines"]]
    assert numbers == [str(n) for n in range(MAX_OPEN_LINES)] * 2


def main():
    pair_most_foreign_bills()
    explain_largest_difference()


with_servers(main)
