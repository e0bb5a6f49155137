#!/usr/bin/env python3
"""Runs the most lines, choices and companies that the limits allow."""
import sys

sys.dont_write_bytecode = True
from harness import (
    CONTROLLER, HEADER, MAX_COMPANIES, MAX_OPEN_LINES, MAX_REQUEST_LINES, add_company, adjust, at_once,
    batches, call, close, new_company, publish_rates, reopen_all, run_sql, set_limit, submit_all,
    upload, upload_all, upload_both, with_servers,
)


def reconcile_largest_pair(de, us):
    # Of every ten bills, five pair by reference, four pair by amount, and one is booked ten cents
    # short. A dollar is worth 0.50 when they're booked, and 0.40 at the end of the month.
    sales, purchases = [], []
    padding = " " + "x" * 488  # This makes the longest references 500 bytes.
    for n in range(MAX_OPEN_LINES):
        date, amount = f"2020-01-{n % 28 + 1:02}", 1000 + n
        reference = f"inv{n:08}" if n % 10 < 5 else f"PO-{n}"
        booked = f"{2 * amount - 1}.90" if n % 10 == 9 else 2 * amount
        sales.append(f"{n},US,sale,INV-{n}{padding},{date},{amount}")
        purchases.append(f"{n},DE,purchase,{reference}{padding},{date},{booked}")

    upload(de, sales[: MAX_REQUEST_LINES + 1], status=413)
    upload_both([de, us], sales, purchases)
    assert upload(de, ["extra,US,sale,X,2020-01-01,1"], status=409)["code"] == "too_many_lines"

    pair = call(de, "GET", "/months/2020-01/pairs/DE/US?limit=1000")
    assert (pair["count"], pair["open_differences"]) == (55_000, 10_000), pair["count"]
    answer = {"must_adjust": "DE", "note": "Never received"}
    path = f"/months/2020-01/pairs/DE/US/answers/{pair['differences'][0]['id']}"
    call(us, "PUT", path, answer, 204)
    assert close(de, "2020-01", status=409)["code"] == "over_limit"

    set_limit(pair["gross_unexplained"])
    at_once(lambda i: close([de, us][i], "2020-01", copy=i), 2)
    assert call(us, "GET", "/months/2020-01/pairs/DE/US")["exchange"] == pair["exchange"]
    assert call(us, "GET", "/months/2020-02/pairs/DE/US")["count"] == 10_000

    reopen_all(["DE", "US"], "2020-01")
    call(de, "POST", "/withdrawals", {"numbers": [str(n) for n in range(MAX_REQUEST_LINES)]}, 204)


def bar_longest_chain_of_choices():
    # Each link has two purchases under one bill's reference, and the next bill has chosen it too. So
    # once a link's own bill comes back to it, it's barred, and sends that next bill back.
    tokens = [new_company(code) for code in ["SELLS", "BUYS"]]
    links, padding = MAX_OPEN_LINES // 2, " " + "x" * 493
    sales = [f"{n},BUYS,sale,B{n}{padding},2020-03-15,1" for n in range(links + 1)]
    purchases = [
        f"{name}{n},SELLS,purchase,{name}{n}{padding},2020-03-15,{amount}"
        for n in range(links) for name, amount in [("B", 1), ("X", 5)]
    ]
    upload_both(tokens, sales, purchases)

    # A request for each choice would take minutes.
    choose = f"""
        update line set pair_with = 'B' || (number::int - 1) || '{padding}'
        where company = 'SELLS' and number <> '0';
        update line set pair_with = 'B' || substr(reference, 2)
        where company = 'BUYS' and number like 'X%'"""
    run_sql(choose)

    pair = call(tokens[0], "GET", "/months/2020-03/pairs/BUYS/SELLS")
    assert pair["differences"][0]["lines"][0]["pair_with"].startswith("B")
    assert (pair["count"], pair["gross_unexplained"]) == (2 * links + 1, f"{5 * links + 1}.00")

    # Now a purchase also chooses a sale that's paired elsewhere, which mustn't hold up the chain.
    # These are adjustments, since there's no room to upload them.
    for token, sister, side, name, choice in [
        (tokens[0], "BUYS", "sale", "C", "Z"),
        (tokens[1], "SELLS", "purchase", "Z", None),
        (tokens[1], "SELLS", "purchase", "Y", "C"),
    ]:
        number = adjust(token, f"{name},{sister},{side},{name},2020-03-15,7")
        if choice:
            call(token, "PUT", f"/lines/{number}/pairing", {"pair_with": choice}, 204)

    pair = call(tokens[0], "GET", "/months/2020-03/pairs/BUYS/SELLS")
    assert (pair["count"], pair["gross_unexplained"]) == (2 * links + 3, f"{5 * links + 8}.00")


def reverse_within_largest_difference():
    # One difference has every line. The buyer books each bill at 0.50, and each credit note at 0.40.
    # Every other one is a real credit note, and the rest undo as many dollars at 0.50.
    tokens = [new_company("BILLS"), new_company("UNDOES", "USD")]
    sales, purchases, unexplained = [], [], 0
    for n in range(MAX_OPEN_LINES // 2):
        date, credit = f"2020-01-{n % 30 + 1:02}", 4 * (n + 1)
        dollars = credit * 5 // 2 + 2 * (n % 2)
        unexplained += (dollars // 2 - credit) * (n % 2)
        sales += [f"b{n},UNDOES,sale,A,{date},200000", f"c{n},UNDOES,sale,A,2020-01-31,-{credit}"]
        purchases += [f"b{n},BILLS,purchase,A,{date},400000", f"c{n},BILLS,purchase,A,2020-01-31,-{dollars}"]

    upload_all(tokens[0], sales)
    header = f"{HEADER},currency,company"
    for rows in batches([f"{row},usd,undoes" for row in purchases]):
        refusal = upload(tokens[1], rows[:-1] + [rows[-1] + "-2"], status=400, header=header)
        assert refusal["field"] == f"lines[{MAX_REQUEST_LINES - 1}].company", refusal
        upload(tokens[1], rows, header=header)

    pair = call(tokens[0], "GET", "/months/2020-01/pairs/BILLS/UNDOES")
    assert (pair["count"], pair["unexplained"]) == (1, f"{unexplained}.00"), pair["unexplained"]


def add_up_most_small_foreign_lines():
    # Each purchase is worth 0.6135, so rounding them one at a time would add 25.00.
    publish_rates([("JPY", date, "0.006135") for date in ["2020-01-01", "2020-01-31"]])
    fees, jp = new_company("FEES"), new_company("JP", "JPY", decimals=0)
    upload(fees, ["1,JP,sale,FEE,2020-01-31,30675"])
    upload_all(jp, [f"{n},FEES,purchase,FEE,2020-01-31,100" for n in range(MAX_OPEN_LINES)])

    pair = call(CONTROLLER, "GET", "/months/2020-01/pairs/FEES/JP")
    parts = [pair[name] for name in ["difference", "timing", "exchange", "unexplained"]]
    assert parts == ["0.00"] * 4, parts


def close_many_at_once():
    codes = [f"C{n}" for n in range(12)]
    tokens = [new_company(code, first_month="2019-12") for code in codes]

    def send(i):
        rows = [
            f"{sister}-{side}-{n},{sister},{side},{side == 'sale' and codes[i] or sister}-{n},2019-12-15,{n}"
            for sister in codes if sister != codes[i] for side in ["sale", "purchase"] for n in range(450)
        ]
        upload(tokens[i], rows, copy=i)
        submit_all([tokens[i]], "2019-12", copy=i)

    at_once(send, len(codes))
    at_once(lambda i: close(tokens[i], "2019-12", copy=i), len(codes))
    table = call(CONTROLLER, "GET", "/months/2019-12")
    assert table["can_group_report"] and len(table["pairs"]) == 66
    assert all(pair["gross_unexplained"] == "0.00" for pair in table["pairs"])


def fill_the_group():
    for n in range(MAX_COMPANIES - len(call(CONTROLLER, "GET", "/companies")["items"])):
        add_company(f"X{n}")
    add_company("LAST", status=409)
    table = call(CONTROLLER, "GET", "/months/2020-01")
    assert len(table["pairs"]) == MAX_COMPANIES * (MAX_COMPANIES - 1) // 2


def main():
    publish_rates([("USD", "2020-01-01", "0.5"), ("USD", "2020-01-31", "0.4")])
    de, us = new_company("DE"), new_company("US", "USD")
    submit_all([de, us], "2020-01")

    reconcile_largest_pair(de, us)
    bar_longest_chain_of_choices()
    reverse_within_largest_difference()
    add_up_most_small_foreign_lines()
    close_many_at_once()
    fill_the_group()


with_servers(main)
