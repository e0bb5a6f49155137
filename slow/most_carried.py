#!/usr/bin/env python3
"""Carries as much as every limit allows at once, and then closes the largest month on top of it."""
import pathlib
import sys

sys.dont_write_bytecode = True
sys.path.append(str(pathlib.Path(__file__).parent.parent / "test"))
from harness import (
    MAX_CARRIED_BYTES, MAX_CARRIED_LINES, MAX_CARRIED_REFERENCES, MAX_OPEN_LINES, adjust, call, close,
    close_all, new_company, publish_rates, run_sql, set_limit, submit_all, with_servers,
)

# Letters and digits that take turns have the longest standard spelling.
LONG = "lpad(n::text, 8, '0') || repeat('a1', 246)"
UNPAIRED = MAX_CARRIED_REFERENCES - 1
SHARING = MAX_CARRIED_LINES - UNPAIRED
SHARED = "R" * ((MAX_CARRIED_BYTES - 8 * MAX_CARRIED_LINES - 500 * UNPAIRED) // SHARING)


# Each argument is SQL, in which n is the line's id. The odd ones are DE's sales, and the rest are US's
# purchases. All are billed in pounds.
def insert(first, count, date, reference, amount, number="lpad(n::text, 8, '0')"):
    run_sql(f"""
        insert into line (id, company, number, counterparty, side, reference, date, amount, added_by,
          bill_currency, bill_amount)
        select n, own, {number}, sister, side, {reference}, '{date}'::date + n % 28, {amount}, account.id,
          'GBP', {amount}
        from generate_series({first}, {first + count - 1}) n
          join (values (1, 'DE', 'US', 'sale'), (0, 'US', 'DE', 'purchase')) sides (odd, own, sister, side)
            on odd = n % 2
          join account on account.company = own""")


def main():
    set_limit(10**12)
    dates = ["2020-01-01", "2020-01-31", "2020-02-29"]
    publish_rates([(currency, date, rate) for currency, rate in [("USD", 1), ("GBP", 2)] for date in dates])
    de, us = new_company("DE"), new_company("US", "USD")
    submit_all([de, us], "2020-02")

    # The first lines are one difference, with both signs, in which US has booked 10,000 too few. No
    # rule can pair any of the rest, so each is tried on them all.
    sharing = "case when n = 0 then -10000 when n % 8 in (1, 2) then -1 else 1 end"
    insert(0, SHARING, "2020-01-01", f"'{SHARED}'", sharing)
    insert(SHARING, UNPAIRED, "2020-01-01", LONG, "(10 + n % 1000) * (n % 2 * 2 - 1)")
    close_all([de, us], "2020-01")

    # February's lines agree. March can only be full too if February has been reopened. They all have
    # the longest numbers, and references that are longest as JSON.
    most, number = 2 * MAX_OPEN_LINES, "lpad(n::text, 100, '𐐀')"
    escaped = "lpad((n / 2)::text, 8, '0') || repeat(chr(1), 492)"
    insert(MAX_CARRIED_LINES, most, "2020-02-01", escaped, "1", number)
    insert(MAX_CARRIED_LINES + most, most, "2020-03-01", LONG, "5000 * (n % 2 * 2 - 1)", number)

    adjust(us, f"J1,DE,purchase,{SHARED},2020-02-03,1")
    assert close(de, "2020-02", status=409)["code"] == "too_much_to_carry"
    [largest] = call(us, "GET", "/months/2020-02/pairs/DE/US?limit=1")["differences"]
    assert (len(largest["lines"]), largest["unexplained"]) == (SHARING + 1, "9999.00")

    adjust(us, f"J2,DE,purchase,{SHARED},2020-02-03,9999")
    close_all([de, us], "2020-02")


with_servers(main)
