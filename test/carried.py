#!/usr/bin/env python3
"""Passes the limit on carried text, and then closes by putting the difference right."""
import sys

sys.dont_write_bytecode = True
from harness import (
    CONTROLLER, MAX_CARRIED_BYTES, adjust, call, close, close_all, new_company, run_sql, submit_all,
    with_servers,
)


def main():
    de, fr = new_company("DE"), new_company("FR")
    submit_all([de, fr], "2020-02")

    # Reasons are the quickest way there. Each line has 8,000 bytes of text, and FR is a cent short.
    count = MAX_CARRIED_BYTES // 8000
    run_sql(f"""
        insert into line (id, company, number, counterparty, side, reference, date, amount, added_by, reason)
        select n, own, lpad(n::text, 8, '0'), sister, side, 'RENT', '2020-01-03',
          case when n = 2 then 99.99 else 100 end, account.id, repeat('𐐀', 1997)
        from generate_series(1, {count}) n
          join (values (1, 'DE', 'FR', 'sale'), (0, 'FR', 'DE', 'purchase')) sides (odd, own, sister, side)
            on odd = n % 2
          join account on account.company = own""")
    close_all([de, fr], "2020-01")

    def next_step():
        return call(CONTROLLER, "GET", "/months/2020-02")["pairs"][0]["next"]

    adjust(fr, "J1,DE,purchase,RENT,2020-02-03,0")
    refusal = close(de, "2020-02", status=409)
    assert (refusal["code"], refusal["counterparty"]) == ("too_much_to_carry", "FR"), refusal
    assert next_step() == {"party": "FR", "action": "resolve"}

    adjust(fr, "J2,DE,purchase,RENT,2020-02-03,0.01")
    assert next_step() == {"party": "DE", "action": "close"}
    close_all([de, fr], "2020-02")
    assert call(de, "GET", "/months/2020-03/pairs/DE/FR")["count"] == 0


with_servers(main)
