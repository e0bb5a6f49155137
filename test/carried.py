#!/usr/bin/env python3
"""Passes the limit on carried text, and then closes by putting the difference right."""
import sys

sys.dont_write_bytecode = True
from harness import (
    CONTROLLER, MAX_CARRIED_BYTES, add_accountant, add_company, call, run_sql, with_servers,
)


def main():
    call(CONTROLLER, "PUT", "/group", {"currency": "EUR", "unexplained_limit": 50}, 204)
    for code in ["DE", "FR"]:
        add_company(code)
    de, fr = add_accountant("DE"), add_accountant("FR")
    for token in [de, fr]:
        call(token, "POST", "/months/2020-02/submit", status=204)

    # Reasons are the quickest way there. Each line has 8,000 bytes of text, and FR is a cent short.
    count = MAX_CARRIED_BYTES // 8000
    run_sql(f"""
        insert into line (id, company, number, counterparty, side, reference, date, amount, added_by, reason)
        select n, own, lpad(n::text, 8, '0'), sister, side, 'RENT', '2020-01-03',
          case when n = 2 then 99.99 else 100 end, account.id, repeat('𐐀', 1997)
        from generate_series(1, {count}) n
          join (values (1, 'DE', 'FR', 'sale'), (0, 'FR', 'DE', 'purchase')) sides (odd, own, sister, side)
            on odd = n % 2
          join account on account.company = own""")
    for token in [de, fr]:
        call(token, "POST", "/months/2020-01/close", status=204)

    def adjust(number, amount):
        line = {"number": number, "counterparty": "DE", "side": "purchase", "reference": "RENT"}
        call(fr, "POST", "/adjustments", {**line, "date": "2020-02-03", "amount": amount, "reason": "Short"}, 201)

    def next_step():
        return call(CONTROLLER, "GET", "/months/2020-02")["pairs"][0]["next"]

    adjust("J1", 0)
    refusal = call(de, "POST", "/months/2020-02/close", status=409)
    assert (refusal["code"], refusal["counterparty"]) == ("too_much_to_carry", "FR"), refusal
    assert next_step() == {"party": "FR", "action": "resolve"}

    adjust("J2", "0.01")
    assert next_step() == {"party": "DE", "action": "close"}
    for token in [de, fr]:
        call(token, "POST", "/months/2020-02/close", status=204)
    assert call(de, "GET", "/months/2020-03/pairs/DE/FR")["count"] == 0


with_servers(main)
