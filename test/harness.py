"""What the scripts share. They run two copies of the built server on one database."""
import json
import os
import subprocess
import time
import urllib.error
import urllib.request
from concurrent.futures import ThreadPoolExecutor

CONTROLLER = "the-controllers-token-for-this-test"
PORTS = [int(os.environ["PORT"]), int(os.environ["PORT"]) + 1]
MAX_COMPANIES, MAX_REQUEST_LINES, MAX_OPEN_LINES = 300, 10_000, 50_000
MAX_CARRIED_LINES, MAX_CARRIED_REFERENCES, MAX_CARRIED_BYTES = 2_000_000, 250_000, 400_000_000
HEADER = "number,counterparty,side,reference,date,amount"
BILL_HEADER = f"{HEADER},bill_currency,bill_amount"


def call(token, method, path, body=None, status=200, copy=0):
    is_csv = isinstance(body, str)
    request = urllib.request.Request(
        f"http://127.0.0.1:{PORTS[copy % 2]}{path}",
        method=method,
        data=None if body is None else (body if is_csv else json.dumps(body)).encode(),
        headers={
            "authorization": f"Bearer {token}",
            "content-type": "text/csv" if is_csv else "application/json",
        },
    )
    started = time.monotonic()
    try:
        reply = urllib.request.urlopen(request, timeout=300)
    except urllib.error.HTTPError as refusal:
        reply = refusal
    text = reply.read()
    if time.monotonic() - started > 0.3:
        print(f"{method} {path}: {time.monotonic() - started:.1f} s", flush=True)
    assert reply.status == status, (method, path, reply.status, text[:300])
    return json.loads(text) if text else None


def wait_until_up(copy):
    for _ in range(600):
        try:
            return urllib.request.urlopen(f"http://127.0.0.1:{PORTS[copy]}/healthz").close()
        except OSError:
            time.sleep(0.1)
    raise SystemExit("the server didn't start")


def set_limit(limit):
    call(CONTROLLER, "PUT", "/group", {"currency": "EUR", "unexplained_limit": limit}, 204)


# Each rate is a currency, a date and its rate.
def publish_rates(rates, status=204):
    listed = [{"currency": currency, "date": date, "rate": rate} for currency, date, rate in rates]
    return call(CONTROLLER, "PUT", "/rates", {"rates": listed}, status)


def add_company(code, currency="EUR", first_month="2020-01", status=201, decimals=2):
    company = {"code": code, "name": code, "currency": currency, "first_month": first_month}
    call(CONTROLLER, "POST", "/companies", {**company, "decimals": decimals}, status)


def add_accountant(code):
    account = {"name": code, "role": "accountant", "company": code}
    number = call(CONTROLLER, "POST", "/accounts", account, 201)["id"]
    return call(CONTROLLER, "POST", f"/accounts/{number}/token", status=201)["token"]


# Adds a company, and returns its accountant's token.
def new_company(code, currency="EUR", first_month="2020-01", decimals=2):
    add_company(code, currency, first_month, decimals=decimals)
    return add_accountant(code)


def upload(token, rows, status=200, copy=0, header=HEADER):
    return call(token, "POST", "/lines/csv", "\n".join([header, *rows]), status, copy)


def batches(rows):
    return [rows[start : start + MAX_REQUEST_LINES] for start in range(0, len(rows), MAX_REQUEST_LINES)]


def upload_all(token, rows, copy=0, header=HEADER):
    for batch in batches(rows):
        upload(token, batch, copy=copy, header=header)


# The seller and the buyer upload at once, each to a copy of its own.
def upload_both(tokens, sales, purchases, header=HEADER):
    at_once(lambda i: upload_all(tokens[i], [sales, purchases][i], i, header), 2)


# Adds a CSV row as an adjustment, and returns its id.
def adjust(token, row):
    line = dict(zip(HEADER.split(","), row.split(",")))
    return call(token, "POST", "/adjustments", {**line, "reason": "Short"}, 201)["id"]


def submit_all(tokens, month, copy=0):
    for token in tokens:
        call(token, "POST", f"/months/{month}/submit", status=204, copy=copy)


def close(token, month, status=204, copy=0):
    return call(token, "POST", f"/months/{month}/close", status=status, copy=copy)


def close_all(tokens, month):
    for token in tokens:
        close(token, month)


def reopen_all(codes, month):
    for code in codes:
        call(CONTROLLER, "POST", f"/months/{month}/reopen/{code}", status=204)


# For what would take minutes to put there by requests.
def run_sql(statements):
    subprocess.run(["psql", "-Xq", os.environ["DATABASE_URL"], "-c", statements], check=True)


def at_once(work, count):
    with ThreadPoolExecutor(count) as pool:
        list(pool.map(work, range(count)))


# Runs `work` in a group that reports in euros. With no limit, the group isn't set up yet.
def with_servers(work, limit=50):
    servers = [
        subprocess.Popen(
            [os.environ["PROGRAM"]],
            env={**os.environ, "PORT": str(port), "ADMIN_TOKEN": CONTROLLER},
        )
        for port in PORTS
    ]
    try:
        for copy in range(len(servers)):
            wait_until_up(copy)
        if limit is not None:
            set_limit(limit)
        work()
    finally:
        for server in servers:
            server.terminate()
        for server in servers:
            server.wait()
