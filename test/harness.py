"""What the scripts share. They run two copies of the built server on one database."""
import json
import os
import subprocess
import time
import urllib.error
import urllib.request
from concurrent.futures import ThreadPoolExecutor

CONTROLLER = "a controller's token for this test"
PORTS = [int(os.environ["PORT"]), int(os.environ["PORT"]) + 1]
MAX_COMPANIES, MAX_REQUEST_LINES, MAX_OPEN_LINES = 300, 10_000, 50_000
MAX_CARRIED_LINES, MAX_CARRIED_REFERENCES, MAX_CARRIED_BYTES = 2_000_000, 250_000, 400_000_000
HEADER = "number,counterparty,side,reference,date,amount"


def call(token, method, path, body=None, status=200, copy=0):
    is_csv = isinstance(body, str)
    request = urllib.request.Request(
        f"http://127.0.0.1:{PORTS[copy % 2]}{path}",
        method=method,
        data=None if body is None else (body if is_csv else json.dumps(body)).encode(),
        headers={
            "authorization": f"Bearer {token}",
            "content-type": "text/csv" if is_csv else "application/json",
        },
    )
    started = time.monotonic()
    try:
        reply = urllib.request.urlopen(request, timeout=300)
    except urllib.error.HTTPError as refusal:
        reply = refusal
    text = reply.read()
    if time.monotonic() - started > 0.3:
        print(f"{method} {path}: {time.monotonic() - started:.1f} s", flush=True)
    assert reply.status == status, (method, path, reply.status, text[:300])
    return json.loads(text) if text else None


def wait_until_up(copy):
    for _ in range(600):
        try:
            return urllib.request.urlopen(f"http://127.0.0.1:{PORTS[copy]}/healthz").close()
        except OSError:
            time.sleep(0.1)
    raise SystemExit("the server didn't start")


def add_company(code, currency="EUR", first_month="2020-01", status=201, decimals=2):
    company = {"code": code, "name": code, "currency": currency, "first_month": first_month}
    call(CONTROLLER, "POST", "/companies", {**company, "decimals": decimals}, status)


def add_accountant(code):
    account = {"name": code, "role": "accountant", "company": code}
    number = call(CONTROLLER, "POST", "/accounts", account, 201)["id"]
    return call(CONTROLLER, "POST", f"/accounts/{number}/token", status=201)["token"]


def upload(token, rows, status=200, copy=0):
    text = f"{HEADER}\n" + "\n".join(rows)
    return call(token, "POST", "/lines/csv", text, status, copy)


def upload_all(token, rows, copy):
    for start in range(0, len(rows), MAX_REQUEST_LINES):
        upload(token, rows[start : start + MAX_REQUEST_LINES], copy=copy)


# For what would take minutes to put there by requests.
def run_sql(statements):
    subprocess.run(["psql", "-Xq", os.environ["DATABASE_URL"], "-c", statements], check=True)


def at_once(work, count):
    with ThreadPoolExecutor(count) as pool:
        list(pool.map(work, range(count)))


def with_servers(work):
    servers = [
        subprocess.Popen(
            [os.environ["PROGRAM"]],
            env={**os.environ, "PORT": str(port), "ADMIN_TOKEN": CONTROLLER},
        )
        for port in PORTS
    ]
    try:
        for copy in range(len(servers)):
            wait_until_up(copy)
        work()
    finally:
        for server in servers:
            server.terminate()
        for server in servers:
            server.wait()
