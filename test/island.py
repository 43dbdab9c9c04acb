#!/usr/bin/env python3
"""Takes an island through the built server: three years of returns, and releases of up to 20 tables.

Usage: island.py [HOTELS DISTRICTS CLASSES [RELEASE...]], with the server's path in PROGRAM and a free
port in PORT. Each RELEASE is plain or grouped, and asks for its changes if +changes follows that.
"""
import http.client
import json
import os
import random
import subprocess
import sys
import tempfile
import time
from concurrent.futures import ThreadPoolExecutor
from decimal import ROUND_HALF_UP, Decimal

HOTELS, DISTRICTS, CLASSES = map(int, sys.argv[1:4] or (60, 6, 4))
RELEASES = sys.argv[4:] or ["plain", "plain", "grouped", "grouped", "plain+changes", "grouped+changes"]
MONTHS = [f"{2022 + number // 12}-{number % 12 + 1:02}" for number in range(36)]
YEAR_BEFORE = [f"2021-{number:02}" for number in range(1, 13) if any("+changes" in kind for kind in RELEASES)]


def call(method, path, token=None, body=None):
    connection = http.client.HTTPConnection("127.0.0.1", int(os.environ["PORT"]), timeout=360)
    headers = {"Content-Type": "application/json"}
    if token:
        headers["Authorization"] = f"Bearer {token}"
    connection.request(method, path, None if body is None else json.dumps(body), headers)
    response = connection.getresponse()
    text = response.read()
    connection.close()
    assert response.status < 300, (method, path, response.status, text)
    return json.loads(text, parse_float=Decimal) if text else None


def timed(method, path, token=None, body=None):
    began = time.monotonic()
    reply = call(method, path, token, body)
    print(f"{method} {path}: {time.monotonic() - began:.2f} s", flush=True)
    return reply


def log_in(name):
    return call("POST", "/login", body={"name": name, "password": f"{name} password"})["token"]


def invite(head, name, **rest):
    code = call("POST", "/accounts", head, {"name": name, **rest})["code"]
    call("POST", "/join", body={"code": code, "password": f"{name} password"})
    return log_in(name)


def file_hotel(head, number):
    rng = random.Random(number)
    place = {"district": f"D{rng.randrange(DISTRICTS)}", "class": f"C{rng.randrange(CLASSES)}"}
    hotel = call("POST", "/hotels", head, {"name": f"Hotel {number}", **place})["id"]
    token = invite(head, f"hotel{number}", role="hotel", hotel=hotel)
    size = 10 << rng.randrange(9)
    filed = []
    for month in MONTHS + YEAR_BEFORE:
        nights = 0 if rng.randrange(15) == 0 else size + rng.randrange(size)
        filed.append(call("PUT", f"/returns/{month}", token, {"guest_nights": nights}))
    return filed


def table(rows, columns, first, last):
    return {"title": "Nights", "rows": rows, "columns": columns, "from": first, "through": last}


def overlapping_tables(months, count):
    """Periods that overlap link the tables most tightly, which is the most work."""
    tables = [table(rows, "month", months[0], months[-1]) for rows in ("district", "class")]
    return tables + [table("district", "class", months[at], months[at + 18]) for at in range(count - 2)]


def grouped(tables, headings, rng):
    """Groups each table in a way of its own, and keeps as many as fit in a release. `headings` has
    the districts, the classes and the months.
    """
    cells, kept = 0, []
    for plain in tables:
        asked, sizes = dict(plain), []
        for side, key in (("rows", "row_groups"), ("columns", "column_groups")):
            names = list(headings[plain[side]])
            if plain[side] != "month":
                rng.shuffle(names)
                size = rng.randrange(2, 7)
                asked[key] = [
                    {"name": f"Group {at}", "members": names[at : at + size], "subtotal": rng.random() < 0.5}
                    for at in range(0, len(names) - 1, size)
                ]
            sizes.append(len(names) + len(asked.get(key, [])) + 1)

        if cells + sizes[0] * sizes[1] <= 20_000:
            cells += sizes[0] * sizes[1]
            kept.append(asked)
    return kept


def sums_for(asked, published, returns):
    # A reader goes by the members that the publication lists.
    row_groups, column_groups = (
        {member: [group["name"]] for group in published.get(key, []) for member in group["members"]}
        for key in ("row_groups", "column_groups")
    )
    sums = {}
    for each in returns:
        if asked["from"] <= each["month"] <= asked["through"]:
            own_row, own_column = each[asked["rows"]], each[asked["columns"]]
            for row in (own_row, *row_groups.get(own_row, []), "Total"):
                for column in (own_column, *column_groups.get(own_column, []), "Total"):
                    sums[row, column] = sums.get((row, column), 0) + each["guest_nights"]
    return sums


def check(asked, published, returns):
    sums = sums_for(asked, published, returns)
    figures = published["guest_nights"]
    for row, line in zip(published["rows"], figures):
        for column, figure in zip(published["columns"], line):
            assert figure in (None, sums.get((row, column), 0)), (row, column, figure)
    assert all(list(line).count(None) != 1 for line in figures + list(zip(*figures)))
    assert figures[-1][-1] is not None, "the grand total is hidden"


def check_changes(asked, published, returns):
    a_year_on = [each | {"month": f"{int(each['month'][:4]) + 1}{each['month'][4:]}"} for each in returns]
    sums = sums_for(asked, published, a_year_on)
    changes = published["change_percent"]
    for row, figures, line in zip(published["rows"], published["guest_nights"], changes, strict=True):
        for column, now, change in zip(published["columns"], figures, line, strict=True):
            if change is not None:
                exact = Decimal(100 * (now - sums[row, column])) / sums[row, column]
                assert change == exact.quantize(Decimal("0.1"), ROUND_HALF_UP), (row, column, change)
    assert changes[-1][-1] is not None, "the grand total has no change"


def run():
    head = log_in("head")
    statistician = invite(head, "sam", role="statistician")
    with ThreadPoolExecutor(4) as pool:
        returns = [each for filed in pool.map(lambda n: file_hotel(head, n), range(HOTELS)) for each in filed]

    plain = overlapping_tables(MONTHS, 20)
    headings = {side: sorted({each[side] for each in returns}) for side in ("district", "class", "month")}

    # Each release has those before it to protect as well.
    for number, kind in enumerate(RELEASES):
        tables = grouped(plain, headings, random.Random(number)) if kind.startswith("grouped") else plain
        if kind.endswith("+changes"):
            tables = [asked | {"year_on_year": True} for asked in tables]
        release = timed("POST", "/releases", statistician, {"title": "Three years", "tables": tables})["id"]
        timed("GET", f"/releases/{release}", head)
        timed("POST", f"/releases/{release}/approve", head)
        for asked, published in zip(tables, timed("GET", f"/publications/{release}")["tables"]):
            check(asked, published, returns)
            if "year_on_year" in asked:
                check_changes(asked, published, returns)

    for name, count in (("hotels", HOTELS), ("accounts", HOTELS + 2), ("releases", len(RELEASES))):
        assert len(timed("GET", f"/{name}", head)[name]) == count, name


def with_server(work):
    with tempfile.TemporaryDirectory() as data, tempfile.TemporaryFile("w+") as log:
        settings = {"DATA": data, "HEAD_NAME": "head", "HEAD_PASSWORD": "head password"}
        server = subprocess.Popen([os.environ["PROGRAM"]], env=os.environ | settings, stdout=subprocess.PIPE, stderr=log)
        try:
            assert server.stdout.readline(), "the server didn't start"
            work()
        except Exception:
            log.seek(0)
            sys.stderr.writelines(log.readlines()[-20:])
            raise
        finally:
            server.terminate()
            server.wait()


if __name__ == "__main__":
    with_server(run)
