#!/usr/bin/env python3
"""Takes an island through the built server: three years of returns, and a release of 20 tables.

Usage: island.py [HOTELS DISTRICTS CLASSES], with the server's path in PROGRAM and a free port in PORT.
"""
import http.client
import json
import os
import random
import subprocess
import sys
import tempfile
import time
from concurrent.futures import ThreadPoolExecutor

HOTELS, DISTRICTS, CLASSES = map(int, sys.argv[1:] or (60, 6, 4))
MONTHS = [f"{2022 + number // 12}-{number % 12 + 1:02}" for number in range(36)]


def call(method, path, token=None, body=None):
    connection = http.client.HTTPConnection("127.0.0.1", int(os.environ["PORT"]), timeout=180)
    headers = {"Content-Type": "application/json"}
    if token:
        headers["Authorization"] = f"Bearer {token}"
    connection.request(method, path, None if body is None else json.dumps(body), headers)
    response = connection.getresponse()
    text = response.read()
    connection.close()
    assert response.status < 300, (method, path, response.status, text)
    return json.loads(text) if text else None


def timed(method, path, token=None, body=None):
    began = time.monotonic()
    reply = call(method, path, token, body)
    print(f"{method} {path}: {time.monotonic() - began:.2f} s", flush=True)
    return reply


def log_in(name):
    return call("POST", "/login", body={"name": name, "password": f"{name} password"})["token"]


def invite(head, name, **rest):
    code = call("POST", "/accounts", head, {"name": name, **rest})["code"]
    call("POST", "/join", body={"code": code, "password": f"{name} password"})
    return log_in(name)


def file_hotel(head, number):
    rng = random.Random(number)
    place = {"district": f"D{rng.randrange(DISTRICTS)}", "class": f"C{rng.randrange(CLASSES)}"}
    hotel = call("POST", "/hotels", head, {"name": f"Hotel {number}", **place})["id"]
    token = invite(head, f"hotel{number}", role="hotel", hotel=hotel)
    size = 10 << rng.randrange(9)
    filed = []
    for month in MONTHS:
        nights = 0 if rng.randrange(15) == 0 else size + rng.randrange(size)
        filed.append(call("PUT", f"/returns/{month}", token, {"guest_nights": nights}))
    return filed


def table(rows, columns, first, last):
    return {"title": "Nights", "rows": rows, "columns": columns, "from": first, "through": last}


def check(asked, published, returns):
    sums = {}
    for each in returns:
        if asked["from"] <= each["month"] <= asked["through"]:
            for row in (each[asked["rows"]], "Total"):
                for column in (each[asked["columns"]], "Total"):
                    sums[row, column] = sums.get((row, column), 0) + each["guest_nights"]

    figures = published["guest_nights"]
    for row, line in zip(published["rows"], figures):
        for column, figure in zip(published["columns"], line):
            assert figure in (None, sums.get((row, column), 0)), (row, column, figure)
    assert all(list(line).count(None) != 1 for line in figures + list(zip(*figures)))
    assert figures[-1][-1] is not None, "the grand total is hidden"


def run():
    head = log_in("head")
    statistician = invite(head, "sam", role="statistician")
    with ThreadPoolExecutor(4) as pool:
        returns = [each for filed in pool.map(lambda n: file_hotel(head, n), range(HOTELS)) for each in filed]

    # Periods that overlap link the tables most tightly, which is the most work.
    tables = [table(rows, "month", MONTHS[0], MONTHS[-1]) for rows in ("district", "class")]
    tables += [table("district", "class", MONTHS[at], MONTHS[at + 18]) for at in range(18)]

    # The second release has the first to protect as well.
    for _ in range(2):
        release = timed("POST", "/releases", statistician, {"title": "Three years", "tables": tables})["id"]
        timed("GET", f"/releases/{release}", head)
        timed("POST", f"/releases/{release}/approve", head)
        for asked, published in zip(tables, timed("GET", f"/publications/{release}")["tables"]):
            check(asked, published, returns)

    for name, count in (("hotels", HOTELS), ("accounts", HOTELS + 2), ("releases", 2)):
        assert len(timed("GET", f"/{name}", head)[name]) == count, name


with tempfile.TemporaryDirectory() as data, tempfile.TemporaryFile("w+") as log:
    settings = {"DATA": data, "HEAD_NAME": "head", "HEAD_PASSWORD": "head password"}
    server = subprocess.Popen([os.environ["PROGRAM"]], env=os.environ | settings, stdout=subprocess.PIPE, stderr=log)
    try:
        assert server.stdout.readline(), "the server didn't start"
        run()
    except Exception:
        log.seek(0)
        sys.stderr.writelines(log.readlines()[-20:])
        raise
    finally:
        server.terminate()
        server.wait()
