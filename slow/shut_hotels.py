#!/usr/bin/env python3
"""Stages and approves a release that needs much memory: 1,000 hotels that open two months a year,
and 12 tables that are grouped differently. It needs PROGRAM and PORT, as test/island.py does.
"""
import os
import sys
from concurrent.futures import ThreadPoolExecutor
from random import Random

sys.dont_write_bytecode = True
sys.path.insert(0, os.path.join(os.path.dirname(os.path.abspath(__file__)), "..", "test"))
from island import call, invite, log_in, table, timed, with_server

MONTHS = [f"{2024 + number // 12}-{number % 12 + 1:02}" for number in range(36)]
NAMES = {
    "district": [f"Saint Andrew District {number}" for number in range(47)],
    "class": [f"Self-catering class {number}" for number in range(19)],
}


def register(head, number):
    rng = Random(number)
    place = {side: rng.choice(names) for side, names in NAMES.items()}
    size = 10 << rng.randrange(9)
    returns = {month: 0 if rng.random() < 0.85 else size + rng.randrange(size) for month in MONTHS}
    return number, call("POST", "/hotels", head, {"name": f"Hotel {number}", **place})["id"], returns


def file_returns(head, number, hotel, returns):
    token = invite(head, f"hotel{number}", role="hotel", hotel=hotel)
    for month, nights in returns.items():
        call("PUT", f"/returns/{month}", token, {"guest_nights": nights})


def grouped_tables():
    tables = [table(rows, "month", MONTHS[0], MONTHS[-1]) for rows in NAMES]
    tables += [table("district", "class", MONTHS[at], MONTHS[at + 18]) for at in range(10)]
    rng = Random(0)
    for asked in tables:
        for side, key in ((asked["rows"], "row_groups"), (asked["columns"], "column_groups")):
            if side != "month":
                names = list(NAMES[side])
                rng.shuffle(names)
                size = rng.randrange(2, 7)
                asked[key] = [
                    {"name": f"G{at}", "members": names[at : at + size], "subtotal": rng.random() < 0.5}
                    for at in range(0, len(names) - 1, size)
                ]
    return tables


def run():
    head = log_in("head")
    statistician = invite(head, "sam", role="statistician")
    hotels = [register(head, number) for number in range(1000)]
    with ThreadPoolExecutor(4) as pool:
        list(pool.map(lambda hotel: file_returns(head, *hotel), hotels))

    release = timed("POST", "/releases", statistician, {"title": "T", "tables": grouped_tables()})["id"]
    timed("GET", f"/releases/{release}", head)
    preview = timed("GET", f"/releases/{release}/preview", head)
    timed("POST", f"/releases/{release}/approve", head)
    assert call("GET", f"/publications/{release}") == preview


with_server(run)
