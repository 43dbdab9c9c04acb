#!/usr/bin/env python3
"""Stages and approves a release that needs much memory: 1,000 hotels that open two months a year,
and 12 tables that are grouped differently. It needs PROGRAM and PORT, as test/island.py does.
"""
import os
import sys
from concurrent.futures import ThreadPoolExecutor
from random import Random

sys.dont_write_bytecode = True
sys.path.insert(0, os.path.join(os.path.dirname(os.path.abspath(__file__)), "..", "test"))
from island import call, grouped, invite, log_in, overlapping_tables, timed, with_server

MONTHS = [f"{2024 + number // 12}-{number % 12 + 1:02}" for number in range(36)]
NAMES = {
    "district": [f"Saint Andrew District {number}" for number in range(47)],
    "class": [f"Self-catering class {number}" for number in range(19)],
}


def register(head, number):
    rng = Random(number)
    place = {side: rng.choice(names) for side, names in NAMES.items()}
    size = 10 << rng.randrange(9)
    returns = {month: 0 if rng.random() < 0.85 else size + rng.randrange(size) for month in MONTHS}
    return number, call("POST", "/hotels", head, {"name": f"Hotel {number}", **place})["id"], returns


def file_returns(head, number, hotel, returns):
    token = invite(head, f"hotel{number}", role="hotel", hotel=hotel)
    for month, nights in returns.items():
        call("PUT", f"/returns/{month}", token, {"guest_nights": nights})


def run():
    head = log_in("head")
    statistician = invite(head, "sam", role="statistician")
    hotels = [register(head, number) for number in range(1000)]
    with ThreadPoolExecutor(4) as pool:
        list(pool.map(lambda hotel: file_returns(head, *hotel), hotels))

    tables = grouped(overlapping_tables(MONTHS, 12), NAMES | {"month": MONTHS}, Random(0))
    assert len(tables) == 12
    release = timed("POST", "/releases", statistician, {"title": "T", "tables": tables})["id"]
    timed("GET", f"/releases/{release}", head)
    preview = timed("GET", f"/releases/{release}/preview", head)
    timed("POST", f"/releases/{release}/approve", head)
    assert call("GET", f"/publications/{release}") == preview


with_server(run)
