#!/usr/bin/env python3
"""Fills the built server with a very long trail, and checks that its guide is right and prompt."""
import datetime
import time
from concurrent.futures import ThreadPoolExecutor

from served import TODAY, Client, server

SOURCES = 600
WEEKS = 50
SECONDS_ALLOWED = 5


def send_reports(cookie, position, source_id):
    """Every other source was dry once and is flowing now. The rest haven't been seen lately."""
    client, is_fresh = Client(cookie), position % 2 == 0
    for weeks_ago in range(0 if is_fresh else 2, WEEKS):
        day = TODAY - datetime.timedelta(weeks=weeks_ago)
        flow = "dry" if is_fresh and weeks_ago == 10 else "flowing"
        sighting = {"flow": flow, "day": str(day), "note": "A slow trickle from the pipe."}
        client.call("reports/add", source_id=source_id, sighting=sighting)


def fill(admin):
    trail = {"name": "Long Trail", "length": 4 * SOURCES, "unit": "miles", "zone": "UTC"}
    admin.call("trail/describe", change={"was": None, "now": trail})
    lines = [f"{4 * i}, Spring {i}, spring" for i in range(SOURCES)]
    admin.call("sources/add_pasted", text="\n".join(lines))
    ids = [source["id"] for source in admin.call("sources/list")]
    with ThreadPoolExecutor(16) as pool:
        list(pool.map(lambda item: send_reports(admin.cookie, *item), enumerate(ids)))
    return ids


def timed(export, **arguments):
    start = time.monotonic()
    result = Client().call(export, **arguments)
    seconds = time.monotonic() - start
    print(f"{export}: {seconds:.3f} s")
    assert seconds < SECONDS_ALLOWED
    return result


def check(ids):
    stops = timed("guide/whole")["stops"]
    hints = [stop["hint"] for stop in stops[1::2]]
    assert [hint["source_id"] for hint in hints] == ids[0::2]
    assert all(hint["evidence"]["together"] == WEEKS - 3 for hint in hints)
    assert not any(stop.get("hint") for stop in stops[0::2])
    assert len(timed("guide/source", id=ids[1])["comparisons"]) == 6
    assert len(timed("seasons/chart", year=None)["rows"]) == SOURCES


with server() as admin:
    check(fill(admin))
