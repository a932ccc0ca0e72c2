#!/usr/bin/env python3
"""Fills the built server with a very long trail, and checks that its guide is right and prompt."""
import tempfile
import time
from concurrent.futures import ThreadPoolExecutor
from pathlib import Path

import chromium
from served import PORT, Client, best_time, report, server, start_trail

SOURCES = 600
WEEKS = 50
SECONDS_ALLOWED = 5


def send_reports(cookie, position, source_id):
    """Every other source was dry once and is flowing now. The rest haven't been seen lately."""
    client, is_fresh = Client(cookie), position % 2 == 0
    for weeks_ago in range(0 if is_fresh else 2, WEEKS):
        flow = "dry" if is_fresh and weeks_ago == 10 else "flowing"
        report(client, source_id, flow, weeks_ago=weeks_ago, note="A slow trickle from the pipe.")


def fill(admin):
    lines = [f"{4 * i}, Spring {i}, spring" for i in range(SOURCES)]
    ids = start_trail(admin, "\n".join(lines), name="Long Trail", length=4 * SOURCES)
    with ThreadPoolExecutor(16) as pool:
        list(pool.map(lambda item: send_reports(admin.cookie, *item), enumerate(ids)))
    return ids


def timed(export, **arguments):
    start = time.monotonic()
    result = Client().call(export, **arguments)
    seconds = time.monotonic() - start
    print(f"{export}: {seconds:.3f} s")
    assert seconds < SECONDS_ALLOWED
    return result


def check(ids):
    stops = timed("guide/whole")["stops"]
    hints = [stop["hint"] for stop in stops[1::2]]
    assert [hint["source_id"] for hint in hints] == ids[0::2]
    assert all(hint["evidence"]["together"] == WEEKS - 3 for hint in hints)
    assert not any(stop.get("hint") for stop in stops[0::2])
    assert len(timed("guide/source", id=ids[1])["comparisons"]) == 6
    assert len(timed("seasons/chart", year=None)["rows"]) == SOURCES
    assert len(timed("reports/newest")["rows"]) == 50
    assert best_time(Client(), "reports/newest") < best_time(Client(), "guide/whole")


def check_longest_trip(tab):
    """It's in the past, so every flowing source is water. It ends 3 miles after the last of those."""
    trip = "to=2379&start=1999-07-04&daily=6.5&liters=1.3&camp=2"
    start = time.monotonic()
    tab.send("Page.navigate", url=f"http://127.0.0.1:{PORT}/?{trip}")
    tab.wait_for("document.querySelectorAll('.night').length == 365")
    seconds = time.monotonic() - start
    print(f"a trip of 366 days: {seconds:.3f} s")
    assert seconds < 4 * SECONDS_ALLOWED

    # A mile takes 0.2 liters, and every 16th night is at water.
    loads = tab.run("[...document.querySelectorAll('.load strong')].map(it => it.textContent)")
    tenths = [int(load.split()[2].replace(".", "")) for load in loads]
    assert len(tenths) == 298 and sum(tenths) == 2 * 2379 + 20 * (365 - 22)


with tempfile.NamedTemporaryFile() as log, server(log) as admin:
    check(fill(admin))
    if program := chromium.find():
        with chromium.open_tab(program) as tab:
            check_longest_trip(tab)
        assert "1999-07-04" not in Path(log.name).read_text(), "the server logged a trip"
