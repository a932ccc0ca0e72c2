#!/usr/bin/env python3
"""Opens the guide in Chromium with a wrong clock, and checks when the page goes by that clock."""
import time

import chromium
from chromium import DRY_DISTANCE
from served import PORT, TODAY, report, server, start_trail

SECONDS_TO_NOTICE = 12


def fill(steward):
    elk, oak = start_trail(steward, "30, Elk, spring\n60, Oak, spring")
    report(steward, elk)
    report(steward, oak, days_ago=7)


def set_signal(tab, has_signal):
    speeds = {"latency": 0, "downloadThroughput": -1, "uploadThroughput": -1}
    tab.send("Network.emulateNetworkConditions", offline=not has_signal, **speeds)


def expect_to_become(tab, distance):
    tab.wait_for(f"{DRY_DISTANCE} == '{distance}'")
    as_of = tab.run("document.querySelector('hgroup p').textContent")
    assert as_of.endswith(f"water as of {TODAY:%b} {TODAY.day}, {TODAY.year}"), as_of


def expect_today_to_stay(tab):
    expect_to_become(tab, "40.0 mi")
    deadline = time.monotonic() + SECONDS_TO_NOTICE
    while time.monotonic() < deadline:
        assert tab.run(DRY_DISTANCE) == "40.0 mi"
        assert tab.run("document.querySelector('.stop .age').textContent").startswith("today")
        time.sleep(0.05)


def main():
    program = chromium.find_or_skip()
    with server() as steward, chromium.open_tab(program) as tab:
        fill(steward)
        tab.send("Network.enable")
        tab.shift_clock(8)
        tab.send("Page.navigate", url=f"http://127.0.0.1:{PORT}/")

        # A clock that's ahead counts only while there's no signal.
        expect_today_to_stay(tab)
        set_signal(tab, False)
        expect_to_become(tab, "100.0 mi")
        set_signal(tab, True)
        expect_to_become(tab, "40.0 mi")

        # One that's behind never counts.
        tab.run("window.daysAhead = -9")
        set_signal(tab, False)
        expect_today_to_stay(tab)
        tab.run("window.daysAhead = 1")
        expect_to_become(tab, "70.0 mi")


if __name__ == "__main__":
    main()
