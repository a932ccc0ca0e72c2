#!/usr/bin/env python3
"""Opens the guide and a source's page in Chromium at 100 kbit/s, and cuts the signal as they load."""
import contextlib
import os
import re
import time
from concurrent.futures import ThreadPoolExecutor
from pathlib import Path

import chromium
from served import TODAY, server
from slow_link import SlowLink

UNFINISHED = "hasn't finished loading"
SAYS_UNFINISHED = f'document.body.innerText.includes("{UNFINISHED}")'
DRY_DISTANCE = "document.querySelector('.figure')?.textContent"
TO_MILE = "document.querySelectorAll('.picker input[inputmode]')[1]"


def fill(steward):
    """Returns the address of Elk's page."""
    trail = {"name": "Ridge Trail", "length": 100, "unit": "miles", "zone": "UTC"}
    steward.call("trail/describe", change={"was": None, "now": trail})
    steward.call("sources/add_pasted", text="30, Elk, spring\n60, Oak, spring")
    elk, oak = [source["id"] for source in steward.call("sources/list")]
    for source_id in [elk, oak]:
        sighting = {"flow": "flowing", "day": str(TODAY), "note": ""}
        steward.call("reports/add", source_id=source_id, sighting=sighting)
    return f"/sources/{elk}"


@contextlib.contextmanager
def open_slowly(program, address):
    """Gives a tab in a new browser, and its link, as soon as the page appears."""
    with SlowLink(bits_a_second=100_000) as link, chromium.open_tab(program) as tab:
        tab.shift_clock(0)
        tab.send("Page.navigate", url=link.url + address)
        tab.wait_for("document.querySelector('h1')?.checkVisibility({visibilityProperty: true})")
        yield tab, link


def expect_nothing_stale(tab, old_reports, dry_distance):
    for media in ["print", "screen"]:
        tab.send("Emulation.setEmulatedMedia", media=media)
        shown = " ".join(tab.run("document.body.innerText").split())
        assert not re.search(r"Flowing today|(?<!\d)40\.0", shown), shown
        if UNFINISHED in shown:
            assert tab.run(DRY_DISTANCE) is None and not re.search(r"\d mi\b", shown), shown
        else:
            assert shown.count("Was flowing") == old_reports, shown
            assert tab.run(DRY_DISTANCE) == dry_distance, shown


def type_to_mile(tab):
    """A document that was cut short may not have the box."""
    tab.run(f"{TO_MILE}?.focus()")
    tab.send("Input.insertText", text="20")


def lose_signal(program, address, seconds):
    with open_slowly(program, address) as (tab, link):
        time.sleep(seconds)
        link.cut()
        tab.run("window.daysAhead = 9")
        tab.wait_for(f"{SAYS_UNFINISHED} || document.body.innerText.includes('Was flowing')")
        if address != "/":
            return expect_nothing_stale(tab, 1, None)

        expect_nothing_stale(tab, 2, "100.0 mi")
        type_to_mile(tab)
        tab.wait_for(f"{SAYS_UNFINISHED} || {DRY_DISTANCE} == '20.0 mi'")
        expect_nothing_stale(tab, 0, "20.0 mi")


def keep_signal(program):
    with open_slowly(program, "/") as (tab, _):
        tab.wait_for(f"{DRY_DISTANCE} == '40.0 mi' && !{SAYS_UNFINISHED}")


def type_early(program):
    with open_slowly(program, "/") as (tab, _):
        tab.wait_for(TO_MILE)
        type_to_mile(tab)
        tab.wait_for(f"{DRY_DISTANCE} == '20.0 mi' && {TO_MILE}.value == '20'")


def main():
    program = chromium.find()
    if not program:
        Path(os.environ["SKIP_FILE"]).write_text("Chromium isn't installed")
        return

    with server() as steward, ThreadPoolExecutor(4) as browsers:
        addresses = ["/", fill(steward)]
        tries = [browsers.submit(it, program) for it in [keep_signal, type_early]]
        for seconds in [20, 5, 1, 0]:
            tries += [browsers.submit(lose_signal, program, it, seconds) for it in addresses]
        for it in tries:
            it.result()


if __name__ == "__main__":
    main()
