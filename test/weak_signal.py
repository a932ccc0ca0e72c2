#!/usr/bin/env python3
"""Opens the guide and a source's page in Chromium at 100 kbit/s, and cuts the signal as they load.

It also taps a link with no signal after a deploy, which a scene can't have.
"""
import contextlib
import re
import time
from concurrent.futures import ThreadPoolExecutor

import chromium
from chromium import DRY_DISTANCE
from served import report, server, start_trail
from slow_link import SlowLink

UNFINISHED = "hasn't finished loading"
SAYS_UNFINISHED = f'document.body.innerText.includes("{UNFINISHED}")'
TO_MILE = "document.querySelectorAll('.picker input[inputmode]')[1]"

# The server then refuses the page's calls as it would after a deploy that had removed their export.
OLD_RELEASE = """
const send = window.fetch
const renamed = text => window.removed ? String(text).replace(window.removed, "gone") : text
window.fetch = (address, options) => {
  const headers = Object.entries(options?.headers ?? {}).map(([name, it]) => [name, renamed(it)])
  return send(renamed(address), { ...options, headers })
}
"""


def fill(steward):
    """Returns the address of Elk's page."""
    elk, oak = start_trail(steward, "30, Elk, spring\n60, Oak, spring")
    report(steward, elk)
    report(steward, oak)
    return f"/sources/{elk}"


@contextlib.contextmanager
def open_slowly(program, address):
    """Gives a tab in a new browser, and its link, as soon as the page appears."""
    with SlowLink(bits_a_second=100_000) as link, chromium.open_tab(program) as tab:
        tab.shift_clock(0)
        tab.send("Page.navigate", url=link.url + address)
        tab.wait_for("document.querySelector('h1')?.checkVisibility({visibilityProperty: true})")
        yield tab, link


def expect_nothing_stale(tab, old_reports, dry_distance):
    for media in ["print", "screen"]:
        tab.send("Emulation.setEmulatedMedia", media=media)
        shown = " ".join(tab.run("document.body.innerText").split())
        assert not re.search(r"Flowing today|(?<!\d)40\.0", shown), shown
        if UNFINISHED in shown:
            assert tab.run(DRY_DISTANCE) is None and not re.search(r"\d mi\b", shown), shown
        else:
            assert shown.count("Was flowing") == old_reports, shown
            assert tab.run(DRY_DISTANCE) == dry_distance, shown


def type_to_mile(tab):
    """A document that was cut short may not have the box."""
    tab.run(f"{TO_MILE}?.focus()")
    tab.send("Input.insertText", text="20")


def lose_signal(program, address, seconds):
    with open_slowly(program, address) as (tab, link):
        time.sleep(seconds)
        link.cut()
        tab.run("window.daysAhead = 9")
        tab.wait_for(f"{SAYS_UNFINISHED} || document.body.innerText.includes('Was flowing')")
        if address != "/":
            return expect_nothing_stale(tab, 1, None)

        expect_nothing_stale(tab, 2, "100.0 mi")
        type_to_mile(tab)
        tab.wait_for(f"{SAYS_UNFINISHED} || {DRY_DISTANCE} == '20.0 mi'")
        expect_nothing_stale(tab, 0, "20.0 mi")


def keep_signal(program):
    with open_slowly(program, "/") as (tab, _):
        tab.wait_for(f"{DRY_DISTANCE} == '40.0 mi' && !{SAYS_UNFINISHED}")


def type_early(program):
    with open_slowly(program, "/") as (tab, _):
        tab.wait_for(TO_MILE)
        type_to_mile(tab)
        tab.wait_for(f"{DRY_DISTANCE} == '20.0 mi' && {TO_MILE}.value == '20'")


def tap_after_deploy(program, screen, export):
    """`export` is refused as `screen` opens, or with no screen, while the guide is showing."""
    with SlowLink(bits_a_second=10**7) as link, chromium.open_tab(program) as tab:
        tab.send("Page.enable")
        tab.send("Page.addScriptToEvaluateOnNewDocument", source=OLD_RELEASE)
        tab.send("Page.navigate", url=link.url)
        tab.wait_for(DRY_DISTANCE)
        if screen == "Guide":
            tab.press("What's new")
            tab.wait_for("document.querySelector('.newest')")
        tab.run(f"window.removed = '{export}'")
        if screen:
            tab.press(screen)
        else:
            tab.run("window.dispatchEvent(new Event('online'))")
        tab.wait_for("/reload/i.test(document.body.innerText)")
        link.cut()
        tab.press("What's new" if tab.run(DRY_DISTANCE) else "Guide")
        time.sleep(1)
        assert tab.run("window.removed"), "the link loaded a new document"
        tab.press("Guide")
        tab.wait_for(f"{DRY_DISTANCE} == '40.0 mi'")


def main():
    program = chromium.find_or_skip()
    with server() as steward, ThreadPoolExecutor(4) as browsers:
        addresses = ["/", fill(steward)]
        tries = [browsers.submit(it, program) for it in [keep_signal, type_early]]
        for seconds in [20, 5, 1, 0]:
            tries += [browsers.submit(lose_signal, program, it, seconds) for it in addresses]
        for screen, export in [(None, "whole"), ("Seasons", "chart"), ("Guide", "whole")]:
            tries.append(browsers.submit(tap_after_deploy, program, screen, export))
        for it in tries:
            it.result()


if __name__ == "__main__":
    main()
