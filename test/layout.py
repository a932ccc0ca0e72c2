#!/usr/bin/env python3
"""Opens the screens and dialogs in Chromium, from 320 pixels up, and checks that they can be read."""
import json
import sys
import tempfile
from pathlib import Path

import chromium
from chromium import DRY_DISTANCE
from served import LOGIN, PORT, TODAY, Client, join, report, server, start_trail

# Phones, tablets, and each side of the widths at which a style sheet changes the layout.
WIDTHS = [320, 368, 369, 390, 430, 540, 640, 641, 710, 768, 769, 860, 1024, 1280]
FIND_FAULTS = (Path(__file__).parent / "layout_faults.js").read_text() + "layoutFaults()"
PHOTO = "https://photos.example.com/" + "a1b2c3d4" * 12

# The longest markers there can be, long names, and carries that are short beside the longest.
SOURCES = f"""\
8, Elk, spring
9100, Fir, creek
18200, {"Longest" * 11}Yew, tap
27300, Cottonwood Campground Spigot, tap, Behind the northernmost outbuilding.
99990.5, Mooselookmeguntic Headwaters, spring, A pipe 1200 feet below the switchbacks.
99999, Oak, tank
"""


def fill(steward, hiker):
    """Returns the addresses of two sources.

    The first has a hint, directions, and reports by both of them. The second has pages of reports.
    """
    ids = start_trail(steward, SOURCES, name="Transcontinental Trail", length=99_999)
    *flowing, hinted, dry = ids
    for source_id in flowing:
        report(hiker, source_id)
    report(hiker, dry, "dry", note=PHOTO)
    for weeks in range(2, 9):
        report(hiker, flowing[-1], "dry" if weeks == 5 else "flowing", weeks_ago=weeks)
        report(hiker, hinted, weeks_ago=weeks, note="Approximately 0.5 liters." * (weeks % 2))
        report(hiker, flowing[2], weeks_ago=weeks)
    report(steward, hinted, weeks_ago=2, note=PHOTO)
    for weeks in range(1, 102):
        report(steward, flowing[0], weeks_ago=weeks)
    hiker.call("directions/add", source_id=hinted, text="Follow the cairns 200 yards downhill.")
    long_email = "bo.hetherington@trailconservancy.example.org"
    steward.call("people/invite", name="Bo", email=long_email, role="hiker")
    return f"/sources/{hinted}", f"/sources/{flowing[0]}"


def add_longest_report(steward, log):
    """Its author's name, its source's, its note and its reason are as long as they can be."""
    hiker = join("Wandering" * 11 + "W", "wandering@example.com", log)
    source_id = steward.call("sources/list")[2]["id"]
    note = (f"{PHOTO} " + "Approximately 0.5 liters. " * 20)[:500]
    report(hiker, source_id, weeks_ago=20, note=note)
    newest = steward.call("reports/newest")["rows"][0]["report"]
    seen = {"sighting": newest["sighting"], "set_aside": None}
    steward.call("reports/set_aside", id=newest["id"], seen=seen, reason="W" * 200)


def disable(steward, email):
    """Returns the address of that account."""
    (account,) = [it["id"] for it in steward.call("people/list") if it["email"] == email]
    steward.call("people/set_disabled", id=account, is_disabled=True)
    return f"/people?account_id={account}"


def end_other_sessions(person):
    password = LOGIN["password"]
    person.call("account/change_password", old_password=password, new_password=password)


def visit(tab, person, address):
    url = f"http://127.0.0.1:{PORT}{address}"
    tab.send("Network.clearBrowserCookies")
    if person.cookie:
        name, value = person.cookie.split("=", 1)
        cookie = {"name": name, "value": value, "path": "/", "secure": name.startswith("__")}
        tab.send("Network.setCookie", url=url, **cookie)
    tab.run("window.isOld = true")
    tab.send("Page.navigate", url=url)
    tab.wait_for("!window.isOld && document.readyState == 'complete'")


def set_aside(tab, steward, source):
    visit(tab, steward, source)
    tab.press("Show all")
    tab.wait_for("document.querySelectorAll('.reports li').length == 8")
    tab.run("document.querySelector('.reports li:nth-child(3) button').click()")
    tab.wait_for("document.activeElement.name == 'reason'")
    tab.send("Input.insertText", text="This describes the neighboring spring, at mile 99990.5.")
    tab.press("Set it aside")
    tab.wait_for("document.querySelector('.set-aside')")


def scenes(source, crowded, disabled):
    """Each is who looks, an address, the buttons that they press, and what then has to be there."""
    for who in ["visitor", "hiker", "steward"]:
        yield who, "/", [], ".hint"
        yield who, source, [], ".hint"
        yield who, "/seasons", [], ".cell"
        yield who, "/whats-new", [], ".newest .set-aside"
    yield "visitor", crowded, [], ".reports + button"
    yield "visitor", f"{crowded}?reports_page=2", [], ".reports + .row"
    yield "visitor", "/?from=80.25&to=abc", [], ".field-error"
    yield "visitor", "/?from=27300&to=99999", [], ".arch"
    yield "visitor", "/?from=27299&to=0", [], ".arch"
    yield "visitor", f"/?start={TODAY}&daily=3000&liters=4&camp=2&room=8", [], ".too-old"
    yield "visitor", f"/?from=99999&to=0&start={TODAY}&daily=20000&liters=4", [], ".hint"
    yield "visitor", "/?start=2099-12-31&daily=5000&liters=99999&camp=99999&room=0.1", [], ".too-heavy"
    yield "visitor", "/?start=2027-02-30&daily=0.2&liters=0&camp=abc&room=0", [], ".field-error"
    yield "visitor", "/", ["Sign in or join"], "dialog form"
    yield "visitor", "/", ["Sign in or join", "Create an account"], "dialog [name=name]"
    yield "visitor", "/my-reports", [], ".sign-in"
    yield "visitor", "/forgot-password", [], "form"
    yield "visitor", "/reset", [], "form"
    yield "hiker", "/my-reports", [], ".row-buttons"
    yield "hiker", "/my-reports", ["Edit your report"], "dialog form"
    yield "hiker", "/", ["Report on Longest"], "dialog form"
    yield "hiker", "/account", [], "form"
    yield "hiker", source, ["Add a report"], "dialog form"
    yield "hiker", source, ["Edit your report"], "dialog form"
    yield "hiker", source, ["Delete your report"], "dialog.confirm"
    yield "hiker", source, ["Edit your directions"], "textarea"
    yield "steward", source, ["Add directions"], "textarea"
    yield "steward", source, ["Set aside"], "dialog form"
    yield "steward", "/people", [], ".list button"
    yield "steward", disabled, [], ".list button"
    yield "steward", disabled, ["Clear up"], "dialog form"
    yield "steward", "/steward", [], ".row-buttons"
    for button in ["Edit the trail", "Paste a list", "Add a source"]:
        yield "steward", "/steward", [button], "dialog form"
    yield "steward", "/steward", ["Retire Moose"], "dialog.confirm"


def faults_in(tab):
    """Gives each fault with the widths that have it."""
    found = {}
    tab.wait_for("!document.querySelector(':modal')?.getAnimations().length")  # It fades in.
    for width in WIDTHS:
        tab.resize(width)
        tab.run("new Promise(done => requestAnimationFrame(() => requestAnimationFrame(done)))")
        for fault in tab.run(FIND_FAULTS):
            found.setdefault(fault, []).append(width)
    return found


def report_faults(tab, place):
    faults = faults_in(tab)
    for fault, widths in faults.items():
        print(f"{place}: {fault}, at {widths}")
    return len(faults)


def main():
    program = chromium.find_or_skip()
    count = 0
    log = tempfile.NamedTemporaryFile()
    with log, server(log) as steward, chromium.open_tab(program) as tab:
        hiker = join("Maximiliana Featherstonehaugh", "maximiliana@example.com", log)
        people = {"visitor": Client(), "hiker": hiker, "steward": steward}
        source, crowded = fill(steward, hiker)
        set_aside(tab, steward, source)
        add_longest_report(steward, log)
        join("Maximiliana Featherstonehaugh", "featherstonehaugh@example.com", log)
        disabled = disable(steward, "featherstonehaugh@example.com")
        for who, address, buttons, awaited in scenes(source, crowded, disabled):
            visit(tab, people[who], address)
            for label in buttons:
                tab.press(label)
            tab.wait_for(f"document.querySelector({json.dumps(awaited)})")
            count += report_faults(tab, f"{who} at {address[:24]} {' > '.join(buttons)}")

        visit(tab, hiker, "/")
        tab.wait_for(DRY_DISTANCE)
        tab.press("My reports")
        tab.wait_for("document.querySelector('table')")
        end_other_sessions(hiker)
        tab.wait_for("document.querySelector('.sign-in-again')")
        count += report_faults(tab, "a screen that's hidden once the session has ended")
        tab.press("Go to the guide")
        tab.wait_for("document.querySelector('.session-notice ~ .card .figure')")
        count += report_faults(tab, "the guide once the session has ended")

        tab.send("Network.enable")
        tab.send("Network.setBlockedURLs", urls=["*.js*"])
        for address in ["/", source]:
            visit(tab, hiker, address)
            tab.wait_for("document.querySelector('main > .alert')")
            count += report_faults(tab, f"{address[:24]} with no script")

    print(f"{count} faults")
    return 1 if count else 0


if __name__ == "__main__":
    sys.exit(main())
