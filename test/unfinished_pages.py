#!/usr/bin/env python3
"""Checks the screens as the server draws them, which is how they stay if their script never comes.

Such a screen can't tell that days have passed, or that something is typed. So it has to look the
same however old its reports are, and whatever trip was asked for. A stretch only decides which
sources it lists.
"""
import difflib
import html.parser
import re
import urllib.request

from served import PORT, TODAY, report, server, start_trail

DATE = r"[A-Z][a-z]{2} \d+(, \d{4})?"
NOTE = "Seen by me"
UNFINISHED = "hasn't finished loading"
NO_STRETCH = "No stretch is shown until both of its ends can be read."


class Looks(html.parser.HTMLParser):
    """Lists the words, classes and labels in a document's main element."""

    def __init__(self, document):
        super().__init__()
        self.parts = []
        self.feed(document[document.index("<main") : document.index("</main>")])

    def handle_starttag(self, tag, attributes):
        for name, value in attributes:
            if name in ["class", "aria-label", "data-tip"]:
                self.handle_data(value)

    def handle_data(self, text):
        self.parts.append(text)


def fill(steward, days_ago):
    """Returns each source's id. While Elk's last report is recent, Oak has a hint from it."""
    sources = "30, Elk, spring, A pipe\n60, Oak, spring\n70, Fir, tank\n80, Yew, tap"
    ids = start_trail(steward, sources)
    steward.call("directions/add", source_id=ids[0], text="Follow the cairns.")
    for source_id, weeks in zip(ids, ["F.FFFD", "..FFFF", "D"]):
        for weeks_ago, letter in enumerate(weeks):
            if flow := {"F": "flowing", "D": "dry"}.get(letter):
                report(steward, source_id, flow, days_ago=days_ago + 7 * weeks_ago, note=NOTE)
    return ids


def drawn(address):
    # A busy server sends a screen undrawn.
    for _ in range(20):
        with urllib.request.urlopen(f"http://127.0.0.1:{PORT}{address}") as reply:
            document = reply.read().decode()
        if "</h1>" in document:
            return Looks(document).parts
    raise SystemExit(f"{address} was never drawn")


def expect_alike(*screens):
    """Only their dates may differ."""
    one, other = [[re.sub(DATE, "a date", part) for part in screen] for screen in screens]
    assert one == other, "\n".join(difflib.unified_diff(one, other, lineterm="", n=0))


def screens(days_ago):
    with server() as steward:
        ids = fill(steward, days_ago)
        guide, *sources = [drawn(it) for it in ["/", *(f"/sources/{it}" for it in ids)]]
        for asked in ["from=20&to=90", f"start={TODAY}&daily=20&liters=4&room=5"]:
            expect_alike(guide, drawn(f"/?{asked}"))
        for screen in [guide, *sources]:
            assert any(UNFINISHED in it for it in screen), screen
        for screen in [guide, sources[0]]:
            assert {"Elk", "A pipe", "Follow the cairns.", NOTE} <= set(screen), screen
        return [guide, *sources, drawn("/whats-new")]


def check_stretches():
    with server() as steward:
        elk, oak, _ = start_trail(steward, "30, Elk, spring\n60, Oak, spring\n80, Fir, spring")
        report(steward, elk)
        report(steward, oak)
        backward, unreadable = ["".join(drawn(it)) for it in ["/?from=70&to=0", "/?from=80.25"]]

    listed = "Elk|Oak|Fir|Seen flowing|on " + DATE
    seen = ["Seen flowing", f"on {TODAY:%b} {TODAY.day}, {TODAY.year}"]
    assert [it[0] for it in re.finditer(listed, backward)] == ["Oak", *seen, "Elk", *seen], backward
    assert not re.search(listed, unreadable), unreadable
    assert UNFINISHED in backward and UNFINISHED in unreadable
    assert NO_STRETCH in unreadable and NO_STRETCH not in backward


def main():
    check_stretches()
    for recent, old in zip(screens(days_ago=0), screens(days_ago=14)):
        expect_alike(recent, old)


if __name__ == "__main__":
    main()
