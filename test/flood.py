#!/usr/bin/env python3
"""Floods the built server with reports, and checks that it can still be read and cleared up.

A stranger is stopped at the daily limit. So five stewards, who have none, send all the reports that
one source can take.
"""
import functools
import json
import tempfile
from concurrent.futures import ProcessPoolExecutor

from served import RIDGE_TRAIL, TODAY, Client, Refused, best_time, join, report, server, start_trail

STEWARDS = 5
DAYS = 28_000  # Nearly every one since 1950.
SENDERS = 32
LONGEST_NOTE = "💧" * 500
LONGEST_REASON = "💧" * 200
BYTES_ALLOWED = 500_000


def send_reports(cookie, source_id, days_ago):
    """Returns how many were saved."""
    client, saved = Client(cookie), 0
    for count in days_ago:
        try:
            report(client, source_id, days_ago=count, note=LONGEST_NOTE)
            saved += 1
        except Refused as refusal:
            assert "Try again tomorrow" in str(refusal), refusal
    return saved


def flood(sender, source_id, days):
    with ProcessPoolExecutor(SENDERS) as pool:
        shares = [range(first, days, SENDERS) for first in range(SENDERS)]
        return sum(pool.map(functools.partial(send_reports, sender.cookie, source_id), shares))


def read(export, **arguments):
    result = Client().call(export, **arguments)
    size = len(json.dumps(result, ensure_ascii=False).encode())
    print(f"{export}: {size:,} bytes")
    assert size < BYTES_ALLOWED
    return result


def check_whats_new(steward):
    """The flood is on Oak. While that's retired, the list has to get past it to Elk's reports."""
    guides_time = best_time(steward, "guide/whole")
    for is_retired, name in [(True, "Elk"), (False, "Oak")]:
        oak = steward.call("sources/list")[0]
        steward.call("sources/set_retired", seen=oak, is_retired=is_retired)
        assert [row["source_name"] for row in read("reports/newest")["rows"]] == [name] * 50
        assert best_time(steward, "reports/newest") < guides_time / 4


def main():
    with tempfile.NamedTemporaryFile() as log, server(log) as admin:
        oak, elk = start_trail(admin, "10, Oak, spring\n20, Elk, spring")
        senders = [join("Stranger", f"{i}@example.com", log) for i in range(STEWARDS)]
        assert flood(senders[0], elk, 2_000) == 300
        assert read("reports/on_source", source_id=elk)["total"] == 300

        accounts = [it["id"] for it in admin.call("people/list") if it["name"] == "Stranger"]
        for account in accounts:
            admin.call("people/set_role", id=account, role="steward")
        for sender in senders:
            assert flood(sender, oak, DAYS) == DAYS

        latest = read("guide/whole")["stops"][0]["latest"]
        assert latest == {"flow": "flowing", "day": str(TODAY), "note": LONGEST_NOTE}
        assert read("guide/source", id=elk)["stop"]["name"] == "Elk"
        assert len(read("seasons/chart", year=None)["rows"][0]["weeks"]) == 52
        last_page = read("reports/on_source", source_id=oak, page=STEWARDS * DAYS // 100)
        assert last_page["is_last"] and len(last_page["reports"]) == 100
        check_whats_new(admin)

        # This has to look at every report's day.
        moved = {**RIDGE_TRAIL, "zone": "Asia/Tokyo"}
        admin.call("trail/describe", change={"was": RIDGE_TRAIL, "now": moved})

        for account in accounts:
            admin.call("people/set_disabled", id=account, is_disabled=True)
            left = admin.call("people/left_by", id=account)
            admin.call("people/clear_up", id=account, seen=left, reason=LONGEST_REASON)
        assert not any(stop.get("latest") for stop in read("guide/whole")["stops"])


if __name__ == "__main__":
    main()
