#!/usr/bin/env python3
"""Has five strangers send all the reports that one source can take, and checks that it's still read."""
import datetime
import functools
import json
import tempfile
from concurrent.futures import ProcessPoolExecutor

from served import TODAY, Client, join, server

STRANGERS = 5
DAYS = 28_000  # Nearly every one since 1950.
SENDERS = 32
LONGEST_NOTE = "💧" * 500
BYTES_ALLOWED = 500_000


def send_reports(cookie, source_id, days_ago):
    client = Client(cookie)
    for count in days_ago:
        day = TODAY - datetime.timedelta(days=count)
        sighting = {"flow": "flowing", "day": str(day), "note": LONGEST_NOTE}
        client.call("reports/add", source_id=source_id, sighting=sighting)


def flood(stranger, source_id):
    with ProcessPoolExecutor(SENDERS) as pool:
        shares = [range(first, DAYS, SENDERS) for first in range(SENDERS)]
        list(pool.map(functools.partial(send_reports, stranger.cookie, source_id), shares))


def read(export, **arguments):
    result = Client().call(export, **arguments)
    size = len(json.dumps(result, ensure_ascii=False).encode())
    print(f"{export}: {size:,} bytes")
    assert size < BYTES_ALLOWED
    return result


def main():
    with tempfile.NamedTemporaryFile() as log, server(log) as admin:
        trail = {"name": "Ridge Trail", "length": 100, "unit": "miles", "zone": "UTC"}
        admin.call("trail/describe", change={"was": None, "now": trail})
        admin.call("sources/add_pasted", text="10, Oak, spring\n20, Elk, spring")
        oak, elk = [source["id"] for source in admin.call("sources/list")]
        for stranger in [join("Stranger", f"{i}@example.com", log) for i in range(STRANGERS)]:
            flood(stranger, oak)

        latest = read("guide/whole")["stops"][0]["latest"]
        assert latest == {"flow": "flowing", "day": str(TODAY), "note": LONGEST_NOTE}
        assert read("guide/source", id=elk)["stop"]["name"] == "Elk"
        assert len(read("seasons/chart", year=None)["rows"][0]["weeks"]) == 52
        last_page = read("reports/on_source", source_id=oak, page=STRANGERS * DAYS // 100)
    assert last_page["is_last"] and len(last_page["reports"]) == 100


if __name__ == "__main__":
    main()
