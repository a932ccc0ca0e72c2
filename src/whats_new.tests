// The list of the reports that came in last.
import calls { Seen }
import time
import server/scenarios { TestClient, anonymous, kill, move_clock, start }
import ../share/water { day }
import ./account { joined, signed_in }
import ./main { play }
import ./reports { report }
import ./sources { add_spring, listed, retire }
import ./trail { TrailDetails, describe_trail, ridge_trail }

with scenarios

// Describes a trail in California, and returns the ids of Elk, Oak and Fir.
fn add_three_springs() -> (Text, Text, Text) {
  admin = signed_in("admin")
  describe_trail(admin, TrailDetails { ..ridge_trail(), zone: "America/Los_Angeles" })
  (add_spring(admin, "Elk", 15.0), add_spring(admin, "Oak", 40.0), add_spring(admin, "Fir", 60.0))
}

// Each is for a day earlier than the one before, from 26 February. This returns their ids.
fn report_earlier_days(hiker: TestClient, source_id: Str, count: Int) -> List<Text> {
  var ids = List<Text>()
  for days in 0..count {
    ids.push(report(hiker, source_id, :flowing, "{day("2027-02-26").plus_days(-days) else never}"))
  }

  ids
}

fn bring_back(steward: TestClient, source_id: Str) {
  steward.send(Server.sources.set_retired(Seen.of(listed(steward, source_id)), false))
}

fn names_sent_to(reader: TestClient) -> List<Text> {
  reader.send(Server.reports.newest()).rows.map(it => copy it.source_name)
}

test "before a trail is described, nothing is new" {
  play(() => { expect names_sent_to(anonymous()) == [] })
}

test "reports are listed in the order that they came in, whatever their days and sources" {
  play(() => {
    ((elk, oak, fir), ann) = (add_three_springs(), joined("ann"))
    _ = report(ann, oak, :flowing, "2027-03-01")
    _ = report(ann, fir, :dry, "2027-02-20")
    _ = report(ann, elk, :flowing, "2027-02-27")
    _ = report(ann, oak, :dry, "1999-07-04")
    expect names_sent_to(anonymous()) == ["Oak", "Elk", "Fir", "Oak"]
  })
}

test "one source can fill the list with its newest, and gives way while it's retired" {
  play(() => {
    ((elk, oak, _), ann, admin) = (add_three_springs(), joined("ann"), signed_in("admin"))
    _ = report(ann, oak, :flowing, "2027-03-01")
    newest = report_earlier_days(ann, elk, 52)[2..].reversed()
    expect ann.send(Server.reports.newest()).rows.map(it => it.report.id else never) == newest

    retire(admin, elk)
    expect names_sent_to(ann) == ["Oak"]
    bring_back(admin, elk)
    expect names_sent_to(ann) == List.filled(50, "Elk")
  })
}

fn set_clock(to: Str) { move_clock((time.parse(to) else never) - Clock.now()) }

// When each row came in, as far as the reader is told.
fn times_sent_to(reader: TestClient) -> List<Text> {
  reader.send(Server.reports.newest()).rows.map(row => {
    at = row.came_in_at else return "{row.came_in_on}"
    "{row.came_in_on} {at.hour}:{at.minute.zero_pad(2)}"
  })
}

test "only its author and the stewards are sent the time that a report came in" {
  play(() => {
    ((elk, oak, _), ann, bob) = (add_three_springs(), joined("ann"), joined("bob"))
    set_clock("2027-03-01T17:05:00Z")
    _ = report(ann, oak, :flowing, "2027-03-01")
    set_clock("2027-03-02T01:10:00Z")
    _ = report(bob, elk, :flowing, "2027-02-27")
    expect times_sent_to(signed_in("admin")) == ["2027-03-01 17:10", "2027-03-01 9:05"]
    expect times_sent_to(ann) == ["2027-03-01", "2027-03-01 9:05"]
    expect times_sent_to(bob) == ["2027-03-01 17:10", "2027-03-01"]
    expect times_sent_to(anonymous()) == ["2027-03-01", "2027-03-01"]
  })
}

test "a report's time is the trail's, across midnight, summer time, a restart and a new zone" {
  play(() => {
    ((elk, oak, fir), ann) = (add_three_springs(), joined("ann"))
    set_clock("2027-03-14T07:59:58Z")
    _ = report(ann, elk, :dry, "2027-03-01")
    set_clock("2027-03-14T08:00:00Z")
    _ = report(ann, oak, :dry, "2027-03-01")
    set_clock("2027-03-14T10:00:00Z")
    _ = report(ann, fir, :dry, "2027-03-01")
    kill()
    start([])
    admin = signed_in("admin")
    expect times_sent_to(admin) == ["2027-03-14 3:00", "2027-03-14 0:00", "2027-03-13 23:59"]

    describe_trail(admin, TrailDetails { ..ridge_trail(), zone: "Asia/Kathmandu" })
    expect times_sent_to(admin) == ["2027-03-14 15:45", "2027-03-14 13:45", "2027-03-14 13:44"]
  })
}

test "a report that comes in after the server's clock is set back is still first" {
  play(() => {
    ((elk, oak, _), ann) = (add_three_springs(), joined("ann"))
    set_clock("2027-03-01T18:30:00Z")
    _ = report(ann, oak, :dry, "2027-03-01")
    set_clock("2027-03-01T17:05:00Z")
    _ = report(ann, elk, :dry, "2027-03-01")
    expect names_sent_to(ann) == ["Elk", "Oak"]
    expect times_sent_to(ann) == ["2027-03-01 10:30", "2027-03-01 10:30"]
  })
}
