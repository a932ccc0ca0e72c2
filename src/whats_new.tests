// The list of the reports that came in last.
import calls { Seen }
import server/scenarios { TestClient, anonymous }
import ../share/water { day }
import ./account { joined, signed_in }
import ./main { play }
import ./reports { report }
import ./sources { add_spring, listed, retire }
import ./trail { TrailDetails, describe_trail, ridge_trail }

with scenarios

// Describes a trail in California, and returns the ids of Elk, Oak and Fir.
fn add_three_springs() -> (Text, Text, Text) {
  admin = signed_in("admin")
  describe_trail(admin, TrailDetails { ..ridge_trail(), zone: "America/Los_Angeles" })
  (add_spring(admin, "Elk", 15.0), add_spring(admin, "Oak", 40.0), add_spring(admin, "Fir", 60.0))
}

// Each is for a day earlier than the one before, from 26 February. This returns their ids.
fn report_earlier_days(hiker: TestClient, source_id: Str, count: Int) -> List<Text> {
  var ids = List<Text>()
  for days in 0..count {
    ids.push(report(hiker, source_id, :flowing, "{day("2027-02-26").plus_days(-days) else never}"))
  }

  ids
}

fn bring_back(steward: TestClient, source_id: Str) {
  steward.send(Server.sources.set_retired(Seen.of(listed(steward, source_id)), false))
}

fn names_sent_to(reader: TestClient) -> List<Text> {
  reader.send(Server.reports.newest()).rows.map(it => copy it.source_name)
}

test "before a trail is described, nothing is new" {
  play(() => { expect names_sent_to(anonymous()) == [] })
}

test "reports are listed in the order that they came in, whatever their days and sources" {
  play(() => {
    ((elk, oak, fir), ann) = (add_three_springs(), joined("ann"))
    _ = report(ann, oak, :flowing, "2027-03-01")
    _ = report(ann, fir, :dry, "2027-02-20")
    _ = report(ann, elk, :flowing, "2027-02-27")
    _ = report(ann, oak, :dry, "1999-07-04")
    expect names_sent_to(anonymous()) == ["Oak", "Elk", "Fir", "Oak"]
  })
}

test "one source can fill the list with its newest, and gives way while it's retired" {
  play(() => {
    ((elk, oak, _), ann, admin) = (add_three_springs(), joined("ann"), signed_in("admin"))
    _ = report(ann, oak, :flowing, "2027-03-01")
    newest = report_earlier_days(ann, elk, 52)[2..].reversed()
    expect ann.send(Server.reports.newest()).rows.map(it => it.report.id else never) == newest

    retire(admin, elk)
    expect names_sent_to(ann) == ["Oak"]
    bring_back(admin, elk)
    expect names_sent_to(ann) == List.filled(50, "Elk")
  })
}
