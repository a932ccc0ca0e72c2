import tasks
import test_tabs { css }
import server/scenarios { TestClient, move_clock }
import ../share/water { seen }
import ./account { joined, signed_in }
import ./directions
import ./main { play, play_without_page }
import ./reports { report, reports_on, standing }
import ./sources { add_spring }
import ./seasons
import ./guide

pub fn ridge_trail() -> TrailDetails {
  TrailDetails { name: "Ridge Trail", length: 100.0, zone: "UTC" }
}

pub fn describe_trail(steward: TestClient, trail: TrailDetails) {
  saved = steward.send(Server.trail.details())
  _ = steward.send(Server.trail.describe(Edit.of(saved, some(trail))))
}

// Returns a steward, who has described a trail of 100 miles.
pub fn trail_steward() -> TestClient {
  steward = signed_in("admin")
  describe_trail(steward, ridge_trail())
  steward
}

test "a steward describes a new trail, and then renames it" with scenarios, test_tabs {
  play(() => {
    steward = signed_in("admin")
    tab = steward.open_tab("/steward")
    tab.type("Trail's name", "Ridge Trail")
    tab.type("Length", "84.5")
    tab.type("Unit", "kilometers")
    tab.type("Time zone", "los ang")
    tab.click(css("[role=option]", text: "America/Los_Angeles"))
    tab.click("Save the trail")
    expect steward.send(Server.trail.details()) == TrailDetails {
      name: "Ridge Trail",
      length: 84.5,
      unit: :kilometers,
      zone: "America/Los_Angeles",
    }

    tab.click("Edit the trail")
    tab.type("Trail's name", "Rim Trail")
    tab.click("Save the trail")
    expect tab.is_visible("Rim Trail · 84.5 km · America/Los_Angeles")
  })
}

test "a trail needs a real time zone, and only a steward describes it" with scenarios {
  play(() => {
    expect describe_trail(joined("ann"), ridge_trail()) fails e and e.kind is :forbidden
    for zone in [none, some("Mars/Olympus")] {
      expect describe_trail(signed_in("admin"), TrailDetails { ..ridge_trail(), zone }) fails e
        and e.message == "Choose the trail's time zone from the list."
    }
  })
}

test "every source is on the trail" with scenarios {
  play(() => {
    expect add_spring(signed_in("admin"), "Oak", 1.0) fails e
      and e.message == "Describe the trail first."
    steward = trail_steward()
    expect add_spring(steward, "Oak", 100.1) fails e and e.message == "The trail ends at 100.0."
    _ = add_spring(steward, "Oak", 100.0)
    expect describe_trail(steward, TrailDetails { ..ridge_trail(), length: 99.9 }) fails e
      and e.message == "The trail has to reach Oak, at 100.0."
  })
}

// A scene starts on Monday in UTC, when it's still Sunday, February 28, in Hawaii.
fn move_to_hawaii(steward: TestClient) {
  describe_trail(steward, TrailDetails { ..ridge_trail(), zone: "Pacific/Honolulu" })
}

test "every screen goes by the date on the trail" with scenarios, test_tabs {
  play(() => {
    (steward, ann, bo) = (trail_steward(), joined("ann"), joined("bo"))
    move_to_hawaii(steward)
    oak = add_spring(steward, "Oak", 10.0)
    _ = report(ann, oak, :flowing, "2027-02-21")
    expect reports_on(bo, oak)[0].byline.name is none
    expect "{ann.send(Server.reports.mine()).today}" == "2027-02-28"
    expect "{bo.send(Server.seasons.chart(none)).mondays[51]}" == "2027-02-22"

    tab = bo.open_tab(each("/", "/sources/{oak}"))
    expect tab.texts(css(".latest"))[0] == "Flowing 7 days ago · Feb 21"
    tab.click(if tab.address() == "/" { "Report on Oak" } else { "Add a report" })
    expect tab.value("Day you were there") == "2027-02-28"
  })
}

// An earlier release could leave one, and so can a correction to the server's clock.
test "a report that's already a day ahead counts, and doesn't stop the trail from being renamed"
    with scenarios {
  play(() => {
    (steward, bo) = (trail_steward(), joined("bo"))
    oak = add_spring(steward, "Oak", 10.0)
    _ = report(joined("ann"), oak, :dry, "2027-03-01")
    move_clock(-24h)
    describe_trail(steward, TrailDetails { ..ridge_trail(), name: "Rim Trail" })
    page = bo.send(Server.guide.source(oak))
    expect page.stop.status(page.today) is :dry and reports_on(bo, oak)[0].byline.name is none
  })
}

// It's then 20:00 on March 1 in UTC, and March 2 on the trail. This returns Oak's id.
fn evening_in_kiritimati(steward: TestClient) -> Text {
  describe_trail(steward, TrailDetails { ..ridge_trail(), zone: "Pacific/Kiritimati" })
  move_clock(11h)
  add_spring(steward, "Oak", 60.0)
}

const too_soon =
  "A report or directions are dated 2 March 2027. That day has to come in Pacific/Honolulu first."

test "the zone can't move west of a report until its day has come there" with scenarios, test_tabs {
  play(() => {
    steward = signed_in("admin")
    _ = report(joined("ann"), evening_in_kiritimati(steward), :flowing, "2027-03-02")
    tab = steward.open_tab("/steward")
    tab.click("Edit the trail")
    tab.type("Trail's name", "Rim Trail")
    tab.type("Time zone", "honolulu")
    tab.click(css("[role=option]", text: "Pacific/Honolulu"))
    for delay in [0s, 13h + 59m] {
      move_clock(delay)
      tab.click("Save the trail")
      expect steward.send(Server.trail.details())
        == TrailDetails { ..ridge_trail(), zone: "Pacific/Kiritimati" }
      expect tab.has_text(css("dialog"), too_soon)
    }

    move_clock(1m)
    tab.click("Save the trail")
    expect tab.is_visible("Rim Trail · 100.0 mi · Pacific/Honolulu")
  })
}

test "directions, or a report that's set aside, hold the zone back too" with scenarios {
  play(() => {
    (steward, ann) = (signed_in("admin"), joined("ann"))
    oak = evening_in_kiritimati(steward)
    if each(true, false) {
      _ = ann.send(Server.directions.add(oak, "North."))
    } else {
      id = report(ann, oak, :flowing, "2027-03-02")
      steward.send(Server.reports.set_aside(id, standing(seen(:flowing, "2027-03-02")), "No."))
    }

    _ = report(ann, oak, :dry, "2027-02-01")
    expect move_to_hawaii(steward) fails e and e.message == too_soon
  })
}

test "the zone moves west at once if nothing is dated after its today" with scenarios {
  play(() => {
    steward = signed_in("admin")
    _ = report(joined("ann"), evening_in_kiritimati(steward), :flowing, "2027-03-01")
    move_to_hawaii(steward)
    expect "{steward.send(Server.trail.today())}" == "2027-03-01"
  })
}

test "of a report and a change of zone that would leave it ahead, just one is saved"
    with scenarios {
  play_without_page(() => {
    (steward, ann) = (signed_in("admin"), joined("ann"))
    oak = evening_in_kiritimati(steward)
    hawaiian = TrailDetails { ..ridge_trail(), zone: "Pacific/Honolulu" }
    moving = Server.trail.describe(Edit.of(steward.send(Server.trail.details()), some(hawaiian)))
    adding = Server.reports.add(oak, seen(:flowing, "2027-03-02"))
    simulate(only: [], () => {
      _ = tasks.all(() => ann.post_call(adding), () => steward.post_call(moving))
      expect reports_on(ann, oak).is_empty() == (ann.send(Server.trail.details()) == hawaiian)
    })
  })
}
