// The list of the reports that came in last.
import calls { Edit, Seen }
import test_tabs { BrowserTab, css, open_tab }
import time
import server/scenarios { TestClient, anonymous, kill, move_clock, start, wait }
import ../share/water { day, seen }
import ./account { joined, signed_in }
import ./helpers { add_two_flowing_springs, menu }
import ./main { play }
import ./people { invited }
import ./reports { report, standing }
import ./sources { add_spring, listed, retire, spring }
import ./trail { TrailDetails, describe_trail, ridge_trail, trail_steward }
import ./directions

with scenarios, test_tabs

// Describes a trail in California, and returns the ids of Elk, Oak and Fir.
fn add_unreported_springs() -> (Text, Text, Text) {
  admin = signed_in("admin")
  describe_trail(admin, TrailDetails { ..ridge_trail(), zone: "America/Los_Angeles" })
  (add_spring(admin, "Elk", 15.0), add_spring(admin, "Oak", 40.0), add_spring(admin, "Fir", 60.0))
}

// Each is for a day earlier than the one before, from 26 February. This returns their ids.
fn report_earlier_days(hiker: TestClient, source_id: Str, count: Int) -> List<Text> {
  var ids = List<Text>()
  for days in 0..count {
    ids.push(report(hiker, source_id, :flowing, "{day("2027-02-26").plus_days(-days) else never}"))
  }

  ids
}

fn bring_back(steward: TestClient, source_id: Str) {
  steward.send(Server.sources.set_retired(Seen.of(listed(steward, source_id)), false))
}

fn names_sent_to(reader: TestClient) -> List<Text> {
  reader.send(Server.reports.newest()).rows.map(it => copy it.source_name)
}

fn ids_sent_to(reader: TestClient) -> List<Text> {
  reader.send(Server.reports.newest()).rows.map(it => it.report.id else never)
}

test "before a trail is described, nothing is new" {
  play(() => { expect names_sent_to(anonymous()) == [] })
}

test "a steward gets reports in the order that they came in, whatever their days and sources" {
  play(() => {
    ((elk, oak, fir), ann) = (add_unreported_springs(), joined("ann"))
    _ = report(ann, oak, :flowing, "2027-03-01")
    _ = report(ann, fir, :dry, "2027-02-20")
    _ = report(ann, elk, :flowing, "2027-02-27")
    _ = report(ann, oak, :dry, "1999-07-04")
    expect names_sent_to(signed_in("admin")) == ["Oak", "Elk", "Fir", "Oak"]
    expect names_sent_to(anonymous()) == ["Elk", "Oak", "Oak", "Fir"]
  })
}

test "one source can fill the list with its newest, and gives way while it's retired" {
  play(() => {
    ((elk, oak, _), ann, admin) = (add_unreported_springs(), joined("ann"), signed_in("admin"))
    _ = report(ann, oak, :flowing, "2027-03-01")
    newest = report_earlier_days(ann, elk, 52)[2..].reversed()
    expect ids_sent_to(admin) == newest and ids_sent_to(ann) == newest.reversed()

    retire(admin, elk)
    expect names_sent_to(ann) == ["Oak"]
    bring_back(admin, elk)
    expect names_sent_to(ann) == List.filled(50, "Elk")
  })
}

fn set_clock(to: Str) { move_clock((time.parse(to) else never) - Clock.now()) }

// When each row came in, as far as the reader is told.
fn times_sent_to(reader: TestClient) -> List<Text> {
  reader.send(Server.reports.newest()).rows.map(row => {
    at = row.came_in_at else return "{row.came_in_on}"
    "{row.came_in_on} {at.hour}:{at.minute.zero_pad(2)}"
  })
}

test "only its author and the stewards are sent the time that a report came in" {
  play(() => {
    ((elk, oak, _), ann, bob) = (add_unreported_springs(), joined("ann"), joined("bob"))
    set_clock("2027-03-01T17:05:00Z")
    _ = report(ann, oak, :flowing, "2027-03-01")
    set_clock("2027-03-02T01:10:00Z")
    _ = report(bob, elk, :flowing, "2027-02-27")
    expect times_sent_to(signed_in("admin")) == ["2027-03-01 17:10", "2027-03-01 9:05"]
    expect times_sent_to(ann) == ["2027-03-01", "2027-03-01 9:05"]
    expect times_sent_to(bob) == ["2027-03-01 17:10", "2027-03-01"]
    expect times_sent_to(anonymous()) == ["2027-03-01", "2027-03-01"]
  })
}

test "a report's time is the trail's, across midnight, summer time, a restart and a new zone" {
  play(() => {
    ((elk, oak, fir), ann) = (add_unreported_springs(), joined("ann"))
    set_clock("2027-03-14T07:59:58Z")
    _ = report(ann, elk, :dry, "2027-03-01")
    set_clock("2027-03-14T08:00:00Z")
    _ = report(ann, oak, :dry, "2027-03-01")
    set_clock("2027-03-14T10:00:00Z")
    _ = report(ann, fir, :dry, "2027-03-01")
    kill()
    start([])
    admin = signed_in("admin")
    expect times_sent_to(admin) == ["2027-03-14 3:00", "2027-03-14 0:00", "2027-03-13 23:59"]

    describe_trail(admin, TrailDetails { ..ridge_trail(), zone: "Asia/Kathmandu" })
    expect times_sent_to(admin) == ["2027-03-14 15:45", "2027-03-14 13:45", "2027-03-14 13:44"]
  })
}

test "a report that comes in after the server's clock is set back is still first" {
  play(() => {
    ((elk, oak, _), ann) = (add_unreported_springs(), joined("ann"))
    set_clock("2027-03-01T18:30:00Z")
    _ = report(ann, oak, :dry, "2027-03-01")
    set_clock("2027-03-01T17:05:00Z")
    _ = report(ann, elk, :dry, "2027-03-01")
    expect names_sent_to(signed_in("admin")) == ["Elk", "Oak"]
    expect times_sent_to(ann) == ["2027-03-01 10:30", "2027-03-01 10:30"]
  })
}

// ## The order of a day's rows

// Each row's source and the day that it was seen.
fn order_sent_to(reader: TestClient) -> Text {
  rows = reader.send(Server.reports.newest()).rows
  rows
    .map(it => "{it.source_name} {it.report.sighting.day.month}/{it.report.sighting.day.day}")
    .join(", ")
}

test "only a steward's list has a day's reports in the order that they came in" {
  play(() => {
    (admin, sam) = (trail_steward(), invited("sam", :steward).0)
    (ann, bob, cy) = (joined("ann"), joined("bob"), joined("cy"))
    (elk, oak) = (add_spring(admin, "Elk", 30.0), add_spring(admin, "Oak", 60.0))
    fir = add_spring(admin, "Fir", 80.0)
    _ = report(cy, elk, :flowing, "2027-03-01")
    _ = report(cy, oak, :flowing, "2027-03-01")
    set_clock("2027-03-02T10:00:00Z")
    _ = report(bob, elk, :dry, "2027-02-01")
    set_clock("2027-03-02T10:02:00Z")
    _ = report(ann, fir, :flowing, "2027-02-26")
    _ = report(ann, oak, :flowing, "2027-02-27")
    _ = report(ann, elk, :flowing, "2027-02-28")
    set_clock("2027-03-02T10:04:00Z")
    _ = report(bob, fir, :dry, "2027-02-02")

    for reader in [bob, ann, anonymous()] {
      expect order_sent_to(reader)
        == "Elk 2/28, Elk 2/1, Oak 2/27, Fir 2/26, Fir 2/2, Elk 3/1, Oak 3/1"
    }

    expect times_sent_to(bob)[..5]
      == ["2027-03-02", "2027-03-02 10:00", "2027-03-02", "2027-03-02", "2027-03-02 10:04"]
    for reader in [sam, admin] {
      expect order_sent_to(reader)
        == "Fir 2/2, Elk 2/28, Oak 2/27, Fir 2/26, Elk 2/1, Oak 3/1, Elk 3/1"
    }
  })
}

test "two reports on one source for one day are listed alike, whoever wrote which and when" {
  play(() => {
    (_, oak, _) = add_unreported_springs()
    (authors, notes) =
      (each(["ann", "bob"], ["bob", "ann"]), each(["Strong", "Weak"], ["Weak", "Strong"]))
    for i in 0..2 {
      _ = report(joined(authors[i]), oak, :flowing, "2027-03-01", note: notes[i])
    }

    rows = anonymous().send(Server.reports.newest()).rows
    expect rows.map(it => Text(it.report.sighting.note)) == ["Strong", "Weak"]
  })
}

test "rows that tie go by the guide's order of sources and by what they say, and an edit moves one" {
  play(() => {
    (admin, ann, bob) = (trail_steward(), joined("ann"), joined("bob"))
    (yew, ash) = (add_spring(admin, "Yew", 30.0), add_spring(admin, "Ash", 30.0))
    (first, second) = each((ann, bob), (bob, ann))
    _ = report(first, ash, :flowing, "2027-03-01")
    _ = report(second, ash, :flowing, "2027-03-01")
    id = report(ann, yew, :flowing, "2027-02-20")
    _ = report(bob, yew, :dry, "2027-02-21")
    expect order_sent_to(ann) == "Yew 2/21, Yew 2/20, Ash 3/1, Ash 3/1"
    expect ann.send(Server.reports.newest()).rows.map(it => it.report.byline.is_mine)
      == [false, true, true, false]

    change = Edit.of(seen(:flowing, "2027-02-20"), seen(:flowing, "2027-02-22"))
    _ = ann.send(Server.reports.update(id, change))
    expect order_sent_to(ann) == "Yew 2/22, Yew 2/21, Ash 3/1, Ash 3/1"
  })
}

// ## The screen

// The lines of a row, which counts from 1.
fn row(tab: BrowserTab, number: Int) -> List<Text> {
  tab.texts(css(".newest li:nth-child({number}) .entry > *"))
}

fn names(tab: BrowserTab) -> List<Text> { tab.texts(css(".newest h2 a")) }

// Gives an open page time to hear of a change.
fn let_pages_follow() { wait(5s) }

test "a visitor follows the link from the guide, and is told that there are no reports yet" {
  play(() => {
    _ = add_unreported_springs()
    tab = open_tab("/")
    tab.click("What's new")
    expect tab.texts(css("h1")) == ["What's new"] and names(tab) == []
    expect tab.is_visible("There are no reports yet.")
  })
}

test "a hiker sees her report, which leads to its source, and nobody sees her directions there" {
  play(() => {
    ((_, oak, _), ann) = (add_unreported_springs(), joined("Ann"))
    set_clock("2027-03-01T17:05:50Z")
    _ = report(ann, oak, :flowing, "2027-03-01", note: "A liter a minute")
    _ = ann.send(Server.directions.add(oak, "North."))
    tab = ann.open_tab("/whats-new")
    expect names(tab) == ["Oak"] and not tab.is_visible("There are no reports yet.")
    expect row(tab, 1) == [
      "Oak Mile 40.0",
      "Flowing Seen on Mar 1, 2027",
      "A liter a minute",
      "Came in from you on Mar 1, 2027 at 9:05 AM",
    ]

    tab.click("Oak")
    expect tab.address() == "/sources/{oak}"
  })
}

test "a visitor or another hiker is shown neither who sent a report nor at what time" {
  play(() => {
    (_, oak, _) = add_unreported_springs()
    set_clock("2027-03-02T01:10:00Z")
    _ = report(joined("Ann"), oak, :dry, "2027-02-27")
    tab = if each(true, false) {
      joined("Bob").open_tab("/whats-new")
    } else {
      open_tab("/whats-new")
    }

    expect row(tab, 1)
      == ["Oak Mile 40.0", "Dry Seen on Feb 27, 2027", "Came in from a hiker on Mar 1, 2027"]
  })
}

test "a steward's open list follows reports that are added, edited, set aside and deleted" {
  set_time_limit(120s)
  play(() => {
    (elk, oak, fir) = add_unreported_springs()
    (ann, bob, sam) = (joined("Ann"), joined("Bob"), invited("sam", :steward).0)
    set_clock("2027-03-01T17:05:00Z")
    on_oak = report(ann, oak, :flowing, "2027-03-01", note: "A liter a minute")
    tab = sam.open_tab("/whats-new")
    set_clock("2027-03-01T18:30:00Z")
    on_fir = report(bob, fir, :dry, "2027-02-20")
    set_clock("2027-03-02T01:10:00Z")
    _ = report(bob, elk, :flowing, "2027-02-27")
    let_pages_follow()
    expect names(tab) == ["Elk", "Fir", "Oak"]
    expect row(tab, 1) == [
      "Elk Mile 15.0",
      "Flowing Seen on Feb 27, 2027",
      "Came in from Bob on Mar 1, 2027 at 5:10 PM",
    ]

    as_sent = seen(:flowing, "2027-03-01", note: "A liter a minute")
    _ = ann.send(Server.reports.update(on_oak, Edit.of(as_sent, seen(:dry, "2027-03-01"))))
    sam.send(Server.reports.set_aside(on_fir, standing(seen(:dry, "2027-02-20")), "Wrong spring"))
    let_pages_follow()
    expect row(tab, 3)
      == ["Oak Mile 40.0", "Dry Seen on Mar 1, 2027", "Came in from Ann on Mar 1, 2027 at 9:05 AM"]
    expect row(tab, 2) == [
      "Fir Mile 60.0",
      "Dry Seen on Feb 20, 2027",
      "Set aside by a steward: Wrong spring",
      "Came in from Bob on Mar 1, 2027 at 10:30 AM",
    ]
    expect tab.texts(css(".set-aside h2 a")) == ["Fir"]

    more = report_earlier_days(bob, elk, 49)
    let_pages_follow()
    expect names(tab) == List.filled(50, "Elk")
      and row(tab, 50)[1] == "Flowing Seen on Feb 27, 2027"

    bob.send(Server.reports.delete(more[0], Seen.of(seen(:flowing, "2027-02-26"))))
    let_pages_follow()
    refilled = List<Text>.filled(49, "Elk") + ["Fir"]
    expect names(tab) == refilled and tab.texts(css(".set-aside h2 a")) == ["Fir"]

    retire(sam, elk)
    let_pages_follow()
    expect names(tab) == ["Fir", "Oak"]
    bring_back(sam, elk)
    let_pages_follow()
    expect names(tab) == refilled
  })
}

test "a visitor's open list marks the right row as set aside, as rows move and it's counted again" {
  play(() => {
    ((elk, oak, _), admin) = (add_unreported_springs(), signed_in("admin"))
    (id, sighting) = (report(admin, oak, :flowing, "2027-02-20"), seen(:flowing, "2027-02-20"))
    admin.send(Server.reports.set_aside(id, standing(sighting), "Wrong spring"))
    tab = open_tab("/whats-new")
    _ = report(admin, elk, :flowing, "2027-02-21")
    let_pages_follow()
    expect names(tab) == ["Elk", "Oak"] and tab.texts(css(".set-aside h2 a")) == ["Oak"]

    admin.send(Server.reports.count_again(id, standing(sighting, set_aside: "Wrong spring")))
    let_pages_follow()
    expect names(tab) == ["Elk", "Oak"] and tab.count(css(".set-aside, .newest .warning")) == 0
  })
}

test "a day's reports go by what they say here, and by their arrival on their source's page" {
  play(() => {
    ((_, oak), sam) = (add_two_flowing_springs(), invited("sam", :steward).0)
    _ = report(joined("Ann"), oak, :dry, "2027-02-20", note: "Mud")
    bobs = report(joined("Bob"), oak, :flowing, "2027-02-20", note: "Good")
    _ = report(signed_in("Cy"), oak, :flowing, "2027-02-20", note: "Good")
    _ = report(sam, oak, :flowing, "2027-02-20", note: "Slow")
    as_shown = standing(seen(:flowing, "2027-02-20", note: "Good"))
    sam.send(Server.reports.set_aside(bobs, as_shown, "Wrong spring"))

    // A reason follows the note of its own report.
    reason: Text = "Set aside by a steward: Wrong spring"
    tab = open_tab("/whats-new")
    expect names(tab) == ["Elk", "Oak", "Oak", "Oak", "Oak", "Oak"]
    expect tab.texts(css(".newest li:nth-child(n + 3) .note"))
      == ["Mud", "Good", "Good", reason, "Slow"]

    tab.visit("/sources/{oak}")
    expect tab.texts(css(".reports li:nth-child(n + 2) .note"))
      == ["Mud", "Slow", "Good", "Good", reason]
  })
}

test "a steward who is made a hiker has their open list and menu changed, and stays signed in" {
  play(() => {
    (_, (sam, sams_id)) = (add_two_flowing_springs(), invited("sam", :steward))
    tab = sam.open_tab("/whats-new")
    expect names(tab) == ["Oak", "Elk"]
    expect tab.texts(css(".came-in")) == List.filled(2, "Came in from Cy on Mar 1, 2027 at 9:00 AM")
    expect menu(tab) == ["Guide", "Seasons", "My reports", "Sources", "People"]

    signed_in("admin").send(Server.people.set_role(sams_id, :hiker))
    let_pages_follow()
    expect names(tab) == ["Elk", "Oak"]
    expect tab.texts(css(".came-in")) == List.filled(2, "Came in from a hiker on Mar 1, 2027")
    expect menu(tab) == ["Guide", "Seasons", "My reports"]
    expect not tab.screen().contains("Your session has ended")
  })
}

test "a row has its source's present name and marker, in the trail's unit" {
  play(() => {
    ((_, oak, _), admin) = (add_unreported_springs(), signed_in("admin"))
    _ = report(admin, oak, :dry, "2027-02-20")
    _ = admin.send(Server.sources.update(oak, Edit.of(spring("Oak", 40.0), spring("Ash", 64.4))))
    describe_trail(admin, TrailDetails { ..ridge_trail(), unit: :kilometers })
    expect row(open_tab("/whats-new"), 1)[0] == "Ash Km 64.4"
  })
}
