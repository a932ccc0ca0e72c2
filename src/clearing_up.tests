// How a steward finds the account behind something false, and clears up after it.
import calls { ExportCall, Seen }
import tasks
import test_tabs { css, open_tab }
import server/scenarios { TestClient, anonymous, wait }
import ../share/water { seen }
import ./account { signed_in }
import ./directions
import ./helpers { dry_distance }
import ./main { play, play_without_page }
import ./people { invited }
import ./reports { report, reports_on, standing }
import ./sources { add_spring }
import ./state { Leftovers }
import ./trail { trail_steward }

with scenarios

// Two accounts are called "ann". The first reported on Elk, and the vandal on Oak.
data TwoAnns { steward: TestClient, elk: Text, oak: Text, vandal_id: Text }

fn two_anns() -> TwoAnns {
  admin = trail_steward()
  (elk, oak) = (add_spring(admin, "Elk", 30.0), add_spring(admin, "Oak", 60.0))
  ((ann, _), (vandal, vandal_id)) = (invited("ann"), invited("vandal", known_as: "ann"))
  _ = report(ann, elk, :flowing, "2027-03-01")
  _ = ann.send(Server.directions.add(elk, "By the cairn."))
  for day in ["2027-03-01", "2027-02-28"] { _ = report(vandal, oak, :flowing, day) }
  _ = vandal.send(Server.directions.add(oak, "Over the cliff."))
  third = report(vandal, oak, :flowing, "2027-02-27")
  admin.send(
    Server.reports.set_aside(third, standing(seen(:flowing, "2027-02-27")), "Wrong spring")
  )
  TwoAnns { steward: invited("sam", :steward).0, elk, oak, vandal_id }
}

test "a report or directions lead a steward to the one account that wrote them" with test_tabs {
  play(() => {
    TwoAnns { steward, elk, oak, .. } = two_anns()
    (source_id, email) = each((elk, "ann@example.com"), (oak, "vandal@example.com"))
    tab = steward.open_tab("/sources/{source_id}")
    tab.click(css(each(".reports li:last-child a", ".directions a")))
    expect tab.texts(css(".list li > div")) == ["ann ({email}) hiker"]
    tab.click("Show everyone")
    expect tab.count(css(".list li")) == 4
  })
}

test "nobody but a steward is told the account behind a report, even their own" {
  play(() => {
    TwoAnns { oak, .. } = two_anns()
    for reader in [signed_in("vandal"), signed_in("ann"), anonymous()] {
      expect reports_on(reader, oak).all(it => it.byline.account_id is none)
      expect reader.send(Server.directions.to_source(oak))[0].byline.account_id is none
    }
  })
}

fn clearing_up(id: Text, reports: Int, directions: Int) -> ExportCall<()> {
  Server.people.clear_up(id, Seen.of(Leftovers { reports, directions }), "Made up")
}

// The reason that each of a source's reports is set aside, from the latest.
fn reasons_on(source_id: Str) -> List<Text> {
  reports_on(anonymous(), source_id).map(it => it.set_aside else "counts")
}

fn directions_to(source_id: Text) -> List<Text> {
  anonymous().send(Server.directions.to_source(source_id)).map(it => Text(it.text))
}

test "a steward disables a vandal, and clears up after them in one step" with test_tabs {
  play(() => {
    TwoAnns { steward, elk, oak, .. } = two_anns()
    (tab, guide) = (steward.open_tab("/sources/{oak}"), open_tab("/"))
    tab.click(css(".reports li:first-child a"))
    expect not tab.is_visible("Clear up after vandal@example.com")
    tab.click("Disable vandal@example.com")
    wait(5s)
    expect dry_distance(guide) == "40.0 mi" and directions_to(oak).size == 1

    tab.click("Clear up after vandal@example.com")
    expect tab.is_visible("This sets aside 2 reports, and deletes 1 set of directions.")
    tab.type("Reason", "Made up")
    tab.click(css("dialog .primary"))
    wait(5s)
    expect dry_distance(guide) == "70.0 mi" and tab.count(css("dialog")) == 0
    expect reasons_on(oak) == ["Made up", "Made up", "Wrong spring"] and directions_to(oak) == []
    expect reasons_on(elk) == ["counts"] and directions_to(elk) == ["By the cairn."]

    // Enabling the account brings nothing back, but each report can be counted again.
    tab.click("Enable vandal@example.com")
    tab.visit("/sources/{oak}")
    tab.click("Count the report of Feb 28, 2027 from ann again")
    expect reasons_on(oak) == ["Made up", "counts", "Wrong spring"] and directions_to(oak) == []
  })
}

test "clearing up is refused to a hiker, until the account is disabled, and if a number is wrong" {
  play(() => {
    TwoAnns { steward, oak, vandal_id, .. } = two_anns()
    (hiker, clearing) = (signed_in("ann"), clearing_up(vandal_id, 2, 1))
    expect steward.send(clearing) fails e
      and e.message == "Disable this account before you clear up after it."
    expect hiker.send(clearing) fails e and e.kind is :forbidden
    expect steward.send(clearing_up("nobody", 0, 0)) fails e and e.kind is :not_found

    steward.send(Server.people.set_disabled(vandal_id, true))
    expect hiker.send(clearing) fails e and e.kind is :forbidden
    expect hiker.send(Server.people.left_by(vandal_id)) fails e and e.kind is :forbidden
    for (reports, directions) in [(3, 1), (2, 0)] {
      expect steward.send(clearing_up(vandal_id, reports, directions)) fails e
        and e.code == "changed_elsewhere"
    }

    expect reasons_on(oak) == ["counts", "counts", "Wrong spring"] and directions_to(oak).size == 1
  })
}

test "clearing up that races another steward is done whole or not at all" {
  set_time_limit(120s)
  play_without_page(() => {
    TwoAnns { steward, oak, vandal_id, .. } = two_anns()
    steward.send(Server.people.set_disabled(vandal_id, true))
    (admin, latest) = (signed_in("admin"), copy reports_on(steward, oak)[0])
    is_enabling = each(true, false)
    rival = if is_enabling {
      Server.people.set_disabled(vandal_id, false)
    } else {
      Server.reports.set_aside(latest.id else never, standing(latest.sighting), "Too dry")
    }

    clearing = clearing_up(vandal_id, 2, 1)
    simulate(only: [], () => {
      (cleared, _) = tasks.all(() => steward.post_call(clearing), () => admin.post_call(rival))
      if cleared.status() < 300 {
        expect reasons_on(oak) == ["Made up", "Made up", "Wrong spring"]
        expect directions_to(oak) == []
      } else {
        expect reasons_on(oak)
          == [if is_enabling { "counts" } else { "Too dry" }, "counts", "Wrong spring"]
        expect directions_to(oak) == ["Over the cliff."]
      }
    })
  })
}
