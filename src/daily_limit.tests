// How many reports one hiker may add in a day.
import calls { Edit, Seen }
import tasks
import test_tabs { css }
import server/scenarios { TestClient, anonymous, kill, move_clock, start }
import ../share/water { Sighting, day, seen }
import ./account { joined, signed_in }
import ./main { play, play_without_page }
import ./people { invited }
import ./reports { report, reports_on }
import ./sources { add_spring }
import ./trail { TrailDetails, describe_trail, ridge_trail, trail_steward }

with scenarios

const limit_reached =
  "You've added 300 reports today, which is the most for one day. Try again tomorrow."

// Each number gives a different day before 2027.
fn past(number: Int) -> Sighting {
  seen(:dry, "{day("2026-12-31").plus_days(-number) else never}")
}

fn add_past(hiker: TestClient, source_id: Text, from: Int, count: Int) {
  for number in from..from + count { _ = hiker.send(Server.reports.add(source_id, past(number))) }
}

fn is_refused(hiker: TestClient, source_id: Text) -> Bool {
  hiker.post_call(Server.reports.add(source_id, past(9_000))).contains(limit_reached)
}

fn total_on(source_id: Text) -> Int { anonymous().send(Server.reports.on_source(source_id)).total }

test "a hiker's 301st report of the day is refused, and can be sent the next day" with test_tabs {
  play(() => {
    (steward, bo) = (trail_steward(), joined("bo"))
    (oak, elk) = (add_spring(steward, "Oak", 60.0), add_spring(steward, "Elk", 30.0))
    add_past(bo, oak, 0, 150)
    add_past(bo, elk, 0, 150)

    tab = bo.open_tab("/")
    tab.click("Report on Oak")
    tab.click(css("[value=flowing]"))
    tab.type("Note (optional)", "Cold and clear.")
    tab.click("Send report")
    expect total_on(oak) == 150 and tab.has_text(css("dialog"), limit_reached)
    expect tab.value("Note (optional)") == "Cold and clear."

    move_clock(15h)
    tab.click("Send report")
    expect reports_on(bo, oak)[0].sighting == seen(:flowing, "2027-03-01", note: "Cold and clear.")
  })
}

test "the limit outlasts a deletion and a restart, and stops neither edits nor other hikers" {
  play(() => {
    (oak, bo) = (add_spring(trail_steward(), "Oak", 60.0), joined("bo"))
    (first, second) = (report(bo, oak, :dry, "2027-02-01"), report(bo, oak, :dry, "2027-02-02"))

    // None of these three counts.
    expect report(bo, oak, :dry, "2027-02-01") fails _
    expect report(bo, oak, :dry, "2027-03-02") fails _
    (made, moved) = (seen(:dry, "2027-02-01"), seen(:dry, "2027-02-03"))
    _ = bo.send(Server.reports.update(first, Edit.of(made, moved)))

    add_past(bo, oak, 0, 298)
    bo.send(Server.reports.delete(second, Seen.of(seen(:dry, "2027-02-02"))))
    expect is_refused(bo, oak)
    kill()
    start([])
    expect is_refused(bo, oak)

    _ = bo.send(Server.reports.update(first, Edit.of(moved, made)))
    _ = report(joined("ann"), oak, :dry, "2027-03-01")
    expect total_on(oak) == 300
  })
}

test "stewards and admins have no limit" {
  play_without_page(() => {
    (oak, _) = (add_spring(trail_steward(), "Oak", 60.0), invited("sam", :steward))
    add_past(signed_in(each("sam", "admin")), oak, 0, 301)
    expect total_on(oak) == 301
  })
}

test "the limit goes by the day on the trail, even one that a change of zone brings back" {
  play_without_page(() => {
    (steward, bo) = (trail_steward(), joined("bo"))
    oak = add_spring(steward, "Oak", 60.0)
    add_past(bo, oak, 0, 300)

    // It's 11:00 on March 1 in UTC, and already March 2 in Kiritimati.
    move_clock(2h)
    describe_trail(steward, TrailDetails { ..ridge_trail(), zone: "Pacific/Kiritimati" })
    add_past(bo, oak, 300, 1)
    describe_trail(steward, ridge_trail())
    expect is_refused(bo, oak)
  })
}

test "of four reports that are sent at once with room for two, two are saved" {
  set_time_limit(120s)
  play_without_page(() => {
    (oak, bo) = (add_spring(trail_steward(), "Oak", 60.0), joined("bo"))
    add_past(bo, oak, 0, 298)
    replies = simulate(only: [], () => {
      tasks.map_index(4, i => bo.post_call(Server.reports.add(oak, past(298 + i))))
    })

    expect replies.count(reply => reply.contains(limit_reached)) == 2 and total_on(oak) == 300
  })
}
