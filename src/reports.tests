import tasks
import test_tabs { css, open_tab }
import server/scenarios { TestClient, anonymous, kill, move_clock, start, wait }
import ../share/evidence { history }
import ../share/water { Flow, seen }
import ./account { join_by_form, joined, signed_in }
import ./directions
import ./helpers { dry_distance }
import ./main { play, play_without_page }
import ./people { invited }
import ./sources { add_spring, cells, listed, retire }
import ./trail { describe_trail, ridge_trail, trail_steward }

with scenarios

// A scene starts on Monday 2027-03-01, just after 09:00 UTC. This returns the new report's id.
pub fn report(hiker: TestClient, source_id: Str, flow: Flow, day: Str, note: Str = "") -> Text {
  hiker.send(Server.reports.add(source_id, seen(flow, day, note: note)))
}

// Sends a source's reports, with a letter for each week as in `history`.
pub fn report_weeks(
  hiker: TestClient,
  source_id: Str,
  letters: Str,
  last_monday: Str = "2027-02-22",
) {
  for sighting in history(letters, last_monday: last_monday) {
    _ = hiker.send(Server.reports.add(source_id, sighting))
  }
}

pub fn reports_on(reader: TestClient, source_id: Str) -> List<ShownReport> {
  reader.send(Server.reports.on_source(source_id)).reports
}

// What a steward's screen showed of a report.
pub fn standing(sighting: Sighting, set_aside: Text? = none) -> Seen<Standing> {
  Seen.of(Standing { sighting, set_aside })
}

fn add_lone_oak() -> Text { add_spring(trail_steward(), "Oak", 10.0) }

test "only its author can change or delete a report, and not even an admin" {
  play(() => {
    (oak, ann) = (add_lone_oak(), joined("ann"))
    (id, as_made) = (report(ann, oak, :dry, "2027-02-27"), seen(:dry, "2027-02-27"))
    corrected = seen(:flowing, "2027-02-26", note: "I had the wrong spring.")
    for other in [joined("bo"), signed_in("admin")] {
      expect other.send(Server.reports.update(id, Edit.of(as_made, corrected))) fails e
        and e.message == "You can only change your own reports."
      expect other.send(Server.reports.delete(id, Seen.of(as_made))) fails e
        and e.kind is :forbidden
    }

    expect report(anonymous(), oak, :dry, "2027-02-27") fails e and e.kind is :signed_out
    _ = ann.send(Server.reports.update(id, Edit.of(as_made, corrected)))
    expect reports_on(ann, oak).map(it => it.sighting) == [corrected]

    // Her other device still shows the report as she first made it.
    expect ann.send(Server.reports.delete(id, Seen.of(as_made))) fails e
      and e.code == "changed_elsewhere"
    ann.send(Server.reports.delete(id, Seen.of(corrected)))
    expect reports_on(ann, oak).is_empty()
  })
}

test "a report can't be dated after today, by the trail's own calendar" {
  play(() => {
    (oak, ann) = (add_lone_oak(), joined("ann"))
    expect report(ann, oak, :dry, each("2027-03-02", "9999-12-31")) fails e
      and e.message == "That day hasn't come yet on the trail."
    id = report(ann, oak, :dry, "2027-03-01")
    postdating = Edit.of(seen(:dry, "2027-03-01"), seen(:dry, "2027-03-02"))
    expect ann.send(Server.reports.update(id, postdating)) fails e and e.kind is :invalid

    // It's still Sunday night in Hawaii.
    ann.send(Server.reports.delete(id, Seen.of(seen(:dry, "2027-03-01"))))
    var hawaiian = ridge_trail()
    hawaiian.zone = "Pacific/Honolulu"
    describe_trail(signed_in("admin"), hawaiian)
    expect report(joined("bo"), oak, :dry, "2027-03-01") fails e and e.kind is :invalid
  })
}

test "a source's reports begin with the latest, which is the dry one if a day has both" {
  play(() => {
    (oak, ann) = (add_lone_oak(), joined("ann"))
    _ = report(ann, oak, :dry, "2027-02-27")
    _ = report(joined("bo"), oak, :flowing, "2027-02-27")
    _ = report(ann, oak, :dry, "2027-02-26")
    expect reports_on(ann, oak).map(it => it.sighting)
      == [seen(:dry, "2027-02-27"), seen(:flowing, "2027-02-27"), seen(:dry, "2027-02-26")]
  })
}

test "a retired source, or one that never existed, takes no reports" {
  play(() => {
    (oak, ann) = (add_lone_oak(), joined("ann"))
    retire(signed_in("admin"), oak)
    expect report(ann, oak, :dry, "2027-03-01") fails e
      and e.message == "A steward has retired Oak from the guide."
    expect report(ann, "elm", :dry, "2027-03-01") fails e and e.kind is :not_found
  })
}

test "when three hikers each send two reports at once, one of each is saved" {
  play_without_page(() => {
    // The steward is one of the three, since joining is slow and would leave time for fewer orders.
    steward = trail_steward()
    (oak, hikers) = (add_spring(steward, "Oak", 10.0), [copy steward, joined("ann"), joined("bo")])
    adding = Server.reports.add(oak, seen(:flowing, "2027-03-01"))
    senders = each([0, 1, 2, 0, 1, 2], [0, 0, 1, 1, 2, 2])
    replies =
      simulate(only: [], () => tasks.map_index(6, i => hikers[senders[i]].post_call(adding)))
    expect replies.count(reply => reply.contains("You've already reported")) == 3
    names = reports_on(steward, oak).filter_map(it => it.byline.name)
    expect names.sorted() == ["Admin", "ann", "bo"]
  })
}

test "an edit that races a steward is kept, and the steward is told if it came first" {
  play_without_page(() => {
    steward = trail_steward()
    (oak, ann) = (add_spring(steward, "Oak", 10.0), joined("ann"))
    id = report(ann, oak, :flowing, "2027-03-01")
    (first, second) = (seen(:flowing, "2027-03-01"), seen(:dry, "2027-03-01"))
    simulate(only: [], () => {
      replies = tasks.map_index(2, i => {
        if i == 0 {
          return ann.post_call(Server.reports.update(id, Edit.of(first, second)))
        }

        steward.post_call(Server.reports.set_aside(id, standing(first), "It's dry."))
      })

      saved = copy reports_on(ann, oak)[0]
      expect saved.sighting == second
      expect (saved.set_aside is none) == replies[1].contains("changed_elsewhere")
    })
  })
}

test "a report that races its source's retirement is saved just if its author is told so" {
  play_without_page(() => {
    steward = trail_steward()
    (oak, ann) = (add_spring(steward, "Oak", 10.0), joined("ann"))
    retiring = Server.sources.set_retired(Seen.of(listed(steward, oak)), true)
    adding = Server.reports.add(oak, seen(:flowing, "2027-03-01"))
    simulate(only: [], () => {
      (added, retired) = tasks.all(() => ann.post_call(adding), () => steward.post_call(retiring))
      expect retired.status() < 300 and (added.status() == 200) != added.contains("has retired Oak")
      expect reports_on(ann, oak).size == if added.status() == 200 { 1 } else { 0 }
    })
  })
}

test "when a hiker moves a report to a day and reports on that day at once, just one is saved" {
  play_without_page(() => {
    (oak, ann) = (add_lone_oak(), joined("ann"))
    id = report(ann, oak, :dry, "2027-02-27")
    (first, moved, fresh) =
      (seen(:dry, "2027-02-27"), seen(:dry, "2027-02-28"), seen(:flowing, "2027-02-28"))
    simulate(only: [], () => {
      (edited, added) = tasks.all(
        () => ann.post_call(Server.reports.update(id, Edit.of(first, moved))),
        () => ann.post_call(Server.reports.add(oak, fresh)),
      )

      saved = reports_on(ann, oak).map(it => it.sighting)
      if edited.status() == 200 {
        expect saved == [moved] and added.contains("You've already reported")
      } else {
        expect saved == [fresh, first] and edited.contains("You've already reported")
      }
    })
  })
}

test "a report is saved once, even if it's sent again after a crash" {
  play(() => {
    (oak, ann) = (add_lone_oak(), joined("ann").with_header("idempotency-key", "first-report"))
    id = report(ann, oak, :dry, "2027-03-01")
    kill()
    start([])
    expect report(ann, oak, :dry, "2027-03-01") == id and reports_on(anonymous(), oak).size == 1
  })
}

test "only its author and stewards see who made a report, however old it is" {
  play(() => {
    (oak, ann, bo) = (add_lone_oak(), joined("ann"), joined("bo"))
    _ = report(ann, oak, :dry, each("2027-03-01", "2027-02-21", "1950-01-01"))
    readers = [ann, signed_in("admin"), bo, anonymous()]
    expect readers.map(it => reports_on(it, oak)[0].byline.name else "?")
      == ["ann", "ann", "?", "?"]
    expect readers.map(it => reports_on(it, oak)[0].byline.is_mine) == [true, false, false, false]
  })
}

test "other hikers can't tell that two reports were sent in the same minute" {
  play(() => {
    (oak, ann, bo) = (add_lone_oak(), joined("ann"), joined("bo"))
    elk = add_spring(signed_in("admin"), "Elk", 90.0)
    wait(1h)
    (older, recent) =
      (report(ann, oak, :flowing, "2027-02-20"), report(ann, elk, :flowing, "2027-03-01"))

    // An id begins with the time that it was made.
    minute = older[..7]
    expect recent.starts_with(minute)
    expect not bo.post_call(Server.reports.on_source(elk)).contains(minute)
  })
}

test "a hiker can't set a report aside, or get their own counted again by editing it" {
  play(() => {
    (oak, ann, steward) = (add_lone_oak(), joined("ann"), signed_in("admin"))
    id = report(ann, oak, :flowing, "2027-03-01")
    (first, second) = (seen(:flowing, "2027-03-01"), seen(:flowing, "2027-02-28"))
    expect joined("bo").send(Server.reports.set_aside(id, standing(first), "No.")) fails e
      and e.kind is :forbidden
    steward.send(Server.reports.set_aside(id, standing(first), "No."))
    expect ann.send(Server.reports.count_again(id, standing(first, set_aside: "No."))) fails e
      and e.kind is :forbidden

    _ = ann.send(Server.reports.update(id, Edit.of(first, second)))
    expect reports_on(ann, oak)[0].set_aside == "No."
    expect steward.send(Server.reports.count_again(id, standing(first, set_aside: "No."))) fails e
      and e.code == "changed_elsewhere"
    ann.send(Server.reports.delete(id, Seen.of(second)))
  })
}

// ## Through the page

test "another hiker is never sent the name on an old report or old directions" with test_tabs {
  play(() => {
    // She writes on January 1, under a name that couldn't be in a reply by chance.
    move_clock(-59 * 24h)
    (oak, ann) = (add_lone_oak(), joined("annika"))
    _ = report(ann, oak, :flowing, "2027-01-01")
    _ = ann.send(Server.directions.add(oak, "North."))
    move_clock(59 * 24h)

    for (reader, author) in [
      (joined("bo"), "a hiker"),
      (anonymous(), "a hiker"),
      (signed_in("annika"), "you"),
      (signed_in("admin"), "annika"),
    ] {
      tab = reader.open_tab("/sources/{oak}")
      expect tab.texts(css(".list .age")) == ["Jan 1, 2027 · {author}", "Jan 1, 2027 · {author}"]
      expect tab.received_text().contains("annika") == (author != "a hiker")
    }
  })
}

test "each form says who will see the author's name" with test_tabs {
  play(() => {
    (oak, ann) = (add_lone_oak(), joined("ann"))
    _ = report(ann, oak, :dry, "2027-03-01")
    button = each(
      "Add a report",
      "Edit your report of Mar 1, 2027",
      "Add directions",
      "Edit your directions",
    )
    if button == "Edit your directions" { _ = ann.send(Server.directions.add(oak, "North.")) }
    tab = ann.open_tab("/sources/{oak}")
    tab.click(button)
    expect tab.has_text(css("form"), "only you and the stewards ever see your name on this.")
  })
}

test "a report that's set aside stays in sight, but doesn't count" with test_tabs {
  play(() => {
    (oak, ann) = (add_lone_oak(), joined("ann"))
    _ = report(ann, oak, :dry, "2027-02-26")
    _ = report(joined("bo"), oak, :flowing, "2027-02-27")
    tab = signed_in("admin").open_tab("/sources/{oak}")
    tab.click("Set aside the report of Feb 27, 2027 from bo")
    tab.type("Reason", "That was the tank.")
    tab.click("Set it aside")

    visitor = open_tab("/sources/{oak}", browser: "phone")
    expect visitor.texts(css(".summary .badge")) == ["Dry"]
    expect visitor.texts(css(".set-aside .note")) == ["Set aside by a steward: That was the tank."]
    visitor.click("Guide")
    expect dry_distance(visitor) == "100.0 mi"

    tab.click("Count the report of Feb 27, 2027 from bo again")
    expect tab.texts(css(".summary .badge")) == ["Flowing"]
  })
}

test "a steward is stopped before they replace a reason that another has just given"
    with test_tabs {
  play(() => {
    (oak, ann, (sam, _)) = (add_lone_oak(), joined("ann"), invited("sam", :steward))
    _ = report(ann, oak, :flowing, "2027-03-01")
    tabs = [signed_in("admin").open_tab("/sources/{oak}"), sam.open_tab("/sources/{oak}")]
    for tab in tabs { tab.click("Set aside the report of Mar 1, 2027 from ann") }
    for i, reason in ["The water is fouled.", "Wrong day."] {
      tabs[i].type("Reason", reason)
      wait(2s)
      tabs[i].click("Set it aside")
    }

    expect reports_on(ann, oak)[0].set_aside == "The water is fouled."
  })
}

type Decision = set_aside | count_again
type Meanwhile = nothing | edited | judged_afresh | reversed

test "a steward's decision takes effect just if the report is still as their screen showed it"
    with test_tabs {
  set_time_limit(120s)
  play(() => {
    (oak, ann, (sam, _)) = (add_lone_oak(), joined("ann"), invited("sam", :steward))
    (id, as_made) = (report(ann, oak, :flowing, "2027-03-01"), seen(:flowing, "2027-03-01"))
    (decision, meanwhile) = (each(Decision.all), each(Meanwhile.all))
    if decision is :count_again { judge(sam, oak, "At first.") }
    tab = signed_in("admin").open_tab("/sources/{oak}")

    // The decision is still on its way when the report changes.
    tab.set_network(:late_request(5s))
    if decision is :set_aside {
      tab.click("Set aside the report of Mar 1, 2027 from ann")
      tab.type("Reason", "Mistaken.")
      tab.click("Set it aside")
    } else {
      tab.click("Count the report of Mar 1, 2027 from ann again")
    }

    match meanwhile {
      :nothing => {}
      :edited => _ = ann.send(Server.reports.update(id, Edit.of(as_made, seen(:dry, "2027-03-01"))))
      :judged_afresh => judge(sam, oak, "On second thought.")
      :reversed => judge(sam, oak, if decision is :set_aside { some("At first.") } else { none })
    }

    before = reports_on(sam, oak)[0].set_aside
    wait(1m)
    decided: Text? = if decision is :set_aside { "Mistaken." } else { none }
    expect reports_on(sam, oak)[0].set_aside == if meanwhile is :nothing { decided } else { before }
  })
}

// Sets the source's latest report aside, or counts it again if there's no reason.
fn judge(steward: TestClient, source_id: Str, reason: Reason?) {
  shown = copy reports_on(steward, source_id)[0]
  (id, as_shown) = (shown.id else never, standing(shown.sighting, set_aside: shown.set_aside))
  given = reason else return steward.send(Server.reports.count_again(id, as_shown))
  steward.send(Server.reports.set_aside(id, as_shown, given))
}

test "a visitor who wants to report is asked to join, and then reports from the guide"
    with test_tabs {
  play(() => {
    (oak, tab) = (add_lone_oak(), open_tab("/"))
    tab.click("Report on Oak")
    join_by_form(tab, "ann")
    tab.click("Report on Oak")
    expect tab.value("Day you were there") == "2027-03-01"
    tab.click("Send report")
    expect reports_on(anonymous(), oak).is_empty()

    tab.click(css("[value=flowing]"))
    tab.type("Note (optional)", "Cold and clear.")
    tab.click("Send report")
    expect tab.texts(css(".stop .latest")) == ["Flowing today · Mar 1"]
    expect tab.texts(css(".stop .note")) == ["Cold and clear."]
  })
}

test "a hiker edits and deletes their own report, and is offered nobody else's" with test_tabs {
  play(() => {
    (oak, ann, bo) = (add_lone_oak(), joined("ann"), joined("bo"))
    _ = report(ann, oak, :dry, "2027-02-26")
    _ = report(bo, oak, :flowing, "2027-02-27")
    _ = report(bo, oak, :dry, "2026-09-01", note: "Only mud.")
    tab = ann.open_tab("/sources/{oak}")
    expect tab.texts(css(".reports .note")) == ["Only mud."]
    expect tab.texts(css(".reports .latest"))
      == ["Flowing Feb 27, 2027 · a hiker", "Dry Feb 26, 2027 · you", "Dry Sep 1, 2026 · a hiker"]
    expect tab.count(css(".reports button")) == 2

    tab.click("Edit your report of Feb 26, 2027")
    tab.type("Day you were there", "2027-02-28")
    tab.click("Save")
    expect tab.texts(css(".summary .latest")) == ["Dry yesterday · Feb 28"]
    tab.click("Delete your report of Feb 28, 2027")
    tab.click("Delete it")
    expect tab.texts(css(".summary .latest")) == ["Flowing 2 days ago · Feb 27"]
  })
}

test "a report is made once on a bad signal, and a second for that day is explained"
    with test_tabs {
  play(() => {
    oak = add_lone_oak()
    tab = joined("ann").open_tab("/sources/{oak}")
    tab.click("Add a report")
    tab.click(css("[value=dry]"))
    tab.set_network(each(:lost_request(1), :lost_reply(1), :repeat(5s)))
    tab.click("Send report")
    wait(45s)
    expect reports_on(anonymous(), oak).size == 1 and tab.count(css("dialog")) == 0

    tab.click("Add a report")
    tab.click(css("[value=flowing]"))
    tab.click("Send report")
    expect tab.has_text(css("dialog"), "You've already reported on this source for that day.")
  })
}

test "a hiker's own page lists just their reports, with the latest first" with test_tabs {
  play(() => {
    (oak, ann, steward) = (add_lone_oak(), joined("ann"), signed_in("admin"))
    elk = add_spring(steward, "Elk", 2.5)
    tab = ann.open_tab("/")
    tab.click("My reports")
    expect tab.is_visible("The reports that you make will be listed here.")

    _ = report(ann, elk, :flowing, "2027-02-27", note: "Cold.")
    doubted = report(ann, oak, :dry, "2026-12-01")
    _ = report(joined("bo"), oak, :flowing, "2027-02-28")
    steward.send(Server.reports.set_aside(doubted, standing(seen(:dry, "2026-12-01")), "No."))
    tab.reload()
    expect cells(tab, 1) == ["Elk", "Oak"] and cells(tab, 2) == ["2.5", "10.0"]
    expect cells(tab, 3) == ["Feb 27, 2027", "Dec 1, 2026"]
    expect cells(tab, 4) == ["Flowing", "Dry Set aside"] and cells(tab, 5)[0] == "Cold."

    tab.click("Edit your report on Elk of Feb 27, 2027")
    tab.click(css("dialog [value=dry]"))
    tab.click("Save")
    tab.click("Delete your report on Oak of Dec 1, 2026")
    tab.click("Delete it")
    expect cells(tab, 4) == ["Dry"]
  })
}

test "a long list of reports begins with the latest six" with test_tabs {
  play(() => {
    oak = add_lone_oak()
    report_weeks(joined("ann"), oak, "DFFFFFF")
    tab = open_tab("/sources/{oak}")
    expect tab.texts(css(".reports .badge")) == List.filled(6, Text("Flowing"))
    tab.click("Show all 7 reports")
    expect tab.texts(css(".reports .latest"))[6] == "Dry Jan 12, 2027 · a hiker"
  })
}

test "every one of a source's reports can be reached, a hundred at a time" with test_tabs {
  play(() => {
    oak = add_lone_oak()
    report_weeks(joined("ann"), oak, "D{"F".repeat(99)}D{"F".repeat(100)}")
    tab = open_tab("/sources/{oak}")
    expect tab.count(css(".reports li")) == 6 and not tab.is_visible("Older reports")
    tab.click("Show more of 201 reports")
    expect tab.texts(css(".reports .badge")) == List.filled(100, Text("Flowing"))
    expect tab.is_disabled("Newer reports")

    tab.click("Older reports")
    expect tab.count(css(".reports li")) == 100
    expect tab.texts(css(".reports .latest"))[0] == "Dry Mar 25, 2025 · a hiker"
    tab.click("Older reports")
    expect tab.texts(css(".reports .latest")) == ["Dry Apr 25, 2023 · a hiker"]
    expect tab.is_disabled("Older reports")
    tab.click("Newer reports")
    expect tab.texts(css(".reports .latest"))[0] == "Dry Mar 25, 2025 · a hiker"
  })
}

test "a page that doesn't exist gives the nearest that does" {
  play(() => {
    (oak, ann) = (add_lone_oak(), joined("ann"))
    count = each(0, 100)
    report_weeks(ann, oak, "F".repeat(count))
    page = ann.send(Server.reports.on_source(oak, each(Int.min_value(), 0, 2, Int.max_value())))
    expect page.number == 1 and page.is_last and page.total == count and page.reports.size == count
  })
}
