// A page that's left open with no signal. A scene's phone has the server's clock, so
// test/wrong_clock.py tries one that doesn't.
import test_tabs { BrowserTab, css, open_tab }
import server/scenarios { anonymous, kill, move_clock, wait }
import ../share/markers { Marker }
import ../share/water { seen }
import ./account { joined, signed_in }
import ./helpers { dry_distance }
import ./main { play }
import ./reports { report, report_weeks, reports_on }
import ./sources { add_spring }
import ./trail { TrailDetails, describe_trail, ridge_trail, trail_steward }

with scenarios, test_tabs

// Elk was flowing today, and Oak a week ago. Pine has a hint from Oak. This returns the ids of Oak
// and Pine.
fn add_aging_springs() -> (Text, Text) {
  (steward, ann) = (trail_steward(), joined("ann"))
  _ = report(ann, add_spring(steward, "Elk", 30.0), :flowing, "2027-03-01")
  (oak, pine) = (add_spring(steward, "Oak", 60.0), add_spring(steward, "Pine", 80.0))
  report_weeks(ann, oak, "FFFDF.")
  _ = report(ann, oak, :flowing, "2027-02-22")
  report_weeks(ann, pine, "FFFF..")
  (oak, pine)
}

// The page then has a few seconds to find that it has no signal.
fn walk_on(tab: BrowserTab, days: Int) {
  tab.set_network(:offline)
  move_clock(days * 24h)
  wait(6s)
}

fn is_as_of(tab: BrowserTab, date: Str) -> Bool {
  tab.has_text(css("hgroup p"), "water as of {date}, 2027")
}

test "with no signal, an open guide stops counting each report as it turns old" {
  play(() => {
    _ = add_aging_springs()
    wait(14h + 58m)
    tab = signed_in("ann").open_tab("/")
    tab.set_network(:offline)
    wait(1m)
    expect dry_distance(tab) == "40.0 mi"

    // Midnight passes, and nobody touches the page.
    wait(70s)
    expect tab.texts(css(".stop .latest"))[..2]
      == ["Flowing yesterday · Mar 1", "Was flowing 8 days ago · Feb 22"]
    expect tab.texts(css(".figure")) == ["70.0 mi", "1", "0", "2"] and is_as_of(tab, "Mar 1")
    expect tab.is_visible("From Elk (mile 30.0) to mile 100.0")

    walk_on(tab, 6)
    expect dry_distance(tab) == "70.0 mi" and is_as_of(tab, "Mar 1")
    walk_on(tab, 1)
    expect dry_distance(tab) == "100.0 mi" and is_as_of(tab, "Mar 1")
  })
}

test "a report that's begun with no signal is for that day, and is sent once the signal is back" {
  set_time_limit(120s)
  play(() => {
    (oak, _) = add_aging_springs()
    (screen, button) = each(("/", "Report on Oak"), ("/sources/{oak}", "Add a report"))
    tab = signed_in("ann").open_tab(screen)
    wait(1m)
    walk_on(tab, 8)
    tab.click(button)
    expect tab.value("Day you were there") == "2027-03-09"
    expect tab.attribute("Day you were there", "max") == "2027-03-09"
    tab.click(css("[value=dry]"))

    tab.set_network(:ok)
    wait(each(0s, 1m))
    tab.click("Send report")
    expect reports_on(anonymous(), oak)[0].sighting == seen(:dry, "2027-03-09")
  })
}

test "with no signal, an open form moves on to the next day, and can't be sent for a later one" {
  play(() => {
    _ = add_aging_springs()
    tab = signed_in("ann").open_tab("/")
    tab.click("Report on Oak")
    walk_on(tab, 8)
    expect tab.value("Day you were there") == "2027-03-09"
    tab.click(css("[value=dry]"))
    tab.type("Day you were there", "2027-03-10")
    tab.click("Send report")
    expect tab.count(css("dialog .field-error")) == 1 and tab.count(css("form[aria-busy]")) == 0
  })
}

test "with no signal, a hint goes when the report that it rests on turns old" {
  play(() => {
    (_, pine) = add_aging_springs()
    tab = open_tab(each("/", "/sources/{pine}"))
    expect tab.texts(css(".hint a")) == ["Oak"]
    walk_on(tab, 1)
    expect tab.count(css(".hint, .dot.is-hinted")) == 0 and not tab.screen().contains("with a hint")
  })
}

type Outage = no_network | phone_is_put_away | notice_is_dismissed | save_is_waiting

test "reports turn old however the server is lost" {
  set_time_limit(120s)
  play(() => {
    _ = add_aging_springs()
    wait(14h + 58m)
    tab = signed_in("ann").open_tab("/")
    match each(Outage.all) {
      :no_network => tab.set_network(:offline)
      :phone_is_put_away => {
        tab.hide()
        tab.set_network(:offline)
        wait(3m)
        tab.show()
      }
      :notice_is_dismissed => {
        kill()
        wait(10s)
        tab.click("Dismiss")
      }
      :save_is_waiting => {
        kill()
        tab.click("Report on Elk")
        tab.click(css("[value=dry]"))
        tab.click("Send report")
      }
    }

    wait(2m + 15s)
    expect dry_distance(tab) == "70.0 mi"
  })
}

// All that a screen shows, but for its hints, the date of its reports, and the notice that it's out
// of date. It then opens a report form, and adds the latest day that's allowed there.
fn what_is_shown(tab: BrowserTab, form_button: Str) -> List<Text> {
  var shown = tab.texts(css(".figure, .latest, .carry, .arch, .driest dd:nth-of-type(2)"))
  shown.append(tab.texts(css(".stop.driest h3")))
  for status in ["flowing", "dry", "unsure"] {
    shown.append(tab.texts(css(":is(.stop, .comparison):has(.dot.is-{status}) h3")))
    shown.push("{tab.count(css(".pin .is-{status}"))} {status}")
  }

  tab.click(form_button)
  shown + [tab.value("Day you were there"), tab.attribute("Day you were there", "max") else never]
}

test "with no signal, each screen shows what it would with one, but for a new hint" {
  set_time_limit(5m)
  play(() => {
    steward = signed_in("admin")

    // The phone is in UTC. At 10:30 there, one of these is a day ahead, and the other a day behind.
    zone = each("Pacific/Kiritimati", "Pacific/Pago_Pago")
    describe_trail(steward, TrailDetails { ..ridge_trail(), zone })
    oak = add_spring(steward, "Oak", 50.0)
    report_weeks(steward, oak, "FFFF..")
    for i, day in ["22", "23", "24", "26", "28"] {
      id = add_spring(steward, "Spring {day}", Marker(47 - 9 * i))
      report_weeks(steward, id, "FFFD..")
      _ = report(steward, id, if day == "24" { :dry } else { :flowing }, "2027-02-{day}")
    }

    (screen, form_button) = each(
      ("/", "Report on Oak"),
      ("/sources/{oak}", "Add a report"),
      ("/my-reports", "Edit your report on Spring 28 of Feb 28, 2027"),
    )
    tab = steward.open_tab(screen, browser: "phone")
    hinted_by = tab.texts(css(".hint a"))
    move_clock(90m)
    walk_on(tab, each(1, 3, 7))

    fresh = steward.open_tab(screen, browser: "laptop")
    has_same_hint = fresh.texts(css(".hint a")) == hinted_by
    expect tab.texts(css(".hint")) == if has_same_hint { fresh.texts(css(".hint")) } else { [] }
    expect what_is_shown(tab, form_button) == what_is_shown(fresh, form_button)
  })
}

test "a browser that doesn't know the trail's zone goes by its own" {
  play(() => {
    _ = add_aging_springs()
    describe_trail(signed_in("admin"), TrailDetails { ..ridge_trail(), zone: "Factory" })
    tab = open_tab("/")
    walk_on(tab, 1)
    expect dry_distance(tab) == "70.0 mi"
  })
}

test "a phone that's taken out the next day is right within a second" {
  play(() => {
    _ = add_aging_springs()
    tab = open_tab("/")
    tab.hide()
    tab.set_network(:offline)
    move_clock(24h)
    tab.show()
    wait(1s)
    expect dry_distance(tab) == "70.0 mi"
  })
}

test "with no signal, what's new keeps its rows, which say nothing that a new day makes false" {
  play(() => {
    (oak, _) = add_aging_springs()
    tab = open_tab("/whats-new")
    walk_on(tab, 8)
    fresh = open_tab("/whats-new", browser: "laptop")
    expect tab.count(css(".newest li")) == 11
    expect tab.texts(css(".newest li")) == fresh.texts(css(".newest li"))

    _ = report(signed_in("ann"), oak, :dry, "2027-03-09")
    tab.set_network(:ok)
    wait(1m)
    expect tab.texts(css(".newest .latest"))[0] == "Dry Seen on Mar 9, 2027"
  })
}
