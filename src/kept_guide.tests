// Once the guide has loaded in a tab, it may be a hiker's only copy.
import random
import test_tabs { BrowserTab, css, open_tab }
import server/scenarios { anonymous, move_clock, wait }
import ./account { joined, sign_in_by_form, signed_in }
import ./directions
import ./helpers { add_two_flowing_springs, dry_distance, menu }
import ./main { play }
import ./people { invited }
import ./reports { report, reports_on }
import ./sources { add_spring }

with scenarios, test_tabs

fn link_named(name: Str) -> Text { css("a:not(.pin)", text: name) }

const planned_boxes = ["From mile", "Start date", "Distance a day (mi)", "Liters a day"]

fn plan_a_trip(tab: BrowserTab) {
  for i, value in ["5", "2027-03-01", "20", "4"] { tab.type(planned_boxes[i], value) }
}

fn expect_the_trip(tab: BrowserTab) {
  expect tab.texts(css("hgroup p")) == ["Mile 5.0 to 100.0 · 95.0 mi · water as of Mar 1, 2027"]
  expect dry_distance(tab) == "40.0 mi" and tab.texts(css(".heaviest .answer")) == ["8.0 liters"]
  expect tab.value(planned_boxes[0]).to_float() == 5.0
    and tab.value(planned_boxes[1]) == "2027-03-01"
  expect tab.value(planned_boxes[2]).to_float() == 20.0
    and tab.value(planned_boxes[3]).to_float() == 4.0
}

test "with no signal, Back brings the guide back with its stretch and trip, and so does a link" {
  set_time_limit(120s)
  play(() => {
    _ = add_two_flowing_springs()
    tab = joined("ann").open_tab("/")
    plan_a_trip(tab)
    tab.set_network(:offline)
    screen = link_named(each("Elk", "What's new", "Seasons"))
    tab.click(screen)
    wait(1m)
    expect dry_distance(tab) is none
    tab.back()
    expect_the_trip(tab)

    for way_back in ["Guide", "Go to the guide", "Springs That Run Together"] {
      tab.click(screen)
      wait(1m)
      tab.click(way_back)
      expect dry_distance(tab) == "40.0 mi"
    }
  })
}

test "a guide that's brought back days later is aged, and follows changes once there's a signal" {
  play(() => {
    (_, oak) = add_two_flowing_springs()
    tab = open_tab("/")
    tab.click(link_named("Elk"))
    tab.set_network(:offline)
    move_clock(9 * 24h)
    tab.back()
    expect dry_distance(tab) != "40.0 mi"
    wait(1s)
    expect dry_distance(tab) == "100.0 mi"
    expect tab.has_text(css("hgroup p"), "water as of Mar 1, 2027")

    _ = report(joined("bob"), oak, :flowing, "2027-03-10")
    tab.set_network(:ok)
    wait(30s)
    expect dry_distance(tab) == "60.0 mi"
  })
}

test "a box keeps its focus and its typing when the guide finds out which day it is" {
  play(() => {
    _ = add_two_flowing_springs()
    tab = open_tab("/")
    tab.click("Seasons")
    tab.set_network(:offline)
    move_clock(24h)
    tab.back()
    tab.type("To mile", "50.")
    expect tab.has_text(css("main"), "hasn't finished loading") and dry_distance(tab) is none
    wait(1s)
    expect dry_distance(tab) == "30.0 mi"
    expect tab.is_focused("To mile") and tab.value("To mile") == "50."
  })
}

test "Back brings the guide as it was last fetched, and not as it first was" {
  play(() => {
    (_, oak) = add_two_flowing_springs()
    tab = open_tab("/")
    tab.click("Seasons")
    _ = report(joined("bob"), oak, :dry, "2027-03-01")
    tab.click("Guide")
    tab.set_network(:offline)
    tab.back()
    tab.back()
    expect dry_distance(tab) == "70.0 mi"
  })
}

test "a guide that's brought back is aged to the last date that any screen heard from the server" {
  play(() => {
    _ = add_two_flowing_springs()
    tab = open_tab("/")
    tab.click(link_named("Elk"))
    move_clock(9 * 24h)
    wait(10s)
    tab.set_network(:offline)

    // Only the phone is left to see this.
    move_clock(-9 * 24h)
    tab.back()
    wait(1s)
    expect dry_distance(tab) == "100.0 mi"
  })
}

test "the guide comes back at once while a save is waiting for a signal" {
  play(() => {
    _ = add_two_flowing_springs()
    tab = joined("ann").open_tab("/")
    tab.click(link_named("Elk"))
    tab.click("Add directions")
    tab.type("Your directions", "North.")
    tab.set_network(:offline)
    tab.click("Save directions")
    if each(true, false) { tab.back() } else { tab.click("Guide") }
    expect dry_distance(tab) == "40.0 mi"
  })
}

test "a guide that has never loaded says so, and comes with the signal" {
  play(() => {
    _ = add_two_flowing_springs()
    tab = open_tab("/seasons")
    tab.set_network(:offline)
    tab.click("Guide")
    expect tab.is_visible("The guide hasn't finished loading.")
    wait(1m)
    expect tab.texts(css("h1")) == ["The server can't be reached. Please try again."]
    tab.set_network(:ok)
    wait(30s)
    expect dry_distance(tab) == "40.0 mi"
  })
}

// ## The end of a session

// They change their password on another device.
fn end_session(name: Str) {
  signed_in(name).send(Server.account.change_password("a-password", "another-password"))
}

fn end_session_on_the_trail(tab: BrowserTab, name: Str) {
  tab.set_network(:offline)
  end_session(name)
  tab.set_network(:ok)
  wait(5s)
  tab.set_network(:offline)
}

fn is_told(tab: BrowserTab) -> Bool { tab.screen().contains("Your session has ended.") }

fn expect_no_secrets(tab: BrowserTab) {
  for secret in ["Cy", "from you", "· you", "@example.com", "9:00"] {
    expect not tab.screen().contains(secret)
  }
}

test "a hiker whose session ends is told, goes on with the guide, and signs in with a signal" {
  set_time_limit(120s)
  play(() => {
    (_, oak) = add_two_flowing_springs()
    tab = joined("ann").open_tab("/")
    has_typed = each(true, false)
    if has_typed { tab.type("From mile", "5") }
    end_session_on_the_trail(tab, "ann")
    expect is_told(tab) and dry_distance(tab) == "40.0 mi"
    if not has_typed { tab.type("From mile", "5") }
    tab.type("To mile", "50")
    expect dry_distance(tab) == "25.0 mi"

    tab.click("Sign in again")
    sign_in_by_form(tab, "ann", "another-password")
    wait(1m)
    tab.press("escape")
    expect dry_distance(tab) == "25.0 mi"
    tab.click("Sign in again")
    tab.click("Forgot your password?")
    tab.click("Back")
    expect dry_distance(tab) == "25.0 mi"

    tab.set_network(:ok)
    tab.type("To mile", "")
    tab.click("Sign in again")
    sign_in_by_form(tab, "ann", "another-password")
    wait(5s)
    expect not is_told(tab) and tab.count(css("dialog")) == 0
    expect tab.has_text(css("hgroup p"), "Mile 5.0 to 100.0")
    tab.click("Report on Oak")
    tab.click(css("[value=dry]"))
    tab.click("Send report")
    expect dry_distance(tab) == "70.0 mi" and reports_on(anonymous(), oak).size == 2
  })
}

test "a hiker whose session ends on Seasons keeps the chart, and Back brings her stretch" {
  play(() => {
    _ = add_two_flowing_springs()
    tab = joined("ann").open_tab("/?from=5&to=50")
    tab.click("Seasons")
    expect menu(tab) == ["Guide", "Seasons", "My reports"]
    end_session_on_the_trail(tab, "ann")
    expect is_told(tab) and tab.texts(css(".session-notice ~ .chart a")) == ["Elk", "Oak"]
    expect menu(tab) == ["Guide", "Seasons"]
    tab.back()
    expect dry_distance(tab) == "25.0 mi"
  })
}

test "a steward whose session ends on People gets back to the guide, and to nothing hidden" {
  set_time_limit(120s)
  play(() => {
    _ = add_two_flowing_springs()
    tab = invited("sam", :steward).0.open_tab("/")
    plan_a_trip(tab)
    tab.click("What's new")
    expect tab.has_text(css("main"), "Came in from Cy on Mar 1, 2027 at 9:00")
    tab.click("People")
    expect tab.has_text(css("main"), "@example.com")
    if each(false, true) { tab.type("Their email", "dee@example.com") }
    end_session_on_the_trail(tab, "sam")
    expect is_told(tab) and not tab.is_visible(css("main"))
    expect_no_secrets(tab)

    for step in each(["back", "back"], ["Go to the guide"]) {
      if step == "back" { tab.back() } else { tab.click(step) }
      expect_no_secrets(tab)
      wait(10s)
      expect_no_secrets(tab)
    }

    expect_the_trip(tab)
    tab.click("What's new")
    wait(10s)
    expect_no_secrets(tab)
    tab.click("Guide")
    expect dry_distance(tab) == "40.0 mi"
  })
}

test "Back doesn't show what a steward saw before their session ended on the guide" {
  set_time_limit(120s)
  play(() => {
    _ = add_two_flowing_springs()
    tab = invited("sam", :steward).0.open_tab("/")
    tab.click(link_named(each("What's new", "People", "Elk")))
    expect tab.has_text(css("main"), "Cy")
    tab.click("Guide")
    end_session_on_the_trail(tab, "sam")
    tab.back()
    expect_no_secrets(tab)
    tab.forward()
    expect dry_distance(tab) == "40.0 mi"
  })
}

// Stet keeps a screen's results while something is typed there.
test "a source's page that names a hiker is hidden, even while a steward is typing on it" {
  play(() => {
    _ = add_two_flowing_springs()
    fir = add_spring(signed_in("admin"), "Fir", 80.0)
    _ = signed_in("Cy").send(Server.directions.add(fir, "North."))
    tab = invited("sam", :steward).0.open_tab("/")
    tab.click(link_named(each("Elk", "Fir")))
    tab.click("Add directions")
    tab.type("Your directions", "South")
    expect tab.has_text(css("main"), "Cy")
    end_session_on_the_trail(tab, "sam")
    expect is_told(tab)
    expect_no_secrets(tab)
  })
}

test "with a signal, someone whose session has ended reads the other screens as a visitor" {
  play(() => {
    _ = add_two_flowing_springs()
    tab = invited("sam", :steward).0.open_tab("/")
    if each(true, false) { tab.type("From mile", "5") }
    end_session("sam")
    wait(5s)
    for screen in ["What's new", "Elk", "Seasons"] {
      tab.click(link_named(screen))
      expect tab.texts(css("h1")) == [screen]
      expect_no_secrets(tab)
    }
  })
}

test "after a session has ended, the guide goes on aging and following changes" {
  play(() => {
    (_, oak) = add_two_flowing_springs()
    tab = joined("ann").open_tab("/")
    if each(true, false) { tab.type("From mile", "0") }
    end_session_on_the_trail(tab, "ann")
    move_clock(9 * 24h)
    wait(5s)
    expect dry_distance(tab) == "100.0 mi"

    tab.set_network(:ok)
    wait(1m)
    _ = report(joined("bob"), oak, :flowing, "2027-03-10")
    wait(30s)
    expect dry_distance(tab) == "60.0 mi"
  })
}

test "signing in again keeps a half-written report" {
  set_time_limit(120s)
  play(() => {
    ((_, oak), ann) = (add_two_flowing_springs(), joined("ann"))
    if each(true, false) { _ = report(ann, oak, :flowing, "2027-02-01") }
    (screen, button) = each(("/", "Report on Oak"), ("/sources/{oak}", "Add a report"))
    tab = ann.open_tab(screen)
    tab.click(button)
    has_begun = each(true, false)
    if not has_begun { end_session_on_the_trail(tab, "ann") }
    tab.click(css("[value=dry]"))
    tab.type("Note (optional)", "Only mud")
    if has_begun { end_session_on_the_trail(tab, "ann") }
    expect is_told(tab)

    tab.set_network(:ok)
    if not tab.is_visible("Email") { tab.click(css("dialog button", text: "Sign in again")) }
    sign_in_by_form(tab, "ann", "another-password")
    wait(5s)
    tab.click("Send report")
    expect reports_on(anonymous(), oak)[0].sighting.note == "Only mud"
  })
}

test "signing out asks first if it would lose the guide for lack of a signal" {
  play(() => {
    _ = add_two_flowing_springs()
    tab = joined("ann").open_tab("/")
    tab.click("Your account")
    tab.set_network(:offline)
    tab.click("Sign out")
    wait(3s)
    expect tab.is_visible("Sign out with no signal?")
    if each(true, false) {
      tab.click("Sign out anyway")
      expect not tab.screen().contains("ann")
      tab.set_network(:ok)
    } else {
      tab.click("Cancel")
      tab.back()
      expect dry_distance(tab) == "40.0 mi"
      tab.set_network(:ok)
      tab.click("Your account")
      tab.click("Sign out")
    }

    wait(30s)
    expect tab.is_visible("Sign in or join") and not is_told(tab) and dry_distance(tab) == "40.0 mi"
  })
}

// ## Any walk through the app

type Step = tap | tap_again | go_back | lose_signal | find_signal | sleep | type_stretch

// Selectors for the links that show, whichever those are.
fn links_in(tab: BrowserTab) -> List<Text> {
  var links = List<Text>()
  for part in [".shell > header", "main", "dialog"] {
    for name in tab.texts(css("{part} a:not(.pin)")) {
      target = css("{part} a:not(.pin)", text: name)
      if tab.count(target) == 1 { links.push(target) }
    }
  }

  links
}

fn is_at_guide(tab: BrowserTab) -> Bool { tab.address().cut('?').0 == "/" }

fn due_distance(tab: BrowserTab, days_passed: Int) -> Text {
  is_whole_trail = not tab.address().contains("to=50")
  if days_passed <= 7 {
    return if is_whole_trail { "40.0 mi" } else { "30.0 mi" }
  }

  if is_whole_trail { "100.0 mi" } else { "50.0 mi" }
}

test "whatever is tapped, and whenever the signal or the session goes, the guide can be read" {
  set_time_limit(5m)
  play(() => {
    _ = add_two_flowing_springs()
    var dice = random.new(u64(each(0..8)))
    tab = signed_in("admin").open_tab("/")
    var screens_back = 0, days_passed = 0
    ends_at = 20 + dice.below(20)
    for number in 0..60 {
      if number == ends_at { end_session_on_the_trail(tab, "admin") }
      match Step.all[dice.below(Step.all.size)] {
        :tap | :tap_again => {
          (links, before) = (links_in(tab), tab.address())
          tab.click(links[dice.below(links.size)])
          if tab.address() != before { screens_back += 1 }
        }
        :go_back => if screens_back > 0 {
          tab.back()
          screens_back -= 1
        }
        :lose_signal => tab.set_network(:offline)
        :find_signal => tab.set_network(:ok)
        :sleep => {
          tab.hide()
          move_clock(24h)
          days_passed += 1
          tab.show()
        }
        :type_stretch => if is_at_guide(tab) { tab.type("To mile", "50") }
      }

      if number >= ends_at { expect_no_secrets(tab) }
      wait(1s)
      if number >= ends_at {
        expect is_told(tab)
        expect_no_secrets(tab)
      }

      expect tab.is_visible("Guide") or tab.is_visible("Go to the guide")
      if is_at_guide(tab) { expect dry_distance(tab) == due_distance(tab, days_passed) }
      wait(dice.below(3) * 2s)
    }
  })
}
