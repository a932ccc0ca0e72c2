// Scenes in which a hiker says which stretch they'll walk, by typing it or by a link.
import test_tabs { BrowserTab, css, open_tab }
import server/scenarios
import ./account { joined }
import ./main { play }
import ./reports { report }
import ./sources { add_spring }
import ./trail { trail_steward }

with scenarios, test_tabs

const wanted = "Enter a number from 0 to 99,999 with at most one decimal place."

// On a trail of 100 miles, all three were flowing yesterday.
fn add_three_springs() {
  (steward, ann) = (trail_steward(), joined("ann"))
  _ = report(ann, add_spring(steward, "Elk", 8.0), :flowing, "2027-02-28")
  _ = report(ann, add_spring(steward, "Fir", 20.0), :flowing, "2027-02-28")
  _ = report(ann, add_spring(steward, "Yew", 70.0), :flowing, "2027-02-28")
}

// `ends` is as in "Mile 0.0 to 30.0".
fn expect_plan(tab: BrowserTab, ends: Str, dry: Str) {
  expect tab.texts(css("hgroup p")).map(line => Text(line.cut_text(" · ").0)) == [Text(ends)]
  expect tab.texts(css(".driest .figure")) == [Text(dry)]
  expect tab.count(css("input[type=range]")) == 2 and not tab.is_visible(wanted)
}

// This goes by the words on the screen too, so it notices a figure that's shown in a new place.
fn expect_no_stretch(tab: BrowserTab) {
  expect tab.texts(css(".driest .figure")) == []
  expect tab.count(css(".figures, .drawing, .stops, .carry, input[type=range]")) == 0
  shown = tab.texts(css("main")).join(" ")
  expect ["Elk", "Fir", "Yew", ".0", "No source"].filter(word => shown.contains(word)) == []
}

// The message that the box points a screen reader to, if it's marked as invalid.
fn message_for(tab: BrowserTab, box: Str) -> Text? {
  if tab.attribute(box, "aria-invalid") != "true" { return none }
  id = try tab.attribute(box, "aria-describedby")
  tab.texts(css("[id='{id}']")).join(" ")
}

fn expect_refused(tab: BrowserTab, box: Str, given: Str) {
  expect_no_stretch(tab)
  expect tab.value(box) == given and message_for(tab, box) == wanted
  expect tab.count(css(".field-error")) == 1
}

test "a mile with two decimal places plans nothing, until it's corrected" {
  play(() => {
    add_three_springs()
    tab = open_tab("/")
    tab.type("To mile", "30")
    tab.type("From mile", "80.25")
    expect_refused(tab, "From mile", "80.25")
    expect tab.is_focused("From mile")

    tab.focus("To mile")
    expect_refused(tab, "From mile", "80.25")

    tab.type("From mile", "80.2")
    expect_plan(tab, "Mile 80.2 to 30.0", "40.0 mi")
    expect tab.is_visible("From Yew (mile 70.0) to mile 30.0")
  })
}

test "a link with a mile that can't be read plans nothing, on screen or on paper" {
  play(() => {
    add_three_springs()
    tab = open_tab("/?from=80.25&to=30")
    expect_refused(tab, "From mile", "80.25")

    tab.set_printing(true)
    expect_no_stretch(tab)
    expect tab.is_visible("No stretch is shown until both of its ends can be read.")
    tab.set_printing(false)

    tab.visit("/?from=80.2&to=30")
    expect_plan(tab, "Mile 80.2 to 30.0", "40.0 mi")
  })
}

test "the far end is refused too, and means the end of the trail once it's emptied" {
  play(() => {
    add_three_springs()
    tab = open_tab("/")
    tab.type("From mile", "10")
    for given in ["abc", "-3"] {
      tab.type("To mile", given)
      expect_refused(tab, "To mile", given)
    }

    tab.type("To mile", "")
    expect_plan(tab, "Mile 10.0 to 100.0", "50.0 mi")
    expect tab.is_visible("From Fir (mile 20.0) to Yew (mile 70.0)")
  })
}

test "an end may be empty, beyond the trail or half typed" {
  play(() => {
    add_three_springs()
    tab = open_tab("/")
    tab.type("To mile", "30")
    expect_plan(tab, "Mile 0.0 to 30.0", "12.0 mi")
    expect tab.is_visible("From Elk (mile 8.0) to Fir (mile 20.0)")

    tab.type("From mile", "150")
    expect_plan(tab, "Mile 100.0 to 30.0", "40.0 mi")

    tab.type("From mile", "80.")
    expect_plan(tab, "Mile 80.0 to 30.0", "40.0 mi")
    expect tab.value("From mile") == "80."
  })
}
