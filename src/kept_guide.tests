// Once the guide has loaded in a tab, it may be a hiker's only copy.
import test_tabs { BrowserTab, css, open_tab }
import server/scenarios { move_clock, wait }
import ./account { joined }
import ./main { play }
import ./reports { report }
import ./sources { add_spring }
import ./trail { trail_steward }

with scenarios, test_tabs

// Cy has just seen Elk and Oak flowing. This returns Oak's id.
fn add_two_springs() -> Text {
  (steward, cy) = (trail_steward(), joined("Cy"))
  (elk, oak) = (add_spring(steward, "Elk", 30.0), add_spring(steward, "Oak", 60.0))
  for id in [elk, oak] { _ = report(cy, id, :flowing, "2027-03-01") }
  oak
}

fn link(name: Str) -> Text { css("a:not(.pin)", text: name) }

// This is empty if the guide isn't there to be read.
fn dry_distance(tab: BrowserTab) -> List<Text> { tab.texts(css(".driest .figure")) }

const boxes = ["From mile", "Start date", "Distance a day (mi)", "Liters a day"]

fn plan_a_trip(tab: BrowserTab) {
  for i, value in ["5", "2027-03-01", "20", "4"] { tab.type(boxes[i], value) }
}

fn expect_the_trip(tab: BrowserTab) {
  expect tab.texts(css("hgroup p")) == ["Mile 5.0 to 100.0 · 95.0 mi · water as of Mar 1, 2027"]
  expect dry_distance(tab) == ["40.0 mi"] and tab.texts(css(".heaviest .answer")) == ["8.0 liters"]
  expect tab.value(boxes[0]).to_float() == 5.0 and tab.value(boxes[1]) == "2027-03-01"
  expect tab.value(boxes[2]).to_float() == 20.0 and tab.value(boxes[3]).to_float() == 4.0
}

test "with no signal, Back brings the guide back with its stretch and trip, and so does a link" {
  set_time_limit(120s)
  play(() => {
    _ = add_two_springs()
    tab = joined("ann").open_tab("/")
    plan_a_trip(tab)
    tab.set_network(:offline)
    screen = link(each("Elk", "What's new", "Seasons"))
    tab.click(screen)
    wait(1m)
    expect dry_distance(tab) == []
    tab.back()
    expect_the_trip(tab)

    for way_back in ["Guide", "Go to the guide", "Springs That Run Together"] {
      tab.click(screen)
      wait(1m)
      tab.click(way_back)
      expect dry_distance(tab) == ["40.0 mi"]
    }
  })
}

test "a guide that's brought back days later is aged, and follows changes once there's a signal" {
  play(() => {
    oak = add_two_springs()
    tab = open_tab("/")
    tab.click(link("Elk"))
    tab.set_network(:offline)
    move_clock(9 * 24h)
    tab.back()
    expect dry_distance(tab) != ["40.0 mi"]
    wait(1s)
    expect dry_distance(tab) == ["100.0 mi"]
    expect tab.has_text(css("hgroup p"), "water as of Mar 1, 2027")

    _ = report(joined("bob"), oak, :flowing, "2027-03-10")
    tab.set_network(:ok)
    wait(30s)
    expect dry_distance(tab) == ["60.0 mi"]
  })
}
