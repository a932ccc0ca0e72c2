// Scenes in which a hiker says which stretch they'll walk, by typing it or by a link.
import test_tabs { BrowserTab, css, open_blank_tab, open_tab }
import server/scenarios
import ./account { joined }
import ./helpers { dry_distance, message_for }
import ./main { play }
import ./reports { report }
import ./sources { add_spring }
import ./trail { trail_steward }

with scenarios, test_tabs

const wanted = "Enter a number from 0 to 99,999 with at most one decimal place."

// On a trail of 100 miles, all three were flowing yesterday.
fn add_three_flowing_springs() {
  (steward, ann) = (trail_steward(), joined("ann"))
  _ = report(ann, add_spring(steward, "Elk", 8.0), :flowing, "2027-02-28")
  _ = report(ann, add_spring(steward, "Fir", 20.0), :flowing, "2027-02-28")
  _ = report(ann, add_spring(steward, "Yew", 70.0), :flowing, "2027-02-28")
}

// `ends` is as in "Mile 0.0 to 30.0".
fn expect_plan(tab: BrowserTab, ends: Str, dry: Str) {
  expect tab.texts(css("hgroup p")).map(line => Text(line.cut_text(" · ").0)) == [Text(ends)]
  expect dry_distance(tab) == dry
  expect tab.count(css("input[type=range]")) == 2 and not tab.is_visible(wanted)
}

// This goes by the words on the screen too, so it notices a figure that's shown in a new place.
fn expect_no_stretch(tab: BrowserTab) {
  expect dry_distance(tab) is none
  expect tab.count(css(".figures, .drawing, .stops, .carry, input[type=range]")) == 0
  shown = tab.texts(css("main")).join(" ")
  expect ["Elk", "Fir", "Yew", ".0", "No source"].filter(word => shown.contains(word)) == []
}

fn expect_refused(tab: BrowserTab, box: Str, given: Str) {
  expect_no_stretch(tab)
  expect tab.value(box) == given and message_for(tab, box) == wanted
  expect tab.count(css(".field-error")) == 1
}

test "a mile with two decimal places plans nothing, until it's corrected" {
  play(() => {
    add_three_flowing_springs()
    tab = open_tab("/")
    tab.type("To mile", "30")
    tab.type("From mile", "80.25")
    expect_refused(tab, "From mile", "80.25")
    expect tab.is_focused("From mile")

    tab.focus("To mile")
    expect_refused(tab, "From mile", "80.25")

    tab.type("From mile", "80.2")
    expect_plan(tab, "Mile 80.2 to 30.0", "40.0 mi")
    expect tab.is_visible("From Yew (mile 70.0) to mile 30.0")
  })
}

test "a link with a mile that can't be read plans nothing, on screen or on paper" {
  play(() => {
    add_three_flowing_springs()
    tab = open_tab("/?from=80.25&to=30")
    expect_refused(tab, "From mile", "80.25")

    tab.set_printing(true)
    expect_no_stretch(tab)
    expect tab.is_visible("No stretch is shown until both of its ends can be read.")
    tab.set_printing(false)

    tab.visit("/?from=80.2&to=30")
    expect_plan(tab, "Mile 80.2 to 30.0", "40.0 mi")
  })
}

test "the far end is refused too, and means the end of the trail once it's emptied" {
  play(() => {
    add_three_flowing_springs()
    tab = open_tab("/")
    tab.type("From mile", "10")
    for given in ["abc", "-3"] {
      tab.type("To mile", given)
      expect_refused(tab, "To mile", given)
    }

    tab.type("To mile", "")
    expect_plan(tab, "Mile 10.0 to 100.0", "50.0 mi")
    expect tab.is_visible("From Fir (mile 20.0) to Yew (mile 70.0)")
  })
}

test "an end may be empty, beyond the trail or half typed" {
  play(() => {
    add_three_flowing_springs()
    tab = open_tab("/")
    tab.type("To mile", "30")
    expect_plan(tab, "Mile 0.0 to 30.0", "12.0 mi")
    expect tab.is_visible("From Elk (mile 8.0) to Fir (mile 20.0)")

    tab.type("From mile", "150")
    expect_plan(tab, "Mile 100.0 to 30.0", "40.0 mi")

    tab.type("From mile", "80.")
    expect_plan(tab, "Mile 80.0 to 30.0", "40.0 mi")
    expect tab.value("From mile") == "80."
  })
}

test "each box has its own message, just under it" {
  play(() => {
    add_three_flowing_springs()
    tab = open_tab("/?from=80.25&to=abc")
    tab.resize(each(320, 1280), 800)
    expect tab.is_disabled("Walk it the other way")
    messages = tab.bounding_boxes(css(".field-error"))
    expect messages.size == 2 and not messages[0].overlaps(messages[1])
    for i, box in [tab.bounding_box("From mile"), tab.bounding_box("To mile")] {
      expect messages[i].x == box.x and 0.0 <= messages[i].y - (box.y + box.height) <= 16.0
    }
  })
}

test "what was typed before doesn't come back over the stretch that the address has" {
  play(() => {
    add_three_flowing_springs()
    tab = open_tab("/?to=30")
    tab.type("From mile", "80.25")
    tab.click("Guide")
    expect_plan(tab, "Mile 0.0 to 100.0", "50.0 mi")
    expect tab.value("From mile") == ""

    tab.back()
    expect_refused(tab, "From mile", "80.25")

    tab.type("From mile", "80.")
    tab.click("Walk it the other way")
    tab.reload()
    expect_plan(tab, "Mile 30.0 to 80.0", "40.0 mi")
    expect tab.value("From mile") == "30.0" and tab.value("To mile") == "80.0"
  })
}

test "a marker is read as the hiker's own language writes it, and shared as everyone's does" {
  play(() => {
    add_three_flowing_springs()
    (language, typed, shared) = each(
      ("de", "80,5", "80.5"),
      ("de", "80.5", "80.5"),
      ("fr", "80,", "80.0"),
      ("en-US", "1,000.5", "1000.5"),
      ("ar", "٨٠٫٥", "80.5"),
      ("ja", "３０", "30.0"),
    )
    tab = open_blank_tab()
    tab.set_language(language)
    tab.visit("/")
    tab.type("To mile", typed)
    expect tab.address() == "/?to={shared}" and tab.value("To mile") == typed
  })
}

test "a comma or a point that could mean two things isn't guessed at, even after a reload" {
  play(() => {
    add_three_flowing_springs()
    (language, typed) =
      each(("de", "1.000"), ("de", "80,250"), ("en-US", "80,5"), ("en-US", "0,500"))
    tab = open_blank_tab()
    tab.set_language(language)
    tab.visit("/")
    tab.type("To mile", typed)
    expect_refused(tab, "To mile", typed)
    tab.reload()
    expect_refused(tab, "To mile", typed)
  })
}

// The rest is a plain model, in tenths of a mile. Each entry's text is built from what it means, so
// the model never has to read one.
type Tenths = Int where 0 <= it <= 1_200
type Spelling = exact | whole | half_typed | padded
type Flaw = hundredths | negative | too_far | with_unit | two_points | spaced | word | lone_point
type Entry = empty | good(Tenths, Spelling) | bad(Tenths, Flaw)
type Move = type_from(Entry) | type_to(Entry) | follow_link(Entry, Entry) | click_away | reload

fn miles(tenths: Int) -> Text { "{tenths / 10}.{tenths % 10}" }

fn Entry.written(self) -> Text {
  match self {
    :empty => ""
    :good(tenths, :exact) => miles(tenths)
    :good(tenths, :whole) => "{tenths / 10}"
    :good(tenths, :half_typed) => "{tenths / 10}."
    :good(tenths, :padded) => " {miles(tenths)} "
    :bad(tenths, :hundredths) => "{miles(tenths)}{tenths % 7}"
    :bad(tenths, :negative) => "-{miles(tenths + 1)}"
    :bad(tenths, :too_far) => miles(999_991 + tenths)
    :bad(tenths, :with_unit) => "{miles(tenths)}mi"
    :bad(tenths, :two_points) => "{miles(tenths)}."
    :bad(tenths, :spaced) => "{tenths / 10} {tenths % 10}"
    :bad(_, :word) => "NaN"
    :bad(_, :lone_point) => "."
  }
}

fn Entry.meaning(self, if_empty: Int) -> Int? {
  match self {
    :empty => if_empty
    :good(tenths, :exact | :padded) => min(tenths, 1_000)
    :good(tenths, :whole | :half_typed) => min(tenths - tenths % 10, 1_000)
    :bad(_, _) => none
  }
}

fn dry_tenths(start: Int, end: Int) -> Int {
  var longest = 0, walked = 0
  for place in min(start, end) + 1..=max(start, end) {
    walked += 1
    longest = max(longest, walked)
    if place is 80 | 200 | 700 { walked = 0 }
  }

  longest
}

fn expect_as_asked(tab: BrowserTab, from: Entry, to: Entry) {
  if from.meaning(0) is some(start) and to.meaning(1_000) is some(end) {
    expect_plan(tab, "Mile {miles(start)} to {miles(end)}", "{miles(dry_tenths(start, end))} mi")
  } else {
    expect_no_stretch(tab)
  }

  for (box, entry) in [("From mile", from), ("To mile", to)] {
    if entry is :bad(_, _) {
      expect tab.value(box) == entry.written() and message_for(tab, box) == wanted
    } else {
      expect message_for(tab, box) is none
    }
  }
}

test "the guide shows the stretch that was asked for or none, however its ends were given" (
  moves: [Move; 6],
) {
  set_time_limit(120s)
  play(() => {
    add_three_flowing_springs()
    tab = open_tab("/")
    var from = Entry.empty, to = Entry.empty
    for move in moves {
      match move {
        :type_from(entry) => {
          from = entry
          tab.type("From mile", from.written())
        }
        :type_to(entry) => {
          to = entry
          tab.type("To mile", to.written())
        }
        :follow_link(start, end) => {
          (from, to) = (start, end)
          tab.visit("/?from={from.written()}&to={to.written()}".replace(" ", "%20"))
        }
        :click_away => tab.click(css("h1"))
        :reload => tab.reload()
      }

      expect_as_asked(tab, from, to)
    }
  })
}
