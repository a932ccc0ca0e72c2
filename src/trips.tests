// Scenes in which a hiker plans a trip along their stretch.
import test_tabs { BrowserTab, css, open_blank_tab, open_tab }
import server/scenarios { becomes_true, move_clock, wait }
import ./account { joined, signed_in }
import ./helpers { add_two_flowing_springs, dry_distance, message_for }
import ./main { play }
import ./reports { report, report_weeks }
import ./sources { add_spring }
import ./trail { TrailDetails, describe_trail, ridge_trail, trail_steward }

with scenarios, test_tabs

// Elk, Oak and Fir are flowing, with reports that are 1, 5 and 0 days old. Ash is dry, and Pine has
// a hint from Oak. This returns Fir's id.
fn add_trip_springs() -> Text {
  (steward, ann) = (trail_steward(), joined("ann"))
  _ = report(ann, add_spring(steward, "Elk", 15.0), :flowing, "2027-02-28")
  (oak, fir) = (add_spring(steward, "Oak", 40.0), add_spring(steward, "Fir", 60.0))
  report_weeks(ann, oak, "FFFDF.")
  _ = report(ann, oak, :flowing, "2027-02-24")
  _ = report(ann, fir, :flowing, "2027-03-01")
  _ = report(ann, add_spring(steward, "Ash", 70.0), :dry, "2027-03-01")
  report_weeks(ann, add_spring(steward, "Pine", 80.0), "FFFF..")
  fir
}

fn trip_address(start: Str = "2027-03-01", daily: Str = "20.0", liters: Str = "4.0") -> Text {
  "/?start={start}&daily={daily}&liters={liters}&camp=2.0&room=8.0"
}

const boxes: List<Text> = [
  "Start date",
  "Distance a day (mi)",
  "Liters a day",
  "Extra liters per dry camp",
  "Liters you can hold",
]

const not_counted =
  "Your trip isn't counted, since a value is missing or can't be used. This is the guide for today."

const number_wanted = "Enter a number from 0.1 to 99,999 with at most one decimal place."

// Each box that's marked as invalid, with the message that it points a screen reader to.
fn refusals(tab: BrowserTab) -> List<(Text, Text)> {
  boxes.filter_map(box => message_for(tab, box).map(message => (copy box, message)))
}

// All that the guide says of the water, which leaves out the boxes and the notice.
fn guide_shown(tab: BrowserTab) -> List<Text> {
  tab.texts(css("hgroup, .figures, .trip-summary, .drawing, .stops"))
}

test "a hiker types a trip, sees when they reach each source, and sends the link to a visitor" {
  play(() => {
    _ = add_trip_springs()
    tab = signed_in("ann").open_tab("/")
    expect refusals(tab) == [] and not tab.is_visible(not_counted)
    expect tab.has_text(css("form.trip"), "anyone with the link can tell where you'll be")
    for i, typed in ["2027-03-01", "20", "4", "2", "8"] { tab.type(boxes[i], typed) }
    expect tab.address() == trip_address()
      and refusals(tab) == []
      and not tab.is_visible(not_counted)
    expect tab.texts(css(".arrival"))
      == ["Arrive Mar 1", "Arrive Mar 2", "Arrive Mar 3", "Arrive Mar 4", "Arrive Mar 4"]
    expect tab.texts(css(".last-day dd")) == ["Mar 5, 2027", "of a trip of 5 days"]
    expect tab.texts(css(".given")) == [
      "Starting on Mar 1, 2027, at 20.0 mi and 4.0 liters a day, with 2.0 liters for a dry camp, and room for 8.0 liters.",
    ]

    visitor = open_tab(tab.address(), browser: "home")
    expect guide_shown(visitor) == guide_shown(tab)
    expect boxes.map(box => visitor.value(box)) == ["2027-03-01", "20.0", "4.0", "2.0", "8.0"]
  })
}

test "a trip may be past, and needs neither of its last two values" {
  play(() => {
    _ = add_trip_springs()
    tab = open_tab("/?from=60&to=15&start=1999-12-31&daily=30&liters=3")
    expect tab.texts(css(".arrival"))
      == ["Arrive Dec 31, 1999", "Arrive Dec 31, 1999", "Arrive Jan 1, 2000"]
    expect tab.has_text(
      css(".given"),
      "0.0 liters for a dry camp, and no limit on what you can hold.",
    )
  })
}

test "a trip with a value that's refused isn't counted, and the value stays in its box" {
  set_time_limit(120s)
  play(() => {
    _ = add_trip_springs()
    tab = open_tab("/")
    todays = guide_shown(tab)
    expect dry_distance(tab) == "40.0 mi"
    for (at, typed, wanted) in [
      (0, "2100-01-01", "Enter a date from 1950 to 2099."),
      (0, "", "Enter a date from 1950 to 2099."),
      (1, "0", number_wanted),
      (1, "12.25", number_wanted),
      (1, "abc", number_wanted),
      (
        1,
        "0.2",
        "Enter a longer distance, or shorten the stretch. A trip can take up to 366 days.",
      ),
      (2, "", number_wanted),
      (3, "-1", "Enter a number from 0 to 99,999 with at most one decimal place."),
      (4, "0", number_wanted),
    ] {
      tab.visit(trip_address(start: "2027-03-03"))
      tab.type(boxes[at], typed)
      expect tab.value(boxes[at]) == typed and refusals(tab) == [(boxes[at], Text(wanted))]
      expect guide_shown(tab) == todays and tab.is_visible(not_counted)
    }

    tab.visit("/?room=8")
    expect refusals(tab).map(it => it.0) == boxes[..3]
    expect guide_shown(tab) == todays and tab.is_visible(not_counted)
  })
}

test "a link's 30 February stays in its box until it's corrected, and the print says so" {
  play(() => {
    _ = add_trip_springs()
    start = each("2027-02-30", "0000-01-01")
    tab = open_tab(trip_address(start: start))
    expect tab.value("Start date") == start
    expect refusals(tab) == [("Start date", "Enter a date from 1950 to 2099, such as 2027-03-31.")]
    expect guide_shown(tab) == guide_shown(open_tab("/"))

    tab.set_printing(true)
    expect tab.is_visible(not_counted)
    tab.set_printing(false)

    tab.type("Start date", "2027-02-28")
    expect tab.is_focused("Start date") and not tab.is_visible(not_counted)
    expect tab.texts(css(".last-day .answer")) == ["Mar 4, 2027"]
  })
}

test "a good trip shows nothing while an end of the stretch can't be read" {
  play(() => {
    _ = add_trip_springs()
    tab = open_tab("{trip_address()}&to=80.25")
    expect guide_shown(tab) == ["Ridge Trail"] and refusals(tab) == []
    expect tab.is_visible("No stretch is shown until both of its ends can be read.")
  })
}

test "a trip's numbers are read in the hiker's language, and old typing never overrides a link" {
  play(() => {
    _ = add_trip_springs()
    tab = open_blank_tab()
    tab.set_language("de")
    tab.visit(trip_address())
    tab.type("Liters a day", "3,5")
    tab.type("Start date", "2027-03-02")
    changed = tab.address()
    expect changed.contains("liters=3.5") and changed.contains("start=2027-03-02")

    screens: List<Text> = each(["Guide"], ["Seasons", "Guide"])
    for screen in screens { tab.click(screen) }
    expect boxes.all(box => tab.value(box) == "") and tab.address() == "/"
    for _ in screens { tab.back() }
    tab.reload()
    expect tab.address() == changed and tab.value("Start date") == "2027-03-02"
  })
}

test "a date that's typed a key at a time isn't counted until it's a real one" {
  play(() => {
    _ = add_trip_springs()
    tab = open_tab("/")
    tab.focus("Start date")
    for key in "02302027".chars { tab.press("{key}") }
    tab.focus("Liters you can hold")
    expect tab.is_visible(not_counted) and refusals(tab).map(it => it.0) == boxes[..3]

    // Only the month is typed again, so the rest has stayed.
    tab.focus("Start date")
    tab.press("3")
    expect tab.address() == "/?start=2027-03-30"
  })
}

test "a source is water on a trip until its report would be 8 days old on arrival" {
  play(() => {
    _ = add_trip_springs()
    tab = open_tab(trip_address(start: "2027-03-02"))
    expect tab.texts(css(".figure")) == ["40.0 mi", "3", "1", "1"]
    expect tab.count(css(".too-old, .todays")) == 0
    expect tab.texts(css(".arch span")) == ["15.0", "25.0", "20.0", "40.0"]

    tab.type("Start date", "2027-03-03")
    expect tab.texts(css(".stop:has(.too-old) :is(h3, .too-old)"))
      == ["Oak", "This report will be 8 days old when you arrive, so it isn't counted as water."]
    expect tab.texts(css(".figure")) == ["45.0 mi", "3", "1", "1"]
    expect tab.texts(css(".todays")) == ["That's on your trip. Today it's 40.0 mi."]
    expect tab.is_visible("From Elk (mile 15.0) to Fir (mile 60.0)")
    expect tab.texts(css(".arch span")) == ["15.0", "45.0", "40.0"]
    expect tab.texts(css(".stop:has(.dot.is-flowing) h3")) == ["Elk", "Fir"]
    expect tab.count(css(".pin .is-flowing")) == 2

    // Ash's report will be old too, but it's still the last that anyone knows.
    tab.type("Start date", "2027-03-09")
    expect tab.texts(css(".figure")) == ["100.0 mi", "3", "1", "1"]
    expect tab.texts(css(".stop:has(.too-old) h3")) == ["Elk", "Oak", "Fir"]
    expect tab.texts(css(".stop:has(.dot.is-dry) h3")) == ["Ash"]

    tab.type("To mile", "60")
    expect tab.is_visible("From mile 0.0 to mile 60.0")
  })
}

test "a trip in the past doesn't bring back a report that's old today" {
  play(() => {
    _ = add_trip_springs()
    tab = open_tab(trip_address(start: "2027-02-08"))
    expect tab.texts(css(".stop:has(.dot.is-flowing) h3")) == ["Elk", "Oak", "Fir"]
    expect tab.texts(css(".figure")) == ["40.0 mi", "3", "1", "1"]
  })
}

test "a hint stays only if its report is still recent when the hinted source is reached" {
  play(() => {
    _ = add_trip_springs()
    tab = open_tab(trip_address())
    expect tab.count(css(".hint, .is-hinted")) == 0 and not tab.screen().contains("with a hint")

    // Pine is then reached on 3 March, when Oak's report is 7 days old.
    tab.type("From mile", "20")
    expect tab.texts(css(".stop:has(.hint) h3")) == ["Pine"]
      and tab.texts(css(".hint a")) == ["Oak"]
  })
}

// Each row of the list, as its marker and then its name or what happens there.
fn rows(tab: BrowserTab) -> List<Text> {
  tab.texts(css(".stops :is(.marker, h3, .night p, .start .latest)"))
    .chunks(2)
    .map(row => row.join(" "))
}

test "the nights are listed in walking order, and are dry unless they're right at water" {
  play(() => {
    _ = add_trip_springs()
    tab = open_tab(trip_address())
    expect rows(tab) == [
      "0.0 Set off on Mar 1",
      "15.0 Elk",
      "20.0 Night of Mar 1 Dry camp",
      "40.0 Oak",
      "40.0 Night of Mar 2",
      "60.0 Fir",
      "60.0 Night of Mar 3",
      "70.0 Ash",
      "80.0 Pine",
      "80.0 Night of Mar 4 Dry camp",
    ]
    expect tab.texts(css(".night.driest .marker")) == ["60.0", "80.0"]

    // Oak's report will be old by then.
    tab.type("Start date", "2027-03-03")
    expect rows(tab)[4] == "40.0 Night of Mar 4 Dry camp"

    // A hint isn't water to camp at.
    tab.type("Start date", "2027-03-01")
    tab.click("Walk it the other way")
    expect tab.texts(css(".stop:has(.hint) :is(h3, .arrival)")) == ["Pine", "Arrive Mar 1"]
    expect rows(tab)[1..4] == ["80.0 Pine", "80.0 Night of Mar 1 Dry camp", "70.0 Ash"]
  })
}

test "a stretch with no source still has its nights, and there's none at its end" {
  play(() => {
    _ = add_trip_springs()
    tab = open_tab("{trip_address(daily: "4")}&from=0&to=12")
    expect rows(tab)[1..] == ["4.0 Night of Mar 1 Dry camp", "8.0 Night of Mar 2 Dry camp"]
  })
}

fn liters(tab: BrowserTab) -> List<Text> {
  tab.texts(css(".load > :first-child"))
    .map(it => it.replace("Leave with ", "").replace(" liters", ""))
}

fn too_heavy(tab: BrowserTab) -> List<Text> { tab.texts(css(".overloads .answer")) }

const from_the_first: List<Text> = [
  "Carry 15.0 mi to Elk (mile 15.0), arriving Mar 1",
  "Leave with 3.0 liters.",
  "Carry 25.0 mi to Oak (mile 40.0), arriving Mar 2",
  "Leave with 7.0 liters, allowing for 1 dry camp.",
  "Carry 20.0 mi to Fir (mile 60.0), arriving Mar 3",
  "Leave with 4.0 liters.",
  "Carry 40.0 mi to the end of your stretch (mile 100.0), arriving Mar 5",
  "Leave with 10.0 liters, allowing for 1 dry camp. Too heavy: that's 2.0 liters more than you can hold.",
]

test "each carry gives its liters and its end, and says if it's too heavy" {
  play(() => {
    _ = add_trip_springs()
    tab = open_tab(trip_address())
    expect tab.texts(css(".carry, .load")) == from_the_first and tab.count(css(".too-heavy")) == 1
    expect tab.texts(css(".heaviest dd")) == ["10.0 liters", "From Fir (mile 60.0) to mile 100.0"]
    expect too_heavy(tab) == ["1 carry"] and dry_distance(tab) == "40.0 mi"

    tab.type("Liters you can hold", "10")
    expect too_heavy(tab) == ["0 carries"] and tab.count(css(".too-heavy")) == 0
    tab.type("Liters you can hold", "")
    expect too_heavy(tab) == [] and liters(tab) == ["3.0", "7.0", "4.0", "10.0"]
  })
}

test "a trip's numbers aren't cut to the trail's length, as a stretch's ends are" {
  play(() => {
    _ = add_two_flowing_springs()
    tab = open_tab("/?start=2027-03-01&daily=125&liters=500&room=150")
    expect tab.texts(css(".last-day dd")) == ["Mar 1, 2027", "of a trip of 1 day"]
    expect tab.count(css(".night")) == 0 and too_heavy(tab) == ["1 carry"]
    expect tab.texts(css(".load")) == [
      "Leave with 120.0 liters.",
      "Leave with 120.0 liters.",
      "Leave with 160.0 liters. Too heavy: that's 10.0 liters more than you can hold.",
    ]
  })
}

test "a later start joins the carries on each side of a report that will be old" {
  play(() => {
    _ = add_trip_springs()
    tab = open_tab(trip_address(start: "2027-03-02"))
    expect liters(tab) == ["3.0", "7.0", "4.0", "10.0"]

    tab.type("Start date", "2027-03-03")
    expect tab.texts(css(".carry"))[1] == "Carry 45.0 mi to Fir (mile 60.0), arriving Mar 5"
    expect liters(tab) == ["3.0", "13.0", "10.0"] and too_heavy(tab) == ["2 carries"]

    tab.type("Start date", "2027-03-09")
    expect tab.texts(css(".carry"))
      == ["Carry 100.0 mi to the end of your stretch (mile 100.0), arriving Mar 13"]
    expect liters(tab) == ["28.0"]
  })
}

test "turned round, a tenth of a mile a day decides whether Oak is water" {
  play(() => {
    _ = add_trip_springs()
    tab = open_tab(trip_address())
    tab.click("Walk it the other way")
    expect liters(tab) == ["10.0", "4.0", "7.0", "3.0"]
    expect tab.texts(css(".heaviest dd"))[1] == "From mile 100.0 to Fir (mile 60.0)"

    tab.type("Distance a day (mi)", "19.9")
    expect tab.texts(css(".stop:has(.too-old) :is(h3, .arrival)")) == ["Oak", "Arrive Mar 4"]
    expect tab.count(css(".night .badge", text: "Dry camp")) == 5
    expect liters(tab) == ["12.1", "13.1", "5.1"]
  })
}

test "the heaviest carry needn't be the longest" {
  play(() => {
    _ = add_trip_springs()
    tab = open_tab("{trip_address(daily: "32")}&from=10&to=60")
    expect tab.texts(css(".night .marker")) == ["42.0"] and liters(tab) == ["0.7", "3.2", "4.5"]
    expect tab.texts(css(".arch span")) == ["5.0", "25.0", "20.0"]
    expect dry_distance(tab) == "25.0 mi"
    expect tab.texts(css(".heaviest dd"))
      == ["4.5 liters", "From Oak (mile 40.0) to Fir (mile 60.0)"]

    tab.type("Extra liters per dry camp", "")
    expect liters(tab) == ["0.7", "3.2", "2.5"]
  })
}

test "of carries that tie once they're rounded, the heaviest is the first that's walked" {
  play(() => {
    _ = add_trip_springs()
    tab = open_tab("{trip_address(daily: "100")}&from=21&to=60")
    expect liters(tab) == ["0.8", "0.8"]
    expect tab.texts(css(".heaviest dd"))[1] == "From mile 21.0 to Oak (mile 40.0)"
    tab.click("Walk it the other way")
    expect tab.texts(css(".heaviest dd"))[1] == "From Fir (mile 60.0) to Oak (mile 40.0)"
  })
}

test "the first carry is shown once, under any water that's right at the start" {
  play(() => {
    _ = add_trip_springs()
    tab = open_tab("{trip_address()}&from=40&to=60")
    expect tab.texts(css("li:has(.carry) h3")) == ["Oak"] and liters(tab) == ["4.0"]

    tab.type("Start date", "2027-03-04")
    expect tab.count(css(".start .carry")) == 1 and liters(tab) == ["4.0"]

    tab.type("To mile", "40")
    expect tab.count(css(".carry, .night, .heaviest")) == 0
    expect tab.texts(css(".last-day dd")) == ["Mar 4, 2027", "of a trip of 1 day"]
  })
}

test "with no signal, a trip follows the passing days, and can still be changed" {
  play(() => {
    _ = add_trip_springs()
    tab = open_tab(trip_address())
    tab.set_network(:offline)
    move_clock(3 * 24h)
    wait(6s)
    expect tab.texts(css(".stop:nth-child(4) :is(h3, .arrival, .badge)"))
      == ["Oak", "Arrive Mar 2", "Was flowing"]
    expect liters(tab) == ["3.0", "13.0", "10.0"] and tab.count(css(".too-old, .todays")) == 0

    tab.type("Liters a day", "5")
    expect liters(tab) == ["3.8", "15.3", "12.0"] and tab.address().contains("liters=5.0")
  })
}

test "a visitor's trip follows a new report, and a change of unit" {
  play(() => {
    fir = add_trip_springs()
    tab = open_tab(trip_address())
    _ = report(joined("bo"), fir, :dry, "2027-03-01")
    expect becomes_true(5s, () => liters(tab) == ["3.0", "7.0", "16.0"])
    expect tab.texts(css(".stop:has(.too-heavy) :is(h3, .carry, .load)")) == [
      "Oak",
      "Carry 60.0 mi to the end of your stretch (mile 100.0), arriving Mar 5",
      "Leave with 16.0 liters, allowing for 2 dry camps. Too heavy: that's 8.0 liters more than you can hold.",
    ]

    describe_trail(signed_in("admin"), TrailDetails { ..ridge_trail(), unit: :kilometers })
    expect becomes_true(5s, () => tab.is_visible("Distance a day (km)"))
    expect tab.value("Distance a day (km)") == "20.0" and liters(tab) == ["3.0", "7.0", "16.0"]
    shown = tab.screen().lower_ascii()
    expect not shown.contains("mile") and not shown.words().list().has("mi")
  })
}

test "the whole trip shows on a narrow phone, and in print" {
  play(() => {
    _ = add_trip_springs()
    tab = open_tab(trip_address(start: "2027-03-03"))
    if each(false, true) { tab.set_printing(true) } else { tab.resize(320, 800) }
    expect not tab.overflows_horizontally(css("html"))
    expect tab.texts(css(".answer, .given, .start .latest, .arrival, .carry, .load, .night p")) == [
      "Mar 7, 2027",
      "13.0 liters",
      "2 carries",
      "Starting on Mar 3, 2027, at 20.0 mi and 4.0 liters a day, with 2.0 liters for a dry camp, and room for 8.0 liters.",
      "Set off on Mar 3",
      "Carry 15.0 mi to Elk (mile 15.0), arriving Mar 3",
      "Leave with 3.0 liters.",
      "Arrive Mar 3",
      "Carry 45.0 mi to Fir (mile 60.0), arriving Mar 5",
      "Leave with 13.0 liters, allowing for 2 dry camps. Too heavy: that's 5.0 liters more than you can hold.",
      "Night of Mar 3 Dry camp",
      "Arrive Mar 4",
      "Night of Mar 4 Dry camp",
      "Arrive Mar 5",
      "Carry 40.0 mi to the end of your stretch (mile 100.0), arriving Mar 7",
      "Leave with 10.0 liters, allowing for 1 dry camp. Too heavy: that's 2.0 liters more than you can hold.",
      "Night of Mar 5",
      "Arrive Mar 6",
      "Arrive Mar 6",
      "Night of Mar 6 Dry camp",
    ]

    expect tab.has_text(css("main > section"), "They have no margin")
  })
}

test "a trip can be begun with no signal, and stays when its hiker sends a report" {
  play(() => {
    _ = add_trip_springs()
    tab = joined("bo").open_tab("/")
    tab.set_network(:offline)
    for i, typed in ["2027-03-01", "20", "4", "2", "8"] { tab.type(boxes[i], typed) }
    tab.press_in("Liters a day", "enter")
    expect tab.texts(css(".carry, .load")) == from_the_first

    tab.set_network(:ok)
    tab.click("Report on Pine")
    tab.click(css("[value=flowing]"))
    tab.click("Send report")
    expect liters(tab) == ["3.0", "7.0", "4.0", "4.0", "4.0"] and tab.address() == trip_address()
  })
}
