import calls { Edit }
import test_tabs { BrowserTab, css, open_tab }
import server/scenarios { becomes_true, wait }
import ./account { joined, signed_in }
import ./helpers { add_oak_hinted_by_elk, add_two_flowing_springs, dry_distance }
import ./main { play }
import ./reports { report, report_weeks, reports_on, standing }
import ./sources { SourceDetails, add_spring, retire, spring }
import ./trail { describe_trail, ridge_trail, trail_steward }

with scenarios, test_tabs

test "an empty guide tells a steward how to start it" {
  play(() => {
    visitor = open_tab("/")
    expect visitor.is_visible("No water is listed yet")
      and not visitor.is_visible("Start the guide")
    steward = trail_steward().open_tab("/")
    steward.click("Start the guide")
    expect steward.address() == "/steward"
  })
}

test "a visitor sees the sources in walking order, each with its latest report" {
  play(() => {
    (steward, ann, bo) = (trail_steward(), joined("ann"), joined("bo"))
    (oak, elk) = (add_spring(steward, "Oak", 10.0), add_spring(steward, "Elk", 2.5))
    (fir, _) = (add_spring(steward, "Fir", 30.0), add_spring(steward, "Ash", 40.0))
    retire(steward, add_spring(steward, "Buried", 20.0))

    // The latest report on Elk isn't the last that was sent, and Oak's two disagree.
    _ = report(ann, elk, :flowing, "2027-02-28", note: "A liter a minute.")
    _ = report(bo, elk, :dry, "2027-02-25")
    _ = report(ann, oak, :dry, "2027-02-22")
    _ = report(bo, oak, :flowing, "2027-02-22")
    _ = report(ann, fir, :flowing, "2027-02-21")

    tab = open_tab("/")
    expect tab.texts(css(".stop .marker")) == ["2.5", "10.0", "30.0", "40.0"]
    expect tab.texts(css(".stop h3")) == ["Elk", "Oak", "Fir", "Ash"]
    expect tab.texts(css(".stop .latest .badge")) == ["Flowing", "Dry", "Was flowing", "No reports"]
    expect tab.texts(css(".stop .age"))
      == ["yesterday · Feb 28", "7 days ago · Feb 22", "8 days ago · Feb 21"]
    expect tab.texts(css(".stop .note")) == ["A liter a minute."]
  })
}

test "of two reports from one day that agree, the guide shows the note that was sent last" {
  play(() => {
    oak = add_spring(trail_steward(), "Oak", 10.0)
    _ = report(joined("ann"), oak, :flowing, "2027-03-01", note: "Strong.")
    _ = report(joined("bo"), oak, :flowing, "2027-03-01", note: "A drip by evening.")
    expect open_tab("/").texts(css(".stop .note")) == ["A drip by evening."]
  })
}

test "the guide gives the steward's description, and the year of a report from another" {
  play(() => {
    details = SourceDetails { ..spring("Oak", 10.0), description: "Under the bridge." }
    _ = report(joined("ann"), trail_steward().send(Server.sources.add(details)), :dry, "2026-02-27")
    tab = open_tab("/")
    expect tab.texts(css(".finding p")) == ["Under the bridge."]
    expect tab.texts(css(".stop .age"))[0].ends_with(" · Feb 27, 2026")
    tab.click(css(".stop h3 a"))
    expect tab.texts(css("hgroup .note")) == ["Under the bridge."]
  })
}

test "a report that's made from the guide is on the source beside its button" {
  play(() => {
    add_mixed_springs()
    tab = joined("bo").open_tab("/")
    tab.click("Report on Ash")
    tab.click(css("[value=dry]"))
    tab.click("Send report")
    expect tab.texts(css(".stop .latest .badge")) == ["Flowing", "Dry", "Dry", "Flowing", "Flowing"]
  })
}

test "an open guide follows new reports, and shows when they've grown old" {
  play(() => {
    (oak, tab) = (add_spring(trail_steward(), "Oak", 10.0), open_tab("/"))
    _ = report(joined("ann"), oak, :flowing, "2027-02-22")
    expect becomes_true(5s, () => tab.texts(css(".latest .badge")) == ["Flowing"])
    tab.hide()
    wait(24h)
    tab.show()
    expect becomes_true(5s, () => tab.texts(css(".latest .badge")) == ["Was flowing"])
  })
}

// Elk, Fir and Yew are flowing, Oak is dry, and Ash's report is old.
fn add_mixed_springs() {
  (steward, ann) = (trail_steward(), joined("ann"))
  _ = report(ann, add_spring(steward, "Elk", 8.0), :flowing, "2027-02-28")
  _ = report(ann, add_spring(steward, "Oak", 20.0), :dry, "2027-02-28")
  _ = report(ann, add_spring(steward, "Ash", 35.0), :flowing, "2027-02-21")
  _ = report(ann, add_spring(steward, "Fir", 52.5), :flowing, "2027-02-22")
  _ = report(ann, add_spring(steward, "Yew", 70.0), :flowing, "2027-03-01")
}

test "the guide shows the longest dry distance, and each carry" {
  play(() => {
    add_mixed_springs()
    tab = open_tab("/")
    expect tab.texts(css(".figure")) == ["44.5 mi", "3", "1", "1"]
    expect tab.is_visible("From Elk (mile 8.0) to Fir (mile 52.5)")
    expect tab.texts(css(".stop.driest h3")) == ["Elk", "Oak", "Ash"]
    expect tab.texts(css(".carry")) == [
      "Carry 44.5 mi to Fir",
      "Carry 17.5 mi to Yew",
      "Carry 30.0 mi to the end of your stretch",
    ]
  })
}

test "a dry distance isn't said to end at a source that's dry, or that nobody has seen lately" {
  play(() => {
    add_mixed_springs()
    expect open_tab("/?from=20&to=35").is_visible("From mile 20.0 to mile 35.0")
  })
}

test "of two dry walks that tie, the guide gives the same one whichever way it's walked" {
  play(() => {
    _ = add_two_flowing_springs()
    tab = open_tab("/?from=0&to=60")
    expect dry_distance(tab) == "30.0 mi" and tab.is_visible("From mile 0.0 to Elk (mile 30.0)")
    tab.click("Walk it the other way")
    expect dry_distance(tab) == "30.0 mi" and tab.is_visible("From Elk (mile 30.0) to mile 0.0")
  })
}

test "sources at one marker, or at an end of the stretch, add no carry of their own" {
  play(() => {
    add_mixed_springs()
    _ = report(
      signed_in("ann"),
      add_spring(signed_in("admin"), "Pipe", 52.5),
      :flowing,
      "2027-03-01",
    )
    tab = open_tab("/?from=8&to=70")
    expect tab.texts(css(".stop:has(.carry) h3")) == ["Elk", "Pipe"]
    expect tab.texts(css(".carry")) == ["Carry 44.5 mi to Fir", "Carry 17.5 mi to Yew"]
    expect tab.texts(css(".arch span")) == ["44.5", "17.5"]

    tab.click("Walk it the other way")
    expect tab.texts(css(".stop:has(.carry) h3")) == ["Yew", "Fir"]
    expect tab.texts(css(".carry")) == ["Carry 17.5 mi to Pipe", "Carry 44.5 mi to Elk"]
    expect tab.texts(css(".arch span")) == ["17.5", "44.5"]
    expect tab.is_visible("From Pipe (mile 52.5) to Elk (mile 8.0)")
  })
}

test "a hiker picks a stretch, turns it round, and keeps it in the address" {
  play(() => {
    add_mixed_springs()
    tab = open_tab("/")
    tab.type("From mile", "30")
    tab.type("To mile", "75")
    expect tab.texts(css(".figure")) == ["22.5 mi", "2", "0", "1"]
    expect tab.is_visible("From mile 30.0 to Fir (mile 52.5)")

    tab.click("Walk it the other way")
    tab.reload()
    expect tab.is_visible("Mile 75.0 to 30.0 · 45.0 mi · water as of Mar 1, 2027")
    expect tab.texts(css(".stop h3")) == ["Yew", "Fir", "Ash"]
    expect tab.texts(css(".stop.driest h3")) == ["Fir", "Ash"]
    expect tab.texts(css(".carry"))
      == ["Carry 17.5 mi to Fir", "Carry 22.5 mi to the end of your stretch"]

    tab.type("Minimum", "710")
    expect tab.value("To mile") == "71.0" and dry_distance(tab) == "4.0 mi"
    expect tab.is_visible("No source is listed in this stretch.")
  })
}

fn styles(tab: BrowserTab, class: Str) -> List<Text> {
  List.filled_by(
    tab.count(css(class)),
    i => tab.attribute(css("{class}:nth-child({i + 1})"), "style") else "",
  )
}

test "the drawing is to scale, and runs the way the stretch is walked" {
  play(() => {
    add_mixed_springs()
    tab = open_tab("/?from=80&to=30")
    expect styles(tab, ".pin") == ["left: 20%;", "left: 55%;", "left: 90%;"]
    expect styles(tab, ".arch") == [
      "left: 0%; width: 20%; height: 44.4%;",
      "left: 20%; width: 35%; height: 77.8%;",
      "left: 55%; width: 45%; height: 100%;",
    ]
    expect tab.count(css(".arch.driest:last-child")) == 1 and tab.count(css(".arch.driest")) == 1
    expect tab.count(css(".pin .is-flowing")) == 2
      and tab.count(css(".pin:last-child .is-unsure")) == 1

    expect tab.texts(css(".arch span")) == ["10.0", "17.5", "22.5"]
    expect tab.texts(css(".drawing .ends span")) == ["Mile 80.0", "Mile 30.0"]

    // A stretch with no length has nothing to draw.
    tab.type("To mile", "80")
    expect tab.count(css(".drawing")) == 0 and dry_distance(tab) == "0.0 mi"
  })
}

test "an old report gets a hint, which doesn't shorten the dry distance" {
  play(() => {
    (oak, _) = add_oak_hinted_by_elk()
    tab = open_tab("/")
    expect tab.texts(css(".stop:last-child .hint")) == [
      "Hint: may be flowing. Elk, 47.5 mi away, has dried up sooner in the past, and was flowing 7 days ago. This one flowed in all 4 past weeks when that one did and both were reported.",
    ]
    expect tab.texts(css(".figure")) == ["87.5 mi", "1", "0", "1"]
    expect tab.texts(css(".carry")) == ["Carry 87.5 mi to the end of your stretch"]
    expect tab.texts(css(".arch span")) == ["12.5", "87.5"]
    expect tab.is_visible("not seen lately, 1 with a hint")
    expect tab.count(css(".dot.is-hinted.is-unsure")) == 2
    expect tab.count(css(".pin .is-hinted")) == 1
      and tab.count(css(".pin:last-child .is-hinted")) == 1

    // The hint is still offered when its source is outside the stretch.
    tab.type("From mile", "50")
    expect tab.count(css(".hint")) == 1 and dry_distance(tab) == "50.0 mi"

    // Only someone who has been there can shorten it.
    _ = report(signed_in("ann"), oak, :flowing, "2027-03-01")
    expect becomes_true(5s, () => dry_distance(tab) == "40.0 mi")
    expect tab.count(css(".hint")) == 0
  })
}

test "of two sources that are equally near, the same one gives the hint whichever way it's walked" {
  play(() => {
    ((elk, oak), ann) = (add_two_flowing_springs(), joined("ann"))
    ash = add_spring(signed_in("admin"), "Ash", 45.0)
    for (id, weeks) in [(ash, "FFFF"), (elk, "FFFD"), (oak, "FFFD")] {
      report_weeks(ann, id, weeks, last_monday: "2027-02-08")
    }

    tab = open_tab("/")
    if each(false, true) { tab.click("Walk it the other way") }
    expect tab.texts(css(".stop:has(.hint) :is(h3, .hint a)")) == ["Ash", "Elk"]
    expect tab.has_text(css(".hint"), "Elk, 15.0 mi away") and dry_distance(tab) == "40.0 mi"
  })
}

test "a stop and its hint each lead to their own source" {
  play(() => {
    ((oak, elk), tab) = (add_oak_hinted_by_elk(), open_tab("/"))
    tab.click(css(".stop:last-child h3 a"))
    expect tab.address() == "/sources/{oak}"
    tab.click(css(".hint a"))
    expect tab.address() == "/sources/{elk}"
  })
}

test "every other link to a source leads to the one that it names" {
  play(() => {
    (oak, elk) = add_oak_hinted_by_elk()
    (screen, link, id) = each(
      ("/", ".pin:last-child", oak),
      ("/sources/{oak}", ".comparison a", elk),
      ("/seasons", ".source + .source a", oak),
      ("/my-reports", "tbody tr:first-child a", elk),
    )
    expect signed_in("ann").open_tab(screen).attribute(css(link), "href") == "/sources/{id}"
  })
}

type Setback = elk_dries | elk_grows_old | elk_is_retired | oak_was_once_dry | report_is_set_aside

test "a hint is withdrawn as soon as it has lost its grounds" {
  play(() => {
    ((oak, elk), bo) = (add_oak_hinted_by_elk(), joined("bo"))
    expect bo.send(Server.guide.source(oak)).stop.hint?.name == "Elk"
    match each(Setback.all) {
      :elk_dries => _ = report(bo, elk, :dry, "2027-02-22")
      :elk_grows_old => wait(24h)
      :elk_is_retired => retire(signed_in("admin"), elk)
      :oak_was_once_dry => _ = report(bo, oak, :dry, "2027-01-17")
      :report_is_set_aside => {
        steward = signed_in("admin")
        only_dry =
          copy (reports_on(steward, elk).first_where(it => it.sighting.flow is :dry) else never)
        id = only_dry.id else never
        steward.send(Server.reports.set_aside(id, standing(only_dry.sighting), "Mistaken."))
      }
    }

    expect bo.send(Server.guide.source(oak)).stop.hint is none
    expect bo.send(Server.guide.whole())?.stops.all(it => it.hint is none) == true
  })
}

test "a hint for a source that was last seen dry says so" {
  play(() => {
    (oak, _) = add_oak_hinted_by_elk()
    _ = report(joined("bo"), oak, :dry, "2027-02-16")
    tab = open_tab("/sources/{oak}")
    expect tab.texts(css(".summary .badge")) == ["Was dry"]
    expect tab.has_text(css(".hint"), "But this one was dry when it was last seen.")
  })
}

test "a retired source keeps its page and its reports, but gets no hint, even once it's edited" {
  play(() => {
    ((oak, _), steward) = (add_oak_hinted_by_elk(), signed_in("admin"))
    retire(steward, oak)
    _ = steward.send(
      Server.sources.update(oak, Edit.of(spring("Oak", 60.0), spring("Old Oak", 60.0)))
    )
    tab = signed_in("ann").open_tab("/sources/{oak}")
    expect tab.is_visible("A steward has retired this source, so it isn't in the guide.")
    expect tab.count(css(".reports li")) == 5 and tab.count(css(".hint")) == 0
    expect not tab.is_visible("Add a report") and not tab.is_visible("Add directions")
  })
}

test "a trail that's measured in kilometers says so" {
  play(() => {
    add_mixed_springs()
    describe_trail(signed_in("admin"), TrailDetails { ..ridge_trail(), unit: :kilometers })
    tab = open_tab("/")
    tab.type("To km", "60")
    expect dry_distance(tab) == "44.5 km" and tab.is_visible("From Elk (km 8.0) to Fir (km 52.5)")
    expect tab.texts(css(".carry"))[0] == "Carry 44.5 km to Fir"
  })
}

test "no screen speaks of miles on a trail that's measured in kilometers" {
  play(() => {
    (oak, _) = add_oak_hinted_by_elk()
    describe_trail(signed_in("admin"), TrailDetails { ..ridge_trail(), unit: :kilometers })
    tab = signed_in("ann").open_tab(each("/", "/sources/{oak}", "/my-reports"))
    shown = tab.screen().lower_ascii()
    expect shown.contains("km")
      and not shown.contains("mile")
      and not shown.words().list().has("mi")
  })
}
