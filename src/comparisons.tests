import test_tabs { css, open_tab }
import server/scenarios
import ../share/markers { Marker }
import ./account { joined, signed_in }
import ./helpers { add_oak_hinted_by_elk }
import ./main { play }
import ./reports { report, report_weeks }
import ./sources { add_spring }
import ./trail { trail_steward }
import ./guide

with scenarios

test "a source's page says why each neighbor can or can't give it a hint" with test_tabs {
  play(() => {
    ((oak, _), steward, bo) = (add_oak_hinted_by_elk(), signed_in("admin"), joined("bo"))
    report_weeks(bo, oak, "D.......")
    report_weeks(bo, add_spring(steward, "River", 61.0), "FFFFF.F")
    report_weeks(bo, add_spring(steward, "Lake", 57.0), "FFFFD...")
    report_weeks(bo, add_spring(steward, "Seep", 62.0), "FMD...F")
    report_weeks(bo, add_spring(steward, "New", 60.5), "F")

    tab = open_tab("/sources/{oak}")
    expect tab.texts(css(".comparison h3")) == ["Elk", "River", "Seep", "Lake"]
    expect tab.texts(css(".comparison .distance"))
      == ["47.5 mi away", "1.0 mi away", "2.0 mi away", "3.0 mi away"]
    expect tab.texts(css(".comparison .reason")) == [
      "Oak flowed in all 4 weeks when Elk did, and in 1 week when Elk was dry.",
      "They flowed together in 5 weeks, but there's no past week when River was only seen dry and Oak only flowing.",
      "They flowed together in 2 weeks, and a hint needs 3.",
      "Oak was seen dry in 1 week when Lake flowed, so Lake says nothing about it.",
    ]
    expect List.filled_by(
      4,
      i => tab.attribute(css(".comparison:nth-child({i + 1}) .dot"), "data-tip") else "",
    ) == ["Now flowing", "Now flowing", "Now flowing", "Now unsure"]
    expect tab.texts(css(".comparison .badge")) == ["Dries up sooner"]

    seep = ".comparison:nth-child(3)"
    expect List.filled_by(
      3,
      i => tab.attribute(css("{seep} .week:nth-child({i + 1})"), "data-tip") else "",
    )
      == [
        "Week of Jan 11, 2027: Oak flowing, Seep flowing",
        "Week of Jan 18, 2027: Oak flowing, Seep both flowing and dry",
        "Week of Jan 25, 2027: Oak flowing, Seep dry",
      ]
    expect tab.count(css("{seep} .cell:first-child.is-flowing")) == 3
    expect tab.count(css("{seep} .week:last-child .cell:last-child.is-dry")) == 1
  })
}

test "a neighbor that was dry for part of a week isn't said never to have been dry" with test_tabs {
  play(() => {
    steward = trail_steward()
    (oak, elk) = (add_spring(steward, "Oak", 1.0), add_spring(steward, "Elk", 2.0))
    (ours, theirs) = each(("FFFF", "FFFM"), ("FFFM", "FFFD"))
    report_weeks(steward, oak, ours)
    report_weeks(steward, elk, theirs)
    expect open_tab("/sources/{oak}")
      .texts(css(".comparison .reason"))[0]
      .ends_with("but there's no past week when Elk was only seen dry and Oak only flowing.")
  })
}

test "only six are compared, and the one that gives the hint is always among them" {
  play(() => {
    ((oak, _), steward, bo) = (add_oak_hinted_by_elk(), signed_in("admin"), joined("bo"))
    for step in 1..=7 {
      report_weeks(bo, add_spring(steward, "{step}", Marker(60 + step)), "F..")
    }

    names = bo.send(Server.guide.source(oak)).comparisons.map(it => it.name)
    expect names == ["Elk", "1", "2", "3", "4", "5"]
  })
}

test "the weeks behind a comparison are past ones, from the earliest, whenever they were reported" {
  play(() => {
    steward = trail_steward()
    (oak, elk) = (add_spring(steward, "Oak", 1.0), add_spring(steward, "Elk", 2.0))
    for day in ["2027-02-28", "2027-03-01", "2027-01-06"] {
      _ = report(steward, oak, :flowing, day)
      _ = report(steward, elk, :flowing, day)
    }

    shared = copy steward.send(Server.guide.source(oak)).comparisons[0].weeks
    expect shared.map(it => "{it.monday}") == ["2027-01-04", "2027-02-22"]
  })
}
