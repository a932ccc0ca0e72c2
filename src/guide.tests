import test_tabs { css, open_tab }
import server/scenarios { becomes_true, wait }
import ./account { joined }
import ./main { play }
import ./reports { report }
import ./sources { add_spring, retire }
import ./trail { trail_steward }

with scenarios, test_tabs

test "an empty guide tells a steward how to start it" {
  play(() => {
    visitor = open_tab("/")
    expect visitor.is_visible("No water is listed yet")
      and not visitor.is_visible("Start the guide")
    steward = trail_steward().open_tab("/")
    steward.click("Start the guide")
    expect steward.address() == "/steward"
  })
}

test "a visitor sees the sources in walking order, each with its latest report" {
  play(() => {
    (steward, ann, bo) = (trail_steward(), joined("ann"), joined("bo"))
    (oak, elk) = (add_spring(steward, "Oak", 10.0), add_spring(steward, "Elk", 2.5))
    (fir, _) = (add_spring(steward, "Fir", 30.0), add_spring(steward, "Ash", 40.0))
    retire(steward, add_spring(steward, "Buried", 20.0))

    // The latest report on Elk isn't the last that was sent, and Oak's two disagree.
    _ = report(ann, elk, :flowing, "2027-02-28", note: "A liter a minute.")
    _ = report(bo, elk, :dry, "2027-02-25")
    _ = report(ann, oak, :dry, "2027-02-22")
    _ = report(bo, oak, :flowing, "2027-02-22")
    _ = report(ann, fir, :flowing, "2027-02-21")

    tab = open_tab("/")
    expect tab.texts(css(".stop .marker")) == ["2.5", "10.0", "30.0", "40.0"]
    expect tab.texts(css(".stop h3")) == ["Elk", "Oak", "Fir", "Ash"]
    expect tab.texts(css(".stop .latest .badge")) == ["Flowing", "Dry", "Was flowing", "No reports"]
    expect tab.texts(css(".stop .age"))
      == ["yesterday · Feb 28", "7 days ago · Feb 22", "8 days ago · Feb 21"]
    expect tab.texts(css(".stop .note")) == ["A liter a minute."]
  })
}

test "an open guide follows new reports, and shows when they've grown old" {
  play(() => {
    (oak, tab) = (add_spring(trail_steward(), "Oak", 10.0), open_tab("/"))
    _ = report(joined("ann"), oak, :flowing, "2027-02-22")
    expect becomes_true(5s, () => tab.texts(css(".latest .badge")) == ["Flowing"])
    tab.hide()
    wait(24h)
    tab.show()
    expect becomes_true(5s, () => tab.texts(css(".latest .badge")) == ["Was flowing"])
  })
}
