import test_tabs { BrowserTab, css, open_tab }
import server/scenarios { anonymous }
import ./account { joined }
import ./main { play }
import ./reports { report, report_weeks }
import ./sources { add_spring }
import ./trail { trail_steward }

with scenarios

// The look and the column of each week in a row, counting from 1.
fn drawn_weeks(tab: BrowserTab, source_id: Str) -> List<Text> {
  cells = `.source:has([href$="` + source_id + `"]) .cell`
  List.filled_by(tab.count(css(cells)), i => {
    cell = css("{cells}:nth-child({i + 1})")
    flow =
      ["flowing", "dry", "mixed"].filter(it => tab.attribute(cell, "class")?.contains(it) == true)
    "{flow.join("")} {tab.attribute(cell, "style") else ""}"
  })
}

test "the chart puts each week in its place, and can be ordered by which dried first"
    with test_tabs {
  play(() => {
    (steward, ann) = (trail_steward(), joined("ann"))
    (oak, elk) = (add_spring(steward, "Oak", 5.0), add_spring(steward, "Elk", 9.0))
    fir = add_spring(steward, "Fir", 1.0)
    report_weeks(ann, oak, "F.D")
    report_weeks(ann, elk, "FMD")
    _ = report(ann, fir, :flowing, "2027-03-01")
    _ = report(ann, fir, :dry, "2025-01-01")

    tab = open_tab("/seasons")
    expect tab.texts(css(".source a")) == ["Fir", "Oak", "Elk"]
    expect tab.texts(css(".source .first-dry")) == ["—", "Feb 22", "Feb 15"]
    expect drawn_weeks(tab, fir) == ["flowing grid-column: 52;"]
    expect drawn_weeks(tab, oak) == ["flowing grid-column: 49;", "dry grid-column: 51;"]
    expect drawn_weeks(tab, elk)[1] == "mixed grid-column: 50;"
    tab.click("First to dry")
    expect tab.texts(css(".source a")) == ["Elk", "Oak", "Fir"]

    expect tab.texts(css("option")) == ["Past 52 weeks", "2027", "2025"]
    tab.type("Period", "2025")
    expect tab.attribute(css(".months span", text: "Mar"), "style") == "grid-column: 10;"
    expect drawn_weeks(tab, fir) == ["dry grid-column: 1;"] and drawn_weeks(tab, oak).is_empty()
  })
}

test "the chart says which year it shows, even if that has no reports" with test_tabs {
  play(() => {
    _ = report(joined("ann"), add_spring(trail_steward(), "Oak", 5.0), :dry, "2025-06-01")
    tab = open_tab("/seasons?year=2026")
    expect tab.value("Period") == "2026"
    expect tab.texts(css("option")) == ["Past 52 weeks", "2026", "2025"]
  })
}

test "a year has 52 weeks or 53, and a guide with no sources has no rows" {
  play(() => {
    (short, long) =
      (anonymous().send(Server.seasons.chart(2025)), anonymous().send(Server.seasons.chart(2026)))
    expect short.mondays.size == 52 and "{short.mondays[0]}" == "2024-12-30"
    expect long.mondays.size == 53 and long.rows.is_empty()
  })
}
