// The page follows other people's changes. These check that one never takes away what someone is
// in the middle of writing.
import test_tabs { css }
import server/scenarios { wait }
import ./account { joined }
import ./main { play }
import ./reports { report, report_weeks, reports_on }
import ./sources { add_spring }
import ./trail { trail_steward }

with scenarios, test_tabs

test "a hiker goes on editing the sixth report when someone adds a newer one" {
  play(() => {
    (oak, ann, bo) = (add_spring(trail_steward(), "Oak", 10.0), joined("ann"), joined("bo"))
    report_weeks(bo, oak, "FFFFF")
    _ = report(ann, oak, :dry, "2026-12-01")
    tab = ann.open_tab("/sources/{oak}")
    tab.click("Edit your report of Dec 1, 2026")
    tab.type("Note (optional)", "Only mud.")
    _ = report(bo, oak, :dry, "2027-03-01")
    wait(5s)
    expect tab.count(css("dialog")) == 1
    tab.click("Save")
    expect reports_on(ann, oak)[6].sighting.note == "Only mud."
  })
}
