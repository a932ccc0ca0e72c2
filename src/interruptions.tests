// The page follows other people's changes. These check that one never takes away what someone is
// in the middle of writing.
import test_tabs { css }
import server/scenarios { wait }
import ./account { joined }
import ./directions
import ./main { play }
import ./people { invited }
import ./reports { report, report_weeks, reports_on }
import ./sources { add_spring }
import ./trail { trail_steward }

with scenarios, test_tabs

test "a hiker goes on editing the sixth report when someone adds a newer one" {
  play(() => {
    (oak, ann, bo) = (add_spring(trail_steward(), "Oak", 10.0), joined("ann"), joined("bo"))
    report_weeks(bo, oak, "FFFFF")
    _ = report(ann, oak, :dry, "2026-12-01")
    tab = ann.open_tab("/sources/{oak}")
    tab.click("Edit your report of Dec 1, 2026")
    tab.type("Note (optional)", "Only mud.")
    _ = report(bo, oak, :dry, "2027-03-01")
    wait(5s)
    expect tab.count(css("dialog")) == 1
    tab.click("Save")
    expect reports_on(ann, oak)[6].sighting.note == "Only mud."
  })
}

// Each is a screen, the button that opens a form there, and a box in that form. The steward's own
// report is the last that its source's page shows at first.
fn forms(source_id: Str) -> List<(Text, Text, Text)> {
  source: Text = "/sources/{source_id}"
  [
    ("/", "Report on Oak", "Note (optional)"),
    (source, "Add a report", "Note (optional)"),
    (source, "Edit your report of Dec 1, 2026", "Note (optional)"),
    (source, "Set aside the report of Dec 1, 2026 from you", "Reason"),
    (source, "Edit your directions", "Your directions"),
    ("/my-reports", "Edit your report on Oak of Dec 1, 2026", "Note (optional)"),
    ("/people", "Clear up after dee@example.com", "Reason"),
    ("/steward", "Edit Oak", "Description"),
    ("/steward", "Paste a list", "Sources to add"),
  ]
}

test "every form stays open with its text while others add reports, directions and sources" {
  set_time_limit(120s)
  play(() => {
    (steward, bo) = (trail_steward(), joined("bo"))
    oak = add_spring(steward, "Oak", 10.0)
    report_weeks(bo, oak, "FFFFF")
    _ = report(steward, oak, :dry, "2026-12-01")
    _ = steward.send(Server.directions.add(oak, "North."))
    steward.send(Server.people.set_disabled(invited("dee").1, true))

    (screen, button, box) = each(forms(oak))
    tab = steward.open_tab(screen)
    tab.click(button)
    tab.type(box, "Half a thou")

    report_weeks(joined("cy"), oak, "DDDDDDD")
    _ = bo.send(Server.directions.add(oak, "South."))
    _ = add_spring(steward, "Elk", 1.0)
    wait(5s)
    expect tab.is_visible(box) and tab.value(box) == "Half a thou" and tab.is_focused(box)
  })
}
