import test_tabs { BrowserTab, css }
import server/scenarios { TestClient }
import ./account { joined }
import ./main { play }
import ./people { invited }
import ./reports { report, reports_on, standing }
import ./trail { trail_steward }
import ./guide

pub fn spring(name: PlaceName, marker: Marker) -> SourceDetails {
  SourceDetails { name, marker, kind: :spring, description: "" }
}

// Returns the new source's id.
pub fn add_spring(steward: TestClient, name: PlaceName, marker: Marker) -> Text {
  steward.send(Server.sources.add(spring(name, marker)))
}

pub fn listed(steward: TestClient, id: Str) -> ListedSource {
  copy (steward.send(Server.sources.list()).first_where(it => it.id == id) else panic("not listed"))
}

pub fn retire(steward: TestClient, id: Str) {
  steward.send(Server.sources.set_retired(Seen.of(listed(steward, id)), true))
}

test "a steward adds a source, moves it, retires it and brings it back" with scenarios, test_tabs {
  play(() => {
    steward = trail_steward()
    _ = add_spring(steward, "Oak Spring", 10.0)
    tab = steward.open_tab("/steward")
    tab.click("Add a source")
    tab.type("Name", "Elk Creek")
    tab.type(css("dialog [inputmode=decimal]"), "120")
    tab.type(css("dialog select"), "creek")
    tab.click("Add to the guide")
    expect tab.is_visible("The trail ends at 100.0.")
    tab.type(css("dialog [inputmode=decimal]"), "12")
    tab.click("Add to the guide")
    expect cells(tab, 1) == ["Oak Spring", "Elk Creek"] and cells(tab, 3) == ["Spring", "Creek"]

    tab.click("Edit Elk Creek")
    tab.type(css("dialog [inputmode=decimal]"), "1.2")
    tab.click("Save")
    expect cells(tab, 1) == ["Elk Creek", "Oak Spring"] and cells(tab, 2) == ["1.2", "10.0"]

    tab.click("Retire Oak Spring")
    tab.click("Retire it")
    expect cells(tab, 4) == ["In the guide", "Retired"]
    tab.click("Bring back Oak Spring")
    expect cells(tab, 4) == ["In the guide", "In the guide"]
  })
}

test "a pasted list is added whole or not at all, and adds no source twice"
    with scenarios, test_tabs {
  play(() => {
    steward = trail_steward()
    _ = add_spring(steward, "Oak", 10.0)
    tab = steward.open_tab("/steward")
    tab.click("Paste a list")
    tab.type("Sources to add", "30, Fir, creek\n400, Elk, tank")
    tab.click("Add them all")
    expect tab.is_visible("Line 2: the trail ends at 100.0.") and cells(tab, 1) == ["Oak"]

    tab.type("Sources to add", "30, Fir, creek\n4, Elk, tank\n10, Oak, spring\n4, Elk, tank")
    tab.click("Add them all")
    expect tab.is_visible("Added 2 new sources.") and cells(tab, 1) == ["Elk", "Oak", "Fir"]
  })
}

test "pasting a list again doesn't bring back a source that has been retired" with scenarios {
  play(() => {
    steward = trail_steward()
    retire(steward, add_spring(steward, "Oak", 10.0))
    expect steward.send(Server.sources.add_pasted("10, Oak, spring")) == 0
    expect steward.send(Server.guide.whole()) is none
  })
}

// The texts in a table's column, counting from 1.
pub fn cells(tab: BrowserTab, column: Int) -> List<Text> {
  tab.texts(css("tbody tr > :nth-child({column})"))
}

test "a steward whose screen is out of date can't undo another's edit" with scenarios {
  play(() => {
    steward = trail_steward()
    oak = listed(steward, add_spring(steward, "Oak", 10.0))
    _ = steward.send(Server.sources.update(oak.id, Edit.of(oak.details, spring("Oak", 11.0))))
    renaming = Server.sources.update(oak.id, Edit.of(oak.details, spring("Elm", 10.0)))
    expect steward.send(renaming) fails e and e.code == "changed_elsewhere"
    expect steward.send(Server.sources.set_retired(Seen.of(oak), true)) fails e
      and e.code == "changed_elsewhere"
  })
}

test "a steward needn't be an admin to look after sources and reports" with scenarios {
  play(() => {
    (_, (sam, _)) = (trail_steward(), invited("sam", :steward))
    oak = add_spring(sam, "Oak", 10.0)
    _ = report(joined("ann"), oak, :dry, "2027-03-01")
    shown = copy reports_on(sam, oak)[0]
    expect shown.byline.name == "ann" and sam.send(Server.account.me())?.is_steward == true
    sam.send(Server.reports.set_aside(shown.id else never, standing(shown.sighting), "Mistaken."))
    retire(sam, oak)
    expect listed(sam, oak).is_retired and reports_on(sam, oak)[0].set_aside == "Mistaken."
  })
}

test "a hiker can't add, edit or retire a source" with scenarios {
  play(() => {
    (steward, ann) = (trail_steward(), joined("ann"))
    oak = listed(steward, add_spring(steward, "Oak", 10.0))
    moving = Server.sources.update(oak.id, Edit.of(oak.details, spring("Oak", 11.0)))
    expect add_spring(ann, "Elm", 10.0) fails e and e.kind is :forbidden
    expect ann.send(Server.sources.add_pasted("1, Elm, tap")) fails e and e.kind is :forbidden
    expect ann.send(moving) fails e and e.kind is :forbidden
    expect ann.send(Server.sources.set_retired(Seen.of(oak), true)) fails e and e.kind is :forbidden
  })
}
