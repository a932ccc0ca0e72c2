import test_tabs { css, open_tab }
import server/scenarios { TestClient }
import ./account { joined, signed_in }
import ./main { play }

pub fn spring(name: PlaceName, marker: Marker) -> SourceDetails {
  SourceDetails { name, marker, kind: :spring, description: "" }
}

// Returns the new source's id.
pub fn add_spring(steward: TestClient, name: PlaceName, marker: Marker) -> Text {
  steward.send(Server.sources.add(spring(name, marker)))
}

test "a visitor sees the sources in walking order, whichever was added first"
    with scenarios, test_tabs {
  play(() => {
    steward = signed_in("admin")
    _ = add_spring(steward, "Oak Spring", 10.0)
    _ = add_spring(steward, "Elk Seep", 2.5)
    expect open_tab("/").texts(css("main li")) == ["2.5 Elk Seep", "10.0 Oak Spring"]
  })
}

test "a hiker can't add a source" with scenarios {
  play(() => {
    expect add_spring(joined("ann"), "Oak Spring", 10.0) fails e and e.kind is :forbidden
  })
}
