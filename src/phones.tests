// Scenes that measure a source's page, on phones and on a wide screen.
import calls { Seen }
import test_tabs { BoundingBox, BrowserTab, css }
import server/scenarios { TestClient }
import ./account { signed_in }
import ./helpers { add_oak_hinted_by_elk }
import ./main { play }
import ./reports { report, reports_on, standing }
import ./directions

with scenarios, test_tabs

const cairns = "Follow the cairns 200 yards downhill."

// Ann has five reports on Oak, which has a hint, and she wrote its directions. This returns its id.
fn add_oak_with_directions() -> Text {
  (oak, _) = add_oak_hinted_by_elk()
  _ = signed_in("ann").send(Server.directions.add(oak, cairns))
  oak
}

// The steward adds a report of their own, and sets Ann's earliest aside.
fn add_stewards_work(steward: TestClient, oak: Str) {
  _ = report(steward, oak, :flowing, "2027-02-10")
  doubted = copy (reports_on(steward, oak).last() else never)
  steward.send(
    Server.reports.set_aside(doubted.id else never, standing(doubted.sighting), "Wrong spring.")
  )
}

fn card(tab: BrowserTab, title: Str) -> BoundingBox {
  at = tab.texts(css(".columns .card > h2")).find(title) else panic("no card has that title")
  tab.bounding_boxes(css(".columns .card"))[at]
}

fn expect_stacked(tab: BrowserTab) {
  header = tab.bounding_box(css("main > header"))
  var bottom = header.y + header.height
  for title in ["Latest report", "Directions", "Reports"] {
    box = card(tab, title)
    expect (box.x, box.width) == (header.x, header.width) and box.y >= bottom
    bottom = box.y + box.height
  }
}

fn expect_readable(tab: BrowserTab) {
  pieces = tab.bounding_boxes(css(".columns :is(.badge, .age, .note, .hint, button)"))
  for i, piece in pieces {
    expect pieces[i + 1..].filter(it => it.overlaps(piece)) == []
  }

  expect not tab.overflows_horizontally(css("html, .columns .entry, .columns li"))

  // Each of these is one short sentence, which is over two lines high if it has been squeezed.
  expect tab.bounding_boxes(css(".list .note")).filter(note => note.height > 50.0) == []
}

test "on a phone, a hiker can read a source's cards one under another" {
  play(() => {
    tab = signed_in_at("ann", add_oak_with_directions())
    for width in [390, 320] {
      tab.resize(width, 800)
      expect tab.count(css(".hint")) == 1 and tab.texts(css(".directions .note")) == [cairns]
      for word in ["Flowing", "Edit", "Delete"] {
        expect tab.count(css(".reports :is(.badge, button)", text: word)) == 5
      }

      expect_stacked(tab)
      expect_readable(tab)
    }
  })
}

fn signed_in_at(name: Str, source_id: Str) -> BrowserTab {
  signed_in(name).open_tab("/sources/{source_id}")
}

test "a steward's buttons fit on a phone, and a wide screen has the reports at the side" {
  play(() => {
    oak = add_oak_with_directions()
    add_stewards_work(signed_in("admin"), oak)
    tab = signed_in_at("admin", oak)
    (latest, directions, reports) =
      (card(tab, "Latest report"), card(tab, "Directions"), card(tab, "Reports"))
    expect reports.y == latest.y and reports.x > latest.x + latest.width
    expect directions.x == latest.x and directions.y > latest.y + latest.height

    for width in [390, 320] {
      tab.resize(width, 800)
      expect tab.texts(css(".reports li:first-child button")) == ["Edit", "Delete", "Set aside"]
      expect tab.texts(css(".set-aside :is(.note, button)"))
        == ["Set aside by a steward: Wrong spring.", "Count it again"]
      expect_readable(tab)
      expect_stacked(tab)
    }
  })
}
