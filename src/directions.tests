import random
import test_tabs { css, open_tab }
import server/scenarios { TestClient, anonymous, wait }
import ./account { joined, signed_in }
import ./main { play, play_without_page }
import ./sources { add_spring, retire }
import ./trail { trail_steward }

with scenarios

test "a hiker writes directions, corrects them and deletes them" with test_tabs {
  play(() => {
    oak = add_spring(trail_steward(), "Oak", 10.0)
    tab = joined("ann").open_tab("/sources/{oak}")
    tab.click("Add directions")
    tab.type("Your directions", "Left at the cairn.")
    tab.click("Save directions")
    expect tab.texts(css(".directions .entry")) == ["Left at the cairn. Mar 1, 2027 · you"]
    expect not tab.is_visible("Add directions")

    tab.click("Edit your directions")
    tab.type("Your directions", "Right at the cairn.")
    tab.click("Save directions")
    expect tab.texts(css(".directions .note")) == ["Right at the cairn."]
    tab.click("Delete directions from you")
    tab.click("Delete them")
    expect tab.is_visible("Nobody has said how to find it yet.")
  })
}

test "the guide has the two newest directions to each source" with test_tabs {
  play(() => {
    oak = add_spring(trail_steward(), "Oak", 10.0)
    (ann, bo, cy) = (joined("ann"), joined("bo"), joined("cy"))
    anns = ann.send(Server.directions.add(oak, "North."))
    _ = bo.send(Server.directions.add(oak, "East."))
    _ = cy.send(Server.directions.add(oak, "South."))
    wait(24h)
    _ = ann.send(Server.directions.update(anns, Edit.of("North.", "West.")))
    tab = open_tab("/")
    expect tab.texts(css(".stop .finding p")) == ["West.", "South."]
    tab.click("All 3 directions")
    expect tab.texts(css(".directions .age"))
      == ["Mar 2, 2027 · a hiker", "Mar 1, 2027 · a hiker", "Mar 1, 2027 · a hiker"]
    expect tab.count(css(".directions button")) == 0
  })
}

test "a correction is in the guide, even if two others gave directions earlier that day"
    with test_tabs {
  play(() => {
    (oak, ann) = (add_spring(trail_steward(), "Oak", 10.0), joined("ann"))
    anns = ann.send(Server.directions.add(oak, "North."))
    wait(24h)
    _ = joined("bo").send(Server.directions.add(oak, "East."))
    _ = joined("cy").send(Server.directions.add(oak, "South."))
    _ = ann.send(Server.directions.update(anns, Edit.of("North.", "West.")))
    expect open_tab("/").texts(css(".stop .finding p")) == ["West.", "South."]
  })
}

test "directions are listed from the last that was saved, through 100 made-up changes" {
  play_without_page(() => {
    steward = trail_steward()
    (oak, writers) = (add_spring(steward, "Oak", 10.0), [copy steward, joined("ann"), joined("bo")])
    var rng = random.new(1), newest_first = List<Text>()
    for turn in 0..100 {
      if rng.below(20) == 0 { wait(24h) }
      (writer, text) = (writers[rng.below(3)], "Take turn {turn}.")
      listed = writer.send(Server.directions.to_source(oak))
      expect listed.map(it => Text(it.text)) == newest_first

      if listed.first_where(it => it.byline.is_mine) is some(own) {
        id = own.id else never
        newest_first.retain(it => it != own.text)
        if rng.below(4) == 0 {
          writer.send(Server.directions.delete(id, Seen.of(own.text)))
          continue
        }

        _ = writer.send(Server.directions.update(id, Edit.of(own.text, text)))
      } else {
        _ = writer.send(Server.directions.add(oak, text))
      }

      newest_first.insert(0, text)
    }
  })
}

test "other hikers never see who wrote directions, before an edit or after it" {
  play(() => {
    (steward, ann, bo) = (trail_steward(), joined("ann"), joined("bo"))
    oak = add_spring(steward, "Oak", 10.0)
    id = ann.send(Server.directions.add(oak, "North."))
    readers = [steward, bo, anonymous()]
    wait(7 * 24h)
    expect authors_shown(readers, oak) == ["ann", "?", "?"]
    wait(24h)
    expect authors_shown(readers, oak) == ["ann", "?", "?"]
    _ = ann.send(Server.directions.update(id, Edit.of("North.", "South.")))
    expect authors_shown(readers, oak) == ["ann", "?", "?"]
  })
}

fn authors_shown(readers: [TestClient], source_id: Str) -> List<Text> {
  readers.map(it => it.send(Server.directions.to_source(source_id))[0].byline.name else "?")
}

test "a steward can delete someone's directions, but nobody else can rewrite them" {
  play(() => {
    (steward, ann, bo) = (trail_steward(), joined("ann"), joined("bo"))
    oak = add_spring(steward, "Oak", 10.0)
    id = ann.send(Server.directions.add(oak, "North."))
    readers = [copy ann, copy steward, copy bo, anonymous()]
    expect readers.map(it => it.send(Server.directions.to_source(oak))[0].id is not none)
      == [true, true, false, false]

    for other in [copy bo, copy steward] {
      expect other.send(Server.directions.update(id, Edit.of("North.", "South."))) fails e
        and e.message == "You can only edit your own directions."
    }

    expect bo.send(Server.directions.delete(id, Seen.of("North."))) fails e and e.kind is :forbidden
    expect steward.send(Server.directions.delete(id, Seen.of("Nort."))) fails e
      and e.code == "changed_elsewhere"
    steward.send(Server.directions.delete(id, Seen.of("North.")))
    expect ann.send(Server.directions.update(id, Edit.of("North.", "East."))) fails e
      and e.message == "Those directions have been deleted."
  })
}

test "a hiker gives one set of directions to a source, and none to a retired one" {
  play(() => {
    (oak, ann) = (add_spring(trail_steward(), "Oak", 10.0), joined("ann"))
    _ = ann.send(Server.directions.add(oak, "North."))
    expect ann.send(Server.directions.add(oak, "South.")) fails e
      and e.message.contains("Edit those instead")
    retire(signed_in("admin"), oak)
    expect joined("bo").send(Server.directions.add(oak, "South.")) fails e
      and e.message.contains("retired")
  })
}
