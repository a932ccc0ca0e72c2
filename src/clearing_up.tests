// How a steward finds the account behind something false, and clears up after it.
import test_tabs { css }
import server/scenarios { TestClient, anonymous }
import ../share/water { seen }
import ./account { signed_in }
import ./directions
import ./main { play }
import ./people { invited }
import ./reports { report, reports_on, standing }
import ./sources { add_spring }
import ./trail { trail_steward }

with scenarios

// Two accounts are called "ann". The first reported on Elk, and the vandal on Oak.
data TwoAnns { steward: TestClient, elk: Text, oak: Text, vandal_id: Text }

fn two_anns() -> TwoAnns {
  admin = trail_steward()
  (elk, oak) = (add_spring(admin, "Elk", 30.0), add_spring(admin, "Oak", 60.0))
  ((ann, _), (vandal, vandal_id)) = (invited("ann"), invited("vandal", known_as: "ann"))
  _ = report(ann, elk, :flowing, "2027-03-01")
  _ = ann.send(Server.directions.add(elk, "By the cairn."))
  for day in ["2027-03-01", "2027-02-28"] { _ = report(vandal, oak, :flowing, day) }
  _ = vandal.send(Server.directions.add(oak, "Over the cliff."))
  third = report(vandal, oak, :flowing, "2027-02-27")
  admin.send(
    Server.reports.set_aside(third, standing(seen(:flowing, "2027-02-27")), "Wrong spring")
  )
  TwoAnns { steward: invited("sam", :steward).0, elk, oak, vandal_id }
}

test "a report or directions lead a steward to the one account that wrote them" with test_tabs {
  play(() => {
    TwoAnns { steward, elk, oak, .. } = two_anns()
    (source_id, email) = each((elk, "ann@example.com"), (oak, "vandal@example.com"))
    tab = steward.open_tab("/sources/{source_id}")
    tab.click(css(each(".reports li:last-child a", ".directions a")))
    expect tab.texts(css(".list li > div")) == ["ann ({email}) hiker"]
    tab.click("Show everyone")
    expect tab.count(css(".list li")) == 4
  })
}

test "nobody but a steward is told the account behind a report, even their own" {
  play(() => {
    TwoAnns { oak, .. } = two_anns()
    for reader in [signed_in("vandal"), signed_in("ann"), anonymous()] {
      expect reports_on(reader, oak).all(it => it.byline.account_id is none)
      expect reader.send(Server.directions.to_source(oak))[0].byline.account_id is none
    }
  })
}
