import ./water { Sighting, day, seen }

fn stop(marker: Marker, latest: Sighting?) -> Stop {
  Stop { id: "{marker}", name: "Spring", marker, kind: :spring, latest }
}

fn flowing_at(marker: Marker) -> Stop { stop(marker, seen(:flowing, "2027-02-22")) }

fn driest(stops: [Stop], low: Marker, high: Marker) -> (Distance, Distance) {
  found = longest_dry(stops, Outlook { today: day("2027-03-01") }, Span { low, high })
  (found.low, found.high)
}

test "only a source that was recently seen flowing ends a dry walk" {
  doubtful = each(none, some(seen(:dry, "2027-03-01")), some(seen(:flowing, "2027-02-21")))
  stops = [flowing_at(2.0), stop(6.0, doubtful), flowing_at(11.5), flowing_at(18.0)]
  expect driest(stops, 0.0, 20.0) == (2.0, 11.5)
}

test "the walks to the first water and from the last one count too" {
  stops = [flowing_at(9.0), flowing_at(12.0)]
  expect driest(stops, 1.0, 15.0) == (1.0, 9.0)
  expect driest(stops, 8.0, 30.0) == (12.0, 30.0)
  expect driest(stops, 13.0, 14.0) == (13.0, 14.0)
}

test "odd lists of stops" {
  expect driest([], 3.0, 8.0) == (3.0, 8.0)
  expect driest([flowing_at(3.0)], 3.0, 3.0) == (3.0, 3.0)
  expect driest([flowing_at(8.0), flowing_at(1.0), flowing_at(8.0)], 0.0, 9.0) == (1.0, 8.0)
}

test "stops are passed in walking order, however they were listed" {
  stops = [flowing_at(8.0), flowing_at(1.0), flowing_at(9.1), flowing_at(4.0)]
  expect Stretch { start: 1.0, end: 9.0 }.stops_passed(stops).map(it => it.id)
    == ["1.0", "4.0", "8.0"]
}

test "a stretch is kept within the trail, and may be walked backward" {
  expect Stretch.between(:empty, :empty, 50.0) == Stretch { start: 0.0, end: 50.0 }
  backward = Stretch.between(:number(70.0), :number(2.0), 50.0) else never
  expect backward == Stretch { start: 50.0, end: 2.0 }
  stops = [flowing_at(1.9), flowing_at(2.0), flowing_at(50.0)]
  expect backward.stops_passed(stops).map(it => it.id) == ["50.0", "2.0"]
}
