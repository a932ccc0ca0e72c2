import ./markers { Distance }
import ./stretches { Stretch }
import ./water { day }

fn walk(length: Distance) -> Span { Span { low: 0.0, high: length } }

fn trip_at(days_walk: Distance, per_day: Liters, room: Liters? = none) -> Trip {
  stretch = Stretch { start: 0.0, end: 36.6 }
  Trip { stretch, start_date: day("2027-03-01"), days_walk, per_day, per_dry_camp: per_day, room }
}

test "liters are rounded up to a tenth, unless they come out exactly" {
  expect Load(walk(5.0), 0, trip_at(32.0, 4.0)).liters == 0.7
  expect Load(walk(2.1), 0, trip_at(0.7, 0.1)).liters == 0.3
  expect Load(walk(0.1), 0, trip_at(99_999.0, 0.1)).liters == 0.1
}

test "a load that just fits isn't too heavy, and one that doesn't is never cut down" {
  expect not Load(walk(20.0), 1, trip_at(20.0, 4.0, room: each(none, some(8.0)))).is_too_heavy()
  expect Load(walk(20.0), 1, trip_at(20.0, 4.0, room: 7.9))
    == Load { carry: walk(20.0), liters: 8.0, dry_camps: 1, excess: 0.1 }
}

test "the heaviest load that there can be is worked out in full" {
  expect Load(walk(36.6), 365, trip_at(0.1, 99_999.0)).liters == 73_099_269.0
}
