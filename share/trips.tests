import ./water { day }

const whole_trail = Stretch { start: 0.0, end: 100.0 }

fn usual() -> GivenTrip {
  GivenTrip { start_date: "2027-03-01", days_walk: :number(20.0), per_day: :number(4.0) }
}

fn trip_along(start: Marker, end: Marker, days_walk: PlainNumber) -> Trip {
  GivenTrip { ..usual(), days_walk: :number(days_walk) }.along(Stretch { start, end }) else never
}

fn expect_only(fault: Fault, given: GivenTrip) {
  expect given.faults(whole_trail) == [fault] and given.along(whole_trail) is none
}

test "a place that's exactly at a day's end is reached that day, whichever way it's walked" {
  onward = trip_along(10.0, 100.0, 20.0)
  expect onward.date_at(each(10.0, 10.1, 30.0)) == day("2027-03-01")
  expect onward.date_at(30.1) == day("2027-03-02") and onward.days() == 5

  back = trip_along(95.0, 15.0, 20.0)
  expect back.date_at(75.0) == day("2027-03-01") and back.date_at(74.9) == day("2027-03-02")
  expect back.date_at(15.0) == day("2027-03-04") and back.days() == 4
}

test "a stretch with no length takes the one day" {
  trip = trip_along(30.0, 30.0, 0.1)
  expect trip.days() == 1 and trip.date_at(30.0) == day("2027-03-01")
}

test "five empty boxes are no trip, and nothing is wrong with them" {
  given = GivenTrip { start_date: each("", " ") }
  expect given.along(whole_trail) is none and given.faults(whole_trail) == []
}

test "an empty dry camp is 0, and empty room is no limit" {
  trip =
    GivenTrip { ..usual(), per_dry_camp: each(:empty, :number(0.0)) }.along(whole_trail) else never
  expect trip.per_day == 4.0 and trip.per_dry_camp == 0.0 and trip.room is none
}

test "any one box asks for the needed ones that are missing" {
  given = each(GivenTrip { room: :number(8.0) }, GivenTrip { per_dry_camp: :number(0.0) })
  expect given.faults(each(none, some(whole_trail))) == [:start_date, :days_walk, :per_day]
}

test "a trip starts on a real date from 1950 to 2099" {
  for start_date in ["1950-01-01", "2099-12-31", "2028-02-29"] {
    expect GivenTrip { ..usual(), start_date }.along(whole_trail)?.start_date == day(start_date)
  }

  for start_date in ["", "1949-12-31", "2100-01-01", "2027-02-29", "1/3/27"] {
    expect_only(:start_date, GivenTrip { ..usual(), start_date })
  }
}

test "only the dry camp's number may be 0, and none may be unreadable" {
  bad: GivenNumber = each(:number(0.0), :unreadable("abc"))
  expect_only(:days_walk, GivenTrip { ..usual(), days_walk: bad })
  expect_only(:per_day, GivenTrip { ..usual(), per_day: bad })
  expect_only(:room, GivenTrip { ..usual(), room: bad })
  expect_only(:per_dry_camp, GivenTrip { ..usual(), per_dry_camp: :unreadable("-1") })
}

test "a trip may take 366 days, and no more" {
  expect trip_along(0.0, 36.6, 0.1).date_at(36.6) == day("2028-02-29")
  (given, longer) =
    (GivenTrip { ..usual(), days_walk: :number(0.1) }, Stretch { start: 36.7, end: 0.0 })
  expect given.faults(longer) == [:too_many_days] and given.along(longer) is none
}
