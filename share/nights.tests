import ./stretches { Stretch }
import ./water { day }

test "the longest trip has 365 nights, and the last is a tenth short of its end" {
  trip = Trip {
    stretch: Stretch { start: 36.6, end: 0.0 },
    start_date: day("2099-12-31"),
    days_walk: 0.1,
    per_day: 4.0,
    per_dry_camp: 0.0,
    room: none,
  }

  found = of_trip([], Outlook { today: day("2027-03-01"), trip })
  expect found.size == 365
  expect found[364] == Night { date: day("2100-12-30"), marker: 0.1, is_dry: true }
}
