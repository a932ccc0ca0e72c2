pub fn day(text: Str) -> time.Date { time.Date.parse(text) else panic("that isn't a date") }

pub fn seen(flow: Flow, on: Str, note: Str = "") -> Sighting {
  Sighting { flow, day: day(on), note }
}

test "a report is recent until it's seven days old" {
  expect is_recent(day(each("2027-03-01", "2027-02-22")), day("2027-03-01"))
  expect not is_recent(day(each("2027-02-21", "2026-03-01")), day("2027-03-01"))
}

test "a report can be for any day since 1950" {
  expect ReportDay.of(day("1950-01-01")) is not none and ReportDay.of(day("1949-12-31")) is none
}
