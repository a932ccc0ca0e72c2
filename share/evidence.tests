import ./water { Sighting, day, seen }

// Has a letter for each week, and ends with last week: F is flowing, D is dry, M is both, and a dot
// is no report. `last_monday` moves it back in time.
pub fn history(letters: Str, last_monday: Str = "2027-02-22") -> List<Sighting> {
  var sightings = List<Sighting>()
  for i, letter in letters.bytes {
    monday = day(last_monday).plus_days(7 * (i + 1 - letters.size)) else never
    if letter is 'F' | 'M' { sightings.push(seen(:flowing, "{monday}")) }
    if letter is 'D' | 'M' {
      sightings.push(seen(:dry, "{monday.plus_days(1) else never}"))
    }
  }

  sightings
}

fn evidence_of(this: [Sighting], other: [Sighting], today: Str = "2027-03-01") -> Evidence {
  compare(weeks_of(this), weeks_of(other), day(today))
}

fn weeks_of(sightings: [Sighting]) -> Weeks { weeks.by_week(sightings.map(it => it.reading())) }

fn verdict_on(this: Str, other: Str) -> Verdict {
  evidence_of(history(this), history(other)).verdict()
}

test "it takes three weeks of flowing together, and one when the other was dry first" {
  expect verdict_on("FFFF", "FFFD") is :dries_sooner
  expect verdict_on("FFFF", "FFDD") is :too_few_weeks
  expect verdict_on("FFFF", "FFFF") is :never_dry_first
  expect verdict_on("FFFD", "FFFD") is :never_dry_first
  expect verdict_on("", "") is :too_few_weeks
}

test "a week counts only if both were reported" {
  expect verdict_on("FF.F", "FFFD") is :too_few_weeks
  expect verdict_on("FFFF", "F.FD") is :too_few_weeks
  expect verdict_on("D.FFFF", ".FFFFD") is :dries_sooner
}

test "one week against outweighs any number in favor" {
  expect verdict_on("DFFFFFFFFFF", "FFFFFFFFFFD") is :contradicted
}

test "a week whose reports disagree is never taken as a sign of water" {
  expect verdict_on("FFFFM", "FFFDF") is :contradicted
  expect verdict_on("FFFFD", "FFFDM") is :contradicted
  expect verdict_on("FFFF", "FFFM") is :never_dry_first
  expect verdict_on("FFFM", "FFFD") is :never_dry_first
  expect verdict_on("FFFF", "FFMD") is :dries_sooner
}

test "a week runs from Monday to Sunday, counts once, and has to be over" {
  busy = ["2026-12-28", "2026-12-31", "2027-01-03"].map(it => seen(:flowing, it))
  expect evidence_of(busy, busy).together == 1
  expect evidence_of(busy, [seen(:flowing, each("2026-12-27", "2027-01-04"))]).together == 0
  expect evidence_of(busy, busy, today: "2027-01-03").together == 0
  expect evidence_of(busy, busy, today: "2027-01-04").together == 1
}
