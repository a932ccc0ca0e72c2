// These tests break each rule on purpose. The mutations never do, so nothing else would notice if a
// rule were weakened or removed.

import ../share/water { day }

fn ridge() -> Trail {
  Trail { name: "Ridge", length: 10.0, unit: :miles, zone: "UTC" }
}

fn oak_spring() -> Source {
  Source { name: "Oak", marker: 5.0, kind: :spring, description: "" }
}

fn report_by(author_id: Str) -> Report {
  Report { source_id: "oak", author_id, flow: :dry, day: day("2027-02-20"), note: "" }
}

fn directions_by(author_id: Str) -> Directions {
  Directions { source_id: "oak", author_id, text: "North.", day: day("2027-03-01") }
}

fn sample_state() -> State {
  var sample = State { trail: ridge() }
  sample.sources.insert("oak", oak_spring())
  sample.sources.insert("buried", Source { ..oak_spring(), is_retired: true })
  sample.reports.insert("anns", report_by("ann"))
  sample.directions.insert("anns", directions_by("ann"))
  sample.set_aside.insert("anns", "It's about another spring.")
  sample.reports_added.insert(("cy", day("2027-03-01")), 299)
  sample
}

// Returns whether the rules let this user make this edit to the sample.
fn passes_rules(user_id: Str, role: Role, make_edit: fn(edit State)) -> Bool {
  before = sample_state()
  var after = copy before
  var tx = saved_state.fake_tx(user_id, day("2027-03-01").start_of_day(), role.rank())
  make_edit(edit after)
  saved_state.run_rules(before, after, edit tx)
  tx.broken_rule is none
}

// The same, but a report called "new" is counted, so that only another rule can refuse it.
fn is_allowed(user_id: Str, role: Role, make_edit: fn(edit State)) -> Bool {
  passes_rules(user_id, role, db => {
    make_edit(edit db)
    if db.reports.has("new") { db.reports_added.put((user_id, day("2027-03-01")), 1) }
  })
}

test "only a steward can set someone else's name" {
  expect is_allowed("ann", :hiker, db => db.names.put("ann", "Ann"))
  expect not is_allowed("bo", :hiker, db => db.names.put("ann", "Ann"))
  expect is_allowed("sam", :steward, db => db.names.put("ann", "Ann"))
}

test "only a steward changes a source, and none is deleted" {
  (id, moved) = (each("oak", "new"), Source { ..oak_spring(), marker: 6.0 })
  expect is_allowed("sam", :steward, db => db.sources.put(id, moved))
  expect not is_allowed("ann", :hiker, db => db.sources.put(id, moved))
  expect not is_allowed("sam", :admin, db => db.sources.remove("oak"))
}

test "only a steward describes the trail" {
  renamed = Trail { ..ridge(), name: "Rim" }
  expect is_allowed("sam", :steward, db => db.trail = renamed)
  expect not is_allowed("ann", :hiker, db => db.trail = renamed)
}

test "every source is on the trail" {
  beyond = Source { ..oak_spring(), marker: 10.1 }
  expect not is_allowed("sam", :steward, db => db.sources.put("new", beyond))
  expect not is_allowed("sam", :steward, db => db.trail = Trail { ..ridge(), length: 4.9 })
  expect not is_allowed("sam", :steward, db => db.trail = none)
}

test "only its author makes, changes or deletes a report" {
  changed = Report { ..report_by("ann"), flow: :flowing, day: day("2027-02-21") }
  expect is_allowed("ann", :hiker, db => db.reports.put("anns", changed))
  expect is_allowed("ann", :hiker, db => db.reports.remove("anns"))

  role = each(Role.hiker, Role.admin)
  expect is_allowed("bo", role, db => db.reports.put("new", report_by("bo")))
  expect not is_allowed("bo", role, db => db.reports.put(each("anns", "new"), changed))
  expect not is_allowed("bo", role, db => db.reports.put("anns", report_by("bo")))
  expect not is_allowed("bo", role, db => db.reports.remove("anns"))
}

test "no report is dated after today" {
  (todays, tomorrows) = (
    Report { ..report_by("ann"), day: day("2027-03-01") },
    Report { ..report_by("ann"), day: day("2027-03-02") },
  )
  expect is_allowed("ann", :hiker, db => db.reports.put("anns", todays))
  expect not is_allowed("ann", :hiker, db => db.reports.put(each("anns", "new"), tomorrows))
}

test "a new zone leaves nothing dated after today" {
  // The change is made as March 1 begins in UTC. The directions are from that day.
  (east, west) =
    (Trail { ..ridge(), zone: "Asia/Tokyo" }, Trail { ..ridge(), zone: "America/Denver" })
  expect is_allowed("sam", :steward, db => db.trail = east)
  expect not is_allowed("sam", :steward, db => db.trail = west)
  expect is_allowed("sam", :steward, db => {
    db.trail = west
    db.directions.remove("anns")
  })
}

// Cy has added 299 reports today. This adds more, and then sets that count.
fn add_as_cy(edit db: State, added: Int, count: Int) {
  for i in 1..=added {
    db.reports.put("{i}", Report { ..report_by("cy"), day: day("2027-02-0{i}") })
  }

  db.reports_added.put(("cy", day("2027-03-01")), count)
}

test "each report that's added is counted" {
  expect passes_rules("cy", :steward, db => add_as_cy(edit db, 2, 301))
  expect not passes_rules("cy", :steward, db => add_as_cy(edit db, 2, each(299, 300)))
  expect not passes_rules("ann", :hiker, db => {
    db.reports.remove("anns")
    db.reports.put("new", report_by("ann"))
  })
}

test "a hiker's count for today only rises, up to 300" {
  expect passes_rules("cy", :hiker, db => add_as_cy(edit db, 1, 300))
  expect not passes_rules("cy", :hiker, db => add_as_cy(edit db, 2, 301))
  expect not passes_rules("cy", :hiker, db => add_as_cy(edit db, 0, 298))
  expect not passes_rules("cy", :hiker, db => db.reports_added.remove(("cy", day("2027-03-01"))))
  expect not passes_rules("cy", :hiker, db => db.reports_added.put(("cy", day("2027-02-28")), 1))
  expect not passes_rules("bo", :hiker, db => add_as_cy(edit db, 0, 300))
}

test "reports and directions are about sources that exist" {
  stray = Report { ..report_by("ann"), source_id: "elm" }
  expect not is_allowed("ann", :hiker, db => db.reports.put("new", stray))
  lost = Directions { ..directions_by("ann"), source_id: "elm" }
  expect not is_allowed("ann", :hiker, db => db.directions.put("new", lost))
}

test "only their author writes directions, though a steward may delete them" {
  rewritten = Directions { ..directions_by("ann"), text: "South." }
  expect is_allowed("ann", :hiker, db => db.directions.put("anns", rewritten))
  expect not is_allowed("sam", :steward, db => db.directions.put("anns", rewritten))
  expect not is_allowed("sam", :steward, db => db.directions.put("anns", directions_by("sam")))
  expect not is_allowed("sam", :steward, db => db.directions.put("new", directions_by("bo")))
  expect is_allowed("sam", :steward, db => db.directions.remove("anns"))
  expect not is_allowed("bo", :hiker, db => db.directions.remove("anns"))
}

test "directions are dated the day that they're written" {
  misdated = Directions { ..directions_by("ann"), day: day(each("2027-02-28", "2027-03-02")) }
  expect not is_allowed("ann", :hiker, db => db.directions.put(each("anns", "new"), misdated))
}

test "a retired source takes no new reports or directions" {
  id = each("anns", "new")
  expect not is_allowed("ann", :hiker, db => db.reports.put(id, Report {
    ..report_by("ann"),
    source_id: "buried",
  }))

  expect not is_allowed("ann", :hiker, db => db.directions.put(id, Directions {
    ..directions_by("ann"),
    source_id: "buried",
  }))

  expect is_allowed("sam", :steward, db => db.sources.put("oak", Source {
    ..oak_spring(),
    is_retired: true,
  }))
}

test "only a steward sets a report aside, or counts it again" {
  expect is_allowed("sam", :steward, db => db.set_aside.put("anns", "Mistaken."))
  expect not is_allowed("bo", :hiker, db => db.set_aside.put("anns", "Mistaken."))
  expect not is_allowed("ann", :hiker, db => db.set_aside.remove("anns"))
  expect is_allowed("ann", :hiker, db => {
    db.reports.remove("anns")
    db.set_aside.remove("anns")
  })
}

test "directions that were saved with no revision go by their day, behind any that have one" {
  var db = sample_state()
  db.directions.put("bos", Directions { ..directions_by("bo"), day: day("2027-02-01") })
  db.directions.put("abes", Directions { ..directions_by("abe"), revision: "0" })
  expect db.directions_ids_from_latest("oak") == ["abes", "anns", "bos"]
}
