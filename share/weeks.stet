// A source's reports, gathered into weeks. A week is known by its Monday.
import time
import ./water { Flow, Sighting }

// It's `mixed` if the week's reports disagree.
pub table WeekFlow | label: Str {
  flowing          | "flowing"
  dry              | "dry"
  mixed            | "both flowing and dry"
}

// A week with no report is left out.
pub type Weeks = Map<time.Date, WeekFlow>

pub fn by_week(sightings: [Sighting]) -> Weeks {
  claim every week: time.Date { result.get(week) == flow_in(sightings, week) }

  var weeks = Weeks()
  for sighting in sightings {
    week = sighting.day.monday()
    flow: WeekFlow = if sighting.flow is :flowing { :flowing } else { :dry }
    weeks[week] = if weeks.get(week) is some(earlier) and earlier != flow { :mixed } else { flow }
  }

  weeks
}

pub spec fn was_seen(sightings: [Sighting], flow: Flow, week: time.Date) -> Bool {
  sightings.any(it => it.flow == flow and it.day.monday() == week)
}

spec fn flow_in(sightings: [Sighting], week: time.Date) -> WeekFlow? {
  match (was_seen(sightings, :flowing, week), was_seen(sightings, :dry, week)) {
    (true, true) => :mixed
    (true, false) => :flowing
    (false, true) => :dry
    (false, false) => none
  }
}
