// A source's reports, gathered into weeks. A week is known by its Monday.
import time
import ./water { Flow, Reading }

// It's `mixed` if the week's reports disagree.
pub table WeekFlow | label: Str {
  flowing          | "flowing"
  dry              | "dry"
  mixed            | "both flowing and dry"
}

// A week with no report is left out.
pub type Weeks = Map<time.Date, WeekFlow>

pub fn by_week(readings: [Reading]) -> Weeks {
  claim every week: time.Date { result.get(week) == flow_in(readings, week) }

  var weeks = Weeks()
  for reading in readings {
    week = reading.day.monday()
    flow: WeekFlow = if reading.flow is :flowing { :flowing } else { :dry }
    weeks[week] = if weeks.get(week) is some(earlier) and earlier != flow { :mixed } else { flow }
  }

  weeks
}

spec fn was_seen(readings: [Reading], flow: Flow, week: time.Date) -> Bool {
  readings.any(it => it.flow == flow and it.day.monday() == week)
}

spec fn flow_in(readings: [Reading], week: time.Date) -> WeekFlow? {
  match (was_seen(readings, :flowing, week), was_seen(readings, :dry, week)) {
    (true, true) => :mixed
    (true, false) => :flowing
    (false, true) => :dry
    (false, false) => none
  }
}
