// What past weeks say about whether another source dries up sooner than this one.
// src/saved_hints.stet proves the counts and the verdict from the saved reports.
import time
import ./weeks { WeekFlow, Weeks }

pub const weeks_needed = 3

// Each is a count of past weeks in which both sources were reported.
pub data Evidence {
  together: Int,   // The other flowed, and so did this one.
  outlasted: Int,  // The other was dry, and this one flowed.
  against: Int,    // The other flowed, and this one was seen dry.
}

pub fn compare(this: Weeks, other: Weeks, today: time.Date) -> Evidence {
  this_week = today.monday()
  Evidence {
    together: this.count(
      (week, flow) => flow is :flowing and week < this_week and has_flowed(other.get(week))
    ),
    outlasted: this.count(
      (week, flow) => flow is :flowing and week < this_week and other.get(week) is some(:dry)
    ),
    against: this.count(
      (week, flow) => flow is not :flowing and week < this_week and has_flowed(other.get(week))
    ),
  }
}

fn has_flowed(flow: WeekFlow?) -> Bool { flow is some(:flowing | :mixed) }

// Only `dries_sooner` allows a hint. The rest say why there's none.
pub type Verdict = dries_sooner | contradicted | too_few_weeks | never_dry_first

pub fn Evidence.verdict(self) -> Verdict {
  claim (result == :dries_sooner) == (@together >= 3 and @against <= 0 and @outlasted >= 1)

  if @against > 0 { return :contradicted }
  if @together < weeks_needed { return :too_few_weeks }
  if @outlasted > 0 { :dries_sooner } else { :never_dry_first }
}
