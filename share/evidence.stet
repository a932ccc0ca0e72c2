// What past weeks say about whether another source dries up sooner than this one.
import time
import ./water { Flow, Reading }
import ./weeks { WeekFlow, Weeks, was_seen }

pub const weeks_needed = 3

// Each is a count of past weeks in which both sources were reported.
pub data Evidence {
  together: Int,   // The other flowed, and so did this one.
  outlasted: Int,  // The other was dry, and this one flowed.
  against: Int,    // The other flowed, and this one was seen dry.
}

pub fn compare(this: Weeks, other: Weeks, today: time.Date) -> Evidence {
  this_week = today.monday()
  Evidence {
    together: this.count(
      (week, flow) => flow is :flowing and week < this_week and has_flowed(other.get(week))
    ),
    outlasted: this.count(
      (week, flow) => flow is :flowing and week < this_week and other.get(week) is some(:dry)
    ),
    against: this.count(
      (week, flow) => flow is not :flowing and week < this_week and has_flowed(other.get(week))
    ),
  }
}

fn has_flowed(flow: WeekFlow?) -> Bool { flow is some(:flowing | :mixed) }

// Only `dries_sooner` allows a hint. The rest say why there's none.
pub type Verdict = dries_sooner | contradicted | too_few_weeks | never_dry_first

pub fn Evidence.verdict(self) -> Verdict {
  claim (result == :dries_sooner) == (@together >= 3 and @against <= 0 and @outlasted >= 1)

  if @against > 0 { return :contradicted }
  if @together < weeks_needed { return :too_few_weeks }
  if @outlasted > 0 { :dries_sooner } else { :never_dry_first }
}

// The brief's rule for a hint, in terms of the reports themselves.
pub proof fn verdict_follows_the_reports(this: [Reading], other: [Reading], today: time.Date) {
  spec (these, those) = (weeks.by_week(this), weeks.by_week(other))
  spec found = compare(these, those, today)
  spec allows_hint = found.verdict() == :dries_sooner

  // Each number that a hiker is shown counts just the weeks that it says it does.
  claim found.together == these.count((week, _) => flowed_when(this, other, :flowing, week, today))
  claim found.outlasted == these.count(
    (week, _) => flowed_when(this, other, :dry, week, today) and not was_seen(other, :flowing, week)
  )
  claim found.against
    == these.count((week, _) => failed_when_other_flowed(this, other, week, today))

  // No source vouches for one that was ever seen dry in a past week when it flowed itself.
  claim if allows_hint {
    every week: time.Date {
      not (week < today.monday() and was_seen(other, :flowing, week) and was_seen(this, :dry, week))
    }
  }

  // There are three past weeks when both flowed, and one when only this one did.
  claim if allows_hint {
    these.count((week, _) => flowed_when(this, other, :flowing, week, today)) >= 3
  }

  claim if allows_hint {
    these.count(
      (week, _) => flowed_when(this, other, :dry, week, today)
        and not was_seen(other, :flowing, week)
    ) >= 1
  }

  prove every entry in these.entry_list() { these.get(entry.key) == entry.value }
  proof count_same(
    these.entry_list(),
    it => it.value is :flowing and it.key < today.monday() and has_flowed(those.get(it.key)),
    it => flowed_when(this, other, :flowing, it.key, today),
  )
  proof count_same(
    these.entry_list(),
    it => it.value is :flowing and it.key < today.monday() and those.get(it.key) is some(:dry),
    it => flowed_when(this, other, :dry, it.key, today) and not was_seen(other, :flowing, it.key),
  )
  proof count_same(
    these.entry_list(),
    it => it.value is not :flowing and it.key < today.monday() and has_flowed(those.get(it.key)),
    it => failed_when_other_flowed(this, other, it.key, today),
  )
}

spec fn failed_when_other_flowed(
  this: [Reading],
  other: [Reading],
  week: time.Date,
  today: time.Date,
) -> Bool {
  week < today.monday() and was_seen(other, :flowing, week) and was_seen(this, :dry, week)
}

// Whether `week` is a past one in which this source only flowed, and the other was seen with
// `flow`.
spec fn flowed_when(
  this: [Reading],
  other: [Reading],
  flow: Flow,
  week: time.Date,
  today: time.Date,
) -> Bool {
  week < today.monday()
    and was_seen(other, flow, week)
    and was_seen(this, :flowing, week)
    and not was_seen(this, :dry, week)
}
