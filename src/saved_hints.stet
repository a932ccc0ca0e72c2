// The brief's rule for a hint, in terms of the saved rows, and the proof that the guide follows it.
part of guide

// The stop has a hint just if some source may vouch for it, and then it's from the nearest.
spec fn has_due_hint(stop: Stop, db: State, today: time.Date) -> Bool {
  if stop.hint is some(hint) {
    may_vouch(db, hint.source_id, stop.id, today)
      and is_true_of_its_source(hint, stop, db)
      and is_tally(hint.evidence, db, hint.source_id, stop.id, today)
      and every id: Text {
        if may_vouch(db, id, stop.id, today) and db.sources.row(id) is some(other) {
          hint.distance <= (other.marker - stop.marker).abs()
        }
      }
  } else {
    every id: Text { not may_vouch(db, id, stop.id, today) }
  }
}

spec fn is_true_of_its_source(hint: Hint, stop: Stop, db: State) -> Bool {
  db.sources.row(hint.source_id) is some(other)
    and hint.name == other.name
    and hint.distance == (other.marker - stop.marker).abs()
    and any report: Sighting {
      is_latest(db, hint.source_id, report) and report.day == hint.flowing_on
    }
}

// Each number is that of all such weeks. `weeks` is just something to count them in.
spec fn is_tally(shown: Evidence, db: State, other: Str, this: Str, today: time.Date) -> Bool {
  any weeks: Weeks { is_tally_in(weeks, shown, db, other, this, today) }
}

spec fn is_tally_in(
  weeks: Weeks,
  shown: Evidence,
  db: State,
  other: Str,
  this: Str,
  today: time.Date,
) -> Bool {
  (every week: time.Date {
    weeks.has(week)
      == (was_reported(db, this, :flowing, week) or was_reported(db, this, :dry, week))
  })
    and shown.together == weeks.count((week, _) => flowed_together(db, other, this, week, today))
    and shown.outlasted == weeks.count((week, _) => outlasted(db, other, this, week, today))
    and shown.against == weeks.count((week, _) => failed_first(db, other, this, week, today))
}

spec fn may_vouch(db: State, other: Str, this: Str, today: time.Date) -> Bool {
  is_open(db, other)
    and is_flowing(db, other, today)
    and not was_just_seen(db, this, today)
    and dries_sooner(db, other, this, today)
}

spec fn is_flowing(db: State, id: Str, today: time.Date) -> Bool {
  any report: Sighting {
    is_latest(db, id, report)
      and report.flow == :flowing
      and today.day_number() - report.day.day_number() <= 7
  }
}

spec fn was_just_seen(db: State, id: Str, today: time.Date) -> Bool {
  any report: Sighting {
    db.counts(id, report) and today.day_number() - report.day.day_number() <= 7
  }
}

spec fn dries_sooner(db: State, other: Str, this: Str, today: time.Date) -> Bool {
  in_three_weeks(week => flowed_together(db, other, this, week, today))
    and (any week: time.Date { outlasted(db, other, this, week, today) })
    and every week: time.Date { not failed_first(db, other, this, week, today) }
}

spec fn in_three_weeks(is_such: fn(time.Date) -> Bool) -> Bool {
  any first: time.Date {
    any second: time.Date {
      any third: time.Date {
        first != second
          and second != third
          and third != first
          and is_such(first)
          and is_such(second)
          and is_such(third)
      }
    }
  }
}

spec fn flowed_together(
  db: State,
  other: Str,
  this: Str,
  week: time.Date,
  today: time.Date,
) -> Bool {
  week < today.monday()
    and was_reported(db, other, :flowing, week)
    and was_only(db, this, :flowing, week)
}

spec fn outlasted(db: State, other: Str, this: Str, week: time.Date, today: time.Date) -> Bool {
  week < today.monday() and was_only(db, other, :dry, week) and was_only(db, this, :flowing, week)
}

spec fn failed_first(db: State, other: Str, this: Str, week: time.Date, today: time.Date) -> Bool {
  week < today.monday()
    and was_reported(db, other, :flowing, week)
    and was_reported(db, this, :dry, week)
}

spec fn was_only(db: State, id: Str, flow: Flow, week: time.Date) -> Bool {
  was_reported(db, id, flow, week)
    and not was_reported(db, id, if flow == :dry { :flowing } else { :dry }, week)
}

// ## The proof

proof fn hint_is_due(stop: Stop, this: Watched, everyone: [Watched], db: State, today: time.Date) {
  require is_as_saved(this.stop, db) and has_saved_weeks(this, db)
  require lists_open_sources(everyone.map(it => it.stop), db)
  require every it in everyone { is_as_saved(it.stop, db) and has_saved_weeks(it, db) }
  require stop.id == this.stop.id and stop.marker == this.stop.marker
  require hints.is_best(stop.hint, this, everyone, today)
  claim has_due_hint(stop, db, today)

  prove every other in everyone {
    hints.may_vouch(other, this, today) == may_vouch(db, other.stop.id, this.stop.id, today)
  } by {
    vouches_as_saved(other, this, db, today)
  }

  prove every other in everyone {
    is_tally(
      evidence.compare(this.weeks, other.weeks, today),
      db,
      other.stop.id,
      this.stop.id,
      today,
    )
  } by {
    counts_are_as_saved(other, this, db, today)
  }
}

proof fn vouches_as_saved(other: Watched, this: Watched, db: State, today: time.Date) {
  require is_as_saved(this.stop, db) and has_saved_weeks(this, db)
  require is_as_saved(other.stop, db) and has_saved_weeks(other, db) and is_open(db, other.stop.id)

  spec (theirs, ours) = (other.stop.id, this.stop.id)
  claim hints.may_vouch(other, this, today) == may_vouch(db, theirs, ours, today)

  counts_are_as_saved(other, this, db, today)
  tally_decides(
    this.weeks,
    evidence.compare(this.weeks, other.weeks, today),
    db,
    theirs,
    ours,
    today,
  )
}

proof fn tally_decides(
  weeks: Weeks,
  found: Evidence,
  db: State,
  other: Str,
  this: Str,
  today: time.Date,
) {
  require is_tally_in(weeks, found, db, other, this, today)
  claim (found.verdict() == :dries_sooner) == dries_sooner(db, other, this, today)

  count_finds_weeks(weeks, week => flowed_together(db, other, this, week, today))
  count_finds_weeks(weeks, week => outlasted(db, other, this, week, today))
  count_finds_weeks(weeks, week => failed_first(db, other, this, week, today))
}

// This holds of any two sources, so it also covers the counts that explain why there's no hint.
pub proof fn counts_are_as_saved(other: Watched, this: Watched, db: State, today: time.Date) {
  require has_saved_weeks(this, db) and has_saved_weeks(other, db)

  spec (theirs, ours) = (other.stop.id, this.stop.id)
  claim is_tally_in(
    this.weeks,
    evidence.compare(this.weeks, other.weeks, today),
    db,
    theirs,
    ours,
    today,
  )

  spec (entries, those, monday) = (this.weeks.entry_list(), other.weeks, today.monday())
  prove every entry in entries { this.weeks.get(entry.key) == entry.value }
  count_same(
    entries,
    it => it.value is :flowing and it.key < monday and those.get(it.key) is some(:flowing | :mixed),
    it => flowed_together(db, theirs, ours, it.key, today),
  )
  count_same(
    entries,
    it => it.value is :flowing and it.key < monday and those.get(it.key) is some(:dry),
    it => outlasted(db, theirs, ours, it.key, today),
  )
  count_same(
    entries,
    it => it.value is not :flowing
      and it.key < monday
      and those.get(it.key) is some(:flowing | :mixed),
    it => failed_first(db, theirs, ours, it.key, today),
  )
}

proof fn count_finds_weeks(weeks: Weeks, is_such: fn(time.Date) -> Bool) {
  require every week: time.Date {
    if is_such(week) { weeks.has(week) }
  }

  spec count = weeks.count((week, _) => is_such(week))
  claim (count >= 1) == any week: time.Date { is_such(week) }
  claim (count >= 3) == in_three_weeks(is_such)

  spec such = weeks.entry_list().filter(it => is_such(it.key))
  prove such.size == count
  prove every i in 0..such.size {
    every j in i + 1..such.size { such[i].key != such[j].key }
  }

  prove every week: time.Date {
    is_such(week) == any i in 0..such.size { such[i].key == week }
  }

  prove if such.size >= 1 { is_such(such[0].key) }
  prove if such.size >= 3 {
    is_such(such[1].key)
      and is_such(such[2].key)
      and such[0].key != such[1].key
      and such[1].key != such[2].key
      and such[0].key != such[2].key
  }
}
