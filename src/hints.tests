import random
import ../share/evidence { history }
import ../share/markers { Marker }
import ../share/water { Sighting, day, seen }

fn watched(name: Str, marker: Marker, sightings: [Sighting]) -> Watched {
  readings = sightings.map(it => it.reading())
  latest = water.find_latest(readings).map(at => sightings[at])
  stop = Stop { id: name, name, marker, kind: :spring, latest }
  Watched { stop, weeks: weeks.by_week(readings) }
}

fn giver_of_hint(this: Watched, others: [Watched]) -> Text? {
  hint_for(this, others, day("2027-03-01"))?.name
}

// A history's last letter is a week ago, which is still recent.
test "a hint is from a source that's flowing now, for one whose report is old" {
  (oak, elk) = (watched("Oak", 5.0, history("FFFF.")), watched("Elk", 9.0, history("FFFDF")))
  expect giver_of_hint(oak, [oak, elk]) == "Elk"
  expect giver_of_hint(oak, [watched("Elk", 9.0, history(each("FFFDD", "FFDF.", "FFFDM")))]) is none
  expect giver_of_hint(watched("Oak", 5.0, history("FFFFF")), [elk]) is none
  expect giver_of_hint(watched("Oak", 5.0, []), [elk]) is none
}

test "a recent dry report is never second-guessed, but an old one may be" {
  elk = watched("Elk", 9.0, history("FFFD.F"))
  dry_today = history("FFFF..") + [seen(:dry, "2027-03-01")]
  expect giver_of_hint(watched("Oak", 5.0, dry_today), [elk]) is none
  expect giver_of_hint(watched("Oak", 5.0, history("FFFFD.")), [elk]) == "Elk"
}

test "the nearest source that can give a hint does, whichever way it lies" {
  others = [
    watched("Far", 1.0, history("FFFDF")),
    watched("River", 49.0, history("FFFFF")),
    watched("Near", 58.0, history("FFFDF")),
    watched("Beyond", 70.0, history("FFFDF")),
  ]
  expect giver_of_hint(watched("Oak", 50.0, history("FFFF.")), others) == "Near"
}

// ## A plain model
// It's written from the brief, and shares no code with the guide. A note is a flow and how many
// days ago it was seen, and today is a Wednesday.

data PlainNote { days_ago: Int, is_flowing: Bool }

fn plain_recent_flow(notes: [PlainNote]) -> Bool? {
  for days_ago in 0..=7 {
    that_day = notes.filter(it => it.days_ago == days_ago)
    if not that_day.is_empty() { return that_day.all(it => it.is_flowing) }
  }

  none
}

fn plain_dries_sooner(other: [PlainNote], this: [PlainNote]) -> Bool {
  var together = 0, was_dry_first = false
  for sunday in 3..100 by 7 {
    theirs = other.filter(it => sunday <= it.days_ago < sunday + 7)
    ours = this.filter(it => sunday <= it.days_ago < sunday + 7)
    if theirs.is_empty() or ours.is_empty() { continue }
    if theirs.any(it => it.is_flowing) {
      if not ours.all(it => it.is_flowing) { return false }
      together += 1
    } else if ours.all(it => it.is_flowing) {
      was_dry_first = true
    }
  }

  together >= 3 and was_dry_first
}

// The sources are a mile apart, and the earlier one wins a tie.
fn plain_giver(sources: [List<PlainNote>], at: Int) -> Text? {
  if plain_recent_flow(sources[at]) is not none { return none }
  for miles in 1..sources.size {
    for i in [at - miles, at + miles] {
      other = sources.get(i) else continue
      if plain_recent_flow(other) == true and plain_dries_sooner(other, sources[at]) {
        return "{i}"
      }
    }
  }

  none
}

test "the hints agree with a plain model, on 300 made-up trails" {
  today = day("2027-03-03")
  var rng = random.new(1), hint_count = 0
  for _ in 0..300 {
    // The later a source is on the trail, the more often it's dry.
    sources = List.filled_by(5, i => {
      List.filled_by(14, _ => PlainNote { days_ago: rng.below(60), is_flowing: rng.below(10) >= i })
    })

    everyone = List.filled_by(5, i => {
      watched("{i}", Marker(i), sources[i].map(note => as_sighting(note, today)))
    })

    for i, this in everyone {
      expect hint_for(this, everyone, today)?.name == plain_giver(sources, i)
      if plain_giver(sources, i) is not none { hint_count += 1 }
    }
  }

  expect hint_count >= 30
}

fn as_sighting(note: PlainNote, today: time.Date) -> Sighting {
  flow: water.Flow = if note.is_flowing { :flowing } else { :dry }
  seen(flow, "{today.plus_days(-note.days_ago) else never}")
}
