import ../share/evidence { history }
import ../share/markers { Marker }
import ../share/water { Sighting, day, seen }

fn watched(name: Str, marker: Marker, sightings: [Sighting]) -> Watched {
  stop = Stop { id: name, name, marker, kind: :spring, latest: water.latest(sightings) }
  Watched { stop, weeks: weeks.by_week(sightings) }
}

fn giver_of_hint(this: Watched, others: [Watched]) -> Text? {
  hint_for(this, others, day("2027-03-01"))?.name
}

// A history's last letter is a week ago, which is still recent.
test "a hint is from a source that's flowing now, for one whose report is old" {
  (oak, elk) = (watched("Oak", 5.0, history("FFFF.")), watched("Elk", 9.0, history("FFFDF")))
  expect giver_of_hint(oak, [oak, elk]) == "Elk"
  expect giver_of_hint(oak, [watched("Elk", 9.0, history(each("FFFDD", "FFDF.", "FFFDM")))]) is none
  expect giver_of_hint(watched("Oak", 5.0, history("FFFFF")), [elk]) is none
  expect giver_of_hint(watched("Oak", 5.0, []), [elk]) is none
}

test "a recent dry report is never second-guessed, but an old one may be" {
  elk = watched("Elk", 9.0, history("FFFD.F"))
  dry_today = history("FFFF..") + [seen(:dry, "2027-03-01")]
  expect giver_of_hint(watched("Oak", 5.0, dry_today), [elk]) is none
  expect giver_of_hint(watched("Oak", 5.0, history("FFFFD.")), [elk]) == "Elk"
}

test "the nearest source that can give a hint does, whichever way it lies" {
  others = [
    watched("Far", 1.0, history("FFFDF")),
    watched("River", 49.0, history("FFFFF")),
    watched("Near", 58.0, history("FFFDF")),
    watched("Beyond", 70.0, history("FFFDF")),
  ]
  expect giver_of_hint(watched("Oak", 50.0, history("FFFF.")), others) == "Near"
}
