// A stretch of the guide, with all that the screen works out about it.
import time
import ../../share/markers { Marker, Unit }
import ../../share/stops { Status, Stop }
import ../../share/stretches { Span, Stretch }
import ../../src/guide { Guide }

// `stops` is in the order that the hiker will pass them.
pub data Plan { stretch: Stretch, stops: List<Stop>, driest: Span, unit: Unit, today: time.Date }

pub fn Plan.new(guide: Guide, stretch: Stretch) -> Plan {
  Plan {
    stretch,
    stops: stretch.stops_passed(guide.stops),
    driest: stretches.longest_dry(guide.stops, guide.today, stretch.span()),
    unit: guide.trail.unit,
    today: guide.today,
  }
}

pub fn Plan.count(self, status: Status) -> Int {
  @stops.count(stop => stop.status(@today) == status)
}

// The first stop after this position that was recently seen flowing.
pub fn Plan.next_water(self, position: Int) -> Stop? {
  @stops[position + 1..].first_where(stop => stop.status(@today) is :flowing)
}

// The walks between the stretch's ends and the stops that were recently seen flowing.
pub fn Plan.carries(self) -> List<Span> {
  water = @stops.filter(stop => stop.status(@today) is :flowing).map(stop => stop.marker)
  var carries = List<Span>(), start = @stretch.start
  for end in water + [@stretch.end] {
    if end != start { carries.push(Stretch { start, end }.span()) }
    start = end
  }

  carries
}

// The ends of the longest dry distance, in the order that they're reached.
pub fn Plan.driest_ends(self) -> (Marker, Marker) {
  if @stretch.is_backward() { (@driest.high, @driest.low) } else { (@driest.low, @driest.high) }
}

// As in "Oak Spring (mile 12.5)", or just "mile 12.5" for an end of the stretch that has no water.
pub fn Plan.water_at(self, marker: Marker) -> Text {
  place = @unit.place(marker).lower_ascii()
  for stop in @stops {
    if stop.marker == marker and stop.status(@today) is :flowing { return "{stop.name} ({place})" }
  }

  place
}
