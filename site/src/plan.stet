// A stretch of the guide, with all that the screen works out about it.
import ../../share/loads { Load, is_just_enough }
import ../../share/markers { Marker, Unit }
import ../../share/nights { Night, are_the_nights }
import ../../share/outlooks { Outlook, is_water }
import ../../share/stops { Status, Stop }
import ../../share/stretches { Span, Stretch, ends_a_carry, is_carry, no_dry_walk_beats }
import ../../src/guide { Guide }

// `stops` is in the order that the hiker will pass them.
pub type Plan {
  pub readonly stretch: Stretch,
  pub readonly stops: List<Stop>,
  pub readonly nights: List<Night>,
  pub readonly driest: Span,
  pub readonly unit: Unit,
  pub readonly outlook: Outlook,
}
  claim if @outlook.trip is some(trip) { trip.stretch == @stretch }
  claim @stretch.passes_in_order(@stops)
  claim are_the_nights(@nights, @stops, @outlook)
  claim is_carry(@driest, @stops, @outlook, @stretch.span())
  claim no_dry_walk_beats(@driest, @stops, @outlook, @stretch.span())
  // No hint rests on a report that's over seven days old, or will be when the hiker gets there.
  claim every stop in @stops {
    if stop.hint is some(hint) { @outlook.trusts(hint.flowing_on, stop.marker) }
  }

// With no signal, the outlook's today may be later than the guide's own.
pub fn Plan.new(guide: Guide, stretch: Stretch, outlook: Outlook) -> Plan {
  require outlook.trip is none or outlook.trip?.stretch == stretch
  claim result.stretch == stretch and result.outlook == outlook and result.unit == guide.trail.unit
  claim every stop in result.stops {
    any fetched in guide.stops { stop == outlook.aged(fetched) }
  }

  claim every stop in guide.stops {
    if stretch.passes(stop.marker) { result.stops.has(outlook.aged(stop)) }
  }

  stops = stretch.stops_passed(guide.stops.map(stop => outlook.aged(stop)))
  driest = stretches.longest_dry(stops, outlook, stretch.span())
  Plan {
    stretch,
    stops,
    nights: nights.of_trip(stops, outlook),
    driest,
    unit: guide.trail.unit,
    outlook,
  }
}

// The dry distance that the guide would give with no trip.
pub fn Plan.driest_today(self) -> Span {
  spec no_trip = Outlook { today: @outlook.today }
  claim is_carry(result, @stops, no_trip, @stretch.span())
  claim no_dry_walk_beats(result, @stops, no_trip, @stretch.span())

  // A trip never makes the trail look wetter than it is today.
  claim result.length() <= @driest.length()

  stretches.longest_dry(@stops, Outlook { today: @outlook.today }, @stretch.span())
}

// These are today's, even on a trip.
pub fn Plan.count(self, status: Status) -> Int {
  @stops.count(stop => stop.status(@outlook.today) == status)
}

// The nights that the list shows just above this position, which may be one past the last stop. A
// night at a source comes after it.
pub fn Plan.nights_before(self, position: Int) -> List<Night> {
  require 0 <= position <= @stops.size

  previous = if position == 0 { @stretch.start } else { @stops[position - 1].marker }
  next = if position == @stops.size { @stretch.end } else { @stops[position].marker }
  between = Stretch { start: previous, end: next }.span()
  @nights.filter(night => between.has(night.marker) and night.marker != next)
}

// How far the water from a stop has to last. `goal` names the next water, if the stretch has any.
pub data Carry { span: Span, goal: Text? }

// The carry that the list shows at this position.
pub fn Plan.carry_from(self, position: Int) -> Carry? {
  require 0 <= position < @stops.size
  spec here = @stops[position]
  claim if result is some(carry) {
    is_water(here, @outlook) and @is_carry_from(here.marker, carry)
  }

  // Of several that are flowing at one marker, the last shows the carry.
  claim if result is none and is_water(here, @outlook) {
    here.marker == @stretch.end or any i in position + 1..@stops.size {
      @stops[i].marker == here.marker and is_water(@stops[i], @outlook)
    }
  }

  from = @stops[position]
  if @outlook.counts_on(from) { @carry_toward(@stops[position + 1..], from.marker) } else { none }
}

// The carry that the list shows first on a trip. If there's water right at the start, that source
// shows it instead.
pub fn Plan.carry_from_start(self) -> Carry? {
  claim if result is some(carry) { @is_carry_from(@stretch.start, carry) }
  claim (result is none)
    == (@stretch.start == @stretch.end
      or any stop in @stops { stop.marker == @stretch.start and is_water(stop, @outlook) })

  @carry_toward(@stops, @stretch.start)
}

fn Plan.carry_toward(self, ahead: [Stop], from: Marker) -> Carry? {
  next: read Stop? = ahead.first_where(stop => @outlook.counts_on(stop))
  span = Stretch { start: from, end: next?.marker else @stretch.end }.span()
  if span.length() > 0 { Carry { span, goal: next?.name } } else { none }
}

spec fn Plan.is_carry_from(self, place: Marker, carry: Carry) -> Bool {
  (from, to) = @ends_of(carry.span)
  @has_carry(carry.span)
    and carry.span.length() <= @driest.length()
    and from == place
    and if carry.goal is some(name) {
      any stop in @stops {
        stop.name == name and stop.marker == to and is_water(stop, @outlook)
      }
    } else {
      to == @stretch.end
    }
}

// The carries that the drawing shows, in the order that they're walked.
pub fn Plan.carries(self) -> List<Span> {
  claim every carry in result { @has_carry(carry) and carry.length() <= @driest.length() }
  claim every carry: Span {
    if @has_carry(carry) { result.has(carry) }
  }

  claim @driest.length() == 0 or result.has(@driest)
  claim every i in 1..result.size { @comes_by(@ends_of(result[i - 1]).1, @ends_of(result[i]).0) }

  var carries = List<Span>(), start = @stretch.start
  for at, stop in @stops {
    invariant @stretch.passes(start) and ends_a_carry(start, @stops, @outlook, @stretch.span())
    invariant every i in 0..at {
      if is_water(@stops[i], @outlook) { @comes_by(@stops[i].marker, start) }
    }

    invariant every i in at..@stops.size { @comes_by(start, @stops[i].marker) }
    invariant every carry in carries { @has_carry(carry) }
    invariant every carry: Span {
      if @has_carry(carry) and @comes_by(@ends_of(carry).1, start) { carries.has(carry) }
    }

    invariant every i in 1..carries.size {
      @comes_by(@ends_of(carries[i - 1]).1, @ends_of(carries[i]).0)
    }

    invariant every carry in carries { @comes_by(@ends_of(carry).1, start) }

    if not @outlook.counts_on(stop) or stop.marker == start { continue }
    carries.push(Stretch { start, end: stop.marker }.span())
    start = stop.marker
  }

  if start != @stretch.end { carries.push(Stretch { start, end: @stretch.end }.span()) }
  carries
}

// What to leave with for a carry. This is none if there's no trip.
pub fn Plan.load(self, carry: Span) -> Load? {
  claim (result is none) == (@outlook.trip is none)
  claim if result is some(load) and @outlook.trip is some(trip) {
    load.carry == carry and is_just_enough(load, trip)
  }

  // No night that's spent on the way is left out, and none that's at water is paid for.
  claim if result is some(load) and @has_carry(carry) {
    load.dry_camps == @nights.count(night => carry.low < night.marker < carry.high)
  }

  dry_camps = @nights.count(night => night.is_dry and carry.has(night.marker))
  Load(carry, dry_camps, try @outlook.trip)
}

// The load of each carry, in the order that they're walked.
pub fn Plan.loads(self) -> List<Load> {
  claim if @outlook.trip is not none {
    result.size == @carries().size
      and every i in 0..result.size { @load(@carries()[i]) == result[i] }
  }

  @carries().filter_map(carry => @load(carry))
}

// Two plans that differ only in their hints have the same carries, nights and liters.
pub proof fn hints_change_no_liters(plan: Plan, hinted: Plan, carry: Span) {
  require hinted.stretch == plan.stretch and hinted.outlook == plan.outlook
  require hinted.stops.size == plan.stops.size and every i in 0..plan.stops.size {
    hinted.stops[i] == Stop { ..plan.stops[i], hint: hinted.stops[i].hint }
  }

  claim hinted.carries().has(carry) == plan.carries().has(carry)
  claim hinted.nights == plan.nights
  claim hinted.load(carry) == plan.load(carry)
}

spec fn Plan.has_carry(self, walk: Span) -> Bool {
  walk.low < walk.high and is_carry(walk, @stops, @outlook, @stretch.span())
}

// Whether the hiker reaches `place` no later than `other`.
spec fn Plan.comes_by(self, place: Marker, other: Marker) -> Bool {
  if @stretch.end < @stretch.start { other <= place } else { place <= other }
}

// In the order that they're reached.
pub fn Plan.ends_of(self, span: Span) -> (Marker, Marker) {
  claim result == (span.low, span.high) or result == (span.high, span.low)
  claim @comes_by(result.0, result.1)

  if @stretch.is_backward() { (span.high, span.low) } else { (span.low, span.high) }
}

// The ends of the longest dry distance, in the order that they're reached.
pub fn Plan.driest_ends(self) -> (Marker, Marker) { @ends_of(@driest) }

// Whether the trail just after `place` is part of the longest dry distance.
pub fn Plan.is_driest_after(self, place: Marker) -> Bool {
  @driest.has(place) and place != @driest_ends().1
}

// As in "Oak Spring (mile 12.5)", or just "mile 12.5" for an end of the stretch that has no water.
pub fn Plan.water_at(self, marker: Marker) -> Text {
  place = @unit.place_in_sentence(marker)
  for stop in @stops {
    if stop.marker == marker and @outlook.counts_on(stop) { return "{stop.name} ({place})" }
  }

  place
}
