// The part of the trail that someone plans to walk, and how far they'd have to carry water in it.
import time
import ./markers { Distance, Marker }
import ./stops { Stop }

// Both ends are part of a span.
pub data Span { low: Marker, high: Marker } where low <= high

pub fn Span.length(self) -> Distance { @high - @low }
pub fn Span.has(self, marker: Marker) -> Bool { @low <= marker <= @high }

// It's walked backward if `end` is before `start`.
pub data Stretch { start: Marker, end: Marker }

// An end that's left out, or is beyond the trail, is taken to be the trail's own.
pub fn Stretch.new(start: Marker?, end: Marker?, trail_length: Marker) -> Stretch {
  Stretch {
    start: min(start else 0.0, trail_length),
    end: min(end else trail_length, trail_length),
  }
}

pub fn Stretch.is_backward(self) -> Bool { @end < @start }
pub fn Stretch.span(self) -> Span { Span { low: min(@start, @end), high: max(@start, @end) } }

// The stops that a hiker passes, in that order. `stops` is in the trail's own order.
pub fn Stretch.stops_passed(self, stops: [Stop]) -> List<Stop> {
  passed = stops.filter(stop => @span().has(stop.marker))
  if @is_backward() { passed.reversed() } else { passed }
}

// The longest part of `span` in which no source was recently seen flowing.
pub fn longest_dry(stops: [Stop], today: time.Date, span: Span) -> Span {
  claim span.low <= result.low and result.high <= span.high
  claim has_no_water(stops, today, result.low, result.high)

  // Nobody meets a longer dry walk than the one that they were shown.
  claim every from: Marker {
    every to: Marker {
      if span.low <= from <= to <= span.high and has_no_water(stops, today, from, to) {
        to - from <= result.high - result.low
      }
    }
  }

  var water = stops
    .filter(stop => stop.status(today) is :flowing and span.has(stop.marker))
    .map(stop => stop.marker)
  water.push(span.high)
  longest_gap(span.low, water.sorted())
}

// The longest step from `start` through `markers`, which are in order. The first wins a tie.
fn longest_gap(start: Marker, markers: [Marker]) -> Span {
  var longest = Span { low: start, high: start }, previous = start
  for marker in markers {
    gap = Span { low: previous, high: marker }
    if gap.length() > longest.length() { longest = gap }
    previous = marker
  }

  longest
}

// This goes by reports alone, so nothing else about a stop can count as water.
spec fn has_no_water(stops: [Stop], today: time.Date, from: Marker, to: Marker) -> Bool {
  every stop in stops {
    if from < stop.marker < to and stop.latest is some(report) {
      report.flow == :dry or today.day_number() - report.day.day_number() > 7
    }
  }
}
