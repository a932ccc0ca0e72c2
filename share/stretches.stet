// The part of the trail that someone plans to walk, and how far they'd have to carry water in it.
import ./given_numbers { GivenNumber }
import ./markers { Distance, Marker, as_marker }
import ./outlooks { Outlook, is_water }
import ./stops { Stop }

// Both ends are part of a span.
pub data Span { low: Marker, high: Marker } where low <= high

pub fn Span.length(self) -> Distance { @high - @low }
pub fn Span.has(self, marker: Marker) -> Bool { @low <= marker <= @high }

// It's walked backward if `end` is before `start`.
pub data Stretch { start: Marker, end: Marker }

// An end that's left out, or is beyond the trail, is taken to be the trail's own. If either can't
// be read, there's no stretch.
pub fn Stretch.between(from: GivenNumber, to: GivenNumber, trail_length: Marker) -> Stretch? {
  claim (result is none) == (from is :unreadable(_) or to is :unreadable(_))
  claim if result is some(stretch) {
    is_as_asked(stretch.start, from, 0.0, trail_length)
      and is_as_asked(stretch.end, to, trail_length, trail_length)
  }

  Stretch {
    start: min(try end_at(from, 0.0), trail_length),
    end: min(try end_at(to, trail_length), trail_length),
  }
}

fn end_at(given: GivenNumber, if_empty: Marker) -> Marker? {
  match given {
    :empty => if_empty
    :number(number) => as_marker(number)
    :unreadable(_) => none
  }
}

spec fn is_as_asked(
  place: Marker,
  given: GivenNumber,
  own_end: Marker,
  trail_length: Marker,
) -> Bool {
  (given is :number(number) and number.units == place.units)
    or (given == :empty and place == own_end)
    or (given is :number(beyond) and beyond.units > trail_length.units and place == trail_length)
}

pub fn Stretch.is_backward(self) -> Bool { @end < @start }
pub fn Stretch.span(self) -> Span { Span { low: min(@start, @end), high: max(@start, @end) } }
pub fn Stretch.walked_to(self, place: Marker) -> Distance { (place - @start).abs() }

pub fn Stretch.place_after(self, walked: Distance) -> Marker {
  if @is_backward() { @start - walked } else { @start + walked }
}

// The stops that a hiker passes, in that order.
pub fn Stretch.stops_passed(self, stops: [Stop]) -> List<Stop> {
  claim every stop in result { stops.has(stop) }
  claim every stop in stops {
    if @passes(stop.marker) { result.has(stop) }
  }

  claim @passes_in_order(result) and result.size == stops.count(stop => @passes(stop.marker))

  passed = stops.filter(stop => @span().has(stop.marker)).sorted_by(stop => stop.marker)
  if @is_backward() { passed.reversed() } else { passed }
}

pub spec fn Stretch.passes(self, marker: Marker) -> Bool {
  @start <= marker <= @end or @end <= marker <= @start
}

pub spec fn Stretch.passes_in_order(self, stops: [Stop]) -> Bool {
  (every stop in stops { @passes(stop.marker) }) and every i in 0..stops.size {
    every j in i + 1..stops.size {
      if @end < @start {
        stops[j].marker <= stops[i].marker
      } else {
        stops[i].marker <= stops[j].marker
      }
    }
  }
}

// The longest part of `span` in which no source can be counted on.
pub fn longest_dry(stops: [Stop], outlook: Outlook, span: Span) -> Span {
  claim is_carry(result, stops, outlook, span)
  claim no_dry_walk_beats(result, stops, outlook, span)

  water =
    stops.filter(stop => outlook.counts_on(stop) and span.has(stop.marker)).map(stop => stop.marker)
  longest_gap(span, water.sorted())
}

// The longest part of `span` that has none of `markers` inside it. The first wins a tie.
fn longest_gap(span: Span, markers: [Marker]) -> Span {
  proved require markers.is_sorted() and every marker in markers { span.has(marker) }
  claim span.low <= result.low and result.high <= span.high
  claim is_gap(markers, result.low, result.high)
  claim no_gap_beats(result, markers, span.low, span.high)
  claim result.low == span.low or markers.has(result.low)
  claim result.high == span.low or result.high == span.high or markers.has(result.high)

  var longest = Span { low: span.low, high: span.low }, previous = span.low
  for at, marker in markers {
    invariant previous == if at == 0 { span.low } else { markers[at - 1] }
    invariant span.low <= longest.low and longest.high <= span.high
    invariant is_gap(markers, longest.low, longest.high)
    invariant longest.low == span.low or markers.has(longest.low)
    invariant longest.high == span.low or markers.has(longest.high)
    invariant no_gap_beats(longest, markers, span.low, previous)

    longest = longer(longest, Span { low: previous, high: marker })
    previous = marker
  }

  longer(longest, Span { low: previous, high: span.high })
}

fn longer(first: Span, second: Span) -> Span {
  if second.length() > first.length() { second } else { first }
}

spec fn is_gap(markers: [Marker], from: Marker, to: Marker) -> Bool {
  every marker in markers { not (from < marker < to) }
}

spec fn no_gap_beats(longest: Span, markers: [Marker], low: Marker, high: Marker) -> Bool {
  every from: Marker {
    every to: Marker {
      if low <= from <= to <= high and is_gap(markers, from, to) {
        to - from <= longest.high - longest.low
      }
    }
  }
}

pub spec fn has_no_water(stops: [Stop], outlook: Outlook, from: Marker, to: Marker) -> Bool {
  every stop in stops { not (from < stop.marker < to and is_water(stop, outlook)) }
}

// Nobody meets a longer dry walk in `span` than the one that they were shown.
pub spec fn no_dry_walk_beats(shown: Span, stops: [Stop], outlook: Outlook, span: Span) -> Bool {
  every from: Marker {
    every to: Marker {
      if span.low <= from <= to <= span.high and has_no_water(stops, outlook, from, to) {
        to - from <= shown.high - shown.low
      }
    }
  }
}

// A carry has no water on the way, and at each end it has water or an end of `span`.
pub spec fn is_carry(walk: Span, stops: [Stop], outlook: Outlook, span: Span) -> Bool {
  span.low <= walk.low
    and walk.high <= span.high
    and has_no_water(stops, outlook, walk.low, walk.high)
    and ends_a_carry(walk.low, stops, outlook, span)
    and ends_a_carry(walk.high, stops, outlook, span)
}

pub spec fn ends_a_carry(place: Marker, stops: [Stop], outlook: Outlook, span: Span) -> Bool {
  place == span.low
    or place == span.high
    or any stop in stops { stop.marker == place and is_water(stop, outlook) }
}

// A hiker is shown the same dry distance whatever hints there are.
pub proof fn hints_change_no_dry_distance(
  stops: [Stop],
  hinted: [Stop],
  outlook: Outlook,
  span: Span,
) {
  require hinted.size == stops.size
  require every i in 0..stops.size {
    hinted[i].marker == stops[i].marker and hinted[i].latest == stops[i].latest
  }

  claim longest_dry(hinted, outlook, span).length() == longest_dry(stops, outlook, span).length()
}
