// Which sources a hiker can count on: today, and on a trip also when they get there.
import time
import ./markers { Marker }
import ./stops { Status, Stop }
import ./trips { Trip }

pub data Outlook { today: time.Date, trip: Trip? = none }

// The last day on which a report has to be recent, to be of use at `place`. A trip may be past, so
// this is never before today.
fn Outlook.day_at(self, place: Marker) -> time.Date {
  trip = @trip else return @today
  max(@today, trip.date_at(place))
}

pub fn Outlook.counts_on(self, stop: Stop) -> Bool {
  claim result == is_water(stop, self)

  stop.status(@day_at(stop.marker)) is :flowing
}

// The stop without its hint, unless that will still hold when the hiker gets there.
pub fn Outlook.aged(self, stop: Stop) -> Stop {
  claim result == Stop { ..stop, hint: result.hint }
  claim if stop.hint is some(hint) and @trusts(hint.flowing_on, stop.marker) {
    result.hint == hint
  } else {
    result.hint is none
  }

  stop.aged_to(@day_at(stop.marker))
}

// How old its report will be on arrival, if the stop is water today and won't be then.
pub fn Outlook.too_old_at(self, stop: Stop) -> Int? {
  if stop.status(@today) is not :flowing or @counts_on(stop) { return none }
  time.days_between((try stop.latest).day, @day_at(stop.marker))
}

pub fn Outlook.drawn_as(self, stop: Stop) -> Status {
  claim (result == :flowing) == is_water(stop, self)

  if @too_old_at(stop) is none { stop.status(@today) } else { :unsure }
}

// This goes by the report alone, so nothing else about a stop, such as a hint, can count as water.
pub spec fn is_water(stop: Stop, outlook: Outlook) -> Bool {
  stop.latest is some(report)
    and report.flow == :flowing
    and outlook.trusts(report.day, stop.marker)
}

// Whether a report from `day` is at most 7 days old, both today and on any arrival at `place`.
pub spec fn Outlook.trusts(self, day: time.Date, place: Marker) -> Bool {
  @today.day_number() - day.day_number() <= 7
    and if @trip is some(trip) { trip.date_at(place).day_number() - day.day_number() <= 7 }
}
