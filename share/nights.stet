// Where a hiker on a trip sleeps, and whether there's water there.
import time
import ./markers { Marker }
import ./outlooks { Outlook, is_water }
import ./stops { Stop }
import ./trips { Trip }

// `date` is that of the day which the night ends.
pub data Night { date: time.Date, marker: Marker, is_dry: Bool }

pub fn of_trip(stops: [Stop], outlook: Outlook) -> List<Night> {
  claim are_the_nights(result, stops, outlook)

  trip = outlook.trip else return []
  List.filled_by(trip.days() - 1, i => {
    marker = trip.stretch.place_after(trip.days_walk * (i + 1))
    has_water = stops.any(stop => stop.marker == marker and outlook.counts_on(stop))
    Night { date: trip.date_of_day(i + 1), marker, is_dry: not has_water }
  })
}

// There's one after each full day's walk that stops short of the end, and no other.
pub spec fn are_the_nights(nights: [Night], stops: [Stop], outlook: Outlook) -> Bool {
  trip = outlook.trip else return nights.is_empty()
  trip.stretch.span().length() <= trip.days_walk * (nights.size + 1)
    and (every i, night in nights { is_night(night, i, trip) })
    and every night in nights {
      night.is_dry
        == not any stop in stops { stop.marker == night.marker and is_water(stop, outlook) }
    }
}

spec fn is_night(night: Night, nights_before: Int, trip: Trip) -> Bool {
  trip.stretch.passes(night.marker)
    and night.marker != trip.stretch.end
    and (night.marker - trip.stretch.start).abs() == trip.days_walk * (nights_before + 1)
    and night.date.day_number() == trip.start_date.day_number() + nights_before
}
