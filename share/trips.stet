// A walk along a stretch, at so much a day: what a hiker gives for one, and the dates that follow.
import time
import unicode
import ./given_numbers { GivenNumber, PlainNumber }
import ./markers { Distance, Marker, as_marker }
import ./stretches { Stretch }

pub const most_days = 366

pub type Liters = Decimal(1)
pub type StartDate = time.Date where 1950 <= it.year <= 2099
pub type DaysWalk = Marker where it > 0

// What a hiker drinks or can hold.
pub type Amount = Liters where 0 <= it <= 99_999

pub data Trip {
  stretch: Stretch,
  start_date: StartDate,
  days_walk: DaysWalk,
  per_day: Amount,
  per_dry_camp: Amount,
  room: Amount?,  // This is none if there's no limit.
}

// How many days a stretch takes. One with no length still has the day that it starts on.
pub fn days_to_walk(distance: Distance, days_walk: DaysWalk) -> Int {
  claim result >= 1 and distance <= days_walk * result
  claim result == 1 or days_walk * (result - 1) < distance

  max(1, distance.units.ceil_div(days_walk.units))
}

pub fn Trip.days(self) -> Int { days_to_walk(@stretch.span().length(), @days_walk) }

// A place that's exactly at a day's end is reached that day.
pub fn Trip.date_at(self, place: Marker) -> time.Date {
  spec days_before = result.day_number() - @start_date.day_number()
  spec walked = (place - @stretch.start).abs()
  claim days_before >= 0 and walked <= @days_walk * (days_before + 1)
  claim days_before == 0 or @days_walk * days_before < walked

  @date_of_day(days_to_walk(@stretch.walked_to(place), @days_walk))
}

// The start date is day 1.
pub fn Trip.date_of_day(self, day: Int) -> time.Date {
  time.Date.from_day_number(@start_date.day_number() + day - 1)
}

// What's in the five boxes, or in the link.
pub data GivenTrip {
  start_date: Text = "",
  days_walk: GivenNumber = :empty,
  per_day: GivenNumber = :empty,
  per_dry_camp: GivenNumber = :empty,
  room: GivenNumber = :empty,
}

pub type Fault = start_date | days_walk | too_many_days | per_day | per_dry_camp | room

pub fn GivenTrip.is_empty(self) -> Bool {
  unicode.trim(@start_date).is_empty()
    and [@days_walk, @per_day, @per_dry_camp, @room].all(number => number is :empty)
}

// All that keeps the trip from being counted. Only its days depend on there being a stretch.
pub fn GivenTrip.faults(self, stretch: Stretch?) -> List<Fault> {
  var faults = List<Fault>()
  if @is_empty() { return faults }
  if read_date(@start_date) is none { faults.push(:start_date) }
  if read_walk(@days_walk) is some(days_walk) {
    if stretch is some(walked) and days_to_walk(walked.span().length(), days_walk) > most_days {
      faults.push(:too_many_days)
    }
  } else {
    faults.push(:days_walk)
  }

  if above_zero(@per_day) is none { faults.push(:per_day) }
  if @per_dry_camp is :unreadable(_) { faults.push(:per_dry_camp) }
  if @room is not :empty and above_zero(@room) is none { faults.push(:room) }
  faults
}

pub fn GivenTrip.along(self, stretch: Stretch) -> Trip? {
  // A trip is never dropped without a reason to show, or counted in spite of one.
  claim (result is none) == (@is_empty() or not @faults(stretch).is_empty())
  claim if result is some(trip) {
    trip.stretch == stretch
      and stretch.span().length() <= trip.days_walk * 366
      and time.Date.parse(unicode.trim(@start_date)) == trip.start_date
      and is_given_as(trip.days_walk.units, @days_walk)
      and is_given_as(trip.per_day.units, @per_day)
      and trip.per_day > 0
      and (is_given_as(trip.per_dry_camp.units, @per_dry_camp)
        or (@per_dry_camp == :empty and trip.per_dry_camp == 0))
      and if trip.room is some(room) {
        is_given_as(room.units, @room) and room > 0
      } else {
        @room == :empty
      }
  }

  trip = Trip {
    stretch,
    start_date: try read_date(@start_date),
    days_walk: try read_walk(@days_walk),
    per_day: as_liters(try above_zero(@per_day)),
    per_dry_camp: as_liters(try zero_or_more(@per_dry_camp)),
    room: if @room is :empty { none } else { as_liters(try above_zero(@room)) },
  }

  if trip.days() <= most_days { trip } else { none }
}

spec fn is_given_as(tenths: Int, given: GivenNumber) -> Bool {
  given is :number(number) and number.units == tenths
}

fn read_date(given: Str) -> StartDate? { StartDate.of(try time.Date.parse(unicode.trim(given))) }
fn read_walk(given: GivenNumber) -> DaysWalk? { DaysWalk.of(as_marker(try above_zero(given))) }
fn as_liters(number: PlainNumber) -> Amount { Liters.units(number.units) }

fn above_zero(given: GivenNumber) -> PlainNumber? {
  if given is :number(number) and number > 0 { number } else { none }
}

fn zero_or_more(given: GivenNumber) -> PlainNumber? {
  match given {
    :empty => 0.0
    :number(number) => number
    :unreadable(_) => none
  }
}
