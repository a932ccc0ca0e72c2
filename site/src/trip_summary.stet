// What the top of the guide says about a trip.
import locale
import ../../share/trips { Trip }
import ./plan { Plan }

pub view TripSummary(trip: Trip, plan: Plan) {
  live room = trip.room.map(room => "room for {room} liters") else "no limit on what you can hold"

  <div class="trip-summary">
    <dl>
      <div class="last-day">
        <dt>"Last day"</dt>
        <dd class="answer">{locale.date(trip.date_at(trip.stretch.end))}</dd>
        <dd>"of a trip of {trip.days().with_noun("day", "days")}"</dd>
      </div>
    </dl>
    // The boxes aren't printed, so this has all five.
    <p class="given">
      "Starting on {locale.date(trip.start_date)}, at {plan.unit.length(trip.days_walk)} and "
      "{trip.per_day} liters a day, with {trip.per_dry_camp} liters for a dry camp, and {@room}."
    </p>
  </div>
}
