// What the top of the guide says about a trip.
import locale
import ../../share/loads
import ../../share/trips { Trip }
import ./plan { Plan }

pub view TripSummary(trip: Trip, plan: Plan) {
  live each_load = plan.loads()
  live too_heavy = @each_load.count(load => load.is_too_heavy())
  live room = trip.room.map(room => "room for {room} liters") else "no limit on what you can hold"

  <div class="trip-summary">
    <dl>
      <div class="last-day">
        <dt>"Last day"</dt>
        <dd class="answer">{locale.date(trip.date_at(trip.stretch.end))}</dd>
        <dd>"of a trip of {trip.days().with_noun("day", "days")}"</dd>
      </div>
      if loads.heaviest(@each_load) is some(load) {
        (from, to) = plan.ends_of(load.carry)
        <div class="heaviest">
          <dt>"Heaviest carry"</dt>
          <dd class="answer">"{load.liters} liters"</dd>
          <dd>"From {plan.water_at(from)} to {plan.water_at(to)}"</dd>
        </div>
      }
      if trip.room is not none {
        <div class="overloads" class.has-some={@too_heavy > 0}>
          <dt>"Too heavy"</dt>
          <dd class="answer">{@too_heavy.with_noun("carry", "carries")}</dd>
          <dd>"with more than you can hold"</dd>
        </div>
      }
    </dl>
    // The boxes aren't printed, so this has all five.
    <p class="given">
      "Starting on {locale.date(trip.start_date)}, at {plan.unit.length(trip.days_walk)} and "
      "{trip.per_day} liters a day, with {trip.per_dry_camp} liters for a dry camp, and {@room}."
    </p>
  </div>
}
