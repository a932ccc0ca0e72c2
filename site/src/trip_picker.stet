// Where a hiker says when they'll set off, how far they walk, and how much they drink.
import browser
import page
import time
import ../../share/given_numbers { GivenNumber }
import ../../share/markers { Unit }
import ../../share/trips { Fault, most_days }
import ./number_box { NumberBox, number_wanted }

const above_zero_wanted = "Enter a number from 0.1 to 99,999 with at most one decimal place."

pub view TripPicker(
  edit start_date: Text,
  edit days_walk: GivenNumber,
  edit per_day: GivenNumber,
  edit per_dry_camp: GivenNumber,
  edit room: GivenNumber,
  faults: List<Fault>,
  unit: Unit,
) {
  live walk_wanted = if faults.has(:too_many_days) {
    some("Enter a longer distance, or shorten the stretch. A trip can take up to {most_days} days.")
  } else {
    wanted_for(:days_walk, faults, above_zero_wanted)
  }

  // Outside a form, Stet would take away an unfinished date when the hiker leaves its box.
  <form class="trip screen-only" aria-label="Your trip" on.submit={}>
    <p>
      <strong>"Plan a trip "</strong>
      "for its dates, nights and liters. It's kept only in this page's link, and anyone with the "
      "link can tell where you'll be."
    </p>
    <div class="box date">
      <DateBox date={edit @start_date} is_refused={faults.has(:start_date)}/>
    </div>
    <div class="box">
      <NumberBox
        label="Distance a day ({unit.short})"
        number={edit @days_walk}
        wanted={@walk_wanted}
      />
    </div>
    <div class="box">
      <NumberBox
        label="Liters a day"
        number={edit @per_day}
        wanted={wanted_for(:per_day, faults, above_zero_wanted)}
      />
    </div>
    <div class="box">
      <NumberBox
        label="Extra liters per dry camp"
        number={edit @per_dry_camp}
        wanted={wanted_for(:per_dry_camp, faults, number_wanted)}
        if_empty="0"
      />
    </div>
    <div class="box">
      <NumberBox
        label="Liters you can hold"
        number={edit @room}
        wanted={wanted_for(:room, faults, above_zero_wanted)}
        if_empty="No limit"
      />
    </div>
  </form>
}

fn wanted_for(fault: Fault, faults: [Fault], message: Str) -> Text? {
  if faults.has(fault) { message } else { none }
}

// A browser doesn't tell what's in its date box until that's a real date, so this stands for it.
const unfinished = "unfinished"

view DateBox(edit date: Text, is_refused: Bool) {
  var id = page.uuid()
  live shown = if @date == unfinished { "" } else { @date }

  // Nor can a link put 30 February there. That goes in a plain box, which stays while it's
  // corrected.
  var corrected: Text? = none
  live is_plain = @corrected == @date or not fits_date_box(@shown)

  fn enter(change: Event?) {
    box = change?.target?.as<HTMLInputElement>() else panic("only the box has this handler")
    @corrected = if @is_plain { box.value } else { none }
    @date = if box.validity.bad_input { unfinished } else { box.value }
  }

  <label>
    "Start date"
    <input
      type={if @is_plain { "text" } else { "date" }}
      min="1950-01-01"
      max="2099-12-31"
      value={@shown}
      aria-invalid={is_refused}
      aria-describedby={if is_refused { "wanted-{@id}" }}
      on.input={enter(browser.event_of(event.handle))}
      on.blur={enter(browser.event_of(event.handle))}
    />
  </label>
  if is_refused {
    <small id="wanted-{@id}" class="field-error" role="alert">
      "Enter a date from 1950 to 2099" if @is_plain { ", such as 2027-03-31" } "."
    </small>
  }
}

// A browser's calendar has no year 0.
fn fits_date_box(text: Str) -> Bool {
  text.is_empty() or (time.Date.parse(text) is some(date) and date.year > 0)
}
