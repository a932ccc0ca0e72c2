// Where a hiker says which part of the trail they'll walk.
import browser
import icons { Icon }
import page
import widgets/range_slider { Range }
import ../../share/ends { End }
import ../../share/markers { Distance, Marker }
import ../../share/stretches { Stretch }
import ../../src/trail { TrailDetails }

pub view StretchPicker(edit from: End, edit to: End, trail: TrailDetails) {
  live stretch = Stretch.between(@from, @to, trail.length)
  live word = trail.unit.marker_word.lower_ascii()

  fn choose(chosen: Stretch) { (@from, @to) = (:at(chosen.start), :at(chosen.end)) }

  fn turn_round() {
    Stretch { start, end } = @stretch else return
    choose(Stretch { start: end, end: start })
  }

  <div class="picker screen-only">
    <EndBox label="From {@word}" end={edit @from} if_empty={0.0}/>
    <button
      class="ghost icon"
      aria-label="Walk it the other way"
      title="Walk it the other way"
      disabled={@stretch is none}
      on.click={turn_round()}
    >
      <Icon name={icons.arrow_left_right}/>
    </button>
    <EndBox label="To {@word}" end={edit @to} if_empty={trail.length}/>
    if @stretch is some(stretch) {
      <div class="slider">
        <StretchSlider stretch={stretch} length={trail.length} on.change={choose(value)}/>
      </div>
    }
  </div>
}

view EndBox(label: Text, edit end: End, if_empty: Marker) {
  var id = page.uuid()

  // What was typed, such as "80.", stays until a link or another control changes the end.
  var typed = ""
  var read_as = End.empty
  live shown = if @end == @read_as { @typed } else { "{@end}" }
  live is_refused = @end is :unreadable(_)

  fn enter(text: Text) {
    @end = End.typed(text, has_decimal_comma())
    (@typed, @read_as) = (text, @end)
  }

  <label>
    {label}
    <input
      inputmode="decimal"
      placeholder="{if_empty}"
      value={@shown}
      aria-invalid={@is_refused}
      aria-describedby={if @is_refused { "wanted-{@id}" }}
      on.input={enter(value)}
    />
  </label>
  if @is_refused {
    <small id="wanted-{@id}" class="field-error" role="alert">
      "Enter a number from 0 to 99,999 with at most one decimal place."
    </small>
  }
}

// This goes by the device, whose keypad may have no point. `locale.decimal_mark` is the page's.
fn has_decimal_comma() -> Bool {
  // The browser throws if its own language isn't a valid tag.
  numbers = NumberFormat(navigator.language) catch _ { return false }
  numbers.format(0.5).has(',')
}

// The slider counts in tenths, and keeps the direction that the stretch has.
view StretchSlider(stretch: Stretch, length: Distance, on.change: Stretch) {
  var tenths = in_tenths(stretch)

  task follow_stretch {
    restart on stretch

    @tenths = in_tenths(stretch)
  }

  fn report_change() {
    (low, high) = (Distance.units(@tenths.low), Distance.units(@tenths.high))
    on.change(
      if stretch.is_backward() {
        Stretch { start: high, end: low }
      } else {
        Stretch { start: low, end: high }
      }
    )
  }

  <range_slider.Slider
    aria-label="Your stretch"
    max={length.units}
    value={edit @tenths}
    on.input={report_change()}
  />
}

fn in_tenths(stretch: Stretch) -> Range {
  Range { low: stretch.span().low.units, high: stretch.span().high.units }
}
