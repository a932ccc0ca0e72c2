// Where a hiker says which part of the trail they'll walk.
import icons { Icon }
import widgets/range_slider { Range }
import ../../share/markers { Distance, Marker }
import ../../share/stretches { Stretch }
import ../../src/trail { TrailDetails }

pub view StretchPicker(edit from: Marker?, edit to: Marker?, trail: TrailDetails) {
  live stretch = Stretch(@from, @to, trail.length)
  live word = trail.unit.marker_word.lower_ascii()

  fn choose(chosen: Stretch) { (@from, @to) = (chosen.start, chosen.end) }

  <div class="picker screen-only">
    <label>"From {@word}" <input inputmode="decimal" placeholder="0.0" value={edit @from}/></label>
    <button
      class="ghost icon"
      aria-label="Walk it the other way"
      title="Walk it the other way"
      on.click={choose(Stretch { start: @stretch.end, end: @stretch.start })}
    >
      <Icon name={icons.arrow_left_right}/>
    </button>
    <label>
      "To {@word}" <input inputmode="decimal" placeholder="{trail.length}" value={edit @to}/>
    </label>
    <div class="slider">
      <StretchSlider stretch={@stretch} length={trail.length} on.change={choose(value)}/>
    </div>
  </div>
}

// The slider counts in tenths, and keeps the direction that the stretch has.
view StretchSlider(stretch: Stretch, length: Distance, on.change: Stretch) {
  var tenths = in_tenths(stretch)

  task follow_stretch {
    restart on stretch

    @tenths = in_tenths(stretch)
  }

  fn report_change() {
    (low, high) = (Distance.units(@tenths.low), Distance.units(@tenths.high))
    on.change(
      if stretch.is_backward() {
        Stretch { start: high, end: low }
      } else {
        Stretch { start: low, end: high }
      }
    )
  }

  <range_slider.Slider
    aria-label="Your stretch"
    max={length.units}
    value={edit @tenths}
    on.input={report_change()}
  />
}

fn in_tenths(stretch: Stretch) -> Range {
  Range { low: stretch.span().low.units, high: stretch.span().high.units }
}
