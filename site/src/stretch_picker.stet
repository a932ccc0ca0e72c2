// Where a hiker says which part of the trail they'll walk.
import icons { Icon }
import widgets/range_slider { Range }
import ../../share/given_numbers { GivenNumber, Unitless }
import ../../share/markers { Distance, Marker }
import ../../share/stretches { Stretch }
import ../../src/trail { TrailDetails }
import ./number_box { NumberBox, number_wanted }

pub view StretchPicker(edit from: GivenNumber, edit to: GivenNumber, trail: TrailDetails) {
  live stretch = Stretch.between(@from, @to, trail.length)
  live word = trail.unit.marker_word.lower_ascii()

  fn choose(chosen: Stretch) {
    (@from, @to) = (as_given(chosen.start), as_given(chosen.end))
  }

  fn turn_round() {
    Stretch { start, end } = @stretch else return
    choose(Stretch { start: end, end: start })
  }

  <div class="picker screen-only">
    <EndBox label="From {@word}" end={edit @from} if_empty={0.0}/>
    <button
      class="ghost icon"
      aria-label="Walk it the other way"
      title="Walk it the other way"
      disabled={@stretch is none}
      on.click={turn_round()}
    >
      <Icon name={icons.arrow_left_right}/>
    </button>
    <EndBox label="To {@word}" end={edit @to} if_empty={trail.length}/>
    if @stretch is some(stretch) {
      <div class="slider">
        <StretchSlider stretch={stretch} length={trail.length} on.change={choose(value)}/>
      </div>
    }
  </div>
}

fn as_given(end: Marker) -> GivenNumber { :number(Unitless.units(end.units)) }

view EndBox(label: Text, edit end: GivenNumber, if_empty: Marker) {
  live wanted = if @end is :unreadable(_) { some(Text(number_wanted)) } else { none }

  <NumberBox label={label} number={edit @end} wanted={@wanted} if_empty="{if_empty}"/>
}

// The slider counts in tenths, and keeps the direction that the stretch has.
view StretchSlider(stretch: Stretch, length: Distance, on.change: Stretch) {
  var tenths = in_tenths(stretch)

  task follow_stretch {
    restart on stretch

    @tenths = in_tenths(stretch)
  }

  fn report_change() {
    (low, high) = (Distance.units(@tenths.low), Distance.units(@tenths.high))
    on.change(
      if stretch.is_backward() {
        Stretch { start: high, end: low }
      } else {
        Stretch { start: low, end: high }
      }
    )
  }

  <range_slider.Slider
    aria-label="Your stretch"
    max={length.units}
    value={edit @tenths}
    on.input={report_change()}
  />
}

fn in_tenths(stretch: Stretch) -> Range {
  Range { low: stretch.span().low.units, high: stretch.span().high.units }
}
