// The stretch drawn to scale, from left to right as it's walked. An arch spans each carry.
import ../../share/markers { Distance, Marker }
import ../../share/stops { Stop }
import ../../share/stretches { Span }
import ./plan { Plan }

// An arch that's narrower than this share of the drawing has no room for its label.
const least_labeled_percent = 9.0

// On the narrowest phone, each character of a label takes this share of the drawing.
const phone_character_percent = 3.2

pub view StretchDrawing(plan: Plan) {
  if plan.driest.length() > 0 {
    // The list below says all of this in words.
    <div class="drawing" aria-hidden="true">
      <div class="arches">
        for i, carry in plan.carries() key i { <Arch carry={carry} plan={plan}/> }
      </div>
      <div class="ground">
        for stop in plan.stops {
          <a
            class="pin"
            href="/sources/{stop.id}"
            tabindex="-1"
            aria-label={stop.name}
            data-tip="{stop.name}, {plan.unit.place_in_sentence(stop.marker)}"
            style.left="{percent_along(plan, stop.marker).round_to(1)}%"
          >
            <Dot stop={stop} plan={plan}/>
          </a>
        }
      </div>
      <div class="ends">
        <span>{plan.unit.place(plan.stretch.start)}</span>
        <span>{plan.unit.place(plan.stretch.end)}</span>
      </div>
    </div>
  }
}

view Arch(carry: Span, plan: Plan) {
  live left = min(percent_along(plan, carry.low), percent_along(plan, carry.high))
  live width = percent(carry.length(), plan.stretch.span().length())
  live is_driest = carry == plan.driest
  live label = "{carry.length()}"
  live is_labeled_on_phone = @is_driest or @width >= phone_character_percent * F64(@label.size)

  <div
    class="arch"
    class.driest={@is_driest}
    style.left="{@left.round_to(1)}%"
    style.width="{@width.round_to(1)}%"
    style.height="{percent(carry.length(), plan.driest.length()).round_to(1)}%"
  >
    if @is_driest or @width >= least_labeled_percent {
      <span class.wide-only={not @is_labeled_on_phone}>{@label}</span>
    }
  </div>
}

pub view Dot(stop: Stop, plan: Plan) {
  <span
    class="dot is-{plan.outlook.drawn_as(stop).name}"
    class.is-hinted={stop.hint is not none}
  ></span>
}

fn percent_along(plan: Plan, marker: Marker) -> F64 {
  percent(plan.stretch.walked_to(marker), plan.stretch.span().length())
}

fn percent(part: Distance, whole: Distance) -> F64 { 100.0 * F64(part) / F64(whole) }
