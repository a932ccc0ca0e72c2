// A hint, worded so that nobody takes it for a report.
import icons { Icon }
import time
import ../../share/markers { Unit }
import ../../share/stops { Stop }
import ./sightings { age }

pub view HintBox(stop: Stop, unit: Unit, today: time.Date) {
  hint = stop.hint else return

  <div class="hint is-hinted">
    <Icon name={icons.lightbulb}/>
    <p>
      <strong>"Hint: may be flowing. "</strong>
      <a href="/sources/{hint.source_id}">{hint.name}</a>
      ", {unit.length(hint.distance)} away, has dried up sooner in the past, and was flowing "
      "{age(hint.flowing_on, today)}. This one flowed in all {hint.evidence.together} past weeks "
      "when that one did and both were reported."
      if stop.latest?.flow == :dry {
        <strong>" But this one was dry when it was last seen."</strong>
      }
    </p>
  </div>
}
