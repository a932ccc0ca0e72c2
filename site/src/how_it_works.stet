// The guide's rules, for someone who is about to rely on it.
import ../../share/evidence { weeks_needed }
import ../../share/water { recent_days }

pub view HowItWorks() {
  <section>
    <h2>"How to read this guide"</h2>
    <div class="columns">
      <p>
        <strong>"Reports "</strong>
        "are what a hiker saw on one day. They're recent for {recent_days} days, and a source can "
        "fail sooner than that, so carry a margin."
      </p>
      <p>
        <strong>"The dry distance "</strong>
        "is the longest walk between sources that were recently seen flowing, or to an end of your "
        "stretch. It assumes that you set off with full bottles."
      </p>
      <p>
        <strong>"A hint "</strong>
        "is only evidence. It comes from a flowing source that has dried up sooner before. That one "
        "flowed in at least {weeks_needed} past weeks when both were reported, and so did this, every time."
      </p>
      <p>
        <strong>"A trip "</strong>
        "walks your full distance each day. A source is water only if its report is recent both today "
        "and when you arrive. A night is a dry camp unless it's exactly at such a source."
      </p>
      <p>
        <strong>"The liters "</strong>
        "cover a carry's walk at your rate, and your extra for each dry camp in it. They have no "
        "margin for heat, a slow day or a source that has failed, so add your own."
      </p>
    </div>
  </section>
}
