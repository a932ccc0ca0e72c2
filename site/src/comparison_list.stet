// The evidence behind hints: a source's weeks, drawn beside those of each of its neighbors.
import locale
import time
import ../../share/evidence { Evidence }
import ../../share/markers { Unit }
import ../../share/stops
import ../../src/comparisons { Comparison }

pub view ComparisonList(name: Text, comparisons: List<Comparison>, unit: Unit, today: time.Date) {
  if comparisons.is_empty() {
    <p class="empty">"No other source has been reported in the same past week as this one."</p>
  } else {
    <WeekLegend/>
    <ul class="comparisons">
      for other in comparisons {
        <ComparisonCard name={name} other={other} unit={unit} today={today}/>
      }
    </ul>
  }
}

view ComparisonCard(name: Text, other: Comparison, unit: Unit, today: time.Date) {
  live status = stops.status_of(other.latest, today)

  <li class="comparison card entry">
    <div class="row">
      <span
        class="dot is-{@status.name}"
        role="img"
        aria-label="Now {@status.name}"
        data-tip="Now {@status.name}"
      ></span>
      <h3><a href="/sources/{other.source_id}">{other.name}</a></h3>
      <span class="distance age">"{unit.length(other.distance)} away"</span>
      if other.evidence.verdict() is :dries_sooner {
        <span class="badge is-hinted end">"Dries up sooner"</span>
      }
    </div>
    <p class="reason note">{reason(name, other.name, other.evidence)}</p>
    <div class="chart" aria-hidden="true">
      <div class="names"><span>{name}</span><span>{other.name}</span></div>
      <div class="weeks">
        for week in other.weeks {
          <span
            class="week"
            data-tip="Week of {locale.date(week.monday)}: {name} {week.this.label}, {other.name} {week.other.label}"
          >
            <span class="cell is-{week.this.name}"></span>
            <span class="cell is-{week.other.name}"></span>
          </span>
        }
      </div>
    </div>
  </li>
}

fn reason(this: Str, other: Str, found: Evidence) -> Text {
  together = count_weeks(found.together)
  match found.verdict() {
    :dries_sooner => "{this} flowed in all {together} when {other} did, and in {count_weeks(found.outlasted)} when {other} was dry."
    :contradicted => "{this} was seen dry in {count_weeks(found.against)} when {other} flowed, so {other} says nothing about it."
    :too_few_weeks =>
      "They flowed together in {together}, and a hint needs {evidence.weeks_needed}."
    :never_dry_first => "They flowed together in {together}, but there's no past week when {other} was only seen dry and {this} only flowing."
  }
}

fn count_weeks(count: Int) -> Text { count.with_noun("week", "weeks") }

pub view WeekLegend() {
  <p class="legend">
    <span><span class="cell is-flowing"></span>"Flowing"</span>
    <span><span class="cell is-dry"></span>"Dry"</span>
    <span><span class="cell is-mixed"></span>"Both in one week"</span>
  </p>
}
