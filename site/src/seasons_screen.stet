// A chart of every source's weeks, which shows which springs dry up first.
import locale
import time
import ../../src/seasons { Season, SeasonRow, Year }
import ./comparison_list { WeekLegend }
import ./layout { Layout }
import ./session { OpenToAnyone }

table Order | label: Str {
  walking   | "Walking order"
  drying    | "First to dry"
}

view SeasonsScreen(edit year: Year? = none, edit order: Order = :walking) at "/seasons" in Layout {
  live season = await Server.seasons.chart(@year)

  <OpenToAnyone/>
  <title>"Seasons"</title>
  <hgroup>
    <h1>"Seasons"</h1>
    <p>"Which sources dry up first, week by week. A blank is a week with no report."</p>
  </hgroup>
  <div class="row">
    <select class="period" aria-label="Period" value={edit @year}>
      <option value="">"Past 52 weeks"</option>
      for choice in @season.years { <option value={choice}>{choice}</option> }
    </select>
    <div class="segmented" role="group" aria-label="Order">
      for choice in Order.all {
        <button aria-pressed={choice == @order} on.click={@order = choice}>{choice.label}</button>
      }
    </div>
    <div class="end"><WeekLegend/></div>
  </div>
  if @season.rows.is_empty() {
    <p class="empty">"There's nothing to chart until the guide has a source."</p>
  } else {
    <Chart season={@season} order={@order}/>
  }
}

view Chart(season: Season, order: Order) {
  live rows = if order is :walking {
    season.rows
  } else {
    season.rows.sorted_by(row => (first_dry(row) is none, first_dry(row)?.day_number() else 0))
  }

  <div class="chart" style.--weeks={season.mondays.size}>
    <div class="heading">
      <span>"Source"</span>
      <Months mondays={season.mondays}/>
      <span class="first-dry">"First dry"</span>
    </div>
    for row in @rows row_height 32 { <SourceWeeks row={row} season={season}/> }
  </div>
}

// A month's name stands over its first Monday, unless that's too near the end to leave it room.
view Months(mondays: List<time.Date>) {
  <div class="weeks months" aria-hidden="true">
    for i, monday in mondays if monday.day <= 7 and i < mondays.size - 2 key i {
      <span style.grid-column={i + 1}>{locale.month_name(monday.month, short: true)}</span>
    }
  </div>
}

view SourceWeeks(row: SeasonRow, season: Season) {
  live dry_weeks = row.weeks.count(week => week.flow is not :flowing)

  <div class="source">
    <span class="name">
      <small class="number">{row.marker}</small>
      <a href="/sources/{row.source_id}">{row.name}</a>
    </span>
    <div
      class="weeks"
      role="img"
      aria-label="Seen dry in {@dry_weeks} of {row.weeks.size} reported weeks"
    >
      for week in row.weeks {
        column = season.mondays.find(week.monday) else continue
        <span
          class="cell is-{week.flow.name}"
          style.grid-column={column + 1}
          data-tip="Week of {locale.date(week.monday)}: {week.flow.label}"
        ></span>
      }
    </div>
    <span class="first-dry">
      if first_dry(row) is some(monday) { "{locale.date(monday, :month_and_day)}" } else { "—" }
    </span>
  </div>
}

fn first_dry(row: SeasonRow) -> time.Date? {
  row.weeks.first_where(week => week.flow is not :flowing)?.monday
}
