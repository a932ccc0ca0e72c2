// How a report is put into words, wherever it's shown.
import icons { Icon }
import locale
import time
import ../../share/water { Flow, Sighting }

pub view LatestReport(latest: Sighting?, today: time.Date?) {
  <p class="latest">
    if latest is some(sighting) and today is some(date) {
      if water.is_recent(sighting.day, date) {
        <FlowBadge flow={sighting.flow}/>
      } else {
        <span class="badge">"Was {sighting.flow.name}"</span>
      }
      <span class="age">"{age(sighting.day, date)} · {short_date(sighting.day, date)}"</span>
    } else if latest is some(sighting) {
      <span class="badge">"Seen {sighting.flow.name}"</span>
      <span class="age">"on {locale.date(sighting.day)}"</span>
    } else {
      <span class="badge">"No reports"</span>
    }
  </p>
  if latest is some(sighting) and not sighting.note.is_blank() {
    <p class="note">{sighting.note}</p>
  }
}

pub view FlowBadge(flow: Flow) {
  <span class="badge is-{flow.name}">
    <Icon name={flow_icon(flow)}/>
    {flow.label}
  </span>
}

pub fn flow_icon(flow: Flow) -> icons.Drawing {
  if flow is :flowing { icons.droplet } else { icons.droplet_off }
}

// This counts in days for a month, since "last week" could be recent or old.
pub fn age(day: time.Date, today: time.Date) -> Text {
  days = time.days_between(day, today)
  if 2 <= days <= 31 { "{days} days ago" } else { locale.relative_date(day, today) }
}

pub fn short_date(day: time.Date, today: time.Date) -> Text {
  locale.date(day, if day.year == today.year { :month_and_day } else { :medium })
}
