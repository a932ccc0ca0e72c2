// A year of every source's weeks, which shows the order in which they dry up.
import time
import server/backend { Now }
import ../share/markers { Distance, Unit }
import ../share/weeks { WeekFlow }
import ./guide
import ./hints { Watched }
import ./state { State }

pub data SeasonWeek { key monday: time.Date, flow: WeekFlow }

// `weeks` has just those with a report, from the earliest.
pub data SeasonRow { key source_id: Text, name: Text, marker: Distance, weeks: List<SeasonWeek> }

// `years` lists this one and those that have a report, from the latest.
pub data Season { mondays: List<time.Date>, rows: List<SeasonRow>, years: List<Int>, unit: Unit }

pub type Year = Int where 1900 <= it <= 9000

// With no year, this gives the 52 weeks that end with the present one.
export query chart(now: Now, db: State, year: Year?) -> Season by anyone {
  everyone = guide.watch_all(db)
  mondays = if year is some(chosen) { mondays_in(chosen) } else { mondays_up_to(db.today(now)) }
  Season {
    mondays,
    rows: everyone.map(source => row_for(source, mondays)),
    years: years_to_offer(everyone, year),
    unit: db.unit(),
  }
}

fn mondays_up_to(day: time.Date) -> List<time.Date> {
  List.filled_by(52, i => day.monday().plus_days(7 * (i - 51)) else panic("the year is after 1"))
}

// As in ISO 8601, a week belongs to the year that most of its days are in.
fn mondays_in(year: Year) -> List<time.Date> {
  first = (time.Date.of(year, 1, 4) else panic("every year has that day")).monday()
  List
    .filled_by(53, i => first.plus_days(7 * i) else panic("the year is before 9999"))
    .filter(monday => monday.iso_week().0 == year)
}

fn row_for(source: Watched, mondays: [time.Date]) -> SeasonRow {
  weeks =
    mondays.filter_map(monday => source.weeks.get(monday).map(flow => SeasonWeek { monday, flow }))
  SeasonRow { source_id: source.stop.id, name: source.stop.name, marker: source.stop.marker, weeks }
}

fn years_to_offer(everyone: [Watched], shown: Year?) -> List<Int> {
  var years = Set<Int>()
  if shown is some(year) { years.add(year) }
  for source in everyone {
    for monday, _ in source.weeks { years.add(monday.iso_week().0) }
  }

  years.keys().sorted().reversed()
}
