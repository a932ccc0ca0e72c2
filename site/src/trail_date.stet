// The day that a screen goes by, which has to move on even if the server can't say so.
import locale
import tab
import time
import ../../src/trail
import ./signal

const check_every = 2s

// How long the server has to answer. On a new day or a new screen a hiker may only glance at it,
// and a report that has turned old mustn't still be water.
const usual_patience = 8s
const short_patience = 500ms

// The server's last date. It may be later than both a guide that's brought back and a slow clock.
var heard_by_any_screen: time.Date? = none

// `fetched_on` is the date that came with the screen's data. The server is only asked again once
// the page knows of a later one. The notice that a page is out of date can't stand in for asking,
// since it can be dismissed, and isn't shown while a save is waiting.
pub helper trail_date(fetched_on: time.Date, zone: Text) {
  var checked: time.Date? = none
  var last_guess: time.Date? = none

  // This is none until the task below has looked at the clock. The server runs no tasks, so what it
  // draws has no today, and stays true if the page's script never comes.
  pub live today = @checked.map(date => max(fetched_on, date))

  task keep_up {
    run while tab.visible
    restart on fetched_on, zone

    var last_heard = fetched_on
    loop {
      guess = max(date_by_phone(zone), @heard_by_any_screen else last_heard)
      patience = if guess == @last_guess { usual_patience } else { short_patience }
      @last_guess = guess
      answer = if guess > last_heard { await date_by_server(patience) } else { some(last_heard) }
      if answer is some(date) { (last_heard, @heard_by_any_screen) = (date, date) }
      @checked = answer else guess
      await sleep(check_every)
    }
  }
}

// For a screen that has no today yet. It goes first, since the rest of a document may never come.
pub view NotYetLoaded() {
  <p class="alert warning" role="status">
    "This page hasn't finished loading, so it can't say where to find water. Check the date of each report."
  </p>
}

// A browser may not know the trail's zone, and a hiker's own is then the nearest thing.
fn date_by_phone(zone: Str) -> time.Date {
  now = Clock.now()
  locale.local_date(now, zone) else locale.local_date(now) else time.date(now)
}

fn date_by_server(patience: Duration) -> time.Date? {
  await signal.reply_within(patience, () => await Server.trail.today())
}
