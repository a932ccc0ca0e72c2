// Compares a trip on the screen with a plain model, which walks it a tenth of a mile at a time. The
// model is written from the ticket, and shares no code with the guide. It counts days from today.
import random { Rng }
import test_tabs { BrowserTab, css, open_tab }
import server/scenarios
import ../share/markers { Distance }
import ../share/water { day }
import ./helpers { dry_distance }
import ./main { play }
import ./reports { report, report_weeks }
import ./sources { add_spring }
import ./trail { trail_steward }

with scenarios, test_tabs

// Markers and liters are in tenths.
data Spring { name: Text, marker: Int, is_flowing: Bool, seen_on: Int }
data Walk { from: Int, to: Int, start: Int, daily: Int, liters: Int, camp: Int, room: Int }

fn tenths(count: Int) -> Text { "{count / 10}.{count % 10}" }
fn date(days_on: Int) -> Text { "{day("2027-03-01").plus_days(days_on) else never}" }

fn short_date(days_on: Int) -> Text {
  if days_on < 0 { "Feb {29 + days_on}" } else { "Mar {1 + days_on}" }
}

// Places are a half mile apart, so that sources, nights and ends often meet.
fn any_place(edit rng: Rng) -> Int { 5 * rng.below(9) }

// Those with an old report can get a hint from any that's flowing.
fn add_springs(edit rng: Rng) -> List<Spring> {
  steward = trail_steward()
  var springs = List<Spring>()
  for name in ["Ash", "Elk", "Fir", "Oak", "Pine", "Yew"] {
    (marker, is_flowing, seen_on) = (any_place(edit rng), rng.below(5) > 0, -rng.below(10))
    id = add_spring(steward, name, Distance.units(marker))
    report_weeks(steward, id, if seen_on < -7 { "FFFF.." } else { "FFFD.." })
    _ = report(steward, id, if is_flowing { :flowing } else { :dry }, date(seen_on))
    springs.push(Spring { name, marker, is_flowing, seen_on })
  }

  springs
}

fn any_walk(edit rng: Rng) -> Walk {
  Walk {
    from: any_place(edit rng),
    to: any_place(edit rng),
    start: rng.below(9) - 4,
    daily: [3, 5, 10, 11, 15, 40][rng.below(6)],
    liters: 1 + rng.below(50),
    camp: rng.below(3) * 7,
    room: 1 + rng.below(80),
  }
}

data Leg { length: Int = 0, dry_camps: Int = 0, end: Int = 0, ends_on: Int = 0 }

data Diary {
  arrivals: Map<Text, Int> = Map(),
  water: List<Text> = [],
  rows: List<Text> = [],
  legs: List<Leg> = [],
}

fn walk_it(walk: Walk, springs: [Spring]) -> Diary {
  var diary = Diary {}, leg = Leg {}, place = walk.from, today = walk.start, walked_today = 0
  loop {
    var has_water = false
    for spring in springs.filter(it => it.marker == place) {
      diary.arrivals[spring.name] = today
      diary.rows.push("{tenths(place)} Arrive {short_date(today)}")
      if spring.is_flowing and spring.seen_on >= -7 and today - spring.seen_on <= 7 {
        has_water = true
        diary.water.push(spring.name)
      }
    }

    if leg.length > 0 and (has_water or place == walk.to) {
      diary.legs.push(Leg { ..leg, end: place, ends_on: today })
      leg = Leg {}
    }

    if place == walk.to { return diary }
    if walked_today == walk.daily {
      mark = if has_water { "" } else { " Dry camp" }
      diary.rows.push("{tenths(place)} Night of {short_date(today)}{mark}")
      if not has_water { leg.dry_camps += 1 }
      (today, walked_today) = (today + 1, 0)
    }

    place += if walk.to > walk.from { 1 } else { -1 }
    walked_today += 1
    leg.length += 1
  }
}

// Pours in a tenth of a liter at a time, until there's enough.
fn needed(leg: Leg, walk: Walk) -> Int {
  var poured = 0
  while poured * walk.daily < leg.length * walk.liters { poured += 1 }
  poured + leg.dry_camps * walk.camp
}

fn expect_legs(tab: BrowserTab, legs: [Leg], walk: Walk) {
  (carries, loads) = (tab.texts(css(".carry")), tab.texts(css(".load")))
  expect carries.size == legs.size and loads.size == legs.size
  for i, leg in legs {
    over = needed(leg, walk) - walk.room
    expect carries[i].starts_with("Carry {tenths(leg.length)} mi to ")
    expect carries[i].ends_with("(mile {tenths(leg.end)}), arriving {short_date(leg.ends_on)}")
    expect loads[i].starts_with("Leave with {tenths(needed(leg, walk))} liters")
    expect loads[i].cut_text("that's ").1?.cut(' ').0
      == if over > 0 { some(tenths(over)[..]) } else { none }
  }

  too_heavy = legs.count(leg => needed(leg, walk) > walk.room)
  expect tab.texts(css(".overloads .answer"))[0].starts_with("{too_heavy} carr")
  expect dry_distance(tab) == "{tenths(legs.map(leg => leg.length).max() else 0)} mi"

  most = legs.map(leg => needed(leg, walk)).max() else return
  heaviest = legs.first_where(leg => needed(leg, walk) == most) else never
  expect tab.texts(css(".heaviest dd"))[0] == "{tenths(most)} liters"
  expect tab.texts(css(".heaviest dd"))[1]
      .cut_text(" to ").1
      ?.contains("mile {tenths(heaviest.end)}")
    == true
}

// Each hinted source, and the one that its hint is from.
fn hints(tab: BrowserTab) -> List<(Text, Text)> {
  tab.texts(css(".stop:has(.hint) :is(h3, .hint a)")).chunks(2).map(it => (it[0], it[1]))
}

test "a trip on the screen is the one that a plain model walks" {
  set_time_limit(120s)
  play(() => {
    var rng = random.new(each(0..12))
    springs = add_springs(edit rng)
    tab = open_tab("/")
    todays_hints = hints(tab)
    for _ in 0..10 {
      walk = any_walk(edit rng)
      Walk { from, to, start, daily, liters, camp, room } = walk
      stretch = "from={tenths(from)}&to={tenths(to)}"
      rates = "daily={tenths(daily)}&liters={tenths(liters)}&camp={tenths(camp)}"
      tab.visit("/?{stretch}&start={date(start)}&{rates}&room={tenths(room)}")

      diary = walk_it(walk, springs)
      rows = tab.texts(css(":is(.stop, .night) .marker, .arrival, .night p"))
      expect rows.chunks(2).map(row => row.join(" ")) == diary.rows
      expect tab.texts(css(".stop:has(.dot.is-flowing) h3")).sorted() == diary.water.sorted()
      expect_legs(tab, diary.legs, walk)

      kept = todays_hints.filter(((hinted, giver)) => {
        seen_on = springs.first_where(it => it.name == giver)?.seen_on else never
        diary.arrivals.get(hinted) is some(arrival) and arrival - seen_on <= 7
      })

      expect hints(tab).sorted() == kept.sorted()
    }
  })
}
