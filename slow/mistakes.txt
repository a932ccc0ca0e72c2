# Mistakes for plant_mistakes.py. Each has the command that has to catch it, its file and its title,
# and then the right code and the wrong. Use `prove` for whatever README.md calls proved.

prove src/hints.stet A hint is from the farthest source
- .min_by(hint => hint.distance)
+ .max_by(hint => hint.distance)

prove src/hints.stet A hint says that its source flowed today
- flowing_on: (try other.stop.latest).day,
+ flowing_on: today,

prove src/hints.stet A hint's distance can be negative
- (first.marker - second.marker).abs()
+ first.marker - second.marker

prove src/hints.stet A hint overstates its weeks
- evidence: found,
+ evidence: evidence.Evidence { ..found, together: found.together + found.outlasted },

prove share/evidence.stet The present week counts against a hint
- flow is not :flowing and week < this_week
+ flow is not :flowing and week <= this_week

prove share/evidence.stet The weeks against a hint are overstated, which changes no hint
- against: this.count(
+ against: 2 * this.count(

prove src/access_reports.stet A report that's set aside still counts
- .filter(id => not @set_aside.has(id))
+ .filter(id => not @set_aside.has(source_id))

prove src/sources.stet A retired source stays in the guide
- .filter(it => not it.is_retired)
+ .filter(it => not it.is_retired or it.details.kind is :tap)

prove src/guide.stet A retired source gets a hint
- if found.is_retired { List<Watched>() } else { watch_all(db) }
+ watch_all(db)

prove src/guide.stet The guide goes by the date in UTC
- (db.today(now), watch_all(db))
+ (time.date(now), watch_all(db))

prove src/state.stet The trail's date is that in UTC
- @on_trail(now).date
+ @on_trail(now).date.plus_days(0).map(_ => time.date(now)) else time.date(now)

prove site/src/plan.stet The list ends a carry at a hint
- .first_where(stop => @outlook.counts_on(stop))
+ .first_where(stop => @outlook.counts_on(stop) or stop.hint is not none)

prove site/src/plan.stet The drawing ends a carry at a hint
- if not @outlook.counts_on(stop) or stop.marker == start
+ if (not @outlook.counts_on(stop) and stop.hint is none) or stop.marker == start

prove site/src/plan.stet The drawing leaves out a last carry that runs backward
- if start != @stretch.end {
+ if start < @stretch.end {

prove src/access_reports.stet A report is sent with its author's id
-     source_id: report.source_id,
+     source_id: "{report.source_id} {report.author_id}",

prove src/access_directions.stet Directions from one day are in the order of their authors
-   (revision, day)
+   ("{day} {@listed_directions(id).author_id} {revision}", day)

prove src/access_directions.stet The guide signs directions
- Text(@listed_directions(id).text)
+ "{@listed_directions(id).text} {@names.get(@listed_directions(id).author_id) else ""}"

prove src/access_reports.stet A refusal names a report's author
- calls.forbidden("You can only change your own reports.")
+ calls.forbidden("That report is by {@names.get(report.author_id) else "a hiker"}.")

prove src/access.stet Every hiker is shown names as a steward is
- roles.is_steward(known.role)
+ known.role >= Role.hiker.rank()

prove src/roles.stet An admin isn't a steward
- rank >= Role.steward.rank()
+ rank == Role.steward.rank()

prove src/access_directions.stet Edited directions keep their old day
- ..saved, text, day: @today(tx.now),
+ ..saved, text,

prove src/access_reports.stet Today's report is refused
- if day > @today(tx.now) {
+ if day >= @today(tx.now) {

test site/src/hint_box.stet A hint shows the weeks that it outlasted as those that it shared
- {hint.evidence.together}
+ {hint.evidence.outlasted}

test site/src/hint_box.stet A hint links to the source that it's for
- /sources/{hint.source_id}
+ /sources/{stop.id}

test site/src/hint_box.stet Every hint warns of a dry report
- if stop.latest?.flow == :dry {
+ if stop.latest is not none {

test site/src/stop_list.stet A stop links to nowhere
- <h3><a href="/sources/{stop.id}">
+ <h3><a href="/sources/{stop.name}">

test site/src/plan.stet The list marks the trail after the longest dry distance
- @driest.has(place) and place != @driest_ends().1
+ @driest.has(place)

test site/src/stop_list.stet A report from the guide goes to the stretch's first source
- source_id={stop.id}
+ source_id={plan.stops[0].id}

test site/src/stop_list.stet A carry is always in miles
- "Carry {plan.unit.length(carry.span.length())} to
+ "Carry {carry.span.length()} mi to

test site/src/stop_list.stet The guide leaves out the steward's description
- if not stop.description.is_blank() {
+ if stop.description.size > 500 {

test site/src/plan.stet The dry distance is said to end at a source that isn't flowing
- if stop.marker == marker and @outlook.counts_on(stop) {
+ if stop.marker == marker {

test site/src/plan_summary.stet The counts of dry and unsure sources are swapped
- {plan.count(:dry)}
+ {plan.count(:unsure)}

test site/src/stretch_drawing.stet A hinted source is drawn as flowing
- is-{plan.outlook.drawn_as(stop).name}"
+ is-{(if stop.hint is none { plan.outlook.drawn_as(stop) } else { :flowing }).name}"

test site/src/sightings.stet An old report looks recent
- if water.is_recent(sighting.day, date) {
+ if sighting.flow is :dry or water.is_recent(sighting.day, date) {

test site/src/sightings.stet A report from another year doesn't say so
- if day.year == today.year {
+ if day.year <= today.year {

test site/src/report_form.stet A new report is dated the Monday of this week
- new.day.set(today)
+ new.day.set(today.monday())

test site/src/report_list.stet A report that's set aside looks like any other
- class.set-aside={report.set_aside is not none}
+ class.set-aside={report.set_aside is none}

test site/src/report_list.stet A hiker is offered the steward's button
- if is_steward and report.id
+ if (is_steward or report.byline.is_mine) and report.id

test site/src/comparison_list.stet Any neighbor that isn't ruled out is said to dry up sooner
- verdict() is :dries_sooner {
+ verdict() is :dries_sooner | :never_dry_first {

test src/comparisons.stet A neighbor is shown with this source's status
- latest: other.stop.latest?.reading(),
+ latest: this.stop.latest?.reading(),

test src/comparisons.stet The present week is among a hint's weeks
- if monday >= today.monday() {
+ if monday > today.monday() {

test src/comparisons.stet A hint's weeks are in the order that they were reported
- shared.sorted_by(it => it.monday)
+ shared

test src/seasons.stet The chart ends with the week in UTC
- mondays_up_to(db.today(now))
+ mondays_up_to(time.date(now))

test src/seasons.stet A week's year is that of its Monday
- years.add(monday.iso_week().0)
+ years.add(monday.year)

test src/reports.stet My reports goes by the date in UTC
- today: db.today(now),
+ today: time.date(now),

test src/access_reports.stet A day's flowing report is listed above its dry one
- (@listed_report(id).reading().rank(), id)
+ (@listed_report(id).day, id)

test src/access_reports.stet A report that's counted again stays set aside
- else { @set_aside.remove(id) }
+ else { @set_aside.remove("") }

test src/sources.stet Pasting a list again adds its retired sources afresh
- Set.of(db.sources.all().values().map(
+ Set.of(db.sources.all().values().filter(it => not it.is_retired).map(

test src/people.stet A steward can invite another
- if @role is not :hiker {
+ if @role is :admin {

test share/water.stet A report can be from before 1950
- it.year >= 1950
+ it.year >= 0

prove src/access.stet A steward isn't shown an author
- if is_mine or viewer.is_steward {
+ if is_mine {

prove src/access_reports.stet An edit changes the reason that a report was set aside
-   @reports.put(id, @checked_report(tx, id, @own_report(tx, id).source_id, sighting))
+   @reports.put(id, @checked_report(tx, id, @own_report(tx, id).source_id, sighting)); @set_aside.put(id, "Edited.")

prove src/access_directions.stet A retired source takes directions
-   @check_is_open(source_id)
+   if not @sources.has(source_id) { @check_is_open(source_id) }

prove src/sources.stet A source can lie beyond the trail
- if marker > length {
+ if marker > length + 1 {

test src/reports.stet A hiker's own report is shown without its source's marker
- marker: source.marker,
+ marker: 0.0,

test src/guide.stet A source's page is always in miles
- unit: db.trail?.unit else panic("every source is on the trail"),
+ unit: :miles,

test src/seasons.stet The chart runs against walking order
- rows: everyone.map(source => row_for(source, mondays)),
+ rows: everyone.reversed().map(source => row_for(source, mondays)),

test src/reports.stet My reports is always in miles
- unit: db.unit(),
+ unit: :miles,

test site/src/stop_list.stet The guide's hints are always in miles
- <HintBox stop={stop} unit={plan.unit}
+ <HintBox stop={stop} unit={:miles}

test site/src/stop_list.stet A stop shows the carry of the first
- plan.carry_from(i)
+ plan.carry_from(i * 0)

test site/src/stretch_drawing.stet A dot on the drawing leads nowhere
- href="/sources/{stop.id}"
+ href="/sources/{stop.name}"

test site/src/stretch_drawing.stet The drawing's far end is labeled as its start
- <span>{plan.unit.place(plan.stretch.end)}</span>
+ <span>{plan.unit.place(plan.stretch.start)}</span>

test site/src/comparison_list.stet A neighbor's link leads nowhere
- /sources/{other.source_id}
+ /sources/{other.name}

test site/src/source_screen.stet A source's page leaves out its description
- if not @stop.description.is_blank() {
+ if @stop.description.size > 500 {

test site/src/report_list.stet A source's reports leave out their notes
- if not report.sighting.note.is_blank() {
+ if report.sighting.note.size > 500 {

test site/src/seasons_screen.stet A week that was both flowing and dry isn't the first dry one
- first_where(week => week.flow is not :flowing)
+ first_where(week => week.flow is :dry)

test site/src/report_form.stet A new report starts out as flowing
- => new.day.set(today))
+ => { new.day.set(today); new.flow.set(:flowing) })

test src/account.stet A steward who isn't an admin gets none of a steward's buttons
- is_steward: roles.is_steward(known.role)
+ is_steward: known.role >= Role.admin.rank()

test src/pasted_sources.stet A pasted "1.200" is taken for 1.2
- read_marker(cells[0])
+ read_marker("{Distance.read(cells[0]) else -1.0}")

test src/access_directions.stet Edited directions keep their place in the list
- revision: tx.new_id()
+ revision: min(tx.new_id(), saved.revision)

test src/access.stet Every hiker is sent the time of each report
- if @is_steward or @id == author_id {
+ if @is_steward or @id == author_id or @id is not none {

test src/access_reports.stet Each page of reports leaves out its last
- min(number * page_size, ids.size)
+ min(number * page_size - 1, ids.size)

test src/access_reports.stet A day's first report is taken for its latest
- .filter(id => not @set_aside.has(id))
+ .filter(id => not @set_aside.has(id)).reversed()

test src/access_directions.stet The guide doesn't say that a source has more directions
- total: ids.size
+ total: shown.size

prove src/access.stet Every hiker is sent an author's account
- account_id: if viewer.is_steward {
+ account_id: if viewer.id is not none {

prove share/stops.stet With no signal, a hint outlives its report
- not water.is_recent(hint.flowing_on, today)
+ not water.is_recent(hint.flowing_on, hint.flowing_on)

prove site/src/plan.stet With no signal, the dry distance stays as it was fetched
- longest_dry(stops, outlook,
+ longest_dry(stops, Outlook { ..outlook, today: guide.today },

test site/src/trail_date.stet With no signal, the page goes by the phone's own zone
- locale.local_date(now, zone) else
+ locale.local_date(now, zone[..0]) else

test site/src/source_screen.stet With no signal, a source's own page keeps its hint
- @page.stop.aged_to(today)
+ @page.stop.aged_to(@page.today)

test site/src/comparison_list.stet A neighbor's report never turns old
- status_of(other.latest, today)
+ status_of(other.latest, other.latest?.day else today)

test site/src/my_reports_screen.stet With no signal, a report can't be moved to today
- today={@date.today}
+ today={@date.today.map(it => min(mine.today, it))}

test site/src/guide_screen.stet With no signal, the water is said to be as of today
- fetched_on={guide.today}
+ fetched_on={@date.today else guide.today}

prove src/access_reports.stet The daily limit is one too high
- if added >= daily_reports and
+ if added > daily_reports and

prove src/access_reports.stet The daily limit goes by the date in UTC
- key = (tx.user_id, @today(tx.now))
+ key = (tx.user_id, time.date(tx.now))

prove src/access_clearing_up.stet Clearing up replaces earlier reasons
- for id in @counted_ids_by(author_id) {
+ for id in @report_ids_by(author_id) {

prove src/access_clearing_up.stet Clearing up is allowed for an account that isn't disabled
- if not member.disabled {
+ if not member.disabled and member.invited {

test src/access_clearing_up.stet Clearing up is said to take reports that are already set aside
- reports: @counted_ids_by(author_id).size,
+ reports: @report_ids_by(author_id).size,

prove src/trail.stet A new zone may leave a report ahead if it's in a later month
- and last > db.today(tx.now) {
+ and last.day > db.today(tx.now).day {

test src/trail.stet A new zone is refused on the day of the latest report
- and last > db.today(tx.now) {
+ and last >= db.today(tx.now) {

prove share/trips.stet A trip reaches a day's end the next day
- max(1, distance.units.ceil_div(days_walk.units))
+ distance.units / days_walk.units + 1

prove share/trips.stet A trip may take 367 days
- most_days = 366
+ most_days = 367

prove share/trips.stet A trip takes unreadable room for no limit
- room: if @room is :empty {
+ room: if @room is not :number(_) {

prove share/outlooks.stet A trip in the past brings back an old report
- max(@today, trip.date_at(place))
+ trip.date_at(place)

prove share/outlooks.stet A trip keeps a hint that will be old
- stop.aged_to(@day_at(stop.marker))
+ stop.aged_to(@today)

prove share/nights.stet A trip camps at a hint as if it were water
- and outlook.counts_on(stop))
+ and (outlook.counts_on(stop) or stop.hint is not none))

prove share/loads.stet A trip rounds its liters down
- .ceil_div(trip.days_walk.units)
+ .floor_div(trip.days_walk.units)

prove share/loads.stet A trip allows for only one dry camp
- trip.per_dry_camp * dry_camps
+ trip.per_dry_camp * min(dry_camps, 1)

prove share/loads.stet A trip calls its longest carry the heaviest
- max_by(load => load.liters)
+ max_by(load => load.carry.length())

prove site/src/plan.stet A trip pays for a night at water
- night.is_dry and carry.has(night.marker)
+ carry.has(night.marker)

test site/src/plan.stet A trip lists a night at a source twice
- between.has(night.marker) and night.marker != next
+ between.has(night.marker)

test site/src/stop_list.stet A trip dates a carry by its higher end
- plan.ends_of(carry.span).1
+ carry.span.high

test site/src/guide_screen.stet A trip that is not counted says so only on screen
- <p class="alert warning" role="status">
+ <p class="alert warning screen-only" role="status">

test site/src/plan_summary.stet A trip repeats a dry distance that is the same today
- @todays < plan.driest.length()
+ @todays <= plan.driest.length()

prove src/access_whats_new.stet What's new has 51 rows
- const most_listed = 50
+ const most_listed = 51

prove src/access_whats_new.stet What's new takes each source's oldest reports
- source_id).reversed().limit(most_listed).keys()
+ source_id).limit(most_listed).keys().reversed()

prove src/access_whats_new.stet What's new begins with the oldest
- ids.sorted().reversed()
+ ids.sorted()

prove src/access_whats_new.stet What's new lists a retired source's reports
- if not @is_retired(source_id) { found
+ if @sources.has(source_id) { found

prove src/access_whats_new.stet What's new tells everyone the time
- if report.id is not none { came_in.time }
+ if not id.is_empty() { came_in.time }

prove src/access_whats_new.stet What's new doesn't tell a steward the time
- if report.id is not none {
+ if report.byline.is_mine {

test src/access_whats_new.stet What's new has the day in UTC
- came_in_on: came_in.date,
+ came_in_on: time.date(made_at(id)),

test src/access_whats_new.stet What's new rounds a time up to the next minute
- Moment.from_ms(micros / 1_000)
+ Moment.from_ms(micros / 1_000 + 30_000)

test site/src/whats_new_screen.stet What's new shows a report that's set aside as if it counts
- class.set-aside={@report.set_aside is not none}
+ class.set-aside={@report.set_aside is not none and @report.id is not none}

test site/src/whats_new_screen.stet What's new says that a report was seen on the day that it came in
- "Seen on {locale.date(@report.sighting.day)}"
+ "Seen on {locale.date(row.came_in_on)}"

prove src/access_whats_new.stet What's new gives a hiker the order of arrival
- if viewer.is_steward { rows }
+ if viewer.id is not none { rows }

prove src/access_whats_new.stet What's new leaves rows that differ only in their notes as they came in
- note: sighting.note,
+ note: "",

prove src/access_whats_new.stet What's new shows whether my report came before one that says the same
- .. } = row.report
+ .. } = ShownReport { ..row.report, id: none }

test src/pasted_sources.stet A pasted line with a bad quotation is skipped
- reader.next() catch _ { return none }
+ reader.next() catch _ { return [] }

test site/src/trail_date.stet A guide that's brought back first goes by the day that it was fetched
- var checked: time.Date? = none
+ var checked: time.Date? = fetched_on

test site/src/trail_date.stet A guide that's brought back waits eight seconds for the server
- { usual_patience } else { short_patience }
+ { usual_patience } else { if @checked is none { usual_patience } else { short_patience } }

test site/src/kept_guide.stet A guide that's brought back is the first that was fetched
- @last_fetched = @latest
+ if @last_fetched is :not_yet { @last_fetched = @latest }

test site/src/sign_in.stet After a session, the link to the guide drops the trip
- href={kept_guide.address}
+ href={if kept_guide.has_guide { "/" } else { kept_guide.address }}

test site/src/links.stet After a session, a link loads a new document
- run while Server.session_ended or @is_out_of_date
+ run while @is_out_of_date

test site/src/session.stet After a session with no refusal, the page doesn't notice
- @has_been_signed_in and not @is_signed_in
+ @is_signed_in and not @has_been_signed_in

test site/src/whats_new_screen.stet After a session, a steward's What's new stays
- it.report.id is none
+ it.report.id != ""

test site/src/source_screen.stet After a session, the names on a source's reports stay
- @listed.reports.all(it => it.id is none) and @written
+ @written

test site/src/source_screen.stet After a session, the names on a source's directions stay
- and @written.all(it => it.id is none)
+ and true
