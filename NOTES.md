# Notes

## Open questions
1. **Should a source's own page hide the order of arrival too?** Its reports that were seen on one day and say the same flow are listed with the last to come in first, and the guide shows that one's note. That tells which came first, though not who sent it, or on what day. The rule about a day's rows is taken to be for "What's new", so this is as it was.
2. **Should signing out be possible with no signal?** It blanks the page, so the guide is gone until there's a signal, and a rule below says that no end of a session does that. Refusing would leave a shared phone signed in. So if the guide has loaded in that tab and the server doesn't answer in two seconds, the page asks first, and then does as it's told.

## Rules that always hold
Who may do what:

| | Visitor | Hiker | Steward | Admin |
|-|-|-|-|-|
| Read the guide and what's new, and plan a stretch or a trip | yes | yes | yes | yes |
| Add reports and directions, and change or delete their own | | yes | yes | yes |
| Describe the trail, and add, change or retire its sources | | | yes | yes |
| Set a report aside, or delete someone's directions | | | yes | yes |
| Invite and disable hikers, and see email addresses | | | yes | yes |
| See who wrote something and at what time, and clear up after a disabled account | | | yes | yes |
| Make someone a steward or an admin | | | | yes |

- Nobody can change or delete my report, or make one as my account. That includes stewards.
- A steward can set a report aside, with a reason that everyone sees, and it then stops counting.
- Nobody can rewrite my directions.
- No report is dated after today, as the calendar has it on the trail, whatever a steward changes.
- The sources are listed in walking order, each with its latest report.
- A report is recent through its seventh day, when it's 7 days old, and is old from the next day. Signal or none, an old report never counts as water or supports a hint.
- A guide or a source's page that can't yet age its reports and follow its boxes says that it hasn't finished loading, on screen and in print. It lists sources, directions and dated reports, but calls nothing recent or water, and gives no age, hint, dry distance, carry or liters, nor any count of sources.
- Once the guide has loaded in a tab, no link within the app and no end of a session takes it from me for lack of a signal. Back and every link to the guide bring it back, as last fetched and aged to today, and Back keeps my stretch and trip.
- When the page learns that my session has ended, it tells me, and hides whatever a visitor may not see, even after Back. The guide stays usable, with my stretch and trip. Signing in again keeps a half-written report.
- A hint is only offered for a source whose latest report is old, and only from a source whose latest report is recent and says flowing.
- A hint needs at least three past weeks when the other source flowed and both were reported, with this one flowing every time. It also needs a past week when the other was dry and this one flowed.
- A source that was last seen dry can get a hint once that report is old. The dry report stays beside it, and the hint repeats the warning.
- The dry distance is the longest walk in my stretch without a source that's water. With no trip, that's one that was recently seen flowing. A hint never shortens it.
- On a trip, a source is water only if its latest report says flowing, and is recent both today and when I arrive. So a trip never counts a source that today's guide wouldn't.
- The liters shown always cover the whole carry and its dry camps, at my rates. They're never cut down to what I can hold.
- Hints never change a carry, a dry camp or a liter. On a trip, a hint stays only if the report that it rests on is still recent when I reach the hinted source, and a trip makes no new one.
- A trip is counted whole or not at all. If a needed value is missing, any can't be read, or it would take over 366 days, what I gave stays, with what's wanted beside it. The guide is then as with no trip, and says on screen and in print that my trip isn't counted.
- The server saves nothing of a trip. It's in the link, and the page warns that anyone with the link can tell where I'll be.
- A dry distance is only ever shown for the stretch that I asked for. While either end, typed or from a link, can't be read as a marker, no stretch is shown, on screen or in print. What I gave stays in its box, with what's wanted beside it.
- On a phone, I can read every report and every direction, and reach every button. From 320 pixels up, on every screen and for everyone, no text or button covers another, and no ordinary word or number is split.
- Only the stewards and I are ever told who wrote my reports and directions, however old those are. The forms say so. Nor can anyone else look up what time I wrote something.
- A hiker adds at most 300 reports in each day on the trail, whatever days they're for. Edits and refused reports don't count, and deleting gives none back. Stewards and admins have no limit.
- Each row of "What's new" says what its report says now, and one that's set aside never looks as if it counts.
- In "What's new", the order of a day's rows tells a hiker or a visitor nothing of when they came in, or from whom.
- "What's new" never has more than 50 rows, and opens quickly however many reports there are.

## Other rules
- With a signal, a page goes by the server's date alone. While it can't reach the server, its today is the later of the server's last date and the trail's date by the phone's clock. Ages, counts, carries, the drawing, the dry distance and the report forms follow that day.
- When the phone's date moves on, or is already past the date of a screen that's opened, a page gives the server half a second to answer before it goes by the phone. A screen that's opened says meanwhile that it hasn't finished loading. At other times it waits up to 8 seconds. If the browser doesn't know the trail's time zone, the phone's own is used.
- The guide is only fetched while it's on the screen. So one that's brought back lacks what has come in since, even my own reports, until the server answers.
- After a session has ended, a screen that has only what a visitor may see stays, under a notice. Any other is hidden whole, behind a sign-in form and a link to the guide with its last stretch and trip. Leaving by a link then drops what I've typed on that screen.
- A page that's out of date after a deploy asks for a reload, and never makes one itself at a link.
- With no signal, a hint goes when the report that it rests on turns old, and no new one is made. "Water as of" keeps the date when the reports were fetched.
- A change of time zone is refused, and nothing that's sent with it is saved, if any report, set aside or not, or any directions would then be dated after today. The refusal gives the date that has to come first in the new zone.
- A week runs from Monday to Sunday, and a past week is one that has ended.
- If reports from the same day disagree, the latest report is the dry one.
- If a week's reports on a source disagree, it didn't flow "every time", so that week can rule out a hint for it. As the other source, it did flow that week, and wasn't dry.
- If several sources could give a hint, the nearest does, even if it's outside the stretch. There's no limit on how far away it is, so the hint gives the distance.
- An empty box means that end of the trail, and a marker beyond the trail means its last mile. A half-typed "80." reads as 80, and "80.20" is refused.
- A typed marker may have any script's digits, and a comma as the device's language uses it: "80,5" in German, or "1,000" in English. A link has a decimal point and no commas.
- While an end can't be read, the slider is hidden and the stretch can't be turned round.
- The walks from the start of a stretch to its first water, and from its last water to its end, count toward the dry distance.
- The list shows a carry under each source that's water. If several share a marker, it's under the last that's passed.
- A trip needs a start date from 1950 to 2099, a distance for each day, and the liters for a day. Extra liters for a dry camp (empty means 0) and the liters that I can hold (empty means no limit) are optional. Its numbers are read as markers are, and only the dry camp's may be 0.
- A date that's unfinished or impossible stays in the browser's date box until a reload, and the link says only that it's unfinished. One from a link is shown as it was written, in a plain box.
- I set off on the start date, and walk the full distance each day. A source exactly at a day's end is reached that day, and there's no night at the stretch's end. A stretch with no length takes one day, and has no carry.
- A trip may start in the past. A report that's dated after my arrival is then recent on arrival, so only its age today matters.
- On a trip, each source shows its date of arrival. One that's water today but will be old says how old, and is drawn as unsure. The counts of flowing, dry and unsure stay today's, and today's dry distance is given too if it's shorter.
- A night has the date of the day that it ends, and is listed after any sources at its marker. It's a dry camp unless it's exactly at a source that's water for the trip.
- On a trip, the list begins with the start and its carry. If there's water right at the start, that carry is under the source instead.
- A carry's liters are its length times the liters for a day, divided by the distance for a day, plus the extra for each dry camp in it, rounded up to a tenth. They have no margin.
- The heaviest carry goes by those rounded liters, and is the first that I walk if several tie. A carry that needs more than I can hold says how much more, and the summary counts those.
- A trip follows new reports and the passing days, and can be changed with no signal. It prints with its five values. A change of unit relabels its day's distance, and doesn't convert it.
- On a phone, a source's latest report, directions and reports each take the page's full width, in that order, and a row's buttons are under its text. The drawing leaves out the lengths of carries that are too short to hold them.
- A hiker makes at most one report on a source for each day. It can be for any past day since 1950.
- A source's page shows its six latest reports at first, and then a hundred at a time.
- A hiker gives one set of directions to a source, which are dated the day that they were last saved. The guide shows the two most recently written, and the source's own page has them all.
- A source is never deleted, since its reports would go with it. A retired one is left out of the guide, gives no hints and takes no new reports or directions, until it's brought back.
- A source lies between the start of the trail and its end. Changing the trail's unit relabels its markers, and doesn't convert them.
- A pasted list of sources is added whole or not at all, and each line is one source. A line with the same marker and name as a listed source is skipped. Its markers have a decimal point and no commas, so "1.200", "1,200" and "8,3" are refused. In a typed description, a comma between digits stays in its number.
- A report that's set aside stays that way if its author edits it. A steward's decision is stopped if the report, or another steward's decision on it, has changed since it was shown.
- A day's count of reports stays with that day, even if a change of zone brings it back. It includes any that were added as a steward.
- A hiker may delete a report that's set aside and send a new one for that day, which counts.
- Two accounts may have the same name. For a steward, the name on a report or on directions leads to the one account that wrote it, on the People screen.
- Disabling an account changes none of its reports. A steward can then clear up after it in one step, with one reason, after a confirmation that gives both numbers. That sets aside all of its reports that still count, and deletes its directions.
- A steward can clear up after a disabled account of any rank. It's stopped if either number has changed since it was shown.
- Clearing up leaves the reasons of reports that were already set aside. Each report can be counted again, and enabling the account brings nothing back.
- On the Seasons chart, a week belongs to the year that most of its days are in, and "First dry" is the Monday of the period's first week with a dry report.
- "What's new" is linked from the guide, and follows changes. It lists the 50 reports that came in last, leaving out those on retired sources. An edit keeps a report's time, and one that's set aside stays, with its reason.
- Stewards and admins get "What's new" newest first. Anyone else gets it by the day that each came in, newest day first, then in the guide's walking order, and then with the latest day seen first. My own rows follow that too, and an edit may move a row within its day.
- Rows that still tie go dry before flowing, then by their notes, and then those that count before those that are set aside, by their reasons. Of rows that say just the same, mine is first.
- A row of "What's new" gives the day that its report came in, and to its author and stewards the minute too. Both are in the trail's present time zone, by the server's clock. If that clock is set back, new reports still count as the newest, and show the latest time that it had reached until it catches up.
