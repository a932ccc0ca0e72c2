# Notes

There are no open questions.

## Rules that always hold
### Who may do what
| | Visitor | Hiker | Steward | Admin |
|-|-|-|-|-|
| Read the guide and what's new, and plan a stretch or a trip | yes | yes | yes | yes |
| Add reports and directions, and change or delete their own | | yes | yes | yes |
| Describe the trail, and add, change or retire its sources | | | yes | yes |
| Set a report aside, or delete someone's directions | | | yes | yes |
| Invite and disable hikers, and see email addresses | | | yes | yes |
| See who wrote something and at what time, and clear up after a disabled account | | | yes | yes |
| Make someone a steward or an admin | | | | yes |

- Nobody, not even a steward, can change or delete my report, make one as my account, or rewrite my directions.
- Only the stewards and I are ever told who wrote my reports and directions, or at what time, however old those are. The forms say who sees my name.
- A report that a steward sets aside stops counting, and everyone sees the reason.
- No report is dated after today, as the calendar has it on the trail, whatever a steward changes.
- A hiker adds at most 300 reports in each day on the trail, whatever days they're for. Edits and refused reports don't count, and deleting gives none back. Stewards and admins have no limit.

### Water
- The sources are listed in walking order, each with its latest report.
- A report is recent until it's 7 days old, and is old from the next day. Signal or none, an old report never counts as water or supports a hint.
- A source is water only if its latest report says flowing, and is recent both today and, on a trip, when I arrive.
- A hint is only for a source whose latest report is old, and only from one whose latest report is recent and says flowing. It needs at least three past weeks when the other flowed and both were reported, with this one flowing every time, and a past week when the other was dry and this one flowed.
- A hint is never water, so it changes no dry distance, carry, dry camp or liter. It goes once the report that it rests on is old, or on a trip, if that will be old when I reach the hinted source. Neither a trip nor a page with no signal makes a new one.
- The dry distance is the longest walk without water in the stretch that I asked for, including the walks from its start and to its end. While either end can't be read as a marker, no stretch is shown, on screen or in print. What I gave stays in its box, with what's wanted beside it.
- A trip is counted whole or not at all. If a needed value is missing, any can't be read, or it would take over 366 days, what I gave stays, with what's wanted beside it. The guide is then as with no trip, and says so on screen and in print.
- The liters shown always cover the whole carry and its dry camps, at my rates. They're never cut down to what I can hold.
- The server saves nothing of a trip. It's in the link, and the page warns that anyone with the link can tell where I'll be.

### The screens
- A guide or a source's page that can't yet age its reports and follow its boxes says that it hasn't finished loading, on screen and in print. It lists sources, directions and dated reports, but calls nothing recent or water, and gives no age, hint, dry distance, carry or liters, nor any count of sources.
- Once the guide has loaded in a tab, no link within the app and no end of a session takes it from me for lack of a signal. Back and every link to the guide bring it back, as last fetched and aged to today, and Back keeps my stretch and trip. The one exception is signing out, which blanks the page. So if the server doesn't answer in two seconds, the page asks first, and then does as it's told.
- When the page learns that my session has ended, it tells me, and hides whatever a visitor may not see, even after Back. The guide stays usable, with my stretch and trip. Signing in again keeps a half-written report.
- "What's new" never has more than 50 rows, and opens quickly however many reports there are. Each row says what its report says now, and one that's set aside never looks as if it counts. The order of a day's rows tells a hiker or a visitor nothing of when they came in, or from whom.
- On a phone, I can read every report and every direction, and reach every button. From 320 pixels up, on every screen and for everyone, no text or button covers another, and no ordinary word or number is split.

## Other rules
### Reports, directions and sources
- A report can be for any day since 1950. A source's page shows its six latest at first, and then a hundred at a time.
- A steward's decision on a report is stopped if the report, or another steward's decision on it, has changed since it was shown.
- A day's count of reports stays with that day, even if a change of zone brings it back. It includes any that were added as a steward.
- A hiker gives one set of directions to a source, which are dated the day that they were last saved. The guide shows the two most recently written, and the source's own page has them all.
- A retired source is left out of the guide, gives no hints and takes no new reports or directions, until it's brought back.
- Changing the trail's unit relabels its markers and a trip's distance for a day, and converts neither.
- A change of time zone that would leave any report, set aside or not, or any directions dated after today is refused, with all that's sent with it. The refusal gives the date that has to come first in the new zone.
- A pasted list is added whole or not at all. Its markers have a decimal point and no commas, so "1.200", "1,200" and "8,3" are refused as markers. In a typed description, a comma between digits stays in its number.
- For a steward, the name on a report or on directions leads to the one account that wrote it, even if others have that name.
- A disabled account's reports count until a steward clears up after it, which they can do whatever its rank. That takes one reason, and a confirmation that gives the numbers of reports and directions. Each report can be counted again, and enabling the account brings nothing back.

### Weeks and hints
- A week runs from Monday to Sunday, and a past week is one that has ended. If its reports on a source disagree, that source didn't flow "every time", so the week can rule out a hint for it. As the other source, it did flow, and wasn't dry.
- A hint may come from any distance, even from outside the stretch, so it says how far. A source that was last seen dry can get one. The dry report stays beside it, and the hint repeats the warning.
- On the Seasons chart, a week belongs to the year that most of its days are in, and "First dry" is the Monday of the period's first week with a dry report.

### A stretch and a trip
- A marker is a number from 0 to 99,999 with at most one decimal place, so a half-typed "80." reads as 80, and "80.20" is refused. It may be typed in any script's digits, with a comma as the device's language uses it: "80,5" in German, or "1,000" in English. A link has a decimal point and no commas.
- While an end can't be read, the slider is hidden and the stretch can't be turned round.
- The list shows a carry under each source that's water, or under the last that's passed if several share a marker. On a trip, it begins with the start and its carry, unless there's water right at the start for that to go under.
- A trip needs a start date from 1950 to 2099, a distance for each day, and the liters for a day. Extra liters for a dry camp (empty means 0) and the liters that I can hold (empty means no limit) are optional. Its numbers are written as markers are, and only the dry camp's may be 0. It prints with all five values.
- A date that's unfinished or impossible stays in the browser's date box until a reload, and the link says only that it's unfinished. One from a link is shown as it was written, in a plain box.
- I set off on the start date, and walk the full distance each day. A stretch with no length takes one day, and has no carry. A trip may start in the past, and a report that's dated after my arrival is then recent on arrival.
- On a trip, each source shows its date of arrival. One that's water today but will be old says how old, and is drawn as unsure. The counts of flowing, dry and unsure stay today's, and today's dry distance is given too if it's shorter.
- A night has the date of the day that it ends, and is listed after any sources at its marker.
- A carry's liters are its length times the liters for a day, divided by the distance for a day, plus the extra for each dry camp in it, rounded up to a tenth. They have no margin. A carry that needs more than I can hold says how much more, and the summary counts those.
- On a phone, the drawing leaves out the lengths of carries that are too short to hold them. A source's latest report, directions and reports each take the page's full width, in that order, and a row's buttons are under its text.

### With no signal, or no session
- With a signal, a page goes by the server's date alone. Without one, its today is the later of the server's last date and the trail's date by the phone's clock, in the phone's own zone if it doesn't know the trail's. All that it shows follows that day, and so do the report forms, but "Water as of" keeps the date when the reports were fetched. A trip can still be changed.
- When the phone's date moves on, or is already past the date of a screen that's opened, the server has half a second to answer before the page goes by the phone. A screen that's opened says meanwhile that it hasn't finished loading. At other times the server has 8 seconds.
- The guide follows new reports only while it's on the screen. So one that's brought back lacks what has come in since, even my own reports, until the server answers.
- After a session has ended, a screen that has only what a visitor may see stays, under a notice. Any other is hidden whole, behind a sign-in form and a link to the guide with its last stretch and trip. Leaving by a link then drops what I've typed on that screen.
- A page that's out of date after a deploy asks for a reload, and never makes one itself at a link.

### What's new
- It's linked from the guide, and follows changes. For all but stewards, rows that tie on their day of arrival, their source and the day seen go dry before flowing, then by their notes, and then those that count before those that are set aside, by their reasons. My own rows follow the same order, but come first among rows that say just the same. An edit may move a row within its day.
- A row gives the day that its report came in, and to its author and stewards the minute too, which an edit doesn't change. Both are in the trail's present time zone, by the server's clock. If that clock is set back, new reports still count as the newest, and show the latest time that it had reached until it catches up.
