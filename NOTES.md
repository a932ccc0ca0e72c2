# Notes

## Open questions
- **Should there be a limit on how much one account can write, and a way to set all of it aside?** Anyone can join and send 28,000 reports on each source, at about 6,000 a second. About 45 such accounts take that source's page down, and 75 the whole guide, in under four minutes, until a steward retires the source. Long notes could fill a small server's memory sooner. Even one account can mark every source as flowing, and disabling it leaves its reports counting until each is set aside. For now there's no limit. A daily one would slow this down, and joining by invitation (share/joining.stet) would keep strangers out.
- **Should a page that has no signal go on aging its reports?** Ten days after its last signal, it still says "Flowing today" and counts that as water, under its "water as of" date and a notice that it's out of date. A report that's begun then is dated that old day, and can't be given a later one until the signal is back. For now the page goes by the server's date alone. The alternative is to trust the phone's clock.
- **Should a change of time zone be refused if it leaves a report dated tomorrow?** Moving the trail's zone west can put its date back, which breaks "No report is dated after today" until the date catches up. Such a report counts as recent, and its author stays hidden. If it says flowing, it hides a dry report that's made after it that day, and so shortens the dry distance. For now it's allowed, so that a steward can always correct a wrong zone, and since waiting would leave the report with the same wrong day. The alternative is to list such reports for the steward to set aside.
- **Should an edit, or a batch of reports, be able to tell who was just at a source?** If I edit old directions, or move an old report to a recent day, my name is hidden again. But a hiker who saw it there before can tell that the entry is mine, and so that I may just have passed. And if I enter my last ten days at once, my name is on the oldest straight away, so a hiker who is watching sees the rest arrive with them. For now both are allowed. The alternative is to show other hikers no names.
- **Should two hikers be able to have the same name?** A stranger can join as "ann", and even a steward then can't tell their reports from Ann's, or which account to disable. For now they can, since trail names repeat. The alternative is to refuse a name that's taken, or to show stewards an email address on each report.
- **Should a hiker be able to get round a steward's decision?** I can delete a report that's been set aside, and send the same one again, which then counts. For now that's allowed, since it's also how I'd replace a mistaken one. The alternative is to keep that source and day set aside for me.

## Rules that always hold
Who may do what:

| | Visitor | Hiker | Steward | Admin |
|-|-|-|-|-|
| Read the guide, and plan a stretch | yes | yes | yes | yes |
| Add reports and directions, and change or delete their own | | yes | yes | yes |
| Describe the trail, and add, change or retire its sources | | | yes | yes |
| Set a report aside, or delete someone's directions | | | yes | yes |
| Invite and disable hikers, and see email addresses | | | yes | yes |
| Make someone a steward or an admin | | | | yes |

- Nobody can change or delete my report, or make one as my account. That includes stewards.
- A steward can set a report aside, with a reason that everyone sees, and it then stops counting.
- Nobody can rewrite my directions.
- No report is dated after today, as the calendar has it on the trail.
- The sources are listed in walking order, each with its latest report.
- A report is recent through its seventh day, when it's 7 days old, and is old from the next day.
- A hint is only offered for a source whose latest report is old, and only from a source whose latest report is recent and says flowing.
- A hint needs at least three past weeks when the other source flowed and both were reported, with this one flowing every time. It also needs a past week when the other was dry and this one flowed.
- A source that was last seen dry can get a hint once that report is old. The dry report stays beside it, and the hint repeats the warning.
- The dry distance is the longest walk in my stretch without a source that was recently seen flowing. A hint never shortens it.
- A dry distance is only ever shown for the stretch that I asked for. While either end, typed or from a link, can't be read as a marker, no stretch is shown, on screen or in print. What I gave stays in its box, with what's wanted beside it.
- On a phone, I can read every report and every direction, and reach every button. From 320 pixels up, on every screen and for everyone, no text or button covers another, and no ordinary word or number is split.
- Nobody can follow me along the trail by my name. Other hikers see it on a report or on directions only once those are over 7 days old, and visitors never do. Stewards always see it. Nor can anyone else look up what time I wrote something.

## Other rules
- A week runs from Monday to Sunday, and a past week is one that has ended.
- If reports from the same day disagree, the latest report is the dry one.
- If a week's reports on a source disagree, it didn't flow "every time", so that week can rule out a hint for it. As the other source, it did flow that week, and wasn't dry.
- If several sources could give a hint, the nearest does, even if it's outside the stretch. There's no limit on how far away it is, so the hint gives the distance.
- An empty box means that end of the trail, and a marker beyond the trail means its last mile. A half-typed "80." reads as 80, and "80.20" is refused.
- A typed marker may have any script's digits, and a comma as the device's language uses it: "80,5" in German, or "1,000" in English. A link has a decimal point and no commas.
- While an end can't be read, the slider is hidden and the stretch can't be turned round.
- The walks from the start of a stretch to its first water, and from its last water to its end, count toward the dry distance.
- The list shows a carry under each flowing source. If several share a marker, it's under the last that's passed.
- On a phone, a source's latest report, directions and reports each take the page's full width, in that order, and a row's buttons are under its text. The drawing leaves out the lengths of carries that are too short to hold them.
- A hiker makes at most one report on a source for each day. It can be for any past day since 1950.
- A source's page shows its six latest reports at first, and then a hundred at a time.
- A hiker gives one set of directions to a source, which are dated the day that they were last saved. The guide shows the two most recently written, and the source's own page has them all.
- A source is never deleted, since its reports would go with it. A retired one is left out of the guide, gives no hints and takes no new reports or directions, until it's brought back.
- A source lies between the start of the trail and its end. Changing the trail's unit relabels its markers, and doesn't convert them.
- A pasted list of sources is added whole or not at all. A line with the same marker and name as a listed source is skipped. Its markers have a decimal point and no commas, so "1.200", "1,200" and "8,3" are refused. In a typed description, a comma between digits stays in its number.
- A report that's set aside stays that way if its author edits it. A steward's decision is stopped if the report, or another steward's decision on it, has changed since it was shown.
- A disabled hiker's reports still count, until a steward sets them aside.
- On the Seasons chart, a week belongs to the year that most of its days are in, and "First dry" is the Monday of the period's first week with a dry report.
