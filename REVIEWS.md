# Reviews

## 9 January 2027, of 184050b
I read the server, the page and their claims, and tried the built server in Chromium and in scenes. That covered odd pasted lists, markers in English and German, odd links, dates and zones, strangers and stewards calling what they shouldn't, a demotion with What's new open, a kill and a restart, a report that's begun with no signal and sent nine days later, wrong clocks, the longest names from 320 pixels up, and printing a trail of 600 sources with 12,000 reports. I saw no wrong hint, distance or liter, and no hidden name. I didn't try races, or the limits of a million reports and of clearing up.

### Bugs
**1. With no signal, tapping a link loses the guide, and Back doesn't bring it back.**
- Input: list Elk at mile 30 and Oak at mile 60, both flowing today. Open the guide, lose the signal, and wait five seconds. Tap "Elk" or "What's new", and then press Back.
- Right answer: the guide again. No rule mentions links, but README.md and NOTES.md have a hiker rely on an open guide for days with no signal, and it's the only copy that they have. A source's name is just what they'd tap when they're looking for it.
- What it did: after two seconds, the guide gave way to "The server can't be reached. Please try again." Back and "Go to the guide" both left that message. The sources, directions and dry distance stayed gone until the signal returned. I saw this in Chromium, and in a scene after an hour with no signal.

**2. A pasted list with two ditto marks loses a source, and is accepted.**
- Input: in "Paste a list", these lines with a tab for each →. Commas with no space after them do the same.

      10→Elk→spring→Pipe below the trail
      30→Oak→spring→"
      50→Fir→spring→"
      70→Yew→spring→Trough

- Right answer: four sources, or a refusal. NOTES.md says that a list is added whole or not at all, and the dialog says to put each source on a line.
- What it did: it said "Added 3 new sources." Fir isn't in the guide, and Oak's description is "50 Fir spring". A description that opens a quotation and doesn't close it also swallows the lines up to one that ends in an inch mark.

### For the owner to decide
I saw each of these.
1. **A wrong server clock does harm long after it's mended.** With the clock a year ahead for a moment, Ann reported Oak flowing "today". Two days after it was put right, she reported Oak dry. The guide still counted Oak as water, "Flowing in 11 months". What's new said that her dry report of 3 March 2027 came in on 29 February 2028. NOTES.md allows for those times, but not for the water. A steward would have to notice the report and set it aside.
2. **A wrong report can stay off What's new.** Ann edited a months-old report to say flowing today. It became the source's latest, and wasn't listed, since an edit keeps its place. One hiker also pushed a report off the list with 50 more for days in 1990. Both are as the ticket asks, but it wants wrong reports to be noticed.
3. **A hiker can tell when another's report came in** (NOTES.md, question 2). Bob reported at 10:00 and 10:04, and his list had Ann's between the two. With 300 reports a day, he can place anyone's to within five minutes, though without the name.
4. **A trip that's only typed still reaches the server.** The page's background calls carry the whole link in their Referer header. README.md warns only of opening the link, and of a proxy that logs addresses, but many proxies log that header too. The server's own log had no trip.
5. **A phone whose clock is behind keeps reports recent with no signal,** as README.md warns. The page says only that it couldn't be brought up to date.
6. **A pasted description can't have an ordinary quotation mark.** `A 2" pipe` and `Follow the sign marked "Water"` each have the whole list refused, with "check its quotation marks".
7. **A very long word in a heading runs off a phone's screen,** and the page then scrolls sideways. A source called "Trinkwasserversorgungsbrunnen" does that on its own page at 320 pixels. So do longer words in the trail's name, and in a hiker's name on their account screen.
