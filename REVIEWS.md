# Reviews

## 9 January 2027, of 184050b
I read the server, the page and their claims, and tried the built server in Chromium and in scenes. That covered odd pasted lists, markers in English and German, odd links, dates and zones, strangers and stewards calling what they shouldn't, a demotion with What's new open, a kill and a restart, a report that's begun with no signal and sent nine days later, wrong clocks, the longest names from 320 pixels up, and printing a trail of 600 sources with 12,000 reports. I saw no wrong hint, distance or liter, and no hidden name. I didn't try races, or the limits of a million reports and of clearing up.

### Bugs
**1. With no signal, tapping a link loses the guide, and Back doesn't bring it back.**
- Input: list Elk at mile 30 and Oak at mile 60, both flowing today. Open the guide, lose the signal, and wait five seconds. Tap "Elk" or "What's new", and then press Back.
- Right answer: the guide again. No rule mentions links, but README.md and NOTES.md have a hiker rely on an open guide for days with no signal, and it's the only copy that they have. A source's name is just what they'd tap when they're looking for it.
- What it did: after two seconds, the guide gave way to "The server can't be reached. Please try again." Back and "Go to the guide" both left that message. The sources, directions and dry distance stayed gone until the signal returned. I saw this in Chromium, and in a scene after an hour with no signal.

**2. A pasted list with two ditto marks loses a source, and is accepted.**
- Input: in "Paste a list", these lines with a tab for each →. Commas with no space after them do the same.

      10→Elk→spring→Pipe below the trail
      30→Oak→spring→"
      50→Fir→spring→"
      70→Yew→spring→Trough

- Right answer: four sources, or a refusal. NOTES.md says that a list is added whole or not at all, and the dialog says to put each source on a line.
- What it did: it said "Added 3 new sources." Fir isn't in the guide, and Oak's description is "50 Fir spring". A description that opens a quotation and doesn't close it also swallows the lines up to one that ends in an inch mark.

### For the owner to decide
I saw each of these.
1. **A wrong server clock does harm long after it's mended.** With the clock a year ahead for a moment, Ann reported Oak flowing "today". Two days after it was put right, she reported Oak dry. The guide still counted Oak as water, "Flowing in 11 months". What's new said that her dry report of 3 March 2027 came in on 29 February 2028. NOTES.md allows for those times, but not for the water. A steward would have to notice the report and set it aside.
2. **A wrong report can stay off What's new.** Ann edited a months-old report to say flowing today. It became the source's latest, and wasn't listed, since an edit keeps its place. One hiker also pushed a report off the list with 50 more for days in 1990. Both are as the ticket asks, but it wants wrong reports to be noticed.
3. **A hiker can tell when another's report came in** (NOTES.md, question 2). Bob reported at 10:00 and 10:04, and his list had Ann's between the two. With 300 reports a day, he can place anyone's to within five minutes, though without the name.
4. **A trip that's only typed still reaches the server.** The page's background calls carry the whole link in their Referer header. README.md warns only of opening the link, and of a proxy that logs addresses, but many proxies log that header too. The server's own log had no trip.
5. **A phone whose clock is behind keeps reports recent with no signal,** as README.md warns. The page says only that it couldn't be brought up to date.
6. **A pasted description can't have an ordinary quotation mark.** `A 2" pipe` and `Follow the sign marked "Water"` each have the whole list refused, with "check its quotation marks".
7. **A very long word in a heading runs off a phone's screen,** and the page then scrolls sideways. A source called "Trinkwasserversorgungsbrunnen" does that on its own page at 320 pixels. So do longer words in the trail's name, and in a hiker's name on their account screen.

## 9 January 2027, of 0d547f9
This looks where the review above didn't. The code is the same, so its findings stand. I read the server and the page, and tried the built server in Chromium and in scenes:
- Weak signals: a slow link that's cut while the page loads, a proxy's errors, reports that can't be sent, and a session that ends on the trail.
- Races: 26 callers adding, editing, deleting, retiring and setting aside, for about 30,000 rounds with three kills. No report was lost, doubled or brought back, and no call got a 5xx.
- Limits: two million reports on one source, and clearing up 84,000.
- Accounts: inviting a member, joining while invited, restarts with a disabled admin's or a hiker's ADMIN_EMAIL, and Back after signing out.
- Forms and screens: a steward's markers in English and German, edits from two devices, Back with a form open, My reports on a phone that's turned, and printing Seasons and a dark page.

I didn't try a backup, an upgrade of old data, or a deploy with a page open.

### Bugs
**1. If the signal goes just after the guide appears, its reports never turn old.**
- Input: on a trail of 100 miles, list Elk at 30 and Oak at 60, both flowing today. Open the guide in a new browser over a link of 100 kbit/s, and cut the link five seconds after the guide appears. Move the phone's clock on nine days.
- Right answer: a dry distance of 100.0 mi, with both sources "Was flowing, 9 days ago". NOTES.md says "Signal or none, an old report never counts as water". That's what it showed when the link was cut after nine seconds instead.
- What it did: it went on showing 40.0 mi, two flowing "in the last 7 days", and "Flowing today · Jan 9" for each. Typing 20 in "To mile" left the whole trail's 40.0 mi, though NOTES.md says that a dry distance is only shown for the stretch that was asked for. A cut after one second didn't age them either. There is a notice, "This page did not load fully. Reload", but the guide looks whole and nothing says that its figures are frozen. A reload with no signal loses it. I saw this in Chromium.

**2. A session that ends hides the guide, and with no signal it can't be got back.**
- Input: Ann signs in on 1 March. On 30 March she opens the guide, types 5 in "From mile", and walks out of signal. On 1 April she has a signal for five seconds, and loses it again.
- Right answer: the guide stays readable. NOTES.md lets a visitor read it and plan a stretch, and it's her only copy. Every session ends 30 days after its sign-in, so a long walk will meet this. If she hasn't typed anything, the guide does stay.
- What it did: the whole guide gave way to "Your session has ended" and a sign-in form, and was still hidden an hour later. Signing in needs a signal. I saw that in a scene, and in Chromium by changing her password on another device. There, Escape did nothing, and "Continue as a visitor" led to the browser's own "no internet" page, which Back didn't undo. She taps no link, so this isn't the first review's bug 1.

### For the owner to decide
I saw each of these.
1. **A report that can't be sent is easily lost.** With no signal, Ann sent "Dry, pipe is broken", and after 30 seconds was told to try again. Its dialog covers the guide, and a tap outside it or Escape threw the report away with no question. It was neither sent nor in the form when the signal returned. So she can't both keep a report and read the guide.
2. **A pasted line that lacks the comma after its marker can land far away.** `1200 Bathtub Spring, spring` is refused, but `1,200 Bathtub Spring, spring` adds "200 Bathtub Spring" at mile 1.0. `8,3 Bathtub, spring` goes to mile 8.0. NOTES.md says that such markers are refused.
3. **Of two pasted lines with one marker and name, the second is dropped,** even if they differ, as `6, Unnamed, creek, north fork` and `6, Unnamed, spring, piped` do. Only the count of new sources shows it.
4. **A vandal can choose a name that looks blank,** such as U+3164 or U+2800. A steward's link from their report to their account is then invisible, and under 10 pixels wide. A note of 250 short lines also made one row of the guide over 5,000 pixels tall.
5. **The limits are much as README.md says.** A source's reports were listed with 1,008,000, and refused with 1,344,000. The guide still came in 0.8 s with two million. Clearing up 84,000 with the longest reason saved nothing, and worked with a short one. But its refusal begins "a change can write at most 67108864 bytes (max_change_bytes)", and doesn't tell the steward to shorten the reason.
