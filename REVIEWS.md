# Reviews

## 8 January 2027, at 1a40b27
I found two small bugs on the page, and no leak, lost time or wrong figure.

I ran the built server, and used its page in Chromium at phone and desktop widths.
- 300 random races, with camps, ties, delays, overlapping stretches and people logging at once. The crew's splits and marks matched a brute-force model, and the previews matched the crew's answers.
- A stranger, a save repeated across a `kill -9`, and the replies' headers, for signs of hidden saves.
- A race with 200 markers, 500 passes, 200 stretches and 8,000 long notes. The calls that I timed took 0.25 s at most, and the screens about 3 s at most.
- Typing during a slow save, a save while offline, reloads, two edits of one course, sorting, and odd dates and distances.

### Bugs
1. **A table can lose its page buttons while it still has pages, so rows can't be reached.**
   - Input: Bo has logged 26 times, and the earliest is marked "Doesn't fit". He opens "Times you've logged", sets "Rows per page" to 10, and removes the top one.
   - Right answer: he can reach all 25, since the heading counts them and the warning asks him to check one.
   - What it did: it shows 10 rows, with no page buttons and no "Rows per page". The heading says 25 and the warning stays, but the time that it's about isn't there. A reload brings the rows back.
   - The runner's "Every logged time" does the same, with nothing to say that 15 are missing. So does "Marker by marker", with no action of the reader's: Mum was on page 2 of 26 splits, 10 to a page, when Ann made one private. She was left with 150 km to 60 km, and no way to turn to the latest.
2. **A mistyped year gets a garbled message.**
   - Input: in "Passed at", type the year as 202710, as happens when the hour is typed straight after it, or enter 1927. Press "Log the time". A new race's "Start" does the same with 20270.
   - Right answer: a sentence that says what to put right.
   - What it did: it says "This Enter a date and a time..". Nothing is saved.

### For the owner to decide
I saw each of these. None breaks a written rule, but each could hurt someone.
1. **Should the warning reach whoever made the slip?** In these three cases it doesn't.
   - Cy rightly logs 10 km at 10:31 and 30 km at 13:51, and Bo mistypes 20 km as 09:51. Bo's is "Counted", and Cy's 10 km "Doesn't fit". Ann's log says to check the times on either side too, but the crew's warning doesn't.
   - With 10 km at 10:31 and 40 km at 15:31 logged, Bo catches up on 20 km and 30 km, and leaves both on the present time, 16:50 and 16:51. Both slips are "Counted", and the right 40 km "Doesn't fit".
   - Bo leaves a missed marker on the present time during a stretch that's private to him. Ann's log says "Doesn't fit", but he gets no row and no warning. This is NOTES.md's open question.
2. **Should people be told apart by more than a name?** Two passes called "Mum" give two identical boxes under "Hide it from everyone except", so she can open a stretch to the wrong one. Cheers and "Logged by" show the name that the account chose, and not the pass's, so a sponsor who joined as "Ann" cheers as "Ann".
3. **Should a reload keep a time that was typed?** Bo chooses 30 km and types 13:53, and a minute later the page reloads. The marker comes back, but "Passed at" is the present time, which one press saves. A notice quotes 13:53. NOTES.md only describes this after a failed save.
4. **Should "The race clock says" trust the phone?** With the browser's clock set two hours slow, it and "Passed at" were two hours slow. The time was "Counted", and Mum saw it at once despite her hour's delay. After I put the clock right, the form still sent the old time 3 seconds later, as a phone that has just woken might.
5. **README.md's limits that I tried are as it says.** Crew can find a stretch's edge to the minute, and putting the clock forward an hour showed Mum a time 50 minutes early. An arrival after the restart is left out. If the crew log both her arrival in camp and her leaving, making the arrival private takes Mum's average pace from 10:00 to 48:00 /km.

## 8 January 2027, at a290458
A second review, of what the first left out. I found two small bugs in the page's wording, and no leak, lost time or wrong figure. The code hasn't changed, so the two bugs above are still there.

I ran the built server, and used its page in Chromium.
- 86 random stage races with private and missing times. A follower's figures, as the page words them, matched a separate model. The chart's line was unbroken, went through every dot and never went backward.
- The forms for the course, passes and stretches, including a marker that moves or goes, and a pass that's renamed or handed back, while a form is open.
- Joining at a taken or invited address, a reset link used twice, staff acting above their rank, a session that ends under a half-filled form, a disabled account's open screen, and Back after signing out.
- A first visit on a slow connection, five browser locales, long, Arabic and hostile names, 64-bit marker ids, and 5,000 cheers, which drew in about a second.
- Deleting a race while crew log in it, a second server on the same data, and a data file cut short. The server won't start on half of one.
- How long a follower's reply takes. On one machine, 1,000 hidden times made no difference that stood out from the noise.

I couldn't try `stet deploy docker` or its backup, since this toolchain lacks that part. Nor did I try joining by invitation only, a real mail relay or a real phone.

### Bugs
1. **A camp with an Arabic name garbles "Next camp".**
   - Input: name the 40 km marker "أوزينة", make it a camp, and log a time at 10 km.
   - Right answer: the name, and then "40 km", as with any other name. The race is in Morocco, and the form accepts the name.
   - What it did: the number is drawn apart from its unit. From left to right, the line reads "40", a comma, the name, and then "km, estimated for Fri 8 Jan". The runner and her followers both get that. The tables and the list of markers are fine.
2. **A marathon's distance, typed the French way, gets advice that can't work.**
   - Input: in a French browser, give a new race the distance "42,195".
   - Right answer: a message that asks for one decimal place, as "42.195" gets in English.
   - What it did: it says "That could be two numbers. Write 42195 or 42,1950." It then refuses both, though the second refusal does ask for one decimal place. A marker's distance gets the same advice. Nothing wrong is saved.

### For the owner to decide
I saw each of these. None breaks a written rule, but each could hurt someone.
1. **Should she be told when a stretch is nowhere near her race?** In a race on 8 January 2027, Ann marks 11:28 to 13:28 that day, but types the year as 2026. It's saved with no warning, and listed as "Thu 8 Jan, 11:28 to 13:28", "Hidden from everyone". It's under "What each follower can't see" too, yet her follower sees the 12:28 time. Neither list shows a year, so the only clue on that screen is the weekday. A start in the wrong year is also accepted, and gives a pace of 26295:00 /km under a banner with no year.
2. **Should staff be able to clear up after a stranger?** README.md says that there's no quota, and that a disabled account's offers stay. One new account logged 50,000 long notes in 32 seconds, which took the server from 32 MB of memory to 189 MB. It also gave Mum 50 offers that last until 2999. They're listed above Ann's, since his address sorts first, and he gave one again as soon as she handed it back. Disabling him freed no memory and removed no offer, and staff can't delete his races.
3. **Should she be able to remove a cheer?** A follower sent 200 abusive ones. After she took his pass back, all 200 stayed at the top of "Cheers", as NOTES.md says. Only deleting the race removes them.
