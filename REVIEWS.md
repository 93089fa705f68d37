# Reviews

## 8 January 2027, at 1a40b27
I found two small bugs on the page, and no leak, lost time or wrong figure.

I ran the built server, and used its page in Chromium at phone and desktop widths.
- 300 random races, with camps, ties, delays, overlapping stretches and people logging at once. The crew's splits and marks matched a brute-force model, and the previews matched the crew's answers.
- A stranger, a save repeated across a `kill -9`, and the replies' headers, for signs of hidden saves.
- A race with 200 markers, 500 passes, 200 stretches and 8,000 long notes. The calls that I timed took 0.25 s at most, and the screens about 3 s at most.
- Typing during a slow save, a save while offline, reloads, two edits of one course, sorting, and odd dates and distances.

### Bugs
1. **A table can lose its page buttons while it still has pages, so rows can't be reached.**
   - Input: Bo has logged 26 times, and the earliest is marked "Doesn't fit". He opens "Times you've logged", sets "Rows per page" to 10, and removes the top one.
   - Right answer: he can reach all 25, since the heading counts them and the warning asks him to check one.
   - What it did: it shows 10 rows, with no page buttons and no "Rows per page". The heading says 25 and the warning stays, but the time that it's about isn't there. A reload brings the rows back.
   - The runner's "Every logged time" does the same, with nothing to say that 15 are missing. So does "Marker by marker", with no action of the reader's: Mum was on page 2 of 26 splits, 10 to a page, when Ann made one private. She was left with 150 km to 60 km, and no way to turn to the latest.
2. **A mistyped year gets a garbled message.**
   - Input: in "Passed at", type the year as 202710, as happens when the hour is typed straight after it, or enter 1927. Press "Log the time". A new race's "Start" does the same with 20270.
   - Right answer: a sentence that says what to put right.
   - What it did: it says "This Enter a date and a time..". Nothing is saved.

### For the owner to decide
I saw each of these. None breaks a written rule, but each could hurt someone.
1. **Should the warning reach whoever made the slip?** In these three cases it doesn't.
   - Cy rightly logs 10 km at 10:31 and 30 km at 13:51, and Bo mistypes 20 km as 09:51. Bo's is "Counted", and Cy's 10 km "Doesn't fit". Ann's log says to check the times on either side too, but the crew's warning doesn't.
   - With 10 km at 10:31 and 40 km at 15:31 logged, Bo catches up on 20 km and 30 km, and leaves both on the present time, 16:50 and 16:51. Both slips are "Counted", and the right 40 km "Doesn't fit".
   - Bo leaves a missed marker on the present time during a stretch that's private to him. Ann's log says "Doesn't fit", but he gets no row and no warning. This is NOTES.md's open question.
2. **Should people be told apart by more than a name?** Two passes called "Mum" give two identical boxes under "Hide it from everyone except", so she can open a stretch to the wrong one. Cheers and "Logged by" show the name that the account chose, and not the pass's, so a sponsor who joined as "Ann" cheers as "Ann".
3. **Should a reload keep a time that was typed?** Bo chooses 30 km and types 13:53, and a minute later the page reloads. The marker comes back, but "Passed at" is the present time, which one press saves. A notice quotes 13:53. NOTES.md only describes this after a failed save.
4. **Should "The race clock says" trust the phone?** With the browser's clock set two hours slow, it and "Passed at" were two hours slow. The time was "Counted", and Mum saw it at once despite her hour's delay. After I put the clock right, the form still sent the old time 3 seconds later, as a phone that has just woken might.
5. **README.md's limits that I tried are as it says.** Crew can find a stretch's edge to the minute, and putting the clock forward an hour showed Mum a time 50 minutes early. An arrival after the restart is left out. If the crew log both her arrival in camp and her leaving, making the arrival private takes Mum's average pace from 10:00 to 48:00 /km.
