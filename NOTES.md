# Notes

## Open questions
None.

## Rules that must always hold
Who may do what:
- Anyone may join, with no quota. Whoever starts a race is its **runner**. Only she can change its course, its passes and its private stretches. She sees every entry, and can correct or remove any of them.
- An address that can't be given a pass is refused at joining, before a code is mailed, and in a staff invitation. An account that already has one can still sign in.
- A **follower** is whoever signs in with the address on a pass. **Family** and **sponsors** read, and send cheers that only the runner sees. **Crew** can also log times, and correct or remove their own, until their pass ends. Any follower can hand their pass back.
- Someone with no pass can't tell that a race exists. That includes the site's staff and admins, who only look after accounts.

The first screen:
- A race gets a card on someone's first screen only if it's theirs, they chose to follow it, or their pass was saved before there were offers. Nothing that a runner does can choose for them.
- Until then their pass is an **offer**, which shows the race's name, the runner's name and the address that she really signs in with. Its times, notes and stretches add nothing to that screen's size, or to the time that it takes.
- Following changes nothing about which times a pass allows, the race's own screen or the preview.

What a follower sees:
- Every figure comes only from entries that their pass allows. An entry that it doesn't allow changes nothing that they're sent.
- Nobody's figures use a time until their delay has passed. It counts from when she was there, and not from when the time was typed.
- A pass is good through its last day, until midnight on the race's clock. One that has ended, or been taken back, shows no times at all.
- The one exception to those two rules is that she may change the race's clock, after the page's warning. That moves every delay and each pass's end. So a clock that's put forward can show a time before its delay is really up, or end a pass, and one that's put back can restore a pass that had ended.
- Nobody sees a time that's in a stretch which is private to them. Overlapping stretches hide their whole combined span.
- Crew list their own times at once, notes and all, outside the stretches that are private to them. Their chart, pace and estimate still wait for the delay. The owner accepts that they can find a stretch's edges that way.
- The marks on that list come only from the times on it and the entries that the pass allows. So neither a private time, even their own, nor someone else's that's still delayed changes a mark or the warning. They can therefore differ from the runner's log, since a mark mustn't give away a hidden time.
- Nobody but the runner is sent a private stretch, the reason for it, a cheer, someone else's pass, or another follower's address.
- Nothing that a follower is sent shows when a hidden time was saved.
- Her preview of a pass shows exactly what its holder sees, marks and warning included.

The figures:
- The same entries give the same chart, pace and estimate, whatever order they were typed in.
- The same times get the same marks, whatever order they were typed in. Marking a time changes nobody's chart, pace or estimate.
- Entries that disagree are all saved, since a refusal would tell the crew about a time that may be hidden from them. The figures use the longest series of times that always moves forward, and her log marks the rest.
- The chart never shows her going backward, or in two places at once.
- Nobody can log a time that hasn't come yet, or in someone else's name.
- Every entry is at a marker of its race's course.

Stages:
- Any marker but the finish can be a **camp**, which has a **restart**. Each restart is after the start, and later than the previous camp's. A **stage** runs from the start or a restart to the next camp or the finish, and a camp belongs to the stage that it ends.
- A time **fits** if it's after its stage's start, and no later than the next stage's. The series is chosen only from times that fit. Others are still saved, and no logged time blocks changing a restart.
- No pace or running time includes her time in camp, even when her arrival is hidden or was never logged. The one exception is that any time which counts at a camp is taken as her arrival, even if someone logged her leaving.
- No estimate has her leave a camp before its restart.
- Every figure about a stage comes only from the course and the entries that the pass allows, whatever order they were typed in.
- Cards and offers have no camp or restart, and nor does a pass that has ended.

## Other rules
- Every time is typed and shown on the race's clock, which is a fixed offset from UTC. Changing the offset leaves the typed times as they read, so the same ones stay private. A time that's then in the future stays in her log and her figures, and followers' figures wait for it.
- Every clock that the page shows, and every time that it suggests, goes by the server's time to within a minute, and never by the phone's date. Until the server has first answered, the clocks read "…" and no time is suggested.
- "Passed at" follows the race's clock until someone types in it or presses the button. Untouched, it saves the time of the press, even on a phone that has just woken. If that save fails, the time stays for the next try. A reload starts it from the clock again, and a notice quotes the time that wasn't sent.
- Every field for a date and time refuses a year outside 1970 to 9999, and says so. Nothing is saved, and what was typed stays.
- A private stretch includes its first and last minute. It's hidden from everyone but the passes that she ticks, so it's also hidden from a pass that she gives later.
- The runner sees a pass's address with its name on a stretch's boxes, in "Hidden from everyone but" and in "What each follower can't see". On a cheer and under "Logged by" she sees the account's address with its name, even after its pass has gone. Names can repeat.
- A stretch is always listed with its year, and so is the banner's start. Its row says "This looks outside your race. Check its dates." if it ends at or before the start, or begins more than 21 days after the last stage starts, by the course as it is now. It's saved all the same, and hides just what it covers.
- The finish is the farthest marker. A course whose camps break the rules above isn't saved, and the message names the first such camp. Removing a camp's marker removes the camp.
- Her log and the crew's own list give every time a **mark**. One that doesn't fit its stage is "Outside its stage", even if another counts for its marker. Any other is "Counted" if the series has its marker at that minute, "Another time counts" if it has it at another, and "Doesn't fit" if it leaves the marker out. An open screen's marks follow later changes.
- Between the crew's form and their list, a warning counts their listed times that are marked "Doesn't fit" or "Outside its stage", and asks them to check those. With none, there's no warning. When they log a time, the page scrolls as far as it takes to show any warning.
- In a race with camps, both forms for logging say "At a camp, log the arrival, not the departure."
- A stage's first leg runs from that stage's start. Each stage is timed from its start to its latest split, rests on the way included. **Running time** is the sum of those minutes, and average pace is that over their distance. So if a camp has no split, the rest of its stage adds neither, and each running time beyond it says "at least".
- From her latest split, each camp ahead and then the finish is estimated at her unrounded average pace, to the nearest minute, a half up. She leaves a camp at its restart, or on arriving if that's later, which is marked "after the restart". The finish's time adds the estimated running to her running time. With no split, nothing is estimated.
- Where there are camps, "Next camp" is the first one beyond her latest split, if she has one. "Stage by stage" shows even before any split, and says "No time" for a camp behind her that has no split.
- The chart marks each camp where she leaves it, and is level from an arrival to the restart, in the estimate too. Where a camp has no split, the "No times between" line leads to it at its restart. But if she's short of the camp in that very minute, it goes straight on to the next point.
- If two series are equally long, the one whose last time is earlier counts, or in the same minute, the one at the farther marker. If they end alike, the time before that decides in the same way, and so on. So if two times for one marker fit equally well, the earlier one counts.
- A time has to be after the start. So the start can't be moved past a logged time, and a marker that has one can't be removed.
- Each follower's series is chosen from just the times that they may see, so it can use a time that the runner's leaves out.
- A marker shows the notes of all its entries that the pass allows, even those outside its stage. A new pass shows no notes unless she ticks that.
- A time that the runner corrects becomes hers, and leaves its author's list. Times and cheers stay when a pass is taken back.
- A table has page buttons and "Rows per page" whenever it shows only some of its rows, or has over 25. If the open page no longer exists, it shows the last one.
- In a preview, the runner can sort a crew list and turn its pages, but can't log, correct or remove a time.
- A follower with a current pass sees the whole course, with its start, camps and restarts. A gap in their chart looks the same whether a time is hidden or was never logged.
- Marking a stretch hides its times from then on, but can't take back what someone has already seen.
- Offers are listed below the cards, by the runner's address and then the race's name, ignoring ASCII capitals. One whose pass has ended isn't listed until it's extended. "Follow" still works on it from a screen that's out of date, and gives the card of an ended pass.
- Only "Follow" follows a race, and pressing it again does nothing. The invitation's link opens an offered race at once, and crew can log without following. Handing an offer back asks first.
- Changing a pass's terms leaves it followed or offered. One that's handed back or taken back, and then given again, is a new offer. The runner isn't told who has followed.
- Spaces around an address are ignored at joining, signing in and inviting. Someone whose account is at bo@xn--exmple-cua.com can also sign in as bo@exämple.com, unless another account has that.
- An address has one pass for each race, and its last day can't be set in the past. Giving one sends no mail.
- The limits are 50 races for a runner, and in a race 200 markers, 500 passes and 200 stretches, with 1,000 times and 200 cheers from each person. A time of the crew's still counts toward their 1,000 once the runner has corrected or removed it, so only removing one themselves makes room.
