# Notes

## Open questions
None.

## Rules that must always hold
Who may do what:
- Whoever starts a race is its **runner**. Only she can change its course, its passes and its private stretches. She sees every entry, and can correct or remove any of them.
- A **follower** is whoever signs in with the address on a pass. **Family** and **sponsors** read, and send cheers. **Crew** can also log times, and correct or remove their own, until their pass ends. Any follower can hand their pass back.
- Nobody can log a time that hasn't come yet, or in someone else's name.
- Someone with no pass can't tell that a race exists. That includes the site's staff and admins, who only look after accounts.
- Anyone may join, but nobody joins, is mailed a code to join or is invited at an address that can't be given a pass.

The first screen:
- A race gets a card on someone's first screen only if it's theirs, they chose to follow it, or their pass was saved before there were offers. Nothing that a runner does can choose for them.
- Until then their pass is an **offer**, which allows the same times. It shows the race's name, the runner's name and the address that she really signs in with. The race's times, notes and stretches add nothing to that screen's size, or to the time that it takes.
- Cards and offers have no camp or restart.

What a follower sees:
- Every figure comes only from the course and the entries that their pass allows. An entry that it doesn't allow changes nothing that they're sent, so they can't tell when it was saved either.
- Nobody's figures use a time until their delay has passed. It counts from when she was there, and not from when the time was typed.
- A pass is good through its last day, until midnight on the race's clock. One that has ended, or been taken back, shows no times and no course.
- The one exception to those two rules is that she may change the race's clock, after the page's warning. That moves every delay and each pass's end.
- Nobody sees a time that's in a stretch which is private to them. Overlapping stretches hide their whole combined span.
- Crew list their own times at once, notes and all, outside the stretches that are private to them. Their chart, pace and estimate still wait for the delay.
- The marks on that list, and the warning about them, come only from the times on it and the entries that the pass allows. So no private time changes them, even the crew's own.
- Nobody but the runner is sent a private stretch, the reason for it, a cheer, someone else's pass, or another follower's address.
- Her preview of a pass shows exactly what its holder sees, marks and warning included.

The figures:
- The same entries give the same chart, paces, stages, estimates and marks, whatever order they were typed in.
- Every entry is at a marker of its race's course. Entries that disagree are all saved, since a refusal would tell the crew about a time that may be hidden from them.
- The figures use the **series**, which is the longest run of times that always moves forward. So the chart never shows her going backward, or in two places at once. A marker's time in the series is its **split**.

Stages:
- Any marker but the finish can be a **camp**, which has a **restart**. Each restart is after the start, and later than the previous camp's. A **stage** runs from the start or a restart to the next camp or the finish, and a camp belongs to the stage that it ends.
- A time is **inside its stage** if it's after that stage's start, and no later than the next stage's. The series is chosen only from those. No logged time blocks changing a restart.
- No pace or running time includes her time in camp, even when her arrival is hidden or was never logged. The one exception is that a camp's split is taken as her arrival, even if someone logged her leaving.
- No estimate has her leave a camp before its restart.

## Other rules
Clocks:
- Every time is typed and shown on the race's clock, which is a fixed offset from UTC. Changing the offset leaves the typed times as they read, so the same ones stay private. A time that's then in the future stays in her log and her figures, and followers' figures wait for it.
- Every clock that the page shows, and every time that it suggests, goes by the server's time to within a minute, and never by the phone's date. Until the server has first answered, the clocks read "…" and no time is suggested.
- Every field for a date and time refuses a year outside 1970 to 9999, and says so. Nothing is saved, and what was typed stays.

Logging times:
- "Passed at" follows the race's clock until someone types in it or presses the button, and again after a save. Untouched, it saves the time of the press, even on a phone that has just woken. If a save fails, the time stays for the next try, and after a reload a notice quotes it.
- A time has to be after the start. So the start can't be moved past a logged time, and a marker that has one can't be removed.
- A time that the runner changes, even if only in its note, becomes hers and leaves its author's list.
- Her log and the crew's own list give every time a **mark**, which follows later changes. One that isn't inside its stage is "Outside its stage", even if another counts for its marker. Any other is "Counted" if its marker's split is in that minute, "Another time counts" if it's in another, and "Doesn't fit" if its marker has no split.
- Her log has one warning that counts the times marked "Doesn't fit", and then one for "Outside its stage". The crew get one warning for both, between their form and their list, and logging a time scrolls it into sight.

The figures:
- Each follower's series is chosen from just the times that they may see, so it can use a time that the runner's leaves out.
- If two series are equally long, the one whose last time is earlier counts, or in the same minute, the one at the farther marker. If they end alike, the time before that decides in the same way, and so on.
- A marker shows the notes of all its entries that the pass allows, even those outside its stage.
- Each stage is timed from its start to its latest split, rests on the way included. **Running time** is the sum of those minutes, and average pace is that over their distance. So if a camp has no split, the rest of its stage adds neither, and each running time beyond it says "at least".
- From her latest split, each camp ahead and then the finish is estimated at her unrounded average pace, to the nearest minute, a half up. She leaves a camp at its restart, or on arriving if that's later, which is labeled "after the restart". The finish's time adds the estimated running to her running time. With no split, nothing is estimated.
- Where there are camps, "Next camp" is the first one beyond her latest split, if she has one. "Stage by stage" shows even before any split, and says "No time" for a camp behind her that has no split.
- The chart shows each camp where she leaves it, and is level from an arrival to the restart, in the estimate too. Where a camp has no split, the "No times between" line leads to it at its restart. But if she's short of the camp in that very minute, it goes straight on to the next point.

The course:
- The finish is the farthest marker. A course whose camps break the rules above isn't saved, and the message names the first such camp. Removing a camp's marker removes the camp.
- A follower with a current pass sees the whole course, with its start, camps and restarts.

Private stretches:
- A stretch includes its first and last minute. It's hidden from everyone but the passes that she ticks, so it's also hidden from a pass that she gives later, even at the same address. It can't take back what someone has already seen.
- A stretch is always listed with its year, and so is the banner's start. Its warning, "This looks outside your race. Check its dates.", goes by the course as it is now.

Passes and people:
- An address has one pass for each race, and its last day can't be set in the past. A new pass shows no notes unless she ticks that. Times and cheers stay when a pass is taken back.
- Offers are listed below the cards, by the runner's address and then the race's name, ignoring ASCII capitals. One whose pass has ended isn't listed until it's extended. "Follow" still works on it from a screen that's out of date, and gives the card of an ended pass.
- Only "Follow" follows a race, and pressing it again does nothing. The invitation's link opens an offered race at once, and crew can log without following. Handing an offer back asks first.
- Changing a pass's terms leaves it followed or offered. One that's handed back or taken back, and then given again, is a new offer. The runner isn't told who has followed.
- Names can repeat, so the runner sees a pass's address with its name wherever her stretches list it. On a cheer and under "Logged by" she sees the account's address with its name, even after its pass has gone.
- Spaces around an address are ignored at joining, signing in and inviting. Someone whose account is at bo@xn--exmple-cua.com can also sign in as bo@exämple.com, unless another account has that.

Tables and limits:
- A table has page buttons and "Rows per page" whenever it shows only some of its rows, or has over 25. If the open page no longer exists, it shows the last one.
- In a preview, the runner can sort a crew list and turn its pages, but can't log, correct or remove a time.
- A runner can have 50 races. A race can have 200 markers, 500 passes and 200 stretches, with 1,000 times and 200 cheers from each person. A time of the crew's still counts toward their 1,000 once the runner has corrected or removed it, so only removing one themselves makes room.
