# Follow My Desert Race

A race diary for an ultramarathon. The crew logs the time at each marker, however late or out of order, and is warned when one of theirs doesn't count. The runner gives each follower a pass with its own delay and last day, marks stretches of time as private, and can preview what any one of them sees. A pass arrives as an offer, which shows her address. Followers get a chart, her pace and an estimated finish, and can send her a cheer. In a stage race she marks her camps and their restarts, so that her nights don't count as running, and everyone sees when she should reach the next camp. NOTES.md has the rules.

    stet run --watch    # serves it at http://127.0.0.1:8081, with no settings

Create an account, with the code that it prints in place of a mail, and press **Try a sample race**. A built server only prints its mail if you set SMTP=log. `stet run` and the tests need Node 22.15 or later, some of the tests need Chromium, and the scripts in test/ need Python 3.

    stet prove --thorough && stet test --thorough --scripts    # what a change has to pass
    stet accept                                                # after the saved types change

## Limits
- **A stage has one start, so a late arrival counts only if she moves the restart.** Until then, a time after the restart, at that camp or before it, is saved but marked "Outside its stage". The next stage is timed from the restart, whenever she really left.
- **A time at a camp is taken as her arrival,** as both forms say. If someone logs her leaving and that time counts, so does her rest before it.
- **The crew's marks can differ from the runner's log,** since they leave out private times, and other people's until the delay has passed. To have them match, she can give the crew no delay and open her stretches to them.
- **A stretch only gets a warning if it's well outside the race,** which means that it ends by the start, or begins more than 21 days after the last stage starts. A nearer slip, such as the wrong day or hour, gets no warning, and leaves the times that she meant to hide in sight.
- **Crew can find the edges of a private stretch,** even one that's going on now, by logging times and seeing which are listed. They never see anyone else's time inside it.
- **If a phone's clock is changed while the page is open, the page is right again within a minute of being online.** It asks the server for the time every 20 seconds, and counts on from the last answer. Offline, it can't tell a changed clock from sleep, so an untouched "Passed at" can then be wrong, and a failed save keeps that time. If it has had no answer at all since it loaded, it asks for the time to be typed.
- **Changing the race's clock moves every delay and each pass's end.** If the old clock was right, a follower can see a time before their delay is up, or get back a pass that had ended. The page warns the runner first.
- **An address can have only A to Z, digits and signs such as `. + - _ '`,** since no other can be given a pass. So émile@example.com and bo@exämple.com can't join or be invited. An older account at such an address can sign in and run races, but needs another account to follow one, and some browsers won't take that address on the form for a forgotten password. ADMIN_EMAIL isn't held to this limit.
- **Passes and addresses from before offers stay as they were.** Every older pass counts as followed, so a stranger's card stays until it's handed back. An older account can have an address that only looks like someone else's, such as one with a Cyrillic "а", which its offers show as it is. Staff can disable that account, but its offers stay.
- **Anyone may join, and there's no quota.** One account can save about 100 MB, and the store refuses everyone's new rows once memory is full. "Putting it online" says how to allow joining only by invitation.

## What's proved
The proofs mostly cover what the server answers and saves, in calls that return. How the page shows that is only tested. The proofs take Stet's store on trust, and that sign-in found the right person. They go by the passes, stretches and times as saved, and by the race's clock, so a time that's typed too early is also shown too early.

**What a follower is sent,** for a race's screen (`following.one`) and its card (`following.all`):
- Someone gets a race if they hold a pass for it, and not otherwise. With no pass, they're refused in the same way whether or not it exists.
- Their figures are made from exactly those entries of that race which are at least as old as their delay, and outside every stretch that's hidden from them, however those overlap. The figures have no notes unless the pass shows them.
- Current crew also get a list of exactly their own entries that are outside those stretches, with no delay and with their notes. Each one's mark is made from just that list and the entries behind their figures. Nobody else gets such a list.
- All that they get besides is the race's id and name, its course with any camps and restarts, its start and clock, the runner's name, and their own pass's kind, delay and last day. After that day they get no times and no course.
- Nothing else changes what their race's screen is sent. So hidden entries, withheld notes and the order of the entries make no difference to their figures or marks.
- A race's card on the first screen has only parts of what that screen gets: the names, the last day, the start, the length, and the latest marker and time that count. It has no camp or restart.
- The runner can preview any pass, and the preview is just what its holder is sent. That assumes that no two passes in the race have the same id.
- The race's clock reads UTC plus its offset.

**Cards and offers,** from `following.all`, `offers.list` and `offers.follow`:
- Someone gets a card for each pass that they follow, an offer for each other pass that hasn't ended, and no others. That needs every pass to have a race, which is checked at each save.
- An offer has only the race's id and name, the runner's name and her saved address. That this is her account's address is checked at each save. Making the list opens no time, note or stretch.
- Whoever holds a pass can follow its race, and nobody else can. Following changes nothing that any follower is sent for a race's screen.

**The figures,** where a *split* is the time that counts for a marker, and a *leg* is the run that ends at a split. These and the marks are proved for any list of times. That the runner's own are made from all of her race's times is only tested.
- The same times give the same splits, paces, running times, notes, stages and finish in any order.
- Every split is one of those times, at a marker and inside its stage, and each is farther and later than the last. No such series is longer, and a tie goes by the rule in NOTES.md. A split has just the notes that were given for its marker, once each.
- Each leg is timed from the split before, or from its stage's start if it's that stage's first. Running time is the sum of the legs, and each pace is the time over the distance, to the nearest second. The legs cover the whole distance so far exactly when every earlier camp has a split.
- No leg beyond a camp counts a minute from before its restart, whether or not her arrival is among the times. That assumes that the restarts are in order, which is checked at each save. But the leg into a camp includes her rest there if the time that counts is really her leaving.
- There's a stage for each camp and for the finish, in order. One that she has reached has its own time and pace, and one behind her with no split has neither.
- Each stage ahead is estimated at her unrounded average pace, to the nearest minute, and adds those minutes to her running time. No estimate has her leave a camp before its restart or before she gets there. One is only missing if there's no split, or if it's past the year 9999.
- She has finished exactly when her latest split is at the farthest marker. Until then the estimated finish is the last stage's, and is never before that split.
- With no camps, her running time is the time since the start, and the estimate keeps that pace over the whole course.

**The marks:**
- A time is "Outside its stage" exactly when it doesn't fit its stage. Any other is "Counted" if its marker's split is in that minute, "Another time counts" if it's in another, and "Doesn't fit" if its marker has no split.
- The same times get the same marks in any order.
- Two times that one screen marks "Counted" never have her running backward, or in two places at once.
- A time is only marked "Doesn't fit" if there's one at another marker that it disagrees with. Either of the two may be the wrong one.

**The warning on a stretch** is called for exactly when it ends at or before the start, or begins more than 21 days after the start and every restart. That assumes that the restarts are in order, which is checked at each save.

**The page's clocks:** only site/src/server_clock.stet reads the phone's date, apart from Stet's own parts. That it works out the server's time is only tested.

**Who may change what,** for every route. These say who can't make a change. That the right person can is only tested, apart from following a race.
- Only the runner changes her race, her private stretches or a pass, though its holder can follow it or hand it back.
- Every new pass is an offer, and only a change that its holder makes turns it into a card. That only "Follow" does so is only tested.
- A time is changed only by the runner, or by its author while they have a current crew pass. Nobody logs a time or sends a cheer from another's account. That the runner is shown that account's address is only tested.
- Nobody joins, is mailed a code to join or is invited at an address that the form for a pass would refuse.

## What's checked at each save
A change is refused if it logs a time in the future, changes how much of their limit on times someone else has used, leaves an entry with no marker or a row with no race, files an entry under someone who isn't its author, gives someone an address that isn't their account's, or removes it while they have one. So is one that sets another person's name, unless staff make it, and one that makes the finish a camp, or has a restart that isn't after the start and the previous camp's. It's proved that the check on camps refuses just those courses.

## What's only tested
- That the other queries, the mutations' replies and refusals, and a screen that's left open give nothing away. src/secrecy.tests plays a race with secrets and without them, and compares the replies for crew, family, a sponsor, passes with no notes, one that has ended, one that was taken back, and an admin. It leaves out `reset.set_password`, and nothing checks how long a reply takes.
- That each mutation saves what was asked, and the counts above a preview. src/plain_race.tests compares generated races with plain lists.
- The order of offers, that a stranger who tries to follow can't tell whether the race exists, and that an offered race's rows don't slow the first screen, in src/offers.tests and test/worst_case.sh.
- That the runner sees each person's own address with their name, in src/namesakes.tests.
- That every row of a table can be reached as rows come and go, in src/paging.tests.
- That a stretch is listed with its year and any warning, in src/stretch_dates.tests, and what each field says to a year that's out of range, in src/mistyped_year.tests.
- That other addresses can join and get their passes, in src/addresses.tests.
- That older races have no camps and keep their figures, that older passes count as followed, and that older accounts with an accent can sign in, in test/old_data.sh.
- Which camp a refusal names, in src/camps.tests, and the words "at least" and "after the restart", the choice of the next camp and the chart's lines, in src/stage_figures.tests and src/stage_chart.tests. src/model/plain_stages.tests also compares generated stage races with a plain model.
- The words for each mark, the crew's warning, and that both follow later changes and match the preview, in src/crew_marks.tests. That the runner's log is marked from all of her race's times is in src/plain_race.tests, which compares her marks and the crew's with a plain model.
- What happens when the race's clock is changed, in src/race_clock.tests, and when a phone's clock is wrong or changed, or the phone sleeps, in src/phone_clock.tests.
- That a time has to be after the start to be logged, the limits, and the order of a marker's notes.
- That a race's card is small, in src/first_screen.tests, and that the costliest race known doesn't make a call slow, in test/worst_case.sh.
- Writing an answer as JSON, the combined spans that the runner is shown, and everything on the page.

## Reading the code
- src/model/ has the saved types and the pure rules. Start with visibility.stet, progress.stet, arrivals.stet and marks.stet. share/stages.stet has the rules for camps.
- src/state.stet and src/change_rules.stet say what may be saved, and src/access.stet who may see it. Entries, stretches and cheers are private rows, which only access.stet and the rules can open.
- src/allowed.stet says what a pass allows, for the claims in access.stet and following.stet. src/secrecy.stet has the proofs that compare two replies. Neither runs.
- site/src/server_clock.stet keeps the page on the server's time, which it gets from src/server_time.stet.
- The other files in src/ export what the screens in site/src/ call. share/ is for both sides.

The page uses Stet's look, icons, data tables, dialogs, menus, toasts and tooltips. It leaves out the tabs widget, since each section of a race has its own address and is reached by a link. Its choices are plain selects and checkboxes and not comboboxes, since the lists are short and a phone's own picker needs no typing. Stet has no chart, so that's drawn by hand.

Staff can invite and disable accounts. Admins also give roles, and can demote or disable each other. Neither can see a race without a pass.

## Putting it online
Stet's pages are experimental, and `stet doc KNOWN.pages` lists their known bugs.

To allow joining only by invitation, set `anyone_may_join` to false in share/joining.stet before you build, and set ADMIN_EMAIL and ADMIN_PASSWORD. Staff then invite each person at /people, followers too, since a pass isn't an invitation to join. Existing accounts stay.

An earlier release won't start once this one has saved a race or an offer, even if there's no camp, so take a backup before you upgrade.

For a hosting service, run `stet release --verify --target x86_64-linux-gnu` and then `stet deploy docker`, which adds a Dockerfile and out/backup. Ship everything in out/, and give it these settings. `stet doc DEPLOY BACKUPS` has the rest.
- HOST=0.0.0.0 serves other machines, and PORT is 8080 by default. HOSTS lists the names that people call it by, separated by commas, such as notes.example.com or a router's nas.lan or nas.fritz.box. The server refuses any other, apart from an address or a local name such as localhost.
- STET_BEHIND_PROXY=https says that a proxy in front of it handles TLS. With no proxy, as on a local network, set it to `none`. Passwords and cookies then travel unencrypted.
- DATA is the folder that it saves in, which has to be on a disk that lasts. After the first start, set DATA_THERE=1, so that it won't start empty if that disk is missing. Back it up with `out/backup --from FOLDER --to NEW_FOLDER`, and never with cp.
- ADMIN_EMAIL and ADMIN_PASSWORD add an admin. Use an address that's yours, since its mail can reset the password. If no admin can sign in, a new address adds another.
- SMTP is the mail relay's HOST:PORT, and SMTP_LOGIN is user:password@HOST if it needs a login. MAIL_FROM is the sender's address, and SITE_URL is where a mail's links lead.
