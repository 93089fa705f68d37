# Follow My Desert Race

This web app is a diary for an ultramarathon. The runner's crew logs the time at which she passes each distance marker, however late or out of order. Her family and sponsors follow a chart, her pace and an estimated finish, and can send her cheers.

She decides who sees what. Each follower has a pass with its own delay and last day, and she can mark stretches of time as private. In a stage race she also marks her camps, so that her nights don't count as running. NOTES.md has the exact rules.

## Try it
You need Stet, and Node 22.15 or later. Start the app with this command, and open http://127.0.0.1:8081.

    stet run --watch

1. **Join.** Press "Create an account", fill in the form and press "Join". The terminal prints a code in place of a mail. Enter that, and press "Join" again.
2. **Create a race.** Press "New race". Name it Dune Dash, set "Start" to 3 March 2025 at 08:00, and set the distance to 50. Press "Create the race". It gets a marker every 10 km.
3. **Give a pass.** Press "Give a pass", enter mum@example.com and the name Mum, and press "Give the pass". By default she's family, with an hour's delay. No mail is sent. When she signs in with that address, the race is offered on her first screen.
4. **Log a time.** Open "Log". Choose Checkpoint 1, set "Passed at" to 3 March 2025 at 09:40, and press "Log the time". Log Checkpoint 2 at 11:40 that day too. "Progress" now shows 20 km at 11:00 /km, and an estimated finish of Mon 17:10.
5. **Mark a stretch.** Open "Private", and press "Mark a stretch". Make it 11:00 to 12:00 on 3 March 2025, and press "Keep it private".
6. **Preview the pass.** Open "Passes", and press "Preview". It says "Their pass allows 1 of 2 logged times. Private stretches hide 1." Mum sees 10 km at 10:00 /km, and an estimated finish of Mon 16:20.

Someone who has no races yet can also press "Try a sample race".

## What's proved
The proofs are about what the server answers and saves, in calls that return. They trust Stet's store, and that sign-in found the right person. They go by what was typed, so a time that's typed too early is also shown too early.

**What a follower is sent.**
- Someone gets a follower's view of a race exactly when they hold a pass for it. Anyone else gets the same refusal whether or not it exists.
- Their figures come from exactly the times that are as old as their delay, and outside every stretch that's hidden from them. They get those times' notes only if the pass shows notes.
- Current crew also get their own times outside those stretches, with no delay. Each has a mark, such as "Counted", which goes only by the times that they can see.
- All that they get besides is the race's name, start, clock and course, the runner's name, and their pass's kind, delay and last day. So no hidden time changes the reply. After their last day they get no times and no course.
- The runner's preview is just what the holder is sent, provided that no two passes share an id.
- A pass that they follow gives them a card, which has only parts of that reply. Any other current pass gives them an offer, which has only the race's name and the runner's name and address.

**The figures.** A *split* is the time that counts for a marker, and a *leg* is the run that ends at one.
- The same times give the same figures and marks in any order.
- The splits are the longest series of times that are inside their stages and always move forward. Each has just its own marker's notes.
- Each leg is timed from the split before, or from its stage's start. Paces, running times, stages, estimates and marks are worked out as NOTES.md defines them.
- No leg beyond a camp counts a minute from before its restart, and no estimate has her leave before then. She has only finished once she has a split at the farthest marker.
- Two times that one screen marks "Counted" never disagree, and a time is only marked "Doesn't fit" if it disagrees with another.

**Who can't change what.**
- Only the runner changes her race, her stretches or a pass, though its holder can follow it or hand it back. Every new pass is an offer, which only its holder can turn into a card.
- A time is changed only by the runner, or by its author while they have a current crew pass. Nobody logs or cheers from another's account.
- Nobody joins or is invited at an address that can't be given a pass.

It's also proved that the race's clock reads UTC plus its offset, that no screen reads the phone's date for itself, and that the test for a stretch's warning has the edges given under "Limits". Some proofs rely on the restarts being in order and on every pass having a race, which are checked at each save.

## What's only tested
Some rules aren't proved, but are checked at each save. The server refuses a time in the future, an entry with no marker, a row with no race, camps that are out of order, a change to someone else's limit on times, and a name or an address that isn't the user's to set.

The rest is only tested.
- Everything on the page is tested by scenes, which use it in a simulated browser or in Chromium. That includes its wording, its chart and how it keeps the server's time.
- Generated races are compared with plain lists. That checks that each change saves what was asked, and that the runner's marks and the counts above a preview use all of her times.
- A race is played with secrets and without them, to check that the other calls, the refusals and an open screen give nothing away. That leaves out setting a password by a link, and nothing checks whether a reply's speed gives a secret away.
- Scenes also check that the right people can make each change, that the runner's figures use all of her times, the order of lists and notes, and how answers are written as JSON.
- Scripts run the built server on an older release's data, on a race that's filled to its limits, and on the costliest race that's known.

## Limits
Times and stages:
- A stage has one start, so the next is timed from the restart, whenever she really left. A late arrival is marked "Outside its stage" until she moves the restart.
- A time at a camp is taken as her arrival, as both forms say. If someone logs her leaving and that time counts, so does her rest before it.
- The crew's marks can differ from the runner's log, since they leave out private times and other people's delayed ones. They match if the crew have no delay and her stretches are open to them.
- The crew's warning can go to whoever logged the right time, since either of two times that disagree may be the wrong one.
- A reload can put a typed "Passed at" back to the present.
- If a phone's clock is changed, the page is right again within a minute of being online. Offline, it takes the change for sleep, so an untouched "Passed at" can be wrong, and a failed save keeps that time. If the server has never told it the time, it asks for one to be typed.

Privacy:
- A stretch only gets a warning if it ends by the start, or begins more than 21 days after the last stage starts, and it's saved all the same. A nearer slip, such as the wrong day, gets none, and leaves in sight the times that she meant to hide.
- Crew can find the edges of a private stretch, even one that's going on now, by logging times and seeing which are listed. The owner accepts that, and they never see anyone else's time inside it.
- Changing the race's clock moves every delay and each pass's end. So a follower can see a time early, lose a pass, or get back one that had ended. The page warns the runner first.

Accounts:
- Anyone may join, and there's no quota. One account can save about 100 MB, and the store refuses everyone's new rows once memory is full.
- The runner can't remove a cheer, and staff can't remove a stranger's races or offers.
- An address can have only A to Z, digits and signs such as `. + - _ '`, apart from ADMIN_EMAIL. An older account such as émile@example.com can sign in and run races, but can't follow one, and some browsers won't take it on the form for a forgotten password.
- A pass from before there were offers counts as followed, so a stranger's card stays until it's handed back. An older account's offers can show an address that only looks like someone else's, such as one with a Cyrillic "а".

Languages:
- An Arabic name for a camp splits the distance in "Next camp", so that its number is drawn apart from "km".
- In a French browser, the distance "42,195" gets advice that's then refused, so give it one decimal place.

## Working on it
A change has to pass `stet prove --thorough` and then `stet test --thorough --scripts`, which needs Chromium and Python 3. Run `stet accept` after you change a type that's saved.

- src/model/ has the saved types and the pure rules. Start with visibility.stet, progress.stet and marks.stet. Their lemmas are in src/model/proofs/.
- src/state.stet lists what's saved, change_rules.stet and row_rules.stet say what may be, and access.stet says who may see it. allowed.stet and secrecy.stet are only for the proofs.
- The other files in src/ export what the screens in site/src/ call, and share/ is for both sides.
- The scenes are the .tests files in src/, and their helpers are in helpers.tests. The scripts are in test/.

The page uses Stet's look, icons, data tables, dialogs, menus, toasts and tooltips. It leaves out tabs, since each section of a race has its own address, and comboboxes, since its lists are short and a phone's own picker needs no typing. Stet has no chart, so that's drawn by hand.

## Putting it online
Stet's pages are experimental. An earlier release won't start once this one has saved a race or an offer, so take a backup before you upgrade.

Staff can invite and disable accounts at /people. Admins also give roles, and can demote or disable each other. To allow joining only by invitation, set `anyone_may_join` to false in share/joining.stet before you build, and set ADMIN_EMAIL and ADMIN_PASSWORD. Staff then invite each person, followers too, since a pass isn't an invitation to join. Existing accounts stay.

For a hosting service, run `stet release --verify --target x86_64-linux-gnu` and then `stet deploy docker`, which adds a Dockerfile and out/backup. `stet help deploy` lists the other targets. Ship everything in out/, and give it these settings.
- HOST=0.0.0.0 serves other machines, and PORT is 8080 by default. HOSTS lists the names that people call it by, separated by commas, such as notes.example.com or a router's nas.lan or nas.fritz.box. The server refuses any other, apart from an address or a local name such as localhost.
- STET_BEHIND_PROXY=https says that a proxy in front of it handles TLS. With no proxy, as on a local network, set it to `none`. Passwords and cookies then travel unencrypted.
- DATA is the folder that it saves in, which has to be on a disk that lasts. After the first start, set DATA_THERE=1, so that it won't start empty if that disk is missing. Back it up with `out/backup --from FOLDER --to NEW_FOLDER`, and never with cp.
- ADMIN_EMAIL and ADMIN_PASSWORD add an admin. Use an address that's yours, since its mail can reset the password. If no admin can sign in, a new address adds another.
- SMTP is the mail relay's HOST:PORT, and SMTP_LOGIN is user:password@HOST if it needs a login. MAIL_FROM is the sender's address, and SITE_URL is where a mail's links lead. With SMTP=log, a built server prints its mail instead.
