# Follow My Desert Race

A race diary for an ultramarathon. The crew logs the time at each marker, however late or out of order. The runner gives each follower a pass with its own delay and last day, marks stretches of time as private, and can preview what any one of them sees. Followers get a chart, her pace and an estimated finish, and can send her a cheer. NOTES.md has the rules, and the questions that the brief left open.

    stet run --watch    # serves it at http://127.0.0.1:8081, with no settings

Create an account, with the code that it prints in place of a mail, and press **Try a sample race**. A built server only prints its mail if you set SMTP=log. `stet run` and the tests need Node 22.15 or later, and test/full_size.sh needs Python 3.

    stet prove --thorough && stet test --thorough --scripts    # what a change has to pass
    stet accept                                                # after the saved types change

## What's proved
These hold for calls that return, and take Stet's store on trust.
- The times that a follower's figures are made from are all older than their delay, and outside every stretch that's hidden from them, however those overlap. After their last day there are none.
- The filter that picks those times drops none that the pass allows, and a hidden one makes no difference to its answer. It leaves out the notes unless the pass shows them.
- The same times give the same splits, paces and finish in any order.
- Every split is one of the times given, each is farther and later than the last, and an estimate is never before the latest.
- Only the runner changes her race, her private stretches or a pass, though its holder can hand one back.
- A time is changed only by the runner, or by its author while they have a current crew pass. Nobody logs a time or sends a cheer in another's name.

Every save is also checked for a time in the future, an entry with no marker, and a row that has outlived its race.

## What's only tested
- That each query uses that filter and sends nothing else. One test plays a race with hidden entries and without them, and compares every reply that a crew member can get.
- That a preview matches its holder's screen, and which of their own times the crew can list.
- Reading the race's clock, the sums for pace and the estimate, and that the longest consistent series of times is chosen.
- The combined spans that the runner is shown, and everything on the page.

## Reading the code
- src/model/ has the saved types and the pure rules. Start with visibility.stet and progress.stet.
- src/state.stet and src/change_rules.stet say what may be saved, and src/access.stet who may see it. Entries, stretches and cheers are private rows, which only access.stet and the rules can open.
- The other files in src/ export what the screens in site/src/ call. share/ is for both sides.

The page uses Stet's look, icons, data tables, dialogs, menus, toasts and tooltips. It leaves out the tabs widget, since each section of a race has its own address and is reached by a link. Its choices are plain selects and checkboxes and not comboboxes, since the lists are short and a phone's own picker needs no typing. Stet has no chart, so that's drawn by hand.

Staff can invite and disable accounts. Admins also give roles, and can demote or disable each other. Neither can see a race without a pass.

## Putting it online
Stet's pages are experimental, and `stet doc KNOWN.pages` lists their known bugs.

For a hosting service, run `stet release --verify --target x86_64-linux-gnu` and then `stet deploy docker`, which adds a Dockerfile and out/backup. Ship everything in out/, and give it these settings. `stet doc DEPLOY BACKUPS` has the rest.
- HOST=0.0.0.0 serves other machines, and PORT is 8080 by default. HOSTS lists the names that people call it by, separated by commas, such as notes.example.com or a router's nas.lan or nas.fritz.box. The server refuses any other, apart from an address or a local name such as localhost.
- STET_BEHIND_PROXY=https says that a proxy in front of it handles TLS. With no proxy, as on a local network, set it to `none`. Passwords and cookies then travel unencrypted.
- DATA is the folder that it saves in, which has to be on a disk that lasts. After the first start, set DATA_THERE=1, so that it won't start empty if that disk is missing. Back it up with `out/backup --from FOLDER --to NEW_FOLDER`, and never with cp.
- ADMIN_EMAIL and ADMIN_PASSWORD add an admin. Use an address that's yours, since its mail can reset the password. If no admin can sign in, a new address adds another.
- SMTP is the mail relay's HOST:PORT, and SMTP_LOGIN is user:password@HOST if it needs a login. MAIL_FROM is the sender's address, and SITE_URL is where a mail's links lead.
