# Soundstage

A film studio's stage calendar. Producers pencil in dates, and their holds line up first, second and third on each day. One who is ready to commit challenges those ahead, who have to confirm or release before a deadline. One challenge can cover up to ten stages, and gets all of its days or none. Producers see their own ranks and the time left to answer, and get their news by mail too. The manager lists the stages, sees every hold and booking, and can remove all the holds of a production that has fallen through. NOTES.md has the rules.

## Starting it

    ADMIN_EMAIL=you@example.com ADMIN_PASSWORD=… stet run --watch

Open http://127.0.0.1:8081 and sign in with those, as the manager. Under Studio, add the stages and set the time zone. Under People, invite the producers. `stet run` prints each mail instead of sending it, so their links are in its output. That command and the tests need Node 22.15 or later, and some tests need Chromium or Python.

    stet prove --thorough
    stet test --thorough --scripts
    slow/ten_stages.sh    # the widest challenge and removal, and the most challenges at once
    stet accept    # after a change to the saved types

## What's proved, and what's only tested

These are proved for every mutation and job, including any that's added later. The server also checks them on every change. A challenge's days are all that it has, on every stage.
- Nobody jumps the line.
- You lose your place only by releasing it, by missing a deadline, when someone ahead books, or when a manager removes it outside a challenge.
- Only you put your production in line, challenge for it or rename it. It's never removed.
- No manager joins a line. Telling that a hold which was already on its way is now a manager's is only tested.
- You're booked only by your own act or your own challenge, and only a manager cancels a booking.
- No production becomes a challenger, even by a takeover, while its own producer has another ahead of it on any of those days.
- A challenge begins and ends on all of its stages at once.
- A challenger gets all its days or none, and gets them only if everyone ahead has released or the deadline has come.
- A challenge fails only if someone ahead books one of its days, someone ahead takes it over, or a manager calls it off. It ends only once.
- A late answer changes nothing: from the deadline on, a challenged day can only go to the challenger.
- A deadline gives the whole time to answer, and never moves. A takeover keeps it.
- A challenged day's challenge is saved, is open, and was put to everyone ahead. An open challenge is on all of its days, and someone is still ahead on one of them.
- Only a manager changes the stages and the house rules.

The proofs about challenges start from saved days and challenges that agree. A new build tests that as it starts, and won't start if they don't. The rules go by producer, so they don't protect two productions of one producer from each other. They're about changes, so what an earlier release saved may still have a challenger behind its own producer, a manager with days, or an open challenge by someone who is disabled. They can't see a request, so that a mutation acts on just the days that were chosen is only tested, except for making a challenge and removing all holds (below). That an earlier release's challenges and notices are read with their stage and days is tested, on a data folder that it wrote.

These are proved for the functions that decide them:

| Rule | What's proved | Where the proof stops |
|-|-|-|
| Each day's ranks run from one, with no gaps or ties | A rank is a position in a line that has no repeats, and the standing that's worked out for a screen has that rank | Joining days into bars and drawing them is only tested |
| A challenge is for just what was chosen | If it's accepted, each chosen day on each chosen stage is under that one challenge, for that production, and no other day changes | That a good request is accepted is only tested, and so are the limit of ten stages and the refusal of a stage that's named twice |
| An answer in time counts | If you're ahead of an open challenge and its deadline hasn't come, your release isn't refused, and your confirmation is refused only if another production of yours is ahead on one of those days. Confirming makes the challenge fail, and books you for every day that you were ahead, on every stage, if you're first on them all. Otherwise it makes you the challenger on them all. Releasing takes you out of line on each of those days | That it leaves your other days alone is only tested, and so is an answer to a challenge that has just been taken over. The proof doesn't rule out a panic |
| A missed deadline books the challenger | From the deadline on, the job that settles an open challenge isn't refused, and books all of its days | That the job runs, even after a restart, is only tested. The proof doesn't rule out a panic |
| Removing all holds takes just those | The production leaves every line that it's in from today on, on every stage, apart from its firm bookings, and no other day changes. No booking is made or canceled, and no other production loses its place or moves back. A manager's request for a production that exists is refused only if there's nothing to remove or one of those days is under a challenge, and then it always is | Working out today's date at the studio is only tested, and so are the count of days, the question's list and when the button is offered. That only a manager can ask is up to Stet's sign-in, and that a crash leaves all or nothing is up to its store. Both are tested. The proof doesn't rule out a panic, or running out of memory |
| Nobody becomes a manager with days to come | The one function that changes a role refuses a promotion while a production of theirs is in line or booked from today on, or has a part in an open challenge. The compiler checks that no other code changes a role, and the server checks the rule on every change | Working out today's date at the studio is only tested, and so is that any other promotion is accepted |
| Disabling a producer calls off their challenges | A change that disables someone calls off each challenge of theirs that's open with time to run, and changes no other. Enabling them changes none. The compiler checks that no other code disables an account | That they can't then make a new challenge is up to Stet's sign-in, and is tested. The warning to the manager is only tested |
| Producers never see the name of a rival production or of its producer | Each way to read productions or names gives a producer the same answer whatever their rivals are called. The compiler checks that no other module can reach those tables, and that only the queries listed in main.stet, adding or renaming a production, and the refusal that names your own production, ask for a title or a name. Adding and renaming save nothing but the production, and that refusal returns nothing to save | This is about what any reply is built from, and doesn't compare whole replies. Tests do that on fixed scenes, and look for a rival's title or email address on generated ones. They're the only check on email addresses, and on a copy that a mutation gets from the browser or by calling a listed query |

The proofs take Stet's store and sign-in on trust. The screens, the countdown, the totals, notices, mail, that those show someone who is asked only their own days, the wording of refusals, invitations, closed stages and the limits on dates are only tested. The tests compare the mutations with a plain model, on one stage and on two, to the millisecond and in three time zones, and compare the whole server with it across restarts. They also try races, lost replies and crashes, play the rows that an earlier release could save, time the largest challenge on the built server, and remove three years on twelve stages there.

## Limits
- The time to answer runs on while the server is down. So an outage that lasts past a deadline costs those ahead their days, even if they were never mailed and had no way to answer.
- The app can't stop two producers who act together. One can challenge for a rival's days and for a spare day on which the other is ahead. Once the rival has released, the other books that day, which defeats the challenge, and the challenger is first in line with no commitment.
- A change of time zone can give a manager a day back. Someone can be made a manager just after their last day has ended. If the studio then moves to a zone where that day isn't over, they're a manager who has a day, until it ends there too.
- Removing all holds has to fit in one request's memory. Three years on 100 stages, with every line full, takes about 2 seconds. On 200 it's refused whole, and the manager has to remove some stages' holds by themselves first.

## Where things are
- src/day.stet is one day's line, and is the place to start reading. schedule.stet builds holds and challenges on it.
- src/state.stet has the saved data and its rules, with day_rules.stet, challenge_rules.stet, agreement.stet and stakes.stet. The longer proofs are in schedule_proofs.stet.
- src/access.stet says who may see and do what, and secrets.stet keeps titles and names behind it.
- src/model.tests is the plain model, which schedule.tests and served_model.tests play against the app.
- The other files in src/ are mostly what the screens in site/src/ call. Both sides use share/.

The page uses Stet's look, data table, dialogs, popover, toasts, tooltips and icons. It leaves out four parts that might have fitted:
- extra/data_table for the calendar, whose bars span days and lanes and aren't rows of cells.
- extra/sortable for the line, which nobody may reorder.
- widgets/combobox's MultiSelect for a challenge's stages, since each needs a row that shows its days.
- widgets/combobox for the time zone, since a plain select only offers names that are valid.

## Putting it online
Back up the data before you first deploy challenges on several stages. That release opens older data, but an older release can't open what it has saved.

Stet's pages are experimental, and `stet doc KNOWN.pages` lists their known bugs.

For a hosting service, run `stet release --verify --target x86_64-linux-gnu` and then `stet deploy docker`, which adds a Dockerfile and out/backup. Ship everything in out/, and give it these settings. `stet doc DEPLOY BACKUPS` has the rest.
- HOST=0.0.0.0 serves other machines, and PORT is 8080 by default. HOSTS lists the names that people call it by, separated by commas, such as notes.example.com or a router's nas.lan or nas.fritz.box. The server refuses any other, apart from an address or a local name such as localhost.
- STET_BEHIND_PROXY=https says that a proxy in front of it handles TLS. With no proxy, as on a local network, set it to `none`. Passwords and cookies then travel unencrypted.
- DATA is the folder that it saves in, which has to be on a disk that lasts. After the first start, set DATA_THERE=1, so that it won't start empty if that disk is missing. Back it up with `out/backup --from FOLDER --to NEW_FOLDER`, and never with cp.
- ADMIN_EMAIL and ADMIN_PASSWORD add a manager. Use an address that's yours, since its mail can reset the password. If no manager can sign in, a new address adds another. Managers can demote or disable each other.
- SMTP is the mail relay's HOST:PORT, and SMTP_LOGIN is user:password@HOST if it needs a login. MAIL_FROM is the sender's address, and SITE_URL is where a mail's links lead. The server starts without these, but then can't invite anyone.
