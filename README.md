# Soundstage

A film studio's stage calendar. Producers pencil in dates, and their holds line up first, second and third on each day. One who is ready to commit challenges those ahead, who have to confirm or release before a deadline. Producers see their own ranks and the time left to answer, and get their news by mail too. The manager lists the stages, and sees every hold and booking. NOTES.md has the rules.

## Starting it

    ADMIN_EMAIL=you@example.com ADMIN_PASSWORD=… stet run --watch

Open http://127.0.0.1:8081 and sign in with those, as the manager. Under Studio, add the stages and set the time zone. Under People, invite the producers. `stet run` prints each mail instead of sending it, so their links are in its output. That command and the tests need Node 22.15 or later, and some tests need Chromium or Python.

    stet prove --thorough
    stet test --thorough --scripts
    stet accept    # after a change to the saved types

## What's proved, and what's only tested

| Rule | How sure |
|-|-|
| Each day's ranks run from one, with no gaps or ties | Proved for `Day.rank_of`. A rank is a position in a line, and the line's type allows no repeats |
| Nobody jumps the line | Proved for every mutation and job |
| You lose your place only by releasing it, by missing a deadline, when someone ahead books, or when a manager removes it outside a challenge | Proved for every mutation and job |
| A late answer changes nothing: from the deadline on, a challenged day can only go to the challenger | Proved for every mutation and job |
| You're booked only by your own act or your own challenge, and only a manager cancels a booking | Proved for every mutation and job |
| Only you put your production in line or rename it, and only a manager changes the stages and house rules | Proved for every mutation and job |
| A challenger gets all its days or none, and all only if nobody is still ahead or the deadline has come | Proved for `end_challenge`. That nothing else books a part of a challenge is checked on every change. That each answer ends a challenge in the right way is only tested |
| A deadline gives the whole time to answer and never moves, and a challenge ends once | Checked on every change, which is refused if it breaks them |
| Producers never see a rival production's name | Proved for `access.production`, and the compiler checks that nothing else reads a saved title. That no copy gets out, and that a rival producer's name doesn't, is only tested |

The proofs take Stet's store and sign-in on trust. The screens, the countdown, the totals, notices, mail, and the limits on dates are only tested. The tests also compare the schedule with a plain model, and try races, lost replies, restarts and crashes.

## Where things are
- src/day.stet is one day's line, and is the place to start reading. schedule.stet builds holds and challenges on it.
- src/state.stet has the saved data and its rules, with day_rules.stet and challenge_rules.stet. access.stet says who may see and do what.
- The other files in src/ are mostly what the screens in site/src/ call. Both sides use share/.

The page uses Stet's look, data table, dialogs, popover, toasts, tooltips and icons. It leaves out three parts that might have fitted:
- extra/data_table for the calendar, whose bars span days and lanes and aren't rows of cells.
- extra/sortable for the line, which nobody may reorder.
- widgets/combobox for the time zone, since a plain select only offers names that are valid.

## Putting it online
Stet's pages are experimental, and `stet doc KNOWN.pages` lists their known bugs.

For a hosting service, run `stet release --verify --target x86_64-linux-gnu` and then `stet deploy docker`, which adds a Dockerfile and out/backup. Ship everything in out/, and give it these settings. `stet doc DEPLOY BACKUPS` has the rest.
- HOST=0.0.0.0 serves other machines, and PORT is 8080 by default. HOSTS lists the names that people call it by, separated by commas, such as notes.example.com or a router's nas.lan or nas.fritz.box. The server refuses any other, apart from an address or a local name such as localhost.
- STET_BEHIND_PROXY=https says that a proxy in front of it handles TLS. With no proxy, as on a local network, set it to `none`. Passwords and cookies then travel unencrypted.
- DATA is the folder that it saves in, which has to be on a disk that lasts. After the first start, set DATA_THERE=1, so that it won't start empty if that disk is missing. Back it up with `out/backup --from FOLDER --to NEW_FOLDER`, and never with cp.
- ADMIN_EMAIL and ADMIN_PASSWORD add a manager. Use an address that's yours, since its mail can reset the password. If no manager can sign in, a new address adds another. Managers can demote or disable each other.
- SMTP is the mail relay's HOST:PORT, and SMTP_LOGIN is user:password@HOST if it needs a login. MAIL_FROM is the sender's address, and SITE_URL is where a mail's links lead. The server starts without these, but then can't invite anyone.
