# Soundstage

Soundstage is a web app for a film studio's stage calendar. Productions need dates long before they have funding, so their producers pencil in holds, which line up first, second and third on each day. A producer who is ready to commit challenges those ahead, who have to confirm or release before a deadline. One challenge can cover up to ten stages, and gets all of its days or none.

Producers see their own ranks and the time left to answer, and get their news by mail too. The manager lists the stages, sees every hold and booking, and can remove all the holds of a production that has fallen through. NOTES.md has the rules.

## Trying it
This example goes from an empty studio to a firm booking. You need Stet, and Node 22.15 or later. Start the server in this folder:

    ADMIN_EMAIL=manager@example.com ADMIN_PASSWORD=a-sample-password stet run

It saves in the folder data/, and prints each mail instead of sending it. Leave it running, and open http://127.0.0.1:8080.

1. Sign in as manager@example.com, with the password a-sample-password.
2. Under Studio, press "Add a stage". Call it Stage 1, give it a floor area of 18000, and press "Add". A real studio would set its time zone on this screen too.
3. Under People, invite Ann at ann@example.com and then Bo at bo@example.com, both as producers. The server prints a mail to each, with a link.
4. Open Ann's link, enter a-sample-password, and press "Set password". Press "Sign in with it", and sign in as ann@example.com.
5. Press "Place a hold", enter the title Night Train, and press "Add production". Set the first day to a week from today, and the last day to the day after that. Both days show "1st". Press "Hold 2 days".
6. Repeat steps 4 and 5 for Bo, with the title Red Harvest and the same two days. They show "2nd", and he never sees Ann's title.
7. Still as Bo, go to My holds and press "Manage". Press "Challenge for 2 days", and then "Commit and challenge". Ann now has 48 hours to answer, and the server prints the mail that tells her so.
8. Sign out, and sign in as Ann. Under Challenges, press "Release", and then "Give way". If she pressed "Confirm" instead, the days would be booked for her.
9. Sign out, and sign in as Bo. My holds now shows both days as "Booked".

## Checking it
Some of the tests need Chromium or Python.

    stet prove --thorough
    stet test --thorough --scripts
    slow/ten_stages.sh    # the widest challenge and removal, and the most challenges at once
    stet accept    # after a change to the saved types

While you work on the code, `stet run --watch` rebuilds the app as you save, and serves it at http://127.0.0.1:8081.

## What's proved, and what's only tested
A proof covers every input, and a test covers only those that it tries. SPEC.md makes four promises.

1. **Each day's ranks run from one, with no gaps or ties.** This is proved for the saved lines, and for the rank that the server works out from one. Drawing it on the page is only tested.
2. **A challenger gets all the requested days only if everyone ahead releases or misses the deadline.** This is proved for every change, and so is that it gets all of them or none. That those ahead are told is only tested.
3. **A late answer changes nothing.** It's proved that from the deadline on, a challenged day can only go to the challenger. That the job which then books it runs on time is only tested.
4. **Producers never see a rival production's name.** It's proved that there's just one way to look up a title, and that it never gives a producer a rival's. That no whole reply, screen or mail lets one out is only tested.

### For every change
These are proved for every request and background job, including any that's added later. The server also checks them on every change. A challenge's days are all that it has, on every stage.
- Nobody jumps the line.
- No new hold gives one producer all three places on a day.
- You lose your place only by releasing it, by missing a deadline, when someone ahead books, or when a manager removes it outside a challenge.
- Only you put your production in line, challenge for it or rename it. It's never removed.
- No manager joins a line. Looking up whether the sender is a manager is only tested.
- You're booked only by your own act or your own challenge, and only a manager cancels a booking.
- No production becomes a challenger, even by a takeover, while its own producer has another ahead of it on any of those days.
- A challenge begins and ends on all of its stages at once. While it's open, it's on all of its days, and someone is still ahead on one of them.
- Everyone ahead of a challenger is on the list of those who may answer. That they're told is only tested.
- A challenger gets all its days or none, and gets them only if everyone ahead has released or the deadline has come.
- A challenge fails only if someone ahead books one of its days, someone ahead takes it over, or a manager calls it off. It ends only once.
- A late answer changes nothing: from the deadline on, a challenged day can only go to the challenger.
- A deadline gives the whole time to answer, and never moves, even in a takeover. That this time is the number of hours that the manager set is only tested.
- Only a manager changes the stages and the house rules.

These rules leave three things out:
- They go by producer, so they don't protect two productions of one producer from each other.
- They say what can't happen, and not that a request does what you asked. That a good request is accepted, and acts on just the days that you chose, is only tested, except where the table below says more.
- They don't cover what an earlier release saved. That may still have three places of one producer on a day, a challenger behind its own producer, a manager with days, or an open challenge by someone who is disabled. A new build won't start if the saved days and challenges disagree, since the proofs rely on that.

### For particular actions

| Rule | What's proved | What's only tested |
|-|-|-|
| Each day's ranks run from one, with no gaps or ties | Your rank is your position in a line that has no repeats, and the server works out that same rank for a screen | Joining days into bars, and drawing them |
| A challenge is for just what was chosen | If it's accepted, each chosen day on each chosen stage is under that one challenge, for that production, and no other day changes | The limit of ten stages, and refusing a stage that's named twice |
| An answer in time counts | Say that you're ahead of an open challenge, and answer on its card before the deadline. Release isn't refused, and takes you out of line on each day that you were ahead. Confirm is refused only if another production of yours is ahead of you on one of those days. It makes the challenge fail, and books all of those days for you if you're first on them all. Otherwise it makes you the challenger on them all | That your other days are left alone. Answering by booking or releasing chosen days on a hold's screen. Answering a challenge that has just been taken over |
| A missed deadline books the challenger | From the deadline on, the job that settles an open challenge isn't refused, and books all of its days | That the job runs, even after a restart |
| Removing all holds takes just those | The production leaves every line from today on, on every stage, and no other day changes. No booking is made or canceled, and no other production loses its place or moves back. A manager's request is refused if there's nothing to remove or one of those days is under a challenge, and otherwise it's accepted | That only a manager can ask, and that a crash leaves all or nothing. The count of days, the question's list, and when the button is offered |
| Nobody becomes a manager with days to come | A promotion is refused while a production of theirs is in line or booked from today on, or has a part in an open challenge. No other code changes a role, and the server checks the rule on every change | That any other promotion is accepted |
| Disabling a producer calls off their challenges | A request to disable someone, if it's accepted, calls off each open challenge of theirs whose deadline hasn't come, and changes no other. A request to enable them changes none. No other code disables an account | That the account is then disabled, so that they can't challenge again. The warning to the manager |
| An enabled producer is mailed what they can still answer | The list of who has yet to answer a challenge has just those who are ahead on one of its days, and is empty once it has ended or its deadline has come. A request to enable someone changes no challenge or deadline, and no other code enables an account | Finding the producer's challenges, and sending one mail for each of their productions on that list, even after a crash. The days that it names, and that nothing else is sent |
| Producers never see the name of a rival production or of its producer | Looking up a title or a name gives a producer the same answer whatever their rivals are called. There's no other way to read one, and only the code that's listed in src/main.stet looks one up. None of that code saves a copy where a rival could read it | That no whole reply or mail gives away a title, a name or an email address. That no other request saves a copy that it got from the browser or from a listed query |

### What no proof covers
The proofs take Stet's store and sign-in on trust. Where they say that something isn't refused, it could still fail by a panic or by running out of memory.

These are only tested: working out today's date at the studio, the limits on dates, closed stages, invitations, the screens, the countdown, the totals, the wording of refusals, notices and mail, and that someone who is challenged is shown only their own days.

The tests compare the app with a plain model, on one stage and on two, to the millisecond, in three time zones and across restarts. They try races, lost replies and crashes, compare taps with clicks in Chromium, and open data folders that earlier releases wrote, one of them with mail still to send. They also follow the steps of the example above. On the built server, they time the largest challenge and remove three years of holds on twelve stages.

## Limits
- The time to answer runs on while the server is down. So an outage that lasts past a deadline costs those ahead their days, even if they were never mailed and had no way to answer.
- A mail that the relay refuses outright is dropped, and a full disk refuses an answer. Either way, the deadline runs on.
- After a takeover, someone behind it is told that the challenge is over and that they keep their place, though they can still lose the day.
- Booking ends the producer's own holds behind it, with no warning.
- An invitation outlasts the manager who sent it, so its link still works once they've been demoted or disabled.
- The app can't stop two producers who act together. One can challenge for a rival's days and for a spare day on which the other is ahead. Once the rival has released, the other books that day, which defeats the challenge, and the challenger is first in line with no commitment.
- A change of time zone can give a manager a day back. Someone can be made a manager just after their last day has ended. If the studio then moves to a zone where that day isn't over, they're a manager who has a day, until it ends there too.
- Removing all holds has to fit in one request's memory. Three years on 100 stages, with every line full, takes about 2 seconds. On 200 it's refused whole, and the manager has to remove some stages' holds by themselves first.
- Canceling a booking on a closed stage says that the days are open to new holds, though they aren't.
- The search in All holds finds no dates, and "Stage 2" can match other stages.
- The manager's top bar runs off a screen that's from 769 to 880 pixels wide.

## Where things are
- src/day.stet is one day's line, and is the place to start reading. schedule.stet builds holds and challenges on it.
- src/state.stet has the saved data and its rules, with day_rules.stet, challenge_rules.stet, agreement.stet and stakes.stet. The longer proofs are in schedule_proofs.stet.
- src/access.stet says who may see and do what, and secrets.stet keeps titles and names behind it.
- src/notices.stet works out each producer's news. notice_mail.stet queues and sends their mail, letters.stet words it, and owing.stet says what they still have to answer.
- src/scenes.tests has the studios that tests begin with, and inbox.tests reads their notices and mail. older_data.tests opens what earlier releases saved.
- src/model.tests is the plain model, which schedule.tests and served_model.tests play against the app.
- The other files in src/ are mostly what the screens in site/src/ call. Both sides use share/.

The page uses Stet's look, data table, dialogs, popover, toasts, tooltips and icons. It leaves out four parts that might have fitted:
- extra/data_table for the calendar, whose bars span days and lanes and aren't rows of cells.
- extra/sortable for the line, which nobody may reorder.
- widgets/combobox's MultiSelect for a challenge's stages, since each needs a row that shows its days.
- widgets/combobox for the time zone, since a plain select only offers names that are valid.

## Putting it online
Back up the data before you first deploy challenges on several stages. That release opens older data, but an older release can't open what it has saved.

Stet's pages are experimental, and `stet doc KNOWN.pages` lists their known bugs.

For a hosting service, run `stet release --verify --target x86_64-linux-gnu` and then `stet deploy docker`, which adds a Dockerfile and out/backup. Ship everything in out/, and give it these settings. `stet doc DEPLOY BACKUPS` has the rest.
- HOST=0.0.0.0 serves other machines, and PORT is 8080 by default. HOSTS lists the names that people call it by, separated by commas, such as notes.example.com or a router's nas.lan or nas.fritz.box. The server refuses any other, apart from an address or a local name such as localhost.
- STET_BEHIND_PROXY=https says that a proxy in front of it handles TLS. With no proxy, as on a local network, set it to `none`. Passwords and cookies then travel unencrypted.
- DATA is the folder that it saves in, which has to be on a disk that lasts. After the first start, set DATA_THERE=1, so that it won't start empty if that disk is missing. Back it up with `out/backup --from FOLDER --to NEW_FOLDER`, and never with cp.
- ADMIN_EMAIL and ADMIN_PASSWORD add a manager. Use an address that's yours, since its mail can reset the password. If no manager can sign in, a new address adds another. Managers can demote or disable each other.
- SMTP is the mail relay's HOST:PORT, and SMTP_LOGIN is user:password@HOST if it needs a login. MAIL_FROM is the sender's address, and SITE_URL is where a mail's links lead. The server starts without these, but then can't invite anyone.
