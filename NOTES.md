# Notes

## Open questions
None.

## Rules that always hold

### Who may see and do what
- A visitor sees only the sign-in form. Nobody gets an account without a manager's invitation.
- A **producer** adds their own productions. For those alone, they place holds, release them, book them, challenge, and answer challenges. They see their rank on each day, and the time left to answer.
- A producer never sees the name of a rival production, or of its producer. They see only that a place is taken, or that a day is booked or under challenge.
- A **manager** lists the stages, sets the studio's time zone and the time to answer, and invites people. They see every hold, booking and challenge, by name. They can remove a hold, cancel a booking or call off a challenge, but can't hold, book or answer for anyone else.
- Only a manager can remove all of a production's holds.
- Nobody becomes a manager while a production of theirs holds or is booked for a day from today on, or has a part in an open challenge.
- No manager joins a line, or is offered a hold.

### The line
- Each day's ranks run from one, with no gaps or ties. No production is in a day's line twice.
- Third is the last place. A fourth hold on a day is refused.
- No new hold gives one producer all three places on a day on a stage. Three that an earlier release saved stay, and can be used as before.
- Nobody jumps the line. A new hold joins at the back, and when one leaves, those behind it move up.
- I lose my place only if I release it, I miss a deadline, someone ahead of me books the day, or a manager removes it.
- A day is booked for one production at most, and only a manager can cancel that.
- I'm never booked unless I committed, by booking, confirming or challenging.
- Removing all of a production's holds cancels no firm booking, and takes no place from any other production, even one of the same producer. It happens in one step, so a crash never leaves it half done.

### Challenges
- Only its own producer challenges for a production.
- A challenge is for one production's days on one to ten stages, and has one deadline. Every rule here is about all of its days, on every stage.
- A challenge begins and ends on all of its stages at once.
- No production becomes a challenger, by a challenge or by a takeover, while its own producer has another ahead of it on any of those days.
- Everyone who is ahead of a challenger is asked, and can answer until the deadline. A confirmation is refused only if it would break the rule above, and the challenge then stays as it was.
- A production is asked once, by one card, one notice and one mail. They list its own stages and days, and say nothing of the rest of the challenge. Only enabling its producer mails it again.
- A producer who is enabled in time to answer a challenge is mailed about it, even if the server then crashes, and its deadline doesn't move.
- A challenge fails only if someone ahead books one of its days or takes it over, or a manager calls it off.
- A production that confirms is booked for all the days that it owes, if it's first on them all. Otherwise it takes the challenge over for all of those days, with the same deadline, and is booked for nothing yet. The old challenge's other days are freed.
- Once someone has confirmed, the others keep their places and needn't answer, unless they're ahead of a hold that took the challenge over.
- A release takes effect at once, and stands if the challenge fails.
- Disabling a producer calls off, in the same step, each open challenge in which they're the challenger, unless its deadline has come.
- A challenge is won as soon as nobody is ahead on any of its days. A stage that clears early isn't booked early. No day is under a challenge that isn't open.
- A challenger gets all the days that it asked for on every stage, or none of them.
- It gets them only if everyone ahead releases or misses the deadline.
- A late answer changes nothing. An answer at the very moment of the deadline is late.
- A deadline never moves. The time to answer is counted by the clock, even through a weekend or an outage.

### The screens
- A tap on the calendar never presses anything in the form that it opens.

## Other rules that a user would notice
- A production that's first in line can book at any time, with no challenge.
- Booking a day ends the holds behind it. They don't come back if the booking is canceled.
- Days can be held from today until three years ahead, by the studio's time zone. A day that has passed can't be held, released, booked or canceled, except that a challenge for it still runs its course, as after an outage or a change of time zone.
- A request for several days is refused whole if one of them can't be had. The form for a new hold leaves those days out first.
- A producer who has two places on a day is told of that limit when they ask for another, even if the line is also full. The form marks such a day "Limit".
- On My holds, on a hold's screen and in the forms, a day outside the studio's current year shows its year under its date.
- A hold's screen opens with every day selected that can be acted on. Days that become available later don't join the selection by themselves.
- A hold's screen offers a challenge on several stages if the production has days on another. That begins with this stage and its selected days, and a stage that's added begins with all of its days selected.
- A hold gets the rank that's free when it arrives, which may be later than the one that the form showed.
- Those ahead get 48 hours to answer, unless a manager sets another time, from 1 to 168 hours.
- A challenge's deadline has to come by the start of its earliest day on any stage, so days that are very near can't be challenged for. The refusal gives the last day that's too near, whichever days were chosen.
- A challenge's days may differ by stage. It can include a stage where the challenger is first, so long as someone is ahead on some chosen day. It can't name a stage twice.
- A refusal names the day that's in the way, and its stage too if there are several. Nobody else hears of it.
- A challenge or a confirmation that's refused for the producer's own productions names each one that's ahead, with its days, and says to release those first. A challenge of that kind that's already open runs on.
- A day has one challenge at a time. A new hold can still join behind it.
- A challenger can't withdraw, or release or book any of those days, until the challenge ends.
- Confirm and Release cover all the challenged days that a production still owes, on every stage, and say so first, even on one stage's page. From its hold, booking any one of them defeats the challenge, and releasing some leaves the rest to answer for.
- The challenger and a manager see one card for a challenge, with every stage and its days. The challenger sees which stages are still waiting, and a manager sees who owes which days.
- An answer to a challenge that has just been taken over counts for the days that the new challenger needs. If the production that took it over answers again, it's told that it has already confirmed, and nothing changes.
- A challenger that fails keeps its place on the days that weren't booked, and can challenge for them again.
- A manager has to call a challenge off before removing a hold on its days, and can't once the deadline has come.
- "Remove all holds" removes a production's holds from today on, at any rank and on every stage, even if the stage is closed or the producer is disabled. Days that have passed stay, and the production can hold again at the back of the line.
- A manager is offered it on the production's screen for any stage, whatever is selected there, so long as there's a hold to remove on some stage. With none, a request is refused.
- Its question names the production, lists each stage with its days, and says that firm bookings stay. It acts on the holds as they stand when the manager accepts, and then says how many days were removed.
- The question closes by itself if the last hold goes while it's open.
- The removal is refused whole if any of those days is under a challenge, whether the production is the challenger, is ahead of it or is behind it. It never calls a challenge off, even the production's own.
- A closed stage takes no new holds. Those that it has can still be booked and challenged.
- A production can be renamed, but not removed.
- Two producers may use the same title. One producer's productions line up like any others, and one may challenge while another is behind it.
- Disabling a producer leaves their holds in line until a manager removes them, and a challenge that was only put to them goes on. Enabling them brings no challenge back. If an earlier release disabled a challenger, that challenge runs on.
- A manager is always asked before disabling someone, and is told that their challenges will be called off. Both sides then get the same notices as when a manager calls one off, but someone who is disabled gets no mail.
- A disabled producer who is enabled gets the usual mail for each challenge and production that can still answer, even if it was mailed before. It has the days that are still owed when it's sent, or says that the challenge has since been settled.
- Enabling them adds no notice, and drops any other news that's still waiting to be mailed to them. Enabling someone who isn't disabled sends and drops nothing.
- A production that a challenge was put to has a part in it until it ends, even after releasing its days. A promotion that's refused says whether days or a challenge are in the way.
- A producer who is made a manager keeps their productions, but can't add more. They have them back in full use if they're made a producer again.
- A manager who has days from an earlier release can still release, book, challenge and answer for them.
- A manager's calendar has the production's whole title on every bar, however short. A phone shows an open stage's features in full, and all of "Held" on a producer's one-day bar.
- A change gives a production one notice for each thing that happened to it, with all of its stages. If a disabling calls off challenges on different stages, those get their own notices.
- A stage's days that fall in more than four runs are summed up, as in "60 days between …", in questions, notices and mail.
- Mail names each stage and its dates, and never a production. It gives a deadline in the studio's time zone, where the page gives it in the reader's.
- Mail that lets a producer off some days says that no answer is needed only if they owe none when it's sent. Otherwise it gives their nearest deadline, and the days that it's for.
