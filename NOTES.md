# Notes

## Open questions
None.

## Rules that always hold

### Who may see and do what
- A visitor sees only the sign-in form. Nobody gets an account without a manager's invitation.
- A **producer** adds their own productions, and nobody else holds, releases, books, challenges or answers for those.
- A producer never sees the name of a rival production, or of its producer. They see only that a place is taken, or that a day is booked or under challenge.
- Only a **manager** lists the stages, sets the time zone and the time to answer, invites people, removes holds, cancels a booking or calls off a challenge. They see every hold, booking and challenge, by name.
- No manager joins a line, or is offered a hold. Nobody becomes a manager while a production of theirs holds or is booked for a day from today on, or has a part in an open challenge, even one whose days it has released.
- A tap on the calendar never presses anything in the form that it opens.

### The line
- Each day's ranks run from one to at most three, with no gaps or ties. No production is in a line twice, and no new hold gives one producer all three places.
- Nobody jumps the line. A new hold joins at the back, and when one leaves, those behind it move up.
- A production loses its place only if it releases it, it misses a deadline, someone ahead books the day, or a manager removes it.
- A day is booked for one production at most, which has committed by booking, confirming or challenging.
- "Remove all holds" takes a production out of every line from today on, even if a stage is closed or the producer is disabled, in one step that a crash can't leave half done. It cancels no booking, takes no place from any other production, and never calls a challenge off. It's refused whole if there's nothing to remove, or if any of those days is under anyone's challenge.

### Challenges
- A challenge is for one production's days on one to ten stages. It begins and ends on all of them at once, and no day is under a challenge that isn't open.
- No production becomes a challenger, by a challenge or by a takeover, while its own producer has another ahead of it on any of those days.
- Everyone ahead of a challenger is asked once, by one card, one notice and one mail, which show only their own stages and days. They can answer until the deadline. A confirmation is refused only if it would break the rule above, and the challenge then stays as it was.
- A challenger gets all of its days or none. It gets them as soon as everyone ahead, on every stage, has released or missed the deadline, and no sooner.
- A challenge fails only if someone ahead books one of its days or takes it over, or a manager calls it off. A release takes effect at once, and stands even then.
- A production that confirms is booked for all the days that it owes, if it's first on them all. Otherwise it takes the challenge over for all of those days, and is booked for nothing yet. The old challenge's other days are freed, and only those ahead of the new challenger still have to answer.
- A challenge has one deadline, which is counted by the clock and never moves, even in a takeover. An answer at that very moment or later changes nothing.
- Disabling a producer calls off, in the same step and for good, each open challenge in which they're the challenger, unless its deadline has come. Their holds stay in line, and a challenge that was only put to them goes on. The manager is always warned and asked first. Both sides get the usual notices, but someone who is disabled gets no mail.
- Enabling a disabled producer sends them the usual mail for each challenge and production that can still answer, even if it was mailed before or the server then crashes. That has the days still owed when it's sent, or says that the challenge has since been settled. Enabling adds no notice, and drops any other news that's waiting to be mailed to them. It does nothing to someone who isn't disabled.

## Other rules that a user would notice

### Holds and bookings
- Days can be held from today until three years ahead, by the studio's time zone. A day that has passed can't be held, released, booked or canceled, though a challenge for it still runs its course.
- A request for several days is refused whole if one of them can't be had. The refusal names that day, and its stage too if there are several. Nobody else hears of it.
- The form for a new hold leaves out the days that can't be had. A hold gets the rank that's free when it arrives, which may be later than the one that the form showed.
- A producer who has two places on a day is told of that limit when they ask for another, even if the line is also full. The form marks such a day "Limit".
- A production that's first in line can book at any time. The holds that this ends don't come back if the booking is canceled.
- A closed stage takes no new holds. Those that it has can still be booked and challenged.
- "Remove all holds" is on the production's screen for every stage, whatever is selected, so long as there's a hold to remove on some stage. Its question names the production, lists each stage with its days, says that firm bookings stay, and closes by itself if the last hold goes. It acts on the holds as they stand when the manager accepts, and says how many days went. The production can then hold again.

### Challenges
- Those ahead get 48 hours to answer, even over a weekend, unless a manager sets another time, from 1 to 168 hours.
- A challenge's deadline has to come by the start of its earliest day on any stage. The refusal gives the last day that's too near, whichever days were chosen.
- A challenge's days may differ by stage. It can include a stage where the challenger is first, so long as someone is ahead on some chosen day. It can't name a stage twice.
- One producer's productions line up like any others, and one may challenge while another is behind it. If any are ahead, the refusal of a challenge or a confirmation names each with its days, and says to release those first.
- A day has one challenge at a time. A new hold can still join behind it. A manager has to call it off before removing a hold there, and can't once the deadline has come.
- A challenger can't withdraw, or release or book any of those days, until the challenge ends. If it fails, it keeps its place on the days that weren't booked, and can challenge for them again.
- Confirm and Release cover all the days that a production still owes, on every stage, and say so first, even on one stage's page. From its hold, booking any one of them defeats the challenge, and releasing some leaves the rest to answer for.
- An answer to a challenge that has just been taken over counts for the days that the new challenger needs. If the production that took it over answers again, it's told that it has already confirmed, and nothing changes.

### People and productions
- Two producers may use the same title.
- A promotion that's refused says whether days or a challenge are in the way. A producer who is made a manager keeps their productions but can't add more, and has them back in full use if they're made a producer again.
- What an earlier release saved goes on working, even if it couldn't be made today. Three places of one producer and a manager's days can still be released, booked, challenged for and answered for. A challenge runs on, though its challenger is disabled or is behind a production of its own producer.

### Screens, notices and mail
- On My holds, on a hold's screen and in the forms, a day outside the studio's current year shows its year under its date.
- A hold's screen opens with every day selected that can be acted on. Days that become available later don't join the selection by themselves.
- A hold's screen offers a challenge on several stages if the production has days on another. That begins with this stage and its selected days, and a stage that's added begins with all of its days selected.
- The challenger and a manager see one card for a challenge, with every stage and its days. The challenger sees which stages are still waiting, and a manager sees who owes which days.
- A manager's calendar has the production's whole title on every bar, however short. A phone shows an open stage's features in full, and all of "Held" on a producer's one-day bar.
- A change gives a production one notice for each thing that happened to it, with all of its stages. If a disabling calls off several challenges, only those on exactly the same stages share a notice.
- A stage's days that fall in more than four runs are summed up, as in "60 days between …", in questions, notices and mail.
- Mail names each stage and its dates, and never a production. It gives a deadline in the studio's time zone, where the page gives it in the reader's.
- Mail that lets a producer off some days says that no answer is needed only if they owe none when it's sent. Otherwise it gives their nearest deadline, and the days that it's for.
