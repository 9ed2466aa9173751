# Notes

## Open questions
The brief doesn't settle these. Each says what the app does for now.

- **What if the second hold confirms while the first hasn't answered?** The challenge fails, since someone ahead didn't give way. The second hold can't jump the first, so it takes the challenge over for the days that it was asked about, with the same deadline. Confirming is therefore never a free bluff.
- **Does a release stand if the challenge then fails?** Yes. It takes effect at once.
- **Do the others still have to answer once someone has confirmed?** No, unless they're ahead of a hold that took the challenge over. They keep their places.
- **Is third the last place in line?** Yes. A fourth hold on a day is refused.
- **Does the time to answer skip weekends, or an outage of the server?** No. It's counted by the clock.

## Rules that always hold

### Who may see and do what
- A visitor sees only the sign-in form. Nobody gets an account without a manager's invitation.
- A **producer** adds their own productions. For those alone, they place holds, release them, book them, challenge, and answer challenges. They see their rank on each day, and the time left to answer.
- A producer never sees the name of a rival production, or of its producer. They see only that a place is taken, or that a day is booked or under challenge.
- A **manager** lists the stages, sets the studio's time zone and the time to answer, and invites people. They see every hold, booking and challenge, by name. They can remove a hold, cancel a booking or call off a challenge, but can't hold, book or answer for anyone.

### The line
- Each day's ranks run from one, with no gaps or ties. No production is in a day's line twice.
- Nobody jumps the line. A new hold joins at the back, and when one leaves, those behind it move up.
- I lose my place only if I release it, I miss a deadline, someone ahead of me books the day, or a manager removes it.
- A day is booked for one production at most, and only a manager can cancel that.
- I'm never booked unless I committed, by booking, confirming or challenging.

### Challenges
- A challenger gets all the days that it asked for, or none of them.
- It gets them only if everyone ahead releases or misses the deadline.
- A late answer changes nothing. An answer at the very moment of the deadline is late.
- A deadline never moves.
