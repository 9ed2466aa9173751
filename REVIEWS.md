# Reviews

## 2027-01-08, at 8ee38f2

I found two small bugs, both in what a producer is told. I found no lost data, no wrong rank or booking, and no way to learn a rival's name.

### Bugs
Both start on Mar 1, 2027 at 09:00, studio time.

1. **My holds and a hold's screen give no year, so next year's booking reads as next week's.**
   - Input: Ann holds and books Mar 9, 2028 on Stage 1. She opens My holds, and then Manage.
   - Right answer: the day is shown as in 2028. Days can be held three years ahead, and these are the screens on which a producer sees where they stand on each day.
   - What it did: both say "Mar 9 Booked", and 2028 is nowhere on either. If she's also second for Mar 9, 2027, My holds says "Mar 9 2nd" and "Mar 9 Booked" side by side, and the hold's screen draws the two weeks one under the other. A year only appears for days that are selected, and she can't select a booked one.
2. **The refusal of a challenge that's too near gives the wrong cutoff.**
   - Input: Bo is behind Ann for Mar 2–12, and the time to answer is 48 hours. He challenges for Mar 2 alone.
   - Right answer: he can only challenge for days after Mar 3, since the deadline would be Mar 3 at 09:00.
   - What it did: "Those ahead get 48 hours to answer, so you can only challenge for days after Mar 2, 2027." A challenge for Mar 3 is then refused too, with "after Mar 3". With 168 hours it still says "after Mar 2", though the first day that's accepted is Mar 9.

### For the owner to decide
I saw each of these. They follow README.md or NOTES.md, or neither rules them out, but each could hurt someone.
- **One producer can make a day impossible to challenge for.** Ann adds three productions, and holds Mar 9–12 with each. Bo is refused a hold, since the line is full, and so can't challenge. Ann has committed to nothing, and only a manager can undo it.
- **"Remove all holds" can cost another production its challenge.** For Mar 4 the line is Bo, Cy, Night Train, and Cy challenges on Mar 1. On Mar 2 the removal of Night Train's holds is refused, though it's behind the challenger and has no say. If the manager calls the challenge off, as NOTES.md says to, Cy can't make it again, since Mar 4 is now too near. This bears on the open question in NOTES.md.
- **Two producers together can clear a rival out with no commitment.** Bo challenges Ann for Mar 9–12, and adds Mar 20, on which Cy is ahead. Ann releases, and Cy books Mar 20. Ann is out of line, and Bo is first and isn't booked.
- **An outage past the deadline costs those ahead their days.** After 49 hours down, the server booked the challenger as it started.
- **A challenge's mail is dropped for good if the relay refuses it once.** After a 550 it was never tried again. Only the server's log says so, and the deadline runs on. After a 450 it was sent later.
- **"You keep your place" can be sent while the day is still under challenge.** The line is Bo, Cy, Ann on Mar 9, and Di, Bo, Ann on Mar 10. Ann challenges for both, and Bo takes it over. Cy is mailed "The challenge for these days is over, and you keep your place", and loses Mar 9 at that same deadline.
- **Removed days in more than four runs aren't listed.** For Monday to Wednesday in five weeks, the producer's notice and mail say only "15 days between Mar 1, 2027 and Mar 31, 2027". The ticket asks for each stage with its removed days.

README.md's other two limits are as it says, and seem harmless. A change of time zone gave a new manager a day back, which she could book. A removal on 200 stages was refused, and changed nothing.

### What I tried
- On the built server: about 15,000 random requests against a model written from NOTES.md, with takeovers, disabling, kills and a search of producers' replies for rivals' titles and ids. Also odd titles, dates and ids, every time zone, 18 holds at once for the same days, two managers disabling each other, and three years of full lines on up to 200 stages.
- The widest challenge, on ten stages with 21,860 productions ahead, left to a real deadline across a restart. It was settled on time, and each of them was mailed.
- Mail through a real SMTP exchange, with deferrals, refusals and a restart.
- On the page: questions left open across a deadline, a takeover, a rival's booking and a restart. Also lost replies, double presses, a manager demoted with screens open, the CSV with odd titles, a phone, and a challenge for three years on ten stages.
- In a scratch copy, three slips that `stet prove` doesn't notice: counting the time to answer in minutes, taking every sender of a hold for a producer, and swapping disable with enable. README.md now says that those parts are only tested.
