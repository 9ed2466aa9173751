# Reviews

## 2027-01-08, at 8ee38f2

I found two small bugs, both in what a producer is told. I found no lost data, no wrong rank or booking, and no way to learn a rival's name.

### Bugs
Both start on Mar 1, 2027 at 09:00, studio time.

1. **My holds and a hold's screen give no year, so next year's booking reads as next week's.**
   - Input: Ann holds and books Mar 9, 2028 on Stage 1. She opens My holds, and then Manage.
   - Right answer: the day is shown as in 2028. Days can be held three years ahead, and these are the screens on which a producer sees where they stand on each day.
   - What it did: both say "Mar 9 Booked", and 2028 is nowhere on either. If she's also second for Mar 9, 2027, My holds says "Mar 9 2nd" and "Mar 9 Booked" side by side, and the hold's screen draws the two weeks one under the other. A year only appears for days that are selected, and she can't select a booked one.
2. **The refusal of a challenge that's too near gives the wrong cutoff.**
   - Input: Bo is behind Ann for Mar 2–12, and the time to answer is 48 hours. He challenges for Mar 2 alone.
   - Right answer: he can only challenge for days after Mar 3, since the deadline would be Mar 3 at 09:00.
   - What it did: "Those ahead get 48 hours to answer, so you can only challenge for days after Mar 2, 2027." A challenge for Mar 3 is then refused too, with "after Mar 3". With 168 hours it still says "after Mar 2", though the first day that's accepted is Mar 9.

### For the owner to decide
I saw each of these. They follow README.md or NOTES.md, or neither rules them out, but each could hurt someone.
- **One producer can make a day impossible to challenge for.** Ann adds three productions, and holds Mar 9–12 with each. Bo is refused a hold, since the line is full, and so can't challenge. Ann has committed to nothing, and only a manager can undo it.
- **"Remove all holds" can cost another production its challenge.** For Mar 4 the line is Bo, Cy, Night Train, and Cy challenges on Mar 1. On Mar 2 the removal of Night Train's holds is refused, though it's behind the challenger and has no say. If the manager calls the challenge off, as NOTES.md says to, Cy can't make it again, since Mar 4 is now too near. This bears on the open question in NOTES.md.
- **Two producers together can clear a rival out with no commitment.** Bo challenges Ann for Mar 9–12, and adds Mar 20, on which Cy is ahead. Ann releases, and Cy books Mar 20. Ann is out of line, and Bo is first and isn't booked.
- **An outage past the deadline costs those ahead their days.** After 49 hours down, the server booked the challenger as it started.
- **A challenge's mail is dropped for good if the relay refuses it once.** After a 550 it was never tried again. Only the server's log says so, and the deadline runs on. After a 450 it was sent later.
- **"You keep your place" can be sent while the day is still under challenge.** The line is Bo, Cy, Ann on Mar 9, and Di, Bo, Ann on Mar 10. Ann challenges for both, and Bo takes it over. Cy is mailed "The challenge for these days is over, and you keep your place", and loses Mar 9 at that same deadline.
- **Removed days in more than four runs aren't listed.** For Monday to Wednesday in five weeks, the producer's notice and mail say only "15 days between Mar 1, 2027 and Mar 31, 2027". The ticket asks for each stage with its removed days.

README.md's other two limits are as it says, and seem harmless. A change of time zone gave a new manager a day back, which she could book. A removal on 200 stages was refused, and changed nothing.

### What I tried
- On the built server: about 15,000 random requests against a model written from NOTES.md, with takeovers, disabling, kills and a search of producers' replies for rivals' titles and ids. Also odd titles, dates and ids, every time zone, 18 holds at once for the same days, two managers disabling each other, and three years of full lines on up to 200 stages.
- The widest challenge, on ten stages with 21,860 productions ahead, left to a real deadline across a restart. It was settled on time, and each of them was mailed.
- Mail through a real SMTP exchange, with deferrals, refusals and a restart.
- On the page: questions left open across a deadline, a takeover, a rival's booking and a restart. Also lost replies, double presses, a manager demoted with screens open, the CSV with odd titles, a phone, and a challenge for three years on ten stages.
- In a scratch copy, three slips that `stet prove` doesn't notice: counting the time to answer in minutes, taking every sender of a hold for a producer, and swapping disable with enable. README.md now says that those parts are only tested.

## 2027-01-08, second review, at 7112496

This one looks where the first didn't: touch screens, other screen sizes, accounts, and faults of the disk and the clock. I found one bug that gets in a producer's way, and two small ones. I found no lost data, no wrong rank or booking, and no way to learn a rival's name. The first review's two bugs haven't been fixed yet.

### Bugs
All start on Mar 1, 2027 at 09:00, studio time.

1. **On a touch screen, a tap on a day also presses whatever the new hold's form puts under the finger.**
   - Input: there are three stages and no holds. Ann opens the calendar on a phone, 390 by 844, and taps Tuesday, Mar 2 near the top of Stage 2's row. She then sets the last day to Mar 8. In a scene, that's `add_touch_screen`, and then `finger_down` at (15, 12) in that row's second `.slot`, and `finger_up`.
   - Right answer: the form opens as it does for a mouse, with nothing pressed, and offers "Hold 7 days". She never asked to leave any out.
   - What it did: "Leave out weekends" was already checked, and it offered "Hold 5 days", without Mar 6–7. The same tap on Saturday, Mar 6 opened the form with "Choose at least one day, and at most three years." A tap on Mar 2 lower in Stage 3's row, at (15, 58), pressed Cancel, so the form closed at once and the tap seemed to do nothing. On a tablet, taps landed on the Production and Stage menus and on the date fields. I saw it on the built server in Chromium too. No tap placed a hold by itself.
2. **Canceling a booking on a closed stage tells the producer that the days can be held.**
   - Input: Ann books Mar 9–12 on Stage 1. The manager closes Stage 1, and cancels her booking.
   - Right answer: she's told that it's canceled, and not that the days are open, since a closed stage takes no new holds.
   - What it did: her mail says "These days are open to new holds." Her hold for them is then refused, with "Stage 1 is closed to new holds."
3. **On a tablet held upright, the top bar runs off the screen, and takes Sign out with it.**
   - Input: the first manager opens any of their screens in a window from 769 to 880 pixels wide, such as 810 or 820.
   - Right answer: the bar fits, as it does at 768 and at 890.
   - What it did: the page is 882 pixels wide, and scrolls sideways. At 810, all of Sign out is past the edge. A producer called Christopher Montgomery gets the same overflow, with a page of 853 pixels.

### For the owner to decide
I saw each of these. No rule forbids them, but each could hurt someone.
- **A producer who is disabled for a few minutes can miss a whole challenge.** The manager disables Ann, Bo challenges her, and the manager enables her ten minutes later. She's never mailed about the challenge, though she has nearly 48 hours to answer. Her first mail comes once Bo has her days.
- **An invitation outlasts the manager who sent it.** A manager invites another address as a manager, and is then disabled or demoted. The link still works, and makes a manager. So someone who is leaving can keep a way to see every title, unless another manager notices the invitation under People.
- **A full disk costs those ahead their days, as an outage does.** Ann's Confirm was refused in time, with "This site has no room to save that". Once there was room again, after the deadline, Bo was booked. README.md only warns of a server that's down.
- **The search in All holds can mislead.** In the ticket's slate, "Mar 10" gives "No results", though three productions hold that day. "Stage 2" and "Stage 3" each give all seven rows, on every stage, and so does the CSV.
- **Booking ends the producer's own other holds with no warning.** Ann's Day Shift is behind her Night Train for Mar 9–12. She books for Night Train, and Day Shift loses its place for good. The question only says that the booking is firm.

### What I tried
- Accounts: invitations that were repeated, withdrawn, disabled, expired or finished by "Forgot your password?", taken and odd addresses, a manager demoting themselves, and ADMIN_EMAIL set to a producer's address. Also a session that ends under an open question, with the same person and then a rival signing in.
- The page: widths from 320 to 1,280, dark mode, a long title, readers in other time zones and languages, bad addresses, and a stage that closes under the form. A selection of days survived a hidden tab, an outage and a restart. The form for several stages coped with a rival's booking before and during its question.
- The first screen as the server draws it, with a script for a title. It's escaped, isn't cached, and shows a rival or a visitor nothing of it.
- In Chromium, the ticket's three years on twelve stages. My holds took 2 to 4 seconds, and the question about removing them all fits a phone.
- A disk that's full or failing at a deadline, and a clock that's set back or forward. A data file that's cut short or missing, and a second server on the same folder, are each refused at the start.
- Mail with no settings, with a path in SITE_URL, and with line breaks in a stage's name. Thirty deferred mails to one producer didn't hold up another's.
