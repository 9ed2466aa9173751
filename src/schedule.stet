// Changes to the calendar. Each is made to all of its days, or fails and so is made to none.
import calls
import ../share/outcome { Outcome }
import ../share/wording
import ./day { Contest, Day, Holder, Refusal }
import ./state { Challenge, Hold, State }

// ## Holds

pub fn place(edit db: State, hold: Hold, now: Moment) {
  change_days(edit db, hold, day => day.joined(hold.holder, now))
}

// A release stands, whatever becomes of a challenge. If it's the last that one was waiting for, the
// challenger has won.
pub fn release(edit db: State, hold: Hold, now: Moment) {
  change_days(edit db, hold, day => day.released(hold.holder, now))
  for id in challenges_on(db, hold) {
    if holds_ahead(db, saved_challenge(db, id).wanted).is_empty() {
      end_challenge(edit db, id, :won, now)
    }
  }
}

// A challenger needs every one of its days, so booking any of them defeats it.
pub fn book(edit db: State, hold: Hold, now: Moment) {
  defeated = challenges_on(db, hold)
  change_days(edit db, hold, day => day.booked(hold.holder, now))
  for id in defeated { end_challenge(edit db, id, :lost, now) }
}

pub fn remove_hold(edit db: State, hold: Hold) {
  change_days(edit db, hold, day => day.without_hold(hold.holder))
}

pub fn cancel_booking(edit db: State, hold: Hold) {
  change_days(edit db, hold, day => day.without_booking(hold.holder))
}

// ## Challenges
// No answer is saved as such. Whoever is still ahead of the challenger has yet to give one.

pub fn challenge(edit db: State, id: Str, wanted: Hold, deadline: Moment) {
  contest = Contest { challenge_id: id, challenger: wanted.holder, deadline }
  change_days(edit db, wanted, day => day.challenged(contest))
  asked = holds_ahead(db, wanted)
  if asked.is_empty() {
    fail calls.invalid("Nobody is ahead of you on those days, so you can book them now.")
  }

  db.challenges.insert(id, Challenge { wanted, asked, deadline })
}

// Commits a challenged hold. It can't jump anyone who is ahead of it, so then it takes the
// challenge over under `new_id`, and they have until the same deadline.
pub fn confirm(edit db: State, id: Str, hold: Hold, new_id: Str, now: Moment) {
  if holds_ahead(db, hold).is_empty() { return book(edit db, hold, now) }
  deadline = saved_challenge(db, id).deadline
  end_challenge(edit db, id, :taken_over(new_id), now)
  challenge(edit db, new_id, hold, deadline)
}

pub fn end_challenge(edit db: State, id: Str, result: Outcome, now: Moment) {
  saved = saved_challenge(db, id)
  change_days(edit db, saved.wanted, day => if result is :won {
    day.awarded(now)
  } else {
    day.unchallenged(now)
  })

  db.challenges.put(id, Challenge { ..saved, outcome: result })
}

// Gives everyone who is ahead on any of the wanted days, with the days on which they are.
pub fn holds_ahead(db: State, wanted: Hold) -> List<Hold> {
  var ahead = Set<Holder>()
  for date in wanted.dates {
    for holder in db.day(wanted.stage_id, date).ahead_of(wanted.holder) { ahead.add(holder) }
  }

  ahead.keys().map(holder => days_ahead(db, holder, wanted))
}

pub fn days_ahead(db: State, holder: Holder, wanted: Hold) -> Hold {
  dates =
    wanted.dates.filter(date => db.day(wanted.stage_id, date).ahead_of(wanted.holder).has(holder))
  Hold { holder, stage_id: wanted.stage_id, dates }
}

fn challenges_on(db: State, hold: Hold) -> Set<Text> {
  Set.of(hold.dates.filter_map(date => db.day(hold.stage_id, date).contest()?.challenge_id))
}

fn saved_challenge(db: State, id: Str) -> Challenge {
  db.challenges.get(id) else panic("a challenge is never removed")
}

// ## Saving days

fn change_days(edit db: State, hold: Hold, change: fn(Day) -> Day fails Refusal) {
  for date in hold.dates {
    changed = change(db.day(hold.stage_id, date)) catch refusal {
      fail calls.invalid(explain(refusal, wording.full_date(date)))
    }

    db.days.put((hold.stage_id, date), changed)
  }
}

fn explain(refusal: Refusal, date: Str) -> Text {
  match refusal {
    :already_booked => "{date} is already booked."
    :already_held => "This production already holds {date}."
    :line_full => "{date} already has three holds."
    :not_held => "This production doesn't hold {date} any more."
    :not_booked => "This production has no booking on {date}."
    :not_first => "Another production is ahead on {date}, so you'd have to challenge for it."
    :under_challenge => "{date} is under a challenge, which has to end first."
    :committed => "You're committed to {date} until your challenge ends."
    :too_late => "The deadline for {date} has passed, so it goes to the challenger."
  }
}
