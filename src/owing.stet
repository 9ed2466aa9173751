// What a producer still has to answer, for their mail. A production owes an answer for a day while
// it's ahead of that day's challenger.
//
// These functions differ on purpose in which challenges they count, and each says why. Only the
// first decides whether a mail is sent, so only it minds the clock. The others fill in a mail
// that's already queued, and count a challenge until it has been settled.
import time { Date }
import ./day { Holder }
import ./schedule
import ./state { Challenge, Hold, State }

// Counts just this challenge, and only while an answer would be in time.
pub fn yet_to_answer(db: State, id: Str, now: Moment) -> List<Holder> {
  claim every holder: Holder {
    result.has(holder)
      == (schedule.is_running(db, id, now)
        and db.challenges.row(id) is some(Challenge { wanted, .. })
        and wanted.any(key => db.day(key.0, key.1).ahead_of(wanted.holder).has(holder)))
  }

  saved = schedule.saved_challenge(db, id)
  if saved.outcome is not :open or now >= saved.deadline { return [] }
  schedule.holds_ahead(db, saved.wanted).map(it => it.holder)
}

// Gives those of the `asked` days that are still owed. It counts any challenge with this deadline,
// so that it follows a takeover, which changes the id, but not a later challenge, which has a mail
// of its own.
pub fn days_due_at(db: State, asked: Hold, deadline: Moment) -> Hold? {
  keys = asked.keys().filter(key => due_at(db, asked.holder, key) == deadline)
  if keys.is_empty() { none } else { Hold.of(asked.holder, keys) }
}

// Gives the deadline of the first of these days that's owed. It counts even a later challenge, so
// that a mail never calls days settled while they can still be lost.
pub fn deadline_for(db: State, hold: Hold) -> Moment? {
  for key in hold.keys() {
    if due_at(db, hold.holder, key) is some(deadline) { return deadline }
  }

  none
}

// Gives the days that a producer has to answer for soonest, and the deadline. It counts every
// challenge to any of their productions, since they might overlook any one of those.
pub fn next_answer(db: State, producer_id: Str) -> (Hold, Moment)? {
  for saved in db.challenges.all_by(it => it.due.index).values() {
    ahead = schedule.holds_ahead(db, saved.wanted)
    if ahead.first_where(it => it.holder.producer_id == producer_id) is some(owed) {
      return (owed, saved.deadline)
    }
  }

  none
}

// This is none if the production owes no answer for that day.
fn due_at(db: State, holder: Holder, key: (Text, Date)) -> Moment? {
  on = db.day(key.0, key.1)
  if on.owes_answer(holder) { on.contest()?.deadline } else { none }
}
