// Makes one move on each of a hold's days. This is the only code that saves a day.
import calls
import time { Date }
import ./day { Contest, Day, Holder, Refusal }
import ./stages
import ./state { Hold, State }

pub type Move =
  | join
  | release
  | book
  | challenge(Contest)
  | award
  | unchallenge
  | remove_hold
  | cancel_booking

fn moved(from: Day, move: Move, holder: Holder, now: Moment) -> Day {
  match move {
    :join => from.joined(holder, now)
    :release => from.released(holder, now)
    :book => from.booked(holder, now)
    :challenge(contest) => from.challenged(contest)
    :award => from.awarded(holder, now)
    :unchallenge => from.unchallenged(now)
    :remove_hold => from.without_hold(holder)
    :cancel_booking => from.without_booking(holder)
  }
}

// Whether the move is allowed on the day `from`, and turns it into `to`.
pub fn leads_to(from: Day, move: Move, holder: Holder, now: Moment, to: Day) -> Bool {
  (moved(from, move, holder, now) catch _ { return false }) == to
}

pub fn is_allowed(from: Day, move: Move, holder: Holder, now: Moment) -> Bool {
  _ = moved(from, move, holder, now) catch _ { return false }
  true
}

// Whether the days of `to` are those of `from`, with the move made on just the hold's.
pub spec fn is_made(from: State, move: Move, hold: Hold, now: Moment, to: State) -> Bool {
  every key: (Text, Date) {
    if hold.has(key) {
      leads_to(from.day_at(key), move, hold.holder, now, to.day_at(key))
    } else {
      identical(to.days.row(key), from.days.row(key))
    }
  }
}

pub fn make(edit db: State, move: Move, hold: Hold, now: Moment) {
  claim db.differs_only_in_days(old db)
  claim succeeds == hold.all(key => is_allowed((old db).day_at(key), move, hold.holder, now))

  claim if succeeds { is_made(old db, move, hold, now, db) }

  // Each day is read as it was at the start, so a repeated date can't be moved twice. A copy of
  // the table would be slow in a change that has already saved many days.
  keys = hold.keys()
  before = keys.map(key => db.day(key.0, key.1))
  for done, day_key in keys {
    invariant every key: (Text, Date) {
      if keys[..done].has(key) {
        leads_to((old db).day_at(key), move, hold.holder, now, db.day_at(key))
      } else {
        identical(db.days.row(key), (old db).days.row(key))
      }
    }

    changed = moved(before[done], move, hold.holder, now) catch refusal {
      fail calls.invalid(explain(refusal, stages.name_day(db, hold, day_key)))
    }

    db.days.put(day_key, changed)
  }
}

fn explain(refusal: Refusal, date: Str) -> Text {
  match refusal {
    :already_booked => "{date} is already booked."
    :already_held => "This production already holds {date}."
    :own_limit => "You can't have another place on {date}. One producer's productions may have at most two of the three."
    :line_full => "{date} already has three holds."
    :not_held => "This production doesn't hold {date} any more."
    :not_booked => "This production has no booking on {date}."
    :not_first => "Another production is ahead on {date}, so you'd have to challenge for it."
    :under_challenge => "{date} is under a challenge, which has to end first."
    :committed => "You're committed to {date} until your challenge ends."
    :too_late => "The deadline for {date} has passed, so it goes to the challenger."
  }
}
