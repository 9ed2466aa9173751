// Placing, releasing and booking holds, and what a manager can undo.
import calls
import time { Date }
import server/backend { Now, Staff, Tx }
import ../share/limits { max_days_ahead }
import ../share/named_days { NamedDays }
import ./access
import ./day { Holder }
import ./holdings
import ./schedule
import ./stages
import ./state { Hold, StageDays, State }
import ./studio

pub type Dates = List<Date>
  where 1 <= it.size <= max_days_ahead + 1, "Choose at least one day, and at most three years."

// The days that someone has chosen on the page.
pub data Choice { production_id: Text, stage_id: Text, dates: Dates }

pub data StageChoice { stage_id: Text, dates: Dates }

pub fn Choice.stage(self) -> StageChoice { StageChoice { stage_id: @stage_id, dates: @dates } }

export mutation place(edit db: State, edit tx: Tx, choice: Choice) {
  hold = own_hold(db, tx, choice)
  access.check_may_hold(access.current_role(tx))
  stage = stages.find(db, choice.stage_id)
  if stage.is_closed { fail calls.invalid("{stage.name} is closed to new holds.") }
  schedule.place(edit db, hold, tx.now)
}

export mutation release(edit db: State, edit tx: Tx, choice: Choice) {
  hold = own_hold(db, tx, choice)
  schedule.release(edit db, hold, tx.now)
}

export mutation book(edit db: State, edit tx: Tx, choice: Choice) {
  hold = own_hold(db, tx, choice)
  schedule.book(edit db, hold, tx.now)
}

export mutation remove(_: Staff, edit db: State, edit tx: Tx, choice: Choice) {
  hold = any_hold(db, tx, choice)
  schedule.remove_hold(edit db, hold, tx.now)
}

export mutation cancel_booking(_: Staff, edit db: State, edit tx: Tx, choice: Choice) {
  hold = any_hold(db, tx, choice)
  schedule.cancel_booking(edit db, hold, tx.now)
}

// Gives the days that `remove_all` would take, for the question that comes before it.
export query removable(_: Staff, db: State, now: Now, production_id: Text) -> List<NamedDays> {
  stages.named(db, all_held(db, production_id, now))
}

// Removes the holds as they stand now, whatever the page showed, and returns how many days that
// was.
export mutation remove_all(_: Staff, edit db: State, edit tx: Tx, production_id: Text) -> Int {
  // It's refused only if there's nothing to remove, or one of those days is under a challenge.
  claim if (old db).holder(production_id) is some(holder) {
    succeeds
      == ((any key: (Text, Date) { is_held(old db, holder, key, old tx.now) })
        and every key: (Text, Date) {
          not is_held(old db, holder, key, old tx.now) or (old db).day_at(key).status is :penciled
        })
  }

  // The production leaves each line that it holds a place in, and no other day changes.
  claim if succeeds {
    (old db).holder(production_id) is some(holder) and every key: (Text, Date) {
      (was, day) = ((old db).day_at(key), db.day_at(key))
      if is_held(old db, holder, key, old tx.now) {
        day.line == was.line.filter(it => it != holder) and day.status is :penciled
      } else {
        day == was
      }
    }
  }

  // Nobody is booked or loses a booking, and no other production loses its place or moves back.
  claim if succeeds {
    every key: (Text, Date) {
      (was, day) = ((old db).day_at(key), db.day_at(key))
      (day == was or (was.status is not :booked and day.status is not :booked))
        and every i in 0..was.line.size {
          was.line[i].production_id == production_id
            or (day.rank_of(was.line[i]) is some(rank) and rank <= i + 1)
        }
    }
  }

  remove_all_as_staff(edit db, tx, production_id)
}

// Whether the day hasn't passed, and the production is in line for it with no firm booking.
spec fn is_held(db: State, holder: Holder, key: (Text, Date), now: Moment) -> Bool {
  key.1 >= studio.today(db, now)
    and db.day_at(key).line.has(holder)
    and db.day_at(key).status is not :booked
}

// A test can't make a `Staff`, so it calls this.
pub fn remove_all_as_staff(edit db: State, tx: Tx, production_id: Str) -> Int {
  hold = all_held(db, production_id, tx.now)
  schedule.remove_hold(edit db, hold, tx.now)
  hold.stages.sum(it => it.dates.size)
}

// Gives the days that a production holds from today on, on every stage, without its bookings.
fn all_held(db: State, production_id: Str, now: Moment) -> Hold {
  claim if db.holder(production_id) is some(holder) {
    succeeds == any key: (Text, Date) { is_held(db, holder, key, now) }
  }

  claim if succeeds {
    db.holder(production_id) == result.holder
      and every key: (Text, Date) { result.has(key) == is_held(db, result.holder, key, now) }
  }

  holder = db.holder(production_id) else fail access.no_such_production()
  keys = holdings.upcoming_days(db, holder, studio.today(db, now)).filter(key => {
    on = db.day(key.0, key.1)
    on.line.has(holder) and on.status is not :booked
  })

  if keys.is_empty() {
    fail calls.invalid("This production has no holds to remove.")
  }

  Hold.of(holder, keys)
}

pub fn any_hold(db: State, tx: Tx, choice: Choice) -> Hold {
  holder = db.holder(choice.production_id) else fail access.no_such_production()
  checked_hold(db, holder, choice, tx.now)
}

pub fn own_hold(db: State, tx: Tx, choice: Choice) -> Hold {
  claim if succeeds { result.holder.producer_id == tx.user_id }
  claim if succeeds { db.holder(result.holder.production_id) == result.holder }

  checked_hold(db, access.own_holder(db, tx.user_id, choice.production_id), choice, tx.now)
}

// Gives the days that were chosen on one stage, and refuses any that are off the calendar.
pub fn checked_hold(db: State, holder: Holder, choice: Choice, now: Moment) -> Hold {
  claim if succeeds {
    result.holder == holder and every key: (Text, Date) {
      result.has(key) == (choice.stage_id == key.0 and choice.dates.has(key.1))
    }
  }

  hold = chosen_hold(holder, [choice.stage()])
  check_on_calendar(db, hold, now, (_, rule) => rule)
  hold
}

// Refuses a day that has passed or is too far ahead. The rule for the second names no day, so
// `explain` is given the day and the rule, and returns the refusal in the caller's own words.
pub fn check_on_calendar(
  db: State,
  hold: Hold,
  now: Moment,
  explain: fn((Text, Date), Str) -> Text fails calls.CallError,
) {
  today = studio.today(db, now)
  for key in hold.keys() {
    if key.1 < today {
      fail calls.invalid("{stages.name_day(db, hold, key)} has already passed.")
    }

    if time.days_between(today, key.1) > max_days_ahead {
      fail calls.invalid(explain(key, "The calendar is only open three years ahead."))
    }
  }
}

// Puts the stages and dates in order, with each date only once.
pub fn chosen_hold(holder: Holder, chosen: [StageChoice]) -> Hold {
  claim result.holder == holder and every key: (Text, Date) {
    result.has(key) == chosen.any(it => it.stage_id == key.0 and it.dates.has(key.1))
  }

  Hold { holder, stages: chosen.sorted_by(it => it.stage_id[..]).map(in_order) }
}

fn in_order(chosen: StageChoice) -> StageDays {
  claim result.stage_id == chosen.stage_id
  claim every date: Date { result.dates.has(date) == chosen.dates.has(date) }

  StageDays { stage_id: chosen.stage_id, dates: Set.of(chosen.dates).keys().sorted() }
}
