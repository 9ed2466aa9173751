// Changes to the calendar. Each is made to all of its days, or fails and so is made to none.
import calls
import ../share/wording
import ./day { Day, Refusal }
import ./state { Hold, State }

pub fn place(edit db: State, hold: Hold, now: Moment) {
  change_days(edit db, hold, day => day.joined(hold.holder, now))
}

pub fn release(edit db: State, hold: Hold, now: Moment) {
  change_days(edit db, hold, day => day.released(hold.holder, now))
}

pub fn book(edit db: State, hold: Hold, now: Moment) {
  change_days(edit db, hold, day => day.booked(hold.holder, now))
}

pub fn remove_hold(edit db: State, hold: Hold) {
  change_days(edit db, hold, day => day.without_hold(hold.holder))
}

pub fn cancel_booking(edit db: State, hold: Hold) {
  change_days(edit db, hold, day => day.without_booking(hold.holder))
}

fn change_days(edit db: State, hold: Hold, change: fn(Day) -> Day fails Refusal) {
  for date in hold.dates {
    changed = change(db.day(hold.stage_id, date)) catch refusal {
      fail calls.invalid(explain(refusal, wording.full_date(date)))
    }

    db.days.put((hold.stage_id, date), changed)
  }
}

fn explain(refusal: Refusal, date: Str) -> Text {
  match refusal {
    :already_booked => "{date} is already booked."
    :already_held => "This production already holds {date}."
    :line_full => "{date} already has three holds."
    :not_held => "This production doesn't hold {date} any more."
    :not_booked => "This production has no booking on {date}."
    :not_first => "Another production is ahead on {date}, so you'd have to challenge for it."
    :under_challenge => "{date} is under a challenge, which has to end first."
    :committed => "You're committed to {date} until your challenge ends."
    :too_late => "The deadline for {date} has passed, so it goes to the challenger."
  }
}
