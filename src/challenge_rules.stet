// How a challenge may begin and end, whichever mutation or job made the change.
import ./agreement
import ./day { Day }
import ./day_rules { is_ahead }
import ./state { Challenge, Hold, State }

// A challenger gets all of its days or none. That's because a day only leaves a challenge that has
// ended, and a challenge ends in the same way on all of its days.
pub fn is_all_or_nothing(before: State, after: State) -> Bool {
  days_follow = after.challenges.all_changes(before.challenges, (id, _, changed) => {
    changed is some(saved)
      and saved.wanted.dates.all(date => agrees(after.day(saved.wanted.stage_id, date), id, saved))
  })

  no_day_slips_out = after.days.all_changes(before.days, (_, old_day, new_day) => {
    some(:challenged(contest)) = old_day?.status else return true
    new_day?.status == old_day?.status
      or after.challenges.get(contest.challenge_id)?.outcome != :open
  })

  days_follow and no_day_slips_out
}

fn agrees(on: Day, id: Str, saved: Challenge) -> Bool {
  is_won = on.status is :booked and on.line[0] == saved.wanted.holder
  agreement.is_under(on, id, saved) == (saved.outcome is :open) and is_won == (saved.outcome is :won)
}

// Only the outcome of a challenge ever changes, and only once.
pub fn ends_only_once(before: State, after: State) -> Bool {
  after.challenges.all_changes(before.challenges, (_, earlier, changed) => {
    was = earlier else return true
    was.outcome is :open
      and changed is some(now)
      and now == Challenge { ..was, outcome: now.outcome }
  })
}

// Whoever challenges is booked if nobody answers, so nobody else may do it in their name.
pub fn starts_only_by_challenger(before: State, after: State, user_id: Str) -> Bool {
  after.challenges.all_changes(before.challenges, (_, earlier, changed) => {
    earlier is not none
      or (changed is some(made) and made.outcome is :open and made.wanted.holder.producer_id == user_id)
  })
}

// A challenger can't withdraw, and those ahead can't stop it without committing. The rules on days
// say when a challenge may be won, and that only its own producer books a hold.
pub fn ends_only_for_cause(before: State, after: State, is_manager: Bool) -> Bool {
  after.challenges.all_changes(before.challenges, (_, earlier, changed) => {
    was = earlier else return true
    match changed?.outcome {
      some(:open | :won) => true
      some(:lost) => is_booked_ahead(before, after, was)
      some(:taken_over(next_id)) => is_taken_over(before, after, was, next_id)
      some(:called_off) => is_manager
      none => false
    }
  })
}

fn is_booked_ahead(before: State, after: State, was: Challenge) -> Bool {
  Hold { holder, stage_id, dates } = was.wanted
  dates.any(date => {
    on = after.day(stage_id, date)
    on.status is :booked and is_ahead(before.day(stage_id, date), on.line[0], holder)
  })
}

// Someone ahead has made a new challenge, for all the days on which they were ahead.
fn is_taken_over(before: State, after: State, was: Challenge, next_id: Str) -> Bool {
  next = after.challenges.get(next_id) else return false
  Hold { holder, stage_id, dates } = was.wanted
  owed = dates.filter(date => is_ahead(before.day(stage_id, date), next.wanted.holder, holder))
  not before.challenges.has(next_id)
    and not owed.is_empty()
    and owed.all(date => agreement.is_under(after.day(stage_id, date), next_id, next))
}
