// How challenges and their days have to agree after a change.
import ./agreement
import ./day { Day }
import ./state { Challenge, State }

// A challenger gets all of its days or none. That's because a day only leaves a challenge that has
// ended, and a challenge ends in the same way on all of its days.
pub fn is_all_or_nothing(before: State, after: State) -> Bool {
  days_follow = after.challenges.all_changes(before.challenges, (id, _, changed) => {
    changed is some(saved)
      and saved.wanted.dates.all(date => agrees(after.day(saved.wanted.stage_id, date), id, saved))
  })

  no_day_slips_out = after.days.all_changes(before.days, (_, old_day, new_day) => {
    some(:challenged(contest)) = old_day?.status else return true
    new_day?.status == old_day?.status
      or after.challenges.get(contest.challenge_id)?.outcome != :open
  })

  days_follow and no_day_slips_out
}

fn agrees(on: Day, id: Str, saved: Challenge) -> Bool {
  is_won = on.status is :booked and on.line[0] == saved.wanted.holder
  agreement.is_under(on, id, saved) == (saved.outcome is :open) and is_won == (saved.outcome is :won)
}

// Only the outcome of a challenge ever changes, and only once.
pub fn ends_only_once(before: State, after: State) -> Bool {
  after.challenges.all_changes(before.challenges, (_, earlier, changed) => {
    was = earlier else return true
    was.outcome is :open
      and changed is some(now)
      and now == Challenge { ..was, outcome: now.outcome }
  })
}
