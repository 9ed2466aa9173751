// How a challenge may begin and end, whichever mutation or job made the change. `State.rules` tests
// these on every challenge that changed. Each is given the State before and after, and the id.
import time { Date }
import ./agreement
import ./day { Day }
import ./day_rules { DayChange, is_ahead }
import ./state { Challenge, Hold, State }

// A challenger gets all of its days or none. That's because a challenge ends in the same way on all
// of its days, and a day only leaves a challenge that has ended.
pub fn is_all_or_nothing(after: State, id: Str) -> Bool {
  after.challenges.get(id) is some(saved)
    and saved.wanted.all(key => agrees(after.day(key.0, key.1), id, saved))
}

fn agrees(on: Day, id: Str, saved: Challenge) -> Bool {
  is_won = on.status is :booked and on.line[0] == saved.wanted.holder
  agreement.is_under(on, id, saved) == (saved.outcome is :open)
    and is_won == (saved.outcome is :won)
}

pub fn stays_until_the_end(before: State, after: State, key: (Text, Date)) -> Bool {
  :challenged(contest) = before.day(key.0, key.1).status else return true
  after.day(key.0, key.1).status == :challenged(contest)
    or after.challenges.read(contest.challenge_id, saved => saved.outcome is :open) != true
}

// Only the outcome of a challenge ever changes, and only once.
pub fn ends_only_once(before: State, after: State, id: Str) -> Bool {
  was = before.challenges.get(id) else return true
  was.outcome is :open
    and after.challenges.get(id) is some(now)
    and now == Challenge { ..was, outcome: now.outcome }
}

// Whoever challenges is booked if nobody answers, so nobody else may do it in their name.
pub fn starts_only_by_challenger(before: State, after: State, id: Str, user_id: Str) -> Bool {
  before.challenges.has(id)
    or (after.challenges.get(id) is some(made)
      and made.outcome is :open
      and made.wanted.holder.producer_id == user_id)
}

// A producer who was ahead of their own challenge could defeat it whenever they liked. This is only
// about how one begins, since an earlier release may have saved such a challenge.
pub fn starts_only_against_rivals(before: State, after: State, id: Str) -> Bool {
  before.challenges.has(id)
    or (after.challenges.get(id) is some(made) and has_only_rivals_ahead(after, made.wanted))
}

pub fn has_only_rivals_ahead(db: State, wanted: Hold) -> Bool {
  wanted.all(key => {
    on = db.day(key.0, key.1)
    on.line.all(holder => {
      not is_ahead(on, holder, wanted.holder) or holder.producer_id != wanted.holder.producer_id
    })
  })
}

// A challenger can't withdraw, and those ahead can't stop it without committing. The rules on days
// say when a challenge may be won, and that only its own producer books a hold.
pub fn ends_only_for_cause(before: State, after: State, id: Str, is_manager: Bool) -> Bool {
  was = before.challenges.get(id) else return true
  match after.challenges.get(id)?.outcome {
    some(:open | :won) => true
    some(:lost) => is_booked_ahead(before, after, was.wanted)
    some(:taken_over(next_id)) => is_taken_over(before, after, was.wanted, next_id)
    some(:called_off) => is_manager
    none => false
  }
}

fn is_booked_ahead(before: State, after: State, wanted: Hold) -> Bool {
  wanted.any(key => {
    on = after.day(key.0, key.1)
    on.status is :booked and is_ahead(before.day(key.0, key.1), on.line[0], wanted.holder)
  })
}

// Someone ahead has made a new challenge, for all the days on which they were ahead.
fn is_taken_over(before: State, after: State, wanted: Hold, next_id: Str) -> Bool {
  next = after.challenges.get(next_id) else return false
  holder = wanted.holder
  not before.challenges.has(next_id)
    and wanted.any(key => is_ahead(before.day(key.0, key.1), next.wanted.holder, holder))
    and wanted.all(key => {
      not is_ahead(before.day(key.0, key.1), next.wanted.holder, holder)
        or agreement.is_under(after.day(key.0, key.1), next_id, next)
    })
}

// All of the above, and the rule on deadlines.
pub spec fn are_kept(
  before: State,
  after: State,
  user_id: Text,
  is_manager: Bool,
  now: Moment,
) -> Bool {
  (every id: Text {
    identical(before.challenges.row(id), after.challenges.row(id))
      or (is_all_or_nothing(after, id)
        and ends_only_once(before, after, id)
        and starts_only_by_challenger(before, after, id, user_id)
        and starts_only_against_rivals(before, after, id)
        and ends_only_for_cause(before, after, id, is_manager))
  })
    and every key: (Text, Date) {
      stays_until_the_end(before, after, key)
        and DayChange {
          before: before.day_at(key),
          after: after.day_at(key),
          user_id,
          is_manager,
          now,
        }.keeps_deadlines(before.settings.answer_time())
    }
}
