// Making a challenge, and answering one.
import calls
import error
import time { Date }
import zone { Zone }
import server/backend { Staff, Tx, User }
import ../share/limits { max_stages }
import ../share/named_days { NamedDays }
import ../share/wording
import ./access
import ./agreement
import ./challenge_rules
import ./day { Day, Holder }
import ./day_rules
import ./holds { StageChoice }
import ./schedule { BehindOwn }
import ./stages
import ./state { Challenge, Hold, State }
import ./studio

pub type StageChoices = List<StageChoice>
  where 1 <= it.size <= max_stages, "Choose from one to ten stages."

// The days that a production needs together.
pub data Shoot { production_id: Text, stages: StageChoices }

// The challenger is committed from here on, and is booked if the challenge is won.
export mutation make(user: User, edit db: State, edit tx: Tx, shoot: Shoot) -> Text {
  // The challenge is on just the days that were chosen, on every stage, and no other day changes.
  claim if succeeds {
    every key: (Text, Date) {
      if shoot.stages.any(it => it.stage_id == key.0 and it.dates.has(key.1)) {
        db.day_at(key).status is :challenged(contest)
          and contest.challenge_id == result
          and contest.challenger.production_id == shoot.production_id
      } else {
        db.day_at(key) == (old db).day_at(key)
      }
    }
  }

  holder = access.own_holder(db, tx.user_id, shoot.production_id)
  check_no_stage_twice(db, shoot)
  hold = holds.chosen_hold(holder, shoot.stages)
  holds.check_on_calendar(db, hold, tx.now, (key, rule) => explain_rule(db, hold, key, rule))
  deadline = tx.now + db.settings.answer_time()
  check_ends_in_time(db, hold, deadline)
  id = tx.new_id()
  schedule.challenge(edit db, id, hold, deadline, tx.now) catch BehindOwn(behind) {
    refuse_behind_own(db, user, hold, behind, "challenge")
  }

  id
}

fn check_no_stage_twice(db: State, shoot: Shoot) {
  ids = shoot.stages.map(it => it.stage_id)
  if ids.first_where(id => ids.count(it => it == id) > 1) is some(repeated) {
    fail calls.invalid("{stages.find(db, repeated).name} can only be in a challenge once.")
  }
}

// This always fails, so the titles only go into the refusal, and the change saves nothing.
fn refuse_behind_own(db: State, user: User, wanted: Hold, behind: BehindOwn, verb: Str) -> never {
  sentences = behind.holds.map(hold => {
    days = named_days.phrase(stages.named(db, hold), wanted.has_several_stages())
    "Your own {access.title(db, user, hold.holder)} is ahead on {days}."
  })

  fail calls.invalid("{sentences.join(" ")} You can release those days first, and then {verb}.")
}

// Those ahead get their whole time to answer, so that has to be up before the days begin.
fn check_ends_in_time(db: State, hold: Hold, deadline: Moment) {
  studio_zone = studio.time_zone(db)
  too_soon = hold.keys().filter(key => studio_zone.start_of_day(key.1) < deadline)
  if too_soon.max_by(key => key.1) is some(last) {
    hours = db.settings.answer_hours.with_noun("hour", "hours")
    cutoff = last_day_begun_before(studio_zone, deadline)
    rule: Text = "Those ahead get {hours} to answer, so you can only challenge for days after {wording.full_date(cutoff)}."
    fail calls.invalid(explain_rule(db, hold, last, rule))
  }
}

// A general rule wouldn't say which of several stages broke it, so then this names the day first.
fn explain_rule(db: State, wanted: Hold, key: (Text, Date), rule: Str) -> Text {
  if not wanted.has_several_stages() { return rule }
  "You can't challenge for {stages.name_day(db, wanted, key)}. {rule}"
}

fn last_day_begun_before(studio_zone: Zone, moment: Moment) -> Date {
  date = studio_zone.to_local(moment).date
  if studio_zone.start_of_day(date) < moment { return date }
  date.plus_days(-1) else panic("no deadline is on the calendar's first day")
}

// Whether it's the user's production, it's ahead of that challenge, and the deadline hasn't come.
spec fn may_answer(db: State, user_id: Text, now: Moment, id: Text, production_id: Text) -> Bool {
  agreement.holds(db)
    and schedule.is_running(db, id, now)
    and db.holder(production_id) is some(holder)
    and holder.producer_id == user_id
    and db.challenges.row(id) is some(Challenge { wanted, .. })
    and wanted.any(key => day_rules.is_ahead(db.day_at(key), holder, wanted.holder))
}

// Whether each day on which the production was ahead of that challenge has come out as it should.
spec fn is_answered(
  before: State,
  after: State,
  id: Text,
  production_id: Text,
  is_right: fn(Day, Holder) -> Bool,
) -> Bool {
  before.holder(production_id) is some(holder)
    and before.challenges.row(id) is some(Challenge { wanted, .. })
    and every key: (Text, Date) {
      if wanted.has(key) and day_rules.is_ahead(before.day_at(key), holder, wanted.holder) {
        is_right(after.day_at(key), holder)
      }
    }
}

// Whether only rivals are ahead of the production, on each day that it has to answer for.
spec fn follows_only_rivals(db: State, id: Text, production_id: Text) -> Bool {
  is_answered(db, db, id, production_id, (day, holder) => {
    day.line.all(other => {
      not day_rules.is_ahead(day, other, holder) or other.producer_id != holder.producer_id
    })
  })
}

proof fn answer_follows_only_rivals(db: State, id: Text, production_id: Text, hold: Hold) {
  require schedule.is_answer(db, id, hold) and db.holder(production_id) == hold.holder
  claim follows_only_rivals(db, id, production_id)
    == challenge_rules.has_only_rivals_ahead(db, hold)

  if db.challenges.row(id) is some(Challenge { wanted, .. }) {
    prove wanted.all(key => {
      hold.has(key) == day_rules.is_ahead(db.day_at(key), hold.holder, wanted.holder)
    })
  }
}

// An answer returns the days that it was for, which may be fewer than the page showed.
export mutation confirm(
  user: User,
  edit db: State,
  edit tx: Tx,
  id: Text,
  production_id: Text,
) -> List<NamedDays> {
  // It's refused only if the producer has another production ahead of it on one of those days.
  claim if may_answer(old db, old tx.user_id, old tx.now, id, production_id) {
    succeeds == follows_only_rivals(old db, id, production_id)
  }

  // The challenge fails. Whoever confirmed is booked for all that they owed if they were first on
  // it all, and has otherwise become the challenger on it all.
  claim if may_answer(old db, old tx.user_id, old tx.now, id, production_id) and succeeds {
    db.challenges.row(id)?.outcome is some(:lost | :taken_over(_))
      and if is_answered(old db, old db, id, production_id, (day, holder) => day.is_first(holder)) {
        is_answered(old db, db, id, production_id, (day, holder) => day.is_booked_for(holder))
      } else {
        is_answered(old db, db, id, production_id, (day, holder) => day.is_challenger(holder))
      }
  }

  (current_id, hold) = days_to_answer_for(db, tx, id, production_id)
  proof if may_answer(db, tx.user_id, tx.now, id, production_id) {
    schedule.answer_is_days_ahead(db, id, hold)
    answer_follows_only_rivals(db, id, production_id, hold)
  }

  schedule.confirm(edit db, current_id, hold, tx.new_id(), tx.now) catch BehindOwn(behind) {
    refuse_behind_own(db, user, hold, behind, "confirm")
  }

  stages.named(db, hold)
}

export mutation release(
  edit db: State,
  edit tx: Tx,
  id: Text,
  production_id: Text,
) -> List<NamedDays> {
  claim if may_answer(old db, old tx.user_id, old tx.now, id, production_id) { succeeds }
  claim if may_answer(old db, old tx.user_id, old tx.now, id, production_id) {
    is_answered(old db, db, id, production_id, (day, holder) => not day.line.has(holder))
  }

  (_, hold) = days_to_answer_for(db, tx, id, production_id)
  schedule.release(edit db, hold, tx.now)
  stages.named(db, hold)
}

export mutation call_off(_: Staff, edit db: State, edit tx: Tx, id: Text) {
  call_off_as_staff(edit db, tx, id)
}

// A test can't make a `Staff`, so it calls this. `State.rules` refuses it for anyone else.
pub fn call_off_as_staff(edit db: State, tx: Tx, id: Str) {
  saved = db.challenges.get(id) else fail calls.not_found("There's no such challenge.")
  check_open(saved, tx.now)
  schedule.end_challenge(edit db, id, :called_off, tx.now)
}

// This runs at the deadline of a challenge that's still open, so nobody has confirmed.
pub fn settle(edit db: State, edit tx: Tx, id: Str) {
  claim if agreement.holds(old db)
      and (old db).challenges.row(id) is some(Challenge { wanted, deadline, outcome: :open, .. })
      and deadline <= old tx.now {
    succeeds and wanted.all(key => db.day_at(key).is_booked_for(wanted.holder))
  }

  schedule.end_challenge(edit db, id, :won, tx.now) catch refusal {
    fail error.other("a challenge couldn't be settled: {refusal}")
  }
}

// An answer that's in time counts even if the challenge has just been taken over. So this also
// returns the id of the challenge as it is now.
fn days_to_answer_for(db: State, tx: Tx, id: Str, production_id: Str) -> (Text, Hold) {
  claim if succeeds { schedule.is_answer(db, result.0, result.1) }
  claim if succeeds {
    result.1.holder.producer_id == tx.user_id and schedule.is_running(db, result.0, tx.now)
  }

  claim if may_answer(db, tx.user_id, tx.now, id, production_id) {
    succeeds and result.0 == id and db.holder(production_id) == result.1.holder
  }

  holder = access.own_holder(db, tx.user_id, production_id)
  var current_id: Text = id, current = access.challenge_to(db, holder, id)
  while current.outcome is :taken_over(next_id)
      and db.challenges.get(next_id) is some(next)
      and next.was_put_to(holder) {
    invariant identical(db.challenges.row(current_id), some(current))
    invariant current_id == id or not schedule.is_running(db, id, tx.now)

    (current_id, current) = (next_id, next)
  }

  if current.outcome is :taken_over(next_id)
      and db.challenges.get(next_id)?.wanted.holder == holder {
    fail calls.invalid("You've already confirmed, which took that challenge over.")
  }

  check_open(current, tx.now)
  hold = schedule.days_ahead(db, holder, current.wanted)
  if not hold.any(_ => true) { fail calls.invalid("You've already released those days.") }
  (current_id, hold)
}

fn check_open(saved: Challenge, now: Moment) {
  reason = match saved.outcome {
    :open if now < saved.deadline => return
    :won if now < saved.deadline => "Everyone ahead has released, so the challenger has the days."
    :open | :won => "The deadline has passed, so the days have gone to the challenger."
    :lost => "That challenge is over, since it has been answered with a firm booking."
    :taken_over(_) => "That challenge is over, since another production confirmed."
    :called_off => "The studio has called that challenge off."
  }

  fail calls.invalid(reason)
}
