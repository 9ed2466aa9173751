// How the days and the challenges have to agree at all times. `State.invariants` tests this after
// every change, and on all the rows when a new build starts.
import time { Date }
import ./day { Day, Holder }
import ./day_rules { is_ahead }
import ./state { Challenge, State }

// What the proofs about challenges start from, and what they show that each change keeps true.
pub spec fn holds(db: State) -> Bool {
  (every key: (Text, Date) { is_accounted_for(db, key) })
    and (every id: Text { covers_its_days(db, id) })
    and every id: Text { waits_for_someone(db, id) }
}

// ## One row

// A day's challenge is saved and open, so its deadline will be settled. It was put to everyone who
// is ahead, so they can answer.
pub fn is_accounted_for(db: State, key: (Text, Date)) -> Bool {
  is_accounted_for_by(db, key, (_, saved, holder) => saved.asked.any(it => it.holder == holder))
}

// `was_asked` is given the challenge's id, its row and a holder.
fn is_accounted_for_by(
  db: State,
  key: (Text, Date),
  was_asked: fn(Str, Challenge, Holder) -> Bool,
) -> Bool {
  on = db.day(key.0, key.1)
  :challenged(contest) = on.status else return true

  // This runs for each day of a challenge, so it reads the row in place where `get` would copy it.
  db.challenges.read(contest.challenge_id, saved => {
    saved.outcome is :open and saved.wanted.has(key) and on.line.all(holder => {
      not is_ahead(on, holder, contest.challenger) or was_asked(contest.challenge_id, saved, holder)
    })
  }) == true
}

pub fn is_under(on: Day, id: Str, saved: Challenge) -> Bool {
  on.status is :challenged(contest)
    and contest.challenge_id == id
    and contest.challenger == saved.wanted.holder
    and contest.deadline == saved.deadline
}

fn covers_its_days(db: State, id: Str) -> Bool {
  some(saved) = db.challenges.get(id) else return true
  saved.outcome is not :open or saved.wanted.all(key => is_under(db.day(key.0, key.1), id, saved))
}

pub fn waits_for_someone(db: State, id: Str) -> Bool {
  some(saved) = db.challenges.get(id) else return true
  saved.outcome is not :open
    or saved.wanted.any(key => { db.day(key.0, key.1).line.first() != saved.wanted.holder })
}

// ## The rows that a change may have upset

pub fn days_are_accounted_for(before: State, after: State) -> Bool {
  var asked = Map<Text, Set<Holder>>()
  after.days.all_changes(before.days, (key, _, _) => check_day(after, key, edit asked))
    and after.challenges.all_changes(before.challenges, (_, earlier, _) => {
      was = earlier else return true
      was.wanted.all(key => check_day(after, key, edit asked))
    })
}

// This is `is_accounted_for`, but it gathers who each challenge was put to only once, in `asked`.
// There may be twenty thousand of them, and half as many days.
fn check_day(db: State, key: (Text, Date), edit asked: Map<Text, Set<Holder>>) -> Bool {
  is_accounted_for_by(db, key, (id, saved, holder) => {
    if not asked.has(id) { asked[id] = Set.of(saved.asked.map(it => it.holder)) }
    asked[id].has(holder)
  })
}

pub fn challenges_cover_their_days(before: State, after: State) -> Bool {
  all_touched(before, after, id => covers_its_days(after, id))
}

pub fn challenges_wait_for_someone(before: State, after: State) -> Bool {
  all_touched(before, after, id => waits_for_someone(after, id))
}

// Tests each challenge that has changed, and each that was on a day that has changed.
fn all_touched(before: State, after: State, rule: fn(Str) -> Bool) -> Bool {
  after.challenges.all_changes(before.challenges, (id, _, _) => rule(id))
    and challenges_on_changed_days(before, after).all(id => rule(id))
}

// A challenge may have a thousand days, so this gives each id only once.
fn challenges_on_changed_days(before: State, after: State) -> List<Text> {
  var ids = Set<Text>()
  _ = after.days.all_changes(before.days, (_, old_day, _) => {
    if old_day?.status is some(:challenged(contest)) { ids.add(contest.challenge_id) }
    true
  })

  ids.keys()
}

// ## All the rows

// The tests above come to the same at a start, but the prover can only follow this one.
pub fn holds_in_every_row(db: State) -> Bool {
  claim if result { holds(db) }

  db.days.all().keys().all(key => is_accounted_for(db, key))
    and db.challenges.all().keys().all(id => covers_its_days(db, id) and waits_for_someone(db, id))
}
