// Changes to the calendar. Each is made to all of its days, or fails and so is made to none.
part schedule_proofs

import calls
import time { Date }
import ../share/outcome { Outcome }
import ./agreement
import ./challenge_rules
import ./day { Contest, Day, Holder }
import ./day_rules { DayChange }
import ./moves
import ./state { Challenge, Hold, State }

// Whether every day has changed only as day_rules.stet allows, with nobody joining a line. The
// proofs in `State.rules` rest on the claims of this below. `user_id` is "" for a change that no
// producer makes.
spec fn is_lawful(
  before: State,
  after: State,
  user_id: Text,
  is_manager: Bool,
  now: Moment,
) -> Bool {
  is_lawful_adding(before, after, user_id, is_manager, now, none)
}

// The same for a change that may put this one holder in line.
spec fn is_lawful_adding(
  before: State,
  after: State,
  user_id: Text,
  is_manager: Bool,
  now: Moment,
  newcomer: Holder?,
) -> Bool {
  every key: (Text, Date) {
    change = DayChange {
      before: before.day_at(key),
      after: after.day_at(key),
      user_id,
      is_manager,
      now,
    }

    change.is_lawful()
      and change.adds_only(
        holder => newcomer == holder and after.holder(holder.production_id) == holder
      )
  }
}

// The same for challenge_rules.stet and agreement.stet.
spec fn is_orderly(
  before: State,
  after: State,
  user_id: Text,
  is_manager: Bool,
  now: Moment,
) -> Bool {
  if agreement.holds(before) {
    agreement.holds(after) and challenge_rules.are_kept(before, after, user_id, is_manager, now)
  }
}

// ## Holds

pub fn place(edit db: State, hold: Hold, now: Moment) {
  proved require db.holder(hold.holder.production_id) == hold.holder
  claim if succeeds {
    is_lawful_adding(old db, db, hold.holder.producer_id, false, now, hold.holder)
  }

  claim if succeeds { is_orderly(old db, db, hold.holder.producer_id, false, now) }

  moves.make(edit db, :join, hold, now)
}

// A release stands, whatever becomes of a challenge. If it's the last that one was waiting for, the
// challenger has won.
pub fn release(edit db: State, hold: Hold, now: Moment) {
  claim if succeeds { is_lawful(old db, db, hold.holder.producer_id, false, now) }
  claim if succeeds { is_orderly(old db, db, hold.holder.producer_id, false, now) }
  claim if agreement.holds(old db) and can_move(old db, :release, hold, now) { succeeds }
  claim if succeeds { hold.all(key => not db.day_at(key).line.has(hold.holder)) }

  moves.make(edit db, :release, hold, now)
  spec released = db
  answered = challenges_on(db, hold)
  for id in answered {
    invariant every key: (Text, Date) {
      is_kept_or_awarded(released.day_at(key), db.day_at(key), now)
    }

    invariant if agreement.holds(old db) { have_ended(released, db, :won) }
    invariant if agreement.holds(old db) {
      every other: Text {
        not _rest.has(other) or db.challenges.row(other)?.outcome == :open
      }
    }

    invariant if agreement.holds(old db) {
      every other: Text {
        not is_on(released, hold, other)
          or _rest.has(other)
          or agreement.waits_for_someone(db, other)
      }
    }

    if holds_ahead(db, saved_challenge(db, id).wanted).is_empty() {
      spec earlier = db
      spec wanted = saved_challenge(db, id).wanted
      prove if agreement.holds(old db) { can_move(db, :award, wanted, now) } by {
        can_be_won(old db, hold, now, released, db, id)
      }

      end_challenge(edit db, id, :won, now)
      proof if agreement.holds(old db) {
        one_more_is_won(old db, hold, now, released, earlier, db, id)
      }
    }
  }

  prove every key: (Text, Date) {
    is_fair_release((old db).day_at(key), db.day_at(key), hold.holder, now)
  } by {
    release_is_lawful((old db).day_at(key), hold.holder, now, released.day_at(key), db.day_at(key))
  }

  proof if agreement.holds(old db) { release_is_orderly(old db, hold, now, released, db) }
}

spec fn is_kept_or_awarded(from: Day, to: Day, now: Moment) -> Bool {
  identical(from, to)
    or (from.status is :challenged(contest)
      and moves.leads_to(from, :award, contest.challenger, now, to))
}

// A challenger needs every one of its days, so booking any of them defeats it.
pub fn book(edit db: State, hold: Hold, now: Moment) {
  claim if succeeds { is_lawful(old db, db, hold.holder.producer_id, false, now) }
  claim if succeeds { is_orderly(old db, db, hold.holder.producer_id, false, now) }
  claim if agreement.holds(old db) and can_move(old db, :book, hold, now) { succeeds }
  claim if succeeds { hold.all(key => db.day_at(key).is_booked_for(hold.holder)) }

  claim if agreement.holds(old db) and succeeds {
    every id: Text {
      not is_on(old db, hold, id) or db.challenges.row(id)?.outcome == :lost
    }
  }

  defeated = challenges_on(db, hold)
  moves.make(edit db, :book, hold, now)
  spec booked = db
  for id in defeated {
    invariant every key: (Text, Date) {
      is_kept_or_unchallenged(booked.day_at(key), db.day_at(key), now)
    }

    invariant if agreement.holds(old db) { have_ended(booked, db, :lost) }
    invariant every other: Text {
      (defeated.has(other) and not _rest.has(other))
        == not identical(db.challenges.row(other), booked.challenges.row(other))
    }

    spec earlier = db
    proof if agreement.holds(old db) { can_be_lost(old db, hold, now, booked, db, id) }
    end_challenge(edit db, id, :lost, now)
    proof if agreement.holds(old db) {
      one_more_is_lost(old db, hold, now, booked, earlier, db, id)
    }
  }

  proof if agreement.holds(old db) { booking_is_orderly(old db, hold, now, booked, db) }
}

spec fn is_kept_or_unchallenged(from: Day, to: Day, now: Moment) -> Bool {
  identical(from, to)
    or (to.line == from.line
      and not from.is_overdue(now)
      and (to.status is :booked) == (from.status is :booked))
}

pub fn remove_hold(edit db: State, hold: Hold, now: Moment) {
  claim if succeeds { is_lawful(old db, db, "", true, now) }
  claim if succeeds { is_orderly(old db, db, "", true, now) }
  claim succeeds == can_move(old db, :remove_hold, hold, now)
  claim if succeeds { moves.is_made(old db, :remove_hold, hold, now, db) }

  moves.make(edit db, :remove_hold, hold, now)
}

pub fn cancel_booking(edit db: State, hold: Hold, now: Moment) {
  claim if succeeds { is_lawful(old db, db, "", true, now) }
  claim if succeeds { is_orderly(old db, db, "", true, now) }

  moves.make(edit db, :cancel_booking, hold, now)
}

// ## Challenges
// No answer is saved as such. Whoever is still ahead of the challenger has yet to give one.

pub fn challenge(edit db: State, id: Str, wanted: Hold, deadline: Moment, now: Moment) {
  claim if succeeds { is_lawful(old db, db, wanted.holder.producer_id, false, now) }
  claim if succeeds and deadline == now + db.settings.answer_time() {
    is_orderly(old db, db, wanted.holder.producer_id, false, now)
  }

  claim if can_move(
    old db,
    :challenge(Contest { challenge_id: id, challenger: wanted.holder, deadline }),
    wanted,
    now,
  )
      and is_behind(old db, wanted)
      and challenge_rules.has_only_rivals_ahead(old db, wanted) {
    succeeds
  }

  claim if succeeds { has_begun(old db, db, id, wanted, deadline, now) }

  contest = Contest { challenge_id: id, challenger: wanted.holder, deadline }
  moves.make(edit db, :challenge(contest), wanted, now)
  asked = holds_ahead(db, wanted)
  if asked.is_empty() {
    fail calls.invalid("Nobody is ahead of you on those days, so you can book them now.")
  }

  proof same_lines_have_same_rivals(old db, db, wanted)
  check_against_rivals(db, wanted)

  prove every key: (Text, Date) {
    if wanted.has(key) {
      every holder in db.day_at(key).line {
        not day_rules.is_ahead(db.day_at(key), holder, wanted.holder)
          or asked.any(it => it.holder == holder)
      }
    }
  } by {
    ahead_of_is_ahead(db.day_at(key), wanted.holder)
  }

  db.challenges.insert(id, Challenge { wanted, asked, deadline })
  prove agreement.waits_for_someone(db, id)
  prove wanted.all(key => agreement.is_accounted_for(db, key))
  proof new_challenge_is_orderly(old db, id, wanted, deadline, now, db)
}

// Why a production can't become a challenger: these holds of the same producer are ahead of it.
pub data BehindOwn { holds: List<Hold> }

fn check_against_rivals(db: State, wanted: Hold) {
  claim succeeds == challenge_rules.has_only_rivals_ahead(db, wanted)

  prove wanted.all(key => {
    every holder: Holder {
      db.day(key.0, key.1).ahead_of(wanted.holder).has(holder)
        == day_rules.is_ahead(db.day(key.0, key.1), holder, wanted.holder)
    }
  })

  own = holds_ahead(db, wanted).filter(it => it.holder.producer_id == wanted.holder.producer_id)
  if not own.is_empty() { fail BehindOwn { holds: own } }
}

// Commits a challenged hold. It can't jump anyone who is ahead of it, so then it takes the
// challenge over under `new_id`, and they have until the same deadline.
pub fn confirm(edit db: State, id: Str, hold: Hold, new_id: Str, now: Moment) {
  proved require is_answer(db, id, hold)
  claim if succeeds { is_lawful(old db, db, hold.holder.producer_id, false, now) }
  claim if succeeds { is_orderly(old db, db, hold.holder.producer_id, false, now) }
  claim if agreement.holds(old db) and is_running(old db, id, now) {
    succeeds == challenge_rules.has_only_rivals_ahead(old db, hold)
  }

  claim if agreement.holds(old db) and is_running(old db, id, now) and succeeds {
    if is_behind(old db, hold) {
      db.challenges.row(id)?.outcome is some(:taken_over(_))
        and hold.all(key => db.day_at(key).is_challenger(hold.holder))
    } else {
      db.challenges.row(id)?.outcome == :lost
        and hold.all(key => db.day_at(key).is_booked_for(hold.holder))
    }
  }

  proof if not is_behind(db, hold) { nobody_ahead_is_no_own_ahead(db, hold) }
  if holds_ahead(db, hold).is_empty() { return book(edit db, hold, now) }
  deadline = saved_challenge(db, id).deadline
  end_challenge(edit db, id, :taken_over(new_id), now)
  spec ended = db
  proof same_lines_have_same_rivals(old db, db, hold)
  challenge(edit db, new_id, hold, deadline, now)
  proof same_lines_have_same_rivals(ended, db, hold)
  proof takeover_is_orderly(old db, id, hold, new_id, now, ended, db)
}

pub fn end_challenge(edit db: State, id: Str, ending: Outcome, now: Moment) {
  // The challenger gets every day, and only if nobody is still ahead or the deadline has come.
  // Otherwise it gets none, and nobody loses their place.
  claim if succeeds and (old db).challenges.row(id) is some(Challenge { wanted, .. }) {
    wanted.all(key => {
      (was, day) = ((old db).day_at(key), db.day_at(key))
      if ending is :won {
        day.status is :booked
          and day.line == [wanted.holder]
          and (was.line.first() == wanted.holder
            or (was.status is :challenged(contest) and now >= contest.deadline))
      } else {
        day.line == was.line and (day.status is :booked) == (was.status is :booked)
      }
    })
  }

  claim if succeeds { is_lawful(old db, db, "", false, now) }
  claim if succeeds and ending is :won | :called_off {
    is_orderly(old db, db, "", ending is :called_off, now)
  }

  claim if succeeds { has_ended(old db, db, id, ending, now) }
  claim if (old db).challenges.row(id) is some(Challenge { wanted, .. }) {
    succeeds == can_move(old db, if ending is :won { :award } else { :unchallenge }, wanted, now)
  }

  saved = saved_challenge(db, id)
  if saved.outcome is not :open { panic("a challenge ends only once") }
  moves.make(edit db, if ending is :won { :award } else { :unchallenge }, saved.wanted, now)
  db.challenges.put(id, Challenge { ..saved, outcome: ending })
}

// Calls off each open challenge that the producer has made, unless its deadline has come.
pub fn call_off_all_by(edit db: State, producer_id: Str, now: Moment) {
  claim if succeeds { is_lawful(old db, db, "", true, now) }
  claim if succeeds { is_orderly(old db, db, "", true, now) }
  claim if agreement.holds(old db) {
    succeeds and have_ended(old db, db, :called_off) and every id: Text {
      is_running_for(old db, id, producer_id, now)
        == not identical(db.challenges.row(id), (old db).challenges.row(id))
    }
  }

  running = running_for(db, producer_id, now)
  for id in running {
    invariant every key: (Text, Date) {
      is_kept_or_unchallenged((old db).day_at(key), db.day_at(key), now)
    }

    invariant if agreement.holds(old db) { have_ended(old db, db, :called_off) }
    invariant every other: Text {
      (running.has(other) and not _rest.has(other))
        == not identical(db.challenges.row(other), (old db).challenges.row(other))
    }

    end_challenge(edit db, id, :called_off, now)
  }
}

// Gives everyone who is ahead on any of the wanted days, with the days on which they are.
pub fn holds_ahead(db: State, wanted: Hold) -> List<Hold> {
  claim result.is_empty()
    == wanted.all(key => db.day(key.0, key.1).ahead_of(wanted.holder).is_empty())
  claim wanted.all(key => {
    every holder in db.day(key.0, key.1).ahead_of(wanted.holder) {
      result.any(hold => hold.holder == holder)
    }
  })

  claim every hold in result {
    wanted.any(key => {
      db.day(key.0, key.1).ahead_of(wanted.holder).has(hold.holder)
    })
  }

  // Each day is read only once, since there may be twice as many holders as days.
  places = wanted.keys().flat_map(key => {
    db.day(key.0, key.1).ahead_of(wanted.holder).map(holder => (holder, key))
  })

  var found = Map<Holder, List<(Text, Date)>>()
  for done, (holder, key) in places {
    invariant found.is_empty() == (done == 0)
    invariant every place in places[..done] { found.has(place.0) }
    invariant every other, _ in found { places.any(place => place.0 == other) }

    found.get_or_insert(holder, []).push(key)
  }

  holds = found.map((holder, keys) => Hold.of(holder, keys))
  prove wanted.all(key => {
    every holder in db.day(key.0, key.1).ahead_of(wanted.holder) { places.has((holder, key)) }
  })

  prove every place in places {
    wanted.has(place.1) and db.day(place.1.0, place.1.1).ahead_of(wanted.holder).has(place.0)
  }

  prove every hold in holds { places.any(place => place.0 == hold.holder) }
  prove every holder, _ in found { holds.any(hold => hold.holder == holder) }
  prove every place in places { holds.any(hold => hold.holder == place.0) }
  holds
}

pub fn days_ahead(db: State, holder: Holder, wanted: Hold) -> Hold {
  keys = wanted.keys().filter(key => db.day(key.0, key.1).ahead_of(wanted.holder).has(holder))
  Hold.of(holder, keys)
}

fn challenges_on(db: State, hold: Hold) -> Set<Text> {
  claim every id: Text { result.has(id) == is_on(db, hold, id) }

  Set.of(hold.keys().filter_map(key => db.day(key.0, key.1).contest()?.challenge_id))
}

fn running_for(db: State, producer_id: Str, now: Moment) -> Set<Text> {
  claim every id: Text { result.has(id) == is_running_for(db, id, producer_id, now) }

  Set.of(db.challenges.all().keys().filter(id => {
    db.challenges.read(id, saved => {
      saved.outcome is :open
        and now < saved.deadline
        and saved.wanted.holder.producer_id == producer_id
    }) == true
  }))
}

pub fn saved_challenge(db: State, id: Str) -> Challenge {
  db.challenges.get(id) else panic("a challenge is never removed")
}
