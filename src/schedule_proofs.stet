// Why a release, a booking, a challenge and a takeover each leave the challenges in order, and when
// they can't be refused. None of this runs.
part of schedule

// `to` is `from` with this one challenge ended.
spec fn has_ended(from: State, to: State, id: Text, ending: Outcome, now: Moment) -> Bool {
  from.challenges.row(id) is some(was)
    and was.outcome is :open
    and identical(to.challenges.row(id), some(Challenge { ..was, outcome: ending }))
    and to.challenges.differs_only_at(from.challenges, id)
    and moves.is_made(from, if ending is :won { :award } else { :unchallenge }, was.wanted, now, to)
}

// `to` is `from` with any number of challenges ended, all in the same way.
spec fn have_ended(from: State, to: State, ending: Outcome) -> Bool {
  (every id: Text {
    identical(to.challenges.row(id), from.challenges.row(id))
      or (from.challenges.row(id) is some(was)
        and was.outcome is :open
        and identical(to.challenges.row(id), some(Challenge { ..was, outcome: ending })))
  })
    and every key: (Text, Date) {
      (was, day) = (from.day_at(key), to.day_at(key))
      if was.status is :challenged(contest)
          and to.challenges.row(contest.challenge_id)?.outcome != :open {
        if ending is :won {
          day.status is :booked and day.line == [contest.challenger]
        } else {
          day.status is :penciled and day.line == was.line
        }
      } else {
        day == was
      }
    }
}

// `to` is `from`, which was in order, just after a move that may have decided some challenges.
spec fn is_moved(from: State, move: moves.Move, hold: Hold, now: Moment, to: State) -> Bool {
  agreement.holds(from)
    and identical(to.challenges, from.challenges)
    and moves.is_made(from, move, hold, now, to)
}

spec fn is_on(db: State, hold: Hold, id: Text) -> Bool {
  hold.any(key => {
    db.day_at(key).status is :challenged(contest) and contest.challenge_id == id
  })
}

proof fn one_more_is_won(
  start: State,
  hold: Hold,
  now: Moment,
  released: State,
  from: State,
  to: State,
  id: Text,
) {
  require is_moved(start, :release, hold, now, released)
  require have_ended(released, from, :won) and has_ended(from, to, id, :won, now)
  claim have_ended(released, to, :won)
}

proof fn release_is_orderly(start: State, hold: Hold, now: Moment, released: State, end: State) {
  require is_moved(start, :release, hold, now, released) and have_ended(released, end, :won)
  require every id: Text {
    not is_on(released, hold, id) or agreement.waits_for_someone(end, id)
  }

  claim is_orderly(start, end, hold.holder.producer_id, false, now)

  prove every key: (Text, Date) { agreement.is_accounted_for(released, key) } by {
    if hold.has(key) {
      release_puts_nobody_ahead(start.day_at(key), hold.holder, now, released.day_at(key))
    }
  }

  prove every key: (Text, Date) { agreement.is_accounted_for(end, key) }
}

proof fn one_more_is_lost(
  start: State,
  hold: Hold,
  now: Moment,
  booked: State,
  from: State,
  to: State,
  id: Text,
) {
  require is_moved(start, :book, hold, now, booked)
  require have_ended(booked, from, :lost) and has_ended(from, to, id, :lost, now)
  claim have_ended(booked, to, :lost)
}

proof fn booking_is_orderly(start: State, hold: Hold, now: Moment, booked: State, end: State) {
  require is_moved(start, :book, hold, now, booked) and have_ended(booked, end, :lost)
  require every id: Text {
    is_on(start, hold, id) == not identical(end.challenges.row(id), start.challenges.row(id))
  }

  claim is_orderly(start, end, hold.holder.producer_id, false, now)
}

// Whether the hold is just the days on which its holder is ahead of that challenge.
pub spec fn is_answer(db: State, id: Text, hold: Hold) -> Bool {
  db.challenges.row(id) is some(Challenge { wanted, .. })
    and hold.any(_ => true)
    and every key: (Text, Date) {
      hold.has(key) == (wanted.has(key) and db.day_at(key).ahead_of(wanted.holder).has(hold.holder))
    }
}

pub proof fn answer_is_days_ahead(db: State, id: Text, hold: Hold) {
  require is_answer(db, id, hold)
  claim db.challenges.row(id) is some(Challenge { wanted, .. }) and every key: (Text, Date) {
    hold.has(key)
      == (wanted.has(key) and day_rules.is_ahead(db.day_at(key), hold.holder, wanted.holder))
  }

  claim is_behind(db, hold) == not hold.all(key => db.day_at(key).is_first(hold.holder))
}

// `to` is `from` with a new challenge.
spec fn has_begun(
  from: State,
  to: State,
  id: Text,
  wanted: Hold,
  deadline: Moment,
  now: Moment,
) -> Bool {
  from.challenges.row(id) is none
    and to.challenges.differs_only_at(from.challenges, id)
    and moves.is_made(
      from,
      :challenge(Contest { challenge_id: id, challenger: wanted.holder, deadline }),
      wanted,
      now,
      to,
    )
    and to.challenges.row(id) is some(made)
    and identical(made, Challenge { wanted, asked: made.asked, deadline })
    and agreement.waits_for_someone(to, id)
    and challenge_rules.has_only_rivals_ahead(to, wanted)
    and wanted.all(key => agreement.is_accounted_for(to, key))
}

proof fn new_challenge_is_orderly(
  start: State,
  id: Text,
  wanted: Hold,
  deadline: Moment,
  now: Moment,
  end: State,
) {
  require has_begun(start, end, id, wanted, deadline, now)
  claim if deadline == now + start.settings.answer_time() {
    is_orderly(start, end, wanted.holder.producer_id, false, now)
  }

  if agreement.holds(start) {
    prove every key: (Text, Date) { agreement.is_accounted_for(end, key) }
    prove agreement.holds(end)
  }
}

proof fn takeover_is_orderly(
  start: State,
  id: Text,
  hold: Hold,
  new_id: Text,
  now: Moment,
  ended: State,
  end: State,
) {
  require is_answer(start, id, hold) and has_ended(start, ended, id, :taken_over(new_id), now)
  require start.challenges.row(id) is some(was)
    and has_begun(ended, end, new_id, hold, was.deadline, now)
  claim is_orderly(start, end, hold.holder.producer_id, false, now)

  if agreement.holds(start) and start.challenges.row(id) is some(was) {
    wanted = was.wanted
    prove id != new_id
    prove wanted.all(key => agreement.is_under(start.day_at(key), id, was))

    prove every key: (Text, Date) { end.day_at(key).line == start.day_at(key).line }
    prove every key: (Text, Date) {
      if wanted.has(key) {
        end.day_at(key).status
          == if hold.has(key) {
            :challenged(Contest {
              challenge_id: new_id,
              challenger: hold.holder,
              deadline: was.deadline,
            })
          } else {
            :penciled
          }
      } else {
        identical(end.days.row(key), start.days.row(key))
      }
    }

    prove every key: (Text, Date) {
      if wanted.has(key) {
        hold.has(key) == day_rules.is_ahead(start.day_at(key), hold.holder, wanted.holder)
      }
    } by {
      ahead_of_is_ahead(start.day_at(key), wanted.holder)
    }

    prove every key: (Text, Date) { agreement.is_accounted_for(end, key) }
    prove agreement.holds(end)
    prove challenge_rules.is_all_or_nothing(end, id)
      and challenge_rules.is_all_or_nothing(end, new_id)
    prove challenge_rules.ends_only_for_cause(start, end, id, false)
    prove every key: (Text, Date) { challenge_rules.stays_until_the_end(start, end, key) }
    prove every key: (Text, Date) {
      DayChange {
        before: start.day_at(key),
        after: end.day_at(key),
        user_id: hold.holder.producer_id,
        is_manager: false,
        now,
      }.keeps_deadlines(start.settings.answer_time())
    }
  }
}

proof fn ahead_of_is_ahead(on: Day, other: Holder) {
  claim every one: Holder {
    on.ahead_of(other).has(one) == day_rules.is_ahead(on, one, other)
  }
}

proof fn same_lines_have_same_rivals(one: State, other: State, wanted: Hold) {
  require every key: (Text, Date) { one.day_at(key).line == other.day_at(key).line }
  claim challenge_rules.has_only_rivals_ahead(one, wanted)
    == challenge_rules.has_only_rivals_ahead(other, wanted)
}

proof fn nobody_ahead_is_no_own_ahead(db: State, hold: Hold) {
  require not is_behind(db, hold)
  claim challenge_rules.has_only_rivals_ahead(db, hold)
}

proof fn release_puts_nobody_ahead(from: Day, holder: Holder, now: Moment, to: Day) {
  require moves.leads_to(from, :release, holder, now, to)
  claim to.status == from.status
  claim every one in to.line { from.line.has(one) }
  claim every one: Holder, other: Holder {
    if day_rules.is_ahead(to, one, other) { day_rules.is_ahead(from, one, other) }
  }
}

proof fn release_is_lawful(from: Day, holder: Holder, now: Moment, released: Day, to: Day) {
  require from == released or moves.leads_to(from, :release, holder, now, released)
  require is_kept_or_awarded(released, to, now)
  claim is_fair_release(from, to, holder, now)
}

spec fn is_fair_release(from: Day, to: Day, holder: Holder, now: Moment) -> Bool {
  change = DayChange {
    before: from,
    after: to,
    user_id: holder.producer_id,
    is_manager: false,
    now,
  }

  change.is_lawful() and change.adds_only(_ => false)
}

// ## What can't be refused

pub spec fn can_move(db: State, move: moves.Move, hold: Hold, now: Moment) -> Bool {
  hold.all(key => moves.is_allowed(db.day_at(key), move, hold.holder, now))
}

pub spec fn is_behind(db: State, hold: Hold) -> Bool {
  hold.any(key => not db.day_at(key).ahead_of(hold.holder).is_empty())
}

pub spec fn is_running(db: State, id: Text, now: Moment) -> Bool {
  db.challenges.row(id) is some(saved) and saved.outcome is :open and now < saved.deadline
}

spec fn is_running_for(db: State, id: Text, producer_id: Text, now: Moment) -> Bool {
  is_running(db, id, now) and db.challenges.row(id)?.wanted.holder.producer_id == producer_id
}

proof fn can_be_won(start: State, hold: Hold, now: Moment, released: State, db: State, id: Text) {
  require is_moved(start, :release, hold, now, released) and have_ended(released, db, :won)
  claim if db.challenges.row(id) is some(Challenge { wanted, outcome: :open, .. })
      and not is_behind(db, wanted) {
    can_move(db, :award, wanted, now)
  }
}

proof fn can_be_lost(start: State, hold: Hold, now: Moment, booked: State, db: State, id: Text) {
  require is_moved(start, :book, hold, now, booked) and have_ended(booked, db, :lost)
  require is_on(start, hold, id) and identical(db.challenges.row(id), start.challenges.row(id))
  claim db.challenges.row(id) is some(saved) and can_move(db, :unchallenge, saved.wanted, now)

  prove is_running(start, id, now)

  if start.challenges.row(id) is some(saved) {
    prove saved.wanted.all(key => agreement.is_under(start.day_at(key), id, saved))
    prove saved.wanted.all(key => not booked.day_at(key).is_overdue(now))
  }
}
