// Plays generated steps against the schedule, and against a plain model that's written from
// NOTES.md. They have to agree on what's refused and on every line, and no rule may be broken.
import server/saved_state
import ./day { holder, start }
import ./roles { Role }
import ./scenes { march }

type Who = Int where 0 <= it <= 3
type Offset = Int where 0 <= it <= 2

type Verb =
  | place
  | release
  | book
  | challenge
  | confirm
  | give_way
  | remove
  | cancel
  | call_off
  | wait
  | settle

// The days are those between `one` and `other`. An answer is to the challenge that's on `one`.
data Step { verb: Verb, who: Who, one: Offset, other: Offset }

fn Step.days(self) -> List<Int> {
  [0, 1, 2].filter(it => min(@one, @other) <= it <= max(@one, @other))
}

// ## The model

data OpenChallenge { who: Int, days: List<Int>, deadline: Moment }

data Model {
  lines: List<List<Int>> = [[], [], []],
  booked: List<Int> = [],
  open: List<OpenChallenge> = [],
  now: Moment = start,
}

fn Model.challenge_on(self, day: Int) -> OpenChallenge? {
  @open.first_where(it => it.days.has(day))
}

fn Model.leads(self, who: Int, days: [Int]) -> Bool { days.all(it => @lines[it].first() == who) }

fn Model.book(edit self, who: Int, days: [Int]) {
  for it in days { @lines[it] = [who] }
  @booked.extend(days)
  @open.retain(other => not other.days.any(it => days.has(it)))
}

fn Model.leave(edit self, who: Int, days: [Int]) {
  for it in days { @lines[it].retain(other => other != who) }
  @booked.retain(it => not days.has(it))
  for other in copy @open {
    if @leads(other.who, other.days) { @book(other.who, other.days) }
  }
}

fn Model.owed(self, step: Step) -> List<Int> {
  found = @challenge_on(step.one) else return []
  found.days.filter(it => (@lines[it].find(step.who) else 9) < (@lines[it].find(found.who) else 0))
}

fn Model.allows(self, step: Step) -> Bool {
  (who, days) = (step.who, step.days())
  touched = days.filter_map(it => @challenge_on(it))
  in_time = touched.all(it => @now < it.deadline)
  holds = days.all(it => @lines[it].has(who) and not @booked.has(it))
  may_choose = holds and in_time and touched.all(it => it.who != who)
  is_running = @challenge_on(step.one) is some(found) and @now < found.deadline
  match step.verb {
    :place =>
      in_time and not days.any(it => @booked.has(it) or @lines[it].has(who) or @lines[it].size == 3)
    :release => may_choose
    :book => may_choose and @leads(who, days)
    :challenge => holds and touched.is_empty() and not @leads(who, days)
    :confirm | :give_way => is_running and not @owed(step).is_empty()
    :remove => holds and touched.is_empty()
    :cancel => days.all(it => @booked.has(it)) and @leads(who, days)
    :call_off => is_running
    :settle => @challenge_on(step.one) is not none and not is_running
    :wait => true
  }
}

fn Model.apply(edit self, step: Step) {
  (who, days, owed, answered) = (step.who, step.days(), @owed(step), @challenge_on(step.one))
  match (step.verb, answered) {
    (:place, _) => {
      for it in days { @lines[it].push(who) }
    }
    (:release | :remove | :cancel, _) => @leave(who, days)
    (:book, _) => @book(who, days)
    (:challenge, _) => @open.push(OpenChallenge { who, days, deadline: @now + 48h })
    (:confirm, _) if @leads(who, owed) => @book(who, owed)
    (:confirm, some(found)) => {
      @open.retain(it => it != found)
      @open.push(OpenChallenge { who, days: owed, deadline: found.deadline })
    }
    (:give_way, _) => @leave(who, owed)
    (:call_off, some(found)) => @open.retain(it => it != found)
    (:settle, some(found)) => @book(found.who, found.days)
    (:wait, _) => @now += 24h
    else => panic("that step needs a challenge")
  }
}

// ## The real thing

fn Step.user_id(self) -> Text {
  match @verb {
    :remove | :cancel | :call_off => "manager"
    :wait | :settle => ""
    else => "{@who}"
  }
}

fn apply(edit db: State, step: Step, new_id: Str, now: Moment) {
  hold = Hold {
    holder: holder("{step.who}"),
    stage_id: "1",
    dates: step.days().map(it => march(it + 1)),
  }

  match step.verb {
    :place => place(edit db, hold, now)
    :release => release(edit db, hold, now)
    :book => book(edit db, hold, now)
    :challenge => challenge(edit db, new_id, hold, now + 48h, now)
    :remove => remove_hold(edit db, hold, now)
    :cancel => cancel_booking(edit db, hold, now)
    :wait => {}
    else => answer(edit db, step, new_id, now)
  }
}

fn answer(edit db: State, step: Step, new_id: Str, now: Moment) {
  id = db.day("1", march(step.one + 1)).contest()?.challenge_id else fail calls.not_found()
  owed = days_ahead(db, holder("{step.who}"), saved_challenge(db, id).wanted)
  match step.verb {
    :call_off => end_challenge(edit db, id, :called_off, now)
    :settle => end_challenge(edit db, id, :won, now)
    _ if owed.dates.is_empty() => fail calls.not_found()
    :confirm => confirm(edit db, id, owed, new_id, now)
    else => release(edit db, owed, now)
  }
}

// Generated steps seldom build up a contest by themselves, so each run begins with one.
const opening: List<Step> = [
  Step { verb: :place, who: 0, one: 0, other: 1 },
  Step { verb: :place, who: 1, one: 1, other: 2 },
  Step { verb: :place, who: 2, one: 0, other: 2 },
]

test "the schedule does what the plain model does" (
  who: Who,
  one: Offset,
  other: Offset,
  steps: List<Step>,
) {
  var db = State {}, model = Model {}
  for i, step in opening + [Step { verb: :challenge, who, one, other }] + steps {
    var after = copy db
    is_refused = apply(edit after, step, "{i}", model.now) fails _
    expect is_refused != model.allows(step)
    if is_refused { continue }

    role = if step.user_id() == "manager" { Role.manager } else { Role.producer }
    var tx = saved_state.fake_tx(step.user_id(), model.now, role.rank())
    saved_state.run_rules(db, after, edit tx)
    expect tx.broken_rule is none

    db = after
    model.apply(step)
    for offset, line in model.lines {
      saved = db.day("1", march(offset + 1))
      expect saved.line == line.map(it => holder("{it}"))
      expect (saved.status is :booked) == model.booked.has(offset)
      expect saved.contest()?.deadline == model.challenge_on(offset)?.deadline
    }
  }
}
