// These tests break each rule in `State.rules` on purpose. The mutations never do, so nothing else
// would notice if a rule were weakened or removed.
import ./day {
  Contest, Status, booked_for, challenged_by, contest_by, deadline, holder, penciled, start,
}
import ./model { first_midnight }
import ./scenes { march }

pub fn empty() -> State { State {} }

// Returns the name of the rule that stops `user_id` from making this edit, or "" if none does.
fn broken_rule(
  before: State,
  user_id: Str,
  now: Moment = start,
  make_edit: fn(edit State),
) -> Text {
  role = if user_id == "manager" { Role.manager } else { Role.producer }
  var after = copy before, tx = saved_state.fake_tx(user_id, now, role.rank())
  make_edit(edit after)
  saved_state.run_rules(before, after, edit tx)
  if tx.broken_rule is some(rule) { "{rule.text()}" } else { "" }
}

test "only a manager sets someone else's name" {
  user = each("ann", "bo", "manager")
  expect broken_rule(State {}, user, db => db.names.put("ann", "Ann"))
    == if user == "bo" { "only a manager sets someone else's name" } else { "" }
}

test "only a manager lists the stages" {
  (user, stage) = (each("ann", "manager"), Stage { name: "Stage 1", area: 900, features: "" })
  expect broken_rule(State {}, user, db => db.stages.put("1", stage))
    == if user == "ann" { "only a manager lists the stages" } else { "" }
}

test "only a manager sets the house rules" {
  user = each("ann", "manager")
  expect broken_rule(State {}, user, db => { db.settings.answer_hours = 1 })
    == if user == "ann" { "only a manager sets the house rules" } else { "" }
}

test "only its producer changes a production" {
  var before = State {}
  before.productions.put("1", Private("ann", Production { title: "Night Train" }))
  renamed = Private("ann", Production { title: "Day Train" })
  expect broken_rule(before, "ann", db => db.productions.put("1", renamed)) == ""
  expect broken_rule(
    before,
    each("bo", "manager"),
    db => db.productions.put(each("1", "2"), renamed),
  ) == "only its producer changes a production"
}

test "a production is never removed" {
  var before = State {}
  before.put_production(holder("ann"), Production { title: "Night Train" })
  expect broken_rule(before, "ann", db => db.productions.remove("ann's film"))
    == "a production is never removed"
}

// Returns the rule that stops `user_id` from changing a day in this way.
fn day_rule(user_id: Str, old_day: Day, new_day: Day, now: Moment = start) -> Text {
  var before = State {}
  for name in ["ann", "bo", "manager"] {
    before.put_production(holder(name), Production { title: "A film" })
  }

  before.days.put(("1", march(8)), old_day)
  broken_rule(before, user_id, now, db => db.days.put(("1", march(8)), new_day))
}

test "nobody jumps the line" {
  expect day_rule("bo", penciled(["ann"]), penciled(["ann", "bo"])) == ""
  line = each(penciled(["ann"]), penciled(["ann", "bo"]))
  expect day_rule(each("bo", "manager"), line, penciled(["bo", "ann"])) == "nobody jumps the line"
}

test "only its producer puts a production in line" {
  expect day_rule(each("bo", "manager"), Day {}, penciled(["ann"]))
    == "only its producer puts a production in line"
}

test "nobody can put a production in line by calling it their own" {
  borrowed = Holder { production_id: each("ann's film", "nobody's film"), producer_id: "bo" }
  expect day_rule("bo", Day {}, Day { line: [borrowed] })
    == "only its producer puts a production in line"
}

test "no manager joins a line, but one who is already in it can leave or book" {
  line = penciled(["manager"])
  expect day_rule("manager", Day {}, line) == "no manager joins a line"
  expect day_rule("manager", line, each(Day {}, booked_for("manager"))) == ""
}

test "no new hold gives one producer all three places, but three that are saved can be used" {
  var before = State {}
  own = ["1", "2", "3"].map(id => Holder { production_id: id, producer_id: "ann" })
  for it in own { before.put_production(it, Production { title: "A film" }) }
  shuts_out = "no new hold gives one producer all three places"
  cases: List<(List<Holder>, List<Holder>, Text)> = [
    ([own[0], own[1]], own, shuts_out),
    ([], own, shuts_out),
    ([own[0]], [own[0], own[1]], ""),
    ([own[0], holder("bo")], [own[0], holder("bo"), own[1]], ""),
    (own, [own[0], own[2]], ""),
  ]

  for (old_line, new_line, rule) in cases {
    before.days.put(("1", march(8)), Day { line: old_line })
    expect broken_rule(before, "ann", db => db.days.put(("1", march(8)), Day { line: new_line }))
      == rule
  }
}

test "nobody loses their place unfairly" {
  line = penciled(["ann", "bo"])
  expect day_rule(each("ann", "manager"), line, penciled(["bo"])) == ""
  expect day_rule("ann", line, booked_for("ann")) == ""
  expect day_rule("bo", line, each(penciled(["bo"]), booked_for("bo")))
    == "nobody loses their place unfairly"
}

test "nobody is booked unless they committed" {
  expect day_rule(each("bo", "manager"), penciled(["ann"]), booked_for("ann"))
    == "nobody is booked unless they committed"
}

test "only a manager cancels a booking" {
  expect day_rule("manager", booked_for("ann"), Day {}) == ""
  expect day_rule("ann", booked_for("ann"), each(Day {}, penciled(["ann"])))
    == "only a manager cancels a booking"
}

test "a challenger passes those ahead only at the deadline, and nobody can help it along" {
  waiting = challenged_by("bo", ["ann", "bo"])
  expect day_rule("", waiting, booked_for("bo"), now: deadline) == ""
  helped = each(booked_for("bo"), challenged_by("bo", ["bo"]))
  expect day_rule(each("", "bo", "manager"), waiting, helped, now: deadline - 1ms)
    == "nobody loses their place unfairly"
}

// ## Challenges
// March 8 is always on stage "1". March 9 is on `stage`, which is that one or another.

fn both_days(stage: Str, name: Str) -> Hold {
  Hold.of(holder(name), [("1", march(8)), (stage, march(9))])
}

fn set_days(edit db: State, stage: Str, eighth: Day, ninth: Day) {
  db.days.put(("1", march(8)), eighth)
  db.days.put((stage, march(9)), ninth)
}

// Saves Bo's challenge to Ann for March 8 and 9, and those two days.
fn set_challenge(edit db: State, stage: Str, outcome: Outcome, eighth: Day, ninth: Day) {
  (wanted, asked) = (both_days(stage, "bo"), both_days(stage, "ann"))
  db.challenges.put("1", Challenge { wanted, asked: [asked], deadline, outcome })
  set_days(edit db, stage, eighth, ninth)
}

const in_line = penciled(["ann", "bo"])
const under_challenge = challenged_by("bo", ["ann", "bo"])

fn before_challenge(stage: Str) -> State {
  var db = State {}
  set_days(edit db, stage, in_line, in_line)
  db
}

fn during_challenge(stage: Str) -> State {
  var db = State {}
  set_challenge(edit db, stage, :open, under_challenge, under_challenge)
  db
}

test "a late answer changes nothing" {
  stage = each("1", "2")
  (outcome, eighth, ninth) = each(
    (Outcome.lost, booked_for("ann"), in_line),
    (Outcome.open, challenged_by("bo", ["bo"]), under_challenge),
    (Outcome.won, booked_for("bo"), booked_for("bo")),
  )

  now = each(deadline - 1ms, deadline)
  expect broken_rule(
    during_challenge(stage),
    "ann",
    now,
    db => set_challenge(edit db, stage, outcome, eighth, ninth),
  ) == if now == deadline and outcome is not :won { "a late answer changes nothing" } else { "" }
}

test "a deadline gives the whole time to answer, and never moves" {
  stage = each("1", "2")
  expect broken_rule(
    before_challenge(stage),
    "bo",
    db => set_challenge(edit db, stage, :open, under_challenge, under_challenge),
  ) == ""

  moved = Contest { ..contest_by("bo"), deadline: start + each(1h, 49h) }
  expect day_rule("bo", each(in_line, under_challenge), Day {
    ..in_line,
    status: :challenged(moved),
  }) == "a deadline gives the whole time to answer, and never moves"
}

test "a challenger gets all its days or none" {
  stage = each("1", "2")
  (before, won) = (during_challenge(stage), booked_for("bo"))
  expect broken_rule(before, "ann", db => set_challenge(edit db, stage, :won, won, won)) == ""
  (result, other_day) = (each(Outcome.open, :won, :lost), each(under_challenge, booked_for("ann")))
  expect broken_rule(before, "ann", db => set_challenge(edit db, stage, result, won, other_day))
    == "a challenger gets all its days or none"
}

test "a challenge begins and ends on all of its days at once" {
  stage = each("1", "2")
  (eighth, ninth) = each((under_challenge, in_line), (in_line, under_challenge))
  expect broken_rule(
    before_challenge(stage),
    "bo",
    db => set_challenge(edit db, stage, :open, eighth, ninth),
  ) == "a challenger gets all its days or none"
  outcome = each(Outcome.open, :called_off)
  expect broken_rule(
    during_challenge(stage),
    "manager",
    db => set_challenge(edit db, stage, outcome, eighth, ninth),
  ) == "a challenger gets all its days or none"
}

test "a challenge ends only once" {
  stage = each("1", "2")
  var before = State {}
  set_challenge(edit before, stage, :lost, in_line, in_line)
  expect broken_rule(
    before,
    "bo",
    db => set_challenge(edit db, stage, :open, under_challenge, under_challenge),
  ) == "a challenge ends only once"
}

test "only its producer challenges for a production" {
  stage = each("1", "2")
  user = each("ann", "bo", "cy", "manager", "")
  expect broken_rule(
    before_challenge(stage),
    user,
    db => set_challenge(edit db, stage, :open, under_challenge, under_challenge),
  ) == if user == "bo" { "" } else { "only its producer challenges for a production" }
}

test "a challenge can't be saved as one that has already ended" {
  stage = each("1", "2")
  expect broken_rule(
    before_challenge(stage),
    "bo",
    db => set_challenge(edit db, stage, :lost, in_line, in_line),
  ) == "only its producer challenges for a production"
}

test "nobody challenges from behind a production of their own" {
  stage = each("1", "2")
  sequel = Holder { production_id: "bo's sequel", producer_id: "bo" }
  is_behind_it = each(true, false)
  line: List<Holder> = if is_behind_it {
    [holder("ann"), sequel, holder("bo")]
  } else {
    [holder("ann"), holder("bo"), sequel]
  }

  var before = State {}
  set_days(edit before, stage, in_line, Day { line })
  expect broken_rule(before, "bo", db => {
    set_challenge(edit db, stage, :open, under_challenge, Day { ..under_challenge, line })
  }) == if is_behind_it { "nobody challenges from behind a production of their own" } else { "" }
}

const without_cause = "a challenge fails only if someone ahead commits or a manager calls it off"

test "a challenge doesn't fail with no day booked, unless a manager calls it off" {
  stage = each("1", "2")
  user = each("ann", "bo", "cy", "manager", "")
  outcome = each(Outcome.lost, :called_off, :taken_over("1"), :taken_over("2"))
  expect broken_rule(
    during_challenge(stage),
    user,
    db => set_challenge(edit db, stage, outcome, in_line, in_line),
  ) == if user == "manager" and outcome is :called_off { "" } else { without_cause }
}

test "a challenge is only lost to someone who was ahead of it" {
  stage = each("1", "2")

  // Two of Bo's productions are in line, and the one that's behind books.
  sequel = Holder { production_id: "bo's sequel", producer_id: "bo" }
  behind = Day { line: [holder("bo"), sequel], status: :challenged(contest_by("bo")) }
  var before = State {}
  set_challenge(edit before, stage, :open, behind, under_challenge)
  expect broken_rule(
    before,
    "bo",
    db => set_challenge(edit db, stage, :lost, Day { line: [sequel], status: :booked }, in_line),
  ) == without_cause
}

test "a challenge is only taken over by someone ahead, for all the days that they were asked about" {
  stage = each("1", "2")
  names: List<Str> = each(["ann", "cy", "bo"], ["ann", "bo", "cy"])
  (line, waiting) = (penciled(names), challenged_by("bo", names))
  var before = State {}
  set_challenge(edit before, stage, :open, waiting, waiting)
  _ = before.challenges.update("1", saved => saved.asked.push(both_days(stage, "cy")))

  takes_both = each(true, false)
  taken = Day { ..line, status: :challenged(Contest { ..contest_by("cy"), challenge_id: "2" }) }
  wanted = if takes_both {
    both_days(stage, "cy")
  } else {
    Hold.of(holder("cy"), [("1", march(8))])
  }

  expect broken_rule(before, "cy", db => {
    _ = db.challenges.update("1", saved => { saved.outcome = :taken_over("2") })
    db.challenges.put("2", Challenge {
      wanted,
      asked: [both_days(stage, "ann"), both_days(stage, "bo")],
      deadline,
    })

    set_days(edit db, stage, taken, if takes_both { taken } else { line })
  }) == if takes_both and names[1] == "cy" { "" } else { without_cause }
}

// ## Roles

// Returns the rule that stops someone from being given the role on March 9, once `set_up` has saved
// their rows.
fn promotion_rule(role: Role, set_up: fn(edit State, Holder)) -> Text {
  var db = State {}
  var tx = saved_state.fake_tx("manager", first_midnight + 24h * 8, Role.manager.rank())
  member = members.add_account(edit tx, "di@example.com", members.no_password(), database)
  set_up(edit db, Holder { production_id: "di's film", producer_id: member.id })
  members.set_role(edit tx, member.id, role.rank(), members.allowed_by_app(), database)
  saved_state.run_rules(db, db, edit tx)
  if tx.broken_rule is some(rule) { "{rule.text()}" } else { "" }
}

const with_a_stake = "nobody becomes a manager with days or a challenge to come"

test "nobody becomes a manager with a day to come" {
  (role, date, status) = (each(Role.all), each(8, 9, 10), each(Status.penciled, :booked))
  expect promotion_rule(role, (db, di) => db.days.put(("1", march(date)), Day {
    line: [di],
    status,
  })) == if role is :manager and date >= 9 { with_a_stake } else { "" }
}

test "nobody becomes a manager with a part in an open challenge" {
  stage = each("1", "2")
  (outcome, is_challenger) = (each(Outcome.open, :won), each(true, false))
  expect promotion_rule(:manager, (db, di) => {
    (hers, bos) = (Hold { ..both_days(stage, "bo"), holder: di }, both_days(stage, "bo"))
    (wanted, asked) = if is_challenger { (hers, bos) } else { (bos, hers) }
    db.challenges.put("1", Challenge { wanted, asked: [asked], deadline, outcome })
  }) == if outcome is :open { with_a_stake } else { "" }
}

// ## Invariants

const unaccounted = "a day's challenge is open, and was put to everyone ahead"

test "a day can't be put under a challenge that was never saved, or has ended" {
  stage = each("1", "2")
  var before = before_challenge(stage)
  if each(true, false) { set_challenge(edit before, stage, :lost, in_line, in_line) }
  expect broken_rule(before, "bo", db => set_days(edit db, stage, under_challenge, in_line))
    == unaccounted
}

test "a day can't be put under a challenge that's for other days" {
  stage = each("1", "2")
  key = each(("1", march(10)), ("2", march(8)), (if stage == "1" { "2" } else { "1" }, march(9)))
  var before = during_challenge(stage)
  before.days.put(key, in_line)
  expect broken_rule(before, "bo", db => db.days.put(key, under_challenge)) == unaccounted
}

test "a challenge can't leave out someone who is ahead" {
  stage = each("1", "2")
  expect broken_rule(before_challenge(stage), "bo", db => {
    set_challenge(edit db, stage, :open, under_challenge, under_challenge)
    _ = db.challenges.update("1", saved => { saved.asked = [both_days(stage, "cy")] })
  }) == unaccounted
}

test "a challenge can't stay open once the last of those ahead has released" {
  stage = each("1", "2")
  (before, alone) = (during_challenge(stage), challenged_by("bo", ["bo"]))
  expect broken_rule(before, "ann", db => set_days(edit db, stage, under_challenge, alone)) == ""
  expect broken_rule(before, "ann", db => set_days(edit db, stage, alone, alone))
    == "a challenge is only open while someone is ahead"
}

// `rules` would refuse these edits first, but a start tests its rows with the invariants alone.
test "rows that disagree are found, whichever table was edited" {
  stage = each("1", "2")
  before = during_challenge(stage)
  var off_its_day = copy before, ended = copy before
  set_days(edit off_its_day, stage, under_challenge, in_line)
  _ = ended.challenges.update("1", saved => { saved.outcome = :called_off })
  expect not agreement.challenges_cover_their_days(before, off_its_day)
  expect not agreement.days_are_accounted_for(before, ended)
}
