// Plays generated steps against the mutations and against model.tests. They have to agree on what's
// refused and on what each producer then sees, and no rule may be broken.
import server/backend
import server/saved_state
import ../share/named_days { NamedDays }
import ../share/wording
import ./calendar { Weeks }
import ./challenge_cards { Card }
import ./challenges
import ./holdings { Holding }
import ./holds { Choice }
import ./letters
import ./model {
  Model, StageDay, Step, Verb, days_played, first_midnight, on_stage, producer_number, productions,
  stages_played,
}
import ./offers
import ./people
import ./roles { Role }
import ./scenes { march, shoot_of }
import ./state { Production, Stage }

// Steps that are drawn blindly are mostly refused, so a Pick chooses among those that are allowed.
pub data Pick { verb: Verb, which: u8 }
pub type Picks = List<Pick> where it.size <= 12

pub fn Pick.among(self, steps: [Step]) -> Step? { steps.get(Int(@which) % max(steps.size, 1)) }

pub const opening: List<Step> = [
  Step { verb: :place, who: 0, days: on_stage(1, [3, 4]) },
  Step { verb: :place, who: 1, days: on_stage(1, [4, 5]) },
  Step { verb: :place, who: 2, days: on_stage(1, [3, 4, 5]) },
  Step { verb: :place, who: 1, days: on_stage(2, [3]) },
  Step { verb: :place, who: 2, days: on_stage(2, [3, 4]) },
  Step { verb: :place, who: 0, days: on_stage(2, [4]) },
]

pub fn date_of(day: Int) -> Date {
  march(1).plus_days(day) else panic("that's within the calendar")
}

// The stages and dates are out of order, and a date comes twice. `stage_ids` begins with Stage 1's.
pub fn choices_of(production_id: Str, stage_ids: [Text], days: [StageDay]) -> List<Choice> {
  stages_played.reversed().filter_map(stage => {
    dates = days.filter(it => it.0 == stage).map(it => date_of(it.1))
    first = try dates.first()
    Choice { production_id, stage_id: stage_ids[stage - 1], dates: dates.reversed() + [first] }
  })
}

// The model's days and the app's are compared in this form.
pub type NamedDay = (Text, Date)

pub fn from_model(days: [StageDay]) -> List<NamedDay> {
  days.map(((stage, day)) => (Text("Stage {stage}"), date_of(day)))
}

fn from_app(stages: [NamedDays]) -> List<NamedDay> {
  stages.flat_map(it => it.dates.map(date => (it.stage, date)))
}

// ## What a producer sees

pub fn check_holding(model: Model, who: Int, stage: Int, seen: Holding) {
  held = days_played.filter(
    day => day.0 == stage and model.line(day).has(who) and not model.is_past(day.1)
  )
  expect seen.days.map(it => (it.date, it.standing.rank, it.standing.footing is :booked))
    == held.map(
      day => (date_of(day.1), (model.line(day).find(who) else never) + 1, model.booked.has(day))
    )
}

// Each day has one bar for each rank, and only the producer's own have a name.
fn check_calendar(model: Model, who: Int, seen: Weeks) {
  for day in days_played.filter(it => date_of(it.1) <= seen.shown.last) {
    bars = seen.rows[day.0 - 1].bars.filter(bar => bar.run.first <= date_of(day.1) <= bar.run.last)
    line = model.line(day)
    expect bars.map(bar => (bar.standing.rank, Text(bar.production?.id else "rival"))).sorted()
      == List.filled_by(
        line.size,
        i => (i + 1, if producer_of(line[i]) == producer_of(who) { "{line[i]}" } else { "rival" }),
      )
  }
}

// Gives the days that the cards ask a production to answer for, with the minutes that it has left.
pub fn asked_of(production_id: Str, cards: [Card]) -> List<(List<NamedDay>, Int?)> {
  cards.filter_map(card => {
    :asked(it) = card.side else return none
    if it.production.id != production_id or it.owed.is_empty() { return none }
    (from_app(it.owed), card.minutes_left)
  })
}

fn check_cards(model: Model, who: Int, cards: [Card]) {
  expected = model.asked_of(who).map(((days, left)) => {
    (from_model(days), if left > 0s { some(left.ms() / 60_000) } else { none })
  })

  expect asked_of("{who}", cards).sorted_by(it => it.0[0]) == expected.sorted_by(it => it.0[0])
}

// Mail can be held up, so one that lets a production off may go out in any state. It has to name
// the next answer that its reader owes, and may only say that none is needed if there's none.
fn check_mail(model: Model, who: Int, db: State) {
  owed =
    productions.filter(it => producer_of(it) == producer_of(who)).flat_map(it => model.asked_of(it))
  hold = Hold.of(db.holder("{who}") else never, [("1", date_of(3))])
  sent = letters.write(db, hold, :let_off)
  expect (sent.subject == "No answer needed") == owed.is_empty()
  if owed.map(it => it.1).min() is some(least_left) {
    expect owed.any(((days, left)) => {
      lines = choices_of("", fake_stage_ids, days).reversed().map(it => {
        Text("Stage {it.stage_id}: {wording.date_list(Set.of(it.dates).keys().sorted())}")
      })

      left == least_left and sent.text.contains("release {lines.join(" and ")}, by ")
    })
  }
}

// ## Calling the mutations
// With no server, a step can come at an exact millisecond, and the job can run as late as we like.

fn producer_of(who: Int) -> Text { "producer {producer_number(who)}" }

const fake_stage_ids: List<Text> = ["1", "2"]

// `ids` has the id of each of the model's challenges.
data World { db: State, ids: List<Text> = [], model: Model }

fn new_world(zone: Zone, steps: [Step]) -> World {
  var db = state.empty()
  db.settings.zone_name = zone.zone_name
  for id in fake_stage_ids {
    db.stages.put(id, Stage { name: "Stage {id}", area: 900, features: "" })
  }

  for who in productions {
    db.put_production(
      Holder { production_id: "{who}", producer_id: producer_of(who) },
      Production { title: "Film" },
    )
  }

  var world = World {
    db,
    model: Model { now: first_midnight + 9h, ahead_of_utc: zone.ahead_of_utc },
  }

  for step in steps { world = world.after(step) else never }
  world
}

fn tx_for(step: Step, now: Moment) -> saved_state.Tx {
  match step.verb {
    :remove | :remove_all | :cancel | :call_off | :promote | :disable =>
      saved_state.fake_tx("manager", now, Role.manager.rank())
    :wait | :settle => saved_state.fake_tx("", now)
    else => saved_state.fake_tx(producer_of(step.who), now)
  }
}

// Returns the days that an answer was for.
fn send(edit db: State, edit tx: saved_state.Tx, step: Step, ids: [Text]) -> List<NamedDays> {
  choices = choices_of("{step.who}", fake_stage_ids, step.days)
  match step.verb {
    :confirm => return challenges.confirm(
      backend.fake_user(tx.user_id),
      edit db,
      edit tx,
      ids[step.target],
      "{step.who}",
    )
    :give_way => return challenges.release(edit db, edit tx, ids[step.target], "{step.who}")
    :call_off => challenges.call_off_as_staff(edit db, tx, ids[step.target])
    :remove_all => _ = holds.remove_all_as_staff(edit db, tx, "{step.who}")
    :promote => people.check_may_manage(db, producer_of(step.who), tx.now)
    :settle => challenges.settle(edit db, edit tx, ids[step.target])
    :disable => call_off_all_by(edit db, producer_of(step.who), tx.now)
    :wait => {}
    :challenge =>
      _ = challenges.make(backend.fake_user(tx.user_id), edit db, edit tx, shoot_of(choices))
    else => send_choice(edit db, edit tx, step.verb, choices[0])
  }

  []
}

fn send_choice(edit db: State, edit tx: saved_state.Tx, verb: Verb, choice: Choice) {
  match verb {
    :place => holds.place(edit db, edit tx, choice)
    :release => holds.release(edit db, edit tx, choice)
    :book => holds.book(edit db, edit tx, choice)
    :remove => remove_hold(edit db, holds.any_hold(db, tx, choice), tx.now)
    else => cancel_booking(edit db, holds.any_hold(db, tx, choice), tx.now)
  }
}

// Takes the step on both sides and compares them. Returns none if both refuse it.
fn World.after(self, step: Step) -> World? {
  var next = copy self, tx = tx_for(step, @model.now)
  for _ in @ids { _ = tx.new_id() }  // Every fake Tx begins with the same ids.
  answered = send(edit next.db, edit tx, step, @ids) catch refusal {
    expect not @model.allows(step)
    if step.verb is :confirm | :give_way { expect "{refusal}".contains(@model.why_not(step)) }
    return none
  }

  expect @model.allows(step)
  if step.verb is :confirm | :give_way {
    expect from_app(answered) == from_model(@model.owed(step.who, step.target))
  }

  saved_state.run_rules(@db, next.db, edit tx)
  expect tx.broken_rule is none

  next.model.apply(step)
  next.ids += next.db.challenges.all().keys().filter(id => not @ids.has(id))
  next.check_rows()
  check_challengers_stay_committed(@db, next.db, tx.user_id)
  next
}

// Whatever the rules and the model allow, nothing that a producer does makes their challenge fail.
fn check_challengers_stay_committed(before: State, after: State, user_id: Str) {
  for (id, was) in before.challenges.all().to_list() {
    if was.outcome is :open and was.wanted.holder.producer_id == user_id {
      expect saved_challenge(after, id).outcome is :open | :won
    }
  }
}

fn World.check_rows(self) {
  for day in days_played {
    saved = @db.day("{day.0}", date_of(day.1))
    expect saved.line.map(it => it.production_id) == @model.line(day).map(who => "{who}")
    expect (saved.status is :booked) == @model.booked.has(day)
    expect saved.contest()?.deadline == @model.challenge_on(day)?.deadline
  }

  expect @ids.map(id => saved_challenge(@db, id).outcome)
    == @model.challenges.map(it => match it.ending {
      :open => Outcome.open
      :won => :won
      :lost => :lost
      :taken_over(next) => :taken_over(@ids[next])
      :called_off => :called_off
    })
}

// Tries all that anyone could do next, and looks at each producer's screens and mail.
fn World.check_all(self) {
  for step in Verb.all.flat_map(verb => @model.tries(verb)) { _ = @after(step) }
  now = saved_state.fake_tx("", @model.now).now
  for who in productions {
    user = backend.fake_user(producer_of(who))
    for stage in stages_played {
      check_holding(@model, who, stage, holdings.one(user, @db, now, "{who}", "{stage}"))
    }

    check_calendar(@model, who, calendar.weeks(user, @db, now, date_of(3)))
    check_cards(@model, who, challenge_cards.open(user, @db, now))
    check_mail(@model, who, @db)
  }
}

// These keep the same offset all year.
table Zone | zone_name: Str     | ahead_of_utc: Duration {
  utc      | "UTC"              | 0h
  tokyo    | "Asia/Tokyo"       | 9h
  honolulu | "Pacific/Honolulu" | -10h
}

test "the mutations do what the plain model does" (zone: Zone, first: u8, picks: Picks) {
  set_time_limit(5m)
  var world = new_world(zone, opening)
  for pick in [Pick { verb: :challenge, which: first }] + picks {
    step =
      pick.among(world.model.tries(pick.verb).filter(it => world.model.allows(it))) else continue
    world = world.after(step) else never
    world.check_all()
  }
}

// Generated steps can't be relied on to get to these moments.
test "they agree at each edge of a day and of a deadline, before and after a takeover" {
  set_time_limit(5m)
  zone = each(Zone.all)
  var world = new_world(zone, opening)
  start = world.model.now
  days = each(on_stage(1, [3, 4, 5]), on_stage(1, [4, 5]) + on_stage(2, [3, 4]))
  steps = [Step { verb: :challenge, who: 2, days }, Step { verb: :confirm, who: 1 }]
  for step in steps[..each(0, 1, 2)] { world = world.after(step) else never }

  edges = [start + 48h] + [1, 2, 4, 5, 6].map(day => world.model.start_of(day))
  for moment in edges.flat_map(it => [it - 1ms, it, it + 1ms]) {
    (world.after(Step { verb: :wait, pause: moment - start }) else never).check_all()
  }
}

// Nor do they often bring a third production of one producer to a line.
test "they agree on who may join each line, and the form offers just that" {
  set_time_limit(5m)
  day: StageDay = (1, 3)
  var world = new_world(:utc, [])
  for who in [each(productions), each(productions), each(productions)] {
    (step, choice) =
      (Step { verb: :place, who, days: [day] }, choices_of("{who}", fake_stage_ids, [day])[0])
    now = saved_state.fake_tx("", world.model.now).now
    offered = offers.for_days(backend.fake_user(producer_of(who)), world.db, now, choice)
    expect (offered[0].offer is :rank(_)) == world.model.allows(step)
    world = world.after(step) else continue
  }
}

// Nor do they often line up one producer's two productions, 0 and 3, with a rival's.
test "they agree on each challenge and takeover, wherever a producer's productions are in line" {
  set_time_limit(5m)
  line: List<Int> = each([0, 3, 1], [0, 1, 3], [1, 0, 3])
  other_line: List<Int> = each([2, 3, 1], [2, 1, 3], [3, 2, 0])
  other_day: StageDay = each((1, 4), (2, 3))
  world = new_world(
    :utc,
    line.map(who => Step { verb: :place, who, days: [(1, 3)] })
      + other_line.map(who => Step { verb: :place, who, days: [other_day] }),
  )

  for step in world.model.tries(:challenge) {
    if world.after(step) is some(challenged) { challenged.check_all() }
  }
}
