// What the server saves, and the rules that it follows. Rows are held in memory, and each change is
// synced to a log on disk before the reply is sent.
part secrets

import time { Date }
import server/backend { User }
import server/members
import server/private_rows { Private }
import server/saved_state
import server/store
import ../share/happening { Happening }
import ../share/outcome { Outcome }
import ./access
import ./agreement
import ./challenge_rules
import ./day { Day, Holder }
import ./day_rules { DayChange }
import ./notices
import ./roles { Role }
import ./stakes

// A form shows the message that follows each `where`.
pub type UserName = Text
  where not it.is_blank() and it.char_count() <= 100, "Enter a name of up to 100 characters."

pub type StageName = Text
  where not it.is_blank() and it.char_count() <= 40, "Enter a name of up to 40 characters."

pub type SquareFeet = Int where 1 <= it <= 1_000_000, "Enter an area from 1 to 1,000,000 sq ft."
pub type Features = Text where it.char_count() <= 200, "Keep this to 200 characters."

// A stage that's closed takes no new holds.
pub data Stage { name: StageName, area: SquareFeet, features: Features, is_closed: Bool = false }

pub type Title = Text
  where not it.is_blank() and it.char_count() <= 80, "Enter a title of up to 80 characters."

// A production is saved as a `Private`, whose owner is its producer.
pub data Production { title: Title }

pub data ProductionIndexes { producer: store.Index<Text> }

pub ProductionIndexes is store.Indexes<Text, Private<Production>> {
  fn add_keys(edit self, _id: Text, stored: Private<Production>) { @producer.add(stored.owner) }
}

// The dates are in order, and none comes twice.
pub data StageDays { stage_id: Text, dates: List<Date> }

// Some of a production's days. The stages are in order, each has a day, and none comes twice.
pub data Hold { holder: Holder, stages: List<StageDays> }

pub Hold is store.Row {
  version = 2

  fn upgrade(take old: HoldV1) -> Hold {
    Hold { holder: old.holder, stages: [StageDays { stage_id: old.stage_id, dates: old.dates }] }
  }
}

// This is how challenges and notices saved a hold when it could only be on one stage.
data HoldV1 { holder: Holder, stage_id: Text, dates: List<Date> }
pub HoldV1 is store.Row

// The keys are those of `State.days`, and have to be in order.
pub fn Hold.of(holder: Holder, keys: [(Text, Date)]) -> Hold {
  claim result.holder == holder and every key: (Text, Date) { result.has(key) == keys.has(key) }

  var stages = List<StageDays>()
  for done, (stage_id, date) in keys {
    invariant every key: (Text, Date) {
      stages.any(it => it.stage_id == key.0 and it.dates.has(key.1)) == keys[..done].has(key)
    }

    if stages.size > 0 and stages[stages.size - 1].stage_id == stage_id {
      stages[stages.size - 1].dates.push(date)
    } else {
      stages.push(StageDays { stage_id, dates: [date] })
    }
  }

  Hold { holder, stages }
}

pub fn Hold.keys(self) -> List<(Text, Date)> {
  claim every key: (Text, Date) { result.has(key) == @has(key) }

  @stages.flat_map(it => it.dates.map(date => (it.stage_id, date)))
}

pub fn Hold.has(self, key: (Text, Date)) -> Bool {
  @stages.any(it => it.stage_id == key.0 and it.dates.has(key.1))
}

// The rules use these two in place of `keys`, since a proof can't assume that a list can be built.
pub fn Hold.all(self, is_true: fn((Text, Date)) -> Bool) -> Bool {
  claim result == every key: (Text, Date) { not @has(key) or is_true(key) }

  prove every it in @stages {
    every date in it.dates { @has((it.stage_id, date)) }
  }

  @stages.all(it => it.dates.all(date => is_true((it.stage_id, date))))
}

pub fn Hold.any(self, is_true: fn((Text, Date)) -> Bool) -> Bool {
  not @all(key => not is_true(key))
}

pub fn Hold.has_several_stages(self) -> Bool { @stages.size > 1 }

pub data DayIndexes { production: store.Index<Text> }

pub DayIndexes is store.Indexes<(Text, Date), Day> {
  fn add_keys(edit self, _key: (Text, Date), saved: Day) {
    claim every id: Text {
      @production.has(id)
        == ((old @production).has(id) or saved.line.any(it => it.production_id == id))
    }

    for holder in saved.line { @production.add(holder.production_id) }
  }
}

// `asked` has the holds that were ahead when the challenge was made.
pub data Challenge { wanted: Hold, asked: List<Hold>, deadline: Moment, outcome: Outcome = :open }

pub fn Challenge.was_put_to(self, holder: Holder) -> Bool {
  @asked.any(hold => hold.holder == holder)
}

pub data ChallengeIndexes { due: store.Due, producer: store.Index<Text> }

pub ChallengeIndexes is store.Indexes<Text, Challenge> {
  fn add_keys(edit self, _id: Text, saved: Challenge) {
    if saved.outcome is :open { @due.add(saved.deadline) }
    @producer.add(saved.wanted.holder.producer_id)
    for hold in saved.asked { @producer.add(hold.holder.producer_id) }
  }
}

pub data Notice { hold: Hold, what: Happening, at: Moment, is_unread: Bool }

pub data NoticeIndexes { unread: store.Index<Text> }

pub NoticeIndexes is store.Indexes<(Text, Text), Notice> {
  fn add_keys(edit self, key: (Text, Text), notice: Notice) {
    if notice.is_unread { @unread.add(key.0) }
  }
}

pub type AnswerHours = Int where 1 <= it <= 168, "Choose from 1 to 168 hours."
pub data Settings { zone_name: Text = "UTC", answer_hours: AnswerHours = 48 }

pub fn Settings.answer_time(self) -> Duration { 1h * @answer_hours }

pub type State {
  pub settings: Settings = Settings {},
  // People's names, by user id.
  names: store.Table<Text, UserName> = store.Table(),
  pub stages: store.Table<Text, Stage> = store.Table(),  // by id
  productions: store.Table<Text, Private<Production>, store.InMemory, ProductionIndexes> =
    store.Table(),
  // By stage id and date. A day that nobody has held has no row.
  pub days: store.Table<(Text, Date), Day, store.InMemory, DayIndexes> = store.Table(),
  pub challenges: store.Table<Text, Challenge, store.InMemory, ChallengeIndexes> = store.Table(),
  // By producer id and then id, which puts them in order of time.
  pub notices: store.Table<(Text, Text), Notice, store.InMemory, NoticeIndexes> = store.Table(),
}

pub State is store.Tables

pub fn State.day(self, stage_id: Str, date: Date) -> Day { @days.get((stage_id, date)) else Day {} }

// The same, for claims.
pub spec fn State.day_at(self, key: (Text, Date)) -> Day { @days.row(key) else Day {} }

pub spec fn State.differs_only_in_days(self, before: State) -> Bool {
  identical(self, State { ..before, days: @days })
}

pub proof fn a_new_studio_is_in_agreement() { claim agreement.holds(State {}) }

pub const database = saved_state.Database<State>.new()

// Users sign in with an email address that they've shown is theirs. Their session is in a cookie.
pub const store_options: saved_state.Options = saved_state.Options {
  members: members.Options {
    token_transport: :cookie,
    names: :confirmed_emails,
    // This lets a manager who leaves be removed by another.
    top_role: Role.manager.rank(),
  },
}

pub State is saved_state.Stored {
  keeps_members = true
  keeps_jobs = true
  staff_role = Role.manager.rank()  // The lowest rank for an export that takes `Staff`.

  fn add_to_change(before: State, edit after: State, edit tx: saved_state.Tx) {
    notices.add_for_change(before, edit after, edit tx)
  }

  // This runs after every change, whichever mutation or job made it. If a rule is broken, nothing
  // is saved.
  fn rules(before: State, after: State, edit tx: saved_state.Tx) {
    State { settings, names, stages, productions, days: _, challenges: _, notices: _ } = after
    is_manager = tx.role >= Role.manager.rank()

    only_own_name = names.all_changes(before.names, (member_id, _, _) => member_id == tx.user_id)
    kept_names =
      tx.keeps_rule("only a manager sets someone else's name", only_own_name or is_manager)
    proved require kept_names

    same_stages = stages.all_changes(before.stages, (_, _, _) => false)
    kept_stages = tx.keeps_rule("only a manager lists the stages", same_stages or is_manager)
    proved require kept_stages

    same_settings = settings == before.settings
    kept_settings =
      tx.keeps_rule("only a manager sets the house rules", same_settings or is_manager)
    proved require kept_settings

    edits_own = productions.all_old_rows(before.productions, it => it.owner == tx.user_id)
    adds_own =
      productions.all_new_values(before.productions, it => it.owner, id => id == tx.user_id)
    kept_productions =
      tx.keeps_rule("only its producer changes a production", edits_own and adds_own)
    proved require kept_productions

    // Its holds would stay in line, with nobody to answer for them.
    none_removed = productions.all_changes(before.productions, (_, _, row) => row is not none)
    kept_all_productions = tx.keeps_rule("a production is never removed", none_removed)
    proved require kept_all_productions

    check_day_rules(before, after, edit tx)
    check_challenge_rules(before, after, edit tx)
    check_manager_rules(before, after, edit tx)
  }

  // This runs after `rules`, and on all the rows when a new build starts.
  fn invariants(before: State, after: State, edit checks: saved_state.Checks) {
    is_accounted_for = agreement.days_are_accounted_for(before, after)
    checks.guard_rule("a day's challenge is open, and was put to everyone ahead", is_accounted_for)

    is_covered = agreement.challenges_cover_their_days(before, after)
    checks.guard_rule("an open challenge is on all of its days", is_covered)

    is_waiting = agreement.challenges_wait_for_someone(before, after)
    checks.guard_rule("a challenge is only open while someone is ahead", is_waiting)

    // `before` is empty at a start, so the proofs may take it that the rows agree.
    starts_well = before.days.size() > 0 or agreement.holds_in_every_row(after)
    checks.guard_rule("the saved days and challenges agree", starts_well)
    proved require if agreement.holds(before) and starts_well and checks.have_passed() {
      agreement.holds(after)
    }
  }
}

fn check_day_rules(before: State, after: State, edit tx: saved_state.Tx) {
  in_order = all_days(before, after, tx, it => it.keeps_order())
  kept_order = tx.keeps_rule("nobody jumps the line", in_order)
  proved require kept_order

  only_own_holds = all_days(before, after, tx, it => it.adds_only_own_holds())
    and all_days(
      before,
      after,
      tx,
      it => it.adds_only(holder => after.holder(holder.production_id) == holder),
    )
  kept_own_holds = tx.keeps_rule("only its producer puts a production in line", only_own_holds)
  proved require kept_own_holds

  has_room = all_days(before, after, tx, it => it.leaves_rivals_a_place())
  kept_room = tx.keeps_rule("no new hold gives one producer all three places", has_room)
  proved require kept_room

  is_fair = all_days(before, after, tx, it => it.takes_no_place_unfairly())
  kept_places = tx.keeps_rule("nobody loses their place unfairly", is_fair)
  proved require kept_places

  is_willing = all_days(before, after, tx, it => it.books_only_the_willing())
  kept_consent = tx.keeps_rule("nobody is booked unless they committed", is_willing)
  proved require kept_consent

  is_firm = all_days(before, after, tx, it => it.keeps_bookings())
  kept_bookings = tx.keeps_rule("only a manager cancels a booking", is_firm)
  proved require kept_bookings

  is_in_time = all_days(before, after, tx, it => it.ignores_late_answers())
  kept_time = tx.keeps_rule("a late answer changes nothing", is_in_time)
  proved require kept_time
}

// The proofs of these start from days and challenges that agree.
fn check_challenge_rules(before: State, after: State, edit tx: saved_state.Tx) {
  is_fixed = all_days(before, after, tx, it => it.keeps_deadlines(before.settings.answer_time()))
  tx.guard_rule("a deadline gives the whole time to answer, and never moves", is_fixed)

  is_final = all_challenges(before, after, id => challenge_rules.ends_only_once(before, after, id))
  tx.guard_rule("a challenge ends only once", is_final)

  is_whole = all_challenges(before, after, id => challenge_rules.is_all_or_nothing(after, id))
    and after.days.all_changes(
      before.days,
      (key, _, _) => challenge_rules.stays_until_the_end(before, after, key),
    )
  tx.guard_rule("a challenger gets all its days or none", is_whole)

  is_own = all_challenges(
    before,
    after,
    id => challenge_rules.starts_only_by_challenger(before, after, id, tx.user_id),
  )
  tx.guard_rule("only its producer challenges for a production", is_own)

  is_manager = tx.role >= Role.manager.rank()
  has_cause = all_challenges(
    before,
    after,
    id => challenge_rules.ends_only_for_cause(before, after, id, is_manager),
  )
  tx.guard_rule(
    "a challenge fails only if someone ahead commits or a manager calls it off",
    has_cause,
  )

  is_against_rivals = all_challenges(
    before,
    after,
    id => challenge_rules.starts_only_against_rivals(before, after, id),
  )
  tx.guard_rule("nobody challenges from behind a production of their own", is_against_rivals)

  if not tx.skips_proof {
    proved require if agreement.holds(before) { is_fixed }
    proved require if agreement.holds(before) { is_final }
    proved require if agreement.holds(before) { is_whole }
    proved require if agreement.holds(before) { is_own }
    proved require if agreement.holds(before) { has_cause }
    proved require if agreement.holds(before) { is_against_rivals }
    proved require if agreement.holds(before) { agreement.holds(after) }
  }
}

// These are about how someone comes to be in line and a manager, since an earlier release may have
// saved someone who is both.
fn check_manager_rules(before: State, after: State, edit tx: saved_state.Tx) {
  has_no_stake = tx.members.new_roles().all(given => {
    given.role < Role.manager.rank() or stakes.find(after, given.id, tx.now) is none
  })

  tx.guard_rule("nobody becomes a manager with days or a challenge to come", has_no_stake)

  is_producer = access.current_role(tx) < Role.manager.rank()
  only_producers_join = all_days(before, after, tx, it => it.adds_only(_ => is_producer))
  kept_lines = tx.keeps_rule("no manager joins a line", only_producers_join)
  proved require kept_lines
}

fn all_challenges(before: State, after: State, rule: fn(Str) -> Bool) -> Bool {
  after.challenges.all_changes(before.challenges, (id, _, _) => rule(id))
}

// Whether every day that has changed follows the rule.
fn all_days(before: State, after: State, tx: saved_state.Tx, rule: fn(DayChange) -> Bool) -> Bool {
  after.days.all_changes(before.days, (_, old_day, new_day) => {
    rule(DayChange(old_day, new_day, tx))
  })
}
