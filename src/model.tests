// A plain model of the schedule, which is written from NOTES.md and calls none of the app's code.
// schedule.tests compares the two.

// Productions are numbered from 0 to 4. Producer 0 has 0, 3 and 4, and the others have one each.
pub const productions: List<Int> = [0, 1, 2, 3, 4]

pub fn producer_number(who: Int) -> Int {
  if who < 3 { who } else { 0 }
}

fn share_producer(one: Int, other: Int) -> Bool { producer_number(one) == producer_number(other) }

// A stage's number, and a day that's counted from March 1, 2027.
pub type StageDay = (Int, Int)

pub fn on_stage(stage: Int, days: [Int]) -> List<StageDay> { days.map(day => (stage, day)) }

pub const stages_played: List<Int> = [1, 2]

// Day 1097 is just too far ahead until March 2.
pub const days_played: List<StageDay> = on_stage(1, [3, 4, 5, 1097]) + on_stage(2, [3, 4])

pub const first_midnight = Moment.epoch() + 24h * 20_878  // in UTC

pub type Verb =
  | place
  | release
  | book
  | challenge
  | confirm
  | give_way
  | remove
  | remove_all
  | cancel
  | call_off
  | promote  // The producer is made a manager, and then a producer again.
  | disable  // The producer is disabled, and then enabled again.
  | settle
  | wait

// `target` is a position in `Model.challenges`, and may be that of a challenge that's over.
pub data Step {
  verb: Verb,
  who: Int = 0,
  days: List<StageDay> = [],
  target: Int = 0,
  pause: Duration = 0s,
}

pub type Ending = open | won | lost | taken_over(Int) | called_off

pub data Fight {
  who: Int,
  days: List<StageDay>,
  asked: List<Int>,
  deadline: Moment,
  ending: Ending = :open,
}

pub data Model {
  now: Moment,
  ahead_of_utc: Duration,
  lines: Map<StageDay, List<Int>> = Map(),
  booked: List<StageDay> = [],
  challenges: List<Fight> = [],
}

// ## Reading it

pub fn Model.line(self, day: StageDay) -> List<Int> { @lines.get(day) else [] }

pub fn Model.start_of(self, day: Int) -> Moment { first_midnight + 24h * day - @ahead_of_utc }

pub fn Model.is_past(self, day: Int) -> Bool { @now >= @start_of(day + 1) }

pub fn Model.challenge_on(self, day: StageDay) -> Fight? {
  @challenges.first_where(it => it.ending is :open and it.days.has(day))
}

fn Model.leads(self, who: Int, days: [StageDay]) -> Bool {
  days.all(it => @line(it).first() == who)
}

fn Model.ahead_of(self, who: Int, days: [StageDay]) -> List<Int> {
  days.flat_map(day => @line(day)[..(@line(day).find(who) else 0)])
}

// Whether another production of the same producer is ahead on one of the days.
fn Model.trails_own(self, who: Int, days: [StageDay]) -> Bool {
  @ahead_of(who, days).any(it => share_producer(it, who))
}

fn Model.has_room_for(self, who: Int, day: StageDay) -> Bool {
  line = @line(day)
  line.size < 3 and not line.has(who) and line.count(it => share_producer(it, who)) < 2
}

// An answer goes to whichever challenge has taken over the one that it names.
fn Model.latest(self, target: Int) -> Int {
  if @challenges[target].ending is :taken_over(next) { @latest(next) } else { target }
}

fn Model.is_running(self, target: Int) -> Bool {
  @challenges[target].ending is :open and @now < @challenges[target].deadline
}

pub fn Model.owed(self, who: Int, target: Int) -> List<StageDay> {
  found = @challenges[@latest(target)]
  found.days.filter(it => (@line(it).find(who) else 9) < (@line(it).find(found.who) else 0))
}

fn Model.may_answer(self, who: Int, target: Int) -> Bool {
  @is_running(@latest(target)) and not @owed(who, target).is_empty()
}

// Gives the days that a production has to answer for in each open challenge, and the time left.
pub fn Model.asked_of(self, who: Int) -> List<(List<StageDay>, Duration)> {
  var found = List<(List<StageDay>, Duration)>()
  for target, it in @challenges {
    if it.ending is :open and not @owed(who, target).is_empty() {
      found.push((@owed(who, target), it.deadline - @now))
    }
  }

  found
}

// Gives the days that a production holds from today on, and hasn't booked.
pub fn Model.held_by(self, who: Int) -> List<StageDay> {
  days_played.filter(it => not @is_past(it.1) and @line(it).has(who) and not @booked.has(it))
}

fn Model.has_stake(self, who: Int) -> Bool {
  in_line = days_played.filter(it => not @is_past(it.1)).flat_map(it => @line(it))
  in_challenges = @challenges.filter(it => it.ending is :open).flat_map(it => it.asked + [it.who])
  (in_line + in_challenges).any(it => share_producer(it, who))
}

pub fn Model.allows(self, step: Step) -> Bool {
  Step { who, days, target, .. } = step
  if days.any(it => @is_past(it.1) or @now < @start_of(it.1 - 1096)) { return false }
  touched = days.filter_map(it => @challenge_on(it))
  in_time = touched.all(it => @now < it.deadline)
  holds = days.all(it => @line(it).has(who) and not @booked.has(it))
  may_choose = holds and in_time and touched.all(it => it.who != who)
  match step.verb {
    :place => in_time and days.all(it => not @booked.has(it) and @has_room_for(who, it))
    :release => may_choose
    :book => may_choose and @leads(who, days)
    :challenge => holds
      and touched.is_empty()
      and not @leads(who, days)
      and not @trails_own(who, days)
      and days.all(it => @now + 48h <= @start_of(it.1))
    :confirm => @may_answer(who, target) and not @trails_own(who, @owed(who, target))
    :give_way => @may_answer(who, target)
    :remove => holds and touched.is_empty()
    :remove_all =>
      not @held_by(who).is_empty() and @held_by(who).all(it => @challenge_on(it) is none)
    :cancel => days.all(it => @booked.has(it)) and @leads(who, days)
    :call_off => @is_running(target)
    :promote => not @has_stake(who)
    :settle => @challenges[target].ending is :open and not @is_running(target)
    :disable | :wait => true
  }
}

// Gives some words of the true reason why an answer isn't allowed.
pub fn Model.why_not(self, step: Step) -> Text {
  Step { who, target, .. } = step
  if not @challenges[target].asked.has(who) { return "no such challenge for you" }
  if @challenges[target].ending is :taken_over(next) {
    if @challenges[next].who == who { return "You've already confirmed" }
    if not @challenges[next].asked.has(who) { return "another production confirmed" }
  }

  found = @challenges[@latest(target)]
  match found.ending {
    :lost => "a firm booking"
    :called_off => "called that challenge off"
    _ if @now >= found.deadline => "The deadline has passed"
    :won => "Everyone ahead has released"
    _ if @owed(who, target).is_empty() => "You've already released"
    else => "Your own"
  }
}

// Gives every step of this kind that someone could try now, whether or not it's allowed.
pub fn Model.tries(self, verb: Verb) -> List<Step> {
  targets = List.filled_by(@challenges.size, it => it)
  match verb {
    :wait => @pauses().map(pause => Step { verb, pause })
    :call_off => targets.map(target => Step { verb, target })
    :remove_all | :promote | :disable => productions.map(who => Step { verb, who })
    // The store only runs the job on a challenge that's open.
    :settle =>
      targets.filter(it => @challenges[it].ending is :open).map(target => Step { verb, target })
    :confirm | :give_way =>
      targets.flat_map(target => productions.map(who => Step { verb, who, target }))
    :challenge => by_anyone(verb, spans(1) + spans(2) + shoots())
    else => by_anyone(verb, spans(1) + spans(2))
  }
}

fn by_anyone(verb: Verb, choices: [List<StageDay>]) -> List<Step> {
  choices.flat_map(days => productions.map(who => Step { verb, who, days }))
}

fn spans(stage: Int) -> List<List<StageDay>> {
  days = days_played.filter(it => it.0 == stage)
  var found = List<List<StageDay>>()
  for first in 0..days.size {
    for last in first..days.size { found.push(days[first..last + 1]) }
  }

  found
}

fn shoots() -> List<List<StageDay>> { spans(1).flat_map(one => spans(2).map(other => one + other)) }

// These end at a deadline or at the next midnight, or a millisecond to either side.
fn Model.pauses(self) -> List<Duration> {
  var today = -1
  while @is_past(today) { today += 1 }
  (@challenges.map(it => it.deadline) + [@start_of(today + 1)])
    .flat_map(moment => [moment - @now - 1ms, moment - @now, moment - @now + 1ms])
    .filter(pause => pause > 0s)
}

// ## Changing it

pub fn Model.apply(edit self, step: Step) {
  Step { who, days, target, .. } = step
  match step.verb {
    :place => {
      for it in days { @lines.get_or_insert(it, []).push(who) }
    }
    :release | :remove | :cancel => @leave(who, days)
    :remove_all => @leave(who, @held_by(who))
    :book => @book(who, days)
    :challenge =>
      @challenges.push(Fight { who, days, asked: @ahead_of(who, days), deadline: @now + 48h })
    :confirm => @confirm(who, @owed(who, target), @latest(target))
    :give_way => @leave(who, @owed(who, target))
    :call_off => @challenges[target].ending = :called_off
    :promote => {}
    :disable => @disable(who)
    :settle => @book(@challenges[target].who, copy @challenges[target].days)
    :wait => @now += step.pause
  }
}

fn Model.book(edit self, who: Int, days: [StageDay]) {
  for it in days { @lines[it] = [who] }
  @booked.extend(days)
  for edit other in @challenges {
    if other.ending is :open and other.days.any(it => days.has(it)) {
      other.ending = if other.who == who { :won } else { :lost }
    }
  }
}

fn Model.leave(edit self, who: Int, days: [StageDay]) {
  for it in days { @lines[it].retain(other => other != who) }
  @booked.retain(it => not days.has(it))
  for other in copy @challenges {
    if other.ending is :open and @leads(other.who, other.days) { @book(other.who, other.days) }
  }
}

fn Model.confirm(edit self, who: Int, days: [StageDay], target: Int) {
  if @leads(who, days) { return @book(who, days) }
  @challenges[target].ending = :taken_over(@challenges.size)
  @challenges.push(Fight {
    who,
    days,
    asked: @ahead_of(who, days),
    deadline: @challenges[target].deadline,
  })
}

fn Model.disable(edit self, who: Int) {
  for target in 0..@challenges.size {
    if @is_running(target) and share_producer(@challenges[target].who, who) {
      @challenges[target].ending = :called_off
    }
  }
}
